import test_tabs { css, open_tab }
import ../fixtures { open_morning, packing, paste, table_rows }
import ../rules/samples { bouncing_beans, log_of }

with test_tabs

test "each alarm is explained in turn" {
  set_time_limit(120s)
  tab = open_morning()
  answers = [
    ("Item still settling", "Yes, 0.7 s was enough.", "+1,006 g, which matches Milk (1,000 g)."),
    ("Empty bag", "No.", "The step of +52 g matches an empty bag (55 g)."),
    (
      "Lifted and put back",
      "Only by waiting 2.5 s.",
      "1,006 g was lifted off the scale, and 1,005 g came back 3.0 s later.",
    ),
    ("Two items together", "No.", "Beans (400 g) and Butter (250 g) went down together"),
    ("Unexplained weight", "No.", "Penne (500 g), which is 20 g off."),
    ("No settled change", "There’s no telling.", "No step"),
  ]
  for (cause, answer, detail) in answers {
    tab.click("Next alarm")
    expect tab.texts(css(".verdict h3")) == [cause, answer]
    expect tab.has_text(css(".verdict"), detail)
  }

  expect tab.is_visible("Alarm 6 of 6, at 10:00:25.0") and tab.is_disabled("Next alarm")
}

test "an item that's scanned much later isn't offered as the near miss" {
  set_time_limit(120s)
  tab = open_tab("/")
  paste(tab, log_of(["00,weight,0", "02,weight,300", "03,alarm", "20,scan,300,Tea"]))
  tab.click("Next alarm")
  expect tab.is_visible(
    "Nothing accounts for +300 g to within 15 g. No scan was left over from the five minutes before. The step settled at 09:00:02.0."
  )
}

test "a late first alarm shows the unexplained weight, and when it settled" {
  set_time_limit(120s)
  tab = open_tab("/")
  lines = ["00,weight,0", "02,weight,900", "20,scan,400,Beans", "22,weight,1300", "22.2,alarm"]
  paste(tab, log_of(lines + ["60,weight,1300"]))
  expect tab.has_text(css("h1"), "0 of 1")
  tab.click("Next alarm")
  expect tab.texts(css(".verdict h3")) == ["Unexplained weight", "No."]
  expect tab.has_text(css(".verdict"), "The step settled at 09:00:02.0")
}

test "a fall beside an unexplained weight is shown as unexplained, and says why" {
  set_time_limit(120s)
  tab = open_tab("/")
  lines = ["00,weight,0", "02,weight,1100", "20,weight,700", "21,alarm", "23,weight,1100", "40,end"]
  paste(tab, log_of(lines))
  expect tab.texts(css("td .unexplained")) == ["Unexplained", "Unexplained", "Unexplained"]
  expect tab.texts(css(".step.is-unexplained text"))
    == ["+1,100 g unexplained", "−400 g unexplained", "+400 g unexplained"]
  tab.click("Next alarm")
  expect tab.has_text(css(".verdict"), "400 g left while an unexplained weight was on the scale")
}

test "goods that come back in a bag are shown as unexplained, going and coming" {
  set_time_limit(120s)
  tab = open_tab("/")
  lines = [
    "01,scan,400,Beans", "00,weight,0", "02,weight,400", "10,weight,0", "14,weight,455",
    "30,weight,455", "10.8,alarm",
  ]
  paste(tab, log_of(lines))
  expect tab.texts(css(".cause")) == ["Unexplained weight 1"]
  expect tab.texts(css(".step.is-unexplained text")) == ["−400 g unexplained", "+455 g unexplained"]
  tab.click("Next alarm")
  expect tab.has_text(css(".verdict"), "may have come back in the unexplained +455 g")
}

test "an alarm at a lift, a load or a move lists its goods" {
  set_time_limit(120s)
  tab = open_tab("/")
  paste(tab, packing)
  answers = [
    ("Lifted and put back", "Only by waiting 1.5 s.", "Butter (250 g)"),
    (
      "Packed together",
      "Yes, 0.3 s was enough.",
      "2 × Peas (410 g) | Rice (1,000 g) | Soup (390 g)",
    ),
    (
      "Moved to the trolley",
      "No.",
      "Bag | Beans (400 g) | Butter (250 g) | 2 × Peas (410 g) | Rice (1,000 g) | Soup (390 g)",
    ),
  ]
  for (cause, answer, goods) in answers {
    tab.click("Next alarm")
    expect tab.texts(css(".verdict h3")) == [cause, answer]
    expect tab.texts(css(".verdict li")).join(" | ") == goods
  }
}

test "a call is explained by its first alarm, and says how often it sounded again" {
  set_time_limit(120s)
  alarms: List<Str> = ["02.3", "04", "07"]
  (sounded, said) = each(
    (alarms, "It sounded 2 more times, last at 09:00:07.0."),
    (["02.3", "02.3"], "It sounded once more, at 09:00:02.3."),
  )
  tab = open_tab("/")
  paste(tab, log_of(bouncing_beans, alarms: sounded))
  tab.click("Next alarm")
  expect tab.is_visible("Alarm 1 of 1, at 09:00:02.3") and tab.is_disabled("Next alarm")
  expect tab.texts(css(".verdict h3")) == ["Item still settling", "Yes, 0.6 s was enough."]
  expect tab.texts(css(".verdict .repeats")) == [said]
}

test "N and P skip a call's repeats, and a call with none says nothing of them" {
  set_time_limit(120s)
  tab = open_tab("/")
  paste(tab, log_of(bouncing_beans, alarms: ["02.3", "04", "07.001"]))
  tab.press("n")
  expect tab.texts(css(".verdict .repeats")) == ["It sounded once more, at 09:00:04.0."]
  tab.press("n")
  expect tab.is_visible("Alarm 2 of 2, at 09:00:07.0")
  expect tab.texts(css(".verdict h3"))[0] == "Item already matched"
  expect tab.count(css(".verdict .repeats")) == 0
  tab.press("p")
  expect tab.is_visible("Alarm 1 of 2, at 09:00:02.3")
}

test "a topped-up bag's two alarms are one call, and its load is still in the steps table" {
  set_time_limit(120s)
  tab = open_tab("/")
  lines = [
    "02,scan,400,Beans", "04,scan,250,Butter", "00,weight,0", "01,weight,55", "03,weight,455",
    "05,weight,0", "07,weight,705", "20,weight,0", "30,weight,0", "06,alarm", "08.5,alarm",
  ]
  paste(tab, log_of(lines))
  expect tab.texts(css(".cause")) == ["Lifted and put back 1"]
  tab.click("Next alarm")
  expect tab.texts(css(".verdict h3")) == ["Lifted and put back", "Only by waiting 1.5 s."]
  expect tab.texts(css(".verdict .repeats")) == ["It sounded once more, at 09:00:08.5."]
  expect table_rows(tab, 5)[3].starts_with("09:00:07.0 | Packed together")
}
