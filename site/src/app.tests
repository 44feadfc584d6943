import test_tabs { becomes_true, css, open_tab, wait }
import ./fixtures { morning, open_morning, paste, table_rows }
import ./rules/recording
import ./simulation/lane

with test_tabs

test "the page opens on a simulated day, and counts its calls" {
  causes = lane.simulate_day(1).true_causes
  needless = causes.count(cause => cause != :unexplained)
  tab = open_tab("/")
  expect tab.texts(css("h1"))[0].starts_with("{needless} of {causes.size} calls for an attendant")
  expect tab.count(css(".strip .mark")) == causes.size
}

test "a pasted recording is summed up" {
  tab = open_morning()
  expect tab.is_visible("Pasted recording · 2 sessions")
  expect tab.texts(css("h1"))
    == ["4 of 6 calls for an attendant look needless. Waiting 1.0 s longer would have avoided 1."]
  expect tab.texts(css(".day .legend li"))
    == ["Avoided by waiting 1", "Needless, not avoided 3", "Not explained 2"]
  expect tab.texts(css(".hour small")) == ["09:00", "10:00"]
  expect tab.count(css(".hour:last-child .mark.is-unexplained")) == 2
}

test "a bad line is pointed out, and loses neither the text nor the open recording" {
  tab = open_tab("/")
  text = "09:00:00, weight, 0\n09:00:01, weight, 1.2kg"
  paste(tab, text)
  expect tab.has_text(css(".alert"), "line 2: “09:00:01, weight, 1.2kg”. Give the weight in whole")
  tab.click("Cancel")
  expect tab.has_text(css(".headline"), "Simulated day 1")
  tab.click("Open a recording")
  expect tab.value("Recording") == text
}

test "a recording with no weights is refused" {
  tab = open_tab("/")
  paste(tab, each("# Nothing here", "09:00:00, alarm"))
  expect tab.has_text(css(".alert"), "nothing to trace")
  tab.type("Recording", "09:00:00, weight, 0")
  expect tab.count(css(".alert")) == 0
  tab.click("Trace it")
  expect tab.is_visible("No attendant was called in this recording.")
}

test "the example can be traced" {
  tab = open_tab("/")
  tab.click("Open a recording")
  expect tab.is_disabled("Trace it")
  tab.click("Fill in an example")
  tab.click("Trace it")
  expect tab.has_text(css("h1"), "2 of 2 calls")
}

test "a dropped file is opened, unless it isn't text" {
  tab = open_tab("/")
  tab.add_file("photo.jpg", "image/jpeg", [255, 216])
  tab.add_file("lane-4.csv", "text/csv", morning.bytes)
  tab.click("Open a recording")
  tab.drop_files(css(".drop-zone"), ["photo.jpg"])
  expect tab.is_visible("photo.jpg couldn’t be read as UTF-8 text.")
  tab.drop_files(css(".drop-zone"), ["lane-4.csv"])
  expect tab.is_visible("lane-4.csv · 2 sessions") and tab.count(css("dialog")) == 0
}

test "a shorter recording can be opened from a late session, and then another day simulated" {
  tab = open_tab("/")
  tab.click("Session 60")
  paste(tab, morning)
  tab.click("Download")
  expect recording.read(tab.downloads()[0].text()) == recording.read(morning)
  tab.click("Simulate another day")
  expect tab.has_text(css(".headline"), "Simulated day 2")
}

test "a whole day can be pasted" {
  set_time_limit(120s)
  day = lane.simulate_day(3)
  tab = open_tab("/")
  tab.click("Open a recording")
  tab.paste("Recording", recording.write(day.entries))
  tab.click("Trace it")
  expect tab.has_text(css(".headline"), "Pasted recording")
  expect tab.count(css(".strip .mark")) == day.true_causes.size
}

test "a session's trace shows its steps, scans and alarms" {
  tab = open_morning()
  expect tab.is_disabled("Previous session")
  expect tab.texts(css(".step text"))
    == ["+1,006 g", "+52 g bag", "−1,006 g lifted", "+1,005 g put back"]
  expect tab.count(css(".plateau")) == 5

  tab.click("Next session")
  expect tab.is_disabled("Next session")
  expect tab.texts(css("#session h2")) == ["Session 2 10:00:00 to 10:00:30"]
  expect tab.texts(css(".step.is-scanned text")) == ["+646 g two items"]
  expect tab.texts(css(".step.is-unexplained text")) == ["+520 g unexplained"]
  expect tab.texts(css(".scan text")) == ["Beans", "Butter", "Penne"]
  expect tab.texts(css(".scan.unbagged text")) == ["Penne"]
  expect tab.texts(css(".alarm text")) == ["4", "5", "6"]
}

test "the trace can be zoomed, dragged and shown whole again" {
  tab = open_morning()
  whole = tab.texts(css(".time-tick"))
  tab.click("Zoom in")
  expect becomes_true(5s, () => tab.texts(css(".alarm text")) == ["2", "3"])
  wait(1s)

  tab.point_at(css("#trace"), 100.0, 150.0)
  tab.pointer_down()
  tab.point_at(css("#trace"), 600.0, 150.0)
  tab.pointer_up()
  expect tab.texts(css(".alarm text")) == ["1", "2"]

  tab.press_in(css("#trace"), "0")
  expect tab.texts(css(".time-tick")) == whole
}

test "leaving in the middle of a zoom shows the next session whole" {
  tab = open_morning()
  tab.click("Zoom in")
  tab.click("Next session")
  wait(1s)
  expect tab.texts(css(".alarm text")) == ["4", "5", "6"]
}

test "pointing at the trace reads out the weight there" {
  tab = open_morning()
  tab.point_at(css("#trace"), tab.bounding_box(css("#trace")).width / 2.0, 150.0)
  expect tab.texts(css(".readout text"))[0].starts_with("1,060 g at 09:00:1")
}

test "each alarm is explained in turn" {
  tab = open_morning()
  answers = [
    ("Item still settling", "Yes, 0.7 s was enough.", "+1,006 g, which matches Milk (1,000 g)."),
    ("Empty bag", "No.", "The step of +52 g matches an empty bag (55 g)."),
    (
      "Lifted and put back",
      "Only by waiting 2.5 s.",
      "1,006 g was lifted off the scale, and 1,005 g came back 3.0 s later.",
    ),
    ("Two items together", "No.", "Beans (400 g) and Butter (250 g) went down together"),
    ("Unexplained weight", "No.", "Penne (500 g), which is 20 g off."),
    ("No settled change", "There’s no telling.", "No step"),
  ]
  for (cause, answer, detail) in answers {
    tab.click("Next alarm")
    expect tab.texts(css(".verdict h3")) == [cause, answer]
    expect tab.has_text(css(".verdict"), detail)
  }

  expect tab.is_visible("Alarm 6 of 6, at 10:00:25.0") and tab.is_disabled("Next alarm")
}

test "clicking an alarm on the trace zooms into it, and shades the wait" {
  tab = open_morning()
  tab.click(css(".alarm.is-avoided text"))
  expect becomes_true(5s, () => tab.texts(css(".step text")) == ["+1,006 g"])
  wait(1s)
  expect tab.texts(css(".wait text")) == ["Clear 0.7 s later"]

  // The milk moved for 1.2 s, and the wait is 0.7 s from the alarm.
  (band, step) = (tab.bounding_box(css(".wait rect")), tab.bounding_box(css(".step rect")))
  expect (band.width - step.width * 0.7 / 1.2).abs() < 3.0
  expect tab.attribute(css(".wait rect"), "x") == tab.attribute(css(".alarm circle"), "cx")
}

test "an alarm is reached from the day's strip, and forgotten on leaving its session" {
  tab = open_morning()
  tab.click("Alarm 5")
  expect tab.has_text(css("#session h2"), "Session 2") and tab.count(css(".verdict")) == 1
  tab.click("Session 1")
  expect tab.count(css(".verdict")) == 0
  tab.click("Zoom into alarm 3")
  expect tab.is_visible("Alarm 3 of 6, at 09:00:21.0")
  tab.click("Simulate another day")
  expect tab.count(css(".verdict")) == 0
}

test "the keys step through alarms from the session that's shown" {
  tab = open_morning()
  tab.click("Session 2")
  tab.press("p")
  expect tab.is_visible("Alarm 3 of 6, at 09:00:21.0")
  tab.press("n")
  expect tab.is_visible("Alarm 4 of 6, at 10:00:04.0")
  tab.press("escape")
  expect tab.count(css(".verdict")) == 0
  expect becomes_true(5s, () => tab.texts(css(".alarm text")) == ["4", "5", "6"])
}

test "a longer wait avoids more calls, from the very moment that's needed" {
  tab = open_morning()
  for (extra, avoided) in [(600, 0), (700, 1), (2400, 1), (2500, 2), (5000, 2)] {
    tab.type("Extra wait", "{extra}")
    expect tab.texts(css("h1 em"))[0].ends_with("would have avoided {avoided}.")
    expect tab.has_text(css(".waiting b"), "avoids {avoided} call")
    expect tab.count(css(".strip .is-avoided")) == avoided

    // The curve has 68 pixels for the four needless calls.
    expect tab.attribute(css(".waiting circle"), "cy") == "{86 - 17 * avoided}"
  }
}

test "causes are counted, commonest first, and each leads through its alarms" {
  tab = open_tab("/")
  paste(tab, "{morning}\n10:00:40, alarm")
  expect tab.texts(css(".cause")) == [
    "No settled change 2", "Item still settling 1", "Two items together 1",
    "Lifted and put back 1", "Empty bag 1", "Unexplained weight 1",
  ]

  for number in [6, 7, 6] {
    tab.click(css(".cause:first-child"))
    expect tab.has_text(css(".verdict"), "Alarm {number} of 7")
  }
}

test "a wider tolerance explains the penne, while its alarm is open" {
  tab = open_morning()
  tab.click("Alarm 5")
  tab.type("Tolerance", "19")
  expect tab.texts(css(".verdict h3"))[0] == "Unexplained weight"
  tab.type("Tolerance", "20")
  expect tab.texts(css(".verdict h3"))[0] == "Item already matched"
  expect tab.has_text(css("h1"), "5 of 6 calls")
  tab.click("Reset")
  expect tab.has_text(css("h1"), "4 of 6 calls") and tab.is_disabled("Reset")
}

test "each setting changes the analysis, and outlasts a reload" {
  tab = open_morning()
  tab.click("Alarm 1")
  tab.type("Settled for", "900")
  expect tab.is_visible("Only by waiting 1.1 s.")
  tab.type("Empty bag", "120")
  expect tab.has_text(css("h1"), "3 of 6 calls")
  tab.type("Settled within", "7")
  tab.reload()
  expect tab.texts(css(".slider b")) == ["±15 g", "120 g", "±7 g", "0.9 s"]
}

test "the ledger lists every step, and they add up" {
  tab = open_morning()
  expect tab.texts(css(".balance b")) == ["1,059 g", "2 g", "+1,057 g"]
  expect table_rows(tab, 5) == [
    "09:00:04.2 | Milk (1,000 g) | +6 g | +1,006 g | 1,008 g",
    "09:00:10.0 | An empty bag | −3 g | +52 g | 1,060 g",
    "09:00:20.0 | Lifted, and back at 09:00:23.0 | −1 g | −1,006 g | 54 g",
    "09:00:23.0 | Put back, from 09:00:20.0 | −1 g | +1,005 g | 1,059 g",
  ]

  tab.click("Next session")
  expect table_rows(tab, 5) == [
    "10:00:03.0 | Beans (400 g) and Butter (250 g) | −4 g | +646 g | 646 g",
    "10:00:11.0 | Unexplained | – | +520 g | 1,166 g",
  ]
  expect tab.is_visible("Scanned, but matched to no step: Penne (500 g).")

  tab.click("10:00:11.0")
  expect becomes_true(5s, () => tab.texts(css(".step text")) == ["+520 g unexplained"])
}

test "a scale that never settles has no steps, and its alarm isn't called needless" {
  tab = open_tab("/")
  paste(tab, "09:00:00.0, weight, 0\n09:00:00.2, weight, 90\n09:00:00.3, alarm")
  expect tab.is_visible("The scale never settled in this session.")
  tab.click("Next alarm")
  expect tab.texts(css(".verdict h3")) == ["No settled change", "There’s no telling."]
}

test "every alarm is listed, and a row leads to its alarm however they're sorted" {
  tab = open_morning()
  tab.click("All alarms")
  expect table_rows(tab, 6) == [
    "1 | 09:00:04 | Item still settling | 1 | +1,006 g | 0.7 s",
    "2 | 09:00:11 | Empty bag | 1 | +52 g | –",
    "3 | 09:00:21 | Lifted and put back | 1 | −1,006 g | 2.5 s",
    "4 | 10:00:04 | Two items together | 2 | +646 g | –",
    "5 | 10:00:12 | Unexplained weight | 2 | +520 g | –",
    "6 | 10:00:25 | No settled change | 2 | – | –",
  ]

  tab.click(css("th button", text: "Likely cause"))
  tab.click(css("tbody tr:first-child button"))
  expect tab.is_visible("Alarm 2 of 6, at 09:00:11.0")
}

test "the page fits a phone, and its strip follows the session" {
  tab = open_tab("/")
  tab.resize(390, 800)
  for _ in 0..30 { tab.press("n") }
  expect not tab.overflows_horizontally(css("html"))
  expect becomes_true(5s, () => 0.0 < tab.bounding_box(css(".shopper.current")).x < 380.0)
}

test "a day with no sessions marked is drawn without labels, until it's zoomed into" {
  set_time_limit(120s)
  entries = lane.simulate_day(3).entries.filter(entry => entry.what is not :start | :end)
  tab = open_tab("/")
  paste(tab, recording.write(entries))
  expect tab.count(css(".step text, .scan text")) == 0
  tab.click("Next alarm")
  expect becomes_true(5s, () => tab.count(css(".step text")) > 0)
}

test "twelve hours at ten readings a second can be opened" {
  set_time_limit(120s)

  // A shopper comes every two minutes, and bags a tin every six seconds. One tin sets off an alarm.
  var entries = List<recording.Entry>()
  for tick in 0..432_000 {
    at = tick * 100
    if tick % 1200 == 0 { entries.push(recording.Entry { at, what: :start }) }
    if tick % 60 == 50 {
      entries.push(recording.Entry { at, what: :scan(400, "Beans") })
    }

    if tick % 1200 == 303 { entries.push(recording.Entry { at, what: :alarm }) }
    entries.push(recording.Entry { at, what: :weight(tick % 1200 / 60 * 400 + tick % 3) })
  }

  tab = open_tab("/")
  tab.add_file("day.csv", "text/csv", recording.write(entries).bytes)
  tab.click("Open a recording")
  tab.drop_files(css(".drop-zone"), ["day.csv"])
  expect becomes_true(30s, () => tab.has_text(css("h1"), "360 of 360 calls"))
}
