import test_tabs { css, open_tab }
import ../fixtures { morning, open_morning, paste }
import ../rules/samples { log_of }

with test_tabs

test "a longer wait avoids more calls, from the very moment that's needed" {
  set_time_limit(120s)
  tab = open_morning()
  for (extra, avoided) in [(600, 0), (700, 1), (2400, 1), (2500, 2), (5000, 2)] {
    tab.type("Extra wait", "{extra}")
    expect tab.texts(css("h1 em"))[0].ends_with("would have avoided {avoided}.")
    expect tab.has_text(css(".waiting b"), "avoids {avoided} call")
    expect tab.count(css(".strip .is-avoided")) == avoided

    // The curve has 68 pixels for the four needless calls.
    expect tab.attribute(css(".waiting circle"), "cy") == "{86 - 17 * avoided}"
  }
}

test "the curve, its ceiling, its last tick and its dot all end at the longest wait" {
  set_time_limit(120s)
  tab = open_morning()
  tab.type("Extra wait", "5000")
  expect tab.attribute(css(".waiting circle"), "cx") == "258"
  expect tab.attribute(css(".waiting text", text: "5 s"), "x") == "258"
  expect tab.attribute(css(".ceiling"), "d") == "M8 18H258"

  // It rises at 0.7 s and at 2.5 s, and has fifty notches in all.
  expect tab.attribute(css(".curve"), "d")
    == "M8 86{"V86h5".repeat(7)}{"V69h5".repeat(18)}{"V52h5".repeat(25)}V52"
}

test "a call isn't counted as avoided by a wait that ends with something lifted" {
  set_time_limit(120s)
  tab = open_tab("/")
  weights: List<Str> = ["00,weight,250", "02,weight,650", "03.2,weight,400", "06,weight,650"]
  lines = weights + ["03,alarm", "03.9,scan,400,Beans", "10,end"]
  paste(tab, log_of(lines))
  expect tab.texts(css("h1"))
    == ["1 of 1 call for an attendant looks needless. Waiting 1.0 s longer would have avoided 0."]
  tab.type("Extra wait", "3500")
  expect tab.texts(css("h1 em")) == ["Waiting 3.5 s longer would have avoided 1."]
}

test "causes are counted, commonest first, and each leads through its alarms" {
  set_time_limit(120s)
  tab = open_tab("/")
  paste(tab, "{morning}\n10:00:40, alarm")
  expect tab.texts(css(".cause")) == [
    "No settled change 2", "Item still settling 1", "Two items together 1",
    "Lifted and put back 1", "Empty bag 1", "Unexplained weight 1",
  ]

  for number in [6, 7, 6] {
    tab.click(css(".cause:first-child"))
    expect tab.has_text(css(".verdict"), "Alarm {number} of 7")
  }
}

test "a cause's bar is as long as its count" {
  set_time_limit(120s)
  tab = open_tab("/")
  paste(tab, "{morning}\n10:00:40, alarm")
  two = tab.bounding_box(css(".cause:first-child .bar span"))
  one = tab.bounding_box(css(".bar .is-avoided"))
  expect (two.width - 2.0 * one.width).abs() < 1.0
  expect two.width == tab.bounding_box(css(".cause:first-child .bar")).width
}
