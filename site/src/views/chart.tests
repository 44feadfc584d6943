import test_tabs { becomes_true, css, open_tab, wait }
import ../fixtures { open_morning, packing, paste }
import ../rules/recording
import ../rules/samples { bouncing_beans, log_of }
import ../simulation/lane

with test_tabs

test "a session's trace shows its steps, scans and alarms" {
  set_time_limit(120s)
  tab = open_morning()
  expect tab.is_disabled("Previous session")
  expect tab.texts(css(".step text"))
    == ["+1,006 g", "+52 g bag", "−1,006 g lifted", "+1,005 g put back"]
  expect tab.count(css(".plateau")) == 5

  tab.click("Next session")
  expect tab.is_disabled("Next session")
  expect tab.texts(css("#session h2")) == ["Session 2 10:00:00 to 10:00:30"]
  expect tab.texts(css(".step.is-scanned text")) == ["+646 g two items"]
  expect tab.texts(css(".step.is-unexplained text")) == ["+520 g unexplained"]
  expect tab.texts(css(".scan text")) == ["Beans", "Butter", "Penne"]
  expect tab.texts(css(".scan.unbagged text")) == ["Penne"]
  expect tab.texts(css(".alarm text")) == ["4", "5", "6"]
}

test "a load is joined to each of its scans, and neither it nor a move is unexplained" {
  set_time_limit(120s)
  tab = open_tab("/")
  paste(tab, packing)
  expect tab.texts(css(".step.is-scanned text"))
    == ["+458 g packed", "+704 g packed", "+2,215 g packed"]
  expect tab.texts(css(".step.is-allowed text")) == ["−458 g lifted", "−2,913 g moved"]
  expect tab.count(css(".scan-link")) == 6 and tab.count(css(".step.is-unexplained")) == 0
}

test "the trace can be zoomed, dragged and shown whole again" {
  set_time_limit(120s)
  tab = open_morning()
  whole = tab.texts(css(".time-tick"))
  tab.click("Zoom in")
  expect becomes_true(5s, () => tab.texts(css(".alarm text")) == ["2", "3"])
  wait(1s)

  tab.point_at(css("#trace"), 100.0, 150.0)
  tab.pointer_down()
  tab.point_at(css("#trace"), 600.0, 150.0)
  tab.pointer_up()
  expect tab.texts(css(".alarm text")) == ["1", "2"]

  tab.press_in(css("#trace"), "0")
  expect tab.texts(css(".time-tick")) == whole
}

test "leaving in the middle of a zoom shows the next session whole" {
  set_time_limit(120s)
  tab = open_morning()
  tab.click("Zoom in")
  tab.click("Next session")
  wait(1s)
  expect tab.texts(css(".alarm text")) == ["4", "5", "6"]
}

test "pointing at the trace reads out the weight there" {
  set_time_limit(120s)
  tab = open_morning()
  tab.point_at(css("#trace"), tab.bounding_box(css("#trace")).width / 2.0, 150.0)
  expect tab.texts(css(".readout text"))[0].starts_with("1,060 g at 09:00:1")
}

test "clicking an alarm on the trace zooms into it, and shades the wait" {
  set_time_limit(120s)
  tab = open_morning()
  tab.click(css(".alarm.is-avoided text"))
  expect becomes_true(5s, () => tab.texts(css(".step text")) == ["+1,006 g"])
  wait(1s)
  expect tab.texts(css(".wait text")) == ["Clear 0.7 s later"]

  // The milk moved for 1.2 s, and the wait is 0.7 s from the alarm.
  (band, step) = (tab.bounding_box(css(".wait rect")), tab.bounding_box(css(".step rect")))
  expect (band.width - step.width * 0.7 / 1.2).abs() < 3.0
  expect tab.attribute(css(".wait rect"), "x") == tab.attribute(css(".alarm circle"), "cx")
}

test "each repeat is drawn at its own time, with no number, and a click on it chooses its call" {
  set_time_limit(120s)
  tab = open_tab("/")
  paste(tab, log_of(bouncing_beans, alarms: ["02.3", "04", "07", "20", "22"]))
  expect tab.texts(css(".alarm text")) == ["1", "2"]
  expect tab.count(css(".repeat.is-avoided")) == 2 and tab.count(css(".repeat")) == 3

  // The trace runs from −0.6 s to 30.6 s, and begins 58 pixels in.
  trace_box = tab.bounding_box(css("#trace"))
  for index, dot in tab.bounding_boxes(css(".repeat circle")) {
    expected =
      trace_box.x + 58.0 + ([4.0, 7.0, 22.0][index] + 0.6) / 31.2 * (trace_box.width - 58.0)
    expect (dot.x + dot.width / 2.0 - expected).abs() < 2.0
  }

  tab.click(css(".repeat.is-unexplained circle"))
  expect tab.is_visible("Alarm 2 of 2, at 09:00:20.0")
}

test "a repeat is drawn even when its call's first alarm is out of view" {
  set_time_limit(120s)
  tab = open_tab("/")
  paste(tab, log_of(bouncing_beans, alarms: ["02.3", "05", "08", "11", "14"]))
  tab.click("Zoom in")
  expect becomes_true(5s, () => tab.count(css(".repeat")) == 3)
  expect tab.count(css(".alarm text")) == 0
}

test "a day with no sessions marked is drawn without labels, until it's zoomed into" {
  set_time_limit(120s)
  entries = lane.simulate_day(3).entries.filter(entry => entry.what is not :start | :end)
  tab = open_tab("/")
  paste(tab, recording.write(entries))
  expect tab.count(css(".step text, .scan text")) == 0
  tab.click("Next alarm")
  expect becomes_true(5s, () => tab.count(css(".step text")) > 0)
}

test "a pinch zooms, and one that's interrupted leaves no finger behind" {
  set_time_limit(120s)
  tab = open_morning()
  chart = css("#trace")
  tab.finger_down(chart, 300.0, 150.0)
  tab.finger_down(chart, 400.0, 150.0, finger: 2)
  tab.finger_move(chart, 600.0, 150.0, finger: 2)
  tab.cancel_touch()
  expect tab.texts(css(".alarm text")) == ["2"] and tab.count(css(".verdict")) == 0

  tab.tap(css(".alarm text"))
  expect tab.is_visible("Alarm 2 of 6, at 09:00:11.0")
}

test "each settled weight is drawn at its height" {
  set_time_limit(120s)
  tab = open_morning()

  // The axis has 222 pixels for −114 g to 1,516 g, and the scale settled at 2, 1008, 1060, 54 and
  // 1059.
  for (y, count) in [(285, 1), (148, 1), (141, 2), (278, 1)] {
    expect tab.count(css(".plateau[d*=' {y}H']")) == count
  }
}

test "the keyboard reads out each weight in view, in either direction" {
  set_time_limit(120s)
  readings: List<Str> = [
    "2 g at 09:00:00.0", "1,400 g at 09:00:03.0", "800 g at 09:00:03.4", "1,100 g at 09:00:03.8",
    "1,008 g at 09:00:04.2", "1,060 g at 09:00:10.0", "54 g at 09:00:20.0", "1,059 g at 09:00:23.0",
  ]
  (key, expected) = each((".", readings), (",", readings.reversed()))
  tab = open_morning()
  for reading in expected + [expected[7]] {
    tab.press_in(css("#trace"), key)
    expect tab.texts(css(".readout text")) == [reading]
  }

  tab.press("tab")
  expect tab.count(css(".readout")) == 0
}

test "once the trace has moved, the keyboard reads from its edge, until the pointer takes over" {
  set_time_limit(120s)
  tab = open_morning()
  tab.press_in(css("#trace"), ".")
  tab.press("+")
  expect tab.count(css(".readout")) == 0
  tab.press(".")
  expect tab.texts(css(".readout text"))[0].starts_with("1,008 g at 09:00:0")
  tab.press(".")
  expect tab.texts(css(".readout text")) == ["1,060 g at 09:00:10.0"]
  tab.point_at(css("#trace"), tab.bounding_box(css("#trace")).width / 2.0, 150.0)
  expect tab.texts(css(".readout text"))[0].starts_with("1,060 g at 09:00:1")
}
