import random
import test_tabs { BrowserTab, becomes_true, css, open_tab }
import ../fixtures { morning, paste }
import ../rules/samples { log_of }
import ../simulation/lane

with test_tabs

test "a bad line is pointed out, and loses neither the text nor the open recording" {
  set_time_limit(120s)
  tab = open_tab("/")
  text = "09:00:00, weight, 0\n09:00:01, weight, 1.2kg"
  paste(tab, text)
  expect tab.has_text(css(".alert"), "line 2: “09:00:01, weight, 1.2kg”. Give the weight in whole")
  tab.click("Cancel")
  expect tab.has_text(css(".headline"), "Simulated day 1")
  tab.click("Open a recording")
  expect tab.value("Recording") == text
}

test "a bad line is marked in the field if it was pasted, and not if it's a file's" {
  set_time_limit(120s)
  tab = open_tab("/")
  paste(tab, "09:00:00, weight, 0\nsoon")
  expect tab.texts(css(".is-marked")) == ["soon"]

  tab.add_file("notes.txt", "text/plain", "later".bytes)
  tab.drop_files(css(".drop-zone"), ["notes.txt"])
  expect tab.has_text(css(".alert"), "notes.txt, line 1: “later”")
  expect tab.count(css(".is-marked")) == 0
}

test "a recording with no weights is refused" {
  set_time_limit(120s)
  tab = open_tab("/")
  paste(tab, each("# Nothing here", "09:00:00, alarm"))
  expect tab.has_text(css(".alert"), "nothing to trace")
  tab.type("Recording", "09:00:00, weight, 0")
  expect tab.count(css(".alert")) == 0
  tab.click("Trace it")
  expect tab.is_visible("No attendant was called in this recording.")
}

test "the example can be traced" {
  set_time_limit(120s)
  tab = open_tab("/")
  tab.click("Open a recording")
  expect tab.is_disabled("Trace it")
  tab.click("Fill in an example")
  tab.click("Trace it")
  expect tab.has_text(css("h1"), "2 of 2 calls")
}

test "a dropped file is opened, unless it isn't text" {
  set_time_limit(120s)
  tab = open_tab("/")
  tab.add_file("photo.jpg", "image/jpeg", [255, 216])
  tab.add_file("lane-4.csv", "text/csv", morning.bytes)
  tab.click("Open a recording")
  tab.drop_files(css(".drop-zone"), ["photo.jpg"])
  expect tab.is_visible("photo.jpg couldn’t be read as UTF-8 text.")
  tab.drop_files(css(".drop-zone"), ["lane-4.csv"])
  expect tab.is_visible("lane-4.csv · 2 sessions") and tab.count(css("dialog")) == 0
}

test "a shorter recording can be opened from a late session, and then another day simulated" {
  set_time_limit(120s)
  tab = open_tab("/")
  tab.click("Session 60")
  paste(tab, morning)
  tab.click("Download")
  expect recording.read(tab.downloads()[0].text()) == recording.read(morning)
  tab.click("Simulate another day")
  expect tab.has_text(css(".headline"), "Simulated day 2")
}

test "a whole day can be pasted" {
  set_time_limit(120s)
  day = lane.simulate_day(3)
  tab = open_tab("/")
  tab.click("Open a recording")
  tab.paste("Recording", recording.write(day.entries))
  tab.click("Trace it")
  expect tab.has_text(css(".headline"), "Pasted recording")

  // The alarm at 13:08:19.3 repeats the one at 13:08:16.9.
  expect tab.count(css(".strip .mark")) == day.true_causes.size - 1
}

test "twelve hours at ten readings a second can be opened" {
  set_time_limit(120s)

  // A shopper comes every two minutes, and bags a tin every six seconds. One tin sets off an alarm.
  var entries = List<recording.Entry>()
  for tick in 0..432_000 {
    at = tick * 100
    if tick % 1200 == 0 { entries.push(recording.Entry { at, what: :start }) }
    if tick % 60 == 50 {
      entries.push(recording.Entry { at, what: :scan(400, "Beans") })
    }

    if tick % 1200 == 303 { entries.push(recording.Entry { at, what: :alarm }) }
    entries.push(recording.Entry { at, what: :weight(tick % 1200 / 60 * 400 + tick % 3) })
  }

  tab = open_tab("/")
  tab.add_file("day.csv", "text/csv", recording.write(entries).bytes)
  tab.click("Open a recording")
  tab.drop_files(css(".drop-zone"), ["day.csv"])
  expect becomes_true(30s, () => tab.has_text(css("h1"), "360 of 360 calls"))
}

test "a pasted recording can be traced with the keyboard alone" {
  set_time_limit(120s)
  tab = open_tab("/")
  tab.press_in("Open a recording", "enter")
  tab.paste("Recording", morning)
  for _ in 0..3 { tab.press("tab") }
  expect tab.is_focused("Trace it") and tab.value("Recording") == morning
  tab.press("enter")
  expect tab.is_visible("Pasted recording · 2 sessions")
}

test "a file that's dropped outside the dialog brings it up, and loses nothing" {
  set_time_limit(120s)
  tab = open_tab("/")
  paste(tab, morning)
  tab.add_file("lane-4.csv", "text/csv", "09:00:00,weight,0".bytes)
  tab.drop_files(css(each(".top", "#trace", ".side-panels")), ["lane-4.csv"])
  expect tab.value("Recording") == morning
  tab.click("Cancel")
  expect tab.is_visible("Pasted recording · 2 sessions")
}

// The scale's log has no line break after its last weight.
fn add_logs(tab: BrowserTab, alarm: Str = "alarm") {
  weights = ["00, weight, 0", "02, weight, 600", "02.4, weight, 400", "30, weight, 400"]
  tab.add_file("scale.csv", "text/csv", log_of(weights).bytes)
  tab.add_file("till.csv", "text/csv", "09:00:01, scan, 400, Beans\n09:00:02.3, {alarm}\n".bytes)
}

test "files that are dropped together open as one recording, in either order" {
  set_time_limit(120s)
  (first, second) = each(("scale.csv", "till.csv"), ("till.csv", "scale.csv"))
  tab = open_tab("/")
  add_logs(tab)
  tab.click("Open a recording")
  tab.drop_files(css(".drop-zone"), [first, second])
  expect tab.is_visible("{first} + {second} · 1 session")
  expect tab.texts(css(".cause")) == ["Item still settling 1"]
  tab.click("Next alarm")
  expect tab.is_visible("Yes, 0.6 s was enough.")
}

test "a bad line among several files is named by its file and its number there, and nothing opens" {
  set_time_limit(120s)
  tab = open_tab("/")
  add_logs(tab, alarm: "alram")
  tab.click("Open a recording")
  tab.drop_files(css(".drop-zone"), each(["scale.csv", "till.csv"], ["till.csv", "scale.csv"]))
  expect tab.texts(css("dialog .alert")) == [
    "till.csv, line 2: “09:00:02.3, alram”. After the time, write weight, scan, alarm, start or end.",
  ]
  expect tab.has_text(css(".headline"), "Simulated day 1")
}

test "lines of one kind have to be in order from one file to the next" {
  set_time_limit(120s)
  tab = open_tab("/")
  tab.add_file("a.csv", "text/csv", log_of(["00,weight,0", "01,scan,400", "02,weight,400"]).bytes)
  tab.add_file("b.csv", "text/csv", log_of(["03,alarm", "30.5,weight,400"]).bytes)
  tab.click("Open a recording")
  tab.drop_files(css(".drop-zone"), ["b.csv", "a.csv"])
  expect tab.texts(css("dialog .alert")) == [
    "a.csv, line 1: “09:00:00,weight,0”. This is earlier than the last line of its kind. After midnight, count on from 24:00:00.",
  ]
  expect tab.has_text(css(".headline"), "Simulated day 1")

  tab.drop_files(css(".drop-zone"), ["a.csv", "b.csv"])
  expect tab.texts(css(".cause")) == ["Item already matched 1"]
}

test "files with no weight between them are all named, and nothing opens" {
  set_time_limit(120s)
  tab = open_tab("/")
  tab.add_file("a.csv", "text/csv", log_of(["01,scan,400"]).bytes)
  tab.add_file("b.csv", "text/csv", log_of(["03,alarm"]).bytes)
  tab.click("Open a recording")
  tab.drop_files(css(".drop-zone"), ["a.csv", "b.csv"])
  expect tab.texts(css("dialog .alert"))
    == ["a.csv + b.csv has no session with a weight in it, so there’s nothing to trace."]
  expect tab.has_text(css(".headline"), "Simulated day 1")
}

test "a file whose lines end with a carriage return alone is read like any other" {
  set_time_limit(120s)
  tab = open_tab("/")
  add_logs(tab)
  tab.add_file("mac.csv", "text/csv", "Time,Event\r09:00:01,scan,400\r09:00:02.3,alarm\r".bytes)
  tab.click("Open a recording")
  tab.drop_files(css(".drop-zone"), ["scale.csv", "mac.csv"])
  expect tab.texts(css(".cause")) == ["Item still settling 1"]
}

// Cuts the lines into a few files, as different programs might write them.
fn cut_up(lines: [Str], edit dice: random.Rng) -> List<Text> {
  cuts = List.filled_by(dice.between(1, 3), _ => dice.below(lines.size + 1)).sorted()
  ends = [0] + cuts + [lines.size]
  List.filled_by(ends.size - 1, part => {
    line_break = ["\n", "\r\n", "\r"][dice.below(3)]
    (head, foot) = (["", "\u{feff}"][dice.below(2)], ["", line_break][dice.below(2)])
    "{head}{lines[ends[part]..ends[part + 1]].join(line_break)}{foot}"
  })
}

test "however a log is cut into files, all of it opens, or the file that's at fault is named" {
  set_time_limit(120s)
  var dice = random.new(1)
  tab = open_tab("/")
  for round in 0..6 {
    texts = cut_up(morning.lines(), edit dice)
    names = List.filled_by(texts.size, part => "{round}-{part}.csv")
    dropped = names.map(name => name[..])
    for part, text in texts { tab.add_file(names[part], "text/csv", text.bytes) }

    bad = dice.below(texts.size + 1)
    (name, bytes, said) = if round % 2 == 0 {
      ("photo.jpg", concat([[u8(255), 216]]), "photo.jpg couldn’t be read")
    } else {
      ("notes.txt", concat(["# Lane 4\n\nsoon"]), "notes.txt, line 3: “soon”")
    }

    tab.add_file(name, "text/plain", bytes)
    before = tab.texts(css(".headline"))
    tab.click("Open a recording")
    tab.drop_files(css(".drop-zone"), dropped[..bad] + [name] + dropped[bad..])
    expect tab.has_text(css("dialog .alert"), said) and tab.texts(css(".headline")) == before

    tab.drop_files(css(".drop-zone"), dropped)
    expect tab.is_visible("{names.join(" + ")} · 2 sessions")
    tab.click("Download")
    expect recording.read(tab.downloads()[round].text()) == recording.read(morning)
  }
}

test "a file that's dropped at the foot of a tall window brings up the dialog" {
  set_time_limit(120s)
  tab = open_tab("/")
  add_logs(tab)
  tab.resize(2560, 1600)
  tab.click("Open a recording")
  tab.drop_files(css(".drop-zone"), ["scale.csv"])

  // A test can only drop on an element, so this is the one that has to reach the foot.
  whole = css("body > :has(> main)")
  box = tab.bounding_box(whole)
  expect (box.x, box.y, box.width, box.height) == (0.0, 0.0, 2560.0, 1600.0)
  tab.drop_files(whole, ["till.csv"])
  expect tab.count(css("dialog")) == 1
}
