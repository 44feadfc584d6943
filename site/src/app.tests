import test_tabs { BrowserTab, becomes_true, css, open_tab }
import ./fixtures { morning, open_morning, paste, table_rows }
import ./rules/recording { Entry }
import ./rules/verdicts { Cause }
import ./simulation/lane

with test_tabs

test "the page opens on a simulated day, and counts its calls" {
  set_time_limit(120s)
  tab = open_tab("/")
  expect tab.texts(css("h1")) == [
    "46 of 55 calls for an attendant look needless. Waiting 1.0 s longer would have avoided 14.",
  ]
  expect tab.count(css(".strip .mark")) == 55
  expect tab.texts(css(".day .legend b")) == ["14", "32", "9"]
  expect tab.texts(css(".cause")).has("Packed together 7")

  tab.click("Download")
  expect tab.downloads()[0].text().lines().count(line => line.ends_with(",alarm")) == 56
}

test "the opening day's causes and alarm filter have loads and moves, and count every call" {
  set_time_limit(120s)

  // One of the day's alarms at a load is a repeat.
  var causes = lane.simulate_day(1).true_causes
  _ = causes.remove(causes.find(:packed) else panic("The day has a load."))
  tab = open_tab("/")
  expect tab.texts(css(".cause b")).filter_map(count => count.to_int()).sum() == causes.size

  cause = each(Cause.packed, Cause.moved)
  count = causes.count(other => other == cause)
  expect count > 0 and tab.texts(css(".cause")).has("{cause.label} {count}")
  tab.click("All alarms")
  tab.click("Filter by Likely cause")
  tab.click(css(":popover-open label", text: "{cause.label} {count}"))
  expect tab.texts(css("tbody td:nth-child(3)")) == List.filled(count, "{cause.label}")
}

test "the opening day has a notice once it's cut to whole seconds, until it settles for longer" {
  set_time_limit(120s)
  tab = open_tab("/")
  expect tab.count(css(".notice")) == 0
  expect tab.texts(css(".cause")).has("Moved to the trolley 3")

  tab.click("Download")
  lines = tab.downloads()[0].text().lines()[1..].map(line => "{line[..8]}{line[12..]}")
  tab.add_file("cut.csv", "text/csv", lines.join("\n").bytes)
  tab.click("Open a recording")
  tab.drop_files(css(".drop-zone"), ["cut.csv"])
  expect becomes_true(30s, () => tab.texts(css("h1"))[0].starts_with("6 of 55 calls"))
  expect tab.texts(css(".notice")) == [
    "Every weight’s time is a whole second. With such times a moving scale can look settled, so the counts may be wrong. Try setting “Settled for” above a second.",
  ]
  expect tab.value("Settled for") == "500"

  tab.type("Settled for", "1000")
  expect tab.count(css(".notice")) == 1
  tab.type("Settled for", "1100")
  expect tab.count(css(".notice")) == 0
  expect tab.texts(css("h1")) == [
    "46 of 55 calls for an attendant look needless. Waiting 1.0 s longer would have avoided 11.",
  ]
}

test "the opening day's counts are spoiled if the till's clock is two seconds behind" {
  set_time_limit(120s)
  tab = open_tab("/")
  tab.click("Download")
  entries = recording.read(tab.downloads()[0].text()).map(entry => {
    if entry.what is :scan(_, _) | :alarm { Entry { ..entry, at: entry.at - 2000 } } else { entry }
  })

  tab.add_file("behind.csv", "text/csv", recording.write(entries).bytes)
  tab.click("Open a recording")
  tab.drop_files(css(".drop-zone"), ["behind.csv"])
  expect becomes_true(30s, () => tab.is_visible("behind.csv · 107 sessions"))
  expect tab.texts(css("h1"))
    == ["27 of 55 calls for an attendant look needless. Waiting 1.0 s longer would have avoided 0."]
  expect tab.texts(css(".cause")) == [
    "Item already matched 26",
    "Unexplained weight 21",
    "No settled change 7",
    "Lifted and put back 1",
  ]
}

const readme_example = """
  09:30:00.0, start
  09:30:00.0, weight, 0
  09:30:02.0, scan, 1065, Whole milk
  09:30:03.0, weight, 1480
  09:30:03.2, alarm
  09:30:03.4, weight, 1068
  09:30:12.0, end
  """

test "the example in README.md gets the answers that it gives, and downloads in full" {
  set_time_limit(120s)
  tab = open_tab("/")
  paste(tab, readme_example)
  expect tab.texts(css("h1"))
    == ["1 of 1 call for an attendant looks needless. Waiting 1.0 s longer would have avoided 1."]
  expect table_rows(tab, 5) == ["09:30:03.4 | Whole milk (1,065 g) | +3 g | +1,068 g | 1,068 g"]

  tab.click("Next alarm")
  expect tab.texts(css(".verdict h3")) == ["Item still settling", "Yes, 0.7 s was enough."]
  expect tab.is_visible(
    "The alarm came before the scale had held still. The step came to +1,068 g, which matches Whole milk (1,065 g)."
  )

  tab.click("Download")
  expect tab.downloads()[0].text() == """
    time,event,grams,item
    09:30:00.000,start
    09:30:00.000,weight,0
    09:30:02.000,scan,1065,"Whole milk"
    09:30:03.000,weight,1480
    09:30:03.200,alarm
    09:30:03.400,weight,1068
    09:30:12.000,end

    """
}

test "a pasted recording is summed up" {
  set_time_limit(120s)
  tab = open_morning()
  expect tab.is_visible("Pasted recording · 2 sessions")
  expect tab.texts(css("h1"))
    == ["4 of 6 calls for an attendant look needless. Waiting 1.0 s longer would have avoided 1."]
  expect tab.texts(css(".day .legend li"))
    == ["Avoided by waiting 1", "Needless, not avoided 3", "Not explained 2"]
  expect tab.texts(css(".hour small")) == ["09:00", "10:00"]
  expect tab.count(css(".hour:last-child .mark.is-unexplained")) == 2
}

test "an alarm is reached from the day's strip, and forgotten on leaving its session" {
  set_time_limit(120s)
  tab = open_morning()
  tab.click("Alarm 5")
  expect tab.has_text(css("#session h2"), "Session 2") and tab.count(css(".verdict")) == 1
  tab.click("Session 1")
  expect tab.count(css(".verdict")) == 0
  tab.click("Zoom into alarm 3")
  expect tab.is_visible("Alarm 3 of 6, at 09:00:21.0")
  tab.click("Simulate another day")
  expect tab.count(css(".verdict")) == 0
}

test "the keys step through alarms from the session that's shown" {
  set_time_limit(120s)
  tab = open_morning()
  tab.click("Session 2")
  tab.press("p")
  expect tab.is_visible("Alarm 3 of 6, at 09:00:21.0")
  tab.press("n")
  expect tab.is_visible("Alarm 4 of 6, at 10:00:04.0")
  tab.press("escape")
  expect tab.count(css(".verdict")) == 0
  expect becomes_true(5s, () => tab.texts(css(".alarm text")) == ["4", "5", "6"])
}

test "the page fits a phone, and its strip follows the session" {
  set_time_limit(120s)
  tab = open_tab("/")
  tab.resize(390, 800)
  for _ in 0..30 { tab.press("n") }
  expect not tab.overflows_horizontally(css("html"))
  expect becomes_true(5s, () => 0.0 < tab.bounding_box(css(".shopper.current")).x < 380.0)
}

test "random use doesn't break the page" {
  set_time_limit(120s)
  tab = open_morning()
  tab.run_random_steps(60)
  expect tab.attribute(css("#trace"), "role") == "group"
}

test "a shopper's bar is as tall as their scans" {
  set_time_limit(120s)
  tab = open_morning()
  one = tab.bounding_box(css(".hour:first-child .basket span"))
  three = tab.bounding_box(css(".hour:last-child .basket span"))
  expect (three.height - 3.0 * one.height).abs() < 1.0
}

// Presses a key until the focus has been on each of the controls, or it's clear that it won't be.
fn missed_by(tab: BrowserTab, key: Str, controls: [Str]) -> List<Text> {
  var missed = controls.map(control => "{control}")
  for _ in 0..60 {
    if missed.is_empty() { break }
    tab.press(key)
    missed.retain(control => not tab.is_focused(control))
  }

  missed
}

test "Tab and Shift+Tab each go through every part of the page, and of its dialog" {
  set_time_limit(120s)
  key = each("tab", "shift+tab")
  tab = open_morning()
  tab.click("All alarms")
  parts: List<Str> = [
    "Download", "Next session", "Zoom into alarm 3", css("#trace"), "Search", "Show alarm 6",
    css(".cause:first-child"), "Extra wait", "Settled for",
  ]
  expect missed_by(tab, key, parts) == []

  tab.click("Open a recording")
  expect missed_by(tab, key, ["Recording", "Choose a file", "Cancel", "Trace it"]) == []
  expect tab.value("Recording") == morning
}
