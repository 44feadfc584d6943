import test_tabs { css, open_tab }
import ../fixtures { open_morning, paste }

with test_tabs

test "a wider tolerance explains the penne, while its alarm is open" {
  set_time_limit(120s)
  tab = open_morning()
  tab.click("Alarm 5")
  tab.type("Tolerance", "19")
  expect tab.texts(css(".verdict h3"))[0] == "Unexplained weight"
  tab.type("Tolerance", "20")
  expect tab.texts(css(".verdict h3"))[0] == "Item already matched"
  expect tab.has_text(css("h1"), "5 of 6 calls")
  tab.click("Reset")
  expect tab.has_text(css("h1"), "4 of 6 calls") and tab.is_disabled("Reset")
}

test "each setting changes the analysis, and outlasts a reload" {
  set_time_limit(120s)
  tab = open_morning()
  tab.click("Alarm 1")
  tab.type("Settled for", "900")
  expect tab.is_visible("Only by waiting 1.1 s.")

  // The bag is then an unexplained weight, so picking up the milk beside it is no lift either.
  tab.type("Empty bag", "120")
  expect tab.has_text(css("h1"), "2 of 6 calls")
  tab.type("Settled within", "7")
  tab.reload()
  expect tab.texts(css(".slider b")) == ["±15 g", "120 g", "±7 g", "0.9 s"]
}

// The second shopper's penne is 20 g over. If that's allowed, the alarm at it is a repeat.
const heavy_penne = """
  09:00:00, start
  09:00:00, weight, 0
  09:00:05, alarm
  10:00:00, start
  10:00:01, scan, 400, Beans
  10:00:02, weight, 400
  10:00:02.2, alarm
  10:00:03, scan, 500, Penne
  10:00:04, weight, 920
  10:00:05, alarm
  10:00:30, end
  """

test "a setting that joins two calls, or parts them, keeps the chosen alarm" {
  set_time_limit(120s)
  tab = open_tab("/")
  paste(tab, heavy_penne)
  tab.click("Alarm 3")
  tab.type("Tolerance", "20")
  expect tab.is_visible("Alarm 2 of 2, at 10:00:02.2") and tab.is_disabled("Next alarm")
  expect tab.is_visible("It sounded once more, at 10:00:05.0.")
  tab.click("Reset")
  expect tab.is_visible("Alarm 3 of 3, at 10:00:05.0")
}

test "a recording opens at the session with the most calls, and a setting doesn't leave it" {
  set_time_limit(120s)
  tab = open_tab("/")
  paste(tab, heavy_penne)
  expect tab.has_text(css("#session h2"), "Session 2")
  tab.type("Tolerance", "20")
  expect tab.has_text(css("#session h2"), "Session 2")
  tab.click("Open a recording")
  tab.click("Trace it")
  expect tab.has_text(css("#session h2"), "Session 1")
}
