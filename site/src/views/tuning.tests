import test_tabs { css }
import ../fixtures { open_morning }

with test_tabs

test "a wider tolerance explains the penne, while its alarm is open" {
  set_time_limit(120s)
  tab = open_morning()
  tab.click("Alarm 5")
  tab.type("Tolerance", "19")
  expect tab.texts(css(".verdict h3"))[0] == "Unexplained weight"
  tab.type("Tolerance", "20")
  expect tab.texts(css(".verdict h3"))[0] == "Item already matched"
  expect tab.has_text(css("h1"), "5 of 6 calls")
  tab.click("Reset")
  expect tab.has_text(css("h1"), "4 of 6 calls") and tab.is_disabled("Reset")
}

test "each setting changes the analysis, and outlasts a reload" {
  set_time_limit(120s)
  tab = open_morning()
  tab.click("Alarm 1")
  tab.type("Settled for", "900")
  expect tab.is_visible("Only by waiting 1.1 s.")

  // The bag is then an unexplained weight, so picking up the milk beside it is no lift either.
  tab.type("Empty bag", "120")
  expect tab.has_text(css("h1"), "2 of 6 calls")
  tab.type("Settled within", "7")
  tab.reload()
  expect tab.texts(css(".slider b")) == ["±15 g", "120 g", "±7 g", "0.9 s"]
}
