import test_tabs { becomes_true, css, open_tab }
import ../fixtures { open_morning, packing, paste, table_rows }
import ../rules/samples { bouncing_beans, log_of }

with test_tabs

test "the ledger lists every step, and they add up" {
  set_time_limit(120s)
  tab = open_morning()
  expect tab.texts(css(".balance b")) == ["1,059 g", "2 g", "+1,057 g"]
  expect table_rows(tab, 5) == [
    "09:00:04.2 | Milk (1,000 g) | +6 g | +1,006 g | 1,008 g",
    "09:00:10.0 | An empty bag | −3 g | +52 g | 1,060 g",
    "09:00:20.0 | Lifted, and back at 09:00:23.0 | −1 g | −1,006 g | 54 g",
    "09:00:23.0 | Put back, from 09:00:20.0 | −1 g | +1,005 g | 1,059 g",
  ]

  tab.click("Next session")
  expect table_rows(tab, 5) == [
    "10:00:03.0 | Beans (400 g) and Butter (250 g) | −4 g | +646 g | 646 g",
    "10:00:11.0 | Unexplained | – | +520 g | 1,166 g",
  ]
  expect tab.is_visible("Scanned, but matched to no step: Penne (500 g).")

  tab.click("10:00:11.0")
  expect becomes_true(5s, () => tab.texts(css(".step text")) == ["+520 g unexplained"])
}

test "an unexplained weight that's taken off is shown as that, with the time when it settled" {
  set_time_limit(120s)
  tab = open_tab("/")
  lines = ["00,weight,0", "01.7,weight,1500", "02,weight,1200", "06,weight,5", "07,alarm"]
  paste(tab, log_of(lines))
  expect table_rows(tab, 5) == [
    "09:00:02.0 | Unexplained | – | +1,200 g | 1,200 g",
    "09:00:06.0 | Unexplained weight from 09:00:02.0 taken off | – | −1,195 g | 5 g",
  ]
  expect tab.count(css("td .unexplained")) == 2
  expect tab.texts(css(".step.is-unexplained text"))
    == ["+1,200 g unexplained", "−1,195 g unexplained"]

  tab.click("Next alarm")
  expect tab.texts(css(".verdict h3")) == ["Unexplained weight", "No."]
  expect tab.is_visible(
    "The unexplained weight of 1,200 g, which had settled on the scale at 09:00:02.0, was taken off (−1,195 g). The step settled at 09:00:06.0."
  )
}

test "the ledger names every part of a load and the goods in a move, and how far off each is" {
  set_time_limit(120s)
  tab = open_tab("/")
  paste(tab, packing)
  expect tab.texts(css("td span:has(+ .parts)")) == [
    "Packed together",
    "Lifted, and back at 09:00:09.0 with",
    "Packed together",
    "Packed together",
    "Moved to the trolley",
  ]
  expect [1, 2, 3, 4, 5].map(
    row => tab.texts(css("tr:nth-child({row} of :has(.parts)) li")).join(" | ")
  )
    == [
      "Beans (400 g) | An empty bag (55 g)",
      "Butter (250 g)",
      "Butter (250 g) | 458 g lifted at 09:00:07.0",
      "2 × Peas (410 g) | Rice (1,000 g) | Soup (390 g)",
      "Bag | Beans (400 g) | Butter (250 g) | 2 × Peas (410 g) | Rice (1,000 g) | Soup (390 g)",
    ]
  expect tab.texts(css("tbody td:nth-child(3)")) == ["+3 g", "−4 g", "−4 g", "+5 g", "+6 g"]
  expect tab.count(css("td .unexplained, .spare")) == 0
}

test "no part of a long list is cut off, on a phone or a wide screen" {
  set_time_limit(120s)
  tab = open_tab("/")
  paste(
    tab,
    packing.replace("Rice", "Extra-long-grain-basmati-rice-from-the-foothills-of-the-Himalayas"),
  )
  tab.click("Alarm 3")
  tab.resize(each(390, 1300), 800)
  expect not tab.overflows_horizontally(css("html"))
  for holder in [".verdict", "tr:nth-child(5 of :has(.parts)) td:has(.parts)"] {
    (box, parts) = (tab.bounding_box(css(holder)), tab.bounding_boxes(css("{holder} li")))
    expect parts.size == 6
    for part in parts {
      expect box.x <= part.x and part.x + part.width <= box.x + box.width + 0.5
      expect box.y <= part.y and part.y + part.height <= box.y + box.height
    }
  }
}

test "a scale that never settles has no steps, and its alarm isn't called needless" {
  set_time_limit(120s)
  tab = open_tab("/")
  paste(tab, "09:00:00.0, weight, 0\n09:00:00.2, weight, 90\n09:00:00.3, alarm")
  expect tab.is_visible("The scale never settled in this session.")
  tab.click("Next alarm")
  expect tab.texts(css(".verdict h3")) == ["No settled change", "There’s no telling."]
}

test "every alarm is listed, and a row leads to its alarm however they're sorted" {
  set_time_limit(120s)
  tab = open_morning()
  tab.click("All alarms")
  expect table_rows(tab, 6) == [
    "1 | 09:00:04 | Item still settling | 1 | +1,006 g | 0.7 s",
    "2 | 09:00:11 | Empty bag | 1 | +52 g | –",
    "3 | 09:00:21 | Lifted and put back | 1 | −1,006 g | 2.5 s",
    "4 | 10:00:04 | Two items together | 2 | +646 g | –",
    "5 | 10:00:12 | Unexplained weight | 2 | +520 g | –",
    "6 | 10:00:25 | No settled change | 2 | – | –",
  ]

  tab.click(css("th button", text: "Likely cause"))
  tab.click(css("tbody tr:first-child button"))
  expect tab.is_visible("Alarm 2 of 6, at 09:00:11.0")
}

test "a call has one row and one number, however often it sounded" {
  set_time_limit(120s)
  rows: List<Text> = [
    "1 | 09:00:02 | Item still settling | 1 | +400 g | 0.6 s",
    "2 | 09:00:07 | Item already matched | 1 | +400 g | –",
  ]
  (last, count, calls) = each(("07", 1, "1 call"), ("07.001", 2, "2 calls"))
  tab = open_tab("/")
  paste(tab, log_of(bouncing_beans, alarms: ["02.3", "04", last]))
  tab.click("All alarms")
  expect table_rows(tab, 6) == rows[..count]
  expect tab.is_visible("This shopper set off {calls}. Zoom in to see why.")
}

test "Escape in the table's search, or to close its filter, leaves the alarm chosen" {
  set_time_limit(120s)
  tab = open_tab("/")
  tab.click("Next alarm")
  tab.click("All alarms")
  chosen = tab.texts(css(".verdict"))
  expect chosen.size == 1

  tab.type("Search", "ba")
  tab.press("escape")
  expect tab.texts(css(".verdict")) == chosen and tab.value("Search") == ""

  tab.click("Filter by Likely cause")
  tab.press("escape")
  expect tab.texts(css(".verdict")) == chosen
  expect tab.count(css(":popover-open")) == 0
}

test "Escape is the table's all through its search and its open filter, and nowhere else" {
  set_time_limit(120s)
  tab = open_morning()
  tab.click("All alarms")
  filter = "Filter by Likely cause"
  places: List<(List<Text>, Bool)> = [
    (["Search"], true),
    ([filter], true),
    ([filter, css(":popover-open label:first-of-type input")], true),
    // Reset goes away, and gives the focus to the search.
    ([css(".table-toolbar button", text: "Reset")], true),
    ([filter, filter], false),
    ([css("th button", text: "Time")], false),
    (["Show alarm 2"], false),
    (["All alarms"], false),
    (["Columns"], false),
  ]
  for (clicks, stays) in places {
    tab.click("Alarm 1")
    for target in clicks { tab.click(target) }
    tab.press("escape")
    expect (clicks, tab.count(css(".verdict")) == 1) == (clicks, stays)
  }

  // The filter can be open with the focus elsewhere, as after a click on its edge.
  tab.click("Alarm 1")
  tab.click(filter)
  tab.focus("All alarms")
  tab.press("escape")
  expect tab.count(css(".verdict")) == 1 and tab.count(css(":popover-open")) == 0
}
