import test_tabs { BrowserTab, css, open_tab }

// Two shoppers, small enough to work out by hand. The comments give each alarm's answer.
pub const morning = """
  09:00:00.0, start
  09:00:00.0, weight, 2
  09:00:02.0, scan, 1000, Milk
  09:00:03.0, weight, 1400
  09:00:03.4, weight, 800
  09:00:03.8, weight, 1100
  # 1. The milk has held still by 04.7, so 0.7 s would have done.
  09:00:04.0, alarm
  09:00:04.2, weight, 1008
  09:00:10.0, weight, 1060
  # 2. That was a bag.
  09:00:11.0, alarm
  09:00:20.0, weight, 54
  # 3. The milk is back and has held still by 23.5, so it needed 2.5 s.
  09:00:21.0, alarm
  09:00:23.0, weight, 1059
  09:00:30.0, end

  10:00:00.0, start
  10:00:00.0, weight, 0
  10:00:01.0, scan, 400, Beans
  10:00:02.0, scan, 250, Butter
  10:00:03.0, weight, 646
  # 4. The two had already settled.
  10:00:04.0, alarm
  10:00:10.0, scan, 500, Penne
  10:00:11.0, weight, 1166
  # 5. That's 20 g more than the penne.
  10:00:12.0, alarm
  # 6. Nothing has changed for 14 s.
  10:00:25.0, alarm
  10:00:30.0, end
  """

// One shopper, who packs in all three ways and then moves everything to the trolley.
pub const packing = """
  09:00:00, weight, 0
  09:00:01, scan, 400, Beans
  09:00:03, weight, 458
  09:00:05, scan, 250, Butter
  09:00:07, weight, 0
  # 1. The bag is lifted, and comes back with the butter.
  09:00:08, alarm
  09:00:09, weight, 704
  09:00:11, scan, 410, Peas
  09:00:12, scan, 1000, Rice
  09:00:13, scan, 410, Peas
  09:00:14, scan, 390, Soup
  09:00:16, weight, 2919
  # 2. That was an armful.
  09:00:16.2, alarm
  09:00:22, weight, 6
  # 3. It all went to the trolley.
  09:00:23, alarm
  09:00:30, weight, 6
  """

pub fn paste(tab: BrowserTab, text: Str) {
  tab.click("Open a recording")
  tab.paste("Recording", text)
  tab.click("Trace it")
}

pub fn open_morning() -> BrowserTab {
  tab = open_tab("/")
  paste(tab, morning)
  tab
}

pub fn table_rows(tab: BrowserTab, columns: Int) -> List<Text> {
  tab.texts(css("tbody td")).chunks(columns).map(cells => cells.join(" | "))
}
