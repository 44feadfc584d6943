import test_tabs { css, open_tab }
import ./simulation/lane

with test_tabs

test "the page opens on a simulated day, and counts its calls" {
  causes = lane.simulate_day(1).true_causes
  needless = causes.count(cause => cause != :unexplained)
  tab = open_tab("/")
  expect tab.texts(css("h1"))[0].starts_with("{needless} of {causes.size} calls for an attendant")
  expect tab.count(css(".strip .mark")) == causes.size
}
