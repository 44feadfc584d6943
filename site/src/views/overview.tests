import random
import test_tabs { css, open_tab }
import ../rules/recording { Entry }

with test_tabs

// Every weight is on the second, but for the one at `odd`. Nothing else is, so a session begins
// with a weight that's held from a fraction of a second before.
fn made_up(edit dice: random.Rng, odd: Int?) -> List<Entry> {
  others: List<recording.Happening> = [:start, :scan(400, "Beans"), :alarm]
  var entries = List<Entry>()
  for second in 0..4 {
    slip = if odd == second { [1, 100, 500, 999][dice.below(4)] } else { 0 }
    entries.push(Entry { at: second * 1000 + slip, what: :weight(dice.below(3) * 400) })
    entries.push(Entry { at: second * 1000 + dice.between(1, 999), what: others[dice.below(3)] })
  }

  entries
}

test "there's a notice just when no weight's time has a fraction, and a second can look settled" {
  set_time_limit(120s)
  var dice = random.new(1)
  tab = open_tab("/")
  for odd in [none, some(0), none, some(1), some(2), none, some(3)] {
    tab.add_file("lane.csv", "text/csv", recording.write(made_up(edit dice, odd)).bytes)
    tab.click("Open a recording")
    tab.drop_files(css(".drop-zone"), ["lane.csv"])
    for hold in [dice.between(1, 9) * 100, 1000, 1100, dice.between(12, 20) * 100] {
      tab.type("Settled for", "{hold}")
      expect tab.count(css(".notice")) == if odd is none and hold <= 1000 { 1 } else { 0 }
    }
  }
}
