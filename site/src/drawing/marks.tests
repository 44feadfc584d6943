import ../rules/sessions { Reading, Scan, Session }
import ../rules/settings { Settings }
import ./spans { Span }

// A pixel is 10 ms across, and a gram high.
const frame = Plot { span: Span { from: 0, to: 10_000 }, width: 1058, low: 0, high: 274 }

fn example() -> Trace {
  weights = [(0, 0), (3000, 260), (3400, 200), (7000, 80)]
  readings = weights.map(((at, grams)) => Reading { at, grams })
  scanned = [
    Scan { at: 1000, grams: 900, name: "Rice" },
    Scan { at: 2000, grams: 200, name: "Tea" },
  ]
  Trace(Session { from: 0, to: 9000, readings, scans: scanned }, Settings {})
}

test "a step's box spans its movement, from the old weight to the new" {
  found = steps(frame, example())
  expect found.map(mark => (mark.x, mark.y, mark.width, mark.height))
    == [(358, 152, 40, 200), (758, 152, 3, 120)]
  expect found.filter_map(mark => mark.label?.text) == ["+200 g", "−120 g unexplained"]
}

test "only a scan that explains a step is linked to it" {
  [rice, tea] = scans(frame, example()) else panic("There are two scans.")
  expect rice.x == 158 and rice.link is none
  expect tea.link == "M258 44C258 98 378 98 378 152"
}
