import ../rules/samples
import ../rules/sessions { Scan }
import ../rules/settings { Settings }
import ./spans { Span }

// A pixel is 10 ms across, and a gram high.
const frame = Plot { span: Span { from: 0, to: 10_000 }, width: 1058, low: 0, high: 222 }

fn example() -> Trace {
  weights = [(0, 0), (3000, 260), (3400, 200), (7000, 80)]
  scanned = [
    Scan { at: 1000, grams: 900, name: "Rice" },
    Scan { at: 2000, grams: 200, name: "Tea" },
  ]
  Trace(samples.session(weights, scanned, 9000), Settings {})
}

test "a step's box spans its movement, from the old weight to the new" {
  found = steps(frame, example())
  expect found.map(mark => (mark.x, mark.y, mark.width, mark.height))
    == [(358, 100, 40, 200), (758, 100, 3, 120)]
  expect found.filter_map(mark => mark.label?.text) == ["+200 g", "−120 g unexplained"]
}

test "only a scan that explains a step is linked to it" {
  [rice, tea] = scans(frame, example()) else panic("There are two scans.")
  expect rice.x == 158 and rice.details is some(ScanDetails { link: none, .. })
  expect tea.details?.link == "M258 44C258 72 378 72 378 100"
}

test "steps and scans lose their labels together, once each has under sixteen pixels" {
  (count, is_labeled) = each((25, true), (26, false))
  weights = List.filled_by(count + 1, at => (at * 1000, at * 100))
  scanned = List.filled_by(count, at => Scan { at: at * 1000, grams: 100, name: "Gum" })
  traced = Trace(samples.session(weights, scanned, 30_000), Settings {})
  narrow = Plot(traced.session, Span { from: 0, to: 30_000 }, 400)
  (boxes, ticks) = (steps(narrow, traced), scans(narrow, traced))
  expect boxes.size == count and boxes.any(mark => mark.label is not none) == is_labeled
  expect ticks.map(mark => mark.details is not none) == List.filled(count, is_labeled)
}

test "among crowded steps, an unexplained one keeps its label" {
  weights = List.filled_by(9, at => (at * 600, at * 20))
  scanned = List.filled(7, Scan { at: 0, grams: 20, name: "Gum" })
  crowded = Trace(samples.session(weights, scanned, 9000), Settings {})
  far_out = Plot { ..frame, span: Span { from: -100_000, to: 100_000 }, high: 100_000 }
  expect steps(far_out, crowded)[7].label?.text == "+20 g unexplained"
}

test "with more steps than pixels, each box is drawn once in each of its colors" {
  // The scale drifts up and down by 10 g, but once by 20 g, which is unexplained.
  weights = List.filled_by(2000, at => (at * 500, at % 2 * if at == 1001 { 20 } else { 10 }))
  noisy = Trace(samples.session(weights, [], 1_000_000), Settings {})
  far_out = Plot { ..frame, span: Span { from: 0, to: 100_000_000 }, high: 100_000 }
  found = steps(far_out, noisy)
  expect found.map(mark => mark.x) == [58, 59, 60, 61, 62, 63, 63, 64, 65, 66, 67]
  expect found.count(mark => noisy.reasons[mark.index].is_unexplained()) == 1
  expect plateaus(far_out, noisy).map(mark => (mark.from, mark.to))
    == List.filled_by(10, at => (58 + at, 59 + at))
}
