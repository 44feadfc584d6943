import ../rules/samples
import ../rules/sessions { Scan }
import ../rules/settings { Settings }

const bounds = Span { from: 0, to: 40_000 }
const middle = Span { from: 10_000, to: 20_000 }

test "zooming keeps the moment that's under the pointer" {
  expect middle.moved(0.2, 0.2, 2.0, bounds) == Span { from: 11_000, to: 16_000 }
}

test "dragging to the right shows earlier times, as far as the start" {
  expect middle.moved(0.2, 0.5, 1.0, bounds) == Span { from: 7000, to: 17_000 }
  expect middle.moved(0.0, 3.0, 1.0, bounds) == Span { from: 0, to: 10_000 }
}

test "zooming stops at two seconds, and at the whole session" {
  expect middle.moved(0.5, 0.5, 1000.0, bounds).length() == 2000
  expect middle.moved(0.5, 0.5, each(0.0, 0.01), bounds) == bounds
}

expect bounds.toward(middle, 0.5) == Span { from: 5000, to: 30_000 }

test "zooming into a load shows its scans, and any lift that it brings back" {
  (scanned, from) = each((10_000, 8500), (30_000, 18_500))
  scans = [Scan { at: scanned, grams: 250, name: "Butter" }]
  session = samples.session([(0, 400), (20_000, 0), (40_000, 650)], scans, 60_000)
  expect around_step(Trace(session, Settings {}), 1) == Span { from, to: 41_500 }
}

test "zooming into a lift shows both its halves, and into a bag the second before it" {
  weights = [(0, 400), (10_000, 0), (20_000, 400), (30_000, 455)]
  traced = Trace(samples.session(weights, [], 60_000), Settings {})
  expect around_step(traced, each(0, 1)) == Span { from: 8500, to: 21_500 }
  expect around_step(traced, 2) == Span { from: 27_500, to: 31_500 }
}
