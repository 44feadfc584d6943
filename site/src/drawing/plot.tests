import ../rules/samples

fn session_of(weights: [(Int, Int)]) -> Session { samples.session(weights, [], 9000) }

// A pixel is 10 ms across, and a gram high.
const simple = Plot { span: Span { from: 0, to: 10_000 }, width: 1058, low: 0, high: 222 }

test "the line holds a reading over a gap, and slopes between close ones" {
  expect simple.line(session_of([(0, 0), (3000, 100), (3100, 52)])) == "M58 300H358V200L368 248H958"
  expect simple.line(session_of([])) == ""
}

test "the weight axis fits the readings in view" {
  session = session_of([(0, 0), (1000, 1000), (3000, 2200), (8000, 9000)])
  fitted = Plot(session, Span { from: 2000, to: 4000 }, 800)
  expect (fitted.low, fitted.high) == (900, 2300)
  expect fitted.weight_ticks() == [1000, 1500, 2000]
}

expect simple.time_ticks() == [0, 2000, 4000, 6000, 8000, 10_000]

test "a label takes its second choice, or is left out, rather than cover another" {
  choices = [LabelBox { x: 100, y: 20, width: 50 }, LabelBox { x: 100, y: 40, width: 50 }]
  var placed = List<LabelBox>()
  expect simple.place(choices, edit placed) == choices[0]
  expect simple.place(choices, edit placed) == choices[1]
  expect simple.place(choices, edit placed) is none
}
