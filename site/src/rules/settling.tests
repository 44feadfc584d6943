import ./samples

fn plateaus_in(readings: [Reading], end: Millis, settings: Settings) -> List<Plateau> {
  find_plateaus(samples.session(readings.map(each => (each.at, each.grams)), [], end), settings)
}

// The readings are a tenth of a second apart, and the last holds for as long.
fn plateaus_of(weights: [Int]) -> List<(Int, Int, Int)> {
  readings = List.filled_by(weights.size, at => Reading { at: at * 100, grams: weights[at] })
  plateaus_in(readings, weights.size * 100, Settings {})
    .map(each => (each.from, each.to, each.grams))
}

expect plateaus_of([]) == []

test "the scale has to stay still for the whole hold" {
  expect plateaus_of([7, 7, 7, 7]) == []
  expect plateaus_of([7, 7, 7, 7, 7]) == [(0, 500, 7)]
}

test "jitter is allowed up to its limit, and no further" {
  expect plateaus_of([0, 4, 0, -4, 0, 0]) == [(0, 600, 0)]
  expect plateaus_of([0, 0, 0, 9, 0, 0]) == []
}

test "the weight is the median if that serves, and otherwise the nearest that does" {
  expect plateaus_of([0, 0, 0, 4, 0, 0]) == [(0, 600, 0)]
  expect plateaus_of([0, 0, 0, 5, 0, 0]) == [(0, 600, 1)]
  expect plateaus_of([0, 0, 0, 8, 0, 0]) == [(0, 600, 4)]
  expect plateaus_of([5, 0, 5, 0, 5, 0]) == [(0, 600, 4)]
}

test "a weight lasts until a reading strays from it, though another would have served" {
  expect plateaus_of([0, 0, 0, 0, 0, 5, 0]) == [(0, 500, 0)]
}

test "a bounce lies between two plateaus" {
  weights = [0, 1, 0, 0, -1, 610, 340, 420, 393, 402, 400, 399, 400, 401, 400]
  expect plateaus_of(weights) == [(0, 500, 0), (900, 1500, 400)]
}

test "a scale that only reports changes settles on one reading" {
  readings = [Reading { at: 0, grams: 0 }, Reading { at: 3000, grams: 250 }]
  plateaus = plateaus_in(readings, 4000, Settings {})
  expect steps_between(plateaus) == [Step { from: 3000, to: 3000, grams: 250, settled: 250 }]
}

test "plateaus are steady, and no long stillness is missed" (
  moves: List<(u8, i8)>,
  settings: Settings,
) {
  var readings = List<Reading>(), now = 0, grams = 0
  for (pause, change) in moves {
    grams += Int(change) / 8
    readings.push(Reading { at: now, grams })
    now += 1 + Int(pause) * 9
  }

  plateaus = plateaus_in(readings, now, settings)
  for at, reading in readings {
    around = plateaus.filter(plateau => plateau.from <= reading.at < plateau.to)
    held = (readings.get(at + 1)?.at else now) - reading.at
    expect around.size == 1 or (around.is_empty() and held < settings.hold)
    expect around.all(plateau => (plateau.grams - reading.grams).abs() <= settings.jitter)
  }

  expect steps_between(plateaus).sum(step => step.grams)
    == (plateaus.last()?.grams else 0) - (plateaus.first()?.grams else 0)
}

test "the brief tail of a bounce doesn't set the settled weight" {
  readings = [(0, 405), (50, 401), (550, 400)].map(((at, grams)) => Reading { at, grams })
  expect plateaus_in(readings, 2000, Settings {}) == [Plateau { from: 0, to: 2000, grams: 401 }]
}
