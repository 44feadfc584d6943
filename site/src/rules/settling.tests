import ./days { Day }
import ./recording { Entry }
import ./samples { answers, day_of, steps_in }

fn plateaus_in(readings: [Reading], end: Millis, settings: Settings) -> List<Plateau> {
  find_plateaus(samples.session(readings.map(each => (each.at, each.grams)), [], end), settings)
}

// The readings are a tenth of a second apart, and the last holds for as long.
fn plateaus_of(weights: [Int]) -> List<(Int, Int, Int)> {
  readings = List.filled_by(weights.size, at => Reading { at: at * 100, grams: weights[at] })
  plateaus_in(readings, weights.size * 100, Settings {})
    .map(each => (each.from, each.to, each.grams))
}

expect plateaus_of([]) == []

test "the scale has to stay still for the whole hold" {
  expect plateaus_of([7, 7, 7, 7]) == []
  expect plateaus_of([7, 7, 7, 7, 7]) == [(0, 500, 7)]
}

test "jitter is allowed up to its limit, and no further" {
  expect plateaus_of([0, 4, 0, -4, 0, 0]) == [(0, 600, 0)]
  expect plateaus_of([0, 0, 0, 9, 0, 0]) == []
}

test "a settled weight is the median if that serves, and otherwise the nearest that does" {
  expect plateaus_of([0, 0, 0, 4, 0, 0]) == [(0, 600, 0)]
  expect plateaus_of([0, 0, 0, 5, 0, 0]) == [(0, 600, 1)]
  expect plateaus_of([0, 0, 0, 8, 0, 0]) == [(0, 600, 4)]
  expect plateaus_of([5, 0, 5, 0, 5, 0]) == [(0, 600, 4)]
}

test "a weight lasts until a reading strays from it, though another would have served" {
  expect plateaus_of([0, 0, 0, 0, 0, 5, 0]) == [(0, 500, 0)]
}

// There's a weight every tenth of a second, and every other one is `flicker` grams higher.
fn flickering(flicker: Int) -> Day {
  weights = List.filled_by(41, tenths => {
    grams = (if tenths < 20 { 0 } else { 400 }) + tenths % 2 * flicker
    "{tenths / 10}.{tenths % 10},weight,{grams}"
  })

  day_of(weights.map(line => line[..]) + ["01,scan,400,Beans", "02.2,alarm"])
}

test "a scale that flickers between two readings settles between them" {
  day = flickering(5)
  expect day.traces[0].plateaus.map(plateau => plateau.grams) == [1, 401]
  expect steps_in(day.traces[0]) == [(400, :item(0))]
  expect answers(day) == [(:settling, :helps(300))]
  expect flickering(9).traces[0].plateaus == []
}

test "a bounce lies between two plateaus" {
  weights = [0, 1, 0, 0, -1, 610, 340, 420, 393, 402, 400, 399, 400, 401, 400]
  expect plateaus_of(weights) == [(0, 500, 0), (900, 1500, 400)]
}

test "a scale that only reports changes settles on one reading" {
  readings = [Reading { at: 0, grams: 0 }, Reading { at: 3000, grams: 250 }]
  plateaus = plateaus_in(readings, 4000, Settings {})
  expect steps_between(plateaus) == [Step { from: 3000, to: 3000, grams: 250, settled: 250 }]
}

test "plateaus are steady, and no long stillness is missed" (
  moves: List<(u8, i8)>,
  settings: Settings,
) {
  var readings = List<Reading>(), now = 0, grams = 0
  for (pause, change) in moves {
    grams += Int(change) / 8
    readings.push(Reading { at: now, grams })
    now += 1 + Int(pause) * 9
  }

  plateaus = plateaus_in(readings, now, settings)
  for at, reading in readings {
    around = plateaus.filter(plateau => plateau.from <= reading.at < plateau.to)
    held = (readings.get(at + 1)?.at else now) - reading.at
    expect around.size == 1 or (around.is_empty() and held < settings.hold)
    expect around.all(plateau => (plateau.grams - reading.grams).abs() <= settings.jitter)
  }

  expect steps_between(plateaus).sum(step => step.grams)
    == (plateaus.last()?.grams else 0) - (plateaus.first()?.grams else 0)
}

test "the brief tail of a bounce doesn't set the settled weight" {
  readings = [(0, 405), (50, 401), (550, 400)].map(((at, grams)) => Reading { at, grams })
  expect plateaus_in(readings, 2000, Settings {}) == [Plateau { from: 0, to: 2000, grams: 401 }]
}

// Times are whole tenths of a second, so the stretches that begin on one stand for them all.
test "a session is settled from its beginning just when the scale was still across that moment" (
  events: List<(u8, u8)>,
  tenths: u8,
) {
  hold = 100 + Int(tenths % 20) * 100
  var entries = List<Entry>(), weights = List<Reading>(), now = 0
  for (pause, kind) in events {
    now += Int(pause % 5) * 100
    grams = [0, 0, 0, 4, 8, 9, 400][kind % 7]
    if kind % 4 == 0 {
      entries.push(Entry { at: now, what: if kind % 8 == 0 { :start } else { :end } })
    } else {
      entries.push(Entry { at: now, what: :weight(grams) })
      weights.push(Reading { at: now, grams })
    }
  }

  for session in sessions.split(entries) {
    var was_still = false
    for from in session.from - hold + 100..=min(session.from, session.to - hold) by 100 {
      shown = List
        .filled_by(hold / 100, at => from + at * 100)
        .filter_map(time => weights.last_where(each => each.at <= time)?.grams)
        .sorted()
      if shown.size == hold / 100 and shown[shown.size - 1] - shown[0] <= 8 { was_still = true }
    }

    plateaus = find_plateaus(session, Settings { hold: settings.Hold(hold) })
    expect plateaus.all(plateau => session.from <= plateau.from < plateau.to)
    if session.from < session.to { expect (plateaus.first()?.from == session.from) == was_still }
  }
}

// The session runs from 10 s to 12 s.
fn opening(weights: [(Int, Int)], hold: settings.Hold = 500) -> List<(Int, Int, Int)> {
  entries = weights.map(((at, grams)) => Entry { at, what: :weight(grams) })
    + [Entry { at: 10_000, what: :start }, Entry { at: 12_000, what: :end }]
  session = sessions.split(entries.sorted_by(entry => entry.at))[0]
  find_plateaus(session, Settings { hold }).map(each => (each.from, each.to, each.grams))
}

test "stillness before a session counts only if it reaches into it, under the longest hold too" {
  expect opening([(0, 7), (10_001, 400)]) == [(10_000, 10_001, 7), (10_001, 12_000, 400)]
  expect opening([(0, 7), (10_000, 400)]) == [(10_000, 12_000, 400)]
  expect opening([(0, 90), (8001, 7), (10_001, 400)], hold: 2000) == [(10_000, 10_001, 7)]
  expect opening([(0, 90), (8002, 7), (10_001, 400)], hold: 2000) == []
}

test "a session's first weight comes from no further back than it has to" {
  expect opening([(0, 8), (10_000, 0)]) == [(10_000, 12_000, 0)]
  expect opening([(0, 8), (9900, 0), (10_400, 400)])[0] == (10_000, 10_400, 0)
  expect opening([(0, 0), (9800, 5), (10_100, 400)])[0] == (10_000, 10_100, 1)
}

fn quick_shopper(cleared: Str) -> Day {
  day_of([
    "00,weight,300",
    "{cleared},weight,0",
    "10,start",
    "10,scan,400,Beans",
    "10.4,weight,600",
    "10.6,alarm",
    "10.8,weight,400",
    "20,end",
  ])
}

test "an item that's set down in a session's first half second is a step" {
  day = quick_shopper("09.9")
  first = day.traces[0].plateaus[0]
  expect (first.from, first.grams) == (day.traces[0].session.from, 0)
  expect steps_in(day.traces[0]) == [(400, :item(0))]
  expect answers(day) == [(:settling, :helps(700))]
}

test "a session's first item is no step if the scale had been still for under half a second" {
  day = quick_shopper(each("09.901", "10"))
  expect steps_in(day.traces[0]) == []
  expect answers(day) == [(:unknown, :no_telling)]
}
