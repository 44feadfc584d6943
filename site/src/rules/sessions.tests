import ./samples { answers, day_of, nine, sessions_of, steps_in, two_shoppers }

// When each session begins and ends, in milliseconds after nine.
fn spans(lines: [Str]) -> List<(Int, Int)> {
  sessions_of(lines).map(each => (each.from - nine, each.to - nine))
}

expect spans([]) == []
expect spans(["01,weight,0", "05,weight,9"]) == [(1000, 5000)]
expect spans(["01,start", "02,start", "03,end"]) == [(1000, 2000), (2000, 3000)]

test "an idle lane is no session, unless something happens there" {
  expect spans(["01,start", "02,end", "03,weight,0", "04,start"]) == [(1000, 2000), (4000, 4000)]
  expect spans(["01,start", "02,end", "03,alarm"]) == [(1000, 2000), (2000, 3000)]
}

test "a session starts with the last weight before it, whether the idle scale's or a shopper's" {
  found = sessions_of(["01,weight,3", "02,start", "03,weight,900", "04,end", "09,start"])
  expect found[0].readings
    == [Reading { at: nine + 2000, grams: 3 }, Reading { at: nine + 3000, grams: 900 }]
  expect found[1].readings == [Reading { at: nine + 9000, grams: 900 }]
}

test "a shopper's first item is found when the scale was cleared before the last one's end" {
  day = day_of(
    two_shoppers + [
      "00,weight,0",
      "02,weight,400",
      "08,weight,0",
      "43,weight,1300",
      "43.3,alarm",
      "43.4,weight,1000",
    ]
  )
  expect day.traces[1].plateaus[0].grams == 0
  expect steps_in(day.traces[1]) == [(1000, :item(0))]
  expect answers(day) == [(:settling, :helps(600))]
}

test "a weight that's set down between two shoppers is a step" {
  day = day_of([
    "00,start",
    "00,weight,0",
    "10,end",
    "30,weight,700",
    "31,alarm",
    "60,start",
    "60,weight,0",
  ])
  expect day.traces.map(steps_in) == [[], [(700, :unexplained)], []]
  expect answers(day) == [(:unexplained, :stays)]
}

test "a weight at the moment of a start replaces the held one, whichever is written first" {
  weights: List<Str> = ["00,weight,0", "02,weight,400", "40,weight,0", "43,weight,1000"]
  day = day_of(each(weights + two_shoppers, two_shoppers + weights))
  expect steps_in(day.traces[1]) == [(1000, :item(0))]
}

test "a reading holds until the next, and the last of several at one moment counts" {
  session = sessions_of(["01,weight,3", "02,weight,4", "02,weight,5"])[0]
  expect session.readings.size == 2
  expect [999, 1000, 1999, 2000].map(time => session.weight_at(nine + time)) == [none, 3, 3, 5]
}

test "every scan and alarm is in exactly one session" (happenings: List<recording.Happening>) {
  entries = List.filled_by(happenings.size, at => Entry { at, what: happenings[at] })
  found = split(entries)
  expect found.flat_map(each => each.alarms)
    == entries.filter(entry => entry.what is :alarm).map(entry => entry.at)
  expect found.flat_map(each => each.scans).map(scan => scan.at)
    == entries.filter(entry => entry.what is :scan(_, _)).map(entry => entry.at)
}

// The pauses are short, so that events often share a moment. The moment at which a session ends is
// left out, since a weight that's recorded then may belong to what follows.
test "all through every session, the weight is the last one recorded" (
  events: List<(u8, recording.Happening)>,
) {
  var entries = List<Entry>(), weights = List<Reading>(), at = 0
  for (pause, what) in events {
    at += Int(pause % 3)
    entries.push(Entry { at, what })
    if what is :weight(grams) { weights.push(Reading { at, grams }) }
  }

  for session in split(entries) {
    for time in session.from..session.to {
      expect session.weight_at(time) == weights.last_where(each => each.at <= time)?.grams
    }
  }
}

test "the sessions are the stretches that have a start, a scan or an alarm" (
  happenings: List<recording.Happening>,
) {
  entries = List.filled_by(happenings.size, at => Entry { at, what: happenings[at] })
  edges = entries.filter(entry => entry.what is :start | :end).map(entry => entry.at)
  bounds = [0] + edges + [entries.size]

  var expected = List<(Int, Int)>()
  for next in 1..bounds.size {
    (from, to) = (bounds[next - 1], bounds[next])
    if happenings[from..to].any(what => edges.is_empty() or what is :start | :scan(_, _) | :alarm) {
      expected.push((from, min(to, entries.size - 1)))
    }
  }

  expect split(entries).map(each => (each.from, each.to)) == expected
}

test "a scan or an alarm at the very moment of a start or an end is that shopper's" {
  inside = sessions_of(["01,start", "01,scan,400", "02,alarm", "02,end"])
  outside = sessions_of(["01,scan,400", "01,start", "02,end", "02,alarm"])
  expect inside.map(each => (each.scans.size, each.alarms.size)) == [(1, 1)]
  expect outside == inside
}

test "an alarm at the moment of a start, with no end, goes by the order of the lines" {
  before = sessions_of(["01,start", "02,alarm", "02,start"])
  after = sessions_of(["01,start", "02,start", "02,alarm"])
  expect before.map(each => each.alarms.size) == [1, 0]
  expect after.map(each => each.alarms.size) == [0, 1]
}

// The pauses are short, so that events often share a moment, in any order.
test "no order of the lines parts a shopper from a scan or an alarm at their start or end" (
  events: List<(u8, u8)>,
) {
  kinds: List<recording.Happening> = [:start, :end, :scan(400, "Beans"), :alarm, :weight(0)]
  var entries = List<Entry>(), at = 0
  for (pause, kind) in events {
    at += Int(pause % 2)
    entries.push(Entry { at, what: kinds[kind % 5] })
  }

  found = split(recording.read(recording.write(entries)))
  for index, session in found {
    for scan in session.scans {
      if entries.has(Entry { at: scan.at, what: :start }) {
        expect found.find_last_where(other => other.from == scan.at) == index
      } else if entries.has(Entry { at: scan.at, what: :end }) {
        expect found.find_where(other => other.to == scan.at) == index
      }
    }

    for alarm in session.alarms {
      if entries.has(Entry { at: alarm, what: :end }) {
        expect found.find_where(other => other.to == alarm) == index
      }
    }
  }
}

test "a shopper's first scan is theirs, though it's written before their start" {
  scan: List<Str> = ["05,scan,400,Beans"]
  rest: List<Str> = ["00,weight,0", "05,start", "07,weight,400", "08,alarm", "20,end"]
  day = day_of(each(rest + scan, scan + rest))
  expect day.traces.map(steps_in) == [[(400, :item(0))]]
  expect answers(day) == [(:matched, :already_agreed)]
}

test "a shopper's last scan and alarm are theirs, though they're written after their end" {
  last: List<Str> = ["09,scan,400,Beans", "09,alarm"]
  rest: List<Str> = ["00,start", "00,weight,0", "08,weight,400", "09,end"]
  day = day_of(each(last + rest, rest + last))
  expect day.traces.map(steps_in) == [[(400, :item(0))]]
  expect answers(day) == [(:matched, :already_agreed)]
}
