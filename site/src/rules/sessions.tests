fn sessions_of(lines: [Str]) -> List<Session> {
  split(recording.read(lines.map(line => "0:00:{line}").join("\n")))
}

fn spans(lines: [Str]) -> List<(Int, Int)> { sessions_of(lines).map(each => (each.from, each.to)) }

expect spans([]) == []
expect spans(["01,weight,0", "05,weight,9"]) == [(1000, 5000)]
expect spans(["01,start", "02,start", "03,end"]) == [(1000, 2000), (2000, 3000)]

test "an idle lane is no session, unless something happens there" {
  expect spans(["01,start", "02,end", "03,weight,0", "04,start"]) == [(1000, 2000), (4000, 4000)]
  expect spans(["01,start", "02,end", "03,alarm"]) == [(1000, 2000), (2000, 3000)]
}

test "a session starts with the last weight before it, whether the idle scale's or a shopper's" {
  found = sessions_of(["01,weight,3", "02,start", "03,weight,900", "04,end", "09,start"])
  expect found[0].readings == [Reading { at: 2000, grams: 3 }, Reading { at: 3000, grams: 900 }]
  expect found[1].readings == [Reading { at: 9000, grams: 900 }]
}

test "a reading holds until the next, and the last of several at one moment counts" {
  session = sessions_of(["01,weight,3", "02,weight,4", "02,weight,5"])[0]
  expect session.readings.size == 2
  expect [999, 1000, 1999, 2000].map(time => session.weight_at(time)) == [none, 3, 3, 5]
}

test "every scan and alarm is in exactly one session" (happenings: List<recording.Happening>) {
  entries = List.filled_by(happenings.size, at => Entry { at, what: happenings[at] })
  found = split(entries)
  expect found.flat_map(each => each.alarms)
    == entries.filter(entry => entry.what is :alarm).map(entry => entry.at)
  expect found.flat_map(each => each.scans).map(scan => scan.at)
    == entries.filter(entry => entry.what is :scan(_, _)).map(entry => entry.at)
}

// The pauses are short, so that events often share a moment. The moment at which a session ends is
// left out, since a weight that's recorded then may belong to what follows.
test "all through every session, the weight is the last one recorded" (
  events: List<(u8, recording.Happening)>,
) {
  var entries = List<Entry>(), weights = List<Reading>(), at = 0
  for (pause, what) in events {
    at += Int(pause % 3)
    entries.push(Entry { at, what })
    if what is :weight(grams) { weights.push(Reading { at, grams }) }
  }

  for session in split(entries) {
    for time in session.from..session.to {
      expect session.weight_at(time) == weights.last_where(each => each.at <= time)?.grams
    }
  }
}
