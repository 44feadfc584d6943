import ./recording
import ./samples { answers, bouncing_beans, day_of }
import ./verdicts { Waiting }

// The times of each call's alarms, in milliseconds after nine.
fn soundings(day: Day) -> List<List<Int>> {
  day.calls.map(call => call.alarms().map(at => at - samples.nine))
}

test "an alarm that sounds again within three seconds is one call, with its first verdict" {
  day = day_of(bouncing_beans, alarms: ["02.3", "04", "07"])
  expect soundings(day) == [[2300, 4000, 7000]]
  expect answers(day) == [(:settling, :helps(600))]
}

test "an alarm that's a millisecond too late to be a repeat is the next call" {
  day = day_of(bouncing_beans, alarms: ["02.3", "04", "07.001"])
  expect soundings(day) == [[2300, 4000], [7001]]
  expect answers(day) == [(:settling, :helps(600)), (:matched, :already_agreed)]
  expect day.calls.map(call => call.index) == [0, 1]
}

test "two alarms at the same moment are one call" {
  expect soundings(day_of(bouncing_beans, alarms: ["02.3", "02.3"])) == [[2300, 2300]]
}

test "a chain of repeats is one call, however long it lasts" {
  weights: List<Str> = ["00,weight,0", "02,weight,900", "30,weight,900"]
  day = day_of(weights, alarms: ["03", "06", "09", "12", "15"])
  expect soundings(day) == [[3000, 6000, 9000, 12_000, 15_000]]
  expect answers(day) == [(:unexplained, :stays)]
  expect Outcome.all.map(outcome => day.count(outcome, 1000)) == [0, 0, 1]
}

test "a repeat at a bag is avoided with its call, and a later alarm at that bag isn't" {
  lines = bouncing_beans[..4] + ["04,weight,455", "30,weight,455"]
  joined = day_of(lines, alarms: ["02.3", "05"])
  expect joined.traces[0].reasons == [:item(0), :bag]
  expect soundings(joined) == [[2300, 5000]] and answers(joined) == [(:settling, :helps(600))]
  expect joined.count(:avoided, 600) == 1

  apart = day_of(lines, alarms: ["02.3", "05.4"])
  expect answers(apart) == [(:settling, :helps(600)), (:bag, :stays)]
}

test "no call spans two sessions" {
  lines: List<Str> = ["00,start", "10,end", "10,start", "20,end", "00,weight,0", "08,weight,55"]
  day = day_of(lines, alarms: ["09", "11"])
  expect day.calls.map(call => (call.session, call.verdict.cause)) == [(0, :bag), (1, :unknown)]
}

test "an unscanned weight's first alarm isn't hidden in a needless call" {
  day = day_of(bouncing_beans[..4] + ["03.5,weight,1300"], alarms: ["02.3", "03", "04.5", "06"])
  expect soundings(day) == [[2300, 3000], [4500, 6000]]
  expect answers(day) == [(:settling, :helps(600)), (:unexplained, :stays)]
}

test "an unscanned weight parts two calls from the moment that its rise begins" {
  lines = bouncing_beans[..4] + ["03.5,weight,1600", "03.8,weight,1300", "30,end"]
  expect soundings(day_of(lines, alarms: ["02.3", "03.499"])) == [[2300, 3499]]
  expect soundings(day_of(lines, alarms: ["02.3", "03.5", "03.5"])) == [[2300], [3500, 3500]]
}

test "an alarm at an unexplained fall isn't hidden in a needless call" {
  day = day_of(bouncing_beans[..4] + ["03.5,weight,200"], alarms: ["02.3", "04.5"])
  expect answers(day) == [(:settling, :helps(600)), (:unexplained, :stays)]
}

test "an alarm at an unexplained weight does repeat a call that doesn't look needless" {
  weights: List<Str> = ["00,weight,0", "02,weight,900", "04,weight,1600", "30,end"]
  (first, cause, waiting) =
    each(("01.5", Cause.unknown, Waiting.no_telling), ("03", Cause.unexplained, Waiting.stays))
  day = day_of(weights, alarms: [first, "04.5"])
  expect answers(day) == [(cause, waiting)] and day.calls[0].repeats.size == 1
}

test "the busiest session is the first with the most calls, and not the most alarms" {
  lines: List<Str> = ["00,start", "10,start", "20,start", "00,weight,0"]
  expect day_of(lines, alarms: ["01", "02", "03", "11", "15", "21", "25"]).busiest_session() == 1
  expect day_of(lines, alarms: []).busiest_session() == 0
}

// The pauses are whole seconds, or a millisecond more, so that ties and near misses are common.
fn made_up_day(events: [(u8, u8)]) -> Day {
  kinds: List<recording.Happening> = [
    :alarm, :alarm, :alarm, :alarm, :weight(0), :weight(55), :weight(110), :weight(900), :start,
  ]
  var entries: List<recording.Entry> = [recording.Entry { at: 0, what: :weight(0) }], at = 0
  for (pause, kind) in events {
    at += [0, 1000, 2000, 3000, 3001][pause % 5]
    entries.push(recording.Entry { at, what: kinds[kind % 9] })
  }

  analyze(sessions.split(entries), Settings {})
}

test "every alarm leads to the call that a slow model puts it in" (events: List<(u8, u8)>) {
  day = made_up_day(events)
  var counts = List.filled(day.traces.size, 0)
  for session, traced in day.traces {
    var first: Verdict? = none
    for index, at in traced.session.alarms {
      alone = verdicts.judge(traced, at)
      is_soon = traced.session.alarms[..index].any(earlier => at - earlier <= 3000)
      if not is_soon or (alone.cause is :unexplained and first?.cause.is_needless == true) {
        first = alone
        counts[session] += 1
      }

      found = day.call_at(session, at)
      expect found?.index == counts.sum() - 1 and found?.verdict == first
    }
  }

  expect Outcome.all.sum(outcome => day.count(outcome, 1000)) == counts.sum()
  expect day.busiest_session() == counts.find(counts.max() else 0)
}
