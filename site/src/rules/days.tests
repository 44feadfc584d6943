// Whole recordings, from their text to their verdicts, with the default settings.
import ./recording
import ./samples { answers, bouncing_beans, day_of, moved, steps_in }

// The times of each call's alarms, in milliseconds after nine.
fn soundings(day: Day) -> List<List<Int>> {
  day.calls.map(call => call.alarms().map(at => at - samples.nine))
}

test "unscanned goods aren't excused on a second try" {
  day = day_of([
    "00,weight,0",
    "02,weight,1200",
    "03.5,alarm",
    "06,weight,0",
    "30,weight,1500",
    "30.3,alarm",
    "30.4,weight,1200",
    "50,weight,1200",
  ])
  expect steps_in(day.traces[0])
    == [(1200, :unexplained), (-1200, :taken_off(0)), (1200, :unexplained)]
  expect answers(day) == [(:unexplained, :no_use), (:unexplained, :no_use)]
}

test "goods that are scanned before their second try use up that scan" {
  day = day_of([
    "00,weight,0",
    "02,weight,400",
    "03.5,alarm",
    "06,weight,0",
    "08,scan,405,Beans",
    "10,weight,400",
    "30,weight,800",
    "31.5,alarm",
    "50,weight,800",
  ])
  expect steps_in(day.traces[0])
    == [(400, :unexplained), (-400, :taken_off(0)), (400, :item(0)), (400, :unexplained)]
  expect answers(day) == [(:unexplained, :no_use), (:unexplained, :no_use)]
}

test "scanned goods can be lifted once an unscanned tin like them has been taken off" {
  day = day_of([
    "00,weight,0",
    "01,scan,400,Beans",
    "02,weight,400",
    "05,weight,800",
    "08,weight,400",
    "30,weight,0",
    "31,alarm",
    "33,weight,400",
    "50,weight,400",
  ])
  expect day.traces[0].reasons == [:item(0), :unexplained, :taken_off(1), :lifted(4), :put_back(3)]
  expect answers(day) == [(:lift, :helps(2500))]
}

test "a fall that's a gram too far from the unexplained weight takes nothing off" {
  rise: List<Str> = ["00,weight,1000", "02,weight,1400"]
  again: List<Str> = ["30,weight,1400", "50,weight,1400"]
  near = day_of(rise + ["06,weight,985"] + again)
  far = day_of(rise + ["06,weight,984"] + again)
  expect near.traces[0].reasons == [:unexplained, :taken_off(0), :unexplained]
  expect far.traces[0].reasons == [:unexplained, :suspect_fall, :unexplained]
}

test "unscanned goods that come off together and go back aren't a lift" {
  day = day_of([
    "00,weight,0",
    "02,weight,400",
    "03.5,alarm",
    "04,weight,1100",
    "20,weight,0",
    "35,weight,1400",
    "35.3,alarm",
    "35.4,weight,1100",
    "60,weight,1100",
  ])
  expect day.traces[0].reasons.map(reason => reason.is_unexplained()) == [true, true, true, true]
  expect answers(day) == [(:unexplained, :no_use), (:unexplained, :no_use)]
}

test "nor is a part of them" {
  day = day_of([
    "00,weight,0",
    "02,weight,1100",
    "03.5,alarm",
    "20,weight,700",
    "21,alarm",
    "23,weight,1100",
    "60,weight,1100",
  ])
  expect day.traces[0].reasons.map(reason => reason.is_unexplained()) == [true, true, true]
  expect answers(day) == [(:unexplained, :no_use), (:unexplained, :no_use)]
  expect day.calls[1].verdict.step == 1
}

test "once the scale has been emptied, a fall can be a lift again" {
  day = day_of([
    "00,weight,0",
    "02,weight,400",
    "03.5,alarm",
    "04,weight,1100",
    "06,weight,0",
    "20,scan,250,Butter",
    "21,weight,250",
    "30,weight,0",
    "31,alarm",
    "33,weight,250",
    "60,weight,250",
  ])
  expect day.traces[0].reasons[3..] == [:item(0), :lifted(5), :put_back(4)]
  expect answers(day) == [(:unexplained, :no_use), (:lift, :helps(2500))]
}

fn tin_swapped(peas_scanned: Str) -> Day {
  day_of([
    "00,weight,0",
    "01,scan,400,Beans",
    "02,weight,400",
    "10,weight,0",
    "11,alarm",
    "{peas_scanned},scan,405,Peas",
    "22,weight,400",
    "60,weight,400",
  ])
}

test "a tin that's scanned and bagged doesn't put back one that went to the trolley" {
  day = tin_swapped("20")
  expect day.traces[0].reasons == [:item(0), moved([(0, 400)]), :item(1)]
  expect day.traces[0].spare_scans() == []
  expect answers(day) == [(:moved, :no_use)]
}

test "a scan from before the fall doesn't stop a put-back" {
  day = tin_swapped("09")
  expect day.traces[0].reasons == [:item(0), :lifted(2), :put_back(1)]
  expect answers(day) == [(:lift, :helps(11_500))]
}

test "an alarm that sounds again within three seconds is one call, with its first verdict" {
  day = day_of(bouncing_beans, alarms: ["02.3", "04", "07"])
  expect soundings(day) == [[2300, 4000, 7000]]
  expect answers(day) == [(:settling, :helps(600))]
}

test "a millisecond later, it's the next call" {
  day = day_of(bouncing_beans, alarms: ["02.3", "04", "07.001"])
  expect soundings(day) == [[2300, 4000], [7001]]
  expect answers(day) == [(:settling, :helps(600)), (:matched, :already_agreed)]
  expect day.calls.map(call => call.index) == [0, 1]
}

test "two alarms at the same moment are one call" {
  expect soundings(day_of(bouncing_beans, alarms: ["02.3", "02.3"])) == [[2300, 2300]]
}

test "a chain of repeats is one call, however long it lasts" {
  weights: List<Str> = ["00,weight,0", "02,weight,900", "30,weight,900"]
  day = day_of(weights, alarms: ["03", "06", "09", "12", "15"])
  expect soundings(day) == [[3000, 6000, 9000, 12_000, 15_000]]
  expect answers(day) == [(:unexplained, :no_use)]
  expect Outcome.all.map(outcome => day.count(outcome, 1000)) == [0, 0, 1]
}

test "no call spans two sessions" {
  lines: List<Str> = ["00,start", "10,end", "10,start", "20,end", "00,weight,0", "08,weight,55"]
  day = day_of(lines, alarms: ["09", "11"])
  expect day.calls.map(call => (call.session, call.verdict.cause)) == [(0, :bag), (1, :unknown)]
}

test "an unscanned weight's first alarm isn't hidden in a needless call" {
  day = day_of(bouncing_beans[..4] + ["03.5,weight,1300"], alarms: ["02.3", "03", "04.5", "06"])
  expect soundings(day) == [[2300, 3000], [4500, 6000]]
  expect answers(day) == [(:settling, :helps(600)), (:unexplained, :no_use)]
}

test "the weight arrives when its rise begins" {
  lines = bouncing_beans[..4] + ["03.5,weight,1600", "03.8,weight,1300", "30,end"]
  expect soundings(day_of(lines, alarms: ["02.3", "03.499"])) == [[2300, 3499]]
  expect soundings(day_of(lines, alarms: ["02.3", "03.5", "03.5"])) == [[2300], [3500, 3500]]
}

test "nor is an alarm at an unexplained fall" {
  day = day_of(bouncing_beans[..4] + ["03.5,weight,200"], alarms: ["02.3", "04.5"])
  expect answers(day) == [(:settling, :helps(600)), (:unexplained, :no_use)]
}

test "such an alarm does repeat a call that doesn't look needless" {
  weights: List<Str> = ["00,weight,0", "02,weight,900", "04,weight,1600", "30,end"]
  (first, cause) = each(("01.5", Cause.unknown), ("03", Cause.unexplained))
  day = day_of(weights, alarms: [first, "04.5"])
  expect answers(day) == [(cause, :no_use)] and day.calls[0].repeats.size == 1
}

test "the busiest session is the first with the most calls, and not the most alarms" {
  lines: List<Str> = ["00,start", "10,start", "20,start", "00,weight,0"]
  expect day_of(lines, alarms: ["01", "02", "03", "11", "15", "21", "25"]).busiest_session() == 1
  expect day_of(lines, alarms: []).busiest_session() == 0
}

// The pauses are whole seconds, or a millisecond more, so that ties and near misses are common.
fn made_up_day(events: [(u8, u8)]) -> Day {
  kinds: List<recording.Happening> = [
    :alarm, :alarm, :alarm, :alarm, :weight(0), :weight(55), :weight(110), :weight(900), :start,
  ]
  var entries: List<recording.Entry> = [recording.Entry { at: 0, what: :weight(0) }], at = 0
  for (pause, kind) in events {
    at += [0, 1000, 2000, 3000, 3001][pause % 5]
    entries.push(recording.Entry { at, what: kinds[kind % 9] })
  }

  analyze(sessions.split(entries), Settings {})
}

test "every alarm leads to the call that a slow model puts it in" (events: List<(u8, u8)>) {
  day = made_up_day(events)
  var counts = List.filled(day.traces.size, 0)
  for session, traced in day.traces {
    var first: Verdict? = none
    for index, at in traced.session.alarms {
      alone = verdicts.judge(traced, at)
      is_soon = traced.session.alarms[..index].any(earlier => at - earlier <= 3000)
      if not is_soon or (alone.cause is :unexplained and first?.cause.is_needless == true) {
        first = alone
        counts[session] += 1
      }

      found = day.call_at(session, at)
      expect found?.index == counts.sum() - 1 and found?.verdict == first
    }
  }

  expect Outcome.all.sum(outcome => day.count(outcome, 1000)) == counts.sum()
  expect day.busiest_session() == counts.find(counts.max() else 0)
}
