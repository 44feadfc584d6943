// Whole recordings, from their text to their verdicts, with the default settings.
import ./matching { Reason }
import ./verdicts { Waiting }
import ./recording

// Each line's time is in minutes and seconds after nine.
fn day_of(lines: [Str]) -> Day {
  text = lines.map(line => "09:{line}").join("\n")
  analyze(sessions.split(recording.read(text)), Settings {})
}

fn steps_in(trace: Trace) -> List<(Int, Reason)> {
  List.filled_by(trace.reasons.size, at => (trace.steps()[at].grams, trace.reasons[at]))
}

fn answers(day: Day) -> List<(Cause, Waiting)> {
  day.calls.map(call => (call.verdict.cause, call.verdict.waiting))
}

test "unscanned goods aren't excused on a second try" {
  day = day_of([
    "00:00,weight,0",
    "00:02,weight,1200",
    "00:03.5,alarm",
    "00:06,weight,0",
    "00:30,weight,1500",
    "00:30.3,alarm",
    "00:30.4,weight,1200",
    "00:50,weight,1200",
  ])
  expect steps_in(day.traces[0])
    == [(1200, :unexplained), (-1200, :taken_off(0)), (1200, :unexplained)]
  expect answers(day) == [(:unexplained, :no_use), (:unexplained, :no_use)]
}

test "goods that are scanned before their second try use up that scan" {
  day = day_of([
    "00:00,weight,0",
    "00:02,weight,400",
    "00:03.5,alarm",
    "00:06,weight,0",
    "00:08,scan,405,Beans",
    "00:10,weight,400",
    "00:30,weight,800",
    "00:31.5,alarm",
    "00:50,weight,800",
  ])
  expect steps_in(day.traces[0])
    == [(400, :unexplained), (-400, :taken_off(0)), (400, :item(0)), (400, :unexplained)]
  expect answers(day) == [(:unexplained, :no_use), (:unexplained, :no_use)]
}

test "scanned goods can be lifted once an unscanned tin like them has been taken off" {
  day = day_of([
    "00:00,weight,0",
    "00:01,scan,400,Beans",
    "00:02,weight,400",
    "00:05,weight,800",
    "00:08,weight,400",
    "00:30,weight,0",
    "00:31,alarm",
    "00:33,weight,400",
    "00:50,weight,400",
  ])
  expect day.traces[0].reasons == [:item(0), :unexplained, :taken_off(1), :lifted(4), :put_back(3)]
  expect answers(day) == [(:lift, :helps(2500))]
}
