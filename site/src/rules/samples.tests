// Builds the recordings and sessions that other tests use.
import ./days { Day }
import ./matching { Reason }
import ./recording { Entry }
import ./sessions { Scan, Session }
import ./settings { Settings }
import ./tracing { Trace }
import ./units { Grams, Millis }
import ./verdicts { Cause, Waiting }

pub const nine = 9 * units.hour

// Writes short lines out as a log. Each begins with its time in seconds after nine, so "62.5,alarm"
// becomes "09:01:02.5,alarm". `alarms` has the times of any more alarms.
pub fn log_of(lines: [Str], alarms: [Str] = []) -> Text {
  (lines.map(on_the_clock) + alarms.map(at => on_the_clock("{at},alarm"))).join("\n")
}

fn on_the_clock(line: Str) -> Text {
  end = line.bytes.skip(0, digits)
  seconds = line[..end].to_int() else panic("A short line begins with its seconds.")
  "{units.to_second(nine + seconds * units.second)}{line[end..]}"
}

const digits = ascii_set("0123456789")

expect log_of(["0,start", "62.5, end"], alarms: ["04"])
  == "09:00:00,start\n09:01:02.5, end\n09:00:04,alarm"

pub fn sessions_of(lines: [Str], alarms: [Str] = []) -> List<Session> {
  sessions.split(recording.read(log_of(lines, alarms)))
}

pub fn day_of(lines: [Str], alarms: [Str] = []) -> Day {
  days.analyze(sessions_of(lines, alarms), Settings {})
}

// Each step's change in weight, with its reason.
pub fn steps_in(trace: Trace) -> List<(Int, Reason)> {
  List.filled_by(trace.reasons.size, at => (trace.steps()[at].grams, trace.reasons[at]))
}

pub fn answers(day: Day) -> List<(Cause, Waiting)> {
  day.calls.map(call => (call.verdict.cause, call.verdict.waiting))
}

// One shopper, whose beans bounce at 2 s and have settled by 2.4 s.
pub const bouncing_beans: List<Str> = [
  "01,scan,400,Beans", "00,weight,0", "02,weight,600", "02.4,weight,400", "30,weight,400",
]

// The scans, starts and ends of two shoppers, to which a test adds the weights.
pub const two_shoppers: List<Str> = [
  "00,start",
  "01,scan,400,Beans",
  "10,end",
  "40,start",
  "42,scan,1000,Milk",
  "50,end",
]

// A session that runs from midnight until `to`.
pub fn session(
  weights: [(Millis, Grams)],
  scans: [Scan],
  to: Millis,
  alarms: [Millis] = [],
) -> Session {
  var entries: List<Entry> = [Entry { at: 0, what: :start }]
  for (at, grams) in weights { entries.push(Entry { at, what: :weight(grams) }) }
  for scan in scans {
    entries.push(Entry { at: scan.at, what: :scan(scan.grams, scan.name) })
  }

  for at in alarms { entries.push(Entry { at, what: :alarm }) }
  entries.push(Entry { at: to, what: :end })
  sessions.split(entries.sorted_by(entry => entry.at))[0]
}
