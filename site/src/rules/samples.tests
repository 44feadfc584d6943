// Builds the recordings, sessions and steps that other tests use.
import random
import ./days { Day }
import ./evidence { Evidence }
import ./matching
import ./reasons { Parcel, Reason }
import ./recording { Entry }
import ./sessions { Scan, Session }
import ./settings { Settings }
import ./settling { Step }
import ./tracing { Trace }
import ./units { Grams, Millis }
import ./verdicts { Cause, Waiting }

pub const nine = 9 * units.hour

// Writes short lines out as a log. Each begins with its time in seconds after nine, so "62.5,alarm"
// becomes "09:01:02.5,alarm". `alarms` has the times of any more alarms.
pub fn log_of(lines: [Str], alarms: [Str] = []) -> Text {
  (lines.map(on_the_clock) + alarms.map(at => on_the_clock("{at},alarm"))).join("\n")
}

fn on_the_clock(line: Str) -> Text {
  end = line.bytes.skip(0, digits)
  seconds = line[..end].to_int() else panic("A short line begins with its seconds.")
  "{units.to_second(nine + seconds * units.second)}{line[end..]}"
}

const digits = ascii_set("0123456789")

expect log_of(["0,start", "62.5, end"], alarms: ["04"])
  == "09:00:00,start\n09:01:02.5, end\n09:00:04,alarm"

pub fn sessions_of(lines: [Str], alarms: [Str] = []) -> List<Session> {
  sessions.split(recording.read(log_of(lines, alarms)))
}

pub fn day_of(lines: [Str], alarms: [Str] = []) -> Day {
  days.analyze(sessions_of(lines, alarms), Settings {})
}

// Each step's change in weight, with its reason.
pub fn steps_in(trace: Trace) -> List<(Int, Reason)> {
  List.filled_by(trace.reasons.size, at => (trace.steps()[at].grams, trace.reasons[at]))
}

pub fn answers(day: Day) -> List<(Cause, Waiting)> {
  day.calls.map(call => (call.verdict.cause, call.verdict.waiting))
}

// One shopper, whose beans bounce at 2 s and have settled by 2.4 s.
pub const bouncing_beans: List<Str> = [
  "01,scan,400,Beans", "00,weight,0", "02,weight,600", "02.4,weight,400", "30,weight,400",
]

// The scans, starts and ends of two shoppers, to which a test adds the weights.
pub const two_shoppers: List<Str> = [
  "00,start",
  "01,scan,400,Beans",
  "10,end",
  "40,start",
  "42,scan,1000,Milk",
  "50,end",
]

// A session that runs from midnight until `to`.
pub fn session(
  weights: [(Millis, Grams)],
  scans: [Scan],
  to: Millis,
  alarms: [Millis] = [],
) -> Session {
  var entries: List<Entry> = [Entry { at: 0, what: :start }]
  for (at, grams) in weights { entries.push(Entry { at, what: :weight(grams) }) }
  for scan in scans {
    entries.push(Entry { at: scan.at, what: :scan(scan.grams, scan.name) })
  }

  for at in alarms { entries.push(Entry { at, what: :alarm }) }
  entries.push(Entry { at: to, what: :end })
  sessions.split(entries.sorted_by(entry => entry.at))[0]
}

pub fn scan(at: Int, grams: Int) -> Scan { Scan { at, grams, name: "Item" } }

// Other shopping lies on the scale, so such a step doesn't empty it.
pub fn step(at: Int, grams: Int) -> Step { Step { from: at, to: at + 500, grams, settled: 5000 } }

// The reasons for steps whose times matter, with the default settings.
pub fn timed(scans: List<Scan>, steps: List<Step>) -> List<Reason> {
  matching.explain(Evidence { steps, scans, settings: Settings {} })
}

// Everything is scanned before anything is set down. The tolerance is 15 g, and a bag is 55 g.
pub fn reasons_for(scanned: [Int], changes: [Int], first_weight: Int = 5000) -> List<Reason> {
  steps = List.filled_by(changes.size, at => {
    Step { ..step(1000, changes[at]), settled: first_weight + changes[..at + 1].sum() }
  })

  timed(scanned.map(grams => scan(0, grams)), steps)
}

// Each parcel is given as its rise's position and its weight.
pub fn moved(parcels: [(Int, Int)]) -> Reason {
  :moved(parcels.map(((step, grams)) => Parcel { step, grams }))
}

// Sixty scans and steps, for the slow models of loads and moves. Weights are a few bags' worth,
// give or take, so that fits and ties are common.
pub fn made_up_packing(seed: u32) -> Evidence {
  var dice = random.new(seed)
  var steps = List<Step>(), scans = List<Scan>(), at = 0, weight = 0, in_hand = 0
  for _ in 0..60 {
    (kind, size, slip) = (dice.below(256), dice.below(256), dice.below(256))
    at += [0, 1000, 2000, 100_000][slip % 4]
    off = slip / 4 % 3 * 8 - 8
    grams = match kind % 16 {
      0..=7 => {
        scans.push(Scan { at, grams: (size % 5 + 2) * 55, name: "Item" })
        in_hand += 1
        continue
      }
      8..=10 =>
        scans[scans.size - replace(edit in_hand, 0)..].sum(scan => scan.grams) + size % 2 * 55
      11 => size % 40 * 55
      12..=13 => -steps[max(steps.size - size % 5, 0)..].sum(step => max(step.grams, 0))
      14 => size % 14 * -55
      else => -weight
    }

    weight += grams + off
    steps.push(Step { from: at, to: at, grams: grams + off, settled: weight })
  }

  Evidence { steps, scans, settings: Settings {} }
}

// Every stretch of neighbors, from the earliest and the shortest.
pub fn stretches<T: Copy + Owned>(all: [T]) -> List<List<T>> {
  var found = List<List<T>>()
  for first in 0..all.size {
    for end in first + 1..=all.size { found.push(all[first..end]) }
  }

  found
}
