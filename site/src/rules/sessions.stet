// Divides a recording into sessions, one for each shopper.
import ./recording { Entry, Recording }
import ./settings { longest_hold }
import ./units { Grams, Millis }

// A reading holds until the next one, since many scales only report when their weight changes.
pub data Reading { at: Millis, grams: Grams }
pub data Scan { at: Millis, grams: Grams, name: Text }

pub type Session {
  pub readonly from: Millis,
  pub readonly to: Millis,
  // The readings that held just before it began, as far back as any setting could need them.
  pub readonly lead_in: List<Reading> = [],
  pub readonly readings: List<Reading> = [],
  pub readonly scans: List<Scan> = [],
  pub readonly alarms: List<Millis> = [],
}
  // What a session holds happened during it, and is in order of time.
  claim @from <= @to
  claim every reading in @readings { @from <= reading.at <= @to }
  claim every scan in @scans { @from <= scan.at <= @to }
  claim every alarm in @alarms { @from <= alarm <= @to }
  claim are_in_order(@readings)
  // Its readings carry on from the lead-in, without a gap.
  claim are_in_order(@lead_in) and every reading in @lead_in { reading.at < @from }
  claim @lead_in.is_empty() or @readings.first()?.at == @from
  claim every later in 0..@scans.size {
    every earlier in 0..later { @scans[earlier].at <= @scans[later].at }
  }
  claim every next in 1..@alarms.size { @alarms[next - 1] <= @alarms[next] }

// A session runs from a start to the next end or start. A stretch that has no start is a session
// too if it has a scan or an alarm, so none of those is ever lost. Each stretch begins with the
// last weight recorded before it.
pub fn split(entries: Recording) -> List<Session> {
  // Each scan and each alarm is in exactly one session.
  claim result.flat_map(session => session.scans) == entries.flat_map(scan_in)
  claim result.flat_map(session => session.alarms) == entries.flat_map(alarm_in)

  // A weight holds until the next, across any start or end.
  claim every session in result { shows_recorded_weights(session, entries) }
  claim every session in result { has_recorded_lead_in(session, entries) }

  // Every shopper gets a session.
  claim every entry in entries {
    if entry.what is :start {
      any session in result { session.from == entry.at }
    }
  }

  first = entries.first() else return []
  var sessions = List<Session>()
  var current = Session { from: first.at, to: first.at }

  // The weights so far, as if there were no start or end.
  var whole = Session { from: first.at, to: first.at }
  var has_start = not entries.any(entry => entry.what is :start | :end)

  for done, entry in entries {
    // The sessions so far, with the current one, hold just the entries that are done.
    invariant current.to == entries[max(done - 1, 0)].at
    invariant sessions.flat_map(session => session.scans) + current.scans
      == entries[..done].flat_map(scan_in)
    invariant sessions.flat_map(session => session.alarms) + current.alarms
      == entries[..done].flat_map(alarm_in)
    invariant every past in entries[..done] {
      if past.what is :start {
        (has_start and current.from == past.at)
          or any session in sessions { session.from == past.at }
      }
    }

    // No later entry can change what a finished session shows, and the current one is up to date.
    invariant every session in sessions { session.to <= current.from }
    invariant every session in sessions { shows_recorded_weights(session, entries[..done]) }

    invariant every time: Millis {
      if time >= current.from {
        shown_at(current.readings, time) == last_recorded(entries[..done], time)
      }
    }

    // Nor can one change a lead-in.
    invariant every session in sessions { has_recorded_lead_in(session, entries[..done]) }
    invariant has_recorded_lead_in(current, entries[..done])
    invariant whole.to == current.to and whole.readings.is_empty() == current.readings.is_empty()
    invariant every time: Millis {
      shown_at(whole.readings, time) == last_recorded(entries[..done], time)
    }

    current.to = entry.at
    whole.to = entry.at
    match entry.what {
      :weight(grams) => {
        current.add_reading(grams)
        whole.add_reading(grams)
      }
      :scan(grams, name) => current.scans.push(Scan { at: entry.at, grams, name })
      :alarm => current.alarms.push(entry.at)
      :start | :end => {
        ended = replace(edit current, Session { from: entry.at, to: entry.at })
        if ended.readings.last() is some(held) {
          current.add_reading(held.grams)
          current.lead_in = whole.readings_between(entry.at - longest_hold, entry.at - 1)
        }

        if has_start or ended.is_eventful() { sessions.push(ended) }
        has_start = entry.what is :start
      }
    }
  }

  if has_start or current.is_eventful() { sessions.push(current) }
  sessions
}

fn Session.is_eventful(self) -> Bool { not @scans.is_empty() or not @alarms.is_empty() }

// Adds a reading at the session's last moment so far. One that's already there held for no time.
fn Session.add_reading(edit self, grams: Grams) {
  if @readings.last()?.at == @to { _ = @readings.pop() }
  @readings.push(Reading { at: @to, grams })
}

// The readings that hold at any time from `from` to `to`.
pub fn Session.readings_between(self, from: Millis, to: Millis) -> [Reading] {
  claim if from <= to {
    every at, reading in @readings {
      if holds_between(@readings, at, from, to) { result.has(reading) }
    }
  }

  claim if from <= to {
    every reading in result {
      any at in 0..@readings.size {
        @readings[at] == reading and holds_between(@readings, at, from, to)
      }
    }
  }

  claim are_in_order(result)
  claim every time in from..=to { shown_at(result, time) == shown_at(@readings, time) }

  end = @readings.partition_point(reading => reading.at <= to)
  start = @readings[..end].partition_point(reading => reading.at <= from)
  @readings[max(start - 1, 0)..end]
}

pub fn Session.weight_at(self, time: Millis) -> Grams? {
  claim result == shown_at(@readings, time)

  weight_in(@readings, time)
}

pub fn weight_in(readings: [Reading], time: Millis) -> Grams? {
  proved require are_in_order(readings)
  claim result == shown_at(readings, time)

  readings.get(readings.partition_point(reading => reading.at <= time) - 1)?.grams
}

// The rest of this file states the rules for the prover.

pub spec fn are_in_order(readings: [Reading]) -> Bool {
  every later in 0..readings.size {
    every earlier in 0..later { readings[earlier].at < readings[later].at }
  }
}

// Whether the reading at `at` holds at some time from `from` to `to`.
pub spec fn holds_between(readings: [Reading], at: Int, from: Millis, to: Millis) -> Bool {
  readings[at].at <= to and (at + 1 == readings.size or from < readings[at + 1].at)
}

// The moment at which a session ends is left out, since a weight that's recorded then may belong to
// what follows.
spec fn shows_recorded_weights(session: Session, entries: [Entry]) -> Bool {
  every time in session.from..session.to {
    shown_at(session.readings, time) == last_recorded(entries, time)
  }
}

spec fn has_recorded_lead_in(session: Session, entries: [Entry]) -> Bool {
  every time in session.from - 2000..session.from {
    shown_at(session.lead_in, time) == last_recorded(entries, time)
  }
}

pub spec fn shown_at(readings: [Reading], time: Millis) -> Grams? {
  last = readings.last() else return none
  if last.at <= time { last.grams } else { shown_at(readings[..readings.size - 1], time) }
}

spec fn last_recorded(entries: [Entry], time: Millis) -> Grams? {
  last = entries.last() else return none
  if last.at <= time and last.what is :weight(grams) { return grams }
  last_recorded(entries[..entries.size - 1], time)
}

spec fn scan_in(entry: Entry) -> [Scan] {
  if entry.what is :scan(grams, name) { [Scan { at: entry.at, grams, name }] } else { [] }
}

spec fn alarm_in(entry: Entry) -> [Millis] {
  if entry.what is :alarm { [entry.at] } else { [] }
}
