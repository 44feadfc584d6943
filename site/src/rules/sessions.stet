// Divides a recording into sessions, one for each shopper.
import ./recording { Entry }
import ./units { Grams, Millis }

// A reading holds until the next one, since many scales only report when their weight changes.
pub data Reading { at: Millis, grams: Grams }
pub data Scan { at: Millis, grams: Grams, name: Text }

pub data Session {
  from: Millis,
  to: Millis,
  readings: List<Reading> = [],
  scans: List<Scan> = [],
  alarms: List<Millis> = [],
}

// A session runs from a start to the next end or start. A stretch that has no start is a session
// too if it has a scan or an alarm, so none of those is ever lost. Each stretch begins with the
// last weight recorded before it.
pub fn split(entries: [Entry]) -> List<Session> {
  first = entries.first() else return []
  var sessions = List<Session>()
  var current = Session { from: first.at, to: first.at }
  var has_start = not entries.any(entry => entry.what is :start | :end)

  for entry in entries {
    current.to = entry.at
    match entry.what {
      :weight(grams) => current.add_reading(Reading { at: entry.at, grams })
      :scan(grams, name) => current.scans.push(Scan { at: entry.at, grams, name })
      :alarm => current.alarms.push(entry.at)
      :start | :end => {
        ended = replace(edit current, Session { from: entry.at, to: entry.at })
        if ended.readings.last() is some(held) {
          current.add_reading(Reading { at: entry.at, grams: held.grams })
        }

        if has_start or ended.is_eventful() { sessions.push(ended) }
        has_start = entry.what is :start
      }
    }
  }

  if has_start or current.is_eventful() { sessions.push(current) }
  sessions
}

// The position of the first session that has the most alarms.
pub fn busiest(sessions: [Session]) -> Int {
  var best = 0
  for index, session in sessions {
    if session.alarms.size > sessions[best].alarms.size { best = index }
  }

  best
}

fn Session.is_eventful(self) -> Bool { not @scans.is_empty() or not @alarms.is_empty() }

// Of two readings at the same moment, the first held for no time at all.
fn Session.add_reading(edit self, reading: Reading) {
  if @readings.last()?.at == reading.at { _ = @readings.pop() }
  @readings.push(reading)
}

// The readings that hold at any time from `from` to `to`.
pub fn Session.readings_between(self, from: Millis, to: Millis) -> [Reading] {
  end = @readings.partition_point(reading => reading.at <= to)
  start = @readings[..end].partition_point(reading => reading.at <= from)
  @readings[max(start - 1, 0)..end]
}

pub fn Session.weight_at(self, time: Millis) -> Grams? {
  @readings_between(time, time).last()?.grams
}
