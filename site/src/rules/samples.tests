// Builds the sessions that other tests use.
import ./recording { Entry }
import ./sessions { Scan, Session }
import ./units { Grams, Millis }

// A session that runs from midnight until `to`.
pub fn session(
  weights: [(Millis, Grams)],
  scans: [Scan],
  to: Millis,
  alarms: [Millis] = [],
) -> Session {
  var entries: List<Entry> = [Entry { at: 0, what: :start }]
  for (at, grams) in weights { entries.push(Entry { at, what: :weight(grams) }) }
  for scan in scans {
    entries.push(Entry { at: scan.at, what: :scan(scan.grams, scan.name) })
  }

  for at in alarms { entries.push(Entry { at, what: :alarm }) }
  entries.push(Entry { at: to, what: :end })
  sessions.split(entries.sorted_by(entry => entry.at))[0]
}
