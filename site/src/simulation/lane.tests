import ../rules/sessions
import ../rules/settings { Settings }
import ../rules/tracing { Trace }

test "the analysis finds the true cause of every simulated alarm" {
  day = simulate_day(each(1..=12))
  found = sessions.split(day.entries).flat_map(session => {
    trace = Trace(session, Settings {})
    session.alarms.map(at => verdicts.judge(trace, at).cause)
  })

  expect found.size > 20
  expect found == day.true_causes
}

test "the first day's shoppers pack in all three ways, and move bags to the trolley" {
  reasons =
    sessions.split(simulate_day(1).entries).flat_map(session => Trace(session, Settings {}).reasons)
  extras = reasons.filter_map(reason => if reason is :load(load) { load.extra } else { none })
  expect extras.has(:nothing) and extras.has(:bag) and extras.any(extra => extra is :fall(_))
  expect reasons.any(reason => reason is :moved(_))
}

test "a simulated day reads back from its text" {
  entries = simulate_day(1).entries
  expect recording.read(recording.write(entries)) == entries
}
