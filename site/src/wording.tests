import ./drawing/marks
import ./drawing/plot { Plot }
import ./drawing/spans
import ./rules/recording { Entry, Happening }
import ./rules/settings { Settings }

// There are few different weights, so that steps often match scans and each other.
fn made_up(events: [(u8, u8, u8)]) -> List<Entry> {
  var entries = List<Entry>(), at = 0
  for (pause, kind, size) in events {
    at += Int(pause % 8) * 300
    grams = Int(size % 6) * 55
    what: Happening = match kind % 16 {
      0..=8 => :weight(grams)
      9..=11 => :scan(grams, "Tea")
      12..=13 => :alarm
      14 => :start
      else => :end
    }

    entries.push(Entry { at, what })
  }

  entries + [Entry { at, what: :alarm }]
}

test "any alarm can be put in words, and is in view once it's zoomed into" (
  events: List<(u8, u8, u8)>,
  tuning: Settings,
) {
  day = days.analyze(sessions.split(made_up(events)), tuning)
  for call in day.calls {
    traced = day.traces[call.session]
    expect story(traced, call.verdict).ends_with(".")
    expect waiting_answer(call, 1000).0.starts_with("Yes") == (call.outcome(1000) is :avoided)

    span = spans.around_alarm(traced, call.verdict).kept_within(spans.whole(traced.session))
    expect span.from < call.verdict.at < span.to
    drawn = marks.steps(Plot(traced.session, span, 400), traced).map(mark => mark.index)
    if call.verdict.step is some(blamed) { expect drawn.has(blamed) }
  }
}
