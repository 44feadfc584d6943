// The stretch of time that the trace shows, and how it's zoomed and panned.
import ../rules/sessions { Session }
import ../rules/tracing { Trace }
import ../rules/units { Millis, second }
import ../rules/verdicts { Verdict }

pub const shortest = 2 * second
const elbow_room = 1500

pub data Span { from: Millis, to: Millis } where from < to

pub fn Span.length(self) -> Millis { @to - @from }

pub fn Span.touches(self, from: Millis, to: Millis) -> Bool { from <= @to and @from <= to }

// A session with some room at each end, so that a mark at its very edge isn't cut in half.
pub fn whole(session: Session) -> Span {
  margin = max((session.to - session.from) / 50, 500)
  Span { from: session.from - margin, to: session.to + margin }
}

// A step with the rest of its story: its scans, and the other half of its lift. One that has
// neither gets the second before it.
pub fn around_step(trace: Trace, index: Int) -> Span {
  (step, reason) = (trace.steps()[index], trace.reasons[index])
  var related = reason.scans().map(scan => trace.session.scans[scan].at)
  other_half = if reason is :lifted(back) { some(back) } else { reason.brings_back() }
  if other_half is some(other) {
    related += [trace.steps()[other].from, trace.steps()[other].to]
  }

  if related.is_empty() { related.push(step.from - second) }
  covering(related + [step.from, step.to])
}

pub fn around_alarm(trace: Trace, verdict: Verdict) -> Span {
  step = verdict.step else return covering([verdict.at - verdicts.lookback, verdict.at])
  story = around_step(trace, step)
  agreed = if verdict.waiting is :helps(wait) { verdict.at + wait } else { verdict.at }
  Span { ..story, to: max(story.to, agreed + elbow_room) }
}

fn covering(moments: [Millis]) -> Span {
  in_order = moments.sorted()
  Span { from: in_order[0] - elbow_room, to: in_order[in_order.size - 1] + elbow_room }
}

// Slides the span inside `bounds`, and shortens it only if it can't fit.
pub fn Span.kept_within(self, bounds: Span) -> Span {
  claim bounds.from <= result.from and result.to <= bounds.to
  claim if bounds.from <= @from and @to <= bounds.to { result == self }

  length = min(@length(), bounds.length())
  from = @from.clamp(bounds.from, bounds.to - length)
  Span { from, to: from + length }
}

// Magnifies by `scale`, and brings the moment that was at `grabbed` to `dropped`. Those two are
// fractions of the way across.
pub fn Span.moved(self, grabbed: F64, dropped: F64, scale: F64, bounds: Span) -> Span {
  moment = @from + part_of(@length(), grabbed)
  length = (F64(@length()) / scale).to_int_clamped(min(shortest, bounds.length()), bounds.length())
  from = moment - part_of(length, dropped)
  Span { from, to: from + length }.kept_within(bounds)
}

pub fn Span.toward(self, goal: Span, progress: F64) -> Span {
  from = @from + part_of(goal.from - @from, progress)
  Span { from, to: from + @length() + part_of(goal.length() - @length(), progress) }
}

fn part_of(length: Millis, fraction: F64) -> Millis {
  (F64(length) * fraction).round().to_int() else panic("A fraction of a span is a number.")
}
