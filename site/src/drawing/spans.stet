// The stretch of time that the trace shows, and how it's zoomed and panned.
import ../rules/sessions { Session }
import ../rules/units { Millis, second }

pub const shortest = 2 * second

pub data Span { from: Millis, to: Millis } where from < to

pub fn Span.length(self) -> Millis { @to - @from }

pub fn Span.touches(self, from: Millis, to: Millis) -> Bool { from <= @to and @from <= to }

// A session with some room at each end, so that a mark at its very edge isn't cut in half.
pub fn whole(session: Session) -> Span {
  margin = max((session.to - session.from) / 50, 500)
  Span { from: session.from - margin, to: session.to + margin }
}

// Slides the span inside `bounds`, and shortens it only if it can't fit.
pub fn Span.kept_within(self, bounds: Span) -> Span {
  claim bounds.from <= result.from and result.to <= bounds.to
  claim if bounds.from <= @from and @to <= bounds.to { result == self }

  length = min(@length(), bounds.length())
  from = @from.clamp(bounds.from, bounds.to - length)
  Span { from, to: from + length }
}

// Magnifies by `scale`, and brings the moment that was at `grabbed` to `dropped`. Those two are
// fractions of the way across.
pub fn Span.moved(self, grabbed: F64, dropped: F64, scale: F64, bounds: Span) -> Span {
  moment = @from + part_of(@length(), grabbed)
  length = (F64(@length()) / scale).to_int_clamped(min(shortest, bounds.length()), bounds.length())
  from = moment - part_of(length, dropped)
  Span { from, to: from + length }.kept_within(bounds)
}

pub fn Span.toward(self, goal: Span, progress: F64) -> Span {
  from = @from + part_of(goal.from - @from, progress)
  Span { from, to: from + @length() + part_of(goal.length() - @length(), progress) }
}

fn part_of(length: Millis, fraction: F64) -> Millis {
  (F64(length) * fraction).round().to_int() else panic("A fraction of a span is a number.")
}
