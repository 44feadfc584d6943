// Turns a session's times and weights into pixels.
import ../rules/sessions { Reading, Session }
import ../rules/units { Grams, Millis, hour, minute, second }
import ./spans { Span }

// Scans are drawn above `top`, and alarms and the clock below `bottom`.
pub const height = 368
pub const top = 78
pub const bottom = 300
pub const left = 58

// Readings this close together are joined by a slope. After a longer gap, the older one has held.
const longest_slope = 200

pub data Plot { span: Span, width: Int, low: Grams, high: Grams } where low < high and width > left

// Fits the weights that are in view, but never so closely that jitter looks like a step.
pub fn Plot.new(session: Session, span: Span, width: Int) -> Plot {
  weights = session.readings_between(span.from, span.to).map(reading => reading.grams)
  (least, most) = (weights.min() else 0, weights.max() else 0)
  margin = max((most - least) / 12, 25)
  Plot { span, width, low: least - margin, high: most + margin }
}

pub fn Plot.x(self, time: Millis) -> Int {
  left + (time - @span.from) * (@width - left) / @span.length()
}

pub fn Plot.time_at(self, x: Int) -> Millis {
  @span.from + (x - left) * @span.length() / (@width - left)
}

pub fn Plot.fraction_at(self, x: F64) -> F64 { (x - F64(left)) / F64(@width - left) }

pub fn Plot.y(self, grams: Grams) -> Int {
  bottom - (grams - @low) * (bottom - top) / (@high - @low)
}

// The readings as an SVG path, which is empty if none is in view.
pub fn Plot.line(self, session: Session) -> Text {
  readings = session.readings_between(@span.from, @span.to + longest_slope)
  first = readings.first() else return ""
  var path = "M{@x(first.at)} {@y(first.grams)}"
  for index in 1..readings.size {
    (x, y) = (@x(readings[index].at), @y(readings[index].grams))
    has_held = readings[index].at - readings[index - 1].at > longest_slope
    path.add(if has_held { "H{x}V{y}" } else { "L{x} {y}" })
  }

  "{path}H{@x(session.to)}"
}

pub fn Plot.weight_ticks(self) -> List<Grams> {
  var unit = 10
  while unit * 5 * 6 < @high - @low { unit *= 10 }
  multiples(@low, @high, [unit, unit * 2, unit * 5], most: 6)
}

pub fn Plot.time_ticks(self) -> List<Millis> {
  gaps = [second, minute, hour].flat_map(unit => [1, 2, 5, 10, 15, 30].map(count => count * unit))
  multiples(max(@span.from, 0), @span.to, gaps, most: max(@width / 110, 4))
}

// The multiples of the smallest gap that divides the range into no more than `most` parts.
fn multiples(from: Int, to: Int, gaps: [Int], most: Int) -> List<Int> {
  gap = gaps.first_where(each => each * most >= to - from) else gaps[gaps.size - 1]
  var found = List<Int>()
  for count in from.ceil_div(gap)..=to.floor_div(gap) { found.push(count * gap) }
  found
}

// The room that a line of small text takes, from `x` rightward and from `y` upward.
pub data LabelBox { x: Int, y: Int, width: Int }

pub fn text_width(text: Str) -> Int { text.char_count() * 7 }

// Takes the first of the choices that's in view and clear of the labels that are already placed.
pub fn Plot.place(self, choices: [LabelBox], edit placed: List<LabelBox>) -> LabelBox? {
  chosen = try choices.first_where(box => {
    left <= box.x and box.x + box.width <= @width and not placed.any(other => box.overlaps(other))
  })

  placed.push(chosen)
  chosen
}

fn LabelBox.overlaps(self, other: LabelBox) -> Bool {
  @x < other.x + other.width + 4 and other.x < @x + @width + 4 and (@y - other.y).abs() < 14
}
