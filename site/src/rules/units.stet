// Times and weights are whole numbers everywhere, so that sums are exact.

// A length of time, or a time of day counted from midnight.
pub type Millis = Int
pub type Grams = Int

pub const second = 1000
pub const minute = 60 * second
pub const hour = 60 * minute

// Reads a time such as "08:15:02" or "08:15:02.35". The hours go on to 47, for a lane that's still
// open after midnight. Digits finer than a millisecond are dropped.
pub fn read_time(text: Str) -> Millis? {
  (whole, fraction) = text.cut('.')
  [hh, mm, ss] = whole.split(':').list() else return none
  hours = try hh.parse_digits(10)
  minutes = try mm.parse_digits(10)
  seconds = try ss.parse_digits(10)
  if hours > 47 or minutes > 59 or seconds > 59 { return none }

  digits = fraction else "0"
  if digits.is_empty() or not digits.bytes.all(digit => digit.is_digit()) { return none }
  millis = try "{digits}00".first_bytes(3).parse_digits(10)
  hours * hour + minutes * minute + seconds * second + millis
}

pub fn to_minute(time: Millis) -> Text {
  "{(time / hour).zero_pad(2)}:{(time / minute % 60).zero_pad(2)}"
}

pub fn to_second(time: Millis) -> Text { "{to_minute(time)}:{(time / second % 60).zero_pad(2)}" }

pub fn to_tenth(time: Millis) -> Text { "{to_second(time)}.{time % second / 100}" }

pub fn to_milli(time: Millis) -> Text { "{to_second(time)}.{(time % second).zero_pad(3)}" }

// This rounds up to a tenth, so that a wait which is shown is always long enough.
pub fn in_seconds(length: Millis) -> Text {
  tenths = length.ceil_div(100)
  "{tenths / 10}.{tenths % 10} s"
}

pub fn in_grams(grams: Grams) -> Text {
  "{if grams < 0 { "−" } else { "" }}{grams.abs().with_commas()} g"
}

pub fn as_change(grams: Grams) -> Text { "{if grams > 0 { "+" } else { "" }}{in_grams(grams)}" }
