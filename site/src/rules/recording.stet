// A lane's recording, and the text that it's written as. Each line is one event:
//
//     08:15:00.0, start
//     08:15:00.0, weight, 0
//     08:15:02.4, scan, 1030, Whole milk
//     08:15:04.9, alarm
//     08:15:40.0, end
import ./units { Grams, Millis }

// No bagging scale holds a tonne, so a larger number is a mistake in the recording.
const heaviest = 1_000_000

// A line that's any further before the first weight is likely to be from after midnight.
const longest_lead = 12 * units.hour

pub type Happening = start | end | weight(Grams) | scan(grams: Grams, name: Text) | alarm
pub data Entry { at: Millis, what: Happening }

// Everything that's worked out from a recording relies on its being in order of time.
pub type Recording = List<Entry> where is_in_order(it)

fn is_in_order(entries: [Entry]) -> Bool {
  claim result == every next in 1..entries.size { entries[next - 1].at <= entries[next].at }

  for next in 1..entries.size {
    if entries[next].at < entries[next - 1].at { return false }
  }

  true
}

pub fn weighs_on_whole_seconds(entries: [Entry]) -> Bool {
  entries.all(entry => entry.what is not :weight(_) or entry.at % units.second == 0)
}

pub table Mistake | advice: Str {
  time            | "Begin the line with a time, such as 08:15:02.4, and a comma."
  kind            | "After the time, write weight, scan, alarm, start or end."
  weight          | "Give the weight in whole grams, such as 1030, up to a million."
  scan            | "Give the item's weight in whole grams, from 0 to a million, and then its name."
  order           | "This is earlier than the last line of its kind. After midnight, count on from 24:00:00."
  too_early       | "This is over twelve hours before the first weight. After midnight, count on from 24:00:00."
}

// `log` is a position among the logs that were read together, and `number` counts that one's lines.
pub data BadLine { log: Int, number: Int, text: Text, mistake: Mistake }

// Its text is borrowed, since copying every line would slow a long recording.
type Line { log: Int, number: Int, text: Str }

fn Line.refused(self, mistake: Mistake) -> BadLine {
  BadLine { log: @log, number: @number, text: @text, mistake }
}

type Reader {
  entries: List<Entry> = [],
  first_weight: Millis? = none,
  // A line's time can't be checked until the first weight is known, so those before that wait here.
  held: List<(Line, Entry)> = [],
  // The time of the last line of each kind that has been checked.
  latest: Map<Text, Millis> = Map(),
}

fn Happening.word(self) -> Str {
  match self {
    :start => "start"
    :end => "end"
    :weight(_) => "weight"
    :scan(_, _) => "scan"
    :alarm => "alarm"
  }
}

pub fn read(text: Str) -> Recording { read_joined([text]) }

// Returns the entries in order of time, or fails at the first bad line. Only lines of the same kind
// have to be in order already, so the scale's log and the till's can come one after the other.
pub fn read_joined(logs: [Str]) -> Recording {
  plain_logs = logs.map(as_plain_text)
  var reader = Reader {}
  for log, plain in plain_logs {
    for index, text in plain.lines() { reader.read(Line { log, number: index + 1, text }) }
  }

  reader.check_held()
  in_order(reader.entries)
}

// Some spreadsheets begin with a byte order mark, or end a line with a carriage return alone.
fn as_plain_text(log: Str) -> Text {
  (log.strip_prefix("\u{feff}") else log).replace("\r\n", "\n").replace("\r", "\n")
}

fn Reader.read(edit self, line: Line) {
  from line

  text = line.text.trim()
  if is_remark(text) { return }

  entry = read_line(text) catch mistake {
    // An earlier line's mistake comes first.
    @check_held()
    fail line.refused(mistake)
  }

  @entries.push(entry)
  if @first_weight is not none { return @check_time(line, entry) }

  @held.push((line, entry))
  if entry.what is :weight(_) {
    @first_weight = entry.at
    @check_held()
  }
}

fn Reader.check_held(edit self) {
  for (line, entry) in replace(edit @held, []) { @check_time(line, entry) }
}

fn Reader.check_time(edit self, line: Line, entry: Entry) {
  edit latest = @latest.get_or_insert(entry.what.word(), 0)
  if entry.at < latest { fail line.refused(:order) }
  if @first_weight is some(first) and entry.at < first - longest_lead {
    fail line.refused(:too_early)
  }

  latest = entry.at
}

// A scan at the very moment of a start is the new shopper's. Any other scan, or an alarm, at the
// moment of an end belongs to the one who's leaving. Other ties keep the order of their lines.
fn in_order(entries: [Entry]) -> Recording {
  claim is_permutation(result, entries)

  starts = Set.of(entries.filter(entry => entry.what is :start).map(entry => entry.at))
  ends = Set.of(entries.filter(entry => entry.what is :end).map(entry => entry.at))
  entries.sorted_by(entry => {
    turn = match entry.what {
      :scan(_, _) if starts.has(entry.at) => 1
      :scan(_, _) | :alarm if ends.has(entry.at) => -1
      else => 0
    }

    (entry.at, turn)
  })
}

// Blank lines, comments and a spreadsheet's row of headings hold no event.
fn is_remark(line: Str) -> Bool {
  line.is_empty() or line.starts_with("#") or line.starts_with_no_case_ascii("time")
}

fn read_line(line: Str) -> Entry {
  (time, after_time) = next_field(line)
  (kind, details) = next_field(after_time)
  at = units.read_time(time) else fail Mistake.time
  what: Happening = match kind.lower_ascii() {
    "start" => :start
    "end" => :end
    "alarm" => :alarm
    "weight" => read_weight(details) else fail Mistake.weight
    "scan" => read_scan(details) else fail Mistake.scan
    else => fail Mistake.kind
  }

  Entry { at, what }
}

// Nothing may follow the number, or "1,030" would be read as one gram.
fn read_weight(details: Str) -> Happening? {
  (number, rest) = next_field(details)
  if not rest.is_empty() { return none }
  :weight(try read_grams(number))
}

fn read_scan(details: Str) -> Happening? {
  (number, name) = next_field(details)
  grams = try read_grams(number)
  if grams < 0 or is_thousands_group(name) { return none }
  :scan(grams, if name.is_empty() { "Unnamed item" } else { unquoted(name) })
}

// Whether this is what's left of "1,030, Milk" or "1,030 g, Milk" once the "1" has been taken for
// the weight.
fn is_thousands_group(rest: Str) -> Bool {
  (field, _) = next_field(rest)
  digits = (field.strip_suffix("g") else field.strip_suffix("G") else field).trim()
  digits.size == 3 and digits.parse_digits(10) is not none
}

fn read_grams(text: Str) -> Grams? {
  grams = try text.to_int()
  if -heaviest <= grams <= heaviest { grams } else { none }
}

fn unquoted(name: Str) -> Text {
  inside = name.strip_prefix(`"`)?.strip_suffix(`"`) else return name
  inside.replace(`""`, `"`)
}

const separators = ascii_set(",\t")

fn next_field(text: Str) -> (Str, Str) {
  at = text.bytes.find_in(separators) else return (text.trim(), "")
  (text[..at].trim(), text[at + 1..].trim())
}

pub fn write(entries: [Entry]) -> Text {
  var text = "time,event,grams,item\n"
  for entry in entries {
    details = match entry.what {
      :weight(grams) => ",{grams}"
      :scan(grams, name) => ",{grams},\"{name.replace(`"`, `""`)}\""
      else => ""
    }

    text.add("{units.to_milli(entry.at)},{entry.what.word()}{details}\n")
  }

  text
}
