test "each kind of line is read" {
  text = """
    # Lane 4
    00:00:01, start
    00:00:01.5, weight, -2

    00:00:02, Scan, 1030, Milk, whole
    00:00:03, alarm, unexpected item
    00:00:04, end
    """
  expect read(text) == [
    Entry { at: 1000, what: :start },
    Entry { at: 1500, what: :weight(-2) },
    Entry { at: 2000, what: :scan(1030, "Milk, whole") },
    Entry { at: 3000, what: :alarm },
    Entry { at: 4000, what: :end },
  ]
}

test "a spreadsheet's tabs, headings and empty cells are read" {
  text = "\u{feff}Time\tEvent\r\n0:00:01\tweight\t5\t\r\n0:00:02,weight,6,\r\n0:00:03,scan,7,\r\n"
  expect read(text).map(entry => entry.what) == [:weight(5), :weight(6), :scan(7, "Unnamed item")]
}

test "any line ending counts as one, and a bad line is given as it was written" {
  log = ["\u{feff}0:00:01,alarm", "", " soon ", "0:00:02,alarm"].join(each("\n", "\r\n", "\r"))
  expect read_joined(["", log]) fails BadLine { log: 1, number: 3, text: " soon ", mistake: :time }
}

test "logs that were pasted one after another are merged" {
  text = "0:00:01,weight,0\n0:00:03,weight,9\n0:00:02,alarm"
  expect read(text).map(entry => entry.at) == [1000, 2000, 3000]
}

test "a bad line is named, with its mistake" {
  (line, mistake) = each(
    ("soon, alarm", Mistake.time),
    ("23:59:59", Mistake.kind),
    ("23:59:59, beep", Mistake.kind),
    ("23:59:59, weight", Mistake.weight),
    ("23:59:59, weight, 1.03", Mistake.weight),
    ("23:59:59, weight, 1,030", Mistake.weight),
    ("23:59:59, weight, 1000001", Mistake.weight),
    ("23:59:59, scan, -5, Milk", Mistake.scan),
    ("23:59:59, scan, 1,030, Milk", Mistake.scan),
    ("23:59:59, scan, Milk, 1030", Mistake.scan),
    ("00:00:01, weight, 0", Mistake.order),
  )
  _ = read("23:59:58, weight, 0\n\n{line}") catch bad {
    expect bad == BadLine { log: 0, number: 3, text: line, mistake }
    return
  }

  expect false
}

data Refusal { log: Int = 0, number: Int, mistake: Mistake }

fn refusal(logs: [Str]) -> Refusal? {
  _ = read_joined(logs) catch bad {
    return Refusal { log: bad.log, number: bad.number, mistake: bad.mistake }
  }

  none
}

test "a weight with a comma and a unit is refused, but a name may begin with a weight" {
  empty = "09:00:00, weight, 0\n"
  expect refusal(["{empty}09:00:01,scan,{each("1,030 g", "1,030g")},Milk"])
    == Refusal { number: 2, mistake: :scan }
  expect read("{empty}09:00:01, scan, 512, 500 g Penne")[1].what == :scan(512, "500 g Penne")
}

test "a name that's only three digits, with or without a g, needs quotes" {
  scan = "09:00:00, weight, 0\n09:00:01, scan, 512,"
  name = each("101", "500 g")
  expect refusal(["{scan} {name}"]) == Refusal { number: 2, mistake: :scan }
  expect read("{scan} \"{name}\"")[1].what == :scan(512, name)
  expect read("{scan} 1010")[1].what == :scan(512, "1010")
}

test "a weight with a comma is read as one gram if no comma comes before the name" {
  expect read("09:00:01,scan,1,030 g Milk")[0].what == :scan(1, "030 g Milk")
}

test "however a weight is written, it's read in full or refused" (small: u16, form: u8) {
  set_time_limit(120s)
  grams = Int(small) * [1, 15][form % 2]
  number = each("{grams}", grams.with_commas())
  unit = each("", "g", " g", "G", "  G")
  (kind, name) = each(("weight", ""), ("scan", ""), ("scan", "Milk"), ("scan", "500 g Penne"))
  line = ["09:00:00", kind, "{number}{unit}", name].join([",", ", ", "\t"][form % 3])
  entries = read(line) catch _ {
    expect "{number}{unit}" != "{grams}"
    return
  }

  expect entries[0].what is :weight(found) | :scan(found, _) and found == grams
}

test "a line is refused if it's over twelve hours before the first weight" {
  evening = "23:59:50, weight, 0\n23:59:55, scan, 400, Beans\n23:59:59, weight, 400\n"
  expect refusal(["{evening}{each("24:00:00.2", "11:59:50")}, alarm"]) is none

  bad = refusal(["{evening}{each("00:00:00.2", "11:59:49.9")}, alarm"])
  expect bad?.number == 4 and bad?.mistake.advice.ends_with("count on from 24:00:00.") == true
}

test "a line from before midnight goes at the end of a day whose first weight is after it" {
  entries = read("23:59:58, scan, 400, Beans\n00:00:01, weight, 0")
  expect entries.map(entry => entry.what) == [:weight(0), :scan(400, "Beans")]
}

test "the first bad line is the one that's named, even if it comes before the first weight" {
  (early, earlier, weight) = ("00:00:02, alarm", "00:00:01, alarm", "23:00:00, weight, 0")
  expect refusal([early, earlier, weight]) == Refusal { log: 0, number: 1, mistake: :too_early }
  expect refusal([early, weight, "soon"]) == Refusal { log: 0, number: 1, mistake: :too_early }
  expect refusal([early, earlier]) == Refusal { log: 1, number: 1, mistake: :order }

  // A line that can't be read may have been the first weight, so those before it aren't too early.
  expect refusal([early, "soon", weight]) == Refusal { log: 1, number: 1, mistake: :time }
  expect refusal([early, earlier, "soon", weight]) == Refusal { log: 1, number: 1, mistake: :order }
}

// The lane is open from 18:00 to 06:00. Each kind of event has a log of its own, and any of those
// may come first.
test "a clock that goes back to 00:00 is refused at the first line to show it" (
  rows: List<(u16, u8)>,
  turn: u8,
) {
  kinds: List<Happening> = [:weight(0), :scan(400, "Beans"), :alarm, :start, :end]
  midnight = 24 * units.hour
  var entries: List<Entry> = [Entry { at: midnight - 1000, what: :weight(0) }]
  for (seconds, kind) in rows {
    entries.push(Entry {
      at: midnight + (Int(seconds) % 43_200 - 21_600) * 1000,
      what: kinds[kind % 5],
    })
  }

  entries.sort_by(entry => entry.at)
  logs = List.filled_by(5, log => entries.filter(entry => entry.what == kinds[(log + turn) % 5]))
  expect refusal(logs.map(log => write(log)).map(text => text[..])) is none

  wrapped = logs.map(log => write(log.map(entry => Entry { ..entry, at: entry.at % midnight })))
  bad = refusal(wrapped.map(text => text[..]))
  expect bad?.log == logs.find_where(log => log.any(entry => entry.at >= midnight))
  if bad is some(found) {
    // A log's first line has its headings.
    expect logs[found.log].find_where(entry => entry.at >= midnight) == found.number - 2
    expect found.mistake.advice.ends_with("count on from 24:00:00.")
  }
}

test "what's written reads back the same" (rows: List<(u16, u8, i16)>) {
  names = ["Milk", `12" pizza`, "Nuts, salted", "501", `"Best" tea`]
  var entries = List<Entry>(), at = 0
  for (gap, kind, grams) in rows {
    at += gap
    what: Happening = match kind % 5 {
      0 => :start
      1 => :end
      2 => :alarm
      3 => :weight(grams)
      else => :scan(Int(grams).abs(), names[gap % 5])
    }

    entries.push(Entry { at, what })
  }

  opened = in_order(entries)
  expect read(write(entries)) == opened
  expect read(write(opened)) == opened
}

test "no text makes the reader panic" (text: Text) {
  _ = read("{each("", "1:00:00,", "1:00:00,scan,", "1:00:00,scan,5,")}{text}") catch _ { return }
}
