expect read_time("08:15:02") == 29_702_000
expect read_time("8:15:02.35") == 29_702_350
expect read_time("00:00:00.123999") == 123
expect read_time("24:00:01") == 86_401_000

test "what isn't a time is refused" {
  text = each("", "08:15", "08:60:00", "08:00:60", "48:00:00", "-1:00:00", "8:0:0.", "8:0:0.123x")
  expect read_time(text) is none
}

test "a time reads back as it was written" (number: u32) {
  time = Int(number) % (48 * hour)
  expect read_time(to_milli(time)) == time
}

expect to_tenth(29_702_399) == "08:15:02.3"
expect [0, 1, 1000, 1001].map(in_seconds) == ["0.0 s", "0.1 s", "1.0 s", "1.1 s"]
expect [-1030, 0, 55].map(as_change) == ["−1,030 g", "0 g", "+55 g"]
