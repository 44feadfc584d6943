import ./drawing/marks
import ./drawing/plot { Plot }
import ./drawing/spans
import ./rules/recording { Entry, Happening }
import ./rules/samples { day_of }
import ./rules/settings { Settings }

// There are few different weights, so that steps often match scans and each other.
fn made_up(events: [(u8, u8, u8)]) -> List<Entry> {
  var entries = List<Entry>(), at = 0
  for (pause, kind, size) in events {
    at += Int(pause % 8) * 300
    grams = Int(size % 6) * 55
    what: Happening = match kind % 16 {
      0..=8 => :weight(grams)
      9..=11 => :scan(grams, "Tea")
      12..=13 => :alarm
      14 => :start
      else => :end
    }

    entries.push(Entry { at, what })
  }

  entries + [Entry { at, what: :alarm }]
}

test "any alarm can be put in words, and is in view once it's zoomed into" (
  events: List<(u8, u8, u8)>,
  tuning: Settings,
) {
  day = days.analyze(sessions.split(made_up(events)), tuning)
  for call in day.calls {
    traced = day.traces[call.session]
    expect story(traced, call.verdict).ends_with(".")
    expect waiting_answer(traced, call, 1000).0.starts_with("Yes")
      == (call.outcome(1000) is :avoided)

    span = spans.around_alarm(traced, call.verdict).kept_within(spans.whole(traced.session))
    expect span.from < call.verdict.at < span.to
    drawn = marks.steps(Plot(traced.session, span, 400), traced).map(mark => mark.index)
    if call.verdict.step is some(blamed) { expect drawn.has(blamed) }
  }
}

// The story of a recording's one alarm, with its list, and both parts of the answer about waiting a
// second more. The scale starts empty.
fn told(lines: [Str]) -> List<Text> {
  day = day_of(["00,weight,0"] + lines + ["30,end"])
  (answer, why) = waiting_answer(day.traces[0], day.calls[0], 1000)
  (traced, verdict) = (day.traces[0], day.calls[0].verdict)
  listed = verdict.step.map(step => parts(traced, traced.reasons[step])) else []
  [([story(traced, verdict)] + listed).join(" • "), answer, why]
}

test "an item's story says whether it was early, scanned late or already matched" {
  step = "The step came to +405 g, which matches Beans (400 g)."
  expect told(["01,scan,400,Beans", "02,weight,405", "02.099,alarm"]) == [
    "The alarm came before the scale had held still. {step}",
    "Yes, 0.5 s was enough.",
    "By then the scale was still, and the change was accounted for.",
  ]
  expect told(["02,weight,405", "02.9,alarm", "03.901,scan,400,Beans"]) == [
    "The scale was loaded before the scan reached the lane. {step}",
    "Only by waiting 1.1 s.",
    "That’s more than the extra 1.0 s being tried.",
  ]
  expect told(["01,scan,400,Beans", "02,weight,405", "03,alarm"]) == [
    "The scale was already still when the alarm came. {step}",
    "No.",
    "The scale had settled. The lane’s own matching seems to be stricter.",
  ]
}

test "when waiting wouldn't help, the answer gives the right reason" {
  expect told(["01,scan,400", "01,scan,250", "02,weight,650", "03,alarm"])[1..]
    == ["No.", "The scale had settled. The lane needs to accept two items at once."]
  expect told(["02,weight,55", "03,alarm"])[1..]
    == ["No.", "A bag stays put. The lane needs to allow for its weight."]
  expect told(["02,weight,300", "03,alarm"])[1..]
    == ["No.", "The change was still there once the scale had settled."]
  expect told(["02,weight,-400", "03,alarm", "04,weight,-345", "06,weight,55"])[1..]
    == ["No.", "A bag or an unexplained change came before this one was over."]
}

test "a knock, a fall and a put-back each have their own story" {
  expect told(["02,weight,900", "02.2,weight,-6", "03,alarm"])[0]
    == "The scale moved, but settled at about its old weight (−6 g)."
  expect told(["02,weight,-300", "03,alarm"])[0]
    == "300 g left the scale, and wasn’t seen to come back. The step settled at 09:00:02.0."
  expect told(["02,weight,-300", "06,weight,5", "07,alarm"])[0]
    == "300 g was lifted off the scale, and 305 g came back 4.0 s later."
}

test "a fall beside an unexplained weight isn't said to have stayed away" {
  expect told(["02,weight,1100", "20,weight,700", "21,alarm", "23,weight,1100"])[0]
    == "400 g left while an unexplained weight was on the scale, so it isn’t excused as a lift. The step settled at 09:00:20.0."
}

test "a fall that an unexplained rise follows isn't said to have stayed away" {
  beans: List<Str> = ["01,scan,400,Beans", "02,weight,400", "10,weight,0", "10.8,alarm"]
  expect told(beans + ["12,weight,5", "14,weight,460"])[0]
    == "400 g left the scale, and may have come back in the unexplained +455 g at 09:00:14.0, so it isn’t excused as a move. The step settled at 09:00:10.0."
}

test "an unexplained step's story says when it settled" {
  late: List<Str> = ["02,weight,900", "20,scan,400,Beans", "22,weight,1300", "22.2,alarm"]
  expect told(late)[0].starts_with("Nothing accounts for +900 g")
  expect told(late)[0].ends_with(
    "The step settled at 09:00:02.0, and its weight was still on the scale at the first alarm since."
  )
  expect told(["01.7,weight,1500", "02,weight,900", "12,alarm"])[0]
    .ends_with("The step settled at 09:00:02.0.")
}

test "the near miss is the closest scan that explains nothing else" {
  scans: List<Str> = ["01,scan,900,Rice", "01,scan,400,Beans", "01,scan,450,Tea", "01,scan,20,Gum"]
  expect told(scans + ["02,weight,400", "04,weight,810", "05,alarm"])[0].ends_with(
    "The closest scan left over is Tea (450 g), which is 40 g off. The step settled at 09:00:04.0."
  )
}

test "a scan that's too old to explain a step isn't its near miss" {
  (scanned, named) = each(("60", "Tea (300 g), which is 20 g"), ("59.999", "Rice"))
  day = day_of([
    "00,weight,0",
    "{scanned},scan,300,Tea",
    "355,scan,900,Rice",
    "360,weight,320",
    "361,alarm",
  ])
  expect story(day.traces[0], day.calls[0].verdict).contains("left over is {named}")
}

test "a scan that's too old isn't a step's near miss, even if it weighs just the same" {
  day = day_of(["00,weight,0", "01,scan,300,Tea", "360,weight,300", "361,alarm"])
  expect not story(day.traces[0], day.calls[0].verdict).contains("Tea")
}

test "a wait that ends with the scale still moving isn't put down to a bag" {
  expect told(["28,weight,400", "29,alarm", "29.8,weight,1900", "29.9,scan,400"])[1..]
    == ["No.", "The scale moved again before this was over, and wasn’t seen to settle."]
}

test "a load's story names each part, and says what the lane would have to allow" {
  scans: List<Str> = ["01,scan,400,Beans", "02,scan,410,Peas", "03,scan,390,Soup"]
  expect told(scans + ["04,weight,1205", "05,alarm"]) == [
    "These went down together, as one step of +1,205 g. • Beans (400 g) • Peas (410 g) • Soup (390 g)",
    "No.",
    "The scale had settled. The lane needs to accept several items at once.",
  ]
  expect told(["01,scan,400,Beans", "03,weight,455", "03.2,alarm"]) == [
    "These went down together, as one step of +455 g. • Beans (400 g) • An empty bag (55 g)",
    "No.",
    "A bag stays put. The lane needs to allow for one that’s set down with items in it.",
  ]
}

test "a load with no bag of its own isn't said to have one when something else spoils the wait" {
  scans: List<Str> = ["01,scan,400", "01,scan,410", "01,scan,390"]
  expect told(scans + ["02,weight,1200", "02.2,alarm"])[1] == "Yes, 0.3 s was enough."
  lift: List<Str> = [
    "01,weight,-900", "02,weight,300", "02.2,alarm", "04,weight,355", "06,weight,1255",
  ]
  expect told(scans + lift)[2] == "A bag or an unexplained change came before this one was over."
}

test "a lift that comes back in a load says which items came with it" {
  lines: List<Str> = ["04,scan,250,Butter", "05,weight,-455", "07,weight,254"]
  expect told(lines + ["06,alarm"])[0]
    == "455 g was lifted off the scale, and came back 2.0 s later with these goods, as one step of +709 g. • Butter (250 g)"
  expect told(lines + ["08.5,alarm"]) == [
    "These went down together, as one step of +709 g. • Butter (250 g) • 455 g lifted at 09:00:05.0",
    "No.",
    "The scale had settled. The lane needs to accept a lift that comes back with new items.",
  ]
}

test "a move's story names its goods, and what they weighed going on" {
  scans: List<Str> = ["01,scan,400,Beans", "01,scan,250,Butter", "05,scan,1000,Rice"]
  expect told(scans + ["02,weight,650", "06,weight,1710", "10,weight,5", "11,alarm"]) == [
    "1,705 g left the scale for good. That matches these goods, which weighed 1,710 g going on. • Beans (400 g) • Butter (250 g) • Bag • Rice (1,000 g)",
    "No.",
    "The goods don’t come back. The lane needs to allow them to be moved to the trolley.",
  ]
}

test "a wait that's spoiled by a move or a filled bag says what the lane would have to allow" {
  lift: List<Str> = [
    "01,scan,400,Beans", "01,scan,250", "02,weight,400", "04,weight,-300", "05,alarm",
  ]
  expect told(lift + ["06,weight,-700", "08,weight,0"])[2]
    == "Goods were moved to the trolley before this was over. The lane needs to allow that."
  expect told(lift + ["06,weight,5", "08,weight,705"])[2]
    == "A bag with items in it was set down before this was over. The lane needs to allow for that."
}
