import ../wording
import ./samples { answers, day_of, reasons_for, scan, step, steps_in, timed }

test "one scan doesn't explain two weights" {
  expect reasons_for([400], [400, 400]) == [:item(0), :unexplained]
  expect reasons_for([400, 400], [400, 400]) == [:item(0), :item(1)]
  expect reasons_for([400], [800]) == [:unexplained]
  expect reasons_for([400, 250], [650, each(400, 250)]) == [:pair(0, 1), :unexplained]
}

test "a scan is never taken back to suit a later step" {
  scans: List<Str> = ["01,scan,400,Beans", "02,scan,420,Peas"]
  weights: List<Str> = ["00,weight,0", "03,weight,411", "05,weight,843", "30,weight,843"]
  day = day_of(scans + weights, alarms: ["06.5"])
  expect steps_in(day.traces[0]) == [(411, :item(1)), (432, :unexplained)]
  expect day.traces[0].off_by(0) == -9 and answers(day) == [(:unexplained, :stays)]
  expect wording.story(day.traces[0], day.calls[0].verdict)
    .contains("The closest scan left over is Beans (400 g), which is 32 g off.")
}

test "a scan may be two seconds late, or five minutes old" {
  expect timed([scan(2500, 400)], [step(0, 400)]) == [:item(0)]
  expect timed([scan(2501, 400)], [step(0, 400)]) == [:unexplained]
  expect timed([scan(0, 400)], [step(300_000, 400)]) == [:item(0)]
  expect timed([scan(0, 400)], [step(300_001, 400)]) == [:unexplained]
  expect timed([], [step(0, -400), step(300_501, 400)]) == [:unexplained, :unexplained]
}

test "both scans of a pair have to be in time" {
  both: List<Step> = [step(300_001, 650)]
  expect timed([scan(1, 400), scan(302_501, 250)], both) == [:pair(0, 1)]
  expect timed([scan(0, 400), scan(302_501, 250)], both) == [:unexplained]
  expect timed([scan(1, 400), scan(302_502, 250)], both) == [:unexplained]
}

test "a step is left unexplained only if nothing that's left fits" (
  scanned: List<u8>,
  moved: List<i8>,
) {
  set_time_limit(120s)
  weights = scanned.map(grams => Int(grams) + 1)
  changes = moved.map(grams => Int(grams) * 3)
  found = reasons_for(weights, changes)
  for at, grams in changes {
    if not found[at].is_unexplained() { continue }
    expect grams.abs() > 15
    if grams < 0 { continue }

    var open: List<Int> = [55], unused = List<Int>()
    for index, weight in weights {
      if found[..at].any(reason => reason.uses(index)) { continue }
      open += [weight] + unused.map(other => other + weight)
      unused.push(weight)
    }

    for lift in 0..at {
      if found[lift] is :unexplained { open.push(-changes[lift]) }
    }

    expect open.all(weight => (grams - weight).abs() > 15)
  }
}
