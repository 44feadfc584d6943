import ./samples { reasons, scan, step, timed }

test "an item is matched up to the tolerance, and not a gram beyond" {
  expect reasons([400], [each(385, 400, 415)]) == [:item(0)]
  expect reasons([400], [each(384, 416, -400)]) == [:unexplained]
}

test "one scan doesn't explain two weights" {
  expect reasons([400], [400, 400]) == [:item(0), :unexplained]
  expect reasons([400, 400], [400, 400]) == [:item(0), :item(1)]
  expect reasons([400], [800]) == [:unexplained]
  expect reasons([400, 250], [650, each(400, 250)]) == [:pair(0, 1), :unexplained]
}

test "two items may be set down together, wherever they were scanned" {
  expect reasons([400, 900, 250], [655, 900]) == [:pair(0, 2), :item(1)]
}

test "the simpler reason wins, and then the closer" {
  expect reasons([400, 250, 660], [650]) == [:item(2)]
  expect reasons([400, 410], [408, 399]) == [:item(1), :item(0)]
  expect reasons([65], [55, 55]) == [:item(0), :bag]
  expect reasons([12], [1, 11]) == [:no_change, :item(0)]
}

test "of two reasons that are as likely, a put-back wins over a scan, and then the earlier" {
  expect reasons([400], [-400, 400]) == [:lifted(1), :put_back(0)]
  expect reasons([], [-395, -405, 400]) == [:lifted(2), :unexplained, :put_back(0)]
  expect reasons([405, 395], [400]) == [:item(0)]
  expect reasons([100, 200, 300, 400], [500]) == [:pair(0, 3)]
}

test "a scan stops a put-back from the fall's beginning to the rise's settling, both included" {
  steps: List<Step> = [step(10_000, -400), step(20_000, 400)]
  expect timed([scan(each(10_000, 20_500), each(385, 415))], steps) == [:unexplained, :item(0)]
  expect timed([scan(each(9999, 20_501), 400)], steps) == [:lifted(1), :put_back(0)]
}

test "it has to be one item that fits, is unused and is in time" {
  (fall, rise) = (step(0, -400), step(20_000, 400))
  lift: List<Reason> = [:lifted(1), :put_back(0)]
  expect timed([scan(1000, each(384, 416))], [fall, rise]) == lift
  expect timed([scan(1000, 150), scan(1000, 250)], [fall, rise]) == lift
  expect timed([scan(0, 400)], [fall, step(300_001, 400)]) == lift
  expect timed([scan(1000, 400)], [fall, step(2000, 400), rise])
    == [:lifted(2), :item(0), :put_back(0)]
}

test "a fall that follows the scan can still be put back" {
  expect timed([scan(1000, 400)], [step(0, -400), step(2000, -400), step(4000, 400)])
    == [:unexplained, :lifted(2), :put_back(1)]
}

test "a weightless item, such as a voucher, explains nothing" {
  expect reasons([0, 400], [3, 400]) == [:no_change, :item(1)]
}

test "a fall is a lift only if it's put back, and only once" {
  expect reasons([], [-400]) == [:unexplained]
  expect reasons([], [-400, 420]) == [:unexplained, :unexplained]
  expect reasons([], [-400, 405, 400]) == [:lifted(1), :put_back(0), :unexplained]
  expect reasons([250], [-400, 250, 400]) == [:lifted(2), :item(0), :put_back(0)]
}

test "a fall takes off an unexplained weight up to the tolerance, and is suspect a gram beyond" {
  expect reasons([], [400, each(-385, -400, -415)]) == [:unexplained, :taken_off(0)]
  expect reasons([], [400, -415, 415]) == [:unexplained, :taken_off(0), :unexplained]
  expect reasons([], [400, -416, 416]) == [:unexplained, :suspect_fall, :unexplained]
  expect reasons([], [400, -384, 384]) == [:unexplained, :suspect_fall, :unexplained]
}

test "the latest weight that fits is taken off, and not the closest, and each only once" {
  expect reasons([], [400, 410, 900, -400, -400, -400])[3..]
    == [:taken_off(1), :taken_off(0), :suspect_fall]
}

test "a weight is taken off however long it lay there" {
  expect timed([], [step(0, 400), step(3_600_000, -400)]) == [:unexplained, :taken_off(0)]
}

test "a scale that settles within tolerance of 0 g has nothing left to take off" {
  changes = [400, 700, -1100, -400, 400]
  expect reasons([], changes, first_weight: each(-15, 0, 15))[2..]
    == [:suspect_fall, :lifted(4), :put_back(3)]
  expect reasons([], changes, first_weight: each(-16, 16))[2..]
    == [:suspect_fall, :taken_off(0), :unexplained]
}

test "any later step can empty the scale, but a rise doesn't empty it of itself" {
  expect reasons([], [400, -400, 400], first_weight: -400)
    == [:unexplained, :taken_off(0), :unexplained]
  expect reasons([250], [400, 250, -400, 400], first_weight: -650)
    == [:unexplained, :item(0), :lifted(3), :put_back(2)]
}

test "what goes on after a suspect fall is matched afresh" {
  expect reasons([400], [900, -400, 400]) == [:unexplained, :suspect_fall, :item(0)]
}

test "what was lifted before an unexplained weight came can still be put back" {
  expect reasons([], [-400, 900, 400]) == [:lifted(2), :unexplained, :put_back(0)]
}

test "a knock takes nothing off" {
  expect reasons([], [20, -15, -16]) == [:unexplained, :no_change, :taken_off(0)]
}

test "a weight that was explained is lifted, and not taken off" {
  expect reasons([400], [400, -400, 400]) == [:item(0), :lifted(2), :put_back(1)]
  expect reasons([], [55, -55, 55]) == [:bag, :lifted(2), :put_back(1)]
}

test "a scan may be two seconds late, or five minutes old" {
  expect timed([scan(2500, 400)], [step(0, 400)]) == [:item(0)]
  expect timed([scan(2501, 400)], [step(0, 400)]) == [:unexplained]
  expect timed([scan(0, 400)], [step(300_000, 400)]) == [:item(0)]
  expect timed([scan(0, 400)], [step(300_001, 400)]) == [:unexplained]
  expect timed([], [step(0, -400), step(300_501, 400)]) == [:unexplained, :unexplained]
}

test "a lift is good for the whole five minutes" {
  expect timed([], [step(0, -400), step(300_500, 400)]) == [:lifted(1), :put_back(0)]
}

test "both scans of a pair have to be in time" {
  both: List<Step> = [step(300_001, 650)]
  expect timed([scan(1, 400), scan(302_501, 250)], both) == [:pair(0, 1)]
  expect timed([scan(0, 400), scan(302_501, 250)], both) == [:unexplained]
  expect timed([scan(1, 400), scan(302_502, 250)], both) == [:unexplained]
}

test "a bag doesn't take the scan of the item that follows it" {
  expect timed([scan(1500, 60)], [step(0, 58), step(3000, 60)]) == [:bag, :item(0)]
}

test "a step is left unexplained only if nothing that's left fits" (
  scanned: List<u8>,
  moved: List<i8>,
) {
  set_time_limit(120s)
  weights = scanned.map(grams => Int(grams) + 1)
  changes = moved.map(grams => Int(grams) * 3)
  found = reasons(weights, changes)
  for at, grams in changes {
    if not found[at].is_unexplained() { continue }
    expect grams.abs() > 15
    if grams < 0 { continue }

    var open: List<Int> = [55], unused = List<Int>()
    for index, weight in weights {
      if found[..at].any(reason => reason.uses(index)) { continue }
      open += [weight] + unused.map(other => other + weight)
      unused.push(weight)
    }

    for lift in 0..at {
      if found[lift] is :unexplained { open.push(-changes[lift]) }
    }

    expect open.all(weight => (grams - weight).abs() > 15)
  }
}
