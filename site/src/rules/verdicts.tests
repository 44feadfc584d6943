import ./samples { answers, day_of }
import ./sessions { Scan }
import ./settings { Settings }

// The scale starts empty, and has to hold still for half a second. `others` are the session's other
// alarms.
fn judged(weights: [(Int, Int)], scanned: [(Int, Int)], alarm: Int, others: [Int] = []) -> Verdict {
  scans = scanned.map(((at, grams)) => Scan { at, grams, name: "Item" })
  session = samples.session([(0, 0)] + weights, scans, 60_000, alarms: others + [alarm])
  judge(Trace(session, Settings {}), alarm)
}

fn verdict(
  weights: [(Int, Int)],
  scanned: [(Int, Int)],
  alarm: Int,
  others: [Int] = [],
) -> (Cause, Waiting) {
  found = judged(weights, scanned, alarm, others)
  (found.cause, found.waiting)
}

test "the wait for a bouncing item lasts until the scale has held still" {
  bounce = [(2000, 700), (2400, 300), (2800, 400)]
  expect verdict(bounce, [(1000, 400)], 2500) == (:settling, :helps(800))
  expect verdict(bounce, [(1000, 400)], 3299) == (:settling, :helps(1))
  expect verdict(bounce, [(1000, 400)], 3300) == (:matched, :already_agreed)
}

test "the wait for a late scan lasts until it arrives" {
  expect verdict([(2000, 400)], [(3900, 400)], 3000) == (:late_scan, :helps(900))
  expect verdict([(2000, 650)], [(1000, 250), (3900, 400)], 3000) == (:pair, :helps(900))
}

test "what's lifted while a scan is awaited has to be back too" {
  late: List<(Int, Int)> = [(3900, 400)]
  expect verdict([(2000, 400), (each(3200, 3899), 150), (20_000, 400)], late, 3000)
    == (:late_scan, :helps(17_500))
  expect verdict([(2000, 400), (3900, 150), (20_000, 400)], late, 3000) == (:late_scan, :helps(900))
}

test "a wait doesn't end while the next item is bouncing, or its scan is still to come" {
  weights = [(2000, 400), (3600, 900), (3950, 500), (4300, 650)]
  expect verdict(weights, [(500, 250), (3900, 400)], 3000) == (:late_scan, :helps(1800))
  expect verdict(weights, [(3900, 400), (6000, 250)], 3000) == (:late_scan, :helps(3000))
}

test "waiting is no use if the scale moves meanwhile, and never settles again" {
  late: List<(Int, Int)> = [(59_900, 400)]
  expect verdict([(58_000, 400), (59_899, 1900)], late, 59_000) == (:late_scan, :never_still)
  expect verdict([(58_000, 400), (59_900, 1900)], late, 59_000) == (:late_scan, :helps(900))
}

test "drift doesn't make a wait longer, but a knock does" {
  late: List<(Int, Int)> = [(3900, 400)]
  expect verdict([(2000, 400), (3700, 415), (3800, 406)], late, 3000) == (:late_scan, :helps(900))
  expect verdict([(2000, 400), (3700, 416), (3800, 406)], late, 3000) == (:late_scan, :helps(1300))
}

test "waiting doesn't help with a bag, or with a pair that has settled" {
  expect verdict([(2000, 55)], [], 2100) == (:bag, :stays)
  expect verdict([(2000, 650)], [(500, 250), (1000, 400)], 3000) == (:pair, :already_agreed)
}

expect verdict([(2000, 900), (2300, 1)], [], 2200) == (:knock, :helps(600))

test "the wait for a lift lasts until everything is back" {
  expect verdict([(2000, -400), (20_000, 0)], [], 15_000) == (:lift, :helps(5500))
  two_lifts = [(2000, -400), (4000, -650), (6000, -250), (8000, 0)]
  expect verdict(two_lifts, [], 3000) == (:lift, :helps(5500))
}

test "a matched item gives way to the latest lift that isn't yet back" {
  lifts: List<(Int, Int)> = [(2000, -400), (4000, -1100), (6000, -2000), (8000, -1100)]
  weights = lifts + [(10_000, -850), (14_000, -150), (16_000, -50), (20_000, 350)]
  scanned = [(9000, 250), (15_000, 100)]
  expect judged(weights, scanned, 10_500).step == 1
  expect judged(weights, scanned, 17_000).step == 0
}

test "an alarm while something is lifted off isn't blamed on an item that's already matched" {
  day = day_of([
    "00,weight,0",
    "01,scan,400,Beans",
    "02,weight,400",
    "05,weight,0",
    "06,scan,250,Butter",
    "07,weight,250",
    "08,alarm",
    "10,weight,650",
    "30,weight,650",
  ])
  expect answers(day) == [(:lift, :helps(2500))]
  expect day.calls[0].verdict.step == 1
}

test "an item that's still settling, or a pair, keeps the blame during a lift" {
  weights = [(2000, -400), (4000, -150), (10_000, 250)]
  expect verdict(weights, [(3000, 250)], 4499) == (:settling, :helps(6001))
  expect verdict(weights, [(3000, 100), (3000, 150)], 5000) == (:pair, :helps(5500))
}

test "a lift that's back, or hasn't begun, leaves the blame with the item" {
  weights = [(2000, -400), (4000, 0), (6000, 250), (8000, 0), (10_000, 250)]
  expect verdict(weights, [(5000, 250)], 7999) == (:matched, :already_agreed)
}

test "waiting is no use if something unexplained arrives meanwhile" {
  expect verdict([(2000, -400), (4000, -100), (6000, 300)], [], 3000) == (:lift, :spoiled(1))
}

test "of two steps that spoil a wait, the first is named" {
  bag_then_unscanned = [(2000, -400), (4000, -345), (6000, 555), (8000, 955)]
  expect verdict(bag_then_unscanned, [], 3000) == (:lift, :spoiled(1))
}

test "taking an unexplained weight off counts as unexplained, for blame and for waiting" {
  then_an_item = [(2000, 300), (20_000, 0), (29_900, 400)]
  expect verdict(then_an_item, [(25_000, 400)], 30_000) == (:unexplained, :stays)
  expect verdict(then_an_item, [(25_000, 400)], 30_001) == (:settling, :helps(399))

  // The fall either takes that weight off, or is suspect.
  before_a_scan = [(2000, 300), (20_000, 700), (21_000, each(400, 600))]
  expect verdict(before_a_scan, [(21_900, 400)], 20_200, others: [3000])
    == (:late_scan, :spoiled(2))
}

test "a scanned item doesn't cover for an unscanned one, or a bag, just before it" {
  unscanned = [(2000, 300), (11_900, 700)]
  expect verdict(unscanned, [(9000, 400)], 12_000, others: [3000]) == (:unexplained, :stays)
  expect verdict(unscanned, [(9000, 400)], 12_001, others: [3000]) == (:settling, :helps(399))
  expect verdict([(2000, 55), (4900, 455)], [(1000, 400)], 5000) == (:bag, :stays)
  expect verdict([(2000, 55), (4900, 455)], [(1000, 400)], 5001) == (:settling, :helps(399))
}

test "an unscanned weight that set off no alarm takes the blame for the next, however late" {
  day = day_of([
    "00,weight,0",
    "02,weight,900",
    "20,scan,400,Beans",
    "22,weight,1300",
    "22.2,alarm",
    "40,scan,250,Butter",
    "42,weight,1550",
    "42.2,alarm",
    "60,weight,1550",
  ])
  expect answers(day) == [(:unexplained, :stays), (:settling, :helps(300))]
  expect day.calls.map(call => call.verdict.step) == [0, 2]
}

test "an alarm is the first since a rise unless another came from its beginning until just before" {
  weights = [(2000, 1500), (2400, 900)]
  expect verdict(weights, [], 50_000, others: [each(1999, 50_000, 50_001)]).0 == :unexplained
  expect verdict(weights, [], 50_000, others: [each(2000, 49_999)]).0 == :unknown
}

test "a weight stops waiting for its alarm once it's taken off, or the scale is emptied" {
  expect judged([(2000, 900), (4000, 1300), (6000, 400)], [(3000, 400)], 50_000).step is none
  expect judged([(2000, 900), (4000, 1300), (6000, each(-15, 15))], [], 50_000).step is none
  expect judged([(2000, 900), (4000, 1300), (6000, each(-16, 16))], [], 50_000).step == 1
}

test "an unexplained weight is on the scale until the step that empties the scale has settled" {
  weights = [(2000, -700), (4000, -400), (30_000, 200), (30_400, 0)]
  expect verdict(weights, [(29_000, 400)], 30_399) == (:unexplained, :stays)
  expect verdict(weights, [(29_000, 400)], 30_400) == (:settling, :helps(500))
}

test "the latest unexplained step takes the blame, whether it's recent or has had no alarm" {
  expect judged([(2000, 900), (4000, 1300), (6000, 1550), (8000, 1300)], [], 50_000).step == 1
  expect judged([(2000, 900), (45_000, 700)], [], 50_000).step == 1
  expect judged([(2000, 900), (20_000, 700)], [], 50_000).step == 0
}

test "an alarm with no settled change before it isn't called needless" {
  expect verdict([(2000, 400)], [(1000, 400)], each(1999, 12_001)) == (:unknown, :no_telling)
}

test "an alarm during a movement that never settled isn't called needless" {
  weights = [(55_000, 400), (59_500, 900), (59_800, 1300)]
  expect verdict(weights, [(54_000, 400)], 59_900) == (:unknown, :no_telling)

  at_the_very_end = [(55_000, 400), (60_000, 900)]
  expect verdict(at_the_very_end, [(54_000, 400)], 60_000) == (:unknown, :no_telling)
}

test "a log that stops at an alarm explains it, though the still scale reports once more" {
  day = day_of([
    "00,weight,0",
    "01,scan,400,Beans",
    "02,weight,400",
    "03,weight,{each(396, 400, 404)}",
    "03,alarm",
  ])
  expect answers(day) == [(:matched, :already_agreed)]
}

test "a few grams of drift don't take the blame from the step before them" {
  expect verdict([(2000, 405), (2600, 400)], [(1000, 400)], 3000) == (:matched, :already_agreed)
  expect verdict([(2000, 9)], [], 3000) == (:knock, :already_agreed)
}

test "a load counts as two items do, unless it has a bag" {
  three = [(1000, 400), (1000, 900), (1000, 250)]
  expect verdict([(2000, 1550)], three, 2499) == (:packed, :helps(1))
  expect verdict([(2000, 1550)], three, 2500) == (:packed, :already_agreed)
  expect verdict([(2000, 1605)], three, 2499) == (:packed, :stays)

  // It doesn't take the blame from a later item, or spoil the wait for a lift.
  expect verdict([(2000, 1550), (4900, 1750)], three + [(4000, 200)], 5000).0 == :settling
  expect verdict([(2000, -700), (4000, 850), (6000, 1550)], three, 3000) == (:lift, :helps(3500))
}

test "a load with a bag takes the blame for three seconds, and spoils a wait" {
  scanned = [(1000, 400), (4000, 200)]
  expect verdict([(2000, 455), (4900, 655)], scanned, 5000) == (:packed, :stays)
  expect verdict([(2000, 455), (4900, 655)], scanned, 5001) == (:settling, :helps(399))
  expect verdict([(2000, -700), (4000, -245), (6000, 455)], scanned, 3000) == (:lift, :spoiled(1))
}

test "a move takes the blame for three seconds, and spoils a wait" {
  scanned = [(500, 400), (4000, 200)]
  expect verdict([(1000, 400), (2000, 0), (4900, 200)], scanned, 5000) == (:moved, :stays)
  expect verdict([(1000, 400), (2000, 0), (4900, 200)], scanned, 5001) == (:settling, :helps(399))
  expect verdict([(1000, 400), (2000, -300), (4000, -700), (6000, 0)], scanned, 3000)
    == (:lift, :spoiled(2))
}
