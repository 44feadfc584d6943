// Finds the simple reason for a step: a knock, an item, two items, an empty bag or a put-back.
import ./evidence { Evidence, is_in_time, is_timely }
import ./lifts
import ./reasons { Reason, is_spare }
import ./settling { Step }
import ./units { Grams, Millis }

// `usable` has the unused scans that are in time, and `away` the falls that could come back.
pub fn likeliest(evidence: Evidence, step: Step, usable: [Int], away: [Int]) -> Reason? {
  proved require every fall in away {
    0 <= fall < evidence.steps.size and evidence.steps[fall].grams < 0
  }

  claim is_the_best(evidence, step, usable, away, result)

  best_of(evidence, step, candidates(evidence, step, usable, away))
}

// The simple reasons that are still open to a step. Pairs are many, so only those that fit are
// kept.
fn candidates(evidence: Evidence, step: Step, usable: [Int], away: [Int]) -> List<Reason> {
  proved require every fall in away { 0 <= fall < evidence.steps.size }
  claim every reason in result { is_open(evidence, step, reason, usable, away) }
  claim result.has(:no_change) and result.has(:bag)
  claim every scan in usable { result.has(:item(scan)) }
  claim every one in usable {
    every other in usable {
      if weighs_like(evidence, step, :pair(one, other)) { result.has(:pair(one, other)) }
    }
  }

  claim every lift in away {
    if every scan in usable { not lifts.is_new(evidence, evidence.steps[lift], step, scan) } {
      result.has(:put_back(lift))
    }
  }

  var found: List<Reason> = [:no_change, :bag]
  for fall in away {
    if not lifts.is_new_item(evidence, step, evidence.steps[fall], usable) {
      found.push(:put_back(fall))
    }
  }

  for one in usable {
    found.push(:item(one))
    left_over = step.grams - evidence.scans[one].grams
    for other in usable {
      if one < other
          and (left_over - evidence.scans[other].grams).abs() <= evidence.settings.tolerance {
        found.push(:pair(one, other))
      }
    }
  }

  found
}

// Of the reasons that fit, prefers one that needs no late scan, then the simpler, then the closer.
fn best_of(evidence: Evidence, step: Step, open: [Reason]) -> Reason? {
  proved require every reason in open { reason is :no_change or adds_weight(evidence, reason) }
  claim if result is some(best) { open.has(best) and weighs_like(evidence, step, best) }
  claim every reason in open {
    if weighs_like(evidence, step, reason) {
      result is some(best) and not is_likelier(evidence, step, reason, best)
    }
  }

  fitting = open.filter(reason => fits(evidence, step, reason))
  fitting.min_by(
    each => (is_late(evidence, step, each), complexity(each), evidence.miss(step, each))
  )
}

fn fits(evidence: Evidence, step: Step, reason: Reason) -> Bool {
  (step.grams > 0 or reason is :no_change)
    and evidence.miss(step, reason) <= evidence.settings.tolerance
}

fn is_late(evidence: Evidence, step: Step, reason: Reason) -> Bool {
  reason is :item(last) | :pair(_, last) and evidence.scans[last].at > step.to
}

table complexity(reason: Reason) -> Int {
  :item(_) or :put_back(_) or :no_change => 0
  :pair(_, _)                            => 1
  else                                   => 2
}

// The rest of this file states the rules for the prover. They call none of the search's code.

// If anything could explain a step then it's explained, and nothing likelier is passed over.
pub spec fn has_the_likeliest(evidence: Evidence, reasons: [Reason], at: Int) -> Bool {
  step = evidence.steps[at]
  every other: Reason {
    if is_unspent(evidence, reasons, at, other)
        and is_timely(evidence, step, other)
        and weighs_like(evidence, step, other) {
      weighs_like(evidence, step, reasons[at])
        and not is_likelier(evidence, step, other, reasons[at])
    }
  }
}

// Nobody is suspected for bagging what they've scanned. If an added weight is unexplained, then
// every item of that weight from the five minutes before it has gone to explain another step.
pub spec fn spares_honest_shoppers(evidence: Evidence, reasons: [Reason]) -> Bool {
  every at, reason in reasons {
    step = evidence.steps[at]
    every index, scan in evidence.scans {
      is_recent = step.from - 300_000 <= scan.at <= step.to
      is_alike = step.grams > 0 and (step.grams - scan.grams).abs() <= evidence.settings.tolerance
      if reason is :unexplained and is_recent and is_alike { reasons.any(each => each.uses(index)) }
    }
  }
}

// Whether the steps before `at` have left the scans or the fall that a reason names, and no new
// item has taken that fall's place.
spec fn is_unspent(evidence: Evidence, reasons: [Reason], at: Int, reason: Reason) -> Bool {
  match reason {
    :item(scan) => is_spare(reasons, at, scan)
    :pair(one, other) => is_spare(reasons, at, one) and is_spare(reasons, at, other)
    :put_back(fall) =>
      lifts.is_away(reasons, at, fall) and not lifts.fits_new_item(evidence, reasons, fall, at)
    else => true
  }
}

// Whether a step is within tolerance of no change, or of a weight that a reason would add.
pub spec fn weighs_like(evidence: Evidence, step: Step, reason: Reason) -> Bool {
  grams_off(evidence, step, reason) <= evidence.settings.tolerance
    and (reason is :no_change or (step.grams > 0 and adds_weight(evidence, reason)))
}

spec fn adds_weight(evidence: Evidence, reason: Reason) -> Bool {
  match reason {
    :item(_) | :bag => true
    :pair(one, other) => one < other
    :put_back(_) => weight_of(evidence, reason) > 0
    else => false
  }
}

spec fn is_likelier(evidence: Evidence, step: Step, one: Reason, other: Reason) -> Bool {
  (mine, theirs) = (rank(evidence, step, one), rank(evidence, step, other))
  mine < theirs
    or (mine == theirs and grams_off(evidence, step, one) < grams_off(evidence, step, other))
}

// The kinds of reason, from the likeliest.
spec fn rank(evidence: Evidence, step: Step, reason: Reason) -> Int {
  match reason {
    :no_change | :put_back(_) => 1
    :item(scan) if is_in_by(evidence, scan, step.to) => 1
    :pair(_, later) if is_in_by(evidence, later, step.to) => 2
    :bag => 3
    :item(_) => 4
    else => 5
  }
}

spec fn is_in_by(evidence: Evidence, scan: Int, time: Millis) -> Bool {
  0 <= scan < evidence.scans.size and evidence.scans[scan].at <= time
}

spec fn grams_off(evidence: Evidence, step: Step, reason: Reason) -> Grams {
  (step.grams - weight_of(evidence, reason)).abs()
}

spec fn weight_of(evidence: Evidence, reason: Reason) -> Grams {
  scans = evidence.scans
  match reason {
    :item(scan) => scans.get(scan)?.grams else 0
    :pair(one, other) => (scans.get(one)?.grams else 0) + (scans.get(other)?.grams else 0)
    :bag => Int(evidence.settings.bag)
    :put_back(fall) => -(evidence.steps.get(fall)?.grams else 0)
    else => 0
  }
}

// The search sees just a list of the scans that it may use, and one of the falls that could come
// back.
pub spec fn is_the_best(
  evidence: Evidence,
  step: Step,
  usable: [Int],
  away: [Int],
  found: Reason?,
) -> Bool {
  (if found is some(reason) {
    is_open(evidence, step, reason, usable, away) and weighs_like(evidence, step, reason)
  })
    and every other: Reason {
      if is_open(evidence, step, other, usable, away) and weighs_like(evidence, step, other) {
        found is some(reason) and not is_likelier(evidence, step, other, reason)
      }
    }
}

spec fn is_open(
  evidence: Evidence,
  step: Step,
  reason: Reason,
  usable: [Int],
  away: [Int],
) -> Bool {
  match reason {
    :item(scan) => usable.has(scan)
    :pair(one, other) => one < other and usable.has(one) and usable.has(other)
    :put_back(lift) => away.has(lift)
      and every scan in usable { not lifts.is_new(evidence, evidence.steps[lift], step, scan) }
    :no_change | :bag => true
    else => false
  }
}

// What's open to the search is just what the earlier steps have left, so it misses nothing.
pub proof fn search_is_whole(
  evidence: Evidence,
  earlier: [Reason],
  usable: [Int],
  away: [Int],
  found: Reason?,
) {
  spec at = earlier.size
  spec step = evidence.steps[at]

  require at < evidence.steps.size
  require every scan: Int {
    usable.has(scan) == (is_in_time(evidence, step, scan) and is_spare(earlier, at, scan))
  }

  require every fall: Int {
    away.has(fall) == lifts.could_come_back(evidence, earlier, at, fall)
  }

  require is_the_best(evidence, step, usable, away, found)

  claim every reason: Reason {
    if found is none or found == reason { has_the_likeliest(evidence, earlier + [reason], at) }
  }
}

// An unused item that fits would have been the likeliest reason.
pub proof fn honest_shoppers_are_spared(evidence: Evidence, reasons: [Reason]) {
  require reasons.size == evidence.steps.size
  require every at in 0..reasons.size { has_the_likeliest(evidence, reasons, at) }
  claim spares_honest_shoppers(evidence, reasons)

  prove every at, reason in reasons {
    every scan in 0..evidence.scans.size {
      if reason is :unexplained
          and is_timely(evidence, evidence.steps[at], :item(scan))
          and weighs_like(evidence, evidence.steps[at], :item(scan)) {
        not is_unspent(evidence, reasons, at, :item(scan))
      }
    }
  }
}
