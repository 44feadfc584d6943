// Finds the falls that took goods to the trolley. A fall that comes back, or may have, is no move,
// so this can only be done once all of a session's rises are matched.
import ./evidence { Evidence }
import ./reasons { Load, Parcel, Reason, explains_nothing }
import ./units { Grams }

part proofs/moves

pub fn mark(evidence: Evidence, matched: [Reason]) -> List<Reason> {
  proved require matched.size == evidence.steps.size
  proved require go_the_right_way(evidence, matched)
  proved require every reason in matched { reason is not :moved(_) }
  claim result.size == matched.size and marks_only_moves(evidence, matched, result)
  claim every at in 0..result.size { has_the_best_move(evidence, result, at) }

  var reasons: List<Reason> = matched, parcels_there = List<Parcel>()
  for at, step in evidence.steps {
    // Only unexplained falls have changed, and none that's still to come.
    invariant reasons.size == matched.size and marks_only_moves(evidence, matched, reasons)
    invariant every later in at..reasons.size { reasons[later] == matched[later] }

    // The moves so far are the best, and the list has the parcels that they've left.
    invariant every done in 0..at { has_the_best_move(evidence, reasons, done) }
    invariant lists_what_is_there(evidence, reasons, at, parcels_there)

    spec before = reasons
    is_open = reasons[at] is :unexplained and step.grams < 0
    if is_open and possible_return(evidence, reasons, at) is none {
      found = closest(parcels_there, -step.grams, evidence.settings.tolerance)
      spec searched = parcels_there
      if found is some((first, end)) {
        reasons[at] = :moved(parcels_there[first..end])
        parcels_there.remove_range(first, end)
      }

      proof search_is_whole(evidence, reasons, at, searched, found)
    }

    prove every done in 0..at { has_the_best_move(evidence, reasons, done) } by {
      later_steps_change_no_move(evidence, before, reasons, done)
    }

    reason = reasons[at]
    is_gone_for_good = step.grams < 0 and reason is not (:lifted(_) | :no_change)
    if is_gone_for_good and evidence.empties_scale(step) { parcels_there.clear() }
    if reason is :item(_) | :pair(_, _) | :bag | :load(_) {
      lifted = if reason.brings_back() is some(lift) { -evidence.steps[lift].grams } else { 0 }
      parcels_there.push(Parcel { step: at, grams: step.grams - lifted })
    }
  }

  reasons
}

// The next rise after a fall, if that's unexplained. The scale can't tell what went on, so it may
// be the fall's goods. A knock or drift isn't a rise.
pub fn possible_return(evidence: Evidence, reasons: [Reason], fall: Int) -> Int? {
  require 0 <= fall < reasons.size == evidence.steps.size
  claim (result is not none) == may_be_back(evidence, reasons, fall)

  for later in fall + 1..reasons.size {
    if evidence.steps[later].grams > 0 and reasons[later] is not :no_change {
      return if reasons[later] is :unexplained { later } else { none }
    }
  }

  none
}

// Where the neighboring parcels that best fit a weight begin and end. The first found wins a tie.
fn closest(parcels: [Parcel], grams: Grams, tolerance: Grams) -> (Int, Int)? {
  proved require every parcel in parcels { parcel.grams > 0 }
  claim is_the_closest(parcels, grams, tolerance, result)

  var best: (Int, Int)? = none, to_beat = tolerance + 1
  for first in 0..parcels.size {
    invariant to_beat == off_by(parcels, grams, tolerance, best)

    // Nothing that begins earlier is closer than the best so far.
    invariant every from in 0..first { none_is_closer(parcels, from, parcels.size, grams, to_beat) }

    var total = 0
    for last in first..parcels.size {
      invariant to_beat == off_by(parcels, grams, tolerance, best)
      invariant if best is some((from, to)) {
        0 <= from < to <= parcels.size and to_beat <= tolerance
      }

      invariant every from in 0..first {
        none_is_closer(parcels, from, parcels.size, grams, to_beat)
      }

      invariant total == parcels[first..last].sum(parcel => parcel.grams)
      invariant none_is_closer(parcels, first, last, grams, to_beat)

      total += parcels[last].grams
      if (total - grams).abs() < to_beat {
        best = (first, last + 1)
        to_beat = (total - grams).abs()
      }

      // Every parcel weighs something, so more of them could only be further off.
      prove every to in last + 1..=parcels.size {
        parcels[first..to].sum(parcel => parcel.grams) >= total
      }

      if total >= grams { break }
    }
  }

  best
}

// The rest of this file states the rules for the prover. They call none of the search's code.

// A move is of parcels that its fall could have taken, and none would be closer. A fall that could
// have taken any is left unexplained just if it may be back.
pub spec fn has_the_best_move(evidence: Evidence, reasons: [Reason], at: Int) -> Bool {
  opaque
  fall = -evidence.steps[at].grams
  match reasons[at] {
    :moved(parcels) => not may_be_back(evidence, reasons, at)
      and could_take(evidence, reasons, at, parcels)
      and every others: List<Parcel> {
        if could_take(evidence, reasons, at, others) {
          grams_off(parcels, fall) <= grams_off(others, fall)
        }
      }
    :unexplained => may_be_back(evidence, reasons, at)
      or every others: List<Parcel> { not could_take(evidence, reasons, at, others) }
    else => true
  }
}

// Whether an unexplained rise follows a step, with no rise between them but knocks and drift.
spec fn may_be_back(evidence: Evidence, reasons: [Reason], at: Int) -> Bool {
  any rise in at + 1..reasons.size {
    reasons[rise] is :unexplained
      and evidence.steps[rise].grams > 0
      and every between in at + 1..rise {
        evidence.steps[between].grams <= 0 or reasons[between] is :no_change
      }
  }
}

// Whether a fall is within tolerance of parcels that are still there, with no other between them.
spec fn could_take(evidence: Evidence, reasons: [Reason], at: Int, parcels: [Parcel]) -> Bool {
  opaque
  fall = -evidence.steps[at].grams
  fall > 0
    and parcels.size > 0
    and grams_off(parcels, fall) <= evidence.settings.tolerance
    and are_in_order(parcels)
    and every parcel in parcels { is_there(evidence, reasons, at, parcel) }
    and every other: Parcel {
      if is_there(evidence, reasons, at, other)
          and parcels[0].step < other.step < parcels[parcels.size - 1].step {
        parcels.has(other)
      }
    }
}

// Whether a rise left this parcel, and no step since has moved it or left the scale without any.
spec fn is_there(evidence: Evidence, reasons: [Reason], at: Int, parcel: Parcel) -> Bool {
  0 <= parcel.step < at
    and was_left(evidence, reasons[parcel.step], parcel)
    and every later in parcel.step + 1..at {
      not takes_away(evidence, reasons[later], later, parcel)
    }
}

spec fn was_left(evidence: Evidence, reason: Reason, parcel: Parcel) -> Bool {
  rise = evidence.steps[parcel.step].grams
  match reason {
    :load(Load { extra: :fall(fall), .. }) =>
      evidence.steps.get(fall) is some(lift) and parcel.grams == rise + lift.grams
    :item(_) | :pair(_, _) | :bag | :load(_) => parcel.grams == rise
    else => false
  }
}

spec fn takes_away(evidence: Evidence, reason: Reason, at: Int, parcel: Parcel) -> Bool {
  (step, tolerance) = (evidence.steps[at], evidence.settings.tolerance)
  (reason is :moved(parcels) and parcels.has(parcel))
    or (step.grams < 0
      and reason is not (:lifted(_) | :no_change)
      and -tolerance <= step.settled <= tolerance)
}

spec fn are_in_order(parcels: [Parcel]) -> Bool {
  every later in 0..parcels.size {
    every earlier in 0..later { parcels[earlier].step < parcels[later].step }
  }
}

pub spec fn grams_off(parcels: [Parcel], grams: Grams) -> Grams {
  (parcels.sum(parcel => parcel.grams) - grams).abs()
}

// Only goods that were accounted for going on are excused as moved, and each at most once.
pub spec fn moves_only_known_goods(reasons: [Reason]) -> Bool {
  every at, reason in reasons {
    if reason is :moved(parcels) {
      are_in_order(parcels) and every parcel in parcels {
        0 <= parcel.step < at
          and reasons[parcel.step] is :item(_) | :pair(_, _) | :bag | :load(_)
          and every earlier in reasons[..at] {
            if earlier is :moved(gone) {
              every other in gone { other.step != parcel.step }
            }
          }
      }
    }
  }
}

// What went off may be what came back unexplained. So after a move, something that's accounted for
// goes on before any unexplained weight does.
pub spec fn moves_nothing_that_may_be_back(evidence: Evidence, reasons: [Reason]) -> Bool {
  every added in 0..reasons.size {
    every fall in 0..added {
      if reasons[fall] is :moved(_)
          and explains_nothing(reasons[added])
          and evidence.steps[added].grams > 0 {
        any between in fall + 1..added {
          reasons[between] is :item(_) | :pair(_, _) | :bag | :load(_) | :put_back(_)
        }
      }
    }
  }
}

// All that moves need to know of the matching: what goes on is a rise, and what comes off is a
// fall. A load is more than the lift that it brings back.
spec fn go_the_right_way(evidence: Evidence, reasons: [Reason]) -> Bool {
  every at, reason in reasons {
    grams = evidence.steps[at].grams
    match reason {
      :load(Load { extra: :fall(fall), .. }) =>
        evidence.steps.get(fall) is some(lift) and grams > max(-lift.grams, 0)
      :item(_) | :pair(_, _) | :bag | :load(_) | :put_back(_) => grams > 0
      :lifted(_) | :moved(_) | :taken_off(_) | :suspect_fall => grams < 0
      :no_change | :unexplained => true
    }
  }
}

// Whether the only reasons that have changed are those of unexplained falls, to moves that fit.
pub spec fn marks_only_moves(evidence: Evidence, matched: [Reason], reasons: [Reason]) -> Bool {
  reasons.size <= matched.size and every at, reason in reasons {
    fall = -evidence.steps[at].grams
    if reason is :moved(parcels) {
      matched[at] is :unexplained
        and fall > 0
        and grams_off(parcels, fall) <= evidence.settings.tolerance
    } else {
      reason == matched[at]
    }
  }
}
