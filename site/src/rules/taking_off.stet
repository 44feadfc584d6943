// Says what a fall is while an unexplained weight is on the scale. It's never a lift or a move.
import ./evidence { Evidence, ascend }
import ./reasons { Reason }
import ./settling { Step }

// A fall takes off the latest unexplained weight on the scale that's within tolerance of it. If
// none is, the fall is suspect. With no such weight on the scale, this has no reason to give.
pub fn reason_for(evidence: Evidence, fall: Step, unexplained_rises: [Int]) -> Reason? {
  proved require ascend(unexplained_rises)
  proved require every added in unexplained_rises { 0 <= added < evidence.steps.size }
  claim match result {
    some(:taken_off(added)) => unexplained_rises.has(added)
      and (fall.grams + evidence.steps[added].grams).abs() <= evidence.settings.tolerance
    some(:suspect_fall) => unexplained_rises.size > 0
    none => unexplained_rises.size == 0
    else => false
  }

  claim every added in unexplained_rises {
    if (fall.grams + evidence.steps[added].grams).abs() <= evidence.settings.tolerance {
      result is some(:taken_off(latest)) and added <= latest
    }
  }

  for added in reverse unexplained_rises {
    if evidence.miss(fall, :taken_off(added)) <= evidence.settings.tolerance {
      return :taken_off(added)
    }
  }

  if unexplained_rises.is_empty() { none } else { :suspect_fall }
}

// The rest of this file states the rules for the prover. They call none of the code above.

// A fall that's within tolerance of no change is a knock. Any other takes off the latest
// unexplained weight on the scale that's like it, and is suspect if those there are all unlike it.
pub spec fn takes_off_the_latest(evidence: Evidence, reasons: [Reason]) -> Bool {
  every fall in 0..reasons.size { takes_off_rightly(evidence, reasons, fall) }
}

pub spec fn takes_off_rightly(evidence: Evidence, reasons: [Reason], fall: Int) -> Bool {
  if -evidence.settings.tolerance <= evidence.steps[fall].grams < 0 {
    reasons[fall] is :no_change
  } else if evidence.steps[fall].grams < 0 {
    every added in 0..fall {
      if is_still_on(evidence, reasons, added, fall) {
        if undoes(evidence, fall, added) {
          reasons[fall] is :taken_off(latest) and added <= latest
        } else {
          reasons[fall] is :taken_off(_) | :suspect_fall
        }
      }
    }
  }
}

// Nothing that's picked up while an unexplained weight is on the scale is excused as a lift or a
// move. So between such a weight and either of those, it was taken off or the scale was emptied.
pub spec fn excuses_no_fall_beside_unexplained(evidence: Evidence, reasons: [Reason]) -> Bool {
  (steps, tolerance) = (evidence.steps, evidence.settings.tolerance)
  every lift in 0..reasons.size {
    every added in 0..lift {
      if reasons[lift] is :lifted(_) | :moved(_)
          and reasons[added] is :unexplained
          and steps[added].grams > 0 {
        any between in added + 1..lift {
          reasons[between] == :taken_off(added) or -tolerance <= steps[between].settled <= tolerance
        }
      }
    }
  }
}

// Whether one step is a fall that's within tolerance of the weight that another added.
spec fn undoes(evidence: Evidence, fall: Int, added: Int) -> Bool {
  (off, on) = (-evidence.steps[fall].grams, evidence.steps[added].grams)
  off > 0 and on > 0 and (off - on).abs() <= evidence.settings.tolerance
}

// Whether a step is an unexplained rise, and none of those between it and `at` has taken it off or
// emptied the scale.
pub spec fn is_still_on(evidence: Evidence, reasons: [Reason], added: Int, at: Int) -> Bool {
  reasons[added] is :unexplained
    and evidence.steps[added].grams > 0
    and every later in added + 1..at {
      reasons[later] != :taken_off(added)
        and evidence.steps[later].settled.abs() > evidence.settings.tolerance
    }
}
