// Finds the goods that were packed together, for a rise that nothing simpler explains.
import ./evidence { Evidence, ascend, is_on_time }
import ./lifts
import ./reasons { Extra, Load, Reason, is_spare }
import ./settling { Step }
import ./units { Grams }

const longest_run = 8

// Of the loads that fit, prefers the one with the most items, then the closer, then the simpler.
pub fn likeliest(evidence: Evidence, rise: Step, waiting: [Int], falls: [Int]) -> Load? {
  proved require rise.grams > 0
  claim is_the_best(evidence, rise, waiting, falls, result)

  var fitting = List<Load>()
  for first in 0..waiting.size {
    invariant every load in fitting {
      is_made_of(load, waiting, falls) and fits(evidence, rise, load)
    }

    invariant every load: Load {
      every start in 0..first {
        if is_made_from(load, waiting, start, falls) and fits(evidence, rise, load) {
          fitting.has(load)
        }
      }
    }

    fitting += fitting_from(evidence, rise, waiting, first, falls)
  }

  fitting.min_by(load => {
    (-load.scans.size, (rise.grams - evidence.load_weight(load)).abs(), complexity(load.extra))
  })
}

// The loads that fit a rise, and begin with one of the waiting items.
fn fitting_from(
  evidence: Evidence,
  rise: Step,
  waiting: [Int],
  first: Int,
  falls: [Int],
) -> List<Load> {
  proved require rise.grams > 0 and 0 <= first < waiting.size
  claim every load: Load {
    result.has(load) == (is_made_from(load, waiting, first, falls) and fits(evidence, rise, load))
  }

  var fitting = List<Load>()
  for count in 1..min(longest_run, waiting.size - first) + 1 {
    invariant every load: Load {
      fitting.has(load)
        == (load.scans.size < count
          and is_made_from(load, waiting, first, falls)
          and fits(evidence, rise, load))
    }

    fitting += fitting_with(evidence, rise, waiting[first..first + count], falls)
  }

  fitting
}

fn fitting_with(evidence: Evidence, rise: Step, run: [Int], falls: [Int]) -> List<Load> {
  proved require rise.grams > 0 and 1 <= run.size <= longest_run
  claim every load: Load {
    result.has(load)
      == (load.scans == run and has_extra_of(load, falls) and fits(evidence, rise, load))
  }

  left_over = rise.grams - evidence.run_weight(run)
  var fitting = List<Load>()
  if run.size >= 3 and makes_up(evidence, rise, left_over, :nothing) {
    fitting.push(Load { scans: run, extra: :nothing })
  }

  if makes_up(evidence, rise, left_over, :bag) { fitting.push(Load { scans: run, extra: :bag }) }
  for fall in falls {
    if makes_up(evidence, rise, left_over, :fall(fall)) {
      fitting.push(Load { scans: run, extra: :fall(fall) })
    }
  }

  fitting
}

// Whether an extra accounts for what a run leaves over. It can't be the whole of the rise.
fn makes_up(evidence: Evidence, rise: Step, left_over: Grams, extra: Extra) -> Bool {
  grams = evidence.extra_weight(extra)
  grams < rise.grams and (left_over - grams).abs() <= evidence.settings.tolerance
}

table complexity(extra: Extra) -> Int {
  :nothing => 0
  :fall(_) => 1
  :bag     => 2
}

// The rest of this file states the rules for the prover. They call none of the search's code.

// A load is one that its rise could be. If there's any such load, and nothing simpler explains the
// rise, then it's the one with the most items, and the closest of those.
pub spec fn has_the_best_load(evidence: Evidence, reasons: [Reason], at: Int) -> Bool {
  opaque
  match reasons[at] {
    :load(load) => could_be(evidence, reasons, at, load) and every other: Load {
      if could_be(evidence, reasons, at, other) {
        not beats(evidence, evidence.steps[at], other, load)
      }
    }
    :unexplained => every other: Load { not could_be(evidence, reasons, at, other) }
    else => true
  }
}

pub spec fn could_be(evidence: Evidence, reasons: [Reason], at: Int, load: Load) -> Bool {
  opaque
  fits(evidence, evidence.steps[at], load)
    and is_run(evidence, reasons, at, load.scans)
    and if load.extra is :fall(fall) { lifts.could_come_back(evidence, reasons, at, fall) }
}

// Whether these are waiting items, in order of scanning, with no other between them.
spec fn is_run(evidence: Evidence, reasons: [Reason], at: Int, scans: [Int]) -> Bool {
  scans.size > 0
    and ascend(scans)
    and every scan in scans { is_waiting(evidence, reasons, at, scan) }
    and every scan in scans[0]..scans[scans.size - 1] {
      if is_waiting(evidence, reasons, at, scan) { scans.has(scan) }
    }
}

pub spec fn is_waiting(evidence: Evidence, reasons: [Reason], at: Int, scan: Int) -> Bool {
  is_on_time(evidence, evidence.steps[at], scan) and is_spare(reasons, at, scan)
}

// Whether a load has enough items and not too many, and is within tolerance of a rise. A rise
// that's no more than the bag or the fall alone is left to those.
pub spec fn fits(evidence: Evidence, rise: Step, load: Load) -> Bool {
  (if load.extra is :nothing { 3 } else { 1 }) <= load.scans.size <= 8
    and rise.grams > max(weight_of_extra(evidence, load.extra), 0)
    and grams_off(evidence, rise, load) <= evidence.settings.tolerance
}

pub spec fn beats(evidence: Evidence, rise: Step, one: Load, other: Load) -> Bool {
  one.scans.size > other.scans.size
    or (one.scans.size == other.scans.size
      and grams_off(evidence, rise, one) < grams_off(evidence, rise, other))
}

spec fn grams_off(evidence: Evidence, rise: Step, load: Load) -> Grams {
  (rise.grams - weight_of_items(evidence, load.scans) - weight_of_extra(evidence, load.extra)).abs()
}

spec fn weight_of_items(evidence: Evidence, scans: [Int]) -> Grams {
  scans.sum(scan => evidence.scans.get(scan)?.grams else 0)
}

spec fn weight_of_extra(evidence: Evidence, extra: Extra) -> Grams {
  match extra {
    :nothing => 0
    :fall(fall) => -(evidence.steps.get(fall)?.grams else 0)
    :bag => Int(evidence.settings.bag)
  }
}

// The search sees just a list of the waiting items, and one of the falls that could come back.
pub spec fn is_the_best(
  evidence: Evidence,
  rise: Step,
  waiting: [Int],
  falls: [Int],
  found: Load?,
) -> Bool {
  (if found is some(load) {
    is_made_of(load, waiting, falls) and fits(evidence, rise, load)
  })
    and every other: Load {
      if is_made_of(other, waiting, falls) and fits(evidence, rise, other) {
        found is some(load) and not beats(evidence, rise, other, load)
      }
    }
}

spec fn is_made_of(load: Load, waiting: [Int], falls: [Int]) -> Bool {
  any first in 0..waiting.size { is_made_from(load, waiting, first, falls) }
}

spec fn is_made_from(load: Load, waiting: [Int], first: Int, falls: [Int]) -> Bool {
  end = first + load.scans.size
  0 <= first < end <= waiting.size
    and load.scans == waiting[first..end]
    and has_extra_of(load, falls)
}

spec fn has_extra_of(load: Load, falls: [Int]) -> Bool {
  if load.extra is :fall(fall) { falls.has(fall) }
}

pub spec fn lists_what_is_open(
  evidence: Evidence,
  reasons: [Reason],
  at: Int,
  waiting: [Int],
  falls: [Int],
) -> Bool {
  ascend(waiting)
    and every scan: Int { waiting.has(scan) == is_waiting(evidence, reasons, at, scan) }
    and every fall: Int {
      falls.has(fall) == lifts.could_come_back(evidence, reasons, at, fall)
    }
}

// The runs are just the stretches of that list, so the search misses none.
pub proof fn search_is_whole(
  evidence: Evidence,
  reasons: [Reason],
  at: Int,
  waiting: [Int],
  falls: [Int],
  found: Load?,
) {
  require 0 <= at < reasons.size <= evidence.steps.size
  require lists_what_is_open(evidence, reasons, at, waiting, falls)
  require is_the_best(evidence, evidence.steps[at], waiting, falls, found)
  require reasons[at] == if found is some(load) { Reason.load(load) } else { Reason.unexplained }
  claim has_the_best_load(evidence, reasons, at)

  prove every load: Load {
    if could_be(evidence, reasons, at, load) {
      is_made_of(load, waiting, falls) and fits(evidence, evidence.steps[at], load)
    }
  } by {
    first = waiting.find(load.scans[0]) else 0
    prove every index in 0..load.scans.size {
      first + index < waiting.size and waiting[first + index] == load.scans[index]
    }

    prove is_made_from(load, waiting, first, falls)
  }
}
