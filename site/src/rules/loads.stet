// Finds the goods that were packed together, for a rise that nothing simpler explains.
import ./matching { Evidence }
import ./settling { Step }
import ./units { Grams }

const longest_run = 8

// What went down with a load's items. A fall is known by its position among the steps.
pub type Extra = nothing | fall(Int) | bag

// The numbers are positions among the session's scans.
pub data Load { scans: List<Int>, extra: Extra }

pub fn weight(evidence: Evidence, load: Load) -> Grams {
  run_weight(evidence, load.scans) + extra_weight(evidence, load.extra)
}

// Of the loads that fit, prefers the one with the most items, then the closer, then the simpler.
pub fn likeliest(evidence: Evidence, rise: Step, waiting: [Int], falls: [Int]) -> Load? {
  extras: List<Extra> = [:nothing, :bag] + falls.map(fall => Extra.fall(fall))
  var fitting = List<Load>()
  for first in 0..waiting.size {
    for last in first..min(first + longest_run, waiting.size) {
      run = waiting[first..last + 1]
      left_over = rise.grams - run_weight(evidence, run)
      for extra in extras {
        if extra is :nothing and run.size < 3 { continue }
        if (left_over - extra_weight(evidence, extra)).abs() <= evidence.settings.tolerance {
          fitting.push(Load { scans: run, extra })
        }
      }
    }
  }

  fitting.min_by(load => {
    (-load.scans.size, (rise.grams - weight(evidence, load)).abs(), complexity(load.extra))
  })
}

fn run_weight(evidence: Evidence, run: [Int]) -> Grams { run.sum(scan => evidence.scans[scan].grams) }

fn extra_weight(evidence: Evidence, extra: Extra) -> Grams {
  match extra {
    :nothing => 0
    :fall(fall) => -evidence.steps[fall].grams
    :bag => Int(evidence.settings.bag)
  }
}

table complexity(extra: Extra) -> Int {
  :nothing => 0
  :fall(_) => 1
  :bag     => 2
}
