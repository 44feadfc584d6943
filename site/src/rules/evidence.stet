// What a session's steps are matched against, and what each reason should weigh.
import ./reasons { Extra, Load, Reason, total_weight }
import ./sessions { Scan }
import ./settings { Settings }
import ./settling { Step }
import ./units { Grams, minute, second }

// A scan may reach the log this long after its item has settled on the scale.
pub const scan_lag = 2 * second

// A scan or a lift that's older than this no longer explains anything.
pub const memory = 5 * minute

// Being in order of time, a step only has to be compared with what's recent.
pub data Evidence { steps: List<Step>, scans: List<Scan>, settings: Settings }
  where steps.is_sorted_by(step => step.from) and scans.is_sorted_by(scan => scan.at)

// The change in weight that a reason would account for. A lift is only weighed as it comes back.
pub fn Evidence.expected(self, reason: Reason) -> Grams {
  match reason {
    :no_change | :lifted(_) | :unexplained | :suspect_fall => 0
    :item(scan) => @scans[scan].grams
    :pair(one, other) => @scans[one].grams + @scans[other].grams
    :bag => Int(@settings.bag)
    :load(load) => @load_weight(load)
    :moved(parcels) => -total_weight(parcels)
    :put_back(step) | :taken_off(step) => -@steps[step].grams
  }
}

pub fn Evidence.miss(self, step: Step, reason: Reason) -> Grams {
  (step.grams - @expected(reason)).abs()
}

pub fn Evidence.load_weight(self, load: Load) -> Grams {
  @run_weight(load.scans) + @extra_weight(load.extra)
}

pub fn Evidence.run_weight(self, run: [Int]) -> Grams { run.sum(scan => @scans[scan].grams) }

pub fn Evidence.extra_weight(self, extra: Extra) -> Grams {
  match extra {
    :nothing => 0
    :fall(fall) => -@steps[fall].grams
    :bag => Int(@settings.bag)
  }
}

pub fn Evidence.empties_scale(self, step: Step) -> Bool {
  step.settled.abs() <= @settings.tolerance
}

// The rest of this file states the rules for the prover. They call none of the code above.

// Whether the scans or the lift that a reason names are near enough in time to explain a step. A
// lift's own step is covered by that of its put-back.
pub spec fn is_timely(evidence: Evidence, step: Step, reason: Reason) -> Bool {
  match reason {
    :item(scan) => is_in_time(evidence, step, scan)
    :pair(one, other) => is_in_time(evidence, step, one) and is_in_time(evidence, step, other)
    :put_back(lift) => is_recent_fall(evidence, step, lift)
    :load(load) => every scan in load.scans { is_on_time(evidence, step, scan) }
      and if load.extra is :fall(lift) { is_recent_fall(evidence, step, lift) }
    else => true
  }
}

pub spec fn is_recent_fall(evidence: Evidence, step: Step, lift: Int) -> Bool {
  evidence.steps.get(lift) is some(fall) and step.from - fall.to <= 300_000
}

// A scan may be five minutes old, or two seconds late.
pub spec fn is_in_time(evidence: Evidence, step: Step, scan: Int) -> Bool {
  0 <= scan < evidence.scans.size
    and step.from - 300_000 <= evidence.scans[scan].at <= step.to + 2000
}

// A load's scans can't be late at all.
pub spec fn is_on_time(evidence: Evidence, rise: Step, scan: Int) -> Bool {
  0 <= scan < evidence.scans.size and rise.from - 300_000 <= evidence.scans[scan].at <= rise.to
}

// Whether a list of scans or steps is in order, and has none twice.
pub spec fn ascend(positions: [Int]) -> Bool {
  every later in 0..positions.size {
    every earlier in 0..later { positions[earlier] < positions[later] }
  }
}
