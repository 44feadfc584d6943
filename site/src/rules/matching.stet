// Gives each step of a session its likely reason, taking them in the order that the lane met them.
import ./sessions { Scan }
import ./settings { Settings }
import ./settling { Step }
import ./units { Grams, minute, second }

// A scan may reach the log this long after its item has settled on the scale.
const scan_lag = 2 * second

// A scan or a lift that's older than this no longer explains anything.
const memory = 5 * minute

// The numbers are positions among the session's scans and steps.
pub type Reason =
  | no_change
  | item(scan: Int)
  | pair(first: Int, second: Int)
  | bag
  | lifted(put_back: Int)
  | put_back(lifted: Int)
  | unexplained

pub fn Reason.uses(self, scan: Int) -> Bool {
  match self {
    :item(only) => scan == only
    :pair(one, other) => scan == one or scan == other
    else => false
  }
}

pub data Evidence { steps: List<Step>, scans: List<Scan>, settings: Settings }

// The change in weight that a reason would account for.
pub fn Evidence.expected(self, reason: Reason) -> Grams {
  match reason {
    :no_change | :unexplained => 0
    :item(scan) => @scans[scan].grams
    :pair(one, other) => @scans[one].grams + @scans[other].grams
    :bag => Int(@settings.bag)
    :lifted(step) | :put_back(step) => -@steps[step].grams
  }
}

pub fn Evidence.explain(self) -> List<Reason> {
  claim result.size == @steps.size
  claim uses_each_scan_once(result)
  claim every at in 0..result.size { is_borne_out(self, result, at) }
  claim spares_honest_shoppers(self, result)
  claim excuses_no_second_try(self, result)

  var reasons = List<Reason>(), is_used = List.filled(@scans.size, false)
  for at, step in @steps {
    // The reasons so far hold up, and a scan is marked as used just when one of them names it.
    invariant every done in 0..at { is_borne_out(self, reasons, done) }
    invariant every scan, is_gone in is_used { is_gone == reasons.any(each => each.uses(scan)) }

    reason = @likeliest(step, @candidates(step, @waiting_scans(step, is_used), reasons))
    match reason {
      :item(scan) => is_used[scan] = true
      :pair(one, other) => {
        is_used[one] = true
        is_used[other] = true
      }
      // A fall only counts as a lift once its weight has come back.
      :put_back(lift) => reasons[lift] = :lifted(at)
      else => {}
    }

    reasons.push(reason)
  }

  reasons
}

fn Evidence.waiting_scans(self, step: Step, is_used: [Bool]) -> List<Int> {
  require is_used.size == @scans.size
  claim every scan in result { 0 <= scan < is_used.size and not is_used[scan] }
  claim every at, scan in @scans {
    if not is_used[at] and step.from - memory <= scan.at <= step.to { result.has(at) }
  }

  var waiting = List<Int>()
  for at, scan in @scans {
    if not is_used[at] and step.from - memory <= scan.at <= step.to + scan_lag { waiting.push(at) }
  }

  waiting
}

// Every reason that's still open to a step, whatever the step weighs.
fn Evidence.candidates(self, step: Step, waiting: [Int], earlier: [Reason]) -> List<Reason> {
  require earlier.size <= @steps.size
  claim every reason in result { is_open(reason, @steps, waiting, earlier) }
  claim every scan in waiting { result.has(:item(scan)) }

  var found: List<Reason> = [:no_change, :bag]
  for at, reason in earlier {
    if reason is :unexplained and @steps[at].grams < 0 and @steps[at].to >= step.from - memory {
      found.push(:put_back(at))
    }
  }

  for one in waiting {
    found.push(:item(one))
    for other in waiting {
      if one < other { found.push(:pair(one, other)) }
    }
  }

  found
}

// Of the reasons that fit, prefers one that needs no late scan, then the simpler, then the closer.
fn Evidence.likeliest(self, step: Step, candidates: [Reason]) -> Reason {
  claim if result is :unexplained {
    every reason in candidates { not @fits(step, reason) }
  } else {
    candidates.has(result) and @fits(step, result)
  }

  fitting = candidates.filter(reason => @fits(step, reason))
  best = fitting.min_by(each => (@is_late(step, each), complexity(each), @miss(step, each)))
  best else :unexplained
}

fn Evidence.fits(self, step: Step, reason: Reason) -> Bool {
  (step.grams > 0 or reason is :no_change)
    and reason is not :unexplained
    and @miss(step, reason) <= @settings.tolerance
}

fn Evidence.miss(self, step: Step, reason: Reason) -> Grams {
  (step.grams - @expected(reason)).abs()
}

fn Evidence.is_late(self, step: Step, reason: Reason) -> Bool {
  reason is :item(last) | :pair(_, last) and @scans[last].at > step.to
}

table complexity(reason: Reason) -> Int {
  :item(_) or :put_back(_) or :no_change => 0
  :pair(_, _)                            => 1
  else                                   => 2
}

// The rest of this file states the rules for the prover. They call none of the search's code, so a
// slip there can't change them too.

pub spec fn uses_each_scan_once(reasons: [Reason]) -> Bool {
  every later in 0..reasons.size {
    every earlier in 0..later {
      match reasons[later] {
        :item(scan) => not reasons[earlier].uses(scan)
        :pair(one, other) => not reasons[earlier].uses(one) and not reasons[earlier].uses(other)
        else => true
      }
    }
  }
}

// Whether the step at `at` weighs what its reason says that it should, within tolerance.
pub spec fn is_borne_out(evidence: Evidence, reasons: [Reason], at: Int) -> Bool {
  steps = evidence.steps
  scans = evidence.scans
  grams = steps[at].grams
  (least, most) = (grams - evidence.settings.tolerance, grams + evidence.settings.tolerance)
  match reasons[at] {
    :unexplained => true
    :no_change => least <= 0 <= most
    :bag => grams > 0 and least <= evidence.settings.bag <= most
    :item(scan) => grams > 0 and 0 <= scan < scans.size and least <= scans[scan].grams <= most
    :pair(one, other) => grams > 0
      and 0 <= one < other < scans.size
      and least <= scans[one].grams + scans[other].grams <= most
    :lifted(back) => grams < 0
      and at < back < reasons.size
      and reasons[back] == :put_back(at)
      and least <= -steps[back].grams <= most
    :put_back(lift) => grams > 0
      and 0 <= lift < at
      and reasons[lift] == :lifted(at)
      and least <= -steps[lift].grams <= most
  }
}

// Nobody is suspected for bagging what they've scanned. If an added weight is unexplained, then
// every item of that weight from the five minutes before it has gone to explain another step.
pub spec fn spares_honest_shoppers(evidence: Evidence, reasons: [Reason]) -> Bool {
  every at, reason in reasons {
    step = evidence.steps[at]
    every index, scan in evidence.scans {
      is_recent = step.from - 300_000 <= scan.at <= step.to
      is_alike = step.grams > 0 and (step.grams - scan.grams).abs() <= evidence.settings.tolerance
      if reason is :unexplained and is_recent and is_alike { reasons.any(each => each.uses(index)) }
    }
  }
}

// Nobody gets an unexplained weight excused by taking it off and setting it down again. After such
// a weight, a fall that's like it can only be a lift once an unexplained fall has taken as much
// off.
pub spec fn excuses_no_second_try(evidence: Evidence, reasons: [Reason]) -> Bool {
  every lift in 0..reasons.size {
    every added in 0..lift {
      is_suspect = reasons[added] is :unexplained and undoes(evidence, lift, added)
      if reasons[lift] is :lifted(_) and is_suspect {
        any fall in added + 1..lift {
          reasons[fall] is :unexplained and undoes(evidence, fall, added)
        }
      }
    }
  }
}

// Whether one step is a fall that's within tolerance of the weight that another added.
spec fn undoes(evidence: Evidence, fall: Int, added: Int) -> Bool {
  (off, on) = (-evidence.steps[fall].grams, evidence.steps[added].grams)
  off > 0 and on > 0 and (off - on).abs() <= evidence.settings.tolerance
}

spec fn is_open(reason: Reason, steps: [Step], waiting: [Int], earlier: [Reason]) -> Bool {
  match reason {
    :item(scan) => waiting.has(scan)
    :pair(one, other) => one < other and waiting.has(one) and waiting.has(other)
    :put_back(lift) => 0 <= lift < min(earlier.size, steps.size)
      and earlier[lift] is :unexplained
      and steps[lift].grams < 0
    :lifted(_) => false
    else => true
  }
}
