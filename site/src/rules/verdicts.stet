// Says what most likely set off an alarm, and whether waiting would have avoided it.
import ./tracing { Trace }
import ./units { Millis, second }

// An alarm can be blamed on a step that settled up to this long before it.
pub const lookback = 10 * second

// A lane that objects to a bag does so at once. Any later, and it has accepted the bag.
const bag_lookback = 3 * second

pub table Cause | label: Str             | is_needless: Bool {
  settling      | "Item still settling"  | true
  late_scan     | "Scan arrived late"    | true
  matched       | "Item already matched" | true
  pair          | "Two items together"   | true
  lift          | "Lifted and put back"  | true
  bag           | "Empty bag"            | true
  knock         | "Knock or drift"       | true
  unexplained   | "Unexplained weight"   | false
  unknown       | "No settled change"    | false
}

pub type Waiting =
  // By this much later, the scale had settled and the change was accounted for.
  | helps(after: Millis)
  // It already had when the alarm came.
  | already_agreed
  // A bag or an unexplained weight doesn't go away by itself.
  | no_use

pub data Verdict { at: Millis, step: Int?, cause: Cause, waiting: Waiting }

pub fn judge(trace: Trace, at: Millis) -> Verdict {
  claim result.at == at

  // No call is waved away while an unexplained change is fresh on the scale.
  claim every index, step in trace.steps() {
    if trace.reasons[index] is :unexplained | :taken_off(_)
        and step.from <= at <= step.to + 10_000 {
      not result.cause.is_needless
    }
  }

  // Nor is the lane told to wait through one.
  claim if result.waiting is :helps(wait) {
    result.cause.is_needless and is_safe_to_wait(trace, at, wait)
  }

  step = suspect(trace, at)
    else return Verdict { at, step: none, cause: :unknown, waiting: :no_use }
  cause = cause_of(trace, step, at)
  waiting = if cause is :bag | :unexplained { Waiting.no_use } else { try_waiting(trace, step, at) }
  Verdict { at, step, cause, waiting }
}

// The blame goes to an unexplained step, or else to a bag that has just arrived, or else to the
// latest step. A few grams of drift are only blamed if nothing else happened.
fn suspect(trace: Trace, at: Millis) -> Int? {
  claim every index, step in trace.steps() {
    if trace.reasons[index].is_unexplained() and step.from <= at <= step.to + lookback {
      result is some(blamed)
        and trace.reasons.get(blamed) is some(reason)
        and reason.is_unexplained()
    }
  }

  var bag: Int? = none, latest: Int? = none, drift: Int? = none
  for index, step in reverse trace.steps() {
    reason = trace.reasons[index]
    ended = if reason is :lifted(back) { trace.steps()[back].to } else { step.to }
    if not (step.from <= at <= ended + lookback) { continue }

    if reason.is_unexplained() { return index }
    if reason is :bag and at <= ended + bag_lookback { bag = bag else index }
    if trace.is_drift(index) { drift = drift else index } else { latest = latest else index }
  }

  if is_unsettled_for_good(trace, at) { none } else { bag else latest else drift }
}

// Whether the scale was moving, and the session ended before it settled again.
fn is_unsettled_for_good(trace: Trace, at: Millis) -> Bool {
  trace.plateaus.last() is some(last)
    and last.to <= at
    and trace.session.readings.last() is some(final)
    and last.to <= final.at
}

fn cause_of(trace: Trace, step: Int, at: Millis) -> Cause {
  match trace.reasons[step] {
    :item(scan) if trace.session.scans[scan].at > at => :late_scan
    :item(_) if known_at(trace, step) > at => :settling
    :item(_) => :matched
    :pair(_, _) => :pair
    :lifted(_) | :put_back(_) => :lift
    :bag => :bag
    :no_change => :knock
    :unexplained | :taken_off(_) => :unexplained
  }
}

fn try_waiting(trace: Trace, blamed: Int, at: Millis) -> Waiting {
  claim if result is :helps(wait) { is_safe_to_wait(trace, at, wait) }

  agreed = agreed_at(trace, blamed)
  if agreed <= at { return :already_agreed }
  if trace.plateaus.last() is some(last) and last.to < agreed { return :no_use }

  for index, step in trace.steps() {
    is_in_the_way = trace.reasons[index].is_unexplained() or trace.reasons[index] is :bag
    if is_in_the_way and at <= step.from < agreed { return :no_use }
  }

  :helps(agreed - at)
}

// When the lane could first have accounted for this step, and for any other that had begun by then.
// A few grams of drift don't hold it up.
fn agreed_at(trace: Trace, blamed: Int) -> Millis {
  var agreed = over_at(trace, blamed)
  for index, step in trace.steps() {
    if step.from >= agreed { break }
    over = over_at(trace, index)
    if over > agreed and not trace.is_drift(index) { agreed = over }
  }

  agreed
}

// A lift isn't over until its weight is back.
fn over_at(trace: Trace, step: Int) -> Millis {
  known_at(trace, if trace.reasons[step] is :lifted(back) { back } else { step })
}

// A lane only knows of a step once the scale has held still, and the step's scans have come in.
fn known_at(trace: Trace, step: Int) -> Millis {
  held = trace.steps()[step].to + trace.evidence.settings.hold
  match trace.reasons[step] {
    :item(last) | :pair(_, last) => max(held, trace.session.scans[last].at)
    else => held
  }
}

pub spec fn is_safe_to_wait(trace: Trace, at: Millis, wait: Millis) -> Bool {
  wait > 0 and every index, step in trace.steps() {
    if at <= step.from < at + wait { trace.reasons[index] is not (:unexplained | :taken_off(_)) }
  }
}
