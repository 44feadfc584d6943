// Says what most likely set off an alarm, and whether waiting would have avoided it.
import ./evidence { memory }
import ./reasons { explains_nothing }
import ./tracing { Trace }
import ./units { Millis, second }

// An alarm can be blamed on a step that settled up to this long before it.
pub const lookback = 10 * second

// A lane that objects to a bag does so at once. Any later, and it has accepted the bag.
const bag_lookback = 3 * second

pub table Cause | label: Str             | is_needless: Bool {
  settling      | "Item still settling"  | true
  late_scan     | "Scan arrived late"    | true
  matched       | "Item already matched" | true
  pair          | "Two items together"   | true
  packed        | "Packed together"      | true
  lift          | "Lifted and put back"  | true
  bag           | "Empty bag"            | true
  moved         | "Moved to the trolley" | true
  knock         | "Knock or drift"       | true
  unexplained   | "Unexplained weight"   | false
  unknown       | "No settled change"    | false
}

pub type Waiting =
  // By this much later, the scale had settled and the change was accounted for.
  | helps(after: Millis)
  // It already had when the alarm came.
  | already_agreed
  // The blamed step is unexplained or counts as a bag, so it doesn't go away by itself.
  | stays
  // A later step of that sort began during the wait, and `by` is the first to.
  | spoiled(by: Int)
  // The scale moved again meanwhile, and the session ended before it settled.
  | never_still
  // No step is to blame, so nobody knows what the lane would have been waiting for.
  | no_telling

pub data Verdict { at: Millis, step: Int?, cause: Cause, waiting: Waiting }

pub fn judge(trace: Trace, at: Millis) -> Verdict {
  claim result.at == at and has_right_cause(trace, result) and has_right_wait(trace, result)

  // No alarm at an unexplained change is waved away, and no other is put down to one.
  claim (result.cause is :unexplained) == follows_unexplained(trace, at)

  // The lane is never told to wait through an unexplained change.
  claim if result.waiting is :helps(wait) {
    result.cause.is_needless and is_safe_to_wait(trace, at, wait)
  }

  // A wait that's said to help doesn't run out with the scale moving, or something lifted off it.
  claim if result.waiting is :helps(wait) { is_at_rest(trace, at + wait) }

  // An item that's already matched never takes the blame while something is lifted off.
  claim if result.cause is :matched {
    every lift in 0..trace.reasons.size { not is_lifted_off(trace, lift, at) }
  }

  var step = suspect(trace, at)
    else return Verdict { at, step: none, cause: :unknown, waiting: :no_telling }
  if cause_of(trace, step, at) is :matched { step = latest_lift(trace, at) else step }
  cause = cause_of(trace, step, at)
  stays = cause is :unexplained or trace.reasons[step].counts_as_bag()
  waiting = if stays { Waiting.stays } else { try_waiting(trace, step, at) }
  Verdict { at, step, cause, waiting }
}

// The blame goes to an unexplained step, or else to a bag that has just arrived, or else to the
// latest step. A few grams of drift are only blamed if nothing else happened.
fn suspect(trace: Trace, at: Millis) -> Int? {
  claim (result is not none) == (looks_needless(trace, at) or follows_unexplained(trace, at))
  claim if result is some(blamed) { is_most_to_blame(trace, blamed, at) }

  previous_alarm = trace.session.alarms.filter(alarm => alarm < at).max()
  first_unanswered = previous_alarm.map(alarm => count_begun(trace, alarm)) else 0
  var bag: Int? = none, ordinary: Int? = none, drift: Int? = none
  for index in reverse min(first_unanswered, first_recent(trace, at))..count_begun(trace, at) {
    // Of the steps so far, none is to be blamed as unexplained, and each var is the latest of its
    // kind.
    invariant is_latest(trace, at, index, :unexplained, none)
    invariant is_latest(trace, at, index, :fresh_bag, bag)
    invariant is_latest(trace, at, index, :ordinary, ordinary)
    invariant is_latest(trace, at, index, :drift, drift)

    // An unexplained weight waits for its first alarm for as long as it's on the scale.
    if index >= first_unanswered and trace.is_on_scale(index, at) { return index }

    (step, reason) = (trace.steps()[index], trace.reasons[index])
    ended = if reason is :lifted(back) { trace.steps()[back].to } else { step.to }
    if ended + lookback < at { continue }

    if reason.is_unexplained() { return index }
    if reason.counts_as_bag() and at <= ended + bag_lookback {
      bag = bag else index
    } else if trace.is_drift(index) {
      drift = drift else index
    } else {
      ordinary = ordinary else index
    }
  }

  if is_unsettled_for_good(trace, at) { none } else { bag else ordinary else drift }
}

// How many steps have begun by a time.
fn count_begun(trace: Trace, at: Millis) -> Int {
  claim 0 <= result <= trace.reasons.size
  claim every index, step in trace.steps() { (index < result) == (step.from <= at) }

  trace.steps().partition_point(step => step.from <= at)
}

// The steps before this one were over more than ten seconds before a time, even those that are
// lifts. Passing over them keeps a long session from slowing every alarm.
fn first_recent(trace: Trace, at: Millis) -> Int {
  claim 0 <= result <= trace.reasons.size
  claim every index in 0..result {
    trace.steps()[index].to + lookback < at
      and if trace.reasons[index] is :lifted(back) { trace.steps()[back].to + lookback < at }
  }

  steps = trace.steps()
  fresh = steps.get(steps.partition_point(step => step.to + lookback < at)) else return steps.size

  // An older step only matters if it's a lift that comes back in `fresh` or later. No fall comes
  // back in a rise that begins more than `memory` after it, so that's as far as this has to look.
  steps.partition_point(step => step.to < fresh.from - memory)
}

// The latest lift that has begun, and isn't yet back.
fn latest_lift(trace: Trace, at: Millis) -> Int? {
  for index in reverse first_recent(trace, at)..count_begun(trace, at) {
    if trace.reasons[index] is :lifted(back) and at < trace.steps()[back].to { return index }
  }

  none
}

// Whether the scale was moving, and the session ended before it settled again.
fn is_unsettled_for_good(trace: Trace, at: Millis) -> Bool {
  claim result == never_settles(trace, at)

  trace.plateaus.last() is some(last)
    and last.to <= at
    and trace.session.weight_at(last.to) is some(next)
    and (next - last.grams).abs() > trace.evidence.settings.jitter
}

fn cause_of(trace: Trace, step: Int, at: Millis) -> Cause {
  match trace.reasons[step] {
    :item(scan) if trace.session.scans[scan].at > at => :late_scan
    :item(_) if known_at(trace, step) > at => :settling
    :item(_) => :matched
    :pair(_, _) => :pair
    :load(_) => :packed
    :lifted(_) | :put_back(_) => :lift
    :bag => :bag
    :moved(_) => :moved
    :no_change => :knock
    :unexplained | :taken_off(_) | :suspect_fall => :unexplained
  }
}

fn try_waiting(trace: Trace, blamed: Int, at: Millis) -> Waiting {
  claim if result is :helps(wait) { is_safe_to_wait(trace, at, wait) }
  claim is_exact(trace, blamed, at, result)

  agreed = agreed_at(trace, blamed)
  if agreed <= at { return :already_agreed }
  if trace.plateaus.last() is some(last) and last.to < agreed { return :never_still }

  for index in count_begun(trace, at - 1)..count_begun(trace, agreed - 1) {
    reason = trace.reasons[index]
    if reason.is_unexplained() or reason.counts_as_bag() { return :spoiled(index) }
  }

  :helps(agreed - at)
}

// When the lane could first have accounted for this step, and for any other that had begun by then.
// A few grams of drift don't hold it up.
fn agreed_at(trace: Trace, blamed: Int) -> Millis {
  claim is_first_agreed(trace, blamed, result)

  var agreed = over_at(trace, blamed)
  for index in first_recent(trace, agreed)..trace.reasons.size {
    // The wait is never longer than it has to be.
    invariant every time: Millis {
      if is_agreed(trace, blamed, time) { agreed <= time }
    }

    // By then the blamed step is over, and so are those so far, apart from drift.
    invariant is_over(trace, blamed, agreed)
    invariant every done in 0..index {
      tracing.only_drifts(trace, done) or is_over(trace, done, agreed)
    }

    if trace.steps()[index].from >= agreed { break }
    over = over_at(trace, index)
    if over > agreed and not trace.is_drift(index) { agreed = over }
  }

  agreed
}

// A lift isn't over until its weight is back.
fn over_at(trace: Trace, step: Int) -> Millis {
  require 0 <= step < trace.reasons.size
  claim every time: Millis { is_over(trace, step, time) == (result <= time) }

  known_at(trace, if trace.reasons[step] is :lifted(back) { back } else { step })
}

// A lane only knows of a step once the scale has held still, and the step's scans have come in.
fn known_at(trace: Trace, step: Int) -> Millis {
  held = trace.steps()[step].to + trace.evidence.settings.hold
  match trace.reasons[step] {
    :item(last) | :pair(_, last) => max(held, trace.session.scans[last].at)
    else => held
  }
}

// The rest of this file states the rules for the prover, without calling the code above.

pub spec fn has_right_cause(trace: Trace, verdict: Verdict) -> Bool {
  (at, cause) = (verdict.at, verdict.cause)
  cause.is_needless == looks_needless(trace, at)
    and if verdict.step is some(blamed) {
      takes_the_blame(trace, blamed, at) and names_cause(trace, blamed, at, cause)
    } else {
      cause is :unknown and not follows_unexplained(trace, at)
    }
}

// Waiting never excuses a bag. For any other needless call, it's worked out to the millisecond.
pub spec fn has_right_wait(trace: Trace, verdict: Verdict) -> Bool {
  blamed = verdict.step else return verdict.waiting is :no_telling and not verdict.cause.is_needless
  if verdict.cause.is_needless and not is_like_bag(trace, blamed) {
    is_exact(trace, blamed, verdict.at, verdict.waiting)
  } else {
    verdict.waiting is :stays
  }
}

// For blame and for waiting, a move and a load with an empty bag count as a bag.
spec fn is_like_bag(trace: Trace, index: Int) -> Bool {
  match trace.reasons[index] {
    :bag | :moved(_) => true
    :load(load) => load.extra is :bag
    else => false
  }
}

// An alarm looks needless if there's a step to blame, every such step is explained, and it doesn't
// come after the scale has left its last settled weight for good.
pub spec fn looks_needless(trace: Trace, at: Millis) -> Bool {
  not never_settles(trace, at)
    and not follows_unexplained(trace, at)
    and any index in 0..trace.reasons.size { is_in_question(trace, index, at) }
}

spec fn never_settles(trace: Trace, at: Millis) -> Bool {
  trace.plateaus.last() is some(last) and any reading in trace.session.readings {
    last.from <= reading.at <= at
      and (reading.grams - last.grams).abs() > trace.evidence.settings.jitter
  }
}

// Whether an alarm came during an unexplained change or in the ten seconds after, or is the first
// since an unexplained weight that's still on the scale. Such an alarm must never look needless.
pub spec fn follows_unexplained(trace: Trace, at: Millis) -> Bool {
  any index, step in trace.steps() {
    (explains_nothing(trace.reasons[index]) and step.from <= at <= step.to + 10_000)
      or awaits_alarm(trace, index, at)
  }
}

// Whether a step can be blamed for an alarm at all. A lift lasts until it's back.
spec fn is_in_question(trace: Trace, index: Int, at: Millis) -> Bool {
  last = if trace.reasons[index] is :lifted(back) { back } else { index }
  trace.steps()[index].from <= at <= trace.steps()[last].to + 10_000
    or awaits_alarm(trace, index, at)
}

// Whether a step is an unexplained weight that's on the scale, and no alarm has come between its
// beginning and this one.
spec fn awaits_alarm(trace: Trace, index: Int, at: Millis) -> Bool {
  tracing.lies_on_scale(trace, index, at)
    and every alarm in trace.session.alarms { alarm < trace.steps()[index].from or at <= alarm }
}

// The step that's most to blame takes it, except that an item which is already matched gives way to
// the latest lift that isn't yet back.
spec fn takes_the_blame(trace: Trace, blamed: Int, at: Millis) -> Bool {
  count = trace.reasons.size
  is_lifting = any lift in 0..count { is_lifted_off(trace, lift, at) }
  0 <= blamed < count and any first in 0..count {
    is_most_to_blame(trace, first, at)
      and if is_lifting and names_cause(trace, first, at, :matched) {
        is_lifted_off(trace, blamed, at)
          and every later in blamed + 1..count { not is_lifted_off(trace, later, at) }
      } else {
        blamed == first
      }
  }
}

// Whether a step is a lift that has begun, and isn't yet back.
spec fn is_lifted_off(trace: Trace, index: Int, at: Millis) -> Bool {
  trace.reasons[index] is :lifted(back) and trace.steps()[index].from <= at < trace.steps()[back].to
}

spec fn is_most_to_blame(trace: Trace, blamed: Int, at: Millis) -> Bool {
  0 <= blamed < trace.reasons.size
    and is_in_question(trace, blamed, at)
    and every other in 0..trace.reasons.size {
      (mine, theirs) = (Int(blame(trace, blamed, at)), Int(blame(trace, other, at)))
      if is_in_question(trace, other, at) { mine > theirs or (mine == theirs and blamed >= other) }
    }
}

// Whether `found` is the latest step of a kind that's in question, from `first` on.
spec fn is_latest(trace: Trace, at: Millis, first: Int, kind: Blame, found: Int?) -> Bool {
  fits = if found is some(index) {
    first <= index < trace.reasons.size
      and is_in_question(trace, index, at)
      and blame(trace, index, at) == kind
  }

  fits and every other in first..trace.reasons.size {
    if is_in_question(trace, other, at) and blame(trace, other, at) == kind {
      found is some(index) and other <= index
    }
  }
}

// One that's later in this list takes the blame from any that's earlier.
type Blame = drift | ordinary | fresh_bag | unexplained

spec fn blame(trace: Trace, index: Int, at: Millis) -> Blame {
  if explains_nothing(trace.reasons[index]) { return :unexplained }
  if is_like_bag(trace, index) and at <= trace.steps()[index].to + 3000 { return :fresh_bag }
  if tracing.only_drifts(trace, index) { :drift } else { :ordinary }
}

spec fn names_cause(trace: Trace, blamed: Int, at: Millis, cause: Cause) -> Bool {
  (reason, scans) = (trace.reasons[blamed], trace.session.scans)
  match cause {
    :late_scan => reason is :item(scan) and scans[scan].at > at
    :settling => reason is :item(scan) and scans[scan].at <= at and not is_over(trace, blamed, at)
    :matched => reason is :item(_) and is_over(trace, blamed, at)
    :pair => reason is :pair(_, _)
    :packed => reason is :load(_)
    :lift => reason is :lifted(_) | :put_back(_)
    :bag => reason is :bag
    :moved => reason is :moved(_)
    :knock => reason is :no_change
    :unexplained => explains_nothing(reason)
    :unknown => false
  }
}

pub spec fn is_safe_to_wait(trace: Trace, at: Millis, wait: Millis) -> Bool {
  wait > 0 and every index, step in trace.steps() {
    if at <= step.from < at + wait { not explains_nothing(trace.reasons[index]) }
  }
}

pub spec fn is_at_rest(trace: Trace, time: Millis) -> Bool {
  steps = trace.steps()
  trace.plateaus.any(plateau => time <= plateau.to) and every index, step in steps {
    if step.from < time {
      (step.to < time or tracing.only_drifts(trace, index))
        and if trace.reasons[index] is :lifted(back) { steps[back].to < time }
    }
  }
}

// A wait lasts until the first moment that the lane could agree, unless something gets in its way.
spec fn is_exact(trace: Trace, blamed: Int, at: Millis, waiting: Waiting) -> Bool {
  any agreed: Millis {
    settles = trace.plateaus.any(plateau => agreed <= plateau.to)
    is_first_agreed(trace, blamed, agreed) and match waiting {
      :already_agreed => agreed <= at
      :helps(wait) =>
        agreed > at and at + wait == agreed and settles and not is_spoiled(trace, at, agreed)
      :spoiled(by) => agreed > at and is_first_to_spoil(trace, by, at, agreed)
      :never_still => agreed > at and not settles
      :stays | :no_telling => false
    }
  }
}

spec fn is_first_agreed(trace: Trace, blamed: Int, time: Millis) -> Bool {
  is_agreed(trace, blamed, time) and every other: Millis {
    if is_agreed(trace, blamed, other) { time <= other }
  }
}

// Whether the blamed step is over, and so is every other that has begun, apart from drift.
spec fn is_agreed(trace: Trace, blamed: Int, time: Millis) -> Bool {
  every index, step in trace.steps() {
    if index == blamed or (step.from < time and not tracing.only_drifts(trace, index)) {
      is_over(trace, index, time)
    }
  }
}

// Whether the scale has held still since a step, its scans are in, and what it lifted is back.
spec fn is_over(trace: Trace, index: Int, time: Millis) -> Bool {
  (steps, reason, hold) = (trace.steps(), trace.reasons[index], trace.evidence.settings.hold)
  steps[index].to + hold <= time
    and every number, scan in trace.session.scans {
      if reason.uses(number) { scan.at <= time }
    }
    and if reason is :lifted(back) { steps[back].to + hold <= time }
}

spec fn is_spoiled(trace: Trace, from: Millis, to: Millis) -> Bool {
  any index in 0..trace.reasons.size { spoils(trace, index, from, to) }
}

spec fn is_first_to_spoil(trace: Trace, index: Int, from: Millis, to: Millis) -> Bool {
  0 <= index < trace.reasons.size
    and spoils(trace, index, from, to)
    and every earlier in 0..index { not spoils(trace, earlier, from, to) }
}

// Whether a step is a bag or is unexplained, and begins during a wait.
spec fn spoils(trace: Trace, index: Int, from: Millis, to: Millis) -> Bool {
  from <= trace.steps()[index].from < to
    and (is_like_bag(trace, index) or explains_nothing(trace.reasons[index]))
}
