// Gives each step of a session its likely reason, taking them in the order that the lane met them.
import ./evidence { Evidence, ascend, is_in_time, is_timely, memory, scan_lag }
import ./lifts
import ./loads
import ./moves
import ./reasons { Load, Reason, is_spare, uses_each_scan_once }
import ./settling { Step }
import ./taking_off
import ./units { Grams, Millis }

part proofs/matching

pub fn explain(evidence: Evidence) -> List<Reason> {
  claim result.size == evidence.steps.size
  claim uses_each_scan_once(result)
  claim every at in 0..result.size { is_borne_out(evidence, result, at) }
  claim every at, reason in result { is_timely(evidence, evidence.steps[at], reason) }
  claim every at in 0..result.size { has_the_likeliest(evidence, result, at) }
  claim every at in 0..result.size { loads.has_the_best_load(evidence, result, at) }
  claim every at in 0..result.size { moves.has_the_best_move(evidence, result, at) }
  claim spares_honest_shoppers(evidence, result)
  claim taking_off.takes_off_the_latest(evidence, result)
  claim taking_off.excuses_no_fall_beside_unexplained(evidence, result)
  claim lifts.puts_back_no_new_item(evidence, result)
  claim moves.moves_only_known_goods(result)
  claim moves.moves_nothing_that_may_be_back(evidence, result)

  matched = match_in_order(evidence)
  reasons = moves.mark(evidence, matched)
  proof moves_change_no_match(evidence, matched, reasons)
  proof honest_shoppers_are_spared(evidence, reasons)
  proof moves.known_goods_move_once(evidence, reasons)
  proof moves.nothing_moved_may_be_back(evidence, reasons)
  reasons
}

// A move is still unexplained here, since until the session ends it might come back.
fn match_in_order(evidence: Evidence) -> List<Reason> {
  claim result.size == evidence.steps.size and is_well_matched(evidence, result)
  claim every reason in result { reason is not :moved(_) }

  var reasons = List<Reason>(), is_used = List.filled(evidence.scans.size, false)

  // The falls that could still come back, and the unexplained rises that are on the scale.
  var away = List<Int>(), on_scale = List<Int>()
  for at, step in evidence.steps {
    // The reasons so far hold up.
    invariant reasons.size == at and is_well_matched(evidence, reasons)

    // The marks on the scans agree with them.
    invariant every scan, is_gone in is_used { is_gone == not is_spare(reasons, at, scan) }

    // So do the two lists of steps, though `away` may have falls that have just grown too old.
    invariant lists_what_is_on(evidence, reasons, on_scale)
    invariant every fall in away {
      0 <= fall < at and reasons[fall] is :unexplained and evidence.steps[fall].grams < 0
    }

    invariant every fall in 0..at {
      if at < evidence.steps.size and lifts.could_come_back(evidence, reasons, at, fall) {
        away.has(fall)
      }
    }

    away.retain(fall => evidence.steps[fall].to >= step.from - memory)
    reason = reason_for(evidence, step, reasons, is_used, away, on_scale)
    match reason {
      :item(scan) => is_used[scan] = true
      :pair(one, other) => {
        is_used[one] = true
        is_used[other] = true
      }
      :load(load) => use_up(edit is_used, load.scans)
      :taken_off(added) => on_scale.retain(other => other != added)
      else => {}
    }

    // A fall only counts as a lift once its weight has come back.
    spec before = reasons
    if reason.brings_back() is some(lift) {
      reasons[lift] = :lifted(at)
      away.retain(fall => fall != lift)
    }

    if evidence.empties_scale(step) { on_scale.clear() }
    if reason is :unexplained and step.grams > 0 { on_scale.push(at) }
    if reason is :unexplained and step.grams < 0 { away.push(at) }
    reasons.push(reason)
    proof stays_well_matched(evidence, before, reasons[at], reasons)
  }

  reasons
}

fn use_up(edit is_used: [Bool], scans: [Int]) {
  proved require every scan in scans { 0 <= scan < is_used.size }
  claim every scan, is_gone in is_used { is_gone == (old is_used[scan] or scans.has(scan)) }

  for scan in scans { is_used[scan] = true }
}

// The reason for the step that follows those which have the `earlier` ones.
fn reason_for(
  evidence: Evidence,
  step: Step,
  earlier: [Reason],
  is_used: [Bool],
  away: [Int],
  on_scale: [Int],
) -> Reason {
  spec at = earlier.size
  proved require at < evidence.steps.size and step == evidence.steps[at]
  proved require every reason in earlier {
    reason is not :moved(_) and if reason is :lifted(back) { back < at }
  }

  proved require is_used.size == evidence.scans.size
  proved require every scan, is_gone in is_used { is_gone == not is_spare(earlier, at, scan) }
  proved require lists_what_is_away(evidence, earlier, away)
  proved require lists_what_is_on(evidence, earlier, on_scale)

  claim comes_next(evidence, earlier, result)

  waiting = waiting_scans(evidence, step, is_used)
  open = candidates(evidence, step, waiting, away)
  simple = likeliest(evidence, step, open)
  prove every other: Reason {
    if is_unspent(evidence, earlier + [simple], at, other)
        and is_timely(evidence, step, other)
        and weighs_like(evidence, step, other) {
      open.has(other)
    }
  }

  prove has_the_likeliest(evidence, earlier + [simple], at)
  if simple is not :unexplained { return simple }
  if step.grams < 0 { return taking_off.reason_for(evidence, step, on_scale) }

  // No scan in a load may be late.
  on_time = waiting.filter(scan => evidence.scans[scan].at <= step.to)
  found = loads.likeliest(evidence, step, on_time, away)
  reason = if found is some(load) { Reason.load(load) } else { Reason.unexplained }
  proof loads.search_is_whole(evidence, earlier + [reason], at, on_time, away, found)
  reason
}

fn waiting_scans(evidence: Evidence, step: Step, is_used: [Bool]) -> List<Int> {
  require is_used.size == evidence.scans.size
  claim every scan in result { 0 <= scan < is_used.size and not is_used[scan] }
  claim every scan in result { is_in_time(evidence, step, scan) }
  claim ascend(result)
  claim every scan in 0..evidence.scans.size {
    if not is_used[scan] and is_in_time(evidence, step, scan) { result.has(scan) }
  }

  prove every later in 0..evidence.scans.size {
    every earlier in 0..later { evidence.scans[earlier].at <= evidence.scans[later].at }
  }

  first = evidence.scans.partition_point(scan => scan.at < step.from - memory)
  end = evidence.scans.partition_point(scan => scan.at <= step.to + scan_lag)
  prove every scan in 0..evidence.scans.size {
    (first <= scan < end) == is_in_time(evidence, step, scan)
  }

  var waiting = List<Int>()
  for scan in first..end {
    if not is_used[scan] { waiting.push(scan) }
  }

  waiting
}

// The simple reasons that are still open to a step. Pairs are many, so only those that fit are
// kept.
fn candidates(evidence: Evidence, step: Step, waiting: [Int], away: [Int]) -> List<Reason> {
  proved require every fall in away { 0 <= fall < evidence.steps.size }
  claim every reason in result { is_open(reason, waiting, away) }
  claim every reason in result {
    if reason is :put_back(lift) {
      every scan in waiting { not lifts.is_new(evidence, evidence.steps[lift], step, scan) }
    }
  }

  claim result.has(:no_change) and result.has(:bag)
  claim every scan in waiting { result.has(:item(scan)) }
  claim every one in waiting {
    every other in waiting {
      if weighs_like(evidence, step, :pair(one, other)) { result.has(:pair(one, other)) }
    }
  }

  claim every lift in away {
    if every scan in waiting { not lifts.is_new(evidence, evidence.steps[lift], step, scan) } {
      result.has(:put_back(lift))
    }
  }

  var found: List<Reason> = [:no_change, :bag]
  for fall in away {
    if not lifts.is_new_item(evidence, step, evidence.steps[fall], waiting) {
      found.push(:put_back(fall))
    }
  }

  for one in waiting {
    found.push(:item(one))
    left_over = step.grams - evidence.scans[one].grams
    for other in waiting {
      if one < other
          and (left_over - evidence.scans[other].grams).abs() <= evidence.settings.tolerance {
        found.push(:pair(one, other))
      }
    }
  }

  found
}

// Of the reasons that fit, prefers one that needs no late scan, then the simpler, then the closer.
fn likeliest(evidence: Evidence, step: Step, candidates: [Reason]) -> Reason {
  proved require every reason in candidates {
    reason is :no_change or adds_weight(evidence, reason)
  }

  claim if result is :unexplained {
    every reason in candidates { not weighs_like(evidence, step, reason) }
  } else {
    candidates.has(result) and weighs_like(evidence, step, result)
  }

  claim every reason in candidates {
    if weighs_like(evidence, step, reason) { not is_likelier(evidence, step, reason, result) }
  }

  fitting = candidates.filter(reason => fits(evidence, step, reason))
  fitting.min_by(
    each => (is_late(evidence, step, each), complexity(each), evidence.miss(step, each))
  ) else :unexplained
}

fn fits(evidence: Evidence, step: Step, reason: Reason) -> Bool {
  (step.grams > 0 or reason is :no_change)
    and reason is not :unexplained
    and evidence.miss(step, reason) <= evidence.settings.tolerance
}

fn is_late(evidence: Evidence, step: Step, reason: Reason) -> Bool {
  reason is :item(last) | :pair(_, last) and evidence.scans[last].at > step.to
}

table complexity(reason: Reason) -> Int {
  :item(_) or :put_back(_) or :no_change => 0
  :pair(_, _)                            => 1
  else                                   => 2
}

// The rest of this file states the rules for the prover. They call none of the search's code, so a
// slip there can't change them too.

// Whether the step at `at` weighs what its reason says that it should, within tolerance.
pub spec fn is_borne_out(evidence: Evidence, reasons: [Reason], at: Int) -> Bool {
  steps = evidence.steps
  scans = evidence.scans
  grams = steps[at].grams
  (least, most) = (grams - evidence.settings.tolerance, grams + evidence.settings.tolerance)
  match reasons[at] {
    :unexplained => true
    :no_change => least <= 0 <= most
    :bag => grams > 0 and least <= evidence.settings.bag <= most
    :item(scan) => grams > 0 and 0 <= scan < scans.size and least <= scans[scan].grams <= most
    :pair(one, other) => grams > 0
      and 0 <= one < other < scans.size
      and least <= scans[one].grams + scans[other].grams <= most
    :load(load) => loads.fits(evidence, steps[at], load)
      and ascend(load.scans)
      and every scan in load.scans { 0 <= scan < scans.size }
      and if load.extra is :fall(lift) { 0 <= lift < at and reasons[lift] == :lifted(at) }
    :lifted(back) => grams < 0
      and at < back < reasons.size
      and if reasons[back] is :load(load) {
        load.extra == :fall(at) and loads.fits(evidence, steps[back], load)
      } else {
        reasons[back] == :put_back(at) and least <= -steps[back].grams <= most
      }
    :put_back(lift) => grams > 0
      and 0 <= lift < at
      and reasons[lift] == :lifted(at)
      and least <= -steps[lift].grams <= most
    :moved(parcels) => grams < 0 and moves.grams_off(parcels, -grams) <= evidence.settings.tolerance
    :taken_off(added) => most < 0
      and 0 <= added < at
      and taking_off.is_still_on(evidence, reasons, added, at)
      and least <= -steps[added].grams <= most
    :suspect_fall => most < 0
      and any added in 0..at { taking_off.is_still_on(evidence, reasons, added, at) }
  }
}

// If anything could explain a step then it's explained, and nothing likelier is passed over.
pub spec fn has_the_likeliest(evidence: Evidence, reasons: [Reason], at: Int) -> Bool {
  step = evidence.steps[at]
  every other: Reason {
    if is_unspent(evidence, reasons, at, other)
        and is_timely(evidence, step, other)
        and weighs_like(evidence, step, other) {
      weighs_like(evidence, step, reasons[at])
        and not is_likelier(evidence, step, other, reasons[at])
    }
  }
}

// Whether the steps before `at` have left the scans or the fall that a reason names, and no new
// item has taken that fall's place.
spec fn is_unspent(evidence: Evidence, reasons: [Reason], at: Int, reason: Reason) -> Bool {
  match reason {
    :item(scan) => is_spare(reasons, at, scan)
    :pair(one, other) => is_spare(reasons, at, one) and is_spare(reasons, at, other)
    :put_back(fall) =>
      lifts.is_away(reasons, at, fall) and not lifts.fits_new_item(evidence, reasons, fall, at)
    else => true
  }
}

// Whether a step is within tolerance of no change, or of a weight that a reason would add.
spec fn weighs_like(evidence: Evidence, step: Step, reason: Reason) -> Bool {
  grams_off(evidence, step, reason) <= evidence.settings.tolerance
    and (reason is :no_change or (step.grams > 0 and adds_weight(evidence, reason)))
}

spec fn adds_weight(evidence: Evidence, reason: Reason) -> Bool {
  match reason {
    :item(_) | :bag => true
    :pair(one, other) => one < other
    :put_back(_) => weight_of(evidence, reason) > 0
    else => false
  }
}

spec fn is_likelier(evidence: Evidence, step: Step, one: Reason, other: Reason) -> Bool {
  (mine, theirs) = (rank(evidence, step, one), rank(evidence, step, other))
  mine < theirs
    or (mine == theirs and grams_off(evidence, step, one) < grams_off(evidence, step, other))
}

// The kinds of reason, from the likeliest.
spec fn rank(evidence: Evidence, step: Step, reason: Reason) -> Int {
  match reason {
    :no_change | :put_back(_) => 1
    :item(scan) if is_in_by(evidence, scan, step.to) => 1
    :pair(_, later) if is_in_by(evidence, later, step.to) => 2
    :bag => 3
    :item(_) => 4
    else => 5
  }
}

spec fn is_in_by(evidence: Evidence, scan: Int, time: Millis) -> Bool {
  0 <= scan < evidence.scans.size and evidence.scans[scan].at <= time
}

spec fn grams_off(evidence: Evidence, step: Step, reason: Reason) -> Grams {
  (step.grams - weight_of(evidence, reason)).abs()
}

spec fn weight_of(evidence: Evidence, reason: Reason) -> Grams {
  scans = evidence.scans
  match reason {
    :item(scan) => scans.get(scan)?.grams else 0
    :pair(one, other) => (scans.get(one)?.grams else 0) + (scans.get(other)?.grams else 0)
    :bag => Int(evidence.settings.bag)
    :put_back(fall) => -(evidence.steps.get(fall)?.grams else 0)
    else => 0
  }
}

// Nobody is suspected for bagging what they've scanned. If an added weight is unexplained, then
// every item of that weight from the five minutes before it has gone to explain another step.
pub spec fn spares_honest_shoppers(evidence: Evidence, reasons: [Reason]) -> Bool {
  every at, reason in reasons {
    step = evidence.steps[at]
    every index, scan in evidence.scans {
      is_recent = step.from - 300_000 <= scan.at <= step.to
      is_alike = step.grams > 0 and (step.grams - scan.grams).abs() <= evidence.settings.tolerance
      if reason is :unexplained and is_recent and is_alike { reasons.any(each => each.uses(index)) }
    }
  }
}

spec fn is_open(reason: Reason, waiting: [Int], away: [Int]) -> Bool {
  match reason {
    :item(scan) => waiting.has(scan)
    :pair(one, other) => one < other and waiting.has(one) and waiting.has(other)
    :put_back(lift) => away.has(lift)
    :no_change | :bag => true
    else => false
  }
}
