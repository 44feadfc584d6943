// Gives each step of a session its likely reason, taking them in the order that the lane met them.
import ./evidence { Evidence, ascend, is_in_time, is_timely, memory, scan_lag }
import ./lifts
import ./loads
import ./moves
import ./reasons { Load, Reason, is_spare, uses_each_scan_once }
import ./settling { Step }
import ./simple
import ./taking_off

part proofs/matching

pub fn explain(evidence: Evidence) -> List<Reason> {
  claim result.size == evidence.steps.size
  claim uses_each_scan_once(result)
  claim every at in 0..result.size { is_borne_out(evidence, result, at) }
  claim every at, reason in result { is_timely(evidence, evidence.steps[at], reason) }
  claim every at in 0..result.size { simple.has_the_likeliest(evidence, result, at) }
  claim every at in 0..result.size { loads.has_the_best_load(evidence, result, at) }
  claim every at in 0..result.size { moves.has_the_best_move(evidence, result, at) }
  claim simple.spares_honest_shoppers(evidence, result)
  claim taking_off.takes_off_the_latest(evidence, result)
  claim taking_off.excuses_no_fall_beside_unexplained(evidence, result)
  claim lifts.puts_back_no_new_item(evidence, result)
  claim moves.moves_only_known_goods(result)
  claim moves.moves_nothing_that_may_be_back(evidence, result)

  matched = match_in_order(evidence)
  reasons = moves.mark(evidence, matched)
  proof moves_change_no_match(evidence, matched, reasons)
  proof simple.honest_shoppers_are_spared(evidence, reasons)
  proof moves.known_goods_move_once(evidence, reasons)
  proof moves.nothing_moved_may_be_back(evidence, reasons)
  reasons
}

// A move is still unexplained here, since until the session ends it might come back.
fn match_in_order(evidence: Evidence) -> List<Reason> {
  claim result.size == evidence.steps.size and is_well_matched(evidence, result)
  claim every reason in result { reason is not :moved(_) }

  var reasons = List<Reason>(), is_used = List.filled(evidence.scans.size, false)

  // The falls that could still come back, and the unexplained rises that are on the scale.
  var away = List<Int>(), unexplained_rises = List<Int>()
  for at, step in evidence.steps {
    // The reasons so far hold up.
    invariant reasons.size == at and is_well_matched(evidence, reasons)

    // The marks on the scans agree with them.
    invariant every scan, is_gone in is_used { is_gone == not is_spare(reasons, at, scan) }

    // So do the two lists of steps, though `away` may have falls that have just grown too old.
    invariant lists_what_is_on(evidence, reasons, unexplained_rises)
    invariant every fall in away {
      0 <= fall < at and reasons[fall] is :unexplained and evidence.steps[fall].grams < 0
    }

    invariant every fall in 0..at {
      if at < evidence.steps.size and lifts.could_come_back(evidence, reasons, at, fall) {
        away.has(fall)
      }
    }

    away.retain(fall => evidence.steps[fall].to >= step.from - memory)
    reason = reason_for(evidence, step, reasons, is_used, away, unexplained_rises)
    match reason {
      :item(scan) => is_used[scan] = true
      :pair(one, other) => {
        is_used[one] = true
        is_used[other] = true
      }
      :load(load) => use_up(edit is_used, load.scans)
      :taken_off(added) => unexplained_rises.retain(other => other != added)
      else => {}
    }

    // A fall only counts as a lift once its weight has come back.
    spec before = reasons
    if reason.brings_back() is some(lift) {
      reasons[lift] = :lifted(at)
      away.retain(fall => fall != lift)
    }

    if evidence.empties_scale(step) { unexplained_rises.clear() }
    if reason is :unexplained and step.grams > 0 { unexplained_rises.push(at) }
    if reason is :unexplained and step.grams < 0 { away.push(at) }
    reasons.push(reason)
    proof stays_well_matched(evidence, before, reasons[at], reasons)
  }

  reasons
}

fn use_up(edit is_used: [Bool], scans: [Int]) {
  proved require every scan in scans { 0 <= scan < is_used.size }
  claim every scan, is_gone in is_used { is_gone == (old is_used[scan] or scans.has(scan)) }

  for scan in scans { is_used[scan] = true }
}

// The reason for the step that follows those which have the `earlier` ones.
fn reason_for(
  evidence: Evidence,
  step: Step,
  earlier: [Reason],
  is_used: [Bool],
  away: [Int],
  unexplained_rises: [Int],
) -> Reason {
  spec at = earlier.size
  proved require at < evidence.steps.size and step == evidence.steps[at]
  proved require every reason in earlier {
    reason is not :moved(_) and if reason is :lifted(back) { back < at }
  }

  proved require is_used.size == evidence.scans.size
  proved require every scan, is_gone in is_used { is_gone == not is_spare(earlier, at, scan) }
  proved require lists_what_is_away(evidence, earlier, away)
  proved require lists_what_is_on(evidence, earlier, unexplained_rises)

  claim comes_next(evidence, earlier, result)

  usable = usable_scans(evidence, step, is_used)
  if simple.likeliest(evidence, step, usable, away) is some(reason) { return reason }
  if step.grams < 0 {
    return taking_off.reason_for(evidence, step, unexplained_rises)
  }

  // A load is made of waiting items, and one whose scan is late isn't yet waiting.
  waiting = usable.filter(scan => evidence.scans[scan].at <= step.to)
  found = loads.likeliest(evidence, step, waiting, away)
  reason = if found is some(load) { Reason.load(load) } else { Reason.unexplained }
  proof loads.search_is_whole(evidence, earlier + [reason], at, waiting, away, found)
  reason
}

// The unused scans that are in time for a step, including those that are a little late.
fn usable_scans(evidence: Evidence, step: Step, is_used: [Bool]) -> List<Int> {
  require is_used.size == evidence.scans.size
  claim every scan in result { 0 <= scan < is_used.size and not is_used[scan] }
  claim every scan in result { is_in_time(evidence, step, scan) }
  claim ascend(result)
  claim every scan in 0..evidence.scans.size {
    if not is_used[scan] and is_in_time(evidence, step, scan) { result.has(scan) }
  }

  prove every later in 0..evidence.scans.size {
    every earlier in 0..later { evidence.scans[earlier].at <= evidence.scans[later].at }
  }

  first = evidence.scans.partition_point(scan => scan.at < step.from - memory)
  end = evidence.scans.partition_point(scan => scan.at <= step.to + scan_lag)
  prove every scan in 0..evidence.scans.size {
    (first <= scan < end) == is_in_time(evidence, step, scan)
  }

  var usable = List<Int>()
  for scan in first..end {
    if not is_used[scan] { usable.push(scan) }
  }

  usable
}

// The rest of this file states the rules for the prover. They call none of the search's code, so a
// slip there can't change them too.

// Whether the step at `at` weighs what its reason says that it should, within tolerance.
pub spec fn is_borne_out(evidence: Evidence, reasons: [Reason], at: Int) -> Bool {
  steps = evidence.steps
  scans = evidence.scans
  grams = steps[at].grams
  (least, most) = (grams - evidence.settings.tolerance, grams + evidence.settings.tolerance)
  match reasons[at] {
    :unexplained => true
    :no_change => least <= 0 <= most
    :bag => grams > 0 and least <= evidence.settings.bag <= most
    :item(scan) => grams > 0 and 0 <= scan < scans.size and least <= scans[scan].grams <= most
    :pair(one, other) => grams > 0
      and 0 <= one < other < scans.size
      and least <= scans[one].grams + scans[other].grams <= most
    :load(load) => loads.fits(evidence, steps[at], load)
      and ascend(load.scans)
      and every scan in load.scans { 0 <= scan < scans.size }
      and if load.extra is :fall(lift) { 0 <= lift < at and reasons[lift] == :lifted(at) }
    :lifted(back) => grams < 0
      and at < back < reasons.size
      and if reasons[back] is :load(load) {
        load.extra == :fall(at) and loads.fits(evidence, steps[back], load)
      } else {
        reasons[back] == :put_back(at) and least <= -steps[back].grams <= most
      }
    :put_back(lift) => grams > 0
      and 0 <= lift < at
      and reasons[lift] == :lifted(at)
      and least <= -steps[lift].grams <= most
    :moved(parcels) => grams < 0 and moves.grams_off(parcels, -grams) <= evidence.settings.tolerance
    :taken_off(added) => most < 0
      and 0 <= added < at
      and taking_off.is_still_on(evidence, reasons, added, at)
      and least <= -steps[added].grams <= most
    :suspect_fall => most < 0
      and any added in 0..at { taking_off.is_still_on(evidence, reasons, added, at) }
  }
}
