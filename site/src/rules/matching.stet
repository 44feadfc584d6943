// Gives each step of a session its likely reason, taking them in the order that the lane met them.
import ./loads { Load }
import ./moves { Parcel }
import ./sessions { Scan }
import ./settings { Settings }
import ./settling { Step }
import ./units { Grams, Millis, minute, second }

part proofs/matching

// A scan may reach the log this long after its item has settled on the scale.
const scan_lag = 2 * second

// A scan or a lift that's older than this no longer explains anything.
pub const memory = 5 * minute

// The numbers are positions among the session's scans and steps.
pub type Reason =
  | no_change
  | item(scan: Int)
  | pair(first: Int, second: Int)
  | bag
  | load(Load)
  | lifted(put_back: Int)
  | put_back(lifted: Int)
  | moved(List<Parcel>)
  | unexplained
  // An unexplained weight left the scale again, which explains neither step.
  | taken_off(added: Int)
  // Any other fall that began with an unexplained weight on the scale. It's no lift or move.
  | suspect_fall

pub fn Reason.is_unexplained(self) -> Bool { self is :unexplained | :taken_off(_) | :suspect_fall }

// Whether the lane has to allow for this, since no wait would excuse it.
pub fn Reason.counts_as_bag(self) -> Bool {
  self is :bag | :moved(_) | :load(Load { extra: :bag, .. })
}

// The lift that a rise brings back, alone or in a load.
pub fn Reason.brings_back(self) -> Int? {
  if self is :put_back(lift) | :load(Load { extra: :fall(lift), .. }) { lift } else { none }
}

pub fn Reason.scans(self) -> List<Int> {
  claim every scan: Int { result.has(scan) == @uses(scan) }

  match self {
    :item(scan) => [scan]
    :pair(one, other) => [one, other]
    :load(load) => load.scans
    else => []
  }
}

pub fn Reason.uses(self, scan: Int) -> Bool {
  match self {
    :item(only) => scan == only
    :pair(one, other) => scan == one or scan == other
    :load(load) => load.scans.has(scan)
    else => false
  }
}

// Being in order of time, a step only has to be compared with what's recent.
pub data Evidence { steps: List<Step>, scans: List<Scan>, settings: Settings }
  where steps.is_sorted_by(step => step.from) and scans.is_sorted_by(scan => scan.at)

// The change in weight that a reason would account for. A lift is only weighed as it comes back.
pub fn Evidence.expected(self, reason: Reason) -> Grams {
  match reason {
    :no_change | :lifted(_) | :unexplained | :suspect_fall => 0
    :item(scan) => @scans[scan].grams
    :pair(one, other) => @scans[one].grams + @scans[other].grams
    :bag => Int(@settings.bag)
    :load(load) => loads.weight(self, load)
    :moved(parcels) => -moves.weight(parcels)
    :put_back(step) | :taken_off(step) => -@steps[step].grams
  }
}

pub fn Evidence.empties_scale(self, step: Step) -> Bool {
  step.settled.abs() <= @settings.tolerance
}

pub fn Evidence.explain(self) -> List<Reason> {
  claim result.size == @steps.size
  claim uses_each_scan_once(result)
  claim every at in 0..result.size { is_borne_out(self, result, at) }
  claim every at, reason in result { is_timely(self, @steps[at], reason) }
  claim every at in 0..result.size { has_the_likeliest(self, result, at) }
  claim every at in 0..result.size { loads.has_the_best_load(self, result, at) }
  claim every at in 0..result.size { moves.has_the_best_move(self, result, at) }
  claim spares_honest_shoppers(self, result)
  claim takes_off_the_latest(self, result)
  claim excuses_no_fall_beside_unexplained(self, result)
  claim puts_back_no_new_item(self, result)
  claim moves.moves_only_known_goods(result)
  claim moves.moves_nothing_that_may_be_back(self, result)

  matched = @match_in_order()
  reasons = moves.mark(self, matched)
  proof moves_change_no_match(self, matched, reasons)
  proof honest_shoppers_are_spared(self, reasons)
  proof moves.known_goods_move_once(self, reasons)
  proof moves.nothing_moved_may_be_back(self, reasons)
  reasons
}

// A move is still unexplained here, since until the session ends it might come back.
fn Evidence.match_in_order(self) -> List<Reason> {
  claim result.size == @steps.size and is_well_matched(self, result)
  claim every reason in result { reason is not :moved(_) }

  var reasons = List<Reason>(), is_used = List.filled(@scans.size, false)

  // The falls that could still come back, and the unexplained rises that are on the scale.
  var away = List<Int>(), on_scale = List<Int>()
  for at, step in @steps {
    // The reasons so far hold up.
    invariant reasons.size == at and is_well_matched(self, reasons)

    // The marks on the scans agree with them.
    invariant every scan, is_gone in is_used { is_gone == not is_spare(reasons, at, scan) }

    // So do the two lists of steps, though `away` may have falls that have just grown too old.
    invariant lists_what_is_on(self, reasons, on_scale)
    invariant every fall in away {
      0 <= fall < at and reasons[fall] is :unexplained and @steps[fall].grams < 0
    }

    invariant every fall in 0..at {
      if at < @steps.size and could_come_back(self, reasons, at, fall) { away.has(fall) }
    }

    away.retain(fall => @steps[fall].to >= step.from - memory)
    reason = @reason_for(step, reasons, is_used, away, on_scale)
    match reason {
      :item(scan) => is_used[scan] = true
      :pair(one, other) => {
        is_used[one] = true
        is_used[other] = true
      }
      :load(load) => use_up(edit is_used, load.scans)
      :taken_off(added) => on_scale.retain(other => other != added)
      else => {}
    }

    // A fall only counts as a lift once its weight has come back.
    spec before = reasons
    if reason.brings_back() is some(lift) {
      reasons[lift] = :lifted(at)
      away.retain(fall => fall != lift)
    }

    if @empties_scale(step) { on_scale.clear() }
    if reason is :unexplained and step.grams > 0 { on_scale.push(at) }
    if reason is :unexplained and step.grams < 0 { away.push(at) }
    reasons.push(reason)
    proof stays_well_matched(self, before, reasons[at], reasons)
  }

  reasons
}

fn use_up(edit is_used: [Bool], scans: [Int]) {
  proved require every scan in scans { 0 <= scan < is_used.size }
  claim every scan, is_gone in is_used { is_gone == (old is_used[scan] or scans.has(scan)) }

  for scan in scans { is_used[scan] = true }
}

// The reason for the step that follows those which have the `earlier` ones.
fn Evidence.reason_for(
  self,
  step: Step,
  earlier: [Reason],
  is_used: [Bool],
  away: [Int],
  on_scale: [Int],
) -> Reason {
  spec at = earlier.size
  proved require at < @steps.size and step == @steps[at]
  proved require every reason in earlier {
    reason is not :moved(_) and if reason is :lifted(back) { back < at }
  }

  proved require is_used.size == @scans.size
  proved require every scan, is_gone in is_used { is_gone == not is_spare(earlier, at, scan) }
  proved require lists_what_is_away(self, earlier, away)
  proved require lists_what_is_on(self, earlier, on_scale)

  claim comes_next(self, earlier, result)

  waiting = @waiting_scans(step, is_used)
  open = @candidates(step, waiting, away)
  simple = @likeliest(step, open)
  prove every other: Reason {
    if is_unspent(self, earlier + [simple], at, other)
        and is_timely(self, step, other)
        and weighs_like(self, step, other) {
      open.has(other)
    }
  }

  prove has_the_likeliest(self, earlier + [simple], at)
  if simple is not :unexplained { return simple }
  if step.grams < 0 { return @reason_for_fall(step, on_scale) }

  // No scan in a load may be late.
  on_time = waiting.filter(scan => @scans[scan].at <= step.to)
  found = loads.likeliest(self, step, on_time, away)
  reason = if found is some(load) { Reason.load(load) } else { Reason.unexplained }
  proof loads.search_is_whole(self, earlier + [reason], at, on_time, away, found)
  reason
}

fn Evidence.waiting_scans(self, step: Step, is_used: [Bool]) -> List<Int> {
  require is_used.size == @scans.size
  claim every scan in result { 0 <= scan < is_used.size and not is_used[scan] }
  claim every scan in result { is_in_time(self, step, scan) }
  claim loads.ascend(result)
  claim every scan in 0..@scans.size {
    if not is_used[scan] and is_in_time(self, step, scan) { result.has(scan) }
  }

  prove every later in 0..@scans.size {
    every earlier in 0..later { @scans[earlier].at <= @scans[later].at }
  }

  first = @scans.partition_point(scan => scan.at < step.from - memory)
  end = @scans.partition_point(scan => scan.at <= step.to + scan_lag)
  prove every scan in 0..@scans.size { (first <= scan < end) == is_in_time(self, step, scan) }

  var waiting = List<Int>()
  for scan in first..end {
    if not is_used[scan] { waiting.push(scan) }
  }

  waiting
}

// The simple reasons that are still open to a step. Pairs are many, so only those that fit are
// kept.
fn Evidence.candidates(self, step: Step, waiting: [Int], away: [Int]) -> List<Reason> {
  proved require every fall in away { 0 <= fall < @steps.size }
  claim every reason in result { is_open(reason, waiting, away) }
  claim every reason in result {
    if reason is :put_back(lift) {
      every scan in waiting { not is_new(self, @steps[lift], step, scan) }
    }
  }

  claim result.has(:no_change) and result.has(:bag)
  claim every scan in waiting { result.has(:item(scan)) }
  claim every one in waiting {
    every other in waiting {
      if weighs_like(self, step, :pair(one, other)) { result.has(:pair(one, other)) }
    }
  }

  claim every lift in away {
    if every scan in waiting { not is_new(self, @steps[lift], step, scan) } {
      result.has(:put_back(lift))
    }
  }

  var found: List<Reason> = [:no_change, :bag]
  for fall in away {
    if not @is_new_item(step, @steps[fall], waiting) { found.push(:put_back(fall)) }
  }

  for one in waiting {
    found.push(:item(one))
    left_over = step.grams - @scans[one].grams
    for other in waiting {
      if one < other and (left_over - @scans[other].grams).abs() <= @settings.tolerance {
        found.push(:pair(one, other))
      }
    }
  }

  found
}

// Whether a rise fits an item that was scanned since a fall began, and so doesn't put that back.
fn Evidence.is_new_item(self, rise: Step, fall: Step, waiting: [Int]) -> Bool {
  claim result == any scan in waiting { is_new(self, fall, rise, scan) }

  waiting.any(scan => {
    fall.from <= @scans[scan].at <= rise.to and @miss(rise, :item(scan)) <= @settings.tolerance
  })
}

// Of the reasons that fit, prefers one that needs no late scan, then the simpler, then the closer.
fn Evidence.likeliest(self, step: Step, candidates: [Reason]) -> Reason {
  proved require every reason in candidates { reason is :no_change or adds_weight(self, reason) }
  claim if result is :unexplained {
    every reason in candidates { not weighs_like(self, step, reason) }
  } else {
    candidates.has(result) and weighs_like(self, step, result)
  }

  claim every reason in candidates {
    if weighs_like(self, step, reason) { not is_likelier(self, step, reason, result) }
  }

  fitting = candidates.filter(reason => @fits(step, reason))
  fitting.min_by(each => (@is_late(step, each), complexity(each), @miss(step, each)))
    else :unexplained
}

// A fall takes off the latest unexplained weight on the scale that's within tolerance of it. Only
// with none on the scale is it left unexplained, for a later rise to put back.
fn Evidence.reason_for_fall(self, fall: Step, on_scale: [Int]) -> Reason {
  proved require loads.ascend(on_scale)
  proved require every added in on_scale { 0 <= added < @steps.size }
  claim match result {
    :taken_off(added) =>
      on_scale.has(added) and (fall.grams + @steps[added].grams).abs() <= @settings.tolerance
    :suspect_fall => on_scale.size > 0
    :unexplained => on_scale.size == 0
    else => false
  }

  claim every added in on_scale {
    if (fall.grams + @steps[added].grams).abs() <= @settings.tolerance {
      result is :taken_off(latest) and added <= latest
    }
  }

  for added in reverse on_scale {
    if @miss(fall, :taken_off(added)) <= @settings.tolerance { return :taken_off(added) }
  }

  if on_scale.is_empty() { :unexplained } else { :suspect_fall }
}

fn Evidence.fits(self, step: Step, reason: Reason) -> Bool {
  (step.grams > 0 or reason is :no_change)
    and reason is not :unexplained
    and @miss(step, reason) <= @settings.tolerance
}

fn Evidence.miss(self, step: Step, reason: Reason) -> Grams {
  (step.grams - @expected(reason)).abs()
}

fn Evidence.is_late(self, step: Step, reason: Reason) -> Bool {
  reason is :item(last) | :pair(_, last) and @scans[last].at > step.to
}

table complexity(reason: Reason) -> Int {
  :item(_) or :put_back(_) or :no_change => 0
  :pair(_, _)                            => 1
  else                                   => 2
}

// The rest of this file states the rules for the prover. They call none of the search's code, so a
// slip there can't change them too.

pub spec fn uses_each_scan_once(reasons: [Reason]) -> Bool {
  every later in 0..reasons.size {
    every earlier in 0..later {
      match reasons[later] {
        :item(scan) => not reasons[earlier].uses(scan)
        :pair(one, other) => not reasons[earlier].uses(one) and not reasons[earlier].uses(other)
        :load(load) => every scan in load.scans { not reasons[earlier].uses(scan) }
        else => true
      }
    }
  }
}

// Whether the step at `at` weighs what its reason says that it should, within tolerance.
pub spec fn is_borne_out(evidence: Evidence, reasons: [Reason], at: Int) -> Bool {
  steps = evidence.steps
  scans = evidence.scans
  grams = steps[at].grams
  (least, most) = (grams - evidence.settings.tolerance, grams + evidence.settings.tolerance)
  match reasons[at] {
    :unexplained => true
    :no_change => least <= 0 <= most
    :bag => grams > 0 and least <= evidence.settings.bag <= most
    :item(scan) => grams > 0 and 0 <= scan < scans.size and least <= scans[scan].grams <= most
    :pair(one, other) => grams > 0
      and 0 <= one < other < scans.size
      and least <= scans[one].grams + scans[other].grams <= most
    :load(load) => loads.fits(evidence, steps[at], load)
      and loads.ascend(load.scans)
      and every scan in load.scans { 0 <= scan < scans.size }
      and if load.extra is :fall(lift) { 0 <= lift < at and reasons[lift] == :lifted(at) }
    :lifted(back) => grams < 0
      and at < back < reasons.size
      and if reasons[back] is :load(load) {
        load.extra == :fall(at) and loads.fits(evidence, steps[back], load)
      } else {
        reasons[back] == :put_back(at) and least <= -steps[back].grams <= most
      }
    :put_back(lift) => grams > 0
      and 0 <= lift < at
      and reasons[lift] == :lifted(at)
      and least <= -steps[lift].grams <= most
    :moved(parcels) => grams < 0 and moves.grams_off(parcels, -grams) <= evidence.settings.tolerance
    :taken_off(added) => most < 0
      and 0 <= added < at
      and is_still_on(evidence, reasons, added, at)
      and least <= -steps[added].grams <= most
    :suspect_fall => most < 0 and any added in 0..at { is_still_on(evidence, reasons, added, at) }
  }
}

// Whether the scans or the lift that a reason names are near enough in time to explain a step. A
// lift's own step is covered by that of its put-back.
pub spec fn is_timely(evidence: Evidence, step: Step, reason: Reason) -> Bool {
  match reason {
    :item(scan) => is_in_time(evidence, step, scan)
    :pair(one, other) => is_in_time(evidence, step, one) and is_in_time(evidence, step, other)
    :put_back(lift) => is_recent_fall(evidence, step, lift)
    :load(load) => every scan in load.scans { loads.is_on_time(evidence, step, scan) }
      and if load.extra is :fall(lift) { is_recent_fall(evidence, step, lift) }
    else => true
  }
}

spec fn is_recent_fall(evidence: Evidence, step: Step, lift: Int) -> Bool {
  evidence.steps.get(lift) is some(fall) and step.from - fall.to <= 300_000
}

// A scan may be five minutes old, or two seconds late.
spec fn is_in_time(evidence: Evidence, step: Step, scan: Int) -> Bool {
  0 <= scan < evidence.scans.size
    and step.from - 300_000 <= evidence.scans[scan].at <= step.to + 2000
}

// If anything could explain a step then it's explained, and nothing likelier is passed over.
pub spec fn has_the_likeliest(evidence: Evidence, reasons: [Reason], at: Int) -> Bool {
  step = evidence.steps[at]
  every other: Reason {
    if is_unspent(evidence, reasons, at, other)
        and is_timely(evidence, step, other)
        and weighs_like(evidence, step, other) {
      weighs_like(evidence, step, reasons[at])
        and not is_likelier(evidence, step, other, reasons[at])
    }
  }
}

// Whether the steps before `at` have left the scans or the fall that a reason names, and no new
// item has taken that fall's place.
spec fn is_unspent(evidence: Evidence, reasons: [Reason], at: Int, reason: Reason) -> Bool {
  match reason {
    :item(scan) => is_spare(reasons, at, scan)
    :pair(one, other) => is_spare(reasons, at, one) and is_spare(reasons, at, other)
    :put_back(fall) => is_away(reasons, at, fall) and not fits_new_item(evidence, reasons, fall, at)
    else => true
  }
}

// Whether a step had no explanation yet when the one at `at` came. A move only gets its own later.
spec fn is_away(reasons: [Reason], at: Int, fall: Int) -> Bool {
  0 <= fall < at
    and (reasons[fall] is :unexplained | :moved(_)
      or (reasons[fall] is :lifted(back) and back >= at))
}

pub spec fn could_come_back(evidence: Evidence, reasons: [Reason], at: Int, fall: Int) -> Bool {
  is_away(reasons, at, fall)
    and evidence.steps[fall].grams < 0
    and is_recent_fall(evidence, evidence.steps[at], fall)
}

pub spec fn is_spare(reasons: [Reason], at: Int, scan: Int) -> Bool {
  every earlier in 0..at { not reasons[earlier].uses(scan) }
}

// Whether a step is within tolerance of no change, or of a weight that a reason would add.
spec fn weighs_like(evidence: Evidence, step: Step, reason: Reason) -> Bool {
  grams_off(evidence, step, reason) <= evidence.settings.tolerance
    and (reason is :no_change or (step.grams > 0 and adds_weight(evidence, reason)))
}

spec fn adds_weight(evidence: Evidence, reason: Reason) -> Bool {
  match reason {
    :item(_) | :bag => true
    :pair(one, other) => one < other
    :put_back(_) => weight_of(evidence, reason) > 0
    else => false
  }
}

spec fn is_likelier(evidence: Evidence, step: Step, one: Reason, other: Reason) -> Bool {
  (mine, theirs) = (rank(evidence, step, one), rank(evidence, step, other))
  mine < theirs
    or (mine == theirs and grams_off(evidence, step, one) < grams_off(evidence, step, other))
}

// The kinds of reason, from the likeliest.
spec fn rank(evidence: Evidence, step: Step, reason: Reason) -> Int {
  match reason {
    :no_change | :put_back(_) => 1
    :item(scan) if is_in_by(evidence, scan, step.to) => 1
    :pair(_, later) if is_in_by(evidence, later, step.to) => 2
    :bag => 3
    :item(_) => 4
    else => 5
  }
}

spec fn is_in_by(evidence: Evidence, scan: Int, time: Millis) -> Bool {
  0 <= scan < evidence.scans.size and evidence.scans[scan].at <= time
}

spec fn grams_off(evidence: Evidence, step: Step, reason: Reason) -> Grams {
  (step.grams - weight_of(evidence, reason)).abs()
}

spec fn weight_of(evidence: Evidence, reason: Reason) -> Grams {
  scans = evidence.scans
  match reason {
    :item(scan) => scans.get(scan)?.grams else 0
    :pair(one, other) => (scans.get(one)?.grams else 0) + (scans.get(other)?.grams else 0)
    :bag => Int(evidence.settings.bag)
    :put_back(fall) => -(evidence.steps.get(fall)?.grams else 0)
    else => 0
  }
}

// Nobody is suspected for bagging what they've scanned. If an added weight is unexplained, then
// every item of that weight from the five minutes before it has gone to explain another step.
pub spec fn spares_honest_shoppers(evidence: Evidence, reasons: [Reason]) -> Bool {
  every at, reason in reasons {
    step = evidence.steps[at]
    every index, scan in evidence.scans {
      is_recent = step.from - 300_000 <= scan.at <= step.to
      is_alike = step.grams > 0 and (step.grams - scan.grams).abs() <= evidence.settings.tolerance
      if reason is :unexplained and is_recent and is_alike { reasons.any(each => each.uses(index)) }
    }
  }
}

// An item that's scanned and bagged after a fall never passes for that fall's weight coming back.
pub spec fn puts_back_no_new_item(evidence: Evidence, reasons: [Reason]) -> Bool {
  every at, reason in reasons {
    if reason is :put_back(fall) { not fits_new_item(evidence, reasons, fall, at) }
  }
}

spec fn fits_new_item(evidence: Evidence, reasons: [Reason], fall: Int, at: Int) -> Bool {
  rise = evidence.steps[at]
  any scan in 0..evidence.scans.size {
    is_new(evidence, evidence.steps[fall], rise, scan)
      and is_in_time(evidence, rise, scan)
      and is_spare(reasons, at, scan)
  }
}

// Whether an item fits a rise, and was scanned from a fall's beginning to that rise's settling.
spec fn is_new(evidence: Evidence, fall: Step, rise: Step, scan: Int) -> Bool {
  evidence.scans.get(scan) is some(item)
    and fall.from <= item.at <= rise.to
    and (rise.grams - item.grams).abs() <= evidence.settings.tolerance
}

// A fall that's within tolerance of no change is a knock. Any other takes off the latest
// unexplained weight on the scale that's like it, and is suspect if those there are all unlike it.
pub spec fn takes_off_the_latest(evidence: Evidence, reasons: [Reason]) -> Bool {
  every fall in 0..reasons.size { takes_off_rightly(evidence, reasons, fall) }
}

spec fn takes_off_rightly(evidence: Evidence, reasons: [Reason], fall: Int) -> Bool {
  if -evidence.settings.tolerance <= evidence.steps[fall].grams < 0 {
    reasons[fall] is :no_change
  } else if evidence.steps[fall].grams < 0 {
    every added in 0..fall {
      if is_still_on(evidence, reasons, added, fall) {
        if undoes(evidence, fall, added) {
          reasons[fall] is :taken_off(latest) and added <= latest
        } else {
          reasons[fall] is :taken_off(_) | :suspect_fall
        }
      }
    }
  }
}

// Nothing that's picked up while an unexplained weight is on the scale is excused as a lift or a
// move. So between such a weight and either of those, it was taken off or the scale was emptied.
pub spec fn excuses_no_fall_beside_unexplained(evidence: Evidence, reasons: [Reason]) -> Bool {
  (steps, tolerance) = (evidence.steps, evidence.settings.tolerance)
  every lift in 0..reasons.size {
    every added in 0..lift {
      if reasons[lift] is :lifted(_) | :moved(_)
          and reasons[added] is :unexplained
          and steps[added].grams > 0 {
        any between in added + 1..lift {
          reasons[between] == :taken_off(added) or -tolerance <= steps[between].settled <= tolerance
        }
      }
    }
  }
}

// Whether one step is a fall that's within tolerance of the weight that another added.
spec fn undoes(evidence: Evidence, fall: Int, added: Int) -> Bool {
  (off, on) = (-evidence.steps[fall].grams, evidence.steps[added].grams)
  off > 0 and on > 0 and (off - on).abs() <= evidence.settings.tolerance
}

// Whether a step is an unexplained rise, and none of those between it and `at` has taken it off or
// emptied the scale.
spec fn is_still_on(evidence: Evidence, reasons: [Reason], added: Int, at: Int) -> Bool {
  reasons[added] is :unexplained
    and evidence.steps[added].grams > 0
    and every later in added + 1..at {
      reasons[later] != :taken_off(added)
        and evidence.steps[later].settled.abs() > evidence.settings.tolerance
    }
}

spec fn is_open(reason: Reason, waiting: [Int], away: [Int]) -> Bool {
  match reason {
    :item(scan) => waiting.has(scan)
    :pair(one, other) => one < other and waiting.has(one) and waiting.has(other)
    :put_back(lift) => away.has(lift)
    :no_change | :bag => true
    else => false
  }
}
