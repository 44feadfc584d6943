// Gives each step of a session its likely reason, taking them in the order that the lane met them.
import ./evidence { Evidence, ascend, is_in_time, is_timely, memory, scan_lag }
import ./lifts
import ./loads
import ./moves
import ./reasons { Load, Reason, is_spare, uses_each_scan_once }
import ./settling { Step }
import ./simple
import ./taking_off

part proofs/matching

// What's known of a step while there are later ones to match. A fall that isn't back may yet be.
type Finding = decided(Reason) | not_back

// How far a session's matching has got, and what the steps so far have left for the next one.
type Matcher {
  evidence: read Evidence,
  findings: List<Finding> = [],
  // Whether each scan has explained a step.
  is_used: List<Bool>,
  // The falls that the next step could bring back.
  away: List<Int> = [],
  // The unexplained rises that are on the scale.
  unexplained_rises: List<Int> = [],
}
  // If the session ended here, its reasons would hold up.
  claim is_well_matched(@evidence, so_far(@findings)) and has_no_hindsight(so_far(@findings))
  // The three lists agree with those reasons.
  claim marks_what_is_used(@evidence, so_far(@findings), @is_used)
  claim lists_what_is_away(@evidence, so_far(@findings), @away)
  claim lists_what_is_on(@evidence, so_far(@findings), @unexplained_rises)

pub fn explain(evidence: Evidence) -> List<Reason> {
  claim result.size == evidence.steps.size
  claim uses_each_scan_once(result)
  claim every at in 0..result.size { is_borne_out(evidence, result, at) }
  claim every at, reason in result { is_timely(evidence, evidence.steps[at], reason) }
  claim every at in 0..result.size { simple.has_the_likeliest(evidence, result, at) }
  claim every at in 0..result.size { loads.has_the_best_load(evidence, result, at) }
  claim every at in 0..result.size { moves.has_the_best_move(evidence, result, at) }
  claim simple.spares_honest_shoppers(evidence, result)
  claim taking_off.takes_off_the_latest(evidence, result)
  claim taking_off.excuses_no_fall_beside_unexplained(evidence, result)
  claim lifts.puts_back_no_new_item(evidence, result)
  claim moves.moves_only_known_goods(result)
  claim moves.moves_nothing_that_may_be_back(evidence, result)

  matched = match_in_order(evidence)
  reasons = moves.mark(evidence, matched)
  proof moves_change_no_match(evidence, matched, reasons)
  proof simple.honest_shoppers_are_spared(evidence, reasons)
  proof moves.known_goods_move_once(evidence, reasons)
  proof moves.nothing_moved_may_be_back(evidence, reasons)
  reasons
}

// Gives every reason but a move, since until the session ends any fall might come back.
fn match_in_order(evidence: Evidence) -> List<Reason> {
  claim result.size == evidence.steps.size and is_well_matched(evidence, result)
  claim every reason in result { reason is not :moved(_) }

  var matcher = Matcher { evidence, is_used: List.filled(evidence.scans.size, false) }
  for at, step in evidence.steps {
    invariant matcher.findings.size == at and identical(matcher.evidence, evidence)

    matcher.record(step, matcher.finding_for(step))
  }

  matcher.findings.map(finding => finding.in_the_end())
}

fn Finding.in_the_end(self) -> Reason {
  if self is :decided(reason) { reason } else { :unexplained }
}

// A simple reason comes first. Failing that, a fall may take a weight off, and a rise may be a
// load.
fn Matcher.finding_for(self, step: Step) -> Finding {
  spec at = @findings.size
  spec earlier = so_far(@findings)
  proved require at < @evidence.steps.size and step == @evidence.steps[at]
  claim suits(@evidence, earlier, result)

  usable = @usable_scans(step)
  likeliest = simple.likeliest(@evidence, step, usable, @away)
  proof simple.search_is_whole(@evidence, earlier, usable, @away, likeliest)
  if likeliest is some(reason) { return :decided(reason) }
  if step.grams < 0 {
    reason = taking_off.reason_for(@evidence, step, @unexplained_rises) else return :not_back
    return :decided(reason)
  }

  // A load is made of waiting items, and one whose scan is late isn't yet waiting.
  waiting = usable.filter(scan => @evidence.scans[scan].at <= step.to)
  found = loads.likeliest(@evidence, step, waiting, @away)
  reason = if found is some(load) { Reason.load(load) } else { Reason.unexplained }
  proof loads.search_is_whole(@evidence, earlier + [reason], at, waiting, @away, found)
  :decided(reason)
}

// The unused scans that are in time for a step, including those that are a little late.
fn Matcher.usable_scans(self, step: Step) -> List<Int> {
  claim every scan in result { 0 <= scan < @is_used.size and not @is_used[scan] }
  claim every scan in result { is_in_time(@evidence, step, scan) }
  claim ascend(result)
  claim every scan in 0..@evidence.scans.size {
    if not @is_used[scan] and is_in_time(@evidence, step, scan) { result.has(scan) }
  }

  prove every later in 0..@evidence.scans.size {
    every earlier in 0..later { @evidence.scans[earlier].at <= @evidence.scans[later].at }
  }

  first = @evidence.scans.partition_point(scan => scan.at < step.from - memory)
  end = @evidence.scans.partition_point(scan => scan.at <= step.to + scan_lag)
  prove every scan in 0..@evidence.scans.size {
    (first <= scan < end) == is_in_time(@evidence, step, scan)
  }

  var usable = List<Int>()
  for scan in first..end {
    if not @is_used[scan] { usable.push(scan) }
  }

  usable
}

// Adds the next step's finding, and brings the three lists up to date for the step after it.
fn Matcher.record(edit self, step: Step, take finding: Finding) {
  spec before = so_far(old @findings)
  proved require before.size < @evidence.steps.size and step == @evidence.steps[before.size]
  proved require suits(@evidence, before, finding)
  claim @findings.size == before.size + 1 and identical(@evidence, old @evidence)

  at = @findings.size
  if @evidence.empties_scale(step) { @unexplained_rises.clear() }
  match finding {
    :not_back => @away.push(at)
    :decided(:unexplained) => @unexplained_rises.push(at)
    :decided(:taken_off(added)) => @unexplained_rises.retain(rise => rise != added)
    :decided(reason) => {
      use_up(edit @is_used, reason.scans())

      // A fall only counts as a lift once its weight has come back.
      if reason.brings_back() is some(lift) {
        @findings[lift] = :decided(:lifted(at))
        @away.retain(fall => fall != lift)
      }
    }
  }

  if @evidence.steps.get(at + 1) is some(next) {
    @away.retain(fall => @evidence.steps[fall].to >= next.from - memory)
  }

  spec added = finding.in_the_end()
  @findings.push(finding)
  proof stays_well_matched(@evidence, before, added, so_far(@findings))
}

fn use_up(edit is_used: [Bool], scans: [Int]) {
  proved require every scan in scans { 0 <= scan < is_used.size }
  claim every scan, is_gone in is_used { is_gone == (old is_used[scan] or scans.has(scan)) }

  for scan in scans { is_used[scan] = true }
}

// The rest of this file states the rules for the prover. They call none of the search's code, so a
// slip there can't change them too.

// Whether the step at `at` weighs what its reason says that it should, within tolerance.
pub spec fn is_borne_out(evidence: Evidence, reasons: [Reason], at: Int) -> Bool {
  steps = evidence.steps
  scans = evidence.scans
  grams = steps[at].grams
  (least, most) = (grams - evidence.settings.tolerance, grams + evidence.settings.tolerance)
  match reasons[at] {
    :unexplained => true
    :no_change => least <= 0 <= most
    :bag => grams > 0 and least <= evidence.settings.bag <= most
    :item(scan) => grams > 0 and 0 <= scan < scans.size and least <= scans[scan].grams <= most
    :pair(one, other) => grams > 0
      and 0 <= one < other < scans.size
      and least <= scans[one].grams + scans[other].grams <= most
    :load(load) => loads.fits(evidence, steps[at], load)
      and ascend(load.scans)
      and every scan in load.scans { 0 <= scan < scans.size }
      and if load.extra is :fall(lift) { 0 <= lift < at and reasons[lift] == :lifted(at) }
    :lifted(back) => grams < 0
      and at < back < reasons.size
      and if reasons[back] is :load(load) {
        load.extra == :fall(at) and loads.fits(evidence, steps[back], load)
      } else {
        reasons[back] == :put_back(at) and least <= -steps[back].grams <= most
      }
    :put_back(lift) => grams > 0
      and 0 <= lift < at
      and reasons[lift] == :lifted(at)
      and least <= -steps[lift].grams <= most
    :moved(parcels) => grams < 0 and moves.grams_off(parcels, -grams) <= evidence.settings.tolerance
    :taken_off(added) => most < 0
      and 0 <= added < at
      and taking_off.is_still_on(evidence, reasons, added, at)
      and least <= -steps[added].grams <= most
    :suspect_fall => most < 0
      and any added in 0..at { taking_off.is_still_on(evidence, reasons, added, at) }
  }
}
