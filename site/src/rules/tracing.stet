// A session with its steps found and explained. The page draws nothing but Traces, and the three
// rules of the specification are claims on that type.
import ./evidence { Evidence, is_timely, memory }
import ./lifts
import ./loads
import ./matching
import ./moves
import ./reasons { Reason, is_spare, uses_each_scan_once }
import ./sessions { Scan, Session }
import ./settings { Settings }
import ./settling { Plateau, Step }
import ./simple
import ./taking_off
import ./units { Grams, Millis }

pub type Trace {
  pub readonly session: Session,
  pub readonly plateaus: List<Plateau>,
  pub readonly evidence: Evidence,
  pub readonly reasons: List<Reason>,
}
  claim @reasons.size == @evidence.steps.size and @evidence.scans == @session.scans
  // The settled weights are this session's, in order, with none missed.
  claim every plateau in @plateaus { settling.is_settled(@session, plateau, @evidence.settings) }
  claim settling.follow_each_other(@plateaus)
  claim settling.misses_no_stillness(@session, @plateaus, @evidence.settings)
  // The steps are what lies between them, so the scale holds still after one before the next
  // begins.
  claim settling.join_up(@evidence.steps, @plateaus)
  claim every step in @evidence.steps { @session.from < step.from <= step.to < @session.to }
  claim every later, step in @evidence.steps {
    every earlier in 0..later {
      @evidence.steps[earlier].to + @evidence.settings.hold <= step.from
    }
  }
  // Each scanned item explains at most one added weight.
  claim uses_each_scan_once(@reasons)
  // The steps add up exactly to the last settled weight minus the first.
  claim if @plateaus.size > 0 {
    @evidence.steps.sum(step => step.grams)
      == @plateaus[@plateaus.size - 1].grams - @plateaus[0].grams
  }
  // A step with no explanation within tolerance stays unexplained.
  claim every at in 0..@reasons.size { matching.is_borne_out(@evidence, @reasons, at) }
  claim every at, reason in @reasons { is_timely(@evidence, @evidence.steps[at], reason) }
  // A step that has one gets the likeliest, be it an item, a pair, a bag, a lift or a knock.
  claim every at in 0..@reasons.size { simple.has_the_likeliest(@evidence, @reasons, at) }
  // Failing those, a rise gets the best load that fits it, and a fall the closest move.
  claim every at in 0..@reasons.size { loads.has_the_best_load(@evidence, @reasons, at) }
  claim every at in 0..@reasons.size { moves.has_the_best_move(@evidence, @reasons, at) }
  // Only goods that were accounted for going on are excused as moved, and each at most once.
  claim moves.moves_only_known_goods(@reasons)
  // No fall is excused as a move when the next thing to go on the scale is unexplained.
  claim moves.moves_nothing_that_may_be_back(@evidence, @reasons)
  claim simple.spares_honest_shoppers(@evidence, @reasons)
  claim lifts.puts_back_no_new_item(@evidence, @reasons)
  // Nothing that's picked up while an unexplained weight is on the scale is excused as a lift or a
  // move.
  claim taking_off.takes_off_the_latest(@evidence, @reasons)
  claim taking_off.excuses_no_fall_beside_unexplained(@evidence, @reasons)

pub fn Trace.new(session: Session, settings: Settings) -> Trace {
  claim result.session == session and result.evidence.settings == settings

  plateaus = settling.find_plateaus(session, settings)
  steps = settling.steps_between(plateaus)
  prove every next in 1..steps.size { steps[next - 1].from <= steps[next].from }
  evidence = Evidence { steps, scans: session.scans, settings }
  reasons = matching.explain(evidence)
  Trace { session, plateaus, evidence, reasons }
}

pub fn Trace.steps(self) -> [Step] { @evidence.steps }

pub fn Trace.step_total(self) -> Grams { @steps().sum(step => step.grams) }

// The step that each scan explains, if it explains any.
pub fn Trace.steps_by_scan(self) -> List<Int?> {
  claim result.size == @session.scans.size
  claim every scan, found in result {
    if found is some(step) {
      0 <= step < @reasons.size and @reasons[step].uses(scan)
    } else {
      not @reasons.any(reason => reason.uses(scan))
    }
  }

  var steps = List<Int?>.filled(@session.scans.size, none)
  for step, reason in @reasons {
    invariant every scan, found in steps {
      if found is some(user) {
        0 <= user < step and @reasons[user].uses(scan)
      } else {
        is_spare(@reasons, step, scan)
      }
    }

    spec before = steps
    used = reason.scans()
    for done, scan in used {
      invariant every other, found in steps {
        found == if used[..done].has(other) { some(step) } else { before[other] }
      }

      steps[scan] = step
    }
  }

  steps
}

// How far a step is from the weight that explains it. A lift is as far off as its return.
pub fn Trace.off_by(self, index: Int) -> Grams? {
  if @reasons[index].is_unexplained() { return none }

  weighed = if @reasons[index] is :lifted(back) { back } else { index }
  @steps()[weighed].grams - @evidence.expected(@reasons[weighed])
}

// Whether the scale stayed within tolerance of its old weight all through a step.
pub fn Trace.is_drift(self, index: Int) -> Bool {
  require 0 <= index < @reasons.size
  claim result == only_drifts(self, index)

  (step, before) = (@steps()[index], @plateaus[index].grams)
  @reasons[index] is :no_change
    and @session.readings_between(step.from, step.to)
      .all(each => (each.grams - before).abs() <= @evidence.settings.tolerance)
}

// Whether a step is an unexplained rise whose weight is on the scale at a time.
pub fn Trace.is_on_scale(self, index: Int, time: Millis) -> Bool {
  require 0 <= index < @reasons.size
  claim result == lies_on_scale(self, index, time)

  added = @steps()[index]
  if @reasons[index] is not :unexplained or added.grams <= 0 or time < added.from { return false }

  for later in index + 1..@reasons.size {
    step = @steps()[later]
    if time < step.to { break }
    if @reasons[later] == :taken_off(index) or @evidence.empties_scale(step) { return false }
  }

  true
}

// The scans that explain no step, such as those of goods that stayed in the trolley.
pub fn Trace.spare_scans(self) -> List<Scan> {
  claim every left in result {
    any index, scan in @session.scans {
      scan == left and not @reasons.any(reason => reason.uses(index))
    }
  }

  var spare = List<Scan>()
  for scan, step in @steps_by_scan() {
    if step is none { spare.push(@session.scans[scan]) }
  }

  spare
}

// The near miss for a step, among the scans of the five minutes before it.
pub fn Trace.closest_spare_scan(self, index: Int) -> Scan? {
  require 0 <= index < @reasons.size
  spec added = @evidence.steps[index]
  claim if result is some(near) { added.from - 300_000 <= near.at <= added.to }

  // The page never says that nothing fits a weight, and then names a scan that does.
  claim if result is some(near) and @reasons[index] is :unexplained and added.grams > 0 {
    (near.grams - added.grams).abs() > @evidence.settings.tolerance
  }

  step = @steps()[index]
  recent = @spare_scans().filter(scan => step.from - memory <= scan.at <= step.to)
  recent.min_by(scan => (scan.grams - step.grams).abs())
}

// The claims about alarms use these two in place of is_drift and is_on_scale, so a slip there can't
// change them too.

pub spec fn only_drifts(trace: Trace, index: Int) -> Bool {
  (step, readings) = (trace.evidence.steps[index], trace.session.readings)
  trace.reasons[index] is :no_change and every at, reading in readings {
    if sessions.holds_between(readings, at, step.from, step.to) {
      (reading.grams - trace.plateaus[index].grams).abs() <= trace.evidence.settings.tolerance
    }
  }
}

// Whether an unexplained rise has begun by a time, and no step that has settled since has taken it
// off or emptied the scale.
pub spec fn lies_on_scale(trace: Trace, added: Int, time: Millis) -> Bool {
  steps = trace.evidence.steps
  trace.reasons[added] is :unexplained
    and steps[added].grams > 0
    and steps[added].from <= time
    and every later in added + 1..steps.size {
      if steps[later].to <= time {
        trace.reasons[later] != :taken_off(added)
          and steps[later].settled.abs() > trace.evidence.settings.tolerance
      }
    }
}
