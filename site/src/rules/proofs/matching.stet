// Why matching a step, or marking the moves, leaves what was decided of the other steps true.
part of matching

// All that's claimed of the steps that have been matched so far, apart from moves.
spec fn is_well_matched(evidence: Evidence, reasons: [Reason]) -> Bool {
  reasons.size <= evidence.steps.size
    and uses_each_scan_once(reasons)
    and every at in 0..reasons.size { is_borne_out(evidence, reasons, at) }
    and every at, reason in reasons { is_timely(evidence, evidence.steps[at], reason) }
    and every at in 0..reasons.size { is_well_chosen(evidence, reasons, at) }
}

// The rules that go by what the earlier steps have left.
spec fn is_well_chosen(evidence: Evidence, reasons: [Reason], at: Int) -> Bool {
  opaque
  simple.has_the_likeliest(evidence, reasons, at)
    and loads.has_the_best_load(evidence, reasons, at)
    and taking_off.takes_off_rightly(evidence, reasons, at)
    and if reasons[at] is :put_back(fall) {
      0 <= fall < at and not lifts.fits_new_item(evidence, reasons, fall, at)
    }
}

// Whether a finding suits the next step. No fall is decided to be unexplained while it may be back.
spec fn suits(evidence: Evidence, earlier: [Reason], finding: Finding) -> Bool {
  grams = evidence.steps[earlier.size].grams
  comes_next(evidence, earlier, finding.in_the_end()) and match finding {
    :not_back => grams < 0
    :decided(:unexplained) => grams > 0
    else => true
  }
}

// Whether a reason suits the next step. A fall that it brings back isn't yet marked as a lift.
spec fn comes_next(evidence: Evidence, earlier: [Reason], reason: Reason) -> Bool {
  (at, step) = (earlier.size, evidence.steps[earlier.size])
  is_well_chosen(evidence, earlier + [reason], at)
    and is_timely(evidence, step, reason)
    and every scan: Int {
      if reason.uses(scan) { is_spare(earlier, at, scan) }
    }
    and match reason {
      :put_back(fall) => lifts.could_come_back(evidence, earlier, at, fall)
        and simple.weighs_like(evidence, step, reason)
      :load(load) => loads.fits(evidence, step, load)
        and ascend(load.scans)
        and if load.extra is :fall(fall) { lifts.could_come_back(evidence, earlier, at, fall) }
      :lifted(_) | :moved(_) => false
      else => is_borne_out(evidence, earlier + [reason], at)
    }
}

// The reasons that the steps so far would have, if no more came.
spec fn so_far(findings: [Finding]) -> [Reason] { findings.map(finding => finding.in_the_end()) }

// Whether no reason goes by a step that's still to come.
spec fn has_no_hindsight(earlier: [Reason]) -> Bool {
  every reason in earlier {
    reason is not :moved(_) and if reason is :lifted(back) { back < earlier.size }
  }
}

spec fn marks_what_is_used(evidence: Evidence, earlier: [Reason], is_used: [Bool]) -> Bool {
  is_used.size == evidence.scans.size
    and every scan, is_gone in is_used { is_gone == not is_spare(earlier, earlier.size, scan) }
}

spec fn lists_what_is_away(evidence: Evidence, earlier: [Reason], away: [Int]) -> Bool {
  if earlier.size < evidence.steps.size {
    every fall: Int {
      away.has(fall) == lifts.could_come_back(evidence, earlier, earlier.size, fall)
    }
  }
}

spec fn lists_what_is_on(evidence: Evidence, earlier: [Reason], unexplained_rises: [Int]) -> Bool {
  ascend(unexplained_rises) and every added: Int {
    unexplained_rises.has(added)
      == (0 <= added < earlier.size
        and taking_off.is_still_on(evidence, earlier, added, earlier.size))
  }
}

proof fn stays_well_matched(evidence: Evidence, before: [Reason], reason: Reason, after: [Reason]) {
  spec at = before.size

  require at < evidence.steps.size and after.size == at + 1 and after[at] == reason
  require is_well_matched(evidence, before) and comes_next(evidence, before, reason)
  require every earlier in before { earlier is not :moved(_) }
  require every done in 0..at {
    after[done] == if reason.brings_back() == done { Reason.lifted(at) } else { before[done] }
  }

  claim is_well_matched(evidence, after)

  prove if reason.brings_back() is some(lift) {
    0 <= lift < at and before[lift] is :unexplained and evidence.steps[lift].grams < 0
  }

  // Marking a fall as a lift changes nothing that the steps before its return went by.
  prove every done in 0..at { is_well_chosen(evidence, after, done) } by {
    stays_well_chosen(evidence, before, after, done)
  }

  stays_well_chosen(evidence, before + [reason], after, at)
}

proof fn moves_change_no_match(evidence: Evidence, matched: [Reason], reasons: [Reason]) {
  require reasons.size == matched.size and moves.marks_only_moves(evidence, matched, reasons)
  require is_well_matched(evidence, matched)
  claim is_well_matched(evidence, reasons)

  prove every at in 0..reasons.size { is_well_chosen(evidence, reasons, at) } by {
    stays_well_chosen(evidence, matched, reasons, at)
  }
}

// Whether two lists differ, up to `at`, only in what became of falls that were still away then.
spec fn differ_in_hindsight(evidence: Evidence, one: [Reason], other: [Reason], at: Int) -> Bool {
  0 <= at < min(one.size, other.size) and at < evidence.steps.size and every done in 0..=at {
    one[done] == other[done]
      or (evidence.steps[done].grams < 0
        and one[done] is :unexplained
        and (other[done] is :moved(_) or (other[done] is :lifted(back) and back >= at)))
  }
}

proof fn stays_well_chosen(evidence: Evidence, one: [Reason], other: [Reason], at: Int) {
  require differ_in_hindsight(evidence, one, other, at) and is_well_chosen(evidence, one, at)
  claim is_well_chosen(evidence, other, at)

  prove every load: Load {
    loads.could_be(evidence, one, at, load) == loads.could_be(evidence, other, at, load)
  }
}
