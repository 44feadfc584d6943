// Says which falls a rise could put back. A fall only counts as a lift once it has come back.
import ./evidence { Evidence, is_in_time, is_recent_fall }
import ./reasons { Reason, is_spare }
import ./settling { Step }

// Whether a rise fits an item that was scanned since a fall began, and so doesn't put that back.
pub fn is_new_item(evidence: Evidence, rise: Step, fall: Step, usable: [Int]) -> Bool {
  claim result == any scan in usable { is_new(evidence, fall, rise, scan) }

  usable.any(scan => {
    fall.from <= evidence.scans[scan].at <= rise.to
      and evidence.miss(rise, :item(scan)) <= evidence.settings.tolerance
  })
}

// The rest of this file states the rules for the prover. They call none of the code above.

pub spec fn could_come_back(evidence: Evidence, reasons: [Reason], at: Int, fall: Int) -> Bool {
  is_away(reasons, at, fall)
    and evidence.steps[fall].grams < 0
    and is_recent_fall(evidence, evidence.steps[at], fall)
}

// Whether a step had no explanation yet when the one at `at` came. A move only gets its own later.
pub spec fn is_away(reasons: [Reason], at: Int, fall: Int) -> Bool {
  0 <= fall < at
    and (reasons[fall] is :unexplained | :moved(_)
      or (reasons[fall] is :lifted(back) and back >= at))
}

// An item that's scanned and bagged after a fall never passes for that fall's weight coming back.
pub spec fn puts_back_no_new_item(evidence: Evidence, reasons: [Reason]) -> Bool {
  every at, reason in reasons {
    if reason is :put_back(fall) { not fits_new_item(evidence, reasons, fall, at) }
  }
}

pub spec fn fits_new_item(evidence: Evidence, reasons: [Reason], fall: Int, at: Int) -> Bool {
  rise = evidence.steps[at]
  any scan in 0..evidence.scans.size {
    is_new(evidence, evidence.steps[fall], rise, scan)
      and is_in_time(evidence, rise, scan)
      and is_spare(reasons, at, scan)
  }
}

// Whether an item fits a rise, and was scanned from a fall's beginning to that rise's settling.
pub spec fn is_new(evidence: Evidence, fall: Step, rise: Step, scan: Int) -> Bool {
  evidence.scans.get(scan) is some(item)
    and fall.from <= item.at <= rise.to
    and (rise.grams - item.grams).abs() <= evidence.settings.tolerance
}
