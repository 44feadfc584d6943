// What a step can be put down to. A scan or a step is known by its position in its session.
import ./units { Grams }

pub type Reason =
  | no_change
  | item(scan: Int)
  | pair(first: Int, second: Int)
  | bag
  | load(Load)
  | lifted(put_back: Int)
  | put_back(lifted: Int)
  | moved(List<Parcel>)
  | unexplained
  // An unexplained weight left the scale again, which explains neither step.
  | taken_off(added: Int)
  // Any other fall that began with an unexplained weight on the scale. It's no lift or move.
  | suspect_fall

// Goods that were packed together.
pub data Load { scans: List<Int>, extra: Extra }

// What went down with a load's items.
pub type Extra = nothing | fall(Int) | bag

// What an explained rise left on the scale.
pub data Parcel { step: Int, grams: Grams }

pub fn total_weight(parcels: [Parcel]) -> Grams { parcels.sum(parcel => parcel.grams) }

pub fn Reason.is_unexplained(self) -> Bool { self is :unexplained | :taken_off(_) | :suspect_fall }

// Whether the lane has to allow for this, since no wait would excuse it.
pub fn Reason.counts_as_bag(self) -> Bool {
  self is :bag | :moved(_) | :load(Load { extra: :bag, .. })
}

// The lift that a rise brings back, alone or in a load.
pub fn Reason.brings_back(self) -> Int? {
  if self is :put_back(lift) | :load(Load { extra: :fall(lift), .. }) { lift } else { none }
}

pub fn Reason.scans(self) -> List<Int> {
  claim every scan: Int { result.has(scan) == @uses(scan) }

  match self {
    :item(scan) => [scan]
    :pair(one, other) => [one, other]
    :load(load) => load.scans
    else => []
  }
}

pub fn Reason.uses(self, scan: Int) -> Bool {
  match self {
    :item(only) => scan == only
    :pair(one, other) => scan == one or scan == other
    :load(load) => load.scans.has(scan)
    else => false
  }
}

// The rest of this file states the rules for the prover.

// The claims use this in place of is_unexplained, so a slip there can't change them too.
pub spec fn explains_nothing(reason: Reason) -> Bool {
  reason is :unexplained | :taken_off(_) | :suspect_fall
}

pub spec fn uses_each_scan_once(reasons: [Reason]) -> Bool {
  every later in 0..reasons.size {
    every earlier in 0..later {
      match reasons[later] {
        :item(scan) => not reasons[earlier].uses(scan)
        :pair(one, other) => not reasons[earlier].uses(one) and not reasons[earlier].uses(other)
        :load(load) => every scan in load.scans { not reasons[earlier].uses(scan) }
        else => true
      }
    }
  }
}

// Whether the steps before `at` have left a scan unused.
pub spec fn is_spare(reasons: [Reason], at: Int, scan: Int) -> Bool {
  every earlier in 0..at { not reasons[earlier].uses(scan) }
}
