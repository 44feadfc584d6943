// Finds the falls that took goods to the trolley. A fall that comes back is a lift instead, so this
// can only be done once all of a session's rises are matched.
import ./matching { Evidence, Reason }
import ./units { Grams }

// What an explained rise left on the scale. `step` is that rise's position.
pub data Parcel { step: Int, grams: Grams }

pub fn weight(parcels: [Parcel]) -> Grams { parcels.sum(parcel => parcel.grams) }

pub fn mark(evidence: Evidence, matched: [Reason]) -> List<Reason> {
  require matched.size == evidence.steps.size

  var reasons = List<Reason>(), on_scale = List<Parcel>()
  for at, step in evidence.steps {
    var reason = matched[at]
    if reason is :unexplained
        and step.grams < 0
        and closest(on_scale, -step.grams, evidence.settings.tolerance) is some((first, end)) {
      reason = :moved(on_scale[first..end])
      on_scale.remove_range(first, end)
    }

    is_gone_for_good = step.grams < 0 and reason is not (:lifted(_) | :no_change)
    if is_gone_for_good and evidence.empties_scale(step) { on_scale.clear() }
    if reason is :item(_) | :pair(_, _) | :bag | :load(_) {
      lifted = if reason.brings_back() is some(lift) { -evidence.steps[lift].grams } else { 0 }
      on_scale.push(Parcel { step: at, grams: step.grams - lifted })
    }

    reasons.push(reason)
  }

  reasons
}

// Where the neighboring parcels that best fit a weight begin and end. The first found wins a tie.
fn closest(parcels: [Parcel], grams: Grams, tolerance: Grams) -> (Int, Int)? {
  var best: (Int, Int)? = none, to_beat = tolerance + 1
  for first in 0..parcels.size {
    var total = 0
    for last in first..parcels.size {
      total += parcels[last].grams
      if (total - grams).abs() < to_beat {
        best = (first, last + 1)
        to_beat = (total - grams).abs()
      }

      // Every parcel weighs something, so more of them could only be further off.
      if total >= grams { break }
    }
  }

  best
}
