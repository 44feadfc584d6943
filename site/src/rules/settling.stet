// Finds where the scale settled, and the steps from each settled weight to the next.
import ./sessions { Reading, Session }
import ./settings { Settings }
import ./units { Grams, Millis }

// The scale stayed at one weight from `from` until just before `to`.
pub data Plateau { from: Millis, to: Millis, grams: Grams }

// The scale left one plateau at `from`, and reached the next at `to`. `grams` is the change, and
// `settled` the new weight.
pub data Step { from: Millis, to: Millis, grams: Grams, settled: Grams }

pub fn find_plateaus(session: Session, settings: Settings) -> List<Plateau> {
  claim terminates
  claim every plateau in result { is_settled(session, plateau, settings) }
  claim follow_each_other(result)
  claim misses_no_stillness(session, result, settings)

  readings = session.readings
  var plateaus = List<Plateau>(), first = 0
  while first < readings.size {
    invariant every plateau in plateaus {
      first == readings.size or plateau.to <= readings[first].at
    }

    invariant every reading in readings[..first] {
      if settles_at(readings, reading.at, session.to, settings) { is_within(reading.at, plateaus) }
    }

    invariant if first > 0 and was_still_before(session, settings) {
      is_within(session.from, plateaus)
    }

    rest = readings[first..]
    var weight = steady_weight(readings, first, rest[0].at, session.to, settings)
    if weight is none and first == 0 { weight = weight_from_lead_in(session, settings) }
    grams = weight else {
      first += 1
      continue
    }

    steady =
      rest.find_where(reading => (reading.grams - grams).abs() > settings.jitter) else rest.size
    plateaus.push(Plateau { from: rest[0].at, to: rest.get(steady)?.at else session.to, grams })
    first += steady
  }

  plateaus
}

// The weight at which the scale is settled as a session begins, counting the stillness before it.
// This goes back no further than it has to, and the hold must reach into the session.
fn weight_from_lead_in(session: Session, settings: Settings) -> Grams? {
  claim (result is not none) == was_still_before(session, settings)
  claim if result is some(grams) { settled_before_on(session, grams, settings) }

  readings = session.lead_in + session.readings
  earliest = session.from - settings.hold + 1
  for first, reading in reverse session.lead_in {
    from = max(reading.at, earliest)
    weight = steady_weight(readings, first, from, session.to, settings)
    if weight is not none or from == earliest { return weight }
  }

  none
}

// Of the weights that the scale stays close to for a whole hold, the nearest to the typical one.
// The hold begins at `from`, during the reading at `first`, and has to be over by `end`.
fn steady_weight(
  readings: [Reading],
  first: Int,
  from: Millis,
  end: Millis,
  settings: Settings,
) -> Grams? {
  proved require sessions.are_in_order(readings)
  proved require 0 <= first < readings.size and sessions.holds_between(readings, first, from, from)
  claim if result is some(grams) {
    settles_on(readings, from, end, grams, settings)
  } else {
    not settles_at(readings, from, end, settings)
  }

  until = from + settings.hold
  if end < until { return none }

  var lightest = readings[first].grams, heaviest = readings[first].grams
  for next in first..readings.size {
    // These are the extremes of the hold's readings so far.
    invariant every seen in first..next {
      readings[seen].at < until and lightest <= readings[seen].grams <= heaviest
    }

    invariant any seen in first..readings.size {
      readings[seen].at < until and readings[seen].grams == lightest
    }

    invariant any seen in first..readings.size {
      readings[seen].at < until and readings[seen].grams == heaviest
    }

    reading = readings[next]
    if until <= reading.at { break }
    (lightest, heaviest) = (min(lightest, reading.grams), max(heaviest, reading.grams))
    if heaviest - lightest > 2 * settings.jitter { return none }
  }

  typical_weight(readings, from, settings.hold)
    .clamp(heaviest - settings.jitter, lightest + settings.jitter)
}

// The median of what the scale showed at five moments in the first `hold`. Going by time keeps a
// brief reading from counting as much as one that lasted. Later readings are left out because the
// lane, which has to decide by then, couldn't have known them.
fn typical_weight(readings: [Reading], from: Millis, hold: Millis) -> Grams {
  proved require sessions.are_in_order(readings)
  claim result == median_from(readings, from, hold)

  shown = [1, 3, 5, 7, 9].map(tenths => {
    sessions.weight_in(readings, from + hold * tenths / 10)
      else panic("a hold begins during a reading")
  })

  shown.sorted()[2]
}

// Even a step of no grams is kept, since a knock that leaves nothing behind can set off an alarm.
pub fn steps_between(plateaus: [Plateau]) -> List<Step> {
  claim join_up(result, plateaus)
  claim if plateaus.size > 0 {
    result.sum(step => step.grams) == plateaus[plateaus.size - 1].grams - plateaus[0].grams
  }

  var steps = List<Step>()
  for at in 1..plateaus.size {
    (before, after) = (plateaus[at - 1], plateaus[at])
    grams = after.grams - before.grams
    steps.push(Step { from: before.to, to: after.from, grams, settled: after.grams })
  }

  steps
}

// The rest of this file states the rules for the prover.

// A plateau begins at a reading, and has the weight that the scale settles on from then. Failing
// that, one at a session's very beginning has a weight that it settled on just before. It goes on
// until a reading strays from that weight, or the session ends.
pub spec fn is_settled(session: Session, plateau: Plateau, settings: Settings) -> Bool {
  (readings, from, grams) = (session.readings, plateau.from, plateau.grams)
  has_its_weight = if settles_at(readings, from, session.to, settings) {
    plateau.to - from >= settings.hold and settles_on(readings, from, session.to, grams, settings)
  } else {
    from == session.from and settled_before_on(session, grams, settings)
  }

  has_its_weight
    and from < plateau.to <= session.to
    and readings.any(reading => reading.at == from)
    and every reading in readings {
      if from <= reading.at < plateau.to { (reading.grams - grams).abs() <= settings.jitter }
    }
    and (plateau.to == session.to or any next in readings {
      next.at == plateau.to and (next.grams - grams).abs() > settings.jitter
    })
}

pub spec fn follow_each_other(plateaus: [Plateau]) -> Bool {
  every later in 0..plateaus.size {
    every earlier in 0..later { plateaus[earlier].to <= plateaus[later].from }
  }
}

// Each step runs from the end of one plateau to the start of the next, and weighs their difference.
pub spec fn join_up(steps: [Step], plateaus: [Plateau]) -> Bool {
  steps.size == max(plateaus.size - 1, 0) and every at, step in steps {
    (left, reached) = (plateaus[at], plateaus[at + 1])
    step.from == left.to
      and step.to == reached.from
      and step.grams == reached.grams - left.grams
      and step.settled == reached.grams
  }
}

// A reading is part of a plateau if the scale then stays near some one weight for long enough. So
// is a session's beginning, if such stillness began before it.
pub spec fn misses_no_stillness(session: Session, plateaus: [Plateau], settings: Settings) -> Bool {
  (not was_still_before(session, settings) or is_within(session.from, plateaus))
    and every reading in session.readings {
      if settles_at(session.readings, reading.at, session.to, settings) {
        is_within(reading.at, plateaus)
      }
    }
}

spec fn is_within(time: Millis, plateaus: [Plateau]) -> Bool {
  any plateau in plateaus { plateau.from <= time < plateau.to }
}

// Whether the scale is still for a hold that begins before a session, and reaches into it.
spec fn was_still_before(session: Session, settings: Settings) -> Bool {
  any from in session.from - settings.hold + 1..session.from {
    settles_at(session.lead_in + session.readings, from, session.to, settings)
  }
}

spec fn settled_before_on(session: Session, grams: Grams, settings: Settings) -> Bool {
  any from in session.from - settings.hold + 1..session.from {
    settles_on(session.lead_in + session.readings, from, session.to, grams, settings)
  }
}

spec fn settles_at(readings: [Reading], from: Millis, end: Millis, settings: Settings) -> Bool {
  any grams: Grams { is_still(readings, from, end, grams, settings) }
}

// The scale stays near a weight for long enough, and near none that's closer to the median.
spec fn settles_on(
  readings: [Reading],
  from: Millis,
  end: Millis,
  grams: Grams,
  settings: Settings,
) -> Bool {
  median = median_from(readings, from, settings.hold)
  is_still(readings, from, end, grams, settings) and every other: Grams {
    if is_still(readings, from, end, other, settings) {
      (grams - median).abs() <= (other - median).abs()
    }
  }
}

// Whether the scale shows a weight that's near `grams` all through a hold, which is over by `end`.
spec fn is_still(
  readings: [Reading],
  from: Millis,
  end: Millis,
  grams: Grams,
  settings: Settings,
) -> Bool {
  until = from + settings.hold
  readings.size > 0 and readings[0].at <= from and until <= end and every at, reading in readings {
    if sessions.holds_between(readings, at, from, until - 1) {
      (reading.grams - grams).abs() <= settings.jitter
    }
  }
}

// The median of the weights at five evenly spread moments.
spec fn median_from(readings: [Reading], from: Millis, hold: Millis) -> Grams {
  [
    weight_then(readings, from + hold / 10),
    weight_then(readings, from + hold * 3 / 10),
    weight_then(readings, from + hold * 5 / 10),
    weight_then(readings, from + hold * 7 / 10),
    weight_then(readings, from + hold * 9 / 10),
  ].sorted()[2]
}

spec fn weight_then(readings: [Reading], time: Millis) -> Grams {
  sessions.shown_at(readings, time) else 0
}
