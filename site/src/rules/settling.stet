// Finds where the scale settled, and the steps from each settled weight to the next.
import ./sessions { Reading, Session }
import ./settings { Settings }
import ./units { Grams, Millis }

// The scale stayed at one weight from `from` until just before `to`.
pub data Plateau { from: Millis, to: Millis, grams: Grams }

// The scale left one plateau at `from`, and reached the next at `to`. `grams` is the change, and
// `settled` the new weight.
pub data Step { from: Millis, to: Millis, grams: Grams, settled: Grams }

pub fn find_plateaus(session: Session, settings: Settings) -> List<Plateau> {
  claim terminates
  claim every plateau in result { is_settled(session, plateau, settings) }
  claim follow_each_other(result)
  claim misses_no_stillness(session, result, settings)

  readings = session.readings
  var plateaus = List<Plateau>(), first = 0
  while first < readings.size {
    invariant every reading in readings[..first] {
      if settles_at(session, reading.at, settings) { is_within(reading.at, plateaus) }
    }

    rest = readings[first..]
    grams = steady_weight(session, first, settings) else {
      first += 1
      continue
    }

    steady =
      rest.find_where(reading => (reading.grams - grams).abs() > settings.jitter) else rest.size
    plateaus.push(Plateau { from: rest[0].at, to: rest.get(steady)?.at else session.to, grams })
    first += steady
  }

  plateaus
}

// Of the weights that the scale stays close to for the whole `hold` from a reading, the nearest to
// the typical one.
fn steady_weight(session: Session, first: Int, settings: Settings) -> Grams? {
  require 0 <= first < session.readings.size
  claim if result is some(grams) {
    settles_on(session, session.readings[first].at, grams, settings)
  } else {
    not settles_at(session, session.readings[first].at, settings)
  }

  rest = session.readings[first..]
  until = rest[0].at + settings.hold
  if session.to < until { return none }

  var lightest = rest[0].grams, heaviest = rest[0].grams
  for done, reading in rest {
    invariant every seen in rest[..done] { seen.at < until and lightest <= seen.grams <= heaviest }
    invariant any seen in rest { seen.at < until and seen.grams == lightest }
    invariant any seen in rest { seen.at < until and seen.grams == heaviest }
    invariant heaviest - lightest <= 2 * settings.jitter

    if until <= reading.at { break }
    (lightest, heaviest) = (min(lightest, reading.grams), max(heaviest, reading.grams))
    if heaviest - lightest > 2 * settings.jitter { return none }
  }

  typical_weight(session, rest[0].at, settings.hold)
    .clamp(heaviest - settings.jitter, lightest + settings.jitter)
}

// The median of what the scale showed at five moments in the first `hold`. Going by time keeps a
// brief reading from counting as much as one that lasted. Later readings are left out because the
// lane, which has to decide by then, couldn't have known them.
fn typical_weight(session: Session, from: Millis, hold: Millis) -> Grams {
  claim result == median_from(session, from, hold)

  shown = [1, 3, 5, 7, 9].map(tenths => {
    session.weight_at(from + hold * tenths / 10) else panic("a plateau begins at a reading")
  })

  shown.sorted()[2]
}

// Even a step of no grams is kept, since a knock that leaves nothing behind can set off an alarm.
pub fn steps_between(plateaus: [Plateau]) -> List<Step> {
  claim join_up(result, plateaus)
  claim if plateaus.size > 0 {
    result.sum(step => step.grams) == plateaus[plateaus.size - 1].grams - plateaus[0].grams
  }

  var steps = List<Step>()
  for at in 1..plateaus.size {
    (before, after) = (plateaus[at - 1], plateaus[at])
    grams = after.grams - before.grams
    steps.push(Step { from: before.to, to: after.from, grams, settled: after.grams })
  }

  steps
}

// The rest of this file states the rules for the prover.

// A plateau begins at a reading, and has the weight that the scale settles on from then. It
// goes on until a reading strays from that weight, or the session ends.
pub spec fn is_settled(session: Session, plateau: Plateau, settings: Settings) -> Bool {
  plateau.to - plateau.from >= settings.hold
    and session.readings.any(reading => reading.at == plateau.from)
    and settles_on(session, plateau.from, plateau.grams, settings)
    and is_still(session, plateau.from, plateau.to, plateau.grams, settings.jitter)
    and (plateau.to == session.to or any next in session.readings {
      next.at == plateau.to and (next.grams - plateau.grams).abs() > settings.jitter
    })
}

pub spec fn follow_each_other(plateaus: [Plateau]) -> Bool {
  every later in 0..plateaus.size {
    every earlier in 0..later { plateaus[earlier].to <= plateaus[later].from }
  }
}

// Each step runs from the end of one plateau to the start of the next, and weighs their difference.
pub spec fn join_up(steps: [Step], plateaus: [Plateau]) -> Bool {
  steps.size == max(plateaus.size - 1, 0) and every at, step in steps {
    (left, reached) = (plateaus[at], plateaus[at + 1])
    step.from == left.to
      and step.to == reached.from
      and step.grams == reached.grams - left.grams
      and step.settled == reached.grams
  }
}

// A reading is part of a plateau if the scale then stays near some one weight for long enough.
pub spec fn misses_no_stillness(session: Session, plateaus: [Plateau], settings: Settings) -> Bool {
  every reading in session.readings {
    if settles_at(session, reading.at, settings) { is_within(reading.at, plateaus) }
  }
}

spec fn is_within(time: Millis, plateaus: [Plateau]) -> Bool {
  any plateau in plateaus { plateau.from <= time < plateau.to }
}

spec fn settles_at(session: Session, from: Millis, settings: Settings) -> Bool {
  any grams: Grams {
    is_still(session, from, from + settings.hold, grams, settings.jitter)
  }
}

// The scale stays near a weight for long enough, and near none that's closer to the median.
spec fn settles_on(session: Session, from: Millis, grams: Grams, settings: Settings) -> Bool {
  (to, median) = (from + settings.hold, median_from(session, from, settings.hold))
  is_still(session, from, to, grams, settings.jitter) and every other: Grams {
    if is_still(session, from, to, other, settings.jitter) {
      (grams - median).abs() <= (other - median).abs()
    }
  }
}

spec fn is_still(session: Session, from: Millis, to: Millis, grams: Grams, jitter: Grams) -> Bool {
  to <= session.to and every reading in session.readings {
    if from <= reading.at < to { (reading.grams - grams).abs() <= jitter }
  }
}

// The median of the weights at five evenly spread moments.
spec fn median_from(session: Session, from: Millis, hold: Millis) -> Grams {
  [
    weight_then(session, from + hold / 10),
    weight_then(session, from + hold * 3 / 10),
    weight_then(session, from + hold * 5 / 10),
    weight_then(session, from + hold * 7 / 10),
    weight_then(session, from + hold * 9 / 10),
  ].sorted()[2]
}

spec fn weight_then(session: Session, time: Millis) -> Grams {
  sessions.shown_at(session.readings, time) else 0
}
