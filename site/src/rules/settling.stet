// Finds where the scale settled, and the steps from each settled weight to the next.
import ./sessions { Reading }
import ./settings { Settings }
import ./units { Grams, Millis }

// The scale stayed at one weight from `from` until just before `to`.
pub data Plateau { from: Millis, to: Millis, grams: Grams }

// The scale left one plateau at `from`, and reached the next at `to`.
pub data Step { from: Millis, to: Millis, grams: Grams }

// `end` is the time until which the last reading holds.
pub fn find_plateaus(readings: [Reading], end: Millis, settings: Settings) -> List<Plateau> {
  claim every plateau in result { plateau.to - plateau.from >= settings.hold }

  var plateaus = List<Plateau>(), first = 0
  while first < readings.size {
    rest = readings[first..]
    grams = typical_weight(rest, settings.hold)
    steady =
      rest.find_where(reading => (reading.grams - grams).abs() > settings.jitter) else rest.size
    plateau = Plateau { from: rest[0].at, to: rest.get(steady)?.at else end, grams }
    if plateau.to - plateau.from >= settings.hold {
      plateaus.push(plateau)
      first += steady
    } else {
      first += 1
    }
  }

  plateaus
}

// The median of what the scale showed at five moments in the first `hold`. Going by time keeps a
// brief reading from counting as much as one that lasted. Later readings are left out because the
// lane, which has to decide by then, couldn't have known them.
fn typical_weight(readings: [Reading], hold: Millis) -> Grams {
  require not readings.is_empty() and hold > 0

  shown = [1, 3, 5, 7, 9].map(tenths => {
    moment = readings[0].at + hold * tenths / 10
    readings[readings.partition_point(reading => reading.at <= moment) - 1].grams
  })

  shown.sorted()[2]
}

// Even a step of no grams is kept, since a knock that leaves nothing behind can set off an alarm.
pub fn steps_between(plateaus: [Plateau]) -> List<Step> {
  claim result.size == max(plateaus.size - 1, 0)
  claim every at, step in result { step.grams == plateaus[at + 1].grams - plateaus[at].grams }
  claim if plateaus.size > 0 {
    result.sum(step => step.grams) == plateaus[plateaus.size - 1].grams - plateaus[0].grams
  }

  var steps = List<Step>()
  for at in 1..plateaus.size {
    (before, after) = (plateaus[at - 1], plateaus[at])
    steps.push(Step { from: before.to, to: after.from, grams: after.grams - before.grams })
  }

  steps
}
