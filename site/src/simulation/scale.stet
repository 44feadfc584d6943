// A bagging scale that rings when it's loaded, and the log that it writes.
import math { tau }
import random
import ../rules/recording { Entry, Happening }
import ../rules/units { Grams, Millis }

const moving_period = 50
const resting_period = 500

pub type Scale {
  noise: random.Rng,
  pub now: Millis = 0,
  pub readonly load: Grams = 0,
  pub readonly log: List<Entry> = [],
}

pub fn Scale.new(seed: Int) -> Scale { Scale { noise: random.stream(seed, 1) } }

pub fn Scale.note(edit self, what: Happening, after: Millis = 0) {
  @log.push(Entry { at: @now + after, what })
}

pub fn Scale.clear(edit self) { @load = 0 }

pub fn Scale.rest(edit self, length: Millis) {
  end = @now + length
  while @now < end {
    @note(:weight(@load + @noise.between(-1, 1)))
    @now = min(@now + resting_period, end)
  }
}

// The swing dies away, but stays wider than a settled scale's jitter until `length` is over.
pub fn Scale.change(edit self, grams: Grams, length: Millis, swing: Grams) {
  period = F64(@noise.between(330, 480))
  for elapsed in moving_period..=length by moving_period {
    arrived = min(F64(elapsed) / 150.0, 1.0)
    width = 12.0 + F64(swing) * (-3.0 * F64(elapsed) / F64(length)).exp()
    offset = F64(grams) * arrived + width * (tau * F64(elapsed) / period).sin()
    @note(:weight(@load + offset.to_int_clamped(-100_000, 100_000)))
    @now += moving_period
  }

  @load += grams
}
