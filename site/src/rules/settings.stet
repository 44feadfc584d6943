// What the team can tune. Each range is that of its slider.
import json { Json }

pub type Tolerance = Int where 0 <= it <= 60
pub type BagWeight = Int where 5 <= it <= 300
pub type Jitter = Int where 0 <= it <= 20
pub type Hold = Int where 100 <= it <= 2000

pub const longest_hold = 2000

claim every hold: Hold { hold <= longest_hold }

pub data Settings {
  // How many grams a step may be from the weight that would explain it.
  tolerance: Tolerance = 15,
  // What an empty bag weighs, in grams.
  bag: BagWeight = 55,
  // The scale has settled once it stays within `jitter` grams of a weight for `hold` milliseconds.
  jitter: Jitter = 4,
  hold: Hold = 500,
}

pub Settings is Json
