// Makes up a day at one lane. It knows why each alarm really went off, so that tests can hold the
// analysis to the truth. The page is given only the recording.
import random
import ../rules/recording { Entry }
import ../rules/units { Grams, Millis, hour, minute, second }
import ../rules/verdicts { Cause }
import ./scale { Scale }

// This lane calls an attendant if a change hasn't matched one scanned item within this time.
const patience = 1500

table Good | label: Str     | grams: Int {
  milk     | "Whole milk"   | 1065
  bread    | "Sourdough"    | 810
  eggs     | "Six eggs"     | 372
  pasta    | "Penne"        | 512
  beans    | "Baked beans"  | 468
  coffee   | "Coffee"       | 238
  juice    | "Orange juice" | 1590
  butter   | "Butter"       | 276
  bananas  | "Bananas"      | 905
  rice     | "Basmati rice" | 1012
  yogurt   | "Yogurt"       | 165
  oil      | "Olive oil"    | 1180
  cheese   | "Cheddar"      | 330
  tea      | "Tea bags"     | 128
  potatoes | "Potatoes"     | 2030
  soap     | "Dish soap"    | 690
  cereal   | "Muesli"       | 585
  lemonade | "Lemonade"     | 2110
}

// What a shopper does next, and how often.
table Act          | odds: F64 {
  bag_item         | 90.0
  leave_in_trolley | 1.5
  drop_item        | 3.2
  scan_late        | 0.9
  bag_two          | 1.3
  bag_armful       | 0.8
  fill_bag_in_hand | 0.7
  top_up_bag       | 0.6
  move_to_trolley  | 1.2
  rearrange        | 1.6
  add_bag          | 1.0
  knock            | 0.8
  skip_scan        | 0.9
  swap_item        | 0.5
}

pub data Simulated { entries: List<Entry>, true_causes: List<Cause> }

type Lane {
  scale: Scale,
  dice: random.Rng,
  bagged: List<Grams> = [],
  has_unscanned: Bool = false,
  // Whether a weight that may be unscanned has gone on since the last call.
  is_call_due: Bool = false,
  causes: List<Cause> = [],
  // The positions among `causes` of this shopper's moves since anything last went on the scale.
  last_moves: List<Int> = [],
}

pub fn simulate_day(seed: Int) -> Simulated {
  var lane = Lane { scale: Scale(seed), dice: random.stream(seed, 0) }
  lane.scale.now = 8 * hour
  while lane.scale.now < 20 * hour {
    lane.serve_shopper()
    is_busy = lane.scale.now / hour is 12 | 13 | 17 | 18
    lane.scale.now += lane.dice.between(4 * minute, if is_busy { 7 * minute } else { 20 * minute })
  }

  Simulated { entries: lane.scale.log.sorted_by(entry => entry.at), true_causes: lane.causes }
}

fn Lane.serve_shopper(edit self) {
  @scale.clear()
  @bagged.clear()
  @last_moves.clear()
  (@has_unscanned, @is_call_due) = (false, false)
  @scale.note(:start)
  @pause(1500, 3000)
  @play(:bag_item)
  for _ in 0..@dice.between(2, 12) {
    choice = @dice.weighted(Act.all.map(each => each.odds)) else panic("The odds are positive.")
    @play(Act.all[choice])
  }

  @scale.note(:end)
}

fn Lane.play(edit self, act: Act) {
  good = @pick()
  match act {
    :bag_item => @set_down(@scan(good))
    :leave_in_trolley => _ = @scan_as("Water, six pack", 9240)
    :drop_item => @drop(@scan(good))
    :scan_late => {
      @scale.note(:scan(good.grams, good.label), after: @dice.between(1600, 2400))
      @upset(:late_scan, good.grams)
    }
    :bag_two => @upset(:pair, @scan(good) + @scan(@pick()))
    :bag_armful => @upset(:packed, @scan_several(3, 6))
    :fill_bag_in_hand => @upset(:packed, @scan_several(1, 4) + @dice.between(52, 58))
    :top_up_bag => @top_up()
    :move_to_trolley => @move_to_trolley()
    :rearrange => @rearrange()
    :add_bag => @upset(:bag, @dice.between(46, 64))
    :knock => @knock()
    :skip_scan => @slip_in(good.grams)
    // The scan is left over, so it has a weight that no other goods pass for, in a bag or not.
    :swap_item => @slip_in(@scan_as("Loose onions", 2520) + @dice.between(24, 30))
  }

  @pause(1500, 3500)
}

fn Lane.pick(edit self) -> Good { Good.all[@dice.below(Good.all.size)] }

fn Lane.pause(edit self, least: Millis, most: Millis) { @scale.rest(@dice.between(least, most)) }

fn Lane.scan(edit self, good: Good) -> Grams { @scan_as(good.label, good.grams) }

// Returns what the item really weighs, which is a little off what the till expects.
fn Lane.scan_as(edit self, name: Str, grams: Grams) -> Grams {
  @scale.note(:scan(grams, name))
  @pause(900, 1900)
  grams + @dice.between(-6, 6)
}

// Returns what they really weigh together.
fn Lane.scan_several(edit self, least: Int, most: Int) -> Grams {
  var total = 0
  for _ in 0..@dice.between(least, most) {
    good = @pick()
    _ = @scan(good)
    total += good.grams
  }

  total + @dice.between(-8, 8)
}

fn Lane.set_down(edit self, grams: Grams) {
  @scale.change(grams, @dice.between(550, 900), swing: grams.abs() / 4)
  if grams > 0 { @note_bagged(grams) }
}

fn Lane.note_bagged(edit self, grams: Grams) {
  @bagged.push(grams)
  @last_moves.clear()
}

fn Lane.call_attendant(edit self, cause: Cause) {
  @scale.note(:alarm, after: patience)
  @causes.push(if @is_call_due { :unexplained } else { cause })
  @is_call_due = false
}

// Makes a change that the lane objects to, and waits for the attendant.
fn Lane.upset(edit self, cause: Cause, grams: Grams) {
  @call_attendant(cause)
  @set_down(grams)
  @wait_for_attendant()
}

// For all that the scale can tell, these are the goods that were just moved, coming back.
fn Lane.slip_in(edit self, grams: Grams) {
  for call in @last_moves { @causes[call] = :unexplained }
  @has_unscanned = true
  @upset(:unexplained, grams)
}

fn Lane.wait_for_attendant(edit self) { @pause(10 * second, 14 * second) }

fn Lane.drop(edit self, grams: Grams) {
  @call_attendant(:settling)
  @scale.change(grams, @dice.between(1200, 2600), swing: 150 + grams / 2)
  @note_bagged(grams)
  @wait_for_attendant()
}

fn Lane.knock(edit self) {
  @call_attendant(:knock)
  @scale.change(0, @dice.between(1200, 2000), swing: @dice.between(300, 900))
  @wait_for_attendant()
}

// With something unscanned on the scale, that may be what's picked up, so the call is right.
fn Lane.rearrange(edit self) {
  grams = @bagged.pop() else return
  @call_attendant(if @has_unscanned { :unexplained } else { :lift })
  called_at = @scale.now + patience
  @set_down(-grams)
  @pause(900, 3600)
  @is_call_due = @has_unscanned and called_at < @scale.now
  @set_down(grams)
  @wait_for_attendant()
}

// The lane objects to the lift, and again when more comes back than left.
fn Lane.top_up(edit self) {
  lifted = @bagged.pop() else return
  added = @scan_several(1, 3)
  @call_attendant(if @has_unscanned { :unexplained } else { :lift })
  @set_down(-lifted)
  @pause(1500, 3600)
  @upset(if @has_unscanned { :unexplained } else { :packed }, lifted + added)
}

// The last few things make up a full bag. A shopper with something unscanned clears the scale.
fn Lane.move_to_trolley(edit self) {
  if @bagged.size < 3 { return }

  kept = if @has_unscanned { 0 } else { @dice.between(0, @bagged.size - 3) }
  grams = @bagged[kept..].sum()
  @bagged.truncate(kept)
  @last_moves.push(@causes.size)
  @upset(if @has_unscanned { :unexplained } else { :moved }, -grams)
  @has_unscanned = false
}
