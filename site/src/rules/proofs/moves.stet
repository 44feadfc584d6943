// Why a search of the list of parcels finds the move that the rules ask for.
part of moves

spec fn lists_what_is_there(
  evidence: Evidence,
  reasons: [Reason],
  at: Int,
  parcels_there: [Parcel],
) -> Bool {
  are_in_order(parcels_there)
    and every parcel in parcels_there { parcel.grams > 0 }
    and every parcel: Parcel {
      parcels_there.has(parcel) == is_there(evidence, reasons, at, parcel)
    }
}

spec fn is_the_closest(
  parcels: [Parcel],
  grams: Grams,
  tolerance: Grams,
  found: (Int, Int)?,
) -> Bool {
  off = off_by(parcels, grams, tolerance, found)
  (if found is some((first, end)) { 0 <= first < end <= parcels.size and off <= tolerance })
    and every from in 0..parcels.size { none_is_closer(parcels, from, parcels.size, grams, off) }
}

// Finding nothing counts as being just out of tolerance.
spec fn off_by(parcels: [Parcel], grams: Grams, tolerance: Grams, found: (Int, Int)?) -> Grams {
  if found is some((first, end)) and 0 <= first < end <= parcels.size {
    grams_off(parcels[first..end], grams)
  } else {
    tolerance + 1
  }
}

// Whether each stretch that begins at `from`, and goes no further than `end`, is at least this far
// off.
spec fn none_is_closer(parcels: [Parcel], from: Int, end: Int, grams: Grams, off: Grams) -> Bool {
  every to in from + 1..=end { grams_off(parcels[from..to], grams) >= off }
}

// The parcels that a fall could take are just the stretches of that list which fit it.
proof fn search_is_whole(
  evidence: Evidence,
  reasons: [Reason],
  at: Int,
  parcels_there: [Parcel],
  found: (Int, Int)?,
) {
  require 0 <= at < reasons.size <= evidence.steps.size and evidence.steps[at].grams < 0
  require not may_be_back(evidence, reasons, at)
  require lists_what_is_there(evidence, reasons, at, parcels_there)
  require is_the_closest(
    parcels_there,
    -evidence.steps[at].grams,
    evidence.settings.tolerance,
    found,
  )
  require if found is some((first, end)) {
    reasons[at] is :moved(parcels) and parcels == parcels_there[first..end]
  } else {
    reasons[at] is :unexplained
  }

  claim has_the_best_move(evidence, reasons, at)

  fall = -evidence.steps[at].grams
  prove every parcels: List<Parcel> {
    if could_take(evidence, reasons, at, parcels) {
      off_by(parcels_there, fall, evidence.settings.tolerance, found)
        <= grams_off(parcels, fall)
        <= evidence.settings.tolerance
    }
  } by {
    first = parcels_there.find(parcels[0]) else 0
    neighbors_are_a_stretch(parcels_there, parcels, first)
  }
}

proof fn neighbors_are_a_stretch(all: [Parcel], row: [Parcel], first: Int) {
  require are_in_order(all) and are_in_order(row) and row.size > 0
  require 0 <= first < all.size and all[first] == row[0]
  require every parcel in row { all.has(parcel) }
  require every parcel in all {
    if row[0].step < parcel.step < row[row.size - 1].step { row.has(parcel) }
  }

  claim first + row.size <= all.size and row == all[first..first + row.size]

  prove every index in 0..row.size {
    first + index < all.size and all[first + index] == row[index]
  }
}

proof fn later_steps_change_no_move(
  evidence: Evidence,
  before: [Reason],
  after: [Reason],
  at: Int,
) {
  require 0 <= at < before.size <= evidence.steps.size and after.size == before.size
  require every step in 0..before.size {
    before[step] == after[step] or (step > at and evidence.steps[step].grams < 0)
  }

  require has_the_best_move(evidence, before, at)
  claim has_the_best_move(evidence, after, at)
}

pub proof fn known_goods_move_once(evidence: Evidence, reasons: [Reason]) {
  require reasons.size == evidence.steps.size
  require every at in 0..reasons.size { has_the_best_move(evidence, reasons, at) }
  claim moves_only_known_goods(reasons)
}

pub proof fn nothing_moved_may_be_back(evidence: Evidence, reasons: [Reason]) {
  require reasons.size == evidence.steps.size
  require go_the_right_way(evidence, reasons)
  require every at in 0..reasons.size { has_the_best_move(evidence, reasons, at) }
  claim moves_nothing_that_may_be_back(evidence, reasons)
}
