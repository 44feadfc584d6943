// A slow model of loads and moves. It lists every choice, and calls none of the search's code.
import random
import ./loads { Extra, Load }
import ./matching { Evidence, Reason }
import ./moves { Parcel }
import ./sessions { Scan }
import ./settings { Settings }
import ./settling { Step }

// Weights are a few bags' worth, give or take, so that fits and ties are common.
fn made_up(events: [(u8, u8, u8)]) -> Evidence {
  var steps = List<Step>(), scans = List<Scan>(), at = 0, weight = 0, in_hand = 0
  for (kind, size, slip) in events {
    at += [0, 1000, 2000, 100_000][slip % 4]
    off = Int(slip / 4 % 3) * 8 - 8
    grams = match kind % 16 {
      0..=7 => {
        scans.push(Scan { at, grams: Int(size % 5 + 2) * 55, name: "Item" })
        in_hand += 1
        continue
      }
      8..=10 =>
        scans[scans.size - replace(edit in_hand, 0)..].sum(scan => scan.grams) + size % 2 * 55
      11 => Int(size % 40) * 55
      12..=13 => -steps[max(steps.size - size % 5, 0)..].sum(step => max(step.grams, 0))
      14 => Int(size % 14) * -55
      else => -weight
    }

    weight += grams + off
    steps.push(Step { from: at, to: at, grams: grams + off, settled: weight })
  }

  Evidence { steps, scans, settings: Settings {} }
}

// Every stretch of neighbors, from the earliest and the shortest.
fn stretches<T: Copy + Owned>(all: [T]) -> List<List<T>> {
  var found = List<List<T>>()
  for first in 0..all.size {
    for end in first + 1..=all.size { found.push(all[first..end]) }
  }

  found
}

fn expected_load(evidence: Evidence, found: [Reason], at: Int) -> Reason {
  rise = evidence.steps[at]
  waiting = List.filled_by(evidence.scans.size, scan => scan).filter(scan => {
    rise.from - 300_000 <= evidence.scans[scan].at <= rise.to
      and not found[..at].any(reason => reason.uses(scan))
  })

  // Each extra has its weight, and its turn in a tie.
  var extras: List<(Extra, Int, Int)> = [(:nothing, 0, 0), (:bag, 55, 2)]
  for index, fall in evidence.steps[..at] {
    is_away =
      found[index] is :unexplained | :moved(_) or (found[index] is :lifted(back) and back >= at)
    if fall.grams < 0 and is_away and rise.from - fall.to <= 300_000 {
      extras.push((:fall(index), -fall.grams, 1))
    }
  }

  var best = Reason.unexplained, best_rank = (0, 0, 0)
  for run in stretches(waiting).filter(run => run.size <= 8) {
    for (extra, grams, turn) in extras {
      off = (rise.grams - grams - run.sum(scan => evidence.scans[scan].grams)).abs()
      if off <= 15 and (run.size >= 3 or grams > 0) and (-run.size, off, turn) < best_rank {
        best = :load(Load { scans: run, extra })
        best_rank = (-run.size, off, turn)
      }
    }
  }

  best
}

test "loads and moves agree with a slow model" (seed: u32) {
  set_time_limit(120s)
  var dice = random.new(seed)
  evidence = made_up(
    List.filled_by(60, _ => (u8(dice.below(256)), u8(dice.below(256)), u8(dice.below(256))))
  )
  found = evidence.explain()
  rises = List
    .filled_by(found.size, at => at)
    .filter(at => evidence.steps[at].grams > 0 and found[at] is not :no_change)
  var parcels = List<Parcel>()
  for at, step in evidence.steps {
    reason = found[at]
    if step.grams > 0 and reason is :unexplained | :load(_) {
      expect reason == expected_load(evidence, found, at)
    }

    if step.grams < 0 and reason is :unexplained | :moved(_) {
      rows = stretches(parcels).map(row => ((step.grams + row.sum(each => each.grams)).abs(), row))
      next_rise = rises.first_where(rise => rise > at).map(rise => found[rise])
      if rows.sorted_by(((off, _)) => off).first() is some((off, row))
          and off <= 15
          and next_rise is not some(:unexplained) {
        expect reason == :moved(row)
        parcels.retain(parcel => not row.has(parcel))
      } else {
        expect reason == :unexplained
      }
    }

    if step.grams < -15 and reason is not :lifted(_) and step.settled.abs() <= 15 { parcels = [] }
    if reason is :item(_) | :pair(_, _) | :bag | :load(_) {
      lift = found.find(:lifted(at))
      parcels.push(Parcel {
        step: at,
        grams: step.grams + (lift.map(fall => evidence.steps[fall].grams) else 0),
      })
    }
  }
}
