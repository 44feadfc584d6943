// How the page words and colors what the analysis found.
import ./rules/days { Call }
import ./rules/moves
import ./rules/reasons { Extra, Reason }
import ./rules/sessions { Scan }
import ./rules/tracing { Trace }
import ./rules/units { Millis, as_change, in_grams, in_seconds }
import ./rules/verdicts { Cause, Verdict }

pub table tint(reason: Reason) -> Literal {
  :item(_) or :pair(_, _)       => "scanned"
  :load(_)                      => "scanned"
  :unexplained or :taken_off(_) => "unexplained"
  :suspect_fall                 => "unexplained"
  else                          => "allowed"
}

pub fn describe_scan(scan: Scan) -> Text { "{scan.name} ({in_grams(scan.grams)})" }

pub fn describe_reason(trace: Trace, reason: Reason) -> Text {
  scans = trace.session.scans
  match reason {
    :item(scan) => describe_scan(scans[scan])
    :pair(one, other) => "{describe_scan(scans[one])} and {describe_scan(scans[other])}"
    :bag => "An empty bag"
    :load(_) => "Packed together"
    :lifted(back) if trace.reasons[back] is :load(_) =>
      "Lifted, and back at {units.to_tenth(trace.steps()[back].to)} with"
    :lifted(back) => "Lifted, and back at {units.to_tenth(trace.steps()[back].to)}"
    :put_back(lift) => "Put back, from {units.to_tenth(trace.steps()[lift].to)}"
    :moved(_) => "Moved to the trolley"
    :no_change => "A knock or drift"
    :unexplained | :suspect_fall => "Unexplained"
    :taken_off(added) =>
      "Unexplained weight from {units.to_tenth(trace.steps()[added].to)} taken off"
  }
}

// What's listed after a step's description or its story: the parts of a load, the goods in a move,
// or the items that a lift came back with. Those that repeat are counted.
pub fn parts(trace: Trace, reason: Reason) -> List<Text> {
  named: List<Text> = match reason {
    :load(load) => items_in(trace, reason) + describe_extra(trace, load.extra)
    :lifted(back) => items_in(trace, trace.reasons[back])
    :moved(parcels) => parcels.flat_map(parcel => goods_in(trace, trace.reasons[parcel.step]))
    else => []
  }

  var counts = Map<Text, Int>()
  for name in named { counts.get_or_insert(name, 0) += 1 }
  counts.map((name, count) => if count == 1 { name } else { "{count} × {name}" })
}

fn items_in(trace: Trace, reason: Reason) -> List<Text> {
  reason.scans().map(scan => describe_scan(trace.session.scans[scan]))
}

fn goods_in(trace: Trace, rise: Reason) -> List<Text> {
  bag: List<Text> = if rise.counts_as_bag() { ["Bag"] } else { [] }
  bag + items_in(trace, rise)
}

fn describe_extra(trace: Trace, extra: Extra) -> List<Text> {
  match extra {
    :nothing => []
    :fall(lift) => {
      fall = trace.steps()[lift]
      ["{in_grams(-fall.grams)} lifted at {units.to_tenth(fall.to)}"]
    }
    :bag => ["An empty bag ({in_grams(trace.evidence.settings.bag)})"]
  }
}

// What most likely happened, in a sentence or two.
pub fn story(trace: Trace, verdict: Verdict) -> Text {
  index = verdict.step
    else return "No step lines up with this alarm. Either the scale hadn’t just moved, or it never settled again."
  grams = trace.steps()[index].grams
  scans = trace.session.scans
  account = match trace.reasons[index] {
    :item(scan) => "{timing(verdict.cause)} The step came to {as_change(grams)}, which matches {describe_scan(scans[scan])}."
    :pair(one, other) => "{describe_scan(scans[one])} and {describe_scan(scans[other])} went down together, as one step of {as_change(grams)}."
    :bag => "The step of {as_change(grams)} matches an empty bag ({in_grams(trace.evidence.settings.bag)})."
    :load(_) => "These went down together, as one step of {as_change(grams)}."
    :lifted(back) => lift_story(trace, index, back)
    :put_back(lift) => lift_story(trace, lift, index)
    :moved(parcels) => "{in_grams(-grams)} left the scale for good. That matches these goods, which weighed {in_grams(reasons.total_weight(parcels))} going on."
    :no_change => "The scale moved, but settled at about its old weight ({as_change(grams)})."
    :unexplained => unexplained_story(trace, index)
    :taken_off(added) => taken_off_story(trace, added, index)
    :suspect_fall => "{in_grams(-grams)} left while an unexplained weight was on the scale, so it isn’t excused as a lift."
  }

  if verdict.cause is :unexplained {
    "{account} {when_settled(trace, index, verdict)}"
  } else {
    account
  }
}

fn when_settled(trace: Trace, index: Int, verdict: Verdict) -> Text {
  settled = trace.steps()[index].to
  is_long_ago = settled + verdicts.lookback < verdict.at
  since = if is_long_ago {
    ", and its weight was still on the scale at the first alarm since"
  } else {
    ""
  }

  "The step settled at {units.to_tenth(settled)}{since}."
}

table timing(cause: Cause) -> Str {
  :settling  => "The alarm came before the scale had held still."
  :late_scan => "The scale was loaded before the scan reached the lane."
  else       => "The scale was already still when the alarm came."
}

fn lift_story(trace: Trace, lift: Int, back: Int) -> Text {
  (off, on) = (trace.steps()[lift], trace.steps()[back])
  later = "{in_seconds(on.from - off.from)} later"
  return_trip = if trace.reasons[back] is :load(_) {
    "came back {later} with these goods, as one step of {as_change(on.grams)}"
  } else {
    "{in_grams(on.grams)} came back {later}"
  }

  "{in_grams(-off.grams)} was lifted off the scale, and {return_trip}."
}

fn taken_off_story(trace: Trace, added: Int, fall: Int) -> Text {
  (on, off) = (trace.steps()[added], trace.steps()[fall])
  "The unexplained weight of {in_grams(on.grams)}, which had settled on the scale at {units.to_tenth(on.to)}, was taken off ({as_change(off.grams)})."
}

fn unexplained_story(trace: Trace, index: Int) -> Text {
  grams = trace.steps()[index].grams
  if grams < 0 {
    back = moves.possible_return(trace.evidence, trace.reasons, index)
      else return "{in_grams(-grams)} left the scale, and wasn’t seen to come back."
    rise = trace.steps()[back]
    return "{in_grams(-grams)} left the scale, and may have come back in the unexplained {as_change(rise.grams)} at {units.to_tenth(rise.to)}, so it isn’t excused as a move."
  }

  opening = "Nothing accounts for {as_change(grams)} to within {in_grams(trace.evidence.settings.tolerance)}."
  scan = trace.closest_spare_scan(index)
    else return "{opening} No scan was left over from the five minutes before."
  "{opening} The closest scan left over is {describe_scan(scan)}, which is {in_grams((grams - scan.grams).abs())} off."
}

pub fn describe_repeats(call: Call) -> Text? {
  last = units.to_tenth(try call.repeats.last())
  if call.repeats.size == 1 {
    "It sounded once more, at {last}."
  } else {
    "It sounded {call.repeats.size.with_commas()} more times, last at {last}."
  }
}

// Whether waiting would have avoided the alarm: a short answer, and then why.
pub fn waiting_answer(trace: Trace, call: Call, extra_wait: Millis) -> (Text, Text) {
  blamed = call.verdict.step.map(step => trace.reasons[step])
  match (call.verdict.waiting, call.verdict.cause) {
    (:helps(needed), _) if call.outcome(extra_wait) is :avoided => (
      "Yes, {in_seconds(needed)} was enough.",
      "By then the scale was still, and the change was accounted for.",
    )
    (:helps(needed), _) => (
      "Only by waiting {in_seconds(needed)}.",
      "That’s more than the extra {in_seconds(extra_wait)} being tried.",
    )
    (:already_agreed, :pair) =>
      ("No.", "The scale had settled. The lane needs to accept two items at once.")
    (:already_agreed, :packed) if blamed?.brings_back() is not none => (
      "No.",
      "The scale had settled. The lane needs to accept a lift that comes back with new items.",
    )
    (:already_agreed, :packed) =>
      ("No.", "The scale had settled. The lane needs to accept several items at once.")
    (:already_agreed, _) =>
      ("No.", "The scale had settled. The lane’s own matching seems to be stricter.")
    (:stays, :bag) => ("No.", "A bag stays put. The lane needs to allow for its weight.")
    (:stays, :packed) =>
      ("No.", "A bag stays put. The lane needs to allow for one that’s set down with items in it.")
    (:stays, :moved) =>
      ("No.", "The goods don’t come back. The lane needs to allow them to be moved to the trolley.")
    (:stays, _) => ("No.", "The change was still there once the scale had settled.")
    (:spoiled(step), _) => ("No.", what_came_between(trace.reasons[step]))
    (:never_still, _) =>
      ("No.", "The scale moved again before this was over, and wasn’t seen to settle.")
    (:no_telling, _) =>
      ("There’s no telling.", "The recording doesn’t show what the lane objected to.")
  }
}

fn what_came_between(spoiler: Reason) -> Str {
  match spoiler {
    :moved(_) =>
      "Goods were moved to the trolley before this was over. The lane needs to allow that."
    :load(_) =>
      "A bag with items in it was set down before this was over. The lane needs to allow for that."
    else => "A bag or an unexplained change came before this one was over."
  }
}
