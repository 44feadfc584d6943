// Where each settled weight, step and scan is drawn on the trace, and which of them have room for a
// label.
import ../rules/reasons { Reason }
import ../rules/tracing { Trace }
import ../rules/units
import ../wording
import ./plot { LabelBox, Plot, text_width }

pub data Label { x: Int, y: Int, text: Text }

pub data PlateauMark { key index: Int, from: Int, to: Int, y: Int }

// A step is a box from the old settled weight to the new, for as long as the scale was moving.
pub data StepMark { key index: Int, x: Int, y: Int, width: Int, height: Int, label: Label? = none }

// A scan that's one of a crowd has no details, and is drawn as a bare tick.
pub data ScanMark { key index: Int, x: Int, details: ScanDetails? = none }

// `link` is a path from the scan to the step that it explains.
pub data ScanDetails { label: Label?, link: Text? }

// How close together the marks of one kind are, across the whole trace.
type Density =
  | sparse
  // Nobody could tell which label or link belonged to which.
  | crowded
  // There are more marks than pixels.
  | overlapping

// The pixels that each mark needs for the trace to count as sparse.
const room_for_mark = 16

pub const scan_y = 44
pub const alarm_top = 62
pub const alarm_y = plot.bottom + 22

// A repeat's dot sits higher, so that a wait's label or a call's number doesn't hide it.
pub const repeat_y = alarm_y - 14

fn density(frame: Plot, count: Int) -> Density {
  if count > frame.width { return :overlapping }
  if count * room_for_mark > frame.width { :crowded } else { :sparse }
}

// One that's less than a pixel wide would draw nothing, and a noisy day has any number of those.
pub fn plateaus(frame: Plot, trace: Trace) -> List<PlateauMark> {
  var found = List<PlateauMark>()
  for index, plateau in trace.plateaus {
    if not frame.span.touches(plateau.from, plateau.to) { continue }
    (from, to) = (frame.x(plateau.from), frame.x(plateau.to))
    if from < to {
      found.push(PlateauMark { index, from, to, y: frame.y(plateau.grams) })
    }
  }

  found
}

pub fn steps(frame: Plot, trace: Trace) -> List<StepMark> {
  boxes = steps_in_view(frame, trace)
  match density(frame, boxes.size) {
    :sparse => with_labels(frame, trace, boxes)
    :crowded => boxes
    :overlapping => without_doubles(trace, boxes)
  }
}

fn steps_in_view(frame: Plot, trace: Trace) -> List<StepMark> {
  var boxes = List<StepMark>()
  for index, step in trace.steps() {
    if frame.span.touches(step.from, step.to) { boxes.push(step_box(frame, trace, index)) }
  }

  boxes
}

fn with_labels(frame: Plot, trace: Trace, boxes: [StepMark]) -> List<StepMark> {
  var labeled = boxes.sorted_by(mark => label_turn(trace.reasons[mark.index]))
  var placed = List<LabelBox>()
  for edit mark in labeled {
    grams = trace.steps()[mark.index].grams
    reason = trace.reasons[mark.index]
    text = "{units.as_change(grams)}{suffix(reason)}"
    is_below = grams < 0 or reason.brings_back() is not none
    choices = label_spots(mark, text_width(text), is_below)
    mark.label = frame.place(choices, edit placed).map(box => centered(box, text))
  }

  labeled.sorted_by(mark => mark.index)
}

// Leaves out each box that would only be drawn over another that's just the same.
fn without_doubles(trace: Trace, boxes: [StepMark]) -> List<StepMark> {
  var drawn = Set<(Int, Int, Int, Int, Text)>(), kept = List<StepMark>()
  for box in boxes {
    look = (box.x, box.y, box.width, box.height, "{wording.tint(trace.reasons[box.index])}")
    if not drawn.has(look) { kept.push(box) }
    drawn.add(look)
  }

  kept
}

// Where there isn't room for every label, the steps that set off alarms get theirs first.
table label_turn(reason: Reason) -> Int {
  :unexplained or :taken_off(_) => 0
  :suspect_fall                 => 0
  :item(_) or :no_change        => 2
  else                          => 1
}

// The corners of a step, best first. A trace mostly climbs, so it's clear above and to the left,
// except in the dip that a lift makes.
fn label_spots(mark: StepMark, width: Int, is_below: Bool) -> List<LabelBox> {
  (before, after) = (mark.x - width, mark.x + mark.width)
  (above, below) = (mark.y - 7, mark.y + mark.height + 17)
  corners = if is_below {
    [(before, below), (after, below), (after, above)]
  } else {
    [(before, above), (after, above), (after, below)]
  }

  corners.map(((x, y)) => LabelBox { x, y, width })
}

table suffix(reason: Reason) -> Str {
  :item(_) or :no_change        => ""
  :pair(_, _)                   => " two items"
  :load(_)                      => " packed"
  :bag                          => " bag"
  :lifted(_)                    => " lifted"
  :put_back(_)                  => " put back"
  :moved(_)                     => " moved"
  :unexplained or :taken_off(_) => " unexplained"
  :suspect_fall                 => " unexplained"
}

fn step_box(frame: Plot, trace: Trace, index: Int) -> StepMark {
  (before, after) = (trace.plateaus[index], trace.plateaus[index + 1])
  (old_y, new_y) = (frame.y(before.grams), frame.y(after.grams))
  x = frame.x(before.to)
  width = max(frame.x(after.from) - x, 3)
  StepMark { index, x, y: min(old_y, new_y), width, height: max((new_y - old_y).abs(), 3) }
}

pub fn scans(frame: Plot, trace: Trace) -> List<ScanMark> {
  var ticks = List<ScanMark>()
  for index, scan in trace.session.scans {
    if frame.span.touches(scan.at, scan.at) { ticks.push(ScanMark { index, x: frame.x(scan.at) }) }
  }

  if density(frame, ticks.size) is :sparse { with_details(frame, trace, ticks) } else { ticks }
}

fn with_details(frame: Plot, trace: Trace, ticks: [ScanMark]) -> List<ScanMark> {
  explained = trace.steps_by_scan()
  var detailed = List<ScanMark>(), placed = List<LabelBox>()
  for mark in ticks {
    name = trace.session.scans[mark.index].name
    width = text_width(name)
    start = max(min(mark.x - width / 2, frame.width - width), plot.left)
    choices = [scan_y - 14, scan_y - 29].map(y => LabelBox { x: start, y, width })
    label = frame.place(choices, edit placed).map(box => centered(box, name))
    link = explained[mark.index].map(step => curve(mark.x, step_box(frame, trace, step)))
    detailed.push(ScanMark { ..mark, details: ScanDetails { label, link } })
  }

  detailed
}

fn curve(from_x: Int, to: StepMark) -> Text {
  (to_x, middle) = (to.x + to.width / 2, (scan_y + to.y) / 2)
  "M{from_x} {scan_y}C{from_x} {middle} {to_x} {middle} {to_x} {to.y}"
}

fn centered(box: LabelBox, text: Str) -> Label {
  Label { x: box.x + box.width / 2, y: box.y, text }
}
