// The layers of a session's trace.
import ../desk
import ../drawing/marks
import ../drawing/plot { Plot }
import ../rules/days { Call }
import ../rules/units { Millis }
import ../wording

pub view Axes(frame: Plot) {
  for grams in frame.weight_ticks() {
    y = frame.y(grams)
    <path class="grid" d="M{plot.left} {y}H{frame.width}"/>
    <text class="weight-tick" x={plot.left - 6} y={y + 4}>{units.in_grams(grams)}</text>
  }
  for time in frame.time_ticks() {
    if frame.x(time) > frame.width - 26 { continue }
    <text class="time-tick" x={frame.x(time)} y={plot.height - 6}>{units.to_second(time)}</text>
    <path class="grid" d="M{frame.x(time)} {plot.height - 24}v6"/>
  }
  <path
    class="grid"
    d="M{plot.left} {marks.scan_y}H{frame.width}M{plot.left} {plot.height - 24}H{frame.width}"
  />
  <text class="lane-name" x={plot.left - 6} y={marks.scan_y + 4}>"Scans"</text>
  <text class="lane-name" x={plot.left - 6} y={marks.alarm_y + 4}>"Alarms"</text>
}

pub view Weights(frame: Plot) {
  for mark in marks.plateaus(frame, desk.trace) {
    (from, to, y) = (mark.from, mark.to, mark.y)
    <path class="under-plateau" d="M{from} {y}H{to}V{plot.bottom}H{from}Z"/>
    <path class="plateau" d="M{from} {y}H{to}"/>
  }
  <path class="readings" d={frame.line(desk.trace.session)}/>
}

pub view Scans(frame: Plot) {
  for mark in marks.scans(frame, desk.trace) {
    if mark.details is some(details) {
      <g class="scan" class.unbagged={details.link is none}>
        if details.link is some(link) { <path class="scan-link" d={link}/> }
        <rect x={mark.x - 10} y={marks.scan_y - 8} width="20" height="16" rx="3"/>
        <path
          class="barcode"
          d="M{mark.x - 6} {marks.scan_y - 4}m.5 0v8m2 0v-8m1 0v8m3 0v-8m2 0v8m2 0v-8m1 0v8"
        />
        if details.label is some(label) { <text x={label.x} y={label.y}>{label.text}</text> }
      </g>
    } else {
      <path class="barcode" d="M{mark.x} {marks.scan_y - 6}v12"/>
    }
  }
}

pub view Steps(frame: Plot) {
  for mark in marks.steps(frame, desk.trace) {
    reason = desk.trace.reasons.get(mark.index) else continue
    <g class="step is-{wording.tint(reason)}">
      <rect x={mark.x} y={mark.y} width={mark.width} height={mark.height} rx="2"/>
      if mark.label is some(label) { <text x={label.x} y={label.y}>{label.text}</text> }
    </g>
  }
}

pub view Alarms(frame: Plot) {
  live calls = desk.day.calls_in(desk.session_index)

  // The repeats are drawn first, so that none of them covers a number.
  for call in @calls {
    for index, at in call.repeats key index {
      if not frame.span.touches(at, at) { continue }
      <g class="alarm repeat is-{call.outcome(desk.extra_wait).name}">
        <path d="M{frame.x(at)} {marks.alarm_top}V{marks.repeat_y}"/>
        <circle cx={frame.x(at)} cy={marks.repeat_y} r="6"/>
      </g>
    }
  }
  for call in @calls {
    if not frame.span.touches(call.verdict.at, call.verdict.at) { continue }
    x = frame.x(call.verdict.at)
    <g class="alarm is-{call.outcome(desk.extra_wait).name}">
      <path d="M{x} {marks.alarm_top}V{marks.alarm_y}"/>
      <circle cx={x} cy={marks.alarm_y} r="13"/>
      <text x={x} y={marks.alarm_y + 4}>{call.index + 1}</text>
    </g>
  }
}

pub view Readout(frame: Plot, time: Millis) {
  x = frame.x(time)

  if time < frame.span.from or time > desk.trace.session.to { return }

  grams = desk.trace.session.weight_at(time) else return
  middle = min(max(x, plot.left + 76), frame.width - 76)

  <g class="readout">
    <path d="M{x} {frame.y(grams)}V{plot.height - 21}"/>
    <circle cx={x} cy={frame.y(grams)} r="3.5"/>
    <rect x={middle - 76} y={plot.height - 21} width="152" height="20" rx="5"/>
    <text x={middle} y={plot.height - 7}>"{units.in_grams(grams)} at {units.to_tenth(time)}"</text>
  </g>
}

// The time from the alarm until its change was accounted for.
pub view WaitBand(frame: Plot, call: Call) {
  :helps(needed) = call.verdict.waiting else return
  (from, to) = (frame.x(call.verdict.at), frame.x(call.verdict.at + needed))
  text = "Clear {units.in_seconds(needed)} later"
  half = plot.text_width(text) / 2
  after = max(to, from + 13) + half

  <g class="wait is-{call.outcome(desk.extra_wait).name}">
    <rect
      x={from}
      y={marks.alarm_top}
      width={to - from}
      height={marks.alarm_y + 13 - marks.alarm_top}
    />
    <path d="M{to} {marks.alarm_top}V{marks.alarm_y + 13}"/>
    <text
      x={if after + half > frame.width { from - 13 - half } else { after }}
      y={marks.alarm_y + 4}
    >
      {text}
    </text>
  </g>
}
