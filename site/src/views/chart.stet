// The trace of one session, and the gestures that move it.
import page
import extra/gestures { Motion }
import ../camera
import ../desk
import ../drawing/plot { Plot }
import ../rules/units { Millis }
import ./layers

// How many pixels a click or a tap may miss an alarm by.
const reach = 20.0

pub view Chart() {
  var width = 1000
  var pointers = gestures.Pointers.new()
  var hovered_x: Int? = none
  live frame = Plot(desk.trace.session, camera.span, @width)

  // The keyboard's place among the readings, which counts only while it's in view.
  var stepped_to: Millis? = none
  live stepped = if @stepped_to is some(at) and camera.span.touches(at, at) { at } else { none }
  live read_at = @stepped else @hovered_x.map(x => @frame.time_at(x))

  // The drawing's units are the screen's pixels, so that its text is the same size on a phone.
  task measure {
    await next_draw()
    loop {
      if page.rect("#trace") is some(box) { @width = box.width.to_int_clamped(200, 10_000) }
      await Window.wait_for(["resize"])
    }
  }

  fn follow(motion: Motion) {
    grabbed = @frame.fraction_at(motion.x - motion.dx)
    camera.follow(grabbed, @frame.fraction_at(motion.x), motion.scale)
  }

  fn move_pointer(event: PointerEvent) {
    (@hovered_x, @stepped_to) = (event.x.to_int_clamped(0, @width), none)
    if @pointers.move(event) is some(motion) { follow(motion) }
  }

  fn choose_alarm_near(x: F64) {
    time = @frame.time_at(x.to_int_clamped(0, @width))
    calls = desk.day.calls_in(desk.session_index)
    alarms = calls.flat_map(call => call.alarms().map(at => (at, call.index)))
    (nearest, index) = alarms.min_by(((at, _)) => (at - time).abs()) else return
    if (F64(@frame.x(nearest)) - x).abs() <= reach { desk.show_call(index) }
  }

  // A plain turn of the wheel is left to scroll the page.
  fn turn_wheel(event: PointerEvent) {
    if not (event.ctrl or event.meta or event.dx.abs() > event.dy.abs()) { return }
    event.prevent_default()
    follow(gestures.wheel(event))
  }

  fn step_through_readings(is_forward: Bool) {
    span = camera.span
    moments = desk.trace.session.readings_between(span.from, span.to)
      .map(reading => max(reading.at, span.from))
    next = if is_forward {
      moments.first_where(at => at > (@stepped else span.from - 1))
    } else {
      moments.last_where(at => at < (@stepped else span.to + 1))
    }

    @stepped_to = next else @stepped
  }

  fn press_key(event: KeyEvent) {
    if event.key is "," | "." { step_through_readings(event.key == ".") }
    motion = gestures.key(event, F64(@width), F64(plot.height)) else return
    if motion.dy != 0.0 { return }
    event.prevent_default()
    follow(motion)
  }

  <svg
    id="trace"
    viewBox="0 0 {@width} {plot.height}"
    role="group"
    tabindex="0"
    aria-label="Weight on the scale during session {desk.session_index + 1}"
    on.pointerdown={if event.button == 0 { @pointers.press(event) }}
    on.pointermove={move_pointer(event)}
    on.pointerup={if @pointers.lift(event) { choose_alarm_near(event.x) }}
    on.pointercancel={@pointers.cancel(event)}
    on.pointerleave={@hovered_x = none}
    on.wheel={turn_wheel(event)}
    on.keydown={press_key(event)}
    on.blur={@stepped_to = none}
  >
    <clipPath id="plot-area">
      <rect x={plot.left} width={@width - plot.left} height={plot.height}/>
    </clipPath>
    <layers.Axes frame={@frame}/>
    <g clip-path="url(#plot-area)">
      <layers.Weights frame={@frame}/>
      if desk.chosen_call is some(call) { <layers.WaitBand frame={@frame} call={call}/> }
      <layers.Scans frame={@frame}/>
      <layers.Alarms frame={@frame}/>
      <layers.Steps frame={@frame}/>
    </g>
    if @read_at is some(time) { <layers.Readout frame={@frame} time={time}/> }
  </svg>
}
