// What the day's alarms add up to: their causes, and what a longer wait would buy.
import ../desk
import ../rules/days { Outcome }
import ../rules/units { Millis }

const longest_wait = 5000
const wait_step = 100

// The curve's pixels. Each step of the slider is a notch along it, and its labels go above and
// below.
const notches = longest_wait / wait_step
const notch_width = 5
const margin = 8
const curve_right = margin + notches * notch_width
const curve_top = 18
const curve_height = 68
const curve_bottom = curve_top + curve_height
const ticks_y = curve_bottom + 14

pub view Causes() {
  live groups = desk.day.calls_by_cause()
  live largest = @groups.first()?.calls.size else 1

  <section class="panel">
    <h2>"Why attendants were called"</h2>
    if @groups.is_empty() { <p class="muted">"None was called."</p> }
    <div class="causes">
      for group in @groups {
        <button
          class="plain cause"
          class.chosen={desk.chosen_call?.verdict.cause == group.cause}
          data-tip="Show the next alarm of this kind"
          on.click={desk.show_next_of(group.calls)}
        >
          <span>"{group.cause.label} "</span>
          <b>{group.calls.size}</b>
          <span class="bar">
            for outcome in Outcome.all {
              count = group.calls.count(call => call.outcome(desk.extra_wait) == outcome)
              if count > 0 {
                <span class="is-{outcome.name}" style.width="{100 * count / @largest}%"></span>
              }
            }
          </span>
        </button>
      }
    </div>
  </section>
}

pub view Waiting() {
  live avoided = desk.day.count(:avoided, desk.extra_wait)

  <section class="panel waiting">
    <h2>"If the lane waited longer"</h2>
    <WaitCurve/>
    <input
      type="range"
      aria-label="Extra wait"
      aria-valuetext={units.in_seconds(desk.extra_wait)}
      min="0"
      max={longest_wait}
      step={wait_step}
      value={desk.extra_wait}
      on.input={desk.set_extra_wait(value)}
    />
    <p>
      <b>
        "{units.in_seconds(desk.extra_wait)} more avoids {@avoided.with_noun("call", "calls")}. "
      </b>
      <span class="muted">"Every other alarm would come that much later."</span>
    </p>
  </section>
}

fn curve_x(wait: Millis) -> Int { margin + wait / wait_step * notch_width }

// The calls avoided by each wait. The top of the drawing is all of the needless ones.
view WaitCurve() {
  live needless = desk.day.needless_count()
  live heights = List.filled_by(notches + 1, notch => {
    curve_bottom - curve_height * desk.day.count(:avoided, notch * wait_step) / max(@needless, 1)
  })

  live line = "M{margin} {curve_bottom}{@heights.map(y => "V{y}").join("h{notch_width}")}"

  <svg
    viewBox="0 0 {curve_right + margin} {ticks_y + 2}"
    role="img"
    aria-label="Calls avoided by each extra wait"
  >
    <text x={margin} y={curve_top - 6}>
      "All {@needless.with_noun("needless call", "needless calls")}"
    </text>
    <path class="ceiling" d="M{margin} {curve_top}H{curve_right}"/>
    <path class="under-curve" d="{@line}V{curve_bottom}Z"/>
    <path class="curve" d={@line}/>
    <circle cx={curve_x(desk.extra_wait)} cy={@heights[desk.extra_wait / wait_step]} r="5"/>
    for seconds in 0..=longest_wait / units.second {
      <text x={curve_x(seconds * units.second)} y={ticks_y} text-anchor="middle">
        "{seconds} s"
      </text>
    }
  </svg>
}
