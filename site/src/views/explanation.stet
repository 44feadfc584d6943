// The explanation of the chosen call, or else the session's calls to choose from.
import icons { Icon }
import ../desk
import ../rules/days { Call }
import ../rules/units
import ../wording
import ./parts { Parts }

pub view Explanation() {
  <div aria-live="polite" tabindex="-1">
    if desk.chosen_call is some(call) { <ChosenCall call={call}/> } else { <Choices/> }
  </div>
}

view ChosenCall(call: Call) {
  trace = desk.day.traces[call.session]
  (answer, why) = wording.waiting_answer(trace, call, desk.extra_wait)

  <div class="explanation verdict is-{call.outcome(desk.extra_wait).name}">
    <div>
      <small>
        "Alarm {call.index + 1} of {desk.day.calls.size}, at {units.to_tenth(call.verdict.at)}"
      </small>
      <h3>{call.verdict.cause.label}</h3>
      <p>{wording.story(trace, call.verdict)}</p>
      if call.verdict.step is some(step) {
        <Parts parts={wording.parts(trace, trace.reasons[step])}/>
      }
      if wording.describe_repeats(call) is some(repeats) { <p class="repeats">{repeats}</p> }
    </div>
    <div>
      <small>"Would waiting have avoided it?"</small>
      <h3>{answer}</h3>
      <p>{why}</p>
    </div>
  </div>
}

view Choices() {
  live calls = desk.day.calls_in(desk.session_index)

  <div class="explanation choices">
    if @calls.is_empty() {
      <p>"This shopper got through without an alarm."</p>
    } else {
      <p>"This shopper set off {@calls.size.with_noun("call", "calls")}. Zoom in to see why."</p>
      <div class="row">
        for call in @calls {
          <button
            aria-label="Zoom into alarm {call.index + 1}"
            on.click={desk.show_call(call.index)}
          >
            <span class="mark is-{call.outcome(desk.extra_wait).name}"></span>
            "{call.index + 1} · {call.verdict.cause.label}"
            <Icon name={icons.zoom_in}/>
          </button>
        }
      </div>
    }
  </div>
}
