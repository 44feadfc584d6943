// The day at a glance: what was found, and a column for each session.
import page
import ../desk
import ../rules/days { Outcome }
import ../rules/units

pub view Headline() {
  live calls = desk.day.calls.size
  live needless = desk.day.needless_count()

  <hgroup class="headline">
    <p>"{desk.title} · {desk.day.traces.size.with_noun("session", "sessions")}"</p>
    <h1>
      if @calls == 0 {
        "No attendant was called in this recording."
      } else {
        "{@needless} of {@calls.with_noun("call", "calls")} for an attendant "
        if @needless == 1 { "looks needless. " } else { "look needless. " }
        <em>
          "Waiting {units.in_seconds(desk.extra_wait)} longer would have avoided {desk.day.count(:avoided, desk.extra_wait)}."
        </em>
      }
    </h1>
    if desk.may_look_settled {
      <p class="notice alert warning" role="status">
        "Every weight’s time is a whole second. With such times a moving scale can look settled, so the counts may be wrong. Try setting “Settled for” above a second."
      </p>
    }
  </hgroup>
}

pub view DayStrip() {
  live most_scans = max(desk.day.traces.map(trace => trace.session.scans.size).max() else 0, 1)

  // On a narrow screen the strip scrolls sideways, and this keeps the current session in sight.
  task follow_session {
    restart on desk.session_index

    await next_draw()
    strip = page.rect("#strip") else return
    first = page.rect("#strip .hour") else return
    current = page.rect("#strip .current") else return
    if strip.x <= current.x <= strip.x + strip.width - current.width { return }
    Window.scroll(
      "strip",
      (current.x - first.x - strip.width / 2.0).to_int_clamped(0, 1_000_000),
      0,
    )
  }

  <section class="panel day" aria-label="The day">
    <header>
      <h2>"The day" <small>"A bar for each shopper’s scans, and a mark for each call"</small></h2>
      <ul class="legend">
        for outcome in Outcome.all {
          <li>
            <span class="mark is-{outcome.name}"></span>
            "{outcome.label} " <b>{desk.day.count(outcome, desk.extra_wait)}</b>
          </li>
        }
      </ul>
    </header>
    <div class="strip" id="strip">
      for start, indexes in desk.day.sessions_by_hour() {
        <div class="hour" style.flex-grow={indexes.size}>
          <div>
            for index in indexes { <SessionColumn index={index} most_scans={@most_scans}/> }
          </div>
          <small>{units.to_minute(start)}</small>
        </div>
      }
    </div>
  </section>
}

// A day has too many of these to tab through. The keyboard has Next and Previous instead.
view SessionColumn(index: Int, most_scans: Int) {
  session = desk.day.traces.get(index)?.session else return

  <div class="shopper" class.current={index == desk.session_index}>
    <div class="marks">
      for call in desk.day.calls_in(index) {
        <button
          class="plain call"
          class.chosen={desk.chosen_call?.index == call.index}
          tabindex="-1"
          aria-label="Alarm {call.index + 1}"
          data-tip="{units.to_second(call.verdict.at)} · {call.verdict.cause.label}"
          on.click={desk.show_call(call.index)}
        >
          <span class="mark is-{call.outcome(desk.extra_wait).name}"></span>
        </button>
      }
    </div>
    <button
      class="plain basket"
      tabindex="-1"
      aria-label="Session {index + 1}"
      data-tip="{units.to_minute(session.from)} · {session.scans.size.with_noun("scan", "scans")}"
      on.click={desk.show_session(index)}
    >
      <span style.height="{100 * session.scans.size / most_scans}%"></span>
    </button>
  </div>
}
