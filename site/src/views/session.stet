// The panel for the session that's being looked at.
import icons { Icon }
import extra/zoomable/buttons
import ../camera
import ../desk
import ../rules/units
import ./chart { Chart }
import ./explanation { Explanation }

pub view SessionPanel() {
  live session = desk.trace.session

  <section class="panel" id="session" aria-label="Session">
    <header>
      <div class="row">
        <button
          class="icon small"
          aria-label="Previous session"
          disabled={desk.session_index == 0}
          on.click={desk.show_session(desk.session_index - 1)}
        >
          <Icon name={icons.chevron_left}/>
        </button>
        <button
          class="icon small"
          aria-label="Next session"
          disabled={desk.session_index + 1 == desk.day.traces.size}
          on.click={desk.show_session(desk.session_index + 1)}
        >
          <Icon name={icons.chevron_right}/>
        </button>
        <h2>
          "Session {desk.session_index + 1} "
          <small>"{units.to_second(@session.from)} to {units.to_second(@session.to)}"</small>
        </h2>
      </div>
      <div class="row end">
        <CallButton label="Previous alarm" index={desk.previous_call} shortcut="P"/>
        <CallButton label="Next alarm" index={desk.next_call} shortcut="N"/>
      </div>
      <div class="zoom">
        <buttons.Buttons
          can_zoom_in={camera.can_zoom_in}
          can_zoom_out={camera.can_zoom_out}
          on.zoom={if value == 0.0 { desk.show_whole_session() } else { camera.zoom_by(value) }}
        />
      </div>
    </header>
    <Explanation/>
    <Chart/>
    <ul class="legend">
      <li><span class="key reading"></span>"Reading"</li>
      <li><span class="key settled"></span>"Settled"</li>
      <li><span class="key is-scanned"></span>"Scanned goods"</li>
      <li><span class="key is-allowed"></span>"Bag, lift, move or knock"</li>
      <li><span class="key is-unexplained"></span>"Unexplained"</li>
      <li class="hint">
        "Drag to pan. Pinch, or hold Ctrl and scroll, to zoom. On the trace, comma and period go through the readings."
      </li>
    </ul>
  </section>
}

view CallButton(label: Str, index: Int, shortcut: Str) {
  <button
    class="small"
    data-tip="Or press {shortcut}"
    disabled={not desk.has_call(index)}
    on.click={desk.show_call(index)}
  >
    {label}
  </button>
}
