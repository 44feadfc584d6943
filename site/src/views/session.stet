// The panel for the session that's being looked at.
import icons { Icon }
import extra/zoomable/buttons
import ../camera
import ../desk
import ../rules/units
import ./chart { Chart }

pub view SessionPanel() {
  live session = desk.trace.session

  <section class="panel" id="session" aria-label="Session">
    <header>
      <div class="row">
        <button
          class="icon small"
          aria-label="Previous session"
          disabled={desk.session_index == 0}
          on.click={desk.show_session(desk.session_index - 1)}
        >
          <Icon name={icons.chevron_left}/>
        </button>
        <button
          class="icon small"
          aria-label="Next session"
          disabled={desk.session_index + 1 == desk.day.traces.size}
          on.click={desk.show_session(desk.session_index + 1)}
        >
          <Icon name={icons.chevron_right}/>
        </button>
        <h2>
          "Session {desk.session_index + 1} "
          <small>"{units.to_second(@session.from)} to {units.to_second(@session.to)}"</small>
        </h2>
      </div>
      <div class="zoom">
        <buttons.Buttons
          can_zoom_in={camera.can_zoom_in}
          can_zoom_out={camera.can_zoom_out}
          on.zoom={camera.zoom_by(value)}
        />
      </div>
    </header>
    <Chart/>
    <ul class="legend">
      <li><span class="key reading"></span>"Reading"</li>
      <li><span class="key settled"></span>"Settled"</li>
      <li><span class="key is-scanned"></span>"Scanned goods"</li>
      <li><span class="key is-allowed"></span>"Bag, lift or knock"</li>
      <li><span class="key is-unexplained"></span>"Unexplained"</li>
      <li class="hint wide-only">"Drag to pan. Pinch, or hold Ctrl and scroll, to zoom."</li>
    </ul>
  </section>
}
