import icons { Icon }
import widgets/shortcuts { Command }
import widgets/tooltips
import ./desk
import ./views/call_list
import ./views/findings { Causes, Waiting }
import ./views/lists { Lists }
import ./views/opening { OpenDialog }
import ./views/overview { DayStrip, Headline }
import ./views/session { SessionPanel }
import ./views/tuning { Tuning }

type Shortcut = next_alarm | previous_alarm | whole_session

const commands = [
  Command { id: Shortcut.next_alarm, label: "Next alarm", keys: "n" },
  Command { id: Shortcut.previous_alarm, label: "Previous alarm", keys: "p" },
  Command { id: Shortcut.whole_session, label: "Show the whole session", keys: "escape" },
]

fn run_shortcut(shortcut: Shortcut) {
  match shortcut {
    :next_alarm => desk.show_call(desk.next_call)
    :previous_alarm => desk.show_call(desk.previous_call)
    :whole_session => desk.show_whole_session()
  }
}

view Page() {
  var listener = shortcuts.Listener()
  var is_opening = false

  fn press_key(event: KeyEvent) {
    if event.key == "Escape" and call_list.wants_escape() { return }
    if @listener.press(event, commands) is some(id) { run_shortcut(id) }
  }

  // A file that's dropped and not taken would be opened by the browser, in place of the page.
  <div
    class="whole-window"
    on.keydown={press_key(event)}
    on.drop={if not event.files.is_empty() { @is_opening = true }}
  >
    <header class="top">
      <span class="name"><Icon name={icons.weight}/>"Bagging Scale Trace"</span>
      <div class="row">
        <button class="ghost" on.click={desk.download()}>
          <Icon name={icons.download}/>"Download"
        </button>
        <button class="ghost" on.click={desk.simulate_another()}>
          <Icon name={icons.dices}/>"Simulate another day"
        </button>
        <button class="primary" on.click={@is_opening = true}>"Open a recording"</button>
      </div>
    </header>
    <main>
      <Headline/>
      <div class="work">
        <DayStrip/>
        <SessionPanel/>
        <Lists/>
      </div>
      <aside class="side-panels">
        <Causes/>
        <Waiting/>
        <Tuning/>
      </aside>
    </main>
    if @is_opening { <OpenDialog on.close={@is_opening = false}/> }
    <tooltips.Tooltips/>
  </div>
}
