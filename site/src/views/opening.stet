// The dialog for pasting a recording, or choosing or dropping its files.
import icons { Icon }
import uploads
import extra/code_view
import widgets/dialog
import ../desk
import ../rules/recording { BadLine }

const example = """
  09:30:00.0, start
  09:30:00.0, weight, 0
  09:30:02.0, scan, 1065, Whole milk
  09:30:03.0, weight, 1480
  09:30:03.4, weight, 890
  09:30:03.8, weight, 1130
  09:30:04.0, alarm
  09:30:04.2, weight, 1068
  09:30:08.0, weight, 1121
  09:30:09.0, alarm
  09:30:12.0, end
  """

data NamedLog { name: Text, text: Text }

// This outlives the dialog, so that a stray click outside it doesn't lose what was pasted.
var draft = ""

pub view OpenDialog(on.close) {
  var problem = ""
  var marks = List<code_view.Mark>()
  var being_read = List<File>()

  // Returns the line that kept the logs from opening, if one did.
  fn open(logs: [NamedLog]) -> BadLine? {
    @marks = []
    entries = recording.read_joined(logs.map(log => log.text[..])) catch bad {
      quoted = bad.text.trim().first_bytes(60)
      @problem = "{logs[bad.log].name}, line {bad.number}: “{quoted}”. {bad.mistake.advice}"
      return bad
    }

    title = logs.map(log => log.name).join(" + ")
    if desk.open(title, entries) {
      on.close()
    } else {
      @problem = "{title} has no session with a weight in it, so there’s nothing to trace."
    }

    none
  }

  fn open_draft() {
    bad = open([NamedLog { name: "Pasted recording", text: @draft }]) else return
    @marks = [code_view.Mark { line: bad.number, start: 0, end: bad.text.size }]
  }

  // Files that come while others are being read join them, so that none is lost.
  action open_files(files: List<File>) {
    restart if running

    @being_read += files
    var logs = List<NamedLog>()
    for file in copy @being_read {
      name = Files.name(file)
      text = await Files.read_text(file) else {
        (@being_read, @problem) = ([], "{name} couldn’t be read as UTF-8 text.")
        return
      }

      logs.push(NamedLog { name, text })
    }

    @being_read = []
    if not logs.is_empty() { _ = open(logs) }
  }

  // The field would keep Tab for indenting, until an Escape that here closes the dialog.
  fn leave_on_tab(event: KeyEvent) {
    if event.key != "Tab" { return }

    event.prevent_default()
    last: HtmlName = if @draft.is_blank() { "cancel" } else { "trace-it" }
    Window.focus(if event.shift { last } else { "choose-file" })
  }

  // The drop zone doesn't reach the dialog's margin or its backdrop.
  <dialog.Dialog
    aria-label="Open a recording"
    class="opening"
    on.close={on.close()}
    on.drop={open_files(event.files)}
  >
    <uploads.DropZone class="stack" on.files={open_files(value)}>
      <h2>"Open a recording"</h2>
      <p class="muted">
        "Paste a lane’s log or drop its files here. It never leaves this browser. Each line is a time and one of these, divided by commas or tabs:"
      </p>
      <Format/>
      <code_view.CodeField
        aria-label="Recording"
        placeholder="09:30:02.0, scan, 1065, Whole milk"
        autofocus
        value={edit @draft}
        marks={@marks}
        on.input={(@problem, @marks) = ("", [])}
        on.keydown={leave_on_tab(event)}
      />
      if not @problem.is_empty() { <p class="alert danger" role="alert">{@problem}</p> }
      <footer class="row">
        <uploads.FileButton id="choose-file" multiple={false} on.files={open_files(value)}>
          <Icon name={icons.folder_open}/>"Choose a file"
        </uploads.FileButton>
        if @draft.is_blank() {
          <button class="ghost" on.click={(@draft, @problem) = (example, "")}>
            "Fill in an example"
          </button>
        }
        <button id="cancel" class="end" on.click={on.close()}>"Cancel"</button>
        <button id="trace-it" class="primary" disabled={@draft.is_blank()} on.click={open_draft()}>
          "Trace it"
        </button>
      </footer>
    </uploads.DropZone>
  </dialog.Dialog>
}

view Format() {
  <dl class="format">
    <dt>"weight, grams"</dt>
    <dd>"What the scale reads, until the next weight"</dd>
    <dt>"scan, grams, name"</dt>
    <dd>"An item, and what it should weigh"</dd>
    <dt>"alarm"</dt>
    <dd>"A call for an attendant, or a repeat of one"</dd>
    <dt>"start / end"</dt>
    <dd>"A shopper arrives or pays (optional)"</dd>
  </dl>
}
