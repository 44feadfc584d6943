// Every call of the day, to sort, search and filter.
import fields
import page
import extra/data_table { DataTable }
import ../desk
import ../rules/days { Call, Day, Outcome }
import ../rules/units { Millis }

data CallRow {
  number: Int,
  time: Text,
  session: Int,
  cause: Text,
  change: Int?,
  wait: Int?,
  outcome: Outcome,
}

CallRow is fields.Fields

fn row_for(day: Day, call: Call, extra_wait: Millis) -> CallRow {
  CallRow {
    number: call.index + 1,
    time: units.to_second(call.verdict.at),
    session: call.session + 1,
    cause: call.verdict.cause.label,
    change: call.verdict.step.map(step => day.traces[call.session].steps()[step].grams),
    wait: if call.verdict.waiting is :helps(needed) { needed } else { none },
    outcome: call.outcome(extra_wait),
  }
}

// Whether the table's search has the focus, or its filter is open. Escape then clears or closes it.
pub fn wants_escape() -> Bool {
  page.rect("[id^=table-search]:focus, [id^=table-filter]:popover-open") is not none
}

pub view CallList() {
  live columns = [
    data_table.column("number", "Alarm"),
    data_table.column("time", "Time"),
    data_table.column("cause", "Likely cause", filter: true),
    data_table.column("session", "Session", numeric: true),
    data_table.column("change", "Step", numeric: true, searchable: false),
    data_table.column("wait", "Wait needed", numeric: true, searchable: false),
  ]
  live rows = desk.day.calls.map(call => row_for(desk.day, call, desk.extra_wait))
  live table = data_table.table(@rows, row => "{row.number}", @columns)

  <DataTable table={@table} label="Alarms" empty="There are no alarms in this recording.">
    view cell(row, field) {
      match field {
        "number" => <button
          class="link row-link"
          aria-label="Show alarm {row.number}"
          on.click={desk.show_call(row.number - 1)}
        >
          <span class="mark is-{row.outcome.name}"></span>" {row.number}"
        </button>
        "change" => "{row.change.map(units.as_change) else "–"}"
        "wait" => "{row.wait.map(units.in_seconds) else "–"}"
        else => "{@table.cell_text(row, field)}"
      }
    }
  </DataTable>
}
