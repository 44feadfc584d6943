// The session's steps as a table, with the sum that they come to.
import fields
import extra/data_table
import ../desk
import ../rules/tracing { Trace }
import ../rules/units { as_change, in_grams }
import ../wording
import ./parts { Parts }

// `miss` is how far the step is from the weight that explains it.
data StepRow { index: Int, at: Text, change: Int, weight: Int, explanation: Text, miss: Int? }

StepRow is fields.Fields

fn rows_of(trace: Trace) -> List<StepRow> {
  List.filled_by(trace.reasons.size, index => {
    (step, reason) = (trace.steps()[index], trace.reasons[index])
    StepRow {
      index,
      at: units.to_tenth(step.to),
      change: step.grams,
      weight: trace.plateaus[index + 1].grams,
      explanation: wording.describe_reason(trace, reason),
      miss: trace.off_by(index),
    }
  })
}

pub view Ledger() {
  live columns = [
    data_table.column("at", "Settled at", width: 120),
    data_table.column("explanation", "Explanation"),
    data_table.column("miss", "Off by", width: 90, numeric: true),
    data_table.column("change", "Step", width: 110, numeric: true),
    data_table.column("weight", "On the scale", width: 130, numeric: true),
  ]
  live rows = rows_of(desk.trace)
  live table = data_table.table(@rows, row => "{row.index}", @columns, is_paged: false)
  live spare = desk.trace.spare_scans()

  <Balance/>
  <data_table.Table
    table={@table}
    label="Steps"
    empty="There are no steps in this session."
    style.max-height="36rem"
  >
    view cell(row, field) {
      match field {
        "at" => <button class="link row-link" on.click={desk.show_step(row.index)}>{row.at}</button>
        "explanation" => {
          <span class.unexplained={row.miss is none}>{row.explanation}</span>
          if desk.trace.reasons.get(row.index) is some(reason) {
            <Parts parts={wording.parts(desk.trace, reason)}/>
          }
        }
        "miss" => "{row.miss.map(as_change) else "–"}"
        "change" => <b>{as_change(row.change)}</b>
        else => "{in_grams(row.weight)}"
      }
    }
  </data_table.Table>
  if not @spare.is_empty() {
    <p class="spare muted">
      "Scanned, but matched to no step: {@spare.map(wording.describe_scan).join(", ")}."
    </p>
  }
}

view Balance() {
  plateaus = desk.trace.plateaus

  if plateaus.first() is some(first) and plateaus.last() is some(last) {
    <p class="balance">
      <span><small>"Last settled weight"</small><b>{in_grams(last.grams)}</b></span>
      "−"
      <span><small>"First settled weight"</small><b>{in_grams(first.grams)}</b></span>
      "="
      <span>
        <small>"Sum of {desk.trace.reasons.size.with_noun("step", "steps")}"</small>
        <b>{as_change(desk.trace.step_total())}</b>
      </span>
    </p>
  } else {
    <p class="alert warning">"The scale never settled in this session."</p>
  }
}
