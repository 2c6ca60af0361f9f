// What each recording leaves to fix, with one filter and without it.
import fields
import extra/data_table
import ../rules/outcome { Outcome }
import ../rules/total { Total }
import ../state/list { Recording }

pub data FixesRow { title: Text, objection: Text?, unfiltered: Int, fixes: Int }
pub FixesRow is fields.Fields

pub view Fixes(recordings: [Recording], total: Total, heading: Str) {
  live rows = List.filled_by(recordings.size, i => row_of(recordings[i], total.outcomes[i]))
  live columns = [
    data_table.column("title", "Letters to fix in", sortable: false),
    data_table.column("unfiltered", "With no filter", sortable: false),
    data_table.column("fixes", heading, sortable: false),
  ]

  live table = data_table.table(@rows, row => row.title, @columns)

  <div class="fixes">
    <data_table.Table table={@table} label="Each recording, {heading.lower_ascii()}" cards={false}>
      view cell(row, field) {
        {@table.cell_text(row, field)}
        if field == "title" and row.objection is some(objection) {
          " "<strong class="objection">"Rules this pair out: {objection}"</strong>
        }
      }
    </data_table.Table>
  </div>
}

fn row_of(recording: Recording, outcome: Outcome) -> FixesRow {
  FixesRow {
    title: recording.title,
    objection: objection_to(outcome),
    unfiltered: outcome.unfiltered,
    fixes: outcome.fixes(),
  }
}

fn objection_to(outcome: Outcome) -> Text? {
  if outcome.is_worse() { return "worse than no filter" }
  if outcome.loses_too_many() { "over a fifth to retype" } else { none }
}
