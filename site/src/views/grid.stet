// Every pair of settings, as a button that shows how much it leaves to fix.
import fields
import extra/data_table
import ../rules/choices { delay_choices, hold_choices }
import ../rules/filter { Filter }
import ../rules/press { Ms }
import ../rules/total { Total }
import ./controls { Button }
import ./words { describe, setting }

pub data HoldRow { hold_ms: Ms }
pub HoldRow is fields.Fields

type Shade = good | better | same | worse

pub view Grid(totals: [Total], best: Filter, edit chosen: Filter) {
  live rows = hold_choices.map(hold_ms => HoldRow { hold_ms })
  live table = data_table.table(@rows, row => "{row.hold_ms}", columns())

  <div class="grid">
    <p class="caption"><span>"↓ Minimum hold"</span><span>"Repeat delay →"</span></p>
    <data_table.Table table={@table} label="Letters left to fix" cards={false}>
      view cell(row, field) {
        if delay_choices.first_where(delay => field == "{delay}") is some(delay_ms) {
          filter = Filter { hold_ms: row.hold_ms, delay_ms, stops_repeats: @chosen.stops_repeats }
          <Cell total={total_for(totals, filter)} is_best={filter == best} chosen={edit @chosen}/>
        } else {
          {setting(row.hold_ms)}
        }
      }
    </data_table.Table>
    <p class="legend">
      <span>"★ Recommended"</span>
      <span class="shade-good">"Much better: at most a quarter as many to fix"</span>
      <span class="shade-better">"Better than no filter"</span>
      <span class="shade-worse">"Worse, or ruled out"</span>
    </p>
    <p class="muted">
      "A pair is ruled out if, in any one recording, it’s worse than no filter, "
      "or you’d have to retype more than one in five of the letters you meant."
    </p>
  </div>
}

pub fn total_for(totals: [Total], filter: Filter) -> Total {
  totals.first_where(total => total.filter == filter) else panic("every pair was tried")
}

fn columns() -> List<data_table.Column> {
  [data_table.column("hold_ms", "Hold", sortable: false)]
    + delay_choices.map(delay => data_table.column("{delay}", setting(delay), has_data: false))
}

view Cell(total: Total, is_best: Bool, edit chosen: Filter) {
  <Button
    class="cell shade-{shade(total).name}"
    class.best={is_best}
    aria-label="{describe(total.filter)}: {total.fixes()} to fix"
    aria-current={total.filter == @chosen}
    on.press={@chosen = total.filter}
  >
    "{total.fixes()}"
  </Button>
}

fn shade(total: Total) -> Shade {
  (fixes, unfiltered) = (total.fixes(), total.unfiltered())
  if fixes == unfiltered { return :same }
  if fixes > unfiltered or not total.is_usable() { return :worse }
  if fixes * 4 <= unfiltered { :good } else { :better }
}
