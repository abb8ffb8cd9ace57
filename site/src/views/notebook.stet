// The readings so far, and what to make of them.
import fields
import extra/data_table
import ../rules/angle { shortest_turn }
import ../rules/bench { Bench }
import ../rules/linkage { Setting }
import ../rules/notebook { Line, lines }
import ../rules/plan { Plan, plan_for }
import ../rules/verdict { Reading, judge }
import ./units { changes, degrees, hundredths, reading_text, rod_length }

data Row { rod: Text, eccentric: Text, head: Text, crank: Text }
Row is fields.Fields

fn row(found: Setting, line: Line) -> Row {
  (rod, eccentric) = changes(found, line.setting)
  Row { rod, eccentric, head: cell(line.head), crank: cell(line.crank) }
}

fn cell(reading: Reading?) -> Text { reading_text(reading else return "–") }

pub view Notebook(bench: Bench) {
  live rows = lines(bench).map(line => row(bench.engine.setting, line))
  live columns = [
    ("rod", "Rod"), ("eccentric", "Eccentric"), ("head", "Head end"), ("crank", "Crank end"),
  ].map(((field, label)) => data_table.column(field, label, sortable: false, numeric: true))
  live table = data_table.table(@rows, row => "{row.rod} {row.eccentric}", @columns)

  <section class="panel notebook" aria-label="Notebook">
    <h2>"Notebook"</h2>
    if @rows.is_empty() {
      <p class="muted">
        "Turn to each mark and measure its port. The readings are written down here."
      </p>
    } else {
      <data_table.Table table={@table} label="Readings" cards={false} style.max-height="14rem"/>
      if @table.page_count > 1 { <data_table.Footer table={@table}/> }
    }
    if plan_for(bench) is some(plan) {
      <details>
        <summary>"What do the readings say?"</summary>
        <Working bench={bench} plan={plan}/>
      </details>
    }
  </section>
}

// The targets are given as the adjusters show them, so they stay put while those are being moved.
view Working(bench: Bench, plan: Plan) {
  live found = bench.engine.setting
  live is_measured_out =
    bench.measured_leads() is some(pair) and not judge(pair, bench.engine.job.limits()).passes
  live average = hundredths(plan.eccentric.average)

  <p id="rod-advice">
    "The leads differ by {hundredths(plan.rod.apart)}"
    if plan.rod.target is some(rod) {
      if plan.rod.is_equal {
        ", so the rod was right. Move it back "
      } else {
        ". Move the rod by half of that, "
      }
      <b>"to {rod_length(rod - @found.rod, plus: "+")}"</b> "."
    } else {
      ", so leave the rod alone."
    }
  </p>
  <p id="eccentric-advice">
    if plan.eccentric.target is some(eccentric) {
      match plan.eccentric.timing {
        :on_time => "They average {@average}, so the eccentric was right. Turn it back "
        :late => "They average {@average}, which is late. Turn the eccentric "
        :early => "They average {@average}, which is early. Turn the eccentric "
        :reversed => "The valve is moving to close when it should be opening. Turn the eccentric "
      }
      <b>"to {degrees(shortest_turn(@found.eccentric, eccentric), plus: "+")}"</b> "."
    } else {
      "They average {@average}, so leave the eccentric alone."
    }
  </p>

  // True leads with neither fault always pass, but a drawing's limits leave no margin for bad
  // marks.
  if plan.rod.target is none and plan.eccentric.target is none and @is_measured_out {
    <p id="mark-advice">
      "One lead is still out of range, so a mark must be off. Scribe both ends."
    </p>
  }
}
