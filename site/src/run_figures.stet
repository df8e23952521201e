// A run's totals, and the reason for its sheet count.
import ../../share/planning
import ../../src/shown_run { ShownRun }
import ./run_facts
import ./wording

pub view RunFigures(run: ShownRun) {
  live ordered = run.lines.sum(order => order.ordered)
  live extra = run.lines.sum(order => order.extra)

  <dl class="stats">
    <div>
      <dt>"Sheets to print"</dt>
      <dd>{run.sheets.with_commas()}</dd>
      <dd>"{wording.cards(@ordered + @extra)} in all"</dd>
    </div>
    <div>
      <dt>"Cards ordered"</dt>
      <dd>{@ordered.with_commas()}</dd>
      <dd>"and {@extra.with_commas()} extra"</dd>
    </div>
    <div>
      <dt>"Dogs"</dt>
      <dd>"{run.lines.size}"</dd>
      if run.closed_at is none {
        <dd>{wording.room(run_facts.room_on_sheet(run))}</dd>
      } else {
        <dd>"sharing the sheet"</dd>
      }
    </div>
    <div>
      <dt>"Printer's bill"</dt>
      <dd>{wording.money(run.bill)}</dd>
      if run.details.has_shipping() {
        <dd>"printing shared by cards ordered, and shipping evenly"</dd>
      } else {
        <dd>"shared by cards ordered"</dd>
      }
    </div>
  </dl>
}

pub fn why_this_many(run: ShownRun) -> Text {
  if run.sheets == 0 and run.waiting_count > 0 {
    return "Every order is waiting, so there's nothing to print yet."
  }

  if run.sheets == 0 { return "The sheet fills up as orders come in." }
  if run.sheets == 1 { return "One sheet fills every order." }
  fewer = run.sheets - 1
  needed = planning.spaces_needed(run.lines.map(order => order.ordered), fewer)
  "Why {wording.sheets(run.sheets)}? With {fewer.with_commas()}, the orders would need {needed} spaces, and a sheet has {run.details.capacity}."
}
