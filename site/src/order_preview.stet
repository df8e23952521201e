// What an order would come to, worked out as it's typed, in the way that the server will.
import ../../share/costs
import ../../share/planning { Quantity }
import ../../src/shown_run { ShownRun }
import ./wording

// The dog has to have an order in the run already, or else room for one.
pub fn describe(run: ShownRun, dog_id: Str, quantity: Quantity) -> Text {
  var quantities = run.lines.map(line => line.ordered)
  at = run.lines.find_where(line => line.dog_id == dog_id) else quantities.size
  if at < quantities.size { quantities[at] = quantity } else { quantities.push(quantity) }

  plan = planning.best_plan(quantities, run.details.capacity)
  printed = plan.spaces[at] * plan.sheets
  cost = costs.split(costs.bill(run.details.price, plan.sheets), quantities)[at]
  effect = if plan.sheets == run.sheets { "stay at" } else { "take" }
  "Would get {wording.outcome(printed, printed - quantity)} for {wording.money(cost)}. The run would {effect} {wording.sheets(plan.sheets)}."
}
