// What an order would come to, as it's typed. The server works that out, since it depends on other
// people's limits.
import ../../share/planning { Quantity }
import ../../share/waiting { Terms }
import ../../src/orders { Preview }
import ../../src/shown_run { ShownRun }
import ./wording

pub view OrderPreview(run: ShownRun, dog_id: Text, terms: Terms) {
  live preview = Server.orders.preview(run.id, dog_id, terms)

  if @preview is some(preview) { "{describe(preview, terms.quantity, run.sheets)}" }
}

fn describe(preview: Preview, quantity: Quantity, sheets_now: Int) -> Text {
  match preview {
    :waits(reason) => "This order would wait, {reason.explanation()}."
    :gets(printed, cost, sheets) => {
      effect = if sheets == sheets_now { "stay at" } else { "take" }
      "Would get {wording.outcome(printed, printed - quantity)} for {wording.money(cost)}. The run would {effect} {wording.sheets(sheets)}."
    }
  }
}
