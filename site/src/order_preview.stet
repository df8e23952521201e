// What an order would come to, as it's typed. The server works that out, since it depends on other
// people's limits.
import tab
import ../../share/planning { Quantity }
import ../../share/waiting { Terms }
import ../../src/orders { Preview }
import ../../src/shown_run { ShownRun }
import ./asking { keep_asking }
import ./wording

pub view OrderPreview(run: ShownRun, dog_id: Text, terms: Terms) {
  var answer: (Terms, Preview)? = none

  task ask {
    run while tab.visible
    restart on run, terms

    await keep_asking(() => {
      @answer = (terms, await Server.orders.preview(run.id, dog_id, terms))
    })
  }

  if @answer is some((asked, preview)) and asked == terms {
    "{describe(preview, terms.quantity, run)}"
  }
}

fn describe(preview: Preview, quantity: Quantity, run: ShownRun) -> Text {
  match preview {
    :waits(reason) => "This order would wait, {reason.explanation()}."
    :gets(printed, share, shipping, sheets) => {
      effect = if sheets == run.sheets { "stay at" } else { "take" }
      "Would get {wording.cards_and_extra(printed, printed - quantity)} for {wording.share(share, shipping, run.details)}. The run would {effect} {wording.sheets(sheets)}."
    }
  }
}
