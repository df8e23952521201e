// The button by which a handler withdraws an order, or a coordinator removes one.
import calls
import widgets/dialog
import ../../src/orders
import ./placed_order { PlacedOrder }

// `placed_by` is from `wording.who`, and is left out for a handler's own form.
pub view WithdrawButton(run_id: Text, order: PlacedOrder, verb: Str, placed_by: Text? = none) {
  live decision = calls.deciding_on(order.terms.quantity)
  live what = "{verb} {order.card.name}'s order"

  <button
    type="button"
    class="ghost"
    aria-label={@what}
    on.click={
      whose = if placed_by is some(handler) { "It was placed by {handler}. " } else { "" }
      detail = if order.is_waiting {
        "{whose}{order.card.name} won't be in line any more."
      } else {
        "{whose}The other dogs will share {order.card.name}'s spaces."
      }

      if await dialog.confirm("{@what}?", detail: detail, accept: verb, is_destructive: true) {
        await Server.orders.withdraw(run_id, order.dog_id, @decision.seen)
      }
    }
  >
    {verb}
  </button>
}
