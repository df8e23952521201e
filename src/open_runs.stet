// Saving an open run whose orders, spaces or price have changed. Any of those can take an order off
// the sheet.
import server/backend { Tx }
import ./notices
import ./saved_run { Run }
import ./state { State }

// The first time that someone else's change takes an order off the sheet, its handler is mailed.
pub fn save(edit db: State, edit tx: Tx, id: Str, take run: Run) {
  saved = db.runs.get(id) else panic("the caller has just read this run")
  (before, after) = (saved.outcome(), run.outcome())
  title = copy run.details.title
  for edit order in run.orders {
    if order.was_mailed or order.handler_id == tx.user_id { continue }
    reason = after.reason_to_wait(order.dog_id) else continue
    if before.place_on_sheet(order.dog_id) is none { continue }
    notices.order_taken_off(edit tx, id, title, order, reason)
    order.was_mailed = true
  }

  db.runs.put(id, run)
}
