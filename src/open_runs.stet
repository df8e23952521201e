// Saving an open run whose orders, spaces or rates have changed. Any of those can take an order off
// the sheet.
import server/backend { Tx }
import ./notices
import ./saved_run { Run }
import ./state { State }

pub fn save(edit db: State, edit tx: Tx, id: Str, take run: Run) {
  saved = db.runs.get(id) else panic("the caller has just read this run")
  mail_those_taken_off(edit tx, id, saved, edit run)
  db.runs.put(id, run)
}

// The first time that someone else's change takes an order off the sheet, its handler is mailed.
fn mail_those_taken_off(edit tx: Tx, id: Str, saved: Run, edit run: Run) {
  claim differs_only_in_mail(run, old run)

  (before, after) = (saved.outcome(), run.outcome())
  for at in 0..run.orders.size {
    invariant differs_only_in_mail(run, old run)

    order = run.orders[at]
    if order.was_mailed or order.handler_id == tx.user_id { continue }
    reason = after.reason_to_wait(order.dog_id) else continue
    if before.place_on_sheet(order.dog_id) is none { continue }
    notices.order_taken_off(edit tx, id, run.details.title, order, reason)
    run.orders[at].was_mailed = true
  }
}

spec fn differs_only_in_mail(run: Run, was: Run) -> Bool {
  run.details == was.details
    and run.closing == was.closing
    and run.orders.size == was.orders.size
    and every i in 0..run.orders.size { run.orders[i].is_same_as(was.orders[i]) }
}
