// Placing, changing and withdrawing a dog's order in a run.
import calls { Edit, Seen }
import server/backend { Tx, User }
import ../share/costs { Money }
import ../share/planning { Quantity, SheetCount }
import ../share/waiting { Reason, Terms, max_orders }
import ./access
import ./notices
import ./open_runs
import ./saved_run { Order, Run }
import ./state { State }

export mutation place(
  user: User,
  edit db: State,
  edit tx: Tx,
  run_id: Text,
  dog_id: Text,
  terms: Terms,
) {
  dog = access.own_dog(db, user, dog_id)
  var run = access.run_to_change(db, run_id)
  add_order(edit run, Order(dog_id, user.id, dog.card, terms))
  open_runs.save(edit db, edit tx, run_id, run)
}

// The rules would all hold if every order were refused, so this claims just when one is taken.
fn add_order(edit run: Run, order: Order) {
  spec is_new = every other in old run.orders { other.dog_id != order.dog_id }
  claim succeeds == (is_new and old run.orders.size < 300)
  claim if succeeds { run.orders == old run.orders + [order] }

  name = order.card.name
  if run.position_of(order.dog_id) is not none {
    fail calls.invalid("{name} already has an order in this run. You can change that one.")
  }

  if run.orders.size >= max_orders {
    fail calls.invalid("A run takes up to {max_orders} orders, so there's no room for {name}.")
  }

  run.orders.push(order)
}

export mutation change(
  user: User,
  edit db: State,
  edit tx: Tx,
  run_id: Text,
  dog_id: Text,
  terms: Edit<Terms>,
) -> Terms {
  _ = access.own_dog(db, user, dog_id)
  var run = access.run_to_change(db, run_id)
  at = access.order_position(run, user, dog_id, :change)
  new_terms = terms.over(run.orders[at].terms())
  run.orders[at].set_terms(new_terms)
  open_runs.save(edit db, edit tx, run_id, run)
  new_terms
}

export mutation withdraw(
  user: User,
  edit db: State,
  edit tx: Tx,
  run_id: Text,
  dog_id: Text,
  seen_quantity: Seen<Quantity>,
) {
  var run = access.run_to_change(db, run_id)
  at = access.order_position(run, user, dog_id, :withdraw)
  seen_quantity.check_unchanged(run.orders[at].quantity)
  order = run.orders.remove(at)
  if not access.is_own(user, order) { notices.order_removed(edit tx, run_id, run, order) }
  open_runs.save(edit db, edit tx, run_id, run)
}

pub type Preview =
  | gets(printed: Int, share: Money, shipping: Money, sheets: SheetCount)
  | waits(Reason)

// What the dog would get if its order were placed, or changed, just now.
export query preview(user: User, db: State, run_id: Text, dog_id: Text, terms: Terms) -> Preview {
  dog = access.own_dog(db, user, dog_id)
  var run = access.run_to_change(db, run_id)
  if run.position_of(dog_id) is some(at) {
    run.orders[at].set_terms(terms)
  } else {
    add_order(edit run, Order(dog_id, user.id, dog.card, terms))
  }

  outcome = run.outcome()
  if outcome.reason_to_wait(dog_id) is some(reason) { return :waits(reason) }
  at = outcome.place_on_sheet(dog_id) else panic("an order that doesn't wait is on the sheet")
  :gets(outcome.printed(at), outcome.shares[at], outcome.shipping[at], outcome.plan.sheets)
}
