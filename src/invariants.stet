// What's true of all the saved rows. `hold` says it for proofs, and the other functions check it on
// the rows that one change has touched.
import ./saved_run { Order, Run }
import ./state { State }

pub spec fn hold(db: State) -> Bool {
  every id: Text {
    if db.runs.row(id) is some(run) { is_sound(run) }
  }
}

spec fn is_sound(run: Run) -> Bool {
  run.orders.size <= run.details.capacity and run.orders.all_distinct(order => order.dog_id)
}

pub proof fn hold_on_a_new_server() { claim hold(State {}) }

// The proofs rest on `hold`, so a release checks it on all the rows that it starts with.
pub fn hold_for_every_run(db: State) -> Bool {
  claim if result { hold(db) }

  for (_, run) in db.runs.all().to_list() {
    if run.orders.size > run.details.capacity or not are_dogs_distinct(run.orders) { return false }
  }

  true
}

pub fn dogs_fit(before: State, after: State) -> Bool {
  after.runs.all_changes(before.runs, (_, _, new_run) => {
    run = new_run else return true
    run.orders.size <= run.details.capacity
  })
}

pub fn one_order_each(before: State, after: State) -> Bool {
  after.runs.all_new_values(before.runs, run => run.orders, orders => are_dogs_distinct(orders))
}

fn are_dogs_distinct(orders: [Order]) -> Bool {
  claim result == orders.all_distinct(order => order.dog_id)
  claim never panics

  var seen = Set<Text>()
  for i, order in orders {
    invariant every id: Text {
      seen.has(id) == any j in 0..i { orders[j].dog_id == id }
    }

    if seen.has(order.dog_id) { return false }
    seen.add(order.dog_id)
  }

  true
}
