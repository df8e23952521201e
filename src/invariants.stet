// What's true of all the saved rows. `hold` says it for proofs, and the other functions check it on
// the rows that one change has touched.
import ../share/waiting { max_orders }
import ./saved_run { Order, Run }
import ./state { State }

pub spec fn hold(db: State) -> Bool {
  every id: Text {
    if db.runs.row(id) is some(run) { is_sound(db, run) }
  }
}

pub spec fn is_sound(db: State, run: Run) -> Bool {
  (if run.closing is none {
    run.orders.size <= 300
  } else {
    run.orders.size <= run.details.capacity
  })
    and run.orders.all_distinct(order => order.dog_id)
    and if run.closing is none {
      every order in run.orders {
        db.dogs.row(order.dog_id) is some(dog)
          and dog.handler_id == order.handler_id
          and dog.card == order.card
      }
    }
}

pub proof fn hold_on_a_new_server() { claim hold(State {}) }

// The proofs rest on `hold`, so a release checks it on all the rows that it starts with. The checks
// below run then too, but the prover can't get from those to `hold`.
pub fn hold_for_every_run(db: State) -> Bool {
  claim if result { hold(db) }

  for (_, run) in db.runs.all().to_list() {
    if not has_room_for_its_orders(run) or not are_dogs_distinct(run.orders) { return false }
    if not follows_its_dogs(db, run) { return false }
  }

  true
}

pub fn orders_fit(before: State, after: State) -> Bool {
  after.runs.all_changes(before.runs, (_, _, new_run) => {
    run = new_run else return true
    has_room_for_its_orders(run)
  })
}

// All of a closed run's orders are on its sheet.
fn has_room_for_its_orders(run: Run) -> Bool {
  run.orders.size <= if run.closing is none { max_orders } else { run.details.capacity }
}

pub fn one_order_each(before: State, after: State) -> Bool {
  after.runs.all_new_values(before.runs, run => run.orders, orders => are_dogs_distinct(orders))
}

fn are_dogs_distinct(orders: [Order]) -> Bool {
  claim result == orders.all_distinct(order => order.dog_id)
  claim never panics

  var seen = Set<Text>()
  for i, order in orders {
    invariant every id: Text {
      seen.has(id) == any j in 0..i { orders[j].dog_id == id }
    }

    if seen.has(order.dog_id) { return false }
    seen.add(order.dog_id)
  }

  true
}

// This can be broken by saving a run, and by editing or removing a dog.
pub fn open_orders_follow_dogs(before: State, after: State) -> Bool {
  in_changed_runs = after.runs.all_changes(before.runs, (_, _, new_run) => {
    run = new_run else return true
    follows_its_dogs(after, run)
  })

  no_dog_was_changed = after.dogs.all_old_rows(before.dogs, _ => false)
  in_changed_runs and (no_dog_was_changed or all_runs_follow_their_dogs(after))
}

fn all_runs_follow_their_dogs(db: State) -> Bool {
  for row in db.runs.all() {
    if not follows_its_dogs(db, row.value()) { return false }
  }

  true
}

// A closed run keeps the cards that were printed, whatever becomes of the dogs.
fn follows_its_dogs(db: State, run: Run) -> Bool {
  run.closing is not none or run.orders.all(order => {
    db.dogs.get(order.dog_id) is some(dog)
      and dog.handler_id == order.handler_id
      and dog.card == order.card
  })
}
