// Moving the waiting orders of a run that's closing to the end of another run's line.
import calls
import server/backend { Tx }
import ../share/waiting { max_orders }
import ./notices { Fate }
import ./open_runs
import ./saved_run { Order, Run, WaitingOrder }
import ./state { State }

// Returns what became of each order. A refusal undoes the whole closing.
pub fn move_orders(
  edit db: State,
  edit tx: Tx,
  waiting_orders: [WaitingOrder],
  next_id: Str,
) -> List<(Order, Fate)> {
  claim if succeeds {
    (old db).runs.row(next_id) is some(was)
      and db.runs.row(next_id) is some(now)
      and was.closing is none
      and now.orders.size <= 300
      and is_extended(now, was, waiting_orders)
      and every it in waiting_orders { now.orders.any(order => order.dog_id == it.order.dog_id) }
  }

  claim db.runs.differs_only_at(old db.runs, next_id)
    and identical(db, State { ..old db, runs: db.runs })

  var next = db.runs.get(next_id) else fail no_longer_open()
  if next.closing is not none { fail no_longer_open() }
  fates = waiting_orders.map(it => (it.order, fate_in(next, it.order)))
  add_to_line(edit next, waiting_orders)
  if next.orders.size > max_orders {
    fail calls.invalid(
      "{next.details.title} would have more than {max_orders} orders, so this run is still open."
    )
  }

  open_runs.save(edit db, edit tx, next_id, next)
  fates
}

fn no_longer_open() -> calls.CallError {
  calls.invalid("The run that you chose is no longer open, so this one hasn't been closed.")
}

fn fate_in(next: Run, order: Order) -> Fate {
  title = next.details.title
  if next.position_of(order.dog_id) is none { :moved(title) } else { :already_in(title) }
}

// A dog that already has an order in the run keeps that one.
fn add_to_line(edit run: Run, waiting_orders: [WaitingOrder]) {
  claim is_extended(run, old run, waiting_orders)
  claim every it in waiting_orders { run.orders.any(order => order.dog_id == it.order.dog_id) }

  for done, WaitingOrder { order, .. } in waiting_orders {
    invariant is_extended(run, old run, waiting_orders)
    invariant every it in waiting_orders[..done] {
      run.orders.any(other => other.dog_id == it.order.dog_id)
    }

    if run.position_of(order.dog_id) is none {
      run.orders.push(Order { ..order, was_mailed: false })
    }
  }
}

// Whether the run is as it was, apart from some of these orders at its end, each for a new dog.
spec fn is_extended(run: Run, was: Run, waiting_orders: [WaitingOrder]) -> Bool {
  run.details == was.details
    and run.closing == was.closing
    and run.orders.size >= was.orders.size
    and every i in 0..was.orders.size { run.orders[i].is_same_as(was.orders[i]) }
    and every i in was.orders.size..run.orders.size {
      waiting_orders.any(it => it.order.is_same_as(run.orders[i]))
        and every j in 0..i { run.orders[j].dog_id != run.orders[i].dog_id }
    }
}
