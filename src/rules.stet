// What each rule in `State.rules` means. Each function says whether one change follows its rule.
import server/members { Members }
import ../share/costs { Money }
import ./invitations
import ./saved_run { Order, Run, quantities_of }
import ./state { State, max_dogs_per_handler }

pub fn only_own_name(before: State, after: State, user_id: Str) -> Bool {
  after.names.all_changes(before.names, (id, _, _) => id == user_id)
}

pub fn only_own_dogs(before: State, after: State, user_id: Str) -> Bool {
  after.dogs.all_old_rows(before.dogs, dog => dog.handler_id == user_id)
    and after.dogs.all_new_values(before.dogs, dog => dog.handler_id, id => id == user_id)
}

// This only looks at dogs that are added, so someone who is over the limit can still edit theirs.
pub fn dogs_within_limit(before: State, after: State) -> Bool {
  after.dogs.all_new_values(
    before.dogs,
    dog => dog.handler_id,
    id => {
      after.dogs.count_by(it => it.handler, id) <= max_dogs_per_handler
    },
  )
}

// No run is opened, edited, closed or deleted, though its orders may change.
pub fn same_runs(before: State, after: State) -> Bool {
  after.runs.all_changes(before.runs, (_, old_run, new_run) => {
    old_run?.details == new_run?.details and old_run?.closing == new_run?.closing
  })
}

pub fn only_open_runs(before: State, after: State) -> Bool {
  after.runs.all_old_rows(before.runs, run => run.closing is none)
}

pub fn only_empty_runs_go(before: State, after: State) -> Bool {
  after.runs.all_changes(before.runs, (_, old_run, new_run) => {
    new_run is not none or orders_in(old_run).is_empty()
  })
}

// A run closes with every order filled on the fewest sheets, and no space left blank. An empty run
// would leave them all blank.
pub fn closes_well(before: State, after: State) -> Bool {
  after.runs.all_changes(before.runs, (_, _, new_run) => {
    run = new_run else return true
    closing = run.closing else return true
    closing.plan.is_best_for(quantities_of(run.orders), run.details.capacity)
      and closing.plan.spaces.sum() == run.details.capacity
  })
}

// A run closes with its bill covered exactly, and each order within a cent of its part of it.
pub fn closes_fairly(before: State, after: State) -> Bool {
  after.runs.all_changes(before.runs, (_, _, new_run) => {
    run = new_run else return true
    closing = run.closing else return true
    costs.is_fair_split(
      closing.shares,
      run.details.price * closing.plan.sheets,
      run.details.shipping else 0,
      quantities_of(run.orders),
    )
  })
}

pub fn closes_within_limits(before: State, after: State) -> Bool {
  after.runs.all_changes(before.runs, (_, _, new_run) => {
    run = new_run else return true
    closing = run.closing else return true
    are_within_limits(run.orders, closing.shares)
  })
}

fn are_within_limits(orders: [Order], shares: [Money]) -> Bool {
  require shares.size == orders.size
  claim result == every i in 0..orders.size {
    if orders[i].limit is some(limit) { shares[i] <= limit }
  }

  for i, order in orders {
    if order.limit is some(limit) and shares[i] > limit { return false }
  }

  true
}

// Each order that's new or different is the user's, and is for a dog of theirs, or else has moved
// from a run that's closing.
pub fn only_own_orders(before: State, after: State, user_id: Str) -> Bool {
  after.runs.all_changes(before.runs, (_, old_run, new_run) => {
    old_orders = orders_in(old_run)
    orders_in(new_run).all(order => {
      old_orders.any(it => it.is_same_as(order))
        or (order.handler_id == user_id and after.dogs.get(order.dog_id)?.handler_id == user_id)
        or (old_orders.all(it => it.dog_id != order.dog_id) and is_left_over(before, after, order))
    })
  })
}

// Whether this change closes a run that had this very order, and leaves it off the sheet.
fn is_left_over(before: State, after: State, order: Order) -> Bool {
  not after.runs.all_changes(before.runs, (_, old_run, new_run) => {
    (some(was), some(run)) = (old_run, new_run) else return true
    run.closing is none
      or run.orders.any(it => it.dog_id == order.dog_id)
      or not was.orders.any(it => it.is_same_as(order))
  })
}

pub fn others_orders_stay(before: State, after: State, user_id: Str) -> Bool {
  after.runs.all_changes(before.runs, (_, old_run, new_run) => {
    new_orders = orders_in(new_run)
    orders_in(old_run).all(order => {
      order.handler_id == user_id or new_orders.any(it => it.is_same_as(order))
    })
  })
}

// Each record of a payment or a pickup belongs to a handler who ordered in its run.
pub fn settles_with_handlers(before: State, after: State) -> Bool {
  after.progress.all_changes(before.progress, (key, _, new_row) => {
    row = new_row else return true
    row.owner == key.1 and orders_in(after.runs.get(key.0)).any(order => order.handler_id == key.1)
  })
}

pub fn settles_properly(before: State, after: State, is_coordinator: Bool) -> Bool {
  after.progress.all_changes(before.progress, (key, _, _) => {
    is_coordinator and after.runs.get(key.0)?.closing is not none
  })
}

pub fn only_takes_invitations(
  before: State,
  after: State,
  user_id: Str,
  is_coordinator: Bool,
) -> Bool {
  after.inviters.all_new_values(before.inviters, id => id, id => is_coordinator and id == user_id)
}

// The only change that's made for an invitee is the one in which they accept.
pub fn is_still_invited(before: State, accounts: Members, user_id: Str) -> Bool {
  sender_id = before.inviters.get(user_id) else return true
  invitations.could_send(accounts, sender_id, user_id)
}

// A name that's already saved isn't tested, even if something else in its row changes.
pub fn all_new_names(before: State, after: State, rule: fn(Str) -> Bool) -> Bool {
  after.names.all_new_values(before.names, name => name, name => rule(name))
    and after.dogs.all_new_values(before.dogs, dog => dog.card.name, name => rule(name))
    and after.runs.all_new_values(before.runs, run => run.details.title, title => rule(title))
}

fn orders_in(run: Run?) -> List<Order> { run?.orders else [] }
