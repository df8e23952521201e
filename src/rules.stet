// The rules that `State.rules` holds every change to. A section begins with its rules, and then has
// the functions that say whether one change follows them.
//
// Every rule is checked as a change is saved. `keeps_rule`, with the `proved require` under it, has
// the rule proved too, and is the form to use. Where a rule has `guard_rule`, a comment says why.
import server/members { Members }
import server/saved_state { Tx }
import ../share/costs { Money }
import ./invariants
import ./invitations
import ./naming
import ./roles { Role }
import ./saved_run { Closing, Order, Run, quantities_of }
import ./state { State, max_dogs_per_handler }

// ## People

pub fn keep_people(before: State, after: State, edit tx: Tx) {
  kept_names = tx.keeps_rule(
    "only a coordinator can set someone else's name",
    is_by_coordinator(tx) or only_own_name(before, after, tx.user_id),
  )
  proved require kept_names

  kept_inviters = tx.keeps_rule(
    "an invitation only passes to the coordinator who is changing it",
    invitations_pass_only_to(before, after, tx.user_id, is_by_coordinator(tx)),
  )
  proved require kept_inviters
}

fn only_own_name(before: State, after: State, user_id: Str) -> Bool {
  after.names.all_changes(before.names, (id, _, _) => id == user_id)
}

// An invitation only gets a new owner if that's this user, and they're a coordinator.
fn invitations_pass_only_to(
  before: State,
  after: State,
  user_id: Str,
  is_coordinator: Bool,
) -> Bool {
  after.inviters.all_new_values(before.inviters, id => id, id => is_coordinator and id == user_id)
}

// ## Dogs

pub fn keep_dogs(before: State, after: State, edit tx: Tx) {
  kept_dogs = tx.keeps_rule(
    "only its handler can add, edit or remove a dog",
    only_own_dogs(before, after, tx.user_id),
  )
  proved require kept_dogs

  kept_dog_limit =
    tx.keeps_rule("nobody adds a dog past their limit", dogs_within_limit(before, after))
  proved require kept_dog_limit
}

fn only_own_dogs(before: State, after: State, user_id: Str) -> Bool {
  after.dogs.all_old_rows(before.dogs, dog => dog.handler_id == user_id)
    and after.dogs.all_new_values(before.dogs, dog => dog.handler_id, id => id == user_id)
}

// This only looks at dogs that are added, so someone who is over the limit can still edit theirs.
fn dogs_within_limit(before: State, after: State) -> Bool {
  after.dogs.all_new_values(
    before.dogs,
    dog => dog.handler_id,
    id => {
      after.dogs.count_by(it => it.handler, id) <= max_dogs_per_handler
    },
  )
}

// ## Runs

pub fn keep_runs(before: State, after: State, edit tx: Tx) {
  kept_runs = tx.keeps_rule(
    "only a coordinator can open, edit, close or delete a run",
    is_by_coordinator(tx) or only_orders_change(before, after),
  )
  proved require kept_runs

  kept_closed = tx.keeps_rule("a closed run never changes", only_open_runs_change(before, after))
  proved require kept_closed

  kept_ordered =
    tx.keeps_rule("a run with orders is never deleted", only_empty_runs_go(before, after))
  proved require kept_ordered
}

// No run is opened, edited, closed or deleted.
fn only_orders_change(before: State, after: State) -> Bool {
  after.runs.all_changes(before.runs, (_, old_run, new_run) => {
    old_run?.details == new_run?.details and old_run?.closing == new_run?.closing
  })
}

fn only_open_runs_change(before: State, after: State) -> Bool {
  after.runs.all_old_rows(before.runs, run => run.closing is none)
}

fn only_empty_runs_go(before: State, after: State) -> Bool {
  after.runs.all_changes(before.runs, (_, old_run, new_run) => {
    new_run is not none or orders_in(old_run).is_empty()
  })
}

// ## Closings

pub fn keep_closings(before: State, after: State, edit tx: Tx) {
  kept_plan =
    tx.keeps_rule("a run closes with the best plan", all_closings(before, after, has_best_plan))
  proved require kept_plan

  kept_shares =
    tx.keeps_rule("a run closes with fair shares", all_closings(before, after, has_fair_shares))
  proved require kept_shares

  kept_limits = tx.keeps_rule(
    "nobody is charged more than their limit",
    all_closings(before, after, (run, closing) => are_within_limits(run.orders, closing.shares)),
  )
  proved require kept_limits
}

// Whether the rule holds of every run that this change saves as closed.
fn all_closings(before: State, after: State, rule: fn(Run, Closing) -> Bool) -> Bool {
  after.runs.all_changes(before.runs, (_, _, new_run) => {
    run = new_run else return true
    closing = run.closing else return true
    rule(run, closing)
  })
}

// Every order is filled on the fewest sheets, and no space is left blank. An empty run would leave
// them all blank.
fn has_best_plan(run: Run, closing: Closing) -> Bool {
  closing.plan.is_best_for(quantities_of(run.orders), run.details.capacity)
    and closing.plan.spaces.sum() == run.details.capacity
}

// The bill is covered exactly, and each order is within a cent of its part of it.
fn has_fair_shares(run: Run, closing: Closing) -> Bool {
  costs.is_fair_split(
    closing.shares,
    run.details.price * closing.plan.sheets,
    run.details.shipping else 0,
    quantities_of(run.orders),
  )
}

fn are_within_limits(orders: [Order], shares: [Money]) -> Bool {
  require shares.size == orders.size
  claim result == every i in 0..orders.size {
    if orders[i].limit is some(limit) { shares[i] <= limit }
  }

  for i, order in orders {
    if order.limit is some(limit) and shares[i] > limit { return false }
  }

  true
}

// ## Orders

pub fn keep_orders(before: State, after: State, edit tx: Tx) {
  // This is proved as well, but only given the invariants, which `keeps_rule` can't suppose. It
  // needs each dog to have just one order, to tell a waiting order from one on the sheet.
  kept_own_orders = only_own_orders(before, after, tx.user_id)
  tx.guard_rule(
    "only a dog's handler can place or change its order, unless a closing moves it",
    kept_own_orders,
  )
  proved require if invariants.hold(before) { kept_own_orders }

  kept_others_orders = tx.keeps_rule(
    "only a coordinator can remove someone else's order",
    is_by_coordinator(tx) or others_orders_stay(before, after, tx.user_id),
  )
  proved require kept_others_orders
}

// Each order that's new or different is the user's, and is for a dog of theirs, or else has moved
// from a run that's closing.
fn only_own_orders(before: State, after: State, user_id: Str) -> Bool {
  after.runs.all_changes(before.runs, (_, old_run, new_run) => {
    old_orders = orders_in(old_run)
    orders_in(new_run).all(order => {
      old_orders.any(it => it.is_same_as(order))
        or (order.handler_id == user_id and after.dogs.get(order.dog_id)?.handler_id == user_id)
        or (old_orders.all(it => it.dog_id != order.dog_id)
          and waited_at_closing(before, after, order))
    })
  })
}

// Whether this change closes a run that had this very order, and leaves it off the sheet.
fn waited_at_closing(before: State, after: State, order: Order) -> Bool {
  not after.runs.all_changes(before.runs, (_, old_run, new_run) => {
    (some(was), some(run)) = (old_run, new_run) else return true
    run.closing is none
      or run.orders.any(it => it.dog_id == order.dog_id)
      or not was.orders.any(it => it.is_same_as(order))
  })
}

fn others_orders_stay(before: State, after: State, user_id: Str) -> Bool {
  after.runs.all_changes(before.runs, (_, old_run, new_run) => {
    new_orders = orders_in(new_run)
    orders_in(old_run).all(order => {
      order.handler_id == user_id or new_orders.any(it => it.is_same_as(order))
    })
  })
}

// ## Payments and pickups

pub fn keep_progress(before: State, after: State, edit tx: Tx) {
  kept_progress = tx.keeps_rule(
    "only a coordinator records payments and pickups, and only for a closed run",
    only_coordinator_ticks_closed_runs(before, after, is_by_coordinator(tx)),
  )
  proved require kept_progress

  kept_payers = tx.keeps_rule(
    "a payment or a pickup belongs to a handler who ordered",
    ticks_are_for_those_who_ordered(before, after),
  )
  proved require kept_payers
}

fn only_coordinator_ticks_closed_runs(before: State, after: State, is_coordinator: Bool) -> Bool {
  after.progress.all_changes(before.progress, (key, _, _) => {
    is_coordinator and after.runs.get(key.0)?.closing is not none
  })
}

// Each record of a payment or a pickup belongs to a handler who ordered in its run.
fn ticks_are_for_those_who_ordered(before: State, after: State) -> Bool {
  after.progress.all_changes(before.progress, (key, _, new_row) => {
    row = new_row else return true
    row.owner == key.1 and orders_in(after.runs.get(key.0)).any(order => order.handler_id == key.1)
  })
}

// ## Rules that are only checked

// Such an invitation should have been withdrawn already. This is for code that forgets to, and
// isn't proved, since accepting an invitation relies on it and makes no test of its own.
pub fn guard_acceptance(before: State, edit tx: Tx) {
  tx.guard_rule(
    "nobody gets in by an invitation that its owner could no longer send",
    is_still_invited(before, tx.members, tx.user_id),
  )
}

// The only change that's made for an invitee is the one in which they accept.
fn is_still_invited(before: State, accounts: Members, user_id: Str) -> Bool {
  sender_id = before.inviters.get(user_id) else return true
  invitations.could_send(accounts, sender_id, user_id)
}

// These can't be proved, since a user breaks them by typing such a name. The mutations leave the
// refusal to them, which is why each has a message.
pub fn guard_new_names(before: State, after: State, edit tx: Tx) {
  tx.guard_rule(
    "a new name can be seen",
    all_new_names(before, after, naming.is_visible),
    message: naming.cannot_be_seen,
  )

  tx.guard_rule(
    "a new name can be printed",
    all_new_names(before, after, naming.is_printable),
    message: naming.cannot_be_printed,
  )
}

// A name that's already saved isn't tested, even if something else in its row changes.
fn all_new_names(before: State, after: State, rule: fn(Str) -> Bool) -> Bool {
  after.names.all_new_values(before.names, name => name, name => rule(name))
    and after.dogs.all_new_values(before.dogs, dog => dog.card.name, name => rule(name))
    and after.runs.all_new_values(before.runs, run => run.details.title, title => rule(title))
}

// ## What the rules share

fn is_by_coordinator(tx: Tx) -> Bool { tx.role >= Role.coordinator.rank() }

fn orders_in(run: Run?) -> List<Order> { run?.orders else [] }
