// Who may see and do what. Queries and mutations get their rows from these functions, and don't
// test the user themselves.
import calls
import server/backend { User }
import server/private_rows
import ../share/waiting { Limit }
import ./roles { Role }
import ./saved_run { Order, Run }
import ./state { Dog, Progress, State }

pub fn is_coordinator(user: User) -> Bool { user.role >= Role.coordinator.rank() }

// ## Dogs

// The user's dogs with their ids, in the order that they were added.
pub fn own_dogs(db: State, user: User) -> List<(Text, Dog)> {
  db.dogs.all_with_key(it => it.handler, user.id).to_list()
}

pub fn own_dog(db: State, user: User, id: Str) -> Dog {
  claim if succeeds { result.handler_id == user.id }

  if db.dogs.get(id) is some(dog) and dog.handler_id == user.id { return dog }
  fail calls.not_found("That dog isn't on your list.")
}

// ## Runs
// Everyone on the team may see every run. An export that changes one takes `Staff`.

pub fn run(db: State, id: Str) -> Run {
  db.runs.get(id) else fail calls.not_found("There's no such run. It may have been deleted.")
}

// Refuses a run that has been closed.
pub fn run_to_change(db: State, id: Str) -> Run {
  found = run(db, id)
  if found.closing is not none {
    fail calls.invalid("{found.details.title} has been closed, so it can't be changed any more.")
  }

  found
}

pub fn runs_newest_first(db: State) -> List<(Text, Run)> {
  claim result.size == db.runs.size() and every (id, run) in result { db.runs.row(id) == run }
  claim every id: Text {
    if db.runs.row(id) is some(run) { result.has((id, run)) }
  }

  db.runs.all().reversed().to_list()
}

// ## Orders
// Everyone sees the card and quantity of each order on the sheet, since they all share it.

pub fn is_own(user: User, order: Order) -> Bool { order.handler_id == user.id }

// Whether the user may see the order's limit, and see the order at all while it waits.
pub fn may_see_in_full(user: User, order: Order) -> Bool {
  is_own(user, order) or is_coordinator(user)
}

pub fn limit(user: User, order: Order) -> Limit? {
  if may_see_in_full(user, order) { order.limit } else { none }
}

// Only a coordinator is told whose dog is whose.
pub fn handler_name(db: State, user: User, order: Order) -> Text? {
  if is_coordinator(user) { db.names.get(order.handler_id) } else { none }
}

pub type OrderAction = change | withdraw

// Returns the position of a dog's order in the run, if the user may do `action` to it.
pub fn order_position(run: Run, user: User, dog_id: Str, action: OrderAction) -> Size {
  if run.position_of(dog_id) is some(at) {
    if is_own(user, run.orders[at]) or (action is :withdraw and is_coordinator(user)) { return at }

    // For a waiting order, this refusal would give away which dog it's for.
    if run.outcome().place_on_sheet(dog_id) is not none {
      fail calls.forbidden("That's another handler's order.")
    }
  }

  fail calls.not_found("That order has been withdrawn.")
}

// ## Payments and pickups

// Returns none unless the user is that handler or a coordinator.
pub fn progress(db: State, user: User, run_id: Str, handler_id: Str) -> Progress? {
  claim (result is not none) == (handler_id == user.id or user.role >= Role.coordinator.rank())

  if handler_id != user.id and not is_coordinator(user) { return none }
  stored = db.progress.get((run_id, handler_id)) else return Progress {}
  stored.read(private_rows.read_as(handler_id))
    else panic("a row belongs to the handler in its key")
}
