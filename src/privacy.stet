// Proofs that what a handler is sent doesn't depend on who handles the other dogs. Nothing calls
// them, and access.tests tries the same secret on every route of the running server.
import server/backend { User }
import ./dogs
import ./roles { Role }
import ./runs
import ./saved_run { Order, Run, WaitingOrder }
import ./shown_run { ShownRun }
import ./state { State }

// A refusal could give a secret away too.
type Answer<T, E> = replied(T) | refused(E)

fn answer<T, E>(query: fn() -> T fails E) -> Answer<T, E> {
  :replied(query() catch refusal { return :refused(refusal) })
}

// Giving one person's order to another makes no difference to any run that a third handler asks
// for.
pub fn a_run_hides_its_handlers(
  edit db: State,
  user: User,
  asked_id: Text,
  run_id: Text,
  at: Size,
  new_handler_id: Text,
) -> ProofOnly<Bool> fails nothing {
  claim result

  var run = db.runs.get(run_id) else return proof_only(true)
  old_handler_id = run.orders.get(at)?.handler_id else return proof_only(true)
  if may_know(user, old_handler_id, new_handler_id) { return proof_only(true) }

  before = answer(() => runs.one(user, db, asked_id))
  spec was = run
  run.orders[at].handler_id = new_handler_id
  spec now = run
  db.runs.put(run_id, run)
  after = answer(() => runs.one(user, db, asked_id))
  prove if asked_id == run_id and (before, after) is (:replied(x), :replied(y)) {
    identical(x, y)
  } by {
    if (before, after) is (:replied(x), :replied(y)) { same_is_shown(x, y, was, now, user) }
  }

  proof_only(identical(before, after))
}

// Whether these differ at most in which other person handles the dog.
spec fn look_alike(a: Order, b: Order, user_id: Str) -> Bool {
  a == b
    or (a.handler_id != user_id
      and b.handler_id != user_id
      and a.dog_id == b.dog_id
      and a.card == b.card
      and a.quantity == b.quantity
      and a.limit == b.limit)
}

// `shows` fixes every part of a reply, and for a handler none of those goes by another's id.
proof fn same_is_shown(x: ShownRun, y: ShownRun, a: Run, b: Run, user: User) {
  require user.role < Role.coordinator.rank() and x.id == y.id
  require a.details == b.details and a.closing == b.closing and a.orders.size == b.orders.size
  require every i in 0..a.orders.size { look_alike(a.orders[i], b.orders[i], user.id) }
  require a.outcome() returns _ and b.outcome() returns _
  require x.shows(a, user) and y.shows(b, user)
  claim identical(x, y)

  handlers_dont_decide_the_sheet(a, b, user.id)
  prove x.lines == y.lines
  prove x.waiting == y.waiting
}

proof fn handlers_dont_decide_the_sheet(a: Run, b: Run, user_id: Str) {
  require a.details == b.details and a.closing == b.closing and a.orders.size == b.orders.size
  require every i in 0..a.orders.size { look_alike(a.orders[i], b.orders[i], user_id) }
  claim if a.outcome() returns x {
    if b.outcome() returns y {
      x.plan == y.plan
        and x.shares == y.shares
        and x.on_sheet.size == y.on_sheet.size
        and x.waiting.size == y.waiting.size
        and every i in 0..x.on_sheet.size { look_alike(x.on_sheet[i], y.on_sheet[i], user_id) }
        and x.waiting.filter(it => it.order.handler_id == user_id)
          == y.waiting.filter(it => it.order.handler_id == user_id)
    }
  }

  prove a.line() == b.line()

  if a.outcome() returns x {
    if b.outcome() returns y { own_waiting_orders_match(x.waiting, y.waiting, user_id) }
  }
}

proof fn own_waiting_orders_match(a: [WaitingOrder], b: [WaitingOrder], user_id: Str) {
  require a.size == b.size
  require every i in 0..a.size {
    look_alike(a[i].order, b[i].order, user_id) and a[i].reason == b[i].reason
  }

  claim a.filter(it => it.order.handler_id == user_id)
    == b.filter(it => it.order.handler_id == user_id)

  if not a.is_empty() { own_waiting_orders_match(a[1..], b[1..], user_id) }
}

// Nor does giving them the dog change what a third handler gets by asking for any dog.
pub fn a_dog_hides_its_handler(
  edit db: State,
  user: User,
  asked_id: Text,
  dog_id: Text,
  new_handler_id: Text,
) -> ProofOnly<Bool> fails nothing {
  claim result

  var dog = db.dogs.get(dog_id) else return proof_only(true)
  if may_know(user, dog.handler_id, new_handler_id) { return proof_only(true) }

  before = (answer(() => dogs.one(user, db, asked_id)), answer(() => runs.one(user, db, asked_id)))
  dog.handler_id = new_handler_id
  db.dogs.put(dog_id, dog)
  after = (answer(() => dogs.one(user, db, asked_id)), answer(() => runs.one(user, db, asked_id)))
  proof_only(identical(before, after))
}

// This doesn't call access.stet, or a mistake there would change the rule along with the code.
fn may_know(user: User, old_handler_id: Str, new_handler_id: Str) -> Bool {
  user.role >= Role.coordinator.rank() or user.id == old_handler_id or user.id == new_handler_id
}
