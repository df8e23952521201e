// Proofs that what a handler is sent doesn't depend on who handles the other dogs. Nothing calls
// them, and access.tests tries the same secret on every route of the running server.
import server/backend { User }
import ./dogs
import ./roles { Role }
import ./runs
import ./state { State }

// A refusal could give a secret away too.
type Answer<T, E> = replied(T) | refused(E)

fn answer<T, E>(query: fn() -> T fails E) -> Answer<T, E> {
  :replied(query() catch refusal { return :refused(refusal) })
}

// Giving one person's order to another makes no difference to any run that a third handler asks
// for.
pub fn a_run_hides_its_handlers(
  edit db: State,
  user: User,
  asked_id: Text,
  run_id: Text,
  at: Size,
  new_handler_id: Text,
) -> ProofOnly<Bool> fails nothing {
  claim result

  var run = db.runs.get(run_id) else return proof_only(true)
  old_handler_id = run.orders.get(at)?.handler_id else return proof_only(true)
  if may_know(user, old_handler_id, new_handler_id) { return proof_only(true) }

  before = answer(() => runs.one(user, db, asked_id))
  run.orders[at].handler_id = new_handler_id
  db.runs.put(run_id, run)
  after = answer(() => runs.one(user, db, asked_id))
  proof_only(identical(before, after))
}

// Nor does giving them the dog change what a third handler gets by asking for any dog.
pub fn a_dog_hides_its_handler(
  edit db: State,
  user: User,
  asked_id: Text,
  dog_id: Text,
  new_handler_id: Text,
) -> ProofOnly<Bool> fails nothing {
  claim result

  var dog = db.dogs.get(dog_id) else return proof_only(true)
  if may_know(user, dog.handler_id, new_handler_id) { return proof_only(true) }

  before = (answer(() => dogs.one(user, db, asked_id)), answer(() => runs.one(user, db, asked_id)))
  dog.handler_id = new_handler_id
  db.dogs.put(dog_id, dog)
  after = (answer(() => dogs.one(user, db, asked_id)), answer(() => runs.one(user, db, asked_id)))
  proof_only(identical(before, after))
}

// This doesn't call access.stet, or a mistake there would change the rule along with the code.
fn may_know(user: User, old_handler_id: Str, new_handler_id: Str) -> Bool {
  user.role >= Role.coordinator.rank() or user.id == old_handler_id or user.id == new_handler_id
}
