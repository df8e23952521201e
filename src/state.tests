// These tests break each rule in `State.rules` on purpose. The mutations never do, so nothing else
// would notice if a rule were weakened or removed.
import ../share/cards { DogName }

// Returns whether the rules let `user_id` make this edit, starting from a State in which Ann has
// one dog, and there's a run.
fn is_allowed(user_id: Str, role: Int = 0, make_edit: fn(edit State)) -> Bool {
  var before = State {}
  before.dogs.insert("rex", dog_of("ann", "Rex"))
  before.runs.insert("spring", spring())
  var after = copy before, tx = saved_state.fake_tx(user_id, Moment.epoch(), role)
  make_edit(edit after)
  saved_state.run_rules(before, after, edit tx)
  tx.broken_rule is none  // It's an Error, whose text() is the rule's message, or else its name.
}

test "only a coordinator can set someone else's name" {
  expect is_allowed("ann", current => current.names.put("ann", "Ann"))
  expect not is_allowed("bo", current => current.names.put("ann", "Ann"))
  expect is_allowed("bo", Role.coordinator.rank(), current => current.names.put("ann", "Ann"))
}

test "only its handler can add, edit or remove a dog" {
  (anns, bos) = (dog_of("ann", "Pip"), dog_of("bo", "Pip"))
  expect is_allowed("ann", current => current.dogs.put(each("rex", "new"), anns))
  expect is_allowed("ann", current => current.dogs.remove("rex"))
  expect not is_allowed("bo", current => current.dogs.put(each("rex", "new"), anns))
  expect not is_allowed(each("ann", "bo"), current => current.dogs.put("rex", bos))
  expect not is_allowed("bo", Role.admin.rank(), current => current.dogs.remove("rex"))
}

fn dog_of(handler_id: Str, name: DogName) -> Dog { Dog { handler_id, card: Card { name } } }

fn spring() -> Run {
  Run { details: RunDetails { title: "Spring", capacity: 2, price: 3 } }
}

test "only a coordinator can open, edit or delete a run" {
  role = each(Role.handler, Role.coordinator)
  (rank, may) = (role.rank(), role is :coordinator)
  var cheaper = spring()
  cheaper.details.price = 1
  expect is_allowed("ann", rank, current => current.runs.put(each("spring", "new"), cheaper)) == may
  expect is_allowed("ann", rank, current => current.runs.remove("spring")) == may
}
