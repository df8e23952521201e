// These tests break each rule in `State.rules` on purpose. The mutations never do, so nothing else
// would notice if a rule were weakened or removed.
import ../share/cards { DogName }
import ../share/costs { Money }
import ../share/planning { Capacity, Plan, Quantity }
import ../share/run_details { RunDetails }
import ./saved_run { Closing, Order }

// Returns whether the rules let `user_id` make this edit, starting from a State in which Ann has
// Rex, with an order in a run, and Bo has Pip.
fn is_allowed(user_id: Str, role: Int = 0, run: Run = spring(), make_edit: fn(edit State)) -> Bool {
  var before = State {}
  before.dogs.insert("rex", dog_of("ann", "Rex"))
  before.dogs.insert("pip", dog_of("bo", "Pip"))
  before.runs.insert("spring", run)
  var after = copy before, tx = saved_state.fake_tx(user_id, Moment.epoch(), role)
  make_edit(edit after)
  saved_state.run_rules(before, after, edit tx)
  tx.broken_rule is none  // It's an Error, whose text() is the rule's message, or else its name.
}

test "only a coordinator can set someone else's name" {
  expect is_allowed("ann", current => current.names.put("ann", "Ann"))
  expect not is_allowed("bo", current => current.names.put("ann", "Ann"))
  expect is_allowed("bo", Role.coordinator.rank(), current => current.names.put("ann", "Ann"))
}

test "only its handler can add, edit or remove a dog" {
  (anns, bos) = (dog_of("ann", "Pip"), dog_of("bo", "Pip"))
  expect is_allowed("ann", current => current.dogs.put(each("rex", "new"), anns))
  expect is_allowed("ann", current => current.dogs.remove("rex"))
  expect not is_allowed("bo", current => current.dogs.put(each("rex", "new"), anns))
  expect not is_allowed(each("ann", "bo"), current => current.dogs.put("rex", bos))
  expect not is_allowed("bo", Role.admin.rank(), current => current.dogs.remove("rex"))
}

fn dog_of(handler_id: Str, name: DogName) -> Dog { Dog { handler_id, card: Card { name } } }

fn spring() -> Run {
  Run {
    details: RunDetails { title: "Spring", capacity: 2, price: 3 },
    orders: [order_of("ann", "rex")],
  }
}

fn pair() -> Run {
  Run {
    details: RunDetails { title: "Spring", capacity: 7, price: 2 },
    orders: [order_of("ann", "rex"), order_of("bo", "pip", quantity: 20)],
  }
}

fn order_of(handler_id: Str, dog_id: Str, quantity: Quantity = 10) -> Order {
  Order { dog_id, handler_id, card: Card { name: "Rex" }, quantity }
}

fn may_set_orders(user_id: Str, role: Role, orders: List<Order>) -> Bool {
  is_allowed(user_id, role.rank(), current => current.runs.put("spring", Run {
    ..spring(),
    orders,
  }))
}

test "only a coordinator can open, edit or delete a run" {
  role = each(Role.handler, Role.coordinator)
  (rank, may) = (role.rank(), role is :coordinator)
  var cheaper = spring()
  cheaper.details.price = 1
  expect is_allowed("ann", rank, current => current.runs.put(each("spring", "new"), cheaper)) == may
  expect is_allowed("ann", rank, current => current.runs.remove("spring")) == may
}

test "only a dog's handler can place or change its order" {
  more = order_of("ann", "rex", quantity: 99)
  expect may_set_orders("ann", :handler, [copy more])
  expect not may_set_orders("bo", each(Role.handler, Role.admin), [more])
  expect not may_set_orders("bo", :admin, [order_of("bo", "rex")])
  expect not may_set_orders("ann", :handler, [order_of("bo", "rex")])
}

test "only a coordinator can remove someone else's order" {
  expect may_set_orders("ann", :handler, []) and may_set_orders("bo", :coordinator, [])
  expect not may_set_orders("bo", :handler, [])
}

test "a dog has at most one order in a run" {
  expect not may_set_orders("ann", :handler, [
    order_of("ann", "rex"),
    order_of("ann", "rex", quantity: 5),
  ])
}

test "a run is never given fewer spaces than it has dogs" {
  capacity: Capacity = each(1, 2)
  var resized = pair()
  resized.details.capacity = capacity
  expect is_allowed(
    "ann",
    Role.admin.rank(),
    pair(),
    current => current.runs.put("spring", resized),
  ) == (capacity == 2)
}

test "a run never takes more dogs than it has spaces" {
  capacity: Capacity = each(1, 2)
  var alone = spring()
  alone.details.capacity = capacity
  joined = Run { ..alone, orders: pair().orders }
  expect is_allowed("bo", run: alone, current => current.runs.put("spring", joined))
    == (capacity == 2)
}

// Rex's 10 cards take 5 sheets of 2 spaces, at $3 a sheet.
fn closed(sheets: planning.SheetCount = 5, spaces: Capacity = 2, share: Money = 15) -> Run {
  plan = Plan { sheets, spaces: [spaces] }
  Run { ..spring(), closing: Closing { at: Moment.epoch(), plan, shares: [share] } }
}

fn may_close(role: Role, run: Run) -> Bool {
  is_allowed("ann", role.rank(), current => current.runs.put("spring", run))
}

test "only a coordinator can close a run" {
  expect may_close(:coordinator, closed()) and not may_close(:handler, closed())
}

test "a run doesn't close short of cards, on too many sheets or spaces, or a cent out" {
  expect not may_close(:admin, closed(sheets: 4, share: 12))
  expect not may_close(:admin, closed(sheets: 6, share: 18))
  expect not may_close(:admin, closed(spaces: 3))
  expect not may_close(:admin, closed(share: each(14.99, 15.01)))
}

// Rex's 10 cards and Pip's 20 take 5 sheets of 7 spaces, and one of those spaces is spare. At $2 a
// sheet, their exact shares are $3.33⅓ and $6.66⅔.
fn may_close_pair(spaces: List<Capacity> = [2, 5], shares: List<Money> = [3.33, 6.67]) -> Bool {
  closing = Closing { at: Moment.epoch(), plan: Plan { sheets: 5, spaces }, shares }
  is_allowed("ann", Role.admin.rank(), pair(), current => current.runs.put("spring", Run {
    ..pair(),
    closing,
  }))
}

test "a run doesn't close with a space left blank, or with nothing to print" {
  expect may_close_pair() and not may_close_pair(spaces: [2, 4])

  nothing = Closing { at: Moment.epoch(), plan: Plan { sheets: 0, spaces: [] }, shares: [] }
  expect not may_close(:admin, Run { ..spring(), orders: [], closing: nothing })
}

test "a run doesn't close with shares that add up, but are out of proportion" {
  expect may_close_pair(shares: [3.34, 6.66])
  expect not may_close_pair(shares: [3.32, 6.68]) and not may_close_pair(shares: [3.35, 6.65])
  expect not may_close_pair(shares: [10, 0]) and not may_close_pair(shares: [-1, 11])
}

test "a closed run never changes, even for an admin whose order it is" {
  var renamed = closed()
  renamed.orders[0].card.name = "Mud"
  admin = Role.admin.rank()
  for changed in [renamed, spring()] {
    expect not is_allowed("ann", admin, closed(), current => current.runs.put("spring", changed))
  }

  expect not is_allowed("ann", admin, closed(), current => current.runs.remove("spring"))
}

test "only a coordinator records a payment, and only for a closed run" {
  (role, run) = (each(Role.handler, Role.coordinator), each(spring(), closed()))
  paid = Private("ann", Progress { is_paid: true })
  expect is_allowed(
    "ann",
    role.rank(),
    run,
    current => current.progress.put(("spring", "ann"), paid),
  ) == (role is :coordinator and run.closing is not none)
}
