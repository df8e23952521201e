// These tests break each rule in `State.rules` and `State.invariants` on purpose. The mutations
// never do, so nothing else would notice if a rule were weakened or removed. Each test names the
// rule that it expects to refuse, so that another can't cover for it.
import random
import ../share/cards { DogName }
import ../share/costs { Money }
import ../share/planning { Capacity, Plan, Quantity }
import ../share/run_details { RunDetails, Title }
import ../share/waiting { Limit }
import ./saved_run { Closing, Order }

const allowed = "allowed"

// Returns `allowed`, or the name of the rule that refuses this edit by `user_id`. At first Ann has
// Rex, Bo has Pip, there's one run, and Ann has invited Di.
fn verdict(
  user_id: Str,
  role: Role = :handler,
  run: Run = spring(),
  make_edit: fn(edit State),
) -> Text {
  var before = State {}
  before.dogs.insert("rex", dog_of("ann", "Rex"))
  before.dogs.insert("pip", dog_of("bo", "Pip"))
  before.runs.insert("spring", run)
  before.inviters.insert("di", "ann")
  var after = copy before
  make_edit(edit after)
  verdict_on(before, after, user_id, role)
}

fn verdict_on(before: State, after: State, user_id: Str, role: Role) -> Text {
  var tx = saved_state.fake_tx(user_id, Moment.epoch(), role.rank())
  saved_state.run_rules(before, after, edit tx)
  if tx.broken_rule is some(rule) { "{rule.text()}" } else { allowed }
}

fn saving(user_id: Str, role: Role, run: Run, was: Run = spring()) -> Text {
  verdict(user_id, role, was, current => current.runs.put("spring", run))
}

fn dog_of(handler_id: Str, name: DogName) -> Dog { Dog { handler_id, card: Card { name } } }

fn order_of(handler_id: Str, dog_id: Str, quantity: Quantity = 10) -> Order {
  Order {
    dog_id,
    handler_id,
    card: Card { name: if dog_id == "rex" { "Rex" } else { "Pip" } },
    quantity,
  }
}

fn spring(orders: List<Order> = [order_of("ann", "rex")], capacity: Capacity = 2) -> Run {
  Run { details: RunDetails { title: "Spring", capacity, price: 3 }, orders }
}

fn pair(capacity: Capacity = 7) -> Run {
  spring([order_of("ann", "rex"), order_of("bo", "pip", quantity: 20)], capacity)
}

// ## Who may change what

test "only a coordinator can set someone else's name" {
  expect verdict("ann", current => current.names.put("ann", "Ann")) == allowed
  expect verdict("bo", :coordinator, current => current.names.put("ann", "Ann")) == allowed
  expect verdict("bo", current => current.names.put("ann", "Ann"))
    == "only a coordinator can set someone else's name"
}

test "only its handler can add, edit or remove a dog" {
  rule = "only its handler can add, edit or remove a dog"
  (anns, bos) = (dog_of("ann", "Ada"), dog_of("bo", "Ada"))
  expect verdict("bo", current => current.dogs.put(each("pip", "new"), bos)) == allowed
  expect verdict("bo", current => current.dogs.remove("pip")) == allowed
  expect verdict("ann", current => current.dogs.put(each("pip", "new"), bos)) == rule
  expect verdict(each("ann", "bo"), current => current.dogs.put("pip", anns)) == rule
  expect verdict("ann", :admin, current => current.dogs.remove("pip")) == rule
}

test "nobody adds a dog past their limit" {
  total = each(250, 251)
  expect verdict("ann", current => {
    for n in 1..total { current.dogs.insert("dog {n}", dog_of("ann", "Ada")) }
  }) == if total == 250 { allowed } else { "nobody adds a dog past their limit" }
}

test "only a coordinator can open, edit, close or delete a run" {
  role = each(Role.handler, Role.coordinator)
  expected = if role is :coordinator {
    allowed
  } else {
    "only a coordinator can open, edit, close or delete a run"
  }

  var cheaper = spring()
  cheaper.details.price = 1
  expect saving("ann", role, cheaper) == expected
  expect saving("ann", role, closed()) == expected
  expect verdict("ann", role, current => current.runs.put("new", cheaper)) == expected
  expect verdict("ann", role, spring([]), current => current.runs.remove("spring")) == expected
}

const own_orders = "only a dog's handler can place or change its order, unless a closing moves it"

test "only a dog's handler can place or change its order" {
  rule = own_orders
  more = spring([order_of("ann", "rex", quantity: 99)])
  expect saving("ann", :handler, more) == allowed
  expect saving("bo", each(Role.handler, Role.admin), more) == rule
  expect saving("bo", :admin, spring([order_of("bo", "rex")])) == rule
  expect saving("ann", :handler, spring([order_of("bo", "rex")])) == rule
}

test "only a dog's handler can set or clear its order's limit" {
  var limited = spring()
  limited.orders[0].limit = 20
  (was, now) = each((spring(), limited), (limited, spring()))
  expect saving("ann", :handler, now, was: was) == allowed
  expect saving("bo", :admin, now, was: was) == own_orders
}

test "anyone's change may record that an order's handler has been mailed" {
  var mailed = spring()
  mailed.orders[0].was_mailed = true
  expect saving("bo", :handler, mailed) == allowed
}

test "only a coordinator can remove someone else's order" {
  expect saving("ann", :handler, spring([])) == allowed
  expect saving("bo", :coordinator, spring([])) == allowed
  expect saving("bo", :handler, spring([])) == "only a coordinator can remove someone else's order"
}

test "only a coordinator records a payment, and only for a closed run" {
  rule = "only a coordinator records payments and pickups, and only for a closed run"
  (role, run) = (each(Role.handler, Role.coordinator), each(spring(), closed()))
  paid = Private("ann", Progress { is_paid: true })
  expect verdict("ann", role, run, current => current.progress.put(("spring", "ann"), paid))
    == if role is :coordinator and run.closing is not none { allowed } else { rule }
}

test "a payment belongs to the handler that it's filed under, who has an order in that run" {
  (owner, filed_under) = each(("bo", "bo"), ("bo", "ann"), ("ann", "bo"))
  paid = Private(owner, Progress { is_paid: true })
  expect verdict(
    "ann",
    :admin,
    closed(),
    current => current.progress.put(("spring", filed_under), paid),
  ) == "a payment or a pickup belongs to a handler who ordered"
}

test "an invitation only passes to the coordinator who is changing it" {
  rule = "an invitation only passes to the coordinator who is changing it"
  expect verdict("ann", :coordinator, current => current.inviters.put("cy", "ann")) == allowed
  expect verdict("ann", :admin, current => current.inviters.put("cy", "bo")) == rule
  expect verdict("ann", :handler, current => current.inviters.put("cy", "ann")) == rule
}

// A fake Tx has no accounts, so Di's sender couldn't send anything.
test "nobody gets in by an invitation that its owner could no longer send" {
  expect verdict("di", current => current.inviters.remove("di"))
    == "nobody gets in by an invitation that its owner could no longer send"
}

test "a new name has to show, but a run that was saved with one that doesn't still works" {
  rule = "Enter a name that can be seen."  // A rule that has a message refuses with that.
  var unnamed = spring()
  unnamed.details.title = "\u{200E}"
  expect verdict("ann", current => current.names.put("ann", "\u{200E}")) == rule
  expect verdict("bo", current => current.dogs.put("pip", dog_of("bo", "\u{200E}"))) == rule
  expect saving("ann", :admin, unnamed) == rule
  expect saving("ann", :handler, Run { ..unnamed, orders: [] }, was: unnamed) == allowed
}

// What the rules say to this as a new name for a person, a dog and a run.
fn verdicts_on_name(name: Str) -> List<Text> {
  var run = spring()
  run.details.title = Title(name)
  var verdicts: List<Text> = [
    verdict("bo", current => current.dogs.put("pip", dog_of("bo", DogName(name)))),
    saving("ann", :admin, run),
  ]

  // The type refuses a person's name of only spaces and zero-width ones, so no rule ever sees it.
  if not name.is_blank() {
    verdicts.push(verdict("ann", current => current.names.put("ann", UserName(name))))
  }

  verdicts
}

test "any character can be in a name, but a control, a line break or a change of direction" {
  for code in 0..0x2100 {
    c = Char.of(u32(code)) else panic("surrogates come later")
    is_barred = code is 0..=0x1F | 0x7F..=0x9F | 0x2028 | 0x2029 | 0x202A..=0x202E | 0x2066..=0x2069
    name = ["{c}Rex", "R{c}ex", "Rex{c}"][code % 3]
    expect verdicts_on_name(name).all(it => (it == allowed) != is_barred)
  }
}

// Chromium draws nothing for most of these, and the rest are blank in a font that has them.
const blanks: List<Text> = [
  "\u{2800}", "\u{200B}", "\u{200D}", "\u{200E}", "\u{AD}", "\u{34F}", "\u{115F}", "\u{3164}",
  "\u{FFA0}", "\u{FE0F}", "\u{FFF9}", "\u{FFFB}", "\u{FFFC}", "\u{13430}", "\u{13441}",
  "\u{16FE4}", "\u{1D159}", "\u{E0041}",
]

test "a name of any blanks and spaces is refused, until something that shows is added" (seed: u64) {
  var rng = random.new(seed), name = ""
  for _ in 0..=rng.below(4) {
    name.add(blanks[rng.below(blanks.size)] + ["", " ", "\u{A0}", "\u{3000}"][rng.below(4)])
  }

  expect verdicts_on_name(name).all(it => it == "Enter a name that can be seen.")
  expect verdicts_on_name(name + each("a", ".", "\u{2801}", "🐕")).all(it => it == allowed)
}

test "a dog that was saved with a line break in its name can be edited, and its run closed" {
  card = Card { name: "Bis\ncuit" }
  var saved = State {}
  saved.dogs.insert("rex", Dog { handler_id: "ann", card })
  saved.runs.insert("spring", spring([Order { ..order_of("ann", "rex"), card }]))
  expect invariants.hold_for_every_run(saved)

  with_motto = Card { ..card, motto: "Loves naps" }
  run = spring([Order { ..order_of("ann", "rex"), card: with_motto }])
  var edited = copy saved
  edited.dogs.put("rex", Dog { handler_id: "ann", card: with_motto })
  edited.runs.put("spring", run)
  expect verdict_on(saved, edited, "ann", :handler) == allowed

  closing = Closing { at: Moment.epoch(), plan: Plan { sheets: 5, spaces: [2] }, shares: [15] }
  var finished = copy edited
  finished.runs.put("spring", Run { ..run, closing })
  expect verdict_on(edited, finished, "bo", :coordinator) == allowed
}

// ## Open runs

test "a dog has at most one order in a run" {
  twice = spring([order_of("ann", "rex"), order_of("ann", "rex", quantity: 5)])
  expect saving("ann", :handler, twice) == "a dog has at most one order in a run"
}

const orders_fit = "a line has at most 300 orders, and a closed run no more dogs than spaces"

test "a line may be longer than the sheet, but never longer than 300 orders" {
  size = each(300, 301)
  var before = State {}, run = spring([])
  for n in 1..=size {
    before.dogs.insert("dog {n}", dog_of("bo", "Pip"))
    run.orders.push(order_of("bo", "dog {n}"))
  }

  var after = copy before, tx = saved_state.fake_tx("bo", Moment.epoch(), Role.admin.rank())
  after.runs.insert("spring", run)
  saved_state.run_rules(before, after, edit tx)
  expect tx.broken_rule.map(rule => "{rule.text()}") == if size == 301 { orders_fit } else { none }
}

// In a change, the rule about the best plan refuses this first.
test "a release doesn't start on a closed run that has more dogs than spaces" {
  closing = Closing {
    at: Moment.epoch(),
    plan: Plan { sheets: 20, spaces: [1, 1] },
    shares: [20, 40],
  }

  capacity: Capacity = each(1, 2)
  var saved = State {}
  saved.runs.insert("spring", Run { ..pair(capacity), closing })
  expect invariants.hold_for_every_run(saved) == (capacity == 2)
}

test "a run with orders is never deleted" {
  expect verdict("ann", :admin, current => current.runs.remove("spring"))
    == "a run with orders is never deleted"
}

const follows_dog = "an open run's order has its dog's handler and current card"

test "a dog with an open order isn't removed, and its card only changes along with the order's" {
  mud = dog_of("ann", "Mud")
  var renamed = spring()
  renamed.orders[0].card.name = "Mud"
  expect verdict("ann", current => current.dogs.remove("rex")) == follows_dog
  expect verdict("ann", current => current.dogs.put("rex", mud)) == follows_dog
  expect saving("ann", :handler, renamed) == follows_dog
  expect verdict("ann", current => {
    current.dogs.put("rex", mud)
    current.runs.put("spring", renamed)
  }) == allowed
}

test "a closed run doesn't hold on to its dogs" {
  expect verdict("ann", run: closed(), current => current.dogs.remove("rex")) == allowed
  expect verdict("ann", run: closed(), current => current.dogs.put("rex", dog_of("ann", "Mud")))
    == allowed
}

// ## Closing

// Rex's 10 cards take 5 sheets of 2 spaces, at $3 a sheet.
fn closed(sheets: planning.SheetCount = 5, spaces: Capacity = 2, share: Money = 15) -> Run {
  plan = Plan { sheets, spaces: [spaces] }
  Run { ..spring(), closing: Closing { at: Moment.epoch(), plan, shares: [share] } }
}

// Rex's 10 cards and Pip's 20 take 5 sheets of 7 spaces, and one of those spaces is spare. Their
// exact shares are $5 and $10.
fn closing_pair(spaces: List<Capacity> = [2, 5], shares: List<Money> = [5, 10]) -> Text {
  closing = Closing { at: Moment.epoch(), plan: Plan { sheets: 5, spaces }, shares }
  saving("ann", :admin, Run { ..pair(), closing }, was: pair())
}

test "a run doesn't close short of cards, or on too many sheets or spaces" {
  for run in [closed(sheets: 4, share: 12), closed(sheets: 6, share: 18), closed(spaces: 3)] {
    expect saving("ann", :admin, run) == "a run closes with the best plan"
  }
}

test "a run doesn't close with a space left blank, or with nothing to print" {
  expect closing_pair() == allowed
  expect closing_pair(spaces: [2, 4]) == "a run closes with the best plan"

  nothing = Closing { at: Moment.epoch(), plan: Plan { sheets: 0, spaces: [] }, shares: [] }
  expect saving("ann", :admin, Run { ..spring([]), closing: nothing })
    == "a run closes with the best plan"
}

test "a run doesn't close a cent out, or with shares that add up but are out of proportion" {
  rule = "a run closes with fair shares"
  expect saving("ann", :admin, closed(share: each(14.99, 15.01))) == rule
  expect closing_pair(shares: [5.01, 9.99]) == rule and closing_pair(shares: [4.99, 10.01]) == rule
  expect closing_pair(shares: [15, 0]) == rule and closing_pair(shares: [-1, 16]) == rule
}

test "a run doesn't close with a share that's a cent above its limit" {
  limit: Limit = each(15, 14.99)
  var was = spring(), run = closed()
  (was.orders[0].limit, run.orders[0].limit) = (limit, limit)
  expect saving("bo", :admin, run, was: was)
    == if limit == 15 { allowed } else { "nobody is charged more than their limit" }
}

// Rex and Pip as in `closing_pair`, with $3.01 of shipping.
fn closing_with_shipping(shares: List<Money>, rex_limit: Limit? = none) -> Text {
  var was = pair()
  (was.details.shipping, was.orders[0].limit) = (3.01, rex_limit)
  closing = Closing { at: Moment.epoch(), plan: Plan { sheets: 5, spaces: [2, 5] }, shares }
  saving("ann", :admin, Run { ..was, closing }, was: was)
}

test "a run doesn't close with its shipping left out, split unevenly or above a limit" {
  rule = "a run closes with fair shares"
  expect closing_with_shipping([6.51, 11.50], rex_limit: 6.51) == allowed
  expect closing_with_shipping([5, 10]) == rule and closing_with_shipping([6, 12.01]) == rule
  expect closing_with_shipping([6.50, 11.51]) == rule
  expect closing_with_shipping([6.51, 11.50], rex_limit: 6.50)
    == "nobody is charged more than their limit"
}

// Cy leaves Spring, in which Rex is on the sheet and Pip waits, as `spring_after`, and saves
// Summer.
fn moving(order: Order, spring_after: Run) -> Text {
  verdict("cy", :coordinator, pair(capacity: 1), current => {
    current.runs.put("spring", spring_after)
    current.runs.put("summer", spring([order]))
  })
}

test "a coordinator only places an order that waited in a run that they're closing, as it was" {
  (rex, pip) = (order_of("ann", "rex"), order_of("bo", "pip", quantity: 20))
  closing = Closing { at: Moment.epoch(), plan: Plan { sheets: 10, spaces: [1] }, shares: [30] }
  (still_open, shut) = (spring(capacity: 1), Run { ..spring(capacity: 1), closing })
  expect moving(pip, shut) == allowed
  expect moving(pip, still_open) == own_orders and moving(rex, shut) == own_orders
  expect moving(each(Order { ..pip, quantity: 21 }, Order { ..pip, limit: 5 }), shut) == own_orders
}

test "a closed run never changes, even for an admin whose order it is" {
  rule = "a closed run never changes"
  var renamed = closed()
  renamed.orders[0].card.name = "Mud"
  for changed in [renamed, spring()] {
    expect saving("ann", :admin, changed, was: closed()) == rule
  }

  expect verdict("ann", :admin, closed(), current => current.runs.remove("spring")) == rule
}
