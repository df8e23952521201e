import tasks
import server/scenarios { TestClient, anonymous, kill, start }
import ../share/cards { Card, DogName }
import ../share/run_details { RunDetails }
import ./account { joined, signed_in }
import ./dogs { OwnDog, add_dog }
import ./main { play }
import ./runs { open_run }

with scenarios

// Adds a dog, orders its cards, and returns its id.
pub fn order_for(handler: TestClient, run_id: Str, name: DogName, quantity: Quantity) -> Text {
  dog_id = add_dog(handler, name)
  handler.send(Server.orders.place(run_id, dog_id, quantity))
  dog_id
}

// The sheet count, and each dog's spaces and extra cards.
pub fn layout_of(viewer: TestClient, run_id: Str) -> Text {
  run = viewer.send(Server.runs.one(run_id))
  dogs = run.lines.map(line => "{line.card.name} {line.spaces} +{line.extra}")
  "{run.sheets} sheets: {dogs.join(", ")}"
}

test "the layout follows each order, change and withdrawal" {
  play(() => {
    (ann, bo, run) = (joined("ann"), joined("bo"), open_run(signed_in("admin"), 10))
    rex = order_for(ann, run, "Rex", 100)
    expect layout_of(ann, run) == "10 sheets: Rex 10 +0"
    (pip, _) = (order_for(bo, run, "Pip", 50), order_for(ann, run, "Ada", 30))
    expect layout_of(bo, run) == "20 sheets: Rex 5 +0, Pip 3 +10, Ada 2 +10"
    _ = ann.send(Server.orders.change(run, rex, Edit.of(100, 80)))
    expect layout_of(bo, run) == "17 sheets: Rex 5 +5, Pip 3 +1, Ada 2 +4"
    bo.send(Server.orders.withdraw(run, pip, Seen.of(50)))
    expect layout_of(bo, run) == "12 sheets: Rex 7 +4, Ada 3 +6"
  })
}

test "five handlers race for three spaces, and exactly three get one" {
  play(() => {
    simulate(only: [], () => {
      run = open_run(signed_in("admin"), 3)
      handlers = ["bo", "cy", "di", "ed", "flo"].map(name => joined(name))
      orders = handlers.map(handler => Server.orders.place(run, add_dog(handler, "Rex"), 10))
      replies = tasks.map_index(handlers.size, i => handlers[i].post_call(orders[i]))
      expect replies.count(reply => reply.status() == 200) == 3
      expect replies.count(reply => reply.contains("there's no room for Rex")) == 2
      expect handlers[0].send(Server.runs.one(run)).lines.size == 3
    })
  })
}

test "a dog is ordered once, even if the call is repeated after the server is killed" {
  play(() => {
    (ann, run) = (joined("ann"), open_run(signed_in("admin"), 10))
    (ordering, same_call) =
      (Server.orders.place(run, add_dog(ann, "Rex"), 20), ann.with_header("idempotency-key", "k1"))
    same_call.send(ordering)
    kill()
    start([])
    same_call.send(ordering)
    expect ann.send(ordering) fails e and e.message.contains("Rex already has an order")
    expect layout_of(ann, run) == "2 sheets: Rex 10 +0"
  })
}

test "a coordinator can remove someone's order, but only its handler can place or change it" {
  play(() => {
    (admin, ann, bo) = (signed_in("admin"), joined("ann"), joined("bo"))
    run = open_run(admin, 10)
    (rex, ada) = (order_for(ann, run, "Rex", 20), add_dog(ann, "Ada"))
    for other in [copy bo, copy admin] {
      expect other.send(Server.orders.place(run, ada, 5)) fails e and e.kind is :not_found
      expect other.send(Server.orders.change(run, rex, Edit.of(20, 5))) fails e
        and e.kind is :not_found
    }

    removing = Server.orders.withdraw(run, rex, Seen.of(20))
    expect anonymous().send(removing) fails e and e.kind is :signed_out
    expect bo.send(removing) fails e and e.message == "That's another handler's order."
    admin.send(removing)
    expect ann.send(removing) fails e and e.message == "That order has been withdrawn."
  })
}

test "an order isn't changed or withdrawn from a screen that's out of date" {
  play(() => {
    (ann, run) = (joined("ann"), open_run(signed_in("admin"), 10))
    rex = order_for(ann, run, "Rex", 20)
    expect ann.send(Server.orders.change(run, rex, Edit.of(10, 5))) fails e
      and e.code == "changed_elsewhere"
    expect ann.send(Server.orders.withdraw(run, rex, Seen.of(10))) fails e
      and e.code == "changed_elsewhere"
  })
}

test "a run with orders can't be deleted, or given fewer spaces than it has dogs" {
  play(() => {
    (admin, ann) = (signed_in("admin"), joined("ann"))
    run = open_run(admin, 10)
    _ = (order_for(ann, run, "Rex", 20), order_for(ann, run, "Ada", 5))
    was = admin.send(Server.runs.one(run)).details
    expect admin.send(Server.runs.delete(run, Seen.of(was))) fails e
      and e.message.contains("has orders")
    expect admin.send(Server.runs.change(run, Edit.of(was, RunDetails {
      ..was,
      capacity: 1,
    }))) fails e and e.message == "2 dogs have orders, and each needs a space."

    _ = admin.send(Server.runs.change(run, Edit.of(was, RunDetails { ..was, capacity: 2 })))
    expect layout_of(ann, run) == "20 sheets: Rex 1 +0, Ada 1 +15"
  })
}

test "an ordered dog's new card goes on the sheet, and the dog can't be removed" {
  play(() => {
    (ann, run) = (joined("ann"), open_run(signed_in("admin"), 10))
    (id, card) = (order_for(ann, run, "Rex", 20), Card { name: "Rexford" })
    _ = ann.send(Server.dogs.change(id, Edit.of(Card { name: "Rex" }, card)))
    expect layout_of(ann, run) == "2 sheets: Rexford 10 +0"
    expect ann.send(Server.dogs.remove(Seen.of(OwnDog { id, card }))) fails e
      and e.message == "Withdraw Rexford's order from Spring first."
  })
}
