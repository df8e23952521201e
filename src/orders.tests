// Placing, changing and withdrawing an order, by direct calls. order_form.tests uses the page.
import server/scenarios { anonymous, kill, start }
import ../share/cards { Card }
import ../share/run_details { RunDetails }
import ./dogs { OwnDog }
import ./main { play }
import ./runs
import ./helpers/accounts { joined, signed_in }
import ./helpers/races { only_winner, race }
import ./helpers/read_back { layout_of }
import ./helpers/set_up { add_dog, close_run, open_run, order_for, team_with_orders, terms }

with scenarios

test "the layout follows each order, change and withdrawal" {
  play(() => {
    (ann, bo, run) = (joined("ann"), joined("bo"), open_run(signed_in("admin"), 10))
    rex = order_for(ann, run, "Rex", 100)
    expect layout_of(ann, run) == "10 sheets: Rex 10 +0"
    (pip, _) = (order_for(bo, run, "Pip", 50), order_for(ann, run, "Ada", 30))
    expect layout_of(bo, run) == "20 sheets: Rex 5 +0, Pip 3 +10, Ada 2 +10"
    _ = ann.send(Server.orders.change(run, rex, Edit.of(terms(100), terms(80))))
    expect layout_of(bo, run) == "17 sheets: Rex 5 +5, Pip 3 +1, Ada 2 +4"
    bo.send(Server.orders.withdraw(run, pip, Seen.of(50)))
    expect layout_of(bo, run) == "12 sheets: Rex 7 +4, Ada 3 +6"
  })
}

test "a dog is ordered once, even if the call is repeated after the server is killed" {
  play(() => {
    (ann, run) = (joined("ann"), open_run(signed_in("admin"), 10))
    (ordering, same_call) = (
      Server.orders.place(run, add_dog(ann, "Rex"), terms(20)),
      ann.with_header("idempotency-key", "k1"),
    )
    same_call.send(ordering)
    kill()
    start([])
    same_call.send(ordering)
    expect ann.send(ordering) fails e and e.message.contains("Rex already has an order")
    expect layout_of(ann, run) == "2 sheets: Rex 10 +0"
  })
}

test "a coordinator can remove someone's order, but only its handler can place or change it" {
  play(() => {
    (admin, ann, bo) = (signed_in("admin"), joined("ann"), joined("bo"))
    run = open_run(admin, 10)
    (rex, ada) = (order_for(ann, run, "Rex", 20), add_dog(ann, "Ada"))
    for other in [copy bo, copy admin] {
      expect other.send(Server.orders.place(run, ada, terms(5))) fails e and e.kind is :not_found
      expect other.send(Server.orders.change(run, rex, Edit.of(terms(20), terms(5)))) fails e
        and e.kind is :not_found
    }

    removing = Server.orders.withdraw(run, rex, Seen.of(20))
    expect anonymous().send(removing) fails e and e.kind is :signed_out
    expect bo.send(removing) fails e and e.message == "That's another handler's order."
    admin.send(removing)
    expect ann.send(removing) fails e and e.message == "That order has been withdrawn."
  })
}

test "a preview saves nothing, and is only for one's own dog in an open run" {
  play(() => {
    team = team_with_orders()
    previewing = Server.orders.preview(team.run, team.rex, terms(80))
    expect team.ann.send(previewing) == :gets(85, 27.62, 0, 17)
    expect layout_of(team.ann, team.run) == "20 sheets: Rex 5 +0, Pip 3 +10, Ada 2 +10"
    expect each(team.bo, team.admin).send(previewing) fails e and e.kind is :not_found
    close_run(team.admin, team.run)
    expect team.ann.send(previewing) fails e and e.message.contains("has been closed")
  })
}

test "an order isn't changed or withdrawn from a screen that's out of date" {
  play(() => {
    (ann, run) = (joined("ann"), open_run(signed_in("admin"), 10))
    rex = order_for(ann, run, "Rex", 20)
    expect ann.send(Server.orders.change(run, rex, Edit.of(terms(10), terms(5)))) fails e
      and e.code == "changed_elsewhere"
    expect ann.send(Server.orders.withdraw(run, rex, Seen.of(10))) fails e
      and e.code == "changed_elsewhere"
  })
}

test "a run with orders can't be deleted, or given fewer spaces than it has dogs" {
  play(() => {
    (admin, ann) = (signed_in("admin"), joined("ann"))
    run = open_run(admin, 10)
    _ = (order_for(ann, run, "Rex", 20), order_for(ann, run, "Ada", 5))
    was = admin.send(Server.runs.one(run)).details
    expect admin.send(Server.runs.delete(run, Seen.of(was))) fails e
      and e.message.contains("has orders")
    expect admin.send(Server.runs.change(run, Edit.of(was, RunDetails {
      ..was,
      capacity: 1,
    }))) fails e and e.message == "2 dogs are on the sheet, and each needs a space."

    _ = admin.send(Server.runs.change(run, Edit.of(was, RunDetails { ..was, capacity: 2 })))
    expect layout_of(ann, run) == "20 sheets: Rex 1 +0, Ada 1 +15"
  })
}

test "an ordered dog's new card goes on the sheet, and the dog can't be removed" {
  play(() => {
    (ann, run) = (joined("ann"), open_run(signed_in("admin"), 10))
    (id, card) = (order_for(ann, run, "Rex", 20), Card { name: "Rexford" })
    _ = ann.send(Server.dogs.change(id, Edit.of(Card { name: "Rex" }, card)))
    expect layout_of(ann, run) == "2 sheets: Rexford 10 +0"
    expect ann.send(Server.dogs.remove(Seen.of(OwnDog { id, card }))) fails e
      and e.message == "Withdraw Rexford's order from Spring first."
  })
}

// ## At the same moment
// Whichever call comes first, none gets an error of the server's.

test "five handlers race for three spaces, and exactly three get one while the others wait" {
  play(() => {
    run = open_run(signed_in("admin"), 3)
    handlers = ["bo", "cy", "di", "ed", "flo"].map(name => joined(name))
    replies = race(handlers.map(handler => {
      handler.new_call(Server.orders.place(run, add_dog(handler, "Rex"), terms(10)))
    }))

    expect replies.all(reply => reply.status() == 200)
    views = handlers.map(handler => handler.send(Server.runs.one(run)))
    expect views.all(it => it.lines.size == 3 and it.waiting_count == 2)
    expect views.count(it => it.lines.any(order => order.is_mine)) == 3
    expect views.count(it => it.waiting.size == 1) == 2
  })
}

test "an order races a coordinator who takes away the last free space" {
  play(() => {
    (admin, ann) = (signed_in("admin"), joined("ann"))
    run = open_run(admin, 2)
    (_, ada) = (order_for(ann, run, "Rex", 10), add_dog(ann, "Ada"))
    was = admin.send(Server.runs.one(run)).details
    shrinking = Server.runs.change(run, Edit.of(was, RunDetails { ..was, capacity: 1 }))
    replies =
      race([ann.new_call(Server.orders.place(run, ada, terms(4))), admin.new_call(shrinking)])
    is_cut = replies[1].status() == 200
    expect replies[0].status() == 200 and (is_cut or replies[1].contains("2 dogs are on the sheet"))
    expect layout_of(ann, run)
      == if is_cut { "10 sheets: Rex 1 +0" } else { "10 sheets: Rex 1 +0, Ada 1 +6" }
    expect ann.send(Server.runs.one(run)).waiting_count == if is_cut { 1 } else { 0 }
  })
}

test "a run's first order races its deletion" {
  play(() => {
    (admin, ann) = (signed_in("admin"), joined("ann"))
    (run, rex) = (open_run(admin, 2), add_dog(ann, "Rex"))
    deleting = Server.runs.delete(run, Seen.of(admin.send(Server.runs.one(run)).details))
    winner =
      only_winner([ann.new_call(Server.orders.place(run, rex, terms(4))), admin.new_call(deleting)])
    expect ann.send(Server.runs.list()).open.map(it => it.lines.size)
      == if winner == 0 { [1] } else { [] }
  })
}

test "an order races its dog's removal" {
  play(() => {
    (ann, run) = (joined("ann"), open_run(signed_in("admin"), 2))
    rex = OwnDog { id: add_dog(ann, "Rex"), card: Card { name: "Rex" } }
    removing = Server.dogs.remove(Seen.of(rex))
    winner = only_winner([
      ann.new_call(Server.orders.place(run, rex.id, terms(4))),
      ann.new_call(removing),
    ])
    expect layout_of(ann, run) == ["2 sheets: Rex 2 +0", "0 sheets: "][winner]
    expect ann.send(Server.dogs.mine()).size == 1 - winner
  })
}
