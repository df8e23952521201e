import test_server { NetworkMode }
import test_tabs { css }
import server/scenarios { anonymous, becomes_true, checkpoint, kill, start, wait }
import ../share/cards { Card }
import ../share/run_details { RunDetails }
import ../share/waiting { Limit }
import ./dogs { OwnDog }
import ./handouts
import ./main { play }
import ./runs
import ./helpers/accounts { joined, signed_in }
import ./helpers/races { only_winner, race }
import ./helpers/read_back { cards_on_sheet, complaints, layout_of, line_of, rows }
import ./helpers/set_up {
  Team, add_dog, close_run, edit_run, open_run, order_for, team_with_orders, terms,
}

with scenarios

test "the layout follows each order, change and withdrawal" {
  play(() => {
    (ann, bo, run) = (joined("ann"), joined("bo"), open_run(signed_in("admin"), 10))
    rex = order_for(ann, run, "Rex", 100)
    expect layout_of(ann, run) == "10 sheets: Rex 10 +0"
    (pip, _) = (order_for(bo, run, "Pip", 50), order_for(ann, run, "Ada", 30))
    expect layout_of(bo, run) == "20 sheets: Rex 5 +0, Pip 3 +10, Ada 2 +10"
    _ = ann.send(Server.orders.change(run, rex, Edit.of(terms(100), terms(80))))
    expect layout_of(bo, run) == "17 sheets: Rex 5 +5, Pip 3 +1, Ada 2 +4"
    bo.send(Server.orders.withdraw(run, pip, Seen.of(50)))
    expect layout_of(bo, run) == "12 sheets: Rex 7 +4, Ada 3 +6"
  })
}

test "five handlers race for three spaces, and exactly three get one while the others wait" {
  play(() => {
    run = open_run(signed_in("admin"), 3)
    handlers = ["bo", "cy", "di", "ed", "flo"].map(name => joined(name))
    replies = race(handlers.map(handler => {
      handler.new_call(Server.orders.place(run, add_dog(handler, "Rex"), terms(10)))
    }))

    expect replies.all(reply => reply.status() == 200)
    views = handlers.map(handler => handler.send(Server.runs.one(run)))
    expect views.all(it => it.lines.size == 3 and it.waiting_count == 2)
    expect views.count(it => it.lines.any(line => line.is_mine)) == 3
    expect views.count(it => it.waiting.size == 1) == 2
  })
}

test "a dog is ordered once, even if the call is repeated after the server is killed" {
  play(() => {
    (ann, run) = (joined("ann"), open_run(signed_in("admin"), 10))
    (ordering, same_call) = (
      Server.orders.place(run, add_dog(ann, "Rex"), terms(20)),
      ann.with_header("idempotency-key", "k1"),
    )
    same_call.send(ordering)
    kill()
    start([])
    same_call.send(ordering)
    expect ann.send(ordering) fails e and e.message.contains("Rex already has an order")
    expect layout_of(ann, run) == "2 sheets: Rex 10 +0"
  })
}

test "a coordinator can remove someone's order, but only its handler can place or change it" {
  play(() => {
    (admin, ann, bo) = (signed_in("admin"), joined("ann"), joined("bo"))
    run = open_run(admin, 10)
    (rex, ada) = (order_for(ann, run, "Rex", 20), add_dog(ann, "Ada"))
    for other in [copy bo, copy admin] {
      expect other.send(Server.orders.place(run, ada, terms(5))) fails e and e.kind is :not_found
      expect other.send(Server.orders.change(run, rex, Edit.of(terms(20), terms(5)))) fails e
        and e.kind is :not_found
    }

    removing = Server.orders.withdraw(run, rex, Seen.of(20))
    expect anonymous().send(removing) fails e and e.kind is :signed_out
    expect bo.send(removing) fails e and e.message == "That's another handler's order."
    admin.send(removing)
    expect ann.send(removing) fails e and e.message == "That order has been withdrawn."
  })
}

test "a preview saves nothing, and is only for one's own dog in an open run" {
  play(() => {
    team = team_with_orders()
    previewing = Server.orders.preview(team.run, team.rex, terms(80))
    expect team.ann.send(previewing) == :gets(85, 27.62, 0, 17)
    expect layout_of(team.ann, team.run) == "20 sheets: Rex 5 +0, Pip 3 +10, Ada 2 +10"
    expect each(team.bo, team.admin).send(previewing) fails e and e.kind is :not_found
    close_run(team.admin, team.run)
    expect team.ann.send(previewing) fails e and e.message.contains("has been closed")
  })
}

test "an order isn't changed or withdrawn from a screen that's out of date" {
  play(() => {
    (ann, run) = (joined("ann"), open_run(signed_in("admin"), 10))
    rex = order_for(ann, run, "Rex", 20)
    expect ann.send(Server.orders.change(run, rex, Edit.of(terms(10), terms(5)))) fails e
      and e.code == "changed_elsewhere"
    expect ann.send(Server.orders.withdraw(run, rex, Seen.of(10))) fails e
      and e.code == "changed_elsewhere"
  })
}

test "a run with orders can't be deleted, or given fewer spaces than it has dogs" {
  play(() => {
    (admin, ann) = (signed_in("admin"), joined("ann"))
    run = open_run(admin, 10)
    _ = (order_for(ann, run, "Rex", 20), order_for(ann, run, "Ada", 5))
    was = admin.send(Server.runs.one(run)).details
    expect admin.send(Server.runs.delete(run, Seen.of(was))) fails e
      and e.message.contains("has orders")
    expect admin.send(Server.runs.change(run, Edit.of(was, RunDetails {
      ..was,
      capacity: 1,
    }))) fails e and e.message == "2 dogs are on the sheet, and each needs a space."

    _ = admin.send(Server.runs.change(run, Edit.of(was, RunDetails { ..was, capacity: 2 })))
    expect layout_of(ann, run) == "20 sheets: Rex 1 +0, Ada 1 +15"
  })
}

test "an ordered dog's new card goes on the sheet, and the dog can't be removed" {
  play(() => {
    (ann, run) = (joined("ann"), open_run(signed_in("admin"), 10))
    (id, card) = (order_for(ann, run, "Rex", 20), Card { name: "Rexford" })
    _ = ann.send(Server.dogs.change(id, Edit.of(Card { name: "Rex" }, card)))
    expect layout_of(ann, run) == "2 sheets: Rexford 10 +0"
    expect ann.send(Server.dogs.remove(Seen.of(OwnDog { id, card }))) fails e
      and e.message == "Withdraw Rexford's order from Spring first."
  })
}

// ## At the same moment
// In each of these, one call has to give way, and not with an error of the server's.

test "an order races a coordinator who takes away the last free space" {
  play(() => {
    (admin, ann) = (signed_in("admin"), joined("ann"))
    run = open_run(admin, 2)
    (_, ada) = (order_for(ann, run, "Rex", 10), add_dog(ann, "Ada"))
    was = admin.send(Server.runs.one(run)).details
    shrinking = Server.runs.change(run, Edit.of(was, RunDetails { ..was, capacity: 1 }))
    replies =
      race([ann.new_call(Server.orders.place(run, ada, terms(4))), admin.new_call(shrinking)])
    is_cut = replies[1].status() == 200
    expect replies[0].status() == 200 and (is_cut or replies[1].contains("2 dogs are on the sheet"))
    expect layout_of(ann, run)
      == if is_cut { "10 sheets: Rex 1 +0" } else { "10 sheets: Rex 1 +0, Ada 1 +6" }
    expect ann.send(Server.runs.one(run)).waiting_count == if is_cut { 1 } else { 0 }
  })
}

test "a run's first order races its deletion" {
  play(() => {
    (admin, ann) = (signed_in("admin"), joined("ann"))
    (run, rex) = (open_run(admin, 2), add_dog(ann, "Rex"))
    deleting = Server.runs.delete(run, Seen.of(admin.send(Server.runs.one(run)).details))
    winner =
      only_winner([ann.new_call(Server.orders.place(run, rex, terms(4))), admin.new_call(deleting)])
    expect ann.send(Server.runs.list()).open.map(it => it.lines.size)
      == if winner == 0 { [1] } else { [] }
  })
}

test "an order races its dog's removal" {
  play(() => {
    (ann, run) = (joined("ann"), open_run(signed_in("admin"), 2))
    rex = OwnDog { id: add_dog(ann, "Rex"), card: Card { name: "Rex" } }
    removing = Server.dogs.remove(Seen.of(rex))
    winner = only_winner([
      ann.new_call(Server.orders.place(run, rex.id, terms(4))),
      ann.new_call(removing),
    ])
    expect layout_of(ann, run) == ["2 sheets: Rex 2 +0", "0 sheets: "][winner]
    expect ann.send(Server.dogs.mine()).size == 1 - winner
  })
}

// ## Through the page

test "a newcomer adds a dog, sees what an order would come to, and places it" with test_tabs {
  play(() => {
    team = team_with_orders()
    tab = joined("cy").open_tab("/runs/{team.run}")
    tab.click("Add your dog")
    tab.type("Name", "Moss")
    tab.click("Add dog")

    // 25 sheets give the four dogs 4, 2, 2 and 1 spaces. With 24 they need 5, 3, 2 and 1.
    tab.type("Cards for Moss", "20")
    expect tab.is_visible("Would get 25 cards (5 extra) for $8.12. The run would take 25 sheets.")
    tab.click("Order for Moss")
    expect tab.is_visible("Gets 25 cards (5 extra) for $8.12.")
    expect cards_on_sheet(tab) == "Rex Rex Rex Rex Rex Pip Pip Ada Ada Moss"
  })
}

test "a handler changes and withdraws orders, and a teammate's screen follows" with test_tabs {
  play(() => {
    team = team_with_orders()
    (ann, bo) = (team.ann.open_tab("/runs/{team.run}"), team.bo.open_tab("/runs/{team.run}"))
    expect ann.is_visible("You get 140 cards (10 extra) for $46.94.")
    ann.type("Cards for Ada", "0")
    ann.click("Update Ada's order")
    expect ann.is_visible("Order from 1 to 10,000 cards.")
    ann.type("Cards for Ada", "40")
    expect ann.is_visible(
      "Would get 40 cards (no extra) for $13.68. The run would stay at 20 sheets."
    )
    ann.click("Update Ada's order")
    expect ann.is_visible("You get 140 cards (no extra) for $47.89.")

    ann.click("Withdraw Rex's order")
    ann.click(css("dialog button", text: "Withdraw"))
    expect becomes_true(15s, () => cards_on_sheet(bo) == "Pip Pip Pip Pip Pip Pip Ada Ada Ada Ada")
  })
}

test "only a coordinator's table has buttons to remove an order" with test_tabs {
  play(() => {
    team = team_with_orders()
    expect not team.ann.open_tab("/runs/{team.run}").is_visible("Remove Pip's order")
    tab = team.admin.open_tab("/runs/{team.run}")
    tab.click("Remove Pip's order")
    tab.click(css("dialog button", text: "Remove"))
    expect layout_of(team.bo, team.run) == "15 sheets: Rex 7 +5, Ada 3 +15"
  })
}

test "of two handlers who both see the last space, the slower is told that they're waiting"
    with test_tabs {
  play(() => {
    (ann, bo, run) = (joined("ann"), joined("bo"), open_run(signed_in("admin"), 1))
    _ = add_dog(ann, "Rex")
    tab = ann.open_tab("/runs/{run}")
    tab.type("Cards for Rex", "10")
    tab.set_network(:late_request(2s))
    tab.click("Order for Rex")
    _ = order_for(bo, run, "Pip", 5)
    status =
      "Waiting because the sheet is full. While it waits, it gets no cards and costs nothing."
    expect becomes_true(10s, () => tab.is_visible(status))
    expect layout_of(ann, run) == "5 sheets: Pip 1 +0"
  })
}

test "an order is placed once, with no complaint, whatever the network does" with test_tabs {
  play(() => {
    (ann, run) = (joined("ann"), open_run(signed_in("admin"), 4))
    _ = add_dog(ann, "Rex")
    tab = ann.open_tab("/runs/{run}")
    tab.type("Cards for Rex", "10")
    tab.set_network(each(:lost_request(1), :lost_reply(1), :repeat(5s)))
    tab.click("Order for Rex")
    wait(45s)
    expect layout_of(ann, run) == "3 sheets: Rex 4 +2"
    expect tab.is_visible("Ordered") and not tab.has_text(css("body"), "already has an order")
  })
}

test "one press places an order, or changes it, before its preview has come" with test_tabs {
  play(() => {
    (ann, run) = (joined("ann"), open_run(signed_in("admin"), 4, price: 1))
    _ = add_dog(ann, "A")
    tab = ann.open_tab("/runs/{run}")
    tab.set_network(:late_reply(2s), only: `"quantity":100`)
    tab.type("Cards for A", "100")
    expect not tab.has_text(css("aside"), "Would get")
    tab.click("Order for A")
    wait(3s)
    expect complaints(tab) == [] and line_of(ann, run) == "25 sheets: A $25.00"

    tab.set_network(:late_reply(2s), only: `"limit":30`)
    tab.type("Limit ($) for A", "30")
    expect not tab.has_text(css("aside"), "Would get")
    tab.click("Update A's order")
    wait(3s)
    expect complaints(tab) == [] and ann.send(Server.runs.one(run)).lines[0].limit == Limit(30)
  })
}

// Whatever the screen is still asking for, and whichever form that's in.
test "no query that's late or lost stops a valid order from being saved" with test_tabs {
  set_time_limit(3m)
  play(() => {
    admin = signed_in("admin")
    run = open_run(admin, 1, price: 1)
    _ = (order_for(admin, run, "A", 10), order_for(admin, run, "B", 10), add_dog(admin, "C"))
    tab = admin.open_tab("/dogs")
    (fault, query) = each(
      (NetworkMode.late_reply(5s), "orders/preview"),
      (NetworkMode.lost_request(test_server.every_time), "orders/preview"),
      (NetworkMode.lost_request(test_server.every_time), "contacts/list"),
    )
    tab.set_network(fault, only: query)
    tab.click("Print runs")
    tab.click("See your order")
    tab.type("Cards for A", "7")

    (dog, button) = each(("B", "Update B's order"), ("C", "Order for C"))
    limit = each(none, some(Limit(30)))
    tab.type("Cards for {dog}", "25")
    if limit is some(dollars) { tab.type("Limit ($) for {dog}", "{dollars}") }
    if limit is none { tab.click(button) } else { tab.press("enter") }

    saved = admin.send(Server.runs.one(run)).waiting.filter(line => line.card.name == dog)
    expect saved.map(line => terms(line.ordered, line.limit)) == [terms(25, limit)]
    expect complaints(tab) == []
  })
}

test "an order that's typed and sent while the server restarts is placed once" with test_tabs {
  play(() => {
    (ann, run) = (joined("ann"), open_run(signed_in("admin"), 4, price: 1))
    _ = add_dog(ann, "A")
    tab = ann.open_tab("/runs/{run}")
    kill()
    tab.type("Cards for A", "100")
    wait(each(0s, 5s))
    tab.click("Order for A")
    wait(2s)
    start([])
    wait(45s)
    expect complaints(tab) == [] and line_of(ann, run) == "25 sheets: A $25.00"
  })
}

test "an edit that arrives just after the closing is refused, and says why" with test_tabs {
  play(() => {
    team = team_with_orders()
    tab = team.ann.open_tab("/runs/{team.run}")
    tab.type("Cards for Rex", "500")
    tab.set_network(:late_request(2s))
    tab.click("Update Rex's order")
    close_run(team.admin, team.run)
    refusal = "Spring has been closed, so it can't be changed any more."
    expect becomes_true(10s, () => tab.is_visible(refusal))
    expect layout_of(team.ann, team.run) == "20 sheets: Rex 5 +0, Pip 3 +10, Ada 2 +10"
  })
}

// ## Waiting

test "a dog waits while the sheet is full, and gets on when there's a space" {
  play(() => {
    (admin, ann, bo, cy) = (signed_in("admin"), joined("ann"), joined("bo"), joined("cy"))
    run = open_run(admin, 2, price: 1)
    (a, _, _) =
      (order_for(ann, run, "A", 100), order_for(bo, run, "B", 100), order_for(cy, run, "C", 50))
    expect line_of(admin, run) == "100 sheets: A $50.00, B $50.00, C waits (full_sheet)"
    ann.send(Server.orders.withdraw(run, a, Seen.of(100)))
    expect line_of(admin, run) == "100 sheets: B $66.67, C $33.33"
    ann.send(Server.orders.place(run, a, terms(100)))
    expect line_of(admin, run) == "100 sheets: B $66.67, C $33.33, A waits (full_sheet)"
    edit_run(admin, run, it => { it.capacity = 3 })
    expect line_of(admin, run) == "100 sheets: B $40.00, C $20.00, A $40.00"
    expect edit_run(admin, run, it => { it.capacity = 2 }) fails e
      and e.message == "3 dogs are on the sheet, and each needs a space."
  })
}

test "a waiting order follows its dog's card, keeps the dog, and is changed like any other" {
  play(() => {
    (admin, ann, bo) = (signed_in("admin"), joined("ann"), joined("bo"))
    run = open_run(admin, 1, price: 1)
    (_, id) = (order_for(ann, run, "Rex", 10), order_for(bo, run, "Pip", 5))
    _ = order_for(ann, run, "Ada", 5)
    card = bo.send(Server.dogs.change(id, Edit.of(Card { name: "Pip" }, Card { name: "Mud" })))
    _ = bo.send(Server.orders.change(run, id, Edit.of(terms(5), terms(50))))
    expect line_of(admin, run)
      == "10 sheets: Rex $10.00, Mud waits (full_sheet), Ada waits (full_sheet)"
    expect bo.send(Server.dogs.remove(Seen.of(OwnDog { id, card }))) fails e
      and e.message == "Withdraw Mud's order from Spring first."
    expect bo.send(Server.handouts.list(run)).is_empty()

    // Ann can't see it, or tell it from an order that isn't there.
    withdrawing = Server.orders.withdraw(run, id, Seen.of(50))
    expect line_of(ann, run) == "10 sheets: Rex $10.00, Ada waits (full_sheet)"
    expect ann.send(withdrawing) fails e and e.message == "That order has been withdrawn."
    each(bo, admin).send(withdrawing)
    expect ann.send(Server.runs.one(run)).waiting_count == 1
  })
}

test "a handler is told that their order would wait, and then sees it get on" with test_tabs {
  play(() => {
    (ann, bo, run) = (joined("ann"), joined("bo"), open_run(signed_in("admin"), 1, price: 1))
    (pip, _) = (order_for(bo, run, "Pip", 5), add_dog(ann, "Rex"))
    tab = ann.open_tab("/runs/{run}")
    tab.type("Cards for Rex", "10")
    expect tab.is_visible("This order would wait, because the sheet is full.")
    tab.click("Order for Rex")
    expect tab.texts(css("aside .badge")) == ["Waiting"] and cards_on_sheet(tab) == "Pip"

    tab.type("Cards for Rex", "12")
    bo.send(Server.orders.withdraw(run, pip, Seen.of(5)))
    preview = "Would get 12 cards (no extra) for $12.00. The run would take 12 sheets."
    expect becomes_true(15s, () => tab.is_visible(preview))
    tab.click("Update Rex's order")
    expect tab.texts(css("aside .badge")) == ["Ordered"] and cards_on_sheet(tab) == "Rex"
  })
}

// ## Limits

test "a share may equal its limit, and an order whose limit is a cent lower waits" with test_tabs {
  play(() => {
    (admin, ann, bo, cy) = (signed_in("admin"), joined("ann"), joined("bo"), joined("cy"))
    (run, since) = (open_run(admin, 4, price: 2), checkpoint())
    _ = add_dog(ann, "A")
    tab = ann.open_tab("/runs/{run}")
    tab.type("Cards for A", "100")
    tab.type("Limit ($) for A", "66.67")
    tab.click("Order for A")
    (_, c) = (order_for(bo, run, "B", 100), order_for(cy, run, "C", 100))
    all_three = "100 sheets: A $66.67, B $66.67, C $66.66"
    expect line_of(admin, run) == all_three
    _ = cy.send(Server.orders.change(run, c, Edit.of(terms(100), terms(100, 66.66))))
    expect line_of(admin, run) == all_three

    tab.type("Limit ($) for A", "66.66")
    expect tab.is_visible("This order would wait, because of its limit.")
    expect line_of(admin, run) == all_three
    tab.click("Update A's order")
    expect tab.texts(css("aside output"))
      == ["Waiting because of its limit. While it waits, it gets no cards and costs nothing."]
    expect line_of(admin, run) == "50 sheets: B $50.00, C $50.00, A waits (limit)"

    tab.type("Limit ($) for A", "")
    expect tab.is_visible(
      "Would get 200 cards (100 extra) for $66.67. The run would take 100 sheets."
    )
    tab.click("Update A's order")
    expect rows(tab, "lines")[0] == "A Yours | 100 | 2 | 200 | 100 | $66.67"
    wait(1m)
    expect since.outgoing_calls("MAIL").is_empty()
  })
}

test "a preview is for what's typed now, follows unseen limits, and outlasts a restart"
    with test_tabs {
  play(() => {
    (ann, bo, run) = (joined("ann"), joined("bo"), open_run(signed_in("admin"), 2, price: 1))
    (pip, _) = (order_for(bo, run, "Pip", 10), add_dog(ann, "Rex"))
    tab = ann.open_tab("/runs/{run}")
    tab.type("Cards for Rex", "100")
    expect tab.has_text(css("aside output"), "for $90.91.")

    // This changes nothing in Ann's copy of the run.
    _ = bo.send(Server.orders.change(run, pip, Edit.of(terms(10), terms(10, 6))))
    expect becomes_true(3s, () => tab.has_text(css("aside output"), "for $50.00."))

    kill()
    tab.type("Cards for Rex", "200")
    wait(1m)
    expect not tab.has_text(css("aside"), "Would get")
    start([])
    expect becomes_true(15s, () => tab.has_text(css("aside output"), "for $100.00."))
  })
}

test "a limit is from $0 to $100,000, and only its handler sets it" with test_tabs {
  play(() => {
    team = team_with_orders()
    tab = team.ann.open_tab("/runs/{team.run}")
    for limit in ["-0.01", "100000.01"] {
      tab.type("Limit ($) for Rex", limit)
      tab.click("Update Rex's order")
      expect tab.is_visible("Enter a limit from 0 to 100,000.")
    }

    for (typed, limit) in [("0", Limit(0)), ("100000", Limit(100_000))] {
      tab.type("Limit ($) for Rex", typed)
      tab.click("Update Rex's order")
      shown = team.admin.send(Server.runs.one(team.run))
      expect (shown.waiting.map(it => it.limit) + shown.lines.map(it => it.limit))[0] == limit
    }

    limiting = Server.orders.change(team.run, team.pip, Edit.of(terms(50), terms(50, 5)))
    expect team.admin.send(limiting) fails e and e.kind is :not_found
  })
}

test "a limit that's set on one device isn't lost to an edit from another" {
  play(() => {
    Team { ann, run, rex, .. } = team_with_orders()
    edits = [terms(100, 40), terms(500)]
    winner = only_winner(
      edits.map(now => ann.new_call(Server.orders.change(run, rex, Edit.of(terms(100), now))))
    )
    line = copy ann.send(Server.runs.one(run)).lines[0]
    expect terms(line.ordered, line.limit) == edits[winner]
  })
}

test "a run whose orders all wait can be neither closed nor deleted" {
  play(() => {
    (admin, ann, bo, cy) = (signed_in("admin"), joined("ann"), joined("bo"), joined("cy"))
    run = open_run(admin, 3, price: 1)
    (a, _) = (order_for(ann, run, "A", 100, limit: 40), order_for(bo, run, "B", 100, limit: 45))
    c = order_for(cy, run, "C", 200)
    expect line_of(admin, run) == "100 sheets: B $33.33, C $66.67, A waits (limit)"
    edit_run(admin, run, it => { it.price = 1.50 })
    expect line_of(admin, run) == "67 sheets: C $100.50, A waits (limit), B waits (limit)"
    expect ann.send(Server.dogs.remove(Seen.of(OwnDog { id: a, card: Card { name: "A" } }))) fails e
      and e.message == "Withdraw A's order from Spring first."

    cy.send(Server.orders.withdraw(run, c, Seen.of(200)))
    expect line_of(admin, run) == "0 sheets: A waits (limit), B waits (limit)"
    expect close_run(admin, run) fails e and e.message == "There's nothing to print yet."
    details = admin.send(Server.runs.one(run)).details
    expect admin.send(Server.runs.delete(run, Seen.of(details))) fails e
      and e.message.contains("has orders")
  })
}
