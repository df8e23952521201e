// Orders that wait, and what each person is shown of them. share/waiting.tests has the steps that
// decide who waits.
import calls { Edit, Seen }
import test_tabs { css }
import server/scenarios { becomes_true }
import ../share/cards { Card, DogName }
import ./dogs { OwnDog }
import ./handouts
import ./main { play }
import ./orders
import ./runs
import ./helpers/accounts { joined, signed_in }
import ./helpers/read_back { cards_on_sheet, layout_of, line_of }
import ./helpers/set_up { add_dog, close_run, edit_run, open_run, order_for, terms }

with scenarios

test "a dog waits while the sheet is full, and gets on when there's a space" {
  play(() => {
    (admin, ann, bo, cy) = (signed_in("admin"), joined("ann"), joined("bo"), joined("cy"))
    run = open_run(admin, 2, price: 1)
    (a, _, _) =
      (order_for(ann, run, "A", 100), order_for(bo, run, "B", 100), order_for(cy, run, "C", 50))
    expect line_of(admin, run) == "100 sheets: A $50.00, B $50.00, C waits (full_sheet)"
    ann.send(Server.orders.withdraw(run, a, Seen.of(100)))
    expect line_of(admin, run) == "100 sheets: B $66.67, C $33.33"
    ann.send(Server.orders.place(run, a, terms(100)))
    expect line_of(admin, run) == "100 sheets: B $66.67, C $33.33, A waits (full_sheet)"
    edit_run(admin, run, it => { it.capacity = 3 })
    expect line_of(admin, run) == "100 sheets: B $40.00, C $20.00, A $40.00"
    expect edit_run(admin, run, it => { it.capacity = 2 }) fails e
      and e.message == "3 dogs are on the sheet, and each needs a space."
  })
}

test "a waiting order follows its dog's card, keeps the dog, and is changed like any other" {
  play(() => {
    (admin, ann, bo) = (signed_in("admin"), joined("ann"), joined("bo"))
    run = open_run(admin, 1, price: 1)
    (_, id) = (order_for(ann, run, "Rex", 10), order_for(bo, run, "Pip", 5))
    _ = order_for(ann, run, "Ada", 5)
    card = bo.send(Server.dogs.change(id, Edit.of(Card { name: "Pip" }, Card { name: "Mud" })))
    _ = bo.send(Server.orders.change(run, id, Edit.of(terms(5), terms(50))))
    expect line_of(admin, run)
      == "10 sheets: Rex $10.00, Mud waits (full_sheet), Ada waits (full_sheet)"
    expect bo.send(Server.dogs.remove(Seen.of(OwnDog { id, card }))) fails e
      and e.message == "Withdraw Mud's order from Spring first."
    expect bo.send(Server.handouts.list(run)).is_empty()

    // Ann can't see it, or tell it from an order that isn't there.
    withdrawing = Server.orders.withdraw(run, id, Seen.of(50))
    expect line_of(ann, run) == "10 sheets: Rex $10.00, Ada waits (full_sheet)"
    expect ann.send(withdrawing) fails e and e.message == "That order has been withdrawn."
    each(bo, admin).send(withdrawing)
    expect ann.send(Server.runs.one(run)).waiting_count == 1
  })
}

test "a run whose orders all wait can be neither closed nor deleted" {
  play(() => {
    (admin, ann, bo, cy) = (signed_in("admin"), joined("ann"), joined("bo"), joined("cy"))
    run = open_run(admin, 3, price: 1)
    (a, _) = (order_for(ann, run, "A", 100, limit: 40), order_for(bo, run, "B", 100, limit: 45))
    c = order_for(cy, run, "C", 200)
    expect line_of(admin, run) == "100 sheets: B $33.33, C $66.67, A waits (limit)"
    edit_run(admin, run, it => { it.price = 1.50 })
    expect line_of(admin, run) == "67 sheets: C $100.50, A waits (limit), B waits (limit)"
    expect ann.send(Server.dogs.remove(Seen.of(OwnDog { id: a, card: Card { name: "A" } }))) fails e
      and e.message == "Withdraw A's order from Spring first."

    cy.send(Server.orders.withdraw(run, c, Seen.of(200)))
    expect line_of(admin, run) == "0 sheets: A waits (limit), B waits (limit)"
    expect close_run(admin, run) fails e and e.message == "There's nothing to print yet."
    details = admin.send(Server.runs.one(run)).details
    expect admin.send(Server.runs.delete(run, Seen.of(details))) fails e
      and e.message.contains("has orders")
  })
}

// ## On the screens

test "a handler is told that their order would wait, and then sees it get on" with test_tabs {
  play(() => {
    (ann, bo, run) = (joined("ann"), joined("bo"), open_run(signed_in("admin"), 1, price: 1))
    (pip, _) = (order_for(bo, run, "Pip", 5), add_dog(ann, "Rex"))
    tab = ann.open_tab("/runs/{run}")
    tab.type("Cards for Rex", "10")
    expect tab.is_visible("This order would wait, because the sheet is full.")
    tab.click("Order for Rex")
    expect tab.texts(css("aside .badge")) == ["Waiting"] and cards_on_sheet(tab) == "Pip"

    tab.type("Cards for Rex", "12")
    bo.send(Server.orders.withdraw(run, pip, Seen.of(5)))
    preview = "Would get 12 cards (no extra) for $12.00. The run would take 12 sheets."
    expect becomes_true(15s, () => tab.is_visible(preview))
    tab.click("Update Rex's order")
    expect tab.texts(css("aside .badge")) == ["Ordered"] and cards_on_sheet(tab) == "Rex"
  })
}

test "of two handlers who both see the last space, the slower is told that they're waiting"
    with test_tabs {
  play(() => {
    (ann, bo, run) = (joined("ann"), joined("bo"), open_run(signed_in("admin"), 1))
    _ = add_dog(ann, "Rex")
    tab = ann.open_tab("/runs/{run}")
    tab.type("Cards for Rex", "10")
    tab.set_network(:late_request(2s))
    tab.click("Order for Rex")
    _ = order_for(bo, run, "Pip", 5)
    status =
      "Waiting because the sheet is full. While it waits, it gets no cards and costs nothing."
    expect becomes_true(10s, () => tab.is_visible(status))
    expect layout_of(ann, run) == "5 sheets: Pip 1 +0"
  })
}

test "the question before withdrawing or removing an order goes by whether it waits"
    with test_tabs {
  play(() => {
    (admin, ann) = (signed_in("admin"), joined("ann"))
    run = open_run(admin, 1, price: 1)
    _ = (order_for(ann, run, "Rex", 10), order_for(ann, run, "Ada", 5))
    (tab, office) = (ann.open_tab("/runs/{run}"), admin.open_tab("/runs/{run}"))
    for (dog, question) in [
      ("Rex", "The other dogs will share Rex's spaces."),
      ("Ada", "Ada won't be in line any more."),
    ] {
      tab.click("Withdraw {dog}'s order")
      expect tab.texts(css("dialog p")) == [question]
      tab.click("Cancel")
    }

    expect line_of(admin, run) == "10 sheets: Rex $10.00, Ada waits (full_sheet)"
    office.click("Remove Ada's order")
    expect office.texts(css("dialog p"))
      == ["It was placed by ann (ann@example.com). Ada won't be in line any more."]
    expect office.texts(css("section > h2"))
      == ["Waiting list", "By handler", "Orders on the sheet"]
  })
}

test "the first screen says that a handler's order waits, and offers others a place in line"
    with test_tabs {
  play(() => {
    (ann, run) = (joined("ann"), open_run(signed_in("admin"), 1))
    _ = (order_for(ann, run, "Alfie", 100, limit: 40), order_for(joined("bo"), run, "Bear", 100))
    _ = order_for(ann, run, "Ada", 5)
    tab = ann.open_tab("/")
    expect tab.texts(css(".open-run .stack > p")) == [
      "So far: 1 dog, 100 sheets, and the sheet is full.",
      "2 orders are waiting.",
      "Alfie's order is waiting because of its limit.",
      "Ada's order is waiting because the sheet is full.",
    ]
    expect tab.is_visible("See your order") and joined("di").open_tab("/").is_visible("Order cards")
  })
}

test "a line of 300 orders is offered to nobody else, until one is withdrawn" with test_tabs {
  set_time_limit(3m)
  play(() => {
    (admin, ann, cy) = (signed_in("admin"), joined("ann"), joined("cy"))
    (run, _) = (open_run(admin, 200), add_dog(cy, "Moss"))

    // Nobody can have 300 dogs.
    for _ in 0..150 { _ = order_for(admin, run, "Elf", 10) }
    anns = List.filled_by(150, _ => order_for(ann, run, "Rex", 10))
    tab = cy.open_tab("/")
    expect tab.is_visible("100 orders are waiting.") and not tab.is_visible("Order cards")
    tab.click("Spring")
    expect tab.is_visible("There's no room for Moss, unless someone withdraws.")
    expect tab.count(css("aside input")) == 0

    ann.send(Server.orders.withdraw(run, anns[149], Seen.of(10)))
    tab.visit("/")
    tab.click("Order cards")
    expect tab.is_visible("Cards for Moss")
  })
}

test "a run whose orders all wait says so, and doesn't offer to be closed or deleted"
    with test_tabs {
  play(() => {
    admin = signed_in("admin")
    run = open_run(admin, 3)
    _ = order_for(joined("ann"), run, "Rex", 100, limit: 0)
    office = admin.open_tab("/runs/{run}")
    expect office.is_visible("Every order is waiting, so there's nothing to print yet.")
    expect office.is_disabled("Close run") and not office.is_visible("Delete run")
  })
}

test "limits and the waiting list fit a phone, even with the longest names" with test_tabs {
  play(() => {
    (admin, handler) = (signed_in("admin"), joined("w".repeat(64)))
    run = open_run(admin, 1)
    for _ in 0..2 {
      _ = order_for(handler, run, DogName("W".repeat(24)), 10_000, limit: 100_000)
    }

    tab = each(admin, handler).open_tab("/")
    tab.resize(320, 800)
    expect not tab.overflows_horizontally(css("html"))
    tab.visit("/runs/{run}")
    expect not tab.overflows_horizontally(css("html"))
      and not tab.overflows_horizontally(css("aside"))
    if tab.is_visible("Close run") {
      expect not tab.overflows_horizontally(css("#waiting"))
      expect not tab.overflows_horizontally(css("#waiting td:nth-child(2)"))
    }
  })
}
