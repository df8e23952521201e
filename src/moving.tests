// The orders that are waiting when a run closes, which move to another run or end.
import calls { Edit, Seen }
import test_tabs { css }
import server/scenarios { TestClient, checkpoint, wait }
import ../share/cards { Card }
import ./dogs { OwnDog }
import ./handouts { HandoutId }
import ./main { play }
import ./orders
import ./runs
import ./helpers/accounts { invited, joined, signed_in }
import ./helpers/inbox { closing_news, news_for }
import ./helpers/races { only_winner }
import ./helpers/read_back { line_of, rows }
import ./helpers/set_up { close_run, edit_run, open_run, order_for, terms }

with scenarios

data Seasons {
  admin: TestClient,
  cy: TestClient,
  cy_id: Text,
  di: TestClient,
  spring: Text,
  summer: Text,
  c: Text,
  d: Text,
}

const spring_as_it_was =
  "100 sheets: A $50.00, B $50.00, C waits (full_sheet), D waits (full_sheet)"

const summer_as_it_was = "100 sheets: E $66.67, D $133.33"
const summer_with_c = "100 sheets: E $57.14, D $114.29, C $28.57"
const to_summer = "Summer (4 cards to a sheet, at $2.00 a sheet)"

// C and D wait in Spring, and D has an order in Summer too.
fn two_seasons() -> Seasons {
  (admin, (cy, cy_id), di) = (signed_in("admin"), invited("cy"), joined("di"))
  (spring, summer) = (open_run(admin, 2, price: 1), open_run(admin, 4, price: 2, title: "Summer"))
  _ = (order_for(joined("ann"), spring, "A", 100), order_for(joined("bo"), spring, "B", 100))
  (c, d) = (order_for(cy, spring, "C", 50, limit: 30), order_for(di, spring, "D", 100))
  _ = order_for(joined("ed"), summer, "E", 100)
  di.send(Server.orders.place(summer, d, terms(200)))
  Seasons { admin, cy, cy_id, di, spring, summer, c, d }
}

test "a coordinator moves the waiting orders to another run, and each handler is told"
    with test_tabs {
  play(() => {
    (Seasons { admin, cy, cy_id, spring, summer, .. }, since) = (two_seasons(), checkpoint())
    office = admin.open_tab("/runs/{spring}")
    office.click("Close run")
    expect office.has_text(css("dialog"), "2 orders are waiting, and won't be printed.")
    expect office.texts(css("dialog option")) == ["No run (they end)", to_summer]
    office.type("Move waiting orders to", to_summer)
    office.click("Close for good")

    expect line_of(admin, spring) == "100 sheets: A $50.00, B $50.00"
    expect rows(office, "handouts").map(row => row.words().list()[0]) == ["ann", "bo"]
    expect not office.is_visible("Waiting list")
    expect line_of(admin, summer) == summer_with_c
    expect admin.send(Server.runs.one(summer)).lines.map(order => terms(order.ordered, order.limit))
      == [terms(100), terms(200), terms(50, 30)]
    expect closing_news("ann", since) == ["A gets 100 (0 extra) for $50.00."]
    expect closing_news("cy", since) == [
      "C's order was waiting, and wasn't printed. It has moved to Summer, at the end of the line.",
    ]
    expect closing_news("di", since) == [
      "D's order was waiting, and wasn't printed. You owe nothing for it, and the order that's already in Summer was kept.",
    ]
    expect closing_news("ed", since).is_empty()

    // Someone who only waited has nothing to pay or collect.
    expect cy.open_tab("/runs/{spring}")
      .is_visible("You have no cards in this run, and nothing to pay.")
    expect admin.send(
      Server.handouts.set_paid(HandoutId { run_id: spring, handler_id: cy_id }, true)
    ) fails e and e.kind is :not_found
  })
}

test "a closing is refused if a limit changes or the chosen run closes, and with no run the orders end"
    with test_tabs {
  play(() => {
    (Seasons { admin, cy, spring, summer, c, .. }, (cora, _)) =
      (two_seasons(), invited("cora", :coordinator))
    (office, since) = (admin.open_tab("/runs/{spring}"), checkpoint())
    office.click("Close run")
    _ = cy.send(Server.orders.change(spring, c, Edit.of(terms(50, 30), terms(50, 35))))
    wait(15s)
    office.click("Close for good")
    expect office.has_text(css("body"), "The run has just changed, so it's still open.")

    office.click("Close run")
    office.type("Move waiting orders to", to_summer)
    close_run(cora, summer)
    wait(15s)
    office.click("Close for good")
    expect office.has_text(css("body"), "The run that you chose is no longer open")
    expect line_of(admin, spring) == spring_as_it_was and line_of(admin, summer) == summer_as_it_was
    wait(1m)
    expect not since.outgoing_calls("MAIL").any(sent => sent.body.contains("Spring"))

    since_refusals = checkpoint()
    office.click("Close run")
    expect office.has_text(css("dialog"), "No other run is open, so waiting orders will end.")
    office.click("Close for good")
    for (name, dog) in [("cy", "C"), ("di", "D")] {
      expect closing_news(name, since_refusals)
        == ["{dog}'s order was waiting, and wasn't printed. You owe nothing for it."]
    }

    cy.send(Server.dogs.remove(Seen.of(OwnDog { id: c, card: Card { name: "C" } })))
  })
}

test "a closing is refused if a waiting order has changed, come or gone" {
  play(() => {
    Seasons { admin, di, spring, d, .. } = two_seasons()
    closing = Server.runs.close(Seen.of(admin.send(Server.runs.one(spring))))
    match each(0..4) {
      0 => _ = di.send(Server.orders.change(spring, d, Edit.of(terms(100), terms(101))))
      1 => _ = di.send(Server.dogs.change(d, Edit.of(Card { name: "D" }, Card { name: "Dot" })))
      2 => _ = order_for(di, spring, "F", 1)
      else => di.send(Server.orders.withdraw(spring, d, Seen.of(100)))
    }

    expect admin.send(closing) fails e and e.message.starts_with("The run has just changed")
  })
}

test "waiting orders can't move to the run that's closing, or to one that has been deleted" {
  play(() => {
    Seasons { admin, spring, .. } = two_seasons()
    fall = admin.send(Server.runs.one(open_run(admin, 4)))
    admin.send(Server.runs.delete(fall.id, Seen.of(fall.details)))
    expect close_run(admin, spring, each(spring, fall.id)) fails e
      and e.message.contains("no longer open")
    expect line_of(admin, spring) == spring_as_it_was
  })
}

test "a moved order can take another off the sheet, and is a new order that can be mailed about again" {
  play(() => {
    (admin, ann, bo) = (signed_in("admin"), joined("ann"), joined("bo"))
    (spring, summer) =
      (open_run(admin, 2, price: 1), open_run(admin, 3, price: 0.10, title: "Summer"))
    _ = (order_for(admin, spring, "Elf", 100), order_for(ann, spring, "Rex", 100, limit: 50))
    _ = order_for(bo, summer, "Pip", 300, limit: 10)
    since = checkpoint()
    edit_run(admin, spring, it => { it.price = 2 })
    close_run(admin, spring, summer)
    expect line_of(admin, summer) == "34 sheets: Rex $3.40, Pip waits (limit)"
    expect news_for("bo", since)
      == ["Summer has changed, and Pip's order is now waiting because of its limit."]

    edit_run(admin, summer, it => { it.price = 2 })
    expect news_for("ann", since).sorted() == [
      "Spring has changed, and Rex's order is now waiting because of its limit.",
      "Spring has closed, and is going to the printer.",
      "Summer has changed, and Rex's order is now waiting because of its limit.",
    ]
  })
}

test "of two closings that race, the one that moves orders into the other never loses them" {
  play(() => {
    Seasons { admin, spring, summer, .. } = two_seasons()
    winner = only_winner([
      admin.new_call(Server.runs.close(Seen.of(admin.send(Server.runs.one(spring))), summer)),
      admin.new_call(Server.runs.close(Seen.of(admin.send(Server.runs.one(summer))))),
    ])
    expect line_of(admin, summer) == [summer_with_c, summer_as_it_was][winner]
    expect (line_of(admin, spring) == spring_as_it_was) == (winner == 1)
  })
}
