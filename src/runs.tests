import test_tabs { css }
import time
import server/scenarios { becomes_true, power_loss, start, wait }
import ../share/cards { Card }
import ./dogs { OwnDog }
import ./main { play }
import ./orders
import ./helpers/accounts { invited, joined, signed_in }
import ./helpers/races { only_winner, race }
import ./helpers/read_back { layout_of, rows }
import ./helpers/set_up { Team, add_dog, close_run, open_run, order_for, team_with_orders, terms }

with scenarios

test "a coordinator opens a run, edits it and deletes it" with test_tabs {
  play(() => {
    tab = invited("cora", :coordinator).0.open_tab("/")
    tab.click("Open a run")
    tab.type("Name", "Spring")
    tab.type("Cards per sheet", "10")
    tab.type("Price per sheet ($)", "3.25")
    tab.click("Open for orders")
    expect tab.is_visible("10 cards to a sheet, at $3.25 a sheet")

    tab.click("Edit run")
    tab.type("Price per sheet ($)", "4")
    tab.type("Note for handlers (optional)", "Pay Cora at the meeting.")
    tab.click("Save run")
    expect tab.is_visible("10 cards to a sheet, at $4.00 a sheet")
    expect tab.is_visible("Pay Cora at the meeting.")

    tab.click("Delete run")
    tab.click("Delete")
    expect tab.address() == "/" and tab.is_visible("No run is taking orders right now.")
  })
}

test "a sheet with no spaces, or a price below zero, is explained" with test_tabs {
  play(() => {
    tab = signed_in("admin").open_tab("/runs/new")
    tab.type("Name", "Spring")
    tab.type("Cards per sheet", "0")
    tab.type("Price per sheet ($)", "-1")
    tab.click("Open for orders")
    expect tab.is_visible("Enter a number from 1 to 200.")
    expect tab.is_visible("Enter a price from 0 to 10,000.")
  })
}

test "a shipping charge is from $0 to $1,000, and is $0 if it's left blank" with test_tabs {
  play(() => {
    (tab, field) = (signed_in("admin").open_tab("/runs/new"), "Shipping ($, optional)")
    tab.type("Name", "Spring")
    tab.type("Cards per sheet", "4")
    tab.type("Price per sheet ($)", "2")
    for charge in ["-0.01", "1000.01"] {
      tab.type(field, charge)
      tab.click("Open for orders")
      expect tab.texts(css(".field-error")) == ["Enter a charge from 0 to 1,000."]
    }

    tab.type(field, "")
    tab.click("Open for orders")
    expect tab.is_visible("4 cards to a sheet, at $2.00 a sheet")

    tab.click("Edit run")
    tab.type(field, "1000")
    tab.click("Save run")
    expect tab.is_visible("4 cards to a sheet, at $2.00 a sheet, plus $1,000.00 of shipping")

    tab.click("Edit run")
    expect tab.value(field) == "1000.00"
    tab.type(field, "")
    tab.click("Save run")
    expect tab.is_visible("4 cards to a sheet, at $2.00 a sheet")
  })
}

test "a handler isn't offered a coordinator's buttons, and the server refuses them too"
    with test_tabs {
  play(() => {
    (ann, id) = (joined("ann"), open_run(signed_in("admin"), 10))
    tab = ann.open_tab("/")
    expect not tab.is_visible("Open a run")
    tab.click("Spring")
    expect not tab.is_visible("Edit run") and not tab.is_visible("Delete run")
    tab.visit("/runs/new")
    expect tab.is_visible("Only a coordinator can open or edit a run.")

    details = ann.send(Server.runs.one(id)).details
    free = Edit.of(details, RunDetails { ..details, price: 0 })
    expect ann.send(Server.runs.open(details)) fails e and e.kind is :forbidden
    expect ann.send(Server.runs.change(id, free)) fails e and e.kind is :forbidden
    expect ann.send(Server.runs.delete(id, Seen.of(details))) fails e and e.kind is :forbidden
  })
}

test "a run whose date has passed says so, from the day after" with test_tabs {
  play(() => {
    (admin, order_by) = (signed_in("admin"), time.Date.parse("2027-03-01"))
    _ = admin.send(Server.runs.open(RunDetails {
      title: "Spring",
      capacity: 4,
      price: 1,
      order_by,
    }))

    expect admin.open_tab("/").is_visible("Open, order by Mar 1, 2027")
    wait(24h)
    expect signed_in("admin")
      .open_tab("/")
      .is_visible("Still open, but orders were due Mar 1, 2027")
  })
}

// ## Closing

test "once a run is closed, no edit or power cut changes it" {
  play(() => {
    Team { admin, ann, run, rex, .. } = team_with_orders()
    close_run(admin, run)
    as_closed = ann.send(Server.runs.one(run))
    was = as_closed.details
    refusals = [
      ann.post_call(Server.orders.place(run, add_dog(ann, "Moss"), terms(5))),
      ann.post_call(Server.orders.change(run, rex, Edit.of(terms(100), terms(500)))),
      ann.post_call(Server.orders.withdraw(run, rex, Seen.of(100))),
      admin.post_call(Server.orders.withdraw(run, rex, Seen.of(100))),
      admin.post_call(Server.runs.change(run, Edit.of(was, RunDetails { ..was, capacity: 20 }))),
      admin.post_call(Server.runs.close(Seen.of(as_closed))),
      admin.post_call(Server.runs.delete(run, Seen.of(was))),
    ]
    expect refusals.all(reply => reply.contains("Spring has been closed"))

    card = ann.send(Server.dogs.change(rex, Edit.of(Card { name: "Rex" }, Card { name: "Mud" })))
    ann.send(Server.dogs.remove(Seen.of(OwnDog { id: rex, card })))
    power_loss()
    start([])
    expect ann.send(Server.runs.one(run)) == as_closed
    expect layout_of(ann, run) == "20 sheets: Rex 5 +0, Pip 3 +10, Ada 2 +10"
  })
}

test "a handler can't close a run, and nobody can close an empty one" {
  play(() => {
    team = team_with_orders()
    expect close_run(team.ann, team.run) fails e and e.kind is :forbidden
    expect close_run(team.admin, open_run(team.admin, 4)) fails e
      and e.message == "There's nothing to print yet."
  })
}

test "of a closing and an edit at the same moment, just one goes through" {
  play(() => {
    Team { admin, ann, run, rex, .. } = team_with_orders()
    closing = admin.new_call(Server.runs.close(Seen.of(admin.send(Server.runs.one(run)))))
    editing = ann.new_call(Server.orders.change(run, rex, Edit.of(terms(100), terms(80))))
    is_closed = only_winner([closing, editing]) == 0
    after = ann.send(Server.runs.one(run))
    expect is_closed == (after.closed_at is not none)
    expect after.sheets == (if is_closed { 20 } else { 17 })
  })
}

test "a card that's edited as its run closes is never printed unseen" {
  play(() => {
    Team { admin, ann, run, rex, .. } = team_with_orders()
    closing = admin.new_call(Server.runs.close(Seen.of(admin.send(Server.runs.one(run)))))
    renaming = Server.dogs.change(rex, Edit.of(Card { name: "Rex" }, Card { name: "Mud" }))
    replies = race([closing, ann.new_call(renaming)])
    (is_closed, after) = (replies[0].status() == 200, ann.send(Server.runs.one(run)))
    expect replies[1].status() == 200 and (is_closed or replies[0].contains("has just changed"))
    expect is_closed == (after.closed_at is not none)
    expect after.lines[0].card.name == (if is_closed { "Rex" } else { "Mud" })
  })
}

test "a coordinator closes a run, and a handler's form turns into their receipt" with test_tabs {
  play(() => {
    team = team_with_orders()
    (office, ann) = (team.admin.open_tab("/runs/{team.run}"), team.ann.open_tab("/runs/{team.run}"))
    expect not ann.is_visible("Close run")
    office.click("Close run")
    expect office.has_text(css("dialog"), "That's 20 sheets for 3 dogs, at $65.00.")
    office.click("Close for good")
    expect ["Close run", "Edit run", "Remove Rex's order"].all(it => not office.is_visible(it))

    expect becomes_true(15s, () => ann.is_visible("Closed Mar 1, 2027"))
    expect ann.texts(css("aside li")) == ["Rex 100 cards (no extra)", "Ada 40 cards (10 extra)"]
    expect ann.is_visible("You get 140 cards (10 extra) for $46.94.")
    expect not ann.is_visible("Update Rex's order")
    expect office.is_visible("You didn't order in this run.")
  })
}

test "an order that arrives while the coordinator is being asked stops the closing" with test_tabs {
  play(() => {
    team = team_with_orders()
    office = team.admin.open_tab("/runs/{team.run}")
    office.click("Close run")
    _ = order_for(team.bo, team.run, "Moss", 5_000)
    wait(15s)
    office.click("Close for good")
    expect office.has_text(css("body"), "The run has just changed, so it's still open.")
    expect team.bo.send(Server.runs.one(team.run)).closed_at is none
  })
}

test "the first screen sums up each run, and the handler's own part in it" with test_tabs {
  play(() => {
    team = team_with_orders()
    close_run(team.admin, team.run)
    _ = order_for(team.bo, open_run(team.admin, 4), "Moss", 10)
    (ann, bo) = (team.ann.open_tab("/"), team.bo.open_tab("/"))
    expect rows(ann, "closed") == ["Spring | Mar 1, 2027 | 3 | 20 | 140 | $46.94"]
    expect ann.is_visible("So far: 1 dog, 3 sheets, and room for 3 more.")
    expect ann.is_visible("Order cards") and ann.count(css(".small-card")) == 4
    expect bo.is_visible("You get 12 cards (2 extra) for $9.75.")
  })
}

test "too few spaces for the dogs is explained at that field, and what was typed stays"
    with test_tabs {
  play(() => {
    team = team_with_orders()
    tab = team.admin.open_tab("/runs/{team.run}/edit")
    tab.type("Cards per sheet", "2")
    tab.click("Save run")
    expect tab.texts(css(".field-error")) == ["3 dogs are on the sheet, and each needs a space."]
    expect tab.value("Cards per sheet") == "2"
  })
}
