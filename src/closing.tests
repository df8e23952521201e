// Closing a run. moving.tests has what becomes of its waiting orders, and notices.tests its mail.
import calls { Edit, Seen }
import test_tabs { css }
import server/scenarios { becomes_true, power_loss, start, wait }
import ../share/cards { Card }
import ../share/run_details { RunDetails, Title }
import ./dogs { OwnDog }
import ./main { play }
import ./orders
import ./runs
import ./helpers/accounts { signed_in }
import ./helpers/races { only_winner, race }
import ./helpers/read_back { layout_of }
import ./helpers/set_up { Team, add_dog, close_run, open_run, order_for, team_with_orders, terms }

with scenarios

test "a coordinator closes a run, and a handler's form turns into their receipt" with test_tabs {
  play(() => {
    team = team_with_orders()
    (office, ann) = (team.admin.open_tab("/runs/{team.run}"), team.ann.open_tab("/runs/{team.run}"))
    expect not ann.is_visible("Close run")
    office.click("Close run")
    expect office.has_text(css("dialog"), "That's 20 sheets for 3 dogs, at $65.00.")
    office.click("Close for good")
    expect ["Close run", "Edit run", "Remove Rex's order"].all(it => not office.is_visible(it))

    expect becomes_true(15s, () => ann.is_visible("Closed Mar 1, 2027"))
    expect ann.texts(css("aside li")) == ["Rex 100 cards (no extra)", "Ada 40 cards (10 extra)"]
    expect ann.is_visible("You get 140 cards (10 extra) for $46.94.")
    expect not ann.is_visible("Update Rex's order")
    expect office.is_visible("You didn't order in this run.")
  })
}

test "a handler can't close a run, and nobody can close an empty one" {
  play(() => {
    team = team_with_orders()
    expect close_run(team.ann, team.run) fails e and e.kind is :forbidden
    expect close_run(team.admin, open_run(team.admin, 4)) fails e
      and e.message == "There's nothing to print yet."
  })
}

test "once a run is closed, no edit or power cut changes it" {
  play(() => {
    Team { admin, ann, run, rex, .. } = team_with_orders()
    close_run(admin, run)
    as_closed = ann.send(Server.runs.one(run))
    was = as_closed.details
    refusals = [
      ann.post_call(Server.orders.place(run, add_dog(ann, "Moss"), terms(5))),
      ann.post_call(Server.orders.change(run, rex, Edit.of(terms(100), terms(500)))),
      ann.post_call(Server.orders.withdraw(run, rex, Seen.of(100))),
      admin.post_call(Server.orders.withdraw(run, rex, Seen.of(100))),
      admin.post_call(Server.runs.change(run, Edit.of(was, RunDetails { ..was, capacity: 20 }))),
      admin.post_call(Server.runs.close(Seen.of(as_closed))),
      admin.post_call(Server.runs.delete(run, Seen.of(was))),
    ]
    expect refusals.all(reply => reply.contains("Spring has been closed"))

    card = ann.send(Server.dogs.change(rex, Edit.of(Card { name: "Rex" }, Card { name: "Mud" })))
    ann.send(Server.dogs.remove(Seen.of(OwnDog { id: rex, card })))
    power_loss()
    start([])
    expect ann.send(Server.runs.one(run)) == as_closed
    expect layout_of(ann, run) == "20 sheets: Rex 5 +0, Pip 3 +10, Ada 2 +10"
  })
}

test "the question before closing fits a phone, even with the longest titles" with test_tabs {
  play(() => {
    (admin, title) = (signed_in("admin"), Title("W".repeat(60)))
    (run, _) = (open_run(admin, 1, title: title), open_run(admin, 200, price: 10_000, title: title))
    _ = (order_for(admin, run, "Rex", 10), order_for(admin, run, "Ada", 10))
    office = admin.open_tab("/runs/{run}")
    office.resize(320, 700)
    office.click("Close run")
    expect not office.overflows_horizontally(css("dialog"))
  })
}

// ## Nothing is printed unseen

test "an order that arrives while the coordinator is being asked stops the closing" with test_tabs {
  play(() => {
    team = team_with_orders()
    office = team.admin.open_tab("/runs/{team.run}")
    office.click("Close run")
    _ = order_for(team.bo, team.run, "Moss", 5_000)
    wait(15s)
    office.click("Close for good")
    expect office.has_text(css("body"), "The run has just changed, so it's still open.")
    expect team.bo.send(Server.runs.one(team.run)).closed_at is none
  })
}

test "of a closing and an edit at the same moment, just one goes through" {
  play(() => {
    Team { admin, ann, run, rex, .. } = team_with_orders()
    closing = admin.new_call(Server.runs.close(Seen.of(admin.send(Server.runs.one(run)))))
    editing = ann.new_call(Server.orders.change(run, rex, Edit.of(terms(100), terms(80))))
    is_closed = only_winner([closing, editing]) == 0
    after = ann.send(Server.runs.one(run))
    expect is_closed == (after.closed_at is not none)
    expect after.sheets == (if is_closed { 20 } else { 17 })
  })
}

test "a card that's edited as its run closes is never printed unseen" {
  play(() => {
    Team { admin, ann, run, rex, .. } = team_with_orders()
    closing = admin.new_call(Server.runs.close(Seen.of(admin.send(Server.runs.one(run)))))
    renaming = Server.dogs.change(rex, Edit.of(Card { name: "Rex" }, Card { name: "Mud" }))
    replies = race([closing, ann.new_call(renaming)])
    (is_closed, after) = (replies[0].status() == 200, ann.send(Server.runs.one(run)))
    expect replies[1].status() == 200 and (is_closed or replies[0].contains("has just changed"))
    expect is_closed == (after.closed_at is not none)
    expect after.lines[0].card.name == (if is_closed { "Rex" } else { "Mud" })
  })
}
