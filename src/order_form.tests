// Ordering on a run's screen, and the preview that follows what's typed.
import calls { Edit }
import test_server { NetworkMode }
import test_tabs { css }
import server/scenarios { becomes_true, kill, start, wait }
import ../share/waiting { Limit }
import ./main { play }
import ./orders
import ./runs
import ./helpers/accounts { joined, signed_in }
import ./helpers/read_back { cards_on_sheet, complaints, layout_of, line_of }
import ./helpers/set_up { add_dog, close_run, open_run, order_for, team_with_orders, terms }

with scenarios, test_tabs

test "a newcomer adds a dog, sees what an order would come to, and places it" {
  play(() => {
    team = team_with_orders()
    tab = joined("cy").open_tab("/runs/{team.run}")
    tab.click("Add your dog")
    tab.type("Name", "Moss")
    tab.click("Add dog")

    // 25 sheets give the four dogs 4, 2, 2 and 1 spaces. With 24 they need 5, 3, 2 and 1.
    tab.type("Cards for Moss", "20")
    expect tab.is_visible("Would get 25 cards (5 extra) for $8.12. The run would take 25 sheets.")
    tab.click("Order for Moss")
    expect tab.is_visible("Gets 25 cards (5 extra) for $8.12.")
    expect cards_on_sheet(tab) == "Rex Rex Rex Rex Rex Pip Pip Ada Ada Moss"
  })
}

test "a handler changes and withdraws orders, and a teammate's screen follows" {
  play(() => {
    team = team_with_orders()
    (ann, bo) = (team.ann.open_tab("/runs/{team.run}"), team.bo.open_tab("/runs/{team.run}"))
    expect ann.is_visible("You get 140 cards (10 extra) for $46.94.")
    ann.type("Cards for Ada", "0")
    ann.click("Update Ada's order")
    expect ann.is_visible("Order from 1 to 10,000 cards.")
    ann.type("Cards for Ada", "40")
    expect ann.is_visible(
      "Would get 40 cards (no extra) for $13.68. The run would stay at 20 sheets."
    )
    ann.click("Update Ada's order")
    expect ann.is_visible("You get 140 cards (no extra) for $47.89.")

    ann.click("Withdraw Rex's order")
    ann.click(css("dialog button", text: "Withdraw"))
    expect becomes_true(15s, () => cards_on_sheet(bo) == "Pip Pip Pip Pip Pip Pip Ada Ada Ada Ada")
  })
}

test "only a coordinator's table has buttons to remove an order" {
  play(() => {
    team = team_with_orders()
    expect not team.ann.open_tab("/runs/{team.run}").is_visible("Remove Pip's order")
    tab = team.admin.open_tab("/runs/{team.run}")
    tab.click("Remove Pip's order")
    tab.click(css("dialog button", text: "Remove"))
    expect layout_of(team.bo, team.run) == "15 sheets: Rex 7 +5, Ada 3 +15"
  })
}

test "a preview is for what's typed now, follows unseen limits, and outlasts a restart" {
  play(() => {
    (ann, bo, run) = (joined("ann"), joined("bo"), open_run(signed_in("admin"), 2, price: 1))
    (pip, _) = (order_for(bo, run, "Pip", 10), add_dog(ann, "Rex"))
    tab = ann.open_tab("/runs/{run}")
    tab.type("Cards for Rex", "100")
    expect tab.has_text(css("aside output"), "for $90.91.")

    // This changes nothing in Ann's copy of the run.
    _ = bo.send(Server.orders.change(run, pip, Edit.of(terms(10), terms(10, 6))))
    expect becomes_true(3s, () => tab.has_text(css("aside output"), "for $50.00."))

    kill()
    tab.type("Cards for Rex", "200")
    wait(1m)
    expect not tab.has_text(css("aside"), "Would get")
    start([])
    expect becomes_true(15s, () => tab.has_text(css("aside output"), "for $100.00."))
  })
}

// ## When the network is slow or the server is down

test "an order is placed once, with no complaint, whatever the network does" {
  play(() => {
    (ann, run) = (joined("ann"), open_run(signed_in("admin"), 4))
    _ = add_dog(ann, "Rex")
    tab = ann.open_tab("/runs/{run}")
    tab.type("Cards for Rex", "10")
    tab.set_network(each(:lost_request(1), :lost_reply(1), :repeat(5s)))
    tab.click("Order for Rex")
    wait(45s)
    expect layout_of(ann, run) == "3 sheets: Rex 4 +2"
    expect tab.is_visible("Ordered") and not tab.has_text(css("body"), "already has an order")
  })
}

test "one press places an order, or changes it, before its preview has come" {
  play(() => {
    (ann, run) = (joined("ann"), open_run(signed_in("admin"), 4, price: 1))
    _ = add_dog(ann, "A")
    tab = ann.open_tab("/runs/{run}")
    tab.set_network(:late_reply(2s), only: `"quantity":100`)
    tab.type("Cards for A", "100")
    expect not tab.has_text(css("aside"), "Would get")
    tab.click("Order for A")
    wait(3s)
    expect complaints(tab) == [] and line_of(ann, run) == "25 sheets: A $25.00"

    tab.set_network(:late_reply(2s), only: `"limit":30`)
    tab.type("Limit ($) for A", "30")
    expect not tab.has_text(css("aside"), "Would get")
    tab.click("Update A's order")
    wait(3s)
    expect complaints(tab) == [] and ann.send(Server.runs.one(run)).lines[0].limit == Limit(30)
  })
}

// Whatever the screen is still asking for, and whichever form that's in.
test "no query that's late or lost stops a valid order from being saved" {
  set_time_limit(3m)
  play(() => {
    admin = signed_in("admin")
    run = open_run(admin, 1, price: 1)
    _ = (order_for(admin, run, "A", 10), order_for(admin, run, "B", 10), add_dog(admin, "C"))
    tab = admin.open_tab("/dogs")
    (fault, query) = each(
      (NetworkMode.late_reply(5s), "orders/preview"),
      (NetworkMode.lost_request(test_server.every_time), "orders/preview"),
      (NetworkMode.lost_request(test_server.every_time), "contacts/list"),
    )
    tab.set_network(fault, only: query)
    tab.click("Print runs")
    tab.click("See your order")
    tab.type("Cards for A", "7")

    (dog, button) = each(("B", "Update B's order"), ("C", "Order for C"))
    limit = each(none, some(Limit(30)))
    tab.type("Cards for {dog}", "25")
    if limit is some(dollars) { tab.type("Limit ($) for {dog}", "{dollars}") }
    if limit is none { tab.click(button) } else { tab.press("enter") }

    saved = admin.send(Server.runs.one(run)).waiting.filter(order => order.card.name == dog)
    expect saved.map(order => terms(order.ordered, order.limit)) == [terms(25, limit)]
    expect complaints(tab) == []
  })
}

test "an order that's typed and sent while the server restarts is placed once" {
  play(() => {
    (ann, run) = (joined("ann"), open_run(signed_in("admin"), 4, price: 1))
    _ = add_dog(ann, "A")
    tab = ann.open_tab("/runs/{run}")
    kill()
    tab.type("Cards for A", "100")
    wait(each(0s, 5s))
    tab.click("Order for A")
    wait(2s)
    start([])
    wait(45s)
    expect complaints(tab) == [] and line_of(ann, run) == "25 sheets: A $25.00"
  })
}

test "an edit that arrives just after the closing is refused, and says why" {
  play(() => {
    team = team_with_orders()
    tab = team.ann.open_tab("/runs/{team.run}")
    tab.type("Cards for Rex", "500")
    tab.set_network(:late_request(2s))
    tab.click("Update Rex's order")
    close_run(team.admin, team.run)
    refusal = "Spring has been closed, so it can't be changed any more."
    expect becomes_true(10s, () => tab.is_visible(refusal))
    expect layout_of(team.ann, team.run) == "20 sheets: Rex 5 +0, Pip 3 +10, Ada 2 +10"
  })
}
