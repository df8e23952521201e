// These read back what a run's screen shows, and compare it with answers worked out by hand.
import test_tabs { css }
import server/scenarios
import ../share/cards { DogName }
import ./main { play }
import ./runs
import ./helpers/accounts { joined, signed_in }
import ./helpers/read_back { cards_on_sheet, figures, rows }
import ./helpers/set_up { close_run, edit_run, open_run, order_for, team_with_orders }

with scenarios, test_tabs

test "the totals, the sheet and each dog's row are right" {
  play(() => {
    team = team_with_orders()
    tab = team.bo.open_tab("/runs/{team.run}")
    expect figures(tab)
      == "20 | 200 cards in all | 180 | and 20 extra | 3 | room for 7 more | $65.00 | shared by cards ordered"
    expect cards_on_sheet(tab) == "Rex Rex Rex Rex Rex Pip Pip Pip Ada Ada"
    expect tab.is_visible(
      "Why 20 sheets? With 19, the orders would need 11 spaces, and a sheet has 10."
    )
    expect rows(tab, "lines") == [
      "Rex | 100 | 5 | 100 | 0 | $36.11",
      "Pip Yours | 50 | 3 | 60 | 10 | $18.06",
      "Ada | 30 | 2 | 40 | 10 | $10.83",
    ]
  })
}

test "a run with no orders shows its empty spaces" {
  play(() => {
    admin = signed_in("admin")
    tab = admin.open_tab("/runs/{open_run(admin, 6)}")
    expect figures(tab)
      .starts_with("0 | 0 cards in all | 0 | and 0 extra | 0 | room for 6 more | $0.00")
    expect tab.count(css(".free-space")) == 6 and tab.is_visible("No orders yet.")
  })
}

test "the words under the sheet follow it from no orders to one sheet" {
  play(() => {
    (ann, run) = (joined("ann"), open_run(signed_in("admin"), 10))
    tab = ann.open_tab("/runs/{run}")
    expect tab.texts(css("figcaption")) == ["The sheet fills up as orders come in."]

    _ = (order_for(ann, run, "Rex", 1), order_for(joined("bo"), run, "Pip", 4))
    tab.reload()
    expect tab.texts(css("figcaption")) == ["One sheet fills every order."]
    expect rows(tab, "lines")
      == ["Rex Yours | 1 | 2 | 2 | 1 | $0.65", "Pip | 4 | 8 | 8 | 4 | $2.60"]
  })
}

test "a full sheet says that it's full" {
  play(() => {
    team = team_with_orders()
    edit_run(team.admin, team.run, it => { it.capacity = 3 })
    expect figures(team.bo.open_tab("/runs/{team.run}")).contains("| 3 | the sheet is full |")
  })
}

test "only a coordinator is told whose dog is whose" {
  play(() => {
    team = team_with_orders()
    expect team.bo.send(Server.runs.one(team.run)).lines.all(order => order.handler is none)
    tab = team.admin.open_tab("/runs/{team.run}")
    expect tab.texts(css("#lines tbody tr > :nth-child(2)")) == ["ann", "bo", "ann"]
  })
}

test "the sheet can be printed once its run is closed, and not before" {
  play(() => {
    team = team_with_orders()
    tab = team.admin.open_tab("/runs/{team.run}/print")
    expect tab.is_visible("This sheet isn't final") and cards_on_sheet(tab) == ""

    close_run(team.admin, team.run)
    tab.click("Back to the run")
    tab.click("Print the sheet")
    expect tab.is_visible("Print 20 sheets like this one")
    tab.set_printing(true)
    expect not tab.is_visible("Back to the run")
    expect cards_on_sheet(tab) == "Rex Rex Rex Rex Rex Pip Pip Pip Ada Ada"
  })
}

// README.md warns of this.
test "nine orders of one card take an order of 1,000 from $325 to $3,221.01" {
  play(() => {
    (admin, ann, bo) = (signed_in("admin"), joined("ann"), joined("bo"))
    run = open_run(admin, 10)
    _ = order_for(ann, run, "Rex", 1_000)
    expect ann.send(Server.runs.one(run)).lines[0].cost == 325
    for _ in 0..9 { _ = order_for(bo, run, "Pip", 1) }
    expect ann.send(Server.runs.one(run)).lines[0].cost == 3221.01
  })
}

test "no screen is wider than a phone, even with the longest names" {
  play(() => {
    team = team_with_orders()
    dog = order_for(team.admin, team.run, DogName("W".repeat(24)), 10_000)
    tab = team.admin.open_tab("/")
    tab.resize(360, 800)
    run = "/runs/{team.run}"
    for address in ["/", copy run, "{run}/edit", "/dogs", "/dogs/{dog}", "/people", "/account"] {
      tab.visit(address)
      expect not tab.overflows_horizontally(css("html"))
    }
  })
}

test "a coordinator's tables line up at 1,280 pixels, with or without limits, open or closed" {
  play(() => {
    team = team_with_orders()
    _ = order_for(team.admin, team.run, "Elf", 10_000, limit: each(none, some(Limit(100_000))))
    if each(false, true) { close_run(team.admin, team.run) }
    tab = team.admin.open_tab("/runs/{team.run}")
    tab.resize(1280, 800)
    (orders, handlers) =
      (tab.bounding_box(css("#lines table")), tab.bounding_box(css("#handouts table")))
    expect (orders.x, orders.width) == (handlers.x, handlers.width)
    expect not tab.overflows_horizontally(css("#lines"))
  })
}
