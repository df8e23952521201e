// Opening, editing, deleting and listing runs. closing.tests has the rest of runs.stet.
import test_tabs { css }
import time
import server/scenarios { wait }
import ./main { play }
import ./orders
import ./helpers/accounts { invited, joined, signed_in }
import ./helpers/read_back { rows }
import ./helpers/set_up { add_dog, close_run, open_run, order_for, team_with_orders, terms }

with scenarios

test "a coordinator opens a run, edits it and deletes it" with test_tabs {
  play(() => {
    tab = invited("cora", :coordinator).0.open_tab("/")
    tab.click("Open a run")
    tab.type("Name", "Spring")
    tab.type("Cards per sheet", "10")
    tab.type("Price per sheet ($)", "3.25")
    tab.click("Open for orders")
    expect tab.is_visible("10 cards to a sheet, at $3.25 a sheet")

    tab.click("Edit run")
    tab.type("Price per sheet ($)", "4")
    tab.type("Note for handlers (optional)", "Pay Cora at the meeting.")
    tab.click("Save run")
    expect tab.is_visible("10 cards to a sheet, at $4.00 a sheet")
    expect tab.is_visible("Pay Cora at the meeting.")

    tab.click("Delete run")
    tab.click("Delete")
    expect tab.address() == "/" and tab.is_visible("No run is taking orders right now.")
  })
}

test "a sheet with no spaces, or a price below zero, is explained" with test_tabs {
  play(() => {
    tab = signed_in("admin").open_tab("/runs/new")
    tab.type("Name", "Spring")
    tab.type("Cards per sheet", "0")
    tab.type("Price per sheet ($)", "-1")
    tab.click("Open for orders")
    expect tab.is_visible("Enter a number from 1 to 200.")
    expect tab.is_visible("Enter a price from 0 to 10,000.")
  })
}

test "a shipping charge is from $0 to $1,000, and is $0 if it's left blank" with test_tabs {
  play(() => {
    (tab, field) = (signed_in("admin").open_tab("/runs/new"), "Shipping ($, optional)")
    tab.type("Name", "Spring")
    tab.type("Cards per sheet", "4")
    tab.type("Price per sheet ($)", "2")
    for charge in ["-0.01", "1000.01"] {
      tab.type(field, charge)
      tab.click("Open for orders")
      expect tab.texts(css(".field-error")) == ["Enter a charge from 0 to 1,000."]
    }

    tab.type(field, "")
    tab.click("Open for orders")
    expect tab.is_visible("4 cards to a sheet, at $2.00 a sheet")

    tab.click("Edit run")
    tab.type(field, "1000")
    tab.click("Save run")
    expect tab.is_visible("4 cards to a sheet, at $2.00 a sheet, plus $1,000.00 of shipping")

    tab.click("Edit run")
    expect tab.value(field) == "1000.00"
    tab.type(field, "")
    tab.click("Save run")
    expect tab.is_visible("4 cards to a sheet, at $2.00 a sheet")
  })
}

test "too few spaces for the dogs is explained at that field, and what was typed stays"
    with test_tabs {
  play(() => {
    team = team_with_orders()
    tab = team.admin.open_tab("/runs/{team.run}/edit")
    tab.type("Cards per sheet", "2")
    tab.click("Save run")
    expect tab.texts(css(".field-error")) == ["3 dogs are on the sheet, and each needs a space."]
    expect tab.value("Cards per sheet") == "2"
  })
}

test "a handler isn't offered a coordinator's buttons, and the server refuses them too"
    with test_tabs {
  play(() => {
    (ann, id) = (joined("ann"), open_run(signed_in("admin"), 10))
    tab = ann.open_tab("/")
    expect not tab.is_visible("Open a run")
    tab.click("Spring")
    expect not tab.is_visible("Edit run") and not tab.is_visible("Delete run")
    tab.visit("/runs/new")
    expect tab.is_visible("Only a coordinator can open or edit a run.")

    details = ann.send(Server.runs.one(id)).details
    free = Edit.of(details, RunDetails { ..details, price: 0 })
    expect ann.send(Server.runs.open(details)) fails e and e.kind is :forbidden
    expect ann.send(Server.runs.change(id, free)) fails e and e.kind is :forbidden
    expect ann.send(Server.runs.delete(id, Seen.of(details))) fails e and e.kind is :forbidden
  })
}

// ## The first screen

test "the first screen sums up each run, and the handler's own part in it" with test_tabs {
  play(() => {
    team = team_with_orders()
    close_run(team.admin, team.run)
    _ = order_for(team.bo, open_run(team.admin, 4), "Moss", 10)
    (ann, bo) = (team.ann.open_tab("/"), team.bo.open_tab("/"))
    expect rows(ann, "closed") == ["Spring | Mar 1, 2027 | 3 | 20 | 140 | $46.94"]
    expect ann.is_visible("So far: 1 dog, 3 sheets, and room for 3 more.")
    expect ann.is_visible("Order cards") and ann.count(css(".small-card")) == 4
    expect bo.is_visible("You get 12 cards (2 extra) for $9.75.")
  })
}

test "the closed runs are listed 25 to a page" with test_tabs {
  play(() => {
    admin = signed_in("admin")
    rex = add_dog(admin, "Rex")
    for _ in 0..30 {
      run = open_run(admin, 1)
      admin.send(Server.orders.place(run, rex, terms(1)))
      close_run(admin, run)
    }

    tab = admin.open_tab("/")
    expect rows(tab, "closed").size == 25 and tab.is_visible("1–25 of 30")
    tab.click("Next page")
    expect rows(tab, "closed").size == 5 and tab.is_visible("26–30 of 30")
  })
}

test "a run whose date has passed says so, from the day after" with test_tabs {
  play(() => {
    (admin, order_by) = (signed_in("admin"), time.Date.parse("2027-03-01"))
    _ = admin.send(Server.runs.open(RunDetails {
      title: "Spring",
      capacity: 4,
      price: 1,
      order_by,
    }))

    expect admin.open_tab("/").is_visible("Open, order by Mar 1, 2027")
    wait(24h)
    expect signed_in("admin")
      .open_tab("/")
      .is_visible("Still open, but orders were due Mar 1, 2027")
  })
}
