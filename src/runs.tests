import test_tabs { css }
import time
import server/scenarios { TestClient, wait }
import ../share/costs { Price }
import ../share/planning { Capacity }
import ./account { joined, signed_in }
import ./main { play }
import ./people { invited }

with scenarios

// Returns the id of a new run called Spring.
pub fn open_run(coordinator: TestClient, capacity: Capacity, price: Price = 3.25) -> Text {
  coordinator.send(Server.runs.open(RunDetails { title: "Spring", capacity, price }))
}

test "a coordinator opens a run, edits it and deletes it" with test_tabs {
  play(() => {
    tab = invited("cora", :coordinator).0.open_tab("/")
    tab.click("Open a run")
    tab.type("Name", "Spring")
    tab.type("Cards per sheet", "10")
    tab.type("Price per sheet ($)", "3.25")
    tab.click("Open for orders")
    expect tab.is_visible("10 cards to a sheet, at $3.25 a sheet")

    tab.click("Edit run")
    tab.type("Price per sheet ($)", "4")
    tab.type("Note for handlers (optional)", "Pay Cora at the meeting.")
    tab.click("Save run")
    expect tab.is_visible("10 cards to a sheet, at $4.00 a sheet")
    expect tab.is_visible("Pay Cora at the meeting.")

    tab.click("Delete run")
    tab.click("Delete")
    expect tab.address() == "/" and tab.has_text(css(".empty"), "No run is taking orders")
  })
}

test "a sheet with no spaces, or a price below zero, is explained" with test_tabs {
  play(() => {
    tab = signed_in("admin").open_tab("/runs/new")
    tab.type("Name", "Spring")
    tab.type("Cards per sheet", "0")
    tab.type("Price per sheet ($)", "-1")
    tab.click("Open for orders")
    expect tab.is_visible("Enter a number from 1 to 200.")
    expect tab.is_visible("Enter a price from 0 to 10,000.")
  })
}

test "a handler isn't offered a coordinator's buttons, and the server refuses them too"
    with test_tabs {
  play(() => {
    (ann, id) = (joined("ann"), open_run(signed_in("admin"), 10))
    tab = ann.open_tab("/")
    expect not tab.is_visible("Open a run")
    tab.click("Spring")
    expect not tab.is_visible("Edit run") and not tab.is_visible("Delete run")
    tab.visit("/runs/new")
    expect tab.is_visible("Only a coordinator can open or edit a run.")

    details = ann.send(Server.runs.one(id)).details
    free = Edit.of(details, RunDetails { ..details, price: 0 })
    expect ann.send(Server.runs.open(details)) fails e and e.kind is :forbidden
    expect ann.send(Server.runs.change(id, free)) fails e and e.kind is :forbidden
    expect ann.send(Server.runs.delete(id, Seen.of(details))) fails e and e.kind is :forbidden
  })
}

test "a run whose date has passed says so, from the day after" with test_tabs {
  play(() => {
    (admin, order_by) = (signed_in("admin"), time.Date.parse("2027-03-01"))
    _ = admin.send(Server.runs.open(RunDetails {
      title: "Spring",
      capacity: 4,
      price: 1,
      order_by,
    }))

    expect admin.open_tab("/").is_visible("Open, order by Mar 1, 2027")
    wait(24h)
    expect signed_in("admin")
      .open_tab("/")
      .is_visible("Still open, but orders were due Mar 1, 2027")
  })
}
