// What each person is shown of the waiting list and the limits.
import test_tabs { css }
import server/scenarios { TestClient, checkpoint, wait }
import ../share/cards { DogName }
import ./main { play }
import ./helpers/accounts { joined, signed_in }
import ./helpers/read_back { figures, rows }
import ./helpers/set_up { close_run, open_run, order_for }

with scenarios, test_tabs

data Scene { admin: TestClient, bo: TestClient, run: Text, alfie: Text }

// Three spaces at $1. Cleo and then Alfie are set aside, and only Cleo can join again.
fn three_limits() -> Scene {
  (admin, ann, bo) = (signed_in("admin"), joined("ann"), joined("bo"))
  run = open_run(admin, 3, price: 1)
  alfie = order_for(ann, run, "Alfie", 100, limit: 40)
  _ = order_for(bo, run, "Bear", 100, limit: 160)
  _ = order_for(joined("cy"), run, "Cleo", 200, limit: 80)
  Scene { admin, bo, run, alfie }
}

test "a coordinator sees every limit, and the waiting orders in line, and can remove one" {
  play(() => {
    Scene { admin, bo, run, .. } = three_limits()
    office = admin.open_tab("/runs/{run}")
    expect rows(office, "lines") == [
      "Bear | bo | 100 | 1 | 100 | 0 | $33.33 | $160.00 | Remove",
      "Cleo | cy | 200 | 2 | 200 | 0 | $66.67 | $80.00 | Remove",
    ]
    expect rows(office, "waiting")
      == ["Alfie | ann ann@example.com | 100 | $40.00 | Its limit | Remove"]
    expect rows(office, "handouts").size == 2
    office.resize(1280, 900)
    expect not office.overflows_horizontally(css("#lines"))

    // Dot takes the space that Cleo leaves in step 2, so Alfie is never over the limit.
    _ = (order_for(bo, run, "Dot", 100), order_for(admin, run, "Elf", 5))
    wait(15s)
    expect rows(office, "waiting") == [
      "Cleo | cy cy@example.com | 200 | $80.00 | Its limit | Remove",
      "Elf Yours | Admin admin@example.com | 5 | None | Full sheet | Remove",
    ]

    office.click("Remove Cleo's order")
    expect office.has_text(css("dialog"), "It was placed by cy (cy@example.com).")
    office.click(css("dialog button", text: "Remove"))
    expect rows(office, "waiting").size == 1
  })
}

test "a handler sees how many wait, and nothing of anyone else's limit or waiting order" {
  play(() => {
    (Scene { admin, bo, run, alfie, .. }, since) = (three_limits(), checkpoint())
    tab = bo.open_tab("/runs/{run}")
    expect figures(tab)
      == "100 | 300 cards in all | 300 | and 0 extra | 2 | room for 1 more | $100.00 | shared by cards ordered"
    expect tab.has_text(css("main"), "1 order is waiting.")
    expect tab.value("Limit ($) for Bear") == "160.00"
    expect bo.send(Server.contacts.list(run)) fails e and e.kind is :forbidden
    tab.type("Cards for Bear", "101")

    for is_closed in [false, true] {
      if is_closed { close_run(admin, run) }
      wait(1m)
      for address in ["/", "/runs/{run}", "/runs/{run}/print"] {
        tab.visit(address)
        mail = since.outgoing_calls("MAIL bo@example.com").map(sent => sent.body).join("")
        everything = "{tab.screen()} {tab.received_text()} {mail}"
        expect everything.contains(`"limit":160`) and mail.is_empty() != is_closed
        for secret in ["Alfie", alfie, "$40", "$80", `"limit":40`, `"limit":80`] {
          expect not everything.contains(secret)
        }
      }
    }
  })
}

test "the first screen says that a handler's order waits, and offers others a place in line" {
  play(() => {
    (ann, run) = (joined("ann"), open_run(signed_in("admin"), 1))
    _ = (order_for(ann, run, "Alfie", 100, limit: 40), order_for(joined("bo"), run, "Bear", 100))
    _ = order_for(ann, run, "Ada", 5)
    tab = ann.open_tab("/")
    expect tab.texts(css(".open-run .stack > p")) == [
      "So far: 1 dog, 100 sheets, and the sheet is full.",
      "2 orders are waiting.",
      "Alfie's order is waiting because of its limit.",
      "Ada's order is waiting because the sheet is full.",
    ]
    expect tab.is_visible("See your order") and joined("di").open_tab("/").is_visible("Order cards")
  })
}

test "a run whose orders all wait says so, and doesn't offer to be closed or deleted" {
  play(() => {
    admin = signed_in("admin")
    run = open_run(admin, 3)
    _ = order_for(joined("ann"), run, "Rex", 100, limit: 0)
    office = admin.open_tab("/runs/{run}")
    expect office.is_visible("Every order is waiting, so there's nothing to print yet.")
    expect office.is_disabled("Close run") and not office.is_visible("Delete run")
  })
}

test "limits and the waiting list fit a phone, even with the longest names" {
  play(() => {
    (admin, handler) = (signed_in("admin"), joined("w".repeat(64)))
    run = open_run(admin, 1)
    for _ in 0..2 {
      _ = order_for(handler, run, DogName("W".repeat(24)), 10_000, limit: 100_000)
    }

    tab = each(admin, handler).open_tab("/")
    tab.resize(320, 800)
    expect not tab.overflows_horizontally(css("html"))
    tab.visit("/runs/{run}")
    expect not tab.overflows_horizontally(css("html"))
      and not tab.overflows_horizontally(css("aside"))
    if tab.is_visible("Close run") {
      expect not tab.overflows_horizontally(css("#waiting"))
      expect not tab.overflows_horizontally(css("#waiting td:nth-child(2)"))
    }
  })
}
