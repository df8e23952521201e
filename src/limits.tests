// The most that a handler will pay for an order. shipping.tests has how a charge counts toward it.
import calls { Edit }
import test_tabs { css }
import server/scenarios { TestClient, checkpoint, wait }
import ../share/waiting { Limit }
import ./contacts
import ./main { play }
import ./orders
import ./runs
import ./helpers/accounts { joined, signed_in }
import ./helpers/races { only_winner }
import ./helpers/read_back { figures, line_of, rows }
import ./helpers/set_up { Team, add_dog, close_run, open_run, order_for, team_with_orders, terms }

with scenarios

test "a share may equal its limit, and an order whose limit is a cent lower waits" with test_tabs {
  play(() => {
    (admin, ann, bo, cy) = (signed_in("admin"), joined("ann"), joined("bo"), joined("cy"))
    (run, since) = (open_run(admin, 4, price: 2), checkpoint())
    _ = add_dog(ann, "A")
    tab = ann.open_tab("/runs/{run}")
    tab.type("Cards for A", "100")
    tab.type("Limit ($) for A", "66.67")
    tab.click("Order for A")
    (_, c) = (order_for(bo, run, "B", 100), order_for(cy, run, "C", 100))
    all_three = "100 sheets: A $66.67, B $66.67, C $66.66"
    expect line_of(admin, run) == all_three
    _ = cy.send(Server.orders.change(run, c, Edit.of(terms(100), terms(100, 66.66))))
    expect line_of(admin, run) == all_three

    tab.type("Limit ($) for A", "66.66")
    expect tab.is_visible("This order would wait, because of its limit.")
    expect line_of(admin, run) == all_three
    tab.click("Update A's order")
    expect tab.texts(css("aside output"))
      == ["Waiting because of its limit. While it waits, it gets no cards and costs nothing."]
    expect line_of(admin, run) == "50 sheets: B $50.00, C $50.00, A waits (limit)"

    tab.type("Limit ($) for A", "")
    expect tab.is_visible(
      "Would get 200 cards (100 extra) for $66.67. The run would take 100 sheets."
    )
    tab.click("Update A's order")
    expect rows(tab, "lines")[0] == "A Yours | 100 | 2 | 200 | 100 | $66.67"
    wait(1m)
    expect since.outgoing_calls("MAIL").is_empty()
  })
}

test "a limit is from $0 to $100,000, and only its handler sets it" with test_tabs {
  play(() => {
    team = team_with_orders()
    tab = team.ann.open_tab("/runs/{team.run}")
    for limit in ["-0.01", "100000.01"] {
      tab.type("Limit ($) for Rex", limit)
      tab.click("Update Rex's order")
      expect tab.is_visible("Enter a limit from 0 to 100,000.")
    }

    for (typed, limit) in [("0", Limit(0)), ("100000", Limit(100_000))] {
      tab.type("Limit ($) for Rex", typed)
      tab.click("Update Rex's order")
      shown = team.admin.send(Server.runs.one(team.run))
      expect (shown.waiting.map(it => it.limit) + shown.lines.map(it => it.limit))[0] == limit
    }

    limiting = Server.orders.change(team.run, team.pip, Edit.of(terms(50), terms(50, 5)))
    expect team.admin.send(limiting) fails e and e.kind is :not_found
  })
}

test "a limit that's set on one device isn't lost to an edit from another" {
  play(() => {
    Team { ann, run, rex, .. } = team_with_orders()
    edits = [terms(100, 40), terms(500)]
    winner = only_winner(
      edits.map(now => ann.new_call(Server.orders.change(run, rex, Edit.of(terms(100), now))))
    )
    order = copy ann.send(Server.runs.one(run)).lines[0]
    expect terms(order.ordered, order.limit) == edits[winner]
  })
}

// ## Who is shown a limit

data Scene { admin: TestClient, bo: TestClient, run: Text, alfie: Text }

// Three spaces at $1. Cleo and then Alfie are set aside, and only Cleo can join again.
fn three_limits() -> Scene {
  (admin, ann, bo) = (signed_in("admin"), joined("ann"), joined("bo"))
  run = open_run(admin, 3, price: 1)
  alfie = order_for(ann, run, "Alfie", 100, limit: 40)
  _ = order_for(bo, run, "Bear", 100, limit: 160)
  _ = order_for(joined("cy"), run, "Cleo", 200, limit: 80)
  Scene { admin, bo, run, alfie }
}

test "a coordinator sees every limit, and the waiting orders in line, and can remove one"
    with test_tabs {
  play(() => {
    Scene { admin, bo, run, .. } = three_limits()
    office = admin.open_tab("/runs/{run}")
    expect rows(office, "lines") == [
      "Bear | bo | 100 | 1 | 100 | 0 | $33.33 | $160.00 | Remove",
      "Cleo | cy | 200 | 2 | 200 | 0 | $66.67 | $80.00 | Remove",
    ]
    expect rows(office, "waiting")
      == ["Alfie | ann ann@example.com | 100 | $40.00 | Its limit | Remove"]
    expect rows(office, "handouts").size == 2
    office.resize(1280, 900)
    expect not office.overflows_horizontally(css("#lines"))

    // Dot takes the space that Cleo leaves in step 2, so Alfie is never over the limit.
    _ = (order_for(bo, run, "Dot", 100), order_for(admin, run, "Elf", 5))
    wait(15s)
    expect rows(office, "waiting") == [
      "Cleo | cy cy@example.com | 200 | $80.00 | Its limit | Remove",
      "Elf Yours | Admin admin@example.com | 5 | None | Full sheet | Remove",
    ]

    office.click("Remove Cleo's order")
    expect office.has_text(css("dialog"), "It was placed by cy (cy@example.com).")
    office.click(css("dialog button", text: "Remove"))
    expect rows(office, "waiting").size == 1
  })
}

test "a closed run still shows its limits to a coordinator, and not to a handler" with test_tabs {
  play(() => {
    (admin, bo) = (signed_in("admin"), joined("bo"))
    run = open_run(admin, 2, price: 1)
    _ = (order_for(joined("ann"), run, "Rex", 100, limit: 60), order_for(bo, run, "Pip", 100))
    close_run(admin, run)
    (office, tab) = (admin.open_tab("/runs/{run}"), bo.open_tab("/runs/{run}"))
    expect office.texts(css("#lines thead th"))
      == ["Dog", "Handler", "Ordered", "Spaces", "Gets", "Extra", "Share", "Limit"]
    expect office.texts(css("#lines tbody td:last-child")) == ["$60.00", "None"]
    expect tab.texts(css("#lines thead th"))
      == ["Dog", "Ordered", "Spaces", "Gets", "Extra", "Share"]
  })
}

test "a handler sees how many wait, and nothing of anyone else's limit or waiting order"
    with test_tabs {
  play(() => {
    (Scene { admin, bo, run, alfie, .. }, since) = (three_limits(), checkpoint())
    tab = bo.open_tab("/runs/{run}")
    expect figures(tab)
      == "100 | 300 cards in all | 300 | and 0 extra | 2 | room for 1 more | $100.00 | shared by cards ordered"
    expect tab.has_text(css("main"), "1 order is waiting.")
    expect tab.value("Limit ($) for Bear") == "160.00"
    expect bo.send(Server.contacts.list(run)) fails e and e.kind is :forbidden
    tab.type("Cards for Bear", "101")

    for is_closed in [false, true] {
      if is_closed { close_run(admin, run) }
      wait(1m)
      for address in ["/", "/runs/{run}", "/runs/{run}/print"] {
        tab.visit(address)
        mail = since.outgoing_calls("MAIL bo@example.com").map(sent => sent.body).join("")
        everything = "{tab.screen()} {tab.received_text()} {mail}"
        expect everything.contains(`"limit":160`) and mail.is_empty() != is_closed
        for secret in ["Alfie", alfie, "$40", "$80", `"limit":40`, `"limit":80`] {
          expect not everything.contains(secret)
        }
      }
    }
  })
}
