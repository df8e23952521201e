// The list by handler, and its ticks for who has paid and who has their cards.
import calls { Edit }
import test_tabs { css }
import server/scenarios { TestClient, checkpoint, wait }
import ./account { UserName }
import ./main { play }
import ./helpers/accounts { invited, joined, signed_in }
import ./helpers/races { race }
import ./helpers/read_back { first_handout, rows }
import ./helpers/set_up { close_run, open_run, order_for, team_with_orders }

with scenarios

test "a coordinator sees each handler's cards, extras and share" with test_tabs {
  play(() => {
    team = team_with_orders()
    expect rows(team.admin.open_tab("/runs/{team.run}"), "handouts") == [
      "ann ann@example.com | Rex, Ada | 140 | 10 | $46.94",
      "bo bo@example.com | Pip | 60 | 10 | $18.06",
    ]
    expect not team.ann.open_tab("/runs/{team.run}").is_visible("By handler")
  })
}

test "a coordinator ticks off payments and pickups, and each handler sees their own"
    with test_tabs {
  play(() => {
    team = team_with_orders()
    close_run(team.admin, team.run)
    office = team.admin.open_tab("/runs/{team.run}")
    (ann, bo) = ("ann (ann@example.com)", "bo (bo@example.com)")
    for box in ["{ann} has paid", "{bo} has paid", "{bo} has their cards", "{bo} has paid"] {
      office.click(box)
    }

    expect office.is_visible("$46.94 paid, and $18.06 still owed. Cards handed to 1 of 2.")

    badges = css("aside .badge")
    expect team.ann.open_tab("/runs/{team.run}").texts(badges) == ["Paid", "Not picked up yet"]
    expect team.bo.open_tab("/runs/{team.run}").texts(badges) == ["Not paid yet", "Picked up"]
  })
}

test "a tick shows at once in its own box alone, and goes back if it can't be saved"
    with test_tabs {
  play(() => {
    team = team_with_orders()
    close_run(team.admin, team.run)
    office = team.admin.open_tab("/runs/{team.run}")
    box = each("bo (bo@example.com) has paid", "bo (bo@example.com) has their cards")
    office.set_network(:offline)
    office.click(box)
    expect office.is_checked(box) and office.count(css("#handouts input:checked")) == 1
    wait(1m)
    expect office.count(css("#handouts input:checked")) == 0
  })
}

test "a handler gets only their own handout, and can't tick it" {
  play(() => {
    team = team_with_orders()
    close_run(team.admin, team.run)
    expect team.bo.send(Server.handouts.list(team.run)).map(it => it.handler) == ["bo"]
    expect joined("cy").send(Server.handouts.list(team.run)).is_empty()
    id = first_handout(team.bo, team.run).id
    expect team.bo.send(Server.handouts.set_paid(id, true)) fails e and e.kind is :forbidden
    expect team.bo.send(Server.handouts.set_collected(id, true)) fails e and e.kind is :forbidden
  })
}

test "nothing is ticked while a run is open, or for someone who didn't order" {
  play(() => {
    team = team_with_orders()
    id = first_handout(team.bo, team.run).id
    expect team.admin.send(Server.handouts.set_paid(id, true)) fails e
      and e.message.starts_with("Close the run first")
    close_run(team.admin, team.run)
    outsider = HandoutId { ..id, handler_id: invited("cy").1 }
    expect team.admin.send(Server.handouts.set_paid(outsider, true)) fails e
      and e.kind is :not_found
  })
}

test "two coordinators tick a handler's two boxes at once, and both ticks stay" {
  play(() => {
    (team, (cora, _)) = (team_with_orders(), invited("cora", :coordinator))
    close_run(cora, team.run)
    id = first_handout(team.bo, team.run).id
    ticks = [
      cora.new_call(Server.handouts.set_paid(id, true)),
      team.admin.new_call(Server.handouts.set_collected(id, true)),
    ]
    expect race(ticks).all(reply => reply.status() == 200)
    handout = first_handout(team.bo, team.run)
    expect handout.is_paid and handout.is_collected
  })
}

// ## Handlers who have the same name

// Returns someone who has joined as `user`@example.com, and then called themselves `name`.
fn joined_as(user: UserName, name: UserName) -> TestClient {
  handler = joined(user)
  _ = handler.send(Server.account.rename(Edit.of(user, name)))
  handler
}

// Returns the first Pat and the run, which has ten spaces at $3.25 a sheet.
fn run_with_two_pats() -> (TestClient, Text) {
  (first, second) = (joined_as("pat1", "Pat"), joined_as("pat2", "Pat"))
  run = open_run(signed_in("admin"), 10)
  _ = (order_for(first, run, "Bella", 100), order_for(second, run, "Bella", 300))
  (first, run)
}

test "a coordinator tells two Pats apart by their addresses, and ticks the right one"
    with test_tabs {
  play(() => {
    (admin, (_, run)) = (signed_in("admin"), run_with_two_pats())
    office = admin.open_tab("/runs/{run}")
    expect rows(office, "handouts") == [
      "Pat pat1@example.com | Bella | 129 | 29 | $34.94",
      "Pat pat2@example.com | Bella | 301 | 1 | $104.81",
    ]

    close_run(admin, run)
    wait(2s)
    expect office.is_visible("43") and office.is_visible("$139.75")
    expect rows(office, "handouts") == [
      "Pat pat1@example.com | Bella | 129 | 29 | $34.94 |  | ",
      "Pat pat2@example.com | Bella | 301 | 1 | $104.81 |  | ",
    ]

    office.click("Pat (pat2@example.com) has paid")
    office.click("Pat (pat1@example.com) has their cards")
    expect office.is_visible("$104.81 paid, and $34.94 still owed. Cards handed to 1 of 2.")
    expect admin.send(Server.handouts.list(run)).map(it => (it.is_paid, it.is_collected))
      == [(false, true), (true, false)]
  })
}

test "one Pat is never shown, sent or mailed the other's address" with test_tabs {
  play(() => {
    ((pat, run), since) = (run_with_two_pats(), checkpoint())
    tab = pat.open_tab("/runs/{run}")
    close_run(signed_in("admin"), run)
    wait(1m)
    expect pat.send(Server.handouts.list(run)).map(it => (it.is_mine, it.printed)) == [(true, 129)]
    for address in ["/", "/runs/{run}", "/runs/{run}/print", "/people"] {
      tab.visit(address)
      expect not tab.screen().contains("pat2") and not tab.received_text().contains("pat2")
    }

    mails = since.outgoing_calls("MAIL pat1@example.com")
    expect mails.size == 1 and not mails[0].contains("pat2")
  })
}

// Whatever two handlers call themselves, even after the closing, and however alike their addresses
// are, a coordinator who knows an address can find that person's boxes by eye or by ear.
test "each row and each box says whose it is, on a wide screen and on a phone" with test_tabs {
  (start, name) = each(
    ("pat", "Pat"),
    ("pat", "pat2@example.com"),
    ("pat", "Pat (pat2@example.com) has paid"),
    ("w".repeat(63), "W".repeat(100)),
  )
  play(() => {
    (admin, users) = (signed_in("admin"), [UserName("{start}1"), UserName("{start}2")])
    (run, handlers) = (open_run(admin, 10), users.map(user => joined(user)))
    for handler in handlers { _ = order_for(handler, run, "Bella", 100) }
    close_run(admin, run)
    for i, user in users {
      _ = handlers[i].send(Server.account.rename(Edit.of(user, UserName(name))))
    }

    office = admin.open_tab("/runs/{run}")
    office.resize(each(1280, 320), 900)
    expect not office.overflows_horizontally(css("html"))
    expect not office.overflows_horizontally(css("#handouts"))
    for i, user in users {
      // The headings are row 1.
      (address, row) = ("{user}@example.com", "#handouts tbody tr[aria-rowindex='{i + 2}']")
      expect office.texts(css("{row} td:first-child"))[0].ends_with(address)
      expect not office.overflows_horizontally(css("{row} td:first-child"))
      for column in [6, 7] {
        box = css("{row} td:nth-child({column}) input")
        expect office.name_of(box).strip_prefix(name)?.contains(address) == true
        office.click(box)
      }

      ticks = handlers
        .map(handler => first_handout(handler, run))
        .map(it => (it.is_paid, it.is_collected))
      expect ticks == [(true, true), (i == 1, i == 1)]
    }
  })
}

test "before removing an order, a coordinator is told which Pat's it is" with test_tabs {
  play(() => {
    (pat, run) = run_with_two_pats()
    office = signed_in("admin").open_tab("/runs/{run}")
    for (row, address) in [(3, "pat2@example.com"), (2, "pat1@example.com")] {
      office.click(css("#lines tbody tr[aria-rowindex='{row}'] button"))
      expect office.texts(css("dialog"))[0].contains("It was placed by Pat ({address}).")
      office.click(css("dialog button", text: "Remove"))
      expect pat.send(Server.handouts.list(run)).is_empty() == (address == "pat1@example.com")
    }
  })
}

test "the question before removing an order fits a phone, even with a long address" with test_tabs {
  play(() => {
    admin = signed_in("admin")
    run = open_run(admin, 10)
    _ = order_for(joined("w".repeat(64)), run, "Bella", 100)
    office = admin.open_tab("/runs/{run}")
    office.resize(320, 700)
    office.click("Remove Bella's order")
    expect not office.overflows_horizontally(css("dialog p"))
  })
}
