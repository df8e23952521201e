// The mail that tells a handler about a closing, a removed order, or an order that has to wait.
import calls { Edit, Seen }
import server/scenarios { checkpoint, kill, start, wait }
import ../share/cards { DogName }
import ../share/costs { Money }
import ../share/run_details { RunDetails }
import ./account { UserName }
import ./main { play }
import ./orders
import ./people
import ./runs
import ./helpers/accounts { invited, joined, signed_in }
import ./helpers/inbox { closing_news, mail_to, news_for, subjects_for }
import ./helpers/races { race }
import ./helpers/read_back { line_of }
import ./helpers/set_up { close_run, edit_run, open_run, order_for, team_with_orders, terms }

with scenarios

test "closing mails each handler their own cards and share, even after a crash" {
  play(() => {
    (team, since) = (team_with_orders(), checkpoint())
    close_run(team.admin, team.run)
    kill()
    start([])
    wait(5m)
    expect mail_to("ann", since)[0].lines() == [
      "Spring has closed, and is going to the printer.",
      "",
      "Rex gets 100 (0 extra) for $36.11.",
      "Ada gets 40 (10 extra) for $10.83.",
      "",
      "https://app.example/runs/{team.run}",
    ]
    expect mail_to("bo", since)[0].contains("Pip gets 60 (10 extra) for $18.06.")
    expect mail_to("admin", since).is_empty()
  })
}

test "one closing mail covers all of a handler's orders, and only those with cards get the note" {
  play(() => {
    (admin, ann, bo) = (signed_in("admin"), joined("ann"), joined("bo"))
    run = admin.send(Server.runs.open(RunDetails {
      title: "Spring",
      capacity: 1,
      price: 1,
      note: "Pay Cora.",
    }))

    _ = (
      order_for(ann, run, "Rex", 10),
      order_for(ann, run, "Ada", 5),
      order_for(bo, run, "Pip", 5),
    )
    since = checkpoint()
    close_run(admin, run)
    expect closing_news("ann", since) == [
      "Rex gets 10 (0 extra) for $10.00. | Ada's order was waiting, and wasn't printed. You owe nothing for it.",
    ]
    expect ["ann", "bo"].map(name => mail_to(name, since)[0].contains("Pay Cora.")) == [true, false]
  })
}

test "whatever fails during a closing, the handlers are mailed just if the run has closed" {
  set_time_limit(2m)
  play(() => {
    (team, since) = (team_with_orders(), checkpoint())
    closing = Server.runs.close(Seen.of(team.admin.send(Server.runs.one(team.run))))
    reply = simulate(() => {
      sent = team.admin.post_call(closing)
      wait(1s)
      sent
    })

    wait(1h, jumps: 20)
    is_closed = team.bo.send(Server.runs.one(team.run)).closed_at is not none
    expect is_closed or reply.end is not :status(200)
    for name in ["ann", "bo"] { expect mail_to(name, since).is_empty() == not is_closed }
  })
}

test "a handler is told when a coordinator removes their order, but not when they withdraw it" {
  play(() => {
    (team, since) = (team_with_orders(), checkpoint())
    team.admin.send(Server.orders.withdraw(team.run, team.pip, Seen.of(50)))
    team.ann.send(Server.orders.withdraw(team.run, team.rex, Seen.of(100)))
    wait(1m)
    expect mail_to("bo", since).map(text => text.lines()[0])
      == ["A coordinator has removed Pip's order from Spring."]
    expect mail_to("ann", since).is_empty()
  })
}

test "each kind of mail has its own subject" {
  play(() => {
    (admin, ann, bo, cy) = (signed_in("admin"), joined("ann"), joined("bo"), joined("cy"))
    (run, since) = (open_run(admin, 3, price: 1), checkpoint())
    (_, moss) = (order_for(ann, run, "Rex", 100), order_for(cy, run, "Moss", 100))
    _ = order_for(bo, run, "Pip", 100, limit: 40)
    admin.send(Server.orders.withdraw(run, moss, Seen.of(100)))
    expect line_of(admin, run) == "34 sheets: Rex $34.00, Pip waits (limit)"
    close_run(admin, run)
    wait(1m)
    expect since.outgoing_calls("MAIL").size == 4
    expect subjects_for("cy", since) == ["An order of yours was removed"]
    expect subjects_for("ann", since) == ["Your cards from Spring"]
    expect subjects_for("bo", since) == ["An order of yours is waiting", "Spring has closed"]
  })
}

test "someone who has been disabled isn't mailed" {
  play(() => {
    (team, (cy, cy_id)) = (team_with_orders(), invited("cy"))
    _ = order_for(cy, team.run, "Moss", 10)
    team.admin.send(Server.people.set_disabled(cy_id, true))
    since = checkpoint()
    close_run(team.admin, team.run)
    wait(1m)
    expect mail_to("cy", since).is_empty() and mail_to("bo", since).size == 1
  })
}

// ## Leaving the sheet

test "those whom a large order takes off the sheet are mailed, but only the first time" {
  play(() => {
    admin = signed_in("admin")
    (run, names) = (open_run(admin, 10, price: 2.40), List.filled_by(10, i => "h{i + 1}"))
    for name in names[..9] {
      _ = order_for(joined(UserName(name)), run, DogName(name), 100, limit: 30)
    }

    tenth = joined("h10")
    dog = order_for(tenth, run, "h10", 100)
    for is_first_time in [true, false] {
      expect admin.send(Server.runs.one(run)).lines.map(it => it.cost) == List.filled(10, Money(24))
      since = checkpoint()
      _ = tenth.send(Server.orders.change(run, dog, Edit.of(terms(100), terms(1_000))))
      shown = admin.send(Server.runs.one(run))
      expect (shown.sheets, shown.bill) == (167, 400.80)
      expect shown.lines.map(it => "{it.card.name} {it.printed} {it.cost}")
        == ["h1 167 28.63", "h2 167 28.63", "h3 167 28.63", "h4 167 28.63", "h10 1002 286.28"]
      expect shown.waiting.map(it => Text(it.card.name)) == names[4..9]
      for i, name in names {
        news = "Spring has changed, and {name}'s order is now waiting because of its limit."
        expect news_for(name, since) == if is_first_time and 4 <= i < 9 { [news] } else { [] }
      }

      expect since.outgoing_calls("MAIL").size == if is_first_time { 5 } else { 0 }
      _ = tenth.send(Server.orders.change(run, dog, Edit.of(terms(1_000), terms(100))))
      kill()
      start([])
    }
  })
}

test "a new price mails whoever it takes off the sheet, but not someone who already waited" {
  play(() => {
    (admin, ann, bo, cy) = (signed_in("admin"), joined("ann"), joined("bo"), joined("cy"))
    run = open_run(admin, 3, price: 1)
    _ = (order_for(ann, run, "A", 100, limit: 40), order_for(bo, run, "B", 100, limit: 45))
    _ = order_for(cy, run, "C", 200)
    wait(1m)
    since = checkpoint()
    edit_run(admin, run, it => { it.price = 1.50 })
    wait(1m)
    expect mail_to("bo", since).map(text => text.lines()) == [
      [
        "Spring has changed, and B's order is now waiting because of its limit.",
        "",
        "While it waits, it gets no cards and costs nothing. It keeps its place in line, and goes back on the sheet if it can. You won't get this mail again for that order, so check the run before it closes.",
        "",
        "https://app.example/runs/{run}",
      ],
    ]
    expect since.outgoing_calls("MAIL").size == 1
  })
}

test "a handler's own change sends no mail, and doesn't use up the one that's due" {
  play(() => {
    (admin, ann, bo) = (signed_in("admin"), joined("ann"), joined("bo"))
    (run, since) = (open_run(admin, 1, price: 1), checkpoint())
    (rex, pip) = (order_for(ann, run, "Rex", 10, limit: 5), order_for(bo, run, "Pip", 10))
    _ = bo.send(Server.orders.change(run, pip, Edit.of(terms(10), terms(10, 0))))
    _ = bo.send(Server.orders.change(run, pip, Edit.of(terms(10, 0), terms(10))))
    expect news_for("bo", since).is_empty()
    _ = ann.send(Server.orders.change(run, rex, Edit.of(terms(10, 5), terms(10))))
    expect news_for("bo", since)
      == ["Spring has changed, and Pip's order is now waiting because the sheet is full."]
    expect news_for("ann", since).is_empty()
  })
}

test "two changes that each take an order off the sheet race, and its handler gets one mail" {
  play(() => {
    (admin, ann) = (signed_in("admin"), joined("ann"))
    run = open_run(admin, 3, price: 1)
    (_, rex) =
      (order_for(joined("cy"), run, "Moss", 100, limit: 40), order_for(ann, run, "Rex", 200))
    (was, since) = (admin.send(Server.runs.one(run)).details, checkpoint())
    replies = race([
      ann.new_call(Server.orders.change(run, rex, Edit.of(terms(200), terms(100)))),
      admin.new_call(Server.runs.change(run, Edit.of(was, RunDetails { ..was, price: 2 }))),
    ])
    expect replies.all(reply => reply.status() == 200) and news_for("cy", since).size == 1
  })
}
