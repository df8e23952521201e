import calls { Seen }
import server/scenarios { Checkpoint, checkpoint, kill, start, wait }
import ./main { play }
import ./orders { order_for }
import ./people { invited }
import ./runs { close_run }
import ./shown_run { team_with_orders }

with scenarios

fn mail_to(name: Str, since: Checkpoint) -> List<Text> {
  since.outgoing_calls("MAIL {name}@example.com").map(sent => sent.body)
}

test "closing mails each handler their own cards and share, even after a crash" {
  play(() => {
    (team, since) = (team_with_orders(), checkpoint())
    close_run(team.admin, team.run)
    kill()
    start([])
    wait(5m)
    expect mail_to("ann", since)[0].lines() == [
      "Spring has closed, and is going to the printer.",
      "",
      "Rex gets 100 (0 extra) for $36.11.",
      "Ada gets 40 (10 extra) for $10.83.",
      "",
      "https://app.example/runs/{team.run}",
    ]
    expect mail_to("bo", since)[0].contains("Pip gets 60 (10 extra) for $18.06.")
    expect mail_to("admin", since).is_empty()
  })
}

test "whatever fails during a closing, the handlers are mailed just if the run has closed" {
  set_time_limit(2m)
  play(() => {
    (team, since) = (team_with_orders(), checkpoint())
    closing = Server.runs.close(Seen.of(team.admin.send(Server.runs.one(team.run))))
    reply = simulate(() => {
      sent = team.admin.post_call(closing)
      wait(1s)
      sent
    })

    wait(1h, jumps: 20)
    is_closed = team.bo.send(Server.runs.one(team.run)).closed_at is not none
    expect is_closed or reply.end is not :status(200)
    for name in ["ann", "bo"] { expect mail_to(name, since).is_empty() == not is_closed }
  })
}

test "a handler is told when a coordinator removes their order, but not when they withdraw it" {
  play(() => {
    (team, since) = (team_with_orders(), checkpoint())
    team.admin.send(Server.orders.withdraw(team.run, team.pip, Seen.of(50)))
    team.ann.send(Server.orders.withdraw(team.run, team.rex, Seen.of(100)))
    wait(1m)
    expect mail_to("bo", since).map(text => text.lines()[0])
      == ["A coordinator has removed Pip's order from Spring."]
    expect mail_to("ann", since).is_empty()
  })
}

test "someone who has been disabled isn't mailed" {
  play(() => {
    (team, (cy, cy_id)) = (team_with_orders(), invited("cy"))
    _ = order_for(cy, team.run, "Moss", 10)
    team.admin.send(Server.people.set_disabled(cy_id, true))
    since = checkpoint()
    close_run(team.admin, team.run)
    wait(1m)
    expect mail_to("cy", since).is_empty() and mail_to("bo", since).size == 1
  })
}
