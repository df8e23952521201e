import test_tabs { css }
import server/scenarios { TestClient }
import ./account { joined }
import ./main { play, race }
import ./people { invited }
import ./runs { close_run }
import ./shown_run { rows, team_with_orders }

with scenarios

pub fn first_handout(viewer: TestClient, run_id: Str) -> Handout {
  copy viewer.send(Server.handouts.list(run_id))[0]
}

test "a coordinator sees each handler's cards, extras and share" with test_tabs {
  play(() => {
    team = team_with_orders()
    expect rows(team.admin.open_tab("/runs/{team.run}"), "handouts")
      == ["ann | Rex, Ada | 140 | 10 | $46.94", "bo | Pip | 60 | 10 | $18.06"]
    expect not team.ann.open_tab("/runs/{team.run}").is_visible("By handler")
  })
}

test "a coordinator ticks off payments and pickups, and each handler sees their own"
    with test_tabs {
  play(() => {
    team = team_with_orders()
    close_run(team.admin, team.run)
    office = team.admin.open_tab("/runs/{team.run}")
    for box in ["ann has paid", "bo has paid", "bo has their cards", "bo has paid"] {
      office.click(box)
    }

    expect office.is_visible("$46.94 paid, and $18.06 still owed. Cards handed to 1 of 2.")

    badges = css("aside .badge")
    expect team.ann.open_tab("/runs/{team.run}").texts(badges) == ["Paid", "Not picked up yet"]
    expect team.bo.open_tab("/runs/{team.run}").texts(badges) == ["Not paid yet", "Picked up"]
  })
}

test "a handler gets only their own handout, and can't tick it" {
  play(() => {
    team = team_with_orders()
    close_run(team.admin, team.run)
    expect team.bo.send(Server.handouts.list(team.run)).map(it => it.handler) == ["bo"]
    expect joined("cy").send(Server.handouts.list(team.run)).is_empty()
    id = first_handout(team.bo, team.run).id
    expect team.bo.send(Server.handouts.set_paid(id, true)) fails e and e.kind is :forbidden
    expect team.bo.send(Server.handouts.set_collected(id, true)) fails e and e.kind is :forbidden
  })
}

test "nothing is ticked while a run is open, or for someone who didn't order" {
  play(() => {
    team = team_with_orders()
    id = first_handout(team.bo, team.run).id
    expect team.admin.send(Server.handouts.set_paid(id, true)) fails e
      and e.message.starts_with("Close the run first")
    close_run(team.admin, team.run)
    outsider = HandoutId { ..id, handler_id: invited("cy").1 }
    expect team.admin.send(Server.handouts.set_paid(outsider, true)) fails e
      and e.kind is :not_found
  })
}

test "two coordinators tick a handler's two boxes at once, and both ticks stay" {
  play(() => {
    (team, (cora, _)) = (team_with_orders(), invited("cora", :coordinator))
    close_run(cora, team.run)
    id = first_handout(team.bo, team.run).id
    ticks = [
      cora.new_call(Server.handouts.set_paid(id, true)),
      team.admin.new_call(Server.handouts.set_collected(id, true)),
    ]
    expect race(ticks).all(reply => reply.status() == 200)
    handout = first_handout(team.bo, team.run)
    expect handout.is_paid and handout.is_collected
  })
}
