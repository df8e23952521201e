// Searches of every route for a leak, a broken rule or a panic.
import calls { Edit, Seen }
import server/access_test { Customer }
import server/request_search
import server/scenarios { Reply, TestClient, anonymous }
import server/two_worlds
import ../share/cards { Card, DogName }
import ../share/waiting { Terms }
import ./dogs { OwnDog }
import ./handouts { HandoutId }
import ./main { play }
import ./orders
import ./people
import ./reset
import ./runs
import ./helpers/accounts { invited, joined, send_invitation, signed_in }
import ./helpers/read_back { first_handout }
import ./helpers/set_up { Team, add_dog, close_run, open_run, order_for, team_with_orders, terms }

// This fails if a user can see or change what's another's, or use what's only for staff. It finds
// each export by itself. The list has what the team is meant to share.
test "each route keeps users apart" with scenarios {
  set_time_limit(5m)
  access_test.run(play, set_up_users, [
    :shared("/_calls/account/join"),
    :shared("/_calls/reset/*"),
    :shared("/_calls/runs/list"),
    :shared("/_calls/runs/one"),
    :shared_input("/_calls/handouts/list", "run_id"),
    :shared_input("/_calls/orders/*", "run_id"),
  ])
}

// The test above lets a `:shared` route send anything. This one plays a scene twice, changing only
// a secret, and fails if any route then sends an outsider something different.
test "only a coordinator can tell what a member's email address is" with scenarios {
  set_time_limit(5m)
  two_worlds.run(play, worlds => {
    (admin, (bo, _)) = (signed_in("admin"), invited("bo"))
    _ = worlds.secretly_either(
      owner: admin,
      outsiders: [bo, anonymous()],
      () => admin.post_call(Server.people.invite("Ann", "ann@example.com", :handler)),
      () => admin.post_call(Server.people.invite("Ann", "amy@example.com", :handler)),
    )

    // It can't make up the arguments for these.
    nobody = HandoutId { run_id: "none", handler_id: "none" }
    _ = bo.post_call(Server.handouts.set_paid(nobody, true))
    _ = bo.post_call(Server.handouts.set_collected(nobody, true))
  })
}

test "a handler can't tell whether another has paid" with scenarios {
  set_time_limit(5m)
  two_worlds.run(play, worlds => {
    team = team_with_orders()
    close_run(team.admin, team.run)
    anns = first_handout(team.ann, team.run).id
    _ = worlds.secretly(
      owner: team.admin,
      outsiders: [team.bo, anonymous()],
      () => team.admin.post_call(Server.handouts.set_paid(anns, true)),
    )

    // It can't make up the arguments for these.
    details = team.bo.send(Server.runs.one(team.run)).details
    _ = team.bo.post_call(Server.runs.delete(team.run, Seen.of(details)))
    _ = invited("cy")
    next_run = open_run(team.admin, 4)
    _ = team.bo.send(Server.orders.preview(next_run, team.pip, terms(5)))
    team.bo.send(
      Server.orders.withdraw(next_run, order_for(team.bo, next_run, "Moss", 5), Seen.of(5))
    )
  })
}

// Moss is either Ann's third dog or Cy's only one, so the number of handlers is a secret too.
test "a handler can't tell whose dog is whose, in an open run or a closed one" with scenarios {
  set_time_limit(5m)
  two_worlds.run(play, worlds => {
    (team, (cy, _)) = (team_with_orders(), invited("cy"))
    earlier_run = open_run(team.admin, 4)
    team.ann.send(Server.orders.place(earlier_run, team.rex, terms(10)))
    team.bo.send(Server.orders.place(earlier_run, team.pip, terms(10)))
    runs = [copy team.run, copy earlier_run]
    _ = worlds.secretly_either(
      owner: team.admin,
      outsiders: [team.bo, anonymous()],
      () => order_for_moss(team.ann, runs),
      () => order_for_moss(cy, runs),
    )
    close_run(team.admin, earlier_run)

    // It can't make up the arguments for these.
    moss = copy team.bo.send(Server.runs.one(team.run)).lines[3]
    _ = team.bo.post_call(Server.dogs.change(moss.dog_id, Edit.of(moss.card, moss.card)))
    _ = team.bo.post_call(Server.dogs.remove(Seen.of(OwnDog { id: moss.dog_id, card: moss.card })))
    for run in runs {
      for dog_id in [copy team.pip, copy moss.dog_id] {
        _ = team.bo.post_call(Server.orders.preview(run, dog_id, terms(5)))
      }

      _ = team.bo.post_call(Server.orders.change(run, moss.dog_id, Edit.of(terms(20), terms(5))))
      _ = team.bo.post_call(Server.orders.withdraw(run, moss.dog_id, Seen.of(20)))
    }
  })
}

// Either way, Rex stays on the sheet and Moss waits.
test "a handler can't tell another's limit, or anything about their waiting order" with scenarios {
  set_time_limit(5m)
  two_worlds.run(play, worlds => {
    team = team_with_orders()
    (moss, nib) = (add_dog(team.ann, "Moss"), add_dog(team.ann, "Nib"))
    _ = worlds.secretly_either(
      owner: team.ann,
      outsiders: [team.bo, anonymous()],
      () => limit_and_wait(team, 90_000, moss, terms(20, 0)),
      () => limit_and_wait(team, 100_000, nib, terms(30, 0.01)),
    )

    // It can't make up the arguments for these.
    for dog_id in [copy team.rex, moss, nib] {
      _ = team.bo.post_call(Server.orders.preview(team.run, dog_id, terms(5)))
      _ = team.bo.post_call(Server.orders.change(team.run, dog_id, Edit.of(terms(20), terms(5))))
      _ = team.bo.post_call(Server.orders.withdraw(team.run, dog_id, Seen.of(20)))
    }

    _ = team.bo.send(Server.orders.preview(team.run, team.pip, terms(60)))
    _ = invited("cy")
  })
}

fn limit_and_wait(team: Team, rex_limit: Limit, dog_id: Str, waiting: Terms) -> Reply {
  _ = team.ann.send(
    Server.orders.change(team.run, team.rex, Edit.of(terms(100), terms(100, rex_limit)))
  )
  team.ann.post_call(Server.orders.place(team.run, dog_id, waiting))
}

fn order_for_moss(handler: TestClient, run_ids: [Text]) -> Reply {
  moss = add_dog(handler, "Moss")
  for run_id in run_ids { handler.send(Server.orders.place(run_id, moss, terms(20))) }
  handler.post_call(Server.dogs.one(moss))
}

test "no request breaks a rule, panics or gets a 500" (seed: request_search.Seed) with scenarios {
  set_time_limit(10m)
  request_search.run(play, seed, set_up_users)
}

// List what a lower role may use after `except`, so that a route that's added later is refused too.
const only_for_admins = """
  /_calls/people/* except /_calls/people/list /_calls/people/invite /_calls/people/withdraw
  /_calls/people/set_disabled
  """

// This is called for each of two users, on one server. If the test can't make an export work, it
// prints a line to add here, and a release waits for that.
fn set_up_users(name: Str) -> Customer {
  (user, signed_out, admin) = (joined(name), joined("old-{name}"), signed_in("admin"))
  expect signed_out.post("/_calls/sign_out", "").status() == 204
  ((clerk, _), (leaver, leaver_id)) =
    (invited("clerk-{name}", :coordinator), invited("left-{name}", :coordinator))
  use_each_route(name, user, admin)
  Customer {
    people: [user],
    staff: [copy admin, copy clerk],  // They may see every user's data.
    staff_only: [
      "/_calls/people/*", "/_calls/handouts/set_paid", "/_calls/handouts/set_collected",
      "/_calls/contacts/list", "/_calls/runs/open", "/_calls/runs/change", "/_calls/runs/close",
      "/_calls/runs/delete",
    ],
    refused: [(signed_out, "/_calls/account/my_name"), (clerk, only_for_admins)],
    leavers: [(leaver, admin.new_call(Server.people.set_disabled(leaver_id, true)))],
  }
}

// Sends the calls that the test can't make up, since several of their arguments have to agree.
fn use_each_route(name: Str, user: TestClient, admin: TestClient) {
  (run, earlier_run) = (open_run(admin, 4), open_run(admin, 4))
  dog = order_for(user, run, DogName("{name}'s dog"), 10)
  _ = user.send(Server.orders.change(run, dog, Edit.of(terms(10), terms(20))))
  user.send(Server.orders.withdraw(run, order_for(user, run, "Pip", 5), Seen.of(5)))
  spare = OwnDog { id: add_dog(user, "Ada"), card: Card { name: "Ada" } }
  user.send(Server.dogs.remove(Seen.of(spare)))
  empty_run = admin.send(Server.runs.one(open_run(admin, 4)))
  admin.send(Server.runs.delete(empty_run.id, Seen.of(empty_run.details)))

  admin.send(Server.people.withdraw(send_invitation(admin, "unwanted-{name}").0))
  (awaited_id, code) = send_invitation(admin, "awaited-{name}")
  admin.send(Server.people.set_role(awaited_id, :coordinator))

  // A link works once, so this leaves one unused for the search to try with other passwords.
  expect anonymous().send(Server.reset.set_password(code, "short")) fails _

  // A closing only works once. The test has the user try it first, if it follows their last call.
  _ = order_for(user, earlier_run, "Moss", 10)
  handout = first_handout(user, earlier_run).id
  close_run(admin, earlier_run)
  admin.send(Server.handouts.set_paid(handout, true))
  admin.send(Server.handouts.set_collected(handout, true))
}
