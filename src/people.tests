// Giving people roles, and disabling them.
import test_tabs
import server/scenarios { anonymous, checkpoint }
import ./main { play }
import ./reset
import ./helpers/accounts { id_of, invited, signed_in }
import ./helpers/inbox { mailed_code }
import ./helpers/races { only_winner }

with scenarios

test "an admin invites a coordinator, demotes them, and disables them" with test_tabs {
  play(() => {
    (office, since) = (signed_in("admin").open_tab("/account"), checkpoint())
    office.click("People")
    office.type("Their name", "ann")
    office.type("Their email", "ann@example.com")
    office.type("Their role", "coordinator")
    office.click("Invite")
    anonymous().send(Server.reset.set_password(mailed_code("ann", since), "a-password"))

    ann = signed_in("ann")
    expect ann.send(Server.people.list()).size == 2
    office.click("Change ann@example.com")
    office.click("Make handler")
    expect ann.send(Server.people.list()) fails e and e.kind is :forbidden
    office.click("Change ann@example.com")
    office.click("Disable")
    expect ann.send(Server.people.list()) fails e and e.kind is :signed_out
  })
}

test "a coordinator can't give a role, or change their equals or an admin" {
  play(() => {
    ((ann, _), _) = (invited("ann", :coordinator), invited("bo", :coordinator))
    inviting = Server.people.invite("cy", "cy@example.com", :coordinator)
    expect ann.send(inviting) fails e and e.kind is :forbidden
    for person in ann.send(Server.people.list()) {
      expect ann.send(Server.people.set_disabled(person.id, true)) fails e and e.kind is :forbidden
    }
  })
}

test "an admin can disable another, even the first, but not themselves" {
  play(() => {
    ((ann, ann_id), first) = (invited("ann", :admin), signed_in("admin"))
    ann.send(Server.people.set_disabled(id_of(ann, "admin"), true))
    expect first.send(Server.people.list()) fails e and e.kind is :signed_out
    expect ann.send(Server.people.set_disabled(ann_id, true)) fails e and e.kind is :forbidden
  })
}

test "of two admins who disable or demote each other at once, one is left" {
  play(() => {
    ((ann, ann_id), first) = (invited("ann", :admin), signed_in("admin"))
    (first_id, is_demoting) = (id_of(ann, "admin"), each(false, true))
    winner = only_winner(
      if is_demoting {
        [
          ann.new_call(Server.people.set_role(first_id, :coordinator)),
          first.new_call(Server.people.set_role(ann_id, :coordinator)),
        ]
      } else {
        [
          ann.new_call(Server.people.set_disabled(first_id, true)),
          first.new_call(Server.people.set_disabled(ann_id, true)),
        ]
      }
    )

    everyone = [ann, first][winner].send(Server.people.list())
    expect everyone.count(person => person.role is :admin and not person.is_disabled) == 1
  })
}
