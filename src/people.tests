import test_tabs
import server/scenarios { anonymous, checkpoint, stored_rows }
import ./main { play }
import ./reset
import ./helpers/accounts { id_of, invited, joined, names_on_list, send_invitation, signed_in }
import ./helpers/inbox { mailed_code }
import ./helpers/races { only_winner }

test "an admin invites a coordinator, demotes them, and disables them" with scenarios, test_tabs {
  play(() => {
    (office, since) = (signed_in("admin").open_tab("/account"), checkpoint())
    office.click("People")
    office.type("Their name", "ann")
    office.type("Their email", "ann@example.com")
    office.type("Their role", "coordinator")
    office.click("Invite")
    anonymous().send(Server.reset.set_password(mailed_code("ann", since), "a-password"))

    ann = signed_in("ann")
    expect ann.send(Server.people.list()).size == 2
    office.click("Change ann@example.com")
    office.click("Make handler")
    expect ann.send(Server.people.list()) fails e and e.kind is :forbidden
    office.click("Change ann@example.com")
    office.click("Disable")
    expect ann.send(Server.people.list()) fails e and e.kind is :signed_out
  })
}

test "a coordinator can't give a role, or change their equals or an admin" with scenarios {
  play(() => {
    ((ann, _), _) = (invited("ann", :coordinator), invited("bo", :coordinator))
    inviting = Server.people.invite("cy", "cy@example.com", :coordinator)
    expect ann.send(inviting) fails e and e.kind is :forbidden
    for person in ann.send(Server.people.list()) {
      expect ann.send(Server.people.set_disabled(person.id, true)) fails e and e.kind is :forbidden
    }
  })
}

test "an admin can disable another, even the first, but not themselves" with scenarios {
  play(() => {
    ((ann, ann_id), first) = (invited("ann", :admin), signed_in("admin"))
    ann.send(Server.people.set_disabled(id_of(ann, "admin"), true))
    expect first.send(Server.people.list()) fails e and e.kind is :signed_out
    expect ann.send(Server.people.set_disabled(ann_id, true)) fails e and e.kind is :forbidden
  })
}

test "of two admins who disable or demote each other at once, one is left" with scenarios {
  play(() => {
    ((ann, ann_id), first) = (invited("ann", :admin), signed_in("admin"))
    (first_id, is_demoting) = (id_of(ann, "admin"), each(false, true))
    winner = only_winner(
      if is_demoting {
        [
          ann.new_call(Server.people.set_role(first_id, :coordinator)),
          first.new_call(Server.people.set_role(ann_id, :coordinator)),
        ]
      } else {
        [
          ann.new_call(Server.people.set_disabled(first_id, true)),
          first.new_call(Server.people.set_disabled(ann_id, true)),
        ]
      }
    )

    everyone = [ann, first][winner].send(Server.people.list())
    expect everyone.count(person => person.role is :admin and not person.is_disabled) == 1
  })
}

// ## Invitations

test "withdrawing an invitation ends its link, forgets the name and frees the address"
    with scenarios, test_tabs {
  play(() => {
    (cora, _) = invited("cora", :coordinator)
    (_, code) = send_invitation(cora, "ann")
    office = cora.open_tab("/people")
    office.click("Change ann@example.com")
    office.click("Withdraw the invitation")
    expect not office.is_visible("ann@example.com")
    expect names_on_list(cora) == ["Admin", "cora"] and stored_rows("names").size == 2
    expect anonymous().send(Server.reset.set_password(code, "a-password")) fails e
      and e.kind is :invalid
    expect joined("ann").send(Server.account.my_name()) == "ann"
  })
}

test "an invitation that has been accepted can't be withdrawn, or sent again under another name"
    with scenarios {
  play(() => {
    (admin, (ann, id)) = (signed_in("admin"), invited("ann"))
    expect admin.send(Server.people.withdraw(id)) fails e and e.code == "in_use"
    expect admin.send(Server.people.invite("Mud", "ann@example.com", :admin)) fails e
      and e.code == "taken"
    expect ann.send(Server.account.my_name()) == "ann"
      and not ann.send(Server.account.is_coordinator())
  })
}

test "nobody withdraws or replaces an invitation unless they outrank it" with scenarios {
  play(() => {
    (admin, ann, (cora, _)) = (signed_in("admin"), joined("ann"), invited("cora", :coordinator))
    ((bo_id, _), (cy_id, cys_code)) =
      (send_invitation(admin, "bo"), send_invitation(admin, "cy", :coordinator))
    expect ann.send(Server.people.withdraw(bo_id)) fails e and e.kind is :forbidden
    expect cora.send(Server.people.withdraw(cy_id)) fails e and e.kind is :forbidden
    expect cora.send(Server.people.invite("Mud", "cy@example.com", :handler)) fails e
      and e.kind is :forbidden

    expect names_on_list(admin) == ["Admin", "ann", "bo", "cora", "cy"]
    anonymous().send(Server.reset.set_password(cys_code, "a-password"))
    expect signed_in("cy").send(Server.account.is_coordinator())
  })
}

test "an admin can withdraw an invitation to any role" with scenarios {
  play(() => {
    admin = signed_in("admin")
    for role in Role.all {
      admin.send(Server.people.withdraw(send_invitation(admin, "new-{role.name}", role).0))
    }

    expect names_on_list(admin) == ["Admin"]
  })
}

test "an invitation that's accepted as it's withdrawn leaves a whole account, or none"
    with scenarios {
  play(() => {
    admin = signed_in("admin")
    (id, code) = send_invitation(admin, "ann")
    accepting = anonymous().new_call(Server.reset.set_password(code, "a-password"))
    if only_winner([accepting, admin.new_call(Server.people.withdraw(id))]) == 0 {
      expect signed_in("ann").send(Server.account.my_name()) == "ann"
    } else {
      expect names_on_list(admin) == ["Admin"] and stored_rows("names").size == 1
    }
  })
}
