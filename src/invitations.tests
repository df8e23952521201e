// Withdrawing an invitation, and what becomes of it when its owner is disabled or demoted.
import test_tabs { css }
import server/rules
import server/saved_state
import server/scenarios {
  Call, TestClient, anonymous, checkpoint, kill, main_host, start, stored_rows, wait,
}
import ./account
import ./main { play }
import ./people
import ./reset
import ./roles { Role }
import ./helpers/accounts { invited, joined, link_works, names_on_list, send_invitation, signed_in }
import ./helpers/inbox { mailed_code }
import ./helpers/races { only_winner, race }

with scenarios

// ## Withdrawing

test "withdrawing an invitation ends its link, forgets the name and frees the address"
    with test_tabs {
  play(() => {
    (cora, _) = invited("cora", :coordinator)
    (_, code) = send_invitation(cora, "ann")
    office = cora.open_tab("/people")
    office.click("Change ann@example.com")
    office.click("Withdraw the invitation")
    expect not office.is_visible("ann@example.com")
    expect names_on_list(cora) == ["Admin", "cora"] and stored_rows("names").size == 2
    expect anonymous().send(Server.reset.set_password(code, "a-password")) fails e
      and e.kind is :invalid
    expect joined("ann").send(Server.account.my_name()) == "ann"
  })
}

test "an invitation that has been accepted can't be withdrawn, or sent again under another name" {
  play(() => {
    (admin, (ann, id)) = (signed_in("admin"), invited("ann"))
    expect admin.send(Server.people.withdraw(id)) fails e and e.code == "in_use"
    expect admin.send(Server.people.invite("Mud", "ann@example.com", :admin)) fails e
      and e.code == "taken"
    expect ann.send(Server.account.my_name()) == "ann"
      and not ann.send(Server.account.is_coordinator())
  })
}

test "nobody withdraws or replaces an invitation unless they outrank it" {
  play(() => {
    (admin, ann, (cora, _)) = (signed_in("admin"), joined("ann"), invited("cora", :coordinator))
    ((bo_id, _), (cy_id, cys_code)) =
      (send_invitation(admin, "bo"), send_invitation(admin, "cy", :coordinator))
    expect ann.send(Server.people.withdraw(bo_id)) fails e and e.kind is :forbidden
    expect cora.send(Server.people.withdraw(cy_id)) fails e and e.kind is :forbidden
    expect cora.send(Server.people.invite("Mud", "cy@example.com", :handler)) fails e
      and e.kind is :forbidden

    expect names_on_list(admin) == ["Admin", "ann", "bo", "cora", "cy"]
    anonymous().send(Server.reset.set_password(cys_code, "a-password"))
    expect signed_in("cy").send(Server.account.is_coordinator())
  })
}

test "an admin can withdraw an invitation to any role" {
  play(() => {
    admin = signed_in("admin")
    for role in Role.all {
      admin.send(Server.people.withdraw(send_invitation(admin, "new-{role.name}", role).0))
    }

    expect names_on_list(admin) == ["Admin"]
  })
}

// ## When its owner is disabled or demoted

test "a disabled admin's invitations end for good, and their addresses are free" with test_tabs {
  play(() => {
    (admin, (ann, ann_id)) = (signed_in("admin"), invited("ann", :admin))
    codes = [send_invitation(ann, "a", :admin).1, send_invitation(ann, "h").1]
    office = admin.open_tab("/people")
    expect office.count(css("li .badge", text: "invited")) == 2
    office.click("Change ann@example.com")
    office.click("Disable")
    expect not codes.any(code => link_works(code))
    expect office.texts(css("li small")) == ["admin@example.com", "ann@example.com"]

    wait(11m)  // Nobody is mailed twice in ten minutes.
    since = checkpoint()
    anonymous().send(Server.reset.send_link("a@example.com"))
    wait(1m)
    expect since.outgoing_calls("MAIL").is_empty()

    admin.send(Server.people.set_disabled(ann_id, false))
    expect not codes.any(code => link_works(code))
    expect link_works(send_invitation(admin, "a").1)
  })
}

test "an admin who becomes a coordinator keeps only their invitations of handlers" {
  play(() => {
    (ann, ann_id) = invited("ann", :admin)
    codes = [
      send_invitation(ann, "a", :admin).1,
      send_invitation(ann, "c", :coordinator).1,
      send_invitation(ann, "h").1,
    ]
    signed_in("admin").send(Server.people.set_role(ann_id, :coordinator))
    expect codes.map(code => link_works(code)) == [false, false, true]
    expect not signed_in("h").send(Server.account.is_coordinator())
  })
}

test "a coordinator who becomes a handler keeps no invitations, but whoever accepted one stays" {
  play(() => {
    (bo, bo_id) = invited("bo", :coordinator)
    ((_, cys_code), (_, dis_code)) = (send_invitation(bo, "cy"), send_invitation(bo, "di"))
    expect link_works(cys_code)
    signed_in("admin").send(Server.people.set_role(bo_id, :handler))
    expect signed_in("cy").send(Server.account.my_name()) == "cy"
    expect not link_works(dis_code)
    expect joined("di").send(Server.account.my_name()) == "di"
  })
}

test "an invitation belongs to whoever sent it last" {
  play(() => {
    (admin, (bo, bo_id)) = (signed_in("admin"), invited("bo", :coordinator))
    _ = send_invitation(bo, "cy")
    (_, newest_code) = send_invitation(admin, "cy")
    admin.send(Server.people.set_disabled(bo_id, true))
    expect link_works(newest_code)
  })
}

test "an invitation belongs to whoever last changed its role" {
  play(() => {
    (admin, (bo, _), (ann, ann_id)) =
      (signed_in("admin"), invited("bo", :coordinator), invited("ann", :admin))
    (cy_id, code) = send_invitation(bo, "cy")
    ann.send(Server.people.set_role(cy_id, :admin))
    admin.send(Server.people.set_disabled(ann_id, true))
    expect not link_works(code)
    expect names_on_list(admin) == ["Admin", "ann", "bo"]
  })
}

// A screen that's out of date can offer the role that they already have.
test "an invitation doesn't change hands when it's given the same role, disabled or enabled" {
  play(() => {
    (admin, (ann, ann_id)) = (signed_in("admin"), invited("ann", :admin))
    (cy_id, _) = send_invitation(ann, "cy", :admin)
    admin.send(Server.people.set_role(cy_id, :admin))
    admin.send(Server.people.set_disabled(cy_id, true))
    if each(false, true) { admin.send(Server.people.set_disabled(cy_id, false)) }
    admin.send(Server.people.set_disabled(ann_id, true))
    expect names_on_list(admin) == ["Admin", "ann"]
  })
}

test "a link that came by a password reset ends with its invitation" {
  play(() => {
    (ann, ann_id) = invited("ann", :admin)
    _ = send_invitation(ann, "a", :admin)
    wait(11m)
    since = checkpoint()
    anonymous().send(Server.reset.send_link("a@example.com"))
    code = mailed_code("a", since)
    signed_in("admin").send(Server.people.set_disabled(ann_id, true))
    expect not link_works(code)
  })
}

// ## Invitations from before senders were recorded

// Leaves the data as an earlier release would have saved it.
fn forget_senders() {
  kill()
  main_host().run_function(() => {
    with saved_state.Store = database.open(state.store_options) {
      database.change(rules.no_caller(), (db, _) => {
        for id in db.inviters.all().keys() { db.inviters.remove(id) }
      })

      database.close()
    }
  })

  start([])
}

test "an invitation with no known sender is nobody's, until it's resent or its role is changed" {
  play(() => {
    (admin, (ann, ann_id)) = (signed_in("admin"), invited("ann", :admin))
    (_, kept_code) = send_invitation(ann, "kept", :admin)
    (_, (changed_id, _)) = (send_invitation(ann, "resent"), send_invitation(ann, "changed"))
    forget_senders()

    _ = send_invitation(ann, "resent")
    ann.send(Server.people.set_role(changed_id, :coordinator))
    admin.send(Server.people.set_disabled(ann_id, true))
    expect names_on_list(admin) == ["Admin", "ann", "kept"]
    expect link_works(kept_code) and signed_in("kept").send(Server.account.is_admin())
  })
}

// ## Races and faults

test "an invitation that's accepted as it's withdrawn leaves a whole account, or none" {
  play(() => {
    admin = signed_in("admin")
    (id, code) = send_invitation(admin, "ann")
    accepting = anonymous().new_call(Server.reset.set_password(code, "a-password"))
    if only_winner([accepting, admin.new_call(Server.people.withdraw(id))]) == 0 {
      expect signed_in("ann").send(Server.account.my_name()) == "ann"
    } else {
      expect names_on_list(admin) == ["Admin"] and stored_rows("names").size == 1
    }
  })
}

fn removal_of(id: Str, admin: TestClient) -> Call {
  if each(false, true) {
    admin.new_call(Server.people.set_role(id, :coordinator))
  } else {
    admin.new_call(Server.people.set_disabled(id, true))
  }
}

test "an admin who invites an admin just as they're removed leaves no invitation" {
  play(() => {
    (admin, (ann, ann_id)) = (signed_in("admin"), invited("ann", :admin))
    inviting = ann.new_call(Server.people.invite("a", "a@example.com", :admin))
    expect race([removal_of(ann_id, admin), inviting])[0].status() == 200
    expect names_on_list(admin) == ["Admin", "ann"]
  })
}

test "an admin who promotes an invitee just as they're removed leaves no admin's invitation" {
  play(() => {
    (admin, (ann, ann_id)) = (signed_in("admin"), invited("ann", :admin))
    promoting = ann.new_call(Server.people.set_role(send_invitation(admin, "cy").0, :admin))
    replies = race([removal_of(ann_id, admin), promoting])
    expect replies[0].status() == 200
    left = admin.send(Server.people.list()).filter(it => it.is_invited).map(it => it.role)
    expect left == if replies[1].status() == 200 { [] } else { [Role.handler] }
  })
}

test "an invitation that's accepted as its sender is removed leaves a whole account, or none" {
  play(() => {
    (admin, (ann, ann_id)) = (signed_in("admin"), invited("ann", :admin))
    (_, code) = send_invitation(ann, "cy", :admin)
    accepting = anonymous().new_call(Server.reset.set_password(code, "a-password"))
    replies = race([removal_of(ann_id, admin), accepting])
    expect replies[0].status() == 200
    if replies[1].status() == 200 {
      expect signed_in("cy").send(Server.account.my_name()) == "cy"
    } else {
      expect 400 <= replies[1].status() < 500
      expect names_on_list(admin) == ["Admin", "ann"] and stored_rows("names").size == 2
    }

    expect stored_rows("inviters").is_empty()
  })
}

test "whatever fails as someone is disabled, their link ends just if they are" {
  set_time_limit(2m)
  play(() => {
    (admin, (ann, ann_id)) = (signed_in("admin"), invited("ann", :admin))
    (_, code) = send_invitation(ann, "cy", :admin)
    reply = simulate(() => admin.post_call(Server.people.set_disabled(ann_id, true)))
    wait(5m)
    is_disabled = admin.send(Server.people.list()).any(person => person.is_disabled)
    expect is_disabled or reply.end is not :status(200)
    expect link_works(code) == not is_disabled
  })
}
