// What becomes of someone's invitations when they're disabled or demoted.
import test_tabs { css }
import server/scenarios { anonymous, checkpoint, wait }
import ./account { joined, signed_in }
import ./main { play }
import ./people { invited, names_on_list, send_invitation }
import ./reset

with scenarios

// Uses a mailed link, and returns whether it worked.
pub fn link_works(code: Str) -> Bool {
  anonymous().send(Server.reset.set_password(code, "a-password")) catch e {
    expect e.code == "bad-link"
    return false
  }

  true
}

test "a disabled admin's invitations end for good, and their addresses are free" with test_tabs {
  play(() => {
    (admin, (ann, ann_id)) = (signed_in("admin"), invited("ann", :admin))
    codes = [send_invitation(ann, "a", :admin).1, send_invitation(ann, "h").1]
    office = admin.open_tab("/people")
    expect office.count(css("li .badge", text: "invited")) == 2
    office.click("Change ann@example.com")
    office.click("Disable")
    expect not codes.any(code => link_works(code))
    expect office.texts(css("li small")) == ["admin@example.com", "ann@example.com"]

    wait(11m)  // Nobody is mailed twice in ten minutes.
    since = checkpoint()
    anonymous().send(Server.reset.send_link("a@example.com"))
    wait(1m)
    expect since.outgoing_calls("MAIL").is_empty()

    admin.send(Server.people.set_disabled(ann_id, false))
    expect not codes.any(code => link_works(code))
    expect link_works(send_invitation(admin, "a").1)
  })
}

test "an admin who becomes a coordinator keeps only their invitations of handlers" {
  play(() => {
    (ann, ann_id) = invited("ann", :admin)
    codes = [
      send_invitation(ann, "a", :admin).1,
      send_invitation(ann, "c", :coordinator).1,
      send_invitation(ann, "h").1,
    ]
    signed_in("admin").send(Server.people.set_role(ann_id, :coordinator))
    expect codes.map(code => link_works(code)) == [false, false, true]
    expect not signed_in("h").send(Server.account.is_coordinator())
  })
}

test "a coordinator who becomes a handler keeps no invitations, but whoever accepted one stays" {
  play(() => {
    (bo, bo_id) = invited("bo", :coordinator)
    ((_, cys_code), (_, dis_code)) = (send_invitation(bo, "cy"), send_invitation(bo, "di"))
    expect link_works(cys_code)
    signed_in("admin").send(Server.people.set_role(bo_id, :handler))
    expect signed_in("cy").send(Server.account.my_name()) == "cy"
    expect not link_works(dis_code)
    expect joined("di").send(Server.account.my_name()) == "di"
  })
}

test "an invitation belongs to whoever sent it last" {
  play(() => {
    (admin, (bo, bo_id)) = (signed_in("admin"), invited("bo", :coordinator))
    _ = send_invitation(bo, "cy")
    (_, newest_code) = send_invitation(admin, "cy")
    admin.send(Server.people.set_disabled(bo_id, true))
    expect link_works(newest_code)
  })
}

test "an invitation belongs to whoever last changed its role" {
  play(() => {
    (admin, (bo, _), (ann, ann_id)) =
      (signed_in("admin"), invited("bo", :coordinator), invited("ann", :admin))
    (cy_id, code) = send_invitation(bo, "cy")
    ann.send(Server.people.set_role(cy_id, :admin))
    admin.send(Server.people.set_disabled(ann_id, true))
    expect not link_works(code)
    expect names_on_list(admin) == ["Admin", "ann", "bo"]
  })
}
