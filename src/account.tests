// Joining, signing in, and a user's own account.
import test_tabs { open_tab }
import server/scenarios { anonymous, checkpoint, wait }
import ./main { play }
import ./helpers/accounts { joined, post_join, sign_in_by_form, signed_in }
import ./helpers/inbox { mailed_code }

test "signing in takes the right password, which its owner can change" with scenarios, test_tabs {
  play(() => {
    (_, tab) = (joined("ann"), open_tab("/"))
    sign_in_by_form(tab, "ann", "a-wrong-one")
    expect tab.is_visible("Those details don't match an account.")
    sign_in_by_form(tab, "ann", "a-password")
    tab.visit("/account")
    tab.type("Current password", "a-password")
    tab.type("New password", "another-password")
    tab.click("Change password")
    expect tab.is_visible("Your password has been changed.")
  })
}

test "nobody joins without the code that was mailed to their address" with scenarios {
  play(() => {
    since = checkpoint()
    _ = post_join("ann", none)
    code = if anyone_may_join { mailed_code("ann", since) } else { "" }
    refusal = if anyone_may_join { "That code is wrong" } else { "You need an invitation" }
    expect post_join("bo", code).contains(refusal)
    expect anonymous().send(Server.account.sign_in("bo@example.com", "a-password")) fails _
  })
}

test "someone changes their name, but not to a blank" with scenarios, test_tabs {
  play(() => {
    ann = joined("ann")
    tab = ann.open_tab("/account")
    tab.type("Your name", " ")
    tab.click("Save name")
    expect tab.is_visible("Enter a name of up to 100 characters.")
    tab.type("Your name", "Ann Okafor")
    tab.click("Save name")
    expect ann.send(Server.account.my_name()) == "Ann Okafor"
  })
}

// The server keeps its reply to each save for a day, in case the save is sent again.
test "an account makes up to 5,000 saves in a day, so that its replies can't fill the server"
    with scenarios {
  set_time_limit(2m)
  play(() => {
    (ann, bo) = (joined("ann"), joined("bo"))
    renaming = Server.account.rename(Edit.of("ann", "ann"))
    for n in 0..5_000 {
      _ = ann.with_header("idempotency-key", "save-{n}").send(renaming)
    }

    expect ann.with_header("idempotency-key", "one-more").post_call(renaming).status() == 429
    expect ann.send(Server.account.my_name()) == "ann"
    _ = bo.send(Server.account.rename(Edit.of("bo", "Bo")))
    expect ann.with_header("idempotency-key", "out").post("/_calls/sign_out", "").status() == 204

    wait(25h)
    _ = signed_in("ann").with_header("idempotency-key", "one-more").send(renaming)
  })
}
