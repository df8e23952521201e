// A server whose settings for mail are wrong.
import server/scenarios { anonymous }
import ./main { play_with }
import ./people
import ./reset
import ./helpers/accounts { names_on_list, post_join, signed_in }

with scenarios

test "with a MAIL_FROM that isn't an address, the admin signs in, and whatever needs mail is refused" {
  play_with(mail_from: "Card Run", () => {
    admin = signed_in("admin")
    for reply in [
      post_join("ann", none),
      anonymous().post_call(Server.reset.send_link("admin@example.com")),
      admin.post_call(Server.people.invite("bo", "bo@example.com", :handler)),
    ] {
      expect reply.status() == 403 and reply.contains("This site can't send email yet.")
    }

    expect names_on_list(admin) == ["Admin"]
  })
}
