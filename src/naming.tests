// Which names a dog, a run or a person can be given. state.tests tries the rules on each character.
import calls { Edit }
import test_tabs { css }
import server/scenarios { anonymous, checkpoint, wait }
import ../share/cards { Card, DogName }
import ../share/run_details { RunDetails, Title }
import ./account { UserName }
import ./dogs
import ./main { play }
import ./people
import ./runs
import ./helpers/accounts { joined, signed_in }
import ./helpers/set_up { add_dog, open_run }

with scenarios

test "a name that's blank or too long for a card is explained" with test_tabs {
  play(() => {
    tab = joined("ann").open_tab("/dogs/new")
    tab.type("Name", each("\u{3000}", "Sir Waffles the Magnificent"))
    tab.click("Add dog")
    expect tab.is_visible("Enter a name of up to 24 characters.")
  })
}

test "a dog, a run or a person can't be given a name that shows nothing" with test_tabs {
  play(() => {
    unseen = each("\u{200B}", "\u{200E} \u{AD}", "\u{3164}", "\u{1}")
    admin = signed_in("admin")
    (rex, run) = (add_dog(admin, "Rex"), open_run(admin, 4))
    tab = admin.open_tab("/")
    for (address, field, button) in [
      ("/dogs/new", "Name", "Add dog"),
      ("/dogs/{rex}", "Name", "Save card"),
      ("/runs/{run}/edit", "Name", "Save run"),
      ("/account", "Your name", "Save name"),
    ] {
      tab.visit(address)
      tab.type(field, unseen)
      tab.click(button)
      expect tab.address() == address and tab.has_text(css("main"), "Enter a name")
    }

    // Some scripts and emoji need such a character between the others.
    for name in ["🐕\u{200D}🦺", "پشمک\u{200C}ها", "ポチ"] { _ = add_dog(admin, DogName(name)) }
    expect admin.send(Server.dogs.mine()).size == 4
  })
}

const unseen_refusal = "Enter a name that can be seen."

const unprintable_refusal =
  "Enter a name with no line breaks, tabs, or other characters that can't be printed."

test "a name that's blank or can't be printed is refused everywhere, saying why" {
  play(() => {
    (admin, ann) = (signed_in("admin"), joined("ann"))
    (rex, run, since) = (add_dog(ann, "Rex"), open_run(admin, 4), checkpoint())
    details = admin.send(Server.runs.one(run)).details
    for (name, why) in [
      ("\u{2800}", unseen_refusal),
      ("Bis\ncuit", unprintable_refusal),
      ("Bis\tcuit", unprintable_refusal),
      ("Bis\u{0}cuit", unprintable_refusal),
      ("\u{202E}Biscuit", unprintable_refusal),
    ] {
      (card, person) = (Card { name: DogName(name) }, UserName(name))
      titled = RunDetails { ..details, title: Title(name) }
      for reply in [
        ann.post_call(Server.dogs.add(card)),
        ann.post_call(Server.dogs.change(rex, Edit.of(Card { name: "Rex" }, card))),
        admin.post_call(Server.runs.open(titled)),
        admin.post_call(Server.runs.change(run, Edit.of(details, titled))),
        ann.post_call(Server.account.rename(Edit.of("ann", person))),
        admin.post_call(Server.people.invite(person, "bo@example.com", :handler)),
        anonymous().post_call(Server.account.join(person, "cy@example.com", "a-password", none)),
      ] {
        expect 400 <= reply.status() < 500 and reply.contains(why)
      }
    }

    expect ann.send(Server.dogs.mine()).map(dog => dog.card.name) == ["Rex"]
    expect admin.send(Server.runs.list()).open.map(it => it.details) == [details]
    expect admin.send(Server.people.list()).map(it => it.name).sorted() == ["Admin", "ann"]
    wait(1m)
    expect since.outgoing_calls("MAIL").is_empty()
  })
}

test "a dog, a run and a person can be named in any script, and with emoji" {
  play(() => {
    admin = signed_in("admin")
    for name in ["Zoë", "ポチ", "שוקו", "K-9", "Bella ❤️", "Bo 🐕\u{200D}🦺"] {
      (dog, run) = (add_dog(admin, DogName(name)), open_run(admin, 4, title: Title(name)))
      was = admin.send(Server.account.my_name())
      expect admin.send(Server.account.rename(Edit.of(was, UserName(name)))) == name
      expect admin.send(Server.dogs.one(dog)).card.name == name
      expect admin.send(Server.runs.one(run)).details.title == name
    }
  })
}
