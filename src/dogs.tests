import random
import test_tabs { BrowserTab, css }
import server/scenarios { anonymous, checkpoint, wait }
import ../share/cards { DogName }
import ../share/run_details { RunDetails, Title }
import ./account { UserName }
import ./main { play }
import ./people
import ./runs
import ./helpers/accounts { joined, signed_in }
import ./helpers/races { only_winner }
import ./helpers/read_back { complaints }
import ./helpers/set_up { add_dog, open_run, order_for }

with scenarios

test "a handler's list has only their own dogs" with test_tabs {
  play(() => {
    (ann, bo) = (joined("ann"), joined("bo"))
    _ = (add_dog(ann, "Rex"), add_dog(bo, "Pip"), add_dog(ann, "Ada"))
    expect ann.open_tab("/dogs").texts(css(".dog-card .name")) == ["Rex", "Ada"]
    expect anonymous().send(Server.dogs.mine()) fails e and e.kind is :signed_out
  })
}

test "a card shows the dog's name, breed and motto, in its own colors" with test_tabs {
  play(() => {
    ann = joined("ann")
    card = Card { name: "Rex", breed: "Collie", motto: "Loves naps", color: :rose, coat: :black }
    _ = ann.send(Server.dogs.add(card))
    tab = ann.open_tab("/dogs")
    expect tab.texts(css(".dog-card :is(.name, .breed, .motto)")) == ["Rex", "Collie", "Loves naps"]
    expect tab.count(css(".dog-card.color-rose .portrait.coat-black")) == 1
  })
}

test "a handler designs a card, edits it, and removes the dog" with test_tabs {
  play(() => {
    ann = joined("ann")
    tab = ann.open_tab("/dogs")
    tab.click("Add a dog")
    tab.type("Name", "Rex")
    for choice in ["black", "pointed", "blaze", "rose"] { tab.click(choice) }
    expect tab.texts(css(".dog-card.color-rose .name")) == ["Rex"]
    tab.click("Add dog")
    designed = Card { name: "Rex", color: :rose, coat: :black, ears: :pointed, marking: :blaze }
    expect ann.send(Server.dogs.mine())[0].card == designed

    tab.click("Edit Rex's card")
    tab.type("Motto", "Loves naps")
    tab.click("Save card")
    expect ann.send(Server.dogs.mine())[0].card == Card { ..designed, motto: "Loves naps" }

    tab.click("Remove Rex")
    tab.click("Remove")
    expect tab.has_text(css(".empty"), "You haven't added a dog yet.")
  })
}

// What the form holds, and then what the card beside it shows.
fn design_in(tab: BrowserTab) -> Text {
  typed = ["Name", "Breed", "Motto"].map(field => tab.value(field))
  chosen = tab.texts(css(".choice:has(:checked)"))
  (typed + chosen + tab.texts(css(".preview :is(.name, .breed, .motto)"))).join(" | ")
}

test "a card that's being designed comes back whole, with no notice" with test_tabs {
  play(() => {
    tab = joined("ann").open_tab("/dogs")
    tab.click("Add a dog")
    tab.type("Name", "Juno")
    tab.type("Motto", "Loves naps")
    for choice in ["black", "pointed", "spots", "rose"] { tab.click(choice) }
    juno = "Juno |  | Loves naps | black | pointed | spots | rose | Juno | Loves naps"
    screen = tab.screen()
    tab.reload()
    expect design_in(tab) == juno and tab.screen() == screen
    expect tab.count(css(".preview .color-rose .coat-black")) == 1
    tab.click("Account")
    tab.back()
    expect design_in(tab) == juno and tab.screen() == screen

    tab.click("Add dog")
    tab.click("Edit Juno's card")
    for choice in ["cream", "curly"] { tab.click(choice) }
    tab.reload()
    expect design_in(tab)
      == "Juno |  | Loves naps | cream | curly | spots | rose | Juno | Loves naps"
    expect complaints(tab) == []
  })
}

// A tab's `screen` includes what its fields hold, and which of its choices are on.
test "whatever is entered in an editor is as it was after a reload or Back" with test_tabs {
  set_time_limit(3m)
  play(() => {
    admin = signed_in("admin")
    (rex, run) = (add_dog(admin, "Rex"), open_run(admin, 4))
    _ = order_for(admin, run, "Pip", 10, limit: 0)
    card_fields: List<Text> = ["Name", "Breed", "Motto"]
    run_fields: List<Text> = ["Name", "Cards per sheet", "Shipping ($, optional)"]
    editors: List<(Text, List<Text>)> = [
      ("/dogs/new", card_fields),
      ("/dogs/{rex}", card_fields),
      ("/runs/new", run_fields),
      ("/runs/{run}/edit", run_fields),
      ("/runs/{run}", ["Cards for Rex", "Limit ($) for Rex", "Cards for Pip", "Limit ($) for Pip"]),
    ]

    (address, fields) = editors[each(0..editors.size)]
    var rng = random.new(u64(each(0..4)))
    tab = admin.open_tab(address)
    choices = tab.texts(css("label:has([type=radio], [type=checkbox])"))
    for _ in 0..3 {
      for _ in 0..=rng.below(6) {
        if choices.is_empty() or rng.below(3) == 0 {
          tab.type(fields[rng.below(fields.size)], "{1 + rng.below(99)}")
        } else {
          tab.click(choices[rng.below(choices.size)])
        }
      }

      entered = tab.screen()
      if rng.below(2) == 0 {
        tab.reload()
      } else {
        tab.click("Account")
        tab.back()
      }

      expect tab.screen() == entered
    }
  })
}

test "a name that's blank or too long for a card is explained" with test_tabs {
  play(() => {
    tab = joined("ann").open_tab("/dogs/new")
    tab.type("Name", each("\u{3000}", "Sir Waffles the Magnificent"))
    tab.click("Add dog")
    expect tab.is_visible("Enter a name of up to 24 characters.")
  })
}

test "nobody else can open, edit or remove a dog, not even an admin" {
  play(() => {
    id = add_dog(joined("ann"), "Rex")
    rex = OwnDog { id, card: Card { name: "Rex" } }
    renaming = Server.dogs.change(id, Edit.of(rex.card, Card { name: "Mud" }))
    for other in [joined("bo"), signed_in("admin")] {
      expect other.send(Server.dogs.one(id)) fails e and e.kind is :not_found
      expect other.send(renaming) fails e and e.kind is :not_found
      expect other.send(Server.dogs.remove(Seen.of(rex))) fails e and e.kind is :not_found
    }
  })
}

test "a handler can have a dog for every space of the largest sheet, but can't add them without end" {
  set_time_limit(2m)
  play(() => {
    (ann, bo) = (joined("ann"), joined("bo"))
    adding = Server.dogs.add(Card { name: "Rex" })
    for _ in 0..250 { _ = ann.send(adding) }
    expect ann.send(adding) fails e
      and e.message == "You can have up to 250 dogs. Remove one to add another."
    _ = bo.send(adding)

    // A full list can still be edited, and removing a dog makes room for one.
    OwnDog { id, card } = copy ann.send(Server.dogs.mine())[0]
    renamed = ann.send(Server.dogs.change(id, Edit.of(card, Card { name: "Mud" })))
    ann.send(Server.dogs.remove(Seen.of(OwnDog { id, card: renamed })))
    _ = only_winner([ann.new_call(adding), ann.new_call(adding)])
    expect ann.send(Server.dogs.mine()).size == 250
  })
}

test "a dog, a run or a person can't be given a name that shows nothing" with test_tabs {
  play(() => {
    unseen = each("\u{200B}", "\u{200E} \u{AD}", "\u{3164}", "\u{1}")
    admin = signed_in("admin")
    (rex, run) = (add_dog(admin, "Rex"), open_run(admin, 4))
    tab = admin.open_tab("/")
    for (address, field, button) in [
      ("/dogs/new", "Name", "Add dog"),
      ("/dogs/{rex}", "Name", "Save card"),
      ("/runs/{run}/edit", "Name", "Save run"),
      ("/account", "Your name", "Save name"),
    ] {
      tab.visit(address)
      tab.type(field, unseen)
      tab.click(button)
      expect tab.address() == address and tab.has_text(css("main"), "Enter a name")
    }

    // Some scripts and emoji need such a character between the others.
    for name in ["🐕\u{200D}🦺", "پشمک\u{200C}ها", "ポチ"] { _ = add_dog(admin, DogName(name)) }
    expect admin.send(Server.dogs.mine()).size == 4
  })
}

const cannot_be_seen = "Enter a name that can be seen."

const cannot_be_printed =
  "Enter a name with no line breaks, tabs, or other characters that can't be printed."

test "a name that's blank or can't be printed is refused everywhere, saying why" {
  play(() => {
    (admin, ann) = (signed_in("admin"), joined("ann"))
    (rex, run, since) = (add_dog(ann, "Rex"), open_run(admin, 4), checkpoint())
    details = admin.send(Server.runs.one(run)).details
    for (name, why) in [
      ("\u{2800}", cannot_be_seen),
      ("Bis\ncuit", cannot_be_printed),
      ("Bis\tcuit", cannot_be_printed),
      ("Bis\u{0}cuit", cannot_be_printed),
      ("\u{202E}Biscuit", cannot_be_printed),
    ] {
      (card, person) = (Card { name: DogName(name) }, UserName(name))
      titled = RunDetails { ..details, title: Title(name) }
      for reply in [
        ann.post_call(Server.dogs.add(card)),
        ann.post_call(Server.dogs.change(rex, Edit.of(Card { name: "Rex" }, card))),
        admin.post_call(Server.runs.open(titled)),
        admin.post_call(Server.runs.change(run, Edit.of(details, titled))),
        ann.post_call(Server.account.rename(Edit.of("ann", person))),
        admin.post_call(Server.people.invite(person, "bo@example.com", :handler)),
        anonymous().post_call(Server.account.join(person, "cy@example.com", "a-password", none)),
      ] {
        expect 400 <= reply.status() < 500 and reply.contains(why)
      }
    }

    expect ann.send(Server.dogs.mine()).map(dog => dog.card.name) == ["Rex"]
    expect admin.send(Server.runs.list()).open.map(it => it.details) == [details]
    expect admin.send(Server.people.list()).map(it => it.name).sorted() == ["Admin", "ann"]
    wait(1m)
    expect since.outgoing_calls("MAIL").is_empty()
  })
}

test "a dog, a run and a person can be named in any script, and with emoji" {
  play(() => {
    admin = signed_in("admin")
    for name in ["Zoë", "ポチ", "שוקו", "K-9", "Bella ❤️", "Bo 🐕\u{200D}🦺"] {
      (dog, run) = (add_dog(admin, DogName(name)), open_run(admin, 4, title: Title(name)))
      was = admin.send(Server.account.my_name())
      expect admin.send(Server.account.rename(Edit.of(was, UserName(name)))) == name
      expect admin.send(Server.dogs.one(dog)).card.name == name
      expect admin.send(Server.runs.one(run)).details.title == name
    }
  })
}
