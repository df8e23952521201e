// Adding, editing and removing a handler's dogs.
import test_tabs { css }
import server/scenarios { anonymous }
import ./main { play }
import ./helpers/accounts { joined, signed_in }
import ./helpers/races { only_winner }
import ./helpers/set_up { add_dog }

with scenarios

test "a handler's list has only their own dogs" with test_tabs {
  play(() => {
    (ann, bo) = (joined("ann"), joined("bo"))
    _ = (add_dog(ann, "Rex"), add_dog(bo, "Pip"), add_dog(ann, "Ada"))
    expect ann.open_tab("/dogs").texts(css(".dog-card .name")) == ["Rex", "Ada"]
    expect anonymous().send(Server.dogs.mine()) fails e and e.kind is :signed_out
  })
}

test "a handler designs a card, edits it, and removes the dog" with test_tabs {
  play(() => {
    ann = joined("ann")
    tab = ann.open_tab("/dogs")
    tab.click("Add a dog")
    tab.type("Name", "Rex")
    for choice in ["black", "pointed", "blaze", "rose"] { tab.click(choice) }
    expect tab.texts(css(".dog-card.color-rose .name")) == ["Rex"]
    tab.click("Add dog")
    designed = Card { name: "Rex", color: :rose, coat: :black, ears: :pointed, marking: :blaze }
    expect ann.send(Server.dogs.mine())[0].card == designed

    tab.click("Edit Rex's card")
    tab.type("Motto", "Loves naps")
    tab.click("Save card")
    expect ann.send(Server.dogs.mine())[0].card == Card { ..designed, motto: "Loves naps" }

    tab.click("Remove Rex")
    tab.click("Remove")
    expect tab.has_text(css(".empty"), "You haven't added a dog yet.")
  })
}

test "nobody else can open, edit or remove a dog, not even an admin" {
  play(() => {
    id = add_dog(joined("ann"), "Rex")
    rex = OwnDog { id, card: Card { name: "Rex" } }
    renaming = Server.dogs.change(id, Edit.of(rex.card, Card { name: "Mud" }))
    for other in [joined("bo"), signed_in("admin")] {
      expect other.send(Server.dogs.one(id)) fails e and e.kind is :not_found
      expect other.send(renaming) fails e and e.kind is :not_found
      expect other.send(Server.dogs.remove(Seen.of(rex))) fails e and e.kind is :not_found
    }
  })
}

test "a handler can have a dog for every space of the largest sheet, but can't add them without end" {
  set_time_limit(2m)
  play(() => {
    (ann, bo) = (joined("ann"), joined("bo"))
    adding = Server.dogs.add(Card { name: "Rex" })
    for _ in 0..250 { _ = ann.send(adding) }
    expect ann.send(adding) fails e
      and e.message == "You can have up to 250 dogs. Remove one to add another."
    _ = bo.send(adding)

    // A full list can still be edited, and removing a dog makes room for one.
    OwnDog { id, card } = copy ann.send(Server.dogs.mine())[0]
    renamed = ann.send(Server.dogs.change(id, Edit.of(card, Card { name: "Mud" })))
    ann.send(Server.dogs.remove(Seen.of(OwnDog { id, card: renamed })))
    _ = only_winner([ann.new_call(adding), ann.new_call(adding)])
    expect ann.send(Server.dogs.mine()).size == 250
  })
}
