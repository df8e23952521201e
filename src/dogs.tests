import test_tabs { css }
import server/scenarios { TestClient, anonymous }
import ../share/cards { DogName }
import ./account { joined }
import ./main { play }

with scenarios

pub fn add_dog(handler: TestClient, name: DogName) -> Text {
  handler.send(Server.dogs.add(Card { name }))
}

test "a handler's list has only their own dogs" with test_tabs {
  play(() => {
    (ann, bo) = (joined("ann"), joined("bo"))
    _ = (add_dog(ann, "Rex"), add_dog(bo, "Pip"), add_dog(ann, "Ada"))
    expect ann.open_tab("/").texts(css(".dog-card .name")) == ["Rex", "Ada"]
    expect anonymous().send(Server.dogs.mine()) fails e and e.kind is :signed_out
  })
}

test "a card shows the dog's name, breed and motto, in its own colors" with test_tabs {
  play(() => {
    ann = joined("ann")
    card = Card { name: "Rex", breed: "Collie", motto: "Loves naps", color: :rose, coat: :black }
    _ = ann.send(Server.dogs.add(card))
    tab = ann.open_tab("/")
    expect tab.texts(css(".dog-card :is(.name, .breed, .motto)")) == ["Rex", "Collie", "Loves naps"]
    expect tab.count(css(".dog-card.color-rose .portrait.coat-black")) == 1
  })
}
