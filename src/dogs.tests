import test_tabs { css }
import server/scenarios { TestClient, anonymous }
import ../share/cards { DogName }
import ./account { joined }
import ./main { play }

with scenarios

pub fn add_dog(handler: TestClient, name: DogName) -> Text {
  handler.send(Server.dogs.add(Card { name }))
}

test "a handler's list has only their own dogs" with test_tabs {
  play(() => {
    (ann, bo) = (joined("ann"), joined("bo"))
    _ = (add_dog(ann, "Rex"), add_dog(bo, "Pip"), add_dog(ann, "Ada"))
    expect ann.open_tab("/").texts(css("main li")) == ["Rex", "Ada"]
    expect anonymous().send(Server.dogs.mine()) fails e and e.kind is :signed_out
  })
}
