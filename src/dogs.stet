// A handler's own dogs, and the card that each one gives out.
import calls { Edit, Seen }
import server/backend { Tx, User }
import ../share/cards { Card }
import ./access
import ./state { Dog, State }

pub data OwnDog { key id: Text, card: Card }

export query mine(user: User, db: State) -> List<OwnDog> {
  access.own_dogs(db, user).map(((id, dog)) => OwnDog { id, card: dog.card })
}

export query one(user: User, db: State, id: Text) -> OwnDog {
  OwnDog { id, card: access.own_dog(db, user, id).card }
}

export mutation add(user: User, edit db: State, edit tx: Tx, card: Card) -> Text {
  id = tx.new_id()
  db.dogs.insert(id, Dog { handler_id: user.id, card })
  id
}

export mutation change(user: User, edit db: State, id: Text, card: Edit<Card>) -> Card {
  var dog = access.own_dog(db, user, id)
  dog.card = card.over(dog.card)
  db.dogs.put(id, dog)
  dog.card
}

export mutation remove(user: User, edit db: State, seen: Seen<OwnDog>) {
  id = seen.value.id
  seen.check_unchanged(OwnDog { id, card: access.own_dog(db, user, id).card })
  db.dogs.remove(id)
}
