// A handler's own dogs, and the card that each one gives out.
import server/backend { Tx, User }
import ../share/cards { Card }
import ./access
import ./state { Dog, State }

pub data OwnDog { key id: Text, card: Card }

export query mine(user: User, db: State) -> List<OwnDog> {
  access.own_dogs(db, user).map(((id, dog)) => OwnDog { id, card: dog.card })
}

export mutation add(user: User, edit db: State, edit tx: Tx, card: Card) -> Text {
  id = tx.new_id()
  db.dogs.insert(id, Dog { handler_id: user.id, card })
  id
}
