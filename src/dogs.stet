// A handler's own dogs, and the card that each one gives out.
import calls { Edit, Seen }
import server/backend { Tx, User }
import ../share/cards { Card }
import ./access
import ./invariants
import ./state { Dog, State, max_dogs_per_handler }

pub data OwnDog { key id: Text, card: Card }

export query mine(user: User, db: State) -> List<OwnDog> {
  access.own_dogs(db, user).map(((id, dog)) => OwnDog { id, card: dog.card })
}

export query one(user: User, db: State, id: Text) -> OwnDog {
  OwnDog { id, card: access.own_dog(db, user, id).card }
}

export mutation add(user: User, edit db: State, edit tx: Tx, card: Card) -> Text {
  if db.dogs.count_by(it => it.handler, user.id) >= max_dogs_per_handler {
    fail calls.invalid("You can have up to {max_dogs_per_handler} dogs. Remove one to add another.")
  }

  id = tx.new_id()
  db.dogs.insert(id, Dog { handler_id: user.id, card })
  id
}

export mutation change(user: User, edit db: State, id: Text, card: Edit<Card>) -> Card {
  var dog = access.own_dog(db, user, id)
  dog.card = card.over(dog.card)
  spec before = db
  db.dogs.put(id, dog)
  run_ids = db.runs.all().keys()
  for done, run_id in run_ids {
    // The runs that are done have the new card, and the rest haven't been touched.
    invariant if invariants.hold(before) {
      every other: Text {
        if db.runs.row(other) is some(run) {
          if run_ids[done..].has(other) {
            before.runs.row(other) == run
          } else {
            invariants.is_sound(db, run)
          }
        }
      }
    }

    // No order has changed but the user's own, for this dog.
    invariant every other: Text {
      if db.runs.row(other) is some(run) {
        before.runs.row(other) is some(was) and every order in run.orders {
          was.orders.has(order) or (order.handler_id == user.id and order.dog_id == id)
        }
      }
    }

    update_order(edit db, user, run_id, id, dog.card)
  }

  dog.card
}

// A closed run keeps the card that was printed.
fn update_order(edit db: State, user: User, run_id: Str, dog_id: Str, card: Card) {
  var run = db.runs.get(run_id) else panic("the caller has just listed this run")
  if run.closing is not none { return }
  at = run.position_of(dog_id) else return
  if not access.is_own(user, run.orders[at]) { panic("a dog never changes hands") }
  run.orders[at].card = card
  db.runs.put(run_id, run)
}

export mutation remove(user: User, edit db: State, seen: Seen<OwnDog>) {
  id = seen.value.id
  seen.check_unchanged(OwnDog { id, card: access.own_dog(db, user, id).card })
  runs = access.runs_newest_first(db)
  for done, (_, run) in runs {
    // None of the open runs so far has an order for this dog.
    invariant every (_, earlier) in runs[..done] {
      earlier.closing is not none or every order in earlier.orders { order.dog_id != id }
    }

    if run.closing is none and run.position_of(id) is not none {
      fail calls.invalid("Withdraw {seen.value.card.name}'s order from {run.details.title} first.")
    }
  }

  db.dogs.remove(id)
}
