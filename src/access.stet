// Who may see and do what. Queries and mutations get their rows from these functions, and don't
// test the user themselves.
import server/backend { User }
import ./state { Dog, State }

// The user's dogs with their ids, in the order that they were added.
pub fn own_dogs(db: State, user: User) -> List<(Text, Dog)> {
  db.dogs.all_with_key(it => it.handler, user.id).to_list()
}
