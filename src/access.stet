// Who may see and do what. Queries and mutations get their rows from these functions, and don't
// test the user themselves.
import calls
import server/backend { User }
import ./state { Dog, Run, State }

// ## Dogs

// The user's dogs with their ids, in the order that they were added.
pub fn own_dogs(db: State, user: User) -> List<(Text, Dog)> {
  db.dogs.all_with_key(it => it.handler, user.id).to_list()
}

pub fn own_dog(db: State, user: User, id: Str) -> Dog {
  claim if succeeds { result.handler_id == user.id }

  if db.dogs.get(id) is some(dog) and dog.handler_id == user.id { return dog }
  fail calls.not_found("That dog isn't on your list.")
}

// ## Runs
// Everyone on the team may see every run. An export that changes one takes `Staff`.

pub fn run(db: State, id: Str) -> Run {
  db.runs.get(id) else fail calls.not_found("There's no such run. It may have been deleted.")
}

pub fn runs_newest_first(db: State) -> List<(Text, Run)> { db.runs.all().reversed().to_list() }
