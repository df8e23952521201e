// Plays generated steps on the server and on a plain model of NOTES.md. The saved rules would all
// hold if a fair request were refused, or the wrong amount were saved, and this would notice.
import calls { Edit, Seen }
import server/scenarios { Reply, TestClient, kill, start }
import ../share/cards { Card, DogName }
import ../share/planning { Quantity }
import ../share/run_details { RunDetails }
import ./account { joined, signed_in }
import ./dogs { OwnDog, add_dog }
import ./main { play }
import ./orders { terms }
import ./runs { open_run }

type Person = ann | bo | admin

table Pet | handler: Person {
  rex     | :ann
  ada     | :ann
  pip     | :bo
}

type Cards = Int where 1 <= it <= 60
type Spaces = Int where 1 <= it <= 3
type RunNumber = Int where 0 <= it <= 1

type Step =
  | place(RunNumber, Pet, Cards)
  | change(RunNumber, Pet, Cards)
  | withdraw(RunNumber, Pet)
  | rename(Pet)
  | remove(Pet)
  | resize(RunNumber, Spaces)
  | close(RunNumber)
  | delete(RunNumber)

data ModelDog { id: Text, name: DogName, is_removed: Bool = false }
data ModelOrder { pet: Pet, name: DogName, cards: Cards }
type Status = open | closed | deleted
data ModelRun { id: Text, spaces: Spaces, orders: List<ModelOrder> = [], status: Status = :open }
data Model { dogs: List<ModelDog>, runs: List<ModelRun> }

fn ModelRun.place_of(self, pet: Pet) -> Size? { @orders.find_where(order => order.pet == pet) }

fn ModelRun.on_sheet(self) -> List<ModelOrder> { @orders[..min(@orders.size, @spaces)] }

// Returns whether the step is allowed, and takes it if so.
fn Model.apply(edit self, by: Person, step: Step) -> Bool {
  match step {
    :place(n, pet, cards) => {
      edit run = @runs[n]
      if by != pet.handler or @dogs[Int(pet)].is_removed or run.status is not :open { return false }
      if run.place_of(pet) is not none { return false }
      run.orders.push(ModelOrder { pet, name: @dogs[Int(pet)].name, cards })
    }
    :change(n, pet, cards) => {
      at = @runs[n].place_of(pet) else return false
      if by != pet.handler or @runs[n].status is not :open { return false }
      @runs[n].orders[at].cards = cards
    }
    :withdraw(n, pet) => {
      at = @runs[n].place_of(pet) else return false
      if (by != pet.handler and by is not :admin) or @runs[n].status is not :open { return false }
      _ = @runs[n].orders.remove(at)
    }
    :rename(pet) => {
      if by != pet.handler or @dogs[Int(pet)].is_removed { return false }
      name = next_name(@dogs[Int(pet)].name)
      @dogs[Int(pet)].name = name
      for edit run in @runs {
        if run.status is :open and run.place_of(pet) is some(at) { run.orders[at].name = name }
      }
    }
    :remove(pet) => {
      if by != pet.handler or @dogs[Int(pet)].is_removed { return false }
      if @runs.any(run => run.status is :open and run.place_of(pet) is not none) { return false }
      @dogs[Int(pet)].is_removed = true
    }
    :resize(n, spaces) => {
      if not @runs[n].is_open_to(by) or spaces < @runs[n].on_sheet().size { return false }
      @runs[n].spaces = spaces
    }
    :close(n) => {
      if not @runs[n].is_open_to(by) or @runs[n].orders.is_empty() { return false }
      @runs[n].orders = @runs[n].on_sheet()
      @runs[n].status = :closed
    }
    :delete(n) => {
      if not @runs[n].is_open_to(by) or not @runs[n].orders.is_empty() { return false }
      @runs[n].status = :deleted
    }
  }

  true
}

fn ModelRun.is_open_to(self, editor: Person) -> Bool { editor is :admin and @status is :open }

fn next_name(name: DogName) -> DogName {
  DogName("{name[..3]} {(name[3..].trim().to_int() else 0) + 1}")
}

fn ModelRun.cards_for(self, pet: Pet) -> Cards {
  @orders.first_where(order => order.pet == pet)?.cards else 1
}

fn ModelRun.details(self) -> RunDetails {
  RunDetails { title: "Spring", capacity: @spaces, price: 3.25 }
}

// Sends the step as a screen that's up to date would.
fn Model.send(self, client: TestClient, step: Step) -> Reply {
  match step {
    :place(n, pet, cards) =>
      client.post_call(Server.orders.place(@runs[n].id, @dogs[Int(pet)].id, terms(cards)))
    :change(n, pet, cards) => {
      typed = Edit.of(terms(@runs[n].cards_for(pet)), terms(cards))
      client.post_call(Server.orders.change(@runs[n].id, @dogs[Int(pet)].id, typed))
    }
    :withdraw(n, pet) => {
      seen = Seen<Quantity>.of(@runs[n].cards_for(pet))
      client.post_call(Server.orders.withdraw(@runs[n].id, @dogs[Int(pet)].id, seen))
    }
    :rename(pet) => {
      ModelDog { id, name, .. } = @dogs[Int(pet)]
      client.post_call(
        Server.dogs.change(id, Edit.of(Card { name }, Card { name: next_name(name) }))
      )
    }
    :remove(pet) => {
      ModelDog { id, name, .. } = @dogs[Int(pet)]
      client.post_call(Server.dogs.remove(Seen.of(OwnDog { id, card: Card { name } })))
    }
    :resize(n, capacity) => {
      was = @runs[n].details()
      client.post_call(Server.runs.change(@runs[n].id, Edit.of(was, RunDetails {
        ..was,
        capacity,
      })))
    }
    :close(n) => {
      // A run that's gone can't be looked over, so its closing is refused at that step.
      if @runs[n].status is :deleted { return client.post_call(Server.runs.one(@runs[n].id)) }
      client.post_call(Server.runs.close(Seen.of(client.send(Server.runs.one(@runs[n].id)))))
    }
    :delete(n) => client.post_call(Server.runs.delete(@runs[n].id, Seen.of(@runs[n].details())))
  }
}

fn Model.check_runs(self, viewer: Person, client: TestClient) {
  for run in @runs {
    if run.status is :deleted {
      expect client.send(Server.runs.one(run.id)) fails e and e.kind is :not_found
      continue
    }

    shown = client.send(Server.runs.one(run.id))
    expect shown.details == run.details() and (shown.closed_at is none) == (run.status is :open)
    expect shown.lines.map(line => "{line.card.name} {line.ordered} {line.is_mine}")
      == run.on_sheet().map(order => "{order.name} {order.cards} {order.pet.handler == viewer}")
  }
}

fn rightful_sender(step: Step) -> Person {
  match step {
    :place(_, pet, _) | :change(_, pet, _) | :withdraw(_, pet) | :rename(pet) | :remove(pet) =>
      pet.handler
    else => :admin
  }
}

// A step that names nobody is sent by the person whose job it is, so that a game gets somewhere.
type Game = List<(Person?, Step)> where it.size <= 30

test "the server takes just the steps that a plain model does, and saves what was asked" (
  game: Game,
) with scenarios {
  set_time_limit(120s)
  play(() => {
    clients = [joined("ann"), joined("bo"), signed_in("admin")]
    dogs = Pet.all.map(pet => {
      name = DogName(pet.name)
      ModelDog { id: add_dog(clients[Int(pet.handler)], name), name }
    })

    runs = [2, 3].map(spaces => ModelRun {
      id: open_run(clients[2], Spaces(spaces)),
      spaces: Spaces(spaces),
    })

    var model = Model { dogs, runs }

    // One run begins full and the other empty.
    opening: Game = [
      (none, :place(1, :rex, 10)), (none, :place(1, :pip, 25)), (none, :place(1, :ada, 7)),
    ]
    for (sender, step) in opening + game {
      by = sender else rightful_sender(step)
      status = model.send(clients[Int(by)], step).status()
      expect if model.apply(by, step) { status == 200 } else { 400 <= status < 500 }
      model.check_runs(by, clients[Int(by)])
    }

    kill()
    start([])
    for viewer in Person.all { model.check_runs(viewer, clients[Int(viewer)]) }
  })
}
