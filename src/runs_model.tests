// Plays generated steps on the server and on a plain model of NOTES.md. The saved rules would all
// hold if a fair request were refused, or the wrong amount were saved, and this would notice.
import calls { Edit, Seen }
import server/scenarios { Reply, TestClient, checkpoint, kill, start }
import ../share/cards { Card, DogName }
import ../share/costs { Money, Price, Rates, Shipping }
import ../share/models { letter, model_letters, model_shares, model_shipping }
import ../share/planning { Quantity }
import ../share/run_details { RunDetails }
import ../share/waiting { Limit, Terms }
import ./dogs { OwnDog }
import ./main { play }
import ./orders { Preview }
import ./runs
import ./shown_run { ShownRun }
import ./helpers/accounts { joined, signed_in }
import ./helpers/inbox { news_for }
import ./helpers/set_up { add_dog, open_run, terms }

type Person = ann | bo | admin

table Pet | handler: Person {
  rex     | :ann
  ada     | :ann
  pip     | :bo
  elf     | :admin
}

type Cards = Int where 1 <= it <= 60
type Dollars = Int where 0 <= it <= 80
type SheetDollars = Int where 0 <= it <= 6
type ShippingCents = Int where 0 <= it <= 3_000
type Spaces = Int where 1 <= it <= 3
type RunNumber = Int where 0 <= it <= 1

type Step =
  | place(RunNumber, Pet, Cards, Dollars?)
  | change(RunNumber, Pet, Cards, Dollars?)
  | withdraw(RunNumber, Pet)
  | rename(Pet)
  | remove(Pet)
  | resize(RunNumber, Spaces)
  | reprice(RunNumber, SheetDollars)
  | set_shipping(RunNumber, ShippingCents?)
  | close(RunNumber, next: RunNumber?)
  | delete(RunNumber)

data ModelDog { id: Text, name: DogName, is_removed: Bool = false }
data ModelOrder { pet: Pet, name: DogName, terms: Terms, was_mailed: Bool = false }
type Status = open | closed | deleted

data ModelRun {
  id: Text,
  spaces: Spaces,
  price: Price = 3.25,
  shipping: Shipping? = none,
  orders: List<ModelOrder> = [],
  status: Status = :open,
}

data Model { dogs: List<ModelDog>, runs: List<ModelRun>, mails: List<Int> = [0, 0, 0] }

fn terms_of(cards: Cards, dollars: Dollars?) -> Terms {
  terms(cards, dollars.map(it => Limit(Money.units(it * 100))))
}

fn ModelRun.place_of(self, pet: Pet) -> Size? { @orders.find_where(order => order.pet == pet) }

fn ModelRun.rates(self) -> Rates { Rates { price: @price, shipping: @shipping else 0 } }

// A letter for each order, which is S if it's on the sheet.
fn ModelRun.letters(self) -> List<Text> {
  if @status is :closed { return @orders.map(_ => "S") }
  model_letters(@orders.map(order => order.terms), @spaces, @rates())
}

fn ModelRun.has_on_sheet(self, pet: Pet) -> Bool {
  @place_of(pet) is some(at) and @letters()[at] == "S"
}

fn ModelRun.on_sheet(self) -> List<ModelOrder> { @orders.filter(order => @has_on_sheet(order.pet)) }

// Takes the step if it's allowed, and counts the mails about orders that it takes off a sheet.
fn Model.play_step(edit self, by: Person, step: Step) -> Bool {
  runs_before = copy @runs
  if not @apply(by, step) { return false }
  for n, before in runs_before {
    for order in before.on_sheet() {
      at = @runs[n].place_of(order.pet) else continue
      if order.was_mailed or order.pet.handler == by or @runs[n].has_on_sheet(order.pet) {
        continue
      }

      @runs[n].orders[at].was_mailed = true
      @mails[Int(order.pet.handler)] += 1
    }
  }

  true
}

// Returns whether the step is allowed, and takes it if so.
fn Model.apply(edit self, by: Person, step: Step) -> Bool {
  match step {
    :place(n, pet, cards, limit) => {
      edit run = @runs[n]
      if by != pet.handler or @dogs[Int(pet)].is_removed or run.status is not :open { return false }
      if run.place_of(pet) is not none { return false }
      run.orders.push(ModelOrder { pet, name: @dogs[Int(pet)].name, terms: terms_of(cards, limit) })
    }
    :change(n, pet, cards, limit) => {
      at = @runs[n].place_of(pet) else return false
      if by != pet.handler or @runs[n].status is not :open { return false }
      @runs[n].orders[at].terms = terms_of(cards, limit)
    }
    :withdraw(n, pet) => {
      at = @runs[n].place_of(pet) else return false
      if (by != pet.handler and by is not :admin) or @runs[n].status is not :open { return false }
      _ = @runs[n].orders.remove(at)
    }
    :rename(pet) => {
      if by != pet.handler or @dogs[Int(pet)].is_removed { return false }
      name = next_name(@dogs[Int(pet)].name)
      @dogs[Int(pet)].name = name
      for edit run in @runs {
        if run.status is :open and run.place_of(pet) is some(at) { run.orders[at].name = name }
      }
    }
    :remove(pet) => {
      if by != pet.handler or @dogs[Int(pet)].is_removed { return false }
      if @runs.any(run => run.status is :open and run.place_of(pet) is not none) { return false }
      @dogs[Int(pet)].is_removed = true
    }
    :resize(n, spaces) => {
      if not @runs[n].is_open_to(by) or spaces < @runs[n].on_sheet().size { return false }
      @runs[n].spaces = spaces
    }
    :reprice(n, dollars) => {
      if not @runs[n].is_open_to(by) { return false }
      @runs[n].price = Price(Money.units(dollars * 100))
    }
    :set_shipping(n, cents) => {
      if not @runs[n].is_open_to(by) { return false }
      @runs[n].shipping = cents.map(it => Shipping(Money.units(it)))
    }
    :close(n, next) => {
      if not @runs[n].is_open_to(by) or @runs[n].on_sheet().is_empty() { return false }
      if next is some(m) {
        if m == n or @runs[m].status is not :open { return false }
        for order in copy @runs[n].orders {
          if @runs[n].has_on_sheet(order.pet) or @runs[m].place_of(order.pet) is not none {
            continue
          }

          @runs[m].orders.push(ModelOrder { ..order, was_mailed: false })
        }
      }

      @runs[n].orders = @runs[n].on_sheet()
      @runs[n].status = :closed
    }
    :delete(n) => {
      if not @runs[n].is_open_to(by) or not @runs[n].orders.is_empty() { return false }
      @runs[n].status = :deleted
    }
  }

  true
}

fn ModelRun.is_open_to(self, editor: Person) -> Bool { editor is :admin and @status is :open }

fn next_name(name: DogName) -> DogName {
  DogName("{name[..3]} {(name[3..].trim().to_int() else 0) + 1}")
}

fn ModelRun.terms_for(self, pet: Pet) -> Terms {
  @orders.first_where(order => order.pet == pet)?.terms else terms(1)
}

fn ModelRun.details(self) -> RunDetails {
  RunDetails { title: "Spring", capacity: @spaces, price: @price, shipping: @shipping }
}

// Sends the step as a screen that's up to date would.
fn Model.send(self, client: TestClient, step: Step) -> Reply {
  match step {
    :place(n, pet, cards, limit) =>
      client.post_call(Server.orders.place(@runs[n].id, @dogs[Int(pet)].id, terms_of(cards, limit)))
    :change(n, pet, cards, limit) => {
      typed = Edit.of(@runs[n].terms_for(pet), terms_of(cards, limit))
      client.post_call(Server.orders.change(@runs[n].id, @dogs[Int(pet)].id, typed))
    }
    :withdraw(n, pet) => {
      seen = Seen<Quantity>.of(@runs[n].terms_for(pet).quantity)
      client.post_call(Server.orders.withdraw(@runs[n].id, @dogs[Int(pet)].id, seen))
    }
    :rename(pet) => {
      ModelDog { id, name, .. } = @dogs[Int(pet)]
      client.post_call(
        Server.dogs.change(id, Edit.of(Card { name }, Card { name: next_name(name) }))
      )
    }
    :remove(pet) => {
      ModelDog { id, name, .. } = @dogs[Int(pet)]
      client.post_call(Server.dogs.remove(Seen.of(OwnDog { id, card: Card { name } })))
    }
    :resize(n, capacity) => {
      was = @runs[n].details()
      client.post_call(Server.runs.change(@runs[n].id, Edit.of(was, RunDetails {
        ..was,
        capacity,
      })))
    }
    :reprice(n, dollars) => {
      was = @runs[n].details()
      now = RunDetails { ..was, price: Price(Money.units(dollars * 100)) }
      client.post_call(Server.runs.change(@runs[n].id, Edit.of(was, now)))
    }
    :set_shipping(n, cents) => {
      was = @runs[n].details()
      now = RunDetails { ..was, shipping: cents.map(it => Shipping(Money.units(it))) }
      client.post_call(Server.runs.change(@runs[n].id, Edit.of(was, now)))
    }
    :close(n, next) => {
      // A run that's gone can't be looked over, so its closing is refused at that step.
      if @runs[n].status is :deleted { return client.post_call(Server.runs.one(@runs[n].id)) }
      seen = Seen.of(client.send(Server.runs.one(@runs[n].id)))
      client.post_call(Server.runs.close(seen, next.map(m => @runs[m].id)))
    }
    :delete(n) => client.post_call(Server.runs.delete(@runs[n].id, Seen.of(@runs[n].details())))
  }
}

fn Model.check_runs(self, viewer: Person, client: TestClient) {
  for run in @runs {
    if run.status is :deleted {
      expect client.send(Server.runs.one(run.id)) fails e and e.kind is :not_found
      continue
    }

    shown = client.send(Server.runs.one(run.id))
    expect shown.details == run.details() and (shown.closed_at is none) == (run.status is :open)
    run.check_orders(viewer, shown)
  }
}

fn ModelRun.check_orders(self, viewer: Person, shown: ShownRun) {
  letters = @letters()
  places = List.filled_by(letters.size, at => Int(at)).filter(at => letters[at] == "S")
  shares = model_shares(@orders.map(order => order.terms), places, @spaces, @rates())
  var on_sheet = List<(Text, Terms, Bool, Money?)>(), others = List<(Text, Terms, Bool, Text)>()
  for at, ModelOrder { pet, name, terms: asked, .. } in @orders {
    (is_mine, may_see) = (pet.handler == viewer, pet.handler == viewer or viewer is :admin)
    if letters[at] == "S" {
      on_sheet.push(
        (name, if may_see { asked } else { terms(asked.quantity) }, is_mine, shares.get(at))
      )
    } else if may_see {
      others.push((name, asked, is_mine, letters[at]))
    }
  }

  expect on_sheet == shown.lines.map(order => {
    (Text(order.card.name), terms(order.ordered, order.limit), order.is_mine, some(order.cost))
  })

  expect others == shown.waiting.map(order => {
    (
      Text(order.card.name),
      terms(order.ordered, order.limit),
      order.is_mine,
      letter(:waiting(order.reason)),
    )
  })

  expect shown.lines.map(order => order.shipping) == model_shipping(@shipping else 0, places.size)
  expect shown.bill == shares.values().sum()
  expect shown.waiting_count == @orders.size - places.size
}

// What the order's form would have said, if the step places or changes an order.
fn Model.preview(self, client: TestClient, step: Step) -> Preview? {
  (:place(n, pet, cards, limit) | :change(n, pet, cards, limit)) = step else return none
  previewing = Server.orders.preview(@runs[n].id, @dogs[Int(pet)].id, terms_of(cards, limit))
  client.send(previewing) catch _ { return none }
}

fn Model.check_preview(self, client: TestClient, step: Step, preview: Preview?) {
  (:place(n, pet, _, _) | :change(n, pet, _, _)) = step else return
  (shown, dog_id) = (client.send(Server.runs.one(@runs[n].id)), @dogs[Int(pet)].id)
  if shown.lines.first_where(it => it.dog_id == dog_id) is some(order) {
    expect preview == Preview.gets(order.printed, order.cost, order.shipping, shown.sheets)
  } else {
    expect preview == Preview.waits(shown.waiting.filter(it => it.dog_id == dog_id)[0].reason)
  }
}

fn rightful_sender(step: Step) -> Person {
  match step {
    :place(_, pet, _, _)
      | :change(_, pet, _, _)
      | :withdraw(_, pet)
      | :rename(pet)
      | :remove(pet) => pet.handler
    else => :admin
  }
}

// A step that names nobody is sent by the person whose job it is, so that a game gets somewhere.
type Game = List<(Person?, Step)> where it.size <= 30

test "the server takes just the steps that a plain model does, and saves what was asked" (
  game: Game,
) with scenarios {
  set_time_limit(120s)
  play(() => {
    clients = [joined("ann"), joined("bo"), signed_in("admin")]
    dogs = Pet.all.map(pet => {
      name = DogName(pet.name)
      ModelDog { id: add_dog(clients[Int(pet.handler)], name), name }
    })

    runs = [2, 3].map(spaces => ModelRun {
      id: open_run(clients[2], Spaces(spaces)),
      spaces: Spaces(spaces),
    })

    var model = Model { dogs, runs }
    since = checkpoint()

    // One run begins full, with an order waiting and a charge for shipping, and the other empty.
    opening: Game = [
      (none, :place(1, :rex, 10, 20)), (none, :place(1, :pip, 25, 50)),
      (none, :place(1, :ada, 7, none)), (none, :place(1, :elf, 12, 30)),
      (none, :set_shipping(1, 200)),
    ]
    for (sender, step) in opening + game {
      by = sender else rightful_sender(step)
      preview = model.preview(clients[Int(by)], step)
      status = model.send(clients[Int(by)], step).status()
      expect if model.play_step(by, step) { status == 200 } else { 400 <= status < 500 }
      model.check_runs(by, clients[Int(by)])
      if status == 200 { model.check_preview(clients[Int(by)], step, preview) }
    }

    for person in Person.all {
      expect news_for(person.name, since).count(news => news.contains("is now waiting"))
        == model.mails[Int(person)]
    }

    kill()
    start([])
    for viewer in Person.all { model.check_runs(viewer, clients[Int(viewer)]) }
  })
}
