// Making the dogs, runs and orders that a scene needs, by the calls that the page would send.
import calls { Edit, Seen }
import server/scenarios { TestClient }
import ../../share/cards { Card, DogName }
import ../../share/costs { Price, Shipping }
import ../../share/planning { Capacity, Quantity }
import ../../share/run_details { RunDetails, Title }
import ../../share/waiting { Limit, Terms }
import ../dogs
import ../orders
import ../runs
import ./accounts { joined, signed_in }

// Returns the new dog's id.
pub fn add_dog(handler: TestClient, name: DogName) -> Text {
  handler.send(Server.dogs.add(Card { name }))
}

// Returns the new run's id.
pub fn open_run(
  coordinator: TestClient,
  capacity: Capacity,
  price: Price = 3.25,
  title: Title = "Spring",
  shipping: Shipping? = none,
) -> Text {
  coordinator.send(Server.runs.open(RunDetails { title, capacity, price, shipping }))
}

pub fn edit_run(coordinator: TestClient, id: Str, change: fn(edit RunDetails)) {
  was = coordinator.send(Server.runs.one(id)).details
  var now = copy was
  change(edit now)
  _ = coordinator.send(Server.runs.change(id, Edit.of(was, now)))
}

pub fn close_run(coordinator: TestClient, id: Str, next_id: Text? = none) {
  coordinator.send(Server.runs.close(Seen.of(coordinator.send(Server.runs.one(id))), next_id))
}

pub fn terms(quantity: Quantity, limit: Limit? = none) -> Terms { Terms { quantity, limit } }

// Adds a dog, orders its cards, and returns its id.
pub fn order_for(
  handler: TestClient,
  run_id: Str,
  name: DogName,
  quantity: Quantity,
  limit: Limit? = none,
) -> Text {
  dog_id = add_dog(handler, name)
  handler.send(Server.orders.place(run_id, dog_id, terms(quantity, limit)))
  dog_id
}

pub data Team {
  admin: TestClient,
  ann: TestClient,
  bo: TestClient,
  run: Text,
  rex: Text,
  pip: Text,
}

// Ten spaces at $3.25 a sheet. Ann orders 100 for Rex and 30 for Ada, and Bo 50 for Pip.
pub fn team_with_orders() -> Team {
  (admin, ann, bo) = (signed_in("admin"), joined("ann"), joined("bo"))
  run = open_run(admin, 10)
  (rex, pip) = (order_for(ann, run, "Rex", 100), order_for(bo, run, "Pip", 50))
  _ = order_for(ann, run, "Ada", 30)
  Team { admin, ann, bo, run, rex, pip }
}
