// A print run as it's saved.
import ../share/cards { Card }
import ../share/costs { Money }
import ../share/planning { Plan, Quantity }
import ../share/run_details { RunDetails }
import ../share/waiting { Limit, Reason, Terms }

// An order has its own copy of the dog's card, so that a run's row holds all that's printed.
pub data Order {
  dog_id: Text,
  handler_id: Text,
  card: Card,
  quantity: Quantity,
  limit: Limit? = none,
  // Whether its handler has had the one mail about its leaving the sheet.
  was_mailed: Bool = false,
}

// The plan and each order's share of the bill are saved, so that even a later version of the app
// shows a closed run as it was printed.
pub data Closing { at: Moment, plan: Plan, shares: List<Money>, had_waiting_list: Bool = false }
  where shares.size == plan.spaces.size

// The orders are in line, as they were placed. An open run's include those that wait.
pub data Run { details: RunDetails, orders: List<Order> = [], closing: Closing? = none }
  where (closing?.shares.size else orders.size) == orders.size

pub fn quantities_of(orders: [Order]) -> List<Quantity> {
  // The rules and the code both call this, so only these claims would notice a mistake in it.
  claim result.size == orders.size
  claim every i in 0..orders.size { result[i] == orders[i].quantity }

  orders.map(order => order.quantity)
}

// Everyone who has one of these orders, once each.
pub fn handlers_of(orders: [Order]) -> Set<Text> {
  claim every id: Text {
    result.has(id) == orders.any(order => order.handler_id == id)
  }

  Set.of(orders.map(order => order.handler_id))
}

pub fn Order.new(dog_id: Str, handler_id: Str, card: Card, terms: Terms) -> Order {
  Order { dog_id, handler_id, card, quantity: terms.quantity, limit: terms.limit }
}

pub fn Order.terms(self) -> Terms { Terms { quantity: @quantity, limit: @limit } }

pub fn Order.set_terms(edit self, terms: Terms) {
  (@quantity, @limit) = (terms.quantity, terms.limit)
}

// Whether these are alike in all that a handler decides.
pub fn Order.is_same_as(self, other: Order) -> Bool {
  claim result == (Order { ..self, was_mailed: false } == Order { ..other, was_mailed: false })

  @dog_id == other.dog_id
    and @handler_id == other.handler_id
    and @card == other.card
    and @terms() == other.terms()
}

pub fn Run.position_of(self, dog_id: Str) -> Size? {
  @orders.find_where(order => order.dog_id == dog_id)
}

pub data WaitingOrder { order: Order, reason: Reason }

// What a run's line comes to. The plan and the shares are those of the orders on the sheet.
pub data Outcome {
  on_sheet: List<Order>,
  plan: Plan,
  shares: List<Money>,
  waiting: List<WaitingOrder> = [],
}

// Until the run is closed, this follows its orders, its spaces and its price.
pub fn Run.outcome(self) -> Outcome {
  claim if @closing is some(saved) {
    result == Outcome { on_sheet: @orders, plan: saved.plan, shares: saved.shares }
  } else {
    quantities = quantities_of(result.on_sheet)
    planning.is_best(result.plan, quantities, @details.capacity)
      and (quantities.is_empty() or result.plan.spaces.sum() == @details.capacity)
      and planning.spares_go_to_neediest(result.plan.sheets, result.plan.spaces, quantities)
      and costs.is_fair(result.shares, @details.price.units * result.plan.sheets, quantities)
  }

  if @closing is some(closing) {
    return Outcome { on_sheet: @orders, plan: closing.plan, shares: closing.shares }
  }

  RunDetails { capacity, price, .. } = @details
  standings = waiting.standings(@orders.map(order => order.terms()), capacity, price)
  on_sheet = waiting.places_on_sheet(standings).map(at => @orders[at])
  plan = planning.best_plan(quantities_of(on_sheet), capacity)
  shares = costs.split(costs.bill(price, plan.sheets), quantities_of(on_sheet))
  var others = List<WaitingOrder>()
  for at, order in @orders {
    if standings[at] is :waiting(reason) { others.push(WaitingOrder { order, reason }) }
  }

  Outcome { on_sheet, plan, shares, waiting: others }
}

pub fn Outcome.place_on_sheet(self, dog_id: Str) -> Size? {
  @on_sheet.find_where(order => order.dog_id == dog_id)
}

// This is none unless the dog has an order that waits.
pub fn Outcome.reason_to_wait(self, dog_id: Str) -> Reason? {
  @waiting.first_where(it => it.order.dog_id == dog_id)?.reason
}

// How many cards the order at this place on the sheet gets.
pub fn Outcome.printed(self, at: Size) -> Int { @plan.spaces[at] * @plan.sheets }
