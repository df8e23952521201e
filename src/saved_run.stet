// A print run as it's saved.
import ../share/cards { Card }
import ../share/costs { Money }
import ../share/planning { Plan, Quantity }
import ../share/run_details { RunDetails }

// An order has its own copy of the dog's card, so that a run's row holds all that's printed.
pub data Order { dog_id: Text, handler_id: Text, card: Card, quantity: Quantity }

// The plan and each order's share of the bill are saved, so that even a later version of the app
// shows a closed run as it was printed.
pub data Closing { at: Moment, plan: Plan, shares: List<Money> }
  where shares.size == plan.spaces.size

// The orders are in the order that they were placed.
pub data Run { details: RunDetails, orders: List<Order> = [], closing: Closing? = none }
  where (closing?.shares.size else orders.size) == orders.size

pub fn Run.quantities(self) -> List<Quantity> {
  // The rules and the code both call this, so only these claims would notice a mistake in it.
  claim result.size == @orders.size
  claim every i in 0..@orders.size { result[i] == @orders[i].quantity }

  @orders.map(order => order.quantity)
}

// The plan, and each order's share of the bill. Until the run is closed, they follow its orders.
pub fn Run.outcome(self) -> (Plan, List<Money>) {
  claim if @closing is some(saved) {
    result == (saved.plan, saved.shares)
  } else {
    planning.is_best(result.0, @quantities(), @details.capacity)
      and (@orders.is_empty() or result.0.spaces.sum() == @details.capacity)
      and planning.spares_go_to_neediest(result.0.sheets, result.0.spaces, @quantities())
      and costs.is_fair(result.1, @details.price.units * result.0.sheets, @quantities())
  }

  if @closing is some(closing) { return (closing.plan, closing.shares) }
  plan = planning.best_plan(@quantities(), @details.capacity)
  shares = costs.split(costs.bill(@details.price, plan.sheets), @quantities())
  (plan, shares)
}

pub fn Run.position_of(self, dog_id: Str) -> Size? {
  @orders.find_where(order => order.dog_id == dog_id)
}

// Everyone who has an order, once each.
pub fn Run.handler_ids(self) -> Set<Text> {
  claim every id: Text {
    result.has(id) == @orders.any(order => order.handler_id == id)
  }

  Set.of(@orders.map(order => order.handler_id))
}
