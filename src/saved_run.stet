// A print run as it's saved.
import ../share/cards { Card }
import ../share/costs { Money }
import ../share/planning { Plan, Quantity }
import ../share/run_details { RunDetails }
import ../share/waiting { Limit, Lineup, Reason, Terms }

// An order has its own copy of the dog's card, so that a run's row holds all that's printed.
pub data Order {
  dog_id: Text,
  handler_id: Text,
  card: Card,
  quantity: Quantity,
  limit: Limit? = none,
  // Whether its handler has had the one mail about its leaving the sheet.
  was_mailed: Bool = false,
}

// The plan and each order's share of the bill are saved, so that even a later version of the app
// shows a closed run as it was printed. The shares include the shipping.
pub data Closing { at: Moment, plan: Plan, shares: List<Money>, had_waiting_list: Bool = false }
  where shares.size == plan.spaces.size

// `orders` is the run's line, which has them as they were placed. An open run's includes those that
// wait, and a closed run's is just its sheet.
pub data Run { details: RunDetails, orders: List<Order> = [], closing: Closing? = none }
  where (closing?.shares.size else orders.size) == orders.size

pub fn quantities_of(orders: [Order]) -> List<Quantity> {
  // The rules and the code both call this, so only these claims would notice a mistake in it.
  claim result.size == orders.size
  claim every i in 0..orders.size { result[i] == orders[i].quantity }

  orders.map(order => order.quantity)
}

// Everyone who has one of these orders, once each.
pub fn handlers_of(orders: [Order]) -> Set<Text> {
  claim every id: Text {
    result.has(id) == orders.any(order => order.handler_id == id)
  }

  Set.of(orders.map(order => order.handler_id))
}

pub fn Order.new(dog_id: Str, handler_id: Str, card: Card, terms: Terms) -> Order {
  Order { dog_id, handler_id, card, quantity: terms.quantity, limit: terms.limit }
}

pub fn Order.terms(self) -> Terms { Terms { quantity: @quantity, limit: @limit } }

pub fn Order.set_terms(edit self, terms: Terms) {
  (@quantity, @limit) = (terms.quantity, terms.limit)
}

// Whether these are alike in all that a handler decides.
pub fn Order.is_same_as(self, other: Order) -> Bool {
  // A new field won't compile until it's listed here.
  Order { dog_id, handler_id, card, quantity, limit, was_mailed: _ } = other
  @dog_id == dog_id
    and @handler_id == handler_id
    and @card == card
    and @quantity == quantity
    and @limit == limit
}

pub fn Run.position_of(self, dog_id: Str) -> Size? {
  @orders.find_where(order => order.dog_id == dog_id)
}

pub data WaitingOrder { order: Order, reason: Reason }

// What a run's line comes to. The plan and the shares are those of the orders on the sheet.
pub data Outcome {
  on_sheet: List<Order>,
  plan: Plan,
  shares: List<Money>,
  shipping: List<Money>,  // How much of each share is shipping.
  waiting: List<WaitingOrder> = [],
}

// The line, with only what decides who is on the sheet.
pub fn Run.line(self) -> List<Terms> {
  claim result.size == @orders.size
  claim every i in 0..@orders.size {
    result[i].quantity == @orders[i].quantity and result[i].limit == @orders[i].limit
  }

  @orders.map(order => order.terms())
}

// Until the run is closed, this follows its orders, its spaces and its rates.
pub fn Run.outcome(self) -> Outcome {
  claim if @closing is some(saved) {
    result == Outcome {
      on_sheet: @orders,
      plan: saved.plan,
      shares: saved.shares,
      shipping: result.shipping,
    }
  } else {
    quantities = quantities_of(result.on_sheet)
    planning.is_best(result.plan, quantities, @details.capacity)
      and (quantities.is_empty() or result.plan.spaces.sum() == @details.capacity)
      and planning.spares_go_to_neediest(result.plan.sheets, result.plan.spaces, quantities)
      and costs.is_fair(
        result.shares,
        @details.price.units * result.plan.sheets,
        @details.shipping else 0,
        quantities,
      )
  }

  claim if @closing is none {
    result.follows(@orders, waiting.sort_out(@line(), @details.capacity, @details.rates()))
  }

  claim result.shipping == costs.split_shipping(@details.shipping else 0, result.on_sheet.size)
  claim every it in result.waiting { @orders.has(it.order) }
  claim every order in result.on_sheet { @orders.has(order) }
  claim if @orders.all_distinct(order => order.dog_id) {
    result.on_sheet.all_distinct(order => order.dog_id) and every it in result.waiting {
      result.on_sheet.all(order => order.dog_id != it.order.dog_id)
    }
  }

  claim if @closing is none {
    every i in 0..result.on_sheet.size {
      if result.on_sheet[i].limit is some(limit) { result.shares[i] <= limit }
    }
  }

  rates = @details.rates()
  if @closing is some(closing) {
    shipping = costs.split_shipping(rates.shipping, @orders.size)
    return Outcome { on_sheet: @orders, plan: closing.plan, shares: closing.shares, shipping }
  }

  lineup = waiting.sort_out(@line(), @details.capacity, rates)
  on_sheet = lineup.on_sheet.map(at => @orders[at])
  prove quantities_of(on_sheet) == waiting.quantities_at(@line(), lineup.on_sheet)
  Outcome {
    on_sheet,
    plan: lineup.plan,
    shares: lineup.shares,
    shipping: costs.split_shipping(rates.shipping, lineup.on_sheet.size),
    waiting: lineup.waiting.map(((at, reason)) => WaitingOrder { order: @orders[at], reason }),
  }
}

// Whether this is the lineup, with each place in line replaced by the order that has it.
pub spec fn Outcome.follows(self, orders: [Order], lineup: Lineup) -> Bool {
  @plan == lineup.plan
    and @shares == lineup.shares
    and @on_sheet.size == lineup.on_sheet.size
    and @waiting.size == lineup.waiting.size
    and every i in 0..@on_sheet.size { orders.get(lineup.on_sheet[i]) == @on_sheet[i] }
    and every i in 0..@waiting.size {
      orders.get(lineup.waiting[i].0) == @waiting[i].order
        and lineup.waiting[i].1 == @waiting[i].reason
    }
}

pub fn Outcome.place_on_sheet(self, dog_id: Str) -> Size? {
  @on_sheet.find_where(order => order.dog_id == dog_id)
}

// This is none unless the dog has an order that waits.
pub fn Outcome.reason_to_wait(self, dog_id: Str) -> Reason? {
  @waiting.first_where(it => it.order.dog_id == dog_id)?.reason
}

// How many cards the order at this place on the sheet gets.
pub fn Outcome.printed(self, at: Size) -> Int { @plan.spaces[at] * @plan.sheets }
