// A run as one person sees it, with its plan and its shares worked out.
//
// These records are the routes' replies, so their fields can't be renamed. Three of them differ
// from the words that are used elsewhere. `lines` is the orders on the sheet, and not the run's
// line, which includes those that wait. An order's `cost` is its share, and `ordered` is its
// quantity.
import fields
import server/backend { User }
import ../share/cards { Card }
import ../share/costs { Money }
import ../share/planning { Capacity, Quantity, SheetCount }
import ../share/run_details { RunDetails }
import ../share/waiting { Limit, Reason }
import ./access
import ./roles { Role }
import ./saved_run { Outcome, Run }
import ./state { State }

// An order that's on the sheet.
pub data ShownOrder {
  key dog_id: Text,
  card: Card,
  handler: Text?,
  is_mine: Bool,
  ordered: Quantity,
  limit: Limit?,  // None too for someone who may not see it.
  spaces: Capacity,
  printed: Int,
  extra: Int,
  cost: Money,
  shipping: Money,  // How much of the share is shipping.
}

pub ShownOrder is fields.Fields

pub data ShownWaitingOrder {
  key dog_id: Text,
  card: Card,
  handler: Text?,
  is_mine: Bool,
  ordered: Quantity,
  limit: Limit?,
  reason: Reason,
}

pub ShownWaitingOrder is fields.Fields

pub data ShownRun {
  key id: Text,
  details: RunDetails,
  closed_at: Moment?,
  sheets: SheetCount,
  bill: Money,
  lines: List<ShownOrder>,
  waiting: List<ShownWaitingOrder>,  // Just those that this person may see.
  waiting_count: Int,
  had_waiting_list: Bool,  // Whether it closed with orders waiting.
}

// Whether these are the orders on the run's sheet, with the figures that follow from its outcome.
pub spec fn ShownRun.has_figures_of(self, run: Run) -> Bool {
  Outcome { on_sheet, plan, shares, shipping, .. } = run.outcome()
  @details == run.details
    and @closed_at == run.closing?.at
    and @sheets == plan.sheets
    and @bill.units
      == run.details.price.units * plan.sheets
        + if on_sheet.is_empty() { 0 } else { run.details.shipping?.units else 0 }
    and @lines.size == on_sheet.size
    and every i in 0..@lines.size {
      (shown, order) = (@lines[i], on_sheet[i])
      shown.dog_id == order.dog_id
        and shown.card == order.card
        and shown.ordered == order.quantity
        and shown.spaces == plan.spaces[i]
        and shown.printed == plan.spaces[i] * plan.sheets
        and shown.extra == shown.printed - order.quantity
        and shown.cost == shares[i]
        and shown.shipping == shipping[i]
    }
}

// Whether it also has just those limits, waiting orders and names that the user may see.
pub spec fn ShownRun.shows(self, run: Run, user: User) -> Bool {
  (outcome, is_coordinator) = (run.outcome(), user.role >= Role.coordinator.rank())
  visible = outcome.waiting.filter(it => is_coordinator or it.order.handler_id == user.id)
  @has_figures_of(run)
    and every i in 0..@lines.size {
      (shown, order) = (@lines[i], outcome.on_sheet[i])
      shown.is_mine == (order.handler_id == user.id)
        and (shown.handler is none or is_coordinator)
        and shown.limit == if shown.is_mine or is_coordinator { order.limit } else { none }
    }
    and @had_waiting_list == (run.closing?.had_waiting_list else false)
    and @waiting_count == outcome.waiting.size
    and @waiting.size == visible.size
    and every i in 0..@waiting.size {
      (shown, order) = (@waiting[i], visible[i].order)
      shown.dog_id == order.dog_id
        and shown.card == order.card
        and shown.ordered == order.quantity
        and shown.limit == order.limit
        and shown.reason == visible[i].reason
        and shown.is_mine == (order.handler_id == user.id)
        and (shown.handler is none or is_coordinator)
    }
}

pub fn ShownRun.new(db: State, user: User, id: Str, run: Run) -> ShownRun {
  claim result.id == id and result.shows(run, user)

  // While a run is open, nobody is promised too few cards, and the shares that are shown cover the
  // bill that's shown.
  claim if run.closing is none {
    every shown in result.lines { shown.printed >= shown.ordered and shown.cost >= 0 }
      and result.lines.sum(shown => shown.cost.units) == result.bill.units
  }

  claim if run.closing is none {
    every shown in result.lines {
      if shown.limit is some(limit) { shown.cost <= limit }
    }
  }

  // Nobody is billed for shipping nothing. Otherwise the charge is collected exactly once, and
  // nobody pays over a cent more of it than anyone else.
  claim if run.closing is none and result.lines.is_empty() { result.bill == 0 }
  claim result.lines.is_empty()
    or result.lines.sum(shown => shown.shipping.units) == (run.details.shipping?.units else 0)
  claim every a in result.lines {
    every b in result.lines { a.shipping.units - b.shipping.units <= 1 }
  }

  outcome = run.outcome()
  var on_sheet = List<ShownOrder>()
  for i, order in outcome.on_sheet {
    printed = outcome.printed(i)
    on_sheet.push(ShownOrder {
      dog_id: order.dog_id,
      card: order.card,
      handler: access.handler_name(db, user, order),
      is_mine: access.is_own(user, order),
      ordered: order.quantity,
      limit: access.limit(user, order),
      spaces: outcome.plan.spaces[i],
      printed,
      extra: printed - order.quantity,
      cost: outcome.shares[i],
      shipping: outcome.shipping[i],
    })
  }

  visible = outcome.waiting.filter(it => access.may_see_in_full(user, it.order))
  shown_waiting = visible.map(it => ShownWaitingOrder {
    dog_id: it.order.dog_id,
    card: it.order.card,
    handler: access.handler_name(db, user, it.order),
    is_mine: access.is_own(user, it.order),
    ordered: it.order.quantity,
    limit: it.order.limit,
    reason: it.reason,
  })

  ShownRun {
    id,
    details: run.details,
    closed_at: run.closing?.at,
    sheets: outcome.plan.sheets,
    bill: costs.bill(run.details.rates(), outcome.plan.sheets, outcome.on_sheet.size),
    lines: on_sheet,
    waiting: shown_waiting,
    waiting_count: outcome.waiting.size,
    had_waiting_list: run.closing?.had_waiting_list else false,
  }
}
