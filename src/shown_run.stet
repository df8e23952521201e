// A run as one person sees it, with its plan and its costs worked out.
import fields
import server/backend { User }
import ../share/cards { Card }
import ../share/costs { Money }
import ../share/planning { Capacity, Quantity, SheetCount }
import ../share/run_details { RunDetails }
import ./access
import ./saved_run { Run }
import ./state { State }

// One dog's part in a run.
pub data Line {
  key dog_id: Text,
  card: Card,
  handler: Text?,
  is_mine: Bool,
  ordered: Quantity,
  spaces: Capacity,
  printed: Int,
  extra: Int,
  cost: Money,
}

pub Line is fields.Fields

pub data ShownRun {
  key id: Text,
  details: RunDetails,
  closed_at: Moment?,
  sheets: SheetCount,
  bill: Money,
  lines: List<Line>,
}

pub fn ShownRun.new(db: State, user: User, id: Str, run: Run) -> ShownRun {
  (plan, shares) = run.outcome()
  bill = costs.bill(run.details.price, plan.sheets)
  var lines = List<Line>()
  for i, order in run.orders {
    printed = plan.spaces[i] * plan.sheets
    lines.push(Line {
      dog_id: order.dog_id,
      card: order.card,
      handler: access.handler_name(db, user, order),
      is_mine: access.is_own(user, order),
      ordered: order.quantity,
      spaces: plan.spaces[i],
      printed,
      extra: printed - order.quantity,
      cost: shares[i],
    })
  }

  ShownRun {
    id,
    details: run.details,
    closed_at: run.closing?.at,
    sheets: plan.sheets,
    bill,
    lines,
  }
}
