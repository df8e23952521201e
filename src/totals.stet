// What one handler's orders on a sheet add up to.
import ../share/costs { Money }
import ./saved_run { Outcome }

pub data Totals { printed: Int = 0, extra: Int = 0, share: Money = 0 }

pub spec fn Totals.are_for(self, outcome: Outcome, handler_id: Str) -> Bool {
  @cover(outcome, handler_id, outcome.on_sheet.size)
}

// Whether these are the sums over that handler's orders, among the sheet's first `count`.
spec fn Totals.cover(self, outcome: Outcome, handler_id: Str, count: Int) -> Bool {
  Outcome { on_sheet, plan, shares, .. } = outcome
  theirs = range_list(0, count).filter(i => on_sheet[i].handler_id == handler_id)
  @printed == theirs.sum(i => plan.spaces[i] * plan.sheets)
    and @extra == @printed - theirs.sum(i => on_sheet[i].quantity)
    and @share.units == theirs.sum(i => shares[i].units)
}

pub fn Totals.new(outcome: Outcome, handler_id: Str) -> Totals {
  claim result.are_for(outcome, handler_id)

  var totals = Totals {}
  for i, order in outcome.on_sheet {
    invariant totals.cover(outcome, handler_id, i)

    if order.handler_id != handler_id { continue }
    totals.printed += outcome.printed(i)
    totals.extra += outcome.printed(i) - order.quantity
    totals.share += outcome.shares[i]
  }

  totals
}
