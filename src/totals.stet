// What one handler's orders in a run add up to.
import ../share/costs { Money }
import ./saved_run { Run }
import ./shown_run { ShownRun }

pub data Totals { printed: Int = 0, extra: Int = 0, share: Money = 0 }

pub spec fn Totals.are_for(self, run: Run, handler_id: Str) -> Bool {
  @cover(run, handler_id, run.orders.size)
}

// Whether these are the sums over that handler's orders, among the run's first `count`.
spec fn Totals.cover(self, run: Run, handler_id: Str, count: Int) -> Bool {
  (plan, shares) = run.outcome()
  theirs = range_list(0, count).filter(i => run.orders[i].handler_id == handler_id)
  @printed == theirs.sum(i => plan.spaces[i] * plan.sheets)
    and @extra == @printed - theirs.sum(i => run.orders[i].quantity)
    and @share.units == theirs.sum(i => shares[i].units)
}

// This reads the figures from `shown`, so that the plan isn't worked out again for each handler.
pub fn Totals.new(run: Run, shown: ShownRun, handler_id: Str) -> Totals {
  proved require shown.has_figures_of(run)
  claim if run.outcome() returns _ { result.are_for(run, handler_id) }

  var totals = Totals {}
  for i, line in shown.lines {
    invariant if run.outcome() returns _ { totals.cover(run, handler_id, i) }

    if run.orders[i].handler_id != handler_id { continue }
    totals.printed += line.printed
    totals.extra += line.extra
    totals.share += line.cost
  }

  totals
}
