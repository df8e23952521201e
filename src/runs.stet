// Print runs, which everyone sees and coordinators look after.
import calls { Edit, Seen }
import fields
import server/backend { Staff, Tx, User }
import ../share/costs { Money }
import ../share/run_details { RunDetails }
import ./access
import ./moving
import ./notices { Fate }
import ./open_runs
import ./shown_run { ShownRun }
import ./saved_run { Closing, Outcome, Run }
import ./state { State }
import ./totals { Totals }

// A closed run in brief, since there come to be many.
pub data ClosedRun {
  id: Text,
  title: Text,
  closed_at: Moment,
  dogs: Int,
  sheets: Int,
  my_cards: Int,
  my_share: Money,
}

pub ClosedRun is fields.Fields

fn ClosedRun.new(user: User, id: Str, run: Run, closing: Closing) -> ClosedRun {
  mine = Totals(run.outcome(), user.id)
  ClosedRun {
    id,
    title: run.details.title,
    closed_at: closing.at,
    dogs: run.orders.size,
    sheets: closing.plan.sheets,
    my_cards: mine.printed,
    my_share: mine.share,
  }
}

spec fn ClosedRun.sums_up(self, run: Run, user: User) -> Bool {
  run.closing is some(closing)
    and @dogs == run.orders.size
    and @sheets == closing.plan.sheets
    and any mine: Totals {
      mine.are_for(run.outcome(), user.id) and @my_cards == mine.printed and @my_share == mine.share
    }
}

pub data RunList { open: List<ShownRun> = [], closed: List<ClosedRun> = [] }

export query list(user: User, db: State) -> RunList {
  claim succeeds and result.open.size + result.closed.size == db.runs.size()
  claim if succeeds {
    every shown in result.open {
      db.runs.row(shown.id) is some(run)
        and run.closing is none
        and if run.outcome() returns _ { shown.shows(run, user) }
    }
  }

  claim if succeeds {
    every brief in result.closed {
      db.runs.row(brief.id) is some(run) and brief.sums_up(run, user)
    }
  }

  var found = RunList {}
  for (id, run) in access.runs_newest_first(db) {
    invariant every listed in found.open {
      db.runs.row(listed.id) is some(saved)
        and saved.closing is none
        and if saved.outcome() returns _ { listed.shows(saved, user) }
    }

    match run.closing {
      some(closing) => found.closed.push(ClosedRun(user, id, run, closing))
      none => found.open.push(ShownRun(db, user, id, run))
    }
  }

  found
}

export query one(user: User, db: State, id: Text) -> ShownRun {
  claim succeeds == (db.runs.row(id) is not none)
  claim if succeeds {
    db.runs.row(id) is some(run) and result.id == id and result.shows(run, user)
  }

  found = access.run(db, id)
  prove db.runs.row(id) is some(saved) and identical(saved, found)
  ShownRun(db, user, id, found)
}

export mutation open(_: Staff, edit db: State, edit tx: Tx, details: RunDetails) -> Text {
  id = tx.new_id()
  db.runs.insert(id, Run { details })
  id
}

export mutation change(
  _: Staff,
  edit db: State,
  edit tx: Tx,
  id: Text,
  details: Edit<RunDetails>,
) -> RunDetails {
  var run = access.run_to_change(db, id)
  new_details = details.over(run.details)
  dogs = run.outcome().on_sheet.size
  if new_details.capacity < dogs {
    fail calls.invalid(
      "{dogs} dogs are on the sheet, and each needs a space.",
      field: "details.capacity",
    )
  }

  run.details = new_details
  open_runs.save(edit db, edit tx, id, run)
  new_details
}

// `seen` is the whole run as the coordinator was shown it, with its limits and waiting orders, so
// an order that has just arrived or changed can't be printed, paid for or left out unseen. The
// waiting orders move to the next run, or end if there's none.
export mutation close(
  staff: Staff,
  edit db: State,
  edit tx: Tx,
  seen: Seen<ShownRun>,
  next_run_id: Text? = none,
) {
  // What's saved for the printer is what the coordinator was shown.
  claim if succeeds {
    db.runs.row(seen.value.id) is some(run)
      and run.closing is not none
      and ShownRun { ..seen.value, closed_at: run.closing?.at }.has_figures_of(run)
  }

  id = seen.value.id
  run = access.run_to_change(db, id)
  seen.check_unchanged(
    ShownRun(db, User.of_staff(staff), id, run),
    message: "The run has just changed, so it's still open. Look it over, and close it again.",
  )
  Outcome { on_sheet, plan, shares, waiting, .. } = run.outcome()
  if on_sheet.is_empty() { fail calls.invalid("There's nothing to print yet.") }

  closing = Closing { at: tx.now, plan, shares, had_waiting_list: not waiting.is_empty() }
  closed = Run { ..run, orders: on_sheet, closing }
  db.runs.put(id, closed)
  fates = match next_run_id {
    some(next_id) => moving.move_orders(edit db, edit tx, waiting, next_id)
    none => waiting.map(it => (it.order, Fate.ended))
  }

  notices.run_closed(edit tx, id, closed, fates)
}

export mutation delete(_: Staff, edit db: State, id: Text, seen: Seen<RunDetails>) {
  run = access.run_to_change(db, id)
  seen.check_unchanged(run.details)
  if not run.orders.is_empty() {
    fail calls.invalid("This run has orders, so it can't be deleted.")
  }

  db.runs.remove(id)
}
