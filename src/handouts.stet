// What each handler gets from a run and owes for it, and whether that has been settled.
import calls
import fields
import server/backend { Staff, User }
import server/members { Members }
import server/private_rows { Private }
import ../share/costs { Money }
import ./access
import ./account
import ./roles { Role }
import ./saved_run { Outcome, handlers_of }
import ./state { database, Progress, State }
import ./totals { Totals }

pub data HandoutId { run_id: Text, handler_id: Text }

pub data Handout {
  id: HandoutId,
  handler: Text,
  email: Text,  // This tells apart two handlers who have the same name.
  is_mine: Bool,
  dogs: Text,
  dog_ids: List<Text>,
  printed: Int,
  extra: Int,
  share: Money,
  is_paid: Bool,
  is_collected: Bool,
}

pub Handout is fields.Fields
pub HandoutId is fields.Fields

spec fn Handout.adds_up(self, outcome: Outcome) -> Bool {
  Totals { printed: @printed, extra: @extra, share: @share }.are_for(outcome, @id.handler_id)
}

spec fn times_listed(handouts: [Handout], handler_id: Str) -> Int {
  handouts.count(handout => handout.id.handler_id == handler_id)
}

spec fn may_see(user: User, handler_id: Str) -> Bool {
  handler_id == user.id or user.role >= Role.coordinator.rank()
}

export query list(user: User, run_id: Text) -> List<Handout> {
  claim if succeeds { visible_to(user, _, _, run_id) returned result }

  // The accounts are read second, so that they include everyone who has ordered.
  db = database.state()
  visible_to(user, db, database.members(), run_id)
}

// A coordinator gets that of every handler on the sheet, and anyone else only their own.
fn visible_to(user: User, db: State, accounts: Members, run_id: Text) -> List<Handout> {
  claim succeeds == (db.runs.row(run_id) is not none)
  claim if succeeds and db.runs.row(run_id) is some(run) {
    every handout in result { handout.adds_up(run.outcome()) }
  }

  // A row has its own handler's address, so nobody but a coordinator is sent anyone else's.
  claim if succeeds {
    every handout in result {
      handout.email == accounts.get(handout.id.handler_id)?.name
        and may_see(user, handout.id.handler_id)
    }
  }

  // Each handler whom the user may see is listed once, so no share is missed or counted twice.
  claim if succeeds and db.runs.row(run_id) is some(run) {
    every id: Text {
      times_listed(result, id)
        == if run.outcome().on_sheet.any(order => order.handler_id == id) and may_see(user, id) {
          1
        } else {
          0
        }
    }
  }

  outcome = access.run(db, run_id).outcome()
  var handouts = List<Handout>()
  handler_ids = handlers_of(outcome.on_sheet)
  for handler_id in handler_ids {
    invariant every id: Text {
      times_listed(handouts, id)
        == if handler_ids.has(id) and not _rest.has(id) and may_see(user, id) { 1 } else { 0 }
    }

    invariant every handout in handouts { handout.adds_up(outcome) }

    progress = access.progress(db, user, run_id, handler_id) else continue
    theirs = outcome.on_sheet.filter(order => order.handler_id == handler_id)
    Totals { printed, extra, share } = Totals(outcome, handler_id)
    handouts.push(Handout {
      id: HandoutId { run_id, handler_id },
      handler: account.name_of(db, handler_id),
      email: account.email_of(accounts, handler_id),
      is_mine: handler_id == user.id,
      dogs: theirs.map(order => Text(order.card.name)).join(", "),
      dog_ids: theirs.map(order => order.dog_id),
      printed,
      extra,
      share,
      is_paid: progress.is_paid,
      is_collected: progress.is_collected,
    })
  }

  handouts
}

export mutation set_paid(staff: Staff, edit db: State, id: HandoutId, is_paid: Bool) {
  change_progress(edit db, staff, id, progress => { progress.is_paid = is_paid })
}

export mutation set_collected(staff: Staff, edit db: State, id: HandoutId, is_collected: Bool) {
  change_progress(edit db, staff, id, progress => { progress.is_collected = is_collected })
}

fn change_progress(edit db: State, staff: Staff, id: HandoutId, change: fn(edit Progress)) {
  run = access.run(db, id.run_id)
  if run.closing is none {
    fail calls.invalid("Close the run first, since shares can still change.")
  }

  if not handlers_of(run.orders).has(id.handler_id) {
    fail calls.not_found("They didn't order in this run.")
  }

  var progress = access.progress(db, User.of_staff(staff), id.run_id, id.handler_id)
    else fail calls.forbidden("Only a coordinator can record that.")
  change(edit progress)
  db.progress.put((id.run_id, id.handler_id), Private(id.handler_id, progress))
}
