// What each handler gets from a run and owes for it, and whether that has been settled.
import calls
import fields
import server/backend { Staff, User }
import server/private_rows { Private }
import ../share/costs { Money }
import ./access
import ./account
import ./shown_run { ShownRun }
import ./state { Progress, State }

pub data HandoutId { run_id: Text, handler_id: Text }

pub data Handout {
  id: HandoutId,
  handler: Text,
  is_mine: Bool,
  dogs: Text,
  printed: Int,
  extra: Int,
  share: Money,
  is_paid: Bool,
  is_collected: Bool,
}

pub Handout is fields.Fields
pub HandoutId is fields.Fields

// A coordinator gets every handler's, and anyone else only their own.
export query list(user: User, db: State, run_id: Text) -> List<Handout> {
  run = access.run(db, run_id)
  lines = ShownRun(db, user, run_id, run).lines
  var handouts = List<Handout>()
  for handler_id in run.handler_ids() {
    progress = access.progress(db, user, run_id, handler_id) else continue
    theirs = lines.filter(line => run.handler_of(line.dog_id) == handler_id)
    handouts.push(Handout {
      id: HandoutId { run_id, handler_id },
      handler: account.name_of(db, handler_id),
      is_mine: handler_id == user.id,
      dogs: theirs.map(line => Text(line.card.name)).join(", "),
      printed: theirs.sum(line => line.printed),
      extra: theirs.sum(line => line.extra),
      share: theirs.sum(line => line.cost),
      is_paid: progress.is_paid,
      is_collected: progress.is_collected,
    })
  }

  handouts
}

export mutation set_paid(staff: Staff, edit db: State, id: HandoutId, is_paid: Bool) {
  progress = Progress { ..progress_to_change(db, staff, id), is_paid }
  db.progress.put((id.run_id, id.handler_id), Private(id.handler_id, progress))
}

export mutation set_collected(staff: Staff, edit db: State, id: HandoutId, is_collected: Bool) {
  progress = Progress { ..progress_to_change(db, staff, id), is_collected }
  db.progress.put((id.run_id, id.handler_id), Private(id.handler_id, progress))
}

fn progress_to_change(db: State, staff: Staff, id: HandoutId) -> Progress {
  run = access.run(db, id.run_id)
  if run.closing is none {
    fail calls.invalid("Close the run first, since shares can still change.")
  }

  if not run.handler_ids().has(id.handler_id) {
    fail calls.not_found("They didn't order in this run.")
  }

  access.progress(db, User.of_staff(staff), id.run_id, id.handler_id)
    else fail calls.forbidden("Only a coordinator can record that.")
}
