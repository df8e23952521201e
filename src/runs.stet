// Print runs, which everyone sees and coordinators look after.
import calls { Edit, Seen }
import server/backend { Staff, Tx, User }
import ../share/run_details { RunDetails }
import ./access
import ./state { Run, State }

pub data ShownRun { key id: Text, details: RunDetails }

fn shown(id: Str, run: Run) -> ShownRun { ShownRun { id, details: run.details } }

export query list(_: User, db: State) -> List<ShownRun> {
  access.runs_newest_first(db).map(((id, run)) => shown(id, run))
}

export query one(_: User, db: State, id: Text) -> ShownRun { shown(id, access.run(db, id)) }

export mutation open(_: Staff, edit db: State, edit tx: Tx, details: RunDetails) -> Text {
  id = tx.new_id()
  db.runs.insert(id, Run { details })
  id
}

export mutation change(
  _: Staff,
  edit db: State,
  id: Text,
  details: Edit<RunDetails>,
) -> RunDetails {
  var run = access.run(db, id)
  run.details = details.over(run.details)
  db.runs.put(id, run)
  run.details
}

export mutation delete(_: Staff, edit db: State, id: Text, seen: Seen<RunDetails>) {
  seen.check_unchanged(access.run(db, id).details)
  db.runs.remove(id)
}
