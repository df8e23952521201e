// What a coordinator can do with a run.
import calls
import icons { Icon }
import router
import widgets/dialog
import ../../src/runs
import ../../src/shown_run { ShownRun }
import ./close_button { CloseButton }

pub view RunButtons(run: ShownRun) {
  if run.closed_at is none {
    <OpenRunButtons run={run}/>
  } else {
    <a class="button primary" href="/runs/{run.id}/print">
      <Icon name={icons.printer}/>"Print the sheet"
    </a>
  }
}

view OpenRunButtons(run: ShownRun) {
  <a class="button" href="/runs/{run.id}/edit">"Edit run"</a>
  if run.lines.is_empty() and run.waiting_count == 0 {
    <DeleteButton run={run}/>
  } else {
    <CloseButton run={run}/>
  }
}

view DeleteButton(run: ShownRun) {
  live decision = calls.deciding_on(run.details)

  <button
    on.click={
      if await dialog.confirm(
        "Delete {run.details.title}?",
        accept: "Delete",
        is_destructive: true,
      ) {
        await Server.runs.delete(run.id, @decision.seen)
        router.replace("/")
      }
    }
  >
    "Delete run"
  </button>
}
