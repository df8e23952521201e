// What a coordinator can do with a run.
import calls { Seen }
import icons { Icon }
import router
import widgets/dialog
import ../../src/runs
import ../../src/shown_run { ShownRun }
import ./wording

pub view RunButtons(run: ShownRun) {
  if run.closed_at is none {
    <OpenRunButtons run={run}/>
  } else {
    <a class="button primary" href="/runs/{run.id}/print">
      <Icon name={icons.printer}/>"Print the sheet"
    </a>
  }
}

view OpenRunButtons(run: ShownRun) {
  <a class="button" href="/runs/{run.id}/edit">"Edit run"</a>
  if run.lines.is_empty() and run.waiting_count == 0 {
    <DeleteButton run={run}/>
  } else {
    <button disabled={run.lines.is_empty()} on.click={await close(run)}>
      <Icon name={icons.lock}/>"Close run"
    </button>
  }
}

fn close(take run: ShownRun) {
  is_sure = await dialog.confirm(
    "Close {run.details.title}?",
    detail: "That's {wording.sheets(run.sheets)} for {wording.dogs(run.lines.size)}, at {wording.money(run.bill)}. No order or card in it can change afterward, and it can't be reopened.",
    accept: "Close for good",
  )

  // allow(unchecked-edit): This is the copy that the question quoted, which no refresh changes.
  if is_sure { await Server.runs.close(Seen.of(run)) }
}

view DeleteButton(run: ShownRun) {
  live decision = calls.deciding_on(run.details)

  <button
    on.click={
      if await dialog.confirm(
        "Delete {run.details.title}?",
        accept: "Delete",
        is_destructive: true,
      ) {
        await Server.runs.delete(run.id, @decision.seen)
        router.replace("/")
      }
    }
  >
    "Delete run"
  </button>
}
