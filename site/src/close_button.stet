// Closing a run, and choosing what becomes of its waiting orders.
import calls { Seen }
import icons { Icon }
import widgets/dialog
import ../../share/run_details { RunDetails }
import ../../src/runs
import ../../src/shown_run { ShownRun }
import ./wording

data OtherRun { key id: Text, details: RunDetails }

// These are copies from when Close was pressed, which no refresh changes. So a change to the run
// stops the closing, and a chosen run that closes meanwhile can't turn into no choice at all.
data Question { run: ShownRun, other_runs: List<OtherRun> }

pub view CloseButton(run: ShownRun) {
  var question: Question? = none

  fn ask(take shown: ShownRun) {
    var other_runs = List<OtherRun>()
    if shown.waiting_count > 0 {
      all_runs = await Server.runs.list()
      other_runs = all_runs.open
        .filter(it => it.id != shown.id)
        .map(it => OtherRun { id: it.id, details: it.details })
    }

    @question = Question { run: shown, other_runs }
  }

  fn close(next_run_id: Text?) {
    asked = @question.take() else return

    // allow(unchecked-edit): This is the copy that the question quoted.
    await Server.runs.close(Seen.of(asked.run), next_run_id)
  }

  <button disabled={run.lines.is_empty()} on.click={await ask(run)}>
    <Icon name={icons.lock}/>"Close run"
  </button>
  if @question is some(question) {
    <CloseDialog question={question} on.accept={await close(value)} on.cancel={@question = none}/>
  }
}

view CloseDialog(question: Question, on.accept: Text?, on.cancel) {
  var chosen_id = ""
  live run = question.run

  <dialog.AlertDialog
    class="confirm"
    aria-labelledby="closing"
    aria-describedby="closing-detail"
    on.close={on.cancel()}
  >
    <h2 id="closing">"Close {@run.details.title}?"</h2>
    <p id="closing-detail">
      "That's {wording.sheets(@run.sheets)} for {wording.dogs(@run.lines.size)}, at {wording.money(@run.bill)}. No order or card in it can change afterward, and it can't be reopened."
      if @run.waiting_count > 0 {
        " " <strong>"{wording.how_many_wait(@run.waiting_count)}, and won't be printed."</strong>
      }
    </p>
    if not question.other_runs.is_empty() {
      <label>
        "Move waiting orders to"
        <select value={edit @chosen_id}>
          <option value="">"No run (they end)"</option>
          for other in question.other_runs {
            <option value={other.id}>
              "{other.details.title} ({wording.spaces_and_rates(other.details)})"
            </option>
          }
        </select>
      </label>
    } else if @run.waiting_count > 0 {
      <p>
        "No other run is open, so waiting orders will end. To keep them, open another run first."
      </p>
    }
    <div class="confirm-buttons">
      <button type="button" autofocus on.click={on.cancel()}>"Cancel"</button>
      <button
        type="button"
        class="primary"
        on.click={on.accept(if @chosen_id.is_empty() { none } else { @chosen_id })}
      >
        "Close for good"
      </button>
    </div>
  </dialog.AlertDialog>
}
