// A closed run's sheet by itself, to print or to save as a PDF for the print shop.
import icons { Icon }
import ../../src/runs
import ./layout { Layout }
import ./sheet { Sheet }
import ./wording

view PrintScreen(id: Text) at "/runs/{id}/print" in Layout {
  live run = await Server.runs.one(id)

  <title>"{@run.details.title}, print {wording.sheets(@run.sheets)}"</title>
  <main class="flow">
    <header>
      <hgroup>
        if @run.closed_at is none {
          <h1>"This sheet isn't final"</h1>
          <p>"It can be printed once {@run.details.title} has been closed."</p>
        } else {
          <h1>"Print {wording.sheets(@run.sheets)} like this one"</h1>
          <p>
            "Only the cards are printed, scaled to fit the paper. For a print shop, save it as a PDF."
          </p>
        }
      </hgroup>
      <a class="button" href="/runs/{id}">"Back to the run"</a>
      if @run.closed_at is not none {
        <button class="primary" on.click={Window.print()}>
          <Icon name={icons.printer}/>"Print"
        </button>
      }
    </header>
    if @run.closed_at is not none { <Sheet run={@run}/> }
  </main>
}
