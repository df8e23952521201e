// One print run.
import calls
import router
import extra/zoomable { Zoomable }
import widgets/dialog
import ../../src/account
import ../../src/dogs
import ../../src/runs
import ../../src/shown_run { ShownRun }
import ./layout { Shell }
import ./lines_table { LinesTable }
import ./order_panel { OrderPanel }
import ./run_figures { RunFigures, why_this_many }
import ./run_status { RunStatus }
import ./sheet { Sheet }
import ./wording

view RunScreen(id: Text) at "/runs/{id}" in Shell {
  live run = await Server.runs.one(id)
  live my_dogs = await Server.dogs.mine()
  live is_coordinator = await Server.account.is_coordinator()

  <title>{@run.details.title}</title>
  <header>
    <hgroup>
      <h1>{@run.details.title}</h1>
      <p class="row">
        <RunStatus details={@run.details}/> <span>{wording.terms(@run.details)}</span>
      </p>
    </hgroup>
    if @is_coordinator { <CoordinatorButtons run={@run}/> }
  </header>
  if not @run.details.note.is_blank() { <p class="alert note">{@run.details.note}</p> }
  <RunFigures run={@run}/>
  <div class="sheet-and-order">
    <aside class="card stack"><OrderPanel run={@run} my_dogs={@my_dogs}/></aside>
    <figure>
      <div class="paper"><Zoomable label="The sheet"><Sheet run={@run}/></Zoomable></div>
      <figcaption class="muted">{why_this_many(@run)}</figcaption>
    </figure>
  </div>
  <section>
    <h2>"Every dog's order"</h2>
    <LinesTable run={@run} is_coordinator={@is_coordinator}/>
  </section>
}

view CoordinatorButtons(run: ShownRun) {
  <a class="button" href="/runs/{run.id}/edit">"Edit run"</a>
  if run.lines.is_empty() { <DeleteButton run={run}/> }
}

view DeleteButton(run: ShownRun) {
  live decision = calls.deciding_on(run.details)

  <button
    on.click={
      if await dialog.confirm(
        "Delete {run.details.title}?",
        accept: "Delete",
        is_destructive: true,
      ) {
        await Server.runs.delete(run.id, @decision.seen)
        router.replace("/")
      }
    }
  >
    "Delete run"
  </button>
}
