// One print run.
import extra/zoomable { Zoomable }
import ../../src/account
import ../../src/dogs
import ../../src/handouts
import ../../src/runs
import ./handouts_table { HandoutsTable }
import ./layout { Shell }
import ./on_sheet_table { OnSheetTable }
import ./order_panel { OrderPanel }
import ./receipt { Receipt }
import ./run_buttons { RunButtons }
import ./run_figures { RunFigures, why_this_many }
import ./run_status { RunStatus }
import ./sheet { Sheet }
import ./waiting_table { WaitingTable }
import ./wording

view RunScreen(id: Text) at "/runs/{id}" in Shell {
  live run = await Server.runs.one(id)
  live handouts = await Server.handouts.list(id)
  live my_dogs = await Server.dogs.mine()
  live is_coordinator = await Server.account.is_coordinator()
  live is_open = @run.closed_at is none

  <title>{@run.details.title}</title>
  <header>
    <hgroup>
      <h1>{@run.details.title}</h1>
      <p class="row">
        <RunStatus run={@run}/> <span>{wording.spaces_and_rates(@run.details)}</span>
      </p>
    </hgroup>
    if @is_coordinator { <RunButtons run={@run}/> }
  </header>
  if not @run.details.note.is_blank() { <p class="alert note">{@run.details.note}</p> }
  <RunFigures run={@run}/>
  <div class="sheet-and-order">
    <aside class="card stack">
      if @is_open {
        <OrderPanel run={@run} my_dogs={@my_dogs}/>
      } else {
        <Receipt run={@run} handout={@handouts.first_where(it => it.is_mine)}/>
      }
    </aside>
    <figure>
      <div class="paper"><Zoomable label="The sheet"><Sheet run={@run}/></Zoomable></div>
      <figcaption class="muted">{why_this_many(@run)}</figcaption>
    </figure>
  </div>
  if @run.waiting_count > 0 {
    <section>
      <h2>"Waiting list"</h2>
      <p class="muted">
        "{wording.how_many_wait(@run.waiting_count)}. A waiting order gets no cards, pays nothing, and isn't in the sheet's figures."
      </p>
      if @is_coordinator { <WaitingTable run={@run}/> }
    </section>
  }
  if @is_coordinator and not @handouts.is_empty() {
    <section>
      <h2>"By handler"</h2>
      <HandoutsTable handouts={@handouts} is_closed={not @is_open}/>
    </section>
  }
  <section>
    <h2>
      if @run.waiting_count == 0 { "Every dog's order" } else { "Orders on the sheet" }
    </h2>
    <OnSheetTable run={@run} handouts={@handouts} is_coordinator={@is_coordinator}/>
  </section>
}
