// The first screen, which has the runs that are taking orders, and then the closed ones.
import icons { Icon }
import locale
import extra/data_table
import ../../src/account
import ../../src/runs { ClosedRun }
import ../../src/shown_run { ShownRun }
import ./layout { Shell }
import ./run_facts
import ./run_status { RunStatus }
import ./sheet { SheetThumbnail }
import ./wording

view RunsScreen() at "/" in Shell {
  live all_runs = await Server.runs.list()
  live is_coordinator = await Server.account.is_coordinator()

  <title>"Print runs"</title>
  <header>
    <hgroup>
      <h1>"Print runs"</h1>
      <p>"The team's dogs share one sheet, and we print as few copies as will fill every order."</p>
    </hgroup>
    if @is_coordinator {
      <a class="button" href="/runs/new"><Icon name={icons.plus}/>"Open a run"</a>
    }
  </header>
  if @all_runs.open.is_empty() {
    <div class="empty">
      <Icon name={icons.dog}/>
      <p>"No run is taking orders right now."</p>
      <a href="/dogs">"Get your dog's card ready for the next one"</a>
    </div>
  }
  for run in @all_runs.open { <OpenRun run={run}/> }
  if not @all_runs.closed.is_empty() {
    <section><h2>"Closed runs"</h2><ClosedRuns closed={@all_runs.closed}/></section>
  }
}

view OpenRun(run: ShownRun) {
  live my_orders = run_facts.mine_on_sheet(run)
  live my_waiting = run.waiting.filter(order => order.is_mine)
  live room = run_facts.room_on_sheet(run)

  <article class="card open-run">
    <div class="stack">
      <RunStatus run={run}/>
      <hgroup>
        <h2><a href="/runs/{run.id}">{run.details.title}</a></h2>
        <p>{wording.spaces_and_rates(run.details)}</p>
      </hgroup>
      <p>
        "So far: {wording.dogs(run.lines.size)}, {wording.sheets(run.sheets)}, and {wording.room(@room)}."
      </p>
      if run.waiting_count > 0 { <p>"{wording.how_many_wait(run.waiting_count)}."</p> }
      if not @my_orders.is_empty() {
        <p><strong>{wording.total(@my_orders, run.details)}</strong></p>
      }
      for order in @my_waiting {
        <p class="waiting">
          <strong>"{order.card.name}'s order is waiting {order.reason.explanation()}."</strong>
        </p>
      }
      if not (@my_orders.is_empty() and @my_waiting.is_empty()) {
        <a class="button" href="/runs/{run.id}">"See your order"</a>
      } else if not run_facts.is_line_full(run) {
        <a class="button primary" href="/runs/{run.id}">"Order cards"</a>
      }
    </div>
    <SheetThumbnail run={run}/>
  </article>
}

view ClosedRuns(closed: List<ClosedRun>) {
  live columns = [
    data_table.column("title", "Run", cell_class: "wrap"),
    data_table.column("closed_at", "Closed"),
    data_table.column("dogs", "Dogs"),
    data_table.column("sheets", "Sheets"),
    data_table.column("my_cards", "Your cards"),
    data_table.column("my_share", "Your share"),
  ]
  live table = data_table.table(closed, run => run.id, @columns)

  <data_table.Table table={@table} label="Closed runs" id="closed">
    view cell(run, field) {
      match field {
        "title" => <a class="row-link" href="/runs/{run.id}">{run.title}</a>
        "closed_at" => "{locale.moment_date(run.closed_at)}"
        "my_share" => "{wording.money(run.my_share)}"
        else => "{@table.cell_text(run, field)}"
      }
    }
  </data_table.Table>
  if @table.page_count > 1 or @table.shown_query.page_size != data_table.Query {}.page_size {
    <data_table.Footer table={@table}/>
  }
}
