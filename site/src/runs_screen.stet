// The first screen, which lists the print runs.
import icons { Icon }
import ../../src/account
import ../../src/runs
import ./layout { Shell }
import ./run_status { RunStatus }
import ./wording

view RunsScreen() at "/" in Shell {
  live all_runs = await Server.runs.list()
  live is_coordinator = await Server.account.is_coordinator()

  <title>"Print runs"</title>
  <header>
    <hgroup>
      <h1>"Print runs"</h1>
      <p>"The team's dogs share one sheet, and we print as few copies as will fill every order."</p>
    </hgroup>
    if @is_coordinator {
      <a class="button primary" href="/runs/new"><Icon name={icons.plus}/>"Open a run"</a>
    }
  </header>
  if @all_runs.is_empty() { <p class="empty">"No run is taking orders right now."</p> }
  for run in @all_runs {
    <article class="card stack">
      <h2><a href="/runs/{run.id}">{run.details.title}</a></h2>
      <RunStatus details={run.details}/>
      <p class="muted">{wording.terms(run.details)}</p>
    </article>
  }
}
