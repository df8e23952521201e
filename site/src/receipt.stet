// What a handler gets from a closed run.
import ../../src/shown_run { ShownRun }
import ./portrait { DogName }
import ./wording

pub view Receipt(run: ShownRun) {
  live my_lines = run.lines.filter(line => line.is_mine)

  <h2>"Your cards"</h2>
  if @my_lines.is_empty() {
    <p class="muted">"You didn't order in this run."</p>
  } else {
    <ul class="list">
      for line in @my_lines {
        <li>
          <div><DogName card={line.card}/></div>
          {wording.outcome(line.printed, line.extra)}
        </li>
      }
    </ul>
    <p><strong>{wording.total(@my_lines)}</strong></p>
  }
}
