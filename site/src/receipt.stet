// What a handler gets from a closed run.
import ../../src/handouts { Handout }
import ../../src/shown_run { ShownRun }
import ./portrait { DogName }
import ./run_facts
import ./wording

pub view Receipt(run: ShownRun, handout: Handout?) {
  live my_orders = run_facts.mine_on_sheet(run)

  <h2>"Your cards"</h2>
  if handout is some(mine) {
    <ul class="list">
      for order in @my_orders {
        <li style.align-items="center">
          <div><DogName card={order.card}/></div>
          {wording.cards_and_extra(order.printed, order.extra)}
        </li>
      }
    </ul>
    <p><strong>{wording.total(@my_orders, run.details)}</strong></p>
    <div class="row">
      <span class="badge" class.success={mine.is_paid} class.warning={not mine.is_paid}>
        if mine.is_paid { "Paid" } else { "Not paid yet" }
      </span>
      <span class="badge" class.success={mine.is_collected}>
        if mine.is_collected { "Picked up" } else { "Not picked up yet" }
      </span>
    </div>
  } else if run.had_waiting_list {
    // They may have ordered, and only waited.
    <p class="muted">"You have no cards in this run, and nothing to pay."</p>
  } else {
    <p class="muted">"You didn't order in this run."</p>
  }
}
