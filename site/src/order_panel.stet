// Where a handler orders cards for each of their dogs, while a run is open.
import editing { Draft }
import ../../share/waiting { Terms }
import ../../src/dogs { OwnDog }
import ../../src/orders
import ../../src/shown_run { ShownRun }
import ./order_preview { OrderPreview }
import ./placed_order { PlacedOrder }
import ./portrait { DogName }
import ./run_facts
import ./withdraw_button { WithdrawButton }
import ./wording

pub view OrderPanel(run: ShownRun, my_dogs: List<OwnDog>) {
  live my_orders = run_facts.mine_on_sheet(run)

  <h2>"Your order"</h2>
  if my_dogs.is_empty() {
    <p>"Add your dog and design a card, and then come back here to order."</p>
    <a class="button primary" href="/dogs/new?run={run.id}">"Add your dog"</a>
  }
  if not my_dogs.is_empty() {
    included = if run.details.has_shipping() { ", shipping included" } else { "" }
    <p class="muted">
      "A limit is the most that you'll pay for an order{included}. If its share would be more, the order waits."
    </p>
  }
  for dog in my_dogs {
    <div class="dog" tabindex="-1">
      if placed_order.find(run, dog.id) is some(order) {
        <OrderEditor run={run} order={order}/>
      } else {
        <NewOrder run={run} dog={dog}/>
      }
    </div>
  }
  if not @my_orders.is_empty() {
    <div>
      <p><strong>{wording.total(@my_orders, run.details)}</strong></p>
      <p class="muted">"Your extras and your share can change until the run closes."</p>
    </div>
  }
}

view NewOrder(run: ShownRun, dog: OwnDog) {
  var draft = Draft<Terms>.blank()

  <form
    edits={edit @draft}
    key={dog.id}
    on.submit={await Server.orders.place(run.id, dog.id, form)}
  >
    <DogName card={dog.card}/>
    if run_facts.is_line_full(run) {
      <p class="muted">"There's no room for {dog.card.name}, unless someone withdraws."</p>
    } else {
      <TermsFields name={dog.card.name} terms={edit @draft}/>
      <div class="row">
        <button class="primary" aria-label="Order for {dog.card.name}">"Order"</button>
      </div>
      <output>
        if @draft.value() is some(terms) {
          <OrderPreview run={run} dog_id={dog.id} terms={terms}/>
        }
      </output>
    }
  </form>
}

// One view serves both on the sheet and off it, so what's being typed stays if the order moves.
view OrderEditor(run: ShownRun, order: PlacedOrder) {
  var draft = Draft.of(order.terms)
  live is_edited = @draft.value() != order.terms
  live is_settled = not (@is_edited or order.is_waiting)

  <form
    edits={edit @draft}
    key={order.dog_id}
    on.submit={await Server.orders.change(run.id, order.dog_id, form)}
  >
    <div class="row">
      <DogName card={order.card}/>
      <span class="badge end" class.success={@is_settled} class.warning={not @is_settled}>
        if @is_edited { "Not saved yet" } else if order.is_waiting { "Waiting" } else { "Ordered" }
      </span>
    </div>
    <TermsFields name={order.card.name} terms={edit @draft}/>
    <div class="row">
      <button class.primary={@is_edited} aria-label="Update {order.card.name}'s order">
        "Update"
      </button>
      <WithdrawButton run_id={run.id} order={order} verb="Withdraw"/>
    </div>
    <output>
      if not @is_edited {
        "{order.status}"
      } else if @draft.value() is some(terms) {
        <OrderPreview run={run} dog_id={order.dog_id} terms={terms}/>
      }
    </output>
  </form>
}

view TermsFields(name: Str, edit terms: Draft<Terms>) {
  <div class="terms">
    <div>
      <label>
        "Cards"
        <input
          aria-label="Cards for {name}"
          inputmode="numeric"
          value={edit @terms.quantity}
          required
        />
      </label>
    </div>
    <div>
      <label>
        "Limit ($)"
        <input
          aria-label="Limit ($) for {name}"
          inputmode="decimal"
          placeholder="None"
          value={edit @terms.limit}
        />
      </label>
    </div>
  </div>
}
