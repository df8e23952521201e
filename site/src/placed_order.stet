// An order in an open run, whether it's on the sheet or waiting.
import ../../share/cards { Card }
import ../../share/run_details { RunDetails }
import ../../share/waiting { Terms }
import ../../src/shown_run { ShownOrder, ShownRun, ShownWaitingOrder }
import ./wording

pub data PlacedOrder { dog_id: Text, card: Card, terms: Terms, is_waiting: Bool, status: Text }

pub fn on_sheet(order: ShownOrder, details: RunDetails) -> PlacedOrder {
  share = wording.share(order.cost, order.shipping, details)
  PlacedOrder {
    dog_id: order.dog_id,
    card: order.card,
    terms: Terms { quantity: order.ordered, limit: order.limit },
    is_waiting: false,
    status: "Gets {wording.cards_and_extra(order.printed, order.extra)} for {share}.",
  }
}

pub fn waiting(order: ShownWaitingOrder) -> PlacedOrder {
  PlacedOrder {
    dog_id: order.dog_id,
    card: order.card,
    terms: Terms { quantity: order.ordered, limit: order.limit },
    is_waiting: true,
    status: "Waiting {order.reason.explanation()}. While it waits, it gets no cards and costs nothing.",
  }
}

pub fn find(run: ShownRun, dog_id: Str) -> PlacedOrder? {
  if run.lines.first_where(order => order.dog_id == dog_id) is some(order) {
    return on_sheet(order, run.details)
  }

  waiting(try run.waiting.first_where(order => order.dog_id == dog_id))
}
