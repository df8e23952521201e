// An order in an open run, whether it's on the sheet or waiting.
import ../../share/cards { Card }
import ../../share/run_details { RunDetails }
import ../../share/waiting { Terms }
import ../../src/shown_run { Line, ShownRun, WaitingLine }
import ./wording

pub data PlacedOrder { dog_id: Text, card: Card, terms: Terms, is_waiting: Bool, status: Text }

pub fn on_sheet(line: Line, details: RunDetails) -> PlacedOrder {
  cost = wording.cost(line.cost, line.shipping, details)
  PlacedOrder {
    dog_id: line.dog_id,
    card: line.card,
    terms: Terms { quantity: line.ordered, limit: line.limit },
    is_waiting: false,
    status: "Gets {wording.outcome(line.printed, line.extra)} for {cost}.",
  }
}

pub fn waiting(line: WaitingLine) -> PlacedOrder {
  PlacedOrder {
    dog_id: line.dog_id,
    card: line.card,
    terms: Terms { quantity: line.ordered, limit: line.limit },
    is_waiting: true,
    status: "Waiting {line.reason.explanation()}. While it waits, it gets no cards and costs nothing.",
  }
}

pub fn find(run: ShownRun, dog_id: Str) -> PlacedOrder? {
  if run.lines.first_where(line => line.dog_id == dog_id) is some(line) {
    return on_sheet(line, run.details)
  }

  waiting(try run.waiting.first_where(line => line.dog_id == dog_id))
}
