// What the server replies and what a screen shows, in forms that a test can compare.
import test_tabs { BrowserTab, css }
import server/scenarios { TestClient }
import ../handouts { Handout }
import ../runs

// ## Replies

// The sheet count, and each dog's spaces and extra cards.
pub fn layout_of(viewer: TestClient, run_id: Str) -> Text {
  run = viewer.send(Server.runs.one(run_id))
  dogs = run.lines.map(order => "{order.card.name} {order.spaces} +{order.extra}")
  "{run.sheets} sheets: {dogs.join(", ")}"
}

// Who is on the sheet and what they pay, and then the waiting orders that the viewer may see.
pub fn line_of(viewer: TestClient, run_id: Str) -> Text {
  run = viewer.send(Server.runs.one(run_id))
  on_sheet = run.lines.map(order => "{order.card.name} ${order.cost}")
  others = run.waiting.map(order => "{order.card.name} waits ({order.reason.name})")
  "{run.sheets} sheets: {(on_sheet + others).join(", ")}"
}

pub fn first_handout(viewer: TestClient, run_id: Str) -> Handout {
  copy viewer.send(Server.handouts.list(run_id))[0]
}

// ## Screens

// The totals at the top of a run's screen.
pub fn figures(tab: BrowserTab) -> Text { tab.texts(css(".stats dd")).join(" | ") }

pub fn rows(tab: BrowserTab, table_id: Str) -> List<Text> {
  cells = tab.texts(css("#{table_id} tbody td"))
  cells.chunks(tab.count(css("#{table_id} thead th"))).map(row => row.join(" | "))
}

pub fn cards_on_sheet(tab: BrowserTab) -> Text { tab.texts(css(".sheet .name")).join(" ") }

// Stet shows a failure in a field, at a form's end, or at the foot of the window.
pub fn complaints(tab: BrowserTab) -> List<Text> {
  tab.texts(css(".field-error, .form-error, #notices > *")).filter(text => not text.is_empty())
}
