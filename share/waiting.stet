// Which of a run's orders are on its sheet, and why each of the others waits. This needs everyone's
// limits, so only the server can work it out.
import ./costs { Money, Price }
import ./planning { Capacity, Quantity }

// The most orders that a run's line holds, whether they're on the sheet or waiting.
pub const max_orders = 300

// The most that a handler will pay for an order.
pub type Limit = Money where 0 <= it <= 100_000, "Enter a limit from 0 to 100,000."

// What a handler asks for.
pub data Terms { quantity: Quantity, limit: Limit? = none }

pub type Reason = limit | full_sheet
pub type Standing = on_sheet | waiting(Reason)

// This follows a word such as "waiting".
pub table Reason.explanation(self) -> Str {
  :limit      => "because of its limit"
  :full_sheet => "because the sheet is full"
}

// A share that equals the limit is within it.
pub fn is_within(share: Money, limit: Limit?) -> Bool {
  most = limit else return true
  share <= most
}

// Where each order in the line stands, by the three steps in NOTES.md.
pub fn standings(line: [Terms], capacity: Capacity, price: Price) -> List<Standing> {
  var found = List.filled_by(line.size, at => {
    if at < capacity { Standing.on_sheet } else { Standing.waiting(:full_sheet) }
  })

  while next_to_set_aside(line, found, capacity, price) is some(at) {
    found[at] = :waiting(:limit)
    if found.find(:waiting(:full_sheet)) is some(next) { found[next] = :on_sheet }
  }

  while next_to_join(line, found, capacity, price) is some(at) { found[at] = :on_sheet }

  found
}

// The place in line of each order that's on the sheet.
pub fn places_on_sheet(standings: [Standing]) -> List<Size> {
  var places = List<Size>()
  for at, standing in standings {
    if standing is :on_sheet { places.push(at) }
  }

  places
}

// Of the orders on the sheet that are over their limits, the one with the lowest limit per card, or
// the latest of those.
fn next_to_set_aside(
  line: [Terms],
  standings: [Standing],
  capacity: Capacity,
  price: Price,
) -> Size? {
  places = places_on_sheet(standings)
  quantities = places.map(at => line[at].quantity)
  sheets = planning.best_plan(quantities, capacity).sheets
  shares = costs.split(costs.bill(price, sheets), quantities)
  var lowest: Size? = none
  for i, at in places {
    if is_within(shares[i], line[at].limit) { continue }
    if lowest is some(earlier) and offers_more_per_card(line[at], line[earlier]) { continue }
    lowest = at
  }

  lowest
}

// No limit is more than any limit.
fn offers_more_per_card(terms: Terms, other: Terms) -> Bool {
  other_limit = other.limit else return false
  limit = terms.limit else return true
  limit.units * other.quantity > other_limit.units * terms.quantity
}

// The earliest order that was set aside, and could join with nobody over their limit.
fn next_to_join(line: [Terms], standings: [Standing], capacity: Capacity, price: Price) -> Size? {
  if standings.count(standing => standing is :on_sheet) >= capacity { return none }
  for at, standing in standings {
    if standing is not :waiting(:limit) { continue }
    var trial: List<Standing> = copy standings
    trial[at] = :on_sheet
    if next_to_set_aside(line, trial, capacity, price) is none { return at }
  }

  none
}
