// Which of a run's orders are on its sheet, and why each of the others waits. This needs everyone's
// limits, so only the server can work it out.
import ./costs { Money, Rates }
import ./planning { Capacity, Plan, Quantity }

// The most orders that a run's line holds, whether they're on the sheet or waiting.
pub const max_orders = 300

// The most that a handler will pay for an order, shipping included.
pub type Limit = Money where 0 <= it <= 100_000, "Enter a limit from 0 to 100,000."

// What a handler asks for.
pub data Terms { quantity: Quantity, limit: Limit? = none }

pub type Reason = limit | full_sheet
pub type Standing = on_sheet | waiting(Reason)

// This follows a word such as "waiting".
pub table Reason.explanation(self) -> Str {
  :limit      => "because of its limit"
  :full_sheet => "because the sheet is full"
}

// Orders go by their places in line. The plan and the shares are those of the orders on the sheet.
pub data Lineup {
  on_sheet: List<Size>,
  plan: Plan,
  shares: List<Money>,
  waiting: List<(Size, Reason)>,
}

// This is the one way from a line to its sheet. `standings` claims that nobody waits needlessly.
pub fn sort_out(line: [Terms], capacity: Capacity, rates: Rates) -> Lineup {
  // Each order is either on the sheet or waiting, as its standing says.
  claim result.on_sheet == places_on_sheet(standings(line, capacity, rates))
  claim result.waiting == places_waiting(standings(line, capacity, rates))
  claim result.on_sheet.size <= capacity and result.on_sheet.all(at => at < line.size)
  claim result.plan == planning.best_plan(quantities_at(line, result.on_sheet), capacity)
  claim result.shares == costs.split(
    costs.printing(rates.price, result.plan.sheets),
    rates.shipping,
    quantities_at(line, result.on_sheet),
  )

  // Nobody's share is above their limit.
  claim every i in 0..result.on_sheet.size {
    if line[result.on_sheet[i]].limit is some(limit) { result.shares[i] <= limit }
  }

  found = standings(line, capacity, rates)
  on_sheet = places_on_sheet(found)
  Lineup {
    on_sheet,
    plan: planning.best_plan(quantities_at(line, on_sheet), capacity),
    shares: shares_of(quantities_at(line, on_sheet), capacity, rates),
    waiting: places_waiting(found),
  }
}

// If nobody was waiting, new orders that have to wait take nobody off the sheet. The new ones are
// those from `first_new` on.
pub proof fn waiting_takes_nobody_off(
  line: [Terms],
  first_new: Size,
  capacity: Capacity,
  rates: Rates,
) {
  require first_new <= line.size
  claim if sort_out(line[..first_new], capacity, rates) returns before
      and sort_out(line, capacity, rates) returns after
      and before.waiting.is_empty()
      and after.on_sheet.all(at => at < first_new) {
    every at in 0..first_new { after.on_sheet.has(at) }
  }

  // Any earlier orders that waited would be the first that were set aside. With them all back the
  // sheet would be as it was before, so step 3 would have let them join.
  earlier = line[..first_new]
  if sort_out(earlier, capacity, rates) returns before
      and sort_out(line, capacity, rates) returns after
      and before.waiting.is_empty()
      and after.on_sheet.all(at => at < first_new) {
    (was, now) = (standings(earlier, capacity, rates), standings(line, capacity, rates))
    if now[..first_new].find_last_where(standing => standing is not :on_sheet) is some(last) {
      // There's a free space, so none of them waits for a full sheet.
      prove count_on_sheet(now[first_new..]) == 0
      prove count_on_sheet(now[..first_new]) < first_new

      restored = joined_through(now, last)
      places_of_first(was, first_new)
      places_of_first(restored, first_new)
      prove identical(places_on_sheet(restored), places_on_sheet(was))
    }
  }
}

proof fn places_of_first(standings: [Standing], count: Size) {
  require count <= standings.size
  require every at in 0..standings.size { (standings[at] is :on_sheet) == (at < count) }
  claim places_on_sheet(standings).size == count
  claim every i in 0..count { places_on_sheet(standings)[i] == i }
}

// Whether there's a space for everyone whom these standings put on the sheet, with nobody's share
// above their limit.
spec fn is_workable(
  line: [Terms],
  standings: [Standing],
  capacity: Capacity,
  rates: Rates,
) -> Bool {
  places = places_on_sheet(standings)
  standings.size == line.size and places.size <= capacity and every i in 0..places.size {
    if line[places[i]].limit is some(limit) {
      shares_of(quantities_at(line, places), capacity, rates)[i] <= limit
    }
  }
}

// Where each order in the line stands, by the three steps in NOTES.md.
fn standings(line: [Terms], capacity: Capacity, rates: Rates) -> List<Standing> {
  claim is_workable(line, result, capacity, rates)

  // No order waits that could join the sheet.
  claim every at in 0..line.size {
    result[at] is :on_sheet or not is_workable(line, joined(result, at), capacity, rates)
  }

  // Nor do the earliest two that were set aside, if they could join together, or three, and so on.
  claim every last in 0..line.size {
    if result[last] is :waiting(:limit) {
      not is_workable(line, joined_through(result, last), capacity, rates)
    }
  }

  // An order is only said to wait for its limit if it has one, or for a full sheet if that's so.
  claim every at in 0..line.size {
    if result[at] is :waiting(:limit) { line[at].limit is not none }
  }

  claim if result.has(:waiting(:full_sheet)) { count_on_sheet(result) == capacity }
  claim terminates

  // Step 1
  var found = List<Standing>()
  for at in 0..line.size {
    invariant found.size == at and count_on_sheet(found) == min(at, capacity)
    invariant every i in 0..at {
      found[i] == if i < capacity { Standing.on_sheet } else { Standing.waiting(:full_sheet) }
    }

    found.push(if at < capacity { :on_sheet } else { :waiting(:full_sheet) })
  }

  // Step 2. Going back to step 1 comes to giving the freed space to the next in line.
  while next_to_set_aside(line, found, capacity, rates) is some(at) {
    invariant is_in_progress(line, found, capacity)
    decreases found.count(standing => standing is not :waiting(:limit))

    found[at] = :waiting(:limit)
    if found.find(:waiting(:full_sheet)) is some(next) { found[next] = :on_sheet }
  }

  // Step 3
  loop {
    invariant is_in_progress(line, found, capacity) and is_workable(line, found, capacity, rates)
    decreases capacity - count_on_sheet(found)

    if next_to_join(line, found, capacity, rates) is some(at) {
      found = joined(found, at)
    } else if last_of_next_group(line, found, capacity, rates) is some(last) {
      found = joined_through(found, last)
    } else {
      return found
    }
  }
}

// What's true between any two steps.
spec fn is_in_progress(line: [Terms], standings: [Standing], capacity: Capacity) -> Bool {
  standings.size == line.size
    and count_on_sheet(standings) <= capacity
    and (count_on_sheet(standings) == capacity or not standings.has(:waiting(:full_sheet)))
    and every at in 0..line.size {
      if standings[at] is :waiting(:limit) { line[at].limit is not none }
    }
}

fn count_on_sheet(standings: [Standing]) -> Int {
  standings.count(standing => standing is :on_sheet)
}

// The place in line of each order that's on the sheet.
fn places_on_sheet(standings: [Standing]) -> List<Size> {
  claim result.size == count_on_sheet(standings)
  claim every at in result { at < standings.size and standings[at] is :on_sheet }
  claim every at in 0..standings.size {
    if standings[at] is :on_sheet { result.has(at) }
  }

  claim every i in 0..result.size {
    every j in 0..i { result[j] < result[i] }
  }

  claim never panics

  var places = List<Size>()
  for at, standing in standings {
    if standing is :on_sheet { places.push(at) }
  }

  places
}

// The place in line of each order that waits, and why it does.
fn places_waiting(standings: [Standing]) -> List<(Size, Reason)> {
  claim result.size == standings.size - count_on_sheet(standings)
  claim every (at, reason) in result { at < standings.size and standings[at] == :waiting(reason) }
  claim every i in 0..result.size {
    every j in 0..i { result[j].0 < result[i].0 }
  }

  var places = List<(Size, Reason)>()
  for at, standing in standings {
    if standing is :waiting(reason) { places.push((at, reason)) }
  }

  places
}

fn joined(standings: [Standing], at: Size) -> List<Standing> {
  require at < standings.size
  claim result.size == standings.size and result[at] is :on_sheet
  claim every i in 0..standings.size { i == at or result[i] == standings[i] }
  claim standings[at] is :on_sheet or count_on_sheet(result) == count_on_sheet(standings) + 1

  var changed: List<Standing> = copy standings
  changed[at] = :on_sheet
  changed
}

// Puts every order that was set aside on the sheet, as far down the line as `last`.
fn joined_through(standings: [Standing], last: Size) -> List<Standing> {
  require last < standings.size
  claim result.size == standings.size
  claim every i in 0..standings.size {
    result[i]
      == if i <= last and standings[i] is :waiting(:limit) {
        Standing.on_sheet
      } else {
        standings[i]
      }
  }

  claim if standings[last] is :waiting(:limit) {
    count_on_sheet(result) > count_on_sheet(standings)
  }

  var changed: List<Standing> = copy standings
  for at in 0..=last {
    if changed[at] is :waiting(:limit) { changed[at] = :on_sheet }
  }

  changed
}

pub fn quantities_at(line: [Terms], places: [Size]) -> List<Quantity> {
  require places.all(at => at < line.size)
  claim result.size == places.size
  claim every i in 0..places.size { result[i] == line[places[i]].quantity }

  places.map(at => line[at].quantity)
}

// What orders of these sizes would each pay, if they had the sheet to themselves.
fn shares_of(quantities: [Quantity], capacity: Capacity, rates: Rates) -> List<Money> {
  require quantities.size <= capacity
  claim result.size == quantities.size

  sheets = planning.best_plan(quantities, capacity).sheets
  costs.split(costs.printing(rates.price, sheets), rates.shipping, quantities)
}

// Of the orders on the sheet that are over their limits, the one with the lowest limit per card, or
// the latest of those.
fn next_to_set_aside(
  line: [Terms],
  standings: [Standing],
  capacity: Capacity,
  rates: Rates,
) -> Size? {
  require standings.size == line.size and count_on_sheet(standings) <= capacity
  claim (result is none) == is_workable(line, standings, capacity, rates)
  claim if result is some(at) {
    at < line.size and standings[at] is :on_sheet and line[at].limit is not none
  }

  places = places_on_sheet(standings)
  shares = shares_of(quantities_at(line, places), capacity, rates)
  var lowest: Size? = none
  for i, at in places {
    invariant (lowest is none) == every j in 0..i {
      if line[places[j]].limit is some(limit) { shares[j] <= limit }
    }

    invariant if lowest is some(earlier) { places.has(earlier) and line[earlier].limit is not none }

    limit = line[at].limit else continue
    if shares[i] <= limit { continue }
    if lowest is some(earlier) and offers_more_per_card(line[at], line[earlier]) { continue }
    lowest = at
  }

  lowest
}

// No limit is more than any limit.
fn offers_more_per_card(terms: Terms, other: Terms) -> Bool {
  other_limit = other.limit else return false
  limit = terms.limit else return true
  limit.units * other.quantity > other_limit.units * terms.quantity
}

// The earliest order that was set aside, and could join with nobody over their limit.
fn next_to_join(line: [Terms], standings: [Standing], capacity: Capacity, rates: Rates) -> Size? {
  require standings.size == line.size
  claim match result {
    some(at) => at < line.size
      and standings[at] is :waiting(:limit)
      and is_workable(line, joined(standings, at), capacity, rates)
    none => every at in 0..line.size {
      if standings[at] is :waiting(:limit) {
        not is_workable(line, joined(standings, at), capacity, rates)
      }
    }
  }

  if count_on_sheet(standings) >= capacity { return none }
  for at, standing in standings {
    if standing is not :waiting(:limit) { continue }
    if next_to_set_aside(line, joined(standings, at), capacity, rates) is none { return at }
  }

  none
}

// The last of the fewest orders that could join together, taking those that were set aside from the
// earliest on.
fn last_of_next_group(
  line: [Terms],
  standings: [Standing],
  capacity: Capacity,
  rates: Rates,
) -> Size? {
  require standings.size == line.size
  claim match result {
    some(last) => last < line.size
      and standings[last] is :waiting(:limit)
      and is_workable(line, joined_through(standings, last), capacity, rates)
    none => every last in 0..line.size {
      if standings[last] is :waiting(:limit) {
        not is_workable(line, joined_through(standings, last), capacity, rates)
      }
    }
  }

  for last, standing in standings {
    if standing is not :waiting(:limit) { continue }
    tried = joined_through(standings, last)
    if count_on_sheet(tried) > capacity { continue }
    if next_to_set_aside(line, tried, capacity, rates) is none { return last }
  }

  none
}
