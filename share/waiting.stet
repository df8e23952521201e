// Which of a run's orders are on its sheet, and why each of the others waits. This needs everyone's
// limits, so only the server can work it out. `sort_out` is the way in, and `standings` has the
// three steps. Each step then has a section of its own.
part waiting_proofs

import ./costs { Money, Rates }
import ./planning { Capacity, Plan, Quantity }

// The most orders that a run's line holds, whether they're on the sheet or waiting.
pub const max_orders = 300

// The most that a handler will pay for an order, shipping included.
pub type Limit = Money where 0 <= it <= 100_000, "Enter a limit from 0 to 100,000."

// What a handler asks for.
pub data Terms { quantity: Quantity, limit: Limit? = none }

pub type Reason = limit | full_sheet
pub type Standing = on_sheet | waiting(Reason)

// This follows a word such as "waiting".
pub table Reason.explanation(self) -> Str {
  :limit      => "because of its limit"
  :full_sheet => "because the sheet is full"
}

// Orders go by their places in line. The plan and the shares are those of the orders on the sheet.
pub data Lineup {
  on_sheet: List<Size>,
  plan: Plan,
  shares: List<Money>,
  waiting: List<(Size, Reason)>,
}

// This is the one way from a line to its sheet. `standings` claims that nobody waits needlessly.
pub fn sort_out(line: [Terms], capacity: Capacity, rates: Rates) -> Lineup {
  // Each order is either on the sheet or waiting, as its standing says.
  claim result.on_sheet == places_on_sheet(standings(line, capacity, rates))
  claim result.waiting == places_waiting(standings(line, capacity, rates))
  claim result.on_sheet.size <= capacity and result.on_sheet.all(at => at < line.size)
  claim result.plan == planning.best_plan(quantities_at(line, result.on_sheet), capacity)
  claim result.shares == costs.split(
    costs.printing(rates.price, result.plan.sheets),
    rates.shipping,
    quantities_at(line, result.on_sheet),
  )

  // Nobody's share is above their limit.
  claim every i in 0..result.on_sheet.size {
    if line[result.on_sheet[i]].limit is some(limit) { result.shares[i] <= limit }
  }

  found = standings(line, capacity, rates)
  on_sheet = places_on_sheet(found)
  quantities = quantities_at(line, on_sheet)
  plan = planning.best_plan(quantities, capacity)
  shares = shares_under(plan, quantities, rates)
  Lineup { on_sheet, plan, shares, waiting: places_waiting(found) }
}

// Where each order in the line stands, by the three steps in NOTES.md.
fn standings(line: [Terms], capacity: Capacity, rates: Rates) -> List<Standing> {
  claim is_workable(line, result, capacity, rates)

  // No order waits that could join the sheet.
  claim every at in 0..line.size {
    result[at] is :on_sheet or not is_workable(line, joined(result, at, :alone), capacity, rates)
  }

  // Nor do the earliest two that were set aside, if they could join together, or three, and so on.
  claim every last in 0..line.size {
    if result[last] is :waiting(:limit) {
      not is_workable(line, joined(result, last, :with_all_earlier), capacity, rates)
    }
  }

  // An order is only said to wait for its limit if it has one, or for a full sheet if that's so.
  claim every at in 0..line.size {
    if result[at] is :waiting(:limit) { line[at].limit is not none }
  }

  claim if result.has(:waiting(:full_sheet)) { count_on_sheet(result) == capacity }
  claim terminates

  first_come = fill_from_the_front(line, capacity)
  within_limits = set_aside_until_within_limits(line, first_come, capacity, rates)
  let_set_aside_rejoin(line, within_limits, capacity, rates)
}

// ## Step 1: the earliest orders get the spaces

fn fill_from_the_front(line: [Terms], capacity: Capacity) -> List<Standing> {
  claim is_in_progress(line, result, capacity)
  claim terminates

  var found = List<Standing>()
  for at in 0..line.size {
    invariant found.size == at and count_on_sheet(found) == min(at, capacity)
    invariant every i in 0..at {
      found[i] == if i < capacity { Standing.on_sheet } else { Standing.waiting(:full_sheet) }
    }

    found.push(if at < capacity { :on_sheet } else { :waiting(:full_sheet) })
  }

  found
}

// ## Step 2: orders that are over their limits are set aside, one at a time

fn set_aside_until_within_limits(
  line: [Terms],
  start: [Standing],
  capacity: Capacity,
  rates: Rates,
) -> List<Standing> {
  proved require is_in_progress(line, start, capacity)
  claim is_in_progress(line, result, capacity) and is_workable(line, result, capacity, rates)
  claim terminates

  var found: List<Standing> = copy start
  while next_to_set_aside(line, found, capacity, rates) is some(at) {
    invariant is_in_progress(line, found, capacity)
    decreases found.count(standing => standing is not :waiting(:limit))

    // Going back to step 1 comes to giving the freed space to the next in line.
    found[at] = :waiting(:limit)
    if found.find(:waiting(:full_sheet)) is some(next) { found[next] = :on_sheet }
  }

  found
}

// Of the orders on the sheet that are over their limits, the one with the lowest limit per card, or
// the latest of those.
fn next_to_set_aside(
  line: [Terms],
  standings: [Standing],
  capacity: Capacity,
  rates: Rates,
) -> Size? {
  require standings.size == line.size and count_on_sheet(standings) <= capacity
  claim (result is none) == is_workable(line, standings, capacity, rates)
  claim if result is some(at) {
    at < line.size and standings[at] is :on_sheet and line[at].limit is not none
  }

  places = places_on_sheet(standings)
  shares = shares_of(quantities_at(line, places), capacity, rates)
  var lowest: Size? = none
  for i, at in places {
    invariant (lowest is none) == every j in 0..i {
      if line[places[j]].limit is some(limit) { shares[j] <= limit }
    }

    invariant if lowest is some(earlier) { places.has(earlier) and line[earlier].limit is not none }

    limit = line[at].limit else continue
    if shares[i] <= limit { continue }
    if lowest is some(earlier) and offers_more_per_card(line[at], line[earlier]) { continue }
    lowest = at
  }

  lowest
}

// No limit is more than any limit.
fn offers_more_per_card(terms: Terms, other: Terms) -> Bool {
  other_limit = other.limit else return false
  limit = terms.limit else return true
  limit.units * other.quantity > other_limit.units * terms.quantity
}

// ## Step 3: orders that were set aside rejoin if they can

fn let_set_aside_rejoin(
  line: [Terms],
  start: [Standing],
  capacity: Capacity,
  rates: Rates,
) -> List<Standing> {
  proved require is_in_progress(line, start, capacity)
  claim is_in_progress(line, result, capacity)
  claim if is_workable(line, start, capacity, rates) { is_workable(line, result, capacity, rates) }
  claim none_can_rejoin(:alone, line, result, capacity, rates)
  claim none_can_rejoin(:with_all_earlier, line, result, capacity, rates)
  claim terminates

  var found: List<Standing> = copy start
  loop {
    invariant is_in_progress(line, found, capacity)
    invariant if is_workable(line, start, capacity, rates) {
      is_workable(line, found, capacity, rates)
    }

    decreases capacity - count_on_sheet(found)

    found = after_rejoining(:alone, line, found, capacity, rates)
      else after_rejoining(:with_all_earlier, line, found, capacity, rates)
      else return found
  }
}

// An order comes back by itself, or else together with every earlier one that was set aside.
type Rejoining = alone | with_all_earlier

// Brings back the earliest order that can come back in this way, or returns none if none can.
fn after_rejoining(
  way: Rejoining,
  line: [Terms],
  standings: [Standing],
  capacity: Capacity,
  rates: Rates,
) -> List<Standing>? {
  proved require is_in_progress(line, standings, capacity)
  claim match result {
    some(after) => is_in_progress(line, after, capacity)
      and is_workable(line, after, capacity, rates)
      and count_on_sheet(after) > count_on_sheet(standings)
    none => none_can_rejoin(way, line, standings, capacity, rates)
  }

  if count_on_sheet(standings) >= capacity { return none }
  for at, standing in standings {
    if standing is not :waiting(:limit) { continue }
    tried = joined(standings, at, way)
    if suits_everyone(line, tried, capacity, rates) { return tried }
  }

  none
}

// `is_workable` as code that runs. Step 2 finds an order to set aside whenever any is over its
// limit, so if it finds none, nobody is.
fn suits_everyone(line: [Terms], standings: [Standing], capacity: Capacity, rates: Rates) -> Bool {
  require standings.size == line.size
  claim result == is_workable(line, standings, capacity, rates)

  count_on_sheet(standings) <= capacity
    and next_to_set_aside(line, standings, capacity, rates) is none
}

// The standings if the order at this place came back in this way.
fn joined(standings: [Standing], at: Size, way: Rejoining) -> List<Standing> {
  require at < standings.size
  claim result.size == standings.size
  claim every i in 0..standings.size {
    comes_along = way is :with_all_earlier and i < at and standings[i] is :waiting(:limit)
    result[i] == if i == at or comes_along { Standing.on_sheet } else { standings[i] }
  }

  claim standings[at] is :on_sheet or count_on_sheet(result) > count_on_sheet(standings)

  var changed: List<Standing> = copy standings
  changed[at] = :on_sheet
  if way is :alone { return changed }
  for earlier in 0..at {
    if changed[earlier] is :waiting(:limit) { changed[earlier] = :on_sheet }
  }

  changed
}

// ## What the steps share

// What orders of these sizes would each pay, if they had the sheet to themselves.
fn shares_of(quantities: [Quantity], capacity: Capacity, rates: Rates) -> List<Money> {
  require quantities.size <= capacity
  claim result.size == quantities.size

  shares_under(planning.best_plan(quantities, capacity), quantities, rates)
}

fn shares_under(plan: Plan, quantities: [Quantity], rates: Rates) -> List<Money> {
  costs.split(costs.printing(rates.price, plan.sheets), rates.shipping, quantities)
}

pub fn quantities_at(line: [Terms], places: [Size]) -> List<Quantity> {
  require places.all(at => at < line.size)
  claim result.size == places.size
  claim every i in 0..places.size { result[i] == line[places[i]].quantity }

  places.map(at => line[at].quantity)
}

fn count_on_sheet(standings: [Standing]) -> Int {
  standings.count(standing => standing is :on_sheet)
}

// The place in line of each order that's on the sheet.
fn places_on_sheet(standings: [Standing]) -> List<Size> {
  claim result.size == count_on_sheet(standings)
  claim every at in result { at < standings.size and standings[at] is :on_sheet }
  claim every at in 0..standings.size {
    if standings[at] is :on_sheet { result.has(at) }
  }

  claim every i in 0..result.size {
    every j in 0..i { result[j] < result[i] }
  }

  claim never panics

  var places = List<Size>()
  for at, standing in standings {
    if standing is :on_sheet { places.push(at) }
  }

  places
}

// The place in line of each order that waits, and why it does.
fn places_waiting(standings: [Standing]) -> List<(Size, Reason)> {
  claim result.size == standings.size - count_on_sheet(standings)
  claim every (at, reason) in result { at < standings.size and standings[at] == :waiting(reason) }
  claim every i in 0..result.size {
    every j in 0..i { result[j].0 < result[i].0 }
  }

  var places = List<(Size, Reason)>()
  for at, standing in standings {
    if standing is :waiting(reason) { places.push((at, reason)) }
  }

  places
}
