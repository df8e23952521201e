// Sharing one sheet's spaces among the orders, so that the fewest sheets fill them all.

const max_capacity = 200
const max_quantity = 10_000

// How many cards fit on a sheet.
pub type Capacity = Int where 1 <= it <= max_capacity, "Enter a number from 1 to 200."

// How many cards are ordered for a dog.
pub type Quantity = Int where 1 <= it <= max_quantity, "Order from 1 to 10,000 cards."

pub type SheetCount = Int where 0 <= it <= max_quantity

// `spaces` has each order's number of spaces, in the same order as the quantities.
pub data Plan { sheets: SheetCount, spaces: List<Capacity> }

// Whether a sheet has room for these spaces, and that many copies of it fill every order.
pub spec fn fills(sheets: Int, spaces: [Int], quantities: [Quantity], capacity: Capacity) -> Bool {
  spaces.size == quantities.size
    and spaces.sum() <= capacity
    and every i in 0..quantities.size { spaces[i] * sheets >= quantities[i] }
}

// Whether the plan fills every order, and one sheet less would need more spaces than there are.
// `no_plan_uses_fewer_sheets` shows that this deserves its name.
pub spec fn is_best(plan: Plan, quantities: [Quantity], capacity: Capacity) -> Bool {
  quantities.size <= capacity
    and fills(plan.sheets, plan.spaces, quantities, capacity)
    and (plan.sheets == 0) == quantities.is_empty()
    and (plan.sheets <= 1 or spaces_needed(quantities, plan.sheets - 1) > capacity)
}

// Whether the order at `i` has fewer spaces for its size than the one at `j`, or as few and was
// placed no later.
spec fn is_needier(i: Int, i_spaces: Int, j: Int, j_spaces: Int, quantities: [Quantity]) -> Bool {
  require 0 <= i < quantities.size and 0 <= j < quantities.size

  i_spaces * quantities[j] < j_spaces * quantities[i]
    or (i_spaces * quantities[j] == j_spaces * quantities[i] and i <= j)
}

// Whether every order that could do without one of its spaces would then be the neediest of all.
pub spec fn spares_go_to_neediest(sheets: Int, spaces: [Capacity], quantities: [Quantity]) -> Bool {
  spaces.size == quantities.size and every i in 0..spaces.size {
    if (spaces[i] - 1) * sheets >= quantities[i] {
      every j in 0..spaces.size { is_needier(i, spaces[i] - 1, j, spaces[j], quantities) }
    }
  }
}

// `is_best` as code that runs, for checking a plan before it's saved.
pub fn Plan.is_best_for(self, quantities: [Quantity], capacity: Capacity) -> Bool {
  claim result == is_best(self, quantities, capacity)

  if quantities.size > capacity or @spaces.size != quantities.size { return false }
  for i, quantity in quantities {
    if @spaces[i] * @sheets < quantity { return false }
  }

  @spaces.sum() <= capacity
    and (@sheets == 0) == quantities.is_empty()
    and (@sheets <= 1 or spaces_needed(quantities, @sheets - 1) > capacity)
}

pub fn best_plan(quantities: [Quantity], capacity: Capacity) -> Plan {
  require quantities.size <= capacity
  claim is_best(result, quantities, capacity)
  claim never panics
  claim terminates

  // No paper that's paid for is left blank.
  claim quantities.is_empty() or result.spaces.sum() == capacity
  claim spares_go_to_neediest(result.sheets, result.spaces, quantities)

  // Nobody gets fewer cards than someone who ordered less.
  claim every i in 0..quantities.size {
    every j in 0..quantities.size {
      if quantities[i] > quantities[j] { result.spaces[i] >= result.spaces[j] }
    }
  }

  if quantities.is_empty() { return Plan { sheets: 0, spaces: [] } }
  sheets = fewest_sheets(quantities, capacity)
  var spaces = quantities.map(quantity => Capacity(quantity.ceil_div(sheets)))
  for used in spaces_needed(quantities, sheets)..capacity {
    invariant spaces.size == quantities.size and spaces.sum() == used
    invariant every i in 0..spaces.size { spaces[i] * sheets >= quantities[i] }
    invariant spares_go_to_neediest(sheets, spaces, quantities)

    next = neediest(quantities, spaces)
    proof sum_without(spaces, next, n => n)
    spaces[next] += 1
  }

  Plan { sheets, spaces }
}

// How many spaces a sheet would need for this many copies of it to fill every order.
pub fn spaces_needed(quantities: [Quantity], sheets: Int) -> Int {
  require sheets >= 1 and quantities.size <= max_capacity

  quantities.sum(quantity => quantity.ceil_div(sheets))
}

// More sheets never need more spaces, so a binary search finds the fewest that fit. With
// `max_quantity` sheets, one space is enough for any dog.
fn fewest_sheets(quantities: [Quantity], capacity: Capacity) -> SheetCount {
  require quantities.size <= capacity
  claim result >= 1 and spaces_needed(quantities, result) <= capacity
  claim result == 1 or spaces_needed(quantities, result - 1) > capacity

  var too_few = 0, enough = max_quantity
  while enough - too_few > 1 {
    middle = (too_few + enough) / 2
    if spaces_needed(quantities, middle) <= capacity { enough = middle } else { too_few = middle }
  }

  enough
}

// The position of the order that has the fewest spaces for its size, or the earliest of those.
fn neediest(quantities: [Quantity], spaces: [Capacity]) -> Int {
  require quantities.size == spaces.size and not quantities.is_empty()
  claim 0 <= result < quantities.size
  claim every j in 0..spaces.size { is_needier(result, spaces[result], j, spaces[j], quantities) }

  var found = 0
  for i, quantity in quantities {
    invariant 0 <= found < quantities.size and found <= i
    invariant every j in 0..i { is_needier(found, spaces[found], j, spaces[j], quantities) }

    if spaces[i] * quantities[found] < spaces[found] * quantity { found = i }
  }

  found
}

// However else the spaces might be shared, filling every order takes at least as many sheets.
pub proof fn no_plan_uses_fewer_sheets(
  plan: Plan,
  quantities: [Quantity],
  capacity: Capacity,
  rival_sheets: Size,
  rival_spaces: [Int],
) {
  require is_best(plan, quantities, capacity)
    and fills(rival_sheets, rival_spaces, quantities, capacity)
  claim plan.sheets <= rival_sheets

  // A rival with fewer sheets would also fill the orders with one sheet less than ours, and no
  // sheet has the spaces for that.
  if rival_sheets < plan.sheets {
    prove rival_spaces[0] * rival_sheets >= quantities[0]
    prove every i in 0..quantities.size { rival_spaces[i] * (plan.sheets - 1) >= quantities[i] }
    needs_at_least(quantities, plan.sheets - 1, rival_spaces)
  }
}

proof fn needs_at_least(quantities: [Quantity], sheets: Int, spaces: [Int]) {
  require sheets >= 1 and spaces.size == quantities.size <= max_capacity
  require every i in 0..quantities.size { spaces[i] * sheets >= quantities[i] }
  claim spaces_needed(quantities, sheets) <= spaces.sum()

  if not quantities.is_empty() { needs_at_least(quantities[1..], sheets, spaces[1..]) }
}
