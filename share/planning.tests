expect best_plan([], 12) == Plan { sheets: 0, spaces: [] }
expect best_plan([100], 10) == Plan { sheets: 10, spaces: [10] }
expect best_plan([101], 10) == Plan { sheets: 11, spaces: [10] }

// 180 cards would fit on 18 sheets, but a dog can't have part of a space.
expect best_plan([100, 50, 30], 10) == Plan { sheets: 20, spaces: [5, 3, 2] }

// On a full sheet each dog has one space, so the largest order decides.
expect best_plan([5, 400, 20], 3) == Plan { sheets: 400, spaces: [1, 1, 1] }

test "a spare space goes to the dog with the fewest for its order, or else to the earliest" {
  expect best_plan([1, 3], 8) == Plan { sheets: 1, spaces: [2, 6] }
  expect best_plan([10, 10, 10], 7) == Plan { sheets: 5, spaces: [3, 2, 2] }
  expect best_plan([9, 10, 10], 7) == Plan { sheets: 5, spaces: [2, 3, 2] }
}

test "the largest orders fit the largest and the smallest sheet" {
  quantities: List<Quantity> = List.filled(200, Quantity(10_000))
  expect best_plan(quantities, 200).sheets == 10_000
  expect best_plan([10_000], 1) == Plan { sheets: 10_000, spaces: [1] }
  expect best_plan([10_000], 200) == Plan { sheets: 50, spaces: [200] }
}

// Tries every way to give each order at least one space.
fn fewest_by_trying_all(quantities: [Quantity], free: Int) -> Int {
  first = quantities.first() else return 0
  var fewest = Int.max_value()
  for spaces in 1..=free - (quantities.size - 1) {
    for_the_rest = fewest_by_trying_all(quantities[1..], free - spaces)
    fewest = min(fewest, max((first + spaces - 1) / spaces, for_the_rest))
  }

  fewest
}

type FewSpaces = Int where 1 <= it <= 12

test "it prints as few sheets as trying every layout does" (
  orders: List<Quantity>,
  capacity: FewSpaces,
) {
  quantities = orders[..min(orders.size, capacity)]
  expect best_plan(quantities, capacity).sheets == fewest_by_trying_all(quantities, capacity)
}
