import random
import ./costs { Price, Shipping }
import ./models { letter, model_letters }

fn order(quantity: Quantity, limit: Limit? = none) -> Terms { Terms { quantity, limit } }

// A letter for each order: S is on the sheet, L waits for its limit, and F for a full sheet.
fn letters(line: [Terms], capacity: Capacity, price: Price, shipping: Shipping = 0) -> Text {
  standings(line, capacity, Rates { price, shipping }).map(letter).join("")
}

expect letters([], 3, 1) == ""
expect letters([order(100), order(100), order(50)], 2, 1) == "SSF"
expect letters([order(100, 0), order(100), order(50), order(5)], 2, 1) == "LSSF"
expect letters([order(100, 0), order(100, 0)], 2, 0) == "SS"

test "a share that equals its limit is within it, and the odd cent counts" {
  expect letters([order(100, 66.67), order(100), order(100, 66.66)], 4, 2) == "SSS"
  expect letters([order(100, 66.66), order(100), order(100, 66.66)], 4, 2) == "LSS"
}

test "of equal limits per card, the latest is set aside first" {
  nine = List.filled(9, order(100, 30))
  expect letters(nine + [order(100)], 10, 2.40) == "SSSSSSSSSS"
  expect letters(nine + [order(1_000)], 10, 2.40) == "SSSSLLLLLS"
}

test "the lowest limit per card is set aside first, and not the lowest limit" {
  expect letters([order(100, 45), order(110, 46), order(200)], 3, 1) == "SLS"
}

test "an order that was set aside joins again if it can" {
  expect letters([order(100, 40), order(100, 160), order(200, 80)], 3, 1) == "LSS"
}

test "a higher price can set aside everyone who has a limit" {
  line = [order(100, 40), order(100, 45), order(200)]
  expect letters(line, 3, 1) == "LSS" and letters(line, 3, 1.50) == "LLS"
  expect letters(line[..2], 3, 1.50) == "LL"
}

test "a limit covers the order's shipping too, to the odd cent" {
  line = [order(100, 70.01), order(100), order(100, 69.99)]
  expect letters(line, 4, 2, shipping: 10) == "SSS"
  expect letters(line, 4, 2, shipping: 10.01) == "SSS"
  expect letters(line, 4, 2, shipping: 10.02) == "SSL"
  expect letters([order(100, 70), order(100), order(100)], 4, 2, shipping: 10) == "LSS"
}

test "an order that can't afford all the shipping waits for another to split it with" {
  expect letters([order(100, 6)], 2, 0, shipping: 12) == "L"
  expect letters([order(100, 6), order(100, 6)], 2, 0, shipping: 12) == "SS"
}

test "the earliest orders that were set aside join together, and no other group does" {
  (a, c) = (order(100, 30), order(1, 1))
  expect letters([a, a, c], 4, 1, shipping: 10) == "SSL"
  expect letters([a, c, a], 4, 1, shipping: 10) == "LLL"
  expect letters([c, a, a], 4, 1, shipping: 10) == "LLL"
}

test "once a group has joined, a later order may join by itself" {
  (a, c) = (order(100, 6), order(1, 1))
  expect letters([a, a, c, order(100, 4)], 4, 0, shipping: 12) == "SSLS"
}

// ## Generated lines

test "any line is sorted out as the model does it" (
  line: List<Terms>,
  capacity: Capacity,
  price: Price,
  shipping: Shipping,
) {
  expect letters(line, capacity, price, shipping: shipping)
    == model_letters(line, capacity, Rates { price, shipping }).join("")
}

// Limits that are drawn at random are seldom near their shares, and seldom tie.
test "lines whose limits are close to their shares are sorted out as the model does it" (
  seed: u64,
) {
  var rng = random.new(seed)
  for _ in 0..80 {
    (capacity, price) = (Capacity(1 + rng.below(8)), Price(Money.units(rng.below(4) * 50 + 1)))
    shipping = Shipping(Money.units([0, 0, 7, 100][rng.below(4)]))
    var line = List<Terms>()
    for _ in 0..rng.below(12) {
      quantity = Quantity([1, 2, 3, 5, 10, 20][rng.below(6)])
      cents = price.units * quantity * (3 + rng.below(6)) / (4 * capacity)
        + shipping.units / (1 + rng.below(capacity))
        + rng.below(2)
      line.push(order(quantity, if rng.below(5) > 0 { Limit(Money.units(cents)) } else { none }))
    }

    expect letters(line, capacity, price, shipping: shipping)
      == model_letters(line, capacity, Rates { price, shipping }).join("")
  }
}

// This doesn't go by the steps, so it would notice a fault that the model shared.
test "if nobody was waiting, a new order that has to wait changes nothing on the sheet" (
  seed: u64,
) {
  var rng = random.new(seed)
  for _ in 0..40 {
    capacity = Capacity(1 + rng.below(8))
    rates = Rates {
      price: Price(Money.units(rng.below(200))),
      shipping: Shipping(Money.units(rng.below(2) * rng.below(2_000))),
    }

    // Nobody waits, and the limits have little or nothing to spare.
    var line = List.filled_by(1 + rng.below(capacity), _ => order(Quantity(1 + rng.below(100))))
    for at, share in sort_out(line, capacity, rates).shares {
      if rng.below(5) > 0 {
        line[at].limit = Limit(share + Money.units(rng.below(3) * 20))
      }
    }

    before = sort_out(line, capacity, rates)
    expect before.waiting.is_empty()
    late = order(Quantity(1 + rng.below(200)), Limit(Money.units(rng.below(500))))
    after = sort_out(line + [late], capacity, rates)
    expect after.on_sheet.has(line.size) or Lineup { ..after, waiting: [] } == before
  }
}
