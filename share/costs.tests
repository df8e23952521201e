import ./models { model_shipping }

expect bill(Rates { price: 3.25, shipping: 0 }, 20, 3) == 65.00
expect bill(Rates { price: 10_000, shipping: 0 }, 10_000, 200) == 100_000_000

expect split(0, 0, []) == []
expect split(0, 0, [5, 7]) == [0, 0]
expect split(65.00, 0, [100, 50, 30]) == [36.11, 18.06, 10.83]

// A cent that can't be shared evenly falls to the earliest order.
expect split(1.00, 0, [10, 10, 10]) == [0.34, 0.33, 0.33]

test "a share may be rounded either way, as long as they add up" {
  expect is_fair_split([3.33, 6.67], 10, 0, [1, 2]) and is_fair_split([3.34, 6.66], 10, 0, [1, 2])
  expect not is_fair_split([3.34, 6.67], 10, 0, [1, 2])
    and not is_fair_split([3.32, 6.68], 10, 0, [1, 2])
}

test "a whole cent off an exact share isn't fair" {
  expect is_fair_split([1.00, 2.00], 3.00, 0, [1, 2])
  expect not is_fair_split([1.01, 1.99], 3.00, 0, [1, 2])
  expect not is_fair_split([3.00], 3.00, 0, [1, 2])
}

// The library that splits a bill doesn't claim where odd cents go, so that's tested against this
// model. It rounds each share down, and then gives one cent at a time to the order that has lost
// the most.
fn split_cent_by_cent(cents: Int, quantities: [Quantity]) -> List<Int> {
  ordered = quantities.sum()
  var shares = quantities.map(quantity => cents * quantity / ordered)
  var losses = quantities.map(quantity => cents * quantity % ordered)
  while not shares.is_empty() and shares.sum() < cents {
    var most = 0
    for i in 0..losses.size {
      if losses[i] > losses[most] { most = i }
    }

    shares[most] += 1
    losses[most] = 0
  }

  shares
}

fn splits_like_the_model(total: Money, quantities: [Quantity]) -> Bool {
  split(total, 0, quantities).map(share => share.units)
    == split_cent_by_cent(total.units, quantities)
}

// Small numbers tie often.
test "odd cents go to the orders that lost the most, in every small run of four orders" {
  sizes: [Quantity] = [1, 2, 3, 5]
  for cents in 0..=20 {
    for n in 0..256 {
      expect splits_like_the_model(Money.units(cents), [1, 4, 16, 64].map(it => sizes[n / it % 4]))
    }
  }
}

test "odd cents go to the orders that lost the most, for any bill and orders" (
  price: Price,
  sheets: SheetCount,
  quantities: List<Quantity>,
) {
  expect splits_like_the_model(printing(price, sheets), quantities)
}

test "a larger order's printing never costs less" (price: Price, quantities: List<Quantity>) {
  shares = split(price, 0, quantities)
  by_size = List.filled_by(shares.size, i => (quantities[i], shares[i])).sorted()
  expect by_size.map(it => it.1) == shares.sorted()
}

test "on the fullest sheet, 199 odd cents go to the 199 earliest of equal orders" {
  shares = split(99_999_999.99, 0, List.filled(200, Quantity(10_000)))
  expect shares[..199].all(share => share == 500_000) and shares[199] == 499_999.99
}

// ## Shipping

expect split_shipping(10, 0) == []
expect split_shipping(10, 1) == [10]
expect split_shipping(0, 2) == [0, 0]
expect split_shipping(10, 3) == [3.34, 3.33, 3.33]
expect split_shipping(0.02, 3) == [0.01, 0.01, 0]

expect bill(Rates { price: 2, shipping: 10 }, 0, 0) == 0
expect bill(Rates { price: 10_000, shipping: 1_000 }, 10_000, 200) == 100_001_000

// Each of the two splits has its own odd cents.
expect split(200, 10, [100, 100, 100]) == [70.01, 70.00, 69.99]
expect split(172.80, 12, [500, 100, 25]) == [142.24, 31.65, 10.91]

test "shipping that's left out, shared by cards or given to the wrong order isn't fair" {
  expect is_fair_split([1.51, 2.50], 3, 1.01, [1, 2])
  unfair: List<List<Money>> = [[1.00, 2.00], [1.34, 2.67], [1.50, 2.51]]
  for shares in unfair { expect not is_fair_split(shares, 3, 1.01, [1, 2]) }
}

test "any charge is split as if it were dealt out by the cent" (charge: Shipping, orders: u8) {
  expect split_shipping(charge, orders) == model_shipping(charge, orders)
}
