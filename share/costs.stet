// What a run costs, and each order's share of that.
import ./planning { Quantity, SheetCount }

pub const currency = "USD"

pub type Money = Decimal(2)
pub type Price = Money where 0 <= it <= 10_000, "Enter a price from 0 to 10,000."

// The printer's flat charge for shipping a run.
pub type Shipping = Money where 0 <= it <= 1_000, "Enter a charge from 0 to 1,000."

// What the printer charges for a run.
pub data Rates { price: Price, shipping: Shipping }

pub fn printing(price: Price, sheets: SheetCount) -> Money {
  claim result.units == price.units * sheets

  price * sheets
}

// With no orders on the sheet, nothing is shipped.
pub fn bill(rates: Rates, sheets: SheetCount, orders: Size) -> Money {
  claim result.units
    == rates.price.units * sheets + if orders > 0 { rates.shipping.units } else { 0 }

  printing(rates.price, sheets) + if orders > 0 { rates.shipping } else { 0 }
}

// The box costs the same whatever is in it, so each of this many orders pays an even part.
pub fn split_shipping(charge: Shipping, orders: Size) -> List<Money> {
  claim result.size == orders and (orders == 0 or result.sum(part => part.units) == charge.units)
  claim every part in result { 0 <= part <= charge }

  // No two parts differ by more than a cent, and the larger ones come first.
  claim every i in 0..orders {
    every j in 0..i { 0 <= result[j].units - result[i].units <= 1 }
  }

  claim never panics

  if orders == 0 { return [] }
  (even_cents, odd_cents) = (charge.units / orders, charge.units % orders)
  var parts = List<Money>()
  for i in 0..orders {
    invariant parts.sum(part => part.units) == even_cents * i + min(i, odd_cents)

    parts.push(Money.units(even_cents + if i < odd_cents { 1 } else { 0 }))
  }

  parts
}

// Whether the shares add up to this many cents of printing and the shipping. Apart from their part
// of the shipping, nobody pays as much as a cent more or less than their exact part of the
// printing.
pub spec fn is_fair(
  shares: [Money],
  cents: Int,
  shipping: Shipping,
  quantities: [Quantity],
) -> Bool {
  parts = split_shipping(shipping, quantities.size)
  shares.size == quantities.size
    and (quantities.is_empty() or shares.sum(share => share.units) == cents + shipping.units)
    and every i in 0..quantities.size {
      (shares[i].units - parts[i].units - 1) * quantities.sum()
        < cents * quantities[i]
        < (shares[i].units - parts[i].units + 1) * quantities.sum()
    }
}

// `is_fair` as code that runs, for checking shares before they're saved.
pub fn is_fair_split(
  shares: [Money],
  printing_cost: Money,
  shipping: Shipping,
  quantities: [Quantity],
) -> Bool {
  claim result == is_fair(shares, printing_cost.units, shipping, quantities)

  if shares.size != quantities.size { return false }
  (ordered, parts) = (quantities.sum(), split_shipping(shipping, quantities.size))
  for i, quantity in quantities {
    error = (shares[i].units - parts[i].units) * ordered - printing_cost.units * quantity
    if error.abs() >= ordered { return false }
  }

  quantities.is_empty() or shares.sum(share => share.units) == printing_cost.units + shipping.units
}

// The printing goes by the cards that were ordered, so a handler doesn't pay for extras. Each order
// pays its part of the shipping on top.
pub fn split(printing_cost: Money, shipping: Shipping, quantities: [Quantity]) -> List<Money> {
  claim is_fair(result, printing_cost.units, shipping, quantities)

  // With no charge, the shares are just those of the printing.
  claim if shipping == 0 and not quantities.is_empty() {
    printing_cost.split_by_weights(quantities) == result
  }

  // Nobody is paid to take their cards, or charged more than the whole bill.
  claim if printing_cost >= 0 {
    every share in result { 0 <= share.units <= printing_cost.units + shipping.units }
  }

  if quantities.is_empty() { return [] }
  var shares = printing_cost.split_by_weights(quantities) else panic("every quantity is at least 1")
  for i, part in split_shipping(shipping, quantities.size) { shares[i] += part }
  shares
}
