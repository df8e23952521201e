// What a run costs, and each order's share of that.
import ./planning { Quantity, SheetCount }

pub const currency = "USD"

pub type Money = Decimal(2)
pub type Price = Money where 0 <= it <= 10_000, "Enter a price from 0 to 10,000."

pub fn bill(price: Price, sheets: SheetCount) -> Money { price * sheets }

// Shares go by the cards that were ordered, so a handler doesn't pay for extras.
pub fn split(total: Money, quantities: [Quantity]) -> List<Money> {
  claim result.size == quantities.size
  claim quantities.is_empty() or result.sum(share => share.units) == total.units

  // Nobody pays as much as a cent more or less than their exact share.
  claim every i in 0..quantities.size {
    (result[i].units - 1) * quantities.sum()
      < total.units * quantities[i]
      < (result[i].units + 1) * quantities.sum()
  }

  if quantities.is_empty() { return [] }
  total.split_by_weights(quantities) else panic("every quantity is at least 1")
}
