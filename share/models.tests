// Slow, plain models of how a sheet is chosen and paid for, written from the rules. Tests here and
// in src/ compare the real code with them, so don't merge one with the code that it checks.
import ./costs { Money, Rates, Shipping }
import ./planning { Capacity }
import ./waiting { Standing, Terms }

// Deals out the charge like cards, a cent at a time, from the front of the line.
pub fn model_shipping(charge: Shipping, orders: Size) -> List<Money> {
  var parts = List.filled(orders, Money(0))
  if orders == 0 { return parts }
  for cent in 0..charge.units { parts[cent % orders] += 0.01 }
  parts
}

// Each of these orders' shares, by its place in line.
pub fn model_shares(
  line: [Terms],
  places: [Int],
  spaces: Capacity,
  rates: Rates,
) -> Map<Int, Money> {
  in_line = places.sorted()
  quantities = in_line.map(at => line[at].quantity)
  printing = costs.split(rates.price * planning.best_plan(quantities, spaces).sheets, 0, quantities)
  shipping = model_shipping(rates.shipping, in_line.size)
  Map.of(List.filled_by(in_line.size, i => (in_line[i], printing[i] + shipping[i])), it => it)
}

fn over_limit(line: [Terms], places: [Int], spaces: Capacity, rates: Rates) -> List<Int> {
  shares = model_shares(line, places, spaces, rates)
  places.filter(at => line[at].limit is some(limit) and shares.get(at) is some(it) and it > limit)
}

// Follows the three steps in NOTES.md word for word, and gives a letter for each order.
pub fn model_letters(line: [Terms], spaces: Capacity, rates: Rates) -> List<Text> {
  everyone = List.filled_by(line.size, at => Int(at))
  var aside = List<Int>(), sheet = List<Int>()
  loop {
    sheet = everyone.filter(at => not aside.has(at))
    sheet.truncate(spaces)
    over = over_limit(line, sheet, spaces, rates)
    per_card =
      over.map(at => ((line[at].limit?.units else 0) * 1_000_000_000 / line[at].quantity, -at))
    (_, latest) = per_card.min() else break
    aside.push(-latest)
  }

  while sheet.size < spaces {
    aside.sort()
    var groups: List<List<Int>> = aside.map(at => [at])
    for size in 2..=aside.size { groups.push(aside[..size]) }
    joining = groups.first_where(group => {
      sheet.size + group.size <= spaces
        and over_limit(line, sheet + group, spaces, rates).is_empty()
    }) else break

    sheet.extend(joining)
    aside.retain(at => not joining.has(at))
  }

  everyone.map(at => if sheet.has(at) { "S" } else if aside.has(at) { "L" } else { "F" })
}

// The letter that `model_letters` has for a standing.
pub table letter(standing: Standing) -> Text {
  :on_sheet             => "S"
  :waiting(:limit)      => "L"
  :waiting(:full_sheet) => "F"
}
