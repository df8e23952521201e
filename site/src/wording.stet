// How figures are put into words, wherever they're shown.
import locale
import ../../share/costs { Money, currency }
import ../../share/run_details { RunDetails }
import ../../share/waiting { Limit }
import ../../src/shown_run { ShownOrder }

pub fn money(amount: Money) -> Text { locale.money(amount, currency) }

pub fn limit(most: Limit?) -> Text {
  if most is some(amount) { money(amount) } else { "None" }
}

pub fn cards(count: Int) -> Text { counted(count, "card", "cards") }

pub fn sheets(count: Int) -> Text { counted(count, "sheet", "sheets") }

pub fn dogs(count: Int) -> Text { counted(count, "dog", "dogs") }

fn counted(count: Int, one: Str, many: Str) -> Text {
  "{count.with_commas()} {if count == 1 { one } else { many }}"
}

pub fn spaces_and_rates(details: RunDetails) -> Text {
  printing = "{cards(details.capacity)} to a sheet, at {money(details.price)} a sheet"
  if not details.has_shipping() { return printing }
  "{printing}, plus {money(details.rates().shipping)} of shipping"
}

pub fn room(for_dogs: Int) -> Text {
  if for_dogs == 0 { "the sheet is full" } else { "room for {for_dogs} more" }
}

pub fn cards_and_extra(printed: Int, extra: Int) -> Text {
  "{cards(printed)} ({if extra == 0 { "no" } else { extra.with_commas() }} extra)"
}

// What an order or a handler pays, in a run that has these details.
pub fn share(amount: Money, shipping: Money, details: RunDetails) -> Text {
  if not details.has_shipping() { return money(amount) }
  "{money(amount)}, of which {money(shipping)} is shipping"
}

// Names a handler so that they can't be taken for another who has the same name.
pub fn who(name: Str, email: Str) -> Text { "{name} ({email})" }

pub fn how_many_wait(count: Int) -> Text { "{counted(count, "order is", "orders are")} waiting" }

// What one handler's orders add up to.
pub fn total(mine: [ShownOrder], details: RunDetails) -> Text {
  (printed, extra) = (mine.sum(order => order.printed), mine.sum(order => order.extra))
  (amount, shipping) = (mine.sum(order => order.cost), mine.sum(order => order.shipping))
  "You get {cards_and_extra(printed, extra)} for {share(amount, shipping, details)}."
}
