// What a coordinator enters to open a run.
import time
import unicode
import ./costs { Price, Rates, Shipping }
import ./planning { Capacity }

pub type Title = Text
  where not unicode.trim(it).is_empty() and it.char_count() <= 60,
    "Enter a name of up to 60 characters."

pub type Note = Text where it.char_count() <= 500, "Keep the note to 500 characters."

// `order_by` is a reminder. Only a coordinator's closing the run stops the orders.
pub data RunDetails {
  title: Title,
  capacity: Capacity,
  price: Price,
  shipping: Shipping? = none,  // None if it was left blank, which is $0.
  order_by: time.Date? = none,
  note: Note = "",
}

pub fn RunDetails.rates(self) -> Rates { Rates { price: @price, shipping: @shipping else 0 } }

// A run with no charge doesn't mention shipping.
pub fn RunDetails.has_shipping(self) -> Bool { @rates().shipping > 0 }
