// What the page and the server both need to know about a bill.
import calls
import ./handover { Order }
import ./money { Cash, Paise, Prices }
import ./packs { Stock }

pub table Payment | title: Str {
  cash            | "Cash"
  upi             | "UPI"
  credit          | "Credit"
}

// A product's stock and prices, from which a salesperson is told what to hand over and to charge.
pub data Offer { stock: Stock, prices: Prices? }

// Has a sentence for each thing that's different `now`.
pub fn Offer.changes(self, now: Offer, product: Str) -> List<Text> {
  claim result.is_empty() == (self == now)

  var said = List<Text>()
  if @stock != now.stock { said.push("The van's stock of {product} has just changed.") }
  if @prices != now.prices { said.push("The prices of {product} have just changed.") }
  said
}

// An item of a bill that hasn't been recorded yet.
pub data NewItem { product_id: Text, order: Order, seen: Offer }

// The shop pays for the units that it ordered, whatever is handed over.
pub fn amount(order: Order, prices: Prices?) -> Paise {
  claim if prices is none { result == 0 } else { result > 0 }

  prices?.of_goods(order) else 0
}

// What's added to a bill's items to make its total, in paise.
pub type RoundOff = Int where -50 <= it <= 50

// Nobody carries paise, so cash is paid to the nearest rupee. Exactly 50 paise goes up.
pub fn round_off(items_sum: Paise, payment: Payment) -> RoundOff {
  require items_sum >= 0

  spec total = items_sum + result
  claim total == if payment is :cash { (items_sum + 50) / 100 * 100 } else { items_sum }

  // The harms: a shop is asked for paise in cash, or is paid to take goods, or either side loses
  // over half a rupee.
  claim if payment is :cash { total % 100 == 0 }
  claim total >= 0 and items_sum - 50 <= total <= items_sum + 50

  if payment is not :cash { return 0 }
  paise = Int(items_sum % 100)
  if paise < 50 { -paise } else { 100 - paise }
}

// What a day's bills come to. The amounts and `unpriced_items` leave out those that were cancelled.
pub data Takings {
  cash: Paise = 0,
  upi: Paise = 0,
  credit: Paise = 0,
  unpriced_items: Int = 0,
  bills_made: Int = 0,
  bills_cancelled: Int = 0,
}

pub fn Takings.total(self) -> Paise { @cash + @upi + @credit }

// A day's bills, and the cash that was handed in for them.
pub data Cashing { takings: Takings, handed_in: Cash }

// A blank that has been skipped mustn't be taken to mean that all the cash is missing.
pub fn Cashing.of(takings: Takings, typed: Cash?) -> Cashing {
  claim fails == (typed is none and takings.cash != 0)
  claim if succeeds { result == Cashing { takings, handed_in: typed else 0 } }

  if typed is none and takings.cash != 0 {
    fail calls.invalid(
      "Enter the cash that was handed in. If there was none, enter 0.",
      field: "cash",
    )
  }

  Cashing { takings, handed_in: typed else 0 }
}

// This is negative if the cash is short.
pub fn Cashing.surplus(self) -> Paise { i128(@handed_in.units) - @takings.cash }
