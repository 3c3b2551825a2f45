// Prices, and the sums that are worked out from them. Nothing here ever rounds.
import ./packs { Stock }

// An amount as a person types it.
pub type Rupees = Decimal(2)

pub type Price = Rupees where 0.01 <= it <= 100_000, "Enter a price from ₹0.01 to ₹1,00,000."

pub type Cash = Rupees where it >= 0, "Enter an amount from ₹0 up."

pub data Prices { carton: Price, strip: Price, sachet: Price }

// An amount that's worked out. Nothing limits a month's sales, so an Int could overflow.
pub type Paise = i128

// Each unit has its own price, so 20 sachets needn't cost as much as 1 strip and 4 sachets.
pub fn Prices.of_goods(self, goods: Stock) -> Paise {
  claim result >= goods.cartons + goods.strips + goods.sachets
  claim (result == 0) == goods.is_empty()

  (@carton * goods.cartons + @strip * goods.strips + @sachet * goods.sachets).units
}

// Says "₹1,23,456.50".
pub fn text(amount: Paise) -> Text {
  require amount >= 0

  digits = "{amount / 100}"
  var shown = "₹"
  for at, digit in digits.bytes {
    shown.push(digit)
    following = digits.size - 1 - at
    if following >= 3 and following % 2 == 1 { shown.push(',') }
  }

  "{shown}.{amount / 10 % 10}{amount % 10}"
}
