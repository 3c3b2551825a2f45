// What the storekeeper has typed for a product, on a form that loads, unloads or counts a van.
import ./packs { Count, Stock }

pub data Goods { product_id: Text, cartons: Count?, strips: Count?, sachets: Count? }

// A blank stands for none at that level.
pub fn Goods.stock(self) -> Stock {
  Stock { cartons: @cartons else 0, strips: @strips else 0, sachets: @sachets else 0 }
}

// Returns none if the whole row is blank.
fn Goods.entered(self) -> Stock? {
  if @cartons is none and @strips is none and @sachets is none { none } else { @stock() }
}

// A row that has been skipped mustn't be taken to mean that all of that product is missing. So this
// is none unless something was entered, or nothing is `expected` anyway.
pub fn count_of(rows: [Goods], product_id: Str, expected: Stock) -> Stock? {
  entered = rows.first_where(row => row.product_id == product_id)?.entered()
  if entered is none and expected.is_empty() { Stock {} } else { entered }
}

pub fn not_counted(product: Str) -> Text {
  "{product} hasn't been counted. If there's none left, enter 0."
}
