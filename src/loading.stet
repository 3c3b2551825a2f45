// Putting goods on a van, and taking them back into the store.
import calls
import time { Date }
import server/backend { Tx, User }
import ../share/goods { Goods }
import ../share/line { Line }
import ../share/packs { Stock }
import ./access { Permit }
import ./days
import ./state { State }

export mutation load(
  user: User,
  edit db: State,
  edit tx: Tx,
  van_id: Text,
  date: Date,
  rows: List<Goods>,
) {
  permit = access.permit(db, user, :keep_stock, van_id)
  _ = permit.open_day(db, date)
  for row in filled_in(rows) { load_product(edit db, edit tx, permit, date, row) }
}

export mutation unload(
  user: User,
  edit db: State,
  edit tx: Tx,
  van_id: Text,
  date: Date,
  rows: List<Goods>,
) {
  permit = access.permit(db, user, :keep_stock, van_id)
  _ = permit.open_day(db, date)
  for row in filled_in(rows) { unload_product(edit db, edit tx, permit, date, row) }
}

fn filled_in(rows: [Goods]) -> List<Goods> {
  filled = rows.filter(row => not row.stock().is_empty())
  if filled.is_empty() {
    fail calls.invalid("Enter an amount for at least one product.")
  }

  filled
}

fn load_product(edit db: State, edit tx: Tx, permit: Permit, date: Date, row: Goods) {
  product = db.products.get(row.product_id) else fail calls.invalid("There's no such product.")
  if product.is_retired {
    fail calls.invalid("{product.name} is retired, so it can't be loaded.")
  }

  on_van = permit.line(db, date, row.product_id) else Line(product.packing, Stock {})
  loaded = on_van.after_loading(row.stock())
    else fail calls.invalid("That's more {product.name} than a van can hold.")
  permit.record(edit db, edit tx, date, row.product_id, :load(row.stock()), loaded)
}

fn unload_product(edit db: State, edit tx: Tx, permit: Permit, date: Date, row: Goods) {
  on_van =
    permit.line(db, date, row.product_id) else fail calls.invalid("That product isn't on the van.")
  unloaded = on_van.after_unloading(row.stock()) else {
    name = days.product_name(db, row.product_id)
    fail calls.invalid(
      "The van has {on_van.left.text()} of {name}, so {row.stock().text()} can't come off."
    )
  }

  permit.record(edit db, edit tx, date, row.product_id, :unload(row.stock()), unloaded)
}
