// Putting goods on a van, and taking them back into the store.
import calls
import time { Date }
import server/backend { Tx, User }
import ../share/goods { Goods }
import ../share/line { Line }
import ../share/packs { Stock }
import ../share/restocking { Restocked }
import ./access { Permit }
import ./days
import ./state { Movement, State }

export mutation load(
  user: User,
  edit db: State,
  edit tx: Tx,
  van_id: Text,
  date: Date,
  rows: List<Goods>,
  seen: Restocked,
) {
  claim if succeeds and (old db).has_whole_bills() { db.has_whole_bills() }
  claim if succeeds { has_missed_nothing(rows, seen, old db, van_id, date) }

  permit = access.permit(db, user, :keep_stock, van_id)
  restock(edit db, edit tx, permit, date, :load, rows, seen)
}

export mutation unload(
  user: User,
  edit db: State,
  edit tx: Tx,
  van_id: Text,
  date: Date,
  rows: List<Goods>,
  seen: Restocked,
) {
  claim if succeeds and (old db).has_whole_bills() { db.has_whole_bills() }
  claim if succeeds { has_missed_nothing(rows, seen, old db, van_id, date) }

  permit = access.permit(db, user, :keep_stock, van_id)
  restock(edit db, edit tx, permit, date, :unload, rows, seen)
}

type Direction = load | unload

fn restock(
  edit db: State,
  edit tx: Tx,
  permit: Permit,
  date: Date,
  direction: Direction,
  rows: [Goods],
  seen: Restocked,
) {
  spec day = (permit.van_id, date)
  claim if succeeds { has_missed_nothing(rows, seen, old db, permit.van_id, date) }
  claim if succeeds {
    not (old db).is_closed(permit.van_id, date)
      and db.only_restocked(old db, day)
      and db.only_added_entries(old db, day, tx.user_id)
  }

  claim if succeeds and (old db).is_balanced() { db.is_balanced() }
  claim if succeeds and (old db).has_whole_bills() { db.has_whole_bills() }

  _ = permit.open_day(db, date)
  check_as_seen(db, permit, date, rows, seen)
  for row in filled_in(rows) {
    invariant db.only_restocked(old db, day)
    invariant db.only_added_entries(old db, day, tx.user_id)
    invariant if (old db).is_balanced() { db.is_balanced() }

    spec before = db
    restock_product(edit db, edit tx, permit, date, direction, row)
    proof state.restock_one(old db, before, db, (permit.van_id, date, row.product_id))
    proof state.add_more(old db, before, db, day, tx.user_id)
  }

  proof state.leave_bills_alone(old db, db)
}

// Whether each product that a sheet moves has been restocked by just as much as the sheet has seen.
spec fn has_missed_nothing(
  rows: [Goods],
  seen: Restocked,
  db: State,
  van_id: Text,
  date: Date,
) -> Bool {
  every row in rows {
    if not row.stock().is_empty() and db.line_at((van_id, date, row.product_id)) is some(line) {
      line.restocked() == (seen.get(row.product_id) else 0)
    }
  }
}

// Someone else may have entered these same goods.
fn check_as_seen(db: State, permit: Permit, date: Date, rows: [Goods], seen: Restocked) {
  claim succeeds == has_missed_nothing(rows, seen, db, permit.van_id, date)

  missed = restocking.missed_lines(rows, seen, id => permit.line(db, date, id))
  if not missed.is_empty() {
    fail restocking.refusal(missed.map((id, line) => (days.product_name(db, id), line)))
  }
}

fn filled_in(rows: [Goods]) -> List<Goods> {
  filled = rows.filter(row => not row.stock().is_empty())
  if filled.is_empty() {
    fail calls.invalid("Enter an amount for at least one product.")
  }

  filled
}

fn restock_product(
  edit db: State,
  edit tx: Tx,
  permit: Permit,
  date: Date,
  direction: Direction,
  row: Goods,
) {
  spec key = (permit.van_id, date, row.product_id)
  claim if succeeds {
    db.lines.differs_only_at(old db.lines, key) and db.has_restocked(old db, key)
  }

  claim if succeeds {
    db.only_added_entries(old db, (permit.van_id, date), tx.user_id)
  }

  claim if succeeds and (old db).is_balanced() { db.is_balanced() }

  on_van = permit.line(db, date, row.product_id)
  (line, movement) = match direction {
    :load => (loaded(db, on_van, row), Movement.load(row.stock()))
    :unload => (unloaded(db, on_van, row), Movement.unload(row.stock()))
  }

  prove state.move_together(db.line_at(key), line, none, movement)
  proof state.restock_without_recounting(db, key, line, movement)
  _ = permit.record(edit db, edit tx, date, row.product_id, movement, line)
}

// A product's first load of the day may be what starts its line.
fn loaded(db: State, on_van: Line?, row: Goods) -> Line {
  product = db.products.get(row.product_id) else fail calls.invalid("There's no such product.")
  if product.is_retired {
    fail calls.invalid("{product.name} is retired, so it can't be loaded.")
  }

  line = on_van else Line(product.packing, Stock {})
  line.after_loading(row.stock())
    else fail calls.invalid("That's more {product.name} than a van can hold.")
}

fn unloaded(db: State, on_van: Line?, row: Goods) -> Line {
  line = on_van else fail calls.invalid("That product isn't on the van.")
  line.after_unloading(row.stock()) else {
    name = days.product_name(db, row.product_id)
    fail calls.invalid(
      "The van has {line.left.text()} of {name}, so {row.stock().text()} can't come off."
    )
  }
}
