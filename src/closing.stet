// The storekeeper counts a van and its cash in the evening, and closes its day.
import calls { Seen }
import time { Date }
import server/backend { Tx, User }
import ../share/billing { Cashing, Takings }
import ../share/goods { Goods }
import ../share/india
import ../share/line { Line }
import ../share/money { Cash }
import ../share/refusals
import ./access { Permit }
import ./days { NamedLine }
import ./state { Closing, Day, LineKey, Note, Stamp, State }

// What the evening's count is judged against. Every bill that's made or cancelled changes
// `takings`.
pub data Expected { lines: List<NamedLine>, takings: Takings }

// If a bill gets in just before this, the storekeeper hasn't `seen` it, and has to look again.
// allow(mass-assignment): Those lines are only compared with the saved ones.
export mutation close_day(
  user: User,
  edit db: State,
  edit tx: Tx,
  van_id: Text,
  date: Date,
  seen: Seen<Expected>,
  counts: List<Goods>,
  cash: Cash?,
  note: Note,
) {
  // Nothing in a count that's accepted is ignored.
  claim if succeeds {
    are_distinct(counts)
      and every row in counts { is_kept(row, db.line_at((van_id, date, row.product_id))) }
  }

  permit = access.permit(db, user, :keep_stock, van_id)
  day = permit.open_day(db, date)
  if date > india.date(tx.now) {
    fail calls.invalid("A day can't be closed before it has come.")
  }

  lines = days.named_lines(db, permit, date)
  takings = permit.takings(db, date)
  seen.check_unchanged(
    Expected { lines, takings },
    message: "The book has just changed. Check the count against it again.",
  )
  check_rows(db, permit, date, counts)
  closing = Closing {
    made: Stamp { user_id: user.id, at: tx.now },
    note,
    seller_ids: seller_ids(db, permit, date),
    cashing: Cashing.of(takings, cash),
  }

  count_lines(edit db, permit, date, lines, counts)
  db.days.put((van_id, date), Day { ..day, closing })
}

// A row is saved as its line's count. If there's no line, it has to have found nothing.
spec fn is_kept(row: Goods, found: Line?) -> Bool {
  line = found else return row.stock().is_empty()
  line.counted == row.stock()
}

spec fn are_distinct(counts: [Goods]) -> Bool {
  every i in 0..counts.size {
    every j in 0..i { counts[j].product_id != counts[i].product_id }
  }
}

// A line takes one row, so any other row's goods would be lost.
fn check_rows(db: State, permit: Permit, date: Date, counts: [Goods]) {
  claim if succeeds {
    are_distinct(counts) and every row in counts {
      row.stock().is_empty() or db.lines.row((permit.van_id, date, row.product_id)) is not none
    }
  }

  var listed = Set<Text>(), faults = List<Text>()
  for row in counts {
    if not row.stock().is_empty() and permit.line(db, date, row.product_id) is none {
      faults.push("{name_in(db, row)} isn't in this day's book.")
    } else if listed.has(row.product_id) {
      faults.push("{name_in(db, row)} is counted more than once.")
    }

    listed.add(row.product_id)
  }

  if not faults.is_empty() { fail calls.invalid(refusals.text(faults)) }
}

fn name_in(db: State, row: Goods) -> Text {
  db.products.get(row.product_id)?.name else fail calls.invalid("There's no such product.")
}

// Whether this product's line has been saved with what its row says, if it has a row.
spec fn is_as_counted(db: State, key: LineKey, counts: [Goods]) -> Bool {
  every row in counts {
    if row.product_id == key.2 { db.line_at(key)?.counted == row.stock() }
  }
}

fn count_lines(edit db: State, permit: Permit, date: Date, lines: [NamedLine], counts: [Goods]) {
  spec van_id = permit.van_id
  proved require every id: Text {
    if db.lines.row((van_id, date, id)) is not none { lines.any(named => named.product_id == id) }
  }

  claim if succeeds {
    db.only_counted(old db, (van_id, date)) and db.has_every_count((van_id, date))
  }

  claim if succeeds and are_distinct(counts) {
    every named in lines { is_as_counted(db, (van_id, date, named.product_id), counts) }
  }

  claim if succeeds and (old db).is_balanced() { db.is_balanced() }

  for done, NamedLine { product_id, .. } in lines {
    invariant db.only_counted(old db, (van_id, date))
    invariant if (old db).is_balanced() { db.is_balanced() }
    invariant every i in 0..done {
      db.line_at((van_id, date, lines[i].product_id))?.counted is not none
    }

    invariant if are_distinct(counts) {
      every i in 0..done {
        is_as_counted(db, (van_id, date, lines[i].product_id), counts)
      }
    }

    spec before = db
    count_product(edit db, permit, date, product_id, counts)
    proof state.count_one(old db, before, db, (van_id, date, product_id))
  }
}

fn count_product(edit db: State, permit: Permit, date: Date, product_id: Str, counts: [Goods]) {
  spec key = (permit.van_id, date, Text(product_id))
  claim if succeeds {
    db.lines.differs_only_at(old db.lines, key) and db.has_counted(old db, key)
  }

  claim if succeeds and are_distinct(counts) { is_as_counted(db, key, counts) }

  claim if succeeds and (old db).is_balanced() { db.is_balanced() }

  line = permit.line(db, date, product_id) else panic("it has just been listed")
  product = days.loaded_product(db, product_id)
  count = goods.count_of(counts, product_id, line.left)
    else fail calls.invalid(goods.not_counted(product.name))
  counted = line.after_counting(count, product.prices) else fail calls.invalid(
    "That's more sealed {product.name} than the van was given, and loose goods can't become a sealed pack. Count it again, or record the load that's missing."
  )

  permit.put_line(edit db, date, product_id, counted)
  proof state.balance_line(old db, db, key)
}

fn seller_ids(db: State, permit: Permit, date: Date) -> List<Text> {
  sales = permit.entries(db, date).filter(((_, entry)) => entry.movement is :sale(_))
  Set.of(sales.reversed().map(((_, entry)) => entry.made.user_id)).keys()
}
