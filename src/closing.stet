// The storekeeper counts a van in the evening, and closes its day.
import calls { Seen }
import time { Date }
import server/backend { Tx, User }
import ../share/india
import ../share/line { Line }
import ../share/packs { Stock }
import ./access { Permit }
import ./days { NamedLine }
import ./loading { Goods }
import ./state { Closing, Day, Note, Stamp, State }

// The count is judged against the lines that the storekeeper has `seen`. So if a sale gets in just
// before this, they have to look again.
// allow(mass-assignment): Those lines are only compared with the saved ones.
export mutation close_day(
  user: User,
  edit db: State,
  edit tx: Tx,
  van_id: Text,
  date: Date,
  seen: Seen<List<NamedLine>>,
  counts: List<Goods>,
  note: Note,
) {
  permit = access.permit(db, user, :keep_stock, van_id)
  day = permit.open_day(db, date)
  if date > india.date(tx.now) {
    fail calls.invalid("A day can't be closed before it has come.")
  }

  lines = days.named_lines(db, permit, date)
  seen.check_unchanged(
    lines,
    message: "The book has just changed. Check the count against it again.",
  )
  closing = Closing {
    made: Stamp { user_id: user.id, at: tx.now },
    note,
    seller_ids: seller_ids(db, permit, date),
  }

  for (product_id, line) in permit.lines(db, date) {
    counted = count_of(
      days.product_name(db, product_id),
      line,
      counts.first_where(row => row.product_id == product_id),
    )
    permit.put_line(edit db, date, product_id, Line { ..line, counted })
  }

  db.days.put((van_id, date), Day { ..day, closing })
}

fn count_of(product: Str, line: Line, row: Goods?) -> Stock {
  // A row that has been skipped mustn't be taken to mean that all of that product is missing.
  counted = row?.entered() else {
    if line.left.is_empty() { return Stock {} }
    fail calls.invalid("{product} hasn't been counted. If there's none left, enter 0.")
  }

  if not line.could_hold(counted) {
    fail calls.invalid(
      "That's more sealed {product} than the van was given, and loose goods can't become a sealed pack. Count it again, or record the load that's missing."
    )
  }

  counted
}

fn seller_ids(db: State, permit: Permit, date: Date) -> List<Text> {
  sales = permit.entries(db, date).filter(((_, entry)) => entry.movement is :sale(_))
  Set.of(sales.reversed().map(((_, entry)) => entry.made.user_id)).keys()
}
