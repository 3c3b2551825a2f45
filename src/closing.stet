// The storekeeper counts a van in the evening, and closes its day.
import calls { Seen }
import time { Date }
import server/backend { Tx, User }
import ../share/goods { Goods }
import ../share/india
import ../share/line { Line }
import ../share/packs { Stock }
import ./access { Permit }
import ./days { NamedLine }
import ./state { Closing, Day, Stamp, State }

pub type Note = state.Note

// The count is judged against the lines that the storekeeper has `seen`. So if a sale gets in just
// before this, they have to look again.
// allow(mass-assignment): Those lines are only compared with the saved ones.
export mutation close_day(
  user: User,
  edit db: State,
  edit tx: Tx,
  van_id: Text,
  date: Date,
  seen: Seen<List<NamedLine>>,
  counts: List<Goods>,
  note: Note,
) {
  permit = access.permit(db, user, :keep_stock, van_id)
  day = permit.open_day(db, date)
  if date > india.date(tx.now) {
    fail calls.invalid("A day can't be closed before it has come.")
  }

  lines = days.named_lines(db, permit, date)
  seen.check_unchanged(
    lines,
    message: "The book has just changed. Check the count against it again.",
  )
  closing = Closing {
    made: Stamp { user_id: user.id, at: tx.now },
    note,
    seller_ids: seller_ids(db, permit, date),
  }

  for (product_id, line) in permit.lines(db, date) {
    counted = checked_count(db, product_id, line, counts)
    permit.put_line(edit db, date, product_id, Line { ..line, counted })
  }

  db.days.put((van_id, date), Day { ..day, closing })
}

fn checked_count(db: State, product_id: Str, line: Line, counts: [Goods]) -> Stock {
  product = days.product_name(db, product_id)
  counted = goods.count_of(counts, product_id, line.left)
    else fail calls.invalid(goods.not_counted(product))
  if not line.could_hold(counted) {
    fail calls.invalid(
      "That's more sealed {product} than the van was given, and loose goods can't become a sealed pack. Count it again, or record the load that's missing."
    )
  }

  counted
}

fn seller_ids(db: State, permit: Permit, date: Date) -> List<Text> {
  sales = permit.entries(db, date).filter(((_, entry)) => entry.movement is :sale(_))
  Set.of(sales.reversed().map(((_, entry)) => entry.made.user_id)).keys()
}
