// The entries in a day's book, and cancelling a sale among them.
import calls
import time { Date }
import server/backend { Tx, User }
import ../share/handover { Handover, Order }
import ../share/packs { Stock }
import ./access { Permit }
import ./days { Signature }
import ./spare
import ./state { Entry, Movement, Sale, Stamp, State }

pub data ShownSale {
  order: Order,
  shop: Text,
  handover: Handover,
  cancelled: Signature?,
  bill: Int?,
}

pub type ShownMovement = load(Stock) | unload(Stock) | sale(ShownSale)

pub data ShownEntry {
  key id: Text,
  product_id: Text,
  product: Text,
  made: Signature,
  movement: ShownMovement,
}

// The newest come first.
export query list(user: User, db: State, van_id: Text, date: Date) -> List<ShownEntry> {
  permit = access.permit(db, user, :see, van_id)
  permit.entries(db, date).map((((_, _, product_id, id), entry)) => ShownEntry {
    id,
    product_id,
    product: days.product_name(db, product_id),
    made: Signature(db, entry.made),
    movement: shown(db, entry.movement),
  })
}

fn shown(db: State, movement: Movement) -> ShownMovement {
  match movement {
    :load(goods) => :load(goods)
    :unload(goods) => :unload(goods)
    :sale(Sale { order, shop, handover, cancelled, bill }) => :sale(ShownSale {
      order,
      shop,
      handover,
      cancelled: cancelled.map(stamp => Signature(db, stamp)),
      bill,
    })
  }
}

// This is for a sale from before there were bills. A sale changes only by being cancelled, so its
// id is enough to say what the person saw.
export mutation cancel_sale(
  user: User,
  edit db: State,
  edit tx: Tx,
  van_id: Text,
  date: Date,
  product_id: Text,
  id: Text,
) {
  claim if succeeds and (old db).is_balanced() { db.is_balanced() }
  claim if succeeds and (old db).has_whole_bills() { db.has_whole_bills() }

  permit = access.permit(db, user, :cancel_sale, van_id)
  _ = permit.open_day(db, date)
  entry = permit.entry(db, date, product_id, id) else fail calls.not_found("There's no such sale.")
  :sale(sale) = entry.movement else fail calls.invalid("Only a sale can be cancelled.")
  if sale.cancelled is not none { fail calls.invalid("That sale has already been cancelled.") }
  if sale.bill is some(number) {
    fail calls.invalid("That sale is on Bill {number}, which can only be cancelled whole.")
  }

  undo_sale(edit db, permit, date, product_id, id, Stamp { user_id: tx.user_id, at: tx.now })
  proof state.leave_bills_alone(old db, db)
}

// Strikes out a sale that stands, and gives the van back its goods.
pub fn undo_sale(
  edit db: State,
  permit: Permit,
  date: Date,
  product_id: Text,
  id: Text,
  stamp: Stamp,
) {
  spec key = (permit.van_id, date, product_id)
  spec at = (permit.van_id, date, product_id, id)
  claim db.lines.differs_only_at(old db.lines, key) and db.has_traded(old db, key)
  claim db.line_at(key)?.opened == (old db).line_at(key)?.opened
  claim db.entries.differs_only_at(old db.entries, at) and db.has_cancelled(old db, at, stamp)
  claim if (old db).is_balanced() { db.is_balanced() }

  entry = permit.entry(db, date, product_id, id) else panic("the sale is in the book")
  :sale(sale) = entry.movement else panic("only a sale is cancelled")
  if sale.cancelled is not none { panic("a sale is cancelled just once") }
  line = permit.line(db, date, product_id) else panic("every entry has a line")
  cancelled = Sale { ..sale, cancelled: stamp }
  spec undone = Movement.sale(cancelled)
  permit.put_entry(edit db, date, product_id, id, Entry { ..entry, movement: :sale(cancelled) })
  restored =
    spare.recounted(line.after_cancelling(sale.handover), permit.movements(db, date, product_id))
  prove state.move_together(line, restored, :sale(sale), undone)
  permit.put_line(edit db, date, product_id, restored)
  prove identical((old db).line_at(key), some(line)) and identical(db.line_at(key), some(restored))
  prove identical((old db).entry_at(at)?.movement, some(:sale(sale)))
  prove identical(db.entry_at(at)?.movement, some(undone))
  prove state.is_recounted(restored, state.movements_of(db.entries, key))
  proof state.balance_entry(old db, db, at)
}
