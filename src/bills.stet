// Reading a day's bills, and cancelling one. sales.stet records them.
import calls
import time { Date }
import server/backend { Tx, User }
import ../share/billing { Payment, RoundOff }
import ../share/handover { Handover, Order }
import ../share/money { Paise, Prices }
import ./access { Permit }
import ./days { Signature }
import ./entries
import ./state { Bill, Item, LineKey, Stamp, State }

pub data BillSummary {
  key number: Int,
  made: Signature,
  shop: Text,
  payment: Payment,
  total: Paise,
  cancelled: Signature?,
}

fn BillSummary.new(db: State, number: Int, bill: Bill) -> BillSummary {
  BillSummary {
    number,
    made: Signature(db, bill.made),
    shop: bill.shop,
    payment: bill.payment,
    total: bill.total(),
    cancelled: bill.cancelled.map(stamp => Signature(db, stamp)),
  }
}

// The newest come first.
export query list(user: User, db: State, van_id: Text, date: Date) -> List<BillSummary> {
  permit = access.permit(db, user, :see, van_id)
  permit.bills(db, date).map(((number, bill)) => BillSummary(db, number, bill)).reversed()
}

pub data ShownItem {
  key product_id: Text,
  product: Text,
  order: Order,
  prices: Prices?,
  handover: Handover,
}

fn ShownItem.new(db: State, permit: Permit, date: Date, item: Item) -> ShownItem {
  Item { product_id, sale_id, order, prices } = item
  some(:sale(sale)) = permit.entry(db, date, product_id, sale_id)?.movement
    else panic("each item of a bill is a sale in the book")
  ShownItem {
    product_id,
    product: days.product_name(db, product_id),
    order,
    prices,
    handover: sale.handover,
  }
}

pub data ShownBill { summary: BillSummary, items: List<ShownItem>, round_off: RoundOff }

export query get(user: User, db: State, van_id: Text, date: Date, number: Int) -> ShownBill {
  permit = access.permit(db, user, :see, van_id)
  bill = permit.bill(db, date, number)
  ShownBill {
    summary: BillSummary(db, number, bill),
    items: bill.items.map(item => ShownItem(db, permit, date, item)),
    round_off: bill.round_off,
  }
}

// A bill changes only by being cancelled, so its number is enough to say what the person saw.
export mutation cancel(
  user: User,
  edit db: State,
  edit tx: Tx,
  van_id: Text,
  date: Date,
  number: Int,
) {
  claim if succeeds and (old db).is_balanced() { db.is_balanced() }
  claim if succeeds and (old db).has_whole_bills() { db.has_whole_bills() }
  claim if succeeds { db.bill_at((van_id, date, number))?.cancelled is not none }

  permit = access.permit(db, user, :cancel_sale, van_id)
  _ = permit.open_day(db, date)
  bill = permit.bill(db, date, number)
  if bill.cancelled is not none { fail calls.invalid("That bill has already been cancelled.") }

  stamp = Stamp { user_id: tx.user_id, at: tx.now }
  undo_sales(edit db, permit, date, number, bill.items, stamp)
  spec (standing, signed) = (bill, stamp)
  permit.put_bill(edit db, date, number, Bill { ..bill, cancelled: stamp })
  proof state.cancel_whole(old db, db, (van_id, date, number), standing, signed)
}

fn undo_sales(
  edit db: State,
  permit: Permit,
  date: Date,
  number: Int,
  items: [Item],
  stamp: Stamp,
) {
  spec van_id = permit.van_id
  claim db.only_traded(old db, (van_id, date))
  claim db.only_cancelled(old db, (van_id, date, number), items, stamp)
  claim if (old db).is_balanced() { db.is_balanced() }

  for done, item in items {
    invariant db.only_traded(old db, (van_id, date))
    invariant every key: LineKey { db.line_at(key)?.opened == (old db).line_at(key)?.opened }
    invariant db.only_cancelled(old db, (van_id, date, number), items[..done], stamp)

    spec before = db
    entries.undo_sale(edit db, permit, date, item.product_id, item.sale_id, stamp)
    proof state.trade_one(old db, before, db, (van_id, date, item.product_id))
    proof state.cancel_one(old db, before, db, (van_id, date, number), items, done, stamp)
  }
}
