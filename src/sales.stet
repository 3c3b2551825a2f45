// Entering a sale.
import calls { Seen }
import time { Date }
import server/backend { Tx, User }
import ../share/handover { Order }
import ../share/india
import ../share/packs { Stock }
import ./access
import ./spare
import ./state { EntryKey, Note, Sale, State }

// The salesperson was told what to hand over from the stock that they had `seen`. If that has
// changed then the advice may be wrong, so nothing is saved.
export mutation sell(
  user: User,
  edit db: State,
  edit tx: Tx,
  van_id: Text,
  date: Date,
  product_id: Text,
  order: Order,
  seen: Seen<Stock>,
  shop: Note,
) {
  spec key = (van_id, date, product_id)
  claim if succeeds { state.is_sold((old db).line_at(key), db.line_at(key)) }
  claim if succeeds {
    state.keeps_storekeepers_figures((old db).line_at(key), db.line_at(key))
  }

  claim if succeeds { db.lines.differs_only_at(old db.lines, key) }
  claim if succeeds and (old db).is_balanced() { db.is_balanced() }

  // The rules can't see the request, so this says that what's saved is what was asked for.
  claim if succeeds {
    every at: EntryKey {
      identical(db.entries.row(at), old db.entries.row(at))
        or ((at.0, at.1, at.2) == key
          and old db.entries.row(at) is none
          and db.entry_at(at)?.made.user_id == tx.user_id
          and db.entry_at(at)?.movement is some(:sale(saved))
          and saved.cancelled is none
          and saved.order == order
          and state.is_filled(saved, db.line_at(key)))
    }
  }

  permit = access.permit(db, user, :sell, van_id)
  _ = permit.open_day(db, date)
  if date > india.date(tx.now) { fail calls.invalid("That day hasn't come yet.") }

  on_van =
    permit.line(db, date, product_id) else fail calls.invalid("That product isn't on the van.")
  seen.check_unchanged(
    on_van.left,
    message: "The van's stock has just changed. Check what to hand over, and try again.",
  )
  (sold, handover) = on_van.after_selling(order)
    else fail calls.invalid("There isn't enough. The van has {on_van.left.text()}.")
  sale = Sale { order, shop: shop.trim(), handover }
  line = spare.recounted(sold, permit.movements(db, date, product_id) + [:sale(sale)])
  prove state.is_sold(on_van, line) and state.is_filled(sale, line)
  prove state.move_together(on_van, line, none, :sale(sale))
  prove state.is_recounted(line, state.movements_of(db.entries, key) + [:sale(sale)])
  permit.record(edit db, edit tx, date, product_id, :sale(sale), line)
}

// A route comes round about once a week, so this many days have all of its shops.
const recent_days = 7

// The shops that the van has sold to lately, with the latest first.
export query recent_shops(user: User, db: State, van_id: Text) -> List<Text> {
  permit = access.permit(db, user, :see, van_id)
  var shops = Set<Text>()
  for (_, date) in db.days.all().under(van_id).reversed().limit(recent_days).keys() {
    for (_, entry) in permit.entries(db, date) {
      if entry.movement is :sale(sale) and not sale.shop.is_empty() { shops.add(sale.shop) }
    }
  }

  shops.keys()
}
