// Recording a bill, which enters a sale for each of its items.
import calls
import time { Date }
import server/backend { Tx, User }
import ../share/billing { NewItem, Offer, Payment }
import ../share/india
import ./access { Permit }
import ./days
import ./names
import ./spare
import ./state { Bill, EntryKey, Item, Note, Sale, Stamp, State }

// Returns the bill's number. If any item is refused then the change fails, so none of it is saved.
export mutation sell(
  user: User,
  edit db: State,
  edit tx: Tx,
  van_id: Text,
  date: Date,
  wanted: List<NewItem>,
  shop: Note,
  payment: Payment,
) -> Int {
  claim if succeeds and (old db).is_balanced() { db.is_balanced() }

  permit = access.permit(db, user, :sell, van_id)
  _ = permit.open_day(db, date)
  if date > india.date(tx.now) { fail calls.invalid("That day hasn't come yet.") }
  check_is_complete(wanted, shop, payment)
  check_as_seen(db, permit, date, wanted)

  number = db.next_bill_number((van_id, date))
  var items = List<Item>()
  for item in wanted {
    items.push(sell_item(edit db, edit tx, permit, date, number, shop.trim(), item))
  }

  made = Stamp { user_id: tx.user_id, at: tx.now }
  permit.put_bill(edit db, date, number, Bill { made, shop: shop.trim(), payment, items })
  number
}

fn check_is_complete(wanted: [NewItem], shop: Str, payment: Payment) {
  if wanted.is_empty() { fail calls.invalid("A bill needs at least one item.") }
  if Set.of(wanted.map(item => item.product_id)).size < wanted.size {
    fail calls.invalid("A product can be on a bill only once.")
  }

  if payment is :credit and names.key(shop).is_blank() {
    fail calls.invalid("A bill on credit needs the shop's name.")
  }
}

// The salesperson was told what to hand over and to charge from what they had `seen`. If that has
// changed then the advice may be wrong. This names every such product, so that one look will do.
fn check_as_seen(db: State, permit: Permit, date: Date, wanted: [NewItem]) {
  var changes = ""
  for NewItem { product_id, seen, .. } in wanted {
    product = db.products.get(product_id) else fail calls.invalid("There's no such product.")
    on_van =
      permit.line(db, date, product_id) else fail calls.invalid("{product.name} isn't on the van.")
    changes.add(seen.changes(Offer { stock: on_van.left, prices: product.prices }, product.name))
  }

  if not changes.is_empty() { fail billing.out_of_date(changes) }
}

fn sell_item(
  edit db: State,
  edit tx: Tx,
  permit: Permit,
  date: Date,
  number: Int,
  shop: Note,
  wanted: NewItem,
) -> Item {
  spec key = (permit.van_id, date, wanted.product_id)
  claim if succeeds { state.is_sold((old db).line_at(key), db.line_at(key)) }
  claim if succeeds {
    state.keeps_storekeepers_figures((old db).line_at(key), db.line_at(key))
  }

  claim if succeeds { db.lines.differs_only_at(old db.lines, key) }
  claim if succeeds and (old db).is_balanced() { db.is_balanced() }

  // The rules can't see the request, so this says that what's saved is what was asked for.
  claim if succeeds {
    every at: EntryKey {
      identical(db.entries.row(at), old db.entries.row(at))
        or ((at.0, at.1, at.2) == key
          and old db.entries.row(at) is none
          and db.entry_at(at)?.made.user_id == tx.user_id
          and db.entry_at(at)?.movement is some(:sale(saved))
          and saved.cancelled is none
          and saved.order == wanted.order
          and state.is_filled(saved, db.line_at(key)))
    }
  }

  NewItem { product_id, order, .. } = wanted
  product = days.loaded_product(db, product_id)
  on_van = permit.line(db, date, product_id) else panic("it has just been checked")
  (sold, handover) = on_van.after_selling(order)
    else fail calls.invalid("There isn't enough {product.name}. The van has {on_van.left.text()}.")
  sale = Sale { order, shop, handover, bill: number }
  line = spare.recounted(sold, permit.movements(db, date, product_id) + [:sale(sale)])
  prove state.is_sold(on_van, line) and state.is_filled(sale, line)
  prove state.move_together(on_van, line, none, :sale(sale))
  prove state.is_recounted(line, state.movements_of(db.entries, key) + [:sale(sale)])
  sale_id = permit.record(edit db, edit tx, date, product_id, :sale(sale), line)
  Item { product_id, sale_id, order, prices: product.prices }
}

// A route comes round about once a week, so this many days have all of its shops.
const recent_days = 7

// The shops that the van has sold to lately, with the latest first.
export query recent_shops(user: User, db: State, van_id: Text) -> List<Text> {
  permit = access.permit(db, user, :see, van_id)
  var shops = Set<Text>()
  for (_, date) in db.days.all().under(van_id).reversed().limit(recent_days).keys() {
    for (_, entry) in permit.entries(db, date) {
      if entry.movement is :sale(sale) and not sale.shop.is_empty() { shops.add(sale.shop) }
    }
  }

  shops.keys()
}
