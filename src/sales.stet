// Recording a bill, which enters a sale for each of its items.
import calls
import time { Date }
import server/backend { Tx, User }
import ../share/billing { NewItem, Offer, Payment }
import ../share/india
import ../share/refusals
import ./access { Permit }
import ./days
import ./names
import ./spare
import ./state { Bill, EntryKey, Item, Note, Sale, Stamp, State }

// Returns the bill's number. If any item is refused then the change fails, so none of it is saved.
export mutation sell(
  user: User,
  edit db: State,
  edit tx: Tx,
  van_id: Text,
  date: Date,
  wanted: List<NewItem>,
  shop: Note,
  payment: Payment,
) -> Int {
  claim if succeeds and (old db).is_balanced() { db.is_balanced() }
  claim if succeeds and (old db).has_whole_bills() { db.has_whole_bills() }

  // The rules can't see the request, so this says that what's saved is what was asked for.
  claim if succeeds {
    db.bill_at((van_id, date, result)) is some(saved)
      and saved.payment == payment
      and saved.items.size == wanted.size
      and every i in 0..wanted.size { is_as_wanted(saved.items[i], wanted[i], old db) }
  }

  permit = access.permit(db, user, :sell, van_id)
  _ = permit.open_day(db, date)
  if date > india.date(tx.now) { fail calls.invalid("That day hasn't come yet.") }
  check_is_complete(wanted, shop, payment)
  check_against_van(db, permit, date, wanted)

  number = db.next_bill_number((van_id, date))
  items = sell_items(edit db, edit tx, permit, date, number, shop.trim(), wanted)
  made = Stamp { user_id: tx.user_id, at: tx.now }
  round_off = billing.round_off(state.sum_of(items), payment)
  bill = Bill { made, shop: shop.trim(), payment, items, round_off }
  permit.put_bill(edit db, date, number, bill)
  proof state.record_whole(old db, db, (van_id, date, number), bill)
  number
}

spec fn is_as_wanted(item: Item, wanted: NewItem, db: State) -> Bool {
  item.product_id == wanted.product_id
    and item.order == wanted.order
    and item.prices == db.products.row(wanted.product_id)?.prices
}

spec fn are_distinct(wanted: [NewItem]) -> Bool {
  every i in 0..wanted.size {
    every j in 0..i { wanted[j].product_id != wanted[i].product_id }
  }
}

fn check_is_complete(wanted: [NewItem], shop: Str, payment: Payment) {
  claim if succeeds { are_distinct(wanted) }

  if wanted.is_empty() { fail calls.invalid("A bill needs at least one item.") }
  var listed = Set<Text>()
  for item in wanted {
    if listed.has(item.product_id) { fail calls.invalid("A product can be on a bill only once.") }
    listed.add(item.product_id)
  }

  if payment is :credit and names.key(shop).is_blank() {
    fail calls.invalid("A bill on credit needs the shop's name.")
  }
}

// The van has to have enough, and to be as the salesperson had `seen` it, or else what they were
// told to hand over and to charge may be wrong.
fn check_against_van(db: State, permit: Permit, date: Date, wanted: [NewItem]) {
  var lacking = List<Text>(), changes = List<Text>()
  for NewItem { product_id, order, seen } in wanted {
    product = db.products.get(product_id) else fail calls.invalid("There's no such product.")
    on_van = permit.line(db, date, product_id) else {
      lacking.push("{product.name} isn't on the van.")
      continue
    }

    changed = seen.changes(Offer { stock: on_van.left, prices: product.prices }, product.name)
    changes.extend(changed)
    if changed.is_empty() and on_van.after_selling(order) is none {
      lacking.push("There isn't enough {product.name}. The van has {on_van.left.text()}.")
    }
  }

  if not changes.is_empty() { fail refusals.out_of_date(:bill, lacking + changes) }

  // The first product's name may have been typed with a space before it.
  if not lacking.is_empty() { fail calls.invalid(refusals.text(lacking).trim()) }
}

fn sell_items(
  edit db: State,
  edit tx: Tx,
  permit: Permit,
  date: Date,
  number: Int,
  shop: Note,
  wanted: [NewItem],
) -> List<Item> {
  spec van_id = permit.van_id
  proved require are_distinct(wanted)

  claim if succeeds {
    db.only_traded(old db, (van_id, date))
      and db.only_sold(old db, (van_id, date, number), result, tx.user_id)
      and result.size == wanted.size
      and every i in 0..wanted.size { is_as_wanted(result[i], wanted[i], old db) }
  }

  claim if succeeds and (old db).is_balanced() { db.is_balanced() }

  var items = List<Item>()
  for done, next in wanted {
    invariant items.size == done
      and every i in 0..done { is_as_wanted(items[i], wanted[i], old db) }
    invariant db.only_traded(old db, (van_id, date))
    invariant db.only_sold(old db, (van_id, date, number), items, tx.user_id)
    invariant every i in done..wanted.size {
      key = (van_id, date, wanted[i].product_id)
      identical(db.lines.row(key), (old db).lines.row(key))
    }

    spec before = db
    item = sell_item(edit db, edit tx, permit, date, number, shop, next)
    proof state.trade_one(old db, before, db, (van_id, date, next.product_id))
    proof state.sell_one(old db, before, db, (van_id, date, number), items, item, tx.user_id)
    items.push(item)
  }

  items
}

fn sell_item(
  edit db: State,
  edit tx: Tx,
  permit: Permit,
  date: Date,
  number: Int,
  shop: Note,
  wanted: NewItem,
) -> Item {
  spec key = (permit.van_id, date, wanted.product_id)
  claim if succeeds {
    db.lines.differs_only_at(old db.lines, key) and db.has_traded(old db, key)
  }

  claim if succeeds and (old db).is_balanced() { db.is_balanced() }
  claim if succeeds { is_as_wanted(result, wanted, old db) }
  claim if succeeds {
    at = result.key_in((permit.van_id, date, number))
    db.entries.differs_only_at(old db.entries, at)
      and db.has_sold(old db, at, tx.user_id)
      and state.is_sale_of(db.sale_at(at), result, number, none)
  }

  NewItem { product_id, order, .. } = wanted
  product = days.loaded_product(db, product_id)
  on_van = permit.line(db, date, product_id) else panic("it has just been checked")
  (sold, handover) = on_van.after_selling(order) else panic("it has just been checked")
  sale = Sale { order, shop, handover, bill: number }
  line = spare.recounted(sold, permit.movements(db, date, product_id) + [:sale(sale)])
  prove state.is_sold(on_van, line) and state.is_filled(sale, line)
  prove state.move_together(on_van, line, none, :sale(sale))
  prove state.is_recounted(line, state.movements_of(db.entries, key) + [:sale(sale)])
  sale_id = permit.record(edit db, edit tx, date, product_id, :sale(sale), line)
  Item { product_id, sale_id, order, prices: product.prices }
}

// A route comes round about once a week, so this many days have all of its shops.
const recent_days = 7

// The shops that the van has sold to lately, with the latest first.
export query recent_shops(user: User, db: State, van_id: Text) -> List<Text> {
  permit = access.permit(db, user, :see, van_id)
  var shops = Set<Text>()
  for (_, date) in db.days.all().under(van_id).reversed().limit(recent_days).keys() {
    for (_, entry) in permit.entries(db, date) {
      if entry.movement is :sale(sale) and not sale.shop.is_empty() { shops.add(sale.shop) }
    }
  }

  shops.keys()
}
