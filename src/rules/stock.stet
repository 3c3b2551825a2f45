// What may happen to a product, and to its line in a van's book.
part of state

fn stock_rules(before: State, after: State, edit tx: saved_state.Tx) {
  State { products, vans, days, lines, entries, .. } = after

  kept_packing = tx.keeps_rule(
    "a product's pack sizes don't change once it has been on a van",
    products.all_changes(before.products, (id, was, now) => {
      was is none or was?.packing == now?.packing or not before.has_been_loaded(id)
    }),
  )
  proved require kept_packing

  kept_rows = tx.keeps_rule(
    "products, vans and days are never deleted",
    products.all_changes(before.products, (_, _, now) => now is not none)
      and vans.all_changes(before.vans, (_, _, now) => now is not none)
      and days.all_changes(before.days, (_, _, now) => now is not none),
  )
  proved require kept_rows

  kept_opening = tx.keeps_rule(
    "a pack is opened only when the loose goods can't cover a sale",
    lines.all_changes(before.lines, (_, was, now) => opens_only_in_need(inside(was), inside(now))),
  )
  proved require kept_opening

  kept_open = tx.keeps_rule(
    "loose goods never turn back into a sealed pack",
    lines.all_changes(before.lines, (_, was, now) => stays_open(inside(was), inside(now))),
  )
  proved require kept_open

  kept_orders = tx.keeps_rule(
    "a shop gets exactly as much as it ordered",
    entries.all_changes(before.entries, (key, was, now) => {
      sale = new_sale(inside(was), inside(now)) else return true
      fills_its_order(sale, inside(lines.get((key.0, key.1, key.2))))
    }),
  )
  proved require kept_orders

  // A line that has changed is added up just once, however many entries it has been given.
  tx.guard_rule(
    "stock moves only with an entry in the book",
    lines.all_changes(before.lines, (key, _, _) => after.adds_up(key))
      and entries.all_changes(before.entries, (at, _, _) => {
        key = (at.0, at.1, at.2)
        inside(lines.get(key)) != inside(before.lines.get(key)) or after.adds_up(key)
      }),
  )

  tx.guard_rule(
    "a line's spare cartons are those that its sales didn't need",
    lines.all_changes(
      before.lines,
      (key, was, now) => after.has_recounted(key, inside(was), inside(now)),
    ),
  )
}

fn opens_only_in_need(was: Line?, now: Line?) -> Bool {
  claim if is_sold(was, now) { result }

  later = now else return true
  earlier = was else return later.opened == Opened {}
  later.opens_only_what_is_needed(earlier)
}

// A line's type ties its sealed packs to how many were opened, so it's enough that those numbers
// never go down, and that the evening's count doesn't seal anything either.
fn stays_open(was: Line?, now: Line?) -> Bool {
  later = now else return false
  earlier = was else return later.counted is none or later.could_hold(later.counted else Stock {})
  later.packing == earlier.packing
    and later.opened.cartons >= earlier.opened.cartons
    and later.opened.strips >= earlier.opened.strips
    and (later.counted == earlier.counted or later.could_hold(later.counted else Stock {}))
}

fn fills_its_order(sale: Sale, sold_from: Line?) -> Bool {
  claim if is_filled(sale, sold_from) { result }

  packing = sold_from?.packing else return false
  sale.handover.goods.total(packing) == sale.order.total(packing)
}

// Whether a line's figures are the sums of its entries.
fn State.adds_up(self, key: LineKey) -> Bool {
  saved = inside(@lines.get(key)) else return false
  var loaded = Stock {}, unloaded = Stock {}, sold = Stock {}, opened = Opened {}
  for row in @entries.all().under(key) {
    entry = inside(some(row.value())) else return false
    match entry.movement {
      :load(goods) => loaded = loaded.plus(goods)
      :unload(goods) => unloaded = unloaded.plus(goods)
      :sale(sale) => {
        if sale.cancelled is none { sold = sold.plus(sale.handover.goods) }
        opened = opened.plus(sale.handover)
      }
    }
  }

  (saved.loaded, saved.unloaded, saved.sold, saved.opened) == (loaded, unloaded, sold, opened)
}

// Only a sale or a cancellation changes how many cartons are spare.
fn State.has_recounted(self, key: LineKey, was: Line?, now: Line?) -> Bool {
  later = now else return false
  if (was?.sold, was?.spare_cartons) == (some(later.sold), some(later.spare_cartons)) {
    return true
  }

  movements = @entries.all().under(key).values().filter_map(row => inside(some(row))?.movement)
  later.spare_cartons == spare.cartons(later, movements)
}
