// What recording a bill has changed, after any number of its items. The rules are proved of
// sales.stet from this.
part of state

// These two keep a sale's arithmetic out of the proof of the rules.
pub spec fn is_sold(was: Line?, now: Line?) -> Bool {
  opaque
  (some(earlier), some(later)) = (was, now) else return false
  later.opens_only_what_is_needed(earlier)
}

pub spec fn is_filled(sale: Sale, sold_from: Line?) -> Bool {
  opaque
  sold_from is some(it) and sale.handover.goods.total(it.packing) == sale.order.total(it.packing)
}

// Only lines of this day have changed since `before`, each by one sale or by cancellations.
pub spec fn State.only_traded(self, before: State, day: DayKey) -> Bool {
  opaque
  every key: LineKey {
    identical(@lines.row(key), before.lines.row(key))
      or ((key.0, key.1) == day and @has_traded(before, key))
  }
}

pub spec fn State.has_traded(self, before: State, key: LineKey) -> Bool {
  (some(earlier), some(later)) = (before.line_at(key), @line_at(key)) else return false
  @is_vans_own(key)
    and keeps_storekeepers_figures(earlier, later)
    and later.packing == earlier.packing
    and later.opened.cartons >= earlier.opened.cartons
    and later.opened.strips >= earlier.opened.strips
    and (later.opened == earlier.opened or is_sold(earlier, later))
}

pub proof fn trade_one(start: State, before: State, after: State, key: LineKey) {
  require before.only_traded(start, (key.0, key.1))
  require after.lines.differs_only_at(before.lines, key) and after.has_traded(before, key)
  require identical(before.lines.row(key), start.lines.row(key))
    or after.line_at(key)?.opened == start.line_at(key)?.opened
  claim after.only_traded(start, (key.0, key.1))
}

// The entries that have changed since `before` are new sales that this user made, and there's one
// for each of this bill's items.
pub spec fn State.only_sold(
  self,
  before: State,
  bill: BillKey,
  items: [Item],
  user_id: Str,
) -> Bool {
  opaque
  every at: EntryKey {
    identical(@entries.row(at), before.entries.row(at))
      or (is_among(at, bill, items) and @has_sold(before, at, user_id))
  }
    and every item in items {
      before.entries.row(item.key_in(bill)) is none
        and is_sale_of(@sale_at(item.key_in(bill)), item, bill.2, none)
    }
}

pub spec fn State.has_sold(self, before: State, at: EntryKey, user_id: Str) -> Bool {
  before.entries.row(at) is none
    and @entries.row(at)?.owner == at.0
    and @entry_at(at)?.made.user_id == user_id
    and @sale_at(at) is some(sale)
    and sale.cancelled is none
    and sale.bill is not none
    and is_filled(sale, @line_at((at.0, at.1, at.2)))
}

pub proof fn sell_one(
  start: State,
  before: State,
  after: State,
  bill: BillKey,
  items: [Item],
  item: Item,
  user_id: Str,
) {
  spec at = item.key_in(bill)

  require before.only_sold(start, bill, items, user_id)
  require every other in items { other.product_id != item.product_id }
  require after.lines.differs_only_at(before.lines, (at.0, at.1, at.2))
  require after.entries.differs_only_at(before.entries, at)
  require after.has_sold(before, at, user_id) and is_sale_of(after.sale_at(at), item, bill.2, none)

  claim after.only_sold(start, bill, items + [item], user_id)
}
