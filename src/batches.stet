// These say what each kind of change does, so that the rules can be proved of it. Most change many
// lines in a loop, so theirs say what it has done so far. None is ever run.
part of state

pub spec fn State.line_at(self, key: LineKey) -> Line? { inside(@lines.row(key)) }
pub spec fn State.entry_at(self, key: EntryKey) -> Entry? { inside(@entries.row(key)) }
pub spec fn State.is_vans_own(self, key: LineKey) -> Bool { @lines.row(key)?.owner == key.0 }

// These two keep a sale's arithmetic out of the proof of the rules.
pub spec fn is_sold(was: Line?, now: Line?) -> Bool {
  opaque
  (some(earlier), some(later)) = (was, now) else return false
  later.opens_only_what_is_needed(earlier)
}

pub spec fn is_filled(sale: Sale, sold_from: Line?) -> Bool {
  opaque
  sold_from is some(it) and sale.handover.goods.total(it.packing) == sale.order.total(it.packing)
}

// Only lines of this day have changed since `before`, and no pack has been opened or counted.
pub spec fn State.only_restocked(self, before: State, day: DayKey) -> Bool {
  opaque
  every key: LineKey {
    identical(@lines.row(key), before.lines.row(key))
      or ((key.0, key.1) == day and @has_restocked(before, key))
  }
}

pub spec fn State.has_restocked(self, before: State, key: LineKey) -> Bool {
  if not @is_vans_own(key) { return false }
  later = @line_at(key) else return false
  earlier = before.line_at(key)
    else return later.opened == Opened {}
      and later.brought_forward == Stock {}
      and later.counted is none
      and later.packing == before.products.row(key.2)?.packing

  later.packing == earlier.packing
    and later.opened == earlier.opened
    and later.brought_forward == earlier.brought_forward
    and later.counted == earlier.counted
}

pub proof fn restock_one(start: State, before: State, after: State, key: LineKey) {
  require before.only_restocked(start, (key.0, key.1))
  require after.lines.differs_only_at(before.lines, key)
  require identical(before.products, start.products) and after.has_restocked(before, key)
  claim after.only_restocked(start, (key.0, key.1))
}

// Only lines of this day have changed since `before`, each by being given a count that could be
// true.
pub spec fn State.only_counted(self, before: State, day: DayKey) -> Bool {
  opaque
  every key: LineKey {
    identical(@lines.row(key), before.lines.row(key))
      or ((key.0, key.1) == day and @has_counted(before, key))
  }
}

pub spec fn State.has_counted(self, before: State, key: LineKey) -> Bool {
  (some(earlier), some(later)) = (before.line_at(key), @line_at(key)) else return false
  @is_vans_own(key)
    and later.packing == earlier.packing
    and later.opened == earlier.opened
    and later.brought_forward == earlier.brought_forward
    and later.counted is some(count)
    and later.could_hold(count)
}

pub spec fn State.has_every_count(self, day: DayKey) -> Bool {
  opaque
  every key: LineKey {
    if (key.0, key.1) == day and @lines.row(key) is not none { @line_at(key)?.counted is not none }
  }
}

pub proof fn count_one(start: State, before: State, after: State, key: LineKey) {
  require before.only_counted(start, (key.0, key.1))
  require after.lines.differs_only_at(before.lines, key)
  require after.has_counted(before, key)
  claim after.only_counted(start, (key.0, key.1))
}

// The lines that have changed since `before` are new ones in this day, and each has just what was
// counted on the date `from`.
pub spec fn State.only_brought_forward(self, before: State, from: Date, day: DayKey) -> Bool {
  opaque
  every key: LineKey {
    identical(@lines.row(key), before.lines.row(key))
      or ((key.0, key.1) == day and @has_brought_forward(before, from, key))
  }
}

pub spec fn State.has_brought_forward(self, before: State, from: Date, key: LineKey) -> Bool {
  before.lines.row(key) is none
    and @is_vans_own(key)
    and @line_at(key) is some(line)
    and line.brought_forward == before.line_at((key.0, from, key.2))?.counted
    and line.packing == before.products.row(key.2)?.packing
    and line.opened == Opened {}
    and line.counted is none
}

pub spec fn State.has_brought_all(self, before: State, from: Date, day: DayKey) -> Bool {
  opaque
  every product_id: Text { @has_brought(before, from, (day.0, day.1, product_id)) }
}

pub spec fn State.has_brought(self, before: State, from: Date, key: LineKey) -> Bool {
  count = before.line_at((key.0, from, key.2))?.counted else return true
  count.is_empty() or @line_at(key)?.brought_forward == count
}

// The entries that have changed since `before` are new loads or unloads, made in this day by this
// user.
pub spec fn State.only_added_entries(self, before: State, day: DayKey, user_id: Str) -> Bool {
  opaque
  every key: EntryKey {
    identical(@entries.row(key), before.entries.row(key))
      or ((key.0, key.1) == day
        and before.entries.row(key) is none
        and @entries.row(key)?.owner == key.0
        and @entry_at(key) is some(entry)
        and entry.made.user_id == user_id
        and entry.movement is not :sale(_))
  }
}

pub proof fn add_more(start: State, before: State, after: State, day: DayKey, user_id: Str) {
  require before.only_added_entries(start, day, user_id)
  require after.only_added_entries(before, day, user_id)
  claim after.only_added_entries(start, day, user_id)
}

// ## Recording a bill

pub spec fn State.sale_at(self, at: EntryKey) -> Sale? { sale_in(@entries.row(at)) }

spec fn sale_in(row: Private<Entry>?) -> Sale? {
  if inside(row)?.movement is some(:sale(sale)) { sale } else { none }
}

// Only lines of this day have changed since `before`, each by one sale or by cancellations.
pub spec fn State.only_traded(self, before: State, day: DayKey) -> Bool {
  opaque
  every key: LineKey {
    identical(@lines.row(key), before.lines.row(key))
      or ((key.0, key.1) == day and @has_traded(before, key))
  }
}

pub spec fn State.has_traded(self, before: State, key: LineKey) -> Bool {
  (some(earlier), some(later)) = (before.line_at(key), @line_at(key)) else return false
  @is_vans_own(key)
    and keeps_storekeepers_figures(earlier, later)
    and later.packing == earlier.packing
    and later.opened.cartons >= earlier.opened.cartons
    and later.opened.strips >= earlier.opened.strips
    and (later.opened == earlier.opened or is_sold(earlier, later))
}

pub proof fn trade_one(start: State, before: State, after: State, key: LineKey) {
  require before.only_traded(start, (key.0, key.1))
  require after.lines.differs_only_at(before.lines, key) and after.has_traded(before, key)
  require identical(before.lines.row(key), start.lines.row(key))
    or after.line_at(key)?.opened == start.line_at(key)?.opened
  claim after.only_traded(start, (key.0, key.1))
}

// The entries that have changed since `before` are new sales that this user made, and there's one
// for each of this bill's items.
pub spec fn State.only_sold(
  self,
  before: State,
  bill: BillKey,
  items: [Item],
  user_id: Str,
) -> Bool {
  opaque
  every at: EntryKey {
    identical(@entries.row(at), before.entries.row(at))
      or (is_among(at, bill, items) and @has_sold(before, at, user_id))
  }
    and every item in items {
      before.entries.row(item.key_in(bill)) is none
        and is_sale_of(@sale_at(item.key_in(bill)), item, bill.2, none)
    }
}

pub spec fn State.has_sold(self, before: State, at: EntryKey, user_id: Str) -> Bool {
  before.entries.row(at) is none
    and @entries.row(at)?.owner == at.0
    and @entry_at(at)?.made.user_id == user_id
    and @sale_at(at) is some(sale)
    and sale.cancelled is none
    and sale.bill is not none
    and is_filled(sale, @line_at((at.0, at.1, at.2)))
}

pub proof fn sell_one(
  start: State,
  before: State,
  after: State,
  bill: BillKey,
  items: [Item],
  item: Item,
  user_id: Str,
) {
  spec at = item.key_in(bill)

  require before.only_sold(start, bill, items, user_id)
  require every other in items { other.product_id != item.product_id }
  require after.lines.differs_only_at(before.lines, (at.0, at.1, at.2))
  require after.entries.differs_only_at(before.entries, at)
  require after.has_sold(before, at, user_id) and is_sale_of(after.sale_at(at), item, bill.2, none)

  claim after.only_sold(start, bill, items + [item], user_id)
}

// ## Cancelling a bill

// The entries that have changed since `before` are just the sales of these items, now cancelled.
pub spec fn State.only_cancelled(
  self,
  before: State,
  bill: BillKey,
  items: [Item],
  stamp: Stamp,
) -> Bool {
  opaque
  every at: EntryKey {
    if is_among(at, bill, items) {
      @has_cancelled(before, at, stamp)
    } else {
      identical(@entries.row(at), before.entries.row(at))
    }
  }
}

pub spec fn State.has_cancelled(self, before: State, at: EntryKey, stamp: Stamp) -> Bool {
  (some(earlier), some(later)) = (before.sale_at(at), @sale_at(at)) else return false
  @entries.row(at)?.owner == at.0
    and @entry_at(at)?.made == before.entry_at(at)?.made
    and earlier == Sale { ..later, cancelled: none }
    and later.cancelled == stamp
}

pub proof fn cancel_one(
  start: State,
  before: State,
  after: State,
  bill: BillKey,
  items: [Item],
  done: Int,
  stamp: Stamp,
) {
  require 0 <= done < items.size and before.only_cancelled(start, bill, items[..done], stamp)
  require after.entries.differs_only_at(before.entries, items[done].key_in(bill))
  require after.has_cancelled(before, items[done].key_in(bill), stamp)
  claim after.only_cancelled(start, bill, items[..done + 1], stamp)
}
