// A bill's items and its sales in the book match one for one. rules/bills.stet checks that as a
// change is saved, and this says it afresh so that it can be proved.
part of state

pub spec fn Item.key_in(self, bill: BillKey) -> EntryKey { (bill.0, bill.1, @product_id, @sale_id) }

pub spec fn is_among(at: EntryKey, bill: BillKey, items: [Item]) -> Bool {
  (at.0, at.1) == (bill.0, bill.1)
    and any item in items { item.product_id == at.2 and item.sale_id == at.3 }
}

pub spec fn is_sale_of(found: Sale?, item: Item, number: Int, cancelled: Stamp?) -> Bool {
  found is some(sale)
    and sale.bill == number
    and sale.order == item.order
    and sale.cancelled == cancelled
}

pub spec fn has_no_product_twice(items: [Item]) -> Bool {
  every i in 0..items.size {
    every j in 0..i { items[j].product_id != items[i].product_id }
  }
}

// Nothing is charged for without leaving the book, or is charged for twice.
spec fn items_are_sold(bills: BillTable, entries: EntryTable) -> Bool {
  opaque
  every key: BillKey {
    if inside(bills.row(key)) is some(bill) {
      has_no_product_twice(bill.items) and every item in bill.items {
        is_sale_of(sale_in(entries.row(item.key_in(key))), item, key.2, bill.cancelled)
      }
    }
  }
}

// Nothing leaves the book for a bill without being on it.
spec fn sales_are_billed(bills: BillTable, entries: EntryTable) -> Bool {
  opaque
  every at: EntryKey {
    if sale_in(entries.row(at))?.bill is some(number) {
      inside(bills.row((at.0, at.1, number))) is some(bill)
        and is_among(at, (at.0, at.1, number), bill.items)
    }
  }
}

pub spec fn State.has_whole_bills(self) -> Bool {
  items_are_sold(@bills, @entries) and sales_are_billed(@bills, @entries)
}

// That covers a new book, and one from before there were bills.
pub proof fn a_book_with_no_bills_has_none_in_part(db: State) {
  require every key: BillKey { db.bills.row(key) is none }
  require every at: EntryKey { db.sale_at(at)?.bill is none }
  claim db.has_whole_bills()
}

// ## Keeping them whole

pub proof fn leave_bills_alone(before: State, after: State) {
  require identical(after.bills, before.bills)
  require every at: EntryKey {
    identical(after.entries.row(at), before.entries.row(at))
      or (before.sale_at(at)?.bill is none and after.sale_at(at)?.bill is none)
  }

  claim if before.has_whole_bills() { after.has_whole_bills() }
}

pub proof fn record_whole(before: State, after: State, key: BillKey, bill: Bill) {
  require after.bills.differs_only_at(before.bills, key) and before.bills.row(key) is none
  require identical(after.bill_at(key), some(bill))
  require bill.cancelled is none and has_no_product_twice(bill.items)
  require after.only_sold(before, key, bill.items, bill.made.user_id)
  claim if before.has_whole_bills() { after.has_whole_bills() }
}

pub proof fn cancel_whole(before: State, after: State, key: BillKey, bill: Bill, stamp: Stamp) {
  require after.bills.differs_only_at(before.bills, key)
    and identical(before.bill_at(key), some(bill))
  require identical(after.bill_at(key), some(Bill { ..bill, cancelled: stamp }))
  require after.only_cancelled(before, key, bill.items, stamp)
  claim if before.has_whole_bills() { after.has_whole_bills() }
}
