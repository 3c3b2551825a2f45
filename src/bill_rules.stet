// What the rules in rules.stet ask of bills.
part of state

// All that can happen to a bill is that it's cancelled, once. So no new price can change it.
fn is_fairly_billed(was: Bill?, now: Bill?, user_id: Str) -> Bool {
  later = now else return false
  earlier = was else return later.made.user_id == user_id and later.cancelled is none
  earlier == Bill { ..later, cancelled: none } and later.cancelled?.user_id == user_id
}

// A round-off is at most 50 paise either way, so this leaves it just one value.
fn is_rounded(new_bill: Bill?) -> Bool {
  bill = new_bill else return false
  if bill.payment is not :cash { return bill.round_off == 0 }
  bill.total() % 100 == 0 and bill.round_off != -50
}

// Whether each bill that has changed has a sale for each item, and no other bill's sale has
// changed.
fn State.keeps_bills_whole(self, before: State) -> Bool {
  var billed = Set<EntryKey>()
  has_every_sale = @bills.all_changes(before.bills, (key, _, now) => {
    bill = inside(now) else return false
    for item in bill.items {
      at = (copy key.0, key.1, copy item.product_id, copy item.sale_id)
      some(:sale(sale)) = inside(@entries.get(at))?.movement else return false
      if billed.has(at) or not sale.is_for(item, bill, key.2) { return false }
      billed.add(at)
    }

    true
  })

  has_every_sale and @entries.all_changes(before.entries, (at, _, now) => {
    some(:sale(sale)) = inside(now)?.movement else return true
    billed.has(at) or sale.bill is none
  })
}

fn Sale.is_for(self, item: Item, bill: Bill, number: Int) -> Bool {
  @bill == number and @order == item.order and @cancelled == bill.cancelled
}

fn State.takings(self, day: DayKey) -> Takings {
  claim add_up_to(bills_on(@bills, day), result)

  takings_of(@bills_of(day).map(((_, row)) => inside(some(row)) else never))
}
