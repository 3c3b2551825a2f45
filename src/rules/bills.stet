// How bills are made, numbered, rounded and cancelled, and what a day's come to.
part of state

fn bill_rules(before: State, after: State, edit tx: saved_state.Tx) {
  State { days, entries, bills, .. } = after
  is_storekeeper = tx.role >= Role.storekeeper.rank()

  kept_bills = tx.keeps_rule(
    "a bill is made by its van's salesperson, and after that is only cancelled",
    bills.all_changes(before.bills, (key, was, now) => {
      is_fairly_billed(inside(was), inside(now), tx.user_id)
        and (before.sells_from(tx.user_id, key.0) or (is_storekeeper and was is not none))
    }),
  )
  proved require kept_bills

  kept_numbers = tx.keeps_rule(
    "bills are numbered from 1, without gaps",
    bills.all_changes(before.bills, (key, was, _) => {
      was is not none or key.2 == 1 or (key.2 > 1 and bills.has((key.0, key.1, key.2 - 1)))
    }),
  )
  proved require kept_numbers

  tx.guard_rule(
    "a bill and its sales are saved together, and cancelled together",
    after.keeps_bills_whole(before),
  )

  kept_billing = tx.keeps_rule(
    "every new sale is on a bill",
    entries.all_changes(before.entries, (_, was, now) => {
      sale = new_sale(inside(was), inside(now)) else return true
      sale.bill is not none
    }),
  )
  proved require kept_billing

  kept_rounding = tx.keeps_rule(
    "a new cash bill is rounded to the nearest rupee, and no other is",
    bills.all_changes(before.bills, (_, was, now) => was is not none or is_rounded(inside(now))),
  )
  proved require kept_rounding

  kept_takings = tx.keeps_rule(
    "a day is closed with what its bills come to",
    days.all_changes(before.days, (key, _, now) => {
      closing = now?.closing else return true
      closing.cashing?.takings == after.takings(key)
    }),
  )
  proved require kept_takings
}

// All that can happen to a bill is that it's cancelled, once. So no new price can change it.
fn is_fairly_billed(was: Bill?, now: Bill?, user_id: Str) -> Bool {
  later = now else return false
  earlier = was else return later.made.user_id == user_id and later.cancelled is none
  earlier == Bill { ..later, cancelled: none } and later.cancelled?.user_id == user_id
}

// A round-off is at most 50 paise either way, so this leaves it just one value.
fn is_rounded(new_bill: Bill?) -> Bool {
  bill = new_bill else return false
  if bill.payment is not :cash { return bill.round_off == 0 }
  bill.total() % 100 == 0 and bill.round_off != -50
}

// Whether each bill that has changed has a sale for each item, and no other bill's sale has
// changed.
fn State.keeps_bills_whole(self, before: State) -> Bool {
  var billed = Set<EntryKey>()
  has_every_sale = @bills.all_changes(before.bills, (key, _, now) => {
    bill = inside(now) else return false
    for item in bill.items {
      at = (copy key.0, key.1, copy item.product_id, copy item.sale_id)
      some(:sale(sale)) = inside(@entries.get(at))?.movement else return false
      if billed.has(at) or not sale.is_for(item, bill, key.2) { return false }
      billed.add(at)
    }

    true
  })

  has_every_sale and @entries.all_changes(before.entries, (at, _, now) => {
    some(:sale(sale)) = inside(now)?.movement else return true
    billed.has(at) or sale.bill is none
  })
}

fn Sale.is_for(self, item: Item, bill: Bill, number: Int) -> Bool {
  @bill == number and @order == item.order and @cancelled == bill.cancelled
}

fn State.takings(self, day: DayKey) -> Takings {
  claim add_up_to(bills_on(@bills, day), result)

  takings_of(@bills_of(day).map(((_, row)) => inside(some(row)) else never))
}
