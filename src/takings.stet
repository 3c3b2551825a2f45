// What a day's bills come to. The spec functions say that afresh, without the code's helpers.
part of state

pub fn Bill.total(self) -> Paise {
  claim result == @items.sum(charge_for) + @round_off
  claim -50 <= result - @items.sum(charge_for) <= 50

  sum_of(@items) + @round_off
}

pub fn sum_of(items: [Item]) -> Paise {
  claim result == items.sum(charge_for)

  items.sum(item => billing.amount(item.order, item.prices))
}

pub fn takings_of(bills: [Bill]) -> Takings {
  claim add_up_to(bills, result)

  Takings {
    cash: total_paid_by(bills, :cash),
    upi: total_paid_by(bills, :upi),
    credit: total_paid_by(bills, :credit),
    unpriced_items: bills.sum(bill => if bill.cancelled is none {
      bill.items.count(item => item.prices is none)
    } else {
      0
    }),
    bills_made: bills.size,
    bills_cancelled: bills.count(bill => bill.cancelled is not none),
  }
}

fn total_paid_by(bills: [Bill], payment: Payment) -> Paise {
  claim result == bills.sum(bill => due_on(bill, payment))

  bills.sum(bill => if bill.cancelled is none and bill.payment == payment {
    bill.total()
  } else {
    0
  })
}

spec fn charge_for(item: Item) -> Int {
  prices = item.prices else return 0
  item.order.cartons * prices.carton.units
    + item.order.strips * prices.strip.units
    + item.order.sachets * prices.sachet.units
}

spec fn due_on(bill: Bill, payment: Payment) -> Int {
  if bill.cancelled is not none or bill.payment != payment { return 0 }
  bill.items.sum(charge_for) + bill.round_off
}

spec fn unpriced_on(bill: Bill) -> Int {
  if bill.cancelled is not none { 0 } else { bill.items.count(item => item.prices is none) }
}

pub spec fn add_up_to(bills: [Bill], takings: Takings) -> Bool {
  opaque
  takings.cash == bills.sum(bill => due_on(bill, :cash))
    and takings.upi == bills.sum(bill => due_on(bill, :upi))
    and takings.credit == bills.sum(bill => due_on(bill, :credit))
    and takings.unpriced_items == bills.sum(unpriced_on)
    and takings.bills_made == bills.size
    and takings.bills_cancelled == bills.count(bill => bill.cancelled is not none)
}

// ## Finding a day's bills

pub type BillRow = (BillKey, Private<Bill>)

// A day's bills, oldest first.
pub fn State.bills_of(self, day: DayKey) -> List<BillRow> {
  claim identical(result, bill_rows(@bills, day))

  rows = @bills.all().under(day).to_list()
  prove every (key, _) in rows { key.0 == day.0 }
  prove every (key, _) in rows { key.1 == day.1 }
  proof same_members_sorted(rows, bill_rows(@bills, day), (a, b) => a.0 < b.0)
  rows
}

spec fn bill_rows(bills: BillTable, day: DayKey) -> List<BillRow> {
  opaque
  bills.entries().filter(((key, _)) => (key.0, key.1) == day)
}

pub spec fn bills_on(bills: BillTable, day: DayKey) -> List<Bill> {
  opaque
  bill_rows(bills, day).map(((_, row)) => inside(some(row)) else never)
}
