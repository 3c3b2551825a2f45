// These tests break each rule in rules.stet and rules/ on purpose. The mutations never do, so
// nothing else would notice if a rule were weakened or removed.
import ../share/money { tea_prices }
import ../share/packs { Unit }

const monday = Date { year: 2027, month: 3, day: 1 }
const tuesday = Date { year: 2027, month: 3, day: 2 }

const tea = Product {
  name: "Tea",
  packing: Packing { strips_per_carton: 5, sachets_per_strip: 12 },
}

const tea_key: LineKey = ("van", monday, "tea")

fn stamp(user_id: Str) -> Stamp { Stamp { user_id, at: Moment.epoch() } }

// It's Monday, and Ravi's van has been loaded with 2 cartons and 3 strips of tea. He has sold 4
// strips, for which he opened a carton, so 1 carton and 4 strips are left.
fn sample_state() -> State {
  var sample = State {}
  sample.names.put("ravi", "Ravi")
  sample.products.put("tea", tea)
  sample.products.put("soap", Product { ..tea, name: "Soap" })
  sample.vans.put("van", Van { name: "Van 1", route: "", salesperson_id: "ravi" })
  sample.days.put(("van", monday), Day { started: stamp("keeper") })
  put_line(edit sample, Line(tea.packing, Stock {}))
  load(edit sample, "first", "keeper", Stock { cartons: 2, strips: 3 })
  sell(edit sample, "second", "ravi", Stock { strips: 4 })
  sample
}

fn tea_line(current: State) -> Line { inside(current.lines.get(tea_key)) else never }

fn put_line(edit current: State, changed: Line) {
  current.lines.put(tea_key, Private("van", changed))
}

fn put_entry(edit current: State, id: Str, user_id: Str, movement: Movement) {
  current.entries.put(("van", monday, "tea", id), Private("van", Entry {
    made: stamp(user_id),
    movement,
  }))
}

fn load(edit current: State, id: Str, user_id: Str, goods: Stock) {
  put_entry(edit current, id, user_id, :load(goods))
  put_line(edit current, tea_line(current).after_loading(goods) else never)
}

fn put_bill(edit current: State, number: Int, bill: Bill) {
  current.bills.put(("van", monday, number), Private("van", bill))
}

fn edit_bill(edit current: State, number: Int, make_edit: fn(edit Bill)) {
  var bill = inside(current.bills.get(("van", monday, number))) else never
  make_edit(edit bill)
  put_bill(edit current, number, bill)
}

// Enters a sale on a cash bill of its own.
fn put_sale(edit current: State, id: Str, user_id: Str, order: Order, handover: Handover) {
  number = current.next_bill_number(("van", monday))
  put_entry(edit current, id, user_id, :sale(Sale { order, shop: "", handover, bill: number }))
  item = Item { product_id: "tea", sale_id: id, order, prices: tea_prices }
  put_bill(edit current, number, Bill {
    made: stamp(user_id),
    shop: "",
    payment: :cash,
    items: [item],
    round_off: billing.round_off(sum_of([item]), :cash),
  })
}

fn sell(edit current: State, id: Str, user_id: Str, order: Order) {
  (changed, handover) = tea_line(current).after_selling(order) else never
  put_sale(edit current, id, user_id, order, handover)
  put_line(edit current, changed)
}

fn ravis_sale() -> Sale {
  entry = inside(sample_state().entries.get(("van", monday, "tea", "second"))) else never
  :sale(sale) = entry.movement else never
  sale
}

// Saves this in place of Ravi's sale, and gives the van back its goods.
fn cancel(edit current: State, cancelled: Sale) {
  put_entry(edit current, "second", "ravi", :sale(cancelled))
  edit_bill(edit current, 1, bill => bill.cancelled = cancelled.cancelled)
  put_line(edit current, Line {
    ..tea_line(current).after_cancelling(cancelled.handover),
    spare_cartons: 1,
  })
}

fn close(edit current: State, counted: Stock) {
  cashing = Cashing { takings: Takings { cash: 430_00, bills_made: 1 }, handed_in: 400 }
  closing = Closing { made: stamp("keeper"), note: "", seller_ids: ["ravi"], cashing }
  put_line(edit current, Line { ..tea_line(current), counted })
  current.days.put(("van", monday), Day { started: stamp("keeper"), closing })
}

fn start_tuesday(edit current: State, brought_forward: Stock?) {
  current.days.put(("van", tuesday), Day { started: stamp("keeper") })
  stock = brought_forward else return
  current.lines.put(("van", tuesday, "tea"), Private("van", Line(tea.packing, stock)))
}

// Returns the name of the first rule that stops `user_id` from making this edit, or else "".
fn broken_by(user_id: Str, is_closed: Bool = false, make_edit: fn(edit State)) -> Text {
  var before = sample_state()
  if is_closed { close(edit before, Stock { strips: 9 }) }
  role = if user_id == "keeper" { Role.storekeeper.rank() } else { 0 }
  var after = copy before, tx = saved_state.fake_tx(user_id, Moment.epoch(), role)
  make_edit(edit after)
  saved_state.run_rules(before, after, edit tx)
  if tx.broken_rule is some(rule) { "{rule.text()}" } else { "" }
}

// ## People

test "only a storekeeper can set someone else's name" {
  expect broken_by(each("ravi", "keeper"), it => it.names.put("ravi", "Ravi K")) == ""
  expect broken_by("sita", it => it.names.put("ravi", "Ravi K")).contains("someone else's name")
}

test "nobody is given a name that reads the same as someone else's" {
  (name, rule) =
    each(("Ravi K", ""), (" RAVI", "nobody is given a name that reads the same as someone else's"))
  expect broken_by(each("keeper", "other"), it => it.names.put("other", name)) == rule
  expect broken_by("keeper", it => it.names.put("keeper", name)) == rule
  expect broken_by("keeper", it => {
    it.names.put("one", "Sita")
    it.names.put("other", "Sita")
  }).contains("reads the same")
}

test "people who already share a name may keep it, and a new owner may take one" {
  (user_id, role, member_id, is_allowed) = each(
    ("keeper", Role.storekeeper, "twin", true),
    ("new", Role.owner, "new", true),
    ("boss", Role.owner, "new", false),
  )
  var before = sample_state()
  before.names.put("twin", "Ravi")
  var after = copy before, tx = saved_state.fake_tx(user_id, Moment.epoch(), role.rank())
  after.names.put(member_id, "RAVI")
  saved_state.run_rules(before, after, edit tx)
  expect (tx.broken_rule is none) == is_allowed
}

test "only a storekeeper changes products, vans and days" {
  (user_id, rule) =
    each(("keeper", ""), ("sita", "only a storekeeper changes products, vans and days"))
  sitas = Van { name: "Van 1", route: "", salesperson_id: "sita" }
  expect broken_by(user_id, it => it.products.put("more tea", tea)) == rule
  expect broken_by(user_id, it => it.vans.put("van", sitas)) == rule
  expect broken_by(user_id, it => it.days.put(("other van", monday), Day {
    started: stamp(user_id),
  })) == rule
}

test "salespeople change only their own van's stock" {
  order = Stock { sachets: 1 }
  expect broken_by("ravi", it => sell(edit it, "new", "ravi", order)) == ""
  expect broken_by("sita", it => sell(edit it, "new", "sita", order)).contains("own van")
  expect broken_by("sita", it => put_entry(edit it, "new", "sita", :load(Stock {})))
    .contains("own van")
}

test "only a storekeeper loads, unloads or counts a van" {
  unloaded = tea_line(sample_state()).after_unloading(Stock { strips: 1 }) else never
  expect broken_by("ravi", it => load(edit it, "new", "ravi", Stock { cartons: 1 }))
    .contains("loads, unloads or counts")
  expect broken_by("ravi", it => put_line(edit it, unloaded)).contains("loads, unloads or counts")
  expect broken_by("ravi", it => put_line(edit it, Line { ..tea_line(it), counted: Stock {} }))
    .contains("loads, unloads or counts")
}

test "only a van's own salesperson enters its sales" {
  order = Stock { strips: 1 }
  expect broken_by("keeper", it => sell(edit it, "new", "keeper", order))
    == "only a van's own salesperson enters its sales"
}

test "an entry is in its maker's name, and is never rubbed out" {
  carton = Stock { cartons: 1 }
  expect broken_by("keeper", it => load(edit it, "new", "keeper", carton)) == ""
  expect broken_by("keeper", it => load(edit it, "new", "ravi", carton)).contains("maker's name")
  expect broken_by("keeper", it => put_entry(edit it, "first", "keeper", :load(carton)))
    .contains("rubbed out")
  expect broken_by("keeper", it => it.entries.remove(("van", monday, "tea", "first")))
    .contains("rubbed out")
}

test "a sale can be cancelled in one's own name, but not altered" {
  cancelled = Sale { ..ravis_sale(), cancelled: stamp("ravi") }
  expect broken_by("ravi", it => cancel(edit it, cancelled)) == ""
  expect broken_by("keeper", it => cancel(edit it, cancelled)).contains("maker's name")
  expect broken_by("ravi", it => cancel(edit it, Sale { ..cancelled, shop: "Elsewhere" }))
    .contains("rubbed out")
}

test "a new sale can't come already cancelled, in someone else's name" {
  order = Stock { strips: 1 }
  handover = Handover { goods: Stock { strips: 1 }, opens_carton: false, opens_strip: false }
  sale = Sale { order, shop: "", handover, cancelled: stamp("keeper") }
  expect broken_by("ravi", it => put_entry(edit it, "new", "ravi", :sale(sale)))
    .contains("maker's name")
}

test "lines, entries and bills are private to their own van" {
  expect broken_by("keeper", it => {
    key: BillKey = ("van", monday, 1)
    it.bills.put(key, Private("other van", inside(it.bills.get(key)) else never))
  }).contains("private")

  expect broken_by("keeper", it => it.lines.put(tea_key, Private("other van", tea_line(it))))
    .contains("private")
  expect broken_by("keeper", it => {
    load(edit it, "new", "keeper", Stock { cartons: 1 })
    entry = inside(it.entries.get(("van", monday, "tea", "new"))) else never
    it.entries.put(("van", monday, "tea", "new"), Private("other van", entry))
  }).contains("private")
}

// ## Stock

test "a product's pack sizes don't change once it has been on a van" {
  resized = Product { ..tea, packing: Packing { strips_per_carton: 6, sachets_per_strip: 12 } }
  expect broken_by("keeper", it => it.products.put("tea", Product { ..tea, name: "Chai" })) == ""
  expect broken_by("keeper", it => it.products.put("tea", resized)).contains("pack sizes")
  expect broken_by("keeper", it => it.products.remove("tea")).contains("pack sizes")
}

test "a line has its product's pack sizes" {
  rule = "a line has its product's pack sizes"
  larger = Packing { strips_per_carton: 6, sachets_per_strip: 12 }
  (product_id, packing, broken) =
    each(("chai", larger, ""), ("chai", tea.packing, rule), ("no such product", larger, rule))
  expect broken_by("keeper", it => {
    it.products.put("chai", Product { name: "Chai", packing: larger })
    it.lines.put(("van", monday, product_id), Private("van", Line(packing, Stock {})))
  }) == broken
}

test "products, vans and days are never deleted" {
  rule = "products, vans and days are never deleted"
  expect broken_by("keeper", it => it.products.remove("soap")) == rule
  expect broken_by("keeper", it => it.vans.remove("van")) == rule
  expect broken_by("keeper", it => it.days.remove(("van", monday))) == rule
}

test "a pack is opened only when the loose goods can't cover a sale" {
  (sold, opened, left) = each(
    (Stock { strips: 8 }, Opened { cartons: 2 }, Stock { strips: 5 }),
    (Stock { strips: 4 }, Opened { cartons: 2 }, Stock { strips: 9 }),
    (
      Stock { strips: 4, sachets: 12 },
      Opened { cartons: 1, strips: 2 },
      Stock { cartons: 1, strips: 2, sachets: 12 },
    ),
  )
  expect broken_by("ravi", it => put_line(edit it, Line { ..tea_line(it), sold, opened, left }))
    .contains("opened only when")
}

// Saves a sale as it's given here, whatever the plan would have said.
fn hand_over(edit current: State, order: Order, handover: Handover) {
  was = tea_line(current)
  (goods, cartons, strips) = (handover.goods, Int(handover.opens_carton), Int(handover.opens_strip))
  left = Stock {
    cartons: was.left.cartons - cartons - goods.cartons,
    strips: was.left.strips + cartons * 5 - strips - goods.strips,
    sachets: was.left.sachets + strips * 12 - goods.sachets,
  }

  put_sale(edit current, "new", "ravi", order, handover)
  put_line(edit current, Line {
    ..was,
    sold: was.sold.plus(goods),
    opened: was.opened.plus(handover),
    left,
  })
}

test "a pack isn't opened just to hand over all that was in it" {
  rule = "a pack is opened only when the loose goods can't cover a sale"
  (unit, sealed, emptied) = each(
    (Unit.carton, Stock { cartons: 1 }, Stock { strips: 5 }),
    (Unit.strip, Stock { strips: 1 }, Stock { sachets: 12 }),
  )
  order = unit.times(1)
  whole = Handover { goods: sealed, opens_carton: false, opens_strip: false }
  opened = Handover { goods: emptied, opens_carton: unit is :carton, opens_strip: unit is :strip }
  expect broken_by("ravi", it => hand_over(edit it, order, whole)) == ""
  expect broken_by("ravi", it => hand_over(edit it, order, opened)) == rule
}

test "a carton isn't opened when tearing a strip would do" {
  order = Stock { sachets: 1 }
  torn = Handover { goods: Stock { sachets: 1 }, opens_carton: false, opens_strip: true }
  expect broken_by("ravi", it => hand_over(edit it, order, torn)) == ""
  expect broken_by("ravi", it => hand_over(edit it, order, Handover { ..torn, opens_carton: true }))
    .contains("opened only when")
}

test "loose goods never turn back into a sealed pack" {
  as_loaded = Line {
    ..tea_line(sample_state()),
    sold: Stock {},
    opened: Opened {},
    left: Stock { cartons: 2, strips: 3 },
  }

  expect broken_by(each("ravi", "keeper"), it => put_line(edit it, as_loaded))
    .contains("never turn back")
  expect broken_by("keeper", it => it.lines.remove(tea_key)).contains("never turn back")
  expect broken_by("keeper", it => close(edit it, Stock { strips: 9 })) == ""
  expect broken_by("keeper", it => close(edit it, Stock { cartons: 3 })).contains("never turn back")
}

test "a count can't find sealed packs of a product that the van was never given" {
  found = Line { ..Line(tea.packing, Stock {}), counted: Stock { cartons: 1 } }
  expect broken_by("keeper", it => {
    close(edit it, Stock { strips: 9 })
    it.lines.put(("van", monday, "soap"), Private("van", found))
  }).contains("never turn back")
}

test "a shop gets exactly as much as it ordered" {
  two_strips = Handover { goods: Stock { strips: 2 }, opens_carton: false, opens_strip: false }
  (quantity, unit, rule) = each(
    (2, Unit.strip, ""),
    (24, Unit.sachet, ""),
    (23, Unit.sachet, "a shop gets exactly as much as it ordered"),
    (25, Unit.sachet, "a shop gets exactly as much as it ordered"),
    (2, Unit.carton, "a shop gets exactly as much as it ordered"),
  )
  expect broken_by("ravi", it => hand_over(edit it, unit.times(quantity), two_strips)) == rule
}

test "stock moves only with an entry in the book" {
  carton = Stock { cartons: 1 }
  unloaded = tea_line(sample_state()).after_unloading(carton) else never
  expect broken_by("keeper", it => put_line(edit it, unloaded)).contains("only with an entry")
  expect broken_by("keeper", it => put_entry(edit it, "new", "keeper", :unload(carton)))
    .contains("only with an entry")
}

test "a carton that was opened for a cancelled sale can't be hidden, or made up" {
  rule = "a line's spare cartons are those that its sales didn't need"
  cancelled = Sale { ..ravis_sale(), cancelled: stamp("ravi") }
  (spare_cartons, if_cancelled, if_standing) = each((0, rule, ""), (1, "", rule), (2, rule, rule))
  expect broken_by("ravi", it => {
    cancel(edit it, cancelled)
    put_line(edit it, Line { ..tea_line(it), spare_cartons })
  }) == if_cancelled

  expect broken_by("ravi", it => put_line(edit it, Line { ..tea_line(it), spare_cartons }))
    == if_standing
}

test "an entry is the newest only if its id sorts after all of its own line's" {
  (product_id, id, is_newest) = each(
    ("tea", "third", true),
    ("tea", "second", false),
    ("tea", "middle", false),
    ("soap", "first", true),
  )
  expect sample_state().would_be_newest(("van", monday, product_id, id)) == is_newest
}

// ## Days

test "a closed day never changes" {
  rule = "a closed day never changes"
  order = Stock { sachets: 1 }
  reopened = Day { started: stamp("keeper") }
  expect broken_by(
    "ravi",
    is_closed: true,
    it => edit_bill(edit it, 1, bill => bill.cancelled = stamp("ravi")),
  ) == rule
  expect broken_by("ravi", is_closed: true, it => sell(edit it, "new", "ravi", order)) == rule
  expect broken_by(
    "keeper",
    is_closed: true,
    it => put_entry(edit it, "new", "keeper", :load(Stock {})),
  ) == rule
  expect broken_by("keeper", is_closed: true, it => close(edit it, Stock { strips: 8 })) == rule
  expect broken_by("keeper", is_closed: true, it => it.days.put(("van", monday), reopened)) == rule
}

test "a day is started and closed in the name of whoever did that" {
  rule = "a day is started and closed in the name of whoever did that"
  closing = Closing { made: stamp("ravi"), note: "", seller_ids: [] }
  (van_id, day) = each(
    ("other van", Day { started: stamp("ravi") }),
    ("van", Day { started: stamp("ravi") }),
    ("van", Day { started: stamp("keeper"), closing }),
  )
  expect broken_by("keeper", it => it.days.put((van_id, monday), day)) == rule
}

test "a van's next day comes after its last, once that is closed" {
  rule = "a van's next day comes after its last, once that is closed"
  (sunday, wednesday) = (monday.plus_days(-1) else never, monday.plus_days(2) else never)
  day = Day { started: stamp("keeper") }
  expect broken_by("keeper", it => start_tuesday(edit it, none)) == rule
  expect broken_by("keeper", is_closed: true, it => it.days.put(("van", sunday), day)) == rule
  expect broken_by("keeper", is_closed: true, it => {
    start_tuesday(edit it, Stock { strips: 9 })
    it.days.put(("van", wednesday), day)
  }) == rule
}

test "a day starts with what was last counted" {
  rule = "a day starts with what was last counted"
  resealed = Stock { cartons: 1, strips: 4 }
  expect broken_by("keeper", is_closed: true, it => start_tuesday(edit it, Stock { strips: 9 }))
    == ""
  expect broken_by("keeper", is_closed: true, it => start_tuesday(edit it, resealed)) == rule
  expect broken_by("keeper", is_closed: true, it => start_tuesday(edit it, none)) == rule
  expect broken_by("keeper", is_closed: true, it => {
    start_tuesday(edit it, Stock { strips: 9 })
    it.lines.put(("van", tuesday, "soap"), Private("van", Line(tea.packing, resealed)))
  }) == rule
}

test "what a day started with can't be changed later, or added to" {
  rule = "a day starts with what was last counted"
  carton = Stock { cartons: 1 }
  expect broken_by("keeper", it => {
    was = tea_line(it)
    put_line(edit it, Line { ..was, brought_forward: carton, left: was.left.plus(carton) })
  }) == rule

  expect broken_by("keeper", it => {
    it.lines.put(("van", monday, "soap"), Private("van", Line(tea.packing, carton)))
  }) == rule
}

test "a line belongs to a day, and is counted only as that day is closed" {
  rule = "a line belongs to a day, and is counted only as that day is closed"
  empty = Private("other van", Line(tea.packing, Stock {}))
  expect broken_by("keeper", it => put_line(edit it, Line { ..tea_line(it), counted: Stock {} }))
    == rule
  expect broken_by("keeper", it => it.lines.put(("other van", monday, "tea"), empty)) == rule
  expect broken_by("keeper", it => {
    close(edit it, Stock { strips: 9 })
    it.lines.put(("van", monday, "soap"), Private("van", Line(tea.packing, Stock {})))
  }) == rule
}

test "every line of a closed day has been counted" {
  expect broken_by("keeper", it => {
    uncounted = tea_line(it)
    close(edit it, Stock {})
    put_line(edit it, uncounted)
  }) == "every line of a closed day has been counted"
}

// ## Bills

test "a bill is made by its van's salesperson, and after that is only cancelled" {
  rule = "a bill is made by its van's salesperson, and after that is only cancelled"
  expect broken_by("keeper", it => edit_bill(edit it, 1, bill => bill.items[0].prices = none))
    == rule
  expect broken_by("ravi", it => edit_bill(edit it, 1, bill => bill.payment = :upi)) == rule
  expect broken_by("ravi", it => edit_bill(edit it, 1, bill => {
    bill.cancelled = stamp("ravi")
    bill.round_off = 1
  })) == rule

  expect broken_by(
    each("sita", "keeper"),
    it => edit_bill(edit it, 1, bill => bill.cancelled = stamp("sita")),
  ) == rule
  expect broken_by("ravi", it => {
    sell(edit it, "new", "ravi", Stock { strips: 1 })
    edit_bill(edit it, 2, bill => bill.made = stamp("sita"))
  }) == rule
}

test "bills are numbered from 1, without gaps" {
  number = each(0, 3)
  expect broken_by("ravi", it => {
    first = inside(it.bills.get(("van", monday, 1))) else never
    put_bill(edit it, number, first)
  }) == "bills are numbered from 1, without gaps"
}

const whole_bills = "a bill and its sales are saved together, and cancelled together"

// Ravi sells a strip on Bill 2, and tampers with the book in the same change.
fn broken_by_selling(tamper: fn(edit State)) -> Text {
  broken_by("ravi", it => {
    sell(edit it, "third", "ravi", Stock { strips: 1 })
    tamper(edit it)
  })
}

test "a bill charges for just what left the book" {
  expect broken_by_selling(_ => {}) == ""
  expect broken_by_selling(it => it.bills.remove(("van", monday, 2))) == whole_bills
  expect broken_by_selling(it => edit_bill(edit it, 2, bill => bill.items[0].order = Stock {
    strips: 2,
  })) == whole_bills

  sale_id = each("third", "second", "first", "no such sale")
  extra = Item { product_id: "tea", sale_id, order: Stock { strips: 1 }, prices: none }
  expect broken_by_selling(it => edit_bill(edit it, 2, bill => bill.items.push(extra)))
    == whole_bills
}

test "a bill isn't cancelled without its sales, nor a sale without its bill" {
  expect broken_by("ravi", it => edit_bill(edit it, 1, bill => bill.cancelled = stamp("ravi")))
    == whole_bills
  expect broken_by("ravi", it => {
    cancel(edit it, Sale { ..ravis_sale(), cancelled: stamp("ravi") })
    edit_bill(edit it, 1, bill => bill.cancelled = none)
  }) == whole_bills
}

test "every new sale is on a bill" {
  order = Stock { strips: 1 }
  expect broken_by("ravi", it => {
    (changed, handover) = tea_line(it).after_selling(order) else never
    put_entry(edit it, "third", "ravi", :sale(Sale { order, shop: "", handover }))
    put_line(edit it, changed)
  }) == "every new sale is on a bill"
}

test "a new cash bill is rounded to the nearest rupee, and no other is" {
  rule = "a new cash bill is rounded to the nearest rupee, and no other is"
  (payment, round_off, broken) = each(
    (Payment.cash, 50, ""),
    (Payment.cash, 49, rule),
    (Payment.cash, 0, rule),
    (Payment.cash, -50, rule),
    (Payment.upi, 0, ""),
    (Payment.upi, 50, rule),
    (Payment.credit, 50, rule),
  )
  expect broken_by_selling(it => edit_bill(edit it, 2, bill => {
    bill.payment = payment
    bill.round_off = round_off
  })) == broken
}

test "a day is closed with what its bills come to" {
  understated = Cashing { takings: Takings { cash: 400_00, bills_made: 1 }, handed_in: 400 }
  closing = Closing {
    made: stamp("keeper"),
    note: "",
    seller_ids: [],
    cashing: each(none, some(understated)),
  }

  expect broken_by("keeper", it => {
    close(edit it, Stock { strips: 9 })
    it.days.put(("van", monday), Day { started: stamp("keeper"), closing })
  }) == "a day is closed with what its bills come to"
}
