// The depot that most scenes begin with.
import calls { Edit, ExportCall, Seen }
import time { Date }
import server/scenarios { TestClient }
import ../../share/billing { NewItem, Offer, Payment }
import ../../share/goods { Goods }
import ../../share/handover { Order, Quantity }
import ../../share/money { Cash, Prices, Rupees }
import ../../share/packs { Count, Stock, Unit }
import ../../share/restocking { Restocked }
import ../bills
import ../closing { Expected }
import ../days { Book }
import ../entries
import ../loading
import ../people { invited }
import ../products
import ../sales
import ../state { Note }
import ../vans { VanDetails }
import ./sample_products { repricing, shampoo, tea }

// Kiran is the storekeeper. Ravi sells from Van 1, and Sita from Van 2.
pub data Depot {
  kiran: TestClient,
  ravi: TestClient,
  sita: TestClient,
  ravi_id: Text,
  sita_id: Text,
  van_1: Text,
  van_2: Text,
  shampoo: Text,
  tea: Text,
}

pub fn new_depot() -> Depot {
  (kiran, _) = invited("kiran", :storekeeper)
  ((ravi, ravi_id), (sita, sita_id)) = (invited("ravi"), invited("sita"))
  Depot {
    van_1: kiran.send(Server.vans.add(VanDetails {
      name: "Van 1",
      route: "Hadapsar",
      salesperson_id: ravi_id,
    })),
    van_2: kiran.send(Server.vans.add(VanDetails {
      name: "Van 2",
      route: "",
      salesperson_id: sita_id,
    })),
    shampoo: kiran.send(Server.products.add(shampoo)),
    tea: kiran.send(Server.products.add(tea)),
    kiran,
    ravi,
    sita,
    ravi_id,
    sita_id,
  }
}

// Every scene begins on this day, at half past two in India.
pub const monday = Date { year: 2027, month: 3, day: 1 }
pub const tuesday = Date { year: 2027, month: 3, day: 2 }

pub fn row_of(product_id: Str, cartons: Count, strips: Count, sachets: Count) -> Goods {
  Goods { product_id, cartons, strips, sachets }
}

// Van 1 has started Monday with 3 cartons, 2 strips and 5 sachets of shampoo, and 2 cartons of tea.
pub fn loaded_depot() -> Depot {
  depot = new_depot()
  depot.kiran.send(Server.days.start(depot.van_1, monday))
  rows = [row_of(depot.shampoo, 3, 2, 5), row_of(depot.tea, 2, 0, 0)]
  depot.load(rows)
  depot
}

// Has the storekeeper change one of the vans.
pub fn Depot.edit_van(self, id: Str, change: fn(edit VanDetails)) {
  listed = @kiran.send(Server.vans.fleet()).vans.first_where(van => van.id == id) else never
  var details = copy listed.details
  change(edit details)
  _ = @kiran.send(Server.vans.update(id, Edit.of(listed.details, details)))
}

pub fn Depot.reprice(self, product_id: Str, prices: Prices?) {
  _ = @kiran.send(repricing(@kiran, product_id, prices))
}

pub fn Depot.book(self, date: Date = monday) -> Book { @kiran.send(Server.days.book(@van_1, date)) }

// What the book says is on Van 1.
pub fn Depot.left(self, date: Date = monday) -> List<Text> {
  @book(date).lines.map(named => "{named.product}: {named.line.left.text()}")
}

pub fn restocked_in(book: Book) -> Restocked {
  Map.of(book.lines, named => (named.product_id, named.line.restocked()))
}

// The calls that a sheet would send, if it were opened now.
pub fn Depot.loading(self, rows: List<Goods>, date: Date = monday) -> ExportCall<()> {
  Server.loading.load(@van_1, date, rows, restocked_in(@book(date)))
}

pub fn Depot.unloading(self, rows: List<Goods>, date: Date = monday) -> ExportCall<()> {
  Server.loading.unload(@van_1, date, rows, restocked_in(@book(date)))
}

pub fn Depot.load(self, rows: List<Goods>, date: Date = monday) {
  @kiran.send(@loading(rows, date: date))
}

pub fn Depot.unload(self, rows: List<Goods>, date: Date = monday) {
  @kiran.send(@unloading(rows, date: date))
}

// An item as Van 1's page would send it, given the stock and the prices that it has now.
pub fn Depot.item(self, product_id: Str, order: Order, date: Date = monday) -> NewItem {
  book = @book(date)
  named = book.lines.first_where(it => it.product_id == product_id) else panic("it's on the van")
  NewItem {
    product_id,
    order,
    seen: Offer { stock: named.line.left, prices: book.prices.get(product_id) },
  }
}

pub fn Depot.billing(
  self,
  items: List<NewItem>,
  payment: Payment = :cash,
  shop: Note = "",
  date: Date = monday,
) -> ExportCall<Int> {
  Server.sales.sell(@van_1, date, items, shop, payment)
}

// The call for a cash bill whose items come to ₹566.60, and which opens a carton of tea.
pub fn Depot.patils_order(self) -> ExportCall<Int> {
  items = [
    @item(@shampoo, Stock { cartons: 1, strips: 2, sachets: 4 }),
    @item(@tea, Stock { strips: 2 }),
  ]
  @billing(items, shop: "Patil Kirana")
}

// The call for a bill with just this one item.
pub fn Depot.sale(
  self,
  product_id: Str,
  quantity: Quantity,
  unit: Unit,
  shop: Note = "",
  date: Date = monday,
  payment: Payment = :cash,
) -> ExportCall<Int> {
  item = @item(product_id, unit.times(quantity), date: date)
  @billing([item], payment: payment, shop: shop, date: date)
}

pub fn Depot.sell(
  self,
  product_id: Str,
  quantity: Quantity,
  unit: Unit,
  shop: Note = "",
  date: Date = monday,
) {
  _ = @ravi.send(@sale(product_id, quantity, unit, shop: shop, date: date))
}

// Has a line for each item of one of Monday's bills, and then its total.
pub fn Depot.bill_text(self, number: Int) -> List<Text> {
  bill = @ravi.send(Server.bills.get(@van_1, monday, number))
  items = bill.items.map(item => {
    (opened, goods) = (item.handover.packs_opened().text(), item.handover.goods.text())
    amount = money.text(billing.amount(item.order, item.prices))
    "{item.product}: opened {opened}, gave {goods}, {amount}"
  })

  items + [money.text(bill.summary.total)]
}

// The call that would cancel Van 1's newest entry, along with the rest of its bill.
pub fn Depot.cancelling_newest(self, date: Date = monday) -> ExportCall<()> {
  newest = copy @kiran.send(Server.entries.list(@van_1, date))[0]
  if newest.movement is :sale(sale) and sale.bill is some(number) {
    return Server.bills.cancel(@van_1, date, number)
  }

  Server.entries.cancel_sale(@van_1, date, newest.product_id, newest.id)
}

// Monday has Patil's cash bill, one by UPI, one on credit, and a cash bill that opened a carton of
// shampoo and was cancelled.
pub fn depot_with_bills() -> Depot {
  depot = loaded_depot()
  _ = depot.ravi.send(depot.patils_order())
  _ = depot.ravi.send(depot.sale(depot.tea, 1, :carton, payment: :upi))
  _ = depot.ravi.send(depot.sale(depot.tea, 1, :strip, shop: "Balaji Stores", payment: :credit))
  strip = Stock { strips: 1 }
  last =
    depot.ravi.send(depot.billing([depot.item(depot.shampoo, strip), depot.item(depot.tea, strip)]))
  depot.ravi.send(Server.bills.cancel(depot.van_1, monday, last))
  depot
}

// The call that would close Van 1's day with a count that matches its book.
pub fn Depot.closing_as_booked(self, date: Date = monday) -> ExportCall<()> {
  lines = @book(date).lines
  counts = lines.map(
    it => row_of(it.product_id, it.line.left.cartons, it.line.left.strips, it.line.left.sachets)
  )
  @closing(counts, @cash_due(date), date: date)
}

fn Depot.cash_due(self, date: Date) -> Cash { Rupees.units(Int(@book(date).takings.cash)) }

pub fn seen_in(book: Book) -> Seen<Expected> {
  Seen.of(Expected { lines: book.lines, takings: book.takings })
}

pub fn Depot.closing(
  self,
  counts: List<Goods>,
  cash: Cash?,
  date: Date = monday,
) -> ExportCall<()> {
  Server.closing.close_day(@van_1, date, seen_in(@book(date)), counts, cash, "")
}

// All the cash that's due is handed in.
pub fn Depot.close(self, counts: List<Goods>, date: Date = monday) {
  @kiran.send(@closing(counts, @cash_due(date), date: date))
}
