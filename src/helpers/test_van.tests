// Works any van through the server, as its people would. A method such as `load` sends a call. One
// such as `loading` only returns it, so that a scene can send it late, or as someone else.
import calls { Edit, ExportCall, Seen }
import time { Date }
import server/scenarios { TestClient }
import ../../share/billing { NewItem, Offer, Payment }
import ../../share/goods { Goods }
import ../../share/handover { Order, Quantity }
import ../../share/money { Cash, Rupees }
import ../../share/packs { Count, Unit }
import ../../share/restocking { Restocked }
import ../bills
import ../closing { Expected }
import ../days { Book }
import ../entries { ShownEntry }
import ../loading
import ../sales
import ../state { Note }
import ../vans { VanDetails }

// Every scene begins on this day, at half past two in India.
pub const monday = Date { year: 2027, month: 3, day: 1 }
pub const tuesday = Date { year: 2027, month: 3, day: 2 }

// `seller` makes its bills, and `keeper` is the storekeeper who does the rest.
pub data TestVan { id: Text, keeper: TestClient, seller: TestClient }

pub fn add_van(keeper: TestClient, seller: TestClient, details: VanDetails) -> TestVan {
  TestVan { id: keeper.send(Server.vans.add(details)), keeper, seller }
}

pub fn TestVan.update(self, change: fn(edit VanDetails)) {
  listed = @keeper.send(Server.vans.fleet()).vans.first_where(van => van.id == @id) else never
  var details = copy listed.details
  change(edit details)
  _ = @keeper.send(Server.vans.update(@id, Edit.of(listed.details, details)))
}

pub fn TestVan.start(self, date: Date) { @keeper.send(Server.days.start(@id, date)) }

pub fn TestVan.book(self, date: Date = monday) -> Book { @keeper.send(Server.days.book(@id, date)) }

// What the book says is on the van.
pub fn TestVan.left(self, date: Date = monday) -> List<Text> {
  @book(date).lines.map(named => "{named.product}: {named.line.left.text()}")
}

// ## Loading

pub fn row_of(product_id: Str, cartons: Count, strips: Count, sachets: Count) -> Goods {
  Goods { product_id, cartons, strips, sachets }
}

fn TestVan.restocked(self, date: Date) -> Restocked {
  Map.of(@book(date).lines, named => (named.product_id, named.line.restocked()))
}

// These two are what a sheet would send, if it were opened now.
pub fn TestVan.loading(self, rows: List<Goods>, date: Date = monday) -> ExportCall<()> {
  Server.loading.load(@id, date, rows, @restocked(date))
}

pub fn TestVan.unloading(self, rows: List<Goods>, date: Date = monday) -> ExportCall<()> {
  Server.loading.unload(@id, date, rows, @restocked(date))
}

pub fn TestVan.load(self, rows: List<Goods>, date: Date = monday) {
  @keeper.send(@loading(rows, date: date))
}

pub fn TestVan.unload(self, rows: List<Goods>, date: Date = monday) {
  @keeper.send(@unloading(rows, date: date))
}

// ## Selling

// An item as the van's page would send it, given the stock and the prices that it has now.
pub fn TestVan.item(self, product_id: Str, order: Order, date: Date = monday) -> NewItem {
  book = @book(date)
  named = book.lines.first_where(it => it.product_id == product_id) else panic("it's on the van")
  NewItem {
    product_id,
    order,
    seen: Offer { stock: named.line.left, prices: book.prices.get(product_id) },
  }
}

pub fn TestVan.billing(
  self,
  items: List<NewItem>,
  payment: Payment = :cash,
  shop: Note = "",
  date: Date = monday,
) -> ExportCall<Int> {
  Server.sales.sell(@id, date, items, shop, payment)
}

// The call for a bill with just this one item.
pub fn TestVan.selling(
  self,
  product_id: Str,
  quantity: Quantity,
  unit: Unit,
  shop: Note = "",
  date: Date = monday,
  payment: Payment = :cash,
) -> ExportCall<Int> {
  item = @item(product_id, unit.times(quantity), date: date)
  @billing([item], payment: payment, shop: shop, date: date)
}

pub fn TestVan.sell(
  self,
  product_id: Str,
  quantity: Quantity,
  unit: Unit,
  shop: Note = "",
  date: Date = monday,
) {
  _ = @seller.send(@selling(product_id, quantity, unit, shop: shop, date: date))
}

// Has a line for each item of one of Monday's bills, and then its total.
pub fn TestVan.bill_text(self, number: Int) -> List<Text> {
  bill = @seller.send(Server.bills.get(@id, monday, number))
  items = bill.items.map(item => {
    (opened, goods) = (item.handover.packs_opened().text(), item.handover.goods.text())
    amount = money.text(billing.amount(item.order, item.prices))
    "{item.product}: opened {opened}, gave {goods}, {amount}"
  })

  items + [money.text(bill.summary.total)]
}

// ## Cancelling

// The newest come first.
pub fn TestVan.entries(self, date: Date = monday) -> List<ShownEntry> {
  @keeper.send(Server.entries.list(@id, date))
}

// The sales that haven't been cancelled, newest first.
pub fn TestVan.standing_sales(self, date: Date = monday) -> List<ShownEntry> {
  @entries(date).filter(entry => entry.movement is :sale(sale) and sale.cancelled is none)
}

// The call that would cancel this entry, along with the rest of its bill if it has one.
pub fn TestVan.cancelling(self, entry: ShownEntry, date: Date = monday) -> ExportCall<()> {
  if entry.movement is :sale(sale) and sale.bill is some(number) {
    return Server.bills.cancel(@id, date, number)
  }

  Server.entries.cancel_sale(@id, date, entry.product_id, entry.id)
}

pub fn TestVan.cancelling_newest(self, date: Date = monday) -> ExportCall<()> {
  @cancelling(@standing_sales(date)[0], date: date)
}

pub fn TestVan.cancel_newest(self, date: Date = monday) {
  @seller.send(@cancelling_newest(date: date))
}

// ## Closing

pub const day_is_closed = "The storekeeper has closed this day, so nothing in it can change."

pub fn seen_in(book: Book) -> Seen<Expected> {
  Seen.of(Expected { lines: book.lines, takings: book.takings })
}

pub fn TestVan.closing(
  self,
  counts: List<Goods>,
  cash: Cash?,
  date: Date = monday,
) -> ExportCall<()> {
  Server.closing.close_day(@id, date, seen_in(@book(date)), counts, cash, "")
}

fn TestVan.cash_due(self, date: Date) -> Cash { Rupees.units(Int(@book(date).takings.cash)) }

// All the cash that's due is handed in.
pub fn TestVan.close(self, counts: List<Goods>, date: Date = monday) {
  @keeper.send(@closing(counts, @cash_due(date), date: date))
}

// The call that would close the van's day with a count that matches its book.
pub fn TestVan.closing_as_booked(self, date: Date = monday) -> ExportCall<()> {
  lines = @book(date).lines
  counts = lines.map(
    it => row_of(it.product_id, it.line.left.cartons, it.line.left.strips, it.line.left.sachets)
  )
  @closing(counts, @cash_due(date), date: date)
}

pub fn TestVan.close_as_booked(self, date: Date = monday) {
  @keeper.send(@closing_as_booked(date: date))
}
