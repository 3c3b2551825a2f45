// A day's loads and sales, with a button to cancel each sale's bill.
import fields
import extra/data_table
import ../../src/bills
import ../../src/days { Book }
import ../../src/entries { ShownEntry, ShownSale }
import ./cancelling
import ./common/dates { time_text }

data Row { id: Text, what: Text, product: Text, shop: Text, by: Text, at: Moment }

Row is fields.Fields

fn Row.new(entry: ShownEntry) -> Row {
  (what, shop): (Text, Text) = match entry.movement {
    :load(goods) => ("Loaded {goods.text()}", "")
    :unload(goods) => ("Unloaded {goods.text()}", "")
    :sale(sale) => ("Sold {sale.order.text()}", sale.shop)
  }

  Row { id: entry.id, what, product: entry.product, shop, by: entry.made.name, at: entry.made.at }
}

pub view EntriesTable(book: Book) {
  live loaded = Server.entries.list(book.van_id, book.date)
  live by_id = Map.of(@loaded else [], entry => (entry.id, entry))
  live columns = [
    data_table.column("product", "Product", sortable: false, cell_class: "wrap"),
    data_table.column("what", "Entry", sortable: false, cell_class: "wrap"),
    data_table.column("shop", "Shop", sortable: false, cell_class: "wrap"),
    data_table.column("by", "By", sortable: false, cell_class: "wide-only"),
    data_table.column("at", "Time", sortable: false, searchable: false),
    data_table.actions_column("Cancel", width: 96),
  ]
  live rows = @loaded.map(all => all.map(entry => Row(entry)))
  live table = data_table.table(@rows, row => row.id, @columns)

  <data_table.Search table={@table} label="Find a product or a shop"/>
  <data_table.Table table={@table} label="Entries" empty="There are no entries yet.">
    view cell(row, field) {
      entry = @by_id.get(row.id) else return
      match (field, entry.movement) {
        ("at", _) => "{time_text(row.at, book.date)}"
        ("what", :sale(sale)) => <SaleText book={book} what={row.what} sale={sale}/>
        ("actions", :sale(sale)) => <CancelButton book={book} entry={entry} sale={sale}/>
        ("actions", _) => {}
        else => "{@table.cell_text(row, field)}"
      }
    }
  </data_table.Table>
  if @table.page_count > 1 { <data_table.Footer table={@table}/> }
}

view SaleText(book: Book, what: Str, sale: ShownSale) {
  live goods = sale.handover.goods
  live opened = sale.handover.packs_opened()

  <span class="sale-text">
    if sale.cancelled is none { <span>{what}</span> } else { <del>{what}</del> }
    if @goods.text() != sale.order.text() { " " <small>"as {@goods.text()}"</small> }
    if not @opened.is_empty() {
      " " <span class="badge warning">"Opened {@opened.text()}"</span>
    }
    if sale.cancelled is some(signature) {
      " " <small>"Cancelled by {signature.name}, {time_text(signature.at, book.date)}"</small>
    }
  </span>
}

view CancelButton(book: Book, entry: ShownEntry, sale: ShownSale) {
  fn cancel() {
    if sale.bill is some(number) {
      bill = await Server.bills.get(book.van_id, book.date, number)
      await cancelling.cancel_bill(book, bill)
    } else {
      await cancelling.cancel_sale(book, entry, sale)
    }
  }

  if book.may_cancel_sales and sale.cancelled is none {
    <button class="small" aria-label={cancelling.label(entry, sale)} on.click={await cancel()}>
      "Cancel"
    </button>
  }
}
