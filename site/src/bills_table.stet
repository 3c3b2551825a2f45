// A day's bills, and what they come to.
import fields
import extra/data_table
import ../../share/money
import ../../src/bills { BillSummary }
import ../../src/days { Book }
import ./common/dates { time_text }
import ./common/money_views { TakingsFigures }
import ./receipt { Receipt }

data Row { number: Int, shop: Text, payment: Text, total: Text, at: Moment, is_cancelled: Bool }

Row is fields.Fields

fn Row.new(bill: BillSummary) -> Row {
  Row {
    number: bill.number,
    shop: bill.shop,
    payment: bill.payment.title,
    total: money.text(bill.total),
    at: bill.made.at,
    is_cancelled: bill.cancelled is not none,
  }
}

pub view BillsTable(book: Book) {
  var shown_number: Int? = none
  live loaded = Server.bills.list(book.van_id, book.date)
  live columns = [
    data_table.column("number", "Bill", sortable: false, has_data: false),
    data_table.column("shop", "Shop", sortable: false, cell_class: "wrap"),
    data_table.column("payment", "Paid by", sortable: false),
    data_table.column("at", "Time", sortable: false),
    data_table.column("total", "Total", sortable: false, numeric: true),
  ]
  live rows = @loaded.map(all => all.map(bill => Row(bill)))
  live table = data_table.table(@rows, row => "{row.number}", @columns)

  <TakingsFigures book={book}/>
  <data_table.Table table={@table} label="Bills" empty="There are no bills.">
    view cell(row, field) {
      match field {
        "number" => {
          <button class="link row-link" on.click={@shown_number = row.number}>
            "Bill {row.number}"
          </button>
          if row.is_cancelled { " " <span class="badge">"Cancelled"</span> }
        }
        "at" => "{time_text(row.at, book.date)}"
        "total" if row.is_cancelled => <del>{row.total}</del>
        else => "{@table.cell_text(row, field)}"
      }
    }
  </data_table.Table>
  if @table.page_count > 1 { <data_table.Footer table={@table}/> }
  if @shown_number is some(number) {
    <Receipt book={book} number={number} on.close={@shown_number = none}/>
  }
}
