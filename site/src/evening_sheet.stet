// The evening's account of each product: what came in, what went out and what should be left.
import fields
import extra/data_table
import ../../share/line { Line }
import ../../share/packs { Stock }
import ../../src/days { Book }
import ./common/findings_views { FindingsPanel }
import ./common/money_views { TakingsFigures }
import ./common/pack_views { StockText }

data Row { id: Text, product: Text }

Row is fields.Fields

pub view EveningSheet(book: Book) {
  live lines = Map.of(book.lines, named => (named.product_id, named.line))
  live has_unloading = book.lines.any(named => not named.line.unloaded.is_empty())
  live columns = [
    data_table.column("product", "Product", sortable: false, cell_class: "wrap"),
    stock_column("brought_forward", "Brought forward"),
    stock_column("loaded", "Loaded"),
    stock_column("unloaded", "Unloaded", is_shown: @has_unloading),
    stock_column("sold", "Handed over"),
    stock_column("opened", "Opened in the book"),
    stock_column("left", "Should be left"),
    stock_column("counted", "Counted", is_shown: book.closing is not none),
  ].filter(column => not column.hidden)
  live rows = book.lines.map(named => Row { id: named.product_id, product: named.product })
  live table = data_table.table(@rows, row => row.id, @columns, is_paged: false)

  if book.closing is some(closing) {
    <FindingsPanel lines={book.lines} cash_surplus={closing.cashing?.surplus() else 0}/>
  }
  <TakingsFigures book={book}/>
  <data_table.Table
    table={@table}
    class="evening"
    label="The day's figures"
    empty="Nothing has been loaded yet."
  >
    view cell(row, field) {
      line = @lines.get(row.id) else return
      match field {
        "product" => "{row.product}"
        "left" => <StockText class="expected" stock={line.left}/>
        "counted" => <StockText
          class="expected"
          class.differs={line.counted != line.left}
          stock={line.counted else Stock {}}
        />
        else => <StockText stock={flow(line, field)}/>
      }
    }
  </data_table.Table>
}

fn stock_column(field: Str, label: Str, is_shown: Bool = true) -> data_table.Column {
  data_table.column(field, label, hidden: not is_shown, has_data: false)
}

fn flow(line: Line, field: Str) -> Stock {
  match field {
    "brought_forward" => line.brought_forward
    "loaded" => line.loaded
    "unloaded" => line.unloaded
    "sold" => line.sold
    "opened" => Stock { cartons: line.opened.cartons, strips: line.opened.strips }
    else => panic("every column is listed")
  }
}
