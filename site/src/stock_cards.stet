// What's on the van, with a card for each product. Its salesperson sells from here.
import text_search
import ../../src/days { Book, NamedLine }
import ./bill_dialog { BillDialog }
import ./common/pack_views { StockTiles, packing_text }

// Up to this many products are quicker to scroll through than to search.
const few_products = 6

pub view StockCards(book: Book) {
  var search = ""
  var selling_id: Text? = none
  live found = book.lines.filter(named => text_search.contains(named.product, @search))

  if book.lines.size > few_products {
    <input
      type="search"
      aria-label="Find a product"
      placeholder="Find a product"
      value={edit @search}
    />
  }
  if book.lines.is_empty() {
    <p class="empty">"Nothing has been loaded yet."</p>
  } else if @found.is_empty() {
    <p class="empty">"No product on the van has that name."</p>
  }
  <ul class="cards">
    for named in @found {
      <StockCard named={named} may_sell={book.may_sell} on.sell={@selling_id = named.product_id}/>
    }
  </ul>
  if @selling_id is some(id) {
    <BillDialog book={book} first_product_id={id} key={id} on.close={@selling_id = none}/>
  }
}

view StockCard(named: NamedLine, may_sell: Bool, on.sell) {
  live stock = named.line.on_van()

  <li class="card product">
    <header>
      <hgroup><h2>{named.product}</h2><p>{packing_text(named.line.packing)}</p></hgroup>
      if @stock.is_empty() {
        <span class="badge">"None left"</span>
      } else if may_sell {
        <button class="primary" aria-label="Sell {named.product}" on.click={on.sell()}>
          "Sell"
        </button>
      }
    </header>
    <StockTiles stock={@stock}/>
  </li>
}
