// What's on the van, with a card for each product.
import ../../src/days { Book }
import ./pack_views { StockTiles, packing_text }

pub view StockCards(book: Book) {
  if book.lines.is_empty() { <p class="empty">"Nothing has been loaded yet."</p> }
  <ul class="cards">
    for named in book.lines {
      <li class="card product">
        <header>
          <hgroup><h2>{named.product}</h2><p>{packing_text(named.line.packing)}</p></hgroup>
        </header>
        <StockTiles stock={named.line.left}/>
      </li>
    }
  </ul>
}
