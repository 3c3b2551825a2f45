// The storekeeper's forms for putting goods on a van and taking them off.
import calls { CallError }
import router
import time { Date }
import widgets/toasts
import ../../share/goods { Goods }
import ../../share/refusals
import ../../share/restocking { Restocked }
import ../../src/days { Book }
import ../../src/loading
import ../../src/products
import ./common/dates { day_text }
import ./common/pack_views { packing_text }
import ./common/sheet_views { CantKeepStock, LevelField }
import ./layout { Shell }

data Choice { key product_id: Text, name: Text, hint: Text }
data Sheet { rows: List<Goods>, seen: Restocked }

view LoadScreen(van_id: Text, date: Date) at "/vans/{van_id}/{date}/load" in Shell {
  live book = await Server.days.book(van_id, date)
  live listed = await Server.products.list()
  live choices = @listed.filter(it => not it.details.is_retired).map(it => Choice {
    product_id: it.id,
    name: it.details.name,
    hint: "{packing_text(it.details.packing)}. {on_van(@book, it.id)}",
  })

  <GoodsForm
    book={@book}
    verb="Load"
    choices={@choices}
    on.send={await Server.loading.load(van_id, date, value.rows, value.seen)}
  >
    "There's nothing to load until you've added some " <a href="/products">"products"</a> "."
  </GoodsForm>
}

view UnloadScreen(van_id: Text, date: Date) at "/vans/{van_id}/{date}/unload" in Shell {
  live book = await Server.days.book(van_id, date)
  var at_first = restocked_in(@book)

  // A row stays if someone else unloads the last of it, so that what's typed there is refused.
  live offered = @book.lines.filter(
    it => not it.line.left.is_empty() or restocking.has_changed(@at_first, it.product_id, it.line)
  )
  live choices = @offered.map(it => Choice {
    product_id: it.product_id,
    name: it.product,
    hint: on_van(@book, it.product_id),
  })

  <GoodsForm
    book={@book}
    verb="Unload"
    choices={@choices}
    on.send={await Server.loading.unload(van_id, date, value.rows, value.seen)}
  >
    "The van is empty."
  </GoodsForm>
}

fn on_van(book: Book, product_id: Str) -> Text {
  named =
    book.lines.first_where(it => it.product_id == product_id) else return "On the van: nothing."
  "On the van: {named.line.left.text()}."
}

fn restocked_in(book: Book) -> Restocked {
  Map.of(book.lines, it => (it.product_id, it.line.restocked()))
}

// The server's refusal, as it would be for this book.
fn refusal_for(sheet: Sheet, book: Book) -> CallError {
  lines = Map.of(book.lines, it => (it.product_id, it.line))
  missed = restocking.missed_lines(sheet.rows, sheet.seen, id => lines.get(id))
  named = book.lines.filter(it => missed.has(it.product_id))
  restocking.refusal(named.map(it => (it.product, it.line)))
}

// `children` is shown if there are no choices.
view GoodsForm(book: Book, verb: Str, choices: List<Choice>, children: view(), on.send: Sheet) {
  var seen = restocked_in(book)

  fn go_back() { router.push("/vans/{book.van_id}/{book.date}") }

  // Only the server stops a sheet, since it can tell a repeat of this one from someone else's. The
  // next press goes by the latest book, so the refusal is put in that book's words.
  fn send(rows: List<Goods>) {
    sheet = Sheet { rows, seen: @seen }
    await on.send(sheet) catch refusal {
      if not refusals.is_out_of_date(refusal) { fail refusal }
      latest = await Server.days.book(book.van_id, book.date)
      @seen = restocked_in(latest)
      fail refusal_for(sheet, latest)
    }
  }

  <title>"{verb} {book.van}"</title>
  <header><hgroup><h1>"{verb} {book.van}"</h1><p>{day_text(book.date)}</p></hgroup></header>
  if not book.may_keep_stock {
    <CantKeepStock book={book}/>
  } else if choices.is_empty() {
    <p class="empty"><span>children()</span></p>
  } else {
    // allow(unchecked-edit): The amounts start blank, and are added to the book, not saved over it.
    <form
      class="sheet"
      key={1}
      on.submit={
        await send(form)
        toasts.show("{verb}ed.", kind: :success)
        go_back()
      }
    >
      for row, choice in choices key choice.product_id { <GoodsRow row={row} choice={choice}/> }
      <footer>
        <button type="button" on.click={go_back()}>"Cancel"</button>
        <button class="primary">"{verb} the van"</button>
      </footer>
    </form>
  }
}

view GoodsRow(row: Int, choice: Choice) {
  <div class="sheet-row">
    <hgroup><h2>{choice.name}</h2><p>{choice.hint}</p></hgroup>
    <input type="hidden" name="rows[{row}].product_id" value={choice.product_id}/>
    <div class="levels">
      <LevelField unit={:carton} product={choice.name} name="rows[{row}].cartons"/>
      <LevelField unit={:strip} product={choice.name} name="rows[{row}].strips"/>
      <LevelField unit={:sachet} product={choice.name} name="rows[{row}].sachets"/>
    </div>
  </div>
}
