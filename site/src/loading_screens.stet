// The storekeeper's forms for putting goods on a van and taking them off.
import router
import time { Date }
import widgets/toasts
import ../../share/goods { Goods }
import ../../share/packs { Unit }
import ../../src/days { Book }
import ../../src/loading
import ../../src/products
import ./layout { Shell }
import ./pack_views { PackPicture, day_text, packing_text }

data Choice { key product_id: Text, name: Text, hint: Text }

view LoadScreen(van_id: Text, date: Date) at "/vans/{van_id}/{date}/load" in Shell {
  live book = await Server.days.book(van_id, date)
  live listed = await Server.products.list()
  live choices = @listed.filter(it => not it.details.is_retired).map(it => Choice {
    product_id: it.id,
    name: it.details.name,
    hint: "{packing_text(it.details.packing)}. {on_van(@book, it.id)}",
  })

  <GoodsForm
    book={@book}
    verb="Load"
    choices={@choices}
    on.send={await Server.loading.load(van_id, date, value)}
  >
    "There's nothing to load until you've added some " <a href="/products">"products"</a> "."
  </GoodsForm>
}

view UnloadScreen(van_id: Text, date: Date) at "/vans/{van_id}/{date}/unload" in Shell {
  live book = await Server.days.book(van_id, date)
  live choices = @book.lines.filter(it => not it.line.left.is_empty()).map(it => Choice {
    product_id: it.product_id,
    name: it.product,
    hint: on_van(@book, it.product_id),
  })

  <GoodsForm
    book={@book}
    verb="Unload"
    choices={@choices}
    on.send={await Server.loading.unload(van_id, date, value)}
  >
    "The van is empty."
  </GoodsForm>
}

fn on_van(book: Book, product_id: Str) -> Text {
  named =
    book.lines.first_where(it => it.product_id == product_id) else return "On the van: nothing."
  "On the van: {named.line.left.text()}."
}

// `children` is shown if there are no choices.
view GoodsForm(
  book: Book,
  verb: Str,
  choices: List<Choice>,
  children: view(),
  on.send: List<Goods>,
) {
  fn go_back() { router.push("/vans/{book.van_id}/{book.date}") }

  <title>"{verb} {book.van}"</title>
  <header><hgroup><h1>"{verb} {book.van}"</h1><p>{day_text(book.date)}</p></hgroup></header>
  if not book.may_keep_stock {
    <CantKeepStock book={book}/>
  } else if choices.is_empty() {
    <p class="empty"><span>children()</span></p>
  } else {
    // allow(unchecked-edit): The amounts start blank, and are added to the book, not saved over it.
    <form
      class="sheet"
      key={1}
      on.submit={
        await on.send(form)
        toasts.show("{verb}ed.", kind: :success)
        go_back()
      }
    >
      for row, choice in choices key choice.product_id { <GoodsRow row={row} choice={choice}/> }
      <footer>
        <button type="button" on.click={go_back()}>"Cancel"</button>
        <button class="primary">"{verb} the van"</button>
      </footer>
    </form>
  }
}

view GoodsRow(row: Int, choice: Choice) {
  <div class="sheet-row">
    <hgroup><h2>{choice.name}</h2><p>{choice.hint}</p></hgroup>
    <input type="hidden" name="value[{row}].product_id" value={choice.product_id}/>
    <div class="levels">
      <LevelField unit={:carton} product={choice.name} name="value[{row}].cartons"/>
      <LevelField unit={:strip} product={choice.name} name="value[{row}].strips"/>
      <LevelField unit={:sachet} product={choice.name} name="value[{row}].sachets"/>
    </div>
  </div>
}

pub view LevelField(unit: Unit, product: Str, ...input) {
  <div>
    <label>
      <span><PackPicture unit={unit}/>{unit.heading}</span>
      <input aria-label="{unit.heading} of {product}" inputmode="numeric" autocomplete="off" .../>
    </label>
  </div>
}

// Takes the place of a storekeeper's form.
pub view CantKeepStock(book: Book) {
  <div class="empty">
    <p>
      if book.closing is none {
        "Only a storekeeper can do that."
      } else {
        "This day has been closed."
      }
    </p>
    <a href="/vans/{book.van_id}/{book.date}">"See the book"</a>
  </div>
}
