// Where the storekeeper counts a van in the evening, and closes its day.
import calls
import router
import time { Date }
import widgets/dialog
import ../../share/findings { Findings, Tally }
import ../../share/goods { Goods }
import ../../share/line { Line }
import ../../share/packs { Count, Stock }
import ../../src/closing
import ../../src/days { Book, NamedLine }
import ./findings_views { Remark, RemarkList, remarks, serious, tally_remarks }
import ./layout { Field, Shell }
import ./loading_screens { CantKeepStock, LevelField }
import ./pack_views { day_text }

view CountScreen(van_id: Text, date: Date) at "/vans/{van_id}/{date}/count" in Shell {
  live book = await Server.days.book(van_id, date)

  <title>"Count {@book.van}"</title>
  <header>
    <hgroup>
      <h1>"Count {@book.van}"</h1>
      <p>
        "{day_text(date)}. Count only unopened cartons as cartons, and only whole strips as strips."
      </p>
    </hgroup>
  </header>
  if @book.may_keep_stock { <CountForm book={@book}/> } else { <CantKeepStock book={@book}/> }
}

view CountForm(book: Book) {
  live decision = calls.deciding_on(book.lines)

  fn go_back() { router.push("/vans/{book.van_id}/{book.date}") }

  fn close_day(counts: List<Goods>, note: closing.Note) {
    seen = @decision.seen
    question = "Close {day_text(book.date)} for {book.van}?"
    detail = last_warning(book.lines, counts)
    if await dialog.confirm(question, detail: detail, accept: "Close it", decline: "Not yet") {
      await Server.closing.close_day(book.van_id, book.date, seen, counts, note)
      go_back()
    }
  }

  // allow(unchecked-edit): The count starts blank, and the call checks the book that was shown.
  <form class="sheet" key={1} on.submit={await close_day(form)}>
    for row, named in book.lines key named.product_id { <CountRow row={row} named={named}/> }
    <div class="sheet-row"><Field label="Note, if you like" name="note" autocomplete="off"/></div>
    <footer>
      <button type="button" on.click={go_back()}>"Cancel"</button>
      <button class="primary">"Close the day"</button>
    </footer>
  </form>
}

// Sums up the count, and then has a paragraph for each product with a serious finding. Fails if the
// count isn't finished.
fn last_warning(lines: [NamedLine], counts: [Goods]) -> Text {
  var all = List<Findings>(), products = ""
  for named in lines {
    counted = goods.count_of(counts, named.product_id, named.line.left)
      else fail calls.invalid(goods.not_counted(named.product))
    all.push(findings.compare(named.line, counted))
    grave = row_remarks(named.line, counted).filter(remark => remark.is_serious)
    if not grave.is_empty() {
      products.add("\n\n{named.product}: {grave.map(remark => remark.text).join("; ")}")
    }
  }

  found = tally_remarks(Tally.of(all)).map(remark => remark.text)
  verdict = if found.is_empty() { "The count matches the book" } else { found.join(", ") }
  "{verdict}. A closed day takes no more sales, and can't be opened again.{products}"
}

fn row_remarks(line: Line, counted: Stock) -> List<Remark> {
  if not line.could_hold(counted) { return [serious("More sealed packs than the van was given")] }
  remarks(findings.compare(line, counted), line.packing)
}

view CountRow(row: Int, named: NamedLine) {
  var cartons: Count? = none
  var strips: Count? = none
  var sachets: Count? = none
  live line = named.line
  live counted = Goods {
    product_id: named.product_id,
    cartons: @cartons,
    strips: @strips,
    sachets: @sachets,
  }.entered()

  fn copy_book() {
    (@cartons, @strips, @sachets) = (@line.left.cartons, @line.left.strips, @line.left.sachets)
  }

  <div class="sheet-row">
    <hgroup><h2>{named.product}</h2><p>"Should be left: {@line.left.text()}"</p></hgroup>
    <input type="hidden" name="counts[{row}].product_id" value={named.product_id}/>
    <div class="levels">
      <LevelField
        unit={:carton}
        product={named.product}
        name="counts[{row}].cartons"
        value={edit @cartons}
      />
      <LevelField
        unit={:strip}
        product={named.product}
        name="counts[{row}].strips"
        value={edit @strips}
      />
      <LevelField
        unit={:sachet}
        product={named.product}
        name="counts[{row}].sachets"
        value={edit @sachets}
      />
    </div>
    <div class="verdict" role="status">
      match @counted {
        some(stock) => <RemarkList remarks={row_remarks(@line, stock)}/>
        none => <button
          type="button"
          class="small"
          aria-label="{named.product} is as in the book"
          on.click={copy_book()}
        >
          "As in the book"
        </button>
      }
    </div>
  </div>
}
