// Where the storekeeper counts a van in the evening, and closes its day.
import calls
import router
import time { Date }
import widgets/dialog
import ../../share/findings { Tally }
import ../../share/goods { Goods }
import ../../share/packs { Count }
import ../../src/closing
import ../../src/days { Book, NamedLine }
import ./findings_views { RemarkList, remarks, serious, tally_remarks }
import ./layout { Field, Shell }
import ./loading_screens { CantKeepStock, LevelField }
import ./pack_views { day_text }

view CountScreen(van_id: Text, date: Date) at "/vans/{van_id}/{date}/count" in Shell {
  live book = await Server.days.book(van_id, date)

  <title>"Count {@book.van}"</title>
  <header>
    <hgroup>
      <h1>"Count {@book.van}"</h1>
      <p>
        "{day_text(date)}. Count only unopened cartons as cartons, and only whole strips as strips."
      </p>
    </hgroup>
  </header>
  if @book.may_keep_stock { <CountForm book={@book}/> } else { <CantKeepStock book={@book}/> }
}

view CountForm(book: Book) {
  live decision = calls.deciding_on(book.lines)

  fn go_back() { router.push("/vans/{book.van_id}/{book.date}") }

  fn close_day(counts: List<Goods>, note: closing.Note) {
    seen = @decision.seen
    question = "Close {day_text(book.date)} for {book.van}?"
    detail =
      "{verdict(book.lines, counts)} A closed day takes no more sales, and can't be opened again."
    if await dialog.confirm(question, detail: detail, accept: "Close it", decline: "Not yet") {
      await Server.closing.close_day(book.van_id, book.date, seen, counts, note)
      go_back()
    }
  }

  // allow(unchecked-edit): The count starts blank, and the call checks the book that was shown.
  <form class="sheet" key={1} on.submit={await close_day(form)}>
    for row, named in book.lines key named.product_id { <CountRow row={row} named={named}/> }
    <div class="sheet-row"><Field label="Note, if you like" name="note" autocomplete="off"/></div>
    <footer>
      <button type="button" on.click={go_back()}>"Cancel"</button>
      <button class="primary">"Close the day"</button>
    </footer>
  </form>
}

// Sums up the count, or fails if it isn't finished.
fn verdict(lines: [NamedLine], counts: [Goods]) -> Text {
  all = lines.map(named => {
    counted = goods.count_of(counts, named.product_id, named.line.left)
      else fail calls.invalid(goods.not_counted(named.product))
    findings.compare(named.line, counted)
  })

  found = tally_remarks(Tally.of(all)).map(remark => remark.text)
  if found.is_empty() { "The count matches the book." } else { "{found.join(", ")}." }
}

view CountRow(row: Int, named: NamedLine) {
  var cartons: Count? = none
  var strips: Count? = none
  var sachets: Count? = none
  live line = named.line
  live counted = Goods {
    product_id: named.product_id,
    cartons: @cartons,
    strips: @strips,
    sachets: @sachets,
  }.entered()

  fn copy_book() {
    (@cartons, @strips, @sachets) = (@line.left.cartons, @line.left.strips, @line.left.sachets)
  }

  <div class="sheet-row">
    <hgroup><h2>{named.product}</h2><p>"Should be left: {@line.left.text()}"</p></hgroup>
    <input type="hidden" name="counts[{row}].product_id" value={named.product_id}/>
    <div class="levels">
      <LevelField
        unit={:carton}
        product={named.product}
        name="counts[{row}].cartons"
        value={edit @cartons}
      />
      <LevelField
        unit={:strip}
        product={named.product}
        name="counts[{row}].strips"
        value={edit @strips}
      />
      <LevelField
        unit={:sachet}
        product={named.product}
        name="counts[{row}].sachets"
        value={edit @sachets}
      />
    </div>
    <div class="verdict" role="status">
      match @counted {
        some(stock) if @line.could_hold(stock) => <RemarkList
          remarks={remarks(findings.compare(@line, stock), @line.packing)}
        />
        some(_) => <RemarkList remarks={[serious("More sealed packs than the van was given")]}/>
        none => <button
          type="button"
          class="small"
          aria-label="{named.product} is as in the book"
          on.click={copy_book()}
        >
          "As in the book"
        </button>
      }
    </div>
  </div>
}
