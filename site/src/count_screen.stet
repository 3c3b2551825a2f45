// Where the storekeeper counts a van and its cash in the evening, and closes its day.
import calls
import editing { Draft }
import router
import time { Date }
import ../../share/billing { Cashing, Takings }
import ../../share/findings { Findings, Tally }
import ../../share/goods { Goods }
import ../../share/line { Line }
import ../../share/money { Cash, Prices }
import ../../share/packs { Stock }
import ../../src/closing { Expected }
import ../../src/days { Book, NamedLine }
import ../../src/state { Note }
import ./closing_question { ClosingQuestion, FlaggedProduct, Warning }
import ./common/dates { day_text }
import ./common/figure { TypedStock }
import ./common/findings_views { RemarkList }
import ./common/findings_words { Remark, cash_remark, remarks, serious, tally_remarks }
import ./common/sheet_views { CantKeepStock, LevelField }
import ./layout { Field, Shell }

view CountScreen(van_id: Text, date: Date) at "/vans/{van_id}/{date}/count" in Shell {
  live book = await Server.days.book(van_id, date)

  <title>"Count {@book.van}"</title>
  <header>
    <hgroup>
      <h1>"Count {@book.van}"</h1>
      <p>
        "{day_text(date)}. Count only unopened cartons as cartons, and only whole strips as strips."
      </p>
    </hgroup>
  </header>
  if @book.may_keep_stock { <CountForm book={@book}/> } else { <CantKeepStock book={@book}/> }
}

view CountForm(book: Book) {
  var asking: Warning? = none
  var is_sure = false
  live decision = calls.deciding_on(Expected { lines: book.lines, takings: book.takings })

  fn go_back() { router.push("/vans/{book.van_id}/{book.date}") }

  fn close_day(counts: List<Goods>, cash: Cash?, note: Note) {
    seen = @decision.seen
    @asking = last_warning(book, counts, cash)
    await until @asking is none
    if @is_sure {
      await Server.closing.close_day(book.van_id, book.date, seen, counts, cash, note)
      go_back()
    }
  }

  // allow(unchecked-edit): The count starts blank, and the call checks the book that was shown.
  <form class="sheet" key={1} on.submit={await close_day(form)}>
    for row, named in book.lines key named.product_id {
      <CountRow row={row} named={named} prices={book.prices.get(named.product_id)}/>
    }
    <CashRow takings={book.takings}/>
    <div class="sheet-row"><Field label="Note, if you like" name="note" autocomplete="off"/></div>
    <footer>
      <button type="button" on.click={go_back()}>"Cancel"</button>
      <button class="primary">"Close the day"</button>
    </footer>
  </form>
  if @asking is some(warning) {
    <ClosingQuestion
      title="Close {day_text(book.date)} for {book.van}?"
      warning={warning}
      on.answer={
        @is_sure = value
        @asking = none
      }
    />
  }
}

// Fails if the count isn't finished.
fn last_warning(book: Book, counts: [Goods], cash: Cash?) -> Warning {
  var all = List<Findings>(), products = List<FlaggedProduct>()
  for named in book.lines {
    counted = goods.count_of(counts, named.product_id, named.line.left)
      else fail calls.invalid(goods.not_counted(named.product))
    all.push(findings.compare(named.line, counted))
    grave = row_remarks(named.line, counted, book.prices.get(named.product_id))
      .filter(remark => remark.is_serious)
    if not grave.is_empty() {
      products.push(FlaggedProduct {
        product_id: named.product_id,
        product: named.product,
        remarks: grave,
      })
    }
  }

  tally = Tally.of(all, Cashing.of(book.takings, cash).surplus())
  Warning { summary: tally_remarks(tally), products }
}

fn row_remarks(line: Line, counted: Stock, prices: Prices?) -> List<Remark> {
  if not line.could_hold(counted) { return [serious("More sealed packs than the van was given")] }
  remarks(findings.compare(line, counted), line.packing, prices)
}

view CountRow(row: Int, named: NamedLine, prices: Prices?) {
  var typed = TypedStock.blank()
  live line = named.line

  <div class="sheet-row">
    <hgroup><h2>{named.product}</h2><p>"Should be left: {@line.left.text()}"</p></hgroup>
    <input type="hidden" name="counts[{row}].product_id" value={named.product_id}/>
    <div class="levels">
      <LevelField
        unit={:carton}
        product={named.product}
        name="counts[{row}].cartons"
        value={edit @typed.figures[:carton]}
      />
      <LevelField
        unit={:strip}
        product={named.product}
        name="counts[{row}].strips"
        value={edit @typed.figures[:strip]}
      />
      <LevelField
        unit={:sachet}
        product={named.product}
        name="counts[{row}].sachets"
        value={edit @typed.figures[:sachet]}
      />
    </div>
    <div class="verdict" role="status">
      match @typed.stock() {
        some(stock) => <RemarkList remarks={row_remarks(@line, stock, prices)}/>
        none => <button
          type="button"
          class="small"
          aria-label="{named.product} is as in the book"
          on.click={@typed.set(@line.left)}
        >
          "As in the book"
        </button>
      }
    </div>
  </div>
}

view CashRow(takings: Takings) {
  var typed = Draft<Cash?>.blank()

  <div class="sheet-row">
    <hgroup>
      <h2>"Cash"</h2>
      <p>
        "Due: {money.text(takings.cash)}"
        if takings.unpriced_items > 0 {
          " · {takings.unpriced_items.with_noun("item", "items")} had no price"
        }
      </p>
    </hgroup>
    <Field
      label="Cash handed in, ₹"
      name="cash"
      value={edit @typed}
      inputmode="decimal"
      autocomplete="off"
    />
    <div class="verdict" role="status">
      if @typed.value() is some(handed_in) {
        surplus = Cashing { takings, handed_in }.surplus()
        <RemarkList remarks={if surplus == 0 { [] } else { [cash_remark(surplus)] }}/>
      }
    </div>
  </div>
}
