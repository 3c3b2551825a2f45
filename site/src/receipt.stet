// A recorded bill, as it's shown to the shop.
import widgets/dialog
import ../../share/money
import ../../share/packs { Unit }
import ../../src/bills { ShownBill, ShownItem }
import ../../src/days { Book }
import ./cancelling
import ./common/dates { day_text, time_text }
import ./common/money_views { Total, charge_text }

pub view Receipt(book: Book, number: Int, on.close) {
  live loaded = Server.bills.get(book.van_id, book.date, number)

  <dialog.Dialog class="receipt" aria-label="Bill {number}" on.close={on.close()}>
    <div class="stack">
      <hgroup><h2>"Bill {number}"</h2><p>"{book.van} · {day_text(book.date)}"</p></hgroup>
      if @loaded is some(bill) { <Details book={book} bill={bill}/> }
      <footer class="row">
        if @loaded is some(bill) and book.may_cancel_sales and bill.summary.cancelled is none {
          <button on.click={await cancelling.cancel_bill(book, bill)}>
            "Cancel Bill {number}"
          </button>
        }
        <button class="primary end" autofocus on.click={on.close()}>"Done"</button>
      </footer>
    </div>
  </dialog.Dialog>
}

view Details(book: Book, bill: ShownBill) {
  live summary = bill.summary

  if @summary.cancelled is some(signature) {
    <p class="alert danger">
      "Cancelled by {signature.name}, {time_text(signature.at, book.date)}"
    </p>
  }
  if not @summary.shop.is_empty() { <h3>{@summary.shop}</h3> }
  <ul class="list">
    for item in bill.items { <ItemRow item={item}/> }
  </ul>
  <Total total={@summary.total} round_off={bill.round_off} payment={@summary.payment}/>
}

view ItemRow(item: ShownItem) {
  <li>
    <div>
      {item.product}
      for unit in Unit.all if item.order.at(unit) > 0 {
        " "
        <small>
          {unit.text(item.order.at(unit))}
          if item.prices is some(prices) { " × {money.text(prices.of_goods(unit.times(1)))}" }
        </small>
      }
    </div>
    " "
    <span class="amount">{charge_text(item.order, item.prices)}</span>
  </li>
}
