// A recorded bill, as it's shown to the shop.
import widgets/dialog
import ../../share/billing { Payment, RoundOff }
import ../../share/handover { Order }
import ../../share/money { Paise, Prices }
import ../../share/packs { Unit }
import ../../src/bills { ShownBill, ShownItem }
import ../../src/days { Book }
import ./cancelling
import ./pack_views { day_text, time_text }

pub view Receipt(book: Book, number: Int, on.close) {
  live loaded = Server.bills.get(book.van_id, book.date, number)

  <dialog.Dialog class="receipt" aria-label="Bill {number}" on.close={on.close()}>
    <div class="stack">
      <hgroup><h2>"Bill {number}"</h2><p>"{book.van} · {day_text(book.date)}"</p></hgroup>
      if @loaded is some(bill) { <Details book={book} bill={bill}/> }
      <footer class="row">
        if @loaded is some(bill) and book.may_cancel_sales and bill.summary.cancelled is none {
          <button on.click={await cancelling.cancel_bill(book, bill)}>
            "Cancel Bill {number}"
          </button>
        }
        <button class="primary end" autofocus on.click={on.close()}>"Done"</button>
      </footer>
    </div>
  </dialog.Dialog>
}

view Details(book: Book, bill: ShownBill) {
  live summary = bill.summary

  if @summary.cancelled is some(signature) {
    <p class="alert danger">
      "Cancelled by {signature.name}, {time_text(signature.at, book.date)}"
    </p>
  }
  if not @summary.shop.is_empty() { <h3>{@summary.shop}</h3> }
  <ul class="list">
    for item in bill.items { <ItemRow item={item}/> }
  </ul>
  <Total total={@summary.total} round_off={bill.round_off} payment={@summary.payment}/>
}

// `total` includes the round-off.
pub view Total(total: Paise, round_off: RoundOff, payment: Payment) {
  <div class="bill-end">
    if round_off != 0 {
      sign = if round_off > 0 { "+" } else { "−" }
      <p class="round-off">"Round-off " <span>"{sign}{money.text(round_off.abs())}"</span></p>
    }
    <p class="total">
      <span>"Total " <span class="badge">{payment.title}</span></span> " "
      <b>{money.text(total)}</b>
    </p>
  </div>
}

view ItemRow(item: ShownItem) {
  <li>
    <div>
      {item.product}
      for unit in Unit.all if item.order.at(unit) > 0 {
        " "
        <small>
          {unit.text(item.order.at(unit))}
          if item.prices is some(prices) { " × {money.text(prices.of_goods(unit.times(1)))}" }
        </small>
      }
    </div>
    " "
    <span class="amount">{charge_text(item.order, item.prices)}</span>
  </li>
}

pub fn charge_text(order: Order, prices: Prices?) -> Text {
  if prices is none { "No price" } else { money.text(billing.amount(order, prices)) }
}
