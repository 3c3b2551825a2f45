// What an item, a bill and a day come to.
import ../../../share/billing { Payment, RoundOff }
import ../../../share/handover { Order }
import ../../../share/money { Paise, Prices }
import ../../../src/days { Book }

pub view TakingsFigures(book: Book) {
  // A day that was closed before there were bills may well have had sales.
  if book.closing is some(closing) and closing.cashing is none { return }

  takings = book.takings

  <dl class="figures takings">
    <div><dt>"Sales"</dt><dd>{money.text(takings.total())}</dd></div>
    <div><dt>"Cash due"</dt><dd>{money.text(takings.cash)}</dd></div>
    <div><dt>"UPI"</dt><dd>{money.text(takings.upi)}</dd></div>
    <div><dt>"Credit"</dt><dd>{money.text(takings.credit)}</dd></div>
    if book.closing?.cashing is some(cashing) {
      <div><dt>"Cash handed in"</dt><dd>{money.text(cashing.handed_in.units)}</dd></div>
    }
  </dl>
  if takings.unpriced_items > 0 {
    <p class="warning">"{takings.unpriced_items.with_noun("item", "items")} had no price."</p>
  }
}

// `total` includes the round-off.
pub view Total(total: Paise, round_off: RoundOff, payment: Payment) {
  <div class="bill-end">
    if round_off != 0 {
      sign = if round_off > 0 { "+" } else { "−" }
      <p class="round-off">"Round-off " <span>"{sign}{money.text(round_off.abs())}"</span></p>
    }
    <p class="total">
      <span>"Total " <span class="badge">{payment.title}</span></span> " "
      <b>{money.text(total)}</b>
    </p>
  </div>
}

pub fn charge_text(order: Order, prices: Prices?) -> Text {
  if prices is none { "No price" } else { money.text(billing.amount(order, prices)) }
}
