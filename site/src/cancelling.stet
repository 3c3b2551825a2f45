// Asks before cancelling, and says what the van will get back.
import widgets/dialog
import ../../src/bills { ShownBill }
import ../../src/days { Book }
import ../../src/entries { ShownEntry, ShownSale }

pub fn cancel_bill(book: Book, bill: ShownBill) {
  number = bill.summary.number
  goods = bill.items.map(item => "{item.handover.goods.text()} of {item.product}")
  opened = bill.items
    .filter(item => not item.handover.packs_opened().is_empty())
    .map(item => "{item.handover.packs_opened().text()} of {item.product}")
  if await is_sure("Cancel Bill {number}?", "Cancel the bill", goods, opened) {
    await Server.bills.cancel(book.van_id, book.date, number)
  }
}

// This is for a sale from before there were bills.
pub fn cancel_sale(book: Book, entry: ShownEntry, sale: ShownSale) {
  packs = sale.handover.packs_opened()
  opened: List<Text> = if packs.is_empty() { [] } else { [packs.text()] }
  if await is_sure(
    "{label(entry, sale)}?",
    "Cancel the sale",
    [sale.handover.goods.text()],
    opened,
  ) {
    await Server.entries.cancel_sale(book.van_id, book.date, entry.product_id, entry.id)
  }
}

pub fn label(entry: ShownEntry, sale: ShownSale) -> Text {
  match sale.bill {
    some(number) => "Cancel Bill {number}, which has {sale.order.text()} of {entry.product}"
    none => "Cancel the sale of {sale.order.text()} of {entry.product}"
  }
}

fn is_sure(question: Text, accept: Text, goods: List<Text>, opened: List<Text>) -> Bool {
  warning = if opened.is_empty() {
    ""
  } else {
    " What was opened for it stays open: {opened.join(", ")}."
  }

  await dialog.confirm(
    question,
    detail: "The van gets back {goods.join(", ")}.{warning}",
    accept: accept,
    decline: "Keep it",
    is_destructive: true,
  )
}
