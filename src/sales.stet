// Entering a sale.
import calls { Seen }
import time { Date }
import server/backend { Tx, User }
import ../share/handover { Handover, Order }
import ./access
import ./state { Note, Sale, State }

// `advice` is what the salesperson's screen told them to hand over. If the stock has changed so
// that it's no longer right, nothing is saved, or the book and the van would disagree.
export mutation sell(
  user: User,
  edit db: State,
  edit tx: Tx,
  van_id: Text,
  date: Date,
  product_id: Text,
  order: Order,
  advice: Seen<Handover>,
  shop: Note,
) {
  permit = access.permit(db, user, :sell, van_id)
  _ = permit.day(db, date)
  on_van =
    permit.line(db, date, product_id) else fail calls.invalid("That product isn't on the van.")
  (line, handover) = on_van.after_selling(order)
    else fail calls.invalid("There isn't enough. The van has {on_van.left.text()}.")
  advice.check_unchanged(
    handover,
    message: "The van's stock has just changed. Check what to hand over, and try again.",
  )

  sale = Sale { order, shop: shop.trim(), handover }
  permit.record(edit db, edit tx, date, product_id, :sale(sale), line)
}
