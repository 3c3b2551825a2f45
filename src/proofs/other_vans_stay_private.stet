// Proves that a salesperson learns nothing by naming a van that isn't theirs. Nothing calls this.
import calls { CallError, Seen }
import time { Date }
import server/backend { Now, Tx, User }
import ../../share/billing { NewItem, Payment }
import ../../share/goods { Goods }
import ../../share/money { Cash }
import ../../share/restocking { Restocked }
import ../bills
import ../closing { Expected }
import ../days
import ../entries
import ../loading
import ../sales
import ../state { Note, State }

// Every export that a salesperson can call with a van's id. Add a case for each new one.
pub type Call =
  | book(Date)
  | list_entries(Date)
  | recent_shops
  | start(Date)
  | load(Date, List<Goods>, Restocked)
  | unload(Date, List<Goods>, Restocked)
  | sell(Date, List<NewItem>, shop: Note, Payment)
  | list_bills(Date)
  | get_bill(Date, number: Int)
  | cancel_bill(Date, number: Int)
  | cancel_sale(Date, product_id: Text, id: Text)
  | close_day(Date, Seen<Expected>, List<Goods>, Cash?, Note)

fn send(call: Call, user: User, edit db: State, edit tx: Tx, now: Now, van_id: Text) {
  match call {
    :book(date) => _ = days.book(user, db, now, van_id, date)
    :list_entries(date) => _ = entries.list(user, db, van_id, date)
    :recent_shops => _ = sales.recent_shops(user, db, van_id)
    :start(date) => days.start(user, edit db, edit tx, van_id, date)
    :load(date, rows, seen) => loading.load(user, edit db, edit tx, van_id, date, rows, seen)
    :unload(date, rows, seen) => loading.unload(user, edit db, edit tx, van_id, date, rows, seen)
    :sell(date, wanted, shop, payment) =>
      _ = sales.sell(user, edit db, edit tx, van_id, date, wanted, shop, payment)
    :list_bills(date) => _ = bills.list(user, db, van_id, date)
    :get_bill(date, number) => _ = bills.get(user, db, van_id, date, number)
    :cancel_bill(date, number) => bills.cancel(user, edit db, edit tx, van_id, date, number)
    :cancel_sale(date, product_id, id) =>
      entries.cancel_sale(user, edit db, edit tx, van_id, date, product_id, id)
    :close_day(date, seen, counts, cash, note) =>
      closing.close_day(user, edit db, edit tx, van_id, date, seen, counts, cash, note)
  }
}

// The refusal is the same whatever is in that van's book, and whether or not there is such a van.
pub fn another_van_is_always_refused_alike(
  call: Call,
  user: User,
  edit db: State,
  edit tx: Tx,
  now: Now,
  van_id: Text,
) -> Bool fails nothing {
  claim result

  // This doesn't ask access.stet or roles.stet, or a slip there would change the claim too.
  if user.role != 0 or db.vans.get(van_id)?.salesperson_id == user.id { return true }

  send(call, user, edit db, edit tx, now, van_id) catch refusal {
    return refusal is CallError(sent) and sent == calls.not_found("That isn't your van.")
  }

  false
}
