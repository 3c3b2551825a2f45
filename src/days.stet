// A van's day: starting it, and reading its page of the book.
import calls
import time { Date }
import unicode
import server/backend { Now, Tx, User }
import ../share/billing { Cashing, Takings }
import ../share/india
import ../share/line { Line }
import ../share/money { Prices }
import ./access { Permit }
import ./account
import ./state { Day, Product, Stamp, State }

// Who did something, and when.
pub data Signature { name: Text, at: Moment }

pub fn Signature.new(db: State, stamp: Stamp) -> Signature {
  Signature { name: account.name_of(db, stamp.user_id), at: stamp.at }
}

pub data NamedLine { key product_id: Text, product: Text, line: Line }

pub data ShownClosing { made: Signature, note: Text, cashing: Cashing? }

pub data Book {
  van_id: Text,
  van: Text,
  route: Text,
  date: Date,
  today: Date,
  lines: List<NamedLine>,
  prices: Map<Text, Prices>,  // as they are now, by product id
  takings: Takings,
  closing: ShownClosing?,
  may_sell: Bool,
  may_cancel_sales: Bool,
  may_keep_stock: Bool,
}

export query book(user: User, db: State, now: Now, van_id: Text, date: Date) -> Book {
  read_book(db, user, now, van_id, date)
}

// The latest day of the van that the user sells from, if they have one and it has had a day.
export query my_book(user: User, db: State, now: Now) -> Book? {
  van_id = try access.own_van_id(db, user)
  read_book(db, user, now, van_id, try db.latest_date(van_id))
}

fn read_book(db: State, user: User, now: Moment, van_id: Str, date: Date) -> Book {
  permit = access.permit(db, user, :see, van_id)
  closing = permit.day(db, date).closing
  is_open = closing is none
  today = india.date(now)
  lines = named_lines(db, permit, date)
  Book {
    van_id,
    van: permit.van.name,
    route: permit.van.route,
    date,
    today,
    closing: closing.map(it => ShownClosing {
      made: Signature(db, it.made),
      note: it.note,
      cashing: it.cashing,
    }),
    prices: prices_of(db, lines),
    lines,
    takings: permit.takings(db, date),
    may_sell: is_open and date <= today and access.may(user, :sell, permit.van),
    may_cancel_sales: is_open and access.may(user, :cancel_sale, permit.van),
    may_keep_stock: is_open and access.may(user, :keep_stock, permit.van),
  }
}

fn prices_of(db: State, lines: [NamedLine]) -> Map<Text, Prices> {
  var all = Map<Text, Prices>()
  for NamedLine { product_id, .. } in lines {
    if loaded_product(db, product_id).prices is some(prices) { all[product_id] = prices }
  }

  all
}

pub fn named_lines(db: State, permit: Permit, date: Date) -> List<NamedLine> {
  claim every id: Text {
    if db.lines.row((permit.van_id, date, id)) is not none {
      result.any(named => named.product_id == id)
    }
  }

  permit.lines(db, date)
    .map(((product_id, line)) => NamedLine {
      product_id,
      product: product_name(db, product_id),
      line,
    })
    .sorted_by(named => unicode.name_key(named.product))
}

pub fn loaded_product(db: State, id: Str) -> Product {
  db.products.get(id) else panic("a product that has been loaded is never removed")
}

pub fn product_name(db: State, id: Str) -> Text { loaded_product(db, id).name }

// The day that the van can start next, if it can start one. That's today, or else tomorrow if today
// is closed, so that a van can be loaded in the evening.
pub fn next_date(db: State, permit: Permit, today: Date) -> Date? {
  claim if result is some(next) and db.latest_date(permit.van_id) is some(latest) {
    latest < next and db.is_closed(permit.van_id, latest)
  }

  if permit.van.is_retired { return none }
  latest = db.latest_date(permit.van_id) else return today
  if not db.is_closed(permit.van_id, latest) { return none }
  if latest < today { today } else { latest.plus_days(1) }
}

// The page says which date it offered, in case it has been open since yesterday.
export mutation start(user: User, edit db: State, edit tx: Tx, van_id: Text, date: Date) {
  permit = access.permit(db, user, :keep_stock, van_id)
  if permit.van.is_retired { fail calls.invalid("That van is off the road.") }
  next = next_date(db, permit, india.date(tx.now))
    else fail calls.invalid("That van has a day that's still open.")
  if date != next {
    fail calls.invalid("That isn't the van's next day. Please try again.")
  }

  if db.latest_date(van_id) is some(latest) { bring_forward(edit db, permit, latest, date) }
  db.days.insert((van_id, date), Day { started: Stamp { user_id: user.id, at: tx.now } })
}

fn bring_forward(edit db: State, permit: Permit, from: Date, to: Date) {
  spec van_id = permit.van_id
  claim db.only_brought_forward(old db, from, (van_id, to))
  claim db.has_brought_all(old db, from, (van_id, to))
  claim if (old db).is_balanced() { db.is_balanced() }

  lines = permit.lines(db, from)
  for done, (product_id, line) in lines {
    invariant db.only_brought_forward(old db, from, (van_id, to))
    invariant every i in 0..done { db.has_brought(old db, from, (van_id, to, lines[i].0)) }
    invariant if (old db).is_balanced() { db.is_balanced() }

    counted = line.counted else panic("closing a day counts every line")
    if counted.is_empty() { continue }
    packing = loaded_product(db, product_id).packing
    spec before = db
    permit.add_line(edit db, to, product_id, Line(packing, counted))
    proof state.balance_line(before, db, (van_id, to, product_id))
    prove db.has_brought_forward(old db, from, (van_id, to, product_id))
  }
}
