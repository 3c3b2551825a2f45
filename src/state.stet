// What the server saves. rules.stet has the rules that every change to it has to keep.
part rules
part rules/bills
part rules/days
part rules/people
part rules/stock
part takings
part upgrades

// Nothing in proofs/ is ever run.
part proofs/bills_stay_whole
part proofs/cancelling_keeps_the_rules
part proofs/counting_keeps_the_rules
part proofs/entries_stay_in_order
part proofs/lines_add_up
part proofs/loading_keeps_the_rules
part proofs/saved_rows
part proofs/selling_keeps_the_rules
part proofs/spare_cartons_follow_entries
part proofs/starting_keeps_the_rules

import time { Date }
import server/members
import server/private_rows { Private }
import server/saved_state
import server/store
import ../share/billing { Cashing, Payment, RoundOff, Takings }
import ../share/handover { Handover, Order, Quantity }
import ../share/line { Line, Opened }
import ../share/money { Paise, Prices }
import ../share/packs { Packing, Stock, Unit }
import ./names
import ./roles { Role }
import ./spare

// A form shows the message that follows each `where`.
pub type UserName = Text
  where not it.is_blank() and it.char_count() <= 100, "Enter a name of up to 100 characters."

pub type Name = Text
  where not it.is_blank() and it.char_count() <= 60, "Enter a name of up to 60 characters."

pub type Note = Text where it.char_count() <= 100, "Keep this to 100 characters."

// A retired product can't be loaded, but what's left of it on the vans can still be sold.
pub data Product { name: Name, packing: Packing, is_retired: Bool = false, prices: Prices? = none }

pub data Van { name: Name, route: Note, salesperson_id: Text?, is_retired: Bool = false }

pub data VanIndexes { salesperson: store.Index<Text> }

pub VanIndexes is store.Indexes<Text, Van> {
  fn add_keys(edit self, _id: Text, van: Van) {
    if van.salesperson_id is some(id) { @salesperson.add_unique(id) }
  }
}

// Who did something, and when.
pub data Stamp { user_id: Text, at: Moment }

// `seller_ids` are those who entered the day's sales, so that a summary needn't read them all.
// `cashing` is none only if the day was closed before there were bills.
pub data Closing { made: Stamp, note: Note, seller_ids: List<Text>, cashing: Cashing? = none }

// One van's day. Its lines, entries and bills are under the same key: the van's id and the date.
pub data Day { started: Stamp, closing: Closing? = none }
pub type DayKey = (Text, Date)

// A line's key adds the product's id to its day's, and an entry's adds its own id to its line's.
pub type LineKey = (Text, Date, Text)
pub type EntryKey = (Text, Date, Text, Text)

pub data LineIndexes { product: store.Index<Text> }

pub LineIndexes is store.Indexes<LineKey, Private<Line>> {
  fn add_keys(edit self, key: LineKey, _line: Private<Line>) { @product.add(key.2) }
}

// `bill` is its bill's number. Only a sale from before there were bills has none.
pub data Sale {
  order: Order,
  shop: Note,
  handover: Handover,
  cancelled: Stamp? = none,
  bill: Int? = none,
}

pub type Movement = load(Stock) | unload(Stock) | sale(Sale)
pub data Entry { made: Stamp, movement: Movement }
pub type EntryRow = (EntryKey, Private<Entry>)

// A bill's key adds its number to its day's.
pub type BillKey = (Text, Date, Int)

// `sale_id` is the entry that took the goods out of the book, and `prices` are as they were then.
pub data Item { product_id: Text, sale_id: Text, order: Order, prices: Prices? }

// `round_off` is saved, so that a cash bill from before there was rounding keeps its total.
pub data Bill {
  made: Stamp,
  shop: Note,
  payment: Payment,
  items: List<Item>,
  cancelled: Stamp? = none,
  round_off: RoundOff = 0,
} where not items.is_empty()

// Lines, entries and bills are private to their van, and only access.stet lets someone look inside.
pub type State {
  pub names: store.Table<Text, UserName> = store.Table(),  // by user id
  pub products: store.Table<Text, Product> = store.Table(),
  pub vans: store.Table<Text, Van, store.InMemory, VanIndexes> = store.Table(),
  pub days: store.Table<DayKey, Day> = store.Table(),
  pub lines: store.Table<LineKey, Private<Line>, store.InMemory, LineIndexes> = store.Table(),
  pub entries: store.Table<EntryKey, Private<Entry>, store.OnDisk> = store.Table(),
  pub bills: store.Table<BillKey, Private<Bill>, store.OnDisk> = store.Table(),
}

pub State is store.Tables

pub fn State.latest_date(self, van_id: Str) -> Date? {
  // The rules and the code both call this, so these claims say what it has to mean.
  claim if result is some(last) { @days.row((van_id, last)) is not none }
  claim every other: Date {
    if @days.row((van_id, other)) is not none { result is some(last) and other <= last }
  }

  @days.all().under(van_id).reversed().limit(1).keys().first()?.1
}

pub fn State.is_closed(self, van_id: Str, date: Date) -> Bool {
  @days.get((van_id, date))?.closing is not none
}

pub fn State.has_been_loaded(self, product_id: Str) -> Bool {
  // The rules and the code both call this, so only this claim would notice a slip in it.
  claim every key: LineKey {
    if key.2 == product_id and @lines.row(key) is not none { result }
  }

  @lines.count_by(it => it.product, product_id) > 0
}

// A line's entries, oldest first.
pub fn State.entries_of(self, key: LineKey) -> List<EntryRow> {
  claim identical(result, rows_of(@entries, key))

  // Narrowing to the day first saves the prover a long search.
  rows = @entries.all().under((key.0, key.1)).under(key).to_list()
  prove every (at, _) in rows { at.0 == key.0 }
  prove every (at, _) in rows { at.1 == key.1 }
  prove every (at, _) in rows { at.2 == key.2 }
  proof has_one_order(rows, @entries, key)
  rows
}

// Whether an entry with this key would come after all that its line has.
pub fn State.would_be_newest(self, at: EntryKey) -> Bool {
  claim if result { is_newest(@entries, at) }

  @entries.all().under((at.0, at.1, at.2)).reversed().limit(1).keys().all(last => last < at)
}

pub fn State.next_bill_number(self, day: DayKey) -> Int {
  claim @bills.row((day.0, day.1, result)) is none
  claim result == 1 or (result > 1 and @bills.row((day.0, day.1, result - 1)) is not none)

  keys = @bills.all().under(day).keys()
  prove every key in keys { key.0 == day.0 }
  prove every key in keys { key.1 == day.1 }
  last = keys.last() else return 1
  if last.2 < 1 { panic("bills are numbered from 1") }
  last.2 + 1
}

pub const database = saved_state.Database<State>.new()

// Users sign in with an email address that they've shown is theirs. Their session is in a cookie.
pub const store_options: saved_state.Options = saved_state.Options {
  members: members.Options {
    token_transport: :cookie,
    names: :confirmed_emails,
    top_role: Role.owner.rank(),  // so that an owner who leaves can be removed by another
  },
}
