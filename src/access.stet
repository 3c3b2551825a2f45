// Who may do what with a van. Queries and mutations get their rows from these functions, and don't
// test the user themselves.
import calls
import time { Date }
import server/backend { Tx, User }
import server/private_rows { Private, Reader }
import ../share/billing { Takings }
import ../share/line { Line }
import ./roles { Role }
import ./state { Bill, Day, Entry, EntryKey, Movement, Stamp, State, Van }

// To keep stock is to start a van's day, load it, unload it and close the day.
pub type Action = see | sell | cancel_sale | keep_stock

// The first row that matches wins.
table rules(action: Action, is_storekeeper: Bool, is_own_van: Bool) -> Bool {
  :sell                | _    | true  => true
  :sell                | _    | false => false
  _                    | true | _     => true
  :see or :cancel_sale | _    | true  => true
  _                    | _    | _     => false
}

fn is_storekeeper(user: User) -> Bool { user.role >= Role.storekeeper.rank() }

// The page is sent these answers too, so it offers only what the server would allow.
pub fn may(user: User, action: Action, van: Van) -> Bool {
  claim if result and user.role == Role.salesperson.rank() { van.salesperson_id == user.id }

  rules(action, is_storekeeper(user), van.salesperson_id == user.id)
}

pub fn own_van_id(db: State, user: User) -> Text? { db.vans.find(it => it.salesperson, user.id)?.0 }

pub fn visible_van_ids(db: State, user: User) -> List<Text> {
  if is_storekeeper(user) { return db.vans.all().keys() }
  db.vans.all_with_key(it => it.salesperson, user.id).keys()
}

// Shows that the user has been let at this van. Only this module can make one.
pub check Permit { pub readonly van_id: Text, pub readonly van: Van, reader: Reader }

pub fn permit(db: State, user: User, action: Action, van_id: Str) -> Permit {
  claim if succeeds and user.role < Role.storekeeper.rank() {
    db.vans.row(result.reader.owner)?.salesperson_id == user.id
  }

  // Nobody is kept from their own job.
  spec found = db.vans.row(van_id)
  claim if found?.salesperson_id == user.id and action is not :keep_stock { succeeds }
  claim if found is not none and user.role >= Role.storekeeper.rank() and action is not :sell {
    succeeds
  }

  // A salesperson can't tell another van from one that doesn't exist.
  missing = if is_storekeeper(user) { "There's no such van." } else { "That isn't your van." }
  van = db.vans.get(van_id) else fail calls.not_found(missing)
  if not may(user, :see, van) { fail calls.not_found(missing) }
  if not may(user, action, van) {
    who = if action is :sell { "the van's own salesperson" } else { "a storekeeper" }
    fail calls.forbidden("Only {who} can do that.")
  }

  Permit { van_id, van, reader: private_rows.read_as(van_id) }
}

// ## A van's rows

pub fn Permit.day(self, db: State, date: Date) -> Day {
  db.days.get((@van_id, date)) else fail calls.not_found("The van has no page for that day.")
}

// Whatever changes a day gets it from here.
pub fn Permit.open_day(self, db: State, date: Date) -> Day {
  day = @day(db, date)
  if day.closing is not none {
    fail calls.invalid("The storekeeper has closed this day, so nothing in it can change.")
  }

  day
}

pub fn Permit.line(self, db: State, date: Date, product_id: Str) -> Line? {
  claim identical(result, db.line_at((@van_id, date, product_id)))

  @open(try db.lines.get((@van_id, date, product_id)))
}

// Each line comes with its product's id.
pub fn Permit.lines(self, db: State, date: Date) -> List<(Text, Line)> {
  claim every (id, line) in result { identical(db.line_at((@van_id, date, id)), some(line)) }
  claim every id: Text {
    if db.lines.row((@van_id, date, id)) is not none { result.any(listed => listed.0 == id) }
  }

  rows = db.lines.all().under((@van_id, date)).to_list()
  prove every (key, _) in rows { key.0 == @van_id }
  prove every (key, _) in rows { key.1 == date }
  var found = List<(Text, Line)>()
  for done, (key, row) in rows {
    invariant found.size == done
    invariant every i in 0..done {
      found[i].0 == rows[i].0.2
        and identical(db.line_at((@van_id, date, found[i].0)), some(found[i].1))
    }

    line = @open(row)
    prove key == (@van_id, date, key.2) and identical(db.lines.row(key), some(row))
    prove identical(db.line_at((@van_id, date, key.2)), some(line))
    found.push((key.2, line))
  }

  found
}

pub fn Permit.entry(self, db: State, date: Date, product_id: Str, id: Str) -> Entry? {
  claim identical(result, db.entry_at((@van_id, date, product_id, id)))

  @open(try db.entries.get((@van_id, date, product_id, id)))
}

// The day's entries, newest first.
pub fn Permit.entries(self, db: State, date: Date) -> List<(EntryKey, Entry)> {
  db.entries.all()
    .under((@van_id, date))
    .map(row => (row.key(), @open(row.value())))
    .sorted_by(((key, _)) => copy key.3)
    .reversed()
}

// What has happened to one line, oldest first.
pub fn Permit.movements(self, db: State, date: Date, product_id: Str) -> List<Movement> {
  claim identical(result, state.movements_of(db.entries, (@van_id, date, product_id)))

  db.entries_of((@van_id, date, product_id)).map(((_, row)) => @open(row).movement)
}

pub fn Permit.bill(self, db: State, date: Date, number: Int) -> Bill {
  claim if succeeds { identical(db.bill_at((@van_id, date, number)), some(result)) }

  @open(db.bills.get((@van_id, date, number)) else fail calls.not_found("There's no such bill."))
}

// The day's bills, oldest first. Each comes with its number.
pub fn Permit.bills(self, db: State, date: Date) -> List<(Int, Bill)> {
  db.bills_of((@van_id, date)).map(((key, row)) => (key.2, @open(row)))
}

pub fn Permit.takings(self, db: State, date: Date) -> Takings {
  claim state.add_up_to(state.bills_on(db.bills, (@van_id, date)), result)

  state.takings_of(db.bills_of((@van_id, date)).map(((_, row)) => @open(row)))
}

fn Permit.open<T: Copy + Owned>(self, stored: Private<T>) -> T {
  stored.read(@reader) else panic("a row belongs to the van that's in its key")
}

// Writes an entry in the book, and saves the line as the entry leaves it. Returns the entry's id.
pub fn Permit.record(
  self,
  edit db: State,
  edit tx: Tx,
  date: Date,
  product_id: Str,
  movement: Movement,
  line: Line,
) -> Text {
  claim db.lines.differs_only_at(old db.lines, (@van_id, date, product_id))
  claim identical(db.line_at((@van_id, date, product_id)), some(line))
  claim db.is_vans_own((@van_id, date, product_id))

  spec at = (@van_id, date, Text(product_id), result)
  claim db.entries.differs_only_at(old db.entries, at) and (old db).entries.row(at) is none
  claim db.entries.row(at)?.owner == @van_id
    and db.entry_at(at) is some(written)
    and written.made.user_id == tx.user_id
    and identical(written.movement, movement)

  claim if (old db).is_balanced()
      and state.move_together((old db).line_at((@van_id, date, product_id)), line, none, movement)
      and state.is_recounted(
        line,
        state.movements_of(old db.entries, (@van_id, date, product_id)) + [movement],
      ) {
    db.is_balanced()
  }

  claim if movement is not :sale(_) { db.only_added_entries(old db, (@van_id, date), tx.user_id) }

  entry = Entry { made: Stamp { user_id: tx.user_id, at: tx.now }, movement }
  key = (copy @van_id, date, Text(product_id), tx.new_id())

  // The spare cartons depend on the entries' order. The store promises this, but not to a proof.
  if not db.would_be_newest(key) { panic("a new id sorts after the earlier ones") }
  db.entries.insert(key, Private(@van_id, entry))
  @put_line(edit db, date, product_id, line)
  proof state.add_newest(old db.entries, db.entries, key, movement)
  proof state.balance_entry(old db, db, key)
  key.3
}

pub fn Permit.add_line(self, edit db: State, date: Date, product_id: Str, line: Line) {
  claim old db.lines.row((@van_id, date, product_id)) is none
  claim db.lines.differs_only_at(old db.lines, (@van_id, date, product_id))
  claim identical(db.line_at((@van_id, date, product_id)), some(line))
  claim db.is_vans_own((@van_id, date, product_id))

  db.lines.insert((@van_id, date, product_id), Private(@van_id, line))
}

pub fn Permit.put_line(self, edit db: State, date: Date, product_id: Str, line: Line) {
  claim db.lines.differs_only_at(old db.lines, (@van_id, date, product_id))
  claim identical(db.line_at((@van_id, date, product_id)), some(line))
  claim db.is_vans_own((@van_id, date, product_id))

  db.lines.put((@van_id, date, product_id), Private(@van_id, line))
}

pub fn Permit.put_entry(self, edit db: State, date: Date, product_id: Str, id: Str, entry: Entry) {
  claim db.entries.differs_only_at(old db.entries, (@van_id, date, product_id, id))
  claim identical(db.entry_at((@van_id, date, product_id, id)), some(entry))

  db.entries.put((@van_id, date, product_id, id), Private(@van_id, entry))
}

pub fn Permit.put_bill(self, edit db: State, date: Date, number: Int, bill: Bill) {
  claim db.bills.differs_only_at(old db.bills, (@van_id, date, number))
  claim identical(db.bill_at((@van_id, date, number)), some(bill))
  claim db.bills.row((@van_id, date, number))?.owner == @van_id

  db.bills.put((@van_id, date, number), Private(@van_id, bill))
}
