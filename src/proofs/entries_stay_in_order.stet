// A line's entries have just one order, which a new entry adds to at its end.
part of state

// A line's entries, oldest first.
spec fn rows_of(entries: EntryTable, key: LineKey) -> List<EntryRow> {
  opaque
  entries.entries().filter(((at, _)) => (at.0, at.1, at.2) == key)
}

pub spec fn movements_of(entries: EntryTable, key: LineKey) -> List<Movement> {
  opaque
  rows_of(entries, key).map(((_, row)) => movement_in(row))
}

spec fn movement_in(row: Private<Entry>) -> Movement { (inside(some(row)) else never).movement }

// Whether these are all of the line's entries, and no others, in the order of their keys.
spec fn lists_in_order(rows: [EntryRow], entries: EntryTable, key: LineKey) -> Bool {
  every (at, row) in rows {
    (at.0, at.1, at.2) == key and identical(entries.row(at), some(row))
  }
    and every at: EntryKey {
      if (at.0, at.1, at.2) == key and entries.row(at) is not none { rows.any(it => it.0 == at) }
    }
    and every i in 0..rows.size {
      every j in 0..i { rows[j].0 < rows[i].0 }
    }
}

proof fn rows_are_in_order(entries: EntryTable, key: LineKey) {
  claim lists_in_order(rows_of(entries, key), entries, key)
}

proof fn has_one_order(rows: [EntryRow], entries: EntryTable, key: LineKey) {
  require lists_in_order(rows, entries, key)
  claim identical(rows, rows_of(entries, key))

  rows_are_in_order(entries, key)
  same_members_sorted(rows, rows_of(entries, key), (a, b) => a.0 < b.0)
}

pub proof fn add_newest(before: EntryTable, after: EntryTable, at: EntryKey, movement: Movement) {
  spec key = (at.0, at.1, at.2)

  require after.differs_only_at(before, at) and is_newest(before, at)
  require identical(inside(after.row(at))?.movement, some(movement))

  claim identical(movements_of(after, key), movements_of(before, key) + [movement])

  row = after.row(at) else never
  rows_are_in_order(before, key)
  has_one_order(rows_of(before, key) + [(at, row)], after, key)
}

pub spec fn is_newest(entries: EntryTable, at: EntryKey) -> Bool {
  every id: Text {
    if entries.row((at.0, at.1, at.2, id)) is not none { id < at.3 }
  }
}

proof fn other_lines_keep_their_rows(
  before: EntryTable,
  after: EntryTable,
  at: EntryKey,
  key: LineKey,
) {
  require after.differs_only_at(before, at) and (at.0, at.1, at.2) != key
  claim identical(rows_of(after, key), rows_of(before, key))
}
