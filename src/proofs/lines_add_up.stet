// A line's figures are the sums of its entries. rules/stock.stet checks that by adding them up as a
// change is saved, and this says it afresh so that it can be proved.
part of state

// Each figure of a line that's a sum of its entries. That leaves out what's brought forward, spare,
// counted and left. Its type says what's left, given the others.
pub type Flow = loaded(Unit) | unloaded(Unit) | sold(Unit) | cartons_opened | strips_opened

pub spec fn in_line(found: Line?, flow: Flow) -> Int {
  line = found else return 0
  match flow {
    :loaded(unit) => line.loaded.at(unit)
    :unloaded(unit) => line.unloaded.at(unit)
    :sold(unit) => line.sold.at(unit)
    :cartons_opened => line.opened.cartons
    :strips_opened => line.opened.strips
  }
}

pub spec fn in_movement(found: Movement?, flow: Flow) -> Int {
  movement = found else return 0
  match (movement, flow) {
    (:load(goods), :loaded(unit)) | (:unload(goods), :unloaded(unit)) => goods.at(unit)
    (:sale(sale), :sold(unit)) if sale.cancelled is none => sale.handover.goods.at(unit)
    (:sale(sale), :cartons_opened) => Int(sale.handover.opens_carton)
    (:sale(sale), :strips_opened) => Int(sale.handover.opens_strip)
    else => 0
  }
}

// What the entry at `at` adds to a flow of the line at `key`.
spec fn part_in(at: EntryKey, row: Private<Entry>?, key: LineKey, flow: Flow) -> Int {
  opaque

  claim if row is none { result == 0 }

  if (at.0, at.1, at.2) == key { in_movement(inside(row)?.movement, flow) } else { 0 }
}

spec fn in_entries(entries: EntryTable, key: LineKey, flow: Flow) -> Int {
  opaque
  entries.entries().sum(((at, row)) => part_in(at, some(row), key, flow))
}

spec fn agree(lines: LineTable, entries: EntryTable) -> Bool {
  opaque
  every key: LineKey {
    every flow: Flow {
      in_line(inside(lines.row(key)), flow) == in_entries(entries, key, flow)
    }
  }
}

// Each line's figures follow from its entries, including its spare cartons, which aren't a sum.
pub spec fn State.is_balanced(self) -> Bool {
  agree(@lines, @entries) and are_recounted(@lines, @entries)
}

pub proof fn a_new_book_is_balanced() { claim State {}.is_balanced() }

// ## Keeping it balanced

// Whether a line has moved by as much as one of its entries has.
pub spec fn move_together(was: Line?, now: Line, earlier: Movement?, later: Movement?) -> Bool {
  opaque
  every flow: Flow {
    in_line(now, flow) - in_line(was, flow) == in_movement(later, flow) - in_movement(earlier, flow)
  }
}

pub proof fn balance_entry(before: State, after: State, at: EntryKey) {
  spec key = (at.0, at.1, at.2)

  require after.lines.differs_only_at(before.lines, key)
  require after.entries.differs_only_at(before.entries, at)

  claim if before.is_balanced()
      and after.line_at(key) is some(line)
      and is_recounted(line, movements_of(after.entries, key))
      and move_together(
        before.line_at(key),
        line,
        before.entry_at(at)?.movement,
        after.entry_at(at)?.movement,
      ) {
    after.is_balanced()
  }

  prove every other: LineKey {
    every flow: Flow {
      in_entries(after.entries, other, flow) - in_entries(before.entries, other, flow)
        == part_in(at, after.entries.row(at), other, flow)
          - part_in(at, before.entries.row(at), other, flow)
    }
  } by {
    sum_moves(before.entries, after.entries, at, other, flow)
  }

  prove every other: LineKey {
    if other != key {
      identical(movements_of(after.entries, other), movements_of(before.entries, other))
    }
  } by {
    other_lines_keep_their_rows(before.entries, after.entries, at, other)
  }
}

proof fn sum_moves(before: EntryTable, after: EntryTable, at: EntryKey, key: LineKey, flow: Flow) {
  require after.differs_only_at(before, at)
  claim in_entries(after, key, flow) - in_entries(before, key, flow)
    == part_in(at, after.row(at), key, flow) - part_in(at, before.row(at), key, flow)
}

// A line is brought forward or counted with no entry.
pub proof fn balance_line(before: State, after: State, key: LineKey) {
  require after.lines.differs_only_at(before.lines, key)
    and identical(after.entries, before.entries)
  require after.line_at(key) is some(line)
    and move_together(before.line_at(key), line, none, none)
    and keeps_spare(before.line_at(key), line)
  claim if before.is_balanced() { after.is_balanced() }
}
