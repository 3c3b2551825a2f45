// A line's spare cartons follow from its entries too. They aren't a sum, as the figures in
// lines_add_up.stet are, so this has to follow the entries' order.
part of state

pub spec fn is_recounted(found: Line?, movements: [Movement]) -> Bool {
  opaque
  line = found else return movements.is_empty()
  spare.are_spare(line.spare_cartons, line, movements)
}

spec fn are_recounted(lines: LineTable, entries: EntryTable) -> Bool {
  opaque
  every key: LineKey {
    is_recounted(inside(lines.row(key)), movements_of(entries, key))
  }
}

// ## Changes that needn't recount

// Whether the figure is as it was, and so is what its replay starts from.
pub spec fn keeps_spare(was: Line?, now: Line) -> Bool {
  earlier = was else return now.spare_cartons == 0
  (now.spare_cartons, now.packing, now.brought_forward)
    == (earlier.spare_cartons, earlier.packing, earlier.brought_forward)
}

// A load or an unload that comes last makes no carton spare, and hides none.
pub proof fn restock_without_recounting(db: State, key: LineKey, line: Line, movement: Movement) {
  require keeps_spare(db.line_at(key), line) and movement is not :sale(_)
  claim if db.is_balanced() {
    is_recounted(line, movements_of(db.entries, key) + [movement])
  }
}
