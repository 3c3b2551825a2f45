// What starting a day has changed, after bringing forward any number of lines. The rules are proved
// of days.stet from this.
part of state

// The lines that have changed since `before` are new ones in this day, and each has just what was
// counted on the date `from`.
pub spec fn State.only_brought_forward(self, before: State, from: Date, day: DayKey) -> Bool {
  opaque
  every key: LineKey {
    identical(@lines.row(key), before.lines.row(key))
      or ((key.0, key.1) == day and @has_brought_forward(before, from, key))
  }
}

pub spec fn State.has_brought_forward(self, before: State, from: Date, key: LineKey) -> Bool {
  before.lines.row(key) is none
    and @is_vans_own(key)
    and @line_at(key) is some(line)
    and line.brought_forward == before.line_at((key.0, from, key.2))?.counted
    and line.packing == before.products.row(key.2)?.packing
    and line.opened == Opened {}
    and line.counted is none
}

pub spec fn State.has_brought_all(self, before: State, from: Date, day: DayKey) -> Bool {
  opaque
  every product_id: Text { @has_brought(before, from, (day.0, day.1, product_id)) }
}

pub spec fn State.has_brought(self, before: State, from: Date, key: LineKey) -> Bool {
  count = before.line_at((key.0, from, key.2))?.counted else return true
  count.is_empty() or @line_at(key)?.brought_forward == count
}
