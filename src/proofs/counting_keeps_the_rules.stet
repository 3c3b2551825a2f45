// What a count has changed, after any number of its lines. The rules are proved of closing.stet
// from this.
part of state

// Only lines of this day have changed since `before`, each by being given a count that could be
// true.
pub spec fn State.only_counted(self, before: State, day: DayKey) -> Bool {
  opaque
  every key: LineKey {
    identical(@lines.row(key), before.lines.row(key))
      or ((key.0, key.1) == day and @has_counted(before, key))
  }
}

pub spec fn State.has_counted(self, before: State, key: LineKey) -> Bool {
  (some(earlier), some(later)) = (before.line_at(key), @line_at(key)) else return false
  @is_vans_own(key)
    and later.packing == earlier.packing
    and later.opened == earlier.opened
    and later.brought_forward == earlier.brought_forward
    and later.counted is some(count)
    and later.could_hold(count)
}

pub spec fn State.has_every_count(self, day: DayKey) -> Bool {
  opaque
  every key: LineKey {
    if (key.0, key.1) == day and @lines.row(key) is not none { @line_at(key)?.counted is not none }
  }
}

pub proof fn count_one(start: State, before: State, after: State, key: LineKey) {
  require before.only_counted(start, (key.0, key.1))
  require after.lines.differs_only_at(before.lines, key)
  require after.has_counted(before, key)
  claim after.only_counted(start, (key.0, key.1))
}
