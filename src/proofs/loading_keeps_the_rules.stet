// What a load or an unload has changed, after any number of its rows. The rules are proved of
// loading.stet from this.
part of state

// Only lines of this day have changed since `before`, and no pack has been opened or counted.
pub spec fn State.only_restocked(self, before: State, day: DayKey) -> Bool {
  opaque
  every key: LineKey {
    identical(@lines.row(key), before.lines.row(key))
      or ((key.0, key.1) == day and @has_restocked(before, key))
  }
}

pub spec fn State.has_restocked(self, before: State, key: LineKey) -> Bool {
  if not @is_vans_own(key) { return false }
  later = @line_at(key) else return false
  earlier = before.line_at(key)
    else return later.opened == Opened {}
      and later.brought_forward == Stock {}
      and later.counted is none
      and later.packing == before.products.row(key.2)?.packing

  later.packing == earlier.packing
    and later.opened == earlier.opened
    and later.brought_forward == earlier.brought_forward
    and later.counted == earlier.counted
}

pub proof fn restock_one(start: State, before: State, after: State, key: LineKey) {
  require before.only_restocked(start, (key.0, key.1))
  require after.lines.differs_only_at(before.lines, key)
  require identical(before.products, start.products) and after.has_restocked(before, key)
  claim after.only_restocked(start, (key.0, key.1))
}

// The entries that have changed since `before` are new loads or unloads, made in this day by this
// user.
pub spec fn State.only_added_entries(self, before: State, day: DayKey, user_id: Str) -> Bool {
  opaque
  every key: EntryKey {
    identical(@entries.row(key), before.entries.row(key))
      or ((key.0, key.1) == day
        and before.entries.row(key) is none
        and @entries.row(key)?.owner == key.0
        and @entry_at(key) is some(entry)
        and entry.made.user_id == user_id
        and entry.movement is not :sale(_))
  }
}

pub proof fn add_more(start: State, before: State, after: State, day: DayKey, user_id: Str) {
  require before.only_added_entries(start, day, user_id)
  require after.only_added_entries(before, day, user_id)
  claim after.only_added_entries(start, day, user_id)
}
