// Who may change what, and in whose name.
part of state

fn people_rules(before: State, after: State, edit tx: saved_state.Tx) {
  State { names, products, vans, days, lines, entries, .. } = after
  is_storekeeper = tx.role >= Role.storekeeper.rank()

  only_own_name = names.all_changes(before.names, (member_id, _, _) => member_id == tx.user_id)
  tx.guard_rule("only a storekeeper can set someone else's name", only_own_name or is_storekeeper)

  // The exception is an owner whom ADMIN_EMAIL adds, since they may be the only way back in.
  tx.guard_rule(
    "nobody is given a name that reads the same as someone else's",
    names.all_changes(before.names, (member_id, was, now) => {
      (was is none and member_id == tx.user_id and tx.role >= Role.owner.rank())
        or after.makes_no_namesake(was, now)
    }),
  )

  kept_lists = tx.keeps_rule(
    "only a storekeeper changes products, vans and days",
    products.all_changes(before.products, (_, _, _) => is_storekeeper)
      and vans.all_changes(before.vans, (_, _, _) => is_storekeeper)
      and days.all_changes(before.days, (_, _, _) => is_storekeeper),
  )
  proved require kept_lists

  kept_own_van = tx.keeps_rule(
    "salespeople change only their own van's stock",
    lines.all_changes(
      before.lines,
      (key, _, _) => is_storekeeper or before.sells_from(tx.user_id, key.0),
    )
      and entries.all_changes(
        before.entries,
        (key, _, _) => is_storekeeper or before.sells_from(tx.user_id, key.0),
      ),
  )
  proved require kept_own_van

  kept_loading = tx.keeps_rule(
    "only a storekeeper loads, unloads or counts a van",
    lines.all_changes(
      before.lines,
      (_, was, now) => is_storekeeper or keeps_storekeepers_figures(inside(was), inside(now)),
    ),
  )
  proved require kept_loading

  kept_seller = tx.keeps_rule(
    "only a van's own salesperson enters its sales",
    entries.all_changes(before.entries, (key, was, now) => {
      new_sale(inside(was), inside(now)) is none or before.sells_from(tx.user_id, key.0)
    }),
  )
  proved require kept_seller

  kept_entries = tx.keeps_rule(
    "an entry is in its maker's name, and is never rubbed out",
    entries.all_changes(before.entries, (_, was, now) => {
      is_fairly_written(inside(was), inside(now), tx.user_id)
    }),
  )
  proved require kept_entries
}

fn privacy_rule(before: State, after: State, edit tx: saved_state.Tx) {
  State { lines, entries, bills, .. } = after

  kept_private = tx.keeps_rule(
    "lines, entries and bills are private to their own van",
    lines.all_changes(before.lines, (key, _, now) => now?.owner == key.0)
      and entries.all_changes(before.entries, (key, _, now) => now?.owner == key.0)
      and bills.all_changes(before.bills, (key, _, now) => now?.owner == key.0),
  )
  proved require kept_private
}

// People who already share a name may keep it.
fn State.makes_no_namesake(self, was: UserName?, now: UserName?) -> Bool {
  name_key = names.key(now else return true)
  was.map(name => names.key(name)) == name_key
    or @names.all().values().count(name => names.key(name) == name_key) == 1
}

fn State.sells_from(self, user_id: Str, van_id: Str) -> Bool {
  @vans.get(van_id)?.salesperson_id == user_id
}

pub fn keeps_storekeepers_figures(was: Line?, now: Line?) -> Bool {
  (some(earlier), some(later)) = (was, now) else return false
  (later.brought_forward, later.loaded, later.unloaded, later.counted)
    == (earlier.brought_forward, earlier.loaded, earlier.unloaded, earlier.counted)
}

// All that can happen to an entry is that a sale is cancelled, once.
fn is_fairly_written(was: Entry?, now: Entry?, user_id: Str) -> Bool {
  later = now else return false
  earlier = was else return later.made.user_id == user_id and new_sale(was, now)?.cancelled is none
  (:sale(sold), :sale(cancelled)) = (earlier.movement, later.movement) else return false
  later.made == earlier.made
    and sold == Sale { ..cancelled, cancelled: none }
    and cancelled.cancelled?.user_id == user_id
}
