// The rules of the book. They run after every change, whichever mutation made it, and if one is
// broken then nothing is saved. Those with a `proved require` are also proved never to be broken.
part of state

pub State is saved_state.Stored {
  keeps_members = true
  keeps_jobs = true
  staff_role = Role.storekeeper.rank()  // The lowest rank for an export that takes `Staff`.

  fn rules(before: State, after: State, edit tx: saved_state.Tx) {
    State { names, products, vans, days, lines, entries } = after
    is_storekeeper = tx.role >= Role.storekeeper.rank()

    only_own_name = names.all_changes(before.names, (member_id, _, _) => member_id == tx.user_id)
    tx.guard_rule("only a storekeeper can set someone else's name", only_own_name or is_storekeeper)

    kept_lists = tx.keeps_rule(
      "only a storekeeper changes products, vans and days",
      products.all_changes(before.products, (_, _, _) => is_storekeeper)
        and vans.all_changes(before.vans, (_, _, _) => is_storekeeper)
        and days.all_changes(before.days, (_, _, _) => is_storekeeper),
    )
    proved require kept_lists

    kept_packing = tx.keeps_rule(
      "a product's pack sizes don't change once it has been on a van",
      products.all_changes(before.products, (id, was, now) => {
        was is none or was?.packing == now?.packing or not before.has_been_loaded(id)
      }),
    )
    proved require kept_packing

    kept_entries = tx.keeps_rule(
      "an entry is in its maker's name, and is never rubbed out",
      entries.all_changes(before.entries, (_, was, now) => {
        is_fairly_written(inside(was), inside(now), tx.user_id)
      }),
    )
    proved require kept_entries

    tx.guard_rule(
      "stock moves only with an entry in the book",
      lines.all_changes(before.lines, (key, _, _) => after.adds_up(key))
        and entries.all_changes(
          before.entries,
          (key, _, _) => after.adds_up((key.0, key.1, key.2)),
        ),
    )

    tx.guard_rule(
      "lines and entries are private to their own van",
      lines.all_changes(before.lines, (key, _, now) => now?.owner == key.0)
        and entries.all_changes(before.entries, (key, _, now) => now?.owner == key.0),
    )
  }
}

// The rules read every van's rows.
fn inside<T: Copy + Owned>(row: Private<T>?) -> T? {
  stored = try row
  stored.read(private_rows.read_as(stored.owner))
}

fn is_fairly_written(was: Entry?, now: Entry?, user_id: Str) -> Bool {
  was is none and now?.made.user_id == user_id
}

// Whether a line's figures are the sums of its entries.
fn State.adds_up(self, key: LineKey) -> Bool {
  saved = inside(@lines.get(key)) else return false
  var loaded = Stock {}, unloaded = Stock {}
  for row in @entries.all().under(key) {
    entry = inside(some(row.value())) else return false
    match entry.movement {
      :load(goods) => loaded = loaded.plus(goods)
      :unload(goods) => unloaded = unloaded.plus(goods)
    }
  }

  (saved.loaded, saved.unloaded) == (loaded, unloaded)
}
