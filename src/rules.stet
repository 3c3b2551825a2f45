// The rules of the book. They run after every change, whichever mutation made it, and if one is
// broken then nothing is saved. Those with a `proved require` are also proved never to be broken.
// rules/ has them by subject. If several are broken, the log names the first.
part of state

pub State is saved_state.Stored {
  keeps_members = true
  keeps_jobs = true
  staff_role = Role.storekeeper.rank()  // The lowest rank for an export that takes `Staff`.

  fn rules(before: State, after: State, edit tx: saved_state.Tx) {
    // A new table won't compile until it's listed here, which is the time to give it rules.
    State { names: _, products: _, vans: _, days: _, lines: _, entries: _, bills: _ } = after

    people_rules(before, after, edit tx)
    stock_rules(before, after, edit tx)
    day_rules(before, after, edit tx)
    privacy_rule(before, after, edit tx)
    bill_rules(before, after, edit tx)

    // These prove the rules that a line follows from its entries, and that bills are whole. Only a
    // test can skip them, to break a rule on purpose. Keep them in this function: it has to have a
    // `proved require` of its own to pass on to each mutation those of the functions above.
    if not tx.skips_proof {
      proved require if before.is_balanced() { after.is_balanced() }
      proved require if before.has_whole_bills() { after.has_whole_bills() }
    }
  }

  // These say how the rows agree with one another. Besides judging each change, they're tested on
  // all the saved rows when a new release starts, and every row then counts as new.
  fn invariants(before: State, after: State, edit checks: saved_state.Checks) {
    State { products, days, lines, .. } = after

    kept_sizes = checks.keeps_rule(
      "a line has its product's pack sizes",
      lines.all_changes(before.lines, (key, was, now) => {
        packing = inside(now)?.packing
        packing == inside(was)?.packing or packing == products.get(key.2)?.packing
      }),
    )
    proved require kept_sizes

    kept_counting = checks.keeps_rule(
      "a line belongs to a day, and is counted only as that day is closed",
      lines.all_changes(before.lines, (key, was, now) => {
        is_counted_on_closing(inside(was), inside(now), days.get((key.0, key.1)))
      }),
    )
    proved require kept_counting

    kept_counts = checks.keeps_rule(
      "every line of a closed day has been counted",
      days.all_changes(
        before.days,
        (key, _, now) => now?.closing is none or after.is_all_counted(key),
      ),
    )
    proved require kept_counts
  }
}

// A line that keeps the count it had was judged when it got that count, or when it was new.
fn is_counted_on_closing(was: Line?, now: Line?, day: Day?) -> Bool {
  if was is not none and was?.counted == now?.counted { return true }
  day is not none and (now?.counted is none) == (day?.closing is none)
}

fn State.is_all_counted(self, day: DayKey) -> Bool {
  claim result == @has_every_count(day)

  for key in @lines.all().under(day).keys() {
    if inside(@lines.get(key))?.counted is none { return false }
  }

  true
}

// The rules read every van's rows.
fn inside<T: Copy + Owned>(row: Private<T>?) -> T? {
  stored = try row
  stored.read(private_rows.read_as(stored.owner))
}

// Returns none unless the entry is a sale that has just been written.
fn new_sale(was: Entry?, now: Entry?) -> Sale? {
  if was is none and now?.movement is some(:sale(sale)) { sale } else { none }
}
