// How a van's days follow one another, and that a closed one stays as it is.
part of state

fn day_rules(before: State, after: State, edit tx: saved_state.Tx) {
  State { days, lines, entries, bills, .. } = after

  kept_closed = tx.keeps_rule(
    "a closed day never changes",
    days.all_old_rows(before.days, day => day.closing is none)
      and lines.all_changes(before.lines, (key, _, _) => not before.is_closed(key.0, key.1))
      and entries.all_changes(before.entries, (key, _, _) => not before.is_closed(key.0, key.1))
      and bills.all_changes(before.bills, (key, _, _) => not before.is_closed(key.0, key.1)),
  )
  proved require kept_closed

  kept_signing = tx.keeps_rule(
    "a day is started and closed in the name of whoever did that",
    days.all_changes(before.days, (_, was, now) => is_fairly_signed(was, now, tx.user_id)),
  )
  proved require kept_signing

  kept_order = tx.keeps_rule(
    "a van's next day comes after its last, once that is closed",
    days.all_changes(before.days, (key, was, _) => {
      was is not none or (before.may_start(key) and after.latest_date(key.0) == key.1)
    }),
  )
  proved require kept_order

  kept_carrying = tx.keeps_rule(
    "a day starts with what was last counted",
    days.all_changes(
      before.days,
      (key, was, _) => was is not none or after.leaves_nothing_behind(before, key),
    )
      and lines.all_changes(before.lines, (key, was, now) => {
        brought_forward(inside(now))
          == if before.days.has((key.0, key.1)) {
            brought_forward(inside(was))
          } else {
            before.last_count(key.0, key.2)
          }
      }),
  )
  proved require kept_carrying
}

fn is_fairly_signed(was: Day?, now: Day?, user_id: Str) -> Bool {
  later = now else return false
  if later.closing is some(closing) and closing.made.user_id != user_id { return false }
  earlier = was else return later.started.user_id == user_id
  later.started == earlier.started
}

fn State.may_start(self, day: DayKey) -> Bool {
  (van_id, date) = day
  latest = @latest_date(van_id) else return true
  latest < date and @is_closed(van_id, latest)
}

// Whether a new day has brought forward all that was counted on the van's last one.
fn State.leaves_nothing_behind(self, before: State, day: DayKey) -> Bool {
  claim if before.latest_date(day.0) is some(from) and @has_brought_all(before, from, day) {
    result
  }

  claim if before.latest_date(day.0) is none { result }

  (van_id, date) = day
  latest = before.latest_date(van_id) else return true
  before.lines.all().under((van_id, latest)).keys().all(((_, _, product_id)) => {
    count = before.last_count(van_id, product_id)
    count.is_empty() or brought_forward(inside(@lines.get((van_id, date, product_id)))) == count
  })
}

// What was counted of a product on the van's latest day.
fn State.last_count(self, van_id: Str, product_id: Str) -> Stock {
  latest = @latest_date(van_id) else return Stock {}
  inside(@lines.get((van_id, latest, product_id)))?.counted else Stock {}
}

// A product with no line had nothing brought forward.
fn brought_forward(line: Line?) -> Stock { line?.brought_forward else Stock {} }
