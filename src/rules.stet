// The rules of the book. They run after every change, whichever mutation made it, and if one is
// broken then nothing is saved. Those with a `proved require` are also proved never to be broken.
part of state

pub State is saved_state.Stored {
  keeps_members = true
  keeps_jobs = true
  staff_role = Role.storekeeper.rank()  // The lowest rank for an export that takes `Staff`.

  fn rules(before: State, after: State, edit tx: saved_state.Tx) {
    State { names, products, vans, days, lines, entries, bills } = after
    is_storekeeper = tx.role >= Role.storekeeper.rank()

    only_own_name = names.all_changes(before.names, (member_id, _, _) => member_id == tx.user_id)
    tx.guard_rule("only a storekeeper can set someone else's name", only_own_name or is_storekeeper)

    // The exception is an owner whom ADMIN_EMAIL adds, since they may be the only way back in.
    tx.guard_rule(
      "nobody is given a name that reads the same as someone else's",
      names.all_changes(before.names, (member_id, was, now) => {
        (was is none and member_id == tx.user_id and tx.role >= Role.owner.rank())
          or after.makes_no_namesake(was, now)
      }),
    )

    kept_lists = tx.keeps_rule(
      "only a storekeeper changes products, vans and days",
      products.all_changes(before.products, (_, _, _) => is_storekeeper)
        and vans.all_changes(before.vans, (_, _, _) => is_storekeeper)
        and days.all_changes(before.days, (_, _, _) => is_storekeeper),
    )
    proved require kept_lists

    kept_packing = tx.keeps_rule(
      "a product's pack sizes don't change once it has been on a van",
      products.all_changes(before.products, (id, was, now) => {
        was is none or was?.packing == now?.packing or not before.has_been_loaded(id)
      }),
    )
    proved require kept_packing

    kept_rows = tx.keeps_rule(
      "products, vans and days are never deleted",
      products.all_changes(before.products, (_, _, now) => now is not none)
        and vans.all_changes(before.vans, (_, _, now) => now is not none)
        and days.all_changes(before.days, (_, _, now) => now is not none),
    )
    proved require kept_rows

    kept_own_van = tx.keeps_rule(
      "salespeople change only their own van's stock",
      lines.all_changes(
        before.lines,
        (key, _, _) => is_storekeeper or before.sells_from(tx.user_id, key.0),
      )
        and entries.all_changes(
          before.entries,
          (key, _, _) => is_storekeeper or before.sells_from(tx.user_id, key.0),
        ),
    )
    proved require kept_own_van

    kept_loading = tx.keeps_rule(
      "only a storekeeper loads, unloads or counts a van",
      lines.all_changes(
        before.lines,
        (_, was, now) => is_storekeeper or keeps_storekeepers_figures(inside(was), inside(now)),
      ),
    )
    proved require kept_loading

    kept_opening = tx.keeps_rule(
      "a pack is opened only when the loose goods can't cover a sale",
      lines.all_changes(
        before.lines,
        (_, was, now) => opens_only_in_need(inside(was), inside(now)),
      ),
    )
    proved require kept_opening

    kept_open = tx.keeps_rule(
      "loose goods never turn back into a sealed pack",
      lines.all_changes(before.lines, (_, was, now) => stays_open(inside(was), inside(now))),
    )
    proved require kept_open

    kept_closed = tx.keeps_rule(
      "a closed day never changes",
      days.all_old_rows(before.days, day => day.closing is none)
        and lines.all_changes(before.lines, (key, _, _) => not before.is_closed(key.0, key.1))
        and entries.all_changes(before.entries, (key, _, _) => not before.is_closed(key.0, key.1))
        and bills.all_changes(before.bills, (key, _, _) => not before.is_closed(key.0, key.1)),
    )
    proved require kept_closed

    kept_entries = tx.keeps_rule(
      "an entry is in its maker's name, and is never rubbed out",
      entries.all_changes(before.entries, (_, was, now) => {
        is_fairly_written(inside(was), inside(now), tx.user_id)
      }),
    )
    proved require kept_entries

    kept_signing = tx.keeps_rule(
      "a day is started and closed in the name of whoever did that",
      days.all_changes(before.days, (_, was, now) => is_fairly_signed(was, now, tx.user_id)),
    )
    proved require kept_signing

    kept_seller = tx.keeps_rule(
      "only a van's own salesperson enters its sales",
      entries.all_changes(before.entries, (key, was, now) => {
        new_sale(inside(was), inside(now)) is none or before.sells_from(tx.user_id, key.0)
      }),
    )
    proved require kept_seller

    kept_orders = tx.keeps_rule(
      "a shop gets exactly as much as it ordered",
      entries.all_changes(before.entries, (key, was, now) => {
        sale = new_sale(inside(was), inside(now)) else return true
        fills_its_order(sale, inside(lines.get((key.0, key.1, key.2))))
      }),
    )
    proved require kept_orders

    // A line that has changed is added up just once, however many entries it has been given.
    tx.guard_rule(
      "stock moves only with an entry in the book",
      lines.all_changes(before.lines, (key, _, _) => after.adds_up(key))
        and entries.all_changes(before.entries, (at, _, _) => {
          key = (at.0, at.1, at.2)
          inside(lines.get(key)) != inside(before.lines.get(key)) or after.adds_up(key)
        }),
    )

    tx.guard_rule(
      "a line's spare cartons are those that its sales didn't need",
      lines.all_changes(
        before.lines,
        (key, was, now) => after.has_recounted(key, inside(was), inside(now)),
      ),
    )

    // totals.stet and recounts.stet say those two for the prover. Only a test can skip this, to
    // break a rule on purpose.
    if not tx.skips_proof {
      proved require if before.is_balanced() { after.is_balanced() }
    }

    kept_order = tx.keeps_rule(
      "a van's next day comes after its last, once that is closed",
      days.all_changes(before.days, (key, was, _) => {
        was is not none or (before.may_start(key) and after.latest_date(key.0) == key.1)
      }),
    )
    proved require kept_order

    kept_carrying = tx.keeps_rule(
      "a day starts with what was last counted",
      days.all_changes(
        before.days,
        (key, was, _) => was is not none or after.leaves_nothing_behind(before, key),
      )
        and lines.all_changes(before.lines, (key, was, now) => {
          brought_forward(inside(now))
            == if before.days.has((key.0, key.1)) {
              brought_forward(inside(was))
            } else {
              before.last_count(key.0, key.2)
            }
        }),
    )
    proved require kept_carrying

    kept_private = tx.keeps_rule(
      "lines, entries and bills are private to their own van",
      lines.all_changes(before.lines, (key, _, now) => now?.owner == key.0)
        and entries.all_changes(before.entries, (key, _, now) => now?.owner == key.0)
        and bills.all_changes(before.bills, (key, _, now) => now?.owner == key.0),
    )
    proved require kept_private

    kept_bills = tx.keeps_rule(
      "a bill is made by its van's salesperson, and after that is only cancelled",
      bills.all_changes(before.bills, (key, was, now) => {
        is_fairly_billed(inside(was), inside(now), tx.user_id)
          and (before.sells_from(tx.user_id, key.0) or (is_storekeeper and was is not none))
      }),
    )
    proved require kept_bills

    kept_numbers = tx.keeps_rule(
      "bills are numbered from 1, without gaps",
      bills.all_changes(before.bills, (key, was, _) => {
        was is not none or key.2 == 1 or (key.2 > 1 and bills.has((key.0, key.1, key.2 - 1)))
      }),
    )
    proved require kept_numbers

    tx.guard_rule(
      "a bill and its sales are saved together, and cancelled together",
      after.keeps_bills_whole(before),
    )

    // whole_bills.stet says that one for the prover.
    if not tx.skips_proof {
      proved require if before.has_whole_bills() { after.has_whole_bills() }
    }

    kept_billing = tx.keeps_rule(
      "every new sale is on a bill",
      entries.all_changes(before.entries, (_, was, now) => {
        sale = new_sale(inside(was), inside(now)) else return true
        sale.bill is not none
      }),
    )
    proved require kept_billing

    kept_rounding = tx.keeps_rule(
      "a new cash bill is rounded to the nearest rupee, and no other is",
      bills.all_changes(before.bills, (_, was, now) => was is not none or is_rounded(inside(now))),
    )
    proved require kept_rounding

    kept_takings = tx.keeps_rule(
      "a day is closed with what its bills come to",
      days.all_changes(before.days, (key, _, now) => {
        closing = now?.closing else return true
        closing.cashing?.takings == after.takings(key)
      }),
    )
    proved require kept_takings
  }

  // These say how the rows agree with one another. Besides judging each change, they're tested on
  // all the saved rows when a new release starts, and every row then counts as new.
  fn invariants(before: State, after: State, edit checks: saved_state.Checks) {
    State { products, days, lines, .. } = after

    kept_sizes = checks.keeps_rule(
      "a line has its product's pack sizes",
      lines.all_changes(before.lines, (key, was, now) => {
        packing = inside(now)?.packing
        packing == inside(was)?.packing or packing == products.get(key.2)?.packing
      }),
    )
    proved require kept_sizes

    kept_counting = checks.keeps_rule(
      "a line belongs to a day, and is counted only as that day is closed",
      lines.all_changes(before.lines, (key, was, now) => {
        is_counted_on_closing(inside(was), inside(now), days.get((key.0, key.1)))
      }),
    )
    proved require kept_counting

    kept_counts = checks.keeps_rule(
      "every line of a closed day has been counted",
      days.all_changes(
        before.days,
        (key, _, now) => now?.closing is none or after.is_all_counted(key),
      ),
    )
    proved require kept_counts
  }
}

// The rules read every van's rows.
fn inside<T: Copy + Owned>(row: Private<T>?) -> T? {
  stored = try row
  stored.read(private_rows.read_as(stored.owner))
}

// People who already share a name may keep it.
fn State.makes_no_namesake(self, was: UserName?, now: UserName?) -> Bool {
  name_key = names.key(now else return true)
  was.map(name => names.key(name)) == name_key
    or @names.all().values().count(name => names.key(name) == name_key) == 1
}

fn State.sells_from(self, user_id: Str, van_id: Str) -> Bool {
  @vans.get(van_id)?.salesperson_id == user_id
}

pub fn keeps_storekeepers_figures(was: Line?, now: Line?) -> Bool {
  (some(earlier), some(later)) = (was, now) else return false
  (later.brought_forward, later.loaded, later.unloaded, later.counted)
    == (earlier.brought_forward, earlier.loaded, earlier.unloaded, earlier.counted)
}

fn opens_only_in_need(was: Line?, now: Line?) -> Bool {
  claim if is_sold(was, now) { result }

  later = now else return true
  earlier = was else return later.opened == Opened {}
  later.opens_only_what_is_needed(earlier)
}

// A line's type ties its sealed packs to how many were opened, so it's enough that those numbers
// never go down, and that the evening's count doesn't seal anything either.
fn stays_open(was: Line?, now: Line?) -> Bool {
  later = now else return false
  earlier = was else return later.counted is none or later.could_hold(later.counted else Stock {})
  later.packing == earlier.packing
    and later.opened.cartons >= earlier.opened.cartons
    and later.opened.strips >= earlier.opened.strips
    and (later.counted == earlier.counted or later.could_hold(later.counted else Stock {}))
}

// All that can happen to an entry is that a sale is cancelled, once.
fn is_fairly_written(was: Entry?, now: Entry?, user_id: Str) -> Bool {
  later = now else return false
  earlier = was else return later.made.user_id == user_id and new_sale(was, now)?.cancelled is none
  (:sale(sold), :sale(cancelled)) = (earlier.movement, later.movement) else return false
  later.made == earlier.made
    and sold == Sale { ..cancelled, cancelled: none }
    and cancelled.cancelled?.user_id == user_id
}

fn is_fairly_signed(was: Day?, now: Day?, user_id: Str) -> Bool {
  later = now else return false
  if later.closing is some(closing) and closing.made.user_id != user_id { return false }
  earlier = was else return later.started.user_id == user_id
  later.started == earlier.started
}

// Returns none unless the entry is a sale that has just been written.
fn new_sale(was: Entry?, now: Entry?) -> Sale? {
  if was is none and now?.movement is some(:sale(sale)) { sale } else { none }
}

fn fills_its_order(sale: Sale, sold_from: Line?) -> Bool {
  claim if is_filled(sale, sold_from) { result }

  packing = sold_from?.packing else return false
  sale.handover.goods.total(packing) == sale.order.total(packing)
}

// Whether a line's figures are the sums of its entries.
fn State.adds_up(self, key: LineKey) -> Bool {
  saved = inside(@lines.get(key)) else return false
  var loaded = Stock {}, unloaded = Stock {}, sold = Stock {}, opened = Opened {}
  for row in @entries.all().under(key) {
    entry = inside(some(row.value())) else return false
    match entry.movement {
      :load(goods) => loaded = loaded.plus(goods)
      :unload(goods) => unloaded = unloaded.plus(goods)
      :sale(sale) => {
        if sale.cancelled is none { sold = sold.plus(sale.handover.goods) }
        opened = opened.plus(sale.handover)
      }
    }
  }

  (saved.loaded, saved.unloaded, saved.sold, saved.opened) == (loaded, unloaded, sold, opened)
}

// Only a sale or a cancellation changes how many cartons are spare.
fn State.has_recounted(self, key: LineKey, was: Line?, now: Line?) -> Bool {
  later = now else return false
  if (was?.sold, was?.spare_cartons) == (some(later.sold), some(later.spare_cartons)) {
    return true
  }

  movements = @entries.all().under(key).values().filter_map(row => inside(some(row))?.movement)
  later.spare_cartons == spare.cartons(later, movements)
}

// A line that keeps the count it had was judged when it got that count, or when it was new.
fn is_counted_on_closing(was: Line?, now: Line?, day: Day?) -> Bool {
  if was is not none and was?.counted == now?.counted { return true }
  day is not none and (now?.counted is none) == (day?.closing is none)
}

fn State.is_all_counted(self, day: DayKey) -> Bool {
  claim result == @has_every_count(day)

  for key in @lines.all().under(day).keys() {
    if inside(@lines.get(key))?.counted is none { return false }
  }

  true
}

fn State.may_start(self, day: DayKey) -> Bool {
  (van_id, date) = day
  latest = @latest_date(van_id) else return true
  latest < date and @is_closed(van_id, latest)
}

// Whether a new day has brought forward all that was counted on the van's last one.
fn State.leaves_nothing_behind(self, before: State, day: DayKey) -> Bool {
  claim if before.latest_date(day.0) is some(from) and @has_brought_all(before, from, day) {
    result
  }

  claim if before.latest_date(day.0) is none { result }

  (van_id, date) = day
  latest = before.latest_date(van_id) else return true
  before.lines.all().under((van_id, latest)).keys().all(((_, _, product_id)) => {
    count = before.last_count(van_id, product_id)
    count.is_empty() or brought_forward(inside(@lines.get((van_id, date, product_id)))) == count
  })
}

// What was counted of a product on the van's latest day.
fn State.last_count(self, van_id: Str, product_id: Str) -> Stock {
  latest = @latest_date(van_id) else return Stock {}
  inside(@lines.get((van_id, latest, product_id)))?.counted else Stock {}
}

// A product with no line had nothing brought forward.
fn brought_forward(line: Line?) -> Stock { line?.brought_forward else Stock {} }
