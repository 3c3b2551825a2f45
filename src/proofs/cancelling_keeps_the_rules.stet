// What cancelling a bill has done to the entries, after any number of its items. For the lines it
// shares `only_traded` with selling. The rules are proved of bills.stet from those.
part of state

// The entries that have changed since `before` are just the sales of these items, now cancelled.
pub spec fn State.only_cancelled(
  self,
  before: State,
  bill: BillKey,
  items: [Item],
  stamp: Stamp,
) -> Bool {
  opaque
  every at: EntryKey {
    if is_among(at, bill, items) {
      @has_cancelled(before, at, stamp)
    } else {
      identical(@entries.row(at), before.entries.row(at))
    }
  }
}

pub spec fn State.has_cancelled(self, before: State, at: EntryKey, stamp: Stamp) -> Bool {
  (some(earlier), some(later)) = (before.sale_at(at), @sale_at(at)) else return false
  @entries.row(at)?.owner == at.0
    and @entry_at(at)?.made == before.entry_at(at)?.made
    and earlier == Sale { ..later, cancelled: none }
    and later.cancelled == stamp
}

pub proof fn cancel_one(
  start: State,
  before: State,
  after: State,
  bill: BillKey,
  items: [Item],
  done: Int,
  stamp: Stamp,
) {
  require 0 <= done < items.size and before.only_cancelled(start, bill, items[..done], stamp)
  require after.entries.differs_only_at(before.entries, items[done].key_in(bill))
  require after.has_cancelled(before, items[done].key_in(bill), stamp)
  claim after.only_cancelled(start, bill, items[..done + 1], stamp)
}
