// How the other proofs name the tables, and read a row from one.
part of state

pub type LineTable = store.Table<LineKey, Private<Line>, store.InMemory, LineIndexes>
pub type EntryTable = store.Table<EntryKey, Private<Entry>, store.OnDisk>
pub type BillTable = store.Table<BillKey, Private<Bill>, store.OnDisk>

pub spec fn State.line_at(self, key: LineKey) -> Line? { inside(@lines.row(key)) }
pub spec fn State.entry_at(self, key: EntryKey) -> Entry? { inside(@entries.row(key)) }
pub spec fn State.is_vans_own(self, key: LineKey) -> Bool { @lines.row(key)?.owner == key.0 }
pub spec fn State.bill_at(self, key: BillKey) -> Bill? { inside(@bills.row(key)) }

pub spec fn State.sale_at(self, at: EntryKey) -> Sale? { sale_in(@entries.row(at)) }

spec fn sale_in(row: Private<Entry>?) -> Sale? {
  if inside(row)?.movement is some(:sale(sale)) { sale } else { none }
}
