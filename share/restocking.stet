// Stops two people from each entering the same load, or the same unload.
import calls { CallError }
import ./goods { Goods }
import ./line { Line }
import ./refusals

// Each line's `restocked()` when a sheet was opened, or last refused for a change in it. It's by
// product id, and leaves out the products that had no line.
pub type Restocked = Map<Text, Int>

pub fn has_changed(seen: Restocked, product_id: Str, line: Line) -> Bool {
  line.restocked() != (seen.get(product_id) else 0)
}

// The lines that a sheet's rows would move, and that have changed since it had `seen` them. They're
// by product id, in the order of the rows.
pub fn missed_lines(rows: [Goods], seen: Restocked, line_of: fn(Str) -> Line?) -> Map<Text, Line> {
  var missed = Map<Text, Line>()
  for row in rows {
    if row.stock().is_empty() { continue }
    line = line_of(row.product_id) else continue
    if has_changed(seen, row.product_id, line) { missed[row.product_id] = line }
  }

  missed
}

// Each line comes with its product's name.
pub fn refusal(missed: [(Text, Line)]) -> CallError {
  faults = missed.map(((product, line)) => {
    "{product} has just been loaded or unloaded, and the van now has {line.left.text()}."
  })

  refusals.out_of_date(:sheet, faults)
}
