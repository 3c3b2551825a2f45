// Stops two people from each entering the same load, or the same unload.
import calls { CallError }
import ./line { Line }

// Each line's `restocked()` when a sheet was opened, or last refused for a change in it. It's by
// product id, and leaves out the products that had no line.
pub type Restocked = Map<Text, Int>

pub fn has_changed(seen: Restocked, product_id: Str, line: Line) -> Bool {
  line.restocked() != (seen.get(product_id) else 0)
}

pub fn change_text(product: Str, line: Line) -> Text {
  "{product} has just been loaded or unloaded, and the van now has {line.left.text()}. "
}

pub fn out_of_date(changes: [Text]) -> CallError {
  calls.invalid("{changes.join("")}Check the sheet, and send it again if it's still right.")
    .with_code("changed_elsewhere")
}
