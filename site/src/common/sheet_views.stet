// What the storekeeper's sheets share: those that load, unload and count a van.
import ../../../share/packs { Unit }
import ../../../src/days { Book }
import ./pack_views { PackPicture }

pub view LevelField(unit: Unit, product: Str, ...input) {
  <div>
    <label>
      <span><PackPicture unit={unit}/>{unit.heading}</span>
      <input aria-label="{unit.heading} of {product}" inputmode="numeric" autocomplete="off" .../>
    </label>
  </div>
}

// Takes the place of a storekeeper's form.
pub view CantKeepStock(book: Book) {
  <div class="empty">
    <p>
      if book.closing is none {
        "Only a storekeeper can do that."
      } else {
        "This day has been closed."
      }
    </p>
    <a href="/vans/{book.van_id}/{book.date}">"See the book"</a>
  </div>
}
