// The list of products, which storekeepers keep.
import calls { Edit }
import unicode
import server/backend { Staff, Tx }
import ../share/money { Price, Prices }
import ../share/packs { Packing }
import ./names
import ./state { Name, Product, State }

pub data ProductDetails {
  name: Name,
  packing: Packing,
  is_retired: Bool = false,
  prices: TypedPrices = TypedPrices {},
}

pub data ListedProduct { key id: Text, details: ProductDetails }

// The form's three fields, any of which may have been left blank.
pub data TypedPrices { carton: Price? = none, strip: Price? = none, sachet: Price? = none }

fn TypedPrices.new(saved: Prices?) -> TypedPrices {
  TypedPrices { carton: saved?.carton, strip: saved?.strip, sachet: saved?.sachet }
}

fn TypedPrices.checked(self) -> Prices? {
  match (@carton, @strip, @sachet) {
    (some(carton), some(strip), some(sachet)) => Prices { carton, strip, sachet }
    (none, none, none) => none
    else => fail calls.invalid("Enter all three prices, or leave them all blank.")
  }
}

fn details_of(product: Product) -> ProductDetails {
  Product { name, packing, is_retired, prices } = product
  ProductDetails { name, packing, is_retired, prices: TypedPrices(prices) }
}

export query list(_: Staff, db: State) -> List<ListedProduct> {
  db.products.all()
    .map(row => ListedProduct { id: row.key(), details: details_of(row.value()) })
    .sorted_by(listed => unicode.name_key(listed.details.name))
}

export mutation add(_: Staff, edit db: State, edit tx: Tx, details: ProductDetails) -> Text {
  id = tx.new_id()
  db.products.insert(id, checked(db, id, details))
  id
}

export mutation update(
  _: Staff,
  edit db: State,
  id: Text,
  change: Edit<ProductDetails>,
) -> ProductDetails {
  saved = db.products.get(id) else fail calls.not_found("There's no such product.")
  details = change.over(details_of(saved))
  if details.packing != saved.packing and db.has_been_loaded(id) {
    fail calls.invalid(
      "Its pack sizes can't change, since it has been on a van. Add a new product instead."
    )
  }

  db.products.put(id, checked(db, id, details))
  details
}

fn checked(db: State, id: Str, details: ProductDetails) -> Product {
  ProductDetails { name, packing, is_retired, prices } = details
  name_key = names.key(name)
  for row in db.products.all() {
    if row.key() != id and names.key(row.value().name) == name_key {
      fail calls.invalid("Another product has that name.", field: "name")
    }
  }

  Product { name, packing, is_retired, prices: prices.checked() }
}
