// The products that scenes use.
import calls { Edit, ExportCall }
import server/scenarios { TestClient }
import ../../share/money { Prices, shampoo_prices, tea_prices }
import ../../share/packs { Packing }
import ../products { ProductDetails, TypedPrices }
import ../state { Name }

// A carton of this holds 384 sachets.
pub const shampoo = ProductDetails {
  name: "Shampoo",
  packing: Packing { strips_per_carton: 24, sachets_per_strip: 16 },
  prices: as_typed(shampoo_prices),
}

// A carton of this holds 60 sachets.
pub const tea = ProductDetails {
  name: "Tea",
  packing: Packing { strips_per_carton: 5, sachets_per_strip: 12 },
  prices: as_typed(tea_prices),
}

fn as_typed(prices: Prices?) -> TypedPrices {
  TypedPrices { carton: prices?.carton, strip: prices?.strip, sachet: prices?.sachet }
}

// Adds a product that's packed and priced as tea is, and returns its id.
pub fn add_product(keeper: TestClient, name: Name) -> Text {
  keeper.send(Server.products.add(ProductDetails { ..tea, name }))
}

// The call that would give a product these prices.
pub fn repricing(keeper: TestClient, id: Str, prices: Prices?) -> ExportCall<ProductDetails> {
  listed = keeper.send(Server.products.list()).first_where(it => it.id == id) else never
  repriced = ProductDetails { ..listed.details, prices: as_typed(prices) }
  Server.products.update(id, Edit.of(listed.details, repriced))
}
