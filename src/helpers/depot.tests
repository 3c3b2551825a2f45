// The depot that most scenes begin with.
import calls { ExportCall }
import server/scenarios { TestClient }
import ../../share/money { Prices }
import ../../share/packs { Stock }
import ../bills
import ../people { invited }
import ../products
import ../vans { VanDetails }
import ./sample_products { repricing, shampoo, tea }
import ./test_van { TestVan, add_van, monday, row_of }

// Kiran is the storekeeper. Ravi sells from Van 1, and Sita from Van 2.
pub data Depot {
  kiran: TestClient,
  ravi: TestClient,
  sita: TestClient,
  ravi_id: Text,
  sita_id: Text,
  van_1: TestVan,
  van_2: TestVan,
  shampoo: Text,
  tea: Text,
}

pub fn new_depot() -> Depot {
  (kiran, _) = invited("kiran", :storekeeper)
  ((ravi, ravi_id), (sita, sita_id)) = (invited("ravi"), invited("sita"))
  Depot {
    van_1: add_van(kiran, ravi, VanDetails {
      name: "Van 1",
      route: "Hadapsar",
      salesperson_id: ravi_id,
    }),
    van_2: add_van(kiran, sita, VanDetails { name: "Van 2", route: "", salesperson_id: sita_id }),
    shampoo: kiran.send(Server.products.add(shampoo)),
    tea: kiran.send(Server.products.add(tea)),
    kiran,
    ravi,
    sita,
    ravi_id,
    sita_id,
  }
}

// Van 1 has started Monday with 3 cartons, 2 strips and 5 sachets of shampoo, and 2 cartons of tea.
pub fn loaded_depot() -> Depot {
  depot = new_depot()
  depot.van_1.start(monday)
  depot.van_1.load([row_of(depot.shampoo, 3, 2, 5), row_of(depot.tea, 2, 0, 0)])
  depot
}

// What Van 1 has left then, and after `patils_order`.
pub const as_loaded: List<Text> = ["Shampoo: 3 cartons + 2 strips + 5 sachets", "Tea: 2 cartons"]
pub const after_patil: List<Text> = ["Shampoo: 2 cartons + 1 sachet", "Tea: 1 carton + 3 strips"]

// Van 1's Monday has Patil's cash bill, one by UPI, one on credit, and a cash bill that opened a
// carton of shampoo and was cancelled.
pub fn depot_with_bills() -> Depot {
  depot = loaded_depot()
  (van, ravi, strip) = (depot.van_1, depot.ravi, Stock { strips: 1 })
  _ = ravi.send(depot.patils_order())
  _ = ravi.send(van.selling(depot.tea, 1, :carton, payment: :upi))
  _ = ravi.send(van.selling(depot.tea, 1, :strip, shop: "Balaji Stores", payment: :credit))
  last = ravi.send(van.billing([van.item(depot.shampoo, strip), van.item(depot.tea, strip)]))
  ravi.send(Server.bills.cancel(van.id, monday, last))
  depot
}

// The call for a cash bill from Van 1 whose items come to ₹566.60, and which opens a carton of tea.
pub fn Depot.patils_order(self) -> ExportCall<Int> {
  items = [
    @van_1.item(@shampoo, Stock { cartons: 1, strips: 2, sachets: 4 }),
    @van_1.item(@tea, Stock { strips: 2 }),
  ]
  @van_1.billing(items, shop: "Patil Kirana")
}

pub fn Depot.reprice(self, product_id: Str, prices: Prices?) {
  _ = @kiran.send(repricing(@kiran, product_id, prices))
}
