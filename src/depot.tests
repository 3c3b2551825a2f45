// The depot that most scenes begin with.
import server/scenarios { TestClient }
import ./people { invited }
import ./products { shampoo, tea }
import ./vans { VanDetails }

// Kiran is the storekeeper. Ravi sells from Van 1, and Sita from Van 2.
pub data Depot {
  kiran: TestClient,
  ravi: TestClient,
  sita: TestClient,
  ravi_id: Text,
  sita_id: Text,
  van_1: Text,
  van_2: Text,
  shampoo: Text,
  tea: Text,
}

pub fn new_depot() -> Depot {
  (kiran, _) = invited("kiran", :storekeeper)
  ((ravi, ravi_id), (sita, sita_id)) = (invited("ravi"), invited("sita"))
  Depot {
    van_1: kiran.send(Server.vans.add(VanDetails {
      name: "Van 1",
      route: "Hadapsar",
      salesperson_id: ravi_id,
    })),
    van_2: kiran.send(Server.vans.add(VanDetails {
      name: "Van 2",
      route: "",
      salesperson_id: sita_id,
    })),
    shampoo: kiran.send(Server.products.add(shampoo)),
    tea: kiran.send(Server.products.add(tea)),
    kiran,
    ravi,
    sita,
    ravi_id,
    sita_id,
  }
}
