import calls { Edit }
import server/scenarios
import ../share/packs { Packing }
import ./depot { goods, loaded_depot, monday, new_depot }
import ./main { play }
import ./products { ProductDetails, tea }

with scenarios

test "loads add up, and goods come off as they are" {
  play(() => {
    depot = loaded_depot()
    depot.kiran.send(Server.loading.load(depot.van_1, monday, [goods(depot.tea, 1, 5, 3)]))
    expect depot.left()
      == ["Shampoo: 3 cartons + 2 strips + 5 sachets", "Tea: 3 cartons + 5 strips + 3 sachets"]

    depot.kiran.send(Server.loading.unload(depot.van_1, monday, [goods(depot.tea, 3, 0, 1)]))
    expect depot.left()[1] == "Tea: 5 strips + 2 sachets"
    expect depot.kiran.send(Server.loading.unload(depot.van_1, monday, [
      goods(depot.tea, 1, 0, 0),
    ])) fails e
      and e.message == "The van has 5 strips + 2 sachets of Tea, so 1 carton can't come off."
  })
}

test "if one row of a load is refused, none of it is saved" {
  play(() => {
    depot = loaded_depot()
    rows = [goods(depot.tea, 1, 0, 0), goods(depot.shampoo, 99_999_999, 0, 0)]
    expect depot.kiran.send(Server.loading.load(depot.van_1, monday, rows)) fails e
      and e.message == "That's more Shampoo than a van can hold."
    expect depot.left()[1] == "Tea: 2 cartons"
  })
}

test "a salesperson can't start a day, load or unload, even on their own van" {
  play(() => {
    depot = loaded_depot()
    rows = [goods(depot.tea, 1, 0, 0)]
    expect depot.ravi.send(Server.loading.load(depot.van_1, monday, rows)) fails e
      and e.kind is :forbidden
    expect depot.ravi.send(Server.loading.unload(depot.van_1, monday, rows)) fails e
      and e.kind is :forbidden
    expect depot.sita.send(Server.days.start(depot.van_2, monday)) fails e and e.kind is :forbidden
  })
}

test "a product that has been loaded keeps its pack sizes, and a retired one isn't loaded" {
  play(() => {
    depot = loaded_depot()
    resized = ProductDetails {
      ..tea,
      packing: Packing { strips_per_carton: 6, sachets_per_strip: 12 },
    }

    expect depot.kiran.send(Server.products.update(depot.tea, Edit.of(tea, resized))) fails e
      and e.message.contains("pack sizes can't change")

    _ = depot.kiran.send(Server.products.update(depot.tea, Edit.of(tea, ProductDetails {
      ..tea,
      is_retired: true,
    })))

    expect depot.kiran.send(Server.loading.load(depot.van_1, monday, [
      goods(depot.tea, 1, 0, 0),
    ])) fails e and e.message == "Tea is retired, so it can't be loaded."
  })
}
