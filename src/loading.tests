import calls { Edit }
import test_tabs { css }
import server/scenarios { becomes_true }
import ../share/packs { Packing }
import ./depot { loaded_depot, monday, row_of, new_depot }
import ./main { play }
import ./products { ProductDetails, tea }

with scenarios

test "loads add up, and goods come off as they are" {
  play(() => {
    depot = loaded_depot()
    depot.kiran.send(Server.loading.load(depot.van_1, monday, [row_of(depot.tea, 1, 5, 3)]))
    expect depot.left()
      == ["Shampoo: 3 cartons + 2 strips + 5 sachets", "Tea: 3 cartons + 5 strips + 3 sachets"]

    depot.kiran.send(Server.loading.unload(depot.van_1, monday, [row_of(depot.tea, 3, 0, 1)]))
    expect depot.left()[1] == "Tea: 5 strips + 2 sachets"
    expect depot.kiran.send(Server.loading.unload(depot.van_1, monday, [
      row_of(depot.tea, 1, 0, 0),
    ])) fails e
      and e.message == "The van has 5 strips + 2 sachets of Tea, so 1 carton can't come off."
  })
}

test "a single sachet can be loaded and unloaded, and a product can come twice in one load" {
  play(() => {
    depot = loaded_depot()
    sachet = row_of(depot.tea, 0, 0, 1)
    depot.kiran.send(Server.loading.load(depot.van_1, monday, [
      copy sachet,
      copy sachet,
      copy sachet,
    ]))
    depot.kiran.send(Server.loading.unload(depot.van_1, monday, [sachet]))
    expect depot.left()[1] == "Tea: 2 cartons + 2 sachets"
  })
}

test "if one row of a load is refused, none of it is saved" {
  play(() => {
    depot = loaded_depot()
    rows = [row_of(depot.tea, 1, 0, 0), row_of(depot.shampoo, 99_999_999, 0, 0)]
    expect depot.kiran.send(Server.loading.load(depot.van_1, monday, rows)) fails e
      and e.message == "That's more Shampoo than a van can hold."
    expect depot.left()[1] == "Tea: 2 cartons"
  })
}

test "a salesperson can't start a day, load or unload, even on their own van" {
  play(() => {
    depot = loaded_depot()
    rows = [row_of(depot.tea, 1, 0, 0)]
    expect depot.ravi.send(Server.loading.load(depot.van_1, monday, rows)) fails e
      and e.kind is :forbidden
    expect depot.ravi.send(Server.loading.unload(depot.van_1, monday, rows)) fails e
      and e.kind is :forbidden
    expect depot.sita.send(Server.days.start(depot.van_2, monday)) fails e and e.kind is :forbidden
  })
}

test "a product that has been loaded keeps its pack sizes, and a retired one isn't loaded" {
  play(() => {
    depot = loaded_depot()
    resized = ProductDetails {
      ..tea,
      packing: Packing { strips_per_carton: 6, sachets_per_strip: 12 },
    }

    expect depot.kiran.send(Server.products.update(depot.tea, Edit.of(tea, resized))) fails e
      and e.message.contains("pack sizes can't change")

    _ = depot.kiran.send(Server.products.update(depot.tea, Edit.of(tea, ProductDetails {
      ..tea,
      is_retired: true,
    })))

    expect depot.kiran.send(Server.loading.load(depot.van_1, monday, [
      row_of(depot.tea, 1, 0, 0),
    ])) fails e and e.message == "Tea is retired, so it can't be loaded."
  })
}

// ## Through the page

test "a storekeeper starts the day and loads the van, and its salesperson sees that"
    with test_tabs {
  play(() => {
    depot = new_depot()
    (office, phone) = (depot.kiran.open_tab("/"), depot.ravi.open_tab("/"))
    expect phone.is_visible("When the storekeeper loads your van, its stock will appear here.")
    office.click("Start Mon 1 Mar for Van 1")
    office.click("Load the van")
    expect office.is_visible("Enter an amount for at least one product.")
    office.type("Cartons of Shampoo", "2.5")
    office.type("Sachets of Shampoo", "7")
    office.type("Strips of Tea", "1")
    office.click("Load the van")
    expect office.count(css(".field-error")) == 1
    office.type("Cartons of Shampoo", "2")
    office.click("Load the van")

    tiles: List<Text> = ["2 cartons", "0 strips", "7 sachets", "0 cartons", "1 strip", "0 sachets"]
    expect office.texts(css(".tile")) == tiles
    expect becomes_true(15s, () => phone.texts(css(".tile")) == tiles)
    expect office.is_visible("Load") and not phone.is_visible("Load")
  })
}

test "a storekeeper takes back what was loaded by mistake" with test_tabs {
  play(() => {
    tab = loaded_depot().kiran.open_tab("/")
    tab.click("See Van 1's book")
    tab.click("Unload")
    expect tab.texts(css(".sheet-row p"))
      == ["On the van: 3 cartons + 2 strips + 5 sachets.", "On the van: 2 cartons."]
    tab.type("Cartons of Tea", "1")
    tab.click("Unload the van")
    expect tab.texts(css(".tile.carton")) == ["3 cartons", "1 carton"]
  })
}

test "a retired product isn't offered for loading, but what's on the van can be sold"
    with test_tabs {
  play(() => {
    depot = loaded_depot()
    retired = ProductDetails { ..tea, is_retired: true }
    _ = depot.kiran.send(Server.products.update(depot.tea, Edit.of(tea, retired)))
    tab = depot.kiran.open_tab("/vans/{depot.van_1}/{monday}/load")
    expect tab.texts(css(".sheet-row h2")) == ["Shampoo"]
    depot.sell(depot.tea, 1, :carton)
    expect depot.left()[1] == "Tea: 1 carton"
  })
}
