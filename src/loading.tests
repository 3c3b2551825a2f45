import calls { Edit }
import tasks
import test_tabs { BrowserTab, css }
import server/scenarios { becomes_true, wait }
import ../share/packs { Packing }
import ./helpers/depot { Depot, loaded_depot, new_depot }
import ./helpers/sample_products { add_product, tea }
import ./helpers/screens { last_question, no_way_back, open_count }
import ./helpers/test_van { monday, row_of, tuesday }
import ./main { play }
import ./products { ProductDetails }

with scenarios

test "loads add up, and goods come off as they are" {
  play(() => {
    depot = loaded_depot()
    van = depot.van_1
    van.load([row_of(depot.tea, 1, 5, 3)])
    expect van.left()
      == ["Shampoo: 3 cartons + 2 strips + 5 sachets", "Tea: 3 cartons + 5 strips + 3 sachets"]

    van.unload([row_of(depot.tea, 3, 0, 1)])
    expect van.left()[1] == "Tea: 5 strips + 2 sachets"
    expect van.unload([row_of(depot.tea, 1, 0, 0)]) fails e
      and e.message == "The van has 5 strips + 2 sachets of Tea, so 1 carton can't come off."
  })
}

test "a single sachet can be loaded and unloaded, and a product can come twice in one load" {
  play(() => {
    depot = loaded_depot()
    van = depot.van_1
    sachet = row_of(depot.tea, 0, 0, 1)
    van.load([copy sachet, copy sachet, copy sachet])
    van.unload([sachet])
    expect van.left()[1] == "Tea: 2 cartons + 2 sachets"
  })
}

test "if one row of a load is refused, none of it is saved" {
  play(() => {
    depot = loaded_depot()
    rows = [row_of(depot.tea, 1, 0, 0), row_of(depot.shampoo, 99_999_999, 0, 0)]
    expect depot.van_1.load(rows) fails e
      and e.message == "That's more Shampoo than a van can hold."
    expect depot.van_1.left()[1] == "Tea: 2 cartons"
  })
}

test "an unload is refused whole if it has a product that was never loaded" {
  play(() => {
    depot = loaded_depot()
    rows = [row_of(depot.tea, 1, 0, 0), row_of(add_product(depot.kiran, "Soap"), 1, 0, 0)]
    expect depot.van_1.unload(rows) fails e and e.message == "That product isn't on the van."
    expect depot.van_1.left()[1] == "Tea: 2 cartons"
  })
}

test "a salesperson can't start a day, load or unload, even on their own van" {
  play(() => {
    depot = loaded_depot()
    rows = [row_of(depot.tea, 1, 0, 0)]
    expect depot.ravi.send(depot.van_1.loading(rows)) fails e and e.kind is :forbidden
    expect depot.ravi.send(depot.van_1.unloading(rows)) fails e and e.kind is :forbidden
    expect depot.sita.send(Server.days.start(depot.van_2.id, monday)) fails e
      and e.kind is :forbidden
  })
}

test "a product that has been loaded keeps its pack sizes, and a retired one isn't loaded" {
  play(() => {
    depot = loaded_depot()
    resized = ProductDetails {
      ..tea,
      packing: Packing { strips_per_carton: 6, sachets_per_strip: 12 },
    }

    expect depot.kiran.send(Server.products.update(depot.tea, Edit.of(tea, resized))) fails e
      and e.message.contains("pack sizes can't change")

    _ = depot.kiran.send(Server.products.update(depot.tea, Edit.of(tea, ProductDetails {
      ..tea,
      is_retired: true,
    })))

    expect depot.van_1.load([row_of(depot.tea, 1, 0, 0)]) fails e
      and e.message == "Tea is retired, so it can't be loaded."
  })
}

test "of several sheets that arrive together with the same load, only one is saved" {
  play(() => {
    depot = loaded_depot()
    simulate(only: [], () => {
      loading = depot.van_1.loading([row_of(depot.tea, 4, 0, 0)])
      replies = tasks.map_index(3, _ => depot.kiran.post_call(loading))
      expect replies.count(reply => reply.status() == 200) == 1
      expect depot.van_1.left()[1] == "Tea: 6 cartons"
    })
  })
}

test "a sheet is refused whole, naming each product once, even if its stock is back as it was" {
  play(() => {
    depot = loaded_depot()
    van = depot.van_1
    soap = add_product(depot.kiran, "Soap")
    (some_tea, some_soap) = (row_of(depot.tea, 1, 0, 0), row_of(soap, 1, 0, 0))
    sheet = van.loading([row_of(depot.shampoo, 1, 0, 0), some_soap, some_tea, some_tea])
    van.load([some_soap, some_tea])
    van.unload([some_tea])
    expect depot.kiran.send(sheet) fails e
      and e.message
        == [
          "Soap has just been loaded or unloaded, and the van now has 1 carton.",
          "Tea has just been loaded or unloaded, and the van now has 2 cartons.",
          look_again,
        ].join(" ")
    expect van.left()
      == ["Shampoo: 3 cartons + 2 strips + 5 sachets", "Soap: 1 carton", "Tea: 2 cartons"]
  })
}

// ## Through the page

test "a storekeeper starts the day and loads the van, and its salesperson sees that"
    with test_tabs {
  play(() => {
    depot = new_depot()
    (office, phone) = (depot.kiran.open_tab("/"), depot.ravi.open_tab("/"))
    expect phone.is_visible("When the storekeeper loads your van, its stock will appear here.")
    office.click("Start Mon 1 Mar for Van 1")
    office.click("Load the van")
    expect office.is_visible("Enter an amount for at least one product.")
    office.type("Cartons of Shampoo", "2.5")
    office.type("Sachets of Shampoo", "7")
    office.type("Strips of Tea", "1")
    office.click("Load the van")
    expect office.count(css(".field-error")) == 1
    office.type("Cartons of Shampoo", "2")
    office.click("Load the van")

    tiles: List<Text> = ["2 cartons", "0 strips", "7 sachets", "0 cartons", "1 strip", "0 sachets"]
    expect office.texts(css(".tile")) == tiles
    expect becomes_true(15s, () => phone.texts(css(".tile")) == tiles)
    expect office.is_visible("Load") and not phone.is_visible("Load")
  })
}

test "a storekeeper takes back what was loaded by mistake" with test_tabs {
  play(() => {
    tab = loaded_depot().kiran.open_tab("/")
    tab.click("See Van 1's book")
    tab.click("Unload")
    expect tab.texts(css(".sheet-row p"))
      == ["On the van: 3 cartons + 2 strips + 5 sachets.", "On the van: 2 cartons."]
    tab.type("Cartons of Tea", "1")
    tab.click("Unload the van")
    expect tab.texts(css(".tile.carton")) == ["3 cartons", "1 carton"]
  })
}

test "a van that has been emptied is closed with nothing typed, and starts with nothing"
    with test_tabs {
  play(() => {
    depot = loaded_depot()
    van = depot.van_1
    van.unload([row_of(depot.shampoo, 3, 2, 5), row_of(depot.tea, 2, 0, 0)])
    expect depot.kiran.open_tab("/vans/{van.id}/{monday}/unload").is_visible("The van is empty.")

    tab = open_count(van)
    expect last_question(tab) == ["The count matches the book.", no_way_back]
    tab.click("Close it")
    van.start(tuesday)
    expect van.left(date: tuesday).is_empty()
    expect depot.ravi.open_tab("/").is_visible("Nothing has been loaded yet.")
  })
}

test "a retired product isn't offered for loading, but what's on the van can be sold"
    with test_tabs {
  play(() => {
    depot = loaded_depot()
    van = depot.van_1
    retired = ProductDetails { ..tea, is_retired: true }
    _ = depot.kiran.send(Server.products.update(depot.tea, Edit.of(tea, retired)))
    tab = depot.kiran.open_tab("/vans/{van.id}/{monday}/load")
    expect tab.texts(css(".sheet-row h2")) == ["Shampoo"]
    van.sell(depot.tea, 1, :carton)
    expect van.left()[1] == "Tea: 1 carton"
  })
}

// ## Sheets that are open together

// Opens the sheet to "Load" or "Unload" Van 1, and types a number of cartons on it.
fn open_sheet(depot: Depot, verb: Str, product: Str, cartons: Int) -> BrowserTab {
  tab = depot.kiran.open_tab("/vans/{depot.van_1.id}/{monday}/{verb.lower_ascii()}")
  tab.type("Cartons of {product}", "{cartons}")
  tab
}

const look_again = "Check the sheet, and send it again if it's still right."

test "the second of two sheets for a product is refused once, whether or not it has drawn the first"
    with test_tabs {
  play(() => {
    depot = loaded_depot()
    (first, second) = (open_sheet(depot, "Load", "Tea", 4), open_sheet(depot, "Load", "Tea", 4))
    is_on_its_way = each(true, false)
    if is_on_its_way {
      second.set_network(:late_request(1s))
      second.click("Load the van")
    }

    first.click("Load the van")
    wait(15s)
    if not is_on_its_way { second.click("Load the van") }
    expect depot.van_1.left()[1] == "Tea: 6 cartons"
    expect second.texts(css(".form-error"))
      == ["Tea has just been loaded or unloaded, and the van now has 6 cartons. {look_again}"]
    expect second.is_visible("5 strips × 12 sachets. On the van: 6 cartons.")
    expect second.value("Cartons of Tea") == "4"

    second.set_network(:ok)
    second.click("Load the van")
    expect depot.van_1.left()[1] == "Tea: 10 cartons"
  })
}

test "the second of two unloads is refused, and keeps its row even if the van has none left"
    with test_tabs {
  play(() => {
    depot = loaded_depot()
    (product, cartons, left) =
      each(("Shampoo", 1, "2 cartons + 2 strips + 5 sachets"), ("Tea", 2, "nothing"))
    first = open_sheet(depot, "Unload", product, cartons)
    second = open_sheet(depot, "Unload", product, cartons)
    first.click("Unload the van")
    wait(15s)
    second.click("Unload the van")
    expect depot.van_1.left().has("{product}: {left}")
    expect second.texts(css(".form-error"))
      == ["{product} has just been loaded or unloaded, and the van now has {left}. {look_again}"]
    expect second.value("Cartons of {product}") == "{cartons}"
  })
}

test "a bill or another product's load doesn't stop a sheet, and a lost reply doesn't repeat it"
    with test_tabs {
  play(() => {
    depot = loaded_depot()
    tab = open_sheet(depot, "Load", "Tea", 4)
    depot.van_1.sell(depot.tea, 1, :strip)
    open_sheet(depot, "Load", "Shampoo", 1).click("Load the van")
    wait(15s)
    tab.set_network(each(:lost_reply(1), :lost_request(1), :repeat(5s)))
    tab.click("Load the van")
    wait(45s)
    expect depot.van_1.left()
      == ["Shampoo: 4 cartons + 2 strips + 5 sachets", "Tea: 5 cartons + 4 strips"]
    expect not tab.is_visible("Load the van")
  })
}

test "a sheet that was saved in an outage isn't saved again by another press" with test_tabs {
  play(() => {
    depot = loaded_depot()
    tab = open_sheet(depot, "Load", "Tea", 4)
    tab.set_network(:lost_reply(1_000))
    tab.click("Load the van")
    wait(2m)
    tab.set_network(:ok)
    wait(1m)
    if tab.is_visible("Load the van") { tab.click("Load the van") }
    expect depot.van_1.left()[1] == "Tea: 6 cartons" and not tab.is_visible("Load the van")
  })
}

table Sheet | verb: Str | cartons: Int {
  load      | "Load"    | 1
  same_load | "Load"    | 1
  unload    | "Unload"  | -1
}

table Choice | products: [Str] {
  shampoo    | ["Shampoo"]
  tea        | ["Tea"]
  both       | ["Shampoo", "Tea"]
}

type Step = send(Sheet, Choice) | sell_tea | sell_tea_and_cancel

test "whatever happens, a sheet is refused just if others have moved its products" (
  steps: [Step; 8],
) with test_tabs {
  set_time_limit(3m)
  play(() => {
    depot = loaded_depot()
    van = depot.van_1
    rows = [row_of(depot.shampoo, 17, 0, 0), row_of(depot.tea, 18, 0, 0)]
    van.load(rows)
    tabs = Sheet.all.map(sheet => open_sheet(depot, sheet.verb, "Tea", 1))

    // For each sheet, the products that others have moved since it was opened or last refused.
    var news = Sheet.all.map(_ => Set<Text>())
    var cartons = Map.of(Choice.both.products, product => (Text(product), 20))
    for step in steps {
      match step {
        :sell_tea => {
          van.sell(depot.tea, 1, :carton)
          cartons["Tea"] -= 1
        }
        :sell_tea_and_cancel => {
          van.sell(depot.tea, 1, :carton)
          van.cancel_newest()
        }
        :send(sheet, choice) => {
          tab = tabs[Int(sheet)]
          wait(2s)
          for product in Choice.both.products {
            tab.type("Cartons of {product}", if choice.products.has(product) { "1" } else { "" })
          }

          tab.click("{sheet.verb} the van")
          missed = choice.products.filter(product => news[Int(sheet)].has(product))
          named = Choice.both.products.filter(it => tab.count(css(".form-error"), showing: it) > 0)
          expect named == missed
          if missed.is_empty() {
            for product in choice.products {
              cartons[product] += sheet.cartons
              for edit unseen in news { unseen.add(product) }
            }

            tab.click(sheet.verb)
          }

          news[Int(sheet)] = Set<Text>()
        }
      }

      expect van.book().lines.map(it => Int(it.line.left.cartons)) == cartons.values()
    }
  })
}
