import test_tabs { BrowserTab, css }
import server/scenarios { TestClient }
import ../share/money { shampoo_prices, tea_prices }
import ./account { joined, signed_in }
import ./helpers/sample_products { add_product, repricing, shampoo, tea }
import ./main { play }

with scenarios

fn fill_in(tab: BrowserTab, name: Str, strips: Str, sachets: Str) {
  tab.click("Add a product")
  tab.type("Name", name)
  tab.type("Strips in a carton", strips)
  tab.type("Sachets in a strip", sachets)
  tab.click("Add")
}

test "a storekeeper adds, corrects and retires a product" with test_tabs {
  play(() => {
    tab = signed_in("admin").open_tab("/products")
    expect tab.is_visible("There are no products yet.")
    fill_in(tab, "Shampoo", "24", "12")
    expect tab.texts(css("tbody td")) == ["Shampoo", "24", "12", "288", "–", "–", "–", "Edit"]

    tab.click("Edit Shampoo")
    tab.type("Sachets in a strip", "16")
    tab.click("Retired, so that no more is loaded")
    tab.click("Save")
    expect tab.texts(css("tbody td"))
      == ["Shampoo Retired", "24", "16", "384", "–", "–", "–", "Edit"]
  })
}

test "a pack that's too small and a name that's taken are both explained" with test_tabs {
  play(() => {
    keeper = signed_in("admin")
    _ = keeper.send(Server.products.add(tea))
    tab = keeper.open_tab("/products")
    fill_in(tab, " TEA", "0", "12")
    expect tab.is_visible("Enter a number from 2 to 1,000.")
    tab.type("Strips in a carton", "10")
    tab.click("Add")
    expect tab.is_visible("Another product has that name.")
  })
}

test "a second space doesn't make a new name, since the page shows just one" {
  play(() => {
    keeper = signed_in("admin")
    _ = add_product(keeper, "Red Tea")
    expect keeper.send(Server.products.add(ProductDetails { ..shampoo, name: "Red  Tea" })) fails e
      and e.message == "Another product has that name."
  })
}

test "a salesperson can't add a product" {
  play(() => {
    expect joined("ravi").send(Server.products.add(tea)) fails e and e.kind is :forbidden
  })
}

// ## Prices

fn products_with_tea() -> BrowserTab {
  keeper = signed_in("admin")
  _ = keeper.send(Server.products.add(tea))
  keeper.open_tab("/products")
}

fn save_prices(tab: BrowserTab, carton: Str, strip: Str, sachet: Str) {
  tab.click("Edit Tea")
  tab.type("Carton price, ₹", carton)
  tab.type("Strip price, ₹", strip)
  tab.type("Sachet price, ₹", sachet)
  tab.click("Save")
}

test "a storekeeper changes a product's prices, and takes them off" with test_tabs {
  play(() => {
    tab = products_with_tea()
    save_prices(tab, each("100000", "1,00,000"), "107.5", "0.01")
    expect tab.texts(css("tbody td"))[4..7] == ["₹1,00,000.00", "₹107.50", "₹0.01"]
    save_prices(tab, "", "", "")
    expect tab.texts(css("tbody td"))[4..7] == ["–", "–", "–"]
  })
}

test "a price that's out of range or has a third decimal is refused, and so is one alone"
    with test_tabs {
  play(() => {
    tab = products_with_tea()
    (carton, others, reason) = each(
      ("0", "1", "Enter a price from ₹0.01 to ₹1,00,000."),
      ("100000.01", "1", "Enter a price from ₹0.01 to ₹1,00,000."),
      ("0.905", "1", "Enter a plain number such as 1.50, with at most 2 decimal places."),
      ("520", "", "Enter all three prices, or leave them all blank."),
    )
    save_prices(tab, carton, others, others)
    expect tab.texts(css(".field-error, .form-error")) == [reason]
    expect signed_in("admin").send(Server.products.list())[0].details == tea
  })
}

test "the server refuses a bad price too, and any price from a salesperson" {
  play(() => {
    keeper = signed_in("admin")
    id = keeper.send(Server.products.add(tea))
    expect joined("ravi").send(repricing(keeper, id, shampoo_prices)) fails e
      and e.kind is :forbidden

    (price, status) = each(("0.90", 200), ("0", 400), ("0.905", 400), ("100000.01", 400))
    body =
      `{"details": {"name": "Soap", "packing": {"strips_per_carton": 2, "sachets_per_strip": 2},`
        + `"prices": {"carton": 1, "strip": 1, "sachet": PRICE}}}`.replace("PRICE", price)
    sender = keeper.with_header("idempotency-key", "soap")
    expect sender.post("/_calls/products/add", body).status() == status
  })
}
