import test_tabs { BrowserTab, css }
import server/scenarios { TestClient }
import ../share/packs { Packing }
import ./account { joined, signed_in }
import ./main { play }

with scenarios

// A carton of this holds 384 sachets.
pub const shampoo = ProductDetails {
  name: "Shampoo",
  packing: Packing { strips_per_carton: 24, sachets_per_strip: 16 },
}

// A carton of this holds 60 sachets.
pub const tea = ProductDetails {
  name: "Tea",
  packing: Packing { strips_per_carton: 5, sachets_per_strip: 12 },
}

fn fill_in(tab: BrowserTab, name: Str, strips: Str, sachets: Str) {
  tab.click("Add a product")
  tab.type("Name", name)
  tab.type("Strips in a carton", strips)
  tab.type("Sachets in a strip", sachets)
  tab.click("Add")
}

test "a storekeeper adds, corrects and retires a product" with test_tabs {
  play(() => {
    tab = signed_in("admin").open_tab("/products")
    expect tab.is_visible("There are no products yet.")
    fill_in(tab, "Shampoo", "24", "12")
    expect tab.texts(css("tbody td")) == ["Shampoo", "24", "12", "288", "Edit"]

    tab.click("Edit Shampoo")
    tab.type("Sachets in a strip", "16")
    tab.click("Retired, so that no more is loaded")
    tab.click("Save")
    expect tab.texts(css("tbody td")) == ["Shampoo Retired", "24", "16", "384", "Edit"]
  })
}

test "a pack that's too small and a name that's taken are both explained" with test_tabs {
  play(() => {
    keeper = signed_in("admin")
    _ = keeper.send(Server.products.add(tea))
    tab = keeper.open_tab("/products")
    fill_in(tab, " TEA", "0", "12")
    expect tab.is_visible("Enter a number from 2 to 1,000.")
    tab.type("Strips in a carton", "10")
    tab.click("Add")
    expect tab.is_visible("Another product has that name.")
  })
}

test "a second space doesn't make a new name, since the page shows just one" {
  play(() => {
    keeper = signed_in("admin")
    _ = keeper.send(Server.products.add(ProductDetails { ..tea, name: "Red Tea" }))
    expect keeper.send(Server.products.add(ProductDetails { ..shampoo, name: "Red  Tea" })) fails e
      and e.message == "Another product has that name."
  })
}

test "a salesperson can't add a product" {
  play(() => {
    expect joined("ravi").send(Server.products.add(tea)) fails e and e.kind is :forbidden
  })
}
