// What a salesperson is told as they make a bill on their phone.
import test_tabs { BrowserTab, css }
import server/scenarios { wait }
import ../../share/billing
import ../../share/money { Prices, tea_prices }
import ../../share/packs { Stock }
import ../helpers/depot { after_patil, as_loaded, loaded_depot }
import ../helpers/sample_products { add_product }
import ../helpers/screens { add_item, type_patils_order }
import ../helpers/test_van { row_of }
import ../main { play }
import ../sales

with scenarios

fn advice_for(tab: BrowserTab, quantity: Str, unit: Str) -> List<Text> {
  tab.type("How many", quantity)
  tab.click(unit)
  tab.texts(css(".advice li, .advice p"))
}

test "the salesperson is told what to open and what to hand over" with test_tabs {
  play(() => {
    tab = loaded_depot().ravi.open_tab("/")
    tab.click("Sell Shampoo")
    expect advice_for(tab, "20", "Sachets") == [
      "Don't open anything",
      "Hand over 1 strip + 4 sachets",
      "That leaves 3 cartons + 1 strip + 1 sachet.",
    ]
    expect advice_for(tab, "3", "Strips")
      == ["Open 1 carton", "Hand over 3 strips", "That leaves 2 cartons + 23 strips + 5 sachets."]
    expect advice_for(tab, "4", "Cartons")
      == ["There isn't enough Shampoo on the van for 4 cartons."]
    expect tab.is_disabled("Record the bill")
    expect advice_for(tab, each("", "0", "1.5"), "Strips") == ["Enter how many the shop wants."]
    expect advice_for(tab, "39", "Sachets") == [
      "Open 1 carton",
      "Open 1 strip",
      "Hand over 2 strips + 7 sachets",
      "That leaves 2 cartons + 23 strips + 14 sachets.",
    ]

    tab.click("One more")
    tab.click("Record the bill")
    expect tab.is_visible(
      "Recorded Bill 1, for ₹36.00. Open 1 carton + 1 strip. Hand over 2 strips + 8 sachets of Shampoo."
    )
    expect tab.texts(css(".tile"))
      == ["2 cartons", "23 strips", "13 sachets", "2 cartons", "0 strips", "0 sachets"]
  })
}

test "a carton that can only be made up of loose strips comes with a warning" with test_tabs {
  play(() => {
    depot = loaded_depot()
    depot.van_1.load([row_of(depot.tea, 0, 5, 0)])
    tab = depot.ravi.open_tab("/")
    tab.click("Sell Tea")
    expect advice_for(tab, "3", "Cartons") == [
      "Don't open anything",
      "Hand over 2 cartons + 5 strips",
      "Tell the shop that it won't all be in sealed cartons.",
      "That leaves nothing.",
    ]
    tab.click("Record the bill")
    expect tab.is_visible("None left") and not tab.is_visible("Sell Tea")
  })
}

test "strips that partly go as sachets come with a warning" with test_tabs {
  play(() => {
    depot = loaded_depot()
    depot.van_1.load([row_of(depot.shampoo, 0, 21, 11)])
    tab = depot.ravi.open_tab("/")
    tab.click("Sell Shampoo")
    expect advice_for(tab, "24", "Strips") == [
      "Don't open anything",
      "Hand over 23 strips + 16 sachets",
      "Tell the shop that it won't all be in sealed strips.",
      "That leaves 3 cartons.",
    ]
    expect tab.texts(css(".amount")) == ["₹336.00"]
  })
}

test "the last shop is one press away" with test_tabs {
  play(() => {
    depot = loaded_depot()
    van = depot.van_1
    van.sell(depot.tea, 1, :strip, shop: "Balaji Kirana")
    van.sell(depot.shampoo, 1, :strip, shop: " Patil Stores ")
    van.sell(depot.shampoo, 1, :strip)
    expect depot.ravi.send(Server.sales.recent_shops(van.id)) == ["Patil Stores", "Balaji Kirana"]
    tab = depot.ravi.open_tab("/")
    tab.click("Sell Tea")
    tab.click("Patil Stores again")
    expect tab.value("Shop, if you like") == "Patil Stores"
  })
}

test "a sale is recorded once, whatever the network does" with test_tabs {
  play(() => {
    depot = loaded_depot()
    tab = depot.ravi.open_tab("/")
    tab.click("Sell Shampoo")
    tab.set_network(each(:lost_request(1), :lost_reply(1), :repeat(5s)))
    tab.click("Record the bill")
    wait(45s)
    expect depot.van_1.left()[0] == "Shampoo: 3 cartons + 1 strip + 5 sachets"
    expect not tab.is_visible("Record the bill")
  })
}

test "a sale is stopped if its advice went out of date on the way" with test_tabs {
  play(() => {
    depot = loaded_depot()
    tab = depot.ravi.open_tab("/")
    tab.click("Sell Tea")
    expect tab.is_visible("Open 1 carton")
    tab.set_network(:late_request(2s))
    tab.click("Record the bill")
    depot.van_1.load([row_of(depot.tea, 0, 2, 0)])
    wait(15s)
    expect tab.has_text(css("dialog"), "The van's stock of Tea has just changed.")
    expect tab.is_visible("Don't open anything")
      and depot.van_1.left()[1] == "Tea: 2 cartons + 2 strips"
  })
}

test "a long list of products can be searched, and the van's page fits a small phone"
    with test_tabs {
  play(() => {
    depot = loaded_depot()
    for size in 1..=5 {
      name = "Neem Anti-Dandruff Shampoo with Conditioner {size} ml"
      id = add_product(depot.kiran, name)
      depot.van_1.load([row_of(id, 120, 1_200, 12_000)])
    }

    tab = depot.ravi.open_tab("/")
    tab.resize(340, 640)
    for target in ["Bills", "Entries", "Evening", "Stock"] {
      tab.click(target)
      expect not tab.overflows_horizontally(css("html"))
    }

    tab.type("Find a product", "tea")
    expect tab.texts(css(".product h2")) == ["Tea"]
    tab.click("Sell Tea")
    expect not tab.overflows_horizontally(css("dialog"))
  })
}

fn draft_text(tab: BrowserTab) -> List<Text> {
  tab.texts(css(".item h2, .amount, .advice li, .bill-end p"))
}

test "before recording, the salesperson sees each item's advice and amount, and the total"
    with test_tabs {
  play(() => {
    depot = loaded_depot()
    tab = depot.ravi.open_tab("/")
    tab.resize(340, 640)
    type_patils_order(tab)
    expect draft_text(tab) == [
      "Shampoo",
      "₹351.60",
      "Don't open anything",
      "Hand over 1 carton + 2 strips + 4 sachets",
      "Tea",
      "₹215.00",
      "Open 1 carton",
      "Hand over 2 strips",
      "Round-off +₹0.40",
      "Total Cash ₹567.00",
    ]
    expect not tab.overflows_horizontally(css("dialog")) and not tab.is_visible("Add a product")
    tab.click("Record the bill")
    expect tab.has_text(css(".toast"), "Recorded Bill 1, for ₹567.00.")
      and tab.has_text(css(".toast"), "Open 1 carton. Hand over 2 strips of Tea.")
    expect depot.van_1.left() == after_patil and depot.van_1.book().takings.cash == 567_00
  })
}

test "Mix keeps the figure that was typed, under its own unit" with test_tabs {
  play(() => {
    tab = loaded_depot().ravi.open_tab("/")
    tab.click("Sell Shampoo")
    tab.type("How many", "3")
    tab.click("Mix units")
    expect tab.value("Strips") == "3" and tab.value("Cartons") == ""
    tab.type("Sachets", "6")
    expect draft_text(tab) == [
      "Shampoo",
      "₹47.40",
      "Open 1 carton",
      "Open 1 strip",
      "Hand over 3 strips + 6 sachets",
      "Round-off −₹0.40",
      "Total Cash ₹47.00",
    ]
    expect tab.is_visible("That leaves 2 cartons + 22 strips + 15 sachets.")
  })
}

test "items can be changed and dropped, and a bill on credit needs its shop" with test_tabs {
  play(() => {
    depot = loaded_depot()
    tab = depot.ravi.open_tab("/")
    type_patils_order(tab)
    tab.click("Change Shampoo")
    expect tab.is_focused("One more carton")
    tab.press("escape")
    tab.click("Keep it")
    tab.click("One fewer carton")
    tab.type("Strips", "")
    tab.click("Drop Tea")
    tab.click("Credit")
    expect draft_text(tab)
      == ["Shampoo", "₹3.60", "Don't open anything", "Hand over 4 sachets", "Total Credit ₹3.60"]

    tab.type("Shop", " ")
    tab.click("Record the bill")
    expect tab.is_visible("A bill on credit needs the shop's name.")
    tab.type("Shop", "Balaji")
    tab.click("Record the bill")
    expect depot.van_1.book().takings == billing.Takings { credit: 3_60, bills_made: 1 }
  })
}

test "a bill that's thrown away leaves the van as it was" with test_tabs {
  play(() => {
    depot = loaded_depot()
    tab = depot.ravi.open_tab("/")
    tab.click("Sell Shampoo")
    add_item(tab, "Tea")
    tab.press("escape")
    tab.click("Throw it away")
    expect not tab.is_visible("Record the bill")
    expect depot.van_1.book().takings.bills_made == 0 and depot.van_1.left() == as_loaded
  })
}

test "a cash sale of one carton takes three taps, even with no price" with test_tabs {
  play(() => {
    depot = loaded_depot()
    depot.reprice(depot.tea, none)
    tab = depot.ravi.open_tab("/")
    tab.click("Sell Tea")
    tab.click("Cartons")
    expect tab.texts(css(".amount, .total")) == ["No price", "Total Cash ₹0.00"]
    tab.click("Record the bill")
    expect depot.van_1.left()[1] == "Tea: 1 carton"
  })
}

test "a new price stops a bill once, whether or not the page has had it, and what was typed stays"
    with test_tabs {
  play(() => {
    depot = loaded_depot()
    van = depot.van_1
    tab = depot.ravi.open_tab("/")
    type_patils_order(tab)
    is_on_its_way = each(true, false)
    if is_on_its_way {
      tab.set_network(:late_request(2s))
      tab.click("Record the bill")
    }

    depot.reprice(depot.tea, Prices { ..tea_prices, strip: 110 })
    wait(15s)
    if not is_on_its_way { tab.click("Record the bill") }
    expect tab.is_visible("The prices of Tea have just changed. Check the bill, and try again.")
    expect van.left() == as_loaded and tab.value("Shop, if you like") == "Patil Kirana"
    expect tab.texts(css(".amount, .total")) == ["₹351.60", "₹220.00", "Total Cash ₹572.00"]

    tab.set_network(:ok)
    tab.click("Record the bill")
    expect van.left() == after_patil and van.book().takings.cash == 572_00
  })
}
