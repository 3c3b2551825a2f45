import test_tabs { css }
import server/scenarios
import ./helpers/depot { depot_with_bills, loaded_depot }
import ./helpers/sample_products { tea }
import ./helpers/test_van { monday }
import ./main { play }
import ./products { ProductDetails }

with scenarios

test "a bill is cancelled only whole, and keeps its number" {
  play(() => {
    depot = loaded_depot()
    van = depot.van_1
    _ = depot.ravi.send(depot.patils_order())
    newest = copy depot.ravi.send(Server.entries.list(van.id, monday))[0]
    expect depot.ravi.send(Server.entries.cancel_sale(van.id, monday, depot.tea, newest.id)) fails e
      and e.message == "That sale is on Bill 1, which can only be cancelled whole."

    depot.ravi.send(Server.bills.cancel(van.id, monday, 1))
    expect van.left() == ["Shampoo: 3 cartons + 2 strips + 5 sachets", "Tea: 1 carton + 5 strips"]
    expect depot.ravi.send(depot.patils_order()) == 2
    expect depot.kiran.send(Server.bills.get(van.id, monday, 1)).summary.cancelled?.name == "ravi"
  })
}

test "another van's salesperson can't see or cancel a bill" {
  play(() => {
    depot = loaded_depot()
    _ = depot.ravi.send(depot.patils_order())
    (van_id, reason) = if each(true, false) {
      (depot.van_1.id, "That isn't your van.")
    } else {
      (depot.van_2.id, "There's no such bill.")
    }

    expect depot.sita.send(Server.bills.get(van_id, monday, 1)) fails e and e.message == reason
    expect depot.sita.send(Server.bills.cancel(van_id, monday, 1)) fails e and e.kind is :not_found
  })
}

// ## Through the page

test "a day lists its bills, and adds up those that stand" with test_tabs {
  play(() => {
    tab = depot_with_bills().ravi.open_tab("/")
    tab.click("Bills")
    expect tab.texts(css("tbody td")).chunks(5).map(cells => cells.join(" | ")) == [
      "Bill 4 Cancelled |  | Cash | 2:30 pm | ₹122.00",
      "Bill 3 | Balaji Stores | Credit | 2:30 pm | ₹107.50",
      "Bill 2 |  | UPI | 2:30 pm | ₹520.00",
      "Bill 1 | Patil Kirana | Cash | 2:30 pm | ₹567.00",
    ]
    for part in ["Bills", "Evening"] {
      tab.click(css("[role=tab]", text: part))
      expect tab.texts(css(".takings dd")) == ["₹1,194.50", "₹567.00", "₹520.00", "₹107.50"]
    }
  })
}

test "each cash bill is rounded by itself, and UPI and credit stay exact" with test_tabs {
  play(() => {
    depot = loaded_depot()
    for payment in [Payment.cash, :cash, :upi, :credit] {
      _ = depot.ravi.send(
        depot.van_1.selling(depot.tea, 1, :strip, shop: "Balaji Stores", payment: payment)
      )
    }

    tab = depot.ravi.open_tab("/")
    tab.click("Bills")
    expect tab.texts(css(".takings dd")) == ["₹431.00", "₹216.00", "₹107.50", "₹107.50"]
    tab.click("Bill 2")
    tab.click("Cancel Bill 2")
    tab.click("Cancel the bill")
    tab.click("Done")
    expect tab.texts(css(".takings dd")) == ["₹323.00", "₹108.00", "₹107.50", "₹107.50"]
    expect depot.kiran.open_tab("/").texts(css(".van dt, .van dd"))[..2] == ["Bills", "3"]
  })
}

test "a bill is opened to show the shop, and can be cancelled from there" with test_tabs {
  play(() => {
    depot = loaded_depot()
    tab = depot.ravi.open_tab("/")
    tab.click("Bills")
    expect tab.is_visible("There are no bills.")

    depot.reprice(depot.tea, none)
    _ = depot.ravi.send(depot.patils_order())
    scenarios.wait(15s)
    expect tab.is_visible("1 item had no price.")
    tab.click("Bill 1")
    expect tab.texts(css(".receipt h3, .receipt li, .bill-end p")) == [
      "Patil Kirana",
      "Shampoo 1 carton × ₹320.00 2 strips × ₹14.00 4 sachets × ₹0.90 ₹351.60",
      "Tea 2 strips No price",
      "Round-off +₹0.40",
      "Total Cash ₹352.00",
    ]

    tab.click("Cancel Bill 1")
    expect tab.is_visible(
      "The van gets back 1 carton + 2 strips + 4 sachets of Shampoo, 2 strips of Tea. What was opened for it stays open: 1 carton of Tea."
    )
    tab.click("Cancel the bill")
    expect tab.is_visible("Cancelled by ravi, 2:30 pm") and not tab.is_visible("Cancel Bill 1")
    tab.click("Done")
    expect tab.texts(css(".takings dd"))[0] == "₹0.00"
      and not tab.is_visible("1 item had no price.")
  })
}

test "a closed day's bill has its product's and its van's new names, and its old total"
    with test_tabs {
  play(() => {
    depot = loaded_depot()
    van = depot.van_1
    van.sell(depot.tea, 1, :strip)
    van.close_as_booked()
    renaming = calls.Edit.of(tea, ProductDetails { ..tea, name: "Chai" })
    _ = depot.kiran.send(Server.products.update(depot.tea, renaming))
    van.update(details => details.name = "Van 9")

    tab = depot.ravi.open_tab("/")
    tab.click("Bills")
    tab.click("Bill 1")
    expect tab.texts(css(".receipt hgroup p, .receipt li, .total"))
      == ["Van 9 · Mon 1 Mar", "Chai 1 strip × ₹107.50 ₹107.50", "Total Cash ₹108.00"]
  })
}
