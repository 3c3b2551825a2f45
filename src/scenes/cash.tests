// The cash that's handed in as a day is closed.
import test_tabs { css }
import server/scenarios { wait }
import ../../share/billing { Takings }
import ../bills
import ../helpers/depot { depot_with_bills, loaded_depot }
import ../helpers/screens {
  cash_field, expect_closed_with, last_question, no_way_back, open_count, type_count,
}
import ../helpers/test_van { day_is_closed, monday, row_of, tuesday }
import ../main { play }

with scenarios

const no_cash = "Enter the cash that was handed in. If there was none, enter 0."

test "cash that's short is a serious finding, and doesn't carry over" with test_tabs {
  play(() => {
    depot = depot_with_bills()
    van = depot.van_1
    expect van.left() == ["Shampoo: 1 carton + 24 strips + 1 sachet", "Tea: 2 strips"]
    tab = open_count(van)
    tab.click("Shampoo is as in the book")
    type_count(tab, "Tea", 0, 1, 0)
    tab.click("Close the day")
    expect tab.is_visible(no_cash) and not tab.is_visible("Close it")
    for typed in ["-1", "550.001"] {
      tab.type(cash_field, typed)
      tab.click("Close the day")
      expect tab.count(css(".field-error")) == 1 and not tab.is_visible("Close it")
    }

    tab.type(cash_field, "550")
    found: List<Text> = ["1 carton opened without need", "1 product short", "Cash short by ₹17.00"]
    expect last_question(tab)[..4] == found + [no_way_back]
    expect_closed_with(tab, found)
    expect van.sell(depot.tea, 1, :strip) fails e and e.message == day_is_closed
    expect depot.ravi.send(Server.bills.cancel(van.id, monday, 1)) fails e
      and e.message == day_is_closed

    phone = depot.ravi.open_tab("/")
    expect phone.texts(css(".remarks li"))[1..]
      == ["Short by 12 sachets (1 strip), worth ₹107.50", "Cash short by ₹17.00"]
    expect phone.texts(css(".takings dd"))
      == ["₹1,194.50", "₹567.00", "₹520.00", "₹107.50", "₹550.00"]

    tab.close()
    phone.close()
    wait(18h)
    van.start(tuesday)
    expect van.book(date: tuesday).takings == Takings {}
    expect depot.ravi.send(van.selling(depot.tea, 1, :strip, date: tuesday)) == 1
  })
}

test "the cash may be blank only if none is due" {
  play(() => {
    depot = loaded_depot()
    van = depot.van_1
    payment = each(billing.Payment.cash, :upi, :credit)
    _ = depot.ravi.send(van.selling(depot.tea, 2, :carton, shop: "Patil", payment: payment))
    counts = [row_of(depot.shampoo, 3, 2, 5)]
    if payment is :cash {
      expect depot.kiran.send(van.closing(counts, none)) fails e and e.message == no_cash
    }

    depot.kiran.send(van.closing(counts, if payment is :cash { 0 } else { none }))
    expect van.book().closing?.cashing?.surplus() == if payment is :cash { -1_040_00 } else { 0 }
  })
}

test "a bill that's made and then cancelled during the count stops the closing" {
  play(() => {
    depot = loaded_depot()
    van = depot.van_1
    closing = van.closing_as_booked()
    van.sell(depot.tea, 1, :carton)
    van.cancel_newest()
    expect depot.kiran.send(closing) fails e and e.code == "changed_elsewhere"
  })
}

test "a cash bill that's redone by UPI during the count stops the closing" with test_tabs {
  play(() => {
    depot = loaded_depot()
    van = depot.van_1
    van.sell(depot.tea, 1, :carton)
    tab = open_count(van)
    tab.click("Shampoo is as in the book")
    tab.click("Tea is as in the book")
    tab.type(cash_field, "520")
    expect last_question(tab) == ["The count matches the book.", no_way_back]
    van.cancel_newest()
    expect depot.ravi.send(van.selling(depot.tea, 1, :carton, payment: :upi)) == 2
    wait(each(0s, 15s))
    tab.click("Close it")
    expect tab.has_text(css("form"), "changed") and van.book().closing is none
    expect tab.is_visible("Due: ₹0.00") and tab.is_visible("Cash over by ₹520.00")

    tab.type(cash_field, "5")
    expect last_question(tab) == ["Cash over by ₹5.00", no_way_back]
    expect_closed_with(tab, ["Cash over by ₹5.00"])
  })
}

test "the cash comes after extra sealed cartons, and just before smaller differences"
    with test_tabs {
  play(() => {
    depot = loaded_depot()
    depot.van_1.sell(depot.tea, 1, :strip)
    depot.van_1.cancel_newest()
    tab = open_count(depot.van_1)
    type_count(tab, "Shampoo", 3, 1, 21)
    type_count(tab, "Tea", 2, 0, 0)
    tab.type(cash_field, "0.01")
    expect last_question(tab)[..4] == [
      "1 more sealed carton than the book expects",
      "Cash over by ₹0.01",
      "1 smaller difference",
      no_way_back,
    ]
  })
}

test "a day matches when its rounded bills are handed in" with test_tabs {
  play(() => {
    depot = loaded_depot()
    _ = depot.ravi.send(depot.patils_order())
    tab = open_count(depot.van_1)
    tab.click("Shampoo is as in the book")
    tab.click("Tea is as in the book")
    tab.type(cash_field, "567")
    expect tab.is_visible("Due: ₹567.00")
    tab.click("Close the day")
    expect_closed_with(tab, [], mild: ["Matches the book"])
    expect tab.texts(css(".money dd")) == ["₹567.00", "₹0.00", "₹0.00"]
    expect tab.texts(css("tbody td:nth-child(4)")) == ["₹567.00"]
  })
}
