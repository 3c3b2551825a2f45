// The evening sheet, and the screen on which the storekeeper counts a van.
import test_tabs { css }
import server/scenarios { wait }
import ../../share/packs { Stock }
import ../helpers/depot { loaded_depot }
import ../helpers/screens { cash_field, last_question, no_way_back, open_count }
import ../helpers/test_van { day_is_closed, monday, row_of }
import ../main { play }

with scenarios

test "the evening sheet shows what should be left, and then what the count found" with test_tabs {
  play(() => {
    depot = loaded_depot()
    van = depot.van_1
    van.sell(depot.shampoo, 3, :strip)
    van.sell(depot.shampoo, 6, :sachet)
    van.sell(depot.tea, 1, :carton)
    tab = depot.ravi.open_tab("/")
    tab.click("Evening")
    expect tab.texts(css("th")) == [
      "Product", "Brought forward", "Loaded", "Handed over", "Opened in the book", "Should be left",
    ]
    expect tab.texts(css("tr[aria-rowindex='2'] td")) == [
      "Shampoo",
      "–",
      "3 cartons 2 strips 5 sachets",
      "3 strips 6 sachets",
      "1 carton 1 strip",
      "2 cartons 22 strips 15 sachets",
    ]

    van.unload([row_of(depot.shampoo, 0, 2, 0)])
    van.close([row_of(depot.shampoo, 1, 42, 15), row_of(depot.tea, 1, 0, 0)])
    wait(15s)
    expect tab.is_visible("Closed by kiran at 2:30 pm. No more sales can be added.")
    expect tab.texts(css(".findings b, .remarks li"))
      == ["Shampoo", "1 carton opened without need", "Short by 32 sachets (2 strips), worth ₹28.00"]
    expect tab.texts(css("tr[aria-rowindex='2'] td"))[3..] == [
      "2 strips",
      "3 strips 6 sachets",
      "1 carton 1 strip",
      "2 cartons 20 strips 15 sachets",
      "1 carton 42 strips 15 sachets",
    ]
    expect tab.texts(css(".differs")) == ["1 carton 42 strips 15 sachets"]

    tab.click("Stock")
    expect tab.texts(css(".tile"))[..2] == ["1 carton", "42 strips"]
      and not tab.is_visible("Sell Tea")
    tab.click("Entries")
    expect tab.is_visible("Sold 1 carton")
      and not tab.is_visible("Cancel Bill 3, which has 1 carton of Tea")
  })
}

test "a salesperson who is entering a sale as the day closes is told why it wasn't saved"
    with test_tabs {
  play(() => {
    depot = loaded_depot()
    tab = depot.ravi.open_tab("/")
    tab.click("Sell Tea")
    tab.set_network(:late_request(2s))
    tab.click("Record the bill")
    depot.van_1.close_as_booked()
    wait(4s)
    expect tab.has_text(css("body"), day_is_closed)
    expect depot.van_1.left()[1] == "Tea: 2 cartons"
  })
}

test "the storekeeper is shown what's wrong as they count, and closes the day" with test_tabs {
  play(() => {
    depot = loaded_depot()
    van = depot.van_1
    van.sell(depot.tea, 2, :strip)
    tab = open_count(van)
    expect tab.texts(css(".sheet-row p")) == [
      "Should be left: 3 cartons + 2 strips + 5 sachets",
      "Should be left: 1 carton + 3 strips",
      "Due: ₹215.00",
    ]
    tab.click("Shampoo is as in the book")
    tab.click("Close the day")
    expect tab.is_visible("Tea hasn't been counted. If there's none left, enter 0.")

    tab.type("Cartons of Tea", "3")
    expect tab.texts(css(".remarks li"))
      == ["Matches the book", "More sealed packs than the van was given"]
    tab.type("Cartons of Tea", "0")
    tab.type("Strips of Tea", "7")
    tab.type("Sachets of Tea", "10")
    expect tab.texts(css(".remarks li"))[1..] == [
      "1 carton opened without need",
      "1 strip opened without need",
      "Short by 2 sachets, worth ₹18.50",
    ]

    tab.type(cash_field, "215")
    tab.type("Note, if you like", "Rain got in")
    expect last_question(tab)[..3]
      == ["1 carton opened without need", "1 product short", no_way_back]
    tab.click("Not yet")
    expect van.book().closing is none
    tab.click("Close the day")
    tab.click("Close it")
    expect tab.has_text(css(".day-notice"), "Note: “Rain got in”") and not tab.is_visible("Load")
    expect van.book().lines.map(it => it.line.on_van().text())
      == ["3 cartons + 2 strips + 5 sachets", "7 strips + 10 sachets"]
  })
}

test "a sale that comes in during the count stops the closing until it has been seen"
    with test_tabs {
  play(() => {
    depot = loaded_depot()
    tab = open_count(depot.van_1)
    tab.click("Shampoo is as in the book")
    tab.click("Tea is as in the book")
    tab.click("Close the day")
    depot.van_1.sell(depot.tea, 1, :carton)
    wait(each(0s, 15s))
    tab.click("Close it")
    expect tab.has_text(css("form"), "changed") and depot.van_1.book().closing is none
    expect tab.is_visible("Should be left: 1 carton")
      and tab.is_visible("Over by 60 sachets (1 carton)")

    tab.type("Cartons of Tea", "1")
    tab.type(cash_field, "520")
    tab.click("Close the day")
    tab.click("Close it")
    expect tab.is_visible("The count matched the book, and nothing was opened without need.")
  })
}

test "a carton that the book opened for a mistyped sale can be counted as sealed" with test_tabs {
  play(() => {
    depot = loaded_depot()
    van = depot.van_1
    van.sell(depot.shampoo, 1, :strip)
    van.sell(depot.tea, 1, :strip)
    van.cancel_newest()
    van.close([row_of(depot.shampoo, 3, 2, 5), row_of(depot.tea, 2, 0, 0)])
    expect depot.ravi.open_tab("/").texts(css(".remarks li")) == [
      "1 more whole strip than the book expects",
      "Over by 16 sachets (1 strip)",
      "1 more sealed carton than the book expects",
    ]
  })
}

test "a storekeeper's form says why it can't be used" with test_tabs {
  play(() => {
    depot = loaded_depot()
    address = "/vans/{depot.van_1.id}/{monday}/{each("count", "unload")}"
    expect depot.ravi.open_tab(address).is_visible("Only a storekeeper can do that.")
    expect depot.sita.open_tab(address).is_visible("That isn't your van.")
    depot.van_1.close_as_booked()
    expect depot.kiran.open_tab(address).is_visible("This day has been closed.")
  })
}
