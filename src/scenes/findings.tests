// How a count is summed up: in the question before closing, on the van's card and in Past days.
import test_tabs { css }
import server/scenarios
import ../../share/money { Prices }
import ../helpers/depot { loaded_depot }
import ../helpers/sample_products { add_product }
import ../helpers/screens {
  cash_field, expect_closed_with, last_question, no_way_back, open_count, type_count,
}
import ../helpers/test_van { row_of, tuesday }
import ../main { play }

with scenarios

test "a mistyped 50,000 sachets is a serious finding, and the question names the product"
    with test_tabs {
  play(() => {
    tab = open_count(loaded_depot().van_1)
    type_count(tab, "Shampoo", 3, 2, 50_000)
    tab.click("Tea is as in the book")
    expect last_question(tab)
      == ["1 product over", no_way_back, "Shampoo", "Over by 49,995 sachets"]
    expect tab.texts(css(".verdict .danger")) == ["Over by 49,995 sachets"]
    expect_closed_with(tab, ["1 product over"])
  })
}

test "a count that turns loose goods into a sealed carton is serious, and is still accepted"
    with test_tabs {
  play(() => {
    depot = loaded_depot()
    van = depot.van_1
    van.sell(depot.tea, 1, :sachet)
    tab = open_count(van)
    tab.click("Shampoo is as in the book")
    type_count(tab, "Tea", 2, 0, 0)
    tab.type(cash_field, "9")
    sealed = "1 more sealed carton than the book expects"
    expect last_question(tab)
      == ["1 product over", sealed, no_way_back, "Tea", sealed, "Over by 1 sachet"]
    expect tab.texts(css(".verdict .danger")) == [sealed, "Over by 1 sachet"]
    expect_closed_with(tab, ["1 product over", sealed])

    van.start(tuesday)
    expect van.left(date: tuesday)[1] == "Tea: 2 cartons"
  })
}

test "a product can count under several findings, which come in a fixed order" with test_tabs {
  play(() => {
    tab = open_count(loaded_depot().van_1)
    type_count(tab, "Shampoo", 2, 26, 9)
    type_count(tab, "Tea", 1, 4, 0)
    expect last_question(tab) == [
      "2 cartons opened without need",
      "1 product short",
      "1 product over",
      no_way_back,
      "Shampoo",
      "1 carton opened without need",
      "Over by 4 sachets",
      "Tea",
      "1 carton opened without need",
      "Short by 12 sachets (1 strip), worth ₹107.50",
    ]
    expect_closed_with(tab, ["2 cartons opened without need", "1 product short", "1 product over"])
  })
}

test "a torn strip is a smaller difference, and the question names no product" with test_tabs {
  play(() => {
    tab = open_count(loaded_depot().van_1)
    type_count(tab, "Shampoo", 3, 1, 21)
    tab.click("Tea is as in the book")
    expect last_question(tab) == ["1 smaller difference", no_way_back]
    expect tab.count(css("dialog .danger")) == 0
    expect_closed_with(tab, [], mild: ["1 smaller difference"])
  })
}

test "a cancelled sale's carton that's found sealed is neither over nor opened" with test_tabs {
  play(() => {
    depot = loaded_depot()
    depot.van_1.sell(depot.tea, 1, :strip)
    depot.van_1.cancel_newest()
    tab = open_count(depot.van_1)
    tab.click("Shampoo is as in the book")
    type_count(tab, "Tea", 2, 0, 0)
    sealed = "1 more sealed carton than the book expects"
    expect last_question(tab) == [sealed, no_way_back, "Tea", sealed]
    expect_closed_with(tab, [sealed])
  })
}

test "the question gives just the serious findings, in the words of each product's row"
    with test_tabs {
  play(() => {
    tab = open_count(loaded_depot().van_1)
    type_count(tab, "Shampoo", 3, 1, 22)
    type_count(tab, "Tea", 4, 0, 0)
    expect last_question(tab) == [
      "2 products over",
      "2 more sealed cartons than the book expects",
      no_way_back,
      "Shampoo",
      "Over by 1 sachet",
      "Tea",
      "More sealed packs than the van was given",
    ]
  })
}

test "the question has each serious finding on a line of its own, and marks it" with test_tabs {
  play(() => {
    depot = loaded_depot()
    _ = depot.ravi.send(depot.patils_order())
    tab = open_count(depot.van_1)
    tab.type("Cartons of Shampoo", "2")
    tab.click("Tea is as in the book")
    tab.type(cash_field, "566.60")
    (goods, cash, worth) =
      ("1 product short", "Cash short by ₹0.40", "Short by 1 sachet, worth ₹0.90")
    expect last_question(tab) == [goods, cash, no_way_back, "Shampoo", worth]
    expect tab.texts(css("dialog .danger")) == [goods, cash, worth]
    lines = tab.bounding_boxes(css("dialog li"))
    expect lines[0].y + lines[0].height <= lines[1].y
    expect_closed_with(tab, [goods, cash])
  })
}

test "the question's buttons are in view on a phone, however many products it names"
    with test_tabs {
  set_time_limit(2m)
  play(() => {
    depot = loaded_depot()
    van = depot.van_1
    for size in 1..=20 {
      name = "NeemAntiDandruffShampooWithConditionerAndAloeVera{size}ml"
      id = add_product(depot.kiran, name)
      van.load([row_of(id, 1, 0, 0)])
    }

    tab = open_count(van)
    tab.resize(340, 560)
    for named in van.book().lines { tab.type("Sachets of {named.product}", "1") }
    question = last_question(tab).join(": ")
    expect van.book().lines.all(named => question.contains("{named.product}: Short by"))
    expect not tab.overflows_horizontally(css("html"))
      and not tab.overflows_horizontally(css("dialog .detail"))
    for target in [css("dialog h2"), "Not yet", "Close it"] {
      box = tab.bounding_box(target)
      expect box.y >= 0.0 and box.y + box.height <= 560.0
    }

    expect_closed_with(tab, ["22 products short"])
  })
}

test "Enter, Escape and Back all leave the day open, and the question can be asked again"
    with test_tabs {
  play(() => {
    depot = loaded_depot()
    tab = open_count(depot.van_1)
    type_count(tab, "Shampoo", 3, 2, 5)
    type_count(tab, "Tea", 2, 0, 0)
    tab.click("Close the day")
    key = each("enter", "escape", none)
    if key is some(name) { tab.press(name) } else { tab.back() }
    expect not tab.is_visible("Close it") and depot.van_1.book().closing is none

    if key is none {
      tab.click("Count and close")
      type_count(tab, "Shampoo", 3, 2, 5)
      type_count(tab, "Tea", 2, 0, 0)
    }

    tab.click("Close the day")
    expect_closed_with(tab, [], mild: ["Matches the book"])
  })
}

// ## What a shortage is worth

const doubled = Prices { carton: 640, strip: 28, sachet: 1.80 }

test "a shortage says what it's worth, which isn't cash due and doesn't follow later prices"
    with test_tabs {
  play(() => {
    depot = loaded_depot()
    tab = open_count(depot.van_1)
    type_count(tab, "Shampoo", 2, 1, 2)
    tab.click("Tea is as in the book")
    short = "Short by 403 sachets, worth ₹336.70"
    expect tab.texts(css(".remarks .danger")) == [short]
    expect last_question(tab) == ["1 product short", no_way_back, "Shampoo", short]
    expect_closed_with(tab, ["1 product short"])

    depot.reprice(depot.shampoo, doubled)
    expect depot.ravi.open_tab("/").texts(css(".remarks li")) == [short]
  })
}

test "a shortage goes by the prices as the day is closed, if there are any then" with test_tabs {
  play(() => {
    depot = loaded_depot()
    closing =
      depot.van_1.closing([row_of(depot.shampoo, 2, 1, 2), row_of(depot.tea, 2, 0, 0)], none)
    (prices, worth) = each((some(doubled), ", worth ₹673.40"), (none, ""))
    depot.reprice(depot.shampoo, prices)
    depot.kiran.send(closing)
    depot.reprice(depot.shampoo, Prices { ..doubled, carton: 1 })
    expect depot.ravi.open_tab("/").texts(css(".remarks li")) == ["Short by 403 sachets{worth}"]
  })
}
