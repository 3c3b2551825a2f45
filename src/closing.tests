import tasks
import test_tabs { BrowserTab, css }
import server/scenarios { kill, start, wait }
import ../share/goods { Goods }
import ../share/money { Prices }
import ./bills
import ./entries { ShownMovement }
import ./helpers/depot { Depot, depot_with_bills, loaded_depot }
import ./helpers/sample_products { add_product }
import ./helpers/test_van { monday, row_of, tuesday }
import ./history
import ./main { play }

with scenarios

const closed = "The storekeeper has closed this day, so nothing in it can change."

test "once the day is closed, nobody can add to it or change it, even after a restart" {
  play(() => {
    depot = loaded_depot()
    van = depot.van_1
    van.sell(depot.tea, 1, :carton)
    rows = [row_of(depot.tea, 1, 0, 0)]
    (selling, closing) = (van.selling(depot.tea, 1, :strip), van.closing_as_booked())
    depot.kiran.send(closing)
    kill()
    start([])

    expect depot.ravi.send(selling) fails e and e.message == closed
    expect depot.ravi.send(van.cancelling_newest()) fails e and e.message == closed
    expect depot.kiran.send(van.cancelling_newest()) fails e and e.message == closed
    expect van.load(rows) fails e and e.message == closed
    expect van.unload(rows) fails e and e.message == closed
    expect depot.kiran.send(closing) fails e and e.message == closed
  })
}

test "a salesperson can't close a day" {
  play(() => {
    depot = loaded_depot()
    expect depot.ravi.send(depot.van_1.closing_as_booked()) fails e and e.kind is :forbidden
    expect depot.sita.send(depot.van_1.closing_as_booked()) fails e and e.kind is :not_found
  })
}

test "if a sale and the closing race, just one of them is saved" {
  play(() => {
    depot = loaded_depot()
    van = depot.van_1
    simulate(only: [], () => {
      (selling, closing) = (van.selling(depot.tea, 1, :carton), van.closing_as_booked())
      replies = tasks.map_index(2, i => if i == 0 {
        depot.ravi.post_call(selling)
      } else {
        depot.kiran.post_call(closing)
      })

      is_sold = replies[0].status() == 200
      expect (replies[1].status() == 200) != is_sold
      expect (van.book().closing is none) == is_sold
      expect van.left()[1] == if is_sold { "Tea: 1 carton" } else { "Tea: 2 cartons" }
    })
  })
}

test "a count is refused if it skips a product, or turns loose goods into a carton" {
  play(() => {
    depot = loaded_depot()
    van = depot.van_1
    van.load([row_of(depot.tea, 0, 5, 0)])
    shampoo = row_of(depot.shampoo, 3, 2, 5)
    blank = Goods { product_id: depot.tea, cartons: none, strips: none, sachets: none }
    expect van.close([shampoo]) fails e and e.message.starts_with("Tea hasn't been counted.")
    expect van.close([shampoo, blank]) fails e and e.message.starts_with("Tea hasn't been counted.")
    expect van.close([shampoo, row_of(depot.tea, 3, 0, 0)]) fails e
      and e.message.starts_with("That's more sealed Tea than the van was given")
    expect van.book().closing is none and van.book().lines[0].line.counted is none
  })
}

test "a count is refused if it has a product that isn't in the book, or has one twice" {
  play(() => {
    depot = loaded_depot()
    soap = add_product(depot.kiran, "Soap")
    (some_soap, some_tea) = (row_of(soap, 0, 2, 0), row_of(depot.tea, 2, 0, 0))
    (no_soap, twice) = ("Soap isn't in this day's book.", "Tea is counted more than once.")
    cases: List<(List<Goods>, Text)> = [
      ([some_soap], no_soap),
      ([row_of(depot.tea, 1, 0, 0)], twice),
      ([some_tea], twice),
      ([some_soap, some_tea, some_soap, some_tea], "{no_soap} {twice}"),
      ([row_of("unknown", 0, 2, 0)], "There's no such product."),
    ]
    for (more, refusal) in cases {
      expect depot.van_1.close([row_of(depot.shampoo, 3, 2, 5), some_tea] + more) fails e
        and e.message == refusal
    }

    expect depot.van_1.book().closing is none
  })
}

test "a count may say that there's none of a product that isn't in the book" {
  play(() => {
    depot = loaded_depot()
    van = depot.van_1
    soap = add_product(depot.kiran, "Soap")
    van.close([row_of(depot.shampoo, 3, 2, 5), row_of(depot.tea, 2, 0, 0), row_of(soap, 0, 0, 0)])
    expect van.book().closing is not none and van.book().lines.size == 2
  })
}

test "a product that the book has as sold out needn't be counted, but what's found is kept" {
  play(() => {
    depot = loaded_depot()
    van = depot.van_1
    van.sell(depot.tea, 2, :carton)
    shampoo = row_of(depot.shampoo, 3, 2, 5)
    is_found = each(false, true)
    van.close(if is_found { [shampoo, row_of(depot.tea, 0, 1, 0)] } else { [shampoo] })
    expect van.book().lines[1].line.counted?.text() == if is_found { "1 strip" } else { "nothing" }
  })
}

test "the next day starts with what was counted, and not with what the book expected" {
  play(() => {
    depot = loaded_depot()
    van = depot.van_1
    van.close([row_of(depot.shampoo, 2, 26, 1), row_of(depot.tea, 0, 0, 0)])
    wait(18h)
    van.start(tuesday)
    expect van.left(date: tuesday) == ["Shampoo: 2 cartons + 26 strips + 1 sachet"]

    // The carton that was opened without need is used up before any other.
    van.sell(depot.shampoo, 25, :strip, date: tuesday)
    expect van.left(date: tuesday) == ["Shampoo: 2 cartons + 1 strip + 1 sachet"]
  })
}

test "a van can be loaded the evening before, but its sales wait for midnight in India" {
  play(() => {
    depot = loaded_depot()
    van = depot.van_1
    van.close_as_booked()
    expect van.start(monday) fails _
    van.start(tuesday)
    van.load([row_of(depot.tea, 1, 0, 0)], date: tuesday)

    wait(9h + 25m)
    expect van.sell(depot.tea, 1, :carton, date: tuesday) fails e
      and e.message == "That day hasn't come yet."
    expect van.close_as_booked(date: tuesday) fails e and e.message.contains("before it has come")
    wait(10m)
    van.sell(depot.tea, 1, :carton, date: tuesday)
    expect van.left(date: tuesday)[1] == "Tea: 2 cartons"
  })
}

test "a day that nobody closed stays open, and no other can start until it's closed" {
  play(() => {
    depot = loaded_depot()
    van = depot.van_1
    wait(48h)
    wednesday = tuesday.plus_days(1) else never
    van.sell(depot.tea, 1, :carton)
    expect van.start(wednesday) fails e and e.message.contains("still open")
    van.close_as_booked()
    expect van.start(tuesday) fails e and e.message.contains("isn't the van's next day")
    van.start(wednesday)
    expect van.left(date: wednesday)[1] == "Tea: 1 carton"
  })
}

// ## Cartons that were opened for cancelled sales

// What Past days says of Van 1's latest closed day.
fn cartons_blamed(depot: Depot) -> Int {
  depot.kiran.send(Server.history.month(none)).days[0].tally.needless_cartons
}

test "a carton is pointed out if a cancelled sale had taken the loose goods that would have done" {
  play(() => {
    depot = loaded_depot()
    van = depot.van_1
    van.sell(depot.shampoo, 2, :strip)
    cancelling = van.cancelling_newest()
    van.sell(depot.shampoo, 1, :strip)
    depot.ravi.send(cancelling)
    expect van.left()[0] == "Shampoo: 2 cartons + 25 strips + 5 sachets"
    van.close_as_booked()
    expect cartons_blamed(depot) == 1
  })
}

test "a carton that was opened for a cancelled sale isn't hidden by an unload or a lost sachet" {
  play(() => {
    depot = loaded_depot()
    van = depot.van_1
    van.sell(depot.tea, 1, :strip)
    van.cancel_newest()
    if each(false, true) {
      van.unload([row_of(depot.tea, 0, 5, 0)])
      van.close_as_booked()
    } else {
      van.close([row_of(depot.shampoo, 3, 2, 5), row_of(depot.tea, 1, 4, 11)])
    }

    expect cartons_blamed(depot) == 1
  })
}

test "nobody is blamed for a carton that a sale needed, though loose strips were loaded later" {
  play(() => {
    depot = loaded_depot()
    van = depot.van_1
    van.sell(depot.tea, 1, :strip, shop: "The wrong shop")
    van.cancel_newest()
    van.sell(depot.tea, 1, :strip)
    van.load([row_of(depot.tea, 0, 2, 0)])
    van.close_as_booked()
    expect cartons_blamed(depot) == 0
  })
}

test "a carton that was opened for a cancelled sale is pointed out, unless it was needed later" {
  play(() => {
    depot = loaded_depot()
    van = depot.van_1
    van.sell(depot.shampoo, 3, :strip)
    van.cancel_newest()
    (strips, blamed) = each((2, 1), (3, 0))
    van.sell(depot.shampoo, strips, :strip)
    van.close_as_booked()
    expect cartons_blamed(depot) == blamed
  })
}

test "a carton that was opened for a cancelled sale is pointed out late in a long day"
    with test_tabs {
  play(() => {
    depot = loaded_depot()
    van = depot.van_1
    van.load([row_of(depot.tea, 0, 2, 0)])
    for _ in 0..24 { van.sell(depot.tea, 1, :sachet) }
    expect van.left()[1] == "Tea: 2 cartons"
    van.sell(depot.tea, 1, :strip)
    van.cancel_newest()

    tab = open_count(depot)
    tab.click("Shampoo is as in the book")
    type_count(tab, "Tea", 1, 5, 0)
    tab.type(cash_field, "216")
    found = "1 carton opened without need, for a cancelled sale"
    expect tab.texts(css(".remarks li")) == ["Matches the book", found, "Matches the book"]
    expect last_question(tab) == ["1 carton opened without need", no_way_back, "Tea", found]
    expect_closed_with(tab, ["1 carton opened without need"])
  })
}

type Few = Int where 0 <= it <= 4

type Step =
  | sell_strips(Few)
  | sell_sachets(Few)
  | sell_carton
  | cancel(nth: Few)
  | load(strips: Few)
  | unload(strips: Few)

// Does this to Van 1's tea on Tuesday, as far as it can be done.
fn take_step(depot: Depot, step: Step) {
  left = depot.van_1.book(date: tuesday).lines[1].line.left
  match step {
    :sell_strips(few) => depot.van_1.sell(depot.tea, few + 1, :strip, date: tuesday)
    :sell_sachets(few) => depot.van_1.sell(depot.tea, 1 + few * 7, :sachet, date: tuesday)
    :sell_carton => depot.van_1.sell(depot.tea, 1, :carton, date: tuesday)
    :cancel(nth) => {
      standing = depot.van_1.standing_sales(date: tuesday)
      if standing.is_empty() { return }
      depot.ravi.send(depot.van_1.cancelling(standing[nth % standing.size], date: tuesday))
    }
    :load(strips) => depot.van_1.load([row_of(depot.tea, 0, strips, 1)], date: tuesday)
    :unload(strips) => {
      row = row_of(depot.tea, 0, min(strips, left.strips), left.sachets)
      if row.stock().is_empty() { return }
      depot.van_1.unload([row], date: tuesday)
    }
  }
}

// The fewest cartons of tea that could have been opened to give the shops what they kept. This
// tries opening a carton, and not opening one, before every sale.
fn fewest_cartons(loose: Int, movements: [ShownMovement]) -> Int? {
  first = movements.first() else return 0
  rest = movements[1..]
  match first {
    :load(goods) => fewest_cartons(loose + goods.strips * 12 + goods.sachets, rest)
    :unload(goods) => fewest_cartons(max(0, loose - goods.strips * 12 - goods.sachets), rest)
    :sale(sale) if sale.cancelled is not none => fewest_cartons(loose, rest)
    :sale(sale) => [0, 1]
      .filter_map(opened => {
        still_loose =
          loose + opened * 60 - sale.handover.goods.strips * 12 - sale.handover.goods.sachets
        if still_loose < 0 { none } else { opened + try fewest_cartons(still_loose, rest) }
      })
      .min()
  }
}

test "whatever happens in a day, the cartons pointed out are those that the shops didn't need" (
  strips_brought_forward: Few,
  steps: [Step; 10],
) {
  set_time_limit(3m)
  play(() => {
    depot = loaded_depot()
    van = depot.van_1
    more = row_of(depot.tea, 20, strips_brought_forward, 0)
    van.load([more])
    van.close_as_booked()
    wait(18h)
    van.start(tuesday)
    for step in steps { take_step(depot, step) }
    van.close_as_booked(date: tuesday)

    entries = van.entries(date: tuesday).reversed()
    needed = fewest_cartons(strips_brought_forward * 12, entries.map(entry => entry.movement))
    opened = van.book(date: tuesday).lines[1].line.opened.cartons
    expect needed == opened - cartons_blamed(depot)
    expect needed == depot.kiran.send(Server.history.month(none)).days[0].cartons_opened_for_sales
  })
}

// ## Through the page

test "the evening sheet shows what should be left, and then what the count found" with test_tabs {
  play(() => {
    depot = loaded_depot()
    van = depot.van_1
    van.sell(depot.shampoo, 3, :strip)
    van.sell(depot.shampoo, 6, :sachet)
    van.sell(depot.tea, 1, :carton)
    tab = depot.ravi.open_tab("/")
    tab.click("Evening")
    expect tab.texts(css("th")) == [
      "Product", "Brought forward", "Loaded", "Handed over", "Opened in the book", "Should be left",
    ]
    expect tab.texts(css("tr[aria-rowindex='2'] td")) == [
      "Shampoo",
      "–",
      "3 cartons 2 strips 5 sachets",
      "3 strips 6 sachets",
      "1 carton 1 strip",
      "2 cartons 22 strips 15 sachets",
    ]

    van.unload([row_of(depot.shampoo, 0, 2, 0)])
    van.close([row_of(depot.shampoo, 1, 42, 15), row_of(depot.tea, 1, 0, 0)])
    wait(15s)
    expect tab.is_visible("Closed by kiran at 2:30 pm. No more sales can be added.")
    expect tab.texts(css(".findings b, .remarks li"))
      == ["Shampoo", "1 carton opened without need", "Short by 32 sachets (2 strips), worth ₹28.00"]
    expect tab.texts(css("tr[aria-rowindex='2'] td"))[3..] == [
      "2 strips",
      "3 strips 6 sachets",
      "1 carton 1 strip",
      "2 cartons 20 strips 15 sachets",
      "1 carton 42 strips 15 sachets",
    ]
    expect tab.texts(css(".differs")) == ["1 carton 42 strips 15 sachets"]

    tab.click("Stock")
    expect tab.texts(css(".tile"))[..2] == ["1 carton", "42 strips"]
      and not tab.is_visible("Sell Tea")
    tab.click("Entries")
    expect tab.is_visible("Sold 1 carton")
      and not tab.is_visible("Cancel Bill 3, which has 1 carton of Tea")
  })
}

test "a salesperson who is entering a sale as the day closes is told why it wasn't saved"
    with test_tabs {
  play(() => {
    depot = loaded_depot()
    tab = depot.ravi.open_tab("/")
    tab.click("Sell Tea")
    tab.set_network(:late_request(2s))
    tab.click("Record the bill")
    depot.van_1.close_as_booked()
    wait(4s)
    expect tab.has_text(css("body"), closed)
    expect depot.van_1.left()[1] == "Tea: 2 cartons"
  })
}

const cash_field = "Cash handed in, ₹"

fn open_count(depot: Depot) -> BrowserTab {
  tab = depot.kiran.open_tab("/vans/{depot.van_1.id}/{monday}")
  tab.click("Count and close")
  tab
}

test "the storekeeper is shown what's wrong as they count, and closes the day" with test_tabs {
  play(() => {
    depot = loaded_depot()
    van = depot.van_1
    van.sell(depot.tea, 2, :strip)
    tab = open_count(depot)
    expect tab.texts(css(".sheet-row p")) == [
      "Should be left: 3 cartons + 2 strips + 5 sachets",
      "Should be left: 1 carton + 3 strips",
      "Due: ₹215.00",
    ]
    tab.click("Shampoo is as in the book")
    tab.click("Close the day")
    expect tab.is_visible("Tea hasn't been counted. If there's none left, enter 0.")

    tab.type("Cartons of Tea", "3")
    expect tab.texts(css(".remarks li"))
      == ["Matches the book", "More sealed packs than the van was given"]
    tab.type("Cartons of Tea", "0")
    tab.type("Strips of Tea", "7")
    tab.type("Sachets of Tea", "10")
    expect tab.texts(css(".remarks li"))[1..] == [
      "1 carton opened without need",
      "1 strip opened without need",
      "Short by 2 sachets, worth ₹18.50",
    ]

    tab.type(cash_field, "215")
    tab.type("Note, if you like", "Rain got in")
    expect last_question(tab)[..3]
      == ["1 carton opened without need", "1 product short", no_way_back]
    tab.click("Not yet")
    expect van.book().closing is none
    tab.click("Close the day")
    tab.click("Close it")
    expect tab.has_text(css(".day-notice"), "Note: “Rain got in”") and not tab.is_visible("Load")
    expect van.book().lines.map(it => it.line.on_van().text())
      == ["3 cartons + 2 strips + 5 sachets", "7 strips + 10 sachets"]
  })
}

test "a sale that comes in during the count stops the closing until it has been seen"
    with test_tabs {
  play(() => {
    depot = loaded_depot()
    tab = open_count(depot)
    tab.click("Shampoo is as in the book")
    tab.click("Tea is as in the book")
    tab.click("Close the day")
    depot.van_1.sell(depot.tea, 1, :carton)
    wait(each(0s, 15s))
    tab.click("Close it")
    expect tab.has_text(css("form"), "changed") and depot.van_1.book().closing is none
    expect tab.is_visible("Should be left: 1 carton")
      and tab.is_visible("Over by 60 sachets (1 carton)")

    tab.type("Cartons of Tea", "1")
    tab.type(cash_field, "520")
    tab.click("Close the day")
    tab.click("Close it")
    expect tab.is_visible("The count matched the book, and nothing was opened without need.")
  })
}

test "a carton that the book opened for a mistyped sale can be counted as sealed" with test_tabs {
  play(() => {
    depot = loaded_depot()
    van = depot.van_1
    van.sell(depot.shampoo, 1, :strip)
    van.sell(depot.tea, 1, :strip)
    van.cancel_newest()
    van.close([row_of(depot.shampoo, 3, 2, 5), row_of(depot.tea, 2, 0, 0)])
    expect depot.ravi.open_tab("/").texts(css(".remarks li")) == [
      "1 more whole strip than the book expects",
      "Over by 16 sachets (1 strip)",
      "1 more sealed carton than the book expects",
    ]
  })
}

test "a storekeeper's form says why it can't be used" with test_tabs {
  play(() => {
    depot = loaded_depot()
    address = "/vans/{depot.van_1.id}/{monday}/{each("count", "unload")}"
    expect depot.ravi.open_tab(address).is_visible("Only a storekeeper can do that.")
    expect depot.sita.open_tab(address).is_visible("That isn't your van.")
    depot.van_1.close_as_booked()
    expect depot.kiran.open_tab(address).is_visible("This day has been closed.")
  })
}

// ## Summing up a count

fn type_count(tab: BrowserTab, product: Str, cartons: Int, strips: Int, sachets: Int) {
  tab.type("Cartons of {product}", "{cartons}")
  tab.type("Strips of {product}", "{strips}")
  tab.type("Sachets of {product}", "{sachets}")
}

const no_way_back = "A closed day takes no more sales, and can't be opened again."

// Presses Close the day, and returns the lines of the question below its title.
fn last_question(tab: BrowserTab) -> List<Text> {
  tab.click("Close the day")
  tab.texts(css("dialog li, dialog p, dialog b"))
}

// Answers the question, and checks how the van's card and Past days then sum up the day.
fn expect_closed_with(tab: BrowserTab, serious: List<Text>, mild: List<Text> = []) {
  tab.click("Close it")
  for screen in ["Vans", "Past days"] {
    tab.click(screen)
    expect tab.texts(css(".remarks .danger")) == serious
    expect tab.texts(css(".remarks li:not(.danger)")) == mild
  }
}

test "a mistyped 50,000 sachets is a serious finding, and the question names the product"
    with test_tabs {
  play(() => {
    tab = open_count(loaded_depot())
    type_count(tab, "Shampoo", 3, 2, 50_000)
    tab.click("Tea is as in the book")
    expect last_question(tab)
      == ["1 product over", no_way_back, "Shampoo", "Over by 49,995 sachets"]
    expect tab.texts(css(".verdict .danger")) == ["Over by 49,995 sachets"]
    expect_closed_with(tab, ["1 product over"])
  })
}

test "a count that turns loose goods into a sealed carton is serious, and is still accepted"
    with test_tabs {
  play(() => {
    depot = loaded_depot()
    van = depot.van_1
    van.sell(depot.tea, 1, :sachet)
    tab = open_count(depot)
    tab.click("Shampoo is as in the book")
    type_count(tab, "Tea", 2, 0, 0)
    tab.type(cash_field, "9")
    sealed = "1 more sealed carton than the book expects"
    expect last_question(tab)
      == ["1 product over", sealed, no_way_back, "Tea", sealed, "Over by 1 sachet"]
    expect tab.texts(css(".verdict .danger")) == [sealed, "Over by 1 sachet"]
    expect_closed_with(tab, ["1 product over", sealed])

    van.start(tuesday)
    expect van.left(date: tuesday)[1] == "Tea: 2 cartons"
  })
}

test "a product can count under several findings, which come in a fixed order" with test_tabs {
  play(() => {
    tab = open_count(loaded_depot())
    type_count(tab, "Shampoo", 2, 26, 9)
    type_count(tab, "Tea", 1, 4, 0)
    expect last_question(tab) == [
      "2 cartons opened without need",
      "1 product short",
      "1 product over",
      no_way_back,
      "Shampoo",
      "1 carton opened without need",
      "Over by 4 sachets",
      "Tea",
      "1 carton opened without need",
      "Short by 12 sachets (1 strip), worth ₹107.50",
    ]
    expect_closed_with(tab, ["2 cartons opened without need", "1 product short", "1 product over"])
  })
}

test "a torn strip is a smaller difference, and the question names no product" with test_tabs {
  play(() => {
    tab = open_count(loaded_depot())
    type_count(tab, "Shampoo", 3, 1, 21)
    tab.click("Tea is as in the book")
    expect last_question(tab) == ["1 smaller difference", no_way_back]
    expect tab.count(css("dialog .danger")) == 0
    expect_closed_with(tab, [], mild: ["1 smaller difference"])
  })
}

test "a cancelled sale's carton that's found sealed is neither over nor opened" with test_tabs {
  play(() => {
    depot = loaded_depot()
    depot.van_1.sell(depot.tea, 1, :strip)
    depot.van_1.cancel_newest()
    tab = open_count(depot)
    tab.click("Shampoo is as in the book")
    type_count(tab, "Tea", 2, 0, 0)
    sealed = "1 more sealed carton than the book expects"
    expect last_question(tab) == [sealed, no_way_back, "Tea", sealed]
    expect_closed_with(tab, [sealed])
  })
}

test "the question gives just the serious findings, in the words of each product's row"
    with test_tabs {
  play(() => {
    tab = open_count(loaded_depot())
    type_count(tab, "Shampoo", 3, 1, 22)
    type_count(tab, "Tea", 4, 0, 0)
    expect last_question(tab) == [
      "2 products over",
      "2 more sealed cartons than the book expects",
      no_way_back,
      "Shampoo",
      "Over by 1 sachet",
      "Tea",
      "More sealed packs than the van was given",
    ]
  })
}

test "the question's buttons are in view on a phone, however many products it names"
    with test_tabs {
  set_time_limit(2m)
  play(() => {
    depot = loaded_depot()
    van = depot.van_1
    for size in 1..=20 {
      name = "NeemAntiDandruffShampooWithConditionerAndAloeVera{size}ml"
      id = add_product(depot.kiran, name)
      van.load([row_of(id, 1, 0, 0)])
    }

    tab = open_count(depot)
    tab.resize(340, 560)
    for named in van.book().lines { tab.type("Sachets of {named.product}", "1") }
    question = last_question(tab).join(": ")
    expect van.book().lines.all(named => question.contains("{named.product}: Short by"))
    expect not tab.overflows_horizontally(css("html"))
      and not tab.overflows_horizontally(css("dialog .detail"))
    for target in [css("dialog h2"), "Not yet", "Close it"] {
      box = tab.bounding_box(target)
      expect box.y >= 0.0 and box.y + box.height <= 560.0
    }

    expect_closed_with(tab, ["22 products short"])
  })
}

test "Enter, Escape and Back all leave the day open, and the question can be asked again"
    with test_tabs {
  play(() => {
    depot = loaded_depot()
    tab = open_count(depot)
    type_count(tab, "Shampoo", 3, 2, 5)
    type_count(tab, "Tea", 2, 0, 0)
    tab.click("Close the day")
    key = each("enter", "escape", none)
    if key is some(name) { tab.press(name) } else { tab.back() }
    expect not tab.is_visible("Close it") and depot.van_1.book().closing is none

    if key is none {
      tab.click("Count and close")
      type_count(tab, "Shampoo", 3, 2, 5)
      type_count(tab, "Tea", 2, 0, 0)
    }

    tab.click("Close the day")
    expect_closed_with(tab, [], mild: ["Matches the book"])
  })
}

// ## The evening's cash

const no_cash = "Enter the cash that was handed in. If there was none, enter 0."

test "cash that's short is a serious finding, and doesn't carry over" with test_tabs {
  play(() => {
    depot = depot_with_bills()
    van = depot.van_1
    expect van.left() == ["Shampoo: 1 carton + 24 strips + 1 sachet", "Tea: 2 strips"]
    tab = open_count(depot)
    tab.click("Shampoo is as in the book")
    type_count(tab, "Tea", 0, 1, 0)
    tab.click("Close the day")
    expect tab.is_visible(no_cash) and not tab.is_visible("Close it")
    for typed in ["-1", "550.001"] {
      tab.type(cash_field, typed)
      tab.click("Close the day")
      expect tab.count(css(".field-error")) == 1 and not tab.is_visible("Close it")
    }

    tab.type(cash_field, "550")
    found: List<Text> = ["1 carton opened without need", "1 product short", "Cash short by ₹17.00"]
    expect last_question(tab)[..4] == found + [no_way_back]
    expect_closed_with(tab, found)
    expect van.sell(depot.tea, 1, :strip) fails e and e.message == closed
    expect depot.ravi.send(Server.bills.cancel(van.id, monday, 1)) fails e and e.message == closed

    phone = depot.ravi.open_tab("/")
    expect phone.texts(css(".remarks li"))[1..]
      == ["Short by 12 sachets (1 strip), worth ₹107.50", "Cash short by ₹17.00"]
    expect phone.texts(css(".takings dd"))
      == ["₹1,194.50", "₹567.00", "₹520.00", "₹107.50", "₹550.00"]

    tab.close()
    phone.close()
    wait(18h)
    van.start(tuesday)
    expect van.book(date: tuesday).takings == Takings {}
    expect depot.ravi.send(van.selling(depot.tea, 1, :strip, date: tuesday)) == 1
  })
}

test "the cash may be blank only if none is due" {
  play(() => {
    depot = loaded_depot()
    van = depot.van_1
    payment = each(billing.Payment.cash, :upi, :credit)
    _ = depot.ravi.send(van.selling(depot.tea, 2, :carton, shop: "Patil", payment: payment))
    counts = [row_of(depot.shampoo, 3, 2, 5)]
    if payment is :cash {
      expect depot.kiran.send(van.closing(counts, none)) fails e and e.message == no_cash
    }

    depot.kiran.send(van.closing(counts, if payment is :cash { 0 } else { none }))
    expect van.book().closing?.cashing?.surplus() == if payment is :cash { -1_040_00 } else { 0 }
  })
}

test "a bill that's made and then cancelled during the count stops the closing" {
  play(() => {
    depot = loaded_depot()
    van = depot.van_1
    closing = van.closing_as_booked()
    van.sell(depot.tea, 1, :carton)
    van.cancel_newest()
    expect depot.kiran.send(closing) fails e and e.code == "changed_elsewhere"
  })
}

test "a cash bill that's redone by UPI during the count stops the closing" with test_tabs {
  play(() => {
    depot = loaded_depot()
    van = depot.van_1
    van.sell(depot.tea, 1, :carton)
    tab = open_count(depot)
    tab.click("Shampoo is as in the book")
    tab.click("Tea is as in the book")
    tab.type(cash_field, "520")
    expect last_question(tab) == ["The count matches the book.", no_way_back]
    van.cancel_newest()
    expect depot.ravi.send(van.selling(depot.tea, 1, :carton, payment: :upi)) == 2
    wait(each(0s, 15s))
    tab.click("Close it")
    expect tab.has_text(css("form"), "changed") and van.book().closing is none
    expect tab.is_visible("Due: ₹0.00") and tab.is_visible("Cash over by ₹520.00")

    tab.type(cash_field, "5")
    expect last_question(tab) == ["Cash over by ₹5.00", no_way_back]
    expect_closed_with(tab, ["Cash over by ₹5.00"])
  })
}

test "the cash comes after extra sealed cartons, and just before smaller differences"
    with test_tabs {
  play(() => {
    depot = loaded_depot()
    depot.van_1.sell(depot.tea, 1, :strip)
    depot.van_1.cancel_newest()
    tab = open_count(depot)
    type_count(tab, "Shampoo", 3, 1, 21)
    type_count(tab, "Tea", 2, 0, 0)
    tab.type(cash_field, "0.01")
    expect last_question(tab)[..4] == [
      "1 more sealed carton than the book expects",
      "Cash over by ₹0.01",
      "1 smaller difference",
      no_way_back,
    ]
  })
}

test "a day matches when its rounded bills are handed in" with test_tabs {
  play(() => {
    depot = loaded_depot()
    _ = depot.ravi.send(depot.patils_order())
    tab = open_count(depot)
    tab.click("Shampoo is as in the book")
    tab.click("Tea is as in the book")
    tab.type(cash_field, "567")
    expect tab.is_visible("Due: ₹567.00")
    tab.click("Close the day")
    expect_closed_with(tab, [], mild: ["Matches the book"])
    expect tab.texts(css(".money dd")) == ["₹567.00", "₹0.00", "₹0.00"]
    expect tab.texts(css("tbody td:nth-child(4)")) == ["₹567.00"]
  })
}

test "the question has each serious finding on a line of its own, and marks it" with test_tabs {
  play(() => {
    depot = loaded_depot()
    _ = depot.ravi.send(depot.patils_order())
    tab = open_count(depot)
    tab.type("Cartons of Shampoo", "2")
    tab.click("Tea is as in the book")
    tab.type(cash_field, "566.60")
    (goods, cash, worth) =
      ("1 product short", "Cash short by ₹0.40", "Short by 1 sachet, worth ₹0.90")
    expect last_question(tab) == [goods, cash, no_way_back, "Shampoo", worth]
    expect tab.texts(css("dialog .danger")) == [goods, cash, worth]
    lines = tab.bounding_boxes(css("dialog li"))
    expect lines[0].y + lines[0].height <= lines[1].y
    expect_closed_with(tab, [goods, cash])
  })
}

// ## What a shortage is worth

const doubled = Prices { carton: 640, strip: 28, sachet: 1.80 }

test "a shortage says what it's worth, which isn't cash due and doesn't follow later prices"
    with test_tabs {
  play(() => {
    depot = loaded_depot()
    tab = open_count(depot)
    type_count(tab, "Shampoo", 2, 1, 2)
    tab.click("Tea is as in the book")
    short = "Short by 403 sachets, worth ₹336.70"
    expect tab.texts(css(".remarks .danger")) == [short]
    expect last_question(tab) == ["1 product short", no_way_back, "Shampoo", short]
    expect_closed_with(tab, ["1 product short"])

    depot.reprice(depot.shampoo, doubled)
    expect depot.ravi.open_tab("/").texts(css(".remarks li")) == [short]
  })
}

test "a shortage goes by the prices as the day is closed, if there are any then" with test_tabs {
  play(() => {
    depot = loaded_depot()
    closing =
      depot.van_1.closing([row_of(depot.shampoo, 2, 1, 2), row_of(depot.tea, 2, 0, 0)], none)
    (prices, worth) = each((some(doubled), ", worth ₹673.40"), (none, ""))
    depot.reprice(depot.shampoo, prices)
    depot.kiran.send(closing)
    depot.reprice(depot.shampoo, Prices { ..doubled, carton: 1 })
    expect depot.ravi.open_tab("/").texts(css(".remarks li")) == ["Short by 403 sachets{worth}"]
  })
}
