import tasks
import test_tabs { BrowserTab, css }
import server/scenarios { anonymous, kill, start, wait }
import ../share/billing { NewItem, Offer }
import ../share/money { Prices, shampoo_prices, tea_prices }
import ../share/packs { Stock }
import ./days
import ./helpers/depot { loaded_depot, new_depot }
import ./helpers/sample_products { add_product }
import ./helpers/screens { add_item }
import ./helpers/test_van { monday, row_of }
import ./main { play }

with scenarios

const as_loaded: List<Text> = ["Shampoo: 3 cartons + 2 strips + 5 sachets", "Tea: 2 cartons"]
const after_patil: List<Text> = ["Shampoo: 2 cartons + 1 sachet", "Tea: 1 carton + 3 strips"]

test "a van's loose goods are finished before each pack is opened" {
  play(() => {
    depot = loaded_depot()
    van = depot.van_1
    van.sell(depot.shampoo, 5, :sachet)
    expect van.left()[0] == "Shampoo: 3 cartons + 2 strips"
    van.sell(depot.shampoo, 1, :sachet)
    expect van.left()[0] == "Shampoo: 3 cartons + 1 strip + 15 sachets"
    van.sell(depot.shampoo, 2, :strip)
    expect van.left()[0] == "Shampoo: 2 cartons + 23 strips + 15 sachets"
    van.sell(depot.shampoo, 2, :carton)
    expect van.left() == ["Shampoo: 23 strips + 15 sachets", "Tea: 2 cartons"]
  })
}

test "a van can't sell more than it has" {
  play(() => {
    depot = loaded_depot()
    expect depot.van_1.sell(depot.tea, 121, :sachet) fails e
      and e.message == "There isn't enough Tea. The van has 2 cartons."
  })
}

test "a page can't have a carton opened by saying that there's nothing loose" {
  play(() => {
    depot = loaded_depot()
    van = depot.van_1
    var item = van.item(depot.shampoo, Stock { strips: 1 })
    item.seen.stock = Stock { cartons: 3 }
    expect depot.ravi.send(van.billing([item])) fails e and e.code == "changed_elsewhere"
    expect van.left()[0] == "Shampoo: 3 cartons + 2 strips + 5 sachets"
  })
}

test "only the van's own salesperson sells from it, and only while it's theirs" {
  play(() => {
    depot = loaded_depot()
    selling = depot.van_1.selling(depot.tea, 1, :carton)
    expect anonymous().send(selling) fails e and e.kind is :signed_out
    expect depot.sita.send(selling) fails e and e.message == "That isn't your van."
    expect depot.sita.send(Server.days.book(depot.van_1.id, monday)) fails e
      and e.kind is :not_found
    expect depot.kiran.send(selling) fails e
      and e.message == "Only the van's own salesperson can do that."

    depot.van_2.update(van => van.salesperson_id = none)
    depot.van_1.update(van => van.salesperson_id = depot.sita_id)
    expect depot.ravi.send(selling) fails e and e.message == "That isn't your van."
    expect depot.sita.send(selling) == 1
    expect depot.van_1.left()[1] == "Tea: 1 carton"
  })
}

test "of several sales at once that were each told to open a carton, only one does" {
  play(() => {
    depot = loaded_depot()
    simulate(only: [], () => {
      selling = depot.van_1.selling(depot.tea, 1, :strip)
      replies = tasks.map_index(4, _ => depot.ravi.post_call(selling))
      expect replies.count(reply => reply.status() == 200) == 1
      expect depot.van_1.left()[1] == "Tea: 1 carton + 4 strips"
    })
  })
}

test "a bill is saved whole and once, even if the server crashes or its disk fails" {
  play(() => {
    depot = loaded_depot()
    van = depot.van_1
    (same_call, selling) =
      (depot.ravi.with_header("idempotency-key", "first-sale"), depot.patils_order())
    _ = simulate(() => same_call.post_call(selling))
    expect van.left() == as_loaded or van.left() == after_patil
    expect same_call.send(selling) == 1
    kill()
    start([])
    expect same_call.send(selling) == 1
    expect van.left() == after_patil
  })
}

test "a van remembers the shops of its last seven days" {
  play(() => {
    depot = loaded_depot()
    van = depot.van_1
    var date = monday
    for day in 1..=8 {
      van.sell(depot.tea, 1, :sachet, shop: "Shop {day}", date: date)
      if day == 8 { break }
      van.close_as_booked(date: date)
      wait(24h)
      date = date.plus_days(1) else never
      van.start(date)
    }

    expect depot.ravi.send(Server.sales.recent_shops(van.id))
      == ["Shop 8", "Shop 7", "Shop 6", "Shop 5", "Shop 4", "Shop 3", "Shop 2"]
  })
}

// ## Bills

test "a bill has several products, each in any mix of units" {
  play(() => {
    depot = loaded_depot()
    expect depot.ravi.send(depot.patils_order()) == 1
    expect depot.van_1.bill_text(1) == [
      "Shampoo: opened nothing, gave 1 carton + 2 strips + 4 sachets, ₹351.60",
      "Tea: opened 1 carton, gave 2 strips, ₹215.00",
      "₹567.00",
    ]
    expect depot.van_1.left() == after_patil
  })
}

test "a shop pays for the units that it ordered, whatever is handed over" {
  play(() => {
    depot = loaded_depot()
    van = depot.van_1
    _ = depot.ravi.send(van.billing([
      van.item(depot.tea, Stock { strips: 4, sachets: 12 }),
      van.item(depot.shampoo, Stock { sachets: 20 }),
    ]))
    expect van.bill_text(1) == [
      "Tea: opened nothing, gave 1 carton, ₹541.00",
      "Shampoo: opened nothing, gave 1 strip + 4 sachets, ₹18.00",
      "₹559.00",
    ]

    van.load([row_of(depot.tea, 1, 7, 0)])
    _ = depot.ravi.send(van.billing([van.item(depot.tea, Stock { cartons: 1, strips: 6 })]))
    expect van.bill_text(2)
      == ["Tea: opened nothing, gave 1 carton + 6 strips, ₹1,165.00", "₹1,165.00"]
    expect van.left()[1] == "Tea: 1 carton + 1 strip"
  })
}

test "loose goods go before a carton that nobody ordered, even if a strip then goes as sachets" {
  play(() => {
    depot = loaded_depot()
    van = depot.van_1
    van.load([row_of(depot.shampoo, 0, 21, 11)])
    van.sell(depot.shampoo, 24, :strip)
    expect van.bill_text(1)
      == ["Shampoo: opened nothing, gave 23 strips + 16 sachets, ₹336.00", "₹336.00"]
    expect van.left()[0] == "Shampoo: 3 cartons"
  })
}

test "a bad bill is refused whole, and takes no number" {
  play(() => {
    depot = loaded_depot()
    van = depot.van_1
    (some_shampoo, some_tea) =
      (van.item(depot.shampoo, Stock { strips: 1 }), van.item(depot.tea, Stock { strips: 1 }))
    too_much = van.item(depot.tea, Stock { cartons: 2, sachets: 1 })
    expect depot.ravi.send(van.billing([some_shampoo, too_much])) fails e
      and e.message == "There isn't enough Tea. The van has 2 cartons."
    expect depot.ravi.send(van.billing([])) fails e
      and e.message == "A bill needs at least one item."
    expect depot.ravi.send(van.billing([some_tea, some_shampoo, some_tea])) fails e
      and e.message == "A product can be on a bill only once."
    for shop in ["", " ", "\u{a0}\u{200b}"] {
      expect depot.ravi.send(van.billing([some_tea], payment: :credit, shop: shop)) fails e
        and e.message == "A bill on credit needs the shop's name."
    }

    // An order's type rules out an item of nothing, so this one is written by hand.
    var of_nothing = depot.ravi.new_call(van.billing([some_tea]))
    of_nothing.body = of_nothing.body.replace(`"strips":1`, `"strips":0`)
    expect of_nothing.send().contains("Enter how many the shop wants.")

    expect van.left() == as_loaded
    expect depot.ravi.send(van.billing([some_tea], payment: :credit, shop: "Balaji")) == 1
  })
}

test "a bill for too much of two products names both" {
  play(() => {
    depot = loaded_depot()
    van = depot.van_1
    nine = Stock { cartons: 9 }
    items = [van.item(depot.shampoo, nine), van.item(depot.tea, nine)]
    expect depot.ravi.send(van.billing(items)) fails e
      and e.message
        == "There isn't enough Shampoo. The van has 3 cartons + 2 strips + 5 sachets. There isn't enough Tea. The van has 2 cartons."
  })
}

type Fault = all_there_is | too_much | out_of_date | never_loaded

test "whatever is wrong with a bill's items, the refusal names each of those, and no other" {
  play(() => {
    depot = new_depot()
    van = depot.van_1
    van.start(monday)
    var items = List<NewItem>(), at_fault = List<Text>()
    (names, carton) = (["Chai", "Oil", "Soap"], Stock { cartons: 1 })
    for name in names {
      fault = each(Fault.all_there_is, :too_much, :out_of_date, :never_loaded)
      id = add_product(depot.kiran, name)
      if fault is not :never_loaded { van.load([row_of(id, 1, 0, 0)]) }
      if fault is not :all_there_is { at_fault.push(name) }
      items.push(NewItem {
        product_id: id,
        order: Stock { ..carton, sachets: Int(fault is :too_much) },
        seen: Offer {
          stock: carton,
          prices: if fault is :out_of_date { none } else { tea_prices },
        },
      })
    }

    reply = depot.ravi.post_call(van.billing(items))
    expect names.filter(name => reply.contains(name)).join(" ") == at_fault.join(" ")
    expect van.book().takings.bills_made == Int(at_fault.is_empty())
  })
}

test "a bill is refused if a price has changed on its way, and earlier bills stay as they were" {
  play(() => {
    depot = loaded_depot()
    van = depot.van_1
    van.sell(depot.tea, 1, :strip)
    as_shown = van.selling(depot.tea, 1, :strip)
    depot.reprice(depot.tea, Prices { ..tea_prices, strip: 110 })
    expect depot.ravi.send(as_shown) fails e
      and e.message == "The prices of Tea have just changed. Check the bill, and try again."
    expect depot.ravi.send(van.selling(depot.tea, 1, :strip)) == 2
    expect van.bill_text(1) == ["Tea: opened 1 carton, gave 1 strip, ₹107.50", "₹108.00"]
    expect van.bill_text(2)[1] == "₹110.00"
    expect van.book().takings.cash == 218_00
  })
}

test "bills that arrive together get numbers of their own" {
  play(() => {
    depot = loaded_depot()
    both = [
      depot.van_1.selling(depot.tea, 1, :carton),
      depot.van_1.selling(depot.shampoo, 1, :carton),
    ]
    simulate(only: [], () => {
      expect tasks.map_index(2, i => depot.ravi.send(both[i])).sorted() == [1, 2]
    })
  })
}

// ## Through the page

fn advice_for(tab: BrowserTab, quantity: Str, unit: Str) -> List<Text> {
  tab.type("How many", quantity)
  tab.click(unit)
  tab.texts(css(".advice li, .advice p"))
}

test "the salesperson is told what to open and what to hand over" with test_tabs {
  play(() => {
    tab = loaded_depot().ravi.open_tab("/")
    tab.click("Sell Shampoo")
    expect advice_for(tab, "20", "Sachets") == [
      "Don't open anything",
      "Hand over 1 strip + 4 sachets",
      "That leaves 3 cartons + 1 strip + 1 sachet.",
    ]
    expect advice_for(tab, "3", "Strips")
      == ["Open 1 carton", "Hand over 3 strips", "That leaves 2 cartons + 23 strips + 5 sachets."]
    expect advice_for(tab, "4", "Cartons")
      == ["There isn't enough Shampoo on the van for 4 cartons."]
    expect tab.is_disabled("Record the bill")
    expect advice_for(tab, each("", "0", "1.5"), "Strips") == ["Enter how many the shop wants."]
    expect advice_for(tab, "39", "Sachets") == [
      "Open 1 carton",
      "Open 1 strip",
      "Hand over 2 strips + 7 sachets",
      "That leaves 2 cartons + 23 strips + 14 sachets.",
    ]

    tab.click("One more")
    tab.click("Record the bill")
    expect tab.is_visible(
      "Recorded Bill 1, for ₹36.00. Open 1 carton + 1 strip. Hand over 2 strips + 8 sachets of Shampoo."
    )
    expect tab.texts(css(".tile"))
      == ["2 cartons", "23 strips", "13 sachets", "2 cartons", "0 strips", "0 sachets"]
  })
}

test "a carton that can only be made up of loose strips comes with a warning" with test_tabs {
  play(() => {
    depot = loaded_depot()
    depot.van_1.load([row_of(depot.tea, 0, 5, 0)])
    tab = depot.ravi.open_tab("/")
    tab.click("Sell Tea")
    expect advice_for(tab, "3", "Cartons") == [
      "Don't open anything",
      "Hand over 2 cartons + 5 strips",
      "Tell the shop that it won't all be in sealed cartons.",
      "That leaves nothing.",
    ]
    tab.click("Record the bill")
    expect tab.is_visible("None left") and not tab.is_visible("Sell Tea")
  })
}

test "the last shop is one press away" with test_tabs {
  play(() => {
    depot = loaded_depot()
    van = depot.van_1
    van.sell(depot.tea, 1, :strip, shop: "Balaji Kirana")
    van.sell(depot.shampoo, 1, :strip, shop: " Patil Stores ")
    van.sell(depot.shampoo, 1, :strip)
    expect depot.ravi.send(Server.sales.recent_shops(van.id)) == ["Patil Stores", "Balaji Kirana"]
    tab = depot.ravi.open_tab("/")
    tab.click("Sell Tea")
    tab.click("Patil Stores again")
    expect tab.value("Shop, if you like") == "Patil Stores"
  })
}

test "a sale is recorded once, whatever the network does" with test_tabs {
  play(() => {
    depot = loaded_depot()
    tab = depot.ravi.open_tab("/")
    tab.click("Sell Shampoo")
    tab.set_network(each(:lost_request(1), :lost_reply(1), :repeat(5s)))
    tab.click("Record the bill")
    wait(45s)
    expect depot.van_1.left()[0] == "Shampoo: 3 cartons + 1 strip + 5 sachets"
    expect not tab.is_visible("Record the bill")
  })
}

test "a sale is stopped if its advice went out of date on the way" with test_tabs {
  play(() => {
    depot = loaded_depot()
    tab = depot.ravi.open_tab("/")
    tab.click("Sell Tea")
    expect tab.is_visible("Open 1 carton")
    tab.set_network(:late_request(2s))
    tab.click("Record the bill")
    depot.van_1.load([row_of(depot.tea, 0, 2, 0)])
    wait(15s)
    expect tab.has_text(css("dialog"), "The van's stock of Tea has just changed.")
    expect tab.is_visible("Don't open anything")
      and depot.van_1.left()[1] == "Tea: 2 cartons + 2 strips"
  })
}

test "a long list of products can be searched, and the van's page fits a small phone"
    with test_tabs {
  play(() => {
    depot = loaded_depot()
    for size in 1..=5 {
      name = "Neem Anti-Dandruff Shampoo with Conditioner {size} ml"
      id = add_product(depot.kiran, name)
      depot.van_1.load([row_of(id, 120, 1_200, 12_000)])
    }

    tab = depot.ravi.open_tab("/")
    tab.resize(340, 640)
    for target in ["Bills", "Entries", "Evening", "Stock"] {
      tab.click(target)
      expect not tab.overflows_horizontally(css("html"))
    }

    tab.type("Find a product", "tea")
    expect tab.texts(css(".product h2")) == ["Tea"]
    tab.click("Sell Tea")
    expect not tab.overflows_horizontally(css("dialog"))
  })
}

// Types in Patil's order, and leaves Tea's controls showing.
fn type_patils_order(tab: BrowserTab) {
  tab.click("Sell Shampoo")
  tab.click("Mix units")
  tab.click("One more carton")
  tab.click("One more strip")
  tab.type("Sachets", "4")
  add_item(tab, "Tea")
  tab.click("One more")
  tab.type("Shop, if you like", "Patil Kirana")
}

fn draft_text(tab: BrowserTab) -> List<Text> {
  tab.texts(css(".item h2, .amount, .advice li, .bill-end p"))
}

test "before recording, the salesperson sees each item's advice and amount, and the total"
    with test_tabs {
  play(() => {
    depot = loaded_depot()
    tab = depot.ravi.open_tab("/")
    tab.resize(340, 640)
    type_patils_order(tab)
    expect draft_text(tab) == [
      "Shampoo",
      "₹351.60",
      "Don't open anything",
      "Hand over 1 carton + 2 strips + 4 sachets",
      "Tea",
      "₹215.00",
      "Open 1 carton",
      "Hand over 2 strips",
      "Round-off +₹0.40",
      "Total Cash ₹567.00",
    ]
    expect not tab.overflows_horizontally(css("dialog")) and not tab.is_visible("Add a product")
    tab.click("Record the bill")
    expect tab.has_text(css(".toast"), "Recorded Bill 1, for ₹567.00.")
      and tab.has_text(css(".toast"), "Open 1 carton. Hand over 2 strips of Tea.")
    expect depot.van_1.left() == after_patil and depot.van_1.book().takings.cash == 567_00
  })
}

test "items can be changed and dropped, and a bill on credit needs its shop" with test_tabs {
  play(() => {
    depot = loaded_depot()
    tab = depot.ravi.open_tab("/")
    type_patils_order(tab)
    tab.click("Change Shampoo")
    expect tab.is_focused("One more carton")
    tab.press("escape")
    tab.click("Keep it")
    tab.click("One fewer carton")
    tab.type("Strips", "")
    tab.click("Drop Tea")
    tab.click("Credit")
    expect draft_text(tab)
      == ["Shampoo", "₹3.60", "Don't open anything", "Hand over 4 sachets", "Total Credit ₹3.60"]

    tab.type("Shop", " ")
    tab.click("Record the bill")
    expect tab.is_visible("A bill on credit needs the shop's name.")
    tab.type("Shop", "Balaji")
    tab.click("Record the bill")
    expect depot.van_1.book().takings == billing.Takings { credit: 3_60, bills_made: 1 }
  })
}

test "a cash sale of one carton takes three taps, even with no price" with test_tabs {
  play(() => {
    depot = loaded_depot()
    depot.reprice(depot.tea, none)
    tab = depot.ravi.open_tab("/")
    tab.click("Sell Tea")
    tab.click("Cartons")
    expect tab.texts(css(".amount, .total")) == ["No price", "Total Cash ₹0.00"]
    tab.click("Record the bill")
    expect depot.van_1.left()[1] == "Tea: 1 carton"
  })
}

test "a figure that doesn't read isn't sold as 0, and Enter in the search records nothing"
    with test_tabs {
  play(() => {
    depot = loaded_depot()
    tab = depot.ravi.open_tab("/")
    tab.click("Sell Tea")
    tab.type("Add a product", "soap")
    tab.press_in("Add a product", "enter")
    expect depot.van_1.left() == as_loaded

    tab.click("Mix units")
    tab.type("Sachets", each("1.5", "-1"))
    tab.press_in("Sachets", "enter")
    expect depot.van_1.left() == as_loaded
  })
}

test "a new price stops a bill once, whether or not the page has had it, and what was typed stays"
    with test_tabs {
  play(() => {
    depot = loaded_depot()
    van = depot.van_1
    tab = depot.ravi.open_tab("/")
    type_patils_order(tab)
    is_on_its_way = each(true, false)
    if is_on_its_way {
      tab.set_network(:late_request(2s))
      tab.click("Record the bill")
    }

    depot.reprice(depot.tea, Prices { ..tea_prices, strip: 110 })
    wait(15s)
    if not is_on_its_way { tab.click("Record the bill") }
    expect tab.is_visible("The prices of Tea have just changed. Check the bill, and try again.")
    expect van.left() == as_loaded and tab.value("Shop, if you like") == "Patil Kirana"
    expect tab.texts(css(".amount, .total")) == ["₹351.60", "₹220.00", "Total Cash ₹572.00"]

    tab.set_network(:ok)
    tab.click("Record the bill")
    expect van.left() == after_patil and van.book().takings.cash == 572_00
  })
}

// ## Rounding

// Records the bill that's being made. It has to end with these `lines`, both now and once opened.
fn expect_recorded_with(tab: BrowserTab, number: Int, lines: List<Text>) {
  expect tab.texts(css(".bill-end p")) == lines
  tab.click("Record the bill")
  tab.click("Bills")
  tab.click("Bill {number}")
  expect tab.texts(css(".bill-end p")) == lines
  tab.click("Done")
  tab.click("Stock")
}

test "a cash bill shows its round-off only if it has one, and its items aren't rounded"
    with test_tabs {
  play(() => {
    depot = loaded_depot()
    tab = depot.ravi.open_tab("/")
    tab.click("Sell Tea")
    expect_recorded_with(tab, 1, ["Round-off +₹0.50", "Total Cash ₹108.00"])

    tab.click("Sell Tea")
    tab.click("Sachets")
    expect_recorded_with(tab, 2, ["Round-off −₹0.25", "Total Cash ₹9.00"])

    tab.click("Sell Shampoo")
    expect_recorded_with(tab, 3, ["Total Cash ₹14.00"])

    tab.click("Sell Tea")
    add_item(tab, "Shampoo")
    tab.click("Sachets")
    tab.type("How many", "5")
    expect_recorded_with(tab, 4, ["Total Cash ₹112.00"])
    expect depot.van_1.book().takings.cash == 243_00
  })
}

test "a cash bill that rounds to nothing is recorded, and leaves no cash due" with test_tabs {
  play(() => {
    depot = loaded_depot()
    cheap = Prices { ..shampoo_prices, sachet: 0.49 }
    depot.reprice(depot.shampoo, cheap)
    tab = depot.ravi.open_tab("/")
    tab.click("Sell Shampoo")
    tab.click("Sachets")
    expect_recorded_with(tab, 1, ["Round-off −₹0.49", "Total Cash ₹0.00"])

    counts = [row_of(depot.shampoo, 3, 2, 4), row_of(depot.tea, 2, 0, 0)]
    depot.kiran.send(depot.van_1.closing(counts, none))
    expect depot.kiran.open_tab("/").texts(css(".remarks li")) == ["Matches the book"]
  })
}

// Whether it's on a screen this tall, and isn't cut off by the dialog's edge.
fn is_in_view(tab: BrowserTab, target: Str, height: Int) -> Bool {
  (box, frame) = (tab.bounding_box(target), tab.bounding_box(css("dialog")))
  box.y >= max(0.0, frame.y) and box.y + box.height <= min(F64(height), frame.y + frame.height)
}

test "on a phone, the ways of paying stay in view with the total, which follows them"
    with test_tabs {
  play(() => {
    depot = loaded_depot()
    tab = depot.ravi.open_tab("/")
    (width, height) = each((390, 800), (340, 640))
    tab.resize(width, height)
    type_patils_order(tab)
    for distance in [2_000.0, -2_000.0] {
      tab.scroll_by(css("dialog"), 0.0, distance)
      for target in [css(".round-off"), css(".total"), "Cash", "UPI", "Credit", "Record the bill"] {
        expect is_in_view(tab, target, height)
      }
    }

    place = tab.bounding_box("UPI")
    tab.click("UPI")
    expect tab.texts(css(".bill-end p")) == ["Total UPI ₹566.60"]
    expect tab.bounding_box("UPI") == place
    tab.click("Cash")
    tab.click("Record the bill")
    expect tab.has_text(css(".toast"), "Recorded Bill 1, for ₹567.00.")

    tab.click("Bills")
    expect tab.texts(css("tbody td")).last() == "₹567.00"
    tab.click("Bill 1")
    expect tab.texts(css(".amount, .bill-end p"))
      == ["₹351.60", "₹215.00", "Round-off +₹0.40", "Total Cash ₹567.00"]
  })
}

test "the buttons keep still as a round-off comes and goes" with test_tabs {
  play(() => {
    tab = loaded_depot().ravi.open_tab("/")
    tab.resize(390, 800)
    tab.click("Sell Tea")
    places = [tab.bounding_box("One more"), tab.bounding_box("UPI")]
    tab.click("One more")
    expect tab.count(css(".round-off")) == 0
    expect [tab.bounding_box("One more"), tab.bounding_box("UPI")] == places
  })
}
