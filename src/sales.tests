import tasks
import server/scenarios { anonymous, kill, start, wait }
import ../share/billing { NewItem, Offer }
import ../share/money { Prices, tea_prices }
import ../share/packs { Stock }
import ./days
import ./helpers/depot { after_patil, as_loaded, loaded_depot, new_depot }
import ./helpers/sample_products { add_product }
import ./helpers/test_van { monday, row_of }
import ./main { play }

with scenarios

test "a van's loose goods are finished before each pack is opened" {
  play(() => {
    depot = loaded_depot()
    van = depot.van_1
    van.sell(depot.shampoo, 5, :sachet)
    expect van.left()[0] == "Shampoo: 3 cartons + 2 strips"
    van.sell(depot.shampoo, 1, :sachet)
    expect van.left()[0] == "Shampoo: 3 cartons + 1 strip + 15 sachets"
    van.sell(depot.shampoo, 2, :strip)
    expect van.left()[0] == "Shampoo: 2 cartons + 23 strips + 15 sachets"
    van.sell(depot.shampoo, 2, :carton)
    expect van.left() == ["Shampoo: 23 strips + 15 sachets", "Tea: 2 cartons"]
  })
}

test "a van can't sell more than it has" {
  play(() => {
    depot = loaded_depot()
    expect depot.van_1.sell(depot.tea, 121, :sachet) fails e
      and e.message == "There isn't enough Tea. The van has 2 cartons."
  })
}

test "a page can't have a carton opened by saying that there's nothing loose" {
  play(() => {
    depot = loaded_depot()
    van = depot.van_1
    var item = van.item(depot.shampoo, Stock { strips: 1 })
    item.seen.stock = Stock { cartons: 3 }
    expect depot.ravi.send(van.billing([item])) fails e and e.code == "changed_elsewhere"
    expect van.left()[0] == "Shampoo: 3 cartons + 2 strips + 5 sachets"
  })
}

test "only the van's own salesperson sells from it, and only while it's theirs" {
  play(() => {
    depot = loaded_depot()
    selling = depot.van_1.selling(depot.tea, 1, :carton)
    expect anonymous().send(selling) fails e and e.kind is :signed_out
    expect depot.sita.send(selling) fails e and e.message == "That isn't your van."
    expect depot.sita.send(Server.days.book(depot.van_1.id, monday)) fails e
      and e.kind is :not_found
    expect depot.kiran.send(selling) fails e
      and e.message == "Only the van's own salesperson can do that."

    depot.van_2.update(van => van.salesperson_id = none)
    depot.van_1.update(van => van.salesperson_id = depot.sita_id)
    expect depot.ravi.send(selling) fails e and e.message == "That isn't your van."
    expect depot.sita.send(selling) == 1
    expect depot.van_1.left()[1] == "Tea: 1 carton"
  })
}

test "of several sales at once that were each told to open a carton, only one does" {
  play(() => {
    depot = loaded_depot()
    simulate(only: [], () => {
      selling = depot.van_1.selling(depot.tea, 1, :strip)
      replies = tasks.map_index(4, _ => depot.ravi.post_call(selling))
      expect replies.count(reply => reply.status() == 200) == 1
      expect depot.van_1.left()[1] == "Tea: 1 carton + 4 strips"
    })
  })
}

test "a bill is saved whole and once, even if the server crashes or its disk fails" {
  play(() => {
    depot = loaded_depot()
    van = depot.van_1
    (same_call, selling) =
      (depot.ravi.with_header("idempotency-key", "first-sale"), depot.patils_order())
    _ = simulate(() => same_call.post_call(selling))
    expect van.left() == as_loaded or van.left() == after_patil
    expect same_call.send(selling) == 1
    kill()
    start([])
    expect same_call.send(selling) == 1
    expect van.left() == after_patil
  })
}

test "a van remembers the shops of its last seven days" {
  play(() => {
    depot = loaded_depot()
    van = depot.van_1
    var date = monday
    for day in 1..=8 {
      van.sell(depot.tea, 1, :sachet, shop: "Shop {day}", date: date)
      if day == 8 { break }
      van.close_as_booked(date: date)
      wait(24h)
      date = date.plus_days(1) else never
      van.start(date)
    }

    expect depot.ravi.send(Server.sales.recent_shops(van.id))
      == ["Shop 8", "Shop 7", "Shop 6", "Shop 5", "Shop 4", "Shop 3", "Shop 2"]
  })
}

// ## Bills

test "a bill has several products, each in any mix of units" {
  play(() => {
    depot = loaded_depot()
    expect depot.ravi.send(depot.patils_order()) == 1
    expect depot.van_1.bill_text(1) == [
      "Shampoo: opened nothing, gave 1 carton + 2 strips + 4 sachets, ₹351.60",
      "Tea: opened 1 carton, gave 2 strips, ₹215.00",
      "₹567.00",
    ]
    expect depot.van_1.left() == after_patil
  })
}

test "a shop pays for the units that it ordered, whatever is handed over" {
  play(() => {
    depot = loaded_depot()
    van = depot.van_1
    _ = depot.ravi.send(van.billing([
      van.item(depot.tea, Stock { strips: 4, sachets: 12 }),
      van.item(depot.shampoo, Stock { sachets: 20 }),
    ]))
    expect van.bill_text(1) == [
      "Tea: opened nothing, gave 1 carton, ₹541.00",
      "Shampoo: opened nothing, gave 1 strip + 4 sachets, ₹18.00",
      "₹559.00",
    ]

    van.load([row_of(depot.tea, 1, 7, 0)])
    _ = depot.ravi.send(van.billing([van.item(depot.tea, Stock { cartons: 1, strips: 6 })]))
    expect van.bill_text(2)
      == ["Tea: opened nothing, gave 1 carton + 6 strips, ₹1,165.00", "₹1,165.00"]
    expect van.left()[1] == "Tea: 1 carton + 1 strip"
  })
}

test "loose goods go before a carton that nobody ordered, even if a strip then goes as sachets" {
  play(() => {
    depot = loaded_depot()
    van = depot.van_1
    van.load([row_of(depot.shampoo, 0, 21, 11)])
    van.sell(depot.shampoo, 24, :strip)
    expect van.bill_text(1)
      == ["Shampoo: opened nothing, gave 23 strips + 16 sachets, ₹336.00", "₹336.00"]
    expect van.left()[0] == "Shampoo: 3 cartons"
  })
}

test "a bad bill is refused whole, and takes no number" {
  play(() => {
    depot = loaded_depot()
    van = depot.van_1
    (some_shampoo, some_tea) =
      (van.item(depot.shampoo, Stock { strips: 1 }), van.item(depot.tea, Stock { strips: 1 }))
    too_much = van.item(depot.tea, Stock { cartons: 2, sachets: 1 })
    expect depot.ravi.send(van.billing([some_shampoo, too_much])) fails e
      and e.message == "There isn't enough Tea. The van has 2 cartons."
    expect depot.ravi.send(van.billing([])) fails e
      and e.message == "A bill needs at least one item."
    expect depot.ravi.send(van.billing([some_tea, some_shampoo, some_tea])) fails e
      and e.message == "A product can be on a bill only once."
    for shop in ["", " ", "\u{a0}\u{200b}"] {
      expect depot.ravi.send(van.billing([some_tea], payment: :credit, shop: shop)) fails e
        and e.message == "A bill on credit needs the shop's name."
    }

    // An order's type rules out an item of nothing, so this one is written by hand.
    var of_nothing = depot.ravi.new_call(van.billing([some_tea]))
    of_nothing.body = of_nothing.body.replace(`"strips":1`, `"strips":0`)
    expect of_nothing.send().contains("Enter how many the shop wants.")

    expect van.left() == as_loaded
    expect depot.ravi.send(van.billing([some_tea], payment: :credit, shop: "Balaji")) == 1
  })
}

test "a bill for too much of two products names both" {
  play(() => {
    depot = loaded_depot()
    van = depot.van_1
    nine = Stock { cartons: 9 }
    items = [van.item(depot.shampoo, nine), van.item(depot.tea, nine)]
    expect depot.ravi.send(van.billing(items)) fails e
      and e.message
        == "There isn't enough Shampoo. The van has 3 cartons + 2 strips + 5 sachets. There isn't enough Tea. The van has 2 cartons."
  })
}

test "a bill's refusal gives what's lacking, and then what has changed" {
  play(() => {
    depot = loaded_depot()
    van = depot.van_1
    items = [
      van.item(depot.shampoo, Stock { strips: 1 }),
      van.item(depot.tea, Stock { cartons: 9 }),
    ]
    van.sell(depot.shampoo, 1, :sachet)
    depot.reprice(depot.shampoo, none)
    expect depot.ravi.send(van.billing(items)) fails e
      and e.code == "changed_elsewhere"
      and e.message
        == [
          "There isn't enough Tea. The van has 2 cartons.",
          "The van's stock of Shampoo has just changed.",
          "The prices of Shampoo have just changed.",
          "Check the bill, and try again.",
        ].join(" ")
  })
}

type Fault = all_there_is | too_much | out_of_date | never_loaded

test "whatever is wrong with a bill's items, the refusal names each of those, and no other" {
  play(() => {
    depot = new_depot()
    van = depot.van_1
    van.start(monday)
    var items = List<NewItem>(), at_fault = List<Text>()
    (names, carton) = (["Chai", "Oil", "Soap"], Stock { cartons: 1 })
    for name in names {
      fault = each(Fault.all_there_is, :too_much, :out_of_date, :never_loaded)
      id = add_product(depot.kiran, name)
      if fault is not :never_loaded { van.load([row_of(id, 1, 0, 0)]) }
      if fault is not :all_there_is { at_fault.push(name) }
      items.push(NewItem {
        product_id: id,
        order: Stock { ..carton, sachets: Int(fault is :too_much) },
        seen: Offer {
          stock: carton,
          prices: if fault is :out_of_date { none } else { tea_prices },
        },
      })
    }

    reply = depot.ravi.post_call(van.billing(items))
    expect names.filter(name => reply.contains(name)).join(" ") == at_fault.join(" ")
    expect van.book().takings.bills_made == Int(at_fault.is_empty())
  })
}

test "a bill is refused if a price has changed on its way, and earlier bills stay as they were" {
  play(() => {
    depot = loaded_depot()
    van = depot.van_1
    van.sell(depot.tea, 1, :strip)
    as_shown = van.selling(depot.tea, 1, :strip)
    depot.reprice(depot.tea, Prices { ..tea_prices, strip: 110 })
    expect depot.ravi.send(as_shown) fails e
      and e.message == "The prices of Tea have just changed. Check the bill, and try again."
    expect depot.ravi.send(van.selling(depot.tea, 1, :strip)) == 2
    expect van.bill_text(1) == ["Tea: opened 1 carton, gave 1 strip, ₹107.50", "₹108.00"]
    expect van.bill_text(2)[1] == "₹110.00"
    expect van.book().takings.cash == 218_00
  })
}

test "bills that arrive together get numbers of their own" {
  play(() => {
    depot = loaded_depot()
    both = [
      depot.van_1.selling(depot.tea, 1, :carton),
      depot.van_1.selling(depot.shampoo, 1, :carton),
    ]
    simulate(only: [], () => {
      expect tasks.map_index(2, i => depot.ravi.send(both[i])).sorted() == [1, 2]
    })
  })
}
