// What's typed into a bill or a count is saved as it was typed, and only when that's asked for.
import test_tabs { BrowserTab, css }
import server/scenarios
import ../../share/billing { Takings }
import ../../share/handover { Order }
import ../../share/packs { Stock, Unit }
import ../bills
import ../helpers/depot { as_loaded, loaded_depot }
import ../helpers/screens { add_item }
import ../helpers/test_van { monday, row_of }
import ../main { play }

with scenarios, test_tabs

// All that a bill's item says, apart from its controls.
fn item_text(tab: BrowserTab, product: Str) -> List<Text> {
  tab.texts(css(".item[aria-label='{product}'] :is(hgroup p, .amount, .advice li, .danger)"))
}

test "a figure that doesn't read isn't sold as 0" {
  play(() => {
    depot = loaded_depot()
    tab = depot.ravi.open_tab("/")
    tab.click("Sell Tea")
    tab.click("Mix units")
    expect tab.is_enabled("Record the bill")

    typed = each("1.5", "-1")
    tab.type("Sachets", typed)
    expect tab.is_disabled("Record the bill")
    expect item_text(tab, "Tea")[1..]
      == ["Check “{typed}” under Sachets. Enter a whole number, or clear it."]
    tab.press_in("Sachets", "enter")
    expect depot.van_1.left() == as_loaded and tab.value("Sachets") == typed
  })
}

test "a figure that doesn't read holds up the bill until it's mended, though an item is added" {
  play(() => {
    depot = loaded_depot()
    tab = depot.ravi.open_tab("/")
    tab.click("Sell Shampoo")
    tab.click("Mix units")
    tab.type("Cartons", "2.")
    add_item(tab, "Tea")
    expect tab.is_disabled("Record the bill")
    expect item_text(tab, "Shampoo")
      == ["", "Check “2.” under Cartons. Enter a whole number, or clear it."]
    expect tab.texts(css(".total")) == ["Total Cash ₹108.00"]

    tab.click("Change Shampoo")
    expect tab.value("Cartons") == "2."
    tab.type("Cartons", "2")
    tab.click("Record the bill")
    expect depot.van_1.bill_text(1).last() == "₹762.00"
    expect depot.van_1.left()
      == ["Shampoo: 1 carton + 1 strip + 5 sachets", "Tea: 1 carton + 4 strips"]
  })
}

test "a figure that doesn't read holds up the bill until it's cleared, or its item is dropped" {
  play(() => {
    depot = loaded_depot()
    tab = depot.ravi.open_tab("/")
    tab.click("Sell Tea")
    add_item(tab, "Shampoo")
    tab.click("Mix units")
    tab.type("Cartons", each("1.5", "-1", "x"))
    tab.click("Change Tea")
    expect tab.is_disabled("Record the bill")

    is_dropped = each(false, true)
    if is_dropped {
      tab.click("Drop Shampoo")
    } else {
      tab.click("Change Shampoo")
      tab.type("Cartons", "")
    }

    tab.click("Record the bill")
    expect depot.van_1.book().takings.cash == if is_dropped { 108_00 } else { 122_00 }
  })
}

test "a figure that doesn't read isn't counted as 0, though another row is filled in by a press" {
  play(() => {
    depot = loaded_depot()
    tab = depot.kiran.open_tab("/vans/{depot.van_1.id}/{monday}/count")
    tab.type("Cartons of Tea", "2")
    field = each("Strips of Tea", "Cash handed in, ₹")
    tab.type(field, "3x")
    tab.click("Shampoo is as in the book")
    tab.click("Close the day")
    expect not tab.is_visible("Close it") and tab.count(css(".field-error")) == 1
    expect tab.value(field) == "3x"
    expect tab.count(css(".remarks li")) == if field == "Strips of Tea" { 1 } else { 2 }

    tab.type(field, "")
    tab.click("Close the day")
    tab.click("Close it")
    expect tab.is_visible("The count matched the book, and nothing was opened without need.")
  })
}

test "a figure may have the digits of the phone's language" {
  play(() => {
    depot = loaded_depot()
    depot.ravi.open_tab("/").close()  // This signs his browser in.
    tab = test_tabs.open_blank_tab(browser: "ravi")
    tab.set_language("mr-IN")
    tab.visit("/")
    tab.click("Sell Tea")
    tab.type("How many", "२")
    tab.click("Record the bill")
    expect depot.van_1.left()[1] == "Tea: 1 carton + 3 strips"
  })
}

// ## Any figures, and any presses after them

// `means` is none if the text isn't a figure.
table Entry    | typed: Str     | means: Int? {
  blank        | ""             | 0
  space        | " "            | 0
  zero         | "0"            | 0
  one          | "1"            | 1
  padded       | " 02 "         | 2
  with_a_point | "2."           | none
  fraction     | "1.5"          | none
  negative     | "-1"           | none
  letter       | "x"            | none
  too_large    | "999999999999" | none
}

table Goods | title: Str {
  shampoo   | "Shampoo"
  tea       | "Tea"
}

// An entry for each unit.
type Figures = [Entry; 3]

// Returns none unless all of them read.
fn meaning_of(figures: Figures) -> Stock? {
  Stock {
    cartons: try figures[0].means,
    strips: try figures[1].means,
    sachets: try figures[2].means,
  }
}

type BillStep = enter(Goods, Unit, Entry) | change(Goods) | pay(is_upi: Bool)

// Shows an item's fields, unless they're showing.
fn change(tab: BrowserTab, goods: Goods) {
  if tab.is_visible("Change {goods.title}") { tab.click("Change {goods.title}") }
}

test "whatever is typed and pressed, a bill has every figure as typed, or can't be recorded" (
  steps: [BillStep; 6],
) {
  set_time_limit(3m)
  play(() => {
    depot = loaded_depot()
    depot.van_1.load([row_of(depot.tea, 1, 0, 0)])
    tab = depot.ravi.open_tab("/")
    tab.click("Sell Shampoo")
    tab.click("Mix units")
    add_item(tab, "Tea")
    tab.click("Mix units")
    var items: [Figures; 2] = [[:blank, :one, :blank], [:blank, :one, :blank]]
    for step in steps {
      match step {
        :enter(goods, unit, entry) => {
          change(tab, goods)
          tab.type(unit.heading, entry.typed)
          items[Int(goods)][Int(unit)] = entry
        }
        :change(goods) => change(tab, goods)
        :pay(is_upi) => tab.click(if is_upi { "UPI" } else { "Cash" })
      }

      expect tab.is_enabled("Record the bill") == items.all(it => order_of(it) is not none)
      for goods in Goods.all {
        (item, figures) = (".item[aria-label='{goods.title}']", items[Int(goods)])
        expect tab.count(css("{item} :is(.amount, .give)"))
          == 2 * Int(order_of(figures) is not none)
        if meaning_of(figures) is none { expect tab.count(css("{item} .danger")) == 1 }
      }
    }

    if tab.is_disabled("Record the bill") { return }
    tab.click("Record the bill")
    bill = depot.ravi.send(Server.bills.get(depot.van_1.id, monday, 1))
    expect bill.items.map(item => some(item.order)) == items.map(order_of)
  })
}

fn order_of(figures: Figures) -> Order? { Order.of(try meaning_of(figures)) }

test "whatever is typed, a count has every figure as typed, or can't be closed" (
  entries: [(Unit, Entry); 2],
) {
  set_time_limit(3m)
  play(() => {
    depot = loaded_depot()
    van = depot.van_1
    van.load([row_of(depot.tea, 1, 0, 0)])
    tab = depot.kiran.open_tab("/vans/{van.id}/{monday}/count")
    tab.click("Tea is as in the book")
    tab.type("Cartons of Tea", "1")
    var figures: Figures = [:one, :zero, :zero]
    for (unit, entry) in entries {
      tab.type("{unit.heading} of Tea", entry.typed)
      figures[Int(unit)] = entry
    }

    tab.click("Shampoo is as in the book")
    tab.click("Close the day")
    if tab.is_visible("Close it") {
      // With no reply the closed day isn't drawn, which would take Chromium and some seconds.
      tab.set_network(:lost_reply(1))
      tab.click("Close it")
    }

    expect van.book().lines[1].line.counted == meaning_of(figures)
  })
}

// ## Enter

test "Enter in a field records nothing, and picks a shop only if it's highlighted" {
  play(() => {
    depot = loaded_depot()
    van = depot.van_1
    _ = depot.ravi.send(van.selling(depot.tea, 1, :strip, shop: "Balaji Stores", payment: :credit))
    (tab, shop) = (depot.ravi.open_tab("/"), "Shop, if you like")
    tab.click("Sell Shampoo")
    tab.press_in("How many", "enter")
    expect van.book().takings.bills_made == 1
    tab.type(shop, "Bala")
    tab.press("enter")
    expect van.book().takings.bills_made == 1 and tab.value(shop) == "Bala"

    tab.press("down")
    tab.press("enter")
    expect van.book().takings.bills_made == 1 and tab.value(shop) == "Balaji Stores"

    tab.click("Credit")
    tab.press_in("Record the bill", "enter")
    expect van.bill_text(2).last() == "₹14.00"
    expect van.book().takings == Takings { credit: 121_50, bills_made: 2 }
  })
}

test "Enter in a search that finds no product records nothing" {
  play(() => {
    depot = loaded_depot()
    tab = depot.ravi.open_tab("/")
    tab.click("Sell Tea")
    tab.type("Add a product", "soap")
    tab.press_in("Add a product", "enter")
    expect depot.van_1.left() == as_loaded
  })
}

// Tab finds the controls, so this covers any that's added later.
test "of all a bill's controls, only Record the bill records it from the keyboard" {
  set_time_limit(3m)
  play(() => {
    depot = loaded_depot()
    tab = depot.ravi.open_tab("/")
    (key, is_mixed) =
      each(("enter", false), ("enter", true), ("shift+enter", true), ("space", false))
    for place in 0..20 {
      tab.click("Sell Shampoo")
      if is_mixed { tab.click("Mix units") }
      tab.focus(if is_mixed { "One fewer carton" } else { "One fewer" })
      for _ in 0..place { tab.press("tab") }
      is_last = tab.is_focused("Record the bill")
      tab.press(key)
      expect depot.van_1.book().takings.bills_made == Int(is_last)
      if is_last { return }
      tab.reload()
    }

    panic("Tab never reached the button")
  })
}
