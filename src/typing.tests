// What's typed into a bill or a count is saved as it was typed, and only when that's asked for.
import test_tabs { BrowserTab, css }
import server/scenarios
import ./bills { bill_text }
import ./depot { loaded_depot, monday }
import ./main { play }
import ./sales { add_product }

with scenarios, test_tabs

// All that a bill's item says, apart from its controls.
fn item_text(tab: BrowserTab, product: Str) -> List<Text> {
  tab.texts(css(".item[aria-label='{product}'] :is(hgroup p, .amount, .advice li, .danger)"))
}

test "a figure that doesn't read holds up the bill until it's mended, though an item is added" {
  play(() => {
    depot = loaded_depot()
    tab = depot.ravi.open_tab("/")
    tab.click("Sell Shampoo")
    tab.click("Mix units")
    tab.type("Cartons", "2.")
    add_product(tab, "Tea")
    expect tab.is_disabled("Record the bill")
    expect item_text(tab, "Shampoo")
      == ["", "Check “2.” under Cartons. Enter a whole number, or clear it."]
    expect tab.texts(css(".total")) == ["Total Cash ₹108.00"]

    tab.click("Change Shampoo")
    expect tab.value("Cartons") == "2."
    tab.type("Cartons", "2")
    tab.click("Record the bill")
    expect bill_text(depot, 1).last() == "₹762.00"
    expect depot.left() == ["Shampoo: 1 carton + 1 strip + 5 sachets", "Tea: 1 carton + 4 strips"]
  })
}

test "a figure that doesn't read holds up the bill until it's cleared, or its item is dropped" {
  play(() => {
    depot = loaded_depot()
    tab = depot.ravi.open_tab("/")
    tab.click("Sell Tea")
    add_product(tab, "Shampoo")
    tab.click("Mix units")
    tab.type("Cartons", each("1.5", "-1", "x"))
    tab.click("Change Tea")
    expect tab.is_disabled("Record the bill")

    is_dropped = each(false, true)
    if is_dropped {
      tab.click("Drop Shampoo")
    } else {
      tab.click("Change Shampoo")
      tab.type("Cartons", "")
    }

    tab.click("Record the bill")
    expect depot.book().takings.cash == if is_dropped { 108_00 } else { 122_00 }
  })
}

test "a figure that doesn't read isn't counted as 0, though another row is filled in by a press" {
  play(() => {
    depot = loaded_depot()
    tab = depot.kiran.open_tab("/vans/{depot.van_1}/{monday}/count")
    tab.type("Cartons of Tea", "2")
    field = each("Strips of Tea", "Cash handed in, ₹")
    tab.type(field, "3x")
    tab.click("Shampoo is as in the book")
    tab.click("Close the day")
    expect not tab.is_visible("Close it") and tab.count(css(".field-error")) == 1
    expect tab.value(field) == "3x"
    expect tab.count(css(".remarks li")) == if field == "Strips of Tea" { 1 } else { 2 }

    tab.type(field, "")
    tab.click("Close the day")
    tab.click("Close it")
    expect tab.is_visible("The count matched the book, and nothing was opened without need.")
  })
}
