// How a cash bill's round-off is shown, before and after it's recorded.
import test_tabs { BrowserTab, css }
import server/scenarios
import ../../share/money { Prices, shampoo_prices }
import ../../share/packs { Stock }
import ../helpers/depot { loaded_depot }
import ../helpers/screens { add_item, type_patils_order }
import ../helpers/test_van { row_of }
import ../main { play }

with scenarios

// Records the bill that's being made. It has to end with these `lines`, both now and once opened.
fn expect_recorded_with(tab: BrowserTab, number: Int, lines: List<Text>) {
  expect tab.texts(css(".bill-end p")) == lines
  tab.click("Record the bill")
  tab.click("Bills")
  tab.click("Bill {number}")
  expect tab.texts(css(".bill-end p")) == lines
  tab.click("Done")
  tab.click("Stock")
}

test "a cash bill shows its round-off only if it has one, and its items aren't rounded"
    with test_tabs {
  play(() => {
    depot = loaded_depot()
    tab = depot.ravi.open_tab("/")
    tab.click("Sell Tea")
    expect_recorded_with(tab, 1, ["Round-off +₹0.50", "Total Cash ₹108.00"])

    tab.click("Sell Tea")
    tab.click("Sachets")
    expect_recorded_with(tab, 2, ["Round-off −₹0.25", "Total Cash ₹9.00"])

    tab.click("Sell Shampoo")
    expect_recorded_with(tab, 3, ["Total Cash ₹14.00"])

    tab.click("Sell Tea")
    add_item(tab, "Shampoo")
    tab.click("Sachets")
    tab.type("How many", "5")
    expect_recorded_with(tab, 4, ["Total Cash ₹112.00"])
    expect depot.van_1.book().takings.cash == 243_00
  })
}

test "a cash bill that rounds to nothing is recorded, and leaves no cash due" with test_tabs {
  play(() => {
    depot = loaded_depot()
    cheap = Prices { ..shampoo_prices, sachet: 0.49 }
    depot.reprice(depot.shampoo, cheap)
    tab = depot.ravi.open_tab("/")
    tab.click("Sell Shampoo")
    tab.click("Sachets")
    expect_recorded_with(tab, 1, ["Round-off −₹0.49", "Total Cash ₹0.00"])

    counts = [row_of(depot.shampoo, 3, 2, 4), row_of(depot.tea, 2, 0, 0)]
    depot.kiran.send(depot.van_1.closing(counts, none))
    expect depot.kiran.open_tab("/").texts(css(".remarks li")) == ["Matches the book"]
  })
}

// Whether it's on a screen this tall, and isn't cut off by the dialog's edge.
fn is_in_view(tab: BrowserTab, target: Str, height: Int) -> Bool {
  (box, frame) = (tab.bounding_box(target), tab.bounding_box(css("dialog")))
  box.y >= max(0.0, frame.y) and box.y + box.height <= min(F64(height), frame.y + frame.height)
}

test "on a phone, the ways of paying stay in view with the total, which follows them"
    with test_tabs {
  play(() => {
    depot = loaded_depot()
    tab = depot.ravi.open_tab("/")
    (width, height) = each((390, 800), (340, 640))
    tab.resize(width, height)
    type_patils_order(tab)
    for distance in [2_000.0, -2_000.0] {
      tab.scroll_by(css("dialog"), 0.0, distance)
      for target in [css(".round-off"), css(".total"), "Cash", "UPI", "Credit", "Record the bill"] {
        expect is_in_view(tab, target, height)
      }
    }

    place = tab.bounding_box("UPI")
    tab.click("UPI")
    expect tab.texts(css(".bill-end p")) == ["Total UPI ₹566.60"]
    expect tab.bounding_box("UPI") == place
    tab.click("Cash")
    tab.click("Record the bill")
    expect tab.has_text(css(".toast"), "Recorded Bill 1, for ₹567.00.")

    tab.click("Bills")
    expect tab.texts(css("tbody td")).last() == "₹567.00"
    tab.click("Bill 1")
    expect tab.texts(css(".amount, .bill-end p"))
      == ["₹351.60", "₹215.00", "Round-off +₹0.40", "Total Cash ₹567.00"]
  })
}

test "the buttons keep still as a round-off comes and goes" with test_tabs {
  play(() => {
    tab = loaded_depot().ravi.open_tab("/")
    tab.resize(390, 800)
    tab.click("Sell Tea")
    places = [tab.bounding_box("One more"), tab.bounding_box("UPI")]
    tab.click("One more")
    expect tab.count(css(".round-off")) == 0
    expect [tab.bounding_box("One more"), tab.bounding_box("UPI")] == places
  })
}
