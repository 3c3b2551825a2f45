// old_book/ is the data folder that the last release before bills left after a scene. In the usual
// depot, Ravi sold 14 sachets of tea on Monday, which was closed as booked. He then sold 1 strip of
// shampoo on Tuesday, which is still open.
import test_tabs { css }
import server/scenarios { anonymous, kill, start, wait }
import ../share/money { shampoo_prices, tea_prices }
import ./account { signed_in }
import ./bills
import ./helpers/depot { Depot }
import ./helpers/test_van { TestVan, monday, tuesday }
import ./main { play_on }
import ./products
import ./vans

with scenarios, test_tabs

const old_book = embed "old_book/"

fn play_saved(folder: [(Str, [u8])], scene: fn(Depot)) {
  paths = folder.map(((name, _)) => "data/{name}")
  var files = List<(Str, [u8])>()
  for i, (_, contents) in folder { files.push((paths[i], contents)) }
  play_on(files, () => {
    wait(24h * 10)  // so that the store forgets the old scene's request keys, which this one reuses
    (kiran, ravi, sita) = (signed_in("kiran"), signed_in("ravi"), signed_in("sita"))
    (fleet, listed) = (kiran.send(Server.vans.fleet()).vans, kiran.send(Server.products.list()))
    scene(Depot {
      ravi_id: fleet[0].details.salesperson_id else never,
      sita_id: fleet[1].details.salesperson_id else never,
      van_1: TestVan { id: fleet[0].id, keeper: kiran, seller: ravi },
      van_2: TestVan { id: fleet[1].id, keeper: kiran, seller: sita },
      shampoo: listed[0].id,
      tea: listed[1].id,
      kiran,
      ravi,
      sita,
    })
  })
}

test "a day that was closed before there were bills still matches, and has no sums of money" {
  play_saved(old_book, depot => {
    tab = depot.kiran.open_tab("/past-days")
    expect tab.texts(css("tbody td"))
      == ["Mon 1 Mar", "Van 1", "ravi", "–", "1", "Matches the book"]
    tab.click("Mon 1 Mar")
    expect tab.is_visible("The count matched the book, and nothing was opened without need.")
    expect not tab.has_text(css("main"), "₹")
    tab.click("Entries")
    expect tab.texts(css(".sale-text"))
      == ["Sold 14 sachets as 1 strip + 2 sachets Opened 1 carton + 1 strip"]
    expect depot.kiran.send(depot.van_1.cancelling_newest(date: monday)) fails e
      and e.message.contains("has closed this day")
  })
}

test "an earlier sale is on no bill, and can still be cancelled" {
  play_saved(old_book, depot => {
    van = depot.van_1
    cancelling = van.cancelling_newest(date: tuesday)
    expect depot.sita.send(cancelling) fails e and e.message == "That isn't your van."
    expect anonymous().send(cancelling) fails e and e.kind is :signed_out

    depot.reprice(depot.tea, tea_prices)
    items = [copy depot.shampoo, copy depot.tea].map(
      id => van.item(id, Stock { cartons: 1 }, date: tuesday)
    )
    expect depot.ravi.send(van.billing(items, date: tuesday)) == 1
    expect van.book(date: tuesday).takings
      == Takings { cash: 520_00, unpriced_items: 1, bills_made: 1 }

    depot.reprice(depot.shampoo, shampoo_prices)
    tab = depot.ravi.open_tab("/")
    tab.click("Entries")
    tab.click("Cancel the sale of 1 strip of Shampoo")
    expect tab.is_visible("The van gets back 1 strip.")
    tab.click("Cancel the sale")
    expect depot.kiran.send(cancelling) fails e
      and e.message == "That sale has already been cancelled."

    tab.click("Bills")
    expect tab.texts(css(".takings dd"))[1] == "₹520.00" and tab.is_visible("1 item had no price.")
    tab.click("Bill 1")
    expect tab.texts(css(".amount, .total")) == ["No price", "₹520.00", "Total Cash ₹520.00"]

    kill()
    start([])
    expect van.left(date: tuesday)[0] == "Shampoo: 2 cartons + 2 strips + 5 sachets"
    van.close_as_booked(date: tuesday)
  })
}

// The last release before rounding left this one. Monday has Patil's cash bill of ₹566.60, and was
// closed with just that much. Tuesday has a cash bill of ₹107.50, and is still open.
const unrounded_book = embed "unrounded_book/"

test "a day that was closed before there was rounding keeps its paise, and still matches" {
  play_saved(unrounded_book, depot => {
    tab = depot.kiran.open_tab("/past-days")
    expect tab.texts(css("tbody td"))
      == ["Mon 1 Mar", "Van 1", "ravi", "₹566.60", "1", "Matches the book"]
    tab.click("Mon 1 Mar")
    expect tab.texts(css(".takings dd")) == ["₹566.60", "₹566.60", "₹0.00", "₹0.00", "₹566.60"]
    tab.click("Bills")
    tab.click("Bill 1")
    expect tab.texts(css(".amount, .bill-end p")) == ["₹351.60", "₹215.00", "Total Cash ₹566.60"]
  })
}

test "a bill from before there was rounding keeps its total beside new ones, and can be cancelled" {
  play_saved(unrounded_book, depot => {
    van = depot.van_1
    van.sell(depot.tea, 1, :strip, date: tuesday)
    bills = depot.ravi.send(Server.bills.list(van.id, tuesday))
    expect bills.map(bill => bill.total) == [108_00, 107_50]

    is_cancelled = each(false, true)
    if is_cancelled { depot.ravi.send(Server.bills.cancel(van.id, tuesday, 1)) }

    van.close_as_booked(date: tuesday)
    expect van.book(date: tuesday).closing?.cashing?.takings.cash
      == if is_cancelled { 108_00 } else { 215_50 }
  })
}
