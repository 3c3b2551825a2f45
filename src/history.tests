import test_tabs { BrowserTab, css }
import server/scenarios { wait }
import ./account { signed_in }
import ./bills
import ./helpers/depot { Depot, loaded_depot }
import ./helpers/test_van { monday, row_of, tuesday }
import ./main { play }

with scenarios, test_tabs

// Van 1 opens 2 cartons without need on Monday, and on Tuesday it opens 1 for a sale that's then
// cancelled, and is short. Van 2 opens 1 without need on Monday, and matches its book on Tuesday.
fn after_two_days() -> Depot {
  depot = loaded_depot()
  depot.van_2.start(monday)
  depot.van_2.load([row_of(depot.tea, 4, 0, 0)])
  depot.van_1.sell(depot.tea, 4, :strip)
  depot.van_2.sell(depot.tea, 1, :carton)
  depot.van_1.close([row_of(depot.shampoo, 1, 50, 5), row_of(depot.tea, 1, 1, 0)])
  depot.van_2.close([row_of(depot.tea, 2, 5, 0)])

  wait(24h)
  depot.van_1.start(tuesday)
  depot.van_2.start(tuesday)
  depot.van_1.sell(depot.tea, 2, :strip, date: tuesday)
  depot.van_1.cancel_newest(date: tuesday)
  depot.van_1.close([row_of(depot.shampoo, 1, 50, 0), row_of(depot.tea, 0, 6, 0)], date: tuesday)
  depot.van_2.close_as_booked(date: tuesday)
  depot
}

test "a storekeeper sees the month's needless cartons in all, by van and by day" {
  play(() => {
    tab = after_two_days().kiran.open_tab("/past-days")
    expect tab.texts(css(".stats:not(.money) dd")) == ["4", "1", "1", "1 of 4"]
    expect tab.texts(css(".bars li")) == ["Van 1 3", "Van 2 1"]
    expect tab.attribute(css(".bars li:last-child .bar"), "style") == "width: 33%;"
    expect tab.texts(css("tbody td")).chunks(6).map(cells => cells.join(" | ")) == [
      "Tue 2 Mar | Van 1 | ravi | ₹0.00 | 0 | 1 carton opened without need 1 product short",
      "Tue 2 Mar | Van 2 |  | ₹0.00 | 0 | Matches the book",
      "Mon 1 Mar | Van 1 | ravi | ₹430.00 | 1 | 2 cartons opened without need",
      "Mon 1 Mar | Van 2 | sita | ₹520.00 | 0 | 1 carton opened without need",
    ]

    tab.click(css("tbody tr:first-child a"))
    expect tab.texts(css(".remarks li"))
      == ["Short by 5 sachets, worth ₹4.50", "1 carton opened without need, for a cancelled sale"]
  })
}

test "a salesperson sees only their own van's days, a month at a time" {
  play(() => {
    depot = after_two_days()
    tab = depot.sita.open_tab("/past-days")
    expect tab.texts(css(".stats:not(.money) dd")) == ["1", "0", "0", "1 of 2"]
    expect tab.texts(css(".money dd")) == ["₹520.00", "₹0.00", "₹0.00"]
    expect not tab.has_text(css("main"), "Van 1") and not tab.is_visible("Later")
    tab.click("Earlier")
    expect tab.is_visible("No day has been closed in February 2027.")
    tab.click("Later")
    expect tab.count(css("tbody tr")) == 2
  })
}

test "a month has its first day and its last, and none of its neighbours'" {
  play(() => {
    var van = loaded_depot().van_1
    (march_31, april_1) = (Date { ..monday, day: 31 }, Date { ..monday, month: 4 })
    van.close_as_booked()
    wait(24h * 30)
    van.keeper = signed_in("kiran")  // A session doesn't last that long.
    for date in [march_31, april_1] {
      van.start(date)
      van.close_as_booked(date: date)
      wait(24h)
    }

    (asked, dates) =
      each((some(monday.year_month()), "2027-03-31 2027-03-01"), (none, "2027-04-01"))
    expect van.keeper.send(Server.history.month(asked)).days.map(day => "{day.date}").join(" ")
      == dates
  })
}

test "if a van changes hands, its day names each person who sold from it, once" {
  play(() => {
    depot = loaded_depot()
    depot.van_1.sell(depot.tea, 1, :strip)
    depot.van_1.sell(depot.tea, 1, :strip)
    depot.van_2.update(van => van.salesperson_id = none)
    depot.van_1.update(van => van.salesperson_id = depot.sita_id)
    _ = depot.sita.send(depot.van_1.selling(depot.shampoo, 1, :strip))
    depot.van_1.close_as_booked()
    expect depot.kiran.send(Server.history.month(none)).days[0].sellers == ["ravi", "sita"]
    expect depot.ravi.send(Server.history.month(none)).days.is_empty()
  })
}

test "a day that's still open isn't among the past days, and shows what was brought forward" {
  play(() => {
    depot = loaded_depot()
    van = depot.van_1
    van.close([row_of(depot.shampoo, 2, 26, 4), row_of(depot.tea, 2, 0, 0)])
    van.start(tuesday)
    van.load([row_of(depot.shampoo, 1, 0, 0)], date: tuesday)
    tab = depot.ravi.open_tab("/past-days")
    expect tab.texts(css("tbody a")) == ["Mon 1 Mar"]

    tab.click("My van")
    expect tab.texts(css(".product hgroup p"))
      == ["24 strips × 16 sachets", "5 strips × 12 sachets"]
    tab.click("Evening")
    expect tab.texts(css("tr[aria-rowindex='2'] td"))[1..]
      == ["2 cartons 26 strips 4 sachets", "1 carton", "–", "–", "3 cartons 26 strips 4 sachets"]
    tab.click("Entries")
    expect tab.texts(css("tbody td"))[4] == "Mon 1 Mar, 2:30 pm"
  })
}

test "a month has its sales, and one day's excess cash doesn't offset another's shortage" {
  play(() => {
    depot = loaded_depot()
    van = depot.van_1
    van.sell(depot.tea, 1, :carton)
    van.cancel_newest()
    _ = depot.ravi.send(van.selling(depot.tea, 1, :carton, payment: :upi))
    tea_left = row_of(depot.tea, 1, 0, 0)
    depot.kiran.send(van.closing([row_of(depot.shampoo, 3, 2, 5), tea_left], 5))

    wait(24h)
    van.start(tuesday)
    van.sell(depot.shampoo, 1, :strip, date: tuesday)
    (cash, short) = each((money.Rupees(9), "₹5.00"), (money.Rupees(13), "₹1.00"))
    depot.kiran.send(van.closing([row_of(depot.shampoo, 3, 1, 5), tea_left], cash, date: tuesday))

    tab = depot.kiran.open_tab("/past-days")
    expect tab.texts(css(".money dd")) == ["₹534.00", short, "₹5.00"] and tab.is_visible("0 of 2")
    expect tab.texts(css(".remarks li")) == ["Cash short by {short}", "Cash over by ₹5.00"]
    expect tab.texts(css("tbody td:nth-child(4)")) == ["₹14.00", "₹520.00"]
  })
}

test "days are sorted by their sales as amounts, and not as text" {
  play(() => {
    depot = loaded_depot()
    van = depot.van_1
    van.sell(depot.tea, 1, :sachet)
    van.close_as_booked()
    wait(24h)
    van.start(tuesday)
    van.sell(depot.tea, 1, :strip, date: tuesday)
    van.close_as_booked(date: tuesday)
    tab = depot.kiran.open_tab("/past-days")
    tab.click(css("th button", text: "Sales"))
    expect tab.texts(css("tbody td:nth-child(4)")) == ["₹9.00", "₹108.00"]
  })
}

// ## Cartons opened for sales

// The cartons opened without need and for sales, in the month's figures, and then the latest day's
// cartons opened for sales and its findings.
fn past_cartons(tab: BrowserTab) -> List<Text> {
  tab.click("Past days")
  tab.texts(css(".stats:not(.money) dd"))[..2] + tab.texts(css("tbody td"))[4..6]
}

fn opened_on_card(tab: BrowserTab) -> Text {
  tab.click("Vans")
  copy tab.texts(css(".figures dd"))[1]
}

test "a carton that only a cancelled sale needed wasn't opened for sales, whatever is counted" {
  set_time_limit(2m)
  play(() => {
    depot = loaded_depot()
    van = depot.van_1
    van.sell(depot.tea, 1, :strip)
    tab = depot.kiran.open_tab("/")
    expect opened_on_card(tab) == "1 carton"
    van.cancel_newest()
    expect opened_on_card(tab) == "0 cartons"

    tab.click("See Van 1's book")
    tab.click("Evening")
    expect tab.texts(css("th"))[4] == "Opened in the book"
    expect tab.texts(css("tr[aria-rowindex='3'] td"))
      == ["Tea", "–", "2 cartons", "–", "1 carton", "1 carton 5 strips"]

    (cartons, strips, needless, found) = each(
      (1, 5, "1", "1 carton opened without need"),
      (2, 0, "0", "1 more sealed carton than the book expects"),
      (1, 0, "0", "1 product short"),
    )
    van.close([row_of(depot.shampoo, 3, 2, 5), row_of(depot.tea, cartons, strips, 0)])
    expect past_cartons(tab) == [needless, "0", "0", found]
    expect opened_on_card(tab) == "0 cartons"
  })
}

test "a carton counts by whether the sales that stand needed it, and not by its own bill" {
  play(() => {
    depot = loaded_depot()
    van = depot.van_1
    van.sell(depot.shampoo, 2, :strip)
    van.sell(depot.shampoo, 1, :strip)
    van.sell(depot.tea, 1, :strip)
    for number in [1, 3] { depot.ravi.send(Server.bills.cancel(van.id, monday, number)) }

    van.sell(depot.tea, 2, :strip)
    van.close_as_booked()
    tab = depot.ravi.open_tab("/")
    expect past_cartons(tab) == ["1", "1", "1", "1 carton opened without need"]
    tab.click("Mon 1 Mar")
    expect tab.texts(css(".findings b")) == ["Shampoo"]
  })
}
