// Which cartons are pointed out when a sale has been cancelled.
import test_tabs { css }
import server/scenarios { wait }
import ./entries { ShownMovement }
import ./helpers/depot { Depot, loaded_depot }
import ./helpers/screens {
  cash_field, expect_closed_with, last_question, no_way_back, open_count, type_count,
}
import ./helpers/test_van { row_of, tuesday }
import ./history
import ./main { play }

with scenarios

// What Past days says of Van 1's latest closed day.
fn cartons_blamed(depot: Depot) -> Int {
  depot.kiran.send(Server.history.month(none)).days[0].tally.needless_cartons
}

test "a carton is pointed out if a cancelled sale had taken the loose goods that would have done" {
  play(() => {
    depot = loaded_depot()
    van = depot.van_1
    van.sell(depot.shampoo, 2, :strip)
    cancelling = van.cancelling_newest()
    van.sell(depot.shampoo, 1, :strip)
    depot.ravi.send(cancelling)
    expect van.left()[0] == "Shampoo: 2 cartons + 25 strips + 5 sachets"
    van.close_as_booked()
    expect cartons_blamed(depot) == 1
  })
}

test "a carton that was opened for a cancelled sale isn't hidden by an unload or a lost sachet" {
  play(() => {
    depot = loaded_depot()
    van = depot.van_1
    van.sell(depot.tea, 1, :strip)
    van.cancel_newest()
    if each(false, true) {
      van.unload([row_of(depot.tea, 0, 5, 0)])
      van.close_as_booked()
    } else {
      van.close([row_of(depot.shampoo, 3, 2, 5), row_of(depot.tea, 1, 4, 11)])
    }

    expect cartons_blamed(depot) == 1
  })
}

test "nobody is blamed for a carton that a sale needed, though loose strips were loaded later" {
  play(() => {
    depot = loaded_depot()
    van = depot.van_1
    van.sell(depot.tea, 1, :strip, shop: "The wrong shop")
    van.cancel_newest()
    van.sell(depot.tea, 1, :strip)
    van.load([row_of(depot.tea, 0, 2, 0)])
    van.close_as_booked()
    expect cartons_blamed(depot) == 0
  })
}

test "a carton that was opened for a cancelled sale is pointed out, unless it was needed later" {
  play(() => {
    depot = loaded_depot()
    van = depot.van_1
    van.sell(depot.shampoo, 3, :strip)
    van.cancel_newest()
    (strips, blamed) = each((2, 1), (3, 0))
    van.sell(depot.shampoo, strips, :strip)
    van.close_as_booked()
    expect cartons_blamed(depot) == blamed
  })
}

test "a carton that was opened for a cancelled sale is pointed out late in a long day"
    with test_tabs {
  play(() => {
    depot = loaded_depot()
    van = depot.van_1
    van.load([row_of(depot.tea, 0, 2, 0)])
    for _ in 0..24 { van.sell(depot.tea, 1, :sachet) }
    expect van.left()[1] == "Tea: 2 cartons"
    van.sell(depot.tea, 1, :strip)
    van.cancel_newest()

    tab = open_count(van)
    tab.click("Shampoo is as in the book")
    type_count(tab, "Tea", 1, 5, 0)
    tab.type(cash_field, "216")
    found = "1 carton opened without need, for a cancelled sale"
    expect tab.texts(css(".remarks li")) == ["Matches the book", found, "Matches the book"]
    expect last_question(tab) == ["1 carton opened without need", no_way_back, "Tea", found]
    expect_closed_with(tab, ["1 carton opened without need"])
  })
}

type Few = Int where 0 <= it <= 4

type Step =
  | sell_strips(Few)
  | sell_sachets(Few)
  | sell_carton
  | cancel(nth: Few)
  | load(strips: Few)
  | unload(strips: Few)

// Does this to Van 1's tea on Tuesday, as far as it can be done.
fn take_step(depot: Depot, step: Step) {
  left = depot.van_1.book(date: tuesday).lines[1].line.left
  match step {
    :sell_strips(few) => depot.van_1.sell(depot.tea, few + 1, :strip, date: tuesday)
    :sell_sachets(few) => depot.van_1.sell(depot.tea, 1 + few * 7, :sachet, date: tuesday)
    :sell_carton => depot.van_1.sell(depot.tea, 1, :carton, date: tuesday)
    :cancel(nth) => {
      standing = depot.van_1.standing_sales(date: tuesday)
      if standing.is_empty() { return }
      depot.ravi.send(depot.van_1.cancelling(standing[nth % standing.size], date: tuesday))
    }
    :load(strips) => depot.van_1.load([row_of(depot.tea, 0, strips, 1)], date: tuesday)
    :unload(strips) => {
      row = row_of(depot.tea, 0, min(strips, left.strips), left.sachets)
      if row.stock().is_empty() { return }
      depot.van_1.unload([row], date: tuesday)
    }
  }
}

// The fewest cartons of tea that could have been opened to give the shops what they kept. This
// tries opening a carton, and not opening one, before every sale.
fn fewest_cartons(loose: Int, movements: [ShownMovement]) -> Int? {
  first = movements.first() else return 0
  rest = movements[1..]
  match first {
    :load(goods) => fewest_cartons(loose + goods.strips * 12 + goods.sachets, rest)
    :unload(goods) => fewest_cartons(max(0, loose - goods.strips * 12 - goods.sachets), rest)
    :sale(sale) if sale.cancelled is not none => fewest_cartons(loose, rest)
    :sale(sale) => [0, 1]
      .filter_map(opened => {
        still_loose =
          loose + opened * 60 - sale.handover.goods.strips * 12 - sale.handover.goods.sachets
        if still_loose < 0 { none } else { opened + try fewest_cartons(still_loose, rest) }
      })
      .min()
  }
}

test "whatever happens in a day, the cartons pointed out are those that the shops didn't need" (
  strips_brought_forward: Few,
  steps: [Step; 10],
) {
  set_time_limit(3m)
  play(() => {
    depot = loaded_depot()
    van = depot.van_1
    more = row_of(depot.tea, 20, strips_brought_forward, 0)
    van.load([more])
    van.close_as_booked()
    wait(18h)
    van.start(tuesday)
    for step in steps { take_step(depot, step) }
    van.close_as_booked(date: tuesday)

    entries = van.entries(date: tuesday).reversed()
    needed = fewest_cartons(strips_brought_forward * 12, entries.map(entry => entry.movement))
    opened = van.book(date: tuesday).lines[1].line.opened.cartons
    expect needed == opened - cartons_blamed(depot)
    expect needed == depot.kiran.send(Server.history.month(none)).days[0].cartons_opened_for_sales
  })
}
