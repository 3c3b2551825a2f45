import calls
import server/access_test { Customer }
import server/scenarios { anonymous }
import server/two_worlds
import ../share/goods { Goods }
import ../share/packs { Unit }
import ./account { joined, signed_in }
import ./bills
import ./closing
import ./days
import ./entries
import ./helpers/depot { Depot, loaded_depot }
import ./helpers/sample_products { add_product }
import ./helpers/test_van { TestVan, add_van, monday, row_of, seen_in }
import ./history
import ./main { play }
import ./people { invited }
import ./state { Note }
import ./vans { VanDetails }

// This fails if a user can see or change what's another's, or use what's only for storekeepers. It
// finds each export by itself.
test "each route keeps users apart" with scenarios {
  set_time_limit(5m)
  access_test.run(play, set_up_users, [
    :shared("/_calls/account/join"),
    :shared("/_calls/reset/*"),

    // Only an old book has a sale for this to cancel. upgrades.tests tries it on one.
    :untested("/_calls/entries/cancel_sale"),
  ])
}

// The next two play a scene twice, changing only a secret, and fail if any route then sends an
// outsider something different.
test "only a storekeeper can tell what a member's email address is" with scenarios {
  set_time_limit(5m)
  two_worlds.run(play, worlds => {
    (admin, (bo, _)) = (signed_in("admin"), invited("bo"))
    _ = worlds.secretly_either(
      owner: admin,
      outsiders: [bo, anonymous()],
      () => admin.post_call(Server.people.invite("Ann", "ann@example.com", :salesperson)),
      () => admin.post_call(Server.people.invite("Ann", "amy@example.com", :salesperson)),
    )
  })
}

test "a salesperson can't tell what another van has sold" with scenarios {
  set_time_limit(5m)
  two_worlds.run(play, worlds => {
    depot = loaded_depot()
    (to_patil, to_balaji) = (
      depot.van_1.selling(depot.tea, 1, :strip, shop: "Patil"),
      depot.van_1.selling(depot.shampoo, 2, :carton, shop: "Balaji"),
    )
    _ = worlds.secretly_either(
      owner: depot.ravi,
      outsiders: [copy depot.sita, anonymous()],
      () => depot.ravi.post_call(to_patil),
      () => depot.ravi.post_call(to_balaji),
    )
    have_outsiders_pry(depot)
  })
}

test "a salesperson can't tell what another van's count found, or what was noted" with scenarios {
  set_time_limit(5m)
  two_worlds.run(play, worlds => {
    depot = loaded_depot()
    van = depot.van_1
    (seen, shampoo) = (seen_in(van.book()), row_of(depot.shampoo, 3, 2, 5))
    (as_booked, short) = (
      Server.closing.close_day(
        van.id,
        monday,
        seen,
        [shampoo, row_of(depot.tea, 2, 0, 0)],
        none,
        "Fine",
      ),
      Server.closing.close_day(
        van.id,
        monday,
        seen,
        [shampoo, row_of(depot.tea, 0, 4, 0)],
        5,
        "Stolen",
      ),
    )
    _ = worlds.secretly_either(
      owner: depot.kiran,
      outsiders: [copy depot.sita, anonymous()],
      () => depot.kiran.post_call(as_booked),
      () => depot.kiran.post_call(short),
    )
    have_outsiders_pry(depot)
  })
}

test "a salesperson can't tell whether another van's day has been closed" with scenarios {
  set_time_limit(5m)
  two_worlds.run(play, worlds => {
    depot = loaded_depot()
    depot.van_2.start(monday)
    closing_van_1 = depot.van_1.closing_as_booked()
    _ = worlds.secretly(
      owner: depot.kiran,
      outsiders: [copy depot.sita, anonymous()],
      () => depot.kiran.post_call(closing_van_1),
    )
    have_outsiders_pry(depot)
  })
}

// two_worlds doesn't always make up these calls by itself.
fn have_outsiders_pry(depot: Depot) {
  unloading = depot.van_1.unloading([row_of(depot.tea, 1, 0, 0)])
  for outsider in [copy depot.sita, anonymous()] {
    _ = outsider.post_call(unloading)
    _ = outsider.post_call(Server.days.book(depot.van_1.id, monday))
    _ = outsider.post_call(Server.entries.list(depot.van_1.id, monday))
    _ = outsider.post_call(Server.bills.list(depot.van_1.id, monday))
    _ = outsider.post_call(Server.bills.get(depot.van_1.id, monday, 1))
  }
}

// List what a lower role may use after `except`, so that a route that's added later is refused too.
const only_for_owners = """
  /_calls/people/* except /_calls/people/list /_calls/people/invite /_calls/people/withdraw
  /_calls/people/set_disabled
  """

// This is called for each of two users, on one server. If the test can't make an export work, it
// prints a line to add here, and a release waits for that.
fn set_up_users(name: Str) -> Customer {
  ((user, user_id), signed_out, admin) = (invited(name), joined("old-{name}"), signed_in("admin"))
  expect signed_out.post("/_calls/sign_out", "").status() == 204
  ((clerk, _), (leaver, leaver_id)) =
    (invited("clerk-{name}", :storekeeper), invited("left-{name}", :storekeeper))
  (finisher, finisher_id) = invited("done-{name}")
  rows = ["tea", "chai"].map(kind => row_of(add_product(admin, "{name}'s {kind}"), 9, 9, 9))
  first = VanDetails { name: "{name}'s first van", route: "", salesperson_id: finisher_id }
  closed = add_van(admin, finisher, first)
  closed.start(monday)
  closed.load(rows)
  admin.send(closed.closing(rows, none))
  _ = finisher.send(Server.history.month(monday.year_month()))

  // This van stays open, so that there's something for others to try to change.
  second = VanDetails { name: "{name}'s second van", route: "", salesperson_id: user_id }
  trade_from(add_van(admin, user, second), rows, "{name}'s shop")
  Customer {
    people: [user, finisher],
    staff: [copy admin, copy clerk],  // They may see every user's data.
    staff_only: [
      "/_calls/people/*", "/_calls/products/*", "/_calls/vans/add", "/_calls/vans/update",
      "/_calls/days/start", "/_calls/loading/*", "/_calls/closing/*",
    ],
    refused: [(signed_out, "/_calls/account/my_name"), (clerk, only_for_owners)],
    leavers: [(leaver, admin.new_call(Server.people.set_disabled(leaver_id, true)))],
  }
}

// Sends each request that an open day takes.
fn trade_from(van: TestVan, rows: List<Goods>, shop: Note) {
  van.start(monday)
  van.load(rows)
  few = [row_of(rows[0].product_id, 1, 1, 1)]
  van.load(few)
  van.unload(few)
  book = van.seller.send(Server.days.book(van.id, monday))
  for unit in Unit.all { van.sell(book.lines[0].product_id, 1, unit, shop: shop) }
  _ = van.seller.send(Server.bills.get(van.id, monday, 1))
  van.seller.send(Server.bills.cancel(van.id, monday, 3))
}
