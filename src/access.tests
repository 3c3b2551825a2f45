import calls { Seen }
import server/access_test { Customer }
import server/scenarios { TestClient, anonymous }
import server/two_worlds
import ../share/handover { Order }
import ../share/packs { Unit }
import ./account { joined, signed_in }
import ./depot { row_of, monday }
import ./main { play }
import ./people { invited }
import ./products { ProductDetails, tea }
import ./vans { VanDetails }
import ./days { NamedLine }
import ./loading
import ./sales
import ./entries
import ./closing

// This fails if a user can see or change what's another's, or use what's only for storekeepers. It
// finds each export by itself.
test "each route keeps users apart" with scenarios {
  set_time_limit(5m)
  access_test.run(play, set_up_users, [
    :shared("/_calls/account/join"),
    :shared("/_calls/reset/*"),
  ])
}

// The test above lets a `:shared` route send anything. This one plays a scene twice, changing only
// a secret, and fails if any route then sends an outsider something different. Copy it for each
// thing that your app hides, such as a private title or a bid.
test "only a storekeeper can tell what a member's email address is" with scenarios {
  set_time_limit(5m)
  two_worlds.run(play, worlds => {
    (admin, (bo, _)) = (signed_in("admin"), invited("bo"))
    _ = worlds.secretly_either(
      owner: admin,
      outsiders: [bo, anonymous()],
      () => admin.post_call(Server.people.invite("Ann", "ann@example.com", :salesperson)),
      () => admin.post_call(Server.people.invite("Ann", "amy@example.com", :salesperson)),
    )
  })
}

// List what a lower role may use after `except`, so that a route that's added later is refused too.
const only_for_owners = """
  /_calls/people/* except /_calls/people/list /_calls/people/invite /_calls/people/withdraw
  /_calls/people/set_disabled
  """

// This is called for each of two users, on one server. If the test can't make an export work, it
// prints a line to add here, and a release waits for that.
fn set_up_users(name: Str) -> Customer {
  ((user, user_id), signed_out, admin) = (invited(name), joined("old-{name}"), signed_in("admin"))
  expect signed_out.post("/_calls/sign_out", "").status() == 204
  ((clerk, _), (leaver, leaver_id)) =
    (invited("clerk-{name}", :storekeeper), invited("left-{name}", :storekeeper))
  run_van(admin, name, user, user_id)
  close_spare_van(admin, name)
  Customer {
    people: [user],
    staff: [copy admin, copy clerk],  // They may see every user's data.
    staff_only: [
      "/_calls/people/*", "/_calls/products/*", "/_calls/vans/add", "/_calls/vans/update",
      "/_calls/days/start", "/_calls/loading/*", "/_calls/closing/*",
    ],
    refused: [(signed_out, "/_calls/account/my_name"), (clerk, only_for_owners)],
    leavers: [(leaver, admin.new_call(Server.people.set_disabled(leaver_id, true)))],
  }
}

// Gives the salesperson a van, and takes it through a day.
fn run_van(keeper: TestClient, name: Str, salesperson: TestClient, salesperson_id: Text) {
  product = keeper.send(Server.products.add(ProductDetails { ..tea, name: "{name}'s tea" }))
  van = keeper.send(Server.vans.add(VanDetails { name: "{name}'s van", route: "", salesperson_id }))
  keeper.send(Server.days.start(van, monday))
  keeper.send(Server.loading.load(van, monday, [row_of(product, 50, 50, 50)]))
  keeper.send(Server.loading.unload(van, monday, [row_of(product, 1, 0, 0)]))
  for unit in Unit.all {
    seen = Seen.of(salesperson.send(Server.days.book(van, monday)).lines[0].line.left)
    order = Order { quantity: 1, unit }
    salesperson.send(Server.sales.sell(van, monday, product, order, seen, "{name}'s shop"))
  }

  newest = copy salesperson.send(Server.entries.list(van, monday))[0]
  salesperson.send(Server.entries.cancel_sale(van, monday, product, newest.id))
}

// The salesperson's own van stays open, so that there's something for others to try to change.
fn close_spare_van(keeper: TestClient, name: Str) {
  van = keeper.send(Server.vans.add(VanDetails {
    name: "{name}'s spare",
    route: "",
    salesperson_id: none,
  }))

  keeper.send(Server.days.start(van, monday))
  keeper.send(
    Server.closing.close_day(van, monday, Seen.of(List<NamedLine>()), [], "{name}'s note")
  )
}
