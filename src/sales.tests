import tasks
import server/scenarios { anonymous, kill, start }
import ../share/packs { Stock }
import ./depot { loaded_depot, monday }
import ./main { play }
import ./vans { edit_van }
import ./days

with scenarios

test "a van's loose goods are finished before each pack is opened" {
  play(() => {
    depot = loaded_depot()
    depot.sell(depot.shampoo, 5, :sachet)
    expect depot.left()[0] == "Shampoo: 3 cartons + 2 strips"
    depot.sell(depot.shampoo, 1, :sachet)
    expect depot.left()[0] == "Shampoo: 3 cartons + 1 strip + 15 sachets"
    depot.sell(depot.shampoo, 2, :strip)
    expect depot.left()[0] == "Shampoo: 2 cartons + 23 strips + 15 sachets"
    depot.sell(depot.shampoo, 2, :carton)
    expect depot.left() == ["Shampoo: 23 strips + 15 sachets", "Tea: 2 cartons"]
  })
}

test "a van can't sell more than it has, whatever the page says" {
  play(() => {
    depot = loaded_depot()
    advice =
      Seen.of(Handover { goods: Stock { cartons: 3 }, opens_carton: false, opens_strip: false })
    selling = Server.sales.sell(
      depot.van_1,
      monday,
      depot.tea,
      Order { quantity: 3, unit: :carton },
      advice,
      "",
    )
    expect depot.ravi.send(selling) fails e
      and e.message == "There isn't enough. The van has 2 cartons."
  })
}

test "a page can't have a carton opened by saying that it was told to" {
  play(() => {
    depot = loaded_depot()
    advice =
      Seen.of(Handover { goods: Stock { strips: 1 }, opens_carton: true, opens_strip: false })
    selling = Server.sales.sell(
      depot.van_1,
      monday,
      depot.shampoo,
      Order { quantity: 1, unit: :strip },
      advice,
      "",
    )
    expect depot.ravi.send(selling) fails e and e.code == "changed_elsewhere"
    expect depot.left()[0] == "Shampoo: 3 cartons + 2 strips + 5 sachets"
  })
}

test "only the van's own salesperson sells from it, and only while it's theirs" {
  play(() => {
    depot = loaded_depot()
    selling = depot.sale(depot.tea, 1, :carton)
    expect anonymous().send(selling) fails e and e.kind is :signed_out
    expect depot.sita.send(selling) fails e and e.message == "That isn't your van."
    expect depot.sita.send(Server.days.book(depot.van_1, monday)) fails e and e.kind is :not_found
    expect depot.kiran.send(selling) fails e
      and e.message == "Only the van's own salesperson can do that."

    edit_van(depot, depot.van_2, van => van.salesperson_id = none)
    edit_van(depot, depot.van_1, van => van.salesperson_id = depot.sita_id)
    expect depot.ravi.send(selling) fails e and e.message == "That isn't your van."
    depot.sita.send(selling)
    expect depot.left()[1] == "Tea: 1 carton"
  })
}

test "of several sales at once that were each told to open a carton, only one does" {
  play(() => {
    simulate(only: [], () => {
      depot = loaded_depot()
      selling = depot.sale(depot.tea, 1, :strip)
      replies = tasks.map_index(4, _ => depot.ravi.post_call(selling))
      expect replies.count(reply => reply.status() == 200) == 1
      expect depot.left()[1] == "Tea: 1 carton + 4 strips"
    })
  })
}

test "a sale is saved once, even if the server crashes or its disk fails" {
  play(() => {
    depot = loaded_depot()
    (same_call, selling) = (
      depot.ravi.with_header("idempotency-key", "first-sale"),
      depot.sale(depot.shampoo, 1, :strip),
    )
    _ = simulate(() => same_call.post_call(selling))
    same_call.send(selling)
    kill()
    start([])
    same_call.send(selling)
    expect depot.left()[0] == "Shampoo: 3 cartons + 1 strip + 5 sachets"
  })
}
