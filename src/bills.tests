import server/scenarios
import ./depot { Depot, loaded_depot, monday }
import ./main { play }

with scenarios

// Has a line for each item of one of Monday's bills, and then its total.
pub fn bill_text(depot: Depot, number: Int) -> List<Text> {
  bill = depot.ravi.send(Server.bills.get(depot.van_1, monday, number))
  items = bill.items.map(item => {
    (opened, goods) = (item.handover.packs_opened().text(), item.handover.goods.text())
    amount = money.text(billing.amount(item.order, item.prices))
    "{item.product}: opened {opened}, gave {goods}, {amount}"
  })

  items + [money.text(bill.summary.total)]
}

test "a bill is cancelled only whole, and keeps its number" {
  play(() => {
    depot = loaded_depot()
    _ = depot.ravi.send(depot.patils_order())
    newest = copy depot.ravi.send(Server.entries.list(depot.van_1, monday))[0]
    expect depot.ravi.send(
      Server.entries.cancel_sale(depot.van_1, monday, depot.tea, newest.id)
    ) fails e and e.message == "That sale is on Bill 1, which can only be cancelled whole."

    depot.ravi.send(Server.bills.cancel(depot.van_1, monday, 1))
    expect depot.left() == ["Shampoo: 3 cartons + 2 strips + 5 sachets", "Tea: 1 carton + 5 strips"]
    expect depot.ravi.send(depot.patils_order()) == 2
    expect depot.kiran.send(Server.bills.get(depot.van_1, monday, 1)).summary.cancelled?.name
      == "ravi"
  })
}

test "another van's salesperson can't see or cancel a bill" {
  play(() => {
    depot = loaded_depot()
    _ = depot.ravi.send(depot.patils_order())
    (van_id, reason) = if each(true, false) {
      (depot.van_1, "That isn't your van.")
    } else {
      (depot.van_2, "There's no such bill.")
    }

    expect depot.sita.send(Server.bills.get(van_id, monday, 1)) fails e and e.message == reason
    expect depot.sita.send(Server.bills.cancel(van_id, monday, 1)) fails e and e.kind is :not_found
  })
}
