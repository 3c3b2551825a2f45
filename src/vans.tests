import test_tabs { css }
import server/scenarios
import ./account { joined }
import ./depot { Depot, new_depot }
import ./main { play }
import ./people

with scenarios

// Has the storekeeper change one of the vans.
pub fn edit_van(depot: Depot, id: Str, change: fn(edit VanDetails)) {
  listed = depot.kiran.send(Server.vans.list()).first_where(van => van.id == id) else never
  var details = copy listed.details
  change(edit details)
  _ = depot.kiran.send(Server.vans.update(id, Edit.of(listed.details, details)))
}

test "a storekeeper adds a van, but can't give one person two" with test_tabs {
  play(() => {
    tab = new_depot().kiran.open_tab("/")
    tab.click("Add a van")
    tab.type("Name or number plate", "Van 3")
    tab.type("Route", "Kothrud")
    tab.type("Salesperson", "ravi")
    tab.click("Add")
    expect tab.is_visible("ravi is on Van 1. Take them off that van first.")
    tab.type("Salesperson", "Nobody")
    tab.click("Add")
    expect tab.texts(css(".van hgroup p"))
      == ["ravi · Hadapsar", "sita", "No salesperson · Kothrud"]

    tab.click("Edit Van 1")
    tab.type("Salesperson", "Nobody")
    tab.click("Save")
    tab.click("Edit Van 3")
    tab.type("Salesperson", "ravi")
    tab.click("Save")
    expect tab.texts(css(".van hgroup p"))
      == ["No salesperson · Hadapsar", "sita", "ravi · Kothrud"]
  })
}

test "a salesperson sees only their own van, and can't take another" with test_tabs {
  play(() => {
    depot = new_depot()
    expect depot.ravi.send(Server.vans.list()).map(van => van.id) == [depot.van_1]
    sitas = depot.sita.send(Server.vans.list())[0].details
    taking = Edit.of(sitas, VanDetails { ..sitas, salesperson_id: depot.ravi_id })
    expect depot.ravi.send(Server.vans.update(depot.van_2, taking)) fails e and e.kind is :forbidden
    expect joined("anil").open_tab("/").is_visible("You have no van yet")
  })
}

test "someone who is disabled comes off their van, and can't be given one" {
  play(() => {
    depot = new_depot()
    depot.kiran.send(Server.people.set_disabled(depot.ravi_id, true))
    expect depot.kiran.send(Server.vans.list())[0].salesperson is none
    expect edit_van(depot, depot.van_1, van => van.salesperson_id = depot.ravi_id) fails e
      and e.message == "That person can no longer sign in."
  })
}
