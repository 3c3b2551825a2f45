import test_tabs { css }
import server/scenarios { wait }
import ./account { joined }
import ./helpers/depot { loaded_depot, new_depot }
import ./helpers/sample_products { tea }
import ./helpers/test_van { row_of, tuesday }
import ./main { play }
import ./people
import ./products { ProductDetails }

with scenarios

test "a storekeeper adds a van, but can't give one person two" with test_tabs {
  play(() => {
    tab = new_depot().kiran.open_tab("/")
    tab.click("Add a van")
    tab.type("Name or number plate", "Van 3")
    tab.type("Route", "Kothrud")
    tab.type("Salesperson", "ravi · ravi@example.com")
    tab.click("Add")
    expect tab.is_visible("ravi is on Van 1. Take them off that van first.")
    tab.type("Salesperson", "Nobody")
    tab.click("Add")
    expect tab.texts(css(".van hgroup p"))
      == ["ravi · Hadapsar", "sita", "No salesperson · Kothrud"]

    tab.click("Edit Van 1")
    tab.type("Salesperson", "Nobody")
    tab.click("Save")
    tab.click("Edit Van 3")
    tab.type("Salesperson", "ravi · ravi@example.com")
    tab.click("Save")
    expect tab.texts(css(".van hgroup p"))
      == ["No salesperson · Hadapsar", "sita", "ravi · Kothrud"]
  })
}

test "a salesperson sees only their own van, and can't take another" with test_tabs {
  play(() => {
    depot = new_depot()
    expect depot.ravi.send(Server.vans.fleet()).vans.map(van => van.id) == [depot.van_1.id]
    sitas = depot.sita.send(Server.vans.fleet()).vans[0].details
    taking = Edit.of(sitas, VanDetails { ..sitas, salesperson_id: depot.ravi_id })
    expect depot.ravi.send(Server.vans.update(depot.van_2.id, taking)) fails e
      and e.kind is :forbidden
    expect joined("anil").open_tab("/").is_visible("You have no van yet")
  })
}

test "someone who is disabled comes off their van, and can't be given one" {
  play(() => {
    depot = new_depot()
    depot.kiran.send(Server.people.set_disabled(depot.ravi_id, true))
    expect depot.kiran.send(Server.vans.fleet()).vans[0].salesperson is none
    expect depot.van_1.update(van => van.salesperson_id = depot.ravi_id) fails e
      and e.message == "That person can no longer sign in."
  })
}

test "two vans can't have the same name, however it's typed" {
  play(() => {
    depot = new_depot()
    expect depot.van_2.update(van => van.name = " VAN 1") fails e
      and e.message == "Another van has that name."
  })
}

table Gap              | typed: Str {
  space                | " "
  two_spaces           | "  "
  tab                  | "\t"
  no_break_space       | "\u{a0}"
  space_and_zero_width | " \u{200b} "
}

// What a keyboard or a paste may leave in a name, and nobody can see.
table Unseen       | typed: Str {
  nothing          | ""
  zero_width_space | "\u{200b}"
  soft_hyphen      | "\u{ad}"
  direction_mark   | "\u{200e}"
}

test "no van, product or person can have a name that reads the same as another's" (
  gaps: [Gap; 3],
  unseen: Unseen,
) {
  play(() => {
    keeper = new_depot().kiran
    disguised = "{gaps[0].typed}RE{unseen.typed}D{gaps[1].typed}चाय{gaps[2].typed}"

    // The last two differ by a space and by a vowel sign, which can be seen.
    tries = [("Red चाय", 200), (disguised, 400), ("Redचाय", 200), ("Red चय", 200)]
    for i, (name, status) in tries {
      inviting = Server.people.invite(name, "red{i}@example.com", :salesperson)
      expect keeper.post_call(inviting).status() == status
      van = VanDetails { name, route: "", salesperson_id: none }
      expect keeper.post_call(Server.vans.add(van)).status() == status
      expect keeper.post_call(Server.products.add(ProductDetails { ..tea, name })).status()
        == status
    }
  })
}

test "someone whose invitation is withdrawn comes off their van" {
  play(() => {
    depot = new_depot()
    depot.kiran.send(Server.people.invite("Anil", "anil@example.com", :salesperson))
    anil = depot.kiran.send(Server.people.list()).first_where(it => it.is_invited) else never
    depot.van_1.update(van => van.salesperson_id = anil.id)
    depot.kiran.send(Server.people.withdraw(anil.id))
    expect depot.kiran.send(Server.vans.fleet()).vans[0].details.salesperson_id is none
  })
}

test "each van's card follows its day, from loading to closing" with test_tabs {
  play(() => {
    depot = loaded_depot()
    van = depot.van_1
    van.sell(depot.tea, 1, :strip)
    van.sell(depot.shampoo, 1, :carton)
    van.sell(depot.shampoo, 1, :sachet)
    van.cancel_newest()
    tab = depot.kiran.open_tab("/")
    expect tab.texts(css(".badge")) == ["Open today", "Not loaded yet"]
    expect tab.texts(css("dd")) == ["2", "1 carton", "3 cartons"]

    van.close([row_of(depot.shampoo, 1, 26, 5), row_of(depot.tea, 1, 4, 1)])
    wait(15s)
    expect tab.texts(css(".badge"))[0] == "Closed Mon 1 Mar"
      and tab.texts(css("dd"))[2] == "2 cartons"
    expect tab.texts(css(".remarks li")) == ["1 carton opened without need", "1 product over"]

    tab.click("Start Tue 2 Mar for Van 1")
    tab.click("Vans")
    expect tab.texts(css(".badge"))[0] == "Started for tomorrow"
      and not tab.is_visible("Count and close Van 1")
    phone = depot.ravi.open_tab("/")
    expect phone.has_text(css(".day-notice"), "tomorrow's page")
      and not phone.is_visible("Sell Tea")

    tab.close()
    phone.close()
    wait(48h)
    later = depot.kiran.open_tab("/")
    expect later.texts(css(".badge"))[0] == "Tue 2 Mar is still open"
      and later.is_visible("Count and close Van 1")
    expect depot.ravi.open_tab("/").has_text(css(".day-notice"), "Tue 2 Mar was never closed.")
  })
}

test "a van's card counts bills, and not their items" with test_tabs {
  play(() => {
    depot = loaded_depot()
    _ = depot.ravi.send(depot.patils_order())
    expect depot.kiran.open_tab("/").texts(css(".van dt, .van dd"))[..2] == ["Bills", "1"]
  })
}

test "a storekeeper can still cancel a sale and close the day of a van that's off the road" {
  play(() => {
    depot = loaded_depot()
    depot.van_1.sell(depot.tea, 1, :carton)
    depot.van_1.update(van => van.is_retired = true)
    book = depot.van_1.book()
    expect book.may_cancel_sales and book.may_keep_stock and not book.may_sell
    depot.kiran.send(depot.van_1.cancelling_newest())
    depot.van_1.close_as_booked()
    expect depot.van_1.book().lines[1].line.counted?.text() == "2 cartons"
  })
}

test "a van that's off the road starts no more days" {
  play(() => {
    depot = loaded_depot()
    depot.van_1.close_as_booked()
    depot.van_1.update(van => van.is_retired = true)
    last = copy depot.kiran.send(Server.vans.fleet()).vans[1]
    expect last.id == depot.van_1.id and last.next_date is none
    expect depot.van_1.start(tuesday) fails e and e.message == "That van is off the road."
  })
}
