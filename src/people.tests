import tasks
import test_tabs { BrowserTab, css, open_tab }
import server/scenarios { TestClient, anonymous, checkpoint, start, wait }
import ./account { mailed_code, signed_in }
import ./main { play }
import ./people
import ./reset
import ./roles { Role }

// Returns someone whom the owner has invited, and their account's id.
pub fn invited(name: Str, role: Role = :salesperson) -> (TestClient, Text) {
  (admin, since) = (signed_in("admin"), checkpoint())
  admin.send(Server.people.invite(name, "{name}@example.com", role))
  anonymous().send(Server.reset.set_password(mailed_code(name, since), "a-password"))
  (signed_in(name), id_of(admin, name))
}

fn id_of(staff: TestClient, name: Str) -> Text {
  everyone = staff.send(Server.people.list())
  copy (everyone.first_where(it => it.email == "{name}@example.com") else panic("not listed")).id
}

test "an owner invites a storekeeper, demotes them, and disables them" with scenarios, test_tabs {
  play(() => {
    (office, since) = (signed_in("admin").open_tab("/account"), checkpoint())
    office.click("People")
    office.click("Invite someone")
    office.type("Their name", "ann")
    office.type("Their email", "ann@example.com")
    office.type("Their role", "storekeeper")
    office.click("Invite")
    anonymous().send(Server.reset.set_password(mailed_code("ann", since), "a-password"))

    ann = signed_in("ann")
    expect ann.send(Server.people.list()).size == 2
    office.click("Change ann@example.com")
    office.click("Make salesperson")
    expect ann.send(Server.people.list()) fails e and e.kind is :forbidden
    office.click("Change ann@example.com")
    office.click("Disable")
    expect ann.send(Server.people.list()) fails e and e.kind is :signed_out
  })
}

test "a storekeeper can't give a role, or change their equals or an owner" with scenarios {
  play(() => {
    ((ann, _), _) = (invited("ann", :storekeeper), invited("bo", :storekeeper))
    inviting = Server.people.invite("cy", "cy@example.com", :storekeeper)
    expect ann.send(inviting) fails e and e.kind is :forbidden
    for person in ann.send(Server.people.list()) {
      expect ann.send(Server.people.set_disabled(person.id, true)) fails e and e.kind is :forbidden
    }
  })
}

test "an owner can disable another, even the first, but not themselves" with scenarios {
  play(() => {
    ((ann, ann_id), first) = (invited("ann", :owner), signed_in("admin"))
    ann.send(Server.people.set_disabled(id_of(ann, "admin"), true))
    expect first.send(Server.people.list()) fails e and e.kind is :signed_out
    expect ann.send(Server.people.set_disabled(ann_id, true)) fails e and e.kind is :forbidden
  })
}

// ## Names

const name_is_taken = "Someone else has that name. Add an initial or a place to tell them apart."

fn invite_by_form(tab: BrowserTab, name: Str, email: Str) {
  tab.type("Their name", name)
  tab.type("Their email", email)
  tab.click("Invite")
}

// Everyone's names, in alphabetical order.
fn names_listed(staff: TestClient) -> List<Text> {
  staff.send(Server.people.list()).map(person => copy person.name).sorted()
}

test "a second Ravi Kumar is refused until he can be told from the first"
    with scenarios, test_tabs {
  play(() => {
    admin = signed_in("admin")
    admin.send(Server.people.invite("Ravi Kumar", "ravi@example.com", :salesperson))
    (office, since) = (admin.open_tab("/people"), checkpoint())
    office.click("Invite someone")
    invite_by_form(office, "ravi  kumar", "ravi.k@example.com")
    wait(1m)
    expect names_listed(admin) == ["Owner", "Ravi Kumar"]
    expect since.outgoing_calls("MAIL ravi.k@example.com").is_empty()
    expect office.has_text(css("form > div:has([name=name])"), name_is_taken)

    again = checkpoint()
    invite_by_form(office, "Ravi Kumar", "ravi@example.com")
    _ = mailed_code("ravi", again)
    office.click("Invite someone")
    invite_by_form(office, "Ravi Kumar (Wagholi)", "ravi.k@example.com")
    office.click("Vans")
    office.click("Add a van")
    expect office.texts(css("option")).sorted() == [
      "Nobody",
      "Owner · admin@example.com",
      "Ravi Kumar (Wagholi) · ravi.k@example.com",
      "Ravi Kumar · ravi@example.com",
    ]

    admin.send(Server.people.withdraw(id_of(admin, "ravi")))
    admin.send(Server.people.invite("Ravi Kumar", "rk@example.com", :salesperson))
    expect names_listed(admin) == ["Owner", "Ravi Kumar", "Ravi Kumar (Wagholi)"]
  })
}

test "a disabled person's name is taken, and a new invitation can't rename someone to it"
    with scenarios {
  play(() => {
    (admin, (_, ann_id)) = (signed_in("admin"), invited("ann"))
    admin.send(Server.people.set_disabled(ann_id, true))
    admin.send(Server.people.invite("Bo", "bo@example.com", :salesperson))
    inviting = Server.people.invite(
      each("Ann", "owner"),
      each("bo@example.com", "cy@example.com"),
      :salesperson,
    )
    expect admin.send(inviting) fails e and e.message == name_is_taken
    admin.send(Server.people.invite("BO", "Bo@Example.com", :salesperson))
    expect names_listed(admin) == ["BO", "Owner", "ann"]
  })
}

test "if two people invite the same name at once, just one is added" with scenarios {
  play(() => {
    both = [signed_in("admin"), invited("kiran", :storekeeper).0]
    simulate(only: [], () => {
      replies = tasks.map_index(
        2,
        i => both[i].post_call(Server.people.invite("Ravi", "ravi{i}@example.com", :salesperson)),
      )
      expect replies.count(reply => reply.contains(name_is_taken)) == 1
      expect names_listed(both[0]) == ["Owner", "Ravi", "kiran"]
    })
  })
}

test "ADMIN_EMAIL adds a second Owner, and those who share a name work as before" with scenarios {
  play(() => {
    start(["ADMIN_EMAIL=second@example.com"])
    second = signed_in("second")
    second.send(Server.people.invite("Bo", "bo@example.com", :salesperson))
    second.send(Server.people.set_disabled(id_of(second, "admin"), true))
    expect names_listed(second) == ["Bo", "Owner", "Owner"]
  })
}

test "someone who already shares a name can be given it again, but nobody else can" {
  var db = State {}
  for id in ["first", "second"] { db.names.put(id, "Ravi Kumar") }
  give_name(edit db, "second", "Ravi Kumar")
  expect give_name(edit db, "third", "Ravi Kumar") fails _
  expect db.names.all().keys() == ["first", "second"]
}
