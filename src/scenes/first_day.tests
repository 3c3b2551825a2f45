// Plays the example in README.md, step by step and only through the page. Change the two together.
import test_tabs { BrowserTab, css, open_tab }
import server/scenarios { checkpoint }
import ../account { mailed_code, sign_in_by_form }
import ../helpers/screens { cash_field, last_question, no_way_back, type_count }
import ../main { play }

fn list_product(office: BrowserTab, figures: [Str; 6]) {
  labels = [
    "Name", "Strips in a carton", "Sachets in a strip", "Carton price, ₹", "Strip price, ₹",
    "Sachet price, ₹",
  ]
  office.click("Add a product")
  for i, label in labels { office.type(label, figures[i]) }
  office.click("Add")
}

// Returns his own browser, in which he has signed in.
fn invite_ravi(office: BrowserTab) -> BrowserTab {
  since = checkpoint()
  office.click("People")
  office.click("Invite someone")
  office.type("Their name", "Ravi")
  office.type("Their email", "ravi@example.com")
  office.click("Invite")

  phone = open_tab("/reset#{mailed_code("ravi", since)}", browser: "phone")
  phone.type("Password", "ravis-password")
  phone.click("Set password")
  phone.click("Sign in with it")
  sign_in_by_form(phone, "ravi", "ravis-password")
  phone
}

fn add_and_load_van(office: BrowserTab) {
  office.click("Vans")
  office.click("Add a van")
  office.type("Name or number plate", "Van 1")
  office.type("Salesperson", "Ravi · ravi@example.com")
  office.click("Add")

  office.click("Start Mon 1 Mar for Van 1")
  type_count(office, "Shampoo", 3, 2, 5)
  office.type("Cartons of Tea", "2")
  office.click("Load the van")
}

test "a first day goes from an empty book to Past days, as README.md shows"
    with scenarios, test_tabs {
  set_time_limit(2m)
  play(() => {
    office = open_tab("/")
    sign_in_by_form(office, "admin", "a-password")
    office.click("Products")
    list_product(office, ["Shampoo", "24", "16", "320", "14", "0.90"])
    list_product(office, ["Tea", "5", "12", "520", "107.50", "9.25"])
    phone = invite_ravi(office)
    add_and_load_van(office)

    scenarios.wait(15s)
    phone.click("Sell Shampoo")
    phone.type("How many", "3")
    expect phone.texts(css(".advice li, .advice p, .total")) == [
      "Open 1 carton",
      "Hand over 3 strips",
      "That leaves 2 cartons + 23 strips + 5 sachets.",
      "Total Cash ₹42.00",
    ]
    phone.click("Record the bill")

    office.click("Count and close")
    expect office.is_visible("Should be left: 2 cartons + 23 strips + 5 sachets")
    type_count(office, "Shampoo", 1, 47, 5)
    office.click("Tea is as in the book")
    office.type(cash_field, "42")
    found = "1 carton opened without need"
    expect last_question(office) == [found, no_way_back, "Shampoo", found]
    office.click("Close it")

    office.click("Past days")
    expect office.texts(css(".stats dt, .stats dd")).chunks(2).map(pair => pair.join(": ")) == [
      "Cartons opened without need: 1",
      "Cartons opened for sales: 1",
      "Counts that were short: 0",
      "Counts that matched: 0 of 1",
      "Sales: ₹42.00",
      "Cash short: ₹0.00",
      "Cash over: ₹0.00",
    ]
  })
}
