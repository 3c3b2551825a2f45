import calls
import tasks
import test_tabs { css }
import server/scenarios { wait }
import ./helpers/depot { loaded_depot }
import ./helpers/test_van { monday, row_of }
import ./main { play }

with scenarios

test "a cancelled sale's goods come back, and the carton that was opened for it stays open" {
  play(() => {
    depot = loaded_depot()
    van = depot.van_1
    van.sell(depot.tea, 1, :sachet)
    van.cancel_newest()
    expect van.left()[1] == "Tea: 1 carton + 4 strips + 12 sachets"
  })
}

test "if two people cancel a sale at once, its goods come back once" {
  play(() => {
    depot = loaded_depot()
    van = depot.van_1
    simulate(only: [], () => {
      van.sell(depot.tea, 1, :carton)
      van.sell(depot.tea, 1, :carton)
      (cancelling, both) = (van.cancelling_newest(), [copy depot.ravi, copy depot.kiran])
      replies = tasks.map_index(2, i => both[i].post_call(cancelling))
      expect replies.count(reply => reply.contains("already been cancelled")) == 1
      expect van.left()[1] == "Tea: 1 carton"
    })
  })
}

test "a salesperson can't cancel a load, or touch another van's sales" {
  play(() => {
    depot = loaded_depot()
    van = depot.van_1
    expect depot.ravi.send(van.cancelling(van.entries()[0])) fails e
      and e.message == "Only a sale can be cancelled."
    van.sell(depot.tea, 1, :carton)
    expect depot.sita.send(van.cancelling_newest()) fails e and e.kind is :not_found
    expect depot.sita.send(Server.entries.list(van.id, monday)) fails e and e.kind is :not_found
  })
}

test "the entries are listed newest first, and a sale is struck out when it's cancelled"
    with test_tabs {
  play(() => {
    depot = loaded_depot()
    van = depot.van_1
    wait(1h)
    van.sell(depot.tea, 14, :sachet, shop: "Patil Stores")
    van.sell(depot.shampoo, 2, :strip)
    van.unload([row_of(depot.shampoo, 1, 0, 0)])
    tab = depot.ravi.open_tab("/")
    tab.click("Entries")
    expect tab.texts(css("tbody td:nth-child(1)"))
      == ["Shampoo", "Shampoo", "Tea", "Tea", "Shampoo"]
    expect tab.texts(css("tbody td:nth-child(2)")) == [
      "Unloaded 1 carton",
      "Sold 2 strips",
      "Sold 14 sachets as 1 strip + 2 sachets Opened 1 carton + 1 strip",
      "Loaded 2 cartons",
      "Loaded 3 cartons + 2 strips + 5 sachets",
    ]
    expect tab.texts(css("tbody tr:nth-child(3) td"))[2..]
      == ["Patil Stores", "ravi", "3:30 pm", "Cancel"]

    tab.click("Cancel Bill 1, which has 14 sachets of Tea")
    expect tab.is_visible(
      "The van gets back 1 strip + 2 sachets of Tea. What was opened for it stays open: 1 carton + 1 strip of Tea."
    )
    tab.click("Cancel the bill")
    expect tab.texts(css("del")) == ["Sold 14 sachets"]
      and tab.is_visible("Cancelled by ravi, 3:30 pm")
    expect not tab.is_visible("Cancel Bill 1, which has 14 sachets of Tea")
    tab.click("Stock")
    expect tab.texts(css(".tile"))[3..] == ["1 carton", "4 strips", "12 sachets"]
  })
}

test "the entries can be searched by shop or by product" with test_tabs {
  play(() => {
    depot = loaded_depot()
    depot.van_1.sell(depot.tea, 1, :strip, shop: "Patil Kirana")
    depot.van_1.sell(depot.shampoo, 1, :strip, shop: "Balaji Stores")
    tab = depot.ravi.open_tab("/")
    tab.click("Entries")
    shown = css("tbody td:nth-child(-n+2)")
    tab.type("Find a product or a shop", "patil")
    wait(1s)
    expect tab.texts(shown) == ["Tea", "Sold 1 strip Opened 1 carton"]
    tab.type("Find a product or a shop", "shampoo")
    wait(1s)
    expect tab.texts(shown)
      == ["Shampoo", "Sold 1 strip", "Shampoo", "Loaded 3 cartons + 2 strips + 5 sachets"]
  })
}
