import tasks
import server/scenarios { kill, start, wait }
import ../share/goods { Goods }
import ./helpers/depot { loaded_depot }
import ./helpers/sample_products { add_product }
import ./helpers/test_van { day_is_closed, monday, row_of, tuesday }
import ./main { play }

with scenarios

test "once the day is closed, nobody can add to it or change it, even after a restart" {
  play(() => {
    depot = loaded_depot()
    van = depot.van_1
    van.sell(depot.tea, 1, :carton)
    rows = [row_of(depot.tea, 1, 0, 0)]
    (selling, closing) = (van.selling(depot.tea, 1, :strip), van.closing_as_booked())
    depot.kiran.send(closing)
    kill()
    start([])

    expect depot.ravi.send(selling) fails e and e.message == day_is_closed
    expect depot.ravi.send(van.cancelling_newest()) fails e and e.message == day_is_closed
    expect depot.kiran.send(van.cancelling_newest()) fails e and e.message == day_is_closed
    expect van.load(rows) fails e and e.message == day_is_closed
    expect van.unload(rows) fails e and e.message == day_is_closed
    expect depot.kiran.send(closing) fails e and e.message == day_is_closed
  })
}

test "a salesperson can't close a day" {
  play(() => {
    depot = loaded_depot()
    expect depot.ravi.send(depot.van_1.closing_as_booked()) fails e and e.kind is :forbidden
    expect depot.sita.send(depot.van_1.closing_as_booked()) fails e and e.kind is :not_found
  })
}

test "if a sale and the closing race, just one of them is saved" {
  play(() => {
    depot = loaded_depot()
    van = depot.van_1
    simulate(only: [], () => {
      (selling, closing) = (van.selling(depot.tea, 1, :carton), van.closing_as_booked())
      replies = tasks.map_index(2, i => if i == 0 {
        depot.ravi.post_call(selling)
      } else {
        depot.kiran.post_call(closing)
      })

      is_sold = replies[0].status() == 200
      expect (replies[1].status() == 200) != is_sold
      expect (van.book().closing is none) == is_sold
      expect van.left()[1] == if is_sold { "Tea: 1 carton" } else { "Tea: 2 cartons" }
    })
  })
}

test "a count is refused if it skips a product, or turns loose goods into a carton" {
  play(() => {
    depot = loaded_depot()
    van = depot.van_1
    van.load([row_of(depot.tea, 0, 5, 0)])
    shampoo = row_of(depot.shampoo, 3, 2, 5)
    blank = Goods { product_id: depot.tea, cartons: none, strips: none, sachets: none }
    expect van.close([shampoo]) fails e and e.message.starts_with("Tea hasn't been counted.")
    expect van.close([shampoo, blank]) fails e and e.message.starts_with("Tea hasn't been counted.")
    expect van.close([shampoo, row_of(depot.tea, 3, 0, 0)]) fails e
      and e.message.starts_with("That's more sealed Tea than the van was given")
    expect van.book().closing is none and van.book().lines[0].line.counted is none
  })
}

test "a count is refused if it has a product that isn't in the book, or has one twice" {
  play(() => {
    depot = loaded_depot()
    soap = add_product(depot.kiran, "Soap")
    (some_soap, some_tea) = (row_of(soap, 0, 2, 0), row_of(depot.tea, 2, 0, 0))
    (no_soap, twice) = ("Soap isn't in this day's book.", "Tea is counted more than once.")
    cases: List<(List<Goods>, Text)> = [
      ([some_soap], no_soap),
      ([row_of(depot.tea, 1, 0, 0)], twice),
      ([some_tea], twice),
      ([some_soap, some_tea, some_soap, some_tea], "{no_soap} {twice}"),
      ([row_of("unknown", 0, 2, 0)], "There's no such product."),
    ]
    for (more, refusal) in cases {
      expect depot.van_1.close([row_of(depot.shampoo, 3, 2, 5), some_tea] + more) fails e
        and e.message == refusal
    }

    expect depot.van_1.book().closing is none
  })
}

test "a count may say that there's none of a product that isn't in the book" {
  play(() => {
    depot = loaded_depot()
    van = depot.van_1
    soap = add_product(depot.kiran, "Soap")
    van.close([row_of(depot.shampoo, 3, 2, 5), row_of(depot.tea, 2, 0, 0), row_of(soap, 0, 0, 0)])
    expect van.book().closing is not none and van.book().lines.size == 2
  })
}

test "a product that the book has as sold out needn't be counted, but what's found is kept" {
  play(() => {
    depot = loaded_depot()
    van = depot.van_1
    van.sell(depot.tea, 2, :carton)
    shampoo = row_of(depot.shampoo, 3, 2, 5)
    is_found = each(false, true)
    van.close(if is_found { [shampoo, row_of(depot.tea, 0, 1, 0)] } else { [shampoo] })
    expect van.book().lines[1].line.counted?.text() == if is_found { "1 strip" } else { "nothing" }
  })
}

test "the next day starts with what was counted, and not with what the book expected" {
  play(() => {
    depot = loaded_depot()
    van = depot.van_1
    van.close([row_of(depot.shampoo, 2, 26, 1), row_of(depot.tea, 0, 0, 0)])
    wait(18h)
    van.start(tuesday)
    expect van.left(date: tuesday) == ["Shampoo: 2 cartons + 26 strips + 1 sachet"]

    // The carton that was opened without need is used up before any other.
    van.sell(depot.shampoo, 25, :strip, date: tuesday)
    expect van.left(date: tuesday) == ["Shampoo: 2 cartons + 1 strip + 1 sachet"]
  })
}

test "a van can be loaded the evening before, but its sales wait for midnight in India" {
  play(() => {
    depot = loaded_depot()
    van = depot.van_1
    van.close_as_booked()
    expect van.start(monday) fails _
    van.start(tuesday)
    van.load([row_of(depot.tea, 1, 0, 0)], date: tuesday)

    wait(9h + 25m)
    expect van.sell(depot.tea, 1, :carton, date: tuesday) fails e
      and e.message == "That day hasn't come yet."
    expect van.close_as_booked(date: tuesday) fails e and e.message.contains("before it has come")
    wait(10m)
    van.sell(depot.tea, 1, :carton, date: tuesday)
    expect van.left(date: tuesday)[1] == "Tea: 2 cartons"
  })
}

test "a day that nobody closed stays open, and no other can start until it's closed" {
  play(() => {
    depot = loaded_depot()
    van = depot.van_1
    wait(48h)
    wednesday = tuesday.plus_days(1) else never
    van.sell(depot.tea, 1, :carton)
    expect van.start(wednesday) fails e and e.message.contains("still open")
    van.close_as_booked()
    expect van.start(tuesday) fails e and e.message.contains("isn't the van's next day")
    van.start(wednesday)
    expect van.left(date: wednesday)[1] == "Tea: 1 carton"
  })
}
