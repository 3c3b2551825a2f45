// Plays generated days against the real server, and compares its book with a van that's kept by
// hand.
import server/scenarios { wait }
import ../share/billing { Payment }
import ../share/findings
import ../share/packs { Stock, Unit }
import ./helpers/depot { Depot, loaded_depot }
import ./helpers/test_van { monday, row_of }
import ./main { play }

type Few = Int where 0 <= it <= 3
type Wanted = Int where 1 <= it <= 30

type Step =
  | load(Few, Few, Few)
  | sell(Wanted, Unit)
  | sell_mix(Few, Few, Wanted, Payment)
  | cancel
  | close(needless: Few)

// Van 1's tea, as its salesperson would handle it: 5 strips to a carton, and 12 sachets to a strip.
type HandKept {
  cartons: Int = 2,
  strips: Int = 0,
  sachets: Int = 0,
  handed_over: List<Stock> = [],
  paise_taken: List<Int> = [],
}

fn HandKept.total(self) -> Int { @cartons * 60 + @strips * 12 + @sachets }

fn HandKept.add(edit self, goods: Stock) {
  @cartons += goods.cartons
  @strips += goods.strips
  @sachets += goods.sachets
}

fn HandKept.open_carton(edit self) {
  @cartons -= 1
  @strips += 5
}

// Works down from cartons, and takes one pack at a time.
fn HandKept.sell(edit self, order: Stock) {
  var owed = order.cartons * 60 + order.strips * 12 + order.sachets, goods = Stock {}
  while owed >= 60
      and @cartons > 0
      and (goods.cartons < order.cartons or owed > @strips * 12 + @sachets) {
    (@cartons, goods.cartons, owed) = (@cartons - 1, goods.cartons + 1, owed - 60)
  }

  if owed > @strips * 12 + @sachets { @open_carton() }
  strips_wanted = (order.cartons - goods.cartons) * 5 + order.strips
  while owed >= 12 and @strips > 0 and (goods.strips < strips_wanted or owed > @sachets) {
    (@strips, goods.strips, owed) = (@strips - 1, goods.strips + 1, owed - 12)
  }

  if owed > @sachets { (@strips, @sachets) = (@strips - 1, @sachets + 12) }
  @sachets -= owed
  @handed_over.push(Stock { ..goods, sachets: owed })
}

fn sell_in_both(depot: Depot, edit van: HandKept, date: Date, order: Stock, payment: Payment) {
  if van.total() == 0 { return }
  selling = depot.van_1.billing(
    [depot.van_1.item(depot.tea, order, date: date)],
    payment: payment,
    shop: "Patil",
    date: date,
  )
  is_refused = depot.ravi.send(selling) fails _
  expect is_refused == (order.cartons * 60 + order.strips * 12 + order.sachets > van.total())
  if is_refused { return }
  van.sell(order)
  charged = order.cartons * 520_00 + order.strips * 107_50 + order.sachets * 9_25
  rupees = charged / 100 + Int(charged % 100 >= 50)
  van.paise_taken.push(if payment is :cash { rupees * 100 } else { 0 })
}

// Opens some cartons behind the book's back, has the van counted, and starts the next day.
fn end_day(depot: Depot, edit van: HandKept, date: Date, needless: Int) -> Date {
  opened = min(needless, van.cartons)
  for _ in 0..opened { van.open_carton() }
  van.handed_over.clear()
  van.paise_taken.clear()
  counts = [row_of(depot.shampoo, 3, 2, 5), row_of(depot.tea, van.cartons, van.strips, van.sachets)]
  depot.van_1.close(counts, date: date)
  found = depot.van_1.book(date).lines.map(named => findings.at_closing(named.line))
  expect found.sum(it => Int(it.unasked_cartons)) == opened and found.all(it => it.surplus == 0)

  wait(24h)
  next = date.plus_days(1) else never
  depot.van_1.start(next)
  next
}

test "over several days, the book agrees with a van that's kept by hand" (steps: [Step; 14])
    with scenarios {
  set_time_limit(2m)
  play(() => {
    depot = loaded_depot()
    var van = HandKept {}, date = monday
    for step in steps {
      match step {
        :load(cartons, strips, sachets) => {
          if cartons + strips + sachets == 0 { continue }
          depot.van_1.load([row_of(depot.tea, cartons, strips, sachets)], date: date)
          van.add(Stock { cartons, strips, sachets })
        }
        :sell(wanted, unit) => {
          quantity = if unit is :carton { wanted % 3 + 1 } else { wanted }
          sell_in_both(depot, edit van, date, unit.times(quantity), :cash)
        }
        :sell_mix(cartons, strips, sachets, payment) =>
          sell_in_both(depot, edit van, date, Stock { cartons, strips, sachets }, payment)
        :cancel => {
          van.add(van.handed_over.pop() else continue)
          _ = van.paise_taken.pop()
          depot.van_1.cancel_newest(date: date)
        }
        :close(needless) => date = end_day(depot, edit van, date, needless)
      }

      left = depot.van_1.book(date).lines.first_where(it => it.product_id == depot.tea)?.line.left
        else Stock {}
      expect left == Stock { cartons: van.cartons, strips: van.strips, sachets: van.sachets }
      expect depot.van_1.book(date).takings.cash == van.paise_taken.sum()
    }
  })
}
