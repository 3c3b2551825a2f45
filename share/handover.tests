import ./packs { Unit }

const shampoo = Packing { strips_per_carton: 24, sachets_per_strip: 16 }

// Describes the plan for a van that has these cartons, strips and sachets of shampoo.
fn advice(on_van: (Count, Count, Count), quantity: Quantity, unit: Unit) -> Text {
  stock = Stock { cartons: on_van.0, strips: on_van.1, sachets: on_van.2 }
  handover = plan(stock, shampoo, unit.times(quantity)) else return "not enough"
  var steps = List<Text>()
  if handover.opens_carton { steps.push("open a carton") }
  if handover.opens_strip { steps.push("open a strip") }
  steps.push(handover.goods.text())
  steps.join(", ")
}

test "loose goods go first" {
  expect advice((2, 3, 5), 5, :sachet) == "5 sachets"
  expect advice((2, 3, 20), 18, :sachet) == "18 sachets"
  expect advice((2, 30, 0), 24, :strip) == "24 strips"
}

test "a pack is opened when the loose goods run out" {
  expect advice((2, 3, 5), 6, :sachet) == "open a strip, 6 sachets"
  expect advice((2, 3, 5), 4, :strip) == "open a carton, 4 strips"
  expect advice((2, 0, 0), 1, :sachet) == "open a carton, open a strip, 1 sachet"
}

test "a whole pack is handed over instead of being opened" {
  expect advice((2, 3, 5), 20, :sachet) == "1 strip + 4 sachets"
  expect advice((2, 3, 5), 26, :strip) == "1 carton + 2 strips"
  expect advice((1, 0, 16), 384, :sachet) == "1 carton"
}

test "a shop gets the packs that it asked for, or else the same amount loose" {
  expect advice((2, 30, 0), 1, :carton) == "1 carton"
  expect advice((1, 30, 0), 2, :carton) == "1 carton + 24 strips"
  expect advice((1, 1, 20), 1, :strip) == "1 strip"
  expect advice((1, 0, 20), 1, :strip) == "16 sachets"
}

test "the van can be sold down to its last sachet, and no further" {
  expect advice((1, 1, 1), 401, :sachet) == "1 carton + 1 strip + 1 sachet"
  expect advice((1, 1, 1), 402, :sachet) == "not enough"
  expect advice((0, 0, 0), 1, each(:carton, :strip, :sachet)) == "not enough"
}

// ## Orders that mix units

const tea = Packing { strips_per_carton: 5, sachets_per_strip: 12 }

fn unopened(goods: Stock) -> Handover {
  Handover { goods, opens_carton: false, opens_strip: false }
}

test "an order's units are served together" {
  expect plan(Stock { cartons: 2 }, tea, Stock { strips: 4, sachets: 12 })
    == unopened(Stock { cartons: 1 })
}

test "the cartons and strips that were ordered go whole, and the rest comes loose" {
  order = Stock { cartons: 1, strips: 6, sachets: each(0, 13) }
  expect plan(Stock { cartons: 2, strips: 7, sachets: 13 }, tea, order) == unopened(order)
}

test "strips that go inside a carton count as whole, so the loose sachets still go first" {
  expect plan(Stock { cartons: 1, strips: 2, sachets: 12 }, tea, Stock { strips: 6, sachets: 12 })
    == unopened(Stock { cartons: 1, strips: 1, sachets: 12 })
}

fn all_up_to(most: Stock) -> List<Stock> {
  var all = List<Stock>()
  for cartons in 0..=most.cartons {
    for strips in 0..=most.strips {
      for sachets in 0..=most.sachets { all.push(Stock { cartons, strips, sachets }) }
    }
  }

  all
}

// Tries every way of serving an order, with 2 strips to a carton and 3 sachets to a strip.
fn best_by_search(stock: Stock, order: Stock) -> Way? {
  var ways = List<Way>()
  for opened in all_up_to(Stock { cartons: stock.cartons, strips: 2 }) {
    strips = stock.strips + 2 * opened.cartons - opened.strips
    if strips < 0 { continue }
    for packs in all_up_to(Stock { cartons: stock.cartons - opened.cartons, strips }) {
      sachets =
        6 * (order.cartons - packs.cartons) + 3 * (order.strips - packs.strips) + order.sachets
      if 0 <= sachets <= stock.sachets + 3 * opened.strips {
        goods = Stock { ..packs, sachets }
        ways.push(Way { goods, cartons_opened: opened.cartons, strips_opened: opened.strips })
      }
    }
  }

  ways.min_by(
    way => (
      way.cartons_opened + way.strips_opened,
      -min(way.goods.cartons, order.cartons),
      way.goods.cartons,
      -min(2 * way.goods.cartons + way.goods.strips, 2 * order.cartons + order.strips),
      way.goods.strips,
    )
  )
}

test "on every small van, each order is served in the best way that a search finds" {
  set_time_limit(2m)
  packing = Packing { strips_per_carton: 2, sachets_per_strip: 3 }
  small = all_up_to(Stock { cartons: 2, strips: 3, sachets: 7 })
  for stock in small {
    for order in small.filter(it => not it.is_empty()) {
      planned = plan(stock, packing, order).map(it => Way {
        goods: it.goods,
        cartons_opened: Int(it.opens_carton),
        strips_opened: Int(it.opens_strip),
      })

      expect planned == best_by_search(stock, order)
    }
  }
}
