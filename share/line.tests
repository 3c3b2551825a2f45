import ./packs { Unit }

// The packs are small, so that generated sales often empty a level.
const tea = Packing { strips_per_carton: 3, sachets_per_strip: 4 }

fn sell(line: Line, quantity: Int, unit: Unit) -> (Line, Handover) {
  line.after_selling(unit.times(quantity)) else panic("there's enough")
}

test "a sale that opens a carton and a strip leaves the rest of both loose" {
  (line, _) = sell(Line(tea, Stock { cartons: 2 }), 1, :sachet)
  expect line.left == Stock { cartons: 1, strips: 2, sachets: 3 }
  expect line.opened == Opened { cartons: 1, strips: 1 }
}

test "cancelling a sale doesn't seal what was opened for it" {
  (line, sale) = sell(Line(tea, Stock { cartons: 2 }), 1, :sachet)
  expect line.after_cancelling(sale).left == Stock { cartons: 1, strips: 2, sachets: 4 }
}

test "a carton's worth of loose strips can't be unloaded as a carton" {
  line = Line(tea, Stock { strips: 3 })
  expect line.after_unloading(Stock { cartons: 1 }) is none
  expect line.after_unloading(Stock { strips: 3 })?.left == Stock {}
}

test "a count can't have more sealed packs than the van was given" {
  line = Line(tea, Stock { cartons: 2, strips: 3, sachets: 4 })
      .after_unloading(Stock { cartons: 1 })
    else never
  expect line.could_hold(each(Stock {}, Stock { strips: 6, sachets: 9 }, line.left))
  expect not line.could_hold(each(Stock { cartons: 2 }, Stock { cartons: 1, strips: 4 }))
}

test "a carton that the book has as sold can be counted, since its strips may have gone instead" {
  (line, _) = sell(Line(tea, Stock { cartons: 3, strips: 3 }), 1, :carton)
  expect line.could_hold(Stock { cartons: 3 }) and not line.could_hold(Stock { cartons: 4 })
}

test "an absurd load is refused" {
  expect Line(tea, Stock {}).after_loading(Stock { cartons: max_sachets }) is none
}

test "a van can be given 100,000,000 sachets in a day, and no more" {
  nearly_full = Line(tea, Stock { sachets: 99_999_988 })
  expect nearly_full.after_loading(Stock { cartons: 1 }) is not none
  expect nearly_full.after_loading(Stock { cartons: 1, sachets: 1 }) is none
}

type Few = Int where 1 <= it <= 14

// This tries every way of picking goods, to see whether any would do without opening a pack.
fn can_serve_as_it_is(stock: Stock, wanted: Int) -> Bool {
  for cartons in 0..=stock.cartons {
    for strips in 0..=stock.strips {
      if 0 <= wanted - cartons * 12 - strips * 4 <= stock.sachets { return true }
    }
  }

  false
}

// This tries opening every number of cartons and of strips, and returns those that would do.
fn ways_to_serve(stock: Stock, wanted: Int) -> List<Opened> {
  var ways = List<Opened>()
  for cartons in 0..=stock.cartons {
    for strips in 0..=stock.strips + cartons * 3 {
      opened_up = Stock {
        cartons: stock.cartons - cartons,
        strips: stock.strips + cartons * 3 - strips,
        sachets: stock.sachets + strips * 4,
      }

      if can_serve_as_it_is(opened_up, wanted) { ways.push(Opened { cartons, strips }) }
    }
  }

  ways
}

test "on every small van, a sale opens the fewest cartons and the fewest strips that it can" {
  for cartons in 0..=2 {
    for strips in 0..=4 {
      for sachets in 0..=13 { expect_fewest_opened(Stock { cartons, strips, sachets }) }
    }
  }
}

fn expect_fewest_opened(stock: Stock) {
  for (unit, size) in [(Unit.carton, 12), (Unit.strip, 4), (Unit.sachet, 1)] {
    for quantity in 1..=60 / size {
      ways = ways_to_serve(stock, quantity * size)
      opened = Line(tea, stock).after_selling(unit.times(quantity))?.0.opened
      expect opened?.cartons == ways.map(way => way.cartons).min()
      expect opened?.strips == ways.map(way => way.strips).min()
    }
  }
}

test "over a day of sales, a pack is opened just when a search finds no other way" (
  start: (Few, Few, Few),
  orders: List<(Few, Unit)>,
) {
  var line = Line(tea, Stock { cartons: start.0, strips: start.1 - 1, sachets: start.2 - 1 })
  var sachets_left = start.0 * 12 + (start.1 - 1) * 4 + start.2 - 1
  for (quantity, unit) in orders {
    wanted = quantity * [12, 4, 1][Int(unit)]
    if wanted > sachets_left {
      expect line.after_selling(unit.times(quantity)) is none
      continue
    }

    (next, sale) = sell(line, quantity, unit)
    expect (sale.opens_carton or sale.opens_strip) != can_serve_as_it_is(line.left, wanted)
    expect next.left.cartons <= line.left.cartons
    sachets_left -= wanted
    line = next
    expect line.left.cartons * 12 + line.left.strips * 4 + line.left.sachets == sachets_left
  }
}

test "a line from the first version keeps the spare cartons that it was shown with" {
  (sold_again, spare_cartons) = each((0, 1), (1, 0))
  (sold, left) = (Stock { strips: sold_again }, Stock { cartons: 1, strips: 3 - sold_again })
  (packing, loaded, opened) = (tea, Stock { cartons: 2 }, Opened { cartons: 1 })
  saved = LineV1 {
    packing,
    loaded,
    sold,
    opened,
    left,
    cartons_opened_for_cancelled: 1,
    counted: left,
  }

  expect saved.spare_cartons() == spare_cartons
}
