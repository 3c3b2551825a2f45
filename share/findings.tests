import ./packs { Packing }

const shampoo = Packing { strips_per_carton: 24, sachets_per_strip: 16 }

// The book expects 3 cartons, 2 strips and 5 sachets.
fn found(cartons: Count, strips: Count, sachets: Count) -> Findings {
  compare(Line(shampoo, Stock { cartons: 3, strips: 2, sachets: 5 }), Stock {
    cartons,
    strips,
    sachets,
  })
}

test "packs that were opened without need are found, though nothing is missing" {
  expect found(3, 2, 5) == Findings {}
  expect found(2, 26, 5) == Findings { unasked_cartons: 1 }
  expect found(3, 1, 21) == Findings { needless_strips: 1 }
  expect found(1, 49, 21) == Findings { unasked_cartons: 2, needless_strips: 1 }
}

test "a strip that's whole, where the book has its sachets loose, is pointed out" {
  line = Line(shampoo, Stock { strips: 2, sachets: 16 })
  expect compare(line, Stock { strips: 3 }) == Findings { extra_whole_strips: 1 }
}

test "a carton that has gone is a shortage, and one that's partly there was opened" {
  expect found(2, 2, 5) == Findings { surplus: -384 }
  expect found(2, 13, 5) == Findings { surplus: -208 }
  expect found(2, 14, 5) == Findings { unasked_cartons: 1, surplus: -192 }
  expect found(1, 25, 5) == Findings { unasked_cartons: 1, surplus: -400 }
}

test "extra loose goods don't mean that a pack was opened, if every pack is there" {
  expect found(3, 26, 5) == Findings { extra_whole_strips: 24, surplus: 384 }
  expect found(3, 2, 21) == Findings { surplus: 16 }
}

// A van with 2 cartons and 2 strips sold 3 strips, and that sale was cancelled.
fn after_a_cancelled_sale() -> Line {
  line = Line(shampoo, Stock { cartons: 2, strips: 2 })
  (sold, sale) = line.after_selling(Stock { strips: 3 }) else never
  Line { ..sold.after_cancelling(sale), spare_cartons: 1 }
}

test "a spare carton is pointed out, unless over half of it has gone" {
  line = after_a_cancelled_sale()
  expect compare(line, line.left) == Findings { spare_cartons: 1 }
  expect compare(line, Stock { cartons: 1, strips: 14 })
    == Findings { spare_cartons: 1, surplus: -192 }
  expect compare(line, Stock { cartons: 1, strips: 13 }) == Findings { surplus: -208 }
}

test "if the cancelled sale was only a slip of the thumb, the carton is found sealed" {
  expect compare(after_a_cancelled_sale(), Stock { cartons: 2, strips: 2 })
    == Findings { extra_sealed_cartons: 1 }
}

const nothing_found = Tally {
  needless_cartons: 0,
  products_short: 0,
  products_over: 0,
  extra_sealed_cartons: 0,
  other_differences: 0,
  cash_surplus: 0,
}

test "a tally counts a product that's out by one sachet, and keeps smaller differences apart" {
  all = [found(3, 2, 5), found(3, 2, 4), found(1, 50, 5), found(3, 2, 6), found(3, 1, 21)]
  expect Tally.of(all, 0) == Tally {
    ..nothing_found,
    needless_cartons: 2,
    products_short: 1,
    products_over: 1,
    other_differences: 1,
  }

  expect Tally.of([], 0) == nothing_found
}

test "a tally adds up extra sealed cartons, and a serious finding isn't a smaller difference too" {
  all = [found(5, 2, 5), found(4, 0, 0), found(3, 1, 22), found(2, 2, 5)]
  expect Tally.of(all, 0)
    == Tally { ..nothing_found, products_short: 1, products_over: 3, extra_sealed_cartons: 3 }
}
