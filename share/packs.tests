const shampoo = Packing { strips_per_carton: 24, sachets_per_strip: 16 }

test "the sums agree with figures that were worked out by hand" {
  stock = Stock { cartons: 3, strips: 2, sachets: 5 }
  expect Unit.all.map(unit => shampoo.sachets_in(unit)) == [384, 16, 1]
  expect stock.loose(shampoo) == 37
  expect stock.whole_strips(shampoo) == 74
  expect stock.total(shampoo) == 1_189
}

test "the most that can be typed, in the largest packs, doesn't overflow" {
  largest = Packing { strips_per_carton: 1_000, sachets_per_strip: 1_000 }
  most = Stock { cartons: max_sachets, strips: max_sachets, sachets: max_sachets }
  expect most.total(largest) == 100_100_100_000_000
}
