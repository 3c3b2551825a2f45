fn typed(product_id: Str, cartons: Count?, strips: Count?, sachets: Count?) -> Goods {
  Goods { product_id, cartons, strips, sachets }
}

test "a blank beside a figure means 0, and a figure is taken as it's typed" {
  rows = [typed("soap", 9, 9, 9), typed("tea", none, 2, none), typed("oil", 0, none, none)]
  expected = each(Stock {}, Stock { cartons: 1 })
  expect count_of(rows, "tea", expected) == Stock { strips: 2 }
  expect count_of(rows, "oil", expected) == Stock {}
}

test "a product can only be skipped if none of it should be left" {
  (rows, skipped) = ([typed("soap", 9, 9, 9), typed("tea", none, none, none)], each("tea", "oil"))
  expect count_of(rows, skipped, Stock {}) == Stock {}
  expect count_of(rows, skipped, Stock { sachets: 1 }) is none
}
