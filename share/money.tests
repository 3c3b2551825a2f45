pub const shampoo_prices = Prices { carton: 320, strip: 14, sachet: 0.90 }
pub const tea_prices = Prices { carton: 520, strip: 107.50, sachet: 9.25 }

test text {
  0                           => "₹0.00"
  5                           => "₹0.05"
  99_999                      => "₹999.99"
  100_000                     => "₹1,000.00"
  12_345_650                  => "₹1,23,456.50"
  1_000_000_000               => "₹1,00,00,000.00"
  100_000_000_000_000_000_001 => "₹10,00,00,00,00,00,00,00,000.01"
}

test "each unit is charged at its own price" {
  expect shampoo_prices.of_goods(Stock { cartons: 1, strips: 2, sachets: 4 }) == 351_60
  expect shampoo_prices.of_goods(Stock { sachets: 20 }) == 18_00
  expect tea_prices.of_goods(Stock { strips: 4, sachets: 12 }) == 541_00
}
