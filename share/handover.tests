const shampoo = Packing { strips_per_carton: 24, sachets_per_strip: 16 }

// Describes the plan for a van that has these cartons, strips and sachets of shampoo.
fn advice(on_van: (Count, Count, Count), quantity: Quantity, unit: Unit) -> Text {
  stock = Stock { cartons: on_van.0, strips: on_van.1, sachets: on_van.2 }
  handover = plan(stock, shampoo, Order { quantity, unit }) else return "not enough"
  var steps = List<Text>()
  if handover.opens_carton { steps.push("open a carton") }
  if handover.opens_strip { steps.push("open a strip") }
  steps.push(handover.goods.text())
  steps.join(", ")
}

test "loose goods go first" {
  expect advice((2, 3, 5), 5, :sachet) == "5 sachets"
  expect advice((2, 3, 20), 18, :sachet) == "18 sachets"
  expect advice((2, 30, 0), 24, :strip) == "24 strips"
}

test "a pack is opened when the loose goods run out" {
  expect advice((2, 3, 5), 6, :sachet) == "open a strip, 6 sachets"
  expect advice((2, 3, 5), 4, :strip) == "open a carton, 4 strips"
  expect advice((2, 0, 0), 1, :sachet) == "open a carton, open a strip, 1 sachet"
}

test "a whole pack is handed over instead of being opened" {
  expect advice((2, 3, 5), 20, :sachet) == "1 strip + 4 sachets"
  expect advice((2, 3, 5), 26, :strip) == "1 carton + 2 strips"
  expect advice((1, 0, 16), 384, :sachet) == "1 carton"
}

test "a shop gets the packs that it asked for, or else the same amount loose" {
  expect advice((2, 30, 0), 1, :carton) == "1 carton"
  expect advice((1, 30, 0), 2, :carton) == "1 carton + 24 strips"
  expect advice((1, 1, 20), 1, :strip) == "1 strip"
  expect advice((1, 0, 20), 1, :strip) == "16 sachets"
}

test "the van can be sold down to its last sachet, and no further" {
  expect advice((1, 1, 1), 401, :sachet) == "1 carton + 1 strip + 1 sachet"
  expect advice((1, 1, 1), 402, :sachet) == "not enough"
  expect advice((0, 0, 0), 1, each(:carton, :strip, :sachet)) == "not enough"
}
