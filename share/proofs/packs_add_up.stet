// Nearly every other claim measures goods with the sums in packs.stet, as the code does, so a slip
// in one of those would change both. These say what the sums have to mean, without multiplying
// anything. Together they leave each just one possible answer.
part of packs

pub proof fn sachets_count_one_each(packing: Packing, count: Count) {
  claim Stock { sachets: count }.total(packing) == count
}

pub proof fn opening_a_carton_loses_nothing(packing: Packing, was: Stock, now: Stock) {
  require now.cartons == was.cartons - 1
  require now.strips == was.strips + packing.strips_per_carton
  require now.sachets == was.sachets

  claim now.total(packing) == was.total(packing)
  claim now.whole_strips(packing) == was.whole_strips(packing)
}

pub proof fn opening_a_strip_loses_nothing(packing: Packing, was: Stock, now: Stock) {
  require now.cartons == was.cartons
  require now.strips == was.strips - 1
  require now.sachets == was.sachets + packing.sachets_per_strip

  claim now.total(packing) == was.total(packing)
}

pub proof fn goods_add_up(packing: Packing, one: Stock, other: Stock, both: Stock) {
  require every unit: Unit { both.at(unit) == one.at(unit) + other.at(unit) }

  claim both.total(packing) == one.total(packing) + other.total(packing)
  claim both.whole_strips(packing) == one.whole_strips(packing) + other.whole_strips(packing)
}

pub proof fn loose_goods_are_all_but_the_cartons(packing: Packing, stock: Stock) {
  claim stock.loose(packing) == Stock { ..stock, cartons: 0 }.total(packing)
  claim Stock { ..stock, cartons: 0 }.whole_strips(packing) == stock.strips
}

pub proof fn a_unit_holds_what_one_of_it_does(packing: Packing) {
  claim packing.sachets_per_carton() == Stock { cartons: 1 }.total(packing)
  claim packing.sachets_in(:carton) == Stock { cartons: 1 }.total(packing)
  claim packing.sachets_in(:strip) == Stock { strips: 1 }.total(packing)
  claim packing.sachets_in(:sachet) == 1
}

pub proof fn each_unit_has_its_own_level(stock: Stock) {
  claim stock.at(:carton) == stock.cartons
    and stock.at(:strip) == stock.strips
    and stock.at(:sachet) == stock.sachets
}

// Nothing carries from one level to another, since that would seal a pack or open one.
pub proof fn levels_are_kept_apart(one: Stock, other: Stock) {
  claim one.is_empty() == every unit: Unit { one.at(unit) == 0 }
  claim one.has(other) == every unit: Unit { other.at(unit) <= one.at(unit) }
  claim if one.plus(other) returns both {
    every unit: Unit { both.at(unit) == one.at(unit) + other.at(unit) }
  }

  claim if one.has(other) {
    every unit: Unit { one.minus(other).at(unit) == one.at(unit) - other.at(unit) }
  }
}
