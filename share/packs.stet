// Cartons hold strips, and strips hold sachets. Stock is always counted at all three levels, since
// a sealed carton isn't the same thing as its contents lying loose.
part proofs/packs_add_up

pub table Unit | plural: Str | heading: Str {
  carton       | "cartons"   | "Cartons"
  strip        | "strips"    | "Strips"
  sachet       | "sachets"   | "Sachets"
}

// Says "1 carton" or "3 cartons".
pub fn Unit.text(self, count: Int) -> Text { count.with_noun(@name, @plural) }

pub type PackSize = Int where 2 <= it <= 1_000, "Enter a number from 2 to 1,000."

// How a product is packed.
pub data Packing { strips_per_carton: PackSize, sachets_per_strip: PackSize }

pub fn Packing.sachets_per_carton(self) -> Int { @strips_per_carton * @sachets_per_strip }

pub fn Packing.sachets_in(self, unit: Unit) -> Int {
  match unit {
    :carton => @sachets_per_carton()
    :strip => @sachets_per_strip
    :sachet => 1
  }
}

// No van holds this many sachets of one product. The limit keeps every sum far from overflowing.
pub const max_sachets = 100_000_000

pub type Count = Int where 0 <= it <= max_sachets, "Enter a whole number, from 0 up."

// Sealed cartons, whole strips that are out of their carton, and single sachets.
pub data Stock { cartons: Count = 0, strips: Count = 0, sachets: Count = 0 }

pub fn Stock.at(self, unit: Unit) -> Count {
  match unit {
    :carton => @cartons
    :strip => @strips
    :sachet => @sachets
  }
}

// So many of one unit, and none of the others.
pub fn Unit.times(self, count: Count) -> Stock {
  claim every unit: Unit {
    result.at(unit) == if unit == self { count } else { 0 }
  }

  match self {
    :carton => Stock { cartons: count }
    :strip => Stock { strips: count }
    :sachet => Stock { sachets: count }
  }
}

pub fn Stock.is_empty(self) -> Bool { self == Stock {} }

// How many sachets there are outside the sealed cartons.
pub fn Stock.loose(self, packing: Packing) -> Int { @strips * packing.sachets_per_strip + @sachets }

// How many strips haven't been torn, whether they're in a carton or not.
pub fn Stock.whole_strips(self, packing: Packing) -> Int {
  @cartons * packing.strips_per_carton + @strips
}

// How many sachets there are in all.
pub fn Stock.total(self, packing: Packing) -> Int {
  @cartons * packing.sachets_per_carton() + @loose(packing)
}

// Says "2 cartons + 5 sachets", leaving out the levels that are empty.
pub fn Stock.text(self) -> Text {
  if @is_empty() { return "nothing" }
  Unit.all.filter(unit => @at(unit) > 0).map(unit => unit.text(@at(unit))).join(" + ")
}

// As many cartons as fit in that many sachets, then strips, then sachets.
pub fn Packing.in_packs(self, sachets: Count) -> Stock {
  claim result.total(self) == sachets
  claim result.strips < @strips_per_carton and result.sachets < @sachets_per_strip

  strips = sachets / @sachets_per_strip
  Stock {
    cartons: strips / @strips_per_carton,
    strips: strips % @strips_per_carton,
    sachets: sachets % @sachets_per_strip,
  }
}

pub fn Stock.plus(self, more: Stock) -> Stock {
  Stock {
    cartons: @cartons + more.cartons,
    strips: @strips + more.strips,
    sachets: @sachets + more.sachets,
  }
}

// Whether this has at least that much at every level.
pub fn Stock.has(self, part: Stock) -> Bool {
  part.cartons <= @cartons and part.strips <= @strips and part.sachets <= @sachets
}

pub fn Stock.minus(self, part: Stock) -> Stock {
  require @has(part)

  Stock {
    cartons: @cartons - part.cartons,
    strips: @strips - part.strips,
    sachets: @sachets - part.sachets,
  }
}
