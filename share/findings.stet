// Compares the evening's count of a product with the book. The book never opens a pack without
// need, so this is where it comes out if a person has.
import ./line { Line }
import ./money { Paise }
import ./packs { Count, Stock }

pub data Findings {
  unasked_cartons: Count = 0,  // opened although the book didn't ask for it
  spare_cartons: Count = 0,    // the line's spare cartons, less any that the count lets off
  needless_strips: Count = 0,
  extra_sealed_cartons: Count = 0,
  extra_whole_strips: Count = 0,
  surplus: Int = 0,  // in sachets, and negative if the van is short
}

// What the screens call "opened without need".
pub fn Findings.needless_cartons(self) -> Int { @unasked_cartons + @spare_cartons }

fn Findings.is_serious(self) -> Bool {
  @needless_cartons() > 0 or @extra_sealed_cartons > 0 or @surplus != 0
}

pub fn compare(line: Line, counted: Stock) -> Findings {
  claim result.surplus == counted.total(line.packing) - line.left.total(line.packing)

  // Nobody is blamed for a van that matches its book, except for its spare cartons.
  claim if counted == line.left { result == Findings { spare_cartons: line.spare_cartons } }

  // And if it doesn't match, something is always said.
  claim if counted != line.left { result != Findings {} }

  // Nobody is blamed for more cartons than have lost their seals.
  claim 0 <= result.unasked_cartons <= max(0, line.left.cartons - counted.cartons)
  claim result.spare_cartons
    <= max(0, line.spare_cartons - max(0, counted.cartons - line.left.cartons))

  // A spare carton is only let off if it's found sealed, or over half a carton's worth has gone.
  claim if counted.cartons <= line.left.cartons
      and 2 * (line.left.loose(line.packing) - counted.loose(line.packing))
        <= line.packing.sachets_per_carton() {
    result.spare_cartons == line.spare_cartons
  }

  (packing, left) = (line.packing, line.left)
  carton_size = packing.sachets_per_carton()
  extra_loose = counted.loose(packing) - left.loose(packing)
  extra_sealed_cartons = max(0, counted.cartons - left.cartons)
  Findings {
    unasked_cartons: packs_emptied(left.cartons - counted.cartons, extra_loose, carton_size),
    spare_cartons: packs_emptied(
      line.spare_cartons - extra_sealed_cartons,
      line.spare_cartons * carton_size + extra_loose,
      carton_size,
    ),
    needless_strips: packs_emptied(
      left.whole_strips(packing) - counted.whole_strips(packing),
      counted.sachets - left.sachets,
      packing.sachets_per_strip,
    ),
    extra_sealed_cartons,
    extra_whole_strips: max(
      0,
      min(counted.strips - left.strips, counted.whole_strips(packing) - left.whole_strips(packing)),
    ),
    surplus: counted.total(packing) - left.total(packing),
  }
}

// Nothing has been found until the line is counted.
pub fn at_closing(line: Line) -> Findings { compare(line, line.counted else return Findings {}) }

// A missing pack is taken to have been opened if at least half of what it held has turned up loose.
// Otherwise it's only reported as a shortage.
fn packs_emptied(packs_missing: Int, extra_loose: Int, pack_size: Int) -> Int {
  if packs_missing <= 0 or extra_loose <= 0 { return 0 }
  min(packs_missing, (2 * extra_loose + pack_size) / (2 * pack_size))
}

// If someone opens any number of cartons and strips, and loses nothing, the count finds just those.
pub proof fn finds_what_was_opened(line: Line, counted: Stock, cartons: Count, strips: Count) {
  require counted.cartons == line.left.cartons - cartons
  require counted.strips == line.left.strips + cartons * line.packing.strips_per_carton - strips
  require counted.sachets == line.left.sachets + strips * line.packing.sachets_per_strip

  claim compare(line, counted).unasked_cartons == cartons
  claim compare(line, counted).needless_strips == strips
  claim compare(line, counted).surplus == 0
}

// Goods that have only gone missing are a shortage, and nobody is said to have opened them.
pub proof fn a_loss_is_only_a_shortage(line: Line, counted: Stock) {
  require line.left.has(counted) and counted != line.left

  claim compare(line, counted).unasked_cartons == 0 and compare(line, counted).needless_strips == 0
  claim compare(line, counted).surplus < 0
}

// No carton counts both as opened for sales and as opened without need. Together they're no more
// than the cartons that the book opened, and those that the count finds have lost their seals too.
pub proof fn no_carton_counts_twice(line: Line, counted: Stock) {
  spec in_all = line.cartons_opened_for_sales() + compare(line, counted).needless_cartons()

  claim in_all <= line.opened.cartons + max(0, line.left.cartons - counted.cartons)

  // Nor is one left out of both, if the van is as the book has it.
  claim if counted == line.left { in_all == line.opened.cartons }
}

// Sums up a day's findings. Its products' sachets differ, so their amounts aren't added up.
pub data Tally {
  needless_cartons: Int,
  products_short: Int,
  products_over: Int,
  extra_sealed_cartons: Int,
  other_differences: Int,  // products where something was found, but none of the above
  cash_surplus: Paise,     // negative if the cash is short
}

pub fn Tally.of(all: [Findings], cash_surplus: Paise) -> Tally {
  Tally {
    needless_cartons: all.sum(found => found.needless_cartons()),
    products_short: all.count(found => found.surplus < 0),
    products_over: all.count(found => found.surplus > 0),
    extra_sealed_cartons: all.sum(found => Int(found.extra_sealed_cartons)),
    other_differences: all.count(found => found != Findings {} and not found.is_serious()),
    cash_surplus,
  }
}
