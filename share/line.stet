// One product's line in a van's book for one day: what came in, what went out and what's left.
must only panic explicitly

import bytes { Bytes }
import json { Json }
import ./handover { Handover, Order, Way }
import ./money { Prices }
import ./packs { Count, Packing, Stock, max_sachets }

// How many packs have been opened.
pub data Opened { cartons: Count = 0, strips: Count = 0 }

pub fn Opened.plus(self, handover: Handover) -> Opened {
  require @cartons < max_sachets and @strips < max_sachets

  Opened {
    cartons: @cartons + Int(handover.opens_carton),
    strips: @strips + Int(handover.opens_strip),
  }
}

// At each level, what came in equals what went out plus what's left. Opening a pack is the only
// thing that moves goods between levels, and it only moves them down.
pub data Line {
  packing: Packing,
  brought_forward: Stock = Stock {},
  loaded: Stock = Stock {},
  unloaded: Stock = Stock {},
  sold: Stock = Stock {},  // as it was handed over
  opened: Opened = Opened {},
  left: Stock = Stock {},
  spare_cartons: Count = 0,        // opened, though the sales that stand didn't need them
  counted: Stock? = none,          // what the storekeeper found in the evening
  closing_prices: Prices? = none,  // as they were then, to say what a shortage was worth
}
  where brought_forward.total(packing) + loaded.total(packing) <= max_sachets
    and brought_forward.cartons + loaded.cartons
      == unloaded.cartons + sold.cartons + opened.cartons + left.cartons
    and brought_forward.strips + loaded.strips + opened.cartons * packing.strips_per_carton
      == unloaded.strips + sold.strips + opened.strips + left.strips
    and brought_forward.sachets + loaded.sachets + opened.strips * packing.sachets_per_strip
      == unloaded.sachets + sold.sachets + left.sachets

// Whoever may see a van is sent its lines whole.
pub Line is Json

// Starts a line with what was left on the van.
pub fn Line.new(packing: Packing, brought_forward: Stock) -> Line {
  require brought_forward.total(packing) <= max_sachets

  Line { packing, brought_forward, left: brought_forward }
}

// All that the van has been given for the day.
pub fn Line.given(self) -> Stock { @brought_forward.plus(@loaded) }

// How many sachets have been loaded or unloaded. Every load and unload raises this, even if it
// undoes another, and no sale or cancellation changes it.
pub fn Line.restocked(self) -> Int { @loaded.total(@packing) + @unloaded.total(@packing) }

// This leaves out the spare cartons, even if the count lets them off.
pub fn Line.cartons_opened_for_sales(self) -> Int { @opened.cartons - @spare_cartons }

// The count has the last word.
pub fn Line.on_van(self) -> Stock { @counted else @left }

// Returns none if that's more than any van could hold.
pub fn Line.after_loading(self, goods: Stock) -> Line? {
  claim (result is none)
    == (@brought_forward.total(@packing) + @loaded.total(@packing) + goods.total(@packing)
      > max_sachets)
  claim if result is some(line) { line.left == @left.plus(goods) }
  claim if result is some(line) and not goods.is_empty() { line.restocked() > @restocked() }

  if @given().total(@packing) + goods.total(@packing) > max_sachets { return none }
  Line { ..self, loaded: @loaded.plus(goods), left: @left.plus(goods) }
}

// Goods come off just as they are, so loose strips can't go back to the store as a carton.
pub fn Line.after_unloading(self, goods: Stock) -> Line? {
  claim (result is not none) == @left.has(goods)
  claim if result is some(line) { line.left.plus(goods) == @left }
  claim if result is some(line) and not goods.is_empty() { line.restocked() > @restocked() }

  if not @left.has(goods) { return none }
  Line { ..self, unloaded: @unloaded.plus(goods), left: @left.minus(goods) }
}

// Returns none if the van doesn't have enough.
pub fn Line.after_selling(self, order: Order) -> (Line, Handover)? {
  spec wanted = order.total(@packing)
  claim (result is none) == (wanted > @left.total(@packing))
  claim if result is some((line, _)) { line.left.total(@packing) == @left.total(@packing) - wanted }
  claim if result is some((_, sale)) { handover.plan(@left, @packing, order) == sale }
  claim if result is some((line, _)) { line.opens_only_what_is_needed(self) }
  claim if result is some((line, _)) { line.restocked() == @restocked() }
  claim if result is some((line, sale)) {
    line.opened == @opened.plus(sale) and line.packing == @packing and line.counted == @counted
  }

  given = try handover.plan(@left, @packing, order)
  (cartons_opened, strips_opened) = (Int(given.opens_carton), Int(given.opens_strip))
  left = Stock {
    cartons: @left.cartons - cartons_opened - given.goods.cartons,
    strips: @left.strips
      + cartons_opened * @packing.strips_per_carton
      - strips_opened
      - given.goods.strips,
    sachets: @left.sachets + strips_opened * @packing.sachets_per_strip - given.goods.sachets,
  }

  (Line { ..self, sold: @sold.plus(given.goods), opened: @opened.plus(given), left }, given)
}

// The goods come back as they were handed over, and whatever was opened for them stays open.
pub fn Line.after_cancelling(self, sale: Handover) -> Line {
  require @sold.has(sale.goods)
  claim result.left == @left.plus(sale.goods) and result.opened == @opened
  claim result.restocked() == @restocked()

  Line { ..self, sold: @sold.minus(sale.goods), left: @left.plus(sale.goods) }
}

// Returns none if the count can't be true.
pub fn Line.after_counting(self, count: Stock, closing_prices: Prices?) -> Line? {
  claim (result is not none) == @could_hold(count)
  claim if result is some(line) {
    line == Line { ..self, counted: count, closing_prices } and line.could_hold(count)
  }

  if @could_hold(count) { Line { ..self, counted: count, closing_prices } } else { none }
}

// A count can differ from the book in most ways. But it can't have more sealed packs than the van
// was given, since those could only have been made out of loose goods.
pub fn Line.could_hold(self, count: Stock) -> Bool {
  count.cartons + @unloaded.cartons <= @given().cartons
    and count.whole_strips(@packing) + @unloaded.whole_strips(@packing)
      <= @given().whole_strips(@packing)
    and count.total(@packing) <= max_sachets
}

// The rules and the code both judge a count by `could_hold`, so these two say what it has to mean.
pub proof fn a_count_makes_no_new_packs(line: Line, count: Stock) {
  require line.could_hold(count)

  // The cartons that weren't found may have been opened, which is the only way to get more strips.
  spec cartons_gone =
    line.brought_forward.cartons + line.loaded.cartons - line.unloaded.cartons - count.cartons
  claim cartons_gone >= 0
  claim count.strips + line.unloaded.strips
    <= line.brought_forward.strips
      + line.loaded.strips
      + cartons_gone * line.packing.strips_per_carton
}

// However many packs were opened behind the book's back, and whatever was lost.
pub proof fn a_true_count_is_accepted(line: Line, count: Stock, opened: Opened) {
  require count.cartons <= line.left.cartons - opened.cartons
  require count.strips
    <= line.left.strips + opened.cartons * line.packing.strips_per_carton - opened.strips
  require count.sachets <= line.left.sachets + opened.strips * line.packing.sachets_per_strip

  claim line.could_hold(count)
}

// Whether each pack that has been opened since `earlier` was opened for a sale, and had to be.
pub fn Line.opens_only_what_is_needed(self, earlier: Line) -> Bool {
  is_sale = @sold.total(@packing) > earlier.sold.total(@packing)
  needed_carton = is_sale
    and @opened.cartons == earlier.opened.cartons + 1
    and needs_one_opened(
      @sold.loose(@packing) - earlier.sold.loose(@packing),
      earlier.left.loose(@packing),
      @left.loose(@packing),
      @packing.sachets_per_carton(),
    )
  needed_strip = is_sale
    and @opened.strips == earlier.opened.strips + 1
    and needs_one_opened(
      @sold.sachets - earlier.sold.sachets,
      earlier.left.sachets,
      @left.sachets,
      @packing.sachets_per_strip,
    )
  (@opened.cartons <= earlier.opened.cartons or needed_carton)
    and (@opened.strips <= earlier.opened.strips or needed_strip)
}

// More was handed over loose than lay loose, yet too little to have gone as a sealed pack. Nor is a
// whole pack's worth still lying loose afterward. All four figures are in sachets.
fn needs_one_opened(handed_over: Int, loose_before: Int, loose_after: Int, pack_size: Int) -> Bool {
  loose_before < handed_over < pack_size and loose_after < pack_size
}

// The rules of the book use the test above, so this shows that it says as much as its name: nobody
// could have sold the same amount from the same van by opening fewer cartons, or fewer strips.
pub proof fn what_is_needed_is_the_fewest(earlier: Line, later: Line, other: Way) {
  require later.packing == earlier.packing and later.opens_only_what_is_needed(earlier)
  require other.can_serve(
    later.sold.total(later.packing) - earlier.sold.total(later.packing),
    earlier.left,
    later.packing,
  )

  claim later.opened.cartons - earlier.opened.cartons <= other.cartons_opened
  claim later.opened.strips - earlier.opened.strips <= other.strips_opened

  packing = later.packing
  cartons = later.sold.cartons - earlier.sold.cartons
  scaling_keeps_order(cartons, other.goods.cartons, packing.sachets_per_carton())
  strips = later.sold.whole_strips(packing) - earlier.sold.whole_strips(packing)
  scaling_keeps_order(strips, other.goods.whole_strips(packing), packing.sachets_per_strip)
}

// ## Lines that an earlier release saved

pub Line is Bytes {
  version = 2

  fn upgrade(take old: LineV1) -> Line {
    Line {
      packing: old.packing,
      brought_forward: old.brought_forward,
      loaded: old.loaded,
      unloaded: old.unloaded,
      sold: old.sold,
      opened: old.opened,
      left: old.left,
      spare_cartons: old.spare_cartons(),
      counted: old.counted,
    }
  }
}

data LineV1 {
  packing: Packing,
  brought_forward: Stock = Stock {},
  loaded: Stock = Stock {},
  unloaded: Stock = Stock {},
  sold: Stock = Stock {},
  opened: Opened = Opened {},
  left: Stock = Stock {},
  cartons_opened_for_cancelled: Count = 0,
  counted: Stock? = none,
}
  where brought_forward.total(packing) + loaded.total(packing) <= max_sachets
    and brought_forward.cartons + loaded.cartons
      == unloaded.cartons + sold.cartons + opened.cartons + left.cartons
    and brought_forward.strips + loaded.strips + opened.cartons * packing.strips_per_carton
      == unloaded.strips + sold.strips + opened.strips + left.strips
    and brought_forward.sachets + loaded.sachets + opened.strips * packing.sachets_per_strip
      == unloaded.sachets + sold.sachets + left.sachets

pub LineV1 is Bytes

// This is the figure that the first version went by, which its days keep.
fn LineV1.spare_cartons(self) -> Count {
  min(@cartons_opened_for_cancelled, @left.loose(@packing) / @packing.sachets_per_carton())
}
