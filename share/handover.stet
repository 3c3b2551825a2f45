// Works out what to hand over for a sale, and whether a pack has to be opened. The page uses this
// to advise the salesperson as they type, and the server uses it again to decide.
must only panic explicitly

import ./packs { Count, Packing, Stock, max_sachets }

pub type Quantity = Int where 1 <= it <= max_sachets, "Enter a whole number, from 1 up."

// What a shop asks for of one product, such as 1 carton and 5 strips.
pub type Order = Stock where not it.is_empty(), "Enter how many the shop wants."

// What the shop gets. No sale ever needs more than one carton and one strip to be opened.
pub data Handover { goods: Stock, opens_carton: Bool, opens_strip: Bool }

pub fn Handover.packs_opened(self) -> Stock {
  Stock { cartons: Int(@opens_carton), strips: Int(@opens_strip) }
}

// Returns none if the van doesn't have enough.
pub fn plan(stock: Stock, packing: Packing, order: Order) -> Handover? {
  require stock.total(packing) <= max_sachets

  spec wanted = order.total(packing)
  claim (result is none) == (wanted > stock.total(packing))
  claim if result is some(handover) { handover.goods.total(packing) == wanted }
  claim if result is some(handover) { is_possible(handover, stock, packing) }

  // A pack is opened only if the loose goods can't cover what's wanted beyond whole packs.
  claim if result is some(handover) {
    handover.opens_carton == (wanted % packing.sachets_per_carton() > stock.loose(packing))
      and handover.opens_strip == (wanted % packing.sachets_per_strip > stock.sachets)
  }

  // The cartons that were ordered go sealed, for as long as there are any.
  spec sealed = min(order.cartons, stock.cartons)
  claim if result is some(handover) { handover.goods.cartons >= sealed }

  // No other carton is touched while the loose goods are enough for the rest.
  claim if result is some(handover)
      and wanted - sealed * packing.sachets_per_carton() <= stock.loose(packing) {
    handover.goods.cartons == sealed and not handover.opens_carton
  }

  // The strips that were ordered go whole, in a carton or out of one, until the loose ones run out.
  claim if result is some(handover) {
    handover.goods.whole_strips(packing) >= order.whole_strips(packing)
      or handover.goods.strips == stock.strips
  }

  // Any other strip goes only because the loose sachets couldn't take its place.
  claim if result is some(handover)
      and handover.goods.strips > 0
      and handover.goods.whole_strips(packing) > order.whole_strips(packing) {
    handover.goods.sachets + packing.sachets_per_strip > stock.sachets
  }

  sachets = order.total(packing)
  if sachets > stock.total(packing) { return none }

  (carton_size, strip_size) = (packing.sachets_per_carton(), packing.sachets_per_strip)
  cartons = draw(sachets, stock.cartons, carton_size, stock.loose(packing), order.cartons)
  strips_at_hand = stock.strips + (if cartons.opens_one { packing.strips_per_carton } else { 0 })
  strips_owed = max(0, order.whole_strips(packing) - cartons.whole * packing.strips_per_carton)
  strips = draw(cartons.rest, strips_at_hand, strip_size, stock.sachets, strips_owed)

  Handover {
    goods: Stock { cartons: cartons.whole, strips: strips.whole, sachets: strips.rest },
    opens_carton: cartons.opens_one,
    opens_strip: strips.opens_one,
  }
}

// Whether the van has these goods to give, once the packs have been opened.
spec fn is_possible(handover: Handover, stock: Stock, packing: Packing) -> Bool {
  (cartons_opened, strips_opened) = (Int(handover.opens_carton), Int(handover.opens_strip))
  handover.goods.cartons + cartons_opened <= stock.cartons
    and handover.goods.strips + strips_opened
      <= stock.strips + cartons_opened * packing.strips_per_carton
    and handover.goods.sachets <= stock.sachets + strips_opened * packing.sachets_per_strip
}

// What's taken from one level of packs. `rest` is the sachets that have to come from below it.
data Draw { whole: Int, opens_one: Bool, rest: Int }

// Takes `wanted` sachets from some packs and the `loose` sachets that lie outside them. The packs
// that were `ordered` go whole, and for the rest the loose ones go first.
fn draw(wanted: Count, packs: Count, pack_size: Quantity, loose: Count, ordered: Count) -> Draw {
  full_packs = wanted / pack_size
  opens_one = wanted % pack_size > loose
  needed = if opens_one { full_packs } else { max(0, wanted - loose).ceil_div(pack_size) }
  whole = max(needed, min(ordered, min(full_packs, packs)))
  Draw { whole, opens_one, rest: wanted - whole * pack_size }
}

// Any way at all of serving a shop, however many packs it opens.
pub data Way { goods: Stock, cartons_opened: Count, strips_opened: Count }

pub spec fn Way.can_serve(self, wanted: Int, stock: Stock, packing: Packing) -> Bool {
  @goods.total(packing) == wanted
    and @goods.cartons + @cartons_opened <= stock.cartons
    and @goods.strips + @strips_opened <= stock.strips + @cartons_opened * packing.strips_per_carton
    and @goods.sachets <= stock.sachets + @strips_opened * packing.sachets_per_strip
}

// The harm that must never happen, put without the rule: some other way would have opened less. So
// nothing is opened if the shop can be served from the van as it stands, a carton stays sealed if
// tearing strips would do, and a strip stays whole if opening cartons would.
pub proof fn no_way_opens_fewer(stock: Stock, packing: Packing, order: Order, other: Way) {
  require stock.total(packing) <= max_sachets
  require other.can_serve(order.total(packing), stock, packing)

  claim plan(stock, packing, order) is some(handover)
    and Int(handover.opens_carton) <= other.cartons_opened
  claim plan(stock, packing, order) is some(handover)
    and Int(handover.opens_strip) <= other.strips_opened
}
