// A field for a number of packs is tied to a Figure, which keeps whatever was typed. A `Count?`
// would be none for text that doesn't read, just as for a blank, and the next press would wipe that
// text.
import editing { Draft }
import ../../../share/packs { Count, Stock, Unit }

pub type Figure = Draft<Count?>

fn is_mistyped(figure: Figure) -> Bool { figure.value() is none and not figure.text().is_blank() }

// What has been typed for one product, on a bill or a count. It's a Map so that a field can be tied
// to the figure of a unit that's chosen on the screen.
pub data TypedStock { figures: Map<Unit, Figure> }

pub fn TypedStock.blank() -> TypedStock {
  TypedStock { figures: Map.of(Unit.all, unit => (unit, Figure.blank())) }
}

// Has this figure for one unit, and the others blank.
pub fn TypedStock.only(count: Count, unit: Unit) -> TypedStock {
  var typed = TypedStock.blank()
  typed.figures[unit] = Figure.of(count)
  typed
}

pub fn TypedStock.mistyped_unit(self) -> Unit? {
  Unit.all.first_where(unit => is_mistyped(@figures[unit]))
}

// Returns none if a figure doesn't read, or all three are blank. A blank beside a figure means 0.
pub fn TypedStock.stock(self) -> Stock? {
  if @mistyped_unit() is not none or @figures.all((_, it) => it.value() is none) { return none }
  Stock {
    cartons: @figures[:carton].value() else 0,
    strips: @figures[:strip].value() else 0,
    sachets: @figures[:sachet].value() else 0,
  }
}

pub fn TypedStock.set(edit self, stock: Stock) {
  for unit in Unit.all { @figures[unit].set(stock.at(unit)) }
}

pub fn TypedStock.swap(edit self, one: Unit, other: Unit) {
  (@figures[one], @figures[other]) = (copy @figures[other], copy @figures[one])
}
