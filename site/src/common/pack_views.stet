// Packs and stock, in drawings and in words.
import locale
import ../../../share/packs { Packing, Stock, Unit }

pub view PackPicture(unit: Unit) {
  <svg class="pack {unit.name}" viewBox="0 0 32 32" aria-hidden="true">
    match unit {
      :carton => {
        <path d="M3 10 16 4l13 6v13l-13 6-13-6z"/>
        <path class="seam" d="m3 10 13 6 13-6M16 16v13M9.5 7l13 6v5"/>
      }
      :strip => {
        <path d="M11 2h10v28H11z"/>
        <path class="seam tear" d="M11 9h10M11 16h10M11 23h10"/>
      }
      :sachet => {
        <path d="m9 8 1.75-2 1.75 2 1.75-2L16 8l1.75-2 1.75 2 1.75-2L23 8v17l-1.75 2-1.75-2-1.75 2L16 25l-1.75 2-1.75-2-1.75 2L9 25z"/>
        <path class="seam" d="M16 12.5c4 5 2.5 8 0 8s-4-3 0-8z"/>
      }
    }
  </svg>
}

// A tile for each level, which is always in the same place so that it can be read at a glance.
pub view StockTiles(stock: Stock) {
  <p class="tiles">
    for unit in Unit.all {
      count = stock.at(unit)
      <span class="tile {unit.name}" class.none={count == 0}>
        <PackPicture unit={unit}/>
        <b>{locale.number(count)}</b>
        " "
        <small>
          if count == 1 { {unit.name} } else { {unit.plural} }
        </small>
      </span>
    }
  </p>
}

pub view StockText(stock: Stock, ...span) {
  <span class="stock-text" ...>
    for unit in Unit.all if stock.at(unit) > 0 {
      <span><PackPicture unit={unit}/>"{unit.text(stock.at(unit))} "</span>
    }
    if stock.is_empty() { <span class="muted">"–"</span> }
  </span>
}

pub fn packing_text(packing: Packing) -> Text {
  "{packing.strips_per_carton} strips × {packing.sachets_per_strip} sachets"
}
