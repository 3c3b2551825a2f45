// One item of a bill that's being made: how much the shop wants, and what to open and hand over.
import icons { Icon }
import ../../share/billing { Offer }
import ../../share/handover { Handover, Order }
import ../../share/line { Line }
import ../../share/packs { Count, Packing, Stock, Unit, max_sachets }
import ./common/figure { Figure, TypedStock }
import ./common/pack_views { PackPicture }

// Most items are in one `unit`, which is none once the salesperson has asked to mix them.
pub data DraftItem {
  key product_id: Text,
  seen: Offer,  // as it was when the item was added, or when a change to it was last pointed out
  unit: Unit? = :strip,
  typed: TypedStock = TypedStock.only(1, :strip),
}

pub fn DraftItem.order(self) -> Order? { Order.of(try @typed.stock()) }

pub view Quantities(edit item: DraftItem) {
  if @item.unit is some(only) {
    <Stepper label="How many" least={1} has_focus={true} count={edit @item.typed.figures[only]}/>
    <div class="segmented units" role="group" aria-label="Unit">
      for choice in Unit.all {
        <button
          type="button"
          aria-pressed={choice == only}
          on.click={
            @item.typed.swap(only, choice)
            @item.unit = choice
          }
        >
          <PackPicture unit={choice}/>{choice.heading}
        </button>
      }
      <button type="button" class="mix" aria-label="Mix units" on.click={@item.unit = none}>
        "Mix"
      </button>
    </div>
  } else {
    for unit in Unit.all {
      <div class="mixed">
        <span><PackPicture unit={unit}/>{unit.heading}</span>
        <Stepper
          label={unit.heading}
          noun=" {unit.name}"
          least={0}
          has_focus={unit is :carton}
          count={edit @item.typed.figures[unit]}
        />
      </div>
    }
  }
}

view Stepper(
  label: Str,
  least: Count,
  edit count: Figure,
  noun: Str = "",
  has_focus: Bool = false,
) {
  fn step(change: Int) {
    @count.set(((@count.value() else 0) + change).clamp(least, max_sachets))
  }

  <div class="stepper">
    <button type="button" aria-label="One fewer{noun}" on.click={step(-1)}>
      <Icon name={icons.minus}/>
    </button>
    <div>
      <input aria-label={label} inputmode="numeric" autocomplete="off" value={edit @count}/>
    </div>
    // The focus starts here, since in the field it would cover the advice with a phone's keyboard.
    <button type="button" aria-label="One more{noun}" autofocus={has_focus} on.click={step(1)}>
      <Icon name={icons.plus}/>
    </button>
  </div>
}

pub view Advice(order: Order, sale: Handover, after: Line) {
  <ol>
    if sale.opens_carton { <Opening unit={:carton}/> }
    if sale.opens_strip { <Opening unit={:strip}/> }
    if not sale.opens_carton and not sale.opens_strip {
      <li class="keep"><Icon name={icons.circle_check}/>"Don't open anything"</li>
    }
    <li class="give">
      <Icon name={icons.hand_helping}/><span>"Hand over " <Parts goods={sale.goods}/></span>
    </li>
  </ol>
  if goes_loose(order, sale.goods, after.packing) is some(unit) {
    <p class="warning">"Tell the shop that it won't all be in sealed {unit.plural}."</p>
  }
  <p class="muted">"That leaves {after.left.text()}."</p>
}

// Takes the advice's place. An item that's only blank isn't marked until it has been left.
pub view NoOrder(item: DraftItem, is_editing: Bool) {
  live mistyped = item.typed.mistyped_unit()

  <p class={if is_editing and @mistyped is none { "muted" } else { "alert danger" }}>
    if item.unit is none and @mistyped is some(unit) {
      "Check “{item.typed.figures[unit].text()}” under {unit.heading}. Enter a whole number, or clear it."
    } else {
      "Enter how many the shop wants."
    }
  </p>
}

// A line never breaks between a number and its unit.
view Parts(goods: Stock) {
  for i, unit in Unit.all.filter(unit => goods.at(unit) > 0) key unit {
    if i > 0 { " + " }
    <span class="part">{unit.text(goods.at(unit))}</span>
  }
}

view Opening(unit: Unit) {
  <li class="open"><PackPicture unit={unit}/>"Open 1 {unit.name}"</li>
}

// The largest kind of pack that the shop is getting fewer of than it asked for.
fn goes_loose(order: Order, goods: Stock, packing: Packing) -> Unit? {
  if goods.cartons < order.cartons { return :carton }
  if goods.whole_strips(packing) < order.whole_strips(packing) { :strip } else { none }
}
