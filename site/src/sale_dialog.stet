// Where a salesperson enters a sale, and is told what to open and what to hand over.
import calls
import icons { Icon }
import widgets/dialog
import widgets/toasts
import ../../share/billing { NewItem, Offer }
import ../../share/handover { Handover, Order, Quantity }
import ../../share/line { Line }
import ../../share/packs { Packing, Stock, Unit, max_sachets }
import ../../src/days { Book, NamedLine }
import ../../src/sales
import ./pack_views { PackPicture }
import ./shop_field { ShopField }

pub view SaleDialog(book: Book, named: NamedLine, on.close) {
  var quantity: Quantity? = 1
  var unit = Unit.strip
  var shop = ""
  live decision =
    calls.deciding_on(Offer { stock: named.line.left, prices: book.prices.get(named.product_id) })
  live order = @quantity.map(count => @unit.times(count))
  live outcome = if @order is some(order) { named.line.after_selling(order) } else { none }

  <dialog.Dialog class="sale" aria-label="Sell {named.product}" on.close={on.close()}>
    <form
      on.submit={
        wanted = copy (@order else return)
        (_, advice) = copy (@outcome else return)
        item = NewItem { product_id: named.product_id, order: wanted, seen: @decision.seen.value }
        _ = await Server.sales.sell(book.van_id, book.date, [item], @shop, :cash)
        toasts.show(reminder(named.product, advice), kind: :success, duration: 10s)
        await on.close()
      }
    >
      <hgroup><h2>{named.product}</h2><p>"On the van: {named.line.left.text()}"</p></hgroup>
      <Stepper quantity={edit @quantity}/>
      <UnitPicker unit={edit @unit}/>
      <div class="advice" role="status">
        match (@order, @outcome) {
          (some(order), some((after, sale))) => <Advice order={order} sale={sale} after={after}/>
          (some(order), none) => <p class="alert danger">
            "There isn't enough on the van for {order.text()}."
          </p>
          else => <p class="muted">"Enter how many the shop wants."</p>
        }
      </div>
      <ShopField van_id={book.van_id} shop={edit @shop}/>
      <footer>
        <button type="button" on.click={on.close()}>"Cancel"</button>
        <button class="primary" disabled={@outcome is none}>"Record the sale"</button>
      </footer>
    </form>
  </dialog.Dialog>
}

view Stepper(edit quantity: Quantity?) {
  fn step(change: Int) {
    @quantity = ((@quantity else 0) + change).clamp(1, max_sachets)
  }

  <div class="stepper">
    <button type="button" aria-label="One fewer" on.click={step(-1)}>
      <Icon name={icons.minus}/>
    </button>
    <div>
      <input aria-label="How many" inputmode="numeric" autocomplete="off" value={edit @quantity}/>
    </div>
    // The focus starts here, since in the field it would cover the advice with a phone's keyboard.
    <button type="button" aria-label="One more" autofocus on.click={step(1)}>
      <Icon name={icons.plus}/>
    </button>
  </div>
}

view UnitPicker(edit unit: Unit) {
  <div class="segmented units" role="group" aria-label="Unit">
    for choice in Unit.all {
      <button type="button" aria-pressed={choice == @unit} on.click={@unit = choice}>
        <PackPicture unit={choice}/>{choice.heading}
      </button>
    }
  </div>
}

view Advice(order: Order, sale: Handover, after: Line) {
  <ol>
    if sale.opens_carton { <Opening unit={:carton}/> }
    if sale.opens_strip { <Opening unit={:strip}/> }
    if not sale.opens_carton and not sale.opens_strip {
      <li class="keep"><Icon name={icons.circle_check}/>"Don't open anything"</li>
    }
    <li class="give">
      <Icon name={icons.hand_helping}/><span>"Hand over " <Parts goods={sale.goods}/></span>
    </li>
  </ol>
  if goes_loose(order, sale.goods, after.packing) is some(unit) {
    <p class="warning">"Tell the shop that it won't all be in sealed {unit.plural}."</p>
  }
  <p class="muted">"That leaves {after.left.text()}."</p>
}

// A line never breaks between a number and its unit.
view Parts(goods: Stock) {
  for i, unit in Unit.all.filter(unit => goods.at(unit) > 0) key unit {
    if i > 0 { " + " }
    <span class="part">{unit.text(goods.at(unit))}</span>
  }
}

view Opening(unit: Unit) {
  <li class="open"><PackPicture unit={unit}/>"Open 1 {unit.name}"</li>
}

// The largest kind of pack that the shop is getting fewer of than it asked for.
fn goes_loose(order: Order, goods: Stock, packing: Packing) -> Unit? {
  if goods.cartons < order.cartons { return :carton }
  if goods.whole_strips(packing) < order.whole_strips(packing) { :strip } else { none }
}

// Some people record a sale first, and fetch the goods afterward.
fn reminder(product: Str, sale: Handover) -> Text {
  opened = sale.packs_opened()
  opening = if opened.is_empty() { "" } else { " Open {opened.text()}." }
  "Recorded.{opening} Hand over {sale.goods.text()} of {product}."
}
