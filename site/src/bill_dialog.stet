// Where a salesperson makes a bill. One item at a time shows its controls, to suit a phone.
import icons { Icon }
import text_search
import widgets/combobox
import widgets/dialog
import widgets/toasts
import ../../share/billing { NewItem, Offer, Payment }
import ../../share/handover { Handover }
import ../../share/money
import ../../share/refusals
import ../../src/days { Book, NamedLine }
import ../../src/sales
import ./common/money_views { Total, charge_text }
import ./item_editor { Advice, DraftItem, NoOrder, Quantities }
import ./shop_field { ShopField }

fn line_of(book: Book, product_id: Str) -> NamedLine {
  book.lines.first_where(it => it.product_id == product_id) else panic("a line is never removed")
}

fn offer_of(book: Book, product_id: Str) -> Offer {
  Offer { stock: line_of(book, product_id).line.left, prices: book.prices.get(product_id) }
}

fn new_item(book: Book, product_id: Str) -> DraftItem {
  DraftItem { product_id, seen: offer_of(book, product_id) }
}

fn changes_to(book: Book, draft: DraftItem) -> List<Text> {
  draft.seen.changes(offer_of(book, draft.product_id), line_of(book, draft.product_id).product)
}

data ReadyItem { item: NewItem, product: Text, handover: Handover }

// Returns none if nothing has been ordered, or the van has too little.
fn ready_item(book: Book, draft: DraftItem) -> ReadyItem? {
  (named, order) = (line_of(book, draft.product_id), try draft.order())
  (_, handover) = try named.line.after_selling(order)
  ReadyItem {
    item: NewItem { product_id: draft.product_id, order, seen: offer_of(book, draft.product_id) },
    product: named.product,
    handover,
  }
}

pub view BillDialog(book: Book, first_product_id: Text, on.close) {
  var items: List<DraftItem> = [new_item(book, first_product_id)]
  var editing_id = first_product_id
  var payment = Payment.cash
  var shop = ""
  live ready = @items.filter_map(draft => ready_item(book, draft))
  live items_sum = @ready.sum(it => billing.amount(it.item.order, it.item.seen.prices))
  live round_off = billing.round_off(@items_sum, @payment)
  live total = @items_sum + @round_off

  fn go_by(latest: Book) {
    for edit item in @items { item.seen = offer_of(latest, item.product_id) }
  }

  // The server stops a change that the page hasn't had. The page stops one that it has only drawn,
  // since nobody may have noticed. Either way it has then been named, and doesn't stop the next
  // press.
  fn record() {
    changes = @items.flat_map(draft => changes_to(book, draft))
    if not changes.is_empty() {
      go_by(book)
      fail refusals.out_of_date(:bill, changes)
    }

    (wanted, summary) = (@ready.map(it => it.item), "{money.text(@total)}. {reminder(@ready)}")
    number = await Server.sales.sell(
      book.van_id, book.date, wanted, @shop, @payment,
    ) catch refusal {
      if refusals.is_out_of_date(refusal) { go_by(await Server.days.book(book.van_id, book.date)) }

      fail refusal
    }

    toasts.show("Recorded Bill {number}, for {summary}", kind: :success, duration: 10s)
    await on.close()
  }

  // A stray touch outside the dialog mustn't lose a long bill.
  fn dismiss() {
    if @items.size == 1
        or await dialog.confirm(
          "Throw away this bill?",
          accept: "Throw it away",
          decline: "Keep it",
        ) {
      await on.close()
    }
  }

  <dialog.Dialog class="sale" aria-label="New bill" on.close={await dismiss()}>
    // Enter in a field would send the form, perhaps before the way of paying has been picked.
    <form
      on.keydown={if event.key == "Enter" and event.in_text_field { event.prevent_default() }}
      on.submit={if @ready.size == @items.size { await record() }}
    >
      for i, item in @items {
        <ItemCard
          book={book}
          item={edit @items[i]}
          is_editing={item.product_id == @editing_id or @items.size == 1}
          can_drop={@items.size > 1}
          on.change={@editing_id = item.product_id}
          on.drop={@items.retain(other => other.product_id != item.product_id)}
        />
      }
      <ProductPicker
        choices={book.lines.filter(
          it => not it.line.left.is_empty() and @items.all(item => item.product_id != it.product_id)
        )}
        on.pick={
          @items.push(new_item(book, value))
          @editing_id = value
        }
      />
      <ShopField van_id={book.van_id} is_needed={@payment is :credit} shop={edit @shop}/>
      <footer>
        <Total total={@total} round_off={@round_off} payment={@payment}/>
        <div class="segmented payments" role="group" aria-label="Paid by">
          for choice in Payment.all {
            <button type="button" aria-pressed={choice == @payment} on.click={@payment = choice}>
              {choice.title}
            </button>
          }
        </div>
        <button type="button" on.click={on.close()}>"Cancel"</button>
        <button class="primary" disabled={@ready.size < @items.size}>"Record the bill"</button>
      </footer>
    </form>
  </dialog.Dialog>
}

view ItemCard(
  book: Book,
  edit item: DraftItem,
  is_editing: Bool,
  can_drop: Bool,
  on.change,
  on.drop,
) {
  live named = line_of(book, @item.product_id)
  live order = @item.order()
  live outcome = if @order is some(order) { @named.line.after_selling(order) } else { none }

  <section class="item" class.editing={is_editing} aria-label={@named.product}>
    <header>
      <hgroup>
        <h2>{@named.product}</h2>
        <p>
          if is_editing {
            "On the van: {@named.line.left.text()}"
          } else {
            {@order?.text() else ""}
          }
        </p>
      </hgroup>
      if @order is some(order) and @outcome is not none {
        <span class="amount">{charge_text(order, book.prices.get(@item.product_id))}</span>
      }
    </header>
    if is_editing { <Quantities item={edit @item}/> }
    <div class="advice" role="status">
      match (@order, @outcome) {
        (some(order), some((after, sale))) => <Advice order={order} sale={sale} after={after}/>
        (some(order), none) => <p class="alert danger">
          "There isn't enough {@named.product} on the van for {order.text()}."
        </p>
        else => <NoOrder item={@item} is_editing={is_editing}/>
      }
    </div>
    if can_drop {
      <div class="row">
        if not is_editing {
          <button type="button" aria-label="Change {@named.product}" on.click={on.change()}>
            <Icon name={icons.pencil}/>"Change"
          </button>
        }
        <button
          type="button"
          class="ghost end"
          aria-label="Drop {@named.product}"
          on.click={on.drop()}
        >
          <Icon name={icons.x}/>"Drop"
        </button>
      </div>
    }
  </section>
}

// A longer list is narrowed by typing.
const most_choices = 100

view ProductPicker(choices: List<NamedLine>, on.pick: Text) {
  var search = ""
  live matches = choices.filter(named => text_search.contains(named.product, @search))

  if choices.is_empty() { return }

  <combobox.Combobox
    aria-label="Add a product"
    placeholder="+ Add a product"
    mode={:auto_highlight}
    text={@search}
    options={@matches[..min(@matches.size, most_choices)]}
    on.input={@search = value}
    on.pick={
      @search = ""
      on.pick(value.product_id)
    }
  >
    view row(named) { {named.product} }
  </combobox.Combobox>
}

// Some people record a bill first, and fetch the goods afterward.
fn reminder(items: [ReadyItem]) -> Text {
  steps = items.map(it => {
    opened = it.handover.packs_opened()
    opening = if opened.is_empty() { "" } else { "Open {opened.text()}. " }
    "{opening}Hand over {it.handover.goods.text()} of {it.product}."
  })

  steps.join("\n")
}
