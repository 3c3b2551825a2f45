// The storekeeper's list of products, and the form that adds or edits one.
import editing { Draft }
import fields
import icons { Icon }
import locale
import extra/data_table
import widgets/dialog
import ../../share/money { Rupees }
import ../../src/products { ListedProduct, ProductDetails }
import ./layout { Field, Shell }

data Row {
  id: Text,
  name: Text,
  strips: Int,
  sachets: Int,
  in_all: Int,
  carton_price: Rupees?,
  strip_price: Rupees?,
  sachet_price: Rupees?,
  is_retired: Bool,
}

Row is fields.Fields

fn Row.new(listed: ListedProduct) -> Row {
  ProductDetails { name, packing, is_retired, prices } = listed.details
  Row {
    id: listed.id,
    name,
    strips: packing.strips_per_carton,
    sachets: packing.sachets_per_strip,
    in_all: packing.sachets_per_carton(),
    carton_price: prices.carton,
    strip_price: prices.strip,
    sachet_price: prices.sachet,
    is_retired,
  }
}

view ProductsScreen() at "/products" in Shell {
  live all = await Server.products.list()
  live columns = [
    data_table.column("name", "Product", cell_class: "wrap"),
    data_table.column("strips", "Strips in a carton"),
    data_table.column("sachets", "Sachets in a strip"),
    data_table.column("in_all", "Sachets in a carton"),
    data_table.column("carton_price", "Carton price"),
    data_table.column("strip_price", "Strip price"),
    data_table.column("sachet_price", "Sachet price"),
    data_table.actions_column("Edit", width: 88),
  ]
  live table =
    data_table.table(@all.map(listed => Row(listed)), row => row.id, @columns, is_paged: false)
  var is_adding = false
  var editing_id: Text? = none

  <title>"Products"</title>
  <header>
    <hgroup>
      <h1>"Products"</h1><p>"What the vans carry, how it's packed and what it costs."</p>
    </hgroup>
    <button class="primary" on.click={@is_adding = true}>
      <Icon name={icons.plus}/>"Add a product"
    </button>
  </header>
  <data_table.Table table={@table} label="Products" empty="There are no products yet.">
    view cell(row, field) {
      match field {
        "name" => <ProductName row={row}/>
        "in_all" => "{locale.number(row.in_all)}"
        "carton_price" => <PriceText price={row.carton_price}/>
        "strip_price" => <PriceText price={row.strip_price}/>
        "sachet_price" => <PriceText price={row.sachet_price}/>
        "actions" => <button
          class="small"
          aria-label="Edit {row.name}"
          on.click={@editing_id = row.id}
        >
          "Edit"
        </button>
        else => "{@table.cell_text(row, field)}"
      }
    }
  </data_table.Table>
  if @is_adding { <NewProduct on.close={@is_adding = false}/> }
  if @all.first_where(listed => listed.id == @editing_id) is some(listed) {
    <ProductEditor listed={listed} on.close={@editing_id = none}/>
  }
}

view ProductName(row: Row) {
  {row.name}
  if row.is_retired { " " <span class="badge">"Retired"</span> }
}

view PriceText(price: Rupees?) {
  match price {
    some(amount) => "{money.text(amount.units)}"
    none => <span class="muted">"–"</span>
  }
}

view NewProduct(on.close) {
  var draft = Draft<ProductDetails>.blank()

  <dialog.Dialog aria-label="New product" on.close={on.close()}>
    <form
      edits={edit @draft}
      key={1}
      on.submit={
        _ = await Server.products.add(form)
        await on.close()
      }
    >
      <h2>"New product"</h2>
      <ProductFields product={edit @draft}/>
      <footer>
        <button type="button" on.click={on.close()}>"Cancel"</button>
        <button class="primary">"Add"</button>
      </footer>
    </form>
  </dialog.Dialog>
}

view ProductEditor(listed: ListedProduct, on.close) {
  var draft = Draft.of(listed.details)

  <dialog.Dialog aria-label="Edit the product" on.close={on.close()}>
    <form
      edits={edit @draft}
      key={listed.id}
      on.submit={
        await Server.products.update(listed.id, form)
        await on.close()
      }
    >
      <h2>"Edit the product"</h2>
      <ProductFields product={edit @draft}/>
      <label>
        <input type="checkbox" checked={edit @draft.is_retired}/>
        "Retired, so that no more is loaded"
      </label>
      <footer>
        <button type="button" on.click={on.close()}>"Cancel"</button>
        <button class="primary">"Save"</button>
      </footer>
    </form>
  </dialog.Dialog>
}

view ProductFields(edit product: Draft<ProductDetails>) {
  <Field
    label="Name"
    value={edit @product.name}
    placeholder="Amla Shampoo 6 ml"
    required
    autofocus
  />
  <div class="pair">
    <Field
      label="Strips in a carton"
      value={edit @product.packing.strips_per_carton}
      inputmode="numeric"
      required
    />
    <Field
      label="Sachets in a strip"
      value={edit @product.packing.sachets_per_strip}
      inputmode="numeric"
      required
    />
  </div>
  <div class="levels">
    <Field label="Carton price, ₹" value={edit @product.prices.carton} inputmode="decimal"/>
    <Field label="Strip price, ₹" value={edit @product.prices.strip} inputmode="decimal"/>
    <Field label="Sachet price, ₹" value={edit @product.prices.sachet} inputmode="decimal"/>
  </div>
  <small class="muted">"Give all three prices, or none."</small>
}
