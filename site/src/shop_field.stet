// A field for a shop's name, which suggests the shops that the van has sold to lately.
import text_search
import widgets/combobox
import ../../src/sales

pub view ShopField(van_id: Text, is_needed: Bool, edit shop: Text) {
  live loaded = Server.sales.recent_shops(van_id)
  live recent = @loaded else []
  live matches = @recent.filter(name => text_search.contains(name, @shop))

  <div class="shop">
    <label>
      if is_needed { "Shop" } else { "Shop, if you like" }
      <combobox.Combobox
        text={@shop}
        options={@matches[..min(@matches.size, 8)]}
        no_options=""
        maxlength="100"
        on.input={@shop = value}
        on.pick={@shop = value}
      >
        view row(name) { {name} }
      </combobox.Combobox>
    </label>

    // A shop often asks for something more, just after its bill.
    if @shop.is_empty() and @recent.first() is some(last) {
      <button type="button" class="link" on.click={@shop = last}>"{last} again"</button>
    }
  </div>
}
