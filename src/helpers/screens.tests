// Steps on the page that several files' scenes take.
import test_tabs { BrowserTab, css }

// Puts another product on the bill that's being made.
pub fn add_item(tab: BrowserTab, product: Str) {
  tab.click("Add a product")
  tab.click(css("[role=option]", text: product))
}
