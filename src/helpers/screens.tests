// Steps on the page that several files' scenes take.
import test_tabs { BrowserTab, css }
import ./test_van { TestVan, monday }

// ## A bill

// Puts another product on the bill that's being made.
pub fn add_item(tab: BrowserTab, product: Str) {
  tab.click("Add a product")
  tab.click(css("[role=option]", text: product))
}

// Types in Patil's order, and leaves Tea's controls showing.
pub fn type_patils_order(tab: BrowserTab) {
  tab.click("Sell Shampoo")
  tab.click("Mix units")
  tab.click("One more carton")
  tab.click("One more strip")
  tab.type("Sachets", "4")
  add_item(tab, "Tea")
  tab.click("One more")
  tab.type("Shop, if you like", "Patil Kirana")
}

// ## The count

pub const cash_field = "Cash handed in, ₹"

pub const no_way_back = "A closed day takes no more sales, and can't be opened again."

pub fn open_count(van: TestVan) -> BrowserTab {
  tab = van.keeper.open_tab("/vans/{van.id}/{monday}")
  tab.click("Count and close")
  tab
}

pub fn type_count(tab: BrowserTab, product: Str, cartons: Int, strips: Int, sachets: Int) {
  tab.type("Cartons of {product}", "{cartons}")
  tab.type("Strips of {product}", "{strips}")
  tab.type("Sachets of {product}", "{sachets}")
}

// Presses Close the day, and returns the lines of the question below its title.
pub fn last_question(tab: BrowserTab) -> List<Text> {
  tab.click("Close the day")
  tab.texts(css("dialog li, dialog p, dialog b"))
}

// Answers the question, and checks how the van's card and Past days then sum up the day.
pub fn expect_closed_with(tab: BrowserTab, serious: List<Text>, mild: List<Text> = []) {
  tab.click("Close it")
  for screen in ["Vans", "Past days"] {
    tab.click(screen)
    expect tab.texts(css(".remarks .danger")) == serious
    expect tab.texts(css(".remarks li:not(.danger)")) == mild
  }
}
