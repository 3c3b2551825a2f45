// One van's page of the book for one day.
import icons { Icon }
import time { Date }
import widgets/tabs
import ../../src/days { Book }
import ./entries_table { EntriesTable }
import ./layout { Shell }
import ./pack_views { day_text }
import ./stock_cards { StockCards }

view DayScreen(van_id: Text, date: Date) at "/vans/{van_id}/{date}" in Shell {
  live book = await Server.days.book(van_id, date)

  <DayPage book={@book}/>
}

table Part | title: Str {
  stock    | "Stock"
  entries  | "Entries"
}

pub view DayPage(book: Book) {
  var part = Part.stock

  <title>"{book.van}, {day_text(book.date)}"</title>
  <header>
    <hgroup>
      <h1>{book.van}</h1>
      <p>
        {day_text(book.date)}
        if not book.route.is_blank() { " · {book.route}" }
      </p>
    </hgroup>
    if book.may_keep_stock { <StoreButtons book={book}/> }
  </header>
  <tabs.Tabs
    id="day"
    aria-label="Parts of the page"
    items={Part.all}
    selected={@part}
    on.select={@part = value}
  >
    view label(choice) { {choice.title} }
  </tabs.Tabs>
  <tabs.Panel id="day" class="stack">
    match @part {
      :stock => <StockCards book={book}/>
      :entries => <EntriesTable book={book}/>
    }
  </tabs.Panel>
}

view StoreButtons(book: Book) {
  <div class="row">
    <a class="button" href="/vans/{book.van_id}/{book.date}/load">
      <Icon name={icons.package_plus}/>"Load"
    </a>
    <a class="button" href="/vans/{book.van_id}/{book.date}/unload">
      <Icon name={icons.package_minus}/>"Unload"
    </a>
  </div>
}
