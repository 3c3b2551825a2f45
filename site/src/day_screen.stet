// One van's page of the book for one day.
import icons { Icon }
import time { Date }
import widgets/tabs
import ../../src/days { Book }
import ./bills_table { BillsTable }
import ./common/dates { day_text, time_text }
import ./entries_table { EntriesTable }
import ./evening_sheet { EveningSheet }
import ./layout { Shell }
import ./stock_cards { StockCards }

view DayScreen(van_id: Text, date: Date) at "/vans/{van_id}/{date}" in Shell {
  live book = await Server.days.book(van_id, date)

  <DayPage book={@book}/>
}

table Part | title: Str {
  stock    | "Stock"
  bills    | "Bills"
  entries  | "Entries"
  evening  | "Evening"
}

pub view DayPage(book: Book) {
  var chosen: Part? = none
  live part = @chosen else if book.closing is none { Part.stock } else { Part.evening }

  <title>"{book.van}, {day_text(book.date)}"</title>
  <header>
    <hgroup>
      <h1>{book.van}</h1>
      <p>
        {day_text(book.date)}
        if not book.route.is_blank() { " · {book.route}" }
      </p>
    </hgroup>
    if book.may_keep_stock { <StoreButtons book={book}/> }
  </header>
  <DayNotice book={book}/>
  <tabs.Tabs
    id="day"
    aria-label="Parts of the page"
    items={Part.all}
    selected={@part}
    on.select={@chosen = value}
  >
    view label(choice) { {choice.title} }
  </tabs.Tabs>
  <tabs.Panel id="day" class="stack">
    match @part {
      :stock => <StockCards book={book}/>
      :bills => <BillsTable book={book}/>
      :entries => <EntriesTable book={book}/>
      :evening => <EveningSheet book={book}/>
    }
  </tabs.Panel>
}

view StoreButtons(book: Book) {
  <div class="row">
    <a class="button" href="/vans/{book.van_id}/{book.date}/load">
      <Icon name={icons.package_plus}/>"Load"
    </a>
    <a class="button" href="/vans/{book.van_id}/{book.date}/unload">
      <Icon name={icons.package_minus}/>"Unload"
    </a>
    if book.date <= book.today {
      <a class="button primary" href="/vans/{book.van_id}/{book.date}/count">
        <Icon name={icons.clipboard_check}/>"Count and close"
      </a>
    }
  </div>
}

// Says nothing on an ordinary day that's under way.
view DayNotice(book: Book) {
  if book.closing is some(closing) {
    <p class="alert day-notice">
      "Closed by {closing.made.name} at {time_text(closing.made.at, book.date)}. No more sales can be added."
      if not closing.note.is_blank() { " Note: “{closing.note}”" }
    </p>
  } else if book.date > book.today {
    <p class="alert day-notice">"This is tomorrow's page. Sales can be entered from midnight."</p>
  } else if book.date < book.today {
    <p class="alert warning day-notice">
      "{day_text(book.date)} was never closed. Sales go on this page until the storekeeper closes it."
    </p>
  }
}
