// The first screen. A storekeeper gets every van, and a salesperson gets their own.
import icons { Icon }
import ../../src/account
import ../../src/days
import ../../src/vans { Fleet }
import ./common/dates { day_text }
import ./day_screen { DayPage }
import ./layout { Shell }
import ./van_card { VanCard }
import ./van_forms { NewVan }

view HomeScreen() at "/" in Shell {
  live is_storekeeper = await Server.account.is_storekeeper()
  live fleet = await Server.vans.fleet()
  live my_book = await Server.days.my_book()

  if @is_storekeeper {
    <AllVans fleet={@fleet}/>
  } else if @my_book is some(book) {
    <DayPage book={book} key={(book.van_id, book.date)}/>
  } else if @fleet.vans.first() is some(van) {
    <h1>{van.details.name}</h1>
    <p class="empty">"When the storekeeper loads your van, its stock will appear here."</p>
  } else {
    <h1>"You have no van yet"</h1>
    <p class="empty">"When the storekeeper gives you one, its stock will appear here."</p>
  }
}

view AllVans(fleet: Fleet) {
  var is_adding = false

  <title>"Vans"</title>
  <header>
    <hgroup><h1>"Vans"</h1><p>"Today is {day_text(fleet.today)}."</p></hgroup>
    <button on.click={@is_adding = true}><Icon name={icons.plus}/>"Add a van"</button>
  </header>
  if fleet.vans.is_empty() {
    <div class="empty">
      <p>
        "To begin, list your " <a href="/products">"products"</a> ", invite your "
        <a href="/people">"salespeople"</a> ", and then add a van for each of them."
      </p>
    </div>
  }
  <ul class="cards">
    for van in fleet.vans { <VanCard van={van} today={fleet.today}/> }
  </ul>
  if @is_adding { <NewVan on.close={@is_adding = false}/> }
}
