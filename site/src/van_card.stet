// One van on the storekeeper's first screen.
import icons { Icon }
import router
import ../../src/days
import ../../src/vans { ListedVan }
import ./pack_views { day_text }
import ./van_forms { VanEditor }

pub view VanCard(van: ListedVan) {
  live name = van.details.name
  var is_editing = false

  <li class="card van">
    <header>
      <hgroup>
        <h2>{@name}</h2>
        <p>{byline(van.salesperson, van.details.route)}</p>
      </hgroup>
      <button class="ghost icon" aria-label="Edit {@name}" on.click={@is_editing = true}>
        <Icon name={icons.pencil}/>
      </button>
    </header>
    if van.details.is_retired { <p><span class="badge">"Off the road"</span></p> }
    if van.latest_day is some(day) { <p>{day_text(day.date)}</p> }
    <VanButtons van={van}/>
    if @is_editing { <VanEditor van={van} on.close={@is_editing = false}/> }
  </li>
}

view VanButtons(van: ListedVan) {
  live name = van.details.name

  <footer class="row">
    if van.latest_day is some(day) {
      <a class="button" href="/vans/{van.id}/{day.date}" aria-label="See {@name}'s book">
        "See the book"
      </a>
    }
    if van.next_date is some(date) {
      <button
        class="primary"
        aria-label="Start {day_text(date)} for {@name}"
        on.click={
          await Server.days.start(van.id, date)
          router.push("/vans/{van.id}/{date}/load")
        }
      >
        "Start {day_text(date)}"
      </button>
    }
  </footer>
}

fn byline(salesperson: Text?, route: Str) -> Text {
  who = salesperson else "No salesperson"
  if route.is_blank() { who } else { "{who} · {route}" }
}
