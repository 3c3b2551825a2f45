// One van on the storekeeper's first screen.
import icons { Icon }
import ../../src/vans { ListedVan }
import ./van_forms { VanEditor }

pub view VanCard(van: ListedVan) {
  live name = van.details.name
  var is_editing = false

  <li class="card van">
    <header>
      <hgroup>
        <h2>{@name}</h2>
        <p>{byline(van.salesperson, van.details.route)}</p>
      </hgroup>
      <button class="ghost icon" aria-label="Edit {@name}" on.click={@is_editing = true}>
        <Icon name={icons.pencil}/>
      </button>
    </header>
    if van.details.is_retired { <p><span class="badge">"Off the road"</span></p> }
    if @is_editing { <VanEditor van={van} on.close={@is_editing = false}/> }
  </li>
}

fn byline(salesperson: Text?, route: Str) -> Text {
  who = salesperson else "No salesperson"
  if route.is_blank() { who } else { "{who} · {route}" }
}
