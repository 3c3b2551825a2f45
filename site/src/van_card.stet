// One van on the storekeeper's first screen, with how its latest day stands and what to do next.
import icons { Icon }
import router
import time { Date }
import ../../share/packs { Unit }
import ../../src/days
import ../../src/history { DaySummary }
import ../../src/vans { ListedVan }
import ./common/dates { day_text }
import ./common/findings_views { RemarkList }
import ./common/findings_words { tally_remarks }
import ./van_forms { VanEditor }

pub view VanCard(van: ListedVan, today: Date) {
  live name = van.details.name
  var is_editing = false

  <li class="card van">
    <header>
      <hgroup>
        <h2>{@name}</h2>
        <p>{byline(van.salesperson, van.details.route)}</p>
      </hgroup>
      <button class="ghost icon" aria-label="Edit {@name}" on.click={@is_editing = true}>
        <Icon name={icons.pencil}/>
      </button>
    </header>
    <p><Status van={van} today={today}/></p>
    if van.latest_day is some(day) {
      <DayFigures day={day} bill_count={van.bill_count}/>
      if day.is_closed { <RemarkList remarks={tally_remarks(day.tally)}/> }
    }
    <VanButtons van={van} today={today}/>
    if @is_editing { <VanEditor van={van} on.close={@is_editing = false}/> }
  </li>
}

fn byline(salesperson: Text?, route: Str) -> Text {
  who = salesperson else "No salesperson"
  if route.is_blank() { who } else { "{who} · {route}" }
}

view Status(van: ListedVan, today: Date) {
  match van.latest_day {
    some(day) if not day.is_closed and day.date < today => <span class="badge danger">
      "{day_text(day.date)} is still open"
    </span>
    some(day) if day.date > today => <span class="badge primary">"Started for tomorrow"</span>
    some(day) if not day.is_closed => <span class="badge success">"Open today"</span>
    _ if van.details.is_retired => <span class="badge">"Off the road"</span>
    some(day) => <span class="badge">"Closed {day_text(day.date)}"</span>
    none => <span class="badge">"Not loaded yet"</span>
  }
}

view DayFigures(day: DaySummary, bill_count: Int) {
  <dl class="figures">
    <div><dt>"Bills"</dt><dd>"{bill_count}"</dd></div>
    <div><dt>"Opened for sales"</dt><dd>{Unit.carton.text(day.cartons_opened_for_sales)}</dd></div>
    <div><dt>"Still sealed"</dt><dd>{Unit.carton.text(day.cartons_on_van)}</dd></div>
  </dl>
}

view VanButtons(van: ListedVan, today: Date) {
  live name = van.details.name

  fn start(date: Date) {
    await Server.days.start(van.id, date)
    router.push("/vans/{van.id}/{date}/load")
  }

  <footer class="row">
    if van.latest_day is some(day) {
      <a class="button" href="/vans/{van.id}/{day.date}" aria-label="See {@name}'s book">
        "See the book"
      </a>
      if not day.is_closed and day.date <= today {
        <a
          class="button"
          href="/vans/{van.id}/{day.date}/count"
          aria-label="Count and close {@name}"
        >
          "Count and close"
        </a>
      }
    }
    if van.next_date is some(date) {
      <button
        class.primary={date == today}
        aria-label="Start {day_text(date)} for {@name}"
        on.click={await start(date)}
      >
        "Start {day_text(date)}"
      </button>
    }
  </footer>
}
