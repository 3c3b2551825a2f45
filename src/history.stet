// Summaries of vans' days, for the first screen and for looking back over a month.
import time { Date, YearMonth }
import server/backend { Now, User }
import ../share/findings { Tally }
import ../share/india
import ../share/money { Paise }
import ./access { Permit }
import ./account
import ./state { State }

// `sellers`, `sales` and `tally` are empty until the day is closed.
pub data DaySummary {
  van_id: Text,
  van: Text,
  date: Date,
  is_closed: Bool,
  sellers: List<Text>,
  cartons_on_van: Int,
  cartons_opened_for_sales: Int,
  sales: Paise?,  // also none if it was closed before there were bills
  tally: Tally,
}

pub fn summary(db: State, permit: Permit, date: Date) -> DaySummary {
  closing = permit.day(db, date).closing
  lines = permit.lines(db, date).map(((_, line)) => line)
  DaySummary {
    van_id: permit.van_id,
    van: permit.van.name,
    date,
    is_closed: closing is not none,
    sellers: (closing?.seller_ids else []).map(id => account.name_of(db, id)),
    cartons_on_van: lines.sum(line => Int(line.on_van().cartons)),
    cartons_opened_for_sales: lines.sum(line => line.cartons_opened_for_sales()),
    sales: closing?.cashing?.takings.total(),
    tally: Tally.of(
      lines.map(line => findings.at_closing(line)),
      closing?.cashing?.surplus() else 0,
    ),
  }
}

pub data Month { month: YearMonth, is_current: Bool, days: List<DaySummary> }

// The closed days of the vans that the user may see, newest first. The month is this one by
// default.
export query month(user: User, db: State, now: Now, asked: YearMonth?) -> Month {
  current = india.date(now).year_month()
  shown = asked else current
  var days = List<DaySummary>()
  for van_id in access.visible_van_ids(db, user) {
    permit = access.permit(db, user, :see, van_id)
    keys =
      db.days.all().from((van_id, shown.first_day())).through((van_id, shown.last_day())).keys()
    for (_, date) in keys {
      if db.is_closed(van_id, date) { days.push(summary(db, permit, date)) }
    }
  }

  Month {
    month: shown,
    is_current: shown >= current,
    days: days.sorted_by(day => -day.date.day_number()),
  }
}
