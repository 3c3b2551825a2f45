// A month of closed days: their sales and cash, and which vans opened cartons without need.
import fields
import icons { Icon }
import locale
import time { Date, YearMonth }
import extra/data_table
import ../../share/findings { Tally }
import ../../share/money { Paise }
import ../../src/history { DaySummary, Month }
import ./common/dates { day_text }
import ./common/findings_views { RemarkList }
import ./common/findings_words { tally_remarks }
import ./layout { Shell }

view HistoryScreen(month: YearMonth? = none) at "/past-days" in Shell {
  live shown = await Server.history.month(month)
  live name = "{locale.month_name(@shown.month.month)} {@shown.month.year}"

  <title>"Past days"</title>
  <header>
    <hgroup><h1>"Past days"</h1><p>{@name}</p></hgroup>
    <MonthLinks shown={@shown}/>
  </header>
  if @shown.days.is_empty() {
    <p class="empty">"No day has been closed in {@name}."</p>
  } else {
    <Totals days={@shown.days}/>
    <MoneyTotals days={@shown.days}/>
    <VanBars days={@shown.days}/>
    <section><h2>"Day by day"</h2><DaysTable days={@shown.days}/></section>
  }
}

view MonthLinks(shown: Month) {
  <div class="row">
    if shown.month.plus_months(-1) is some(earlier) {
      <a class="button" href="/past-days?month={earlier}">
        <Icon name={icons.chevron_left}/>"Earlier"
      </a>
    }
    if not shown.is_current and shown.month.plus_months(1) is some(later) {
      <a class="button" href="/past-days?month={later}">
        "Later"<Icon name={icons.chevron_right}/>
      </a>
    }
  </div>
}

view Totals(days: List<DaySummary>) {
  live needless = days.sum(day => day.tally.needless_cartons)
  live matched = days.count(day => tally_remarks(day.tally).is_empty())

  <dl class="stats">
    <div>
      <dt>"Cartons opened without need"</dt><dd class.danger={@needless > 0}>"{@needless}"</dd>
    </div>
    <div>
      <dt>"Cartons opened for sales"</dt><dd>"{days.sum(day => day.cartons_opened_for_sales)}"</dd>
    </div>
    <div>
      <dt>"Counts that were short"</dt><dd>"{days.count(day => day.tally.products_short > 0)}"</dd>
    </div>
    <div><dt>"Counts that matched"</dt><dd>"{@matched} of {days.size}"</dd></div>
  </dl>
}

// One day's excess never offsets another's shortage.
view MoneyTotals(days: List<DaySummary>) {
  live short = days.sum(day => max(0, -day.tally.cash_surplus))
  live over = days.sum(day => max(0, day.tally.cash_surplus))

  <dl class="stats money">
    <div><dt>"Sales"</dt><dd>{money.text(days.sum(day => day.sales else 0))}</dd></div>
    <div><dt>"Cash short"</dt><dd class.danger={@short > 0}>{money.text(@short)}</dd></div>
    <div><dt>"Cash over"</dt><dd class.danger={@over > 0}>{money.text(@over)}</dd></div>
  </dl>
}

fn needless_by_van(days: [DaySummary]) -> List<(Text, Int)> {
  var totals = Map<Text, Int>()
  for day in days {
    totals.get_or_insert(day.van, 0) += day.tally.needless_cartons
  }

  totals.map((van, total) => (copy van, total)).sorted_by(((van, total)) => (-total, copy van))
}

// There's nothing to compare unless there are several vans, and one has something to show.
view VanBars(days: List<DaySummary>) {
  live totals = needless_by_van(days)
  live most = @totals.first()?.1 else 0

  if @totals.size > 1 and @most > 0 {
    <section>
      <h2>"Cartons opened without need, by van"</h2>
      <ul class="bars">
        for (van, total) in @totals key van {
          <li>
            <span>{van}</span> " "
            <span class="track">
              <span class="bar carton" style.width="{100 * total / @most}%"></span>
            </span>
            <b>"{total}"</b>
          </li>
        }
      </ul>
    </section>
  }
}

data Row {
  date: Date,
  van: Text,
  sellers: Text,
  sales: Paise?,
  opened: Int,
  van_id: Text,
  tally: Tally,
}

Row is fields.Fields

fn Row.new(day: DaySummary) -> Row {
  Row {
    date: day.date,
    van: day.van,
    sellers: day.sellers.join(", "),
    sales: day.sales,
    opened: day.cartons_opened_for_sales,
    van_id: day.van_id,
    tally: day.tally,
  }
}

view DaysTable(days: List<DaySummary>) {
  live columns = [
    data_table.column("date", "Day"),
    data_table.column("van", "Van", filter: true),
    data_table.column("sellers", "Sold by", filter: true),
    data_table.column("sales", "Sales", numeric: true, searchable: false),
    data_table.column("opened", "Cartons opened for sales", cell_class: "wide-only"),
    data_table.column("tally", "What the count found", has_data: false),
  ]
  live table = data_table.table(
    days.map(day => Row(day)),
    row => "{row.van_id} {row.date}",
    @columns,
    default_sort: "-date",
  )

  <data_table.DataTable table={@table} label="Closed days">
    view cell(row, field) {
      match field {
        "date" => <a class="row-link" href="/vans/{row.van_id}/{row.date}">{day_text(row.date)}</a>
        "sales" => "{row.sales.map(total => money.text(total)) else "–"}"
        "tally" => <RemarkList remarks={tally_remarks(row.tally)}/>
        else => "{@table.cell_text(row, field)}"
      }
    }
  </data_table.DataTable>
}
