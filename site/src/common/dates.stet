// The words for dates and times.
import locale
import time { Date }
import ../../../share/india

// Says "Mon 1 Mar".
pub fn day_text(date: Date) -> Text {
  "{locale.weekday_name(date.weekday(), short: true)} {date.day} {locale.month_name(date.month, short: true)}"
}

// Gives the time, and the day too if it isn't `usual_day`.
pub fn time_text(at: Moment, usual_day: Date) -> Text {
  clock = locale.time(india.time_of_day(at))
  if india.date(at) == usual_day { clock } else { "{day_text(india.date(at))}, {clock}" }
}
