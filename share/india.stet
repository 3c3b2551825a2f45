// The book goes by India's clock, wherever the server or a device is. That clock never changes for
// the summer, so an offset is enough.
import time

const offset = 330m

pub fn date(at: Moment) -> time.Date { time.date(at + offset) }
pub fn time_of_day(at: Moment) -> time.TimeOfDay { time.time_of_day(at + offset) }

expect "{date(time.parse("2027-03-01T18:29:59Z") else never)}" == "2027-03-01"
expect "{date(time.parse("2027-03-01T18:30:00Z") else never)}" == "2027-03-02"
