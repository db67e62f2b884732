// Every date goes by UTC+1, whatever the machine's time zone.
import time { Date }

pub fn day_of(moment: Moment) -> Date { time.date(moment + 1h) }

// Returns 31 December, this many years after the year of a file's time. Returns none if there's no
// such date, since a file's time can be anything.
pub fn year_end_after(seconds: Int, years: Int) -> Date? {
  Date.of(day_of(try Moment.checked_from_seconds(seconds)).year + years, 12, 31)
}
