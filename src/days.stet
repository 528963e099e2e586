// Days, which are counted from 1970 in the agency's time zone.
import time

pub const end_of_time = 2_932_896  // the last day of the year 9999

pub type Day = Int where 0 <= it <= end_of_time

// A date in a request. Its range leaves room to add any campaign's length to it.
pub type SentDate = time.Date where 2000 <= it.year <= 2999, "must be in the years 2000 to 2999"

pub type Weekday = mon | tue | wed | thu | fri | sat | sun

pub fn day_of(date: time.Date) -> Day { date.day_number() }
pub fn date_of(day: Day) -> time.Date { time.Date.from_day_number(day) }
pub fn weekday_of(day: Day) -> Weekday { Weekday.all[date_of(day).weekday() - 1] }

expect weekday_of(day_of(time.Date { year: 2027, month: 3, day: 1 })) == :mon
