// Days, which are counted from 1970 in the agency's time zone, and runs of them.
import settings
import time
import zone

pub const end_of_time = 2_932_896  // the last day of the year 9999
pub const fortnight = 14

pub type Day = Int where 0 <= it <= end_of_time

// A date in a request. Its range leaves room to add any campaign's length to it.
pub type SentDate = time.Date where 2000 <= it.year <= 2999, "must be in the years 2000 to 2999"

pub type Weekday = mon | tue | wed | thu | fri | sat | sun

pub fn day_of(date: time.Date) -> Day { date.day_number() }
pub fn date_of(day: Day) -> time.Date { time.Date.from_day_number(day) }
pub fn weekday_of(day: Day) -> Weekday { Weekday.all[date_of(day).weekday() - 1] }

pub fn today(now: Moment) -> Day { day_of(settings.Given<zone.Zone>.get().to_local(now).date) }

// The days from `from` up to, but not including, `until`.
pub data Span { from: Day, until: Day } where from <= until

pub fn Span.size(self) -> Day { @until - @from }
pub fn Span.has(self, day: Int) -> Bool { @from <= day < @until }

pub fn Span.covers(self, other: Span) -> Bool { @from <= other.from and other.until <= @until }

pub fn Span.overlaps(self, other: Span) -> Bool {
  claim result == any day: Int { @has(day) and other.has(day) }

  first = max(@from, other.from)
  @has(first) and other.has(first)
}

expect weekday_of(day_of(time.Date { year: 2027, month: 3, day: 1 })) == :mon
expect Span { from: 1, until: 3 }.overlaps(Span { from: 2, until: 9 })
expect not Span { from: 1, until: 3 }.overlaps(Span { from: 3, until: 9 })
expect not Span { from: 5, until: 5 }.overlaps(Span { from: 3, until: 9 })
