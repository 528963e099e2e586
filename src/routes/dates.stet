// How a run of days is sent, for a loss or an outage.
import error
import /src/days { day_of, end_of_time, SentDate, Span }

// With no last day, it never ends.
pub fn sent_days(first_day: SentDate, last_day: SentDate?) -> Span {
  from = day_of(first_day)
  until = if last_day is some(last) { day_of(last) + 1 } else { end_of_time }
  if until <= from {
    fail error.with_field(error.bad_request("It ends before it begins."), "last_day")
  }

  Span { from, until }
}
