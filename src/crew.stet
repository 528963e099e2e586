// A crew pastes posters, and covers them when their days are over. Each of those is one job.
import ./days { Day, Weekday }
import ./site { Code }

pub type JobsPerDay = Int where 0 <= it <= 1_000

pub data Crew {
  foreman: Text,  // the account that reports this crew's jobs
  districts: List<Code>,
  jobs_per_day: JobsPerDay,
  weekdays: List<Weekday>,
  days_off: List<Day> = [],
}

// How many jobs the crew can do on that day.
pub fn Crew.capacity(self, day: Day) -> JobsPerDay {
  claim result <= @jobs_per_day
  claim if @days_off.has(day) or not @weekdays.has(days.weekday_of(day)) { result == 0 }

  jobs_on(day, @jobs_per_day, @weekdays, @days_off)
}

// When a crew works and how much, for a search that has no need of the rest of it.
pub type Hours { jobs_per_day: JobsPerDay, weekdays: List<Weekday>, days_off: List<Day> }

pub fn Crew.hours(self) -> Hours {
  claim every day: Day { result.capacity(day) == @capacity(day) }

  Hours { jobs_per_day: @jobs_per_day, weekdays: @weekdays, days_off: @days_off }
}

pub fn Hours.capacity(self, day: Day) -> JobsPerDay {
  jobs_on(day, @jobs_per_day, @weekdays, @days_off)
}

fn jobs_on(day: Day, jobs_per_day: JobsPerDay, weekdays: [Weekday], days_off: [Day]) -> JobsPerDay {
  is_working = weekdays.has(days.weekday_of(day)) and not days_off.has(day)
  if is_working { jobs_per_day } else { 0 }
}

test "a crew works on its weekdays, apart from its days off" {
  monday = 4
  crew = Crew { foreman: "", districts: [], jobs_per_day: 3, weekdays: [:mon], days_off: [11] }
  expect crew.capacity(monday) == 3 and crew.capacity(monday + 14) == 3
  expect crew.capacity(monday + 1) == 0 and crew.capacity(monday + 7) == 0
}
