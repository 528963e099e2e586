// Which of a district's crews has room for another job, day by day.
import ./crew { Crew }
import ./days { Day, Span }
import ./diary { max_cover_wait }
import ./posting { Visit }
import ./state { State }

// A crew with room for another job in one district, for each day that has one.
pub type Rota { crews: List<(Text, Crew)>, free: Map<Int, Text> = Map() }

// Local crews come first, to save the ones that other districts may need.
fn crews_for(state: State, district: Str) -> List<(Text, Crew)> {
  crews = state.crews.all_with_key(it => it.district, district).to_list()
  crews.sorted_by(((_, crew)) => crew.districts.size)
}

pub fn Rota.new(state: State, district: Str, days: Span) -> Rota {
  var rota = Rota { crews: crews_for(state, district) }
  for day in days.from..=(days.until + max_cover_wait) { rota.look_up(state, day) }
  rota
}

// For a booking, which makes each district's rota many times. Reading a crew that serves hundreds
// of districts would be most of that work, so this keeps only how many it serves.
pub type Roster { crews: Map<Text, (Int, Crew)> = Map() }

pub fn Roster.new(state: State) -> Roster {
  var roster = Roster {}
  for row in state.crews.all() {
    crew = row.value()
    roster.crews[row.key()] = (crew.districts.size, Crew { ..crew, districts: [] })
  }

  roster
}

// The crews are in the same order as a new rota's, but no day has been looked up yet.
pub fn Roster.blank_rota(self, state: State, district: Str) -> Rota {
  ids = state.crews.all_with_key(it => it.district, district).keys()
  Rota { crews: ids.sorted_by(id => @crews[id].0).map(id => (id, @crews[id].1)) }
}

// Call this again for a day once a job has been booked on it.
pub fn Rota.look_up(edit self, state: State, day: Day) {
  for (id, crew) in @crews {
    capacity = crew.capacity(day)
    if capacity > 0 and state.jobs_booked(Visit { day, crew: id }) < capacity {
      @free[day] = id
      return
    }
  }

  _ = @free.swap_remove(day)
}

// Whether the district's crews can do that many more jobs between them.
pub fn Rota.has_room(self, state: State, day: Day, jobs: Int) -> Bool {
  if not @free.has(day) { return false }
  var room = 0
  for (id, crew) in @crews {
    room += max(crew.capacity(day) - state.jobs_booked(Visit { day, crew: id }), 0)
    if room >= jobs { return true }
  }

  false
}

pub fn Rota.visit_on(self, day: Day) -> Visit? { Visit { day, crew: try @free.get(day) } }

// A visit that's being moved can stay where it is, even if its crew is now full.
pub fn Rota.with_visit(take self, visit: Visit) -> Rota {
  @free[visit.day] = visit.crew
  self
}

pub fn Rota.first_visit(self, days: Span) -> Visit? {
  claim if result is some(visit) { days.has(visit.day) }

  for day in days.from..days.until {
    if @visit_on(day) is some(visit) { return visit }
  }

  none
}

// The same as a new rota's `first_visit`, but it looks no further than the day that it finds.
// Withdrawing an outage can bring thousands of covers forward by a year.
pub fn first_free_visit(state: State, district: Str, days: Span) -> Visit? {
  claim if result is some(visit) { days.has(visit.day) }

  var rota = Rota { crews: crews_for(state, district) }
  for day in days.from..days.until {
    rota.look_up(state, day)
    if rota.visit_on(day) is some(visit) { return visit }
  }

  none
}
