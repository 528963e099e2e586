// Which of a district's crews has room for another job, day by day.
import ./crew { Hours }
import ./days { Day, Span }
import ./posting { Visit }
import ./state { State }

// What a rota needs of a crew. A crew can serve hundreds of districts, so this has only how many.
data Member { id: Text, district_count: Int, hours: Hours }

fn read_member(state: State, id: Str) -> Member {
  state.crews.read(id, crew => Member {
    id,
    district_count: crew.districts.size,
    hours: crew.hours(),
  }) else panic("the id came from the table")
}

// Crews that have been read ahead, which changes nothing but the speed. A booking makes each
// district's rota many times, and reading the crews would be most of that work.
pub type Roster { members: Map<Text, Member> = Map() }

pub fn Roster.new(state: State) -> Roster {
  Roster { members: Map.of(state.crews.all().keys(), id => (id, read_member(state, id))) }
}

// Local crews come first, to save the ones that other districts may need.
fn crews_in(state: State, district: Str, roster: Roster = Roster {}) -> List<Member> {
  ids = state.crews.all_with_key(it => it.district, district).keys()
  var crews = ids.map(id => roster.members.get(id) else read_member(state, id))
  crews.sort_by_int(each => each.district_count)
  crews
}

fn Member.room(self, state: State, day: Day) -> Int {
  capacity = @hours.capacity(day)
  if capacity == 0 {
    0
  } else {
    max(capacity - state.jobs_booked(Visit { day, crew: @id }), 0)
  }
}

fn first_with_room(crews: [Member], state: State, day: Day) -> Text? {
  crews.first_where(each => each.room(state, day) > 0)?.id
}

// A rota answers only for the days that it was made for, and panics if it's asked about another.
// `free` has each of those days, with the crew that would get its next job, or none if all are
// full.
pub type Rota { crews: List<Member>, free: Map<Int, Text?> = Map() }

pub fn Rota.new(state: State, district: Str, spans: [Span], roster: Roster = Roster {}) -> Rota {
  var rota = Rota { crews: crews_in(state, district, roster) }
  for days in spans {
    for day in days.from..days.until { rota.refresh(state, day) }
  }

  rota
}

// Call this once a job has been booked on that day, or moved from it.
pub fn Rota.refresh(edit self, state: State, day: Day) {
  @free[day] = first_with_room(@crews, state, day)
}

pub fn Rota.visit_on(self, day: Day) -> Visit? {
  require @free.has(day)

  Visit { day, crew: try @free[day] }
}

// Whether the district's crews can do that many more jobs between them.
pub fn Rota.has_room(self, state: State, day: Day, jobs: Int) -> Bool {
  if @visit_on(day) is none { return false }
  var room = 0
  for member in @crews {
    room += member.room(state, day)
    if room >= jobs { return true }
  }

  false
}

// A visit that's being moved can stay where it is, even if its crew is now full.
pub fn Rota.with_visit(take self, visit: Visit) -> Rota {
  @free[visit.day] = some(visit.crew)
  self
}

pub fn Rota.first_visit(self, days: Span) -> Visit? {
  claim if result is some(visit) { days.has(visit.day) }

  for day in days.from..days.until {
    if @visit_on(day) is some(visit) { return visit }
  }

  none
}

// The same as a new rota's `first_visit`, but it looks no further than the day that it finds.
// Withdrawing an outage can bring thousands of covers forward by a year.
pub fn first_free_visit(state: State, district: Str, days: Span) -> Visit? {
  claim if result is some(visit) { days.has(visit.day) }

  crews = crews_in(state, district)
  for day in days.from..days.until {
    if first_with_room(crews, state, day) is some(crew) { return Visit { day, crew } }
  }

  none
}
