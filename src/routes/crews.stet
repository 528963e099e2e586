// The posting crews.
import json { Json }
import time
import server/http { Request, Response }
import server/verbs { Verbs }
import /src/access { Manager, Planner }
import /src/crew { Crew, JobsPerDay }
import /src/days { SentDate, Weekday }
import /src/inventory
import /src/site { Code }
import /src/state { database }
import ./paging { Listing, Wanted }

pub fn add_routes(edit router: http.Router<Text>) {
  router.read("GET /crews", list)
  router.write("PUT /crews/:id", save)
}

type Districts = List<Code> where 1 <= it.size <= 200
type Weekdays = List<Weekday> where it.size <= 7
type DaysOff = List<SentDate> where it.size <= 400

data CrewForm is Json {
  foreman: Text,
  districts: Districts,
  jobs_per_day: JobsPerDay,
  weekdays: Weekdays = [:mon, :tue, :wed, :thu, :fri],
  days_off: DaysOff = [],
}

data CrewView is Json {
  id: Text,
  foreman: Text,
  districts: List<Code>,
  jobs_per_day: Int,
  weekdays: List<Weekday>,
  days_off: List<time.Date>,
}

fn view(id: Str, crew: Crew) -> CrewView {
  Crew { foreman, districts, jobs_per_day, weekdays, days_off } = crew
  CrewView { id, foreman, districts, jobs_per_day, weekdays, days_off: days_off.map(days.date_of) }
}

fn list(_: Planner, request: Request, wanted: Wanted) -> Listing<CrewView> {
  database.read(request, state => {
    page = state.crews.all().page(wanted.from, wanted.limit, (id, crew) => view(id, crew))
    Listing { items: page.items, next: page.next }
  })
}

fn save(manager: Manager, request: Request, id: Code, form: CrewForm) -> Response {
  database.write(request, manager.caller, (state, tx) => {
    access.check_account(tx, "foreman", form.foreman)
    crew = Crew {
      foreman: form.foreman,
      districts: Set.of(form.districts).keys(),
      jobs_per_day: form.jobs_per_day,
      weekdays: form.weekdays,
      days_off: form.days_off.map(date => days.day_of(date)),
    }

    inventory.save_crew(edit state, id, crew, days.today(tx.now))
    http.json_of(200, view(id, crew))
  })
}
