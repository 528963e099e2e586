// The routes that a crew's foreman uses.
import json { Json }
import time
import server/http { Request, Response, SignedIn }
import server/verbs { Verbs }
import /src/access
import /src/days { SentDate }
import /src/jobs { Job, Task }
import /src/state { database }

pub fn add_routes(edit router: http.Router<Text>) {
  router.read("GET /crews/:id/jobs", list)
  router.write("POST /campaigns/:id/postings/:number/paste", paste)
  router.write("POST /campaigns/:id/postings/:number/cover", cover)
}

data WhichDay is http.Query { date: SentDate? }

// A crew isn't shown prices.
data JobView {
  task: Task,
  date: time.Date,
  campaign: Text,
  number: Int,
  brand: Text,
  site: Text,
  road: Text,
  position_m: Int,
}

data JobList is Json { jobs: List<JobView> }

fn view(job: Job) -> JobView {
  JobView {
    task: job.task,
    date: days.date_of(job.task.visit(job.posting).day),
    campaign: job.key.0,
    number: job.key.1,
    brand: job.posting.brand,
    site: job.posting.site,
    road: job.posting.place.road,
    position_m: job.posting.place.position,
  }
}

fn list(caller: SignedIn<Text>, request: Request, id: Str, which: WhichDay) -> JobList {
  today = days.today(Clock.now())
  day = which.date.map(date => days.day_of(date)) else today
  database.read(request, state => {
    access.check_speaks_for(state, caller, id)
    JobList { jobs: jobs.due(state, id, day, today).map(view) }
  })
}

fn paste(caller: SignedIn<Text>, request: Request, id: Str, number: Int) -> Response {
  database.write(request, caller, (state, tx) => {
    access.check_may_report(state, caller, (id, number), :paste)
    jobs.paste(edit state, (id, number), days.today(tx.now))
    http.empty(204)
  })
}

fn cover(caller: SignedIn<Text>, request: Request, id: Str, number: Int) -> Response {
  database.write(request, caller, (state, tx) => {
    access.check_may_report(state, caller, (id, number), :cover)
    jobs.cover(edit state, (id, number), days.today(tx.now))
    http.empty(204)
  })
}
