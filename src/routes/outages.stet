// Boards that are hidden for some days while their posters stay up.
import json { Json }
import time
import server/http { Created, Reply, Request, Response }
import server/verbs { Verbs }
import /src/access { Planner }
import /src/days { date_of, SentDate, Span }
import /src/hiding
import /src/make_good
import /src/site { Code }
import /src/state { database }
import ./dates
import ./paging { Listing, Wanted }
import ./views { Summary }

pub fn add_routes(edit router: http.Router<Text>) {
  router.read("GET /outages", list)
  router.write("POST /sites/:id/outages", report)
  router.write("DELETE /sites/:id/outages/:outage", withdraw)
}

data OutageView is Json { id: Text, site: Text, first_day: time.Date, last_day: time.Date }

fn view(site: Str, id: Str, out: Span) -> OutageView {
  OutageView { id, site, first_day: date_of(out.from), last_day: date_of(out.until - 1) }
}

fn list(_: Planner, request: Request, wanted: Wanted) -> Listing<OutageView> {
  database.read(request, state => {
    rows = state.outages.all()
    page = rows.page(wanted.from, wanted.limit, ((site, id), out) => view(site, id, out))
    Listing { items: page.items, next: page.next }
  })
}

data OutageForm is Json { first_day: SentDate, last_day: SentDate }

data Reported is Json { outage: OutageView, campaigns: List<Summary> }

fn report(planner: Planner, request: Request, id: Code, form: OutageForm) -> Response {
  out = dates.sent_days(form.first_day, form.last_day)
  database.write(request, planner, (state, tx) => {
    (outage_id, today) = (tx.new_id(), days.today(tx.now))
    affected = make_good.after_outage(edit state, id, outage_id, out, today)
    campaigns = affected.map(each => views.summary(state, each, state.campaign(each), today))
    Created(Reported { outage: view(id, outage_id, out), campaigns }).respond()
  })
}

fn withdraw(planner: Planner, request: Request, id: Code, outage: Str) -> Response {
  database.write(request, planner, (state, tx) => {
    hiding.withdraw(edit state, id, outage, days.today(tx.now))
    http.empty(204)
  })
}
