// Sites that are lost, for a while or for good.
import error
import json { Json }
import time
import server/http { Created, Reply, Request, Response }
import server/verbs { Verbs }
import /src/access { Planner }
import /src/days { date_of, end_of_time, SentDate, Span }
import /src/make_good
import /src/site { Code }
import /src/state { database }
import ./dates
import ./paging { Listing, Wanted }
import ./views { Summary }

pub fn add_routes(edit router: http.Router<Text>) {
  router.read("GET /losses", list)
  router.write("POST /sites/:id/losses", report)
  router.write("DELETE /sites/:id/losses/:loss", withdraw)
}

data LossView { id: Text, site: Text, first_day: time.Date, last_day: time.Date? }
LossView is Json { writes_null = true }

fn view(site: Str, id: Str, lost: Span) -> LossView {
  last_day = if lost.until == end_of_time { none } else { some(date_of(lost.until - 1)) }
  LossView { id, site, first_day: date_of(lost.from), last_day }
}

fn list(_: Planner, request: Request, wanted: Wanted) -> Listing<LossView> {
  database.read(request, state => {
    rows = state.losses.all()
    page = rows.page(wanted.from, wanted.limit, ((site, id), lost) => view(site, id, lost))
    Listing { items: page.items, next: page.next }
  })
}

// With no last day, the site is lost for good.
data LossForm is Json { first_day: SentDate, last_day: SentDate? }

data Reported is Json { loss: LossView, campaigns: List<Summary> }

fn report(planner: Planner, request: Request, id: Code, form: LossForm) -> Response {
  lost = dates.sent_days(form.first_day, form.last_day)
  database.write(request, planner, (state, tx) => {
    (loss_id, today) = (tx.new_id(), days.today(tx.now))
    affected = make_good.after_loss(edit state, id, loss_id, lost, today)
    campaigns = affected.map(each => views.summary(state, each, state.campaign(each), today))
    Created(Reported { loss: view(id, loss_id, lost), campaigns }).respond()
  })
}

// Puts the site back on sale. Posters that the loss stopped stay stopped.
fn withdraw(planner: Planner, request: Request, id: Code, loss: Str) -> Response {
  database.write(request, planner, (state, _) => {
    if not state.losses.has((id, loss)) { fail error.not_found() }
    state.losses.remove((id, loss))
    http.empty(204)
  })
}
