// Booking campaigns, and looking after them.
import error
import json { Json }
import server/http { Created, Reply, Request, Response, SignedIn }
import server/saved_state { Tx }
import server/verbs { Verbs }
import /src/access { Planner }
import /src/booking
import /src/campaign { Budget, Campaign, Fortnights, GraceDays, StaggerDays, Terms }
import /src/days { SentDate }
import /src/make_good
import /src/selection { BoardCount, max_boards, Want }
import /src/site { Code, Meters }
import /src/state { database, State }
import /src/stopping
import ./paging { Listing, Wanted }
import ./privacy
import ./views { CampaignView, Summary }

pub fn add_routes(edit router: http.Router<Text>) {
  router.read("GET /campaigns", list)
  router.read("GET /campaigns/:id", show)
  router.write("POST /campaigns", book)
  router.write("POST /quotes", quote)
  router.write("POST /campaigns/:id/cancel", cancel)
  router.write("POST /campaigns/:id/make-good", make_up)
  router.write("PUT /campaigns/:id/buyer", change_buyer)
}

// Each of these two only passes its inputs on to privacy.stet, so put any new logic there.
fn list(caller: SignedIn<Text>, request: Request, wanted: Wanted) -> Listing<Summary> {
  today = days.today(Clock.now())
  database.read(request, state => privacy.list(state, caller, wanted, today))
}

fn show(caller: SignedIn<Text>, request: Request, id: Str) -> CampaignView {
  today = days.today(Clock.now())
  database.read(request, state => privacy.show(state, caller, id, today))
}

data WantForm is Json { district: Code, boards: BoardCount }

type Wants = List<WantForm>
  where are_valid(it), "must ask for 1 to 500 boards, and name each district once"

fn are_valid(wants: [WantForm]) -> Bool {
  1 <= wants.sum(want => want.boards) <= max_boards
    and Set.of(wants.map(want => want.district)).size == wants.size
}

data CampaignForm is Json {
  brand: Code,
  buyer: Text,
  start: SentDate,
  fortnights: Fortnights,
  budget_cents: Budget,
  districts: Wants,
  spacing_m: Meters = 300,
  stagger_days: StaggerDays = 3,
  grace_days: GraceDays = 14,
}

fn book(planner: Planner, request: Request, form: CampaignForm) -> Response {
  database.write(request, planner, (state, tx) => {
    Created(add_campaign(edit state, edit tx, form)).respond()
  })
}

// Shows what a booking would get now, and holds nothing.
fn quote(planner: Planner, request: Request, form: CampaignForm) -> Response {
  database.write(request, planner, (state, tx) => {
    tx.dry_run()
    http.json_of(200, add_campaign(edit state, edit tx, form))
  })
}

fn add_campaign(edit state: State, edit tx: Tx, form: CampaignForm) -> CampaignView {
  access.check_account(tx, "buyer", form.buyer)
  _ = error.check_field("brand", state.categories.get(form.brand), "isn't a known brand")
  terms = Terms {
    brand: form.brand,
    start: days.day_of(form.start),
    fortnights: form.fortnights,
    stagger_days: form.stagger_days,
    grace_days: form.grace_days,
    spacing: form.spacing_m,
    budget: form.budget_cents,
    wants: form.districts.map(want => Want { district: want.district, boards: want.boards }),
  }

  (id, campaign, today) = (tx.new_id(), Campaign { terms, buyer: form.buyer }, days.today(tx.now))
  booking.book(edit state, id, campaign, today)
  views.in_full(state, id, campaign, today)
}

fn cancel(planner: Planner, request: Request, id: Str) -> Response {
  database.write(request, planner, (state, tx) => {
    today = days.today(tx.now)
    stopping.cancel(edit state, id, today)
    http.json_of(200, views.in_full(state, id, state.campaign(id), today))
  })
}

// For days that a late crew missed, or a loss that couldn't be made up when it was reported.
fn make_up(planner: Planner, request: Request, id: Str) -> Response {
  database.write(request, planner, (state, tx) => {
    (campaign, today) = (error.found(state.campaigns.get(id)), days.today(tx.now))
    make_good.make_good(edit state, id, today)
    http.json_of(200, views.in_full(state, id, campaign, today))
  })
}

data BuyerForm is Json { buyer: Text }

// For when a buyer leaves, or the planner named the wrong one.
fn change_buyer(planner: Planner, request: Request, id: Str, form: BuyerForm) -> Response {
  database.write(request, planner, (state, tx) => {
    access.check_account(tx, "buyer", form.buyer)
    campaign = error.found(state.campaigns.get(id))
    state.campaigns.put(id, Campaign { ..campaign, buyer: form.buyer })
    http.empty(204)
  })
}
