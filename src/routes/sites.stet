// The agency's sites, and which of them can be seen together.
import json { Json }
import server/http { Request, Response }
import server/verbs { Verbs }
import /src/access { Manager, Planner }
import /src/days
import /src/inventory
import /src/site { Code, DailyAudience, DailyRate, Meters, Place, Site }
import /src/state { database, State }
import ./paging { Listing, Wanted }

pub fn add_routes(edit router: http.Router<Text>) {
  router.read("GET /sites", list)
  router.write("PUT /sites/:id", save)
  router.write("PUT /sites/:id/sightlines/:other", add_sightline)
  router.write("DELETE /sites/:id/sightlines/:other", remove_sightline)
}

data SiteForm is Json {
  district: Code,
  road: Code,
  position_m: Meters,
  daily_audience: DailyAudience,
  daily_rate_cents: DailyRate,
}

data SiteView is Json {
  id: Text,
  district: Text,
  road: Text,
  position_m: Int,
  daily_audience: Int,
  daily_rate_cents: Int,
  in_sight_of: List<Text>,
}

fn view(state: State, id: Str, site: Site) -> SiteView {
  SiteView {
    id,
    district: site.place.district,
    road: site.place.road,
    position_m: site.place.position,
    daily_audience: site.audience,
    daily_rate_cents: site.rate,
    in_sight_of: state.in_sight_of(id),
  }
}

fn list(_: Planner, request: Request, wanted: Wanted) -> Listing<SiteView> {
  database.read(request, state => {
    page = state.sites.all().page(wanted.from, wanted.limit, (id, site) => view(state, id, site))
    Listing { items: page.items, next: page.next }
  })
}

fn save(manager: Manager, request: Request, id: Code, form: SiteForm) -> Response {
  database.write(request, manager.caller, (state, tx) => {
    place = Place { district: form.district, road: form.road, position: form.position_m }
    site = Site { place, audience: form.daily_audience, rate: form.daily_rate_cents }
    inventory.save_site(edit state, id, site, days.today(tx.now))
    http.json_of(200, view(state, id, site))
  })
}

fn add_sightline(manager: Manager, request: Request, id: Code, other: Code) -> Response {
  database.write(request, manager.caller, (state, tx) => {
    inventory.add_sightline(edit state, id, other, days.today(tx.now))
    http.empty(204)
  })
}

fn remove_sightline(manager: Manager, request: Request, id: Code, other: Code) -> Response {
  database.write(request, manager.caller, (state, _) => {
    inventory.remove_sightline(edit state, id, other)
    http.empty(204)
  })
}
