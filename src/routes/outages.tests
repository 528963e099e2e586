// These follow the cases in the ticket on outages. Each begins on 1 March 2040.
import server/scenarios { TestClient, day, kill, move_clock, start }
import /src/scenes { add_person, campaign_form, crew_form, logged_in, site_form, with_server }

with scenarios

// A day's number is its date in March.
fn march(number: Int) -> Text {
  "{date_of(days.day_of(time.Date { year: 2040, month: 3, day: 1 }) + number - 1)}"
}

// `campaign` is the path of Fizz's, once that's booked.
type Agency { boss: TestClient, buyer_id: Text, campaign: Text = "" }

// It has the site a, and a crew that works every day.
fn open_agency() -> Agency {
  move_clock(day * 4_749)
  boss = logged_in("boss")
  agency = Agency { boss, buyer_id: add_person(boss, "ann", "partner") }
  for brand in ["fizz", "pop"] { _ = boss.put("/brands/{brand}", `{"category":"cola"}`) }
  every_day = `],"weekdays":["mon","tue","wed","thu","fri","sat","sun"]`
  _ = boss.put("/crews/van", crew_form(agency.buyer_id, 9).replace("]", every_day))
  agency.add_site("a", 1_000, 100)
  agency
}

fn Agency.add_site(self, id: Str, audience: Int, rate: Int) {
  form = site_form("north", 0, audience, rate).replace("high-street", id)
  expect @boss.put("/sites/{id}", form).status() == 200
}

// Asks for one board from 5 March, with a budget of 10,000. `terms` are any more of the form's
// fields.
fn Agency.form(self, brand: Str, terms: Str = "") -> Text {
  campaign_form(brand, @buyer_id, march(5), 1).replace("1000000", "10000{terms}")
}

fn with_fizz(terms: Str = "") -> Agency {
  agency = open_agency()
  id = agency.boss.post("/campaigns", agency.form("fizz", terms)).text_at("id")
  Agency { ..agency, campaign: "/campaigns/{id}" }
}

fn outage_form(first: Int, last: Int) -> Text {
  json.object().put("first_day", march(first)).put("last_day", march(last)).finish()
}

// Returns the outage's path.
fn Agency.hide_a(self, first: Int, last: Int) -> Text {
  reported = @boss.post("/sites/a/outages", outage_form(first, last))
  expect reported.status() == 201
  "/sites/a/outages/{reported.text_at("outage.id")}"
}

test "an outage is listed, even after a restart, until it's withdrawn" {
  with_server(() => {
    agency = with_fizz()
    reported = agency.boss.post("/sites/a/outages", outage_form(18, 19))
    id = reported.text_at("outage.id")
    outage = json.object().put("id", id).put("site", "a")
    expect reported.json_at("outage")
      == outage.put("first_day", "2040-03-18").put("last_day", "2040-03-19").finish()
    expect reported.json_at("campaigns") == agency.boss.get("/campaigns").json_at("items")

    kill()
    start([])
    expect agency.boss.get("/outages").json_at("items") == "[{reported.json_at("outage")}]"
    expect agency.boss.delete("/sites/b/outages/{id}").status() == 404
    expect agency.boss.delete("/sites/a/outages/{id}").status() == 204
    expect agency.boss.delete("/sites/a/outages/{id}").status() == 404
    expect agency.boss.get("/outages").int_at("items.size") == 0
    expect agency.boss.post("/sites/a/outages", outage_form(1, 4)).int_at("campaigns.size") == 0
  })
}

test "an outage needs both its days, a known site and a planner" {
  with_server(() => {
    agency = open_agency()
    for bad in [`{"first_day":"2040-03-05"}`, `{"last_day":"2040-03-05"}`, outage_form(6, 5)] {
      expect agency.boss.post("/sites/a/outages", bad).status() == 400
    }

    expect agency.boss.post("/sites/z/outages", outage_form(5, 5)).status() == 404

    (ann, outage) = (logged_in("ann"), agency.hide_a(5, 5))
    expect ann.post("/sites/a/outages", outage_form(5, 5)).status() == 403
    expect ann.get("/outages").status() == 403 and ann.delete(outage).status() == 403
  })
}
