// These follow the cases in the ticket on outages. Each begins on 1 March 2040.
import tasks
import server/scenarios { TestClient, day, kill, move_clock, start }
import /src/days { date_of, Weekday }
import /src/scenes {
  add_person, campaign_form, BookingForm, CrewForm, logged_in, site_form, with_server,
}

with scenarios

// A day's number is its date in March.
fn march(number: Int) -> Text {
  "{date_of(days.day_of(time.Date { year: 2040, month: 3, day: 1 }) + number - 1)}"
}

// `campaign` is the path of Fizz's, once that's booked.
type Agency { boss: TestClient, buyer_id: Text, campaign: Text = "" }

// It has the site a, and a crew that works every day.
fn open_agency() -> Agency {
  move_clock(day * 4_749)
  boss = logged_in("boss")
  agency = Agency { boss, buyer_id: add_person(boss, "ann", "partner") }
  for brand in ["fizz", "pop"] { _ = boss.put("/brands/{brand}", `{"category":"cola"}`) }
  crew = CrewForm {
    foreman: agency.buyer_id,
    jobs_per_day: 9,
    weekdays: some(copy Weekday.all[..]),
  }

  _ = boss.put("/crews/van", crew.body())
  agency.add_site("a", 1_000, 100)
  agency
}

fn Agency.add_site(self, id: Str, audience: Int, rate: Int) {
  form = site_form("north", 0, audience, rate, road: id)
  expect @boss.put("/sites/{id}", form).status() == 200
}

// Asks for one board from 5 March, with a budget of 10,000. Given days of grace, it has no stagger.
fn Agency.form(self, brand: Str, grace_days: Int? = none) -> Text {
  form = campaign_form(brand, @buyer_id, march(5), 1)
  BookingForm {
    ..form,
    budget_cents: 10_000,
    stagger_days: grace_days.map(_ => 0),
    grace_days,
  }.body()
}

fn with_fizz(grace_days: Int? = none) -> Agency {
  agency = open_agency()
  id = agency.boss.post("/campaigns", agency.form("fizz", grace_days)).text_at("id")
  Agency { ..agency, campaign: "/campaigns/{id}" }
}

fn outage_form(first: Int, last: Int) -> Text {
  json.object().put("first_day", march(first)).put("last_day", march(last)).finish()
}

// Returns the outage's path.
fn Agency.hide_a(self, first: Int, last: Int) -> Text {
  reported = @boss.post("/sites/a/outages", outage_form(first, last))
  expect reported.status() == 201
  "/sites/a/outages/{reported.text_at("outage.id")}"
}

// Moves on by that many days, and signs in again.
fn Agency.skip(edit self, count: Int) {
  move_clock(day * count)
  @boss = logged_in("boss")
}

fn Agency.report(self, task: Str, number: Int = 1) {
  expect @boss.post("{@campaign}/postings/{number}/{task}", "").status() == 204
}

// Those fields of Fizz's campaign.
fn Agency.figures(self, fields: [Str]) -> List<Int> {
  shown = @boss.get(@campaign)
  fields.map(field => shown.int_at(field))
}

// Each of Fizz's postings, by the days of the month.
fn Agency.plan(self) -> List<Text> {
  shown = @boss.get(@campaign)
  List.filled_by(shown.int_at("postings.size"), at => {
    site = shown.text_at("postings.{at}.site")
    if shown.text_at("postings.{at}.stage") == "dropped" { return "{site} dropped" }
    dates = ["first_day", "last_day", "cover.date"].map(field => {
      Text(shown.text_at("postings.{at}.{field}").trim_prefix("2040-03-").trim_prefix("0"))
    })

    "{site} {dates[0]} to {dates[1]}, {shown.int_at("postings.{at}.days_out")} out, cover {dates[2]}"
  })
}

test "an outage is listed, even after a restart, until it's withdrawn" {
  with_server(() => {
    agency = with_fizz()
    reported = agency.boss.post("/sites/a/outages", outage_form(18, 19))
    id = reported.text_at("outage.id")
    outage = json.object().put("id", id).put("site", "a")
    expect reported.json_at("outage")
      == outage.put("first_day", "2040-03-18").put("last_day", "2040-03-19").finish()
    expect reported.json_at("campaigns") == agency.boss.get("/campaigns").json_at("items")

    kill()
    start([])
    expect agency.boss.get("/outages").json_at("items") == "[{reported.json_at("outage")}]"
    expect agency.boss.delete("/sites/b/outages/{id}").status() == 404
    expect agency.boss.delete("/sites/a/outages/{id}").status() == 204
    expect agency.boss.delete("/sites/a/outages/{id}").status() == 404
    expect agency.boss.get("/outages").int_at("items.size") == 0
    expect agency.boss.post("/sites/a/outages", outage_form(1, 4)).int_at("campaigns.size") == 0
  })
}

test "an outage needs both its days, a known site and a planner" {
  with_server(() => {
    agency = open_agency()
    for bad in [`{"first_day":"2040-03-05"}`, `{"last_day":"2040-03-05"}`, outage_form(6, 5)] {
      expect agency.boss.post("/sites/a/outages", bad).status() == 400
    }

    expect agency.boss.post("/sites/z/outages", outage_form(5, 5)).status() == 404

    (ann, outage) = (logged_in("ann"), agency.hide_a(5, 5))
    expect ann.post("/sites/a/outages", outage_form(5, 5)).status() == 403
    expect ann.get("/outages").status() == 403 and ann.delete(outage).status() == 403
  })
}

test "an outage comes off a finished campaign's bill until it's withdrawn" {
  with_server(() => {
    var agency = with_fizz()
    agency.skip(4)
    agency.report("paste")
    agency.skip(14)
    agency.report("cover")
    agency.skip(43)
    outage = agency.hide_a(10, 10)
    fields = ["price_cents", "charged_cents", "audience.missing", "audience.promised"]
    expect agency.figures(fields) == [1_300, 1_300, 1_000, 14_000]
    expect agency.boss.delete(outage).status() == 204
    expect agency.figures(fields) == [1_400, 1_400, 0, 14_000]
  })
}

test "an outage comes off a canceled campaign's bill, and isn't made good" {
  with_server(() => {
    var agency = with_fizz()
    agency.skip(4)
    agency.report("paste")
    agency.skip(5)
    expect agency.boss.post("{agency.campaign}/cancel", "").int_at("charged_cents") == 500
    reported = agency.boss.post("/sites/a/outages", outage_form(7, 12))
    expect reported.int_at("campaigns.0.charged_cents") == 200
    expect agency.plan() == ["a 5 to 9, 3 out, cover 11"]
  })
}

test "a hidden poster is pasted and covered as it was booked, and keeps rivals out of sight" {
  with_server(() => {
    var agency = with_fizz(grace_days: 0)
    _ = agency.hide_a(5, 18)
    expect agency.figures(["price_cents", "audience.missing"]) == [0, 14_000]

    agency.add_site("b", 1_000, 100)
    expect agency.boss.put("/sites/a/sightlines/b", "").status() == 204
    refused = agency.boss.post("/campaigns", agency.form("pop"))
    expect refused.status() == 409 and refused.text_at("error") == "too_few_sites"

    for (count, task) in [(4, "paste"), (14, "cover")] {
      agency.skip(count)
      expect agency.boss.get("/crews/van/jobs").text_at("jobs.0.task") == task
      agency.report(task)
    }

    expect agency.plan() == ["a 5 to 18, 14 out, cover 19"]
    expect agency.figures(["charged_cents", "postings.0.days_charged"]) == [0, 0]
  })
}

test "a booking or a quote takes no day that's in an outage" {
  (dark, expected) = each((6, "a 7 to 20, 0 out, cover 21"), (10, "b 5 to 18, 0 out, cover 19"))
  with_server(() => {
    var agency = open_agency()
    agency.add_site("b", 500, 50)
    _ = agency.hide_a(dark, dark)
    quoted = agency.boss.post("/quotes", agency.form("fizz"))
    booked = agency.boss.post("/campaigns", agency.form("fizz"))
    agency.campaign = "/campaigns/{booked.text_at("id")}"
    expect agency.plan() == [expected] and quoted.json_at("postings") == booked.json_at("postings")
  })
}

const totals = ["price_cents", "audience.expected", "audience.missing"]

test "past days out are made up at the end of the run, once each, and given back if they're withdrawn" {
  with_server(() => {
    var agency = with_fizz()
    agency.skip(4)
    agency.report("paste")
    agency.skip(5)
    so_far = ["postings.0.days_charged", "charged_cents"]
    first = agency.hide_a(7, 8)
    expect agency.plan() == ["a 5 to 20, 2 out, cover 21"]
    expect agency.figures(so_far) == [3, 300] and agency.figures(totals) == [1_400, 14_000, 0]
    second = agency.hide_a(8, 9)
    expect agency.plan() == ["a 5 to 21, 3 out, cover 22"]
    expect agency.figures(so_far) == [2, 200] and agency.figures(totals) == [1_400, 14_000, 0]

    kill()
    start([])
    expect agency.boss.delete(first).status() == 204
    expect agency.plan() == ["a 5 to 20, 2 out, cover 21"]
    expect agency.boss.delete(second).status() == 204
    expect agency.plan() == ["a 5 to 18, 0 out, cover 19"]
    expect agency.figures(so_far) == [5, 500] and agency.figures(totals) == [1_400, 14_000, 0]
    expect agency.boss.get("/outages").int_at("items.size") == 0
    expect [first, second].all(outage => agency.boss.delete(outage).status() == 404)
  })
}

test "a cheaper site stands in while a board is out, and is dropped if that's withdrawn at once" {
  with_server(() => {
    agency = with_fizz()
    agency.add_site("b", 1_000, 90)
    outage = agency.hide_a(12, 14)
    expect agency.plan() == ["a 5 to 18, 3 out, cover 19", "b 12 to 14, 0 out, cover 15"]
    expect agency.figures(totals) == [1_370, 14_000, 0]

    expect agency.boss.delete(outage).status() == 204
    expect agency.plan() == ["a 5 to 18, 0 out, cover 19", "b dropped"]
    expect agency.figures(totals) == [1_400, 14_000, 0]
    for date in [march(12), march(15)] {
      expect agency.boss.get("/crews/van/jobs?date={date}").int_at("jobs.size") == 0
    }
  })
}

test "a replacement keeps the day that has begun when its outage is withdrawn" {
  is_pasted = each(true, false)
  with_server(() => {
    var agency = with_fizz()
    agency.add_site("b", 1_000, 90)
    outage = agency.hide_a(12, 14)
    agency.skip(4)
    agency.report("paste")
    agency.skip(7)
    if is_pasted { agency.report("paste", 2) }
    expect agency.boss.delete(outage).status() == 204
    expect agency.plan() == ["a 5 to 18, 0 out, cover 19", "b 12 to 12, 0 out, cover 13"]
    expect agency.figures(totals) == [1_490, 15_000, 0]
  })
}

test "a poster stays up through an outage, if there are days to be had after it" {
  (grace_days, plan, figures) = each(
    (none, "a 5 to 22, 4 out, cover 23", [1_400, 14_000, 0]),
    (some(2), "a 5 to 18, 2 out, cover 19", [1_200, 12_000, 2_000]),
  )
  with_server(() => {
    agency = with_fizz(grace_days)
    _ = agency.hide_a(17, 20)
    expect agency.plan() == [plan] and agency.figures(totals) == figures
  })
}

test "an outage's dates are corrected by reporting the right ones and withdrawing the old" {
  with_server(() => {
    agency = with_fizz(grace_days: 0)
    agency.add_site("e", 600, 60)
    agency.add_site("g", 400, 48)
    wrong = agency.hide_a(17, 18)
    expect agency.plan()[1..] == ["e 17 to 18, 0 out, cover 19", "g 17 to 18, 0 out, cover 19"]
    expect agency.figures(totals) == [1_416, 14_000, 0]

    before = agency.boss.get(agency.campaign).body
    _ = agency.hide_a(18, 18)
    expect agency.boss.get(agency.campaign).body == before

    expect agency.boss.delete(wrong).status() == 204
    expect agency.plan()[1..] == ["e 17 to 18, 0 out, cover 19", "g dropped"]
    expect agency.figures(totals) == [1_420, 14_200, 0]
  })
}

test "when planners withdraw one outage and report another at once, the buyer gets what was promised" {
  with_server(() => {
    agency = with_fizz()
    wrong = agency.hide_a(7, 9)
    statuses = simulate(only: [], () => tasks.map_index(3, i => {
      if i < 2 { return agency.boss.delete(wrong).status() }
      agency.boss.post("/sites/a/outages", outage_form(9, 10)).status()
    }))

    expect statuses.sorted() == [201, 204, 404]
    expect agency.plan() == ["a 5 to 20, 2 out, cover 21"]
    expect agency.figures(totals) == [1_400, 14_000, 0]
  })
}
