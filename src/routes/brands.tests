import json
import tasks
import server/scenarios { Reply, TestClient, day, kill, move_clock, start }
import /src/days { Weekday }
import /src/scenes {
  add_person, campaign_form, BookingForm, CrewForm, logged_in, site_form, with_server,
}

with scenarios

test "a brand has one category, which has one spelling" {
  with_server(() => {
    boss = logged_in("boss")
    expect boss.put("/brands/fizz", `{"category":"cola"}`).status() == 200
    expect boss.put("/brands/pop", `{"category":"Cola"}`).status() == 400
    expect boss.get("/brands").json_at("items") == `[{"id":"fizz","category":"cola"}]`
  })
}

// The rest follow the cases in the ticket on correcting a category. Each begins on 1 March 2040.

// `zoom` is the path of Zoom's campaign.
type Agency { boss: TestClient, buyer_id: Text, zoom: Text = "" }

// Zoom was filed under cola by mistake, and has booked a. The site b is in sight of that.
fn open_agency() -> Agency {
  move_clock(day * 4_749)
  boss = logged_in("boss")
  var agency = Agency { boss, buyer_id: add_person(boss, "ann", "partner") }
  for (brand, category) in [("fizz", "cola"), ("vroom", "car"), ("zoom", "cola")] {
    expect agency.file(brand, category).status() == 200
  }

  crew = CrewForm {
    foreman: agency.buyer_id,
    jobs_per_day: 9,
    weekdays: some(copy Weekday.all[..]),
  }

  _ = boss.put("/crews/van", crew.body())
  agency.add_site("a", 1_000, 100)
  agency.zoom = path_of(agency.ask("/campaigns", "zoom"))
  agency.add_site("b", 800, 80, in_sight_of: "a")
  agency
}

fn Agency.file(self, brand: Str, category: Str) -> Reply {
  @boss.put("/brands/{brand}", json.object().put("category", category).finish())
}

fn Agency.correct(self) {
  reply = @file("zoom", "car")
  expect reply.status() == 200 and reply.body == `{"id":"zoom","category":"car"}`
}

fn Agency.category_of_zoom(self) -> Text { @boss.get("/brands").text_at("items.2.category") }

fn Agency.add_site(self, id: Str, audience: Int, rate: Int, in_sight_of: Str? = none) {
  form = site_form("north", 0, audience, rate, road: id)
  expect @boss.put("/sites/{id}", form).status() == 200
  if in_sight_of is some(other) {
    expect @boss.put("/sites/{id}/sightlines/{other}", "").status() == 204
  }
}

// Asks for one board for a fortnight, from that day of March.
fn Agency.ask(self, route: Str, brand: Str, first: Int = 5) -> Reply {
  form = campaign_form(brand, @buyer_id, "2040-03-{first.zero_pad(2)}", 1)
  @boss.post(
    route,
    BookingForm { ..form, budget_cents: 10_000, stagger_days: 0, grace_days: 0 }.body(),
  )
}

fn path_of(booking: Reply) -> Text { "/campaigns/{booking.text_at("id")}" }

// Moves on by that many days, and signs in again.
fn Agency.skip(edit self, count: Int) {
  move_clock(day * count)
  @boss = logged_in("boss")
}

fn Agency.report(self, campaign: Str, task: Str) {
  expect @boss.post("{campaign}/postings/1/{task}", "").status() == 204
}

fn Agency.lose_from_the_12th(self, site: Str) {
  expect @boss.post("/sites/{site}/losses", `{"first_day":"2040-03-12"}`).status() == 201
}

fn is_refused(reply: Reply, code: Str) -> Bool {
  reply.status() == 409 and reply.text_at("error") == code
}

// A campaign's postings by the days of March, its price and its missing audience.
fn outcome(shown: Reply) -> Text {
  postings = List.filled_by(shown.int_at("postings.size"), at => {
    dates = ["first_day", "last_day"].map(field => {
      Text(shown.text_at("postings.{at}.{field}").trim_prefix("2040-03-").trim_prefix("0"))
    })

    "{shown.text_at("postings.{at}.site")} {dates.join(" to ")}"
  })

  (price, missing) = (shown.int_at("price_cents"), shown.int_at("audience.missing"))
  "{postings.join(", ")}: {price} to pay, {missing} missing"
}

test "a correction frees the boards in sight for the brand's old rivals" {
  with_server(() => {
    var agency = open_agency()
    before = agency.boss.get(agency.zoom).body
    expect is_refused(agency.ask("/campaigns", "fizz"), "too_few_sites")

    agency.correct()
    expect agency.category_of_zoom() == "car" and agency.boss.get(agency.zoom).body == before
    fizz = agency.ask("/campaigns", "fizz")
    expect outcome(fizz) == "b 5 to 18: 1120 to pay, 0 missing"

    agency.skip(4)
    for campaign in [agency.zoom, path_of(fizz)] { agency.report(campaign, "paste") }
  })
}

test "a running campaign keeps its new rivals away, even after a restart" {
  with_server(() => {
    var agency = open_agency()
    agency.skip(4)
    agency.report(agency.zoom, "paste")
    agency.skip(5)
    expect agency.ask("/quotes", "vroom", 12).text_at("postings.0.site") == "b"

    agency.correct()
    kill()
    start([])
    zoom = agency.boss.get(agency.zoom)
    expect zoom.int_at("charged_cents") == 500 and zoom.int_at("price_cents") == 1_400
    expect is_refused(agency.ask("/quotes", "vroom", 12), "too_few_sites")
    expect outcome(agency.ask("/campaigns", "fizz", 12)) == "b 12 to 25: 1120 to pay, 0 missing"
  })
}

test "a category can be corrected back, and sent again" {
  with_server(() => {
    agency = open_agency()
    agency.correct()
    for _ in 0..2 {
      expect agency.file("zoom", "cola").status() == 200
      expect is_refused(agency.ask("/campaigns", "fizz"), "too_few_sites")
    }
  })
}

test "a correction starts no make-good, but a planner can ask for one" {
  with_server(() => {
    agency = open_agency()
    agency.add_site("c", 800, 80)
    fizz = path_of(agency.ask("/campaigns", "fizz"))
    agency.lose_from_the_12th("c")
    before = agency.boss.get(fizz)
    expect outcome(before) == "c 5 to 11: 560 to pay, 5600 missing"

    agency.correct()
    expect agency.boss.get(fizz).body == before.body
    expect outcome(agency.boss.post("{fizz}/make-good", ""))
      == "c 5 to 11, b 5 to 11: 1120 to pay, 0 missing"
  })
}

test "an old campaign's replacement is in the new category" {
  with_server(() => {
    agency = open_agency()
    agency.correct()
    expect agency.ask("/campaigns", "fizz").text_at("postings.0.site") == "b"
    agency.add_site("d", 1_000, 100, in_sight_of: "b")
    agency.lose_from_the_12th("a")
    expect outcome(agency.boss.get(agency.zoom)) == "a 5 to 11, d 12 to 18: 1400 to pay, 0 missing"
  })
}

test "a brand can be corrected once its campaign is over" {
  with_server(() => {
    var agency = open_agency()
    for (days, task) in [(4, "paste"), (14, "cover")] {
      agency.skip(days)
      agency.report(agency.zoom, task)
    }

    agency.skip(43)
    agency.correct()
    expect agency.boss.get(agency.zoom).int_at("charged_cents") == 1_400
  })
}

test "a brand can be corrected once its campaign is canceled" {
  with_server(() => {
    var agency = open_agency()
    expect agency.boss.post("{agency.zoom}/cancel", "").status() == 200
    agency.skip(each(0, 61))
    agency.correct()
  })
}

test "a correction needs a manager and a valid category" {
  with_server(() => {
    agency = open_agency()
    _ = add_person(agency.boss, "pat", "planner")
    for name in ["pat", "ann"] {
      expect logged_in(name).put("/brands/zoom", `{"category":"car"}`).status() == 403
    }

    expect agency.file("zoom", "Not Valid").status() == 400
    expect agency.category_of_zoom() == "cola"
  })
}

// Rivals are kept apart, even if that keeps a wrong category for a while.
test "a correction that would put rivals in sight names their boards, and changes nothing" {
  with_server(() => {
    agency = open_agency()
    vroom = path_of(agency.ask("/campaigns", "vroom"))
    refused = agency.file("zoom", "car")
    expect is_refused(refused, "rivals_in_sight") and agency.category_of_zoom() == "cola"
    expect refused.text_at("site") == "a" and refused.text_at("rival_site") == "b"

    expect agency.boss.post("{vroom}/cancel", "").status() == 200
    agency.correct()
  })
}

// A short loss would only cost Zoom a day, since it gets a again for the rest.
test "a refusal to put rivals in sight advises waiting, and that works" {
  (is_sightline, is_canceled) = (each(false, true), each(false, true))
  with_server(() => {
    var agency = open_agency()
    vroom = path_of(agency.ask("/campaigns", "vroom"))
    if is_sightline {
      expect agency.boss.delete("/sites/a/sightlines/b").status() == 204
      agency.correct()
    }

    (path, body) = if is_sightline {
      ("/sites/a/sightlines/b", "")
    } else {
      ("/brands/zoom", `{"category":"car"}`)
    }

    refused = agency.boss.put(path, body)
    expect is_refused(refused, "rivals_in_sight")
    expect refused.text_at("message").cut_text(". ").1
      == "Try again once one of the two posters is covered or dropped."

    if is_canceled {
      expect agency.boss.post("{vroom}/cancel", "").status() == 200
    } else {
      agency.skip(4)
      for campaign in [agency.zoom, vroom] {
        _ = agency.boss.post("{campaign}/postings/1/paste", "")
      }

      agency.skip(14)
      agency.report(agency.zoom, "cover")
    }

    expect agency.boss.put(path, body).status() == if is_sightline { 204 } else { 200 }
  })
}

test "when a correction and a new rival's booking come at once, just one of them gets through" {
  with_server(() => {
    agency = open_agency()
    statuses = simulate(only: [], () => tasks.map_index(2, i => {
      if i == 0 { return agency.file("zoom", "car").status() }
      agency.ask("/campaigns", "vroom").status()
    }))

    expect statuses == if agency.category_of_zoom() == "car" { [200, 409] } else { [409, 201] }
  })
}
