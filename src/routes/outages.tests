import json
import tasks
import server/scenarios { kill, start }
import /src/march { Agency, date, days_form, no_slack, Order }
import /src/scenes { logged_in, with_server }

with scenarios

fn with_site_a() -> Agency {
  agency = march.open_agency()
  agency.add_site("a", 1_000, 100)
  agency
}

// Fizz has booked a. Also returns its campaign.
fn with_fizz(order: Order = Order {}) -> (Agency, Text) {
  agency = with_site_a()
  (agency, agency.book(order))
}

test "an outage is listed, even after a restart, until it's withdrawn" {
  with_server(() => {
    (agency, _) = with_fizz()
    reported = agency.boss.post("/sites/a/outages", days_form(18, 19))
    id = reported.text_at("outage.id")
    outage = json.object().put("id", id).put("site", "a")
    expect reported.json_at("outage")
      == outage.put("first_day", "2040-03-18").put("last_day", "2040-03-19").finish()
    expect reported.json_at("campaigns") == agency.boss.get("/campaigns").json_at("items")

    kill()
    start([])
    expect agency.boss.get("/outages").json_at("items") == "[{reported.json_at("outage")}]"
    expect agency.boss.delete("/sites/b/outages/{id}").status() == 404
    expect agency.boss.delete("/sites/a/outages/{id}").status() == 204
    expect agency.boss.delete("/sites/a/outages/{id}").status() == 404
    expect agency.boss.get("/outages").int_at("items.size") == 0
    expect agency.boss.post("/sites/a/outages", days_form(1, 4)).int_at("campaigns.size") == 0
  })
}

test "an outage needs both its days, a known site and a planner" {
  with_server(() => {
    agency = with_site_a()
    for bad in [`{"first_day":"2040-03-05"}`, `{"last_day":"2040-03-05"}`, days_form(6, 5)] {
      expect agency.boss.post("/sites/a/outages", bad).status() == 400
    }

    expect agency.boss.post("/sites/z/outages", days_form(5, 5)).status() == 404

    (ann, outage) = (logged_in("ann"), agency.hide("a", 5, 5))
    expect ann.post("/sites/a/outages", days_form(5, 5)).status() == 403
    expect ann.get("/outages").status() == 403 and ann.delete(outage).status() == 403
  })
}

test "an outage comes off a finished campaign's bill until it's withdrawn" {
  with_server(() => {
    var (agency, fizz) = with_fizz()
    agency.skip(4)
    agency.report(fizz, "paste")
    agency.skip(14)
    agency.report(fizz, "cover")
    agency.skip(43)
    outage = agency.hide("a", 10, 10)
    fields = ["price_cents", "charged_cents", "audience.missing", "audience.promised"]
    expect agency.figures(fizz, fields) == [1_300, 1_300, 1_000, 14_000]
    expect agency.boss.delete(outage).status() == 204
    expect agency.figures(fizz, fields) == [1_400, 1_400, 0, 14_000]
  })
}

test "an outage comes off a canceled campaign's bill, and isn't made good" {
  with_server(() => {
    var (agency, fizz) = with_fizz()
    agency.skip(4)
    agency.report(fizz, "paste")
    agency.skip(5)
    expect agency.boss.post("{fizz}/cancel", "").int_at("charged_cents") == 500
    reported = agency.boss.post("/sites/a/outages", days_form(7, 12))
    expect reported.int_at("campaigns.0.charged_cents") == 200
    expect agency.plan(fizz) == ["a 5 to 9, 3 out, cover 11"]
  })
}

test "a hidden poster is pasted and covered as it was booked, and keeps rivals out of sight" {
  with_server(() => {
    var (agency, fizz) = with_fizz(no_slack)
    _ = agency.hide("a", 5, 18)
    expect agency.figures(fizz, ["price_cents", "audience.missing"]) == [0, 14_000]

    agency.add_site("b", 1_000, 100)
    expect agency.boss.put("/sites/a/sightlines/b", "").status() == 204
    refused = agency.ask(Order { brand: "pop" })
    expect march.is_refused(refused, "too_few_sites")

    for (count, task) in [(4, "paste"), (14, "cover")] {
      agency.skip(count)
      expect agency.boss.get("/crews/van/jobs").text_at("jobs.0.task") == task
      agency.report(fizz, task)
    }

    expect agency.plan(fizz) == ["a 5 to 18, 14 out, cover 19"]
    expect agency.figures(fizz, ["charged_cents", "postings.0.days_charged"]) == [0, 0]
  })
}

test "a booking or a quote takes no day that's in an outage" {
  (dark, expected) = each((6, "a 7 to 20, 0 out, cover 21"), (10, "b 5 to 18, 0 out, cover 19"))
  with_server(() => {
    agency = with_site_a()
    agency.add_site("b", 500, 50)
    _ = agency.hide("a", dark, dark)
    quoted = agency.quote(Order {})
    booked = agency.ask(Order {})
    fizz = march.path_of(booked)
    expect agency.plan(fizz) == [expected]
      and quoted.json_at("postings") == booked.json_at("postings")
  })
}

const totals = ["price_cents", "audience.expected", "audience.missing"]

test "past days out are made up at the end of the run, once each, and given back if they're withdrawn" {
  with_server(() => {
    var (agency, fizz) = with_fizz()
    agency.skip(4)
    agency.report(fizz, "paste")
    agency.skip(5)
    so_far = ["postings.0.days_charged", "charged_cents"]
    first = agency.hide("a", 7, 8)
    expect agency.plan(fizz) == ["a 5 to 20, 2 out, cover 21"]
    expect agency.figures(fizz, so_far) == [3, 300]
      and agency.figures(fizz, totals) == [1_400, 14_000, 0]
    second = agency.hide("a", 8, 9)
    expect agency.plan(fizz) == ["a 5 to 21, 3 out, cover 22"]
    expect agency.figures(fizz, so_far) == [2, 200]
      and agency.figures(fizz, totals) == [1_400, 14_000, 0]

    kill()
    start([])
    expect agency.boss.delete(first).status() == 204
    expect agency.plan(fizz) == ["a 5 to 20, 2 out, cover 21"]
    expect agency.boss.delete(second).status() == 204
    expect agency.plan(fizz) == ["a 5 to 18, 0 out, cover 19"]
    expect agency.figures(fizz, so_far) == [5, 500]
      and agency.figures(fizz, totals) == [1_400, 14_000, 0]
    expect agency.boss.get("/outages").int_at("items.size") == 0
    expect [first, second].all(outage => agency.boss.delete(outage).status() == 404)
  })
}

test "a cheaper site stands in while a board is out, and is dropped if that's withdrawn at once" {
  with_server(() => {
    (agency, fizz) = with_fizz()
    agency.add_site("b", 1_000, 90)
    outage = agency.hide("a", 12, 14)
    expect agency.plan(fizz) == ["a 5 to 18, 3 out, cover 19", "b 12 to 14, 0 out, cover 15"]
    expect agency.figures(fizz, totals) == [1_370, 14_000, 0]

    expect agency.boss.delete(outage).status() == 204
    expect agency.plan(fizz) == ["a 5 to 18, 0 out, cover 19", "b dropped"]
    expect agency.figures(fizz, totals) == [1_400, 14_000, 0]
    for day in [12, 15] {
      expect agency.boss.get("/crews/van/jobs?date={date(day)}").int_at("jobs.size") == 0
    }
  })
}

test "a replacement keeps the day that has begun when its outage is withdrawn" {
  is_pasted = each(true, false)
  with_server(() => {
    var (agency, fizz) = with_fizz()
    agency.add_site("b", 1_000, 90)
    outage = agency.hide("a", 12, 14)
    agency.skip(4)
    agency.report(fizz, "paste")
    agency.skip(7)
    if is_pasted { agency.report(fizz, "paste", 2) }
    expect agency.boss.delete(outage).status() == 204
    expect agency.plan(fizz) == ["a 5 to 18, 0 out, cover 19", "b 12 to 12, 0 out, cover 13"]
    expect agency.figures(fizz, totals) == [1_490, 15_000, 0]
  })
}

test "a poster stays up through an outage, if there are days to be had after it" {
  (order, plan, figures) = each(
    (Order {}, "a 5 to 22, 4 out, cover 23", [1_400, 14_000, 0]),
    (Order { stagger: 0, grace: 2 }, "a 5 to 18, 2 out, cover 19", [1_200, 12_000, 2_000]),
  )
  with_server(() => {
    (agency, fizz) = with_fizz(order)
    _ = agency.hide("a", 17, 20)
    expect agency.plan(fizz) == [plan] and agency.figures(fizz, totals) == figures
  })
}

test "an outage's dates are corrected by reporting the right ones and withdrawing the old" {
  with_server(() => {
    (agency, fizz) = with_fizz(no_slack)
    agency.add_site("e", 600, 60)
    agency.add_site("g", 400, 48)
    wrong = agency.hide("a", 17, 18)
    expect agency.plan(fizz)[1..] == ["e 17 to 18, 0 out, cover 19", "g 17 to 18, 0 out, cover 19"]
    expect agency.figures(fizz, totals) == [1_416, 14_000, 0]

    before = agency.boss.get(fizz).body
    _ = agency.hide("a", 18, 18)
    expect agency.boss.get(fizz).body == before

    expect agency.boss.delete(wrong).status() == 204
    expect agency.plan(fizz)[1..] == ["e 17 to 18, 0 out, cover 19", "g dropped"]
    expect agency.figures(fizz, totals) == [1_420, 14_200, 0]
  })
}

test "when planners withdraw one outage and report another at once, the buyer gets what was promised" {
  with_server(() => {
    (agency, fizz) = with_fizz()
    wrong = agency.hide("a", 7, 9)
    statuses = simulate(only: [], () => tasks.map_index(3, i => {
      if i < 2 { return agency.boss.delete(wrong).status() }
      agency.boss.post("/sites/a/outages", days_form(9, 10)).status()
    }))

    expect statuses.sorted() == [201, 204, 404]
    expect agency.plan(fizz) == ["a 5 to 20, 2 out, cover 21"]
    expect agency.figures(fizz, totals) == [1_400, 14_000, 0]
  })
}

test "days that ran on to reach a crew are given back with the rest, and nothing is then waived" {
  with_server(() => {
    agency = with_site_a()
    agency.set_crew(9, march.monday_to_friday, off: (20, 29), districts: ["north"])
    fizz = agency.book(Order { budget: 1_400, grace: 7 })
    fields = ["price_cents", "waived_cents", "audience.expected"]

    outage = agency.hide("a", 16, 18)
    expect agency.plan(fizz) == ["a 5 to 23, 3 out, cover 30"]
    expect agency.figures(fizz, fields) == [1_400, 200, 16_000]

    expect agency.boss.delete(outage).status() == 204
    expect agency.plan(fizz) == ["a 5 to 18, 0 out, cover 19"]
    expect agency.figures(fizz, fields) == [1_400, 0, 14_000]
  })
}
