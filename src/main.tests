// Tests that cover every route, and what survives a failure.
import json
import tasks
import time
import server/access_test { Customer }
import server/request_search
import server/scenarios { Reply, TestClient, anonymous, day, wait }
import server/two_worlds
import ./days { Weekday }
import ./scenes {
  add_person, campaign_form, BookingForm, CrewForm, logged_in, open_agency, site_form,
}
import ./scenes { with_server }

with scenarios

fn date_in(days: Int) -> Text { "{time.date(Clock.now() + day * days)}" }

// A customer is a partner who buys a campaign and leads the crew that posts it, in a district of
// their own. The campaign has begun, and has had a site lost and replaced, and has an outage.
fn set_up_customer(name: Str) -> Customer {
  boss = logged_in("boss")
  id = add_person(boss, name, "partner")
  for i in 1..=5 {
    _ = boss.put("/sites/{name}-{i}", site_form(name, 500 * i, 1_000 - i, 100))
  }

  _ = boss.put("/sites/{name}-1/sightlines/{name}-2", "")
  _ = boss.put("/brands/{name}", `{"category":"cola"}`)

  // The idle crew has no jobs, so any change to it is allowed.
  weekdays = copy Weekday.all[..]
  for (crew_id, district) in [("{name}-idle", "{name}-elsewhere"), ("{name}", "{name}")] {
    crew = CrewForm { foreman: id, jobs_per_day: 3, districts: [district], weekdays }
    expect boss.put("/crews/{crew_id}", crew.body()).status() == 200
  }

  form = campaign_form(name, id, date_in(1), 3, district: name).body()
  expect boss.post("/quotes", form).status() == 200
  postings = "/campaigns/{boss.post("/campaigns", form).text_at("id")}/postings"
  wait(day)

  partner = logged_in(name)
  for i in 1..=2 {
    expect partner.post("{postings}/{i}/paste", "").status() == 204
  }

  loss = json.object().put("first_day", date_in(0)).finish()
  expect boss.post("/sites/{name}-1/losses", loss).status() == 201
  expect partner.post("{postings}/1/cover", "").status() == 204
  outage = json.object().put("first_day", date_in(2)).put("last_day", date_in(3)).finish()
  expect boss.post("/sites/{name}-2/outages", outage).int_at("campaigns.size") == 1
  expect partner.get("/crews/{name}/jobs").int_at("jobs.size") > 0

  Customer {
    people: [partner],
    staff: [boss],
    staff_only: [
      "/people/*",
      "/sites/*",
      "/losses",
      "/outages",
      "/brands/*",
      "/crews",
      "/crews/:id",
      "/quotes",
      "POST /campaigns",
      "/campaigns/:id/buyer",
      "/campaigns/:id/cancel",
      "/campaigns/:id/make-good",
    ],
  }
}

test "each route keeps partners apart" {
  set_time_limit(5m)
  access_test.run(with_server, set_up_customer)
}

// This fails if a generated request breaks a rule in state.stet, causes a panic or gets a 500. A
// quote is never saved, so the search has nothing to find there.
test "no sequence of requests breaks a rule" (seed: request_search.Seed) {
  set_time_limit(5m)
  request_search.run(with_server, seed, set_up_customer, except: ["POST /quotes"])
}

// Bo's own campaigns are in another district, since a board that's taken changes what he's given.
test "a buyer can't tell that another has a campaign" {
  set_time_limit(5m)
  two_worlds.run(with_server, worlds => {
    agency = open_agency()
    (boss, bo_id) = (agency.boss, add_person(agency.boss, "bo", "partner"))
    _ = boss.put("/sites/s1", site_form("south", 9_000, 500, 100))
    for_bo = campaign_form("pop", bo_id, "2027-04-05", 1, district: "south")
    expect boss.post("/campaigns", for_bo.body()).status() == 201

    (ann, bo) = (logged_in("ann"), logged_in("bo"))
    hidden = worlds.secretly(
      owner: ann,
      outsiders: [bo, anonymous()],
      () => boss.post("/campaigns", campaign_form("fizz", agency.buyer_id, "2027-03-02", 2).body()),
    )

    // Ann's campaign is now between the two pages of Bo's list.
    expect boss.post("/campaigns", BookingForm { ..for_bo, start: "2027-05-03" }.body()).status()
      == 201
    next = bo.get("/campaigns?limit=1").text_at("next")
    last_page = bo.get("/campaigns?limit=1&from={next}")
    expect last_page.text_at("items.0.start") == "2027-04-05"
      and last_page.json_at("next") == "null"

    wait(day)
    for task in ["paste", "cover"] {
      expect bo.post("/campaigns/{hidden.text_at("id")}/postings/1/{task}", "").status() == 404
    }

    // A new password would end Bo's session, and the requests after the scene would all get 401.
    passwords = `{"password":"a wrong guess","new_password":"only bo knows"}`
    expect anonymous().post("/password", passwords).status() == 401
    expect bo.post("/password", passwords).status() == 403
    expect bo.get("/campaigns").int_at("items.size") == 2
  })
}

fn book(planner: TestClient, buyer_id: Str, i: Int) -> Reply {
  form = campaign_form("fizz", buyer_id, "2027-03-08", 2)
  planner.with_header("idempotency-key", "key-{i}").post("/campaigns", form.body())
}

// This runs many times, with a crash, a power loss, a full disk or a failed sync at each write.
test "whatever fails, a confirmed booking is kept whole, and a retry doesn't book it twice" {
  set_time_limit(5m)
  with_server(() => {
    agency = open_agency()
    replies = simulate(() => tasks.map_index(2, i => book(agency.boss, agency.buyer_id, i)))
    for reply in replies {
      if reply.end is not :status(201) { continue }
      expect agency.boss.get("/campaigns/{reply.text_at("id")}").body == reply.body
    }

    retries = tasks.map_index(2, i => book(agency.boss, agency.buyer_id, i))
    expect retries.all(reply => reply.status() == 201 and reply.int_at("postings.size") == 2)
    expect agency.boss.get("/campaigns").int_at("items.size") == 2
  })
}
