import tasks
import server/scenarios { TestClient, kill, start, wait, hour }
import /src/march { boards, one_in_each, Order }
import /src/scenes {
  add_person, campaign_form, BookingForm, CrewForm, logged_in, open_agency, with_server,
}

with scenarios

test "a booking is saved once, survives a crash, and is seen by its buyer alone" {
  with_server(() => {
    agency = open_agency()
    form = campaign_form("fizz", agency.buyer_id, "2027-03-08", 3)
    planner = agency.boss.with_header("idempotency-key", "k")
    made = planner.post("/campaigns", form.body())
    expect made.status() == 201 and planner.post("/campaigns", form.body()).body == made.body
    expect made.int_at("price_cents") == 3 * 14 * 100
    expect made.text_at("postings.0.last_day") == "2027-03-21"
    expect made.text_at("postings.2.paste.date") == "2027-03-09"

    kill()
    start([])
    (ann, fred, path) = (logged_in("ann"), logged_in("fred"), "/campaigns/{made.text_at("id")}")
    expect ann.get(path).body == made.body and ann.get("/campaigns").int_at("items.size") == 1
    expect fred.get(path).status() == 404 and fred.get("/campaigns").int_at("items.size") == 0
    expect ann.post("/campaigns", form.body()).status() == 403
  })
}

test "a quote holds nothing, and a refusal says why" {
  with_server(() => {
    agency = open_agency()
    form = campaign_form("fizz", agency.buyer_id, "2027-03-08", 4)
    for _ in 0..2 {
      expect agency.boss.post("/quotes", form.body()).int_at("postings.size") == 4
    }

    refused = agency.boss.post("/campaigns", BookingForm { ..form, budget_cents: 5_599 }.body())
    expect refused.status() == 409 and refused.text_at("error") == "over_budget"
    expect refused.text_at("message").contains("costs 5600 cents")
    five = campaign_form("fizz", agency.buyer_id, "2027-03-08", 5)
    too_many = agency.boss.post("/campaigns", five.body())
    expect too_many.text_at("error") == "too_few_sites" and too_many.text_at("district") == "north"
    expect agency.boss.get("/campaigns").int_at("items.size") == 0
  })
}

test "a request that makes no sense gets 400" {
  with_server(() => {
    agency = open_agency()
    form = campaign_form("fizz", agency.buyer_id, "2027-03-08", 1)
    want = scenes.Want { district: "north", boards: 1 }
    for bad in [
      BookingForm { ..form, brand: "unknown" },
      BookingForm { ..form, buyer: "nobody" },
      BookingForm { ..form, start: "9999-03-08" },
      BookingForm { ..form, districts: [] },
      BookingForm { ..form, districts: [want, want] },
    ] {
      expect agency.boss.post("/campaigns", bad.body()).status() == 400
    }
  })
}

test "when planners race to book rivals on boards in sight of each other, only one gets them" {
  with_server(() => {
    agency = open_agency()
    for other in 2..=4 { _ = agency.boss.put("/sites/n1/sightlines/n{other}", "") }
    brands = ["fizz", "pop"]
    statuses = simulate(only: [], () => tasks.map_index(2, i => {
      form = campaign_form(brands[i], agency.buyer_id, "2027-03-08", 1)
      agency.boss.post("/campaigns", form.body()).status()
    }))

    expect statuses.has(201) and statuses.has(409)
  })
}

test "the day changes at midnight in the agency's time zone" {
  scenes.with_settings(["TIME_ZONE=Australia/Sydney"], () => {
    agency = open_agency()
    form = campaign_form("fizz", agency.buyer_id, "2027-03-02", 1)
    expect agency.boss.post("/quotes", form.body()).status() == 200
    wait(hour * 4)
    expect agency.boss.post("/quotes", form.body()).text_at("error") == "too_late"
  })
}

test "a campaign that's canceled before it starts costs nothing, and its sites can be sold again" {
  with_server(() => {
    agency = open_agency()
    form = campaign_form("fizz", agency.buyer_id, "2027-03-08", 4)
    id = agency.boss.post("/campaigns", form.body()).text_at("id")
    expect agency.boss.post("/campaigns", form.body()).status() == 409
    expect agency.boss.post("/campaigns/{id}/cancel", "").int_at("price_cents") == 0
    expect agency.boss.post("/campaigns", form.body()).status() == 201
    expect agency.boss.post("/campaigns/nothing/cancel", "").status() == 404
  })
}

test "a canceled campaign lets its site move, and is the same if it's canceled again or made good" {
  with_server(() => {
    agency = march.open_agency()
    agency.add_site("a", 1_000, 100)
    path = agency.book(Order {})
    moved = scenes.site_form("north", 50, 1_000, 100, road: "a")
    expect march.is_refused(agency.boss.put("/sites/a", moved), "in_use")

    canceled = agency.boss.post("{path}/cancel", "")
    expect canceled.status() == 200 and canceled.int_at("price_cents") == 0
    expect canceled.json_at("audience") == `{"promised":14000,"expected":0,"missing":0}`
    for action in ["cancel", "make-good"] {
      again = agency.boss.post("{path}/{action}", "")
      expect again.status() == 200 and again.body == canceled.body
    }

    expect agency.boss.put("/sites/a", moved).status() == 200
  })
}

test "a campaign that's handed to another buyer is no longer seen by the first" {
  with_server(() => {
    agency = open_agency()
    form = campaign_form("fizz", agency.buyer_id, "2027-03-08", 1)
    path = "/campaigns/{agency.boss.post("/campaigns", form.body()).text_at("id")}"
    handover = json.object().put("buyer", add_person(agency.boss, "bo", "partner")).finish()
    expect logged_in("ann").put("{path}/buyer", handover).status() == 403
    expect agency.boss.put("{path}/buyer", handover).status() == 204
    expect logged_in("ann").get(path).status() == 404 and logged_in("bo").get(path).status() == 200
  })
}

fn ids_listed(client: TestClient, from: Str = "") -> List<Text> {
  var ids = List<Text>(), cursor: Text = from
  loop {
    page = client.get("/campaigns?limit=2&from={cursor}")
    for i in 0..page.int_at("items.size") { ids.push(page.text_at("items.{i}.id")) }
    if page.json_at("next") == "null" { return ids }
    cursor = page.text_at("next")
  }
}

test "a buyer's pages have all their own campaigns and no others, even from someone else's cursor" {
  with_server(() => {
    agency = open_agency()
    buyers = [agency.buyer_id, add_person(agency.boss, "bo", "partner")]
    ids = List.filled_by(6, i => {
      form = campaign_form("fizz", buyers[i % 2], "2027-0{4 + i}-01", 1)
      agency.boss.post("/campaigns", form.body()).text_at("id")
    })

    (ann, bo) = (logged_in("ann"), logged_in("bo"))
    expect ids_listed(agency.boss) == ids.reversed()
    expect ids_listed(ann) == [ids[4], ids[2], ids[0]]
      and ids_listed(bo) == [ids[5], ids[3], ids[1]]

    for other in [agency.boss, bo] {
      cursor = other.get("/campaigns?limit=1").text_at("next")
      expect ids_listed(ann, cursor) == [ids[4], ids[2], ids[0]]
    }
  })
}

fn ask_for_quote(agency: scenes.Agency, form: BookingForm) -> scenarios.Reply {
  agency.boss.post("/quotes", form.body())
}

test "a booking follows the length, spacing and stagger that were sent, and the crew's days off" {
  with_server(() => {
    agency = open_agency()
    form = campaign_form("fizz", agency.buyer_id, "2027-03-08", 3)
    longer = ask_for_quote(agency, BookingForm { ..form, fortnights: 2 })
    expect longer.text_at("postings.0.last_day") == "2027-04-04"

    expect ask_for_quote(agency, BookingForm { ..form, spacing_m: 500 }).status() == 200
    expect ask_for_quote(agency, BookingForm { ..form, spacing_m: 501 }).text_at("error")
      == "too_few_sites"
    expect ask_for_quote(agency, BookingForm { ..form, stagger_days: 1 }).status() == 200
    expect ask_for_quote(agency, BookingForm { ..form, stagger_days: 0 }).text_at("error")
      == "no_crew"

    crew = CrewForm { foreman: agency.foreman_id, jobs_per_day: 2, days_off: some(["2027-03-08"]) }
    expect agency.boss.put("/crews/van", crew.body()).status() == 200
    expect ask_for_quote(agency, form).text_at("postings.0.paste.date") == "2027-03-09"
  })
}

test "a make-good stops at the days of grace that were sent, and shows what's still missing" {
  with_server(() => {
    agency = open_agency()
    for i in 2..=4 {
      _ = agency.boss.post("/sites/n{i}/losses", `{"first_day":"2027-03-01"}`)
    }

    form = campaign_form("fizz", agency.buyer_id, "2027-03-02", 1)
    made =
      agency.boss.post("/campaigns", BookingForm { ..form, stagger_days: 0, grace_days: 1 }.body())

    wait(hour * 72)  // The crew is two days late.
    made_good = agency.boss.post("/campaigns/{made.text_at("id")}/make-good", "")
    expect made_good.text_at("postings.0.last_day") == "2027-03-16"
    expect made_good.json_at("audience") == `{"promised":14000,"expected":13000,"missing":1000}`
  })
}

// ## Requests that only some choices of sites, days and crews can fill

// The crew does one job a day, and a and b both have to be covered on 19 March.
fn with_one_cover_for_two(rates: [Int; 3], positions: [Int?; 3]) -> march.Agency {
  agency = march.open_agency()
  agency.set_crew(1)
  for at, (id, audience) in [("a", 3_000), ("b", 1_000), ("c", 1_500)] {
    agency.add_site(id, audience, rates[at], positions[at])
  }

  for id in ["a", "b"] { agency.lose(id, 19, 25) }
  agency
}

test "the price that a refusal names is that of a set with crews, and it books the request" {
  budget = each(840, 1_540)
  with_server(() => {
    agency = with_one_cover_for_two([100, 10, 50], [none, none, none])
    refused = agency.ask(Order { ..boards(2), budget: 839 })
    expect refused.text_at("error") == "over_budget" and refused.text_at("price_cents") == "840"
    expect march.outcome(agency.ask(Order { ..boards(2), budget }))
      == "b 5 to 18, c 6 to 19: 840 to pay, 0 missing"
  })
}

test "a budget of nothing books a board that's free of charge" {
  with_server(() => {
    agency = march.open_agency()
    agency.add_site("a", 1_000, 100)
    agency.add_site("b", 10, 0)
    made = agency.ask(Order { budget: 0 })
    expect march.outcome(made) == "b 5 to 18: 0 to pay, 0 missing"
    expect made.int_at("audience.promised") == 140

    refused = agency.ask(Order { budget: 0 })
    expect march.is_refused(refused, "over_budget") and refused.text_at("price_cents") == "1400"
  })
}

test "no price is named for a request that the crews can't fill" {
  with_server(() => {
    agency = with_one_cover_for_two([100, 10, 50], [none, none, none])
    for budget in [839, 840, 10_000] {
      expect agency.ask(Order { ..boards(2), budget, stagger: 0 }).text_at("error") == "no_crew"
    }
  })
}

test "no price is named that's more than a budget may be" {
  with_server(() => {
    agency = march.open_agency()
    for at in 0..28 { agency.add_site("s{at}", 1_000, 100_000_000) }
    order = Order { ..boards(28), fortnights: 26 }
    expect agency.ask(order).text_at("error") == "too_few_sites"
  })
}

test "the best board is given up when it leaves no second one with a crew" {
  with_server(() => {
    agency = with_one_cover_for_two([100, 100, 100], [0, none, 200])
    expect march.outcome(agency.ask(boards(2))) == "b 5 to 18, c 6 to 19: 2800 to pay, 0 missing"
  })
}

test "a board waits for its cover, when another can only be covered that day" {
  with_server(() => {
    agency = march.open_agency()
    agency.set_crew(2)
    agency.add_site("a", 800, 80)
    _ = agency.book(Order { brand: "zoom", start: 19 })
    agency.add_site("b", 1_000, 100)

    made = agency.ask(Order { ..boards(2), stagger: 0 })
    expect march.outcome(made) == "b 5 to 18, a 5 to 18: 2520 to pay, 0 missing"
    for at in 0..2 {
      expected = if made.text_at("postings.{at}.site") == "a" { "2040-03-19" } else { "2040-03-20" }
      expect made.text_at("postings.{at}.cover.date") == expected
    }
  })
}

// ## The order of a request's districts

test "a request gets the same boards at a border, however its districts are listed or named" {
  (near, far) = each(("north", "south"), ("south", "north"))
  with_server(() => {
    agency = march.open_agency()
    agency.add_site("a", 1_900, 100, 0, near)
    agency.add_site("b", 2_000, 90, 900, near)
    agency.add_site("c", 9_000, 100, 1_000, far)
    agency.add_site("d", 500, 100, 2_000, far)
    for listed in [[near, far], [far, near]] {
      quoted = agency.quote(one_in_each(listed))
      expect march.runs(quoted).sorted() == ["a 5 to 18", "c 5 to 18"]
      expect quoted.int_at("price_cents") == 2_800 and quoted.int_at("audience.missing") == 0
      expect quoted.int_at("audience.promised") == 152_600
    }
  })
}

test "the district in the middle of three gets its best board, in any order" {
  with_server(() => {
    agency = march.open_agency()
    agency.set_crew(9, districts: ["east", "north", "south"])
    for (id, audience, position, district) in [
      ("a", 1_000, 0, "east"),
      ("b", 1_100, 900, "east"),
      ("c", 9_000, 1_000, "north"),
      ("d", 500, 5_000, "north"),
      ("e", 1_100, 1_100, "south"),
      ("f", 1_000, 2_000, "south"),
    ] {
      agency.add_site(id, audience, 100, position, district)
    }

    for listed in [
      ["east", "north", "south"],
      ["east", "south", "north"],
      ["north", "east", "south"],
      ["north", "south", "east"],
      ["south", "east", "north"],
      ["south", "north", "east"],
    ] {
      quoted = agency.quote(one_in_each(listed))
      expect march.runs(quoted).sorted() == ["a 5 to 18", "c 5 to 18", "f 5 to 18"]
      expect quoted.int_at("audience.promised") == 154_000 and quoted.int_at("price_cents") == 4_200
    }
  })
}

test "a refusal names the district that has no crew or no sites, whatever the order or the budget" {
  with_server(() => {
    agency = march.open_agency()
    agency.set_crew(9, districts: ["north"])
    agency.add_site("a", 1_000, 100)
    agency.add_site("b", 1_000, 100, district: "south")
    for (short, code) in [("south", "no_crew"), ("west", "too_few_sites")] {
      for listed in [["north", short], [short, "north"]] {
        for budget in [10_000, 0] {
          refused = agency.quote(Order { ..one_in_each(listed), budget })
          expect march.is_refused(refused, code) and refused.text_at("district") == short
        }
      }
    }
  })
}

test "a make-good is the same, however its campaign's districts were listed" {
  listed = each(["north", "south"], ["south", "north"])
  with_server(() => {
    agency = march.open_agency()
    agency.add_site("n", 1_000, 100, district: "north")
    agency.add_site("s", 1_000, 100, district: "south")
    path = agency.book(Order { ..one_in_each(listed), stagger: 0, grace: 0 })
    for site in ["n", "s"] { agency.lose(site, 18) }

    // Both districts are short, and either of these would be enough for both.
    agency.add_site("n2", 2_000, 150, 0, "north")
    agency.add_site("s2", 2_500, 300, 100, "south")
    expect march.outcome(agency.boss.post("{path}/make-good", ""))
      == "n 5 to 17, s 5 to 17, n2 5 to 5: 2750 to pay, 0 missing"
  })
}
