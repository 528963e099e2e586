import server/scenarios { day, kill, start, wait }
import /src/march { no_slack, Order }
import /src/scenes { campaign_form, BookingForm, logged_in, open_agency, site_form, with_server }

with scenarios

test "a lost site is off sale until the loss is withdrawn" {
  with_server(() => {
    agency = open_agency()
    (boss, form) = (agency.boss, campaign_form("fizz", agency.buyer_id, "2027-03-08", 4))
    backward = `{"first_day":"2027-03-09","last_day":"2027-03-08"}`
    expect boss.post("/sites/n1/losses", backward).status() == 400
    expect boss.post("/sites/n9/losses", `{"first_day":"2027-03-20"}`).status() == 404

    id = boss.post("/sites/n1/losses", `{"first_day":"2027-03-20"}`).text_at("loss.id")
    expect boss.get("/losses").json_at("items.0.last_day") == "null"
    expect boss.post("/quotes", form.body()).text_at("error") == "too_few_sites"
    expect boss.delete("/sites/n1/losses/{id}").status() == 204
    expect boss.post("/quotes", form.body()).status() == 200
  })
}

test "a buyer who loses a site gets another, and pays for neither twice nor over the budget" {
  with_server(() => {
    agency = open_agency()
    (boss, ann, fred) = (agency.boss, logged_in("ann"), logged_in("fred"))
    form = BookingForm {
      ..campaign_form("fizz", agency.buyer_id, "2027-03-02", 1),
      budget_cents: 1_500,
    }

    path = "/campaigns/{boss.post("/campaigns", form.body()).text_at("id")}"
    wait(day)
    expect fred.post("{path}/postings/1/paste", "").status() == 204

    wait(day * 7)
    reported = boss.post("/sites/n1/losses", `{"first_day":"2027-03-09"}`)
    expect reported.json_at("campaigns.0.audience")
      == `{"promised":14000,"expected":14920,"missing":0}`
    seen = ann.get(path)
    expect seen.text_at("postings.0.stage") == "awaiting_cover"
    expect seen.text_at("postings.1.site") == "n2" and seen.int_at("price_cents") == 1_500

    // The crew is two days late with the replacement, which a planner then makes up for.
    wait(day * 3)
    expect fred.post("{path}/postings/2/paste", "").status() == 204
    expect ann.get(path).int_at("audience.missing") == 1_060
    made_good = boss.post("{path}/make-good", "")
    expect made_good.int_at("audience.missing") == 0 and made_good.int_at("postings.size") == 2

    wait(day * 20)  // That's long enough for Ann's session to end.
    expect logged_in("ann").get(path).int_at("charged_cents") == 1_500
  })
}

test "a loss that kept a poster from going up is made good, however late it's reported" {
  (last_day, days_later, is_pasted) =
    each(("2027-03-04", 3, false), ("2027-03-04", 3, true), ("2027-03-15", 14, false))
  with_server(() => {
    agency = open_agency()
    form = campaign_form("fizz", agency.buyer_id, "2027-03-02", 1)
    path = "/campaigns/{agency.boss.post("/campaigns", form.body()).text_at("id")}"
    wait(day * (1 + days_later))
    boss = logged_in("boss")
    if is_pasted {
      expect boss.post("{path}/postings/1/paste", "").status() == 204
    }

    loss = json.object().put("first_day", "2027-03-02").put("last_day", last_day).finish()
    expect boss.post("/sites/n1/losses", loss).int_at("campaigns.size") == 1
    expect boss.get(path).int_at("audience.missing") == 0
  })
}

test "of two attempts at a make-good, only the one that's kept is saved" {
  with_server(() => {
    agency = open_agency()
    (boss, form) = (agency.boss, campaign_form("fizz", agency.buyer_id, "2027-03-02", 1))
    path = "/campaigns/{boss.post("/campaigns", form.body()).text_at("id")}"

    // Only 15 March is free. n2 is cheaper but isn't enough, and it's too near n3.
    _ = boss.put("/sites/n2", site_form("north", 500, 600, 60))
    _ = boss.put("/sites/n3", site_form("north", 600, 50_000, 4_000))
    _ = boss.post("/sites/n4/losses", `{"first_day":"2027-03-01"}`)
    for site in ["n2", "n3"] {
      _ = boss.post("/sites/{site}/losses", `{"first_day":"2027-03-01","last_day":"2027-03-14"}`)
      _ = boss.post("/sites/{site}/losses", `{"first_day":"2027-03-16"}`)
    }

    expect boss.post("/sites/n1/losses", `{"first_day":"2027-03-15"}`).status() == 201
    kill()
    start([])
    seen = boss.get(path)
    expect seen.int_at("postings.size") == 2 and seen.text_at("postings.1.site") == "n3"
    expect seen.int_at("audience.missing") == 0
    expect boss.get("/crews/van/jobs?date=2027-03-16").int_at("jobs.size") == 1
  })
}

test "a loss or an outage that hits two campaigns makes each good as far as there's room" {
  is_outage = each(false, true)
  with_server(() => {
    agency = march.open_agency()
    agency.add_site("a", 10_000, 100)
    paths = [
      agency.book(Order { stagger: 0 }),
      agency.book(Order { brand: "zoom", start: 19, stagger: 0, spacing: 0 }),
    ]

    for (id, rate, position, first_lost) in [
      ("w", 10, 0, 20),
      ("y", 11, 200, 1),
      ("x", 12, 400, 1),
    ] {
      agency.add_site(id, 100, rate, position)
      agency.lose(id, first_lost, 20)
    }

    if is_outage { _ = agency.hide("a", 5, 306) } else { agency.lose("a", 5) }
    (fizz, zoom) = (agency.boss.get(paths[0]), agency.boss.get(paths[1]))
    expect march.runs(fizz)[0] == if is_outage { "a 5 to 18" } else { "a dropped" }
    expect march.runs(zoom)[0] == if is_outage { "a 19 to 32" } else { "a dropped" }
    expect march.runs(fizz)[1..].sorted() == ["w 21 to 32", "w 5 to 19", "x 21 to 32"]
    expect march.runs(zoom)[1..].sorted() == ["w 33 to 46", "x 33 to 46", "y 21 to 46"]
    expect fizz.int_at("audience.missing") == 136_100 and zoom.int_at("audience.missing") == 134_600
  })
}

test "a replacement may await its cover near another of the campaign's boards" {
  with_server(() => {
    agency = march.open_agency()
    agency.set_crew(1, march.monday_to_friday)
    agency.add_site("a", 1_000, 100)
    path = agency.book(Order { start: 7 })
    agency.add_site("b", 1_000, 100, position: 0)
    agency.add_site("c", 600, 60, position: 200)
    agency.lose("b", 1, 11)
    agency.lose("b", 19)
    agency.lose("c", 14)

    agency.lose("a", 12)
    shown = agency.boss.get(path)
    expect march.outcome(shown) == "a 7 to 11, b 13 to 18, c 8 to 12: 1400 to pay, 0 missing"
    expect shown.text_at("postings.2.cover.date") == "2040-03-14"
  })
}

test "a replacement runs on until a crew can cover it, if the buyer would otherwise be short" {
  with_server(() => {
    var agency = march.open_agency()
    agency.set_crew(9, off: (11, 18))
    agency.add_site("a", 1_000, 100)
    path = agency.book(no_slack)
    agency.add_site("b", 9_000, 200)
    agency.skip(4)
    agency.report(path, "paste")
    agency.skip(4)

    agency.lose("a", 10)
    shown = agency.boss.get(path)
    expect march.outcome(shown) == "a 5 to 9, b 10 to 12: 1100 to pay, 0 missing"
    expect shown.text_at("postings.1.cover.date") == "2040-03-19"
  })
}

test "extra days run on until a crew can cover them, if the buyer would otherwise be short" {
  with_server(() => {
    agency = march.open_agency()
    agency.set_crew(9, march.monday_to_friday, off: (20, 29))
    agency.add_site("a", 1_000, 100)
    path = agency.book(Order { grace: 7 })

    _ = agency.hide("a", 16, 18)
    shown = agency.boss.get(path)
    expect march.outcome(shown) == "a 5 to 23: 1600 to pay, 0 missing"
    expect shown.text_at("postings.0.cover.date") == "2040-03-30"
  })
}

// With two jobs a day, the crew would have no time to cover one stretch and paste the next.
test "a make-good's stretches that run end to end on one site are one posting" {
  jobs_per_day = each(9, 2)
  with_server(() => {
    agency = march.open_agency()
    agency.set_crew(jobs_per_day)
    agency.add_site("a", 1_000, 100)
    path = agency.book(no_slack)
    agency.add_site("b", 500, 50)

    agency.lose("a", 12)
    expect march.outcome(agency.boss.get(path)) == "a 5 to 11, b 5 to 18: 1400 to pay, 0 missing"
    jobs = agency.boss.get("/crews/van/jobs?date=2040-03-12")
    expect jobs.int_at("jobs.size") == 1 and jobs.text_at("jobs.0.site") == "a"
  })
}

test "a late poster runs on until a crew can cover it, and asking again changes nothing" {
  with_server(() => {
    var agency = march.open_agency()
    agency.set_crew(9, march.monday_to_friday, off: (20, 29), districts: ["north"])
    agency.add_site("a", 1_000, 100)
    path = agency.book(Order { grace: 7 })
    agency.skip(6)
    agency.report(path, "paste")

    made_good = agency.boss.post("{path}/make-good", "")
    expect agency.plan(path) == ["a 7 to 23, 0 out, cover 30"]
    expect agency.figures(path, ["price_cents", "audience.expected"]) == [1_700, 17_000]
    expect agency.boss.post("{path}/make-good", "").body == made_good.body
  })
}

// The crews that paste and cover each of a campaign's postings.
fn crews_of(campaign: scenarios.Reply) -> List<Text> {
  List.filled_by(campaign.int_at("postings.size"), at => {
    ["paste", "cover"].map(task => campaign.text_at("postings.{at}.{task}.crew")).join(" then ")
  })
}

test "each job goes to the crew with the fewest districts that has room, after a loss too" {
  with_server(() => {
    agency = march.open_agency()
    agency.set_crew(1, districts: ["north"])
    agency.set_crew(9, id: "rover")
    agency.add_site("a", 1_000, 100)
    agency.add_site("b", 900, 100)
    path = agency.book(Order { ..march.boards(2), stagger: 0, grace: 0 })
    expect march.runs(agency.boss.get(path)) == ["a 5 to 18", "b 5 to 18"]
    expect crews_of(agency.boss.get(path)) == ["van then van", "rover then rover"]

    agency.add_site("c", 1_800, 100)
    agency.lose("b", 13)
    expect agency.plan(path)[1..] == ["b 5 to 12, 0 out, cover 13", "c 13 to 15, 0 out, cover 16"]
    expect crews_of(agency.boss.get(path)) == ["van then van", "rover then van", "rover then van"]
    expect agency.figures(path, ["price_cents", "audience.missing"]) == [2_500, 0]
  })
}
