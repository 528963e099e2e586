import tasks
import server/scenarios { kill, start }
import /src/march { Agency, is_refused, no_slack, Order, outcome, path_of }
import /src/scenes { add_person, logged_in, with_server }

with scenarios

test "a brand has one category, which has one spelling" {
  with_server(() => {
    boss = logged_in("boss")
    expect boss.put("/brands/fizz", `{"category":"cola"}`).status() == 200
    expect boss.put("/brands/pop", `{"category":"Cola"}`).status() == 400
    expect boss.get("/brands").json_at("items") == `[{"id":"fizz","category":"cola"}]`
  })
}

// ## Correcting a category

// Zoom was filed under cola by mistake, and has booked a. The site b is in sight of that. Also
// returns Zoom's campaign.
fn with_zoom_misfiled() -> (Agency, Text) {
  agency = march.open_agency()
  expect agency.file("zoom", "cola").status() == 200
  agency.add_site("a", 1_000, 100)
  zoom = agency.book(order("zoom"))
  agency.add_site("b", 800, 80, in_sight_of: "a")
  (agency, zoom)
}

fn order(brand: Str, first: Int = 5) -> Order { Order { ..no_slack, brand, start: first } }

fn correct(agency: Agency) {
  reply = agency.file("zoom", "car")
  expect reply.status() == 200 and reply.body == `{"id":"zoom","category":"car"}`
}

fn category_of_zoom(agency: Agency) -> Text {
  agency.boss.get("/brands").text_at("items.3.category")
}

test "a correction frees the boards in sight for the brand's old rivals" {
  with_server(() => {
    var (agency, zoom) = with_zoom_misfiled()
    before = agency.boss.get(zoom).body
    expect is_refused(agency.ask(order("fizz")), "too_few_sites")

    correct(agency)
    expect category_of_zoom(agency) == "car" and agency.boss.get(zoom).body == before
    fizz = agency.ask(order("fizz"))
    expect outcome(fizz) == "b 5 to 18: 1120 to pay, 0 missing"

    agency.skip(4)
    for campaign in [zoom, path_of(fizz)] { agency.report(campaign, "paste") }
  })
}

test "a running campaign keeps its new rivals away, even after a restart" {
  with_server(() => {
    var (agency, zoom) = with_zoom_misfiled()
    agency.skip(4)
    agency.report(zoom, "paste")
    agency.skip(5)
    expect agency.quote(order("vroom", 12)).text_at("postings.0.site") == "b"

    correct(agency)
    kill()
    start([])
    expect agency.figures(zoom, ["charged_cents", "price_cents"]) == [500, 1_400]
    expect is_refused(agency.quote(order("vroom", 12)), "too_few_sites")
    expect outcome(agency.ask(order("fizz", 12))) == "b 12 to 25: 1120 to pay, 0 missing"
  })
}

test "a category can be corrected back, and sent again" {
  with_server(() => {
    (agency, _) = with_zoom_misfiled()
    correct(agency)
    for _ in 0..2 {
      expect agency.file("zoom", "cola").status() == 200
      expect is_refused(agency.ask(order("fizz")), "too_few_sites")
    }
  })
}

test "a correction starts no make-good, but a planner can ask for one" {
  with_server(() => {
    (agency, _) = with_zoom_misfiled()
    agency.add_site("c", 800, 80)
    fizz = agency.book(order("fizz"))
    agency.lose("c", 12)
    before = agency.boss.get(fizz)
    expect outcome(before) == "c 5 to 11: 560 to pay, 5600 missing"

    correct(agency)
    expect agency.boss.get(fizz).body == before.body
    expect outcome(agency.boss.post("{fizz}/make-good", ""))
      == "c 5 to 11, b 5 to 11: 1120 to pay, 0 missing"
  })
}

test "an old campaign's replacement is in the new category" {
  with_server(() => {
    (agency, zoom) = with_zoom_misfiled()
    correct(agency)
    expect agency.ask(order("fizz")).text_at("postings.0.site") == "b"
    agency.add_site("d", 1_000, 100, in_sight_of: "b")
    agency.lose("a", 12)
    expect outcome(agency.boss.get(zoom)) == "a 5 to 11, d 12 to 18: 1400 to pay, 0 missing"
  })
}

test "a brand can be corrected once its campaign is over" {
  with_server(() => {
    var (agency, zoom) = with_zoom_misfiled()
    for (days, task) in [(4, "paste"), (14, "cover")] {
      agency.skip(days)
      agency.report(zoom, task)
    }

    agency.skip(43)
    correct(agency)
    expect agency.boss.get(zoom).int_at("charged_cents") == 1_400
  })
}

test "a brand can be corrected once its campaign is canceled" {
  with_server(() => {
    var (agency, zoom) = with_zoom_misfiled()
    expect agency.boss.post("{zoom}/cancel", "").status() == 200
    agency.skip(each(0, 61))
    correct(agency)
  })
}

test "a correction needs a manager and a valid category" {
  with_server(() => {
    (agency, _) = with_zoom_misfiled()
    _ = add_person(agency.boss, "pat", "planner")
    for name in ["pat", "ann"] {
      expect logged_in(name).put("/brands/zoom", `{"category":"car"}`).status() == 403
    }

    expect agency.file("zoom", "Not Valid").status() == 400
    expect category_of_zoom(agency) == "cola"
  })
}

// Rivals are kept apart, even if that keeps a wrong category for a while.
test "a correction that would put rivals in sight names their boards, and changes nothing" {
  with_server(() => {
    (agency, _) = with_zoom_misfiled()
    vroom = agency.book(order("vroom"))
    refused = agency.file("zoom", "car")
    expect is_refused(refused, "rivals_in_sight") and category_of_zoom(agency) == "cola"
    expect refused.text_at("site") == "a" and refused.text_at("rival_site") == "b"

    expect agency.boss.post("{vroom}/cancel", "").status() == 200
    correct(agency)
  })
}

// A short loss would only cost Zoom a day, since it gets a again for the rest.
test "a refusal to put rivals in sight advises waiting, and that works" {
  (is_sightline, is_canceled) = (each(false, true), each(false, true))
  with_server(() => {
    var (agency, zoom) = with_zoom_misfiled()
    vroom = agency.book(order("vroom"))
    if is_sightline {
      expect agency.boss.delete("/sites/a/sightlines/b").status() == 204
      correct(agency)
    }

    (path, body) = if is_sightline {
      ("/sites/a/sightlines/b", "")
    } else {
      ("/brands/zoom", `{"category":"car"}`)
    }

    refused = agency.boss.put(path, body)
    expect is_refused(refused, "rivals_in_sight")
    expect refused.text_at("message").cut_text(". ").1
      == "Try again once one of the two posters is covered or dropped."

    if is_canceled {
      expect agency.boss.post("{vroom}/cancel", "").status() == 200
    } else {
      agency.skip(4)
      for campaign in [zoom, vroom] { _ = agency.boss.post("{campaign}/postings/1/paste", "") }

      agency.skip(14)
      agency.report(zoom, "cover")
    }

    expect agency.boss.put(path, body).status() == if is_sightline { 204 } else { 200 }
  })
}

test "when a correction and a new rival's booking come at once, just one of them gets through" {
  with_server(() => {
    (agency, _) = with_zoom_misfiled()
    statuses = simulate(only: [], () => tasks.map_index(2, i => {
      if i == 0 { return agency.file("zoom", "car").status() }
      agency.ask(order("vroom")).status()
    }))

    expect statuses == if category_of_zoom(agency) == "car" { [200, 409] } else { [409, 201] }
  })
}
