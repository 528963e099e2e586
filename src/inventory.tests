import ./campaign { Terms }
import ./jobs
import ./samples { agency, booked, change, refusal, sample_terms }
import ./selection { Want }
import ./site { Place }
import ./stopping

test "a sightline can't be added between rivals, unless their posters never went up" {
  var state = agency(2)
  for brand in ["fizz", "pop"] { _ = booked(edit state, sample_terms(brand, 10, 1)) }
  expect refusal(state, draft => add_sightline(edit draft, "n1", "n2", 0)) == "rivals_in_sight"
  change(edit state, draft => add_sightline(edit draft, "n1", "n2", 24), today: 24)
}

test "a booked site can be repriced for later campaigns, but can't move" {
  var state = agency(1)
  _ = booked(edit state, sample_terms("fizz", 10, 1))
  var site = state.sites.get("n1") else panic("the sample has one")
  site.rate = 999
  change(edit state, draft => save_site(edit draft, "n1", site, 0))
  expect state.postings_of("fizz")[0].price(state.outages) == 1_400

  site.place.position = 50
  expect refusal(state, draft => save_site(edit draft, "n1", site, 0)) == "in_use"
}

// Fizz has n1 from day 10 until day 24, and the car Zoom has n2, in sight of it, from `start`.
fn with_fizz_facing_zoom(start: Day) -> State {
  var state = agency(2)
  add_sightline(edit state, "n1", "n2", 0)
  _ = booked(edit state, sample_terms("fizz", 10, 1))
  _ = state.sites.update("n2", site => site.audience = 2_000)
  expect booked(edit state, sample_terms("zoom", start, 1))[0].site == "n2"
  state
}

fn making_zoom_a_cola(state: State, today: Day) -> Text {
  refusal(state, draft => save_brand(edit draft, "zoom", "cola", today))
}

test "a correction is refused if new rivals are booked in sight, even just on the day of a cover" {
  expect making_zoom_a_cola(with_fizz_facing_zoom(each(10, 24)), 0) == "rivals_in_sight"
  expect making_zoom_a_cola(with_fizz_facing_zoom(25), 0) == "done"
}

test "a brand's own boards may face each other in its new category" {
  var state = agency(2)
  add_sightline(edit state, "n1", "n2", 0)
  _ = booked(edit state, sample_terms("zoom", 10, 2))
  change(edit state, draft => save_brand(edit draft, "zoom", "cola", 0))
}

test "a canceled campaign's poster stops a correction until it's covered" {
  var state = with_fizz_facing_zoom(10)
  for id in ["fizz", "zoom"] { jobs.paste(edit state, (id, 1), 10) }
  stopping.cancel(edit state, "zoom", 12)
  expect making_zoom_a_cola(state, 12) == "rivals_in_sight"
  jobs.cover(edit state, ("zoom", 1), 12)
  expect making_zoom_a_cola(state, 12) == "done"
}

test "an overdue poster stops a correction once the other is up, and else holds up its paste" {
  var state = with_fizz_facing_zoom(26)
  jobs.paste(edit state, ("fizz", 1), 10)
  var both_up = copy state
  jobs.paste(edit both_up, ("zoom", 1), 26)
  expect making_zoom_a_cola(both_up, 26) == "rivals_in_sight"

  change(edit state, draft => save_brand(edit draft, "zoom", "cola", 26), today: 26)
  expect refusal(state, draft => jobs.paste(edit draft, ("zoom", 1), 26)) == "awaiting_cover"
}

test "a poster whose days went by unpasted stops neither a correction nor its new rival's paste" {
  var state = with_fizz_facing_zoom(20)
  expect making_zoom_a_cola(state, 23) == "rivals_in_sight"
  change(edit state, draft => save_brand(edit draft, "zoom", "cola", 24), today: 24)
  change(edit state, draft => jobs.paste(edit draft, ("zoom", 1), 24), today: 24)
}

test "a crew that's cut back hands over tomorrow's jobs, and keeps today's" {
  var state = agency(1)
  _ = booked(edit state, sample_terms("fizz", 10, 1))
  van = state.crews.get("van") else panic("the sample has one")
  state.crews.put("truck", van)
  (today, crew) = each((9, "truck"), (10, "van"))
  change(
    edit state,
    draft => save_crew(edit draft, "van", Crew { ..van, days_off: [10] }, today),
    today,
  )
  expect state.postings_of("fizz")[0].paste.crew == crew
}

test "a crew that's cut back hands over only the jobs that it can't do" {
  var state = agency(3)
  _ = booked(edit state, sample_terms("fizz", 10, 3))
  van = state.crews.get("van") else panic("the sample has one")
  smaller = Crew { ..van, jobs_per_day: 2, days_off: [24] }
  expect refusal(state, draft => save_crew(edit draft, "van", smaller, 0)) == "no_crew"

  change(edit state, draft => save_crew(edit draft, "truck", van, 0))
  change(edit state, draft => save_crew(edit draft, "van", smaller, 0))
  postings = state.postings_of("fizz")
  expect postings.count(each => each.paste == Visit { day: 10, crew: "van" }) == 2
  expect postings.all(each => each.cover == Visit { day: 24, crew: "truck" })
}

test "a crew that's cut back keeps the job that no other can take" {
  var state = agency(1, jobs_per_day: 2)
  place = Place { district: "south", road: "quay", position: 0 }
  state.sites.put("s1", Site { place, audience: 5, rate: 100 })
  van = state.crews.get("van") else panic("the sample has one")
  state.crews.put("van", Crew { ..van, districts: ["north", "south"] })
  wants: List<Want> = [Want { district: "north", boards: 1 }, Want { district: "south", boards: 1 }]
  _ = booked(edit state, Terms { ..sample_terms("fizz", 10, 1), wants })

  state.crews.put("barrow", Crew { ..van, districts: ["south"] })
  districts: List<Code> = each(["north"], ["north", "south"])
  change(
    edit state,
    draft => save_crew(edit draft, "van", Crew { ..van, districts, jobs_per_day: 1 }, 0),
  )
  expect state.postings_of("fizz").map(each => "{each.site} {each.paste.crew} {each.cover.crew}")
    == ["n1 van van", "s1 barrow barrow"]
}

type District = east | north | south
type Room = Int where 0 <= it <= 3
type Districts = List<District> where it.size <= 4
data SmallCrew { serves: Districts, room: Room }

fn SmallCrew.crew(self) -> Crew {
  Crew {
    foreman: "fred",
    districts: Set.of(@serves).map(district => district.name),
    jobs_per_day: @room,
    weekdays: copy days.Weekday.all[..],
  }
}

// The most of these jobs that the first crew can keep, found by trying each job with each crew.
// It's none if they can't all be done.
fn most_kept(jobs: [District], crews: [SmallCrew]) -> Int? {
  job = jobs.first() else return 0
  var counts = List<Int>()
  for at, crew in crews {
    if crew.room == 0 or not crew.serves.has(job) { continue }
    var rest = copy crews
    rest[at].room -= 1
    kept = most_kept(jobs[1..], rest) else continue
    counts.push(if at == 0 { kept + 1 } else { kept })
  }

  counts.max()
}

test "a crew can be cut back whenever its jobs can be shared out, and keeps as many as it can" (
  jobs: Districts,
  van: SmallCrew,
  barrow: SmallCrew,
  truck: SmallCrew,
) {
  var state = agency(0)
  for (id, crew) in [("barrow", barrow), ("truck", truck)] { state.crews.put(id, crew.crew()) }
  for at, district in jobs {
    var posting = samples.sample_posting("fizz", 10, 24)
    posting.site = "{at}"
    posting.place.district = district.name
    state.postings.put(("fizz", at + 1), posting)
  }

  best = most_kept(jobs, [van, barrow, truck])
  change(edit state, draft => save_crew(edit draft, "van", van.crew(), 0)) catch e {
    expect e.client_code() == "no_crew" and best is none
    return
  }

  for day in [10, 24] { expect state.jobs_booked(Visit { day, crew: "van" }) == best }
}

test "a job is handed to the most local crew, to save the ones that other districts may need" {
  var state = agency(1)
  _ = booked(edit state, sample_terms("fizz", 10, 1))
  van = state.crews.get("van") else panic("the sample has one")
  state.crews.put("rover", Crew { ..van, districts: ["north", "south"] })
  state.crews.put("truck", van)
  change(edit state, draft => save_crew(edit draft, "van", Crew { ..van, jobs_per_day: 0 }, 0))
  expect state.postings_of("fizz")[0].visits().all(visit => visit.crew == "truck")
}
