import ./campaign { Terms }
import ./crew { Crew }
import ./days { Span }
import ./inventory
import ./posting { Posting, Visit }
import ./samples { agency, booked, sample_terms }
import ./site { Code, Place, Site }

fn sites_of(postings: [Posting]) -> List<Text> { postings.map(each => each.site).sorted() }

fn starts_of(postings: [Posting]) -> List<Int> {
  postings.map(each => Int(each.sold.from)).sorted()
}

fn refusal(state: State, terms: Terms) -> Text {
  samples.refusal(state, draft => book(edit draft, "tried", Campaign { terms, buyer: "ann" }, 0))
}

test "a campaign gets the best sites that are far enough apart" {
  var state = agency(6)
  postings = booked(edit state, Terms { ..sample_terms("fizz", 10, 3), spacing: 150 })
  expect sites_of(postings) == ["n1", "n3", "n5"] and starts_of(postings) == [10, 10, 10]
}

test "starts are staggered to suit the crew, and each board still gets its whole fortnight" {
  var state = agency(9, jobs_per_day: 2)
  expect refusal(state, sample_terms("fizz", 10, 9)) == "no_crew"

  postings = booked(edit state, sample_terms("fizz", 10, 5))
  expect starts_of(postings) == [10, 10, 11, 11, 12]
  expect postings.all(each => each.sold.size() == 14 and each.cover.day == each.sold.until)
}

test "a rival is kept out of sight, and the same brand isn't" {
  var state = agency(3)
  inventory.add_sightline(edit state, "n1", "n2", 0)
  _ = booked(edit state, sample_terms("fizz", 10, 1))
  expect refusal(state, sample_terms("pop", 10, 2)) == "too_few_sites"
  expect refusal(state, sample_terms("fizz", 10, 2)) == "done"
  expect sites_of(booked(edit state, sample_terms("pop", 10, 1))) == ["n3"]
}

test "a rival waits for a poster that's only covered after the weekend" {
  var state = agency(2)
  inventory.add_sightline(edit state, "n1", "n2", 0)
  _ = state.crews.update("van", crew => crew.days_off = [24, 25])
  expect booked(edit state, sample_terms("fizz", 10, 1))[0].cover.day == 26

  // The same board can change hands on the day that it's covered.
  expect starts_of(booked(edit state, sample_terms("pop", 24, 2))) == [26, 27]
}

test "a board that loses the last crew to another is replaced by one that can start sooner" {
  var state = agency(3, jobs_per_day: 1)
  for i in 1..=2 {
    sample = samples.sample_posting("fizz", 2, 11)
    cover = Visit { day: 11, crew: "other" }
    state.postings.put(("earlier", i), Posting { ..sample, site: "n{i}", cover })
  }

  terms = Terms { ..sample_terms("pop", 10, 2), stagger_days: 1 }
  expect sites_of(booked(edit state, terms)) == ["n1", "n3"]
}

test "a shared crew is saved for the district that has no other" {
  var state = agency(2, jobs_per_day: 1)
  place = Place { district: "south", road: "quay", position: 0 }
  state.sites.put("s1", Site { place, audience: 5, rate: 100 })
  van = state.crews.get("van") else panic("the sample has one")
  state.crews.put("a-rover", Crew { ..van, districts: ["north", "south"] })

  wants: List<Want> = [Want { district: "north", boards: 1 }, Want { district: "south", boards: 1 }]
  terms = Terms { ..sample_terms("pop", 10, 1), wants, stagger_days: 0 }
  expect sites_of(booked(edit state, terms)) == ["n1", "s1"]
}

test "a campaign is refused if it's a cent over its budget, or would start today" {
  state = agency(2)
  expect refusal(state, Terms { ..sample_terms("fizz", 10, 2), budget: 2_800 }) == "done"
  expect refusal(state, Terms { ..sample_terms("fizz", 10, 2), budget: 2_799 }) == "over_budget"
  expect refusal(state, sample_terms("fizz", 0, 1)) == "too_late"
  expect refusal(state, sample_terms("fizz", 1, 1)) == "done"
}

test "a poster whose days went by unpasted doesn't hold up a booking until its cover" {
  var state = agency(1)
  _ = state.crews.update("van", crew => crew.days_off = [24, 25, 26, 27])
  expect booked(edit state, sample_terms("fizz", 10, 1))[0].cover.day == 28

  // The crew's holiday is called off, and from day 24 Fizz is shown its poster as dropped.
  _ = state.crews.update("van", crew => crew.days_off = [])
  pop = Campaign { terms: Terms { ..sample_terms("pop", 25, 1), stagger_days: 0 }, buyer: "bo" }
  samples.change(edit state, draft => book(edit draft, "pop", pop, 24), today: 24)
  expect starts_of(state.postings_of("pop")) == [25]
}

test "a poster may await its cover in an outage" {
  var state = agency(1)
  state.outages.put(("n1", "dark"), Span { from: 24, until: 40 })
  _ = state.crews.update("van", crew => crew.days_off = [24, 25])
  expect refusal(state, sample_terms("fizz", 11, 1)) == "too_few_sites"
  expect booked(edit state, sample_terms("fizz", 10, 1))[0].cover.day == 26
}

// With nine sites, the north is too large for every set to be tried.
test "a district whose best boards can't have crews takes its cheapest, and the others their best" {
  var state = agency(9, jobs_per_day: 1)
  van = state.crews.get("van") else panic("the sample has one")
  state.crews.put("barrow", Crew { ..van, districts: ["south"] })
  for (id, audience, rate) in [("s1", 5, 1), ("s2", 500, 100)] {
    state.sites.put(id, Site {
      place: Place { district: "south", road: id, position: 0 },
      audience,
      rate,
    })
  }

  // n1 is too near n2, and has to be covered on the same day as any of the rest.
  for (id, _) in state.sites_in("north") {
    if id != "n2" { state.losses.put((id, "soon"), Span { from: 24, until: 99 }) }
  }

  for (id, audience, rate) in [("n1", 5_000, 200), ("n2", 990, 50), ("n4", 970, 50)] {
    _ = state.sites.update(id, site => site = Site { ..site, audience, rate })
  }

  wants: List<Want> = [Want { district: "north", boards: 2 }, Want { district: "south", boards: 1 }]
  terms = Terms { ..sample_terms("fizz", 10, 1), spacing: 150, wants }
  expect sites_of(booked(edit state, terms)) == ["n2", "n4", "s2"]
}

test "a district in the middle can have a shared crew first" {
  names: List<Code> = each(["a", "b", "c"], ["a", "b", "c", "d"])
  var state = agency(0, jobs_per_day: 1)
  van = state.crews.get("van") else panic("the sample has one")
  state.crews.remove("van")

  // Any of the others would take x, and leave b with only a crew that never works.
  for (id, other, jobs_per_day) in [("x", "b", 1), ("y", "e", 3)] {
    state.crews.put(id, Crew { ..van, districts: ["a", "c", "d", other], jobs_per_day })
  }

  for id in ["idle", "resting"] {
    state.crews.put(id, Crew { ..van, districts: ["b"], jobs_per_day: 0 })
  }

  wants = names.map(district => Want { district, boards: 1 })
  for Want { district, .. } in wants {
    state.sites.put(district, Site {
      place: Place { district, road: district, position: 0 },
      audience: 5,
      rate: 1,
    })
  }

  terms = Terms { ..sample_terms("fizz", 10, 1), stagger_days: 0, wants }
  expect sites_of(booked(edit state, terms)).size == names.size
}
