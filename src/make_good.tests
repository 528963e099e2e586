import ./campaign { Terms }
import ./days { end_of_time }
import ./inventory
import ./jobs
import ./posting { Posting }
import ./samples { agency, booked, change, sample_terms }
import ./selection { Want }
import ./site { Code, DailyAudience, DailyRate, Place, Site }
import ./stopping

// Loses n1 for good from day 17, which takes 7 days of 1,000 people from a campaign that starts on
// day 10. Returns Fizz's postings afterward.
fn lose_n1(edit state: State) -> List<Posting> {
  lost = Span { from: 17, until: end_of_time }
  change(edit state, draft => _ = after_loss(edit draft, "n1", "loss", lost, 5), today: 5)
  state.postings_of("fizz")
}

fn runs(postings: [Posting]) -> List<Text> {
  postings.map(each => "{each.site} {each.sold.from}..{each.sold.until}")
}

fn missing(state: State) -> Int {
  state.campaign("fizz").audience(state.postings_of("fizz"), state.outages).missing
}

test "a lost site is replaced from the day that it's lost, for long enough to make up its audience" {
  var state = agency(2)
  _ = booked(edit state, Terms { ..sample_terms("fizz", 10, 1), spacing: 300 })
  expect runs(lose_n1(edit state)) == ["n1 10..17", "n2 17..25"] and missing(state) == 0
}

test "with no site to spare, the other boards get extra days" {
  var state = agency(2)
  _ = booked(edit state, sample_terms("fizz", 10, 2))
  _ = state.sites.update("n2", site => site.rate = 1_000_000)
  expect runs(lose_n1(edit state)) == ["n1 10..17", "n2 10..32"] and missing(state) == 0
}

test "a replacement that costs more than the budget has left is waived, and never charged" {
  var state = agency(2)
  _ = booked(edit state, Terms { ..sample_terms("fizz", 10, 1), budget: 1_400 })
  _ = state.sites.update("n2", site => site.rate = 300)
  postings = lose_n1(edit state)
  bill = state.campaign("fizz").bill(postings, state.outages, 5)
  expect missing(state) == 0 and bill.price == 1_400 and bill.waived == 700 + 8 * 300 - 1_400
}

test "a replacement keeps out of a rival's sight, and away from the campaign's other boards" {
  var state = agency(6)
  _ = booked(edit state, Terms { ..sample_terms("fizz", 10, 2), spacing: 150, grace_days: 0 })
  inventory.add_sightline(edit state, "n2", "n5", 0)
  expect booked(edit state, sample_terms("pop", 10, 1))[0].site == "n2"

  // n4 is too near n3, and n5 can be seen with Pop's n2.
  expect runs(lose_n1(edit state)) == ["n1 10..17", "n3 10..24", "n6 17..25"]
}

test "extra days stop short of a rival's booking, and the rest can be made up once it's canceled" {
  var state = agency(3)
  _ = booked(edit state, sample_terms("fizz", 10, 2))
  state.losses.put(("n3", "closed"), Span { from: 0, until: 28 })
  for site in ["n1", "n2"] { _ = state.sites.update(site, each => each.audience = 1) }
  inventory.add_sightline(edit state, "n2", "n3", 0)
  expect booked(edit state, sample_terms("pop", 28, 1))[0].site == "n3"

  expect runs(lose_n1(edit state)) == ["n1 10..17", "n2 10..27"]
  expect missing(state) == 7_000 - 3 * 990

  change(edit state, draft => stopping.cancel(edit draft, "pop", 5), today: 5)
  change(edit state, draft => make_good(edit draft, "fizz", 5), today: 5)
  expect missing(state) == 0
}

test "another of the campaign's districts makes up what the lost site's can't" {
  var state = agency(1)
  place = Place { district: "south", road: "quay", position: 0 }
  state.sites.put("s1", Site { place, audience: 3_500, rate: 100 })
  _ = state.crews.update("van", crew => crew.districts.push("south"))
  wants: List<Want> = [Want { district: "north", boards: 1 }, Want { district: "south", boards: 1 }]
  _ = booked(edit state, Terms { ..sample_terms("fizz", 10, 1), wants, budget: 2_800 })
  _ = state.sites.update("s1", site => site.rate = 1_000)
  expect runs(lose_n1(edit state)) == ["n1 10..17", "s1 10..26"]
}

test "days that a late crew missed can be made up, but not after the deadline or a cancellation" {
  var state = agency(1)
  _ = booked(edit state, Terms {
    ..sample_terms("fizz", 10, 1),
    stagger_days: 0,
    grace_days: 2,
    budget: 1_400,
  })

  jobs.paste(edit state, ("fizz", 1), 13)

  var canceled = copy state
  stopping.cancel(edit canceled, "fizz", 14)
  make_good(edit canceled, "fizz", 14)
  expect runs(canceled.postings_of("fizz")) == ["n1 13..14"]

  change(edit state, draft => make_good(edit draft, "fizz", 14), today: 14)
  expect runs(state.postings_of("fizz")) == ["n1 13..26"] and missing(state) == 1_000
}

test "a site that's only free for short stretches is used for each of them" {
  var state = agency(2)
  _ = booked(edit state, sample_terms("fizz", 10, 1))
  for (from, until) in [(12, 13), (15, 16), (18, 19), (21, 99)] {
    state.losses.put(("n2", "{from}"), Span { from, until })
  }

  // Every day from the loss on is used before any that's earlier.
  expect runs(lose_n1(edit state))
    == ["n1 10..17", "n2 19..21", "n2 16..18", "n2 10..12", "n2 13..15"]
  expect missing(state) == 0
}

test "a replacement goes up after the crew's holiday, if it couldn't be covered before that" {
  // With a day less, that would leave 80 missing, so it runs into the holiday instead.
  (grace_days, expected) = each((15, "n2 33..42"), (14, "n2 17..27"))
  var state = agency(2)
  _ = booked(edit state, Terms { ..sample_terms("fizz", 10, 1), grace_days })
  jobs.paste(edit state, ("fizz", 1), 10)
  _ = state.crews.update("van", crew => crew.days_off = List.filled_by(15, i => 18 + i))

  lost = Span { from: 16, until: end_of_time }
  change(edit state, draft => _ = after_loss(edit draft, "n1", "loss", lost, 16), today: 16)
  expect runs(state.postings_of("fizz")) == ["n1 10..16", expected] and missing(state) == 0
}

test "every campaign that a loss affects is made good" {
  var state = agency(2)
  for (brand, start) in [("fizz", 10), ("pop", 24), ("cherry", 38)] {
    expect booked(edit state, sample_terms(brand, start, 1))[0].site == "n1"
  }

  _ = lose_n1(edit state)
  for id, campaign in state.campaigns.all().to_map() {
    postings = state.postings_of(id)
    expect postings.size > 1 and campaign.audience(postings, state.outages).missing == 0
  }
}

test "each of a loss's campaigns keeps clear of the replacements that the others were given" {
  var state = agency(1)
  _ = booked(edit state, Terms { ..sample_terms("fizz", 10, 1), grace_days: 4 })
  _ = booked(edit state, sample_terms("pop", 24, 1))

  // Fizz has looked at both boards by the time that it takes b. That leaves c a day short for Pop.
  add_sites(edit state, [("b", 1_000, 20), ("c", 1_000, 10)])
  inventory.add_sightline(edit state, "b", "c", 0)
  for (site, from, until) in [("b", 0, 24), ("c", 0, 28), ("c", 45, 99)] {
    state.losses.put((site, "{from}"), Span { from, until })
  }

  expect runs(lose_n1(edit state)) == ["n1 10..17", "b 24..31"]
  expect runs(state.postings_of("pop")) == ["n1 24..24", "b 31..45"]
}

test "the first choice is the cheapest site that makes it all up, and not the best value" {
  var state = agency(4)
  _ = booked(edit state, sample_terms("fizz", 10, 1))

  // To reach 7,000 people, these cost 700, 600 and 900 cents.
  for (id, audience, rate) in [("n2", 1_000, 100), ("n3", 3_500, 300), ("n4", 50_000, 900)] {
    _ = state.sites.update(id, site => site = Site { ..site, audience, rate })
  }

  expect runs(lose_n1(edit state)) == ["n1 10..17", "n3 17..19"]
}

test "a lost audience is made up in its own district, even if another is cheaper" {
  var state = agency(2)
  place = Place { district: "south", road: "quay", position: 0 }
  state.sites.put("s1", Site { place, audience: 7_000, rate: 1 })
  _ = state.crews.update("van", crew => crew.districts.push("south"))
  wants: List<Want> = [Want { district: "south", boards: 1 }, Want { district: "north", boards: 1 }]
  _ = booked(edit state, Terms { ..sample_terms("fizz", 10, 1), wants })
  expect runs(lose_n1(edit state)).sorted() == ["n1 10..17", "n2 17..25", "s1 10..24"]
}

test "days are made up for a poster that still hasn't been pasted" {
  var state = agency(1)
  _ = booked(edit state, sample_terms("fizz", 10, 1))
  change(edit state, draft => make_good(edit draft, "fizz", 13), today: 13)
  expect runs(state.postings_of("fizz")) == ["n1 13..27"]
}

test "a poster that's only waiting to be covered isn't sold the days that it waits" {
  var state = agency(1)
  _ = booked(edit state, sample_terms("fizz", 10, 1))
  jobs.paste(edit state, ("fizz", 1), 12)
  change(edit state, draft => make_good(edit draft, "fizz", 24), today: 24)
  expect runs(state.postings_of("fizz")) == ["n1 12..24", "n1 25..27"]
}

test "extra days can run up to a poster's own cover, even if that fills the crew's day" {
  var state = agency(1, jobs_per_day: 1)
  _ = state.crews.update("van", crew => crew.weekdays = [:mon])  // Those are days 4, 11, 18 and 25.
  _ = booked(edit state, Terms { ..sample_terms("fizz", 11, 1), grace_days: 0 })
  _ = state.postings.update(("fizz", 1), posting => posting.sold.until = 22)
  _ = state.crews.update("van", crew => crew.days_off = [32])
  change(edit state, draft => make_good(edit draft, "fizz", 5), today: 5)
  expect runs(state.postings_of("fizz")) == ["n1 11..25"]
}

test "a crew that extra days have freed can paste a replacement" {
  var state = agency(2, jobs_per_day: 1)
  _ = state.crews.update("van", crew => crew.weekdays = [:mon])
  _ = state.sites.update("n2", site => site.rate = 200)
  _ = booked(edit state, Terms { ..sample_terms("fizz", 4, 1), stagger_days: 0, grace_days: 11 })
  jobs.paste(edit state, ("fizz", 1), 17)
  change(edit state, draft => make_good(edit draft, "fizz", 17), today: 17)
  expect runs(state.postings_of("fizz")) == ["n1 17..29", "n2 18..21"]
}

test "a replacement can go in sight of a rival's poster whose days went by unpasted" {
  var state = agency(2)
  inventory.add_sightline(edit state, "n1", "n2", 0)
  _ = booked(edit state, Terms { ..sample_terms("fizz", 2, 1), grace_days: 17 })
  lapsed = samples.sample_posting("pop", 17, 30, wait: 6)
  state.postings.put(("pop", 1), Posting { ..lapsed, site: "n2" })

  change(edit state, draft => make_good(edit draft, "fizz", 30), today: 30)
  expect runs(state.postings_of("fizz")).has("n1 31..36")
}

test "a crew that one campaign's extra days have freed is used for another that lost the site" {
  var state = agency(3, jobs_per_day: 1)
  _ = booked(edit state, sample_terms("fizz", 10, 1))
  expect runs(booked(edit state, sample_terms("pop", 25, 2))) == ["n1 25..39", "n2 26..40"]

  // Day 40 is Fizz's last chance, and the crew is booked to cover Pop's n2 then.
  days_off = List.filled_by(70, day => day).filter(day => day is not 10 | 24 | 26 | 40 | 45 | 55)
  _ = state.crews.update("van", crew => crew.days_off = days_off.map(day => day))
  expect runs(lose_n1(edit state)) == ["n1 10..17", "n3 40..41"]
  expect runs(state.postings_of("pop")) == ["n1 25..25", "n2 26..55"]
}

type CrewDay = Int where 17 <= it <= 60
type CrewDays = List<CrewDay> where it.size <= 6

test "after a loss, asking for a make-good finds nothing more for any campaign" (extra: CrewDays) {
  var state = agency(3, jobs_per_day: 1)
  for (brand, start, boards) in [("fizz", 10, 1), ("pop", 25, 2)] {
    _ = booked(edit state, sample_terms(brand, start, boards))
  }

  // The crew works only on the days of the visits that outlast the loss, and on a few more.
  days_off = List
    .filled_by(70, day => day)
    .filter(day => day is not 10 | 24 | 26 | 40 and not extra.any(other => other == day))
  _ = state.crews.update("van", crew => crew.days_off = days_off.map(day => day))
  _ = lose_n1(edit state)
  for id in ["fizz", "pop"] {
    var asked = copy state
    make_good(edit asked, id, 5)
    expect runs(asked.postings_of(id)) == runs(state.postings_of(id))
  }
}

// ## What a make-good buys
// In these, a day's number is its date in March, and a site is its name, audience and rate.

type Listed = (Text, DailyAudience, DailyRate)

const big: Listed = ("big", 50_000, 4_000)
const small_ones: List<Listed> = [("e", 600, 60), ("f", 600, 66), ("g", 400, 48)]

fn march_terms(budget: Int = 10_000) -> Terms { Terms { ..sample_terms("fizz", 5, 1), budget } }
fn no_slack() -> Terms { Terms { ..march_terms(), stagger_days: 0, grace_days: 0 } }

fn add_sites(edit state: State, sites: [Listed], district: Code = "north") {
  for (id, audience, rate) in sites {
    place = Place { district, road: id, position: 0 }
    state.sites.put(id, Site { place, audience, rate })
  }
}

// Fizz has all of `own`, and the `free` sites are added once it's booked.
fn march_agency(terms: Terms, own: [Listed], free: [Listed]) -> State {
  var state = agency(0)
  add_sites(edit state, own)
  _ = booked(edit state, Terms { ..terms, wants: [Want { district: "north", boards: own.size }] })
  add_sites(edit state, free)
  state
}

fn lose_a(edit state: State, from: Day) {
  lost = Span { from, until: end_of_time }
  change(edit state, draft => _ = after_loss(edit draft, "a", "loss", lost, 1), today: 1)
}

fn outcome(state: State) -> Text {
  postings = state.postings_of("fizz")
  bill = state.campaign("fizz").bill(postings, state.outages, 1)
  listed = runs(postings).sorted().join(", ")
  "{listed}: {bill.price} to pay, {bill.waived} waived, {missing(state)} missing"
}

test "a poster that went up two days late gets two more, and not a day on a huge board" {
  var state = march_agency(march_terms(), [("a", 500, 50)], [big])
  jobs.paste(edit state, ("fizz", 1), 7)
  change(edit state, draft => make_good(edit draft, "fizz", 7), today: 7)
  expect outcome(state) == "a 7..21: 700 to pay, 0 waived, 0 missing"
}

test "the agency waives no more than it takes to reach the people who are missing" {
  free: List<Listed> = [("huge", 500_000, 40_000), ("b", 1_000, 110)]
  var state = march_agency(march_terms(budget: 1_400), [("a", 1_000, 100)], free)
  lose_a(edit state, 17)
  expect outcome(state) == "a 5..17, b 17..19: 1400 to pay, 20 waived, 0 missing"
}

test "a poster stays up, rather than being covered and pasted again on the same day" {
  var state = march_agency(march_terms(), [("a", 500, 50), ("c", 500, 50)], [big])
  lose_a(edit state, 17)
  expect outcome(state) == "a 5..17, c 5..21: 1400 to pay, 0 waived, 0 missing"
}

test "ways are compared afresh, by the people who are still missing" {
  var state = march_agency(no_slack(), [("a", 1_000, 100)], [big] + small_ones)
  lose_a(edit state, 18)
  expect outcome(state) == "a 5..18, e 18..19, g 18..19: 1408 to pay, 0 waived, 0 missing"
}

test "a first choice may reach twice the missing audience, and no more" {
  (audience, expected) = each(
    (2_000, "a 5..18, d 18..19: 1450 to pay, 0 waived, 0 missing"),
    (2_001, "a 5..18, e 18..19, g 18..19: 1408 to pay, 0 waived, 0 missing"),
  )
  var state = march_agency(no_slack(), [("a", 1_000, 100)], [big] + small_ones)
  add_sites(edit state, [("d", audience, 150)])
  lose_a(edit state, 18)
  expect outcome(state) == expected
}

test "a board that's far too large is taken when there's nothing else" {
  var state = march_agency(march_terms(), [("a", 500, 50)], [big])
  lose_a(edit state, 17)
  expect outcome(state) == "a 5..17, big 17..18: 4600 to pay, 0 waived, 0 missing"
}

test "a tie goes to extra days, and then to the larger daily audience" {
  (own, expected) = each(
    (2, "a 5..17, c 5..21: 1400 to pay, 0 waived, 0 missing"),
    (1, "a 5..17, large 17..18: 700 to pay, 0 waived, 0 missing"),
  )
  boards: List<Listed> = [("a", 500, 50), ("c", 500, 50)]
  free: List<Listed> = [("half", 250, 25), ("large", 1_000, 100), ("same", 500, 50)]
  var state = march_agency(march_terms(), boards[..own], free)
  lose_a(edit state, 17)
  expect outcome(state) == expected
}

test "a cheap site's second stretch is taken before a dearer site" {
  free: List<Listed> = [("cheap", 1_000, 110), ("dear", 1_000, 120)]
  var state = march_agency(Terms { ..no_slack(), budget: 1_400 }, [("a", 1_000, 100)], free)
  for (from, until) in [(0, 16), (17, 18)] {
    state.losses.put(("cheap", "{from}"), Span { from, until })
  }

  lose_a(edit state, 16)
  expect outcome(state)
    == "a 5..16, cheap 16..17, cheap 18..19, dear 16..17: 1400 to pay, 40 waived, 0 missing"
}

test "another district has the first choice only if it would make up the whole loss" {
  (has_local_site, expected) = each(
    (false, "a 5..18, d 18..19, s 5..19: 1464 to pay, 0 waived, 0 missing"),
    (true, "a 5..18, e 18..19, g 18..19, n 18..19, s 5..19: 1423 to pay, 0 waived, 0 missing"),
  )
  var state = agency(0)
  _ = state.crews.update("van", crew => crew.districts.push("south"))
  add_sites(edit state, [("a", 1_000, 100)])
  add_sites(edit state, [("s", 1, 1)], "south")
  wants: List<Want> = [Want { district: "north", boards: 1 }, Want { district: "south", boards: 1 }]
  _ = booked(edit state, Terms { ..no_slack(), wants })
  add_sites(edit state, small_ones + [("d", 1_500, 150)], "south")
  if has_local_site { add_sites(edit state, [("n", 1, 1)]) }
  lose_a(edit state, 18)
  expect outcome(state) == expected
}

test "a small board isn't taken if it would shut out the only one that's enough" {
  var state = march_agency(Terms { ..no_slack(), spacing: 300 }, [("a", 1_000, 100)], [big])
  add_sites(edit state, [("e", 600, 60)])
  for site in ["big", "e"] {
    state.losses.put((site, "closed"), Span { from: 0, until: 18 })
  }

  is_too_near = each(true, false)
  if is_too_near {
    _ = state.sites.update("e", site => site.place.road = "big")
  } else {
    _ = state.crews.update("van", crew => crew.jobs_per_day = 2)  // One of those covers a.
  }

  lose_a(edit state, 18)
  expect outcome(state) == "a 5..18, big 18..19: 5300 to pay, 0 waived, 0 missing"
}

test "a way that was passed over is priced again once another has taken its crew" {
  free: List<Listed> = [("m", 1_500, 120), ("s", 100, 10), ("t", 200, 22)]
  var state = march_agency(Terms { ..no_slack(), budget: 1_400 }, [("a", 1_000, 100)], free)
  _ = state.crews.update("van", crew => crew.jobs_per_day = 2)

  // Two days of m are dearer than t for each missing person, but one day is cheaper.
  lose_a(edit state, 17)
  expect runs(state.postings_of("fizz")).first_items(3) == ["a 5..17", "s 17..19", "m 18..19"]
  expect missing(state) == 0
}

test "a board is used again when extra days have brought its cover forward" {
  var state = march_agency(Terms { ..no_slack(), grace_days: 4 }, [("a", 500, 50)], [])
  _ = state.postings.update(("fizz", 1), posting => posting.cover.day = 24)
  _ = state.sites.update("a", site => site.rate = 40)
  state.losses.put(("a", "closed"), Span { from: 20, until: 21 })
  jobs.paste(edit state, ("fizz", 1), 8)
  change(edit state, draft => make_good(edit draft, "fizz", 8), today: 8)
  expect outcome(state) == "a 21..23, a 8..20: 680 to pay, 0 waived, 0 missing"
}

test "when cheap ways would use up the crew, the last is the cheapest that's enough" {
  free: List<Listed> = [("e", 600, 30), ("g", 300, 33), ("h", 500, 70), ("i", 900, 80)]
  var state = march_agency(no_slack(), [("a", 1_000, 100)], free)
  _ = state.crews.update("van", crew => crew.jobs_per_day = 3)  // One of those covers a.
  for (site, _, _) in free {
    state.losses.put((site, "closed"), Span { from: 0, until: 18 })
  }

  lose_a(edit state, 18)
  expect outcome(state) == "a 5..18, e 18..19, h 18..19: 1400 to pay, 0 waived, 0 missing"
}

test "a cheap site's second stretch isn't taken if it would leave the buyer shorter" {
  free: List<Listed> = [("cheap", 600, 30), ("dear", 1_000, 100)]
  var state = march_agency(no_slack(), [("a", 1_000, 100)], free)
  for (site, from, until) in [
    ("cheap", 0, 13),
    ("cheap", 14, 15),
    ("cheap", 16, 99),
    ("dear", 0, 15),
  ] {
    state.losses.put((site, "{from}"), Span { from, until })
  }

  // The crew has one job a day, so a second stretch of cheap would leave no day to paste dear.
  _ = state.crews.update("van", crew => {
    crew.jobs_per_day = 1
    crew.days_off = [17, 18]
  })

  lose_a(edit state, 12)
  expect outcome(state) == "a 5..12, cheap 13..14, dear 15..19: 1130 to pay, 0 waived, 2400 missing"
}

test "a replacement that waits a week for its cover keeps clear of a rival that goes up that day" {
  (rival_start, expected) = each((25, 1_000), (26, 0))
  var state = march_agency(no_slack(), [("a", 1_000, 100)], [("b", 1_000, 100), ("c", 1, 1)])
  inventory.add_sightline(edit state, "b", "c", 0)
  rival = samples.posting_on(state, "c", "pop", rival_start, 40)
  state.postings.put(("pop", 1), rival)
  for (site, until) in [("b", 18), ("c", 25)] {
    state.losses.put((site, "closed"), Span { from: 0, until })
  }

  _ = state.crews.update("van", crew => crew.days_off = List.filled_by(6, i => 19 + i))
  lose_a(edit state, 18)
  expect missing(state) == expected
}

test "days out add nothing to the price of extra days, or to their audience" {
  var state = march_agency(march_terms(), [("a", 500, 50), ("c", 500, 50)], [("b", 500, 51)])
  state.outages.put(("c", "dark"), Span { from: 20, until: 25 })
  lose_a(edit state, 17)
  expect outcome(state) == "a 5..17, c 5..26: 1400 to pay, 0 waived, 0 missing"
}

test "a replacement that stops for an outage stays up through it, if that's the cheapest way" {
  free: List<Listed> = [("b", 1_000, 100), ("dear", 500, 60)]
  var state = march_agency(Terms { ..no_slack(), budget: 1_400 }, [("a", 1_000, 100)], free)
  state.outages.put(("b", "dark"), Span { from: 17, until: 18 })
  lose_a(edit state, 15)
  expect outcome(state) == "a 5..15, b 15..19, dear 15..17: 1400 to pay, 20 waived, 0 missing"
}

test "a poster with extra days may await its cover near another of the campaign's boards" {
  var state = march_agency(Terms { ..march_terms(), spacing: 300 }, [("a", 1_000, 100)], [])
  place = Place { district: "north", road: "a", position: 200 }
  state.sites.put("b", Site { place, audience: 1, rate: 100 })
  state.add_posting("fizz", Posting {
    ..samples.posting_on(state, "b", "fizz", 22, 36),
    is_replacement: true,
  })

  _ = state.crews.update("van", crew => crew.days_off = [20, 21, 23])
  _ = state.crews.update("van", crew => crew.jobs_per_day = 1)
  jobs.paste(edit state, ("fizz", 1), 9)
  change(edit state, draft => make_good(edit draft, "fizz", 9), today: 9)
  expect runs(state.postings_of("fizz")) == ["a 9..22", "b 22..36"]
  expect state.posting(("fizz", 1)).cover.day == 24
}

// ## Ways that run longer than is enough

// Fizz has a, and is about to lose it from day 10. The crew is off from day 11 to day 18.
fn before_a_holiday(free: [Listed]) -> State {
  var state = march_agency(no_slack(), [("a", 1_000, 100)], free)
  _ = state.crews.update("van", crew => crew.days_off = List.filled_by(8, i => 11 + i))
  for (site, _, _) in free {
    state.losses.put((site, "closed"), Span { from: 0, until: 10 })
  }

  state
}

test "a way doesn't run longer than is enough when a dearer one makes it all up" {
  var state = before_a_holiday([("b", 9_000, 200), ("dear", 1_000, 500)])
  lose_a(edit state, 10)
  expect outcome(state) == "a 5..10, dear 10..19: 5000 to pay, 0 waived, 0 missing"
}

test "a longer way is priced by all its days, and takes the place of ways that weren't enough" {
  var state = before_a_holiday([("b", 9_000, 200), ("c", 4_500, 150), ("small", 100, 100)])
  if each(true, false) {
    _ = state.crews.update("van", crew => crew.jobs_per_day = 2)  // One of those covers a.
  }

  lose_a(edit state, 10)
  expect outcome(state) == "a 5..10, c 10..13: 950 to pay, 0 waived, 0 missing"
}

test "a longer replacement takes no day that's lost or out" {
  var state = before_a_holiday([("b", 9_000, 200)])
  days = Span { from: 12, until: 13 }
  if each(true, false) {
    state.losses.put(("b", "1"), days)
  } else {
    state.outages.put(("b", "1"), days)
  }

  lose_a(edit state, 10)
  expect outcome(state) == "a 5..10: 500 to pay, 0 waived, 9000 missing"
}

test "a longer way doesn't take the board that makes another buyer whole" {
  var state = march_agency(Terms { ..no_slack(), grace_days: 4 }, [("a", 1_000, 100)], [])
  _ = booked(edit state, Terms { ..no_slack(), brand: "zoom", start: 19 })
  add_sites(edit state, [("b", 2_000, 100)])
  state.losses.put(("b", "closed"), Span { from: 0, until: 19 })
  _ = state.crews.update("van", crew => crew.days_off = List.filled_by(7, i => 20 + i))

  // Fizz needs only day 19, but its poster would then be on b until day 27.
  state.losses.put(("b", "gone"), Span { from: 27, until: 99 })
  lose_a(edit state, 18)
  expect runs(state.postings_of("zoom")) == ["a 19..19", "b 19..26"] and missing(state) == 1_000
}

// ## Stretches that run end to end

test "extra days are joined to a replacement on their own board, unless its figures have changed" {
  (rate, expected) = each((100, "a 10..24"), (90, "a 10..21, a 21..24"))
  var state = march_agency(Terms { ..no_slack(), grace_days: 5 }, [("a", 1_000, 100)], [])
  _ = state.sites.update("a", site => site.rate = rate)
  jobs.paste(edit state, ("fizz", 1), 10)

  // 4,500 are missing. Five extra days would overshoot, so the three after its cover come first.
  _ = state.postings.update(("fizz", 1), posting => posting.cover.day = 21)
  state.add_posting("fizz", Posting {
    ..samples.sample_posting("fizz", 5, 6),
    audience: 500,
    stage: :covered(5, 6),
    is_replacement: true,
  })

  change(edit state, draft => make_good(edit draft, "fizz", 10), today: 10)
  expect runs(state.postings_of("fizz").filter(each => each.site == "a")).join(", ") == expected
  expect missing(state) == 0
}

test "a posting from an earlier make-good keeps its first day" {
  var state = march_agency(no_slack(), [("a", 1_000, 100)], [("b", 500, 50)])
  state.losses.put(("b", "closed"), Span { from: 0, until: 12 })
  lose_a(edit state, 12)
  state.losses.remove(("b", "closed"))
  change(edit state, draft => make_good(edit draft, "fizz", 1), today: 1)
  expect runs(state.postings_of("fizz")) == ["a 5..12", "b 12..19", "b 5..12"]
}
