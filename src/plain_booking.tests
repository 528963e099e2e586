// Compares bookings with trying every choice of sites, days and crews. It shares no code with the
// search, and goes by the words of NOTES.md.
import random
import ./booking
import ./campaign { Campaign, Terms }
import ./crew { Crew }
import ./days { Day, Span, Weekday }
import ./inventory
import ./make_good
import ./posting { Posting, Visit }
import ./samples { agency, change, posting_on, sample_terms }
import ./selection { Want }
import ./site { Code, Place, Site }
import ./state { State }

// ## Trying everything

fn is_free(state: State, site: Str, sold: Span, cover: Day) -> Bool {
  held = Span { from: sold.from, until: cover }
  not state.lost_days(site).any(lost => lost.overlaps(held))
    and not state.outage_days(site).any(out => out.overlaps(sold))
    and state.postings.all().values().all(other => {
      if other.site == site { return not other.hold().overlaps(held) }
      is_rival_in_sight = other.brand == "pop" and state.sightlines.has((site, other.site))
      not is_rival_in_sight or other.cover.day < sold.from or cover < other.paste.day
    })
}

// The crews that could do one more job, on top of the stored ones and those in `planned`.
fn free_crews(state: State, district: Code, day: Day, planned: [Visit]) -> List<Visit> {
  state.crews.all().to_list().filter_map(((id, crew)) => {
    visit = Visit { day, crew: id }
    jobs = state.jobs_booked(visit) + planned.count(each => each == visit)
    if crew.districts.has(district) and jobs < crew.capacity(day) { some(visit) } else { none }
  })
}

fn can_crew(state: State, terms: Terms, sites: [(Text, Site)], planned: List<Visit>) -> Bool {
  (id, site) = sites.first() else return true
  for from in terms.start..=(terms.start + terms.stagger_days) {
    sold = Span { from, until: from + 14 }
    for paste in free_crews(state, site.place.district, from, planned) {
      for day in sold.until..(sold.until + 7) {
        if not is_free(state, id, sold, day) { break }
        for cover in free_crews(state, site.place.district, day, planned) {
          if can_crew(state, terms, sites[1..], planned + [paste, cover]) { return true }
        }
      }
    }
  }

  false
}

data Filled { audience: Int, price: Int }

// Every way to give a campaign its boards in one district, on top of any that it has.
fn every_filling(state: State, terms: Terms, want: Want) -> List<Filled> {
  (sites, own) = (state.sites_in(want.district), state.postings_of("tried"))
  var found = List<Filled>()
  for mask in 0..(1 << sites.size) {
    chosen = List.filled_by(sites.size, at => at).filter(at => ((mask >> at) & 1) == 1)
    if chosen.size != want.boards { continue }
    picked = chosen.map(at => sites[at])
    places = own.map(each => each.place) + picked.map(each => each.1.place)
    is_spaced = places.all(a => places.count(b => a.is_near(b, terms.spacing)) <= 1)
    if is_spaced and can_crew(state, terms, picked, []) {
      found.push(Filled {
        audience: 14 * (own.sum(each => each.audience) + picked.sum(each => each.1.audience)),
        price: 14 * (own.sum(each => each.rate) + picked.sum(each => each.1.rate)),
      })
    }
  }

  found
}

// ## The agencies that it's tried on

const districts: List<Code> = ["north", "south", "east", "west"]

// Two roads run through all of the first `district_count` districts. Crews are few, and many boards
// are taken just before or after a fortnight from day 10.
fn draw_agency(edit rng: random.Rng, district_count: Int, sites_each: Int) -> State {
  var state = agency(0)
  state.crews.remove("van")

  // Pop's terms allow every day that its postings are given below, since a loss makes it good too.
  terms = Terms { ..sample_terms("pop", 1, 1), grace_days: 37 }
  state.campaigns.put("pop", Campaign { terms, buyer: "bo" })
  for at in 0..(district_count + rng.below(2)) {
    home = at % district_count
    served = districts.filter(each => each == districts[home] or rng.below(2) == 0)
    (jobs_per_day, weekdays) = (1 + rng.below(2), Weekday.all.filter(_ => rng.below(6) > 0))
    state.crews.put("crew-{at}", Crew {
      foreman: "fred",
      districts: served,
      jobs_per_day,
      weekdays,
    })
  }

  for at in 0..(district_count * sites_each) {
    road: Code = if rng.below(3) == 0 { "bypass" } else { "high-street" }
    place = Place { district: districts[at % district_count], road, position: 100 * rng.below(16) }
    (id, audience, rate) = ("s{at}", 100 + 100 * rng.below(12), 10 + 10 * rng.below(9))
    state.sites.put(id, Site { place, audience, rate })
    if at > 0 and rng.below(4) == 0 { inventory.add_sightline(edit state, id, "s{at - 1}", 0) }

    from = 24 + rng.below(3)
    taken = if rng.below(3) == 0 {
      Span { from: 1, until: 10 + rng.below(3) }
    } else {
      Span { from, until: 40 }
    }

    match rng.below(5) {
      0 | 1 => state.losses.put((id, "1"), taken)
      2 => state.outages.put((id, "1"), taken)
      3 => {
        other = posting_on(state, id, "pop", taken.from, taken.until)
        state.add_posting("pop", Posting {
          ..other,
          paste: Visit { ..other.paste, crew: "crew-0" },
        })
      }
      else => {}
    }
  }

  state
}

fn draw_terms(edit rng: random.Rng, district_count: Int, most_boards: Int) -> Terms {
  wants = districts[..district_count].map(district => {
    Want { district, boards: 1 + rng.below(most_boards) }
  })

  (stagger_days, spacing) = (rng.below(4), 150 * rng.below(3))
  Terms { ..sample_terms("fizz", 10, 1), stagger_days, spacing, wants }
}

type Answer = filled(Filled) | over_budget(price: Int) | no_room

fn book(edit state: State, terms: Terms) -> Answer {
  campaign = Campaign { terms, buyer: "ann" }
  change(edit state, draft => booking.book(edit draft, "tried", campaign, 0)) catch e {
    if e.client_code() is "too_few_sites" | "no_crew" { return :no_room }
    (_, values) = e.sentence() else panic("each refusal has a sentence")
    expect e.client_code() == "over_budget"
    return :over_budget(values[0].1.to_int() else panic("it names a price"))
  }

  postings = state.postings_of("tried")
  :filled(Filled {
    audience: campaign.audience(postings, state.outages).expected,
    price: campaign.bill(postings, state.outages, 0).price,
  })
}

fn quote(state: State, terms: Terms) -> Answer {
  var draft = copy state
  book(edit draft, terms)
}

// ## Refusals

test "a small request in one district is refused only if nothing fills it within the budget" (
  seed: u32,
) {
  var rng = random.new(seed)
  for sites in 3..=8 {
    (state, terms) = (draw_agency(edit rng, 1, sites), draw_terms(edit rng, 1, 3))
    fillings = every_filling(state, terms, terms.wants[0])
    least = fillings.map(each => each.price).min() else {
      expect quote(state, Terms { ..terms, budget: 1_000 * rng.below(3).pow(5) }) == :no_room
      continue
    }

    expect quote(state, Terms { ..terms, budget: least - 1 }) == :over_budget(least)
    for budget in [least, least + rng.below(1_000), 1_000_000] {
      best =
        fillings.filter(each => each.price <= budget).max_by(each => (each.audience, -each.price))
      expect quote(state, Terms { ..terms, budget }) is :filled(got) and best == got
    }
  }
}

test "the price that a refusal names books any request, and so does any larger budget" (seed: u32) {
  var rng = random.new(seed)
  for (district_count, sites_each, most_boards) in [(1, 14, 6), (2, 6, 3), (3, 4, 2), (4, 3, 1)] {
    state = draw_agency(edit rng, district_count, sites_each)
    terms = draw_terms(edit rng, district_count, most_boards)
    match quote(state, Terms { ..terms, budget: rng.below(2) * rng.below(2_000) }) {
      :filled(_) => {}
      :no_room => expect quote(state, terms) == :no_room
      :over_budget(price) => for more in [0, 1, 140, rng.below(3_000), 1_000_000] {
        expect quote(state, Terms { ..terms, budget: price + more }) is :filled(_)
      }
    }
  }
}

// ## The order of districts

fn is_as_good(answer: Answer, other: Filled) -> Bool {
  answer is :filled(got) and (got.audience, -got.price) >= (other.audience, -other.price)
}

test "two districts do at least as well as when either chooses its boards and crews first" (
  seed: u32,
) {
  var rng = random.new(seed)
  for sites_each in 2..=6 {
    state = draw_agency(edit rng, 2, sites_each)
    budget = if rng.below(2) == 0 { 1_000_000 } else { 1_000 + rng.below(2_000) }
    terms = Terms { ..draw_terms(edit rng, 2, 2), budget }
    answer = quote(state, terms)
    for first in 0..2 {
      var draft = copy state
      if book(edit draft, Terms { ..terms, wants: [terms.wants[first]] }) is not :filled(_) {
        continue
      }

      for filled in every_filling(draft, terms, terms.wants[1 - first]) {
        expect filled.price > budget or is_as_good(answer, filled)
      }
    }
  }
}

test "the order of a request's districts changes nothing, even after losses" (seed: u32) {
  var rng = random.new(seed)
  for (district_count, sites_each, most_boards) in [(2, 10, 4), (2, 4, 1), (3, 4, 2), (4, 3, 1)] {
    var state = draw_agency(edit rng, district_count, sites_each), other = copy state
    budget = if rng.below(2) == 0 { 1_000_000 } else { rng.below(4_000) }
    terms = Terms { ..draw_terms(edit rng, district_count, most_boards), budget }
    var wants = terms.wants.reversed()
    if district_count > 2 { rng.shuffle(edit wants) }
    expect book(edit state, terms) == book(edit other, Terms { ..terms, wants })

    for posting in state.postings_of("tried") {
      lost = Span { from: 10 + rng.below(14), until: 99 }
      _ = make_good.after_loss(edit state, posting.site, "gone", lost, 0)
      _ = make_good.after_loss(edit other, posting.site, "gone", lost, 0)
      expect state.postings_of("tried") == other.postings_of("tried")
    }
  }
}
