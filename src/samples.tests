// Values that several modules' tests start from.
import error
import settings
import zone
import server/saved_state
import ./booking
import ./campaign { Campaign, Terms }
import ./crew { Crew }
import ./days { Day, Span, Weekday }
import ./outage { Outages }
import ./posting { Posting, Visit }
import ./selection { Want }
import ./site { Code, Place, Site }
import ./state { State }

pub fn span(from: Day, until: Day) -> Span { Span { from, until } }

pub fn no_outages() -> Outages { State {}.outages }

// A posting at 100 cents and 1,000 people a day, which is covered `wait` days after it ends.
pub fn sample_posting(brand: Code, from: Day, until: Day, wait: Int = 0) -> Posting {
  Posting {
    brand,
    site: "n1",
    place: Place { district: "north", road: "high-street", position: 0 },
    audience: 1_000,
    rate: 100,
    sold: Span { from, until },
    paste: Visit { day: from, crew: "van" },
    cover: Visit { day: until + wait, crew: "van" },
  }
}

// The same on one of the agency's sites, with that site's figures.
pub fn posting_on(state: State, site: Str, brand: Code, from: Day, until: Day) -> Posting {
  Site { place, audience, rate } = state.sites.get(site) else panic("there's no such site")
  Posting { ..sample_posting(brand, from, until), site, place, audience, rate }
}

// Asks for a fortnight in the north, with plenty of money.
pub fn sample_terms(brand: Code, start: Day, boards: Int) -> Terms {
  Terms {
    brand,
    start,
    fortnights: 1,
    stagger_days: 3,
    grace_days: 14,
    spacing: 0,
    budget: 1_000_000,
    wants: [Want { district: "north", boards }],
  }
}

// An agency with the sites n1, n2 and so on, 100 meters apart, and a crew that works every day.
// Each site costs 100 cents a day. n1 has 1,000 people a day, and each of the others 10 fewer.
// Its brands are the colas fizz and pop, and the car zoom.
pub fn agency(sites: Int, jobs_per_day: Int = 9) -> State {
  var state = State {}
  for i in 0..sites {
    place = Place { district: "north", road: "high-street", position: 100 * i }
    state.sites.put("n{i + 1}", Site { place, audience: 1_000 - 10 * i, rate: 100 })
  }

  for brand in ["fizz", "pop"] { state.categories.put(brand, "cola") }
  state.categories.put("zoom", "car")

  weekdays = copy Weekday.all[..]
  state.crews.put("van", Crew { foreman: "fred", districts: ["north"], jobs_per_day, weekdays })
  state
}

// Returns the first of the store's rules that an edit breaks.
pub fn broken_rule(before: State, make_edit: fn(edit State), today: Day = 0) -> Text? {
  var after = copy before, tx = saved_state.fake_tx("boss", Moment.epoch() + 24h * today)
  make_edit(edit after)
  with settings.Given = settings.give(zone.Zone.new_utc()) {
    saved_state.run_rules(before, after, edit tx)
  }

  "{(try tx.broken_rule).text()}"
}

// Makes an edit, and expects the store's rules to allow it.
pub fn change<E>(edit state: State, make_edit: fn(edit State) fails E, today: Day = 0) {
  var after = copy state
  make_edit(edit after)
  expect broken_rule(state, draft => draft = copy after, today) is none
  state = after
}

// Books a campaign on day 0, under its brand's name, and returns its postings. A new brand is a
// cola.
pub fn booked(edit state: State, terms: Terms) -> List<Posting> {
  id = terms.brand
  if not state.categories.has(id) { state.categories.put(id, "cola") }
  change(edit state, draft => booking.book(edit draft, id, Campaign { terms, buyer: "ann" }, 0))
  state.postings_of(id)
}

// Tries an edit on a copy, and returns the code that it's refused with, or "done".
pub fn refusal(state: State, make_edit: fn(edit State) fails error.Error) -> Text {
  var draft = copy state
  make_edit(edit draft) catch e { return e.client_code() }
  "done"
}
