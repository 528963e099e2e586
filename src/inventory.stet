// Changes to the agency's sites, brands and crews. None may spoil what's already booked.
import error
import ./crew { Crew }
import ./days { Day }
import ./handover { Handover }
import ./posting { Visit }
import ./rules/rules
import ./site { Code, Site }
import ./state { PostingKey, Sightline, State }

// New figures only apply to later bookings.
pub fn save_site(edit state: State, id: Str, site: Site, today: Day) {
  state.catch_up_site(id, today)
  if state.open_on(id).any(((_, posting)) => posting.place != site.place) {
    fail error.conflict("A site can't move while it has bookings.", code: "in_use")
  }

  state.sites.put(id, site)
}

pub fn add_sightline(edit state: State, a: Str, b: Str, today: Day) {
  claim if succeeds {
    every one: PostingKey, other: PostingKey {
      if state.postings.row(one) is some(x) and state.postings.row(other) is some(y) {
        not (x.site == a
          and y.site == b
          and x.is_up()
          and y.is_up()
          and state.may_be_rivals(x.brand, y.brand))
      }
    }
  }

  if not state.sites.has(a) or not state.sites.has(b) { fail error.not_found() }
  if a == b {
    fail error.bad_request("A sightline joins two different sites.")
  }

  for site in [a, b] { state.catch_up_site(site, today) }
  if not rules.can_face_each_other(state, a, b) {
    fail error.conflict(
      "Rivals have these two sites at the same time. Try again once one of the two posters is covered or dropped.",
      code: "rivals_in_sight",
    )
  }

  state.sightlines.put((a, b), Sightline {})
  state.sightlines.put((b, a), Sightline {})
}

pub fn remove_sightline(edit state: State, a: Str, b: Str) {
  if not state.sightlines.has((a, b)) { fail error.not_found() }
  state.sightlines.remove((a, b))
  state.sightlines.remove((b, a))
}

// A corrected category counts at once, in the brand's old campaigns too, so it can make rivals of
// posters that are already booked. The caller has to discard the State after a failure.
pub fn save_brand(edit state: State, id: Code, category: Code, today: Day) {
  claim if succeeds { state.categories.row(id) == category }
  claim state.categories.differs_only_at((old state).categories, id)
  claim if succeeds and (old state).has_rivals_apart() { state.has_rivals_apart() }

  // Nobody's boards, days, bill or audience change.
  claim identical(state, State {
    ..old state,
    categories: state.categories,
    postings: state.postings,
  })

  claim state.is_replan_of(old state, today) and state.shows_same_postings(old state, today)

  was = state.categories.get(id)
  if was == category { return }
  state.categories.put(id, category)
  if was is none { return }

  state.drop_lapsed(today)
  if rules.find_rival_in_sight(state, id) is some((site, other)) {
    fail error.with_sentence(
      error.conflict(code: "rivals_in_sight"),
      `Its poster on {site} would be in sight of a rival's on {rival_site}. Try again once one of the two posters is covered or dropped.`,
      [("site", site), ("rival_site", other)],
    )
  }
}

// Jobs after today that the crew can no longer do go to other crews, on the same days.
pub fn save_crew(edit state: State, id: Str, crew: Crew, today: Day) {
  claim state.is_replan_of(old state, today)

  state.drop_lapsed(today)
  state.crews.put(id, crew)
  var keys_by_day = Map<Day, Set<PostingKey>>()
  for key in state.postings.all_by(it => it.jobs).under(id).from((id, today + 1)).keys() {
    for visit in state.posting(key).visits() {
      if visit.crew == id and visit.day > today {
        keys_by_day.get_or_insert(visit.day, Set()).add(key)
      }
    }
  }

  var sharing = Handover(id)
  for day, keys in keys_by_day {
    hand_over_if_needed(edit state, edit sharing, Visit { day, crew: id }, keys.keys(), today)
  }
}

// `keys` are all the postings that have that visit still to come.
fn hand_over_if_needed(
  edit state: State,
  edit sharing: Handover,
  visit: Visit,
  keys: [PostingKey],
  today: Day,
) {
  claim state.is_replan_of(old state, today)

  postings = keys.map(key => state.posting(key))
  if postings.all(posting => rules.crew_can_make(state, posting, visit)) { return }
  districts = postings.map(posting => Text(posting.place.district))
  for at, crew in sharing.share_out(state, visit.day, districts) {
    var posting = state.posting(keys[at])
    if visit == posting.paste { posting.paste.crew = crew } else { posting.cover.crew = crew }
    state.postings.put(keys[at], posting)
  }
}
