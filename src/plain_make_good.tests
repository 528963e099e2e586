// Compares make-goods with a slow version of the rules in NOTES.md, which finds every way afresh
// before it takes one. It leaves a board's free days to diary.stet, which has a model of its own.
import random
import ./boards
import ./campaign { Terms }
import ./days { Day, end_of_time, Span }
import ./diary { Diary }
import ./hiding
import ./inventory
import ./make_good
import ./posting { Posting }
import ./rota { Rota }
import ./samples { agency, booked, change, posting_on, sample_terms }
import ./selection { Want }
import ./site { Code, Place, Site }
import ./state { State }
import ./stopping

// ## The rules

// A way, as the posting that it would store.
data Way { number: Int, posting: Posting, is_extra: Bool, price: Int, reach: Int }

fn missing_in(state: State, id: Str, districts: [Text]) -> Int {
  (campaign, postings) = (state.campaign(id), state.postings_of(id))
  local = postings.filter(posting => districts.has(posting.place.district))
  min(
    campaign.audience(local, state.outages).missing,
    campaign.audience(postings, state.outages).missing,
  )
}

// `had` is how many postings the campaign had before the make-good.
data Turn { id: Text, had: Int, today: Day, may_run_longer: Bool }

// No poster in these agencies is overdue.
fn rival_days(state: State, site: Str, brand: Code) -> List<Span> {
  in_sight = state.in_sight_of(site).flat_map(other => state.open_on(other).map(row => row.1))
  in_sight
    .filter(each => state.are_rivals(each.brand, brand))
    .map(each => Span { from: each.paste.day - 1, until: each.cover.day + 1 })
}

fn is_alike(a: Posting, b: Posting) -> Bool {
  (a.site, a.audience, a.rate) == (b.site, b.audience, b.rate) and a.is_open() and b.is_open()
}

fn open_ways(state: State, turn: Turn, districts: [Text], missing: Int, window: Span) -> List<Way> {
  Turn { id, had, today, may_run_longer } = turn
  (terms, postings) = (state.campaign(id).terms, state.postings_of(id))
  var ways = List<Way>()
  for at, was in postings {
    if not (districts.has(was.place.district) and was.is_open() and today < was.sold.until) {
      continue
    }

    busy = boards.taken_days(state, was.site, today, except: (id, at + 1))
      + rival_days(state, was.site, terms.brand)
    crowded = diary.crowded_days(postings, was.place, terms.spacing)
    var rest = Span { from: was.sold.until, until: was.sold.until }
    while rest.until < terms.deadline() and not crowded.any(days => days.has(rest.until)) {
      rest.until += 1
    }

    rota = Rota(state, was.place.district, [diary.visit_days(rest)]).with_visit(was.cover)
    out = state.outage_days(was.site)
    seams = postings[had..].filter(each => is_alike(each, was)).map(each => each.paste)
    found = Diary { busy, out, seams }.extra_run(rota, missing.ceil_div(was.audience), rest)
    run = (if may_run_longer { found.longer else found.usual } else { found.usual }) else continue
    posting = Posting { ..was, sold: Span { ..was.sold, until: run.sold.until }, cover: run.cover }
    added = List.filled_by(run.sold.size(), i => run.sold.from + i)
    in_view = added.count(day => not out.any(days => days.has(day)))
    (price, reach) = (in_view * was.rate, in_view * was.audience)
    ways.push(Way { number: at + 1, posting, is_extra: true, price, reach })
  }

  for district in districts {
    rota = Rota(state, district, [diary.visit_days(window)])
    for (site_id, site) in state.sites_in(district) {
      busy = boards.taken_days(state, site_id, today) + rival_days(state, site_id, terms.brand)
      unsold = state.outage_days(site_id) + diary.crowded_days(postings, site.place, terms.spacing)
      days = missing.ceil_div(site.audience)
      seams = postings[had..].filter(each => each.site == site_id).map(each => each.paste)
      found = Diary { busy, out: unsold, seams }.best_start(rota, days, window)
      start =
        (if may_run_longer { found.longer else found.usual } else { found.usual }) else continue
      posting = Posting { ..start.posting(terms.brand, site_id, site), is_replacement: true }
      (price, reach) = (posting.price(state.outages), posting.expected_audience(state.outages))
      ways.push(Way { number: postings.size + 1, posting, is_extra: false, price, reach })
    }
  }

  ways
}

// The numbers here are small, so two floats are equal just when their fractions are.
fn cheapest(ways: [Way], missing: Int) -> Way? {
  ways.min_by(way => {
    (F64(way.price) / F64(min(way.reach, missing)), not way.is_extra, -way.posting.audience)
  })
}

fn first_choice(state: State, id: Str, ways: [Way], missing: Int) -> Way? {
  budget = state.campaign(id).terms.budget
  unspent = max(budget - state.postings_of(id).sum(posting => posting.price(state.outages)), 0)
  cheapest(
    ways.filter(way => missing <= way.reach <= 2 * missing and way.price <= unspent),
    missing,
  )
}

// The second attempt, which goes through the posters and sites once each.
fn take_by_value(edit state: State, turn: Turn, districts: [Text], window: Span) {
  (id, postings) = (turn.id, state.postings_of(turn.id))
  var order = List<(F64, Bool, Int, Int, Text)>()
  for at, each in postings {
    order.push((F64(each.rate) / F64(each.audience), false, -each.audience, at + 1, each.site))
  }

  for at, district in districts {
    for (site_id, site) in state.sites_in(district) {
      order.push((F64(site.rate) / F64(site.audience), true, -site.audience, at, site_id))
    }
  }

  var missing = missing_in(state, id, districts)
  if missing == 0 { return }
  var ways = open_ways(state, turn, districts, missing, window)
  if not ways.any(way => way.reach >= missing) {
    for (_, is_site, _, number, site) in order.sorted_by(each => (each.0, each.1, each.2)) {
      way = ways.first_where(way => {
        if is_site {
          not way.is_extra and way.posting.site == site
        } else {
          way.is_extra and way.number == number
        }
      }) else continue

      if way.reach >= missing { break }
      state.postings.put((id, way.number), way.posting)
      missing -= way.reach
      ways = open_ways(state, turn, districts, missing, window)
    }
  }

  last = cheapest(ways.filter(way => way.reach >= missing), missing) else return
  state.postings.put((id, last.number), last.posting)
}

fn take_turn(edit state: State, turn: Turn, lost_from: Day?, has_first_choice: Bool) {
  Turn { id, today, .. } = turn
  terms = state.campaign(id).terms
  for key in state.postings.all().keys() { _ = state.catch_up(key, today) }
  if today >= terms.deadline() { return }
  all_days = Span { from: max(terms.start, today + 1), until: terms.deadline() }
  var windows: List<Span> = [all_days]
  if lost_from is some(from) and all_days.has(from) { windows.insert(0, Span { ..all_days, from }) }

  all = terms.wants.map(want => Text(want.district)).sorted()
  var groups = all.map(district => all.filter(other => other == district))
  if all.size > 1 { groups.push(all) }
  var other = copy state, begun = List<Text>()
  for window in windows {
    for districts in groups {
      var missing = missing_in(state, id, districts)
      while missing > 0 {
        ways = open_ways(state, turn, districts, missing, window)
        is_first = has_first_choice and not districts.any(district => begun.has(district))
        first = if is_first { first_choice(state, id, ways, missing) } else { none }
        way = first else cheapest(ways, missing) else break
        if first is none { begun.extend(districts) }
        state.postings.put((id, way.number), way.posting)
        missing -= way.reach
      }
    }
  }

  for window in windows {
    loop {
      before = missing_in(other, id, all)
      for districts in groups { take_by_value(edit other, turn, districts, window) }
      if window != all_days or missing_in(other, id, all) == before { break }
    }
  }

  if missing_in(other, id, all) < missing_in(state, id, all) { state = other }
}

// Joins a new stretch to one that ends as it begins, under the lower number, for as long as it can.
fn join(edit state: State, turn: Turn) {
  postings = state.postings_of(turn.id)
  for second in turn.had..postings.size {
    later = postings[second]
    first = postings.find_where(
      each => is_alike(each, later) and each.sold.until == later.sold.from
    ) else continue
    var fewer = copy postings
    sold = Span { ..postings[first].sold, until: later.sold.until }
    fewer[min(first, second)] = Posting { ..postings[first], sold, cover: later.cover }
    _ = fewer.remove(max(first, second))
    state.postings.remove((turn.id, postings.size))
    for at, posting in fewer { state.postings.put((turn.id, at + 1), posting) }
    return join(edit state, turn)
  }
}

// The campaigns take turns, until a round changes nothing.
fn take_turns(edit state: State, turns: [Turn], lost_from: Day?, is_first: Bool) {
  var has_first_choice = is_first and lost_from is not none
  loop {
    before = state.postings.all().to_list()
    for turn in turns {
      take_turn(edit state, turn, lost_from, has_first_choice)
      join(edit state, turn)
    }

    if state.postings.all().to_list() == before { return }
    has_first_choice = false
  }
}

fn plain_make_good(edit state: State, ids: [Text], lost_from: Day?, today: Day) {
  var afresh = copy state
  usual = ids.map(id => Turn { id, had: state.postings_of(id).size, today, may_run_longer: false })
  take_turns(edit state, usual, lost_from, is_first: true)

  everywhere: List<Text> = ["north", "south"]
  missing = ids.map(id => missing_in(state, id, everywhere))
  longer = List.filled_by(ids.size, at => Turn { ..usual[at], may_run_longer: missing[at] > 0 })
  take_turns(edit state, longer.filter(turn => turn.may_run_longer), lost_from, is_first: false)
  take_turns(edit afresh, longer, lost_from, is_first: true)
  if ids.map(id => missing_in(afresh, id, everywhere)) != missing
      and ids.all(id => missing_in(afresh, id, everywhere) <= missing_in(state, id, everywhere)) {
    state = afresh
  }
}

// ## The agencies that they're tried on

type Few = Int where 0 <= it <= 5
type Offset = Int where 0 <= it <= 20

const audiences = [100, 400, 500, 1_000, 2_001, 50_000]
const cents_for_a_hundred = [10, 8, 9, 11, 20, 0]

// A board that's closed or hidden for a while, or that a rival is in sight of, has only some days
// to offer.
data Board {
  size: Few,
  value: Few,
  position: Few,
  is_south: Bool,
  closed: Closures,
  hidden: Closures,
  is_seen: Bool,
}

type Closures = List<(Offset, Few)> where it.size <= 2
type OwnBoards = List<Board> where it.size <= 2
type FreeBoards = List<Board> where it.size <= 6
type DaysOff = List<Offset> where it.size <= 8

data Market {
  size: Few,
  others: OwnBoards,
  free: FreeBoards,
  is_spaced: Bool,
  grace_days: Few,
  spare_money: Few,
  spare_jobs: Few,
  days_off: DaysOff,
  holiday: (Offset, Offset),  // when it begins, and how long it is
}

fn Board.site(self, road: Code) -> Site {
  district: Code = if @is_south { "south" } else { "north" }
  (place, audience) = (Place { district, road, position: 100 * @position }, audiences[@size])
  Site { place, audience, rate: audience / 100 * cents_for_a_hundred[@value] }
}

fn hide(edit state: State, site: Str, stretches: Closures, first: Day) {
  for n, (from, length) in stretches {
    state.outages.put((site, "{n}"), Span { from: first + from, until: first + from + 1 + length })
  }
}

// Fizz has the site a, and any others, from day 10 until day 24.
fn Market.open(self) -> State {
  var state = agency(0)
  _ = state.crews.update("van", crew => crew.districts.push("south"))
  place = Place { district: "north", road: "high-street", position: 0 }
  state.sites.put("a", Site { place, audience: audiences[@size], rate: audiences[@size] / 10 })
  for at, board in @others { state.sites.put("own-{at}", board.site("road-{at}")) }

  sites = state.sites.all().values()
  wants = ["north", "south"].filter_map(district => {
    boards = try selection.BoardCount.of(sites.count(site => site.place.district == district))
    Want { district, boards }
  })

  _ = booked(edit state, Terms {
    ..sample_terms("fizz", 10, 1),
    stagger_days: 0,
    grace_days: 2 * @grace_days,
    spacing: if @is_spaced { 150 } else { 0 },
    budget: 14 * sites.sum(site => site.rate) + 10 * @spare_money.pow(4),
    wants,
  })

  state.sites.put("rival", Site {
    place: Place { ..place, district: "east" },
    audience: 1,
    rate: 1,
  })

  state.postings.put(("pop", 1), posting_on(state, "rival", "pop", 26, 40))
  for at, board in @free {
    id = "free-{at}"
    state.sites.put(id, board.site("high-street"))
    if board.is_seen { inventory.add_sightline(edit state, id, "rival", 0) }
    hide(edit state, id, board.hidden, first: 10)
    for n, (from, length) in board.closed {
      state.losses.put((id, "{n}"), Span { from: 10 + from, until: 11 + from + length.pow(2) })
    }
  }

  // Fizz's own boards are hidden only after its days, so that it isn't short to begin with.
  for at, board in @others { hide(edit state, "own-{at}", board.hidden, first: 24) }
  _ = state.crews.update("van", crew => {
    crew.jobs_per_day = sites.size + @spare_jobs
    away = @days_off.map(day => Int(day)) + List.filled_by(@holiday.1, i => @holiday.0 + i)
    crew.days_off = away.filter(day => day + 11 != 24).map(day => day + 11)
  })

  state
}

fn plan(state: State, today: Day) -> List<Text> {
  state.postings.all().values().map(each => each.as_of(today)).map(each => {
    "{each.brand}: {each.site} {each.sold.from}..{each.sold.until}, covered on {each.cover.day}"
  })
}

test "after a loss, a make-good takes the ways that trying them all would" (
  market: Market,
  days_lost: Offset,
) {
  var state = market.open(), plain = copy state
  lost = Span { from: 23 - days_lost % 14, until: end_of_time }
  change(edit state, draft => _ = make_good.after_loss(edit draft, "a", "loss", lost, 5), today: 5)
  _ = stopping.lose_site(edit plain, "a", "loss", lost, 5)
  plain_make_good(edit plain, ["fizz"], lost.from, 5)
  expect plan(state, 5) == plan(plain, 5)
}

test "after an outage, a make-good takes the ways that trying them all would" (
  market: Market,
  days_before_end: Offset,
  length: Offset,
) {
  var state = market.open(), plain = copy state
  from = 23 - days_before_end % 14
  out = Span { from, until: from + 1 + length }
  change(edit state, draft => _ = make_good.after_outage(edit draft, "a", "out", out, 5), today: 5)
  _ = hiding.hide_site(edit plain, "a", "out", out, 5)
  plain_make_good(edit plain, ["fizz"], out.from, 5)
  expect plan(state, 5) == plan(plain, 5)
}

test "when a planner asks, a make-good takes the ways that trying them all would" (
  market: Market,
  days_late: Offset,
) {
  today = 11 + days_late % 14
  var state = market.open(), plain = copy state
  change(edit state, draft => make_good.make_good(edit draft, "fizz", today), today)
  plain_make_good(edit plain, ["fizz"], none, today)
  expect plan(state, today) == plan(plain, today)
}

test "whatever it costs, a buyer isn't left short when one way would make up their loss" (
  market: Market,
  days_lost: Offset,
) {
  var state = market.open(), stopped = copy state
  lost = Span { from: 23 - days_lost % 14, until: end_of_time }
  _ = stopping.lose_site(edit stopped, "a", "loss", lost, 5)
  missing = missing_in(stopped, "fizz", ["north"])
  window = Span { from: lost.from, until: state.campaign("fizz").terms.deadline() }
  turn = Turn { id: "fizz", had: state.postings_of("fizz").size, today: 5, may_run_longer: true }
  if not open_ways(stopped, turn, ["north"], missing, window).any(way => way.reach >= missing) {
    return
  }

  change(edit state, draft => _ = make_good.after_loss(edit draft, "a", "loss", lost, 5), today: 5)
  expect missing_in(state, "fizz", ["north", "south"]) == 0
}

// ## Several campaigns at once

// Fizz, Zoom and Pop have the large site a in turn, and the small ones that could replace it are
// close together. Generated lists are mostly too short for that, so this goes by a seed.
fn crowded_agency(edit rng: random.Rng) -> State {
  var state = agency(0, jobs_per_day: 2 + rng.below(8))
  place = Place { district: "north", road: "high-street", position: 0 }
  state.sites.put("a", Site { place, audience: 200 + 1_000 * rng.below(5), rate: 100 })
  for at, brand in ["fizz", "zoom", "pop"] {
    terms = sample_terms(brand, 10 + 14 * at, 1)
    spacing = if rng.below(at + 1) == 0 { 150 } else { 0 }
    _ = booked(edit state, Terms { ..terms, stagger_days: 0, spacing })
  }

  if rng.below(3) == 0 {
    first = 12 + rng.below(40)
    _ = state.crews.update("van", crew => crew.days_off = List.filled_by(9, i => first + i))
  }

  // They all reopen on one day, so that they compete for the same days and the same crew.
  reopening = 26 + rng.below(8)
  for at in 0..(4 + rng.below(5)) {
    (id, position) = ("free-{at}", 100 * at)
    (audience, rate) = (100 + 10 * rng.below(3), 10 + rng.below(10))
    state.sites.put(id, Site { place: Place { ..place, position }, audience, rate })
    if at > 0 and rng.below(4) == 0 { inventory.add_sightline(edit state, id, "free-0", 0) }
    closed = Span { from: if rng.below(2) == 0 { reopening - 1 } else { 0 }, until: reopening }
    if rng.below(8) == 0 {
      state.outages.put((id, "1"), closed)
    } else {
      state.losses.put((id, "1"), closed)
    }
  }

  state
}

test "campaigns that lose one site are all made good, each around what the others were given" (
  seed: u32,
) {
  var rng = random.new(seed)
  for is_outage in [false, true, false, true] {
    var state = crowded_agency(edit rng), plain = copy state
    days = Span { from: 10 + rng.below(3).pow(3), until: 99 }
    affected = if is_outage {
      change(
        edit state,
        draft => _ = make_good.after_outage(edit draft, "a", "1", days, 5),
        today: 5,
      )
      hiding.hide_site(edit plain, "a", "1", days, 5)
    } else {
      change(edit state, draft => _ = make_good.after_loss(edit draft, "a", "1", days, 5), today: 5)
      stopping.lose_site(edit plain, "a", "1", days, 5)
    }

    plain_make_good(edit plain, affected, days.from, 5)
    expect affected.size == 3 and plan(state, 5) == plan(plain, 5)
  }
}
