// Runs a small agency through generated events, a day at a time. The test keeps its own record of
// what's on each board, and judges the service by that and by the words of NOTES.md.
import error
import json
import ./booking
import ./campaign { Audience, Campaign, Terms }
import ./crew { Crew }
import ./days { Span }
import ./hiding
import ./inventory
import ./jobs
import ./make_good
import ./posting { Posting, Visit }
import ./routes/views
import ./samples { agency, change, sample_terms }
import ./selection { Want }
import ./site { Place, Site }
import ./state { PostingKey, State }
import ./stopping

type Advertiser = fizz | pop | zoom
type Category = cola | car

type Few = Int where 0 <= it <= 5
type Diligence = on_time | forgets_to_cover | forgets_to_paste

// These are in order along one road, which runs from the north into the south.
type Board = n1 | n2 | n3 | n4 | n5 | n6 | s1 | s2 | s3
type Area = north | south | both

type Event =
  | book(advertiser: Advertiser, area: Area, lead: Few, size: Few, is_tight: Bool)
  | lose(site: Board, start: Few, length: Few)
  | withdraw_loss(loss: Few)
  | hide(site: Board, start: Few, length: Few)
  | withdraw_outage(outage: Few)
  | cancel(campaign: Few)
  | make_good(campaign: Few)
  | correct(advertiser: Advertiser, category: Category)
  | add_sightline(a: Board, b: Board)
  | change_site(site: Board, rate: Few, audience: Few)
  | change_crew(jobs_per_day: Few, day_off: Few, holiday: Few, serves_south: Bool)
  | work(days: Few, diligence: Diligence)

type Events = List<Event> where it.size <= 24

data Poster { key: PostingKey, advertiser: Advertiser }
data Order { advertiser: Advertiser, terms: Terms, promised: Int }

// A posting's site as it was when it was booked, and its days, including any that the crew missed.
data Sale { site: Site, from: Int, until: Int }

type World {
  state: State,
  today: Int = 100,
  categories: List<Category> = [:cola, :cola, :car],  // by Advertiser
  campaigns: List<Order> = [],                        // An id is a position here.
  sales: Map<PostingKey, Sale> = Map(),
  sightlines: List<(Text, Text)> = [],
  boards: Map<Text, Poster> = Map(),           // what's on each board now
  nights: List<(PostingKey, Text, Int)> = [],  // each poster's board at the end of each day
  lost: List<(Text, Span)> = [],               // A withdrawn loss has no days.
  hidden: List<(Text, Span)> = [],             // Nor has a withdrawn outage.
  canceled_on: Map<Text, Int> = Map(),
  was_late: Bool = false,
}

// The van serves both districts, and each of them has a part-time crew too.
fn new_world() -> World {
  var state = agency(0)
  for at, board in Board.all {
    district: site.Code = if board.name.starts_with("n") { "north" } else { "south" }
    place = Place { district, road: "high-street", position: 100 * at }
    rate = 60 + ((at + 1) * 37) % 90
    state.sites.put(board.name, Site { place, audience: 1_000 - 10 * at, rate })
  }

  weekend = Crew { foreman: "sam", districts: ["north"], jobs_per_day: 1, weekdays: [:sat] }
  state.crews.put("weekend", weekend)
  state.crews.put("barrow", Crew { ..weekend, districts: ["south"], weekdays: [:mon, :thu] })
  var world = World { state }
  for (a, b) in [(Board.n1, Board.n2), (:n2, :n3), (:n6, :s1)] { world.apply(:add_sightline(a, b)) }
  world.apply(:change_crew(2, 0, 0, true))
  world
}

fn World.order(self, id: Str) -> Order { @campaigns[id.to_int() else panic("it's a position")] }
fn World.site(self, id: Str) -> Site { @state.sites.get(id) else panic("sites are never removed") }

fn World.are_rivals(self, a: Advertiser, b: Advertiser) -> Bool {
  a != b and @categories[Int(a)] == @categories[Int(b)]
}

// Returns false if the service refuses. A refusal saves nothing.
fn World.attempt(edit self, make_edit: fn(edit State) fails error.Error) -> Bool {
  change(edit @state, make_edit, @today) catch e {
    expect 400 <= e.status < 500
    return false
  }

  true
}

fn World.apply(edit self, event: Event) {
  today = @today
  var made_good = List<Text>()
  match event {
    :book(advertiser, area, lead, size, is_tight) => @book(advertiser, area, lead, size, is_tight)
    :lose(site, start, length) =>
      made_good = @lose(site.name, today + 3 * start - 3, 1 + length.pow(3))
    :withdraw_loss(at) => if at < @lost.size {
      @state.losses.remove((@lost[at].0, "{at}"))
      @lost[at].1 = Span { from: 0, until: 0 }
    }
    :hide(site, start, length) =>
      made_good = @hide(site.name, today + 4 * start - 4, 1 + length.pow(2))
    :withdraw_outage(at) => if not @hidden.is_empty() { @withdraw_outage(at % @hidden.size) }
    :cancel(at) => if @attempt(draft => stopping.cancel(edit draft, "{at}", today)) {
      _ = @canceled_on.get_or_insert("{at}", today)
    }
    :make_good(at) => if at < @campaigns.size {
      change(edit @state, draft => make_good.make_good(edit draft, "{at}", today), today)
      made_good.push("{at}")
    }
    :correct(advertiser, category) => @correct(advertiser, category)
    :add_sightline(a, b) => {
      pair = (Text(a.name), Text(b.name))
      if @attempt(draft => inventory.add_sightline(edit draft, pair.0, pair.1, today)) {
        @sightlines.push(pair)
      }
    }
    :change_site(id, rate, audience) => {
      site = Site { ..@site(id.name), rate: 50 * rate, audience: 100 + 600 * audience }
      expect @attempt(draft => inventory.save_site(edit draft, id.name, site, today))
    }
    :change_crew(jobs_per_day, day_off, holiday, serves_south) => {
      weekdays: List<days.Weekday> = [:mon, :tue, :wed, :thu, :fri]
      days_off: List<days.Day> = List.filled_by(1 + 3 * holiday, i => today + 3 * day_off + i)
      districts: List<site.Code> = if serves_south { ["north", "south"] } else { ["north"] }
      crew = Crew { foreman: "fred", districts, jobs_per_day, weekdays, days_off }
      _ = @attempt(draft => inventory.save_crew(edit draft, "van", crew, today))
    }
    :work(count, diligence) => for _ in 0..(2 * count) { @work_a_day(diligence) }
  }

  @check_new_postings()
  @record_sales(event)
  @check()
  for id in made_good { @check_made_good(id) }
}

fn World.book(edit self, advertiser: Advertiser, area: Area, lead: Few, size: Few, is_tight: Bool) {
  (id, today, boards) = ("{@campaigns.size}", @today, size % 3 + 1)
  wants: List<Want> = match area {
    :north => [Want { district: "north", boards }]
    :south => [Want { district: "south", boards }]
    :both => [Want { district: "north", boards }, Want { district: "south", boards: 1 }]
  }

  terms = Terms {
    ..sample_terms(advertiser.name, today + 1 + lead * lead, boards),
    spacing: 150 * (size / 3),
    budget: wants.sum(want => want.boards) * 14 * if is_tight { 90 } else { 500 },
    wants,
  }

  campaign = Campaign { terms, buyer: "ann" }
  if not @attempt(draft => booking.book(edit draft, id, campaign, today)) { return }
  promised = 14 * @state.postings_of(id).sum(posting => @site(posting.site).audience)
  @campaigns.push(Order { advertiser, terms, promised })
}

// No crew is sent to cover a poster and paste it again, unless the site's figures have changed.
fn World.check_new_postings(self) {
  rows = @live_rows()
  for (key, new) in rows.filter(row => not @sales.has(row.0)) {
    expect not rows.any(((other_key, other)) => {
      (other_key.0, other.site, other.sold.until) == (key.0, new.site, new.sold.from)
        and (other.audience, other.rate) == (new.audience, new.rate)
    })
  }
}

// Only the loss of its site or the canceling of its campaign may cut a poster short.
// `withdraw_outage` records the days that it gives back.
fn World.record_sales(edit self, event: Event) {
  for (key, posting) in @state.postings.all().to_list() {
    sale = @sales.get(key)
      else Sale { site: @site(posting.site), from: posting.sold.from, until: 0 }
    is_stopped = match event {
      :lose(site, _, _) => site.name == posting.site
      :cancel(at) => key.0 == "{at}"
      else => false
    }

    expect is_stopped or sale.until <= max(posting.sold.until, @today)
    was_missed = posting.stage is :dropped and 0 < sale.until <= @today
    if not was_missed { @sales[key] = Sale { ..sale, until: posting.sold.until } }
  }
}

// Returns the campaigns that had any of those days, by the service's account or by the test's.
fn World.lose(edit self, site: Str, from: Int, length: Int) -> List<Text> {
  (today, lost, loss_id) = (@today, Span { from, until: from + length }, "{@lost.size}")
  var affected = List<Text>()
  change(
    edit @state,
    draft => affected = make_good.after_loss(edit draft, site, loss_id, lost, today),
    today,
  )
  @lost.push((site, lost))
  for key, sale in @sales {
    had_a_day = max(sale.from, lost.from) < min(sale.until, lost.until)
    if had_a_day and @state.posting(key).site == site { affected.push_unique(key.0) }
  }

  affected
}

// The campaigns that have one of those days on the site, on which their poster was up or still can
// be.
fn World.sold_in(self, site: Str, days: Span) -> List<Text> {
  var found = List<Text>()
  for key, sale in @sales {
    if @state.posting(key).site != site { continue }
    for day in max(sale.from, days.from)..min(sale.until, days.until) {
      if day >= @today or @nights.has((key, site, day)) { found.push_unique(key.0) }
    }
  }

  found.sorted()
}

fn World.hide(edit self, site: Str, from: Int, length: Int) -> List<Text> {
  (today, out, outage_id) = (@today, Span { from, until: from + length }, "{@hidden.size}")
  var affected = List<Text>()
  change(
    edit @state,
    draft => affected = make_good.after_outage(edit draft, site, outage_id, out, today),
    today,
  )
  expect affected == @sold_in(site, out)
  @hidden.push((site, out))
  affected
}

fn World.withdraw_outage(edit self, at: Int) {
  (before, today, (site, out)) = (copy self, @today, @hidden[at])
  is_done = @attempt(draft => hiding.withdraw(edit draft, site, "{at}", today))
  expect is_done == (out.size() > 0) and @state.postings.size() == before.state.postings.size()
  @hidden[at].1 = Span { from: 0, until: 0 }

  for id in before.sold_in(site, out) {
    expect @missing(id) <= before.missing(id)
    spare = @tally(id).1 - @order(id).promised
    for (key, posting) in @state.postings.all().under(id).to_list() {
      (sale, until) = (@sale(key), posting.sold.until)
      first_spare_day = max(today + 1, sale.from + if posting.is_replacement { 0 } else { 14 })
      if until < sale.until and today < sale.until {
        expect until >= first_spare_day and spare >= 0
        expect (posting.stage is :dropped) == (until == sale.from)
        @sales[key] = Sale { ..sale, until }
      }

      // It couldn't have given back another day.
      if until > first_spare_day {
        expect spare < if @is_out(posting.site, until - 1) { 0 } else { sale.site.audience }
      }
    }
  }
}

// It's refused just when it would put rivals in sight, and every campaign reads as it did.
fn World.correct(edit self, advertiser: Advertiser, category: Category) {
  (before, today) = (copy self, @today)
  @categories[Int(advertiser)] = category
  is_done = @attempt(draft => {
    inventory.save_brand(edit draft, advertiser.name, category.name, today)
  })

  expect is_done == not @has_rivals_in_sight()
  if not is_done { @categories = before.categories }
  for (id, campaign) in before.state.campaigns.all().to_list() {
    expect json.encode(views.in_full(@state, id, @state.campaign(id), today))
      == json.encode(views.in_full(before.state, id, campaign, today))
  }
}

// Whether rivals in sight of each other are both up, or are booked to be seen on the same day.
fn World.has_rivals_in_sight(self) -> Bool {
  rows = @live_rows().filter(row => row.1.stage is not :covered(_, _))
  rows.any(((key, one)) => rows.any(((other_key, other)) => {
    are_both_up = @boards.get(one.site)?.key == key and @boards.get(other.site)?.key == other_key
    share_a_day = one.paste.day <= other.cover.day and other.paste.day <= one.cover.day
    @sightlines.has((one.site, other.site))
      and @are_rivals(@order(key.0).advertiser, @order(other_key.0).advertiser)
      and (are_both_up or share_a_day)
  }))
}

fn World.work_a_day(edit self, diligence: Diligence) {
  today = @today
  if diligence is not :on_time { @was_late = true }
  due = ["van", "weekend", "barrow"].flat_map(crew => jobs.due(@state, crew, today, today))
  for job in due {
    if job.task is not :cover or diligence is :forgets_to_cover { continue }
    expect @attempt(draft => jobs.cover(edit draft, job.key, today))
    expect @boards.swap_remove(job.posting.site)?.key == job.key
  }

  for job in due {
    if job.task is not :paste or diligence is :forgets_to_paste { continue }
    if not @attempt(draft => jobs.paste(edit draft, job.key, today)) {
      expect @was_late  // The bookings alone keep rivals apart while the crews are on time.
      continue
    }

    expect not @boards.has(job.posting.site)
    Order { advertiser, terms, .. } = @order(job.key.0)
    expect job.posting.brand == advertiser.name
    expect terms.wants.any(want => want.district == @site(job.posting.site).place.district)
    @boards[job.posting.site] = Poster { key: job.key, advertiser }
    @check_rivals()
  }

  for site, poster in @boards { @nights.push((poster.key, site, today)) }
  @today += 1
}

fn World.check(self) {
  @check_rivals()
  for at in 0..@campaigns.size { @check_summary("{at}") }

  postings = @state.postings.all().values().map(posting => posting.as_of(@today))
  visits = postings.flat_map(posting => posting.visits())
  for posting in postings {
    for visit in posting.visits() {
      crew = @state.crews.get(visit.crew) else panic("crews are never removed")
      expect visit.day <= @today
        or (crew.districts.has(posting.place.district)
          and visits.count(other => other == visit) <= jobs_possible(crew, visit.day))
    }

    // No day on a board is sold twice.
    expect postings.count(other => other.site == posting.site and other.sold.overlaps(posting.sold))
      <= 1
  }
}

fn World.check_rivals(self) {
  for (a, b) in @sightlines {
    (one, other) = (@boards.get(a) else continue, @boards.get(b) else continue)
    expect not @are_rivals(one.advertiser, other.advertiser)
  }
}

fn World.is_lost(self, site: Str, day: Int) -> Bool {
  @lost.any(((lost_site, days)) => lost_site == site and days.has(day))
}

fn World.is_out(self, site: Str, day: Int) -> Bool {
  @hidden.any(((hidden_site, days)) => hidden_site == site and days.has(day))
}

fn World.sale(self, key: PostingKey) -> Sale { @sales.get(key) else panic("each one is recorded") }

// What a campaign has run up, how many people it has reached or is still to reach, and what its
// days from today on will cost.
fn World.tally(self, id: Str) -> (Int, Int, Int) {
  var owed = 0, reached = 0, to_come = 0
  for (key, site, day) in @nights {
    if key.0 != id or not @state.posting(key).sold.has(day) { continue }
    expect not @is_lost(site, day) and day < (@canceled_on.get(id) else @today)
    if @is_out(site, day) { continue }
    owed += @sale(key).site.rate
    reached += @sale(key).site.audience
  }

  for (key, posting) in @state.postings.all().under(id).to_list() {
    for day in max(posting.sold.from, @today)..posting.sold.until {
      expect not @is_lost(posting.site, day) and not @canceled_on.has(id)
      expect day < last_chance(@order(id).terms)
      if @is_out(posting.site, day) { continue }
      to_come += @sale(key).site.rate
      reached += @sale(key).site.audience
    }
  }

  (owed, reached, to_come)
}

// The sample terms run for a fortnight, with 3 days of stagger and 14 of grace.
fn last_chance(terms: Terms) -> Int { terms.start + 31 }

fn World.missing(self, id: Str) -> Int {
  if @canceled_on.has(id) { 0 } else { max(@order(id).promised - @tally(id).1, 0) }
}

fn World.check_summary(self, id: Str) {
  (Order { terms, promised, .. }, (owed, expected, to_come)) = (@order(id), @tally(id))
  shown = views.summary(@state, id, @state.campaign(id), @today)
  expect shown.charged_cents == min(owed, terms.budget)
  expect shown.price_cents == min(owed + to_come, terms.budget)
  expect shown.audience == Audience { promised, expected, missing: @missing(id) }
}

// The postings as buyers are shown them today, apart from those that are dropped.
fn World.live_rows(self) -> List<(PostingKey, Posting)> {
  rows = @state.postings.all().to_list().map(((key, posting)) => (key, posting.as_of(@today)))
  rows.filter(row => row.1.stage is not :dropped)
}

// If any audience is still missing, there's no day on any board that the campaign could have, by
// a replacement or by keeping a poster up. This doesn't ask the store's rules, since any new one
// that refused its trial posting would make it pass.
fn World.check_made_good(self, id: Str) {
  if @missing(id) == 0 { return }
  (terms, rows) = (@order(id).terms, @live_rows())
  for (site_id, site) in @state.sites.all().to_list() {
    district = site.place.district
    if not terms.wants.any(want => want.district == district) { continue }
    for day in max(@today + 1, terms.start)..last_chance(terms) {
      if @is_out(site_id, day) or not @has_crew(rows, district, day) { continue }
      expect not @can_run(rows, id, site_id, day, is_extra: false)
    }
  }

  for (key, posting) in rows {
    if key.0 != id or not posting.is_open() { continue }
    if not (@today < posting.sold.until < last_chance(terms)) { continue }
    others = rows.filter(row => row.0 != key)
    expect not @can_run(others, id, posting.site, posting.sold.until, is_extra: true)
  }
}

// Whether a campaign could have a board for any number of days from `first`, and keep it until a
// crew comes within a week. Only extra days may run through an outage, and they can't end in one.
fn World.can_run(
  self,
  rows: [(PostingKey, Posting)],
  id: Str,
  site: Str,
  first: Int,
  is_extra: Bool,
) -> Bool {
  deadline = last_chance(@order(id).terms)
  var is_selling = true, last: Int? = none
  for day in first..(deadline + 7) {
    if not @is_free(rows, id, site, day) { return false }
    is_selling = is_selling
      and day < deadline
      and @can_sell(rows, id, site, day)
      and (is_extra or not @is_out(site, day))
    if is_selling and not @is_out(site, day) { last = day }
    is_in_time = last is some(ended) and day + 1 <= ended + 7
    if is_in_time and @has_crew(rows, @site(site).place.district, day + 1) { return true }
  }

  false
}

// Spacing counts only sold days.
fn World.can_sell(self, rows: [(PostingKey, Posting)], id: Str, site: Str, day: Int) -> Bool {
  (spacing, position) = (@order(id).terms.spacing, @site(site).place.position)
  @is_free(rows, id, site, day) and not rows.any(((key, other)) => {
    key.0 == id and other.sold.has(day) and (other.place.position - position).abs() < spacing
  })
}

fn World.is_free(self, rows: [(PostingKey, Posting)], id: Str, site: Str, day: Int) -> Bool {
  advertiser = @order(id).advertiser
  not @is_lost(site, day) and rows.all(((key, other)) => {
    if not other.is_open() { return true }

    is_overdue = @boards.get(other.site)?.key == key and other.cover.day < @today
    (from, until) = (other.paste.day, if is_overdue { @today + 14 } else { other.cover.day })
    if other.site == site { return not (from <= day < until) }

    is_in_sight = @sightlines.has((site, other.site)) or @sightlines.has((other.site, site))
    not (is_in_sight
      and @are_rivals(advertiser, @order(key.0).advertiser)
      and from - 1 <= day <= until)
  })
}

fn World.has_crew(self, rows: [(PostingKey, Posting)], district: Str, day: Int) -> Bool {
  @state.crews.all().to_list().any(((id, crew)) => {
    visit = Visit { day, crew: id }
    crew.districts.any(served => served == district)
      and rows.count(row => row.1.visits().has(visit)) < jobs_possible(crew, day)
  })
}

// Day 0 was a Thursday.
fn jobs_possible(crew: Crew, day: Int) -> Int {
  works = crew.weekdays.has(days.Weekday.all[(day + 3) % 7]) and not crew.days_off.has(day)
  if works { crew.jobs_per_day } else { 0 }
}

test "whatever happens, rivals stay apart, bills and audiences are right and crews aren't overbooked" (
  events: Events,
) {
  var world = new_world()
  for advertiser in [Advertiser.fizz, :pop] { world.apply(:book(advertiser, :north, 0, 1, true)) }
  world.apply(:book(:zoom, :both, 2, 0, false))
  for event in events { world.apply(event) }

  // Once the crews have caught up, every board is empty.
  for _ in 0..9 { world.apply(:work(5, :on_time)) }
  expect world.boards.is_empty()
}

// With every board on sale, a make-good seldom runs out of room, so there's little to check.
test "when boards are scarce and crews are late, whatever can be made up is" (
  days_late: Few,
  events: Events,
) {
  var world = new_world()
  for board in [Board.n3, :n4, :n5, :n6, :s2, :s3] { _ = world.lose(board.name, 1, 999) }
  world.apply(:book(:fizz, :north, 0, 0, false))
  world.apply(:book(:pop, :both, 4, 0, false))
  world.apply(:work(days_late, :forgets_to_paste))
  for _ in 0..2 { world.apply(:work(4, :forgets_to_cover)) }
  for event in events {
    world.apply(event)
    for at in 0..min(world.campaigns.size, 6) { world.apply(:make_good(at)) }
  }
}

// The agency has only n1 to n3, and a crew that does one job on each weekday, apart from a holiday.
// Fizz's boards have to be spaced, so it can't have n2 along with either of the others.
type Setback =
  | lose(posting: Few, start: Few, length: Few)
  | hide(posting: Few, start: Few, length: Few)

type Setbacks = List<Setback> where it.size <= 6

test "when crews are few and boards are close together, whatever can be made up is" (
  day_off: Few,
  holiday: Few,
  audiences: [Few; 3],
  setbacks: Setbacks,
) {
  var world = new_world()
  for board in [Board.n4, :n5, :n6] { _ = world.lose(board.name, 1, 999) }
  world.state.crews.remove("weekend")
  world.apply(:change_crew(1, day_off, holiday, false))
  world.apply(:book(:fizz, :north, 1, 3, false))
  if world.campaigns.is_empty() { return }
  for at, audience in audiences { world.apply(:change_site(Board.all[at], 1, audience)) }
  for setback in setbacks {
    postings = world.state.postings.all().values()
    sites = postings.map(each => Board.from_name(each.site) else panic("each site is a Board"))
    world.apply(match setback {
      :lose(at, start, length) => :lose(sites[at % sites.size], start, length)
      :hide(at, start, length) => :hide(sites[at % sites.size], start, length)
    })
  }
}

// Few outages on a board that's picked at random would have a sold day.
type Spell = hide(posting: Few, start: Few, length: Few) | withdraw(Few) | other(Event)
type Spells = List<Spell> where it.size <= 16

test "outages on booked boards are made good, and what isn't needed is given back" (
  is_scarce: Bool,
  spells: Spells,
) {
  var world = new_world()
  if is_scarce {
    for board in [Board.n4, :n5, :n6, :s2, :s3] { _ = world.lose(board.name, 1, 999) }
  }

  world.apply(:book(:fizz, :north, 0, 0, false))
  world.apply(:book(:pop, :both, 2, 0, false))
  world.apply(:work(2, :on_time))
  for spell in spells {
    postings = world.state.postings.all().values()
    world.apply(match spell {
      :hide(at, start, length) => {
        site = Board.from_name(postings[at % postings.size].site) else panic("each site is a Board")
        :hide(site, start, length)
      }
      :withdraw(at) => :withdraw_outage(at)
      :other(event) => event
    })
  }

  for at in 0..min(world.hidden.size, 6) { world.apply(:withdraw_outage(at)) }
}

// Few corrections at random would meet another brand's poster in sight.
type Filing = correct(Advertiser, Category) | book(Advertiser, lead: Few) | other(Event)
type Filings = List<Filing> where it.size <= 20

test "among boards that all face each other, only the latest categories count" (filings: Filings) {
  var world = new_world()
  for board in [Board.n4, :n5, :n6] { _ = world.lose(board.name, 1, 999) }
  world.apply(:add_sightline(:n1, :n3))
  for advertiser in [Advertiser.fizz, :zoom] { world.apply(:book(advertiser, :north, 0, 0, false)) }
  for at, filing in filings {
    world.apply(match filing {
      :correct(advertiser, category) => :correct(advertiser, category)
      :book(advertiser, lead) => :book(advertiser, :north, lead, 0, false)
      :other(event) => event
    })

    world.apply(:work(1, Diligence.all[at / 7]))
  }
}

// Missed days are only taken off a stored posting when something next looks at it.
test "whether a poster's missed days have been stored yet makes no difference to what happens" (
  events: Events,
) {
  var world = new_world()
  world.apply(:change_crew(2, 5, 1, true))  // The first covers have to wait for this holiday.
  for advertiser in [Advertiser.fizz, :pop] { world.apply(:book(advertiser, :north, 0, 1, true)) }
  for _ in 0..2 { world.apply(:work(4, :forgets_to_paste)) }
  for event in events {
    var stored = copy world
    for (key, posting) in world.state.postings.all().to_list() {
      stored.state.postings.put(key, posting.as_of(world.today))
    }

    world.apply(event)
    stored.apply(event)
    expect world.live_rows() == stored.live_rows()
  }
}

test "a loss is made good however late its poster is" (
  days_late: Few,
  is_pasted: Bool,
  site: Board,
  days_ago: Few,
  length: Few,
) {
  var world = new_world()
  world.apply(:book(:fizz, :both, 0, 2, false))
  for _ in 0..2 { world.apply(:work(days_late, :forgets_to_paste)) }
  if is_pasted { world.apply(:work(1, :on_time)) }
  affected = world.lose(site.name, world.today - 3 * days_ago, 1 + 2 * length)
  world.record_sales(:lose(site, 0, 0))
  for id in affected { world.check_made_good(id) }
}
