// Runs a small agency through generated events, a day at a time. The test keeps its own record of
// what's on each board, and judges the service by that and by the words of NOTES.md.
import error
import ./booking
import ./campaign { Campaign, Terms }
import ./crew { Crew }
import ./days { Span }
import ./inventory
import ./jobs
import ./make_good
import ./posting { Brand, Posting, Visit }
import ./samples { agency, broken_rule, change, sample_terms }
import ./state { PostingKey, State }
import ./stopping

table Advertiser | category: Str {
  fizz           | "cola"
  pop            | "cola"
  zoom           | "car"
}

type Few = Int where 0 <= it <= 5
type Diligence = on_time | forgets_to_cover | forgets_to_paste

type Event =
  | book(advertiser: Advertiser, lead: Few, size: Few, is_tight: Bool)
  | lose(site: Few, start: Few, length: Few)
  | cancel(campaign: Few)
  | make_good(campaign: Few)
  | add_sightline(a: Few, b: Few)
  | change_crew(jobs_per_day: Few, day_off: Few)
  | work(days: Few, diligence: Diligence)

type Events = List<Event> where it.size <= 24

data Poster { key: PostingKey, advertiser: Advertiser }

type World {
  state: State,
  today: Int = 100,
  campaigns: List<(Advertiser, Int)> = [],  // with their budgets. An id is a position here.
  sightlines: List<(Text, Text)> = [],
  boards: Map<Text, Poster> = Map(),           // what's on each board now
  nights: List<(PostingKey, Text, Int)> = [],  // each poster's board at the end of each day
  lost: List<(Text, Int, Int)> = [],
  canceled_on: Map<Text, Int> = Map(),
  was_late: Bool = false,
}

fn new_world() -> World {
  var state = agency(6, jobs_per_day: 2)
  for i in 1..=6 {
    _ = state.sites.update("n{i}", site => site.rate = 60 + (i * 37) % 90)
  }

  for advertiser in Advertiser.all { state.categories.put(advertiser.name, advertiser.category) }

  weekend = Crew { foreman: "sam", districts: ["north"], jobs_per_day: 1, weekdays: [:sat] }
  state.crews.put("weekend", weekend)
  var world = World { state }
  for event in [Event.add_sightline(0, 1), :add_sightline(1, 2), :change_crew(2, 0)] {
    world.apply(event)
  }

  world
}

// Returns false if the service refuses. A refusal saves nothing.
fn World.attempt(edit self, make_edit: fn(edit State) fails error.Error) -> Bool {
  change(edit @state, make_edit, @today) catch e {
    expect 400 <= e.status < 500
    return false
  }

  true
}

fn World.apply(edit self, event: Event) {
  today = @today
  match event {
    :book(advertiser, lead, size, is_tight) => {
      (id, boards) = ("{@campaigns.size}", size % 3 + 1)
      terms = Terms {
        ..sample_terms(advertiser.name, today + 1 + lead * lead, boards),
        brand: Brand { name: advertiser.name, category: advertiser.category },
        spacing: 150 * (size / 3),
        budget: boards * 14 * if is_tight { 90 } else { 500 },
      }

      campaign = Campaign { terms, buyer: "ann" }
      if @attempt(draft => booking.book(edit draft, id, campaign, today)) {
        @campaigns.push((advertiser, terms.budget))
      }
    }
    :lose(site, start, length) => @lose("n{site + 1}", today + 3 * start - 3, 1 + length.pow(3))
    :cancel(at) => if @attempt(draft => stopping.cancel(edit draft, "{at}", today)) {
      _ = @canceled_on.get_or_insert("{at}", today)
    }
    :make_good(at) => if at < @campaigns.size {
      change(edit @state, draft => make_good.make_good(edit draft, "{at}", none, today), today)
      @check_made_good("{at}")
    }
    :add_sightline(a, b) => {
      pair = ("n{a + 1}", "n{b + 1}")
      if @attempt(draft => inventory.add_sightline(edit draft, pair.0, pair.1, today)) {
        @sightlines.push(pair)
      }
    }
    :change_crew(jobs_per_day, day_off) => {
      weekdays: List<days.Weekday> = [:mon, :tue, :wed, :thu, :fri]
      days_off: List<days.Day> = [today + 3 * day_off]
      crew = Crew { foreman: "fred", districts: ["north"], jobs_per_day, weekdays, days_off }
      _ = @attempt(draft => inventory.save_crew(edit draft, "van", crew, today))
    }
    :work(count, diligence) => for _ in 0..(2 * count) { @work_a_day(diligence) }
  }

  @check()
}

fn World.lose(edit self, site: Str, from: Int, length: Int) {
  (today, lost, loss_id) = (@today, Span { from, until: from + length }, "{@lost.size}")
  var affected = List<Text>()
  change(
    edit @state,
    draft => affected = make_good.after_loss(edit draft, site, loss_id, lost, today),
    today,
  )
  @lost.push((site, from, from + length))

  // One campaign's extra days can free a crew for another that had its turn first.
  if affected.last() is some(id) { @check_made_good(id) }
}

fn World.work_a_day(edit self, diligence: Diligence) {
  today = @today
  if diligence is not :on_time { @was_late = true }
  due = ["van", "weekend"].flat_map(crew => jobs.due(@state, crew, today, today))
  for job in due {
    if job.task is not :cover or diligence is :forgets_to_cover { continue }
    expect @attempt(draft => jobs.cover(edit draft, job.key, today))
    expect @boards.swap_remove(job.posting.site)?.key == job.key
  }

  for job in due {
    if job.task is not :paste or diligence is :forgets_to_paste { continue }
    if not @attempt(draft => jobs.paste(edit draft, job.key, today)) {
      expect @was_late  // The bookings alone keep rivals apart while the crews are on time.
      continue
    }

    expect not @boards.has(job.posting.site)
    advertiser = Advertiser.from_name(job.posting.brand.name) else panic("there are no others")
    @boards[job.posting.site] = Poster { key: job.key, advertiser }
    @check_rivals()
  }

  for site, poster in @boards { @nights.push((poster.key, site, today)) }
  @today += 1
}

fn World.check(self) {
  @check_rivals()
  for at, (_, budget) in @campaigns { @check_bill("{at}", budget) }

  visits = @state.postings.all().values().flat_map(posting => posting.as_of(@today).visits())
  for visit in visits {
    capacity = @state.crews.get(visit.crew)?.capacity(visit.day) else 0
    expect visit.day <= @today or visits.count(other => other == visit) <= capacity
  }
}

fn World.check_rivals(self) {
  for (a, b) in @sightlines {
    (one, other) = (@boards.get(a) else continue, @boards.get(b) else continue)
    expect one.advertiser == other.advertiser
      or one.advertiser.category != other.advertiser.category
  }
}

fn World.check_bill(self, id: Str, budget: Int) {
  var owed = 0
  for (key, site, day) in @nights {
    posting = @state.postings.get(key) else panic("postings are never removed")
    if key.0 != id or not posting.sold.has(day) { continue }
    expect not @lost.any(((lost_site, from, until)) => lost_site == site and from <= day < until)
    expect day < (@canceled_on.get(id) else @today)
    owed += posting.rate
  }

  bill = @state.campaign(id).bill(@state.postings_as_of(id, @today), @today)
  expect bill.charged == min(owed, budget) and bill.price <= budget
}

// If any audience is still missing, there's no day on any board that the rules would let it have.
fn World.check_made_good(self, id: Str) {
  campaign = @state.campaign(id)
  if @was_late or campaign.audience(@state.postings_of(id)).missing == 0 { return }
  for site_id in @state.sites.all().keys() {
    for day in max(@today + 1, campaign.terms.start)..campaign.terms.deadline() {
      one_day = Posting {
        ..samples.posting_on(@state, site_id, campaign.terms.brand, day, day + 1),
        is_replacement: true,
      }

      expect broken_rule(@state, draft => draft.add_posting(id, one_day), @today) is not none
    }
  }
}

test "whatever happens, rivals stay apart, bills are right and crews aren't overbooked" (
  events: Events,
) {
  var world = new_world()
  for advertiser in [Advertiser.fizz, :pop] { world.apply(:book(advertiser, 0, 1, true)) }
  for event in events { world.apply(event) }

  // Once the crews have caught up, every board is empty.
  for _ in 0..9 { world.apply(:work(5, :on_time)) }
  expect world.boards.is_empty()
}
