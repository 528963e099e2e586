// These tests break each rule in `State.rules` on purpose. The routes never do, so nothing else
// would notice if a rule were weakened or removed.
import ./campaign { Terms }
import ./posting { Stage }
import ./samples { agency, broken_rule, posting_on, sample_posting, sample_terms }
import ./selection { Want }
import ./site { Place }

fn add_campaign(edit state: State, brand: Code, site: Str, start: Int) {
  state.campaigns.put(brand, Campaign { terms: sample_terms(brand, start, 1), buyer: "ann" })
  state.postings.put((brand, 1), posting_on(state, site, brand, start, start + 14))
}

fn join(edit state: State, a: Str, b: Str) {
  state.sightlines.put((a, b), Sightline {})
  state.sightlines.put((b, a), Sightline {})
}

// Fizz has n1 from day 10 until day 24, and n2 is in sight of it. The crew does two jobs a day.
fn with_fizz() -> State {
  var state = agency(3, jobs_per_day: 2)
  join(edit state, "n1", "n2")
  add_campaign(edit state, "fizz", "n1", 10)
  state
}

fn broken_by(make_edit: fn(edit State)) -> Text? { broken_rule(with_fizz(), make_edit) }

const rivals = "rivals are never in sight of each other"

const rewritten = "a poster's record is never rewritten"

fn with_stage(stage: Stage) -> State {
  var state = with_fizz()
  _ = state.postings.update(("fizz", 1), posting => posting.stage = stage)
  state
}

fn broken_by_editing(state: State, make_edit: fn(edit Posting), today: Day = 0) -> Text? {
  broken_rule(state, after => _ = after.postings.update(("fizz", 1), make_edit), today)
}

test "a poster goes up once, stays up until it's covered, and keeps the days that were reported" {
  stages: List<Stage> = [
    :booked,
    :dropped,
    :up(10),
    :up(11),
    :covered(10, 24),
    :covered(10, 25),
    :covered(11, 24),
  ]
  allowed: List<(Stage, Stage)> = [
    (:booked, :dropped),
    (:booked, :up(10)),
    (:booked, :up(11)),
    (:up(10), :covered(10, 24)),
    (:up(10), :covered(10, 25)),
    (:up(11), :covered(11, 24)),
  ]

  for was in stages {
    for new in stages {
      broken = broken_by_editing(with_stage(was), posting => posting.stage = new)
      expect (broken == rewritten) == (was != new and not allowed.has((was, new)))
    }
  }
}

test "a poster isn't taken as covered just because its days are cut short" {
  expect broken_by_editing(with_stage(:up(10)), posting => {
    posting.sold.until = 15
    posting.stage = :covered(10, 15)
  }) == rewritten
}

test "a posting keeps its brand, its board and its figures" {
  state = with_stage(each(:booked, :up(10), :covered(10, 24)))
  expect broken_by_editing(state, posting => posting.brand = "pop") == rewritten
  expect broken_by_editing(state, posting => posting.site = "n3") == rewritten
  expect broken_by_editing(state, posting => posting.place.position += 1) == rewritten
  expect broken_by_editing(state, posting => posting.rate += 1) == rewritten
  expect broken_by_editing(state, posting => posting.audience += 1) == rewritten
  expect broken_by_editing(state, posting => posting.is_replacement = true) == rewritten
}

test "a posting is never removed, or added with its poster already up" {
  expect broken_by(state => state.postings.remove(("fizz", 1))) == rewritten

  up = Posting { ..sample_posting("fizz", 24, 30), stage: each(:up(24), :covered(24, 30)) }
  expect broken_by(state => state.add_posting("fizz", up)) == rewritten
}

test "a paste or a cover is dated the day that it's reported" {
  late = each(-1, 0, 1)
  expected: Text? = if late == 0 { none } else { "nothing is backdated" }
  expect broken_by_editing(with_fizz(), posting => posting.stage = :up(10), today: 10 + late)
    == expected
  expect broken_by_editing(
    with_stage(:up(10)),
    posting => posting.stage = :covered(10, 24),
    today: 24 + late,
  ) == expected
}

const beyond_terms = "a day is sold only within a campaign's terms"

// A replacement for Fizz, on n3. Fizz's last possible day is 40.
fn replacement(from: Day, until: Day) -> Posting {
  Posting { ..posting_on(with_fizz(), "n3", "fizz", from, until), is_replacement: true }
}

fn broken_by_adding(posting: Posting, today: Day = 0) -> Text? {
  var state = with_fizz()
  _ = state.crews.update("van", crew => crew.districts.push("south"))
  broken_rule(state, after => after.add_posting("fizz", posting), today)
}

fn run_until(edit posting: Posting, until: Day) {
  sold = Span { ..posting.sold, until }
  posting = Posting { ..posting, sold, cover: Visit { day: until, crew: "van" } }
}

test "a replacement is of the campaign's brand, in its districts, and within its dates" {
  fair = replacement(10, 41)
  expect broken_by_adding(fair, today: 9) is none
  expect broken_by_adding(fair, today: 10) == beyond_terms
  expect broken_by_adding(replacement(9, 41)) == beyond_terms
  expect broken_by_adding(replacement(10, 42)) == beyond_terms
  expect broken_by_adding(Posting { ..fair, brand: "pop" }) == beyond_terms
  expect broken_by_adding(Posting { ..fair, brand: "zoom" }) == beyond_terms
  expect broken_by_adding(Posting { ..fair, place: Place { ..fair.place, district: "south" } })
    == beyond_terms
  expect broken_by(state => state.add_posting("nobody's", fair)) == beyond_terms
}

test "extra days follow on from a poster that's still running, and stop at the deadline" {
  up = with_stage(:up(10))
  expect broken_by_editing(up, posting => run_until(edit posting, 41), today: 23) is none
  expect broken_by_editing(up, posting => run_until(edit posting, 42), today: 23) == beyond_terms
  expect broken_by_editing(up, posting => run_until(edit posting, 30), today: 24) == beyond_terms
  expect broken_by_editing(up, posting => {
    posting.paste.day = 9
    posting.sold.from = 9
  }) == beyond_terms
}

fn set_canceled(edit state: State, is_canceled: Bool) {
  _ = state.campaigns.update("fizz", campaign => campaign.is_canceled = is_canceled)
}

test "a canceled campaign gains no days" {
  var state = with_fizz()
  set_canceled(edit state, true)
  expect broken_by_editing(state, posting => run_until(edit posting, 25)) == beyond_terms
  expect broken_rule(state, after => after.add_posting("fizz", replacement(10, 11))) == beyond_terms
  expect broken_by_editing(state, posting => run_until(edit posting, 23)) is none
}

test "a canceled campaign stops at once, and for good" {
  stops = "a canceled campaign stops at once, and for good"
  var state = with_stage(each(:booked, :up(10)))
  expect broken_rule(state, after => set_canceled(edit after, true), today: 23) == stops

  _ = state.postings.update(("fizz", 1), posting => posting.stage = :up(10))
  expect broken_rule(state, after => set_canceled(edit after, true), today: 24) is none

  set_canceled(edit state, true)
  expect broken_rule(state, after => set_canceled(edit after, false)) == stops
}

test "the promised audience is that of the boards that were first booked" {
  promise = "the promised audience never changes"
  expect broken_by_adding(Posting { ..replacement(10, 24), is_replacement: false }) == promise
  expect broken_by(state => {
    add_campaign(edit state, "pop", "n3", 10)
    _ = state.postings.update(("pop", 1), posting => posting.is_replacement = true)
  }) == promise
}

test "a poster that's dropped or pasted late gives up the days that it missed" {
  missed = "a day that a poster missed isn't counted"
  expect broken_by_editing(with_fizz(), posting => posting.stage = :dropped) == missed
  expect broken_by_editing(with_fizz(), posting => posting.stage = :up(11), today: 11) == missed
  expect broken_by_editing(with_fizz(), posting => {
    posting.stage = :up(11)
    posting.sold.from = 11
  }, today: 11) is none

  var dropped = with_stage(:dropped)
  _ = dropped.postings.update(("fizz", 1), posting => posting.sold.until = 10)
  expect broken_by_editing(dropped, posting => run_until(edit posting, 11)) == missed
}

test "a board has one poster at a time" {
  expect broken_by(state => add_campaign(edit state, "pop", "n1", 24)) is none
  expect broken_by(state => add_campaign(edit state, "pop", "n1", 23))
    == "a board has one poster at a time"
}

test "rivals can't be booked in sight of each other, or be joined by a sightline afterward" {
  expect broken_by(state => add_campaign(edit state, "pop", "n2", 25)) is none
  expect broken_by(state => add_campaign(edit state, "pop", "n2", 24)) == rivals

  var state = with_fizz()
  add_campaign(edit state, "pop", "n3", 10)
  expect broken_rule(state, after => join(edit after, "n1", "n3")) == rivals
}

test "a category can't be corrected to that of a brand in sight" {
  var state = with_fizz()
  (start, expected) = each((24, some(rivals)), (25, none))
  add_campaign(edit state, "zoom", "n2", start)
  expect broken_rule(state, after => after.categories.put("zoom", "cola")) == expected
  expect broken_rule(state, after => after.categories.put("fizz", "car")) == expected
  expect broken_rule(state, after => after.categories.put("zoom", "bank")) is none
}

test "a rival can't go up in sight of a poster that's covered late" {
  var state = with_fizz()
  add_campaign(edit state, "pop", "n2", 25)
  _ = state.postings.update(("fizz", 1), posting => posting.stage = :up(10))
  expect broken_rule(state, after => {
    _ = after.postings.update(("pop", 1), posting => posting.stage = :up(25))
  }, today: 25) == rivals
}

test "a lost day is never sold, whichever was saved first" {
  lost = Span { from: 23, until: 40 }
  expect broken_by(state => state.losses.put(("n1", "a"), lost)) == "a lost day is never sold"

  var state = with_fizz()
  state.losses.put(("n3", "a"), lost)
  expect broken_rule(state, after => add_campaign(edit after, "pop", "n3", 10))
    == "a lost day is never sold"
}

test "only extra days run through an outage, and nothing is sold that begins or ends in one" {
  through = "only extra days run through an outage"
  var state = with_fizz()
  for site in ["n1", "n3"] { state.outages.put((site, "a"), Span { from: 23, until: 26 }) }
  expect broken_by_editing(state, posting => run_until(edit posting, 26)) == through
  expect broken_by_editing(state, posting => run_until(edit posting, 27)) is none
  expect broken_by_editing(state, posting => posting.cover.day = 25) is none

  expect broken_rule(state, after => add_campaign(edit after, "pop", "n3", 15)) == through
  expect broken_rule(state, after => add_campaign(edit after, "pop", "n3", 9)) is none
  for (from, until) in [(20, 24), (25, 30)] {
    expect broken_rule(state, after => after.add_posting("fizz", replacement(from, until)))
      == through
  }
}

test "an outage takes no day from a buyer" {
  (until, expected) = each((23, some("an outage takes no day from a buyer")), (25, none))
  expect broken_by(state => {
    state.outages.put(("n1", "a"), Span { from: 23, until: 24 })
    _ = state.postings.update(("fizz", 1), posting => run_until(edit posting, until))
  }) == expected
}

// Fizz's n1 is up, and runs until day 27. It's out on days 11 and 12, and the second of those is
// withdrawn. `spare` days on n3 add to its audience.
fn broken_by_withdrawing(make_edit: fn(edit State), spare: Int = 0, today: Day = 10) -> Text? {
  var state = with_stage(:up(10))
  _ = state.postings.update(("fizz", 1), posting => run_until(edit posting, 27))
  if spare > 0 { state.add_posting("fizz", replacement(30, 30 + spare)) }
  for day in [11, 12] {
    state.outages.put(("n1", "{day}"), Span { from: day, until: day + 1 })
  }

  broken_rule(state, after => {
    after.outages.remove(("n1", "12"))
    make_edit(edit after)
  }, today)
}

fn end_n1(edit state: State, until: Day) {
  _ = state.postings.update(("fizz", 1), posting => posting.sold.until = until)
}

test "withdrawing an outage takes only days that are spare, and books nothing" {
  spare = "withdrawing an outage takes only days that are spare"
  expect broken_by_withdrawing(state => end_n1(edit state, 25)) is none
  expect broken_by_withdrawing(state => end_n1(edit state, 24)) == spare
  expect broken_by_withdrawing(state => end_n1(edit state, 25), today: 24) is none
  expect broken_by_withdrawing(state => end_n1(edit state, 25), today: 25) == spare
  expect broken_by_withdrawing(state => end_n1(edit state, 24), spare: 9) is none
  expect broken_by_withdrawing(state => end_n1(edit state, 23), spare: 9) == spare
  expect broken_by_withdrawing(state => state.add_posting("fizz", replacement(30, 31))) == spare
}

const crews = "a crew is booked only for what it can do"

test "a crew is booked only for what it can do" {
  expect broken_by(state => {
    add_campaign(edit state, "pop", "n3", 10)
    state.postings.put(("pop", 2), Posting { ..sample_posting("pop", 10, 11), site: "n4" })
  }) == crews

  expect broken_by(state => {
    _ = state.postings.update(("fizz", 1), posting => posting.cover.crew = "nobody")
  }) == crews
}

// The crew has two pastes on day 10, a Sunday, and two covers on day 24.
fn broken_by_crew(make_edit: fn(edit Crew), today: Day = 0) -> Text? {
  var state = with_fizz()
  add_campaign(edit state, "pop", "n3", 10)
  broken_rule(state, after => _ = after.crews.update("van", make_edit), today)
}

test "a crew can't be cut back below its jobs after today" {
  expect broken_by_crew(crew => crew.jobs_per_day = 1) == crews
  expect broken_by_crew(crew => crew.districts = ["south"]) == crews
  expect broken_by_crew(crew => crew.weekdays = [:mon]) == crews
  expect broken_by_crew(crew => crew.days_off = [10], today: 9) == crews
  expect broken_by_crew(crew => crew.days_off = [24], today: 23) == crews

  expect broken_by_crew(crew => crew.days_off = [10], today: 10) is none
  expect broken_by_crew(crew => crew.days_off = [9, 11, 23, 25]) is none
  expect broken_by_crew(crew => crew.weekdays = [:sun]) is none
}

test "a crew can't be removed while it has a job, even an overdue one" {
  today = each(0, 30)
  expect broken_rule(with_stage(:up(10)), after => after.crews.remove("van"), today) == crews
  expect broken_rule(with_stage(:covered(10, 24)), after => after.crews.remove("van"), today)
    is none
}

test "a new campaign gets what was asked for, and its terms never change" {
  asked = sample_terms("pop", 30, 1)
  for terms in [
    Terms { ..asked, budget: 1_399 },
    sample_terms("pop", 30, 2),
    Terms { ..asked, start: 31 },
    Terms { ..asked, start: 26 },
    Terms { ..asked, fortnights: 2 },
    Terms { ..asked, brand: "fizz" },
    Terms { ..asked, wants: [Want { district: "south", boards: 1 }] },
  ] {
    expect broken_by(state => {
      add_campaign(edit state, "pop", "n3", 30)
      state.campaigns.put("pop", Campaign { terms, buyer: "ann" })
    }) == "a new campaign gets what was asked for"
  }

  expect broken_by(state => {
    _ = state.campaigns.update("fizz", campaign => campaign.terms.budget += 1)
  }) == "a campaign's budget and other terms never change"
}

test "a campaign's boards are spaced along the road" {
  var state = with_fizz()
  _ = state.campaigns.update("fizz", campaign => campaign.terms.spacing = 200)
  expect broken_rule(state, after => after.add_posting("fizz", replacement(23, 30))) is none

  spaced = "a campaign's boards are spaced as was asked"
  _ = state.campaigns.update("fizz", campaign => campaign.terms.spacing = 201)
  expect broken_rule(state, after => after.add_posting("fizz", replacement(23, 30))) == spaced

  state.add_posting("fizz", replacement(24, 30))
  expect broken_by_editing(state, posting => run_until(edit posting, 25)) == spaced
}

test "a posting has its site's place and figures, and a booked site stays where it is" {
  figures = "a posting has its site's place and figures"
  fair = replacement(10, 20)
  expect broken_by_adding(Posting { ..fair, rate: fair.rate + 1 }) == figures
  expect broken_by_adding(Posting { ..fair, audience: fair.audience + 1 }) == figures
  expect broken_by_adding(Posting { ..fair, place: Place { ..fair.place, road: "lane" } })
    == figures
  expect broken_by_adding(Posting { ..fair, site: "nowhere" }) == figures

  expect broken_by(state => _ = state.sites.update("n1", site => site.place.position = 5))
    == figures
  expect broken_by(state => state.sites.remove("n1")) == figures
  expect broken_by(state => _ = state.sites.update("n2", site => site.place.position = 5)) is none
  expect broken_by(state => _ = state.sites.update("n1", site => site.rate = 5)) is none
}

test "a campaign's brand has a category" {
  category = "a campaign's brand has a category"
  expect broken_by(state => state.categories.put("fizz", "car")) is none
  expect broken_by(state => state.categories.remove("fizz")) == category
  expect broken_by(state => {
    add_campaign(edit state, "pop", "n3", 10)
    state.categories.remove("pop")
  }) == category
}

fn broken_by_correcting(make_edit: fn(edit State), today: Day = 0) -> Text? {
  broken_rule(with_fizz(), after => {
    after.categories.put("fizz", "car")
    make_edit(edit after)
  }, today)
}

test "correcting a category changes no campaign" {
  unchanged = "correcting a category changes no campaign"
  expect broken_by_correcting(state => end_n1(edit state, 23)) == unchanged
  expect broken_by_correcting(state => state.add_posting("fizz", replacement(30, 31))) == unchanged
  expect broken_by_correcting(state => {
    _ = state.campaigns.update("fizz", campaign => campaign.buyer = "bo")
  }) == unchanged

  expect broken_by_correcting(state => state.outages.put(("n1", "a"), Span { from: 11, until: 12 }))
    == unchanged

  expect broken_by_correcting(state => state.drop_lapsed(24), today: 23) == unchanged
  expect broken_by_correcting(state => state.drop_lapsed(24), today: 24) is none
}

test "a sightline goes both ways" {
  expect broken_by(state => state.sightlines.remove(("n1", "n2"))) == "a sightline goes both ways"
}

test "the quotas refuse one more site, crew or sightline" {
  var state = with_fizz()
  site = state.sites.get("n1") else panic("the sample has one")
  van = state.crews.get("van") else panic("the sample has one")
  for i in 4..20_000 { state.sites.put("n{i}", site) }
  for i in 2..1_000 { state.crews.put("van-{i}", van) }
  for i in 3..=100 { join(edit state, "n1", "n{i}") }

  samples.change(edit state, after => {
    after.sites.put("last", site)
    after.crews.put("last", van)
    join(edit after, "n1", "last")
  })

  expect broken_rule(state, after => after.sites.put("extra", site))
    == "The agency has too many sites."
  expect broken_rule(state, after => after.crews.put("extra", van))
    == "The agency has too many crews."
  expect broken_rule(state, after => join(edit after, "n1", "n101"))
    == "A site has too many sightlines."
}
