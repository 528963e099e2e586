// The agency for cases that run on the real server from Thursday 1 March 2040. A day is given as
// its date in March, so 32 is 1 April. A campaign or an outage is given as its path.
import json
import time
import server/scenarios { Reply, TestClient, day, move_clock }
import ./days { Weekday }
import ./scenes { add_person, BookingForm, CrewForm, logged_in, site_form, Want }

// The partner Ann is every campaign's buyer, and every crew's foreman.
pub data Agency { boss: TestClient, ann_id: Text }

// Fizz and Pop are colas, and Vroom and Zoom are cars. The crew van serves the north and the south,
// and does 9 jobs a day, every day.
pub fn open_agency() -> Agency {
  move_clock(day * 4_749)
  boss = logged_in("boss")
  agency = Agency { boss, ann_id: add_person(boss, "ann", "partner") }
  for (brand, category) in [("fizz", "cola"), ("pop", "cola"), ("vroom", "car"), ("zoom", "car")] {
    expect agency.file(brand, category).status() == 200
  }

  agency.set_crew(9)
  agency
}

// ## Days

fn first_of_march() -> Int { time.Date { year: 2040, month: 3, day: 1 }.day_number() }

pub fn date(of_march: Int) -> Text { "{days.date_of(first_of_march() + of_march - 1)}" }

fn day_at(reply: Reply, field: Str) -> Int {
  shown = json.try_decode<time.Date>(reply.json_at(field)) else panic("it isn't a date")
  shown.day_number() - first_of_march() + 1
}

// Moves on by that many days, and signs in again.
pub fn Agency.skip(edit self, count: Int) {
  move_clock(day * count)
  @boss = logged_in("boss")
}

// ## Brands, crews and sites

pub fn Agency.file(self, brand: Str, category: Str) -> Reply {
  @boss.put("/brands/{brand}", json.object().put("category", category).finish())
}

pub const monday_to_friday: List<Weekday> = [:mon, :tue, :wed, :thu, :fri]

// `off` has the first and the last day of its holiday.
pub fn Agency.set_crew(
  self,
  jobs_per_day: Int,
  weekdays: [Weekday] = Weekday.all,
  off: (Int, Int) = (1, 0),
  districts: List<Text> = ["north", "south"],
  id: Str = "van",
) {
  form = CrewForm {
    foreman: @ann_id,
    jobs_per_day,
    districts,
    weekdays: some(copy weekdays),
    days_off: List.filled_by(off.1 - off.0 + 1, i => date(off.0 + i)),
  }

  expect @boss.put("/crews/{id}", form.body()).status() == 200
}

// A site with no `position` has a road to itself, and the others share one.
pub fn Agency.add_site(
  self,
  id: Str,
  audience: Int,
  rate: Int,
  position: Int? = none,
  district: Str = "north",
  in_sight_of: Str? = none,
) {
  road = if position is none { id } else { "high-street" }
  form = site_form(district, position else 0, audience, rate, road)
  expect @boss.put("/sites/{id}", form).status() == 200
  if in_sight_of is some(other) {
    expect @boss.put("/sites/{id}/sightlines/{other}", "").status() == 204
  }
}

// ## Campaigns

// A term that's none gets the server's default.
pub data Order {
  brand: Text = "fizz",
  start: Int = 5,
  fortnights: Int = 1,
  budget: Int = 10_000,
  wants: List<Want> = [Want { district: "north", boards: 1 }],
  spacing: Int? = none,
  stagger: Int? = none,
  grace: Int? = none,
}

pub const no_slack = Order { stagger: 0, grace: 0 }

pub fn boards(count: Int) -> Order { Order { wants: [Want { district: "north", boards: count }] } }

pub fn one_in_each(districts: [Str]) -> Order {
  Order { wants: districts.map(district => Want { district, boards: 1 }) }
}

pub fn Agency.ask(self, order: Order) -> Reply { @boss.post("/campaigns", @form(order)) }
pub fn Agency.quote(self, order: Order) -> Reply { @boss.post("/quotes", @form(order)) }
pub fn Agency.book(self, order: Order) -> Text { path_of(@ask(order)) }
pub fn path_of(booking: Reply) -> Text { "/campaigns/{booking.text_at("id")}" }

fn Agency.form(self, order: Order) -> Text {
  form = BookingForm {
    brand: order.brand,
    buyer: @ann_id,
    start: date(order.start),
    districts: order.wants,
    fortnights: order.fortnights,
    budget_cents: order.budget,
    spacing_m: order.spacing,
    stagger_days: order.stagger,
    grace_days: order.grace,
  }

  form.body()
}

// Reports a crew's "paste" or "cover".
pub fn Agency.report(self, campaign: Str, task: Str, number: Int = 1) {
  expect @boss.post("{campaign}/postings/{number}/{task}", "").status() == 204
}

// ## Losses and outages

pub fn days_form(first: Int, last: Int?) -> Text {
  json.object().put("first_day", date(first)).put("last_day", last.map(each => date(each))).finish()
}

pub fn Agency.lose(self, site: Str, first: Int, last: Int? = none) {
  expect @boss.post("/sites/{site}/losses", days_form(first, last)).status() == 201
}

// Returns the outage.
pub fn Agency.hide(self, site: Str, first: Int, last: Int) -> Text {
  reported = @boss.post("/sites/{site}/outages", days_form(first, last))
  expect reported.status() == 201
  "/sites/{site}/outages/{reported.text_at("outage.id")}"
}

// ## Reading replies

pub fn is_refused(reply: Reply, code: Str) -> Bool {
  reply.status() == 409 and reply.text_at("error") == code
}

// A campaign's postings by their numbers, as in "b 5 to 18" or "c dropped".
pub fn runs(campaign: Reply) -> List<Text> { describe(campaign, _ => "") }

pub fn outcome(campaign: Reply) -> Text {
  (price, missing) = (campaign.int_at("price_cents"), campaign.int_at("audience.missing"))
  "{runs(campaign).join(", ")}: {price} to pay, {missing} missing"
}

// The same as `runs`, with each posting's days out and the day of its cover.
pub fn Agency.plan(self, campaign: Str) -> List<Text> {
  shown = @boss.get(campaign)
  describe(shown, posting => {
    ", {shown.int_at("{posting}.days_out")} out, cover {day_at(shown, "{posting}.cover.date")}"
  })
}

// `details` is given the path in the reply of each posting that has days.
fn describe(campaign: Reply, details: fn(Str) -> Text) -> List<Text> {
  List.filled_by(campaign.int_at("postings.size"), at => {
    posting = "postings.{at}"
    site = campaign.text_at("{posting}.site")
    if campaign.text_at("{posting}.stage") == "dropped" { return "{site} dropped" }
    first = day_at(campaign, "{posting}.first_day")
    last = day_at(campaign, "{posting}.last_day")
    "{site} {first} to {last}{details(posting)}"
  })
}

pub fn Agency.figures(self, campaign: Str, fields: [Str]) -> List<Int> {
  shown = @boss.get(campaign)
  fields.map(field => shown.int_at(field))
}
