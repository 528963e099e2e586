// Helpers for cases that run on the real server from Thursday 1 March 2040. A day is given as its
// date in March, so 32 is 1 April.
import json
import time
import server/scenarios { Reply, TestClient, day, move_clock }
import ./days { Weekday }
import ./scenes { BookingForm, CrewForm, logged_in, site_form, Want }

// The manager is also every campaign's buyer, and the crew's foreman.
pub data Agency { boss: TestClient, id: Text }

pub const monday_to_friday: List<Weekday> = [:mon, :tue, :wed, :thu, :fri]

// Fizz is a cola, Zoom is a car, and one crew does 9 jobs a day, every day.
pub fn open_agency() -> Agency {
  move_clock(day * 4_749)
  boss = logged_in("boss")
  agency = Agency { boss, id: boss.get("/people").text_at("items.0.id") }
  for (brand, category) in [("fizz", "cola"), ("zoom", "car")] {
    _ = boss.put("/brands/{brand}", json.object().put("category", category).finish())
  }

  agency.set_crew(9)
  agency
}

fn date(of_march: Int) -> Text {
  "{days.date_of(days.day_of(time.Date { year: 2040, month: 3, day: 1 }) + of_march - 1)}"
}

// `off` has the first and the last day of its holiday.
pub fn Agency.set_crew(
  self,
  jobs_per_day: Int,
  weekdays: [Weekday] = Weekday.all,
  off: (Int, Int) = (1, 0),
) {
  form = CrewForm {
    foreman: @id,
    jobs_per_day,
    weekdays: some(copy weekdays),
    days_off: List.filled_by(off.1 - off.0 + 1, i => date(off.0 + i)),
  }

  expect @boss.put("/crews/van", form.body()).status() == 200
}

// A site with no `position` has a road to itself, and the others share one.
pub fn Agency.add_site(
  self,
  id: Str,
  audience: Int,
  rate: Int,
  position: Int? = none,
  district: Str = "north",
) {
  road = if position is none { id } else { "high-street" }
  form = site_form(district, position else 0, audience, rate, road)
  expect @boss.put("/sites/{id}", form).status() == 200
}

// A term that's none gets the server's default.
pub data Order {
  brand: Text = "fizz",
  start: Int = 5,
  fortnights: Int = 1,
  budget: Int = 10_000,
  wants: List<Want> = [Want { district: "north", boards: 1 }],
  spacing: Int? = none,
  stagger: Int? = none,
  grace: Int? = none,
}

pub fn Agency.ask(self, order: Order, route: Str = "/campaigns") -> Reply {
  form = BookingForm {
    brand: order.brand,
    buyer: @id,
    start: date(order.start),
    districts: order.wants,
    fortnights: order.fortnights,
    budget_cents: order.budget,
    spacing_m: order.spacing,
    stagger_days: order.stagger,
    grace_days: order.grace,
  }

  @boss.post(route, form.body())
}

// Returns the campaign's path.
pub fn Agency.book(self, order: Order) -> Text { "/campaigns/{@ask(order).text_at("id")}" }

pub fn Agency.lose(self, site: Str, first: Int, last: Int? = none) {
  @report("/sites/{site}/losses", first, last)
}

pub fn Agency.hide(self, site: Str, first: Int, last: Int) {
  @report("/sites/{site}/outages", first, last)
}

fn Agency.report(self, path: Str, first: Int, last: Int?) {
  form = json.object().put("first_day", date(first)).put("last_day", last.map(each => date(each)))
  expect @boss.post(path, form.finish()).status() == 201
}

// The postings that have any days, as in "b 03-05 to 03-18", in that text's order.
pub fn runs(campaign: Reply) -> Text {
  var found = List<Text>()
  for at in 0..campaign.int_at("postings.size") {
    if campaign.text_at("postings.{at}.stage") == "dropped" { continue }
    dates = ["first_day", "last_day"].map(field => {
      Text(campaign.text_at("postings.{at}.{field}").trim_prefix("2040-"))
    })

    found.push("{campaign.text_at("postings.{at}.site")} {dates.join(" to ")}")
  }

  found.sorted().join(", ")
}

pub fn outcome(campaign: Reply) -> Text {
  (price, missing) = (campaign.int_at("price_cents"), campaign.int_at("audience.missing"))
  "{runs(campaign)}: {price} to pay, {missing} missing"
}
