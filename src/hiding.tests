import ./jobs
import ./make_good
import ./samples { agency, booked, change, sample_terms }
import ./site { Site }

// Fizz has n1 from day 10 until day 24.
fn with_fizz(sites: Int = 1) -> State {
  var state = agency(sites)
  _ = booked(edit state, sample_terms("fizz", 10, 1))
  state
}

// An outage's id is its first day.
fn report(edit state: State, site: Str, from: Day, until: Day, today: Day = 0) {
  out = Span { from, until }
  change(
    edit state,
    draft => _ = make_good.after_outage(edit draft, site, "{from}", out, today),
    today,
  )
}

fn take_back(edit state: State, site: Str, from: Day, today: Day = 0) {
  change(edit state, draft => withdraw(edit draft, site, "{from}", today), today)
}

fn plan(state: State, today: Day = 0) -> List<Text> {
  state.postings_as_of("fizz", today).map(each => {
    "{each.site} {each.sold.from}..{each.sold.until}, covered on {each.cover.day}"
  })
}

test "a day that a late poster missed isn't a sold day in an outage" {
  var state = with_fizz()
  (until, expected) = each((12, 0), (13, 1))
  expect hide_site(edit state, "n1", "dark", Span { from: 10, until }, 12).size == expected
}

test "days that were first booked stay, even when a replacement that has begun leaves some spare" {
  var state = with_fizz(2)
  _ = state.sites.update("n2", each => each = Site { ..each, audience: 1_000, rate: 1 })
  report(edit state, "n1", 12, 15)
  jobs.paste(edit state, ("fizz", 1), 10)
  jobs.paste(edit state, ("fizz", 2), 12)
  take_back(edit state, "n1", 12, today: 16)
  expect plan(state, 16) == ["n1 10..24, covered on 24", "n2 12..15, covered on 15"]
}

test "extra days that make up for a late paste are kept" {
  var state = with_fizz()
  if each(true, false) { jobs.paste(edit state, ("fizz", 1), 12) }
  report(edit state, "n1", 15, 18, today: 12)
  expect plan(state, 12) == ["n1 12..29, covered on 29"]
  take_back(edit state, "n1", 15, today: 12)
  expect plan(state, 12) == ["n1 12..26, covered on 26"]
}

test "days out go back along with the extra days that they led to, unless the buyer is short" {
  var state = with_fizz()
  report(edit state, "n1", 24, 27)
  report(edit state, "n1", 12, 13)
  expect plan(state) == ["n1 10..28, covered on 28"]

  (today, expected) = each((10, "n1 10..24, covered on 24"), (12, "n1 12..28, covered on 28"))
  take_back(edit state, "n1", 12, today)
  expect plan(state, today) == [expected]
}

test "a shortened poster waits for its cover until a crew is free" {
  var state = with_fizz()
  report(edit state, "n1", 12, 15)
  (days_off, cover) = each(([24, 28, 29], 25), ([24, 25, 26], 27))
  _ = state.crews.update("van", crew => crew.days_off = days_off.map(day => day))
  take_back(edit state, "n1", 12)
  expect plan(state) == ["n1 10..24, covered on {cover}"]
}

test "withdrawing a replacement's own outage gives back what made up for that" {
  var state = with_fizz(2)
  _ = state.sites.update("n2", each => each = Site { ..each, audience: 1_000, rate: 1 })
  report(edit state, "n1", 12, 15)
  report(edit state, "n2", 14, 16)
  expect plan(state)[1] == "n2 12..17, covered on 17"
  take_back(edit state, "n2", 14)
  expect plan(state) == ["n1 10..24, covered on 24", "n2 12..15, covered on 15"]
}
