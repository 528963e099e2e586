import ./days { end_of_time }
import ./inventory
import ./jobs
import ./samples { agency, booked, change, sample_terms }
import ./posting { Posting }

// Fizz has n1 from day 10 until day 24, and n2 is in sight of it.
fn with_fizz() -> State {
  var state = agency(2)
  inventory.add_sightline(edit state, "n1", "n2", 0)
  _ = booked(edit state, sample_terms("fizz", 10, 1))
  state
}

fn lose(edit state: State, from: Day, until: Day, today: Day) -> Posting {
  change(
    edit state,
    draft => _ = lose_site(edit draft, "n1", "loss", Span { from, until }, today),
    today,
  )
  state.postings_of("fizz")[0]
}

test "a loss drops a poster that hasn't gone up, and the site is sold again once it's over" {
  var state = with_fizz()
  expect lose(edit state, 5, 12, 0).stage is :dropped
  again = booked(edit state, sample_terms("pop", 10, 1))[0]
  expect again.site == "n1" and again.sold.from == 12
}

test "a loss outside a poster's days leaves it alone" {
  var state = with_fizz()
  (from, until) = each((5, 10), (24, 30))
  expect lose(edit state, from, until, 0) == with_fizz().postings_of("fizz")[0]
}

test "a loss that's reported late gives back its days, and rivals wait for the poster's cover" {
  var state = with_fizz()
  jobs.paste(edit state, ("fizz", 1), 10)
  _ = state.crews.update("van", crew => crew.days_off = [16])
  posting = lose(edit state, 13, end_of_time, 15)
  expect posting.charge(state.outages, 99) == 300 and posting.is_up() and posting.cover.day == 17
  expect booked(edit state, sample_terms("pop", 16, 1))[0].sold.from == 18
}

test "a loss gives back days even after the poster has been covered" {
  var state = with_fizz()
  jobs.paste(edit state, ("fizz", 1), 10)
  jobs.cover(edit state, ("fizz", 1), 24)
  expect lose(edit state, 20, 24, 30).charge(state.outages, 30) == 1_000
}

test "a canceled campaign pays for the days that it has had, and frees its boards and crews" {
  var state = agency(2)
  _ = booked(edit state, sample_terms("fizz", 10, 2))
  jobs.paste(edit state, ("fizz", 1), 10)
  change(edit state, draft => cancel(edit draft, "fizz", 14), today: 14)

  postings = state.postings_of("fizz")
  expect postings.map(each => each.price(state.outages)) == [400, 0]
  expect postings[0].cover.day == 15 and postings[1].stage is :dropped
  expect jobs.due(state, "van", 24, 14).is_empty()
}

test "a loss affects a campaign whose poster missed its days, unless that's canceled" {
  var state = with_fizz()
  is_canceled = each(false, true)
  if is_canceled { cancel(edit state, "fizz", 5) }
  affected = lose_site(edit state, "n1", "loss", Span { from: 10, until: 12 }, 12)
  expect affected.size == if is_canceled { 0 } else { 1 }
  expect is_canceled or state.postings_of("fizz")[0].sold == Span { from: 12, until: 24 }
}
