// Books a campaign's boards and crews. This file says what's tried, in what order, and what's kept:
// - It aims for the most people within the budget, and failing that for a set at any price.
// - For each aim, it makes attempts with the districts in several orders, and keeps the best.
// - An attempt chooses for all the districts at once, or for one district after another.
// The boards themselves are chosen in large_request.stet and small_request.stet.
import error
import ./campaign { Campaign, max_budget }
import ./days { Day }
import ./large_request
import ./opening
import ./request { Aim, Request }
import ./rota { Roster }
import ./selection { Want }
import ./shortage { over_budget, Shortage }
import ./small_request
import ./state { State }

// ## Aims

// A failure can leave some boards booked, so the caller has to discard the State.
pub fn book(edit state: State, id: Str, campaign: Campaign, today: Day) {
  proved require not campaign.is_canceled
  claim if succeeds {
    not (old state).campaigns.has(id) and state.sells_fairly(old state, today, booking: id)
  }

  terms = campaign.terms
  if terms.start <= today {
    fail error.conflict("A campaign can start tomorrow at the earliest.", code: "too_late")
  }

  state.drop_lapsed(today)
  state.campaigns.insert(id, campaign)

  roster = Roster(state)
  request = Request { id, terms, openings: opening.find_all(state, roster, terms, today), roster }
  book_best_attempt(edit state, request, Aim { goal: :most_people, budget: terms.budget }) catch _ {
    book_at_any_price(edit state, request)
    price = request.worth(state).price
    if price > terms.budget { fail over_budget(price) }
  }
}

// This never looks at the request's budget. So it finds the same set when the planner comes back
// with the price of that set, or with more.
fn book_at_any_price(edit state: State, request: Request) {
  proved require request.is_live(state)
  claim request.is_sold_fairly(old state, state)

  cheapest = Aim { goal: :lowest_price, budget: max_budget }
  book_best_attempt(edit state, request, cheapest) catch _ {
    // Dearer boards may suit the crews or the spacing where the cheapest don't.
    book_best_attempt(edit state, request, Aim { ..cheapest, goal: :most_people }) catch shortage {
      fail shortage.refusal(request.terms.wants_by_name()[0].district)
    }
  }
}

// ## Attempts

type Method = all_at_once | district_by_district

// `wants` is in the order in which the districts choose.
data Attempt { method: Method, wants: List<Want> }

// A district that goes first can take the room at a border, or the crew, that another needed. Up to
// three are tried in every order, and more than that from either end.
fn first_attempts(wants: List<Want>) -> List<Attempt> {
  claim every attempt in result {
    every want in attempt.wants { wants.has(want) }
  }

  if wants.size == 1 { return [Attempt { method: :district_by_district, wants }] }
  var attempts = List<Attempt>()
  for method in Method.all {
    for first in 0..(if wants.size == 3 { 3 } else { 1 }) {
      order = wants[first..] + wants[..first]
      attempts.push(Attempt { method, wants: order })
      attempts.push(Attempt { method, wants: order.reversed() })
    }
  }

  attempts
}

// With more districts, one that's short may not have gone first in any of those.
fn retry_for(shortage: Shortage, wants: [Want]) -> Attempt? {
  claim if result is some(attempt) {
    every want in attempt.wants { wants.has(want) }
  }

  (:too_few_sites(district) | :no_crew(district)) = shortage else return none
  Attempt {
    method: :district_by_district,
    wants: wants.sorted_by(want => want.district != district),
  }
}

const max_retries = 2

// `best` is the rank of the set that's kept. `shortages` are from before any set was found.
type Tried {
  attempts: List<Attempt> = [],
  best: (Int, Int)? = none,
  shortages: List<Shortage> = [],
}

// Books the best set that any attempt finds, or else nothing.
fn book_best_attempt(edit state: State, request: Request, aim: Aim) {
  proved require request.is_live(state)
  claim request.is_sold_fairly(old state, state)

  (before, wants) = (copy state, request.terms.wants_by_name())
  var tried = Tried {}
  for attempt in first_attempts(wants) {
    keep_if_best(edit state, edit tried, before, request, attempt, aim)
  }

  for _ in 0..max_retries {
    retries = tried.shortages.filter_map(shortage => retry_for(shortage, wants))
    retry = retries.first_where(each => not tried.attempts.has(each)) else break
    keep_if_best(edit state, edit tried, before, request, retry, aim)
  }

  if tried.best is none { fail tried.shortages[0] }
}

// Makes an attempt from `before`, and puts its boards in `state` if no earlier one did as well.
fn keep_if_best(
  edit state: State,
  edit tried: Tried,
  before: State,
  request: Request,
  attempt: Attempt,
  aim: Aim,
) {
  proved require request.is_live(before) and identical(state.campaigns, before.campaigns)
  proved require request.is_sold_fairly(before, state)
  proved require every want in attempt.wants { request.wants(want.district) }
  claim request.is_sold_fairly(before, state)

  tried.attempts.push(attempt)
  var draft = copy before
  make_attempt(edit draft, request, attempt, aim) catch shortage {
    if tried.best is none { tried.shortages.push(shortage) }
    return
  }

  rank = aim.goal.rank(request.worth(draft))
  if tried.best is some(earlier) and earlier <= rank { return }
  tried.best = rank
  state.postings = take draft.postings
}

fn make_attempt(edit state: State, request: Request, attempt: Attempt, aim: Aim) {
  proved require request.is_live(state)
  proved require every want in attempt.wants { request.wants(want.district) }
  claim request.is_sold_fairly(old state, state)

  match attempt.method {
    :all_at_once => large_request.book_boards_then_crews(edit state, request, attempt.wants, aim)
    :district_by_district => book_district_by_district(edit state, request, attempt.wants, aim)
  }
}

// ## One district at a time

// Each district gets its boards and crews before the next one looks. It leaves the others as much
// money as their cheapest sites would take.
fn book_district_by_district(edit state: State, request: Request, wants: [Want], aim: Aim) {
  proved require request.is_live(state) and every want in wants { request.wants(want.district) }
  claim request.is_sold_fairly(old state, state)

  least_prices = wants.map(want => {
    rates = request.openings_in(want.district).map(each => each.site.rate).sorted()
    rates.first_items(want.boards).sum(rate => rate) * request.terms.run_days()
  })

  for at, want in wants {
    budget = aim.budget - least_prices[(at + 1)..].sum()
    book_one_district(edit state, request, want, Aim { ..aim, budget }) catch shortage {
      if aim.goal is :lowest_price { fail shortage }

      // One district may need its cheapest boards, without the others' having to take theirs.
      book_one_district(edit state, request, want, Aim { goal: :lowest_price, budget }) catch _ {
        fail shortage
      }
    }
  }
}

// Books all of the district's boards, or else nothing. If it's a small request, both searches are
// tried, and the large one's set is kept unless the other's is better.
fn book_one_district(edit state: State, request: Request, want: Want, aim: Aim) {
  proved require request.is_live(state) and request.wants(want.district)
  claim request.is_sold_fairly(old state, state)

  var small = copy state, large = copy state
  has_small = small_request.book_best_set(edit small, request, want, aim)
  large_request.book_boards_then_crews(edit large, request, [want], aim) catch shortage {
    if not has_small { fail shortage }
    state.postings = take small.postings
    return
  }

  is_better =
    has_small and aim.goal.rank(request.worth(small)) < aim.goal.rank(request.worth(large))
  if is_better { large.postings = take small.postings }
  state.postings = take large.postings
}
