// Books a campaign's boards and crews.
import error
import ./campaign { Campaign, max_budget, Terms }
import ./days { Day }
import ./diary { Run, Start }
import ./opening { Opening }
import ./rota { Rota }
import ./selection { BoardCount, Want }
import ./shortage { over_budget, Shortage }
import ./site { Site }
import ./small_request { Visits }
import ./state { State }

// A failure can leave some boards booked, so the caller has to discard the State.
pub fn book(edit state: State, id: Str, campaign: Campaign, today: Day) {
  proved require not campaign.is_canceled
  claim if succeeds {
    not (old state).campaigns.has(id) and state.sells_fairly(old state, today, booking: id)
  }

  terms = campaign.terms
  if terms.start <= today {
    fail error.conflict("A campaign can start tomorrow at the earliest.", code: "too_late")
  }

  state.drop_lapsed(today)
  state.campaigns.insert(id, campaign)

  request = Request { id, terms, openings: opening.find_all(state, terms, today) }
  fill(edit state, request, Aim { goal: :most_people, budget: terms.budget }) catch _ {
    fill_at_any_price(edit state, request)
    price = worth_of(state, request).price
    if price > terms.budget { fail over_budget(price) }
  }
}

// This never looks at the request's budget. So it finds the same set when the planner comes back
// with the price of that set, or with more.
fn fill_at_any_price(edit state: State, request: Request) {
  proved require request.is_live(state)
  claim request.is_sold_fairly(old state, state)

  fill(edit state, request, Aim { goal: :lowest_price, budget: max_budget }) catch _ {
    // Dearer boards may suit the crews or the spacing where the cheapest don't.
    fill(edit state, request, Aim { goal: :most_people, budget: max_budget }) catch shortage {
      fail shortage.refusal(request.terms.wants_by_name()[0].district)
    }
  }
}

// `openings` is by district.
type Request { id: Text, terms: Terms, openings: Map<Text, List<Opening>> }

spec fn Request.is_live(self, state: State) -> Bool {
  @terms.start > 0
    and state.campaigns.row(@id) is some(campaign)
    and campaign.terms == @terms
    and not campaign.is_canceled
}

spec fn Request.wants(self, district: Str) -> Bool {
  @terms.wants.any(want => want.district == district)
}

spec fn Request.is_sold_fairly(self, before: State, after: State) -> Bool {
  after.sells_fairly(before, @terms.start - 1, booking: @id)
}

fn Request.openings_in(self, district: Str) -> read List<Opening> {
  @openings.get(district) else panic("each of its districts has an entry")
}

fn Request.rota(self, state: State, district: Str) -> Rota {
  opening.rota_for(state, @terms, district)
}

// ## Comparing sets

type Goal = most_people | lowest_price

// The budget is for all of the campaign's boards, including any that it has already.
data Aim { goal: Goal, budget: Int }

data Worth { daily_audience: Int, price: Int }

fn worth_of(state: State, request: Request) -> Worth {
  booked = state.postings_of(request.id)
  Worth {
    daily_audience: booked.sum(posting => posting.audience),
    price: booked.sum(posting => posting.rate) * request.terms.run_days(),
  }
}

fn worth_of_set(set: [Opening], terms: Terms) -> Worth {
  Worth {
    daily_audience: set.sum(each => each.site.audience),
    price: set.sum(each => each.site.rate) * terms.run_days(),
  }
}

// The lower, the better.
fn Goal.rank(self, worth: Worth) -> (Int, Int) {
  match self {
    :most_people => (-worth.daily_audience, worth.price)
    :lowest_price => (worth.price, -worth.daily_audience)
  }
}

// ## Searching

type Method = together | in_turn

// `wants` is in the order in which the districts choose.
data Attempt { method: Method, wants: List<Want> }

// A district that goes first can take the room at a border, or the crew, that another needed. Up to
// three are tried in every order, and more than that from either end.
fn first_attempts(wants: List<Want>) -> List<Attempt> {
  claim every attempt in result {
    every want in attempt.wants { wants.has(want) }
  }

  if wants.size == 1 { return [Attempt { method: :in_turn, wants }] }
  var attempts = List<Attempt>()
  for method in Method.all {
    for first in 0..(if wants.size == 3 { 3 } else { 1 }) {
      order = wants[first..] + wants[..first]
      attempts.push(Attempt { method, wants: order })
      attempts.push(Attempt { method, wants: order.reversed() })
    }
  }

  attempts
}

// With more districts, one that's short may not have gone first in any of those.
fn retry_for(shortage: Shortage, wants: [Want]) -> Attempt? {
  (:too_few_sites(district) | :no_crew(district)) = shortage else return none
  Attempt { method: :in_turn, wants: wants.sorted_by(want => want.district != district) }
}

const max_retries = 2

// Books the best set that any attempt finds, or else nothing.
fn fill(edit state: State, request: Request, aim: Aim) {
  proved require request.is_live(state)
  claim request.is_sold_fairly(old state, state)

  (before, wants) = (copy state, request.terms.wants_by_name())
  var attempts = first_attempts(wants), best: (Int, Int)? = none, shortages = List<Shortage>()
  for at in 0..(attempts.size + max_retries) {
    if at == attempts.size { break }
    var draft = copy before
    make_attempt(edit draft, request, attempts[at], aim) catch shortage {
      if best is none and retry_for(shortage, wants) is some(retry) { attempts.push_unique(retry) }
      shortages.push(shortage)
      continue
    }

    rank = aim.goal.rank(worth_of(draft, request))
    if best is some(earlier) and earlier <= rank { continue }
    best = rank
    state.postings = take draft.postings
  }

  if best is none { fail shortages[0] }
}

fn make_attempt(edit state: State, request: Request, attempt: Attempt, aim: Aim) {
  proved require request.is_live(state)
  proved require every want in attempt.wants { request.wants(want.district) }
  claim request.is_sold_fairly(old state, state)

  match attempt.method {
    :together => fill_together(edit state, request, attempt.wants, aim)
    :in_turn => fill_in_turn(edit state, request, attempt.wants, aim)
  }
}

// Each district gets its boards and crews before the next one looks. It leaves the others as much
// money as their cheapest sites would take.
fn fill_in_turn(edit state: State, request: Request, wants: [Want], aim: Aim) {
  proved require request.is_live(state) and every want in wants { request.wants(want.district) }
  claim request.is_sold_fairly(old state, state)

  least_prices = wants.map(want => {
    rates = request.openings_in(want.district).map(each => each.site.rate).sorted()
    rates.first_items(want.boards).sum(rate => rate) * request.terms.run_days()
  })

  for at, want in wants {
    budget = aim.budget - least_prices[(at + 1)..].sum()
    fill_district(edit state, request, want, Aim { ..aim, budget }) catch shortage {
      if aim.goal is :lowest_price { fail shortage }

      // One district may need its cheapest boards, without the others' having to take theirs.
      fill_district(edit state, request, want, Aim { goal: :lowest_price, budget }) catch _ {
        fail shortage
      }
    }
  }
}

// Books all of the district's boards, or else nothing.
fn fill_district(edit state: State, request: Request, want: Want, aim: Aim) {
  proved require request.is_live(state) and request.wants(want.district)
  claim request.is_sold_fairly(old state, state)

  var exact = copy state, usual = copy state
  has_exact = try_every_set(edit exact, request, want, aim)
  fill_together(edit usual, request, [want], aim) catch shortage {
    if not has_exact { fail shortage }
    state.postings = take exact.postings
    return
  }

  is_better =
    has_exact and aim.goal.rank(worth_of(exact, request)) < aim.goal.rank(worth_of(usual, request))
  if is_better { usual.postings = take exact.postings }
  state.postings = take usual.postings
}

// Chooses all the boards, and then finds their crews. Boards that each had a crew may not all get
// one, so the rest are chosen again around those that did. Every round books at least one.
fn fill_together(edit state: State, request: Request, wants: [Want], aim: Aim) {
  proved require request.is_live(state) and every want in wants { request.wants(want.district) }
  claim request.is_sold_fairly(old state, state)

  loop {
    booked = state.postings_of(request.id)
    unfilled = wants.filter_map(want => {
      have = booked.count(posting => posting.place.district == want.district)
      Want { district: want.district, boards: try BoardCount.of(want.boards - have) }
    })

    if unfilled.is_empty() { return }
    chosen = choose(state, request, unfilled, aim)
    for want in unfilled.sorted_by(want => state.crews.count_by(it => it.district, want.district)) {
      in_district = chosen.filter(each => each.site.place.district == want.district)
      book_crews(edit state, request, want.district, in_district)
    }
  }
}

fn choose(state: State, request: Request, wants: [Want], aim: Aim) -> List<Opening> {
  (terms, booked) = (request.terms, state.postings_of(request.id))
  var left = List<Opening>()
  for Want { district, .. } in wants {
    rota = request.rota(state, district)
    has_sites = state.sites.count_by(it => it.district, district) > 0
    if has_sites and opening.starts(terms, [], [], rota).is_empty() {
      fail Shortage.no_crew(district)
    }

    left += request.openings_in(district).filter(each => each.is_left(terms, booked, rota))
  }

  sites = left.map(each => each.site)
  daily_budget = (aim.budget - worth_of(state, request).price).floor_div(terms.run_days())
  chosen = match aim.goal {
    :most_people => selection.choose(sites, wants, terms.spacing, daily_budget)
    :lowest_price => selection.choose_cheapest(sites, wants, terms.spacing, daily_budget)
  }

  chosen.map(at => left[at])
}

// Gives each board the earliest start that a crew has room for.
fn book_crews(edit state: State, request: Request, district: Str, chosen: [Opening]) {
  proved require request.is_live(state) and request.wants(district)
  proved require every board in chosen { board.site.place.district == district }
  claim request.is_sold_fairly(old state, state)

  var rota = request.rota(state, district)
  for board in opening.in_order_of_need(chosen, request.terms, rota) {
    possible = board.starts(request.terms, rota)
    book_board(edit state, edit rota, request, board, possible.first() else continue)
  }
}

fn book_board(edit state: State, edit rota: Rota, request: Request, board: Opening, start: Start) {
  proved require request.is_live(state) and request.wants(board.site.place.district)
  proved require opening.is_whole_run(request.terms, start.run.sold)
  claim request.is_sold_fairly(old state, state)

  state.add_posting(request.id, start.posting(request.terms.brand, board.id, board.site))
  for day in [start.paste.day, start.run.cover.day] { rota.refresh(state, day) }
}

// Books the best of all the sets that can have crews, if there are few enough to try. Returns
// whether it did.
fn try_every_set(edit state: State, request: Request, want: Want, aim: Aim) -> Bool {
  proved require request.is_live(state) and request.wants(want.district)
  claim request.is_sold_fairly(old state, state)

  if want.boards > small_request.max_boards { return false }
  (terms, booked) = (request.terms, state.postings_of(request.id))
  var rota = request.rota(state, want.district)
  left = request.openings_in(want.district).filter(each => each.is_left(terms, booked, rota))
  if left.size > small_request.max_sites { return false }

  unspent = aim.budget - worth_of(state, request).price
  sets = small_request.spaced_sets(left, want.boards, terms.spacing)
  for set in sets.sorted_by(each => aim.goal.rank(worth_of_set(each, terms))) {
    if worth_of_set(set, terms).price > unspent { continue }
    in_district = set.filter(each => each.site.place.district == want.district)
    boards = opening.in_order_of_need(in_district, terms, rota)
    visits = small_request.find_visits(state, terms, rota, boards) else continue
    for at, board in boards {
      start =
        start_on(visits[at], board, terms, rota) else panic("the crews have room on those days")
      book_board(edit state, edit rota, request, board, start)
    }

    return true
  }

  false
}

fn start_on(visits: Visits, board: Opening, terms: Terms, rota: Rota) -> Start? {
  claim if result is some(start) { opening.is_whole_run(terms, start.run.sold) }

  possible = board.starts(terms, rota)
  start = try possible.first_where(start => start.paste.day == visits.paste)
  Start { ..start, run: Run { ..start.run, cover: try rota.visit_on(visits.cover) } }
}
