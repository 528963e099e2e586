// The search that suits a request of any size. It chooses boards before their crews, so it can miss
// a set that would fill the request.
import ./opening { Opening }
import ./request { Aim, Request }
import ./selection { BoardCount, Want }
import ./shortage { Shortage }
import ./state { State }

// Chooses all the boards, and then finds their crews. Boards that each had a crew may not all get
// one, so the rest are chosen again around those that did. Every round books at least one, and a
// failure leaves those booked.
pub fn book_boards_then_crews(edit state: State, request: Request, wants: [Want], aim: Aim) {
  proved require request.is_live(state) and every want in wants { request.wants(want.district) }
  claim request.is_sold_fairly(old state, state)

  loop {
    booked = state.postings_of(request.id)
    unfilled = wants.filter_map(want => {
      have = booked.count(posting => posting.place.district == want.district)
      Want { district: want.district, boards: try BoardCount.of(want.boards - have) }
    })

    if unfilled.is_empty() { return }
    chosen = choose_boards(state, request, unfilled, aim)
    for want in unfilled.sorted_by(want => state.crews.count_by(it => it.district, want.district)) {
      in_district = chosen.filter(each => each.site.place.district == want.district)
      book_crews(edit state, request, want.district, in_district)
    }
  }
}

fn choose_boards(state: State, request: Request, wants: [Want], aim: Aim) -> List<Opening> {
  (terms, booked) = (request.terms, state.postings_of(request.id))
  var left = List<Opening>()
  for Want { district, .. } in wants {
    rota = request.rota(state, district)
    has_sites = state.sites.count_by(it => it.district, district) > 0
    if has_sites and opening.starts(terms, [], [], rota).is_empty() {
      fail Shortage.no_crew(district)
    }

    left += request.openings_in(district).filter(each => each.is_left(terms, booked, rota))
  }

  sites = left.map(each => each.site)
  daily_budget = (aim.budget - request.worth(state).price).floor_div(terms.run_days())
  chosen = match aim.goal {
    :most_people => selection.choose(sites, wants, terms.spacing, daily_budget)
    :lowest_price => selection.choose_cheapest(sites, wants, terms.spacing, daily_budget)
  }

  chosen.map(at => left[at])
}

// Gives each board the earliest start that a crew has room for.
fn book_crews(edit state: State, request: Request, district: Str, chosen: [Opening]) {
  proved require request.is_live(state) and request.wants(district)
  proved require every board in chosen { board.site.place.district == district }
  claim request.is_sold_fairly(old state, state)

  var rota = request.rota(state, district)
  for board in opening.in_order_of_need(chosen, request.terms, rota) {
    possible = board.starts(request.terms, rota)
    request.book_board(edit state, edit rota, board, possible.first() else continue)
  }
}
