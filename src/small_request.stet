// For a few boards among a few sites, every set and every choice of days can be tried.
import ./campaign { Terms }
import ./days { Day, Span }
import ./diary { Run, Start }
import ./opening { Opening }
import ./request { Aim, Request }
import ./rota { Rota }
import ./selection { Want }
import ./site { Meters }
import ./state { State }

const max_boards = 3
const max_sites = 8

// Books the best of all the sets that can have crews, if there are few enough to try. Returns
// whether it did.
pub fn book_best_set(edit state: State, request: Request, want: Want, aim: Aim) -> Bool {
  proved require request.is_live(state) and request.wants(want.district)
  claim request.is_sold_fairly(old state, state)

  if want.boards > max_boards { return false }
  (terms, booked) = (request.terms, state.postings_of(request.id))
  var rota = request.rota(state, want.district)
  left = request.openings_in(want.district).filter(each => each.is_left(terms, booked, rota))
  if left.size > max_sites { return false }

  unspent = aim.budget - request.worth(state).price
  sets = spaced_sets(left, want.boards, terms.spacing)
  for set in sets.sorted_by(each => aim.goal.rank(request.worth_of_set(each))) {
    if request.worth_of_set(set).price > unspent { continue }
    in_district = set.filter(each => each.site.place.district == want.district)
    boards = opening.in_order_of_need(in_district, terms, rota)
    visits = find_visits(state, terms, rota, boards) else continue
    for at, board in boards {
      start =
        start_on(visits[at], board, terms, rota) else panic("the crews have room on those days")
      request.book_board(edit state, edit rota, board, start)
    }

    return true
  }

  false
}

fn spaced_sets(openings: [Opening], count: Int, spacing: Meters) -> List<List<Opening>> {
  if count == 0 { return [[]] }
  var sets = List<List<Opening>>()
  for at, last in openings {
    clear = openings[..at].filter(each => not each.site.place.is_near(last.site.place, spacing))

    // allow(may-not-terminate): It goes one level deeper for each board, and there are at most three.
    for others in spaced_sets(clear, count - 1, spacing) { sets.push(others + [last]) }
  }

  sets
}

data Visits { paste: Day, cover: Day }

// Returns days for each of one district's boards that its crews can all manage, if there are any.
// Each board in turn goes up and is covered as early as the rest allow.
fn find_visits(state: State, terms: Terms, rota: Rota, boards: [Opening]) -> List<Visits>? {
  var planned = List<Visits>()
  if plan_the_rest(state, terms, rota, boards, edit planned) { planned } else { none }
}

fn plan_the_rest(
  state: State,
  terms: Terms,
  rota: Rota,
  boards: [Opening],
  edit planned: List<Visits>,
) -> Bool {
  board = boards.get(planned.size) else return true
  for start in board.starts(terms, rota) {
    paste = start.paste.day
    if not has_room(state, rota, planned, paste) { continue }
    last_cover =
      min(start.run.sold.until + diary.max_cover_wait, diary.free_until(board.busy, paste))
    for cover in start.run.cover.day..=last_cover {
      if not has_room(state, rota, planned, cover) { continue }
      planned.push(Visits { paste, cover })

      // allow(may-not-terminate): It goes one level deeper for each board, and there are at most three.
      if plan_the_rest(state, terms, rota, boards, edit planned) { return true }
      _ = planned.pop()
    }
  }

  false
}

fn has_room(state: State, rota: Rota, planned: [Visits], day: Day) -> Bool {
  rota.has_room(state, day, 1 + planned.count(each => each.paste == day or each.cover == day))
}

fn start_on(visits: Visits, board: Opening, terms: Terms, rota: Rota) -> Start? {
  claim if result is some(start) { opening.is_whole_run(terms, start.run.sold) }

  possible = board.starts(terms, rota)
  start = try possible.first_where(start => start.paste.day == visits.paste)
  Start { ..start, run: Run { ..start.run, cover: try rota.visit_on(visits.cover) } }
}
