// For a few boards among a few sites, every set and every choice of days can be tried.
import ./campaign { Terms }
import ./days { Day, Span }
import ./diary
import ./opening { Opening }
import ./rota { Rota }
import ./site { Meters }
import ./state { State }

pub const max_boards = 3
pub const max_sites = 8

pub fn spaced_sets(openings: [Opening], count: Int, spacing: Meters) -> List<List<Opening>> {
  if count == 0 { return [[]] }
  var sets = List<List<Opening>>()
  for at, last in openings {
    clear = openings[..at].filter(each => not each.site.place.is_near(last.site.place, spacing))

    // allow(may-not-terminate): It goes one level deeper for each board, and there are at most three.
    for others in spaced_sets(clear, count - 1, spacing) { sets.push(others + [last]) }
  }

  sets
}

pub data Visits { paste: Day, cover: Day }

// Returns days for each of one district's boards that its crews can all manage, if there are any.
// Each board in turn goes up and is covered as early as the rest allow.
pub fn find_visits(state: State, terms: Terms, rota: Rota, boards: [Opening]) -> List<Visits>? {
  var planned = List<Visits>()
  if plan_the_rest(state, terms, rota, boards, edit planned) { planned } else { none }
}

fn plan_the_rest(
  state: State,
  terms: Terms,
  rota: Rota,
  boards: [Opening],
  edit planned: List<Visits>,
) -> Bool {
  board = boards.get(planned.size) else return true
  for start in board.starts(terms, rota) {
    paste = start.paste.day
    if not has_room(state, rota, planned, paste) { continue }
    last_cover =
      min(start.run.sold.until + diary.max_cover_wait, diary.free_until(board.busy, paste))
    for cover in start.run.cover.day..=last_cover {
      if not has_room(state, rota, planned, cover) { continue }
      planned.push(Visits { paste, cover })

      // allow(may-not-terminate): It goes one level deeper for each board, and there are at most three.
      if plan_the_rest(state, terms, rota, boards, edit planned) { return true }
      _ = planned.pop()
    }
  }

  false
}

fn has_room(state: State, rota: Rota, planned: [Visits], day: Day) -> Bool {
  rota.has_room(state, day, 1 + planned.count(each => each.paste == day or each.cover == day))
}
