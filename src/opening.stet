// The sites that a new campaign could have, and the days on which it could have them.
import ./boards { Boards, taken_days }
import ./campaign { Terms }
import ./days { Day, Span }
import ./diary { Diary, Start }
import ./posting { Posting }
import ./rota { Roster, Rota }
import ./site { Site }
import ./state { State }

// `out` is the site's outages, in which a poster may only await its cover.
pub data Opening { id: Text, site: Site, busy: List<Span>, out: List<Span> }

// It has only the days on which a poster could be pasted or covered.
pub fn rota_for(state: State, roster: Roster, terms: Terms, district: Str) -> Rota {
  pastes = Span { from: terms.start, until: terms.start + terms.stagger_days + 1 }
  covers = Span { from: terms.start + terms.run_days(), until: last_cover(terms) + 1 }
  Rota(state, district, [pastes, covers], roster)
}

fn last_cover(terms: Terms) -> Day {
  terms.start + terms.stagger_days + terms.run_days() + diary.max_cover_wait
}

// By district. Reading the boards and their rivals is most of a large request's work, so it's done
// once, however many sets are then tried.
pub fn find_all(
  state: State,
  roster: Roster,
  terms: Terms,
  today: Day,
) -> Map<Text, List<Opening>> {
  (brand, in_use) = (state.brand(terms.brand), Span { from: terms.start, until: last_cover(terms) })
  var found = Map<Text, List<Opening>>(), boards = Boards(state, today)
  for want in terms.wants {
    var openings = List<Opening>()
    rota = rota_for(state, roster, terms, want.district)
    for (id, site) in state.sites_in(want.district) {
      all = taken_days(state, id, today) + boards.rival_days(id, brand)
      busy = all.filter(days => days.overlaps(in_use))
      opening = Opening { id, site, busy, out: state.outage_days(id) }
      if not opening.starts(terms, rota).is_empty() { openings.push(opening) }
    }

    found[want.district] = openings
  }

  found
}

// The ways to give a board its whole run, earliest first, each with its earliest cover.
pub fn starts(terms: Terms, busy: [Span], out: [Span], rota: Rota) -> List<Start> {
  claim every start in result { is_whole_run(terms, start.run.sold) }

  var found = List<Start>()
  for day in terms.start..=(terms.start + terms.stagger_days) {
    wanted = Span { from: day, until: day + terms.run_days() }
    if out.any(days => days.overlaps(wanted)) { continue }
    paste = rota.visit_on(day) else continue
    run = Diary { busy, out, seams: [] }.covered_run(rota, wanted, limit: wanted.until)
      else continue
    found.push(Start { paste, run })
  }

  found
}

pub spec fn is_whole_run(terms: Terms, sold: Span) -> Bool {
  terms.start <= sold.from <= terms.start + terms.stagger_days and sold.size() == terms.run_days()
}

pub fn Opening.starts(self, terms: Terms, rota: Rota) -> List<Start> {
  starts(terms, @busy, @out, rota)
}

// Whether the campaign could still have it, on top of those that are `booked`. A stagger is shorter
// than a run, so all of a booking's boards share some days.
pub fn Opening.is_left(self, terms: Terms, booked: [Posting], rota: Rota) -> Bool {
  not booked.any(own => own.place.is_near(@site.place, terms.spacing) or own.site == @id)
    and not @starts(terms, rota).is_empty()
}

// Boards with the least choice get their crews first, and then those with the largest audience.
pub fn in_order_of_need(openings: [Opening], terms: Terms, rota: Rota) -> List<Opening> {
  claim every opening in result { openings.has(opening) }

  openings.sorted_by(each => (each.starts(terms, rota).size, -each.site.audience))
}
