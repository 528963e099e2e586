// The runs of days that a board's diary and its district's crews leave room for.
import ./days { Day, end_of_time, Span }
import ./posting { Posting, Visit }
import ./rota { Rota }
import ./site { Code, Meters, Place, Site }

// A poster is covered within a week of its last day, so a crew that works weekly can do it.
pub const max_cover_wait = 6

// The days on which a crew may be needed for a run that's within `window`.
pub fn visit_days(window: Span) -> Span {
  Span { ..window, until: window.until + max_cover_wait + 1 }
}

// The days on which a campaign already has a board that's too near `place`. They can't be sold, but
// a poster may await its cover on them.
pub fn crowded_days(postings: [Posting], place: Place, spacing: Meters) -> List<Span> {
  postings.filter_map(own => if own.place.is_near(place, spacing) { some(own.sold) } else { none })
}

// Returns the first busy day from `from` on.
pub fn free_until(busy: [Span], from: Day) -> Day {
  claim from <= result
  claim every span in busy { not span.overlaps(Span { from, until: result }) }
  claim result == end_of_time or busy.any(span => span.has(result))

  var until: Day = end_of_time
  for span in busy {
    first = max(span.from, from)
    if span.has(first) { until = min(until, first) }
  }

  until
}

// Days that can be sold, and the visit that covers the poster after them.
pub data Run { sold: Span, cover: Visit }

// A run, and the visit that pastes the poster for it.
pub data Start { paste: Visit, run: Run }

pub fn Start.posting(self, brand: Code, id: Str, site: Site) -> Posting {
  Site { place, audience, rate } = site
  Posting {
    brand,
    site: id,
    place,
    audience,
    rate,
    sold: @run.sold,
    paste: @paste,
    cover: @run.cover,
  }
}

// Returns as many of the `wanted` days as the board and the crews allow, starting with the first.
// `seams` are the pastes of postings that the run would be joined to if it ended on their first
// day. It then needs no cover, so that paste stands in for one until they're joined.
pub fn longest_run(busy: [Span], rota: Rota, wanted: Span, seams: [Visit] = []) -> Run? {
  claim if result is some(run) {
    run.sold.from == wanted.from and wanted.covers(run.sold) and run.sold.until <= run.cover.day
  }

  // No poster is booked to wait more than a week for its cover.
  claim if result is some(run) { run.cover.day <= (run.sold.until - 1) + 7 }

  claim if result is some(run) {
    every span in busy {
      not span.overlaps(Span { from: wanted.from, until: run.cover.day })
    }
  }

  if wanted.size() == 0 { return none }
  limit = free_until(busy, wanted.from)
  if wanted.from < limit <= wanted.until
      and seams.first_where(paste => paste.day == limit) is some(paste) {
    return Run { sold: Span { from: wanted.from, until: limit }, cover: paste }
  }

  for day in wanted.until..=min(wanted.until + max_cover_wait, limit) {
    if rota.visit_on(day) is some(cover) { return Run { sold: wanted, cover } }
  }

  for day in reverse (wanted.from + 1)..min(wanted.until, limit + 1) {
    cover = rota.visit_on(day) else continue
    return Run { sold: Span { from: wanted.from, until: day }, cover }
  }

  none
}

// Returns the `wanted` days, and the fewest after them that let a crew cover the poster in time.
// The run stops by `limit`, and doesn't end on a day that's `out`.
pub fn covered_run(busy: [Span], out: [Span], rota: Rota, wanted: Span, limit: Day) -> Run? {
  claim if result is some(run) {
    run.sold.from == wanted.from
      and wanted.until <= run.sold.until <= limit
      and run.sold.until <= run.cover.day <= (run.sold.until - 1) + 7
  }

  claim if result is some(run) {
    (every span in out { not span.has(run.sold.until - 1) }) and every span in busy {
      not span.overlaps(Span { from: wanted.from, until: run.cover.day })
    }
  }

  last_cover = min(free_until(busy, wanted.from), limit + max_cover_wait)
  var until = wanted.until
  while until <= min(limit, last_cover) {
    cover = try rota.first_visit(Span { from: until, until: last_cover + 1 })
    until = max(until, cover.day - max_cover_wait)
    hidden = out.first_where(span => span.has(until - 1))
      else return Run { sold: Span { from: wanted.from, until }, cover }
    until = hidden.until + 1
  }

  none
}

// Returns as many as it can of `days` more for a poster, from the start of `window`. The run may go
// on through days that are `out`, which don't count, but it never ends on one. If it may run longer
// to reach a crew, it does that sooner than fall short.
pub fn extra_run(
  busy: [Span],
  out: [Span],
  rota: Rota,
  days: Int,
  window: Span,
  seams: [Visit] = [],
  may_run_longer: Bool = false,
) -> Run? {
  claim if result is some(run) {
    run.sold.from == window.from
      and window.covers(run.sold)
      and every span in out { not span.has(run.sold.until - 1) }
  }

  var until = window.from, left = days
  while left > 0 and until < window.until {
    if not out.any(span => span.has(until)) { left -= 1 }
    until += 1
  }

  if may_run_longer and left == 0 {
    enough = Span { from: window.from, until }
    if covered_run(busy, out, rota, enough, window.until) is some(run) { return run }
  }

  loop {
    run = try longest_run(busy, rota, Span { from: window.from, until }, seams)
    hidden = out.first_where(span => span.has(run.sold.until - 1)) else return run
    until = max(hidden.from, window.from)
  }
}

// Returns the earliest run of that many days within `window`, or else the longest. It has no day
// that's `out`, though it may await its cover on one. If it may run longer to reach a crew, the
// shortest that does comes before any that falls short.
pub fn best_start(
  busy: [Span],
  out: [Span],
  rota: Rota,
  days: Int,
  window: Span,
  seams: [Visit] = [],
  may_run_longer: Bool = false,
) -> Start? {
  claim if result is some(start) { window.covers(start.run.sold) }

  var best: Start? = none, longer: Start? = none, day = window.from
  while day < window.until {
    if (busy.first_where(span => span.has(day)) else out.first_where(span => span.has(day)))
        is some(span) {
      day = span.until
      continue
    }

    limit = min(free_until(out, day), window.until)
    gap = Span { from: day, until: min(free_until(busy, day), limit) }
    day = gap.until
    paste = rota.first_visit(gap) else continue

    // If the gap has days to spare, a later start may suit the crews where this one doesn't.
    if paste.day + days < gap.until { day = paste.day + 1 }
    wanted = Span { from: paste.day, until: min(paste.day + days, limit) }
    if longest_run(busy, rota, wanted, seams) is some(run) {
      if run.sold.size() == days { return Start { paste, run } }
      if run.sold.size() > (best?.run.sold.size() else 0) { best = Start { paste, run } }
    }

    if may_run_longer and paste.day + days < gap.until {
      run = covered_run(busy, out, rota, wanted, limit) else continue
      if run.sold.size() < (longer?.run.sold.size() else end_of_time) {
        longer = Start { paste, run }
      }
    }
  }

  longer else best
}
