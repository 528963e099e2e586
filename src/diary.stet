// The runs of days that a board's diary and its district's crews leave room for.
import ./days { Day, end_of_time, Span }
import ./posting { Posting, Visit }
import ./rota { Rota }
import ./site { Code, Meters, Place, Site }

// A poster is covered within a week of its last day, so a crew that works weekly can do it.
pub const max_cover_wait = 6

// The days on which a crew may be needed for a run that's within `window`.
pub fn visit_days(window: Span) -> Span {
  Span { ..window, until: window.until + max_cover_wait + 1 }
}

// The days on which a campaign already has a board that's too near `place`. They can't be sold, but
// a poster may await its cover on them.
pub fn crowded_days(postings: [Posting], place: Place, spacing: Meters) -> List<Span> {
  postings.filter_map(own => if own.place.is_near(place, spacing) { some(own.sold) } else { none })
}

// Returns the first busy day from `from` on.
pub fn free_until(busy: [Span], from: Day) -> Day {
  claim from <= result
  claim every span in busy { not span.overlaps(Span { from, until: result }) }
  claim result == end_of_time or busy.any(span => span.has(result))

  var until: Day = end_of_time
  for span in busy {
    first = max(span.from, from)
    if span.has(first) { until = min(until, first) }
  }

  until
}

// Days that can be sold, and the visit that covers the poster after them.
pub data Run { sold: Span, cover: Visit }

// A run, and the visit that pastes the poster for it.
pub data Start { paste: Visit, run: Run }

pub fn Start.posting(self, brand: Code, id: Str, site: Site) -> Posting {
  Site { place, audience, rate } = site
  Posting {
    brand,
    site: id,
    place,
    audience,
    rate,
    sold: @run.sold,
    paste: @paste,
    cover: @run.cover,
  }
}

// What limits the runs on one board.
pub data Diary {
  busy: [Span],  // The board can't hold the poster on these days.
  out: [Span],   // It can on these, but they can't be sold.

  // The pastes of the postings that a run would be joined to, if it ended as one of them began.
  seams: [Visit],
}

// What a search found. `usual` has as many days as were asked for, or comes closest. If it falls
// short or is none, `longer` is the shortest run that has more, and so reaches a crew.
pub data Found<T> { usual: T?, longer: T? = none }

pub fn Found.is_nothing(self) -> Bool { @usual is none and @longer is none }

// ## Runs from a given day

// Returns as many of the `wanted` days as the board and the crews allow, starting with the first.
fn Diary.longest_run(self, rota: Rota, wanted: Span) -> Run? {
  claim if result is some(run) {
    run.sold.from == wanted.from and wanted.covers(run.sold) and run.sold.until <= run.cover.day
  }

  // No poster is booked to wait more than a week for its cover.
  claim if result is some(run) { run.cover.day <= (run.sold.until - 1) + 7 }

  claim if result is some(run) {
    every span in @busy {
      not span.overlaps(Span { from: wanted.from, until: run.cover.day })
    }
  }

  if wanted.size() == 0 { return none }
  free = Span { from: wanted.from, until: free_until(@busy, wanted.from) }
  @run_to_seam(wanted, free) else run_to_cover(rota, wanted, free)
}

// A run that will be joined to the next posting needs no cover, so that posting's paste stands in
// for one until they're joined.
fn Diary.run_to_seam(self, wanted: Span, free: Span) -> Run? {
  if free.size() == 0 or wanted.until < free.until { return none }
  Run { sold: free, cover: try @seams.first_where(paste => paste.day == free.until) }
}

fn run_to_cover(rota: Rota, wanted: Span, free: Span) -> Run? {
  for day in wanted.until..=min(wanted.until + max_cover_wait, free.until) {
    if rota.visit_on(day) is some(cover) { return Run { sold: wanted, cover } }
  }

  for day in reverse (wanted.from + 1)..min(wanted.until, free.until + 1) {
    cover = rota.visit_on(day) else continue
    return Run { sold: Span { from: wanted.from, until: day }, cover }
  }

  none
}

// Returns the `wanted` days, and the fewest after them that let a crew cover the poster in time.
// The run stops by `limit`, and doesn't end on a day that's out.
pub fn Diary.covered_run(self, rota: Rota, wanted: Span, limit: Day) -> Run? {
  claim if result is some(run) {
    run.sold.from == wanted.from
      and wanted.until <= run.sold.until <= limit
      and run.sold.until <= run.cover.day <= (run.sold.until - 1) + 7
  }

  claim if result is some(run) {
    (every span in @out { not span.has(run.sold.until - 1) }) and every span in @busy {
      not span.overlaps(Span { from: wanted.from, until: run.cover.day })
    }
  }

  last_cover = min(free_until(@busy, wanted.from), limit + max_cover_wait)
  var until = wanted.until
  while until <= min(limit, last_cover) {
    cover = try rota.first_visit(Span { from: until, until: last_cover + 1 })
    until = max(until, cover.day - max_cover_wait)
    hidden = @out.first_where(span => span.has(until - 1))
      else return Run { sold: Span { from: wanted.from, until }, cover }
    until = hidden.until + 1
  }

  none
}

// ## Extra days

spec fn Diary.can_extend_by(self, run: Run, window: Span) -> Bool {
  run.sold.from == window.from
    and window.covers(run.sold)
    and every span in @out { not span.has(run.sold.until - 1) }
}

// Looks for `days` more for a poster, from the start of `window`. A run may go on through days that
// are out, which don't count, but it never ends on one.
pub fn Diary.extra_run(self, rota: Rota, days: Int, window: Span) -> Found<Run> {
  claim if result.usual is some(run) { @can_extend_by(run, window) }
  claim if result.longer is some(run) { @can_extend_by(run, window) }

  var wanted = Span { from: window.from, until: window.from }, left = days
  while left > 0 and wanted.until < window.until {
    if not @out.any(span => span.has(wanted.until)) { left -= 1 }
    wanted.until += 1
  }

  covered = if left == 0 { @covered_run(rota, wanted, window.until) } else { none }
  if covered?.sold == wanted { return Found { usual: covered } }
  Found { usual: @longest_extra_run(rota, wanted), longer: covered }
}

fn Diary.longest_extra_run(self, rota: Rota, wanted: Span) -> Run? {
  claim if result is some(run) { @can_extend_by(run, wanted) }

  var until = wanted.until
  loop {
    run = try @longest_run(rota, Span { from: wanted.from, until })
    hidden = @out.first_where(span => span.has(run.sold.until - 1)) else return run
    until = max(hidden.from, wanted.from)
  }
}

// ## New postings

// Looks for the earliest run of that many days within `window`, or else the longest. It has no day
// that's out, though it may await its cover on one.
pub fn Diary.best_start(self, rota: Rota, days: Int, window: Span) -> Found<Start> {
  claim if result.usual is some(start) { window.covers(start.run.sold) }
  claim if result.longer is some(start) { window.covers(start.run.sold) }

  var found = Found<Start> { usual: none }, from = window.from
  while @first_gap(rota, Span { from, until: window.until }) is some(Gap { paste, until }) {
    wanted = Span { from: paste.day, until: min(paste.day + days, until) }
    if @longest_run(rota, wanted) is some(run) {
      if run.sold.size() == days { return Found { usual: Start { paste, run } } }
      if run.sold.size() > (found.usual?.run.sold.size() else 0) {
        found.usual = Start { paste, run }
      }
    }

    // If the gap has days to spare, a later start or a later end may suit the crews.
    from = if wanted.until < until { paste.day + 1 } else { until }
    if wanted.until < until and @covered_run(rota, wanted, until) is some(run) {
      if run.sold.size() < (found.longer?.run.sold.size() else end_of_time) {
        found.longer = Start { paste, run }
      }
    }
  }

  found
}

// A visit that could paste a poster, and the first day after it that can't be sold.
data Gap { paste: Visit, until: Day }

fn Diary.first_gap(self, rota: Rota, window: Span) -> Gap? {
  claim if result is some(gap) { window.from <= gap.paste.day < gap.until <= window.until }

  var day = window.from
  while day < window.until {
    if (@busy.first_where(span => span.has(day)) else @out.first_where(span => span.has(day)))
        is some(span) {
      day = span.until
      continue
    }

    until = min(min(free_until(@busy, day), free_until(@out, day)), window.until)
    if rota.first_visit(Span { from: day, until }) is some(paste) { return Gap { paste, until } }
    day = until
  }

  none
}
