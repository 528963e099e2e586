import ./samples { agency, span }

fn busy_on(busy: [Span]) -> Diary { Diary { busy, out: [], seams: [] } }

test "a run ends in time for a crew to cover it" {
  var state = agency(1)
  _ = state.crews.update("van", crew => crew.weekdays = [:mon])  // Those are days 4, 11, 18 and 25.
  rota = Rota(state, "north", [visit_days(span(4, 20))])
  expect busy_on([]).longest_run(rota, span(4, 19))
    == Run { sold: span(4, 19), cover: Visit { day: 25, crew: "van" } }
  expect busy_on([span(24, 30)]).longest_run(rota, span(4, 19))?.sold == span(4, 18)
  expect busy_on([span(10, 30)]).longest_run(rota, span(4, 19)) is none
}

type NearDay = Int where 0 <= it <= 30
type Length = Int where 1 <= it <= 12
type Stretches = List<(NearDay, Length)> where it.size <= 4

fn spans(stretches: Stretches) -> List<Span> {
  stretches.map(((from, size)) => span(from, from + size))
}

// Of the first 50 days, the crew works on just those.
fn rota_with(crew_days: [Int]) -> Rota {
  var state = agency(0)
  days_off = List.filled_by(50, day => Day(day)).filter(day => not crew_days.has(day))
  _ = state.crews.update("van", crew => crew.days_off = days_off)
  Rota(state, "north", [span(0, 50)])
}

// The lengths that a run may have, best first.
fn sizes_to_try(days: Int, may_run_longer: Bool) -> List<Int> {
  List.filled_by(if may_run_longer { 36 } else { 1 }, i => days + i)
    + List.filled_by(days - 1, i => days - 1 - i)
}

// The earliest of the best runs, found by trying every paste, length and cover.
fn best_by_trying(
  busy: [Span],
  out: [Span],
  crew_days: [Int],
  sizes: [Int],
  window: Span,
) -> Span? {
  for size in sizes {
    for from in crew_days {
      if from < window.from or from + size > window.until { continue }
      if out.any(each => each.overlaps(span(from, from + size))) { continue }
      can_cover = crew_days.any(cover => {
        from + size <= cover < from + size + 7
          and not busy.any(each => each.overlaps(span(from, cover)))
      })

      if can_cover { return span(from, from + size) }
    }
  }

  none
}

test "a replacement gets the earliest of the longest runs that the board and the crew allow" (
  busy: Stretches,
  out: Stretches,
  holidays: Stretches,
  days: Length,
  from: NearDay,
) {
  (window, away) = (span(from, 36), spans(holidays))
  crew_days = List.filled_by(50, day => day).filter(day => not away.any(each => each.has(day)))
  rota = rota_with(crew_days)
  (busy_days, out_days) = (spans(busy), spans(out))
  found = Diary { busy: busy_days, out: out_days, seams: [] }.best_start(rota, days, window)
  for (start, may_run_longer) in [(found.usual, false), (found.longer else found.usual, true)] {
    sizes = sizes_to_try(days, may_run_longer)
    expect start?.run.sold == best_by_trying(busy_days, out_days, crew_days, sizes, window)
  }
}

// The run with the best number of clear days that ends on one, by trying every end.
fn extra_by_trying(
  busy: [Span],
  out: [Span],
  crew_days: [Int],
  sizes: [Int],
  window: Span,
) -> Run? {
  clear = List
    .filled_by(window.size(), i => window.from + i)
    .filter(day => not out.any(each => each.has(day)))
  for size in sizes {
    last = clear.get(size - 1) else continue
    cover = crew_days.first_where(cover => {
      last < cover <= last + 7 and not busy.any(each => each.overlaps(span(window.from, cover)))
    }) else continue

    return Run { sold: span(window.from, last + 1), cover: Visit { day: cover, crew: "van" } }
  }

  none
}

test "extra days run on through an outage, but never end in one" (
  busy: Stretches,
  out: Stretches,
  holidays: Stretches,
  days: Length,
  from: NearDay,
) {
  (window, away) = (span(from, 36), spans(holidays))
  crew_days = List.filled_by(50, day => day).filter(day => not away.any(each => each.has(day)))
  rota = rota_with(crew_days)
  (busy_days, out_days) = (spans(busy), spans(out))
  found = Diary { busy: busy_days, out: out_days, seams: [] }.extra_run(rota, days, window)
  for (run, may_run_longer) in [(found.usual, false), (found.longer else found.usual, true)] {
    sizes = sizes_to_try(days, may_run_longer)
    expect run == extra_by_trying(busy_days, out_days, crew_days, sizes, window)
  }
}
