import ./inventory
import ./samples { agency, sample_posting }

fn span(from: Day, until: Day) -> Span { Span { from, until } }

fn busy_days(state: State, site: Str, brand: Code, today: Day) -> List<Span> {
  var boards = Boards()
  boards.taken_days(state, site, today) + boards.rival_days(state, site, state.brand(brand), today)
}

test "a poster takes its own board, and keeps rivals off those in sight for a day on each side" {
  var state = agency(3)
  inventory.add_sightline(edit state, "n1", "n2", 0)
  state.postings.put(("a", 1), sample_posting("fizz", 10, 24, wait: 2))

  expect busy_days(state, "n1", each("fizz", "pop"), 0) == [span(10, 26)]
  expect busy_days(state, "n2", "pop", 0) == [span(9, 27)]
  expect busy_days(state, "n2", "fizz", 0).is_empty()
  expect busy_days(state, "n3", "pop", 0).is_empty()
}

test "an overdue poster is expected to stay for another fortnight" {
  var state = agency(1)
  state.postings.put(("a", 1), Posting { ..sample_posting("fizz", 10, 24), stage: :up(10) })
  expect busy_days(state, "n1", "pop", 24) == [span(10, 24)]
  expect busy_days(state, "n1", "pop", 25) == [span(10, 39)]
}

test "a run ends in time for a crew to cover it" {
  var state = agency(1)
  _ = state.crews.update("van", crew => crew.weekdays = [:mon])  // Those are days 4, 11, 18 and 25.
  rota = Rota(state, "north", span(4, 20))
  expect longest_run([], rota, span(4, 19))
    == Run { sold: span(4, 19), cover: Visit { day: 25, crew: "van" } }
  expect longest_run([span(24, 30)], rota, span(4, 19))?.sold == span(4, 18)
  expect longest_run([span(10, 30)], rota, span(4, 19)) is none
}

test "a full crew passes its jobs to one that serves more districts" {
  var state = agency(1, jobs_per_day: 1)
  van = state.crews.get("van") else panic("the sample has one")
  state.crews.put("rover", Crew { ..van, districts: ["north", "south"] })
  state.postings.put(("a", 1), sample_posting("fizz", 10, 24))
  rota = Rota(state, "north", span(9, 10))
  expect rota.visit_on(9)?.crew == "van" and rota.visit_on(10)?.crew == "rover"
}

type NearDay = Int where 0 <= it <= 30
type Length = Int where 1 <= it <= 12
type Stretches = List<(NearDay, Length)> where it.size <= 4

fn spans(stretches: Stretches) -> List<Span> {
  stretches.map(((from, size)) => span(from, from + size))
}

// The lengths that a run may have, best first.
fn sizes_to_try(days: Int, may_run_longer: Bool) -> List<Int> {
  List.filled_by(if may_run_longer { 36 } else { 1 }, i => days + i)
    + List.filled_by(days - 1, i => days - 1 - i)
}

// The earliest of the best runs, found by trying every paste, length and cover.
fn best_by_trying(
  busy: [Span],
  out: [Span],
  crew_days: [Int],
  sizes: [Int],
  window: Span,
) -> Span? {
  for size in sizes {
    for from in crew_days {
      if from < window.from or from + size > window.until { continue }
      if out.any(each => each.overlaps(span(from, from + size))) { continue }
      can_cover = crew_days.any(cover => {
        from + size <= cover < from + size + 7
          and not busy.any(each => each.overlaps(span(from, cover)))
      })

      if can_cover { return span(from, from + size) }
    }
  }

  none
}

test "a replacement gets the earliest of the longest runs that the board and the crew allow" (
  busy: Stretches,
  out: Stretches,
  holidays: Stretches,
  days: Length,
  from: NearDay,
) {
  (window, away) = (span(from, 36), spans(holidays))
  crew_days = List.filled_by(50, day => day).filter(day => not away.any(each => each.has(day)))
  rota = Rota { crews: [], free: Map.of(crew_days, day => (day, Text("van"))) }
  for may_run_longer in [false, true] {
    sizes = sizes_to_try(days, may_run_longer)
    expect best_start(spans(busy), spans(out), rota, days, window, [], may_run_longer)?.run.sold
      == best_by_trying(spans(busy), spans(out), crew_days, sizes, window)
  }
}

// The run with the best number of clear days that ends on one, by trying every end.
fn extra_by_trying(
  busy: [Span],
  out: [Span],
  crew_days: [Int],
  sizes: [Int],
  window: Span,
) -> Run? {
  clear = List
    .filled_by(window.size(), i => window.from + i)
    .filter(day => not out.any(each => each.has(day)))
  for size in sizes {
    last = clear.get(size - 1) else continue
    cover = crew_days.first_where(cover => {
      last < cover <= last + 7 and not busy.any(each => each.overlaps(span(window.from, cover)))
    }) else continue

    return Run { sold: span(window.from, last + 1), cover: Visit { day: cover, crew: "van" } }
  }

  none
}

test "extra days run on through an outage, but never end in one" (
  busy: Stretches,
  out: Stretches,
  holidays: Stretches,
  days: Length,
  from: NearDay,
) {
  (window, away) = (span(from, 36), spans(holidays))
  crew_days = List.filled_by(50, day => day).filter(day => not away.any(each => each.has(day)))
  rota = Rota { crews: [], free: Map.of(crew_days, day => (day, Text("van"))) }
  for may_run_longer in [false, true] {
    sizes = sizes_to_try(days, may_run_longer)
    expect extra_run(spans(busy), spans(out), rota, days, window, [], may_run_longer)
      == extra_by_trying(spans(busy), spans(out), crew_days, sizes, window)
  }
}
