import ./inventory
import ./samples { agency, sample_posting, span }
import ./site { Code }

fn busy_days(state: State, site: Str, brand: Code, today: Day) -> List<Span> {
  var boards = Boards()
  boards.taken_days(state, site, today) + boards.rival_days(state, site, state.brand(brand), today)
}

test "a poster takes its own board, and keeps rivals off those in sight for a day on each side" {
  var state = agency(3)
  inventory.add_sightline(edit state, "n1", "n2", 0)
  state.postings.put(("a", 1), sample_posting("fizz", 10, 24, wait: 2))

  expect busy_days(state, "n1", each("fizz", "pop"), 0) == [span(10, 26)]
  expect busy_days(state, "n2", "pop", 0) == [span(9, 27)]
  expect busy_days(state, "n2", "fizz", 0).is_empty()
  expect busy_days(state, "n3", "pop", 0).is_empty()
}

test "an overdue poster is expected to stay for another fortnight" {
  var state = agency(1)
  state.postings.put(("a", 1), Posting { ..sample_posting("fizz", 10, 24), stage: :up(10) })
  expect busy_days(state, "n1", "pop", 24) == [span(10, 24)]
  expect busy_days(state, "n1", "pop", 25) == [span(10, 39)]
}
