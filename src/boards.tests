import ./inventory
import ./samples { agency, sample_posting, span }
import ./site { Code }

fn busy_days(state: State, site: Str, brand: Code, today: Day) -> List<Span> {
  var boards = Boards(state, today)
  boards.days_taken(site) + boards.rival_days(site, state.brand(brand))
}

test "a poster takes its own board, and keeps rivals off those in sight for a day on each side" {
  var state = agency(3)
  inventory.add_sightline(edit state, "n1", "n2", 0)
  state.postings.put(("a", 1), sample_posting("fizz", 10, 24, wait: 2))

  expect busy_days(state, "n1", each("fizz", "pop"), 0) == [span(10, 26)]
  expect busy_days(state, "n2", "pop", 0) == [span(9, 27)]
  expect busy_days(state, "n2", "fizz", 0).is_empty()
  expect busy_days(state, "n3", "pop", 0).is_empty()
}

test "an overdue poster is expected to stay for another fortnight" {
  var state = agency(1)
  state.postings.put(("a", 1), Posting { ..sample_posting("fizz", 10, 24), stage: :up(10) })
  expect busy_days(state, "n1", "pop", 24) == [span(10, 24)]
  expect busy_days(state, "n1", "pop", 25) == [span(10, 39)]
}

test "boards that have been read show later postings once they catch up, and not before" {
  var state = agency(2)
  inventory.add_sightline(edit state, "n1", "n2", 0)
  var boards = Boards(state, 0)
  pop = state.brand("pop")
  expect boards.days_taken("n1").is_empty() and boards.rival_days("n2", pop).is_empty()

  state.postings.put(("a", 1), sample_posting("fizz", 10, 24))
  expect boards.days_taken("n1").is_empty()
  boards.catch_up(state)
  expect boards.days_taken("n1") == [span(10, 24)] and boards.rival_days("n2", pop) == [span(9, 25)]

  state.postings.remove(("a", 1))
  boards.catch_up(state)
  expect boards.days_taken("n1").is_empty() and boards.rival_days("n2", pop).is_empty()
}
