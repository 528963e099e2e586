import ./inventory
import ./samples { agency, booked, change, refusal, sample_terms }

const fizz: PostingKey = ("fizz", 1)

test "a poster is pasted once within its days, and covered once after them" {
  var state = agency(1)
  _ = booked(edit state, sample_terms("fizz", 10, 1))
  expect refusal(state, draft => paste(edit draft, fizz, 9)) == "too_early"
  expect refusal(state, draft => paste(edit draft, fizz, 24)) == "not_due"
  expect refusal(state, draft => cover(edit draft, fizz, 24)) == "not_due"

  change(edit state, draft => paste(edit draft, fizz, 12), today: 12)
  expect state.postings_of("fizz")[0].price(state.outages) == 1_200
  expect refusal(state, draft => paste(edit draft, fizz, 12)) == "already_up"
  expect refusal(state, draft => cover(edit draft, fizz, 23)) == "too_early"

  change(edit state, draft => cover(edit draft, fizz, 30), today: 30)
  expect state.postings_of("fizz")[0].charge(state.outages, 99) == 1_200
  expect refusal(state, draft => cover(edit draft, fizz, 30)) == "not_due"
}

test "a poster that's covered late holds up its own board, and rivals in sight of it" {
  var state = agency(3)
  for other in ["n2", "n3"] { inventory.add_sightline(edit state, "n1", other, 0) }
  _ = booked(edit state, sample_terms("fizz", 10, 1))
  _ = booked(edit state, sample_terms("pop", 25, 2))
  _ = booked(edit state, sample_terms("zoom", 25, 1))
  change(edit state, draft => paste(edit draft, fizz, 10), today: 10)

  for number in 1..=2 {
    expect refusal(state, draft => paste(edit draft, ("pop", number), 25)) == "awaiting_cover"
  }

  change(edit state, draft => paste(edit draft, ("zoom", 1), 25), today: 25)
  change(edit state, draft => cover(edit draft, fizz, 27), today: 27)
  for number in 1..=2 {
    change(edit state, draft => paste(edit draft, ("pop", number), 27), today: 27)
  }

  expect state.postings_of("pop").all(each => each.charge(state.outages, 99) == 1_200)
}

fn tasks_due(state: State, day: Day, today: Day) -> List<Text> {
  due(state, "van", day, today).map(job => "{job.task.name} {job.key.0}")
}

test "today's jobs include the overdue ones, but not posters whose days are all gone" {
  var state = agency(2)
  _ = booked(edit state, sample_terms("fizz", 10, 1))
  _ = booked(edit state, sample_terms("pop", 23, 1))
  expect tasks_due(state, 10, 0) == ["paste fizz"] and tasks_due(state, 11, 0).is_empty()
  expect tasks_due(state, 11, 11) == ["paste fizz"] and tasks_due(state, 24, 24) == ["paste pop"]

  paste(edit state, fizz, 10)
  expect tasks_due(state, 11, 11).is_empty()
  expect tasks_due(state, 25, 25) == ["cover fizz", "paste pop"]
}
