import ./samples { cola, sample_posting }

test "a rival has to wait until the day after a poster is covered" {
  fizz = sample_posting(cola("fizz"), 10, 24, wait: 2)
  expect fizz.clashes_in_sight(sample_posting(cola("pop"), each(24, 25, 26), 40))
  expect not fizz.clashes_in_sight(sample_posting(cola("pop"), 27, 41))
}

test "a brand doesn't compete with itself, or with another category" {
  fizz = sample_posting(cola("fizz"), 10, 24)
  expect not fizz.clashes_in_sight(fizz)
  expect not fizz.clashes_in_sight(sample_posting(Brand { name: "zoom", category: "car" }, 10, 24))
}

test "only the days that were sold, up and over are charged" {
  booked = sample_posting(cola("fizz"), 10, 24, wait: 2)
  expect booked.price() == 1_400 and booked.charge(30) == 0

  late = Posting { ..booked, stage: :up(12) }
  expect late.charge(12) == 0 and late.charge(13) == 100 and late.charge(30) == 1_200
  expect Posting { ..booked, stage: :covered(10, 26) }.charge(30) == 1_400
}
