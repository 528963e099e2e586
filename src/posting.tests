import ./samples { no_outages, sample_posting }

test "a rival has to wait until the day after a poster is covered" {
  fizz = sample_posting("fizz", 10, 24, wait: 2)
  expect fizz.shares_a_day(sample_posting("pop", each(24, 25, 26), 40))
  expect not fizz.shares_a_day(sample_posting("pop", 27, 41))
}

test "only the days that were sold, up and over are charged" {
  booked = sample_posting("fizz", 10, 24, wait: 2)
  expect booked.price(no_outages()) == 1_400 and booked.charge(no_outages(), 30) == 0

  late = Posting { ..booked, stage: :up(12) }
  expect late.charge(no_outages(), 12) == 0
    and late.charge(no_outages(), 13) == 100
    and late.charge(no_outages(), 30) == 1_200
  expect Posting { ..booked, stage: :covered(10, 26) }.charge(no_outages(), 30) == 1_400
}

test "a day out is neither charged nor priced, and reaches nobody" {
  var outages = no_outages()
  for (from, until) in [(8, 12), (20, 21), (24, 30)] {
    outages.put(("n1", "{from}"), Span { from, until })
  }

  up = Posting { ..sample_posting("fizz", 10, 24, wait: 2), stage: :up(10) }
  expect up.price(outages) == 1_100 and up.expected_audience(outages) == 11_000
  expect up.charge(outages, 12) == 0 and up.charge(outages, 13) == 100
  expect up.charge(outages, 30) == 1_100
}
