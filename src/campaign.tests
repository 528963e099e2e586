import ./samples { no_outages, sample_posting, sample_terms }

test "the bill follows the days that are up, and stops at the budget" {
  up = Posting { ..sample_posting("fizz", 10, 24), stage: :up(10) }
  campaign = Campaign {
    terms: Terms { ..sample_terms("fizz", 10, 1), budget: 2_000 },
    buyer: "ann",
  }

  expect campaign.bill([up], no_outages(), 13) == Bill { price: 1_400, waived: 0, charged: 300 }
  expect campaign.bill([up, up], no_outages(), 13)
    == Bill { price: 2_000, waived: 800, charged: 600 }
  expect campaign.bill([up, up], no_outages(), 99)
    == Bill { price: 2_000, waived: 800, charged: 2_000 }
  expect campaign.bill([], no_outages(), 99) == Bill { price: 0, waived: 0, charged: 0 }
}

test "the promise is a whole run on the first boards, and replacements count toward it" {
  campaign = Campaign {
    terms: Terms { ..sample_terms("fizz", 10, 1), fortnights: 2 },
    buyer: "ann",
  }

  cut_short = sample_posting("fizz", 10, 30)
  spare = Posting { ..sample_posting("fizz", 30, 35), audience: 900, is_replacement: true }
  expect campaign.audience([cut_short], no_outages())
    == Audience { promised: 28_000, expected: 20_000, missing: 8_000 }
  expect campaign.audience([spare, cut_short], no_outages()).missing == 3_500
  expect campaign.audience([cut_short, spare, spare], no_outages())
    == Audience { promised: 28_000, expected: 29_000, missing: 0 }
  expect Campaign { ..campaign, is_canceled: true }.audience([cut_short], no_outages()).missing == 0
}
