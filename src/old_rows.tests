import ./campaign { Terms }
import ./posting { Posting }
import ./samples { sample_posting, sample_terms }

const fizz = BrandV1 { name: "fizz", category: "cola" }

test "old terms keep everything but their category" {
  saved = TermsV1 {
    brand: fizz,
    start: 10,
    fortnights: 1,
    stagger_days: 3,
    grace_days: 14,
    spacing: 0,
    budget: 1_000_000,
    wants: [Want { district: "north", boards: 2 }],
  }

  expect Terms.upgrade(saved) == sample_terms("fizz", 10, 2)
}

test "an old posting keeps everything but its category" {
  sample = sample_posting("fizz", 10, 24, wait: 2)
  Posting { site, place, audience, rate, sold, paste, cover, .. } = sample
  var saved = PostingV1 { brand: fizz, site, place, audience, rate, sold, paste, cover }
  saved.stage = :up(10)
  saved.is_replacement = true
  expect Posting.upgrade(saved) == Posting { ..sample, stage: :up(10), is_replacement: true }
}
