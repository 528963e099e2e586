// The ways to make up a missing audience, and the order in which they're taken.
import ./site { DailyAudience, DailyRate, Site }

// Somewhere to reach more people, and what one day of it costs and reaches.
pub data Offer { remedy: Remedy, rate: DailyRate, audience: DailyAudience }
pub type Remedy = extra_days(at: Int) | replacement(id: Text, site: Site)

// The fewest days that reach `missing` people.
pub fn Offer.days_to_reach(self, missing: Int) -> Int {
  require missing > 0
  claim (result - 1) * @audience < missing <= result * @audience

  missing.ceil_div(@audience)
}

// Whether those days could be the first choice after a loss.
pub fn Offer.is_in_proportion(self, missing: Int, unspent: Int) -> Bool {
  days = @days_to_reach(missing)
  days * @rate <= unspent and days * @audience <= 2 * missing
}

// What a way is judged by. `at` is its offer's position, which settles any tie that's left.
pub data Rank { price: Int, people: Int, is_replacement: Bool, audience: Int, at: Int }

// The rank of that many days. People beyond those who are missing count for nothing.
pub fn Offer.rank(self, at: Int, days: Int, missing: Int) -> Rank {
  Rank {
    price: days * @rate,
    people: min(days * @audience, missing),
    is_replacement: @remedy is :replacement(_, _),
    audience: @audience,
    at,
  }
}

// The lowest price for each person comes first. The products may not fit in an Int.
pub fn Rank.is_before(self, other: Rank) -> Bool {
  (i128(@price) * other.people, @is_replacement, -@audience, @at)
    < (i128(other.price) * @people, other.is_replacement, -other.audience, other.at)
}
