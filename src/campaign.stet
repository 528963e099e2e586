// A campaign's terms, and its bill.
import server/store
import ./days { Day, fortnight }
import ./old_rows { TermsV1 }
import ./outage { Outages }
import ./posting { Posting }
import ./selection { BoardCount, Want }
import ./site { Code, Meters }

pub type Budget = Int where 0 <= it <= 1_000_000_000_000  // in cents
pub type Fortnights = Int where 1 <= it <= 26
pub type StaggerDays = Int where 0 <= it < fortnight
pub type GraceDays = Int where 0 <= it <= 4 * fortnight

pub const max_budget = 1_000_000_000_000

expect Budget.of(max_budget) is not none and Budget.of(max_budget + 1) is none

// What a planner asks for. None of it changes once it's booked.
pub data Terms {
  brand: Code,
  start: Day,
  fortnights: Fortnights,
  stagger_days: StaggerDays,  // how long after `start` a poster may go up
  grace_days: GraceDays,      // how much longer the campaign may run, to make up a missing audience
  spacing: Meters,
  budget: Budget,
  wants: List<Want>,
}

pub Terms is store.Row {
  version = 2
  fn upgrade(take old: TermsV1) -> Terms {
    Terms {
      brand: old.brand.name,
      start: old.start,
      fortnights: old.fortnights,
      stagger_days: old.stagger_days,
      grace_days: old.grace_days,
      spacing: old.spacing,
      budget: old.budget,
      wants: old.wants,
    }
  }
}

// Each board runs this long, from its own first day.
pub fn Terms.run_days(self) -> Int { @fortnights * fortnight }

// Searches go by this, since the order in which the districts were listed mustn't change anything.
pub fn Terms.wants_by_name(self) -> List<Want> {
  claim every want in result { @wants.has(want) }

  @wants.sorted_by(want => want.district[..])
}

// Nothing is sold from this day on.
pub fn Terms.deadline(self) -> Int {
  spec latest_last_day = @start + @stagger_days + 14 * @fortnights - 1
  claim result - 1 == latest_last_day + @grace_days

  @start + @stagger_days + @run_days() + @grace_days
}

pub data Campaign { terms: Terms, buyer: Text, is_canceled: Bool = false }

// `price` is what the campaign will have cost if it runs as it's now booked, and `waived` is what
// the agency bears on top of that.
pub data Bill { price: Int, waived: Int, charged: Int }

pub fn Campaign.bill(self, postings: [Posting], outages: Outages, today: Day) -> Bill {
  spec at_full_rates = postings.sum(each => each.price(outages))
  spec for_days_up = postings.sum(each => each.charge(outages, today))
  claim 0 <= result.charged <= result.price <= @terms.budget
  claim result.charged == min(for_days_up, @terms.budget)
  claim result.price + result.waived == at_full_rates
  claim result.waived == max(at_full_rates - @terms.budget, 0)

  full_price = postings.sum(each => each.price(outages))
  price = min(full_price, @terms.budget)
  charged = min(postings.sum(each => each.charge(outages, today)), price)
  Bill { price, waived: full_price - price, charged }
}

// Each of these counts a person once for each day and board.
pub data Audience { promised: Int, expected: Int, missing: Int }

// The buyer was promised a whole run on each of the boards that were first booked.
pub fn Campaign.audience(self, postings: [Posting], outages: Outages) -> Audience {
  spec first_booked = postings.sum(each => if each.is_replacement { 0 } else { Int(each.audience) })
  claim result.promised == first_booked * 14 * @terms.fortnights
  claim result.expected == postings.sum(each => each.expected_audience(outages))

  // Nobody is left short without being shown it, and nobody is shown short who isn't.
  claim @is_canceled or result.expected + result.missing >= result.promised
  claim result.missing == 0
    or (not @is_canceled and 0 < result.missing == result.promised - result.expected)

  daily = postings.sum(each => if each.is_replacement { 0 } else { Int(each.audience) })
  (promised, expected) =
    (daily * @terms.run_days(), postings.sum(each => each.expected_audience(outages)))
  Audience {
    promised,
    expected,
    missing: if @is_canceled { 0 } else { max(promised - expected, 0) },
  }
}
