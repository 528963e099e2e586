// The ways to make up a missing audience, and the order in which they're taken.
import ./days { Day }
import ./posting { Posting }
import ./site { DailyAudience, DailyRate, Meters, Place, Site }

// Somewhere to reach more people, and what one day of it costs and reaches.
pub data Offer { remedy: Remedy, place: Place, rate: DailyRate, audience: DailyAudience }
pub type Remedy = extra_days(at: Int) | replacement(id: Text, site: Site)

pub fn extra_days(at: Int, posting: Posting) -> Offer {
  Offer {
    remedy: :extra_days(at),
    place: posting.place,
    rate: posting.rate,
    audience: posting.audience,
  }
}

pub fn replacement(id: Str, site: Site) -> Offer {
  Offer {
    remedy: :replacement(id, site),
    place: site.place,
    rate: site.rate,
    audience: site.audience,
  }
}

// The fewest days that reach `missing` people.
pub fn Offer.days_to_reach(self, missing: Int) -> Int {
  require missing > 0
  claim (result - 1) * @audience < missing <= result * @audience

  missing.ceil_div(@audience)
}

// Whether that many days could be the first choice after a loss.
pub fn Offer.is_in_proportion(self, days: Int, missing: Int, unspent: Int) -> Bool {
  days * @rate <= unspent and days * @audience <= 2 * missing
}

// What a way is judged by. `at` is its offer's position, which settles any tie that's left.
pub data Rank { price: Int, people: Int, is_replacement: Bool, audience: Int, at: Int }

// The rank of that many days. People beyond those who are missing count for nothing.
pub fn Offer.rank(self, at: Int, days: Int, missing: Int) -> Rank {
  Rank {
    price: days * @rate,
    people: min(days * @audience, missing),
    is_replacement: @remedy is :replacement(_, _),
    audience: @audience,
    at,
  }
}

// The lowest price for each person comes first. The products may not fit in an Int.
pub fn Rank.is_before(self, other: Rank) -> Bool {
  (i128(@price) * other.people, @is_replacement, -@audience, @at)
    < (i128(other.price) * @people, other.is_replacement, -other.audience, other.at)
}

// No way of an offer's ranks before this, however many days it can have. It only gets worse as
// fewer people are missing.
fn Offer.best_rank(self, at: Int, missing: Int) -> Rank { @rank(at, 1, missing) }

// So the queue never leaves an offer untried whose way would have been cheaper, now or later.
pub proof fn no_way_beats_its_best_rank(offer: Offer, at: Int, missing: Int, left: Int, days: Day) {
  require 0 < left <= missing and days > 0
  claim not offer.rank(at, days, left).is_before(offer.best_rank(at, missing))
}

// How long an offer's way runs, leaving out any days out, how long would have been enough, and the
// days on which it needs a crew.
pub data Way { days: Int, enough: Int, visits: List<Day> }

// What taking a way did to the others: the days on which it took a district's last crew, and
// whether it freed a crew where there was none.
pub data Effect { filled: List<Day> = [], has_freed_crew: Bool = false }

// A loss can take 20,000 ways, each chosen from as many offers, and finding an offer's way means
// reading its board's bookings. So that's put off until it could be the cheapest, and is only done
// again if the answer may have changed. Each offer is in one of these three.
pub type Queue {
  untried: Heap<Rank>,          // by their best ranks, which may be out of date
  open: List<(Int, Way)> = [],  // These have been found, and haven't been the cheapest yet.
  shut: List<Int> = [],         // These have no days.
}

pub fn Queue.new(offers: [Offer], missing: Int) -> Queue {
  ranks = List.filled_by(offers.size, at => offers[at].best_rank(at, missing))
  Queue { untried: Heap.of(ranks, (a, b) => a.is_before(b)) }
}

pub fn Queue.cheapest(edit self, offers: [Offer], missing: Int, find: fn(Offer) -> Way?) -> Rank? {
  var best: Rank? = none
  for (at, way) in @open { best = earlier(offers[at].rank(at, way.days, missing), best) }
  while @untried.peek() is some(top) and earlier(top, best) == top {
    at = top.at
    is_current = top == offers[at].best_rank(at, missing)
    @untried.pop((a, b) => a.is_before(b))
    if not is_current {
      @try_again(offers, at, missing)
    } else if find(offers[at]) is some(way) {
      best = earlier(offers[at].rank(at, way.days, missing), best)
      @open.push((at, way))
    } else {
      @shut.push(at)
    }
  }

  best
}

pub fn earlier(rank: Rank, best: Rank?) -> Rank {
  if best is some(other) and other.is_before(rank) { other } else { rank }
}

// Call this once `taken` has been booked, and `missing` people are left.
pub fn Queue.update(
  edit self,
  offers: [Offer],
  taken: Offer,
  effect: Effect,
  missing: Int,
  spacing: Meters,
) {
  // A board is in its own way, whatever the spacing.
  reach = max(spacing, 1)
  var changed = List<Int>()
  @open.retain(((at, way)) => {
    is_same = way.enough == offers[at].days_to_reach(missing)
      and (way.days == way.enough or not effect.has_freed_crew)
      and not offers[at].place.is_near(taken.place, reach)
      and not way.visits.any(day => effect.filled.has(day))
    if not is_same { changed.push(at) }
    is_same
  })

  // Only extra days can make room, by moving a cover.
  if taken.remedy is :extra_days(_) {
    @shut.retain(at => {
      is_same = not effect.has_freed_crew and offers[at].place != taken.place
      if not is_same { changed.push(at) }
      is_same
    })
  }

  for at in changed { @try_again(offers, at, missing) }
}

// The last of `offers` is extra days on a new replacement. That already has all the days that it
// can until something makes room, unless it stopped for an outage, which extra days can run
// through.
pub fn Queue.add_replacement(edit self, offers: [Offer], has_outage_ahead: Bool, missing: Int) {
  at = offers.size - 1
  if has_outage_ahead { @try_again(offers, at, missing) } else { @shut.push(at) }
}

fn Queue.try_again(edit self, offers: [Offer], at: Int, missing: Int) {
  @untried.push(offers[at].best_rank(at, missing), (a, b) => a.is_before(b))
}
