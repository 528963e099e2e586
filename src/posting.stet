// A posting is one campaign's poster on one board, from when it's booked until it's covered.
import server/store
import ./days { Day, Span }
import ./old_rows { PostingV1 }
import ./outage { Outages }
import ./site { Code, DailyAudience, DailyRate, Place }

// A job that a crew is booked for.
pub data Visit { day: Day, crew: Text }

// The days here are the ones that the crew reported, which can be later than were booked.
pub type Stage = booked | up(since: Day) | covered(since: Day, on: Day) | dropped

// The site's figures are copied in, so that a later change to them doesn't alter what was sold.
pub data Posting {
  brand: Code,
  site: Text,
  place: Place,
  audience: DailyAudience,
  rate: DailyRate,
  sold: Span,  // the days that the buyer gets, and pays for unless they're in an outage
  paste: Visit,
  cover: Visit,
  stage: Stage = :booked,
  is_replacement: Bool = false,
} where paste.day <= sold.from and sold.until <= cover.day

pub Posting is store.Row {
  version = 2
  fn upgrade(take old: PostingV1) -> Posting {
    Posting {
      brand: old.brand.name,
      site: old.site,
      place: old.place,
      audience: old.audience,
      rate: old.rate,
      sold: old.sold,
      paste: old.paste,
      cover: old.cover,
      stage: old.stage,
      is_replacement: old.is_replacement,
    }
  }
}

pub fn Posting.is_up(self) -> Bool { @stage is :up(_) }

// Whether the poster is up or is still to go up.
pub fn Posting.is_open(self) -> Bool { @stage is :booked | :up(_) }

// The visits that are still to be made.
pub fn Posting.visits(self) -> List<Visit> {
  match @stage {
    :booked => [@paste, @cover]
    :up(_) => [@cover]
    :covered(_, _) | :dropped => []
  }
}

// Takes off the days that have gone by without the poster's being pasted.
pub fn Posting.as_of(self, today: Day) -> Posting {
  claim @sold.covers(result.sold)
  claim every outages: Outages { result.charge(outages, today) == @charge(outages, today) }
  claim result.audience == @audience and result.is_replacement == @is_replacement

  // What's left is the sold days that the poster was up, and those that it still can be.
  claim if @agrees_with_reports() {
    every day: Int {
      result.sold.has(day)
        == (@sold.has(day) and (@was_up(day) or (@stage is :booked and today <= day)))
    }
  }

  if @stage is not :booked or today <= @sold.from { return self }
  if @sold.until <= today { return @dropped() }
  Posting { ..self, sold: Span { from: today, until: @sold.until } }
}

// The days for which the poster was booked but didn't go up. A dropped one no longer has its last
// day, so its days run until its cover.
pub fn Posting.missed(self) -> Span {
  if @stage is :dropped { @hold() } else { Span { from: @paste.day, until: @sold.from } }
}

// Takes off the days from `day` on.
pub fn Posting.stopped(self, day: Day) -> Posting {
  claim every other: Int { result.sold.has(other) == (@sold.has(other) and other < day) }
  claim result.is_up() == @is_up()

  if @stage is :booked and day <= @sold.from { return @dropped() }
  Posting { ..self, sold: Span { from: @sold.from, until: max(@sold.from, min(day, @sold.until)) } }
}

fn Posting.dropped(self) -> Posting {
  Posting { ..self, sold: Span { from: @sold.from, until: @sold.from }, stage: :dropped }
}

// ## Who may share a board or a view

// The days that the board is taken. The next poster can go up on the day that this one is covered.
pub fn Posting.hold(self) -> Span { Span { from: @paste.day, until: @cover.day } }

// The days on which passers-by may see the poster. That includes those when it's waiting to be
// covered, and the day of the crew's visit.
spec fn Posting.may_be_seen(self, day: Int) -> Bool { @paste.day <= day <= @cover.day }

// Whether two posters are booked to be seen on the same day, which rivals in sight of each other
// mustn't be.
pub fn Posting.shares_a_day(self, other: Posting) -> Bool {
  claim result == any day: Int { @may_be_seen(day) and other.may_be_seen(day) }

  // If they aren't, no day that one has bought is one that the other has bought.
  claim if not result { not @sold.overlaps(other.sold) }

  first = max(@paste.day, other.paste.day)
  are_together = first <= min(@cover.day, other.cover.day)
  prove if are_together { @may_be_seen(first) and other.may_be_seen(first) }
  are_together
}

// ## What it costs and delivers

// Whether the crew's reports put the poster on the board on that day.
spec fn Posting.was_up(self, day: Int) -> Bool {
  match @stage {
    :up(since) => since <= day
    :covered(since, on) => since <= day < on
    :booked | :dropped => false
  }
}

// Whether no sold day is from before the poster went up, or from after it was covered or dropped.
pub fn Posting.agrees_with_reports(self) -> Bool {
  match @stage {
    :booked => true
    :up(since) => since <= @sold.from
    :covered(since, on) => since <= @sold.from and @sold.until <= on
    :dropped => @sold.size() == 0
  }
}

// The sold days that are over, and on which the poster was up.
pub fn Posting.shown(self, today: Day) -> Span {
  claim every day: Int {
    result.has(day) == (@was_up(day) and @sold.has(day) and day < today)
  }

  claim result.size() <= @sold.size()

  (since, gone) = match @stage {
    :up(since) => (since, today)
    :covered(since, on) => (since, min(on, today))
    :booked | :dropped => (today, today)
  }

  from = max(since, @sold.from)
  Span { from, until: max(from, min(gone, @sold.until)) }
}

pub fn Posting.days_charged(self, outages: Outages, today: Day) -> Int {
  claim result == outage.clear_between(outages, @site, @shown(today).from, @shown(today).until)
  claim 0 <= result <= @clear_days(outages)

  outage.count_clear(outages, @site, @shown(today))
}

pub fn Posting.charge(self, outages: Outages, today: Day) -> Int {
  claim result == @rate * @days_charged(outages, today)
  claim 0 <= result <= @price(outages)

  Int(@rate) * @days_charged(outages, today)
}

// The sold days that are in no outage. The others are its days out.
pub fn Posting.clear_days(self, outages: Outages) -> Int {
  claim result == outage.clear_between(outages, @site, @sold.from, @sold.until)

  outage.count_clear(outages, @site, @sold)
}

// What the posting will have cost, and how many it will have reached, if it runs as it's now
// booked.
pub fn Posting.price(self, outages: Outages) -> Int {
  claim result == @rate * @clear_days(outages)

  Int(@rate) * @clear_days(outages)
}

pub fn Posting.expected_audience(self, outages: Outages) -> Int {
  claim result == @audience * @clear_days(outages)

  Int(@audience) * @clear_days(outages)
}
