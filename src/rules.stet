// What `State.rules` tests. These only look at the data, and share no code with the search that
// makes the bookings, so that a mistake there is refused here.
import ./campaign { Campaign, Terms }
import ./days { Day, Span }
import ./posting { Posting, Visit }
import ./site { Code }
import ./state { PostingKey, State }

// Whether an edit leaves alone what was sold: the brand, the board, and the board's figures.
pub fn is_same_poster(was: Posting, new: Posting) -> Bool {
  new.brand == was.brand
    and new.site == was.site
    and new.place == was.place
    and new.audience == was.audience
    and new.rate == was.rate
    and new.is_replacement == was.is_replacement
}

// Whether an edit keeps what a crew has reported. A poster that's up can only be covered, and only
// once it has no days left to run.
pub fn keeps_reports(was: Posting, new: Posting) -> Bool {
  match (was.stage, new.stage) {
    (:booked, :up(_) | :dropped) => true
    (:up(since), :covered(from, on)) => from == since and was.sold.until <= on
    else => new.stage == was.stage
  }
}

pub fn still_agrees_with_reports(was: Posting?, new: Posting) -> Bool {
  new.agrees_with_reports() or (was is some(earlier) and not earlier.agrees_with_reports())
}

// Whether a paste or a cover, if there has been one, is dated that day.
pub fn is_reported_on(was: Posting?, new: Posting, day: Day) -> Bool {
  was?.stage == new.stage or match new.stage {
    :up(since) => since == day
    :covered(_, on) => on == day
    :booked | :dropped => true
  }
}

// Whether a new or edited posting gives its campaign nothing that the terms don't allow. A posting
// may lose days at either end, but only gains them after its last.
pub fn keeps_to_terms(campaign: Campaign?, was: Posting?, new: Posting, today: Day) -> Bool {
  if was is some(earlier) and earlier.sold.covers(new.sold) { return true }
  Campaign { terms, is_canceled, .. } = campaign else return false
  if is_canceled or new.sold.until > terms.deadline() { return false }

  match was {
    some(earlier) => earlier.sold.from <= new.sold.from and today < earlier.sold.until
    none => new.brand == terms.brand
      and terms.wants.any(want => want.district == new.place.district)
      and max(terms.start, today + 1) <= new.sold.from
  }
}

// Whether the days that a posting has gained keep clear of its site's outages, apart from those
// that extra days run on through. A replacement can get such days in the change that books it.
pub fn avoids_outages(out: [Span], was: Posting?, new: Posting) -> Bool {
  if was is some(earlier) and earlier.sold.covers(new.sold) { return true }
  out.all(days => {
    if was is none and not new.is_replacement { return not days.overlaps(new.sold) }
    not days.has(new.sold.until - 1) and not (was is none and days.has(new.sold.from))
  })
}

// Whether an edit gains no days, and keeps all those that have begun or were first booked.
pub fn only_gives_back(terms: Terms, was: Posting, new: Posting, today: Day) -> Bool {
  (had, has) = (was.as_of(today).sold, new.as_of(today).sold)
  had.covers(has)
    and has.from == had.from
    and (has.until == had.until
      or (has.until > today
        and (was.is_replacement or has.until - was.paste.day >= terms.run_days())))
}

pub fn missing(state: State, id: Str, campaign: Campaign, today: Day) -> Int {
  campaign.audience(state.postings_as_of(id, today), state.outages).missing
}

// Whether a poster is neither still to go up, nor up with days to run.
pub fn has_stopped(posting: Posting, today: Day) -> Bool {
  match posting.stage {
    :booked => false
    :up(_) => posting.sold.until <= max(today, posting.sold.from)
    :covered(_, _) | :dropped => true
  }
}

pub fn has_board_to_itself(state: State, key: PostingKey, posting: Posting) -> Bool {
  not posting.is_open() or state.open_on(posting.site).all(((other_key, other)) => {
    other_key == key or not other.hold().overlaps(posting.hold())
  })
}

// Whether two posters are seen at the same time, either as they're booked or as they are now. A
// poster that's covered late is only caught by the second test.
fn are_together(a: Posting, b: Posting) -> Bool { a.shares_a_day(b) or (a.is_up() and b.is_up()) }

// Whether a posting and those on another board could be in sight of each other.
pub fn can_face(state: State, posting: Posting, site: Str) -> Bool {
  not posting.is_open() or state.open_on(site).all(((_, other)) => {
    not (are_together(posting, other) and state.are_rivals(posting.brand, other.brand))
  })
}

pub fn can_face_each_other(state: State, a: Str, b: Str) -> Bool {
  state.open_on(a).all(((_, posting)) => can_face(state, posting, b))
}

// Returns one of a brand's boards, and a rival's that it can't face. A brand can have a year of
// postings on thousands of boards, so this doesn't read a board again for each that it faces.
pub fn find_rival_in_sight(state: State, brand: Code) -> (Text, Text)? {
  claim if result is none {
    every one: PostingKey, other: PostingKey {
      if state.postings.row(one) is some(x) and state.postings.row(other) is some(y) {
        not (x.brand == brand
          and state.may_be_rivals(brand, y.brand)
          and state.sightlines.has((x.site, y.site))
          and x.is_open()
          and y.is_open()
          and are_together(x, y))
      }
    }
  }

  (own, rivals) = own_and_rivals(state, brand)
  for site, ours in own {
    if find_facing(state, site, ours, rivals) is some(other) { return (site, other) }
  }

  none
}

type BySite = Map<Text, List<Posting>>

// No board in sight of `site` has one of `rivals` at the same time as it has one of `ours`.
spec fn is_clear(state: State, site: Str, ours: [Posting], rivals: BySite) -> Bool {
  every other: Text {
    if state.sightlines.has((site, other)) and rivals.get(other) is some(theirs) {
      every a in ours {
        every b in theirs { not are_together(a, b) }
      }
    }
  }
}

fn find_facing(state: State, site: Str, ours: [Posting], rivals: BySite) -> Text? {
  claim if result is none { is_clear(state, site, ours, rivals) }

  state.in_sight_of(site).first_where(other => {
    rivals.get(other) is some(theirs) and ours.any(a => theirs.any(b => are_together(a, b)))
  })
}

spec fn is_listed(by_site: BySite, posting: Posting) -> Bool {
  by_site.get(posting.site) is some(found) and found.has(posting)
}

// The open postings of a brand, and those of its rivals.
fn own_and_rivals(state: State, brand: Code) -> (BySite, BySite) {
  claim every key: PostingKey {
    if state.postings.row(key) is some(each) and each.is_open() {
      (if each.brand == brand { is_listed(result.0, each) })
        and if state.may_be_rivals(brand, each.brand) { is_listed(result.1, each) }
    }
  }

  var own: BySite = Map(), rivals: BySite = Map()
  for row in state.postings.all_by(it => it.open) {
    invariant every key: PostingKey {
      if state.postings.row(key) is some(each) and each.is_open() {
        _rest.rows_left().get(key) == each
          or ((if each.brand == brand { is_listed(own, each) })
            and if state.may_be_rivals(brand, each.brand) { is_listed(rivals, each) })
      }
    }

    posting = row.value()
    if posting.brand == brand {
      own.get_or_insert(posting.site, []).push(posting)
    } else if state.are_rivals(brand, posting.brand) {
      rivals.get_or_insert(posting.site, []).push(posting)
    }
  }

  (own, rivals)
}

pub fn crew_can_make(state: State, posting: Posting, visit: Visit) -> Bool {
  state.crews.get(visit.crew) is some(crew)
    and crew.districts.has(posting.place.district)
    and state.jobs_booked(visit) <= crew.capacity(visit.day)
}

// Today's and overdue jobs stay with a crew even if it's cut back, but they do need it to exist.
pub fn can_do_its_jobs(state: State, crew: Str, today: Day) -> Bool {
  booked = state.postings.all_by(it => it.jobs).under(crew)
  if not state.crews.has(crew) { return booked.count() == 0 }
  booked.from((crew, today + 1)).values().all(posting => {
    posting.visits().all(visit => {
      visit.crew != crew or visit.day <= today or crew_can_make(state, posting, visit)
    })
  })
}

pub fn is_spaced(postings: [Posting], terms: Terms) -> Bool {
  for i, a in postings {
    for b in postings[..i] {
      if a.place.is_near(b.place, terms.spacing) and a.sold.overlaps(b.sold) { return false }
    }
  }

  true
}

// Whether a new campaign's postings are what its planner asked for.
pub fn meets_terms(postings: [Posting], terms: Terms) -> Bool {
  postings.size == terms.wants.sum(want => want.boards)
    and terms.wants.all(want => {
      postings.count(posting => posting.place.district == want.district) == want.boards
    })
    and postings.all(posting => {
      posting.brand == terms.brand
        and terms.start <= posting.sold.from <= terms.start + terms.stagger_days
        and posting.sold.size() == terms.run_days()
    })
    and postings.sum(posting => Int(posting.rate) * posting.sold.size()) <= terms.budget
}
