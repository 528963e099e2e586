// Rules about a campaign's terms, and what it's sold.
part of rules

pub fn Change.fills_new_campaigns(self) -> Bool {
  @after.campaigns.all_changes(@before.campaigns, (id, was, new) => {
    campaign = new else return true
    was is not none or meets_terms(@after.postings_of(id), campaign.terms)
  })
}

// Whether a new campaign's postings are what its planner asked for.
fn meets_terms(postings: [Posting], terms: Terms) -> Bool {
  postings.size == terms.wants.sum(want => want.boards)
    and terms.wants.all(want => {
      postings.count(posting => posting.place.district == want.district) == want.boards
    })
    and postings.all(posting => {
      posting.brand == terms.brand
        and terms.start <= posting.sold.from <= terms.start + terms.stagger_days
        and posting.sold.size() == terms.run_days()
    })
    and postings.sum(posting => Int(posting.rate) * posting.sold.size()) <= terms.budget
}

pub fn Change.sells_within_terms(self) -> Bool {
  @after.postings.all_changes(@before.postings, ((id, _), was, new) => {
    posting = new else return true
    keeps_to_terms(@after.campaigns.get(id), was, posting, @today)
  })
}

// Whether a new or edited posting gives its campaign nothing that the terms don't allow. A posting
// may lose days at either end, but only gains them after its last.
pub fn keeps_to_terms(campaign: Campaign?, was: Posting?, new: Posting, today: Day) -> Bool {
  if was is some(earlier) and earlier.sold.covers(new.sold) { return true }
  Campaign { terms, is_canceled, .. } = campaign else return false
  if is_canceled or new.sold.until > terms.deadline() { return false }

  match was {
    some(earlier) => earlier.sold.from <= new.sold.from and today < earlier.sold.until
    none => new.brand == terms.brand
      and terms.wants.any(want => want.district == new.place.district)
      and max(terms.start, today + 1) <= new.sold.from
  }
}

// The promised audience is that of the postings that aren't replacements.
pub fn Change.keeps_promises(self) -> Bool {
  @after.postings.all_changes(@before.postings, ((id, _), was, new) => {
    was is not none or new?.is_replacement == @before.campaigns.has(id)
  })
}

// The expected audience is that of the days that are sold.
pub fn Change.counts_no_missed_day(self) -> Bool {
  @after.postings.all_changes(@before.postings, (_, was, new) => {
    still_agrees_with_reports(was, new else return true)
  })
}

pub fn still_agrees_with_reports(was: Posting?, new: Posting) -> Bool {
  new.agrees_with_reports() or (was is some(earlier) and not earlier.agrees_with_reports())
}

pub fn Change.has_same_terms(self) -> Bool {
  @after.campaigns.all_changes(@before.campaigns, (_, was, new) => {
    was is none or new?.terms == was?.terms
  })
}

pub fn Change.stops_canceled_campaigns(self) -> Bool {
  @after.campaigns.all_changes(@before.campaigns, (id, was, new) => {
    is_canceled = new?.is_canceled == true
    if was?.is_canceled == true { return is_canceled }
    not is_canceled or @after.postings_of(id).all(posting => has_stopped(posting, @today))
  })
}

// Whether a poster is neither still to go up, nor up with days to run.
pub fn has_stopped(posting: Posting, today: Day) -> Bool {
  match posting.stage {
    :booked => false
    :up(_) => posting.sold.until <= max(today, posting.sold.from)
    :covered(_, _) | :dropped => true
  }
}

// Only a campaign that has gained days can have lost its spacing.
pub fn Change.keeps_spacing(self) -> Bool {
  var grown = Set<Text>()
  _ = @after.postings.all_changes(@before.postings, ((id, _), was, new) => {
    if new is some(posting) and not (was is some(earlier) and earlier.sold.covers(posting.sold)) {
      grown.add(id)
    }

    true
  })

  grown.all(id => {
    @after.campaigns.get(id) is some(campaign) and is_spaced(@after.postings_of(id), campaign.terms)
  })
}

fn is_spaced(postings: [Posting], terms: Terms) -> Bool {
  for i, a in postings {
    for b in postings[..i] {
      if a.place.is_near(b.place, terms.spacing) and a.sold.overlaps(b.sold) { return false }
    }
  }

  true
}
