// A campaign as its buyer and the planners see it.
import format
import json { Json }
import time { Date }
import /src/campaign { Audience, Campaign }
import /src/days { date_of, Day }
import /src/outage { Outages }
import /src/posting { Posting, Visit }
import /src/state { State }

pub data Summary {
  id: Text,
  brand: Text,
  buyer: Text,
  start: Date,
  fortnights: Int,
  is_canceled: Bool,
  budget_cents: Int,
  price_cents: Int,
  waived_cents: Int,
  charged_cents: Int,
  audience: Audience,
}

pub Summary is Json

pub data CampaignView { summary: format.Flat<Summary>, postings: List<PostingView> }
pub CampaignView is Json

pub data VisitView { date: Date, crew: Text }

// A posting that has no days left has no first or last one.
pub data PostingView {
  number: Int,
  site: Text,
  district: Text,
  is_replacement: Bool,
  stage: Text,
  first_day: Date?,
  last_day: Date?,
  paste: VisitView,
  cover: VisitView,
  daily_audience: Int,
  daily_rate_cents: Int,
  days_charged: Int,
  days_out: Int,
}

pub PostingView is Json { writes_null = true }

pub fn summary(state: State, id: Str, campaign: Campaign, today: Day) -> Summary {
  spec stored = state.postings_of(id)
  claim result.id == id and result.buyer == campaign.buyer

  claim 0 <= result.charged_cents <= result.price_cents <= campaign.terms.budget
  claim result.price_cents + result.waived_cents
    == stored.sum(each => each.as_of(today).price(state.outages))
  claim result.charged_cents
    == min(stored.sum(each => each.charge(state.outages, today)), campaign.terms.budget)

  spec first_booked = stored.sum(each => if each.is_replacement { 0 } else { Int(each.audience) })
  claim result.audience.promised == first_booked * 14 * campaign.terms.fortnights
  claim result.audience.expected
    == stored.sum(each => each.as_of(today).expected_audience(state.outages))
  claim campaign.is_canceled
    or result.audience.missing == max(result.audience.promised - result.audience.expected, 0)

  postings = state.postings_as_of(id, today)
  bill = campaign.bill(postings, state.outages, today)
  Summary {
    id,
    brand: campaign.terms.brand,
    buyer: campaign.buyer,
    start: date_of(campaign.terms.start),
    fortnights: campaign.terms.fortnights,
    is_canceled: campaign.is_canceled,
    budget_cents: campaign.terms.budget,
    price_cents: bill.price,
    waived_cents: bill.waived,
    charged_cents: bill.charged,
    audience: campaign.audience(postings, state.outages),
  }
}

pub fn in_full(state: State, id: Str, campaign: Campaign, today: Day) -> CampaignView {
  spec stored = state.postings_of(id)
  claim result.summary.value == summary(state, id, campaign, today)

  // A buyer can check the bill against the lines.
  claim result.postings.size == stored.size
  claim every at, line in result.postings {
    line.daily_rate_cents * line.days_charged == stored[at].charge(state.outages, today)
  }

  var postings = List<PostingView>()
  for at, posting in state.postings_as_of(id, today) {
    postings.push(of_posting(at + 1, posting, state.outages, today))
  }

  CampaignView { summary: format.Flat { value: summary(state, id, campaign, today) }, postings }
}

fn of_posting(number: Int, posting: Posting, outages: Outages, today: Day) -> PostingView {
  claim result.daily_rate_cents * result.days_charged == posting.charge(outages, today)

  has_days = posting.sold.size() > 0
  PostingView {
    number,
    site: posting.site,
    district: posting.place.district,
    is_replacement: posting.is_replacement,
    stage: match posting.stage {
      :booked => "booked"
      :up(_) => if today < posting.sold.until { "up" } else { "awaiting_cover" }
      :covered(_, _) => "covered"
      :dropped => "dropped"
    },
    first_day: if has_days { date_of(posting.sold.from) } else { none },
    last_day: if has_days { date_of(posting.sold.until - 1) } else { none },
    paste: of_visit(posting.paste),
    cover: of_visit(posting.cover),
    daily_audience: posting.audience,
    daily_rate_cents: posting.rate,
    days_charged: posting.days_charged(outages, today),
    days_out: posting.sold.size() - posting.clear_days(outages),
  }
}

fn of_visit(visit: Visit) -> VisitView { VisitView { date: date_of(visit.day), crew: visit.crew } }
