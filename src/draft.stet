// One campaign, as an attempt at a make-good would leave it.
import ./campaign { Campaign }
import ./days { Day, Span }
import ./diary { Run, Start }
import ./posting { Posting, Visit }
import ./rota { Rota }
import ./site { Site }
import ./state { PostingKey, State }
import ./ways { Effect, Offer }

// What stays the same for all of the attempts in one campaign's turn. Its postings from `first_new`
// on have been added by this make-good.
pub data Turn { id: Text, campaign: Campaign, today: Day, first_new: Int }

// The days that can still be sold.
pub fn Turn.window(self) -> Span {
  Span { from: max(@campaign.terms.start, @today + 1), until: @campaign.terms.deadline() }
}

// Where and when an attempt looks for ways. A replacement's days are all within `window`.
pub data Scope { districts: List<Text>, window: Span }

// `postings` is kept the same as the campaign's rows in `state`, and `on_site` says where each
// site's are in it. `rotas` is by district.
pub type Draft {
  pub readonly turn: Turn,
  pub readonly state: State,
  pub readonly postings: List<Posting>,
  on_site: Map<Text, List<Int>> = Map(),
  rotas: Map<Text, Rota> = Map(),
}

pub fn Draft.new(state: State, turn: Turn) -> Draft {
  claim identical(result.state, state) and result.turn == turn

  var draft = Draft { turn, state: copy state, postings: state.postings_of(turn.id) }
  for at in 0..draft.postings.size { draft.note_site(at) }
  draft
}

fn Draft.note_site(edit self, at: Int) { @on_site.get_or_insert(@postings[at].site, []).push(at) }

// ## What it has

pub fn Draft.missing(self) -> Int { @turn.campaign.audience(@postings, @state.outages).missing }

// A district is short of no more than the whole campaign is.
pub fn Draft.missing_in(self, districts: [Text]) -> Int {
  in_all = @missing()
  if in_all == 0 { return 0 }
  local = @postings.filter(posting => districts.has(posting.place.district))
  min(@turn.campaign.audience(local, @state.outages).missing, in_all)
}

pub fn Draft.unspent(self) -> Int {
  @turn.campaign.terms.budget - @turn.campaign.bill(@postings, @state.outages, @turn.today).price
}

pub fn Draft.key(self, at: Int) -> PostingKey { (@turn.id, at + 1) }

pub fn Draft.has_site(self, site: Str) -> Bool { @on_site.has(site) }

// The pastes of the postings that a stretch with those figures could be joined to.
pub fn Draft.seams(self, site: Str, audience: Int, rate: Int) -> List<Visit> {
  own = @on_site.get(site) else return []
  own
    .filter(at => at >= @turn.first_new)
    .filter(at => (@postings[at].audience, @postings[at].rate) == (audience, rate))
    .map(at => @postings[at].paste)
}

// ## What it could have

// Also reads those districts' rotas, which finding a way for any of the offers needs.
pub fn Draft.offers_in(edit self, districts: [Text]) -> List<Offer> {
  claim every offer in result {
    if offer.remedy is :replacement(_, site) { districts.has(site.place.district) }
  }

  for district in districts {
    if not @rotas.has(district) {
      @rotas[district] = Rota(@state, district, [diary.visit_days(@turn.window())])
    }
  }

  var offers = List<Offer>()
  for at, posting in @postings {
    if districts.has(posting.place.district) { offers.push(ways.extra_days(at, posting)) }
  }

  for district in districts {
    for (id, site) in @state.sites_in(district) { offers.push(ways.replacement(id, site)) }
  }

  offers
}

pub fn Draft.rota(self, district: Str) -> read Rota {
  @rotas.get(district) else panic("a district's rota is read along with its offers")
}

// ## Changing it

pub spec fn Draft.is_live(self) -> Bool {
  @state.campaigns.row(@turn.id) == @turn.campaign and not @turn.campaign.is_canceled
}

pub spec fn Draft.is_replan_of(self, before: Draft) -> Bool {
  @state.is_replan_of(before.state, @turn.today)
}

pub spec fn Turn.may_sell(self, days: Span) -> Bool {
  max(@campaign.terms.start, @today + 1) <= days.from and days.until <= @campaign.terms.deadline()
}

pub spec fn Turn.wants(self, district: Str) -> Bool {
  @campaign.terms.wants.any(want => want.district == district)
}

pub spec fn Turn.may_take(self, offer: Offer) -> Bool {
  if offer.remedy is :replacement(_, site) { @wants(site.place.district) } else { true }
}

pub fn Draft.add_replacement(edit self, id: Str, site: Site, start: Start) -> Effect {
  proved require @is_live() and @turn.may_sell(start.run.sold) and @turn.wants(site.place.district)
  claim @is_replan_of(old self)

  posting = Posting { ..start.posting(@turn.campaign.terms.brand, id, site), is_replacement: true }
  @state.add_posting(@turn.id, posting)
  @postings.push(posting)
  @note_site(@postings.size - 1)
  @refresh_rotas([start.paste.day, start.run.cover.day])
}

// Whether a run's days would follow on from a poster that's still running, within the terms.
pub spec fn Draft.may_extend(self, at: Int, run: Run) -> Bool {
  @state.postings.row(@key(at)) is some(posting)
    and posting.is_open()
    and @turn.today < posting.sold.until
    and run.sold.until <= @turn.campaign.terms.deadline()
}

pub fn Draft.extend(edit self, at: Int, run: Run) -> Effect {
  proved require @is_live() and @may_extend(at, run)
  claim @is_replan_of(old self)

  key = @key(at)
  posting = @state.posting(key)
  sold = Span { from: posting.sold.from, until: run.sold.until }
  @postings[at] = Posting { ..posting, sold, cover: run.cover }
  @state.postings.put(key, @postings[at])
  @refresh_rotas([posting.cover.day, run.cover.day])
}

// Districts can share a crew, so a job in one can change the rota of another.
fn Draft.refresh_rotas(edit self, changed: [Day]) -> Effect {
  var effect = Effect {}
  for _, edit rota in @rotas {
    for day in changed {
      had_crew = rota.visit_on(day) is not none
      rota.refresh(@state, day)
      has_crew = rota.visit_on(day) is not none
      if had_crew and not has_crew { effect.filled.push_unique(day) }
      if has_crew and not had_crew { effect.has_freed_crew = true }
    }
  }

  effect
}
