// Makes up a campaign's missing audience, with replacement sites or extra days.
import ./campaign { Campaign }
import ./days { Day, Span }
import ./diary { Rota, Start }
import ./posting { Posting, Visit }
import ./site { DailyAudience, Site }
import ./state { PostingKey, State }
import ./stopping

// Records a loss, and makes it up to each campaign that it affects. Returns their ids.
pub fn after_loss(
  edit state: State,
  site: Str,
  loss_id: Str,
  lost: Span,
  today: Day,
) -> List<Text> {
  claim state.is_replan_of(old state, today)

  affected = stopping.lose_site(edit state, site, loss_id, lost, today)

  // Extra days can move a cover, which frees a crew for a campaign that has had its turn.
  loop {
    covers = affected.map(id => covers_of(state, id))
    for id in affected { make_good(edit state, id, lost.from, today) }
    var has_moved = false
    for at, id in affected {
      if covers_of(state, id).first_items(covers[at].size) != covers[at] { has_moved = true }
    }

    if not has_moved { return affected }
  }
}

fn covers_of(state: State, id: Str) -> List<Visit> { state.postings_of(id).map(each => each.cover) }

// `lost_from` is the first day of the loss that led to this, if one did. What can't be made up is
// left missing, and this can be called again once more is free.
pub fn make_good(edit state: State, id: Str, lost_from: Day?, today: Day) {
  claim state.is_replan_of(old state, today)

  campaign = state.campaign(id)
  (earliest, deadline) = (max(campaign.terms.start, today + 1), campaign.terms.deadline())
  if earliest >= deadline { return }

  state.drop_lapsed(today)
  for key in state.postings.all().under(id).keys() { _ = state.catch_up(key, today) }
  postings = state.postings_of(id)
  var search = Search { id, campaign, today, has_lost_site: lost_from is not none, postings }

  // Replacements begin with the loss if they can, and otherwise run before it.
  if lost_from is some(from) and earliest < from < deadline {
    search.run(edit state, Span { from, until: deadline })
  }

  // A pass takes one stretch of days on each site, and a site may be free for several.
  loop {
    before = search.missing()
    search.run(edit state, Span { from: earliest, until: deadline })
    if search.missing() == before { return }
  }
}

// `postings` is kept the same as the campaign's rows. `rotas`, by district, and `taken` and
// `rivals`, by site, are filled as they're needed, since a search may come back to each of them
// several times.
type Search {
  id: Text,
  campaign: Campaign,
  today: Day,
  has_lost_site: Bool,
  postings: List<Posting>,
  rotas: Map<Text, Rota> = Map(),
  taken: Map<Text, List<Span>> = Map(),
  rivals: Map<Text, List<Span>> = Map(),
}

spec fn Search.is_live(self, state: State) -> Bool {
  state.campaigns.row(@id) == @campaign and not @campaign.is_canceled
}

spec fn Search.may_sell(self, days: Span) -> Bool {
  max(@campaign.terms.start, @today + 1) <= days.from and days.until <= @campaign.terms.deadline()
}

spec fn Search.wants(self, district: Str) -> Bool {
  @campaign.terms.wants.any(want => want.district == district)
}

// A way to reach more people, and what one day of it costs and reaches.
data Offer { remedy: Remedy, rate: Int, audience: DailyAudience }
type Remedy = extra_days(at: Int) | replacement(id: Text, site: Site)

// A district's audience is made up in that district if it can be, and otherwise in the campaign's
// others. Replacements go up and come down within `window`.
fn Search.run(edit self, edit state: State, window: Span) {
  proved require state.campaigns.row(@id) == @campaign and @may_sell(window)
  claim state.is_replan_of(old state, @today)

  districts = @campaign.terms.wants.map(want => Text(want.district))
  for district in districts {
    local = @postings.filter(posting => posting.place.district == district)
    @make_up(edit state, [district], min(@campaign.audience(local).missing, @missing()), window)
  }

  if districts.size > 1 { @make_up(edit state, districts, @missing(), window) }
}

fn Search.missing(self) -> Int { @campaign.audience(@postings).missing }

fn Search.make_up(edit self, edit state: State, districts: [Text], missing: Int, window: Span) {
  proved require missing == 0 or @is_live(state)
  proved require @may_sell(window) and every district in districts { @wants(district) }
  claim state.is_replan_of(old state, @today)

  if missing == 0 { return }
  @load_rotas(state, districts)
  offers = @offers(state, districts)
  if @has_lost_site and @replace_with_one_site(edit state, offers, missing, window) { return }

  // The best value comes first, even if one day of it is far more than is missing.
  var left = missing
  for offer in offers.sorted_by(
    each => (F64(each.rate) / F64(each.audience), each.remedy is :replacement(_, _), -each.audience)
  ) {
    days = days_to_reach(left, offer.audience)
    added = match offer.remedy {
      :extra_days(at) => @extend(edit state, at, days)
      :replacement(id, site) => {
        start = @best_start(state, id, site, days, window) else continue
        @replace(edit state, id, site, start)
        start.run.sold.size()
      }
    }

    left -= added * offer.audience
    if left <= 0 { return }
  }
}

fn Search.offers(self, state: State, districts: [Text]) -> List<Offer> {
  claim every offer in result {
    if offer.remedy is :replacement(_, site) { districts.has(site.place.district) }
  }

  var offers = List<Offer>()
  for at, posting in @postings {
    if districts.has(posting.place.district) {
      offers.push(Offer { remedy: :extra_days(at), rate: posting.rate, audience: posting.audience })
    }
  }

  for district in districts {
    for (id, site) in state.sites_in(district) {
      offers.push(Offer {
        remedy: :replacement(id, site),
        rate: site.rate,
        audience: site.audience,
      })
    }
  }

  offers
}

// The first choice for a lost site is the cheapest single one that makes it all up within the
// budget.
fn Search.replace_with_one_site(
  edit self,
  edit state: State,
  offers: [Offer],
  missing: Int,
  window: Span,
) -> Bool {
  proved require @is_live(state) and @may_sell(window)
  proved require every offer in offers {
    if offer.remedy is :replacement(_, site) { @wants(site.place.district) }
  }

  claim state.is_replan_of(old state, @today)

  unspent = @campaign.terms.budget - @campaign.bill(@postings, @today).price
  possible = offers.filter(offer => {
    days = days_to_reach(missing, offer.audience)
    days <= window.size() and days * offer.rate <= unspent
  })

  for offer in possible.sorted_by(
    each => (days_to_reach(missing, each.audience) * each.rate, -each.audience)
  ) {
    :replacement(id, site) = offer.remedy else continue
    days = days_to_reach(missing, offer.audience)
    start = @best_start(state, id, site, days, window) else continue
    if start.run.sold.size() < days { continue }
    @replace(edit state, id, site, start)
    return true
  }

  false
}

// The fewest days on a board that reach `missing` people.
fn days_to_reach(missing: Int, audience: DailyAudience) -> Int {
  require missing > 0
  claim (result - 1) * audience < missing <= result * audience

  missing.ceil_div(audience)
}

fn Search.best_start(
  edit self,
  state: State,
  id: Str,
  site: Site,
  days: Int,
  window: Span,
) -> Start? {
  (terms, today, district) = (@campaign.terms, @today, site.place.district)

  // A search that finds nothing tries every site, so each is ruled out by the fewest reads.
  var busy = diary.crowded_days(@postings, site.place, terms.spacing)
  if diary.best_start(busy, @rota(district), days, window) is none { return none }

  busy += @taken.get_or_insert_by(id, () => diary.taken_days(state, id, today))
  if diary.best_start(busy, @rota(district), days, window) is none { return none }

  busy += @rivals.get_or_insert_by(id, () => diary.rival_days(state, id, terms.brand, today))
  diary.best_start(busy, @rota(district), days, window)
}

fn Search.replace(edit self, edit state: State, id: Str, site: Site, start: Start) {
  proved require @is_live(state) and @may_sell(start.run.sold) and @wants(site.place.district)
  claim state.is_replan_of(old state, @today)

  posting = Posting { ..start.posting(@campaign.terms.brand, id, site), is_replacement: true }
  state.add_posting(@id, posting)
  @postings.push(posting)
  @refresh(state, id, [start.paste.day, start.run.cover.day])
}

// Keeps a poster up for as many as it can of `days` more, and returns how many that is.
fn Search.extend(edit self, edit state: State, at: Int, days: Int) -> Int {
  proved require @is_live(state)
  claim state.is_replan_of(old state, @today)

  key: PostingKey = (@id, at + 1)
  (terms, posting) = (@campaign.terms, state.posting(key))
  is_running = posting.is_open() and @today < posting.sold.until
  if not is_running { return 0 }

  busy = diary.busy_days(state, posting.site, terms.brand, @today, except: key)
    + diary.crowded_days(@postings, posting.place, terms.spacing)
  wanted = Span {
    from: posting.sold.until,
    until: min(posting.sold.until + days, terms.deadline()),
  }

  rota = @rota(posting.place.district).with_visit(posting.cover)
  run = diary.longest_run(busy, rota, wanted) else return 0

  sold = Span { from: posting.sold.from, until: run.sold.until }
  @postings[at] = Posting { ..posting, sold, cover: run.cover }
  state.postings.put(key, @postings[at])
  @refresh(state, posting.site, [posting.cover.day, run.cover.day])
  run.sold.size()
}

fn Search.load_rotas(edit self, state: State, districts: [Text]) {
  days = Span { from: max(@campaign.terms.start, @today + 1), until: @campaign.terms.deadline() }
  for district in districts {
    if not @rotas.has(district) { @rotas[district] = Rota(state, district, days) }
  }
}

fn Search.rota(self, district: Str) -> read Rota {
  @rotas.get(district) else panic("make_up loads its districts' rotas")
}

// A brand isn't its own rival, so only this site's days have changed. But districts can share a
// crew, so a job in one can change the rota of another.
fn Search.refresh(edit self, state: State, site: Str, changed: [Day]) {
  _ = @taken.swap_remove(site)
  for _, edit rota in @rotas {
    for day in changed { rota.look_up(state, day) }
  }
}
