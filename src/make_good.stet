// Makes up a campaign's missing audience, with replacement sites or extra days.
import ./boards { Boards, taken_days }
import ./campaign { Campaign }
import ./days { Day, Span }
import ./diary { Diary, Found, Run, Start }
import ./hiding
import ./joining
import ./outage
import ./posting { Posting, Visit }
import ./rota { Rota }
import ./site { Site }
import ./state { PostingKey, State }
import ./stopping
import ./ways { Effect, Offer, Queue, Rank, Way }

// Records a loss, and makes it up to each campaign that it affects. Returns their ids.
pub fn after_loss(
  edit state: State,
  site: Str,
  loss_id: Str,
  lost: Span,
  today: Day,
) -> List<Text> {
  claim state.is_replan_of(old state, today)

  affected = stopping.lose_site(edit state, site, loss_id, lost, today)
  make_all_good(edit state, affected, lost.from, today)
  affected
}

// The same for an outage, which is made good just as a loss from its first day is.
pub fn after_outage(
  edit state: State,
  site: Str,
  outage_id: Str,
  out: Span,
  today: Day,
) -> List<Text> {
  claim state.is_replan_of(old state, today)

  affected = hiding.hide_site(edit state, site, outage_id, out, today)
  make_all_good(edit state, affected, out.from, today)
  affected
}

// What can't be made up is left missing, and this can be called again once more is free.
pub fn make_good(edit state: State, id: Text, today: Day) {
  claim state.is_replan_of(old state, today)

  make_all_good(edit state, [id], none, today)
}

// `lost_from` is the first day of the loss or the outage that led to this, if one did.
fn make_all_good(edit state: State, ids: [Text], lost_from: Day?, today: Day) {
  claim state.is_replan_of(old state, today)

  before = copy state
  first = Round { lost_from, today, has_first_choice: lost_from is not none }
  has_met_longer_way = take_turns(edit state, before, ids, first)
  if not has_met_longer_way { return }

  // Only a buyer who would otherwise be left short may have a way that's longer than is enough.
  short = ids.filter(id => missing_from(state, id, today) > 0)
  if short.is_empty() { return }

  // Such a way may make the others needless, or need their crew, so everything is done again.
  var afresh = copy before
  _ = take_turns(edit afresh, before, ids, Round { ..first, may_run_longer: short })
  is_changed = short.any(id => missing_from(afresh, id, today) != missing_from(state, id, today))

  // But that can take what another buyer needed, so it has to do as well as using what's left over.
  if ids.any(id => missing_from(afresh, id, today) > 0) {
    _ = take_turns(edit state, before, short, Round { lost_from, today, may_run_longer: short })
  }

  if is_changed
      and ids.all(id => missing_from(afresh, id, today) <= missing_from(state, id, today)) {
    state.postings = take afresh.postings
  }
}

fn missing_from(state: State, id: Str, today: Day) -> Int {
  state.campaign(id).audience(state.postings_as_of(id, today), state.outages).missing
}

// What holds for every turn in a round. `may_run_longer` has the ids of campaigns.
data Round {
  lost_from: Day?,
  today: Day,
  has_first_choice: Bool = false,
  may_run_longer: List<Text> = [],
}

// `before` is how things were when the make-good began. Returns whether any campaign met a way that
// would be enough if it ran longer.
fn take_turns(edit state: State, before: State, ids: [Text], first: Round) -> Bool {
  proved require state.is_replan_of(before, first.today)
  claim state.is_replan_of(before, first.today)

  // Joining stretches frees a crew for a campaign that has had its turn, and so can extra days, by
  // moving a cover.
  var boards = Boards(state, first.today), round = copy first, has_met_longer_way = false
  loop {
    covers = ids.map(id => covers_of(state, id))
    var has_moved = false
    for id in ids {
      first_new = before.postings.count_under(id)
      if take_turn(edit state, edit boards, id, first_new, round) { has_met_longer_way = true }
      if joining.join_stretches(edit state, before, id, round.today) { has_moved = true }
    }

    round.has_first_choice = false
    for at, id in ids {
      if covers_of(state, id).first_items(covers[at].size) != covers[at] { has_moved = true }
    }

    if not has_moved { return has_met_longer_way }
  }
}

fn covers_of(state: State, id: Str) -> List<Visit> { state.postings_of(id).map(each => each.cover) }

// The campaign's postings from `first_new` on have been added by this make-good.
fn take_turn(
  edit state: State,
  edit boards: Boards,
  id: Str,
  first_new: Int,
  round: Round,
) -> Bool {
  claim state.is_replan_of(old state, round.today)

  (campaign, today) = (state.campaign(id), round.today)
  if max(campaign.terms.start, today + 1) >= campaign.terms.deadline() { return false }

  state.drop_lapsed(today)
  for key in state.postings.all().under(id).keys() { _ = state.catch_up(key, today) }
  boards.catch_up(state)
  var start = Search {
    id,
    campaign,
    today,
    has_first_choice: round.has_first_choice,
    may_run_longer: round.may_run_longer.has(id),
    postings: state.postings_of(id),
    first_new,
  }

  for at in 0..start.postings.size { start.note_site(at) }
  var thrifty = copy start, other_state = copy state
  thrifty.attempt(edit state, edit boards, round.lost_from)
  if thrifty.missing(state) == 0 or thrifty.begun.is_empty() { return thrifty.has_met_longer_way }

  // A cheap way may have used the crew or the spacing that a larger one needed, and nobody is left
  // short to save money.
  var other = Search { ..start, is_thrifty: false }
  other.attempt(edit other_state, edit boards, round.lost_from)
  if other.missing(other_state) < thrifty.missing(state) {
    state.postings = take other_state.postings
  }

  thrifty.has_met_longer_way or other.has_met_longer_way
}

// One attempt at a make-good. One that isn't thrifty goes by `take_by_value`.
// `postings` is kept the same as the campaign's rows. `rotas`, by district, and `rivals`, by site,
// are filled as they're needed, since a search may come back to each of them several times.
type Search {
  id: Text,
  campaign: Campaign,
  today: Day,
  has_first_choice: Bool,
  may_run_longer: Bool,
  postings: List<Posting>,
  first_new: Int,
  is_thrifty: Bool = true,
  has_met_longer_way: Bool = false,
  begun: Set<Text> = Set(),  // the districts for which ways have been taken one at a time
  on_site: Map<Text, List<Int>> = Map(),  // where each site's are in `postings`
  rotas: Map<Text, Rota> = Map(),
  rivals: Map<Text, List<Span>> = Map(),
}

spec fn Search.is_live(self, state: State) -> Bool {
  state.campaigns.row(@id) == @campaign and not @campaign.is_canceled
}

spec fn Search.may_sell(self, days: Span) -> Bool {
  max(@campaign.terms.start, @today + 1) <= days.from and days.until <= @campaign.terms.deadline()
}

spec fn Search.wants(self, district: Str) -> Bool {
  @campaign.terms.wants.any(want => want.district == district)
}

spec fn Search.may_take(self, offer: Offer) -> Bool {
  if offer.remedy is :replacement(_, site) { @wants(site.place.district) } else { true }
}

fn Search.attempt(edit self, edit state: State, edit boards: Boards, lost_from: Day?) {
  proved require state.campaigns.row(@id) == @campaign
  proved require max(@campaign.terms.start, @today + 1) < @campaign.terms.deadline()
  claim state.is_replan_of(old state, @today)

  (earliest, deadline) = (max(@campaign.terms.start, @today + 1), @campaign.terms.deadline())

  // Replacements begin with the loss if they can, and otherwise run before it.
  if lost_from is some(from) and earliest < from < deadline {
    @run(edit state, edit boards, Span { from, until: deadline })
  }

  // `take_by_value` gives a site one stretch of days at a time, and it may be free for several.
  loop {
    before = @missing(state)
    @run(edit state, edit boards, Span { from: earliest, until: deadline })
    if @is_thrifty or @missing(state) == before { break }
  }
}

// A district's audience is made up in that district if it can be, and otherwise in the campaign's
// others. Replacements go up and come down within `window`.
fn Search.run(edit self, edit state: State, edit boards: Boards, window: Span) {
  proved require state.campaigns.row(@id) == @campaign and @may_sell(window)
  claim state.is_replan_of(old state, @today)

  districts = @campaign.terms.wants_by_name().map(want => Text(want.district))
  for district in districts {
    local = @postings.filter(posting => posting.place.district == district)
    @make_up(
      edit state,
      edit boards,
      [district],
      min(@campaign.audience(local, state.outages).missing, @missing(state)),
      window,
    )
  }

  if districts.size > 1 {
    @make_up(edit state, edit boards, districts, @missing(state), window)
  }
}

fn Search.missing(self, state: State) -> Int {
  @campaign.audience(@postings, state.outages).missing
}

fn Search.make_up(
  edit self,
  edit state: State,
  edit boards: Boards,
  districts: [Text],
  missing: Int,
  window: Span,
) {
  proved require missing == 0 or @is_live(state)
  proved require @may_sell(window) and every district in districts { @wants(district) }
  claim state.is_replan_of(old state, @today)

  if missing == 0 { return }
  @load_rotas(state, districts)
  var offers = @offers(state, districts)
  if not @is_thrifty {
    return @take_by_value(edit state, edit boards, offers, missing, window)
  }

  is_first = @has_first_choice and not districts.any(district => @begun.has(district))
  if is_first and @take_single_way(edit state, edit boards, offers, missing, window) { return }

  var queue = Queue(offers, missing), left = missing
  loop {
    invariant @is_live(state) and every offer in offers { @may_take(offer) }

    best = queue.cheapest(offers, left, offer => @find_way(state, edit boards, offer, left, window))
      else return
    effect = @take_way(edit state, edit boards, offers[best.at], left, window)
    @begun.extend(districts)
    left -= best.people
    if left == 0 { return }

    queue.update(offers, offers[best.at], effect, left, @campaign.terms.spacing)
    if best.is_replacement {
      posting = @postings[@postings.size - 1]
      offers.push(ways.extra_days(@postings.size - 1, posting))
      has_outage_ahead = state.outage_days(posting.site).any(out => out.from >= posting.sold.until)
      queue.add_replacement(offers, has_outage_ahead, left)
    }
  }
}

// Goes through the offers once, by audience for the money, so that a large board isn't passed over.
// As soon as one would be enough, it ends with the cheapest that is.
fn Search.take_by_value(
  edit self,
  edit state: State,
  edit boards: Boards,
  offers: [Offer],
  missing: Int,
  window: Span,
) {
  proved require @is_live(state) and @may_sell(window)
  proved require every offer in offers { @may_take(offer) }
  claim state.is_replan_of(old state, @today)

  if @take_single_way(edit state, edit boards, offers, missing, window) { return }
  var ranks = List.filled_by(offers.size, at => offers[at].rank(at, 1, offers[at].audience))
  ranks.sort_with((a, b) => a.is_before(b))
  var left = missing
  for rank in ranks {
    offer = offers[rank.at]
    way = @find_way(state, edit boards, offer, left, window) else continue
    if way.days * offer.audience >= left { break }
    _ = @take_way(edit state, edit boards, offer, left, window)
    left -= way.days * offer.audience
  }

  if left < missing {
    _ = @take_single_way(edit state, edit boards, offers, left, window)
  }
}

fn Search.offers(self, state: State, districts: [Text]) -> List<Offer> {
  claim every offer in result {
    if offer.remedy is :replacement(_, site) { districts.has(site.place.district) }
  }

  var offers = List<Offer>()
  for at, posting in @postings {
    if districts.has(posting.place.district) { offers.push(ways.extra_days(at, posting)) }
  }

  for district in districts {
    for (id, site) in state.sites_in(district) { offers.push(ways.replacement(id, site)) }
  }

  offers
}

// Takes the cheapest single way that makes it all up. In a thrifty search that's the first choice,
// which has to be in proportion.
fn Search.take_single_way(
  edit self,
  edit state: State,
  edit boards: Boards,
  offers: [Offer],
  missing: Int,
  window: Span,
) -> Bool {
  proved require @is_live(state) and @may_sell(window)
  proved require every offer in offers { @may_take(offer) }
  claim state.is_replan_of(old state, @today)

  unspent = @campaign.terms.budget - @campaign.bill(@postings, state.outages, @today).price
  var ranks = List<Rank>()
  for at, offer in offers {
    days = offer.days_to_reach(missing)
    if not @is_thrifty or offer.is_in_proportion(days, missing, unspent) {
      ranks.push(offer.rank(at, days, missing))
    }
  }

  // A way that runs longer than is enough costs more than its place here says.
  ranks.sort_with((a, b) => a.is_before(b))
  var best: Rank? = none
  for rank in ranks {
    if ways.earlier(rank, best) != rank { break }
    offer = offers[rank.at]
    way = @find_way(state, edit boards, offer, missing, window) else continue
    if way.days < way.enough { continue }
    if not @is_thrifty or offer.is_in_proportion(way.days, missing, unspent) {
      best = ways.earlier(offer.rank(rank.at, way.days, missing), best)
    }
  }

  chosen = best else return false
  _ = @take_way(edit state, edit boards, offers[chosen.at], missing, window)
  true
}

// A way runs for the fewest days that are enough, or longer if it must and may, or else for as many
// as it can have.
fn Search.find_way(
  edit self,
  state: State,
  edit boards: Boards,
  offer: Offer,
  missing: Int,
  window: Span,
) -> Way? {
  enough = offer.days_to_reach(missing)
  match offer.remedy {
    :extra_days(at) => {
      run = try @extra_run(state, edit boards, at, enough)
      days = outage.count_clear(state.outages, @postings[at].site, run.sold)
      Way { days, enough, visits: [run.cover.day] }
    }
    :replacement(id, site) => {
      Start { paste, run } = try @best_start(state, edit boards, id, site, enough, window)
      Way { days: run.sold.size(), enough, visits: [paste.day, run.cover.day] }
    }
  }
}

fn Search.take_way(
  edit self,
  edit state: State,
  edit boards: Boards,
  offer: Offer,
  missing: Int,
  window: Span,
) -> Effect {
  proved require @is_live(state) and @may_sell(window) and @may_take(offer)
  claim state.is_replan_of(old state, @today)

  days = offer.days_to_reach(missing)
  match offer.remedy {
    :extra_days(at) => @extend(edit state, edit boards, at, days)
    :replacement(id, site) => {
      start = @best_start(state, edit boards, id, site, days, window)
        else panic("only an open way is taken")
      @replace(edit state, id, site, start)
    }
  }
}

fn Search.best_start(
  edit self,
  state: State,
  edit boards: Boards,
  id: Str,
  site: Site,
  days: Int,
  window: Span,
) -> Start? {
  (district, seams) = (site.place.district, @seams(id, site.audience, site.rate))

  // A search that finds nothing tries every site, so each is ruled out by the least work.
  // An attempt changes only the boards that its campaign has, so `boards` is right about the rest.
  var busy = if @on_site.has(id) { taken_days(state, id, @today) } else { boards.days_taken(id) }
  var out = state.outage_days(id)
  if Diary { busy, out, seams }.best_start(@rota(district), days, window).is_nothing() {
    return none
  }

  out += diary.crowded_days(@postings, site.place, @campaign.terms.spacing)
  if Diary { busy, out, seams }.best_start(@rota(district), days, window).is_nothing() {
    return none
  }

  busy += @rival_days(state, edit boards, id)
  found = Diary { busy, out, seams }.best_start(@rota(district), days, window)
  @choose(found)
}

fn Search.choose<T>(edit self, take found: Found<T>) -> T? {
  if found.longer is none { return found.usual }
  if @may_run_longer { return found.longer }
  @has_met_longer_way = true
  found.usual
}

fn Search.note_site(edit self, at: Int) { @on_site.get_or_insert(@postings[at].site, []).push(at) }

// The pastes of the postings that a stretch with those figures could be joined to.
fn Search.seams(self, site: Str, audience: Int, rate: Int) -> List<Visit> {
  own = @on_site.get(site) else return []
  own
    .filter(
      at => at >= @first_new and (@postings[at].audience, @postings[at].rate) == (audience, rate)
    )
    .map(at => @postings[at].paste)
}

// Leaves out the rivals that are gone before a poster could go up, or come after it's covered. To
// keep them all for every site could take more memory than a request has.
fn Search.rival_days(edit self, state: State, edit boards: Boards, site: Str) -> List<Span> {
  if not @rivals.has(site) {
    terms = @campaign.terms
    in_use = Span { from: terms.start, until: terms.deadline() + diary.max_cover_wait }
    all = boards.rival_days(site, state.brand(terms.brand))
    @rivals[site] = all.filter(days => days.overlaps(in_use))
  }

  @rivals[site]
}

fn Search.replace(edit self, edit state: State, id: Str, site: Site, start: Start) -> Effect {
  proved require @is_live(state) and @may_sell(start.run.sold) and @wants(site.place.district)
  claim state.is_replan_of(old state, @today)

  posting = Posting { ..start.posting(@campaign.terms.brand, id, site), is_replacement: true }
  state.add_posting(@id, posting)
  @postings.push(posting)
  @note_site(@postings.size - 1)
  @refresh(state, [start.paste.day, start.run.cover.day])
}

// The run that gives a poster `days` more, or comes closest.
fn Search.extra_run(edit self, state: State, edit boards: Boards, at: Int, days: Int) -> Run? {
  key: PostingKey = (@id, at + 1)
  (terms, posting) = (@campaign.terms, state.posting(key))
  is_running = posting.is_open() and @today < posting.sold.until
  if not is_running { return none }

  busy = taken_days(state, posting.site, @today, except: key)
    + @rival_days(state, edit boards, posting.site)
  crowded = diary.crowded_days(@postings, posting.place, terms.spacing)
  rota = @rota(posting.place.district).with_visit(posting.cover)
  from = posting.sold.until
  window = Span { from, until: min(terms.deadline(), diary.free_until(crowded, from)) }
  out = state.outage_days(posting.site)
  seams = @seams(posting.site, posting.audience, posting.rate)
  @choose(Diary { busy, out, seams }.extra_run(rota, days, window))
}

fn Search.extend(edit self, edit state: State, edit boards: Boards, at: Int, days: Int) -> Effect {
  proved require @is_live(state)
  claim state.is_replan_of(old state, @today)

  key: PostingKey = (@id, at + 1)
  posting = state.posting(key)
  run = @extra_run(state, edit boards, at, days) else panic("only an open way is taken")
  sold = Span { from: posting.sold.from, until: run.sold.until }
  @postings[at] = Posting { ..posting, sold, cover: run.cover }
  state.postings.put(key, @postings[at])
  @refresh(state, [posting.cover.day, run.cover.day])
}

fn Search.load_rotas(edit self, state: State, districts: [Text]) {
  days = Span { from: max(@campaign.terms.start, @today + 1), until: @campaign.terms.deadline() }
  for district in districts {
    if not @rotas.has(district) {
      @rotas[district] = Rota(state, district, [diary.visit_days(days)])
    }
  }
}

fn Search.rota(self, district: Str) -> read Rota {
  @rotas.get(district) else panic("make_up loads its districts' rotas")
}

// Districts can share a crew, so a job in one can change the rota of another.
fn Search.refresh(edit self, state: State, changed: [Day]) -> Effect {
  var effect = Effect {}
  for _, edit rota in @rotas {
    for day in changed {
      had_crew = rota.visit_on(day) is not none
      rota.refresh(state, day)
      has_crew = rota.visit_on(day) is not none
      if had_crew and not has_crew { effect.filled.push_unique(day) }
      if has_crew and not had_crew { effect.has_freed_crew = true }
    }
  }

  effect
}
