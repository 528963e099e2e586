// Finds the way that an offer has for a draft, around the boards' other posters and the crews.
import ./boards { Boards, taken_days }
import ./days { Day, Span }
import ./diary { Diary, Found, Run, Start }
import ./draft { Draft, Turn }
import ./outage
import ./site { Site }
import ./state { State }
import ./ways { Effect, Offer, Way }

// One of these serves every turn in a pass. What it remembers is about other campaigns' posters, so
// it holds whichever of a turn's attempts is kept.
pub type Finder {
  boards: Boards,
  rivals: Map<Text, List<Span>> = Map(),  // by site, for the campaign whose turn it is
  may_run_longer: List<Text>,             // the campaigns that may have a longer way
  pub readonly has_withheld_longer_way: Bool = false,
}

pub fn Finder.new(state: State, today: Day, may_run_longer: [Text]) -> Finder {
  Finder { boards: Boards(state, today), may_run_longer }
}

// Returns the draft that the turn's attempts start from.
pub fn Finder.begin_turn(edit self, state: State, turn: Turn) -> Draft {
  claim identical(result.state, state) and result.turn == turn

  @boards.catch_up(state)
  @rivals.clear()
  Draft(state, turn)
}

// A way runs for the fewest days that are enough, or longer if it must and may, or else for as many
// as it can have.
pub fn Finder.find_way(edit self, draft: Draft, offer: Offer, missing: Int, window: Span) -> Way? {
  enough = offer.days_to_reach(missing)
  match offer.remedy {
    :extra_days(at) => {
      run = try @extra_run(draft, at, enough)
      days = outage.count_clear(draft.state.outages, draft.postings[at].site, run.sold)
      Way { days, enough, visits: [run.cover.day] }
    }
    :replacement(id, site) => {
      Start { paste, run } = try @best_start(draft, id, site, enough, window)
      Way { days: run.sold.size(), enough, visits: [paste.day, run.cover.day] }
    }
  }
}

// Books the way that `find_way` gives, with the crews that are free now.
pub fn Finder.take_way(
  edit self,
  edit draft: Draft,
  offer: Offer,
  missing: Int,
  window: Span,
) -> Effect {
  proved require draft.is_live() and draft.turn.may_sell(window) and draft.turn.may_take(offer)
  claim draft.is_replan_of(old draft)

  days = offer.days_to_reach(missing)
  match offer.remedy {
    :extra_days(at) => {
      run = @extra_run(draft, at, days) else panic("only an open way is taken")
      draft.extend(at, run)
    }
    :replacement(id, site) => {
      start = @best_start(draft, id, site, days, window) else panic("only an open way is taken")
      draft.add_replacement(id, site, start)
    }
  }
}

fn Finder.choose<T>(edit self, draft: Draft, take found: Found<T>) -> T? {
  if found.longer is none { return found.usual }
  if @may_run_longer.has(draft.turn.id) { return found.longer }
  @has_withheld_longer_way = true
  found.usual
}

fn Finder.extra_run(edit self, draft: Draft, at: Int, days: Int) -> Run? {
  claim if result is some(run) { draft.may_extend(at, run) }

  (key, terms, today) = (draft.key(at), draft.turn.campaign.terms, draft.turn.today)
  posting = draft.state.posting(key)
  is_running = posting.is_open() and today < posting.sold.until
  if not is_running { return none }

  busy =
    taken_days(draft.state, posting.site, today, except: key) + @rival_days(draft, posting.site)
  out = draft.state.outage_days(posting.site)
  seams = draft.seams(posting.site, posting.audience, posting.rate)
  rota = draft.rota(posting.place.district).with_visit(posting.cover)
  crowded = diary.crowded_days(draft.postings, posting.place, terms.spacing)
  from = posting.sold.until
  window = Span { from, until: min(terms.deadline(), diary.free_until(crowded, from)) }
  @choose(draft, Diary { busy, out, seams }.extra_run(rota, days, window))
}

fn Finder.best_start(
  edit self,
  draft: Draft,
  id: Str,
  site: Site,
  days: Int,
  window: Span,
) -> Start? {
  claim if result is some(start) { window.covers(start.run.sold) }

  rota = draft.rota(site.place.district)
  seams = draft.seams(id, site.audience, site.rate)

  // A search that finds nothing tries every site, so each is ruled out by the least work.
  var busy = @days_taken(draft, id), out = draft.state.outage_days(id)
  if Diary { busy, out, seams }.best_start(rota, days, window).is_nothing() { return none }

  out += diary.crowded_days(draft.postings, site.place, draft.turn.campaign.terms.spacing)
  if Diary { busy, out, seams }.best_start(rota, days, window).is_nothing() { return none }

  busy += @rival_days(draft, id)
  @choose(draft, Diary { busy, out, seams }.best_start(rota, days, window))
}

// A draft changes only the boards that its campaign has.
fn Finder.days_taken(edit self, draft: Draft, site: Str) -> List<Span> {
  if draft.has_site(site) { return taken_days(draft.state, site, draft.turn.today) }
  @boards.days_taken(site)
}

// A brand isn't its own rival, so no draft changes these. They leave out the rivals that are gone
// before a poster could go up, or come after it's covered. To keep them all for every site could
// take more memory than a request has.
fn Finder.rival_days(edit self, draft: Draft, site: Str) -> List<Span> {
  if not @rivals.has(site) {
    terms = draft.turn.campaign.terms
    in_use = Span { from: terms.start, until: terms.deadline() + diary.max_cover_wait }
    all = @boards.rival_days(site, draft.state.brand(terms.brand))
    @rivals[site] = all.filter(days => days.overlaps(in_use))
  }

  @rivals[site]
}
