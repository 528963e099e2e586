// The stored data, and the rules that every change to it has to follow.
import server/saved_state { Tx }
import server/store
import ./brand { Brand }
import ./campaign { Audience, Campaign }
import ./crew { Crew }
import ./days { Day, Span }
import ./outage { Outages }
import ./posting { Posting, Visit }
import ./rules/rules
import ./site { Code, Site }

// Two boards that can be seen together. It's stored under both (a, b) and (b, a).
pub data Sightline {}

pub data SiteIndexes { district: store.Index<Text> }

pub SiteIndexes is store.Indexes<Text, Site> {
  fn add_keys(edit self, _id: Text, site: Site) { @district.add(site.place.district) }
}

pub data CrewIndexes { district: store.Index<Text> }

pub CrewIndexes is store.Indexes<Text, Crew> {
  fn add_keys(edit self, _id: Text, crew: Crew) {
    for district in crew.districts { @district.add(district) }
  }
}

pub data CampaignIndexes { buyer: store.Index<Text>, brand: store.Index<Text> }

pub CampaignIndexes is store.Indexes<Text, Campaign> {
  fn add_keys(edit self, _id: Text, campaign: Campaign) {
    @buyer.add(campaign.buyer)
    @brand.add(campaign.terms.brand)
  }
}

// A campaign's id, and a number from 1 up.
pub type PostingKey = (Text, Int)

pub data PostingIndexes {
  site: store.Index<Text>,
  open: store.Index<Text>,         // by site
  jobs: store.Index<(Text, Int)>,  // by the crew and the day of each visit that's still to be made
  unpasted: store.Index<Int>,      // by the day after the last that each could be pasted
}

pub PostingIndexes is store.Indexes<PostingKey, Posting> {
  fn add_keys(edit self, _key: PostingKey, posting: Posting) {
    @site.add(posting.site)
    if posting.is_open() { @open.add(posting.site) }
    if posting.stage is :booked { @jobs.add((posting.paste.crew, posting.paste.day)) }
    if posting.is_open() { @jobs.add((posting.cover.crew, posting.cover.day)) }
    if posting.stage is :booked { @unpasted.add(posting.sold.until) }
  }
}

pub type State {
  pub sites: store.Table<Text, Site, store.InMemory, SiteIndexes> = store.Table(),
  pub sightlines: store.Table<(Text, Text), Sightline> = store.Table(),
  pub losses: store.Table<(Text, Text), Span> = store.Table(),  // by site and id
  pub categories: store.Table<Text, Code> = store.Table(),      // by brand
  pub crews: store.Table<Text, Crew, store.InMemory, CrewIndexes> = store.Table(),
  pub campaigns: store.Table<Text, Campaign, store.InMemory, CampaignIndexes> = store.Table(),
  pub postings: store.Table<PostingKey, Posting, store.InMemory, PostingIndexes> = store.Table(),
  pub outages: Outages = store.Table(),
}

pub State is store.Tables

pub const database = saved_state.Database<State>.new()

pub fn State.sites_in(self, district: Str) -> List<(Text, Site)> {
  claim every found in result { found.1.place.district == district }

  @sites.all_with_key(it => it.district, district).to_list()
}

pub fn State.in_sight_of(self, site: Str) -> List<Text> {
  claim every other: Text {
    if @sightlines.has((site, other)) { result.has(other) }
  }

  @sightlines.all().under(site).keys().map(((_, other)) => other)
}

pub fn State.lost_days(self, site: Str) -> List<Span> { @losses.all().under(site).values() }

pub fn State.outage_days(self, site: Str) -> List<Span> { outage.on_site(@outages, site) }

// This and `posting` are for a key that came from the stored data.
pub fn State.campaign(self, id: Str) -> Campaign {
  @campaigns.get(id) else panic("campaigns are never removed")
}

pub fn State.posting(self, key: PostingKey) -> Posting {
  @postings.get(key) else panic("postings are never removed")
}

// This is for the brand of a campaign or a posting.
pub fn State.brand(self, name: Code) -> Brand {
  Brand { name, category: @categories.get(name) else panic("a campaign's brand has a category") }
}

// A brand that had no category would count as everyone's rival, so adding a brand makes no rivals.
pub spec fn State.may_be_rivals(self, a: Str, b: Str) -> Bool {
  a != b and match (@categories.row(a), @categories.row(b)) {
    (some(one), some(other)) => one == other
    else => true
  }
}

pub fn State.are_rivals(self, a: Code, b: Code) -> Bool {
  claim result == @may_be_rivals(a, b)

  @brand(a).competes_with(@brand(b))
}

// The postings that are up on a board, or are booked to go up on it.
pub fn State.open_on(self, site: Str) -> List<(PostingKey, Posting)> {
  claim every key: PostingKey {
    if @postings.row(key) is some(posting) and posting.site == site and posting.is_open() {
      result.has((key, posting))
    }
  }

  @postings.all_with_key(it => it.open, site).to_list()
}

// Drops each poster whose days have all gone by without its being pasted. Until then it takes up a
// board, a view and a crew's job, so call this before looking for any of those.
pub fn State.drop_lapsed(edit self, today: Day) {
  claim @is_replan_of(old self, today)
  claim @shows_same_postings(old self, today)

  for key in @postings.all_by(it => it.unpasted).through(today).keys() { _ = @catch_up(key, today) }
}

// Gives up the days that have gone by on a board without their posters' being pasted.
pub fn State.catch_up_site(edit self, site: Str, today: Day) {
  claim @is_replan_of(old self, today)

  for key in @postings.all_with_key(it => it.open, site).keys() { _ = @catch_up(key, today) }
}

// The same for one posting, which it returns.
pub fn State.catch_up(edit self, key: PostingKey, today: Day) -> Posting {
  stored = @posting(key)
  current = stored.as_of(today)
  if current != stored { @postings.put(key, current) }
  current
}

pub fn State.postings_of(self, campaign_id: Str) -> List<Posting> {
  claim result.size == @postings.count_under(campaign_id)
  claim every key: PostingKey {
    if key.0 == campaign_id and @postings.row(key) is some(posting) { result.has(posting) }
  }

  claim every posting in result {
    any key: PostingKey { key.0 == campaign_id and @postings.row(key) == posting }
  }

  @postings.all().under(campaign_id).values()
}

pub fn State.postings_as_of(self, campaign_id: Str, today: Day) -> List<Posting> {
  @postings_of(campaign_id).map(posting => posting.as_of(today))
}

pub fn State.audience_as_of(self, campaign_id: Str, today: Day) -> Audience {
  @campaign(campaign_id).audience(@postings_as_of(campaign_id, today), @outages)
}

pub fn State.add_posting(edit self, campaign_id: Str, take posting: Posting) {
  @postings.insert((campaign_id, @postings.count_under(campaign_id) + 1), posting)
}

pub fn State.jobs_booked(self, visit: Visit) -> Int {
  @postings.count_by(it => it.jobs, (visit.crew, visit.day))
}

// No two rivals' posters are up on boards that are in sight of each other. A poster is up from when
// it's pasted until it's covered, whether or not its days are over.
pub spec fn State.has_rivals_apart(self) -> Bool {
  (every a: Text, b: Text { @sightlines.has((a, b)) == @sightlines.has((b, a)) })
    and every one: PostingKey, other: PostingKey {
      if @postings.row(one) is some(x) and @postings.row(other) is some(y) {
        not (x.stage is :up(_)
          and y.stage is :up(_)
          and @sightlines.has((x.site, y.site))
          and @may_be_rivals(x.brand, y.brand))
      }
    }
}

pub proof fn new_state_has_rivals_apart() { claim State {}.has_rivals_apart() }

// No poster is up on top of another, so two buyers never pay for the same view.
pub spec fn State.has_one_poster_a_board(self) -> Bool {
  every one: PostingKey, other: PostingKey {
    if @postings.row(one) is some(x) and @postings.row(other) is some(y) {
      one == other or not (x.stage is :up(_) and y.stage is :up(_) and x.site == y.site)
    }
  }
}

pub proof fn new_state_has_one_poster_a_board() { claim State {}.has_one_poster_a_board() }

// Since `before`, plans may have changed, but no poster has gone up, come down or become another.
pub spec fn State.has_same_posters(self, before: State) -> Bool {
  every key: PostingKey {
    match (before.postings.row(key), @postings.row(key)) {
      (some(was), some(new)) => rules.is_same_poster(was, new)
        and (new.stage == was.stage or (was.stage is :booked and new.stage is :dropped))
      (none, some(new)) => new.stage is :booked | :dropped
      (was, none) => was is none
    }
  }
}

// The same, and whatever has been sold since `before` can be delivered, within its campaign's
// terms. Each new posting is a replacement, unless its campaign is the one that's being booked.
pub spec fn State.sells_fairly(self, before: State, today: Day, booking: Str?) -> Bool {
  @has_same_posters(before) and every key: PostingKey {
    if @postings.row(key) is some(new) {
      was = before.postings.row(key)
      rules.keeps_to_terms(@campaigns.row(key.0), was, new, today)
        and rules.still_agrees_with_reports(was, new)
        and (was is not none or new.is_replacement == (booking != key.0))
    }
  }
}

// What any change to campaigns that are already booked keeps to, unless it's a crew's report.
pub spec fn State.is_replan_of(self, before: State, today: Day) -> Bool {
  @sells_fairly(before, today, booking: none)
}

// Buyers are shown each posting just as they would have been in `before`.
pub spec fn State.shows_same_postings(self, before: State, today: Day) -> Bool {
  every key: PostingKey {
    @postings.row(key)?.as_of(today) == before.postings.row(key)?.as_of(today)
  }
}

// Since `before`, posters have been pasted or covered, and nothing else has happened.
spec fn State.has_only_reports(self, before: State) -> Bool {
  identical(self, State { ..before, postings: @postings }) and every key: PostingKey {
    match (before.postings.row(key)?.stage, @postings.row(key)?.stage) {
      (some(:booked), some(:up(_))) | (some(:up(_)), some(:covered(_, _))) => true
      else => @postings.row(key) == before.postings.row(key)
    }
  }
}

pub State is saved_state.Stored {
  keeps_members = true

  // This runs after every change, whichever route made it. If a rule is broken, nothing is saved.
  // A `guard_rule` is only checked, and a `keeps_rule` is also proved for every route.
  fn rules(before: State, after: State, edit tx: Tx) {
    // A new table won't compile until it's listed here. See whether it needs a rule.
    State {
      sites,
      crews,
      sightlines: _,
      losses: _,
      categories: _,
      campaigns: _,
      postings: _,
      outages: _,
    } = after

    change = rules.Change { before, after, today: days.today(tx.now) }

    // ## Posters

    kept_record = tx.keeps_rule("a poster's record is never rewritten", change.keeps_records())
    proved require kept_record

    kept_the_past = tx.keeps_rule("nothing is backdated", change.backdates_nothing())
    proved require kept_the_past

    tx.guard_rule("a board has one poster at a time", change.has_one_poster_at_a_time())

    // ## Brands

    tx.guard_rule("rivals are never in sight of each other", change.keeps_rivals_apart())

    kept_category =
      tx.keeps_rule("a campaign's brand has a category", change.gives_brands_a_category())
    proved require kept_category

    kept_bookings = tx.keeps_rule(
      "correcting a category changes no campaign",
      change.correction_keeps_campaigns(),
    )
    proved require kept_bookings

    // ## Losses and outages

    tx.guard_rule("a lost day is never sold", change.sells_no_lost_day())
    tx.guard_rule("only extra days run through an outage", change.sells_around_outages())
    tx.guard_rule("an outage takes no day from a buyer", change.outage_takes_no_day())
    tx.guard_rule(
      "withdrawing an outage takes only days that are spare",
      change.withdrawal_takes_spare_days(),
    )

    // ## Crews

    tx.guard_rule("a crew is booked only for what it can do", change.fits_crews())

    // ## Campaigns

    tx.guard_rule("a new campaign gets what was asked for", change.fills_new_campaigns())

    kept_within_terms =
      tx.keeps_rule("a day is sold only within a campaign's terms", change.sells_within_terms())
    proved require kept_within_terms

    kept_promise = tx.keeps_rule("the promised audience never changes", change.keeps_promises())
    proved require kept_promise

    kept_days_up =
      tx.keeps_rule("a day that a poster missed isn't counted", change.counts_no_missed_day())
    proved require kept_days_up

    kept_terms =
      tx.keeps_rule("a campaign's budget and other terms never change", change.has_same_terms())
    proved require kept_terms

    kept_stopped = tx.keeps_rule(
      "a canceled campaign stops at once, and for good",
      change.stops_canceled_campaigns(),
    )
    proved require kept_stopped

    tx.guard_rule("a campaign's boards are spaced as was asked", change.keeps_spacing())

    // ## Sites

    tx.guard_rule("a posting has its site's place and figures", change.agrees_with_sites())
    tx.guard_rule("a sightline goes both ways", change.has_mutual_sightlines())

    // ## Quotas, which keep the search for a campaign's boards short

    tx.guard_rule(
      "there are at most 20,000 sites",
      sites.size() <= 20_000,
      message: "The agency has too many sites.",
    )
    tx.guard_rule(
      "there are at most 1,000 crews",
      crews.size() <= 1_000,
      message: "The agency has too many crews.",
    )
    tx.guard_rule(
      "a site has at most 100 sightlines",
      change.has_sightlines_within(100),
      message: "A site has too many sightlines.",
    )

    // ## Facts about the posters that are up, which are proved and never run

    // Only a test that breaks a rule on purpose skips the proof.
    if not tx.skips_proof {
      proved require if before.has_rivals_apart() { after.has_rivals_apart() }
      proved require if before.has_one_poster_a_board() { after.has_one_poster_a_board() }

      // No poster is taken to be up or covered as a side effect of something else.
      proved require after.has_same_posters(before) or after.has_only_reports(before)
    }
  }
}
