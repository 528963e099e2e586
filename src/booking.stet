// Books a campaign's boards and crews.
import error
import ./campaign { Campaign, Terms }
import ./days { Day, Span }
import ./diary { Rota, Start }
import ./posting { Posting }
import ./selection { BoardCount, Shortage, Want }
import ./site { Site }
import ./state { State }

// A failure can leave some boards booked, so the caller has to discard the State.
pub fn book(edit state: State, id: Str, campaign: Campaign, today: Day) {
  proved require not campaign.is_canceled
  claim if succeeds {
    not (old state).campaigns.has(id) and state.sells_fairly(old state, today, booking: id)
  }

  terms = campaign.terms
  if terms.start <= today {
    fail error.conflict("A campaign can start tomorrow at the earliest.", code: "too_late")
  }

  state.drop_lapsed(today)
  state.campaigns.insert(id, campaign)

  // Boards that each had a crew may not all get one, so the rest are chosen again around those that
  // did. Every round books at least one.
  loop {
    booked = state.postings_of(id)
    wants = terms.wants.filter_map(want => {
      have = booked.count(posting => posting.place.district == want.district)
      Want { district: want.district, boards: try BoardCount.of(want.boards - have) }
    })

    if wants.is_empty() { return }
    chosen = choose(state, terms, wants, booked, today)
    for want in wants.sorted_by(want => state.crews.count_by(it => it.district, want.district)) {
      in_district = chosen.filter(each => each.site.place.district == want.district)
      book_crews(edit state, id, terms, want.district, in_district)
    }
  }
}

// A site that the campaign could have, and on how many different days it could start.
data Opening { id: Text, site: Site, busy: List<Span>, out: List<Span>, start_count: Int }

fn rota_for(state: State, terms: Terms, district: Str) -> Rota {
  until = terms.start + terms.stagger_days + terms.run_days()
  Rota(state, district, Span { from: terms.start, until })
}

// The ways to give a board its whole run, earliest first. `out` is its outages, in which a poster
// may only await its cover.
fn starts(terms: Terms, busy: [Span], out: [Span], rota: Rota) -> List<Start> {
  claim every start in result {
    terms.start <= start.run.sold.from <= terms.start + terms.stagger_days
      and start.run.sold.size() == terms.run_days()
  }

  var found = List<Start>()
  for day in terms.start..=(terms.start + terms.stagger_days) {
    wanted = Span { from: day, until: day + terms.run_days() }
    if out.any(days => days.overlaps(wanted)) { continue }
    paste = rota.visit_on(day) else continue
    run = diary.longest_run(busy, rota, wanted) else continue
    if run.sold == wanted { found.push(Start { paste, run }) }
  }

  found
}

fn choose(
  state: State,
  terms: Terms,
  wants: [Want],
  booked: [Posting],
  today: Day,
) -> List<Opening> {
  rivals = state.rivals_of(terms.brand)
  var openings = List<Opening>()
  for want in wants {
    sites = state.sites_in(want.district)
    rota = rota_for(state, terms, want.district)
    if not sites.is_empty() and starts(terms, [], [], rota).is_empty() {
      fail no_crew(want.district)
    }

    for (id, site) in sites {
      busy = diary.busy_days(state, id, rivals, today)
        + diary.crowded_days(booked, site.place, terms.spacing)
      out = state.outage_days(id)
      start_count = starts(terms, busy, out, rota).size
      if start_count > 0 { openings.push(Opening { id, site, busy, out, start_count }) }
    }
  }

  spent = booked.sum(posting => posting.price(state.outages))
  daily_budget = (terms.budget - spent) / terms.run_days()
  chosen = selection.choose(
    openings.map(each => each.site),
    wants,
    terms.spacing,
    daily_budget,
  ) catch shortage {
    fail match shortage {
      :too_few_sites(district) => too_few_sites(district)
      :over_budget(daily_price) => over_budget(spent + daily_price * terms.run_days())
    }
  }

  chosen.map(at => openings[at])
}

// Gives each board the earliest start that a crew has room for. Those with the least choice go
// first, and then those with the largest audience.
fn book_crews(edit state: State, id: Str, terms: Terms, district: Str, chosen: [Opening]) {
  proved require state.campaigns.row(id) is some(campaign)
    and campaign.terms == terms
    and not campaign.is_canceled
  proved require terms.wants.any(want => want.district == district)
  proved require every opening in chosen { opening.site.place.district == district }
  proved require terms.start > 0
  claim state.sells_fairly(old state, terms.start - 1, booking: id)

  var rota = rota_for(state, terms, district)
  for opening in chosen.sorted_by(each => (each.start_count, -each.site.audience)) {
    invariant state.sells_fairly(old state, terms.start - 1, booking: id)

    possible = starts(terms, opening.busy, opening.out, rota)
    start = possible.first() else continue
    state.add_posting(id, start.posting(terms.brand, opening.id, opening.site))
    rota.look_up(state, start.paste.day)
    rota.look_up(state, start.run.cover.day)
  }
}

fn no_crew(district: Str) -> error.Error {
  error.with_sentence(
    error.conflict(code: "no_crew"),
    `The crews in {district} can't paste and cover that many posters on those dates.`,
    [("district", district)],
  )
}

fn too_few_sites(district: Str) -> error.Error {
  error.with_sentence(
    error.conflict(code: "too_few_sites"),
    `Too few sites in {district} are free, clear of rivals and far enough apart on those dates.`,
    [("district", district)],
  )
}

fn over_budget(price: Int) -> error.Error {
  error.with_sentence(
    error.conflict(code: "over_budget"),
    `The cheapest set of boards that was found costs {price_cents} cents.`,
    [("price_cents", "{price}")],
  )
}
