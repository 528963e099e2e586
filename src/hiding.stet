// Boards that are hidden for some days, and come back.
import error
import ./campaign { Terms }
import ./days { Day, Span }
import ./outage { Outages }
import ./posting { Posting }
import ./state { State }
import ./stopping

// Records an outage, which takes nothing down. Returns its campaigns.
pub fn hide_site(
  edit state: State,
  site: Str,
  outage_id: Str,
  out: Span,
  today: Day,
) -> List<Text> {
  claim identical(state, State { ..old state, outages: state.outages })

  if not state.sites.has(site) { fail error.not_found() }

  state.outages.insert((site, outage_id), out)
  campaigns_in(state, site, out, today)
}

// The ids of the campaigns that have a sold day in an outage, oldest first.
fn campaigns_in(state: State, site: Str, out: Span, today: Day) -> List<Text> {
  var found = Set<Text>()
  for (key, posting) in state.postings.all_with_key(it => it.site, site).to_list() {
    if posting.as_of(today).sold.overlaps(out) { found.add(key.0) }
  }

  found.keys()
}

// The outage's days count again, so its campaigns give back the make-goods that they no longer
// need.
pub fn withdraw(edit state: State, site: Str, outage_id: Str, today: Day) {
  claim state.is_replan_of(old state, today)

  out = error.found(state.outages.get((site, outage_id)))
  state.outages.remove((site, outage_id))
  state.drop_lapsed(today)
  for id in campaigns_in(state, site, out, today) { give_back(edit state, id, today) }
}

fn give_back(edit state: State, id: Str, today: Day) {
  claim state.is_replan_of(old state, today)

  (terms, audience) = (state.campaign(id).terms, state.audience_as_of(id, today))
  var spare = audience.expected - audience.promised
  if spare < 0 { return }

  for key in state.postings.all().under(id).reversed().keys() {
    posting = state.posting(key).as_of(today)
    until = earliest_end(posting, terms, state.outages, spare, today)
    if until == posting.sold.until { continue }
    stopping.stop(edit state, key, until, today)
    spare -= posting.expected_audience(state.outages)
      - posting.stopped(until).expected_audience(state.outages)
  }
}

// How many people a posting reaches from that day on.
spec fn people_from(posting: Posting, outages: Outages, day: Int) -> Int {
  posting.audience * outage.clear_between(outages, posting.site, day, posting.sold.until)
}

// The first day that a posting can give back, along with all those after it, if its campaign has
// `spare` people more than it was promised.
fn earliest_end(posting: Posting, terms: Terms, outages: Outages, spare: Int, today: Day) -> Day {
  require spare >= 0
  claim posting.sold.from <= result <= posting.sold.until

  // No day that's given back has begun or was first booked, and they reach only spare people.
  claim every day in result..posting.sold.until {
    day > today and (posting.is_replacement or day >= posting.paste.day + 14 * terms.fortnights)
  }

  claim people_from(posting, outages, result) <= spare

  // A poster is booked to be pasted on its first day, and that visit's day never moves.
  first_booked = if posting.is_replacement { 0 } else { terms.run_days() }
  floor = max(max(posting.sold.from, today + 1), posting.paste.day + first_booked)

  out = outage.on_site(outages, posting.site)
  var until = posting.sold.until, left = spare
  while until > floor {
    invariant spare - left == people_from(posting, outages, until)

    // Giving back one more day adds just that day's people.
    proof outage.clear_days_add_up(outages, posting.site, until - 1, until, posting.sold.until)

    if not out.any(days => days.has(until - 1)) { left -= posting.audience }
    if left < 0 { break }
    until -= 1
  }

  until
}
