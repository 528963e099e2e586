// Boards that are hidden for some days, and come back.
import error
import ./days { Day, Span }
import ./state { State }

// Records an outage, which takes nothing down. Returns its campaigns.
pub fn hide_site(
  edit state: State,
  site: Str,
  outage_id: Str,
  out: Span,
  today: Day,
) -> List<Text> {
  if not state.sites.has(site) { fail error.not_found() }

  state.outages.insert((site, outage_id), out)
  campaigns_in(state, site, out, today)
}

// The ids of the campaigns that have a sold day in an outage, oldest first.
fn campaigns_in(state: State, site: Str, out: Span, today: Day) -> List<Text> {
  var found = Set<Text>()
  for (key, posting) in state.postings.all_with_key(it => it.site, site).to_list() {
    if posting.as_of(today).sold.overlaps(out) { found.add(key.0) }
  }

  found.keys()
}

pub fn withdraw(edit state: State, site: Str, outage_id: Str) {
  if not state.outages.has((site, outage_id)) { fail error.not_found() }
  state.outages.remove((site, outage_id))
}
