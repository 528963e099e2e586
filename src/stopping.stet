// Posters that stop early, because their site is lost or their campaign is canceled.
import error
import ./days { Day, Span }
import ./rota
import ./rules/rules
import ./state { PostingKey, State }

// Takes a site off sale for those days, which may have begun already. Each poster that had any of
// them stops at the first. Returns the ids of their campaigns, and of any that's short because its
// poster didn't go up on those days, oldest first.
pub fn lose_site(edit state: State, site: Str, loss_id: Str, lost: Span, today: Day) -> List<Text> {
  claim state.is_replan_of(old state, today)

  if not state.sites.has(site) { fail error.not_found() }

  state.drop_lapsed(today)
  state.catch_up_site(site, today)
  state.losses.insert((site, loss_id), lost)
  var affected = Set<Text>()
  for (key, posting) in state.postings.all_with_key(it => it.site, site).to_list() {
    if posting.sold.overlaps(lost) {
      stop(edit state, key, lost.from, today)
      affected.add(key.0)
    } else if posting.missed().overlaps(lost) and state.audience_as_of(key.0, today).missing > 0 {
      affected.add(key.0)
    }
  }

  affected.keys()
}

pub fn cancel(edit state: State, id: Str, today: Day) {
  claim state.is_replan_of(old state, today)
  claim if succeeds {
    every key: PostingKey {
      if key.0 == id and state.postings.row(key) is some(posting) {
        rules.has_stopped(posting, today)
      }
    }
  }

  if not state.campaigns.update(id, campaign => campaign.is_canceled = true) {
    fail error.not_found()
  }

  state.drop_lapsed(today)
  keys = state.postings.all().under(id).keys()
  for done, key in keys {
    invariant state.is_replan_of(old state, today)
    invariant every i in 0..done {
      state.postings.row(keys[i]) is some(posting) and rules.has_stopped(posting, today)
    }

    if state.posting(key).is_open() { stop(edit state, key, today, today) }
  }
}

// A poster that has gone up keeps its board, and keeps rivals away, until it's covered.
pub fn stop(edit state: State, key: PostingKey, day: Day, today: Day) {
  claim state.is_replan_of(old state, today)
  claim state.postings.differs_only_at((old state).postings, key)
  claim state.postings.row(key) is some(posting)
    and (day > today or rules.has_stopped(posting, today))

  var stopped = state.posting(key).as_of(today).stopped(day)
  first = max(stopped.sold.until, today + 1)
  if stopped.is_open() and first < stopped.cover.day {
    sooner = Span { from: first, until: stopped.cover.day }
    if rota.first_free_visit(state, stopped.place.district, sooner) is some(visit) {
      stopped.cover = visit
    }
  }

  state.postings.put(key, stopped)
}
