// The two attempts that a campaign can get in its turn at a make-good.
import ./days { Day, Span }
import ./draft { Draft, Scope, Turn }
import ./finder { Finder }
import ./ways { Offer, Queue, Rank }

// ## Where they look

spec fn may_search(turn: Turn, scope: Scope) -> Bool {
  turn.may_sell(scope.window) and every district in scope.districts { turn.wants(district) }
}

// A district's audience is made up in that district if it can be, and otherwise in the campaign's
// others.
fn scopes_in(turn: Turn, window: Span) -> List<Scope> {
  proved require turn.may_sell(window)
  claim every scope in result { may_search(turn, scope) }

  districts = turn.campaign.terms.wants_by_name().map(want => Text(want.district))
  var scopes = districts.map(district => Scope { districts: [district], window })
  if districts.size > 1 { scopes.push(Scope { districts, window }) }
  scopes
}

// Replacements begin with the loss if they can, so these come before those that have any days.
fn scopes_from_loss(turn: Turn, lost_from: Day?) -> List<Scope> {
  claim every scope in result { may_search(turn, scope) }

  (from, window) = (lost_from else return [], turn.window())
  if window.from < from < window.until { scopes_in(turn, Span { ..window, from }) } else { [] }
}

// ## By price

// Whether an attempt took any ways one at a time. Only those can have shut out a larger one.
pub type Taken = first_choices_at_most | cheap_ways

// Takes the first choice if there is one, and otherwise the cheapest ways for each missing person.
pub fn by_price(
  edit draft: Draft,
  edit finder: Finder,
  lost_from: Day?,
  has_first_choice: Bool,
) -> Taken {
  proved require draft.is_live()
  claim draft.is_replan_of(old draft)

  var begun = Set<Text>()  // the districts for which ways have been taken one at a time
  for scope in scopes_from_loss(draft.turn, lost_from)
      + scopes_in(draft.turn, draft.turn.window()) {
    missing = draft.missing_in(scope.districts)
    if missing == 0 { continue }
    offers = draft.offers_in(scope.districts)
    if has_first_choice and not scope.districts.any(district => begun.has(district)) {
      if first_choice(draft, edit finder, offers, missing, scope.window) is some(offer) {
        _ = finder.take_way(edit draft, offer, missing, scope.window)
        continue
      }
    }

    left = take_cheapest_ways(edit draft, edit finder, offers, missing, scope.window)
    if left < missing { begun.extend(scope.districts) }
  }

  if begun.is_empty() { :first_choices_at_most } else { :cheap_ways }
}

fn first_choice(
  draft: Draft,
  edit finder: Finder,
  offers: [Offer],
  missing: Int,
  window: Span,
) -> Offer? {
  claim if result is some(offer) { offers.has(offer) }

  unspent = draft.unspent()
  cheapest_single_way(draft, edit finder, offers, missing, window, (offer, days) => {
    offer.is_in_proportion(days, missing, unspent)
  })
}

// Returns how many people are still missing.
fn take_cheapest_ways(
  edit draft: Draft,
  edit finder: Finder,
  take offers: List<Offer>,
  missing: Int,
  window: Span,
) -> Int {
  proved require draft.is_live() and draft.turn.may_sell(window)
  proved require every offer in offers { draft.turn.may_take(offer) }
  claim draft.is_replan_of(old draft)

  var queue = Queue(offers, missing), left = missing
  loop {
    invariant draft.is_live() and every offer in offers { draft.turn.may_take(offer) }

    best = queue.cheapest(offers, left, offer => finder.find_way(draft, offer, left, window))
      else return left
    effect = finder.take_way(edit draft, offers[best.at], left, window)
    left -= best.people
    if left == 0 { return 0 }

    queue.update(offers, offers[best.at], effect, left, draft.turn.campaign.terms.spacing)
    if best.is_replacement {
      at = draft.postings.size - 1
      posting = draft.postings[at]
      offers.push(ways.extra_days(at, posting))
      has_outage_ahead =
        draft.state.outage_days(posting.site).any(out => out.from >= posting.sold.until)
      queue.add_replacement(offers, has_outage_ahead, left)
    }
  }
}

// ## By value

// Takes the ways with the most audience for the money, so that a large board isn't passed over.
pub fn by_value(edit draft: Draft, edit finder: Finder, lost_from: Day?) {
  proved require draft.is_live()
  claim draft.is_replan_of(old draft)

  for scope in scopes_from_loss(draft.turn, lost_from) { sweep(edit draft, edit finder, scope) }

  // A sweep gives a site one stretch of days, and it may be free for several.
  loop {
    before = draft.missing()
    for scope in scopes_in(draft.turn, draft.turn.window()) {
      sweep(edit draft, edit finder, scope)
    }

    if draft.missing() == before { return }
  }
}

// Goes through the offers once. As soon as one would be enough, it ends with the cheapest that is.
fn sweep(edit draft: Draft, edit finder: Finder, scope: Scope) {
  proved require draft.is_live() and may_search(draft.turn, scope)
  claim draft.is_replan_of(old draft)

  (missing, window) = (draft.missing_in(scope.districts), scope.window)
  if missing == 0 { return }
  offers = draft.offers_in(scope.districts)
  if take_single_way(edit draft, edit finder, offers, missing, window) { return }

  var ranks = List.filled_by(offers.size, at => offers[at].rank(at, 1, offers[at].audience))
  ranks.sort_with((a, b) => a.is_before(b))
  var left = missing
  for rank in ranks {
    offer = offers[rank.at]
    way = finder.find_way(draft, offer, left, window) else continue
    if way.days * offer.audience >= left { break }
    _ = finder.take_way(edit draft, offer, left, window)
    left -= way.days * offer.audience
  }

  if left < missing {
    _ = take_single_way(edit draft, edit finder, offers, left, window)
  }
}

// Takes the cheapest that's enough, whatever its size or price. Returns whether there was one.
fn take_single_way(
  edit draft: Draft,
  edit finder: Finder,
  offers: [Offer],
  missing: Int,
  window: Span,
) -> Bool {
  proved require draft.is_live() and draft.turn.may_sell(window)
  proved require every offer in offers { draft.turn.may_take(offer) }
  claim draft.is_replan_of(old draft)

  offer = cheapest_single_way(draft, edit finder, offers, missing, window, (_, _) => true)
    else return false
  _ = finder.take_way(edit draft, offer, missing, window)
  true
}

// ## For both

// The offer with the cheapest way that makes it all up, of those that are allowed for its days.
fn cheapest_single_way(
  draft: Draft,
  edit finder: Finder,
  offers: [Offer],
  missing: Int,
  window: Span,
  is_allowed: fn(Offer, Int) -> Bool,
) -> Offer? {
  claim if result is some(offer) { offers.has(offer) }

  var ranks = List<Rank>()
  for at, offer in offers {
    days = offer.days_to_reach(missing)
    if is_allowed(offer, days) { ranks.push(offer.rank(at, days, missing)) }
  }

  // A way that runs longer than is enough costs more than its place here says.
  ranks.sort_with((a, b) => a.is_before(b))
  var best: Rank? = none
  for rank in ranks {
    if ways.earlier(rank, best) != rank { break }
    offer = offers[rank.at]
    way = finder.find_way(draft, offer, missing, window) else continue
    if way.days >= way.enough and is_allowed(offer, way.days) {
      best = ways.earlier(offer.rank(rank.at, way.days, missing), best)
    }
  }

  offers[(try best).at]
}
