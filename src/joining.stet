// A make-good takes a site's days a stretch at a time. Those that run end to end become one
// posting.
import ./days { Day, Span }
import ./posting { Posting }
import ./rules/rules
import ./state { State }

// `before` is how things were when the make-good began. Postings that have been added since then
// keep their order, and are numbered again. Returns whether any were joined.
pub fn join_stretches(edit state: State, before: State, id: Str, today: Day) -> Bool {
  proved require state.is_replan_of(before, today)
  claim state.is_replan_of(before, today)

  var kept = List<Posting>(), has_joined = false
  for key in state.postings.all().under(id).reversed().keys() {
    invariant state.is_replan_of(before, today)
    invariant every posting in kept { may_add(state, id, posting, today) }

    if before.postings.has(key) { break }
    posting = state.posting(key)
    state.postings.remove(key)
    if join_to_another(edit state, before, id, posting, today) {
      has_joined = true
    } else {
      kept.push(posting)
    }
  }

  for posting in reverse kept { state.add_posting(id, posting) }

  has_joined
}

spec fn may_add(state: State, id: Str, posting: Posting, today: Day) -> Bool {
  rules.keeps_to_terms(state.campaigns.row(id), none, posting, today)
    and posting.agrees_with_reports()
    and posting.is_replacement
    and posting.stage is :booked | :dropped
}

// A posting from before the make-good can gain days only after its last.
fn join_to_another(edit state: State, before: State, id: Str, new: Posting, today: Day) -> Bool {
  proved require state.is_replan_of(before, today) and may_add(state, id, new, today)
  claim state.is_replan_of(before, today)

  for (key, other) in state.open_on(new.site) {
    if key.0 != id or (other.audience, other.rate) != (new.audience, new.rate) { continue }
    if other.sold.until == new.sold.from {
      sold = Span { ..other.sold, until: new.sold.until }
      state.postings.put(key, Posting { ..other, sold, cover: new.cover })
      return true
    }

    if new.sold.until == other.sold.from and not before.postings.has(key) {
      sold = Span { ..other.sold, from: new.sold.from }
      state.postings.put(key, Posting { ..other, sold, paste: new.paste })
      return true
    }
  }

  false
}
