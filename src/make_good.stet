// Makes up campaigns' missing audience, with replacement sites or extra days. This file says what's
// tried, in what order, and what's kept:
// - A make-good is one pass over its campaigns, or up to three if longer ways could help.
// - In a pass, the campaigns take turns until no crew is freed.
// - In a turn, a campaign gets an attempt by price, and one by value if that leaves it short.
import ./attempts
import ./days { Day, Span }
import ./draft { Turn }
import ./finder { Finder }
import ./hiding
import ./joining
import ./posting { Visit }
import ./state { State }
import ./stopping

// Records a loss, and makes it up to each campaign that it affects. Returns their ids.
pub fn after_loss(
  edit state: State,
  site: Str,
  loss_id: Str,
  lost: Span,
  today: Day,
) -> List<Text> {
  claim state.is_replan_of(old state, today)

  affected = stopping.lose_site(edit state, site, loss_id, lost, today)
  make_all_good(edit state, affected, lost.from, today)
  affected
}

// The same for an outage, which is made good just as a loss from its first day is.
pub fn after_outage(
  edit state: State,
  site: Str,
  outage_id: Str,
  out: Span,
  today: Day,
) -> List<Text> {
  claim state.is_replan_of(old state, today)

  affected = hiding.hide_site(edit state, site, outage_id, out, today)
  make_all_good(edit state, affected, out.from, today)
  affected
}

// What can't be made up is left missing, and this can be called again once more is free.
pub fn make_good(edit state: State, id: Text, today: Day) {
  claim state.is_replan_of(old state, today)

  make_all_good(edit state, [id], none, today)
}

// ## Passes

// `lost_from` is the first day of the loss or the outage that led to the make-good, if one did.
data Pass {
  ids: List<Text>,
  lost_from: Day?,
  today: Day,
  has_first_choice: Bool,
  may_run_longer: List<Text> = [],  // the campaigns that may have longer ways
}

// A longer way runs for more days than are enough, to reach a crew. This says whether a pass found
// one for a campaign that couldn't have it.
type LongerWays = withheld | none_withheld

fn make_all_good(edit state: State, ids: [Text], lost_from: Day?, today: Day) {
  claim state.is_replan_of(old state, today)

  // The first pass has no longer ways. They're only for a buyer who would otherwise be left short.
  before = copy state
  usual = Pass { ids, lost_from, today, has_first_choice: lost_from is not none }
  if make_pass(edit state, before, usual) is :none_withheld { return }
  missing_at_first = missing_by_id(state, ids, today)
  short = ids.filter(id => missing_at_first[id] > 0)
  if short.is_empty() { return }

  // Such a way may make the others needless, or need their crew, so the second pass starts afresh.
  var afresh = copy before
  _ = make_pass(edit afresh, before, Pass { ..usual, may_run_longer: short })
  missing_afresh = missing_by_id(afresh, ids, today)
  if missing_afresh.all((_, missing) => missing == 0) {
    state.postings = take afresh.postings
    return
  }

  // But that can take what another buyer needed. So a third pass gives longer ways just the room
  // that the first left over, and the second is kept only if it helped and leaves nobody worse off.
  is_changed = short.any(id => missing_afresh[id] != missing_at_first[id])
  left_over = Pass { ids: short, lost_from, today, has_first_choice: false, may_run_longer: short }
  _ = make_pass(edit state, before, left_over)
  if is_changed and ids.all(id => missing_afresh[id] <= state.audience_as_of(id, today).missing) {
    state.postings = take afresh.postings
  }
}

fn missing_by_id(state: State, ids: [Text], today: Day) -> Map<Text, Int> {
  Map.of(ids, id => (id, state.audience_as_of(id, today).missing))
}

// `before` is how things were when the make-good began.
fn make_pass(edit state: State, before: State, take pass: Pass) -> LongerWays {
  proved require state.is_replan_of(before, pass.today)
  claim state.is_replan_of(before, (old pass).today)

  // Joining stretches frees a crew for a campaign that has had its turn, and so can extra days, by
  // moving a cover.
  var finder = Finder(state, pass.today, pass.may_run_longer)
  loop {
    covers = pass.ids.map(id => covers_of(state, id))
    var has_freed_crew = false
    for id in pass.ids {
      first_new = before.postings.count_under(id)
      turn = Turn { id, campaign: state.campaign(id), today: pass.today, first_new }
      take_turn(edit state, edit finder, turn, pass)
      if joining.join_stretches(edit state, before, id, pass.today) { has_freed_crew = true }
    }

    for at, id in pass.ids {
      if covers_of(state, id).first_items(covers[at].size) != covers[at] { has_freed_crew = true }
    }

    if not has_freed_crew { break }
    pass.has_first_choice = false
  }

  if finder.has_withheld_longer_way { :withheld } else { :none_withheld }
}

fn covers_of(state: State, id: Str) -> List<Visit> { state.postings_of(id).map(each => each.cover) }

// ## Turns

fn take_turn(edit state: State, edit finder: Finder, turn: Turn, pass: Pass) {
  proved require state.campaigns.row(turn.id) == turn.campaign
  claim state.is_replan_of(old state, turn.today)

  if turn.today + 1 >= turn.campaign.terms.deadline() { return }
  state.drop_lapsed(turn.today)
  for key in state.postings.all().under(turn.id).keys() { _ = state.catch_up(key, turn.today) }
  if turn.campaign.is_canceled { return }

  start = finder.begin_turn(state, turn)
  var kept = copy start
  taken = attempts.by_price(edit kept, edit finder, pass.lost_from, pass.has_first_choice)

  // A cheap way may have used the crew or the spacing that a larger one needed, and nobody is left
  // short to save money.
  if taken is :cheap_ways and kept.missing() > 0 {
    var other = take start
    attempts.by_value(edit other, edit finder, pass.lost_from)
    if other.missing() < kept.missing() { kept = other }
  }

  state.postings = copy kept.state.postings
}
