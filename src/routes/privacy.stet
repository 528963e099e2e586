// What a buyer can read, and the proofs that it's only their own.
import error
import server/http { SignedIn }
import /src/access
import /src/days { Day }
import /src/state { State }
import ./paging { Listing, Wanted }
import ./views { CampaignView, Summary }

pub fn list(state: State, caller: SignedIn<Text>, wanted: Wanted, today: Day) -> Listing<Summary> {
  claim every item in result.items {
    access.may_see(state, caller, item.id)
      and state.campaigns.row(item.id) is some(campaign)
      and item == views.summary(state, item.id, campaign, today)
  }

  page = access.campaigns_page(state, caller, wanted.from, wanted.limit)
  items = page.items.map(((id, campaign)) => views.summary(state, id, campaign, today))
  Listing { items, next: page.next }
}

pub fn show(state: State, caller: SignedIn<Text>, id: Str, today: Day) -> CampaignView {
  claim succeeds == access.may_see(state, caller, id)
  claim if succeeds {
    state.campaigns.row(id) is some(campaign)
      and result.summary.value == views.summary(state, id, campaign, today)
  }

  views.in_full(state, id, access.campaign(state, caller, id), today)
}

type Outcome = shown(CampaignView) | refused(error.Error)

fn outcome(state: State, caller: SignedIn<Text>, id: Str, today: Day) -> Outcome {
  :shown(show(state, caller, id, today) catch refusal { return :refused(refusal) })
}

// Asking for someone else's campaign gets just the reply that it would if there were no campaigns
// at all. Nothing calls this: `stet prove` proves it.
pub fn hides_others(state: State, caller: SignedIn<Text>, id: Str, today: Day) -> ProofOnly<Bool>
    fails nothing {
  claim result

  // This doesn't ask access.stet, or a mistake there would change the rule along with the code.
  is_theirs = state.campaigns.get(id)?.buyer == caller.id
  if caller.role > 0 or is_theirs { return proof_only(true) }
  (reply, with_none) = (outcome(state, caller, id, today), outcome(State {}, caller, id, today))
  proof_only(identical(reply, with_none))
}
