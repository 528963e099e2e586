// Who may do what. A handler's first parameter is one of these callers.
import error
import server/http { SignedIn }
import server/saved_state { Tx }
import server/store
import server/verbs
import ./campaign { Campaign }
import ./jobs { Task }
import ./state { PostingKey, State }

// A role includes the ones below it.
pub const planner_role = 1
pub const manager_role = 2

// A partner is a buyer or a crew's foreman, and sees only their own campaigns or jobs.
pub table Role | level: Int {
  partner      | 0
  planner      | planner_role
  manager      | manager_role
}

// Reads the inventory, and books and looks after campaigns.
pub type Planner = http.Staff<Text>

// Also keeps the inventory and the accounts.
pub type Manager = verbs.HasRole<Text, manager_role>

// Fails unless `id`, which a request sent as `field`, is someone who can log in.
pub fn check_account(tx: Tx, field: Str, id: Str) {
  if tx.members.get(id) is some(member) and not member.disabled { return }
  fail error.with_field(error.bad_request("No account in use has that id."), field)
}

pub spec fn may_see(state: State, caller: SignedIn<Text>, id: Str) -> Bool {
  state.campaigns.row(id) is some(found)
    and (caller.role >= planner_role or found.buyer == caller.id)
}

// Someone else's campaign gets 404, as if it didn't exist.
pub fn campaign(state: State, caller: SignedIn<Text>, id: Str) -> Campaign {
  claim if succeeds { caller.role >= planner_role or result.buyer == caller.id }
  claim succeeds == may_see(state, caller, id)
  claim if succeeds { state.campaigns.row(id) == result }

  found = error.found(state.campaigns.get(id))
  if caller.role < planner_role and found.buyer != caller.id { fail error.not_found() }
  found
}

// The campaigns that the caller may see, with their ids, newest first.
pub fn campaigns_page(
  state: State,
  caller: SignedIn<Text>,
  cursor: Str,
  limit: Int,
) -> store.Page<(Text, Campaign)> {
  claim every item in result.items {
    may_see(state, caller, item.0) and state.campaigns.row(item.0) == item.1
  }

  if caller.role >= planner_role {
    return state.campaigns.all().reversed().page(cursor, limit, (id, each) => (id, each))
  }

  own = state.campaigns.all_with_key(it => it.buyer, caller.id)
  own.reversed().page(cursor, limit, (id, each) => (id, each))
}

spec fn speaks_for(state: State, caller: SignedIn<Text>, crew_id: Str) -> Bool {
  state.crews.row(crew_id) is some(crew)
    and (caller.role >= planner_role or crew.foreman == caller.id)
}

// A crew's jobs are for its foreman. Planners can see and report them too, as when one is phoned
// in.
pub fn check_speaks_for(state: State, caller: SignedIn<Text>, crew_id: Str) {
  claim succeeds == speaks_for(state, caller, crew_id)

  crew = error.found(state.crews.get(crew_id))
  if caller.role < planner_role and crew.foreman != caller.id { fail error.not_found() }
}

pub fn check_may_report(state: State, caller: SignedIn<Text>, key: PostingKey, task: Task) {
  claim succeeds
    == (state.postings.row(key) is some(posting)
      and speaks_for(
        state,
        caller,
        if task is :paste { posting.paste.crew } else { posting.cover.crew },
      ))

  check_speaks_for(state, caller, task.visit(error.found(state.postings.get(key))).crew)
}
