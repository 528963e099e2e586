// The stored data, and the rules that every change to it has to follow.
import server/saved_state { Tx }
import server/store
import ./site { Site }

pub type State { pub sites: store.Table<Text, Site> = store.Table() }
pub State is store.Tables

pub const database = saved_state.Database<State>.new()

pub State is saved_state.Stored {
  keeps_members = true

  // This runs after every change, whichever route made it. If a rule is broken, nothing is saved.
  fn rules(before: State, after: State, edit tx: Tx) {
    // A new table won't compile until it's listed here. Give it a rule, or write `name: _`.
    State { sites } = after

    tx.guard_rule(
      "there are at most 20,000 sites",
      sites.size() <= max(20_000, before.sites.size()),
      message: "The agency has too many sites.",
    )
  }
}
