// The stored data, and the rules that every change to it has to follow.
import server/saved_state { Tx }
import server/store
import ./crew { Crew }
import ./site { Code, Site }

// Two boards that can be seen together. It's stored under both (a, b) and (b, a).
pub data Sightline {}

pub data CrewIndexes { district: store.Index<Text> }

pub CrewIndexes is store.Indexes<Text, Crew> {
  fn add_keys(edit self, _id: Text, crew: Crew) {
    for district in crew.districts { @district.add(district) }
  }
}

pub type State {
  pub sites: store.Table<Text, Site> = store.Table(),
  pub sightlines: store.Table<(Text, Text), Sightline> = store.Table(),
  pub categories: store.Table<Text, Code> = store.Table(),  // by brand
  pub crews: store.Table<Text, Crew, store.InMemory, CrewIndexes> = store.Table(),
}

pub State is store.Tables

pub const database = saved_state.Database<State>.new()

pub fn State.in_sight_of(self, site: Str) -> List<Text> {
  @sightlines.all().under(site).keys().map(((_, other)) => other)
}

pub State is saved_state.Stored {
  keeps_members = true

  // This runs after every change, whichever route made it. If a rule is broken, nothing is saved.
  fn rules(before: State, after: State, edit tx: Tx) {
    // A new table won't compile until it's listed here. Give it a rule, or write `name: _`.
    State { sites, sightlines, categories: _, crews } = after

    is_mutual = sightlines.all_changes(before.sightlines, ((a, b), _, _) => {
      sightlines.has((a, b)) == sightlines.has((b, a))
    })

    tx.guard_rule("a sightline goes both ways", is_mutual)

    // These quotas keep the search for a campaign's boards short.
    tx.guard_rule(
      "there are at most 20,000 sites",
      sites.size() <= 20_000,
      message: "The agency has too many sites.",
    )
    tx.guard_rule(
      "there are at most 1,000 crews",
      crews.size() <= 1_000,
      message: "The agency has too many crews.",
    )
    tx.guard_rule(
      "a site has at most 100 sightlines",
      sightlines.all_changes(before.sightlines, ((a, _), _, _) => sightlines.count_under(a) <= 100),
      message: "A site has too many sightlines.",
    )
  }
}
