// Rules about sites and their sightlines.
part of rules

// Spacing, districts and prices are judged by a posting's copy of its site.
pub fn Change.agrees_with_sites(self) -> Bool {
  copies_site = @after.postings.all_changes(@before.postings, (_, was, new) => {
    Posting { site, place, audience, rate, .. } = new else return true
    was is not none or @after.sites.get(site) == Site { place, audience, rate }
  })

  stays_in_place = @after.sites.all_changes(@before.sites, (id, _, new) => {
    @after.open_on(id).all(((_, posting)) => new?.place == posting.place)
  })

  copies_site and stays_in_place
}

pub fn Change.has_mutual_sightlines(self) -> Bool {
  @after.sightlines.all_changes(@before.sightlines, ((a, b), _, _) => {
    @after.sightlines.has((a, b)) == @after.sightlines.has((b, a))
  })
}

pub fn Change.has_sightlines_within(self, limit: Int) -> Bool {
  @after.sightlines.all_changes(@before.sightlines, ((a, _), _, _) => {
    @after.sightlines.count_under(a) <= limit
  })
}
