// Rules about brands, their categories and their rivals.
part of rules

// Rivals are told by the table of categories alone.
pub fn Change.gives_brands_a_category(self) -> Bool {
  names_a_brand = @after.campaigns.all_new_values(
    @before.campaigns,
    campaign => campaign.terms.brand,
    brand => @after.categories.has(brand),
  )

  keeps_category = @after.categories.all_changes(@before.categories, (brand, _, new) => {
    new is not none or @before.campaigns.count_by(it => it.brand, brand) == 0
  })

  names_a_brand and keeps_category
}

// A lapsed poster may be stored as dropped, which is how its buyer was already shown it.
pub fn Change.correction_keeps_campaigns(self) -> Bool {
  if @after.categories.all_changes(@before.categories, (_, was, _) => was is none) { return true }
  @after.campaigns.all_changes(@before.campaigns, (_, _, _) => false)
    and @after.outages.all_changes(@before.outages, (_, _, _) => false)
    and @after.postings.all_changes(@before.postings, (_, was, new) => {
      was?.as_of(@today) == new?.as_of(@today)
    })
}

// This can be broken by saving a posting, adding a sightline or correcting a category.
pub fn Change.keeps_rivals_apart(self) -> Bool {
  postings_are_apart = @after.postings.all_new_values(
    @before.postings,
    posting => posting,
    posting => @after.in_sight_of(posting.site).all(site => can_face(@after, posting, site)),
  )

  sightlines_are_clear = @after.sightlines.all_changes(@before.sightlines, ((a, b), _, new) => {
    new is none or can_face_each_other(@after, a, b)
  })

  brands_are_clear = @after.categories.all_changes(@before.categories, (brand, was, new) => {
    was is none or new is none or find_rival_in_sight(@after, brand) is none
  })

  postings_are_apart and sightlines_are_clear and brands_are_clear
}

// Whether two posters are seen at the same time, either as they're booked or as they are now. A
// poster that's covered late is only caught by the second test.
fn are_together(a: Posting, b: Posting) -> Bool { a.shares_a_day(b) or (a.is_up() and b.is_up()) }

// Whether a posting and those on another board could be in sight of each other.
fn can_face(state: State, posting: Posting, site: Str) -> Bool {
  not posting.is_open() or state.open_on(site).all(((_, other)) => {
    not (are_together(posting, other) and state.are_rivals(posting.brand, other.brand))
  })
}

pub fn can_face_each_other(state: State, a: Str, b: Str) -> Bool {
  state.open_on(a).all(((_, posting)) => can_face(state, posting, b))
}

// Returns one of a brand's boards, and a rival's that it can't face. A brand can have a year of
// postings on thousands of boards, so this doesn't read a board again for each that it faces.
pub fn find_rival_in_sight(state: State, brand: Code) -> (Text, Text)? {
  claim if result is none {
    every one: PostingKey, other: PostingKey {
      if state.postings.row(one) is some(x) and state.postings.row(other) is some(y) {
        not (x.brand == brand
          and state.may_be_rivals(brand, y.brand)
          and state.sightlines.has((x.site, y.site))
          and x.is_open()
          and y.is_open()
          and are_together(x, y))
      }
    }
  }

  (own, rivals) = own_and_rivals(state, brand)
  for site, ours in own {
    if find_facing(state, site, ours, rivals) is some(other) { return (site, other) }
  }

  none
}

type BySite = Map<Text, List<Posting>>

// No board in sight of `site` has one of `rivals` at the same time as it has one of `ours`.
spec fn is_clear(state: State, site: Str, ours: [Posting], rivals: BySite) -> Bool {
  every other: Text {
    if state.sightlines.has((site, other)) and rivals.get(other) is some(theirs) {
      every a in ours {
        every b in theirs { not are_together(a, b) }
      }
    }
  }
}

fn find_facing(state: State, site: Str, ours: [Posting], rivals: BySite) -> Text? {
  claim if result is none { is_clear(state, site, ours, rivals) }

  state.in_sight_of(site).first_where(other => {
    rivals.get(other) is some(theirs) and ours.any(a => theirs.any(b => are_together(a, b)))
  })
}

spec fn is_listed(by_site: BySite, posting: Posting) -> Bool {
  by_site.get(posting.site) is some(found) and found.has(posting)
}

// The open postings of a brand, and those of its rivals.
fn own_and_rivals(state: State, brand: Code) -> (BySite, BySite) {
  claim every key: PostingKey {
    if state.postings.row(key) is some(each) and each.is_open() {
      (if each.brand == brand { is_listed(result.0, each) })
        and if state.may_be_rivals(brand, each.brand) { is_listed(result.1, each) }
    }
  }

  var own: BySite = Map(), rivals: BySite = Map()
  for row in state.postings.all_by(it => it.open) {
    invariant every key: PostingKey {
      if state.postings.row(key) is some(each) and each.is_open() {
        _rest.rows_left().get(key) == each
          or ((if each.brand == brand { is_listed(own, each) })
            and if state.may_be_rivals(brand, each.brand) { is_listed(rivals, each) })
      }
    }

    posting = row.value()
    if posting.brand == brand {
      own.get_or_insert(posting.site, []).push(posting)
    } else if state.are_rivals(brand, posting.brand) {
      rivals.get_or_insert(posting.site, []).push(posting)
    }
  }

  (own, rivals)
}
