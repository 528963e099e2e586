fn site(position: Meters, audience: Int, rate: Int, district: Code = "north") -> Site {
  Site { place: Place { district, road: "high-street", position }, audience, rate }
}

fn north(boards: BoardCount) -> List<Want> { [Want { district: "north", boards }] }

test "the best board is passed over when it would leave no room for a second" {
  sites = [site(0, 10, 1), site(200, 99, 1), site(400, 10, 1)]
  expect choose(sites, north(1), 300, 9) == [1]
  expect choose(sites, north(2), 300, 9).sorted() == [0, 2]
  expect choose(sites, north(3), 300, 9) fails Shortage.too_few_sites("north")
  expect choose(sites, north(3), 200, 9).size == 3
}

test "a tight budget buys the best value, and a loose one the most people" {
  sites = [site(0, 100, 90), site(1, 80, 50), site(2, 70, 50), site(3, 5, 10), site(4, 5, 10)]
  expect choose(sites, north(2), 0, 140).sorted() == [0, 1]
  expect choose(sites, north(2), 0, 100).sorted() == [1, 2]
  expect choose(sites, north(2), 0, 20).sorted() == [3, 4]
  expect choose(sites, north(2), 0, 19) fails Shortage.too_dear
}

test "a district gives way at its border to one that has no other choice" {
  sites = [site(0, 10, 5), site(900, 99, 1), site(1_000, 10, 1, "south")]
  wants = north(1) + [Want { district: "south", boards: 1 }]
  expect choose(sites, wants, 300, 9).sorted() == [0, 2]
}

type Small = Int where 1 <= it <= 9
data SmallSite { is_south: Bool, is_on_bypass: Bool, position: Small, audience: Small, rate: Small }
type SmallSites = List<SmallSite> where it.size <= 9
type FewBoards = Int where 1 <= it <= 3
type SmallSpacing = Int where 0 <= it <= 4

fn is_allowed(picked: [Site], wants: [Want], spacing: Int, budget: Int) -> Bool {
  for i, a in picked {
    for b in picked[..i] {
      apart = (a.place.position - b.place.position).abs()
      if a.place.road == b.place.road and apart < spacing { return false }
    }
  }

  picked.size == wants.sum(want => want.boards)
    and wants.all(want => picked.count(site => site.place.district == want.district) == want.boards)
    and picked.sum(site => site.rate) <= budget
}

// The largest audience of any allowed set, found by trying every set.
fn best_audience(sites: [Site], wants: [Want], spacing: Int, budget: Int) -> Int? {
  var audiences = List<Int>()
  for mask in 0..(1 << sites.size) {
    var picked = List<Site>()
    for i, site in sites {
      if ((mask >> i) & 1) == 1 { picked.push(site) }
    }

    if is_allowed(picked, wants, spacing, budget) { audiences.push(picked.sum(s => s.audience)) }
  }

  audiences.max()
}

fn sites_from(small: [SmallSite]) -> List<Site> {
  small.map(each => {
    district: Code = if each.is_south { "south" } else { "north" }
    road: Code = if each.is_on_bypass { "bypass" } else { "high-street" }
    place = Place { district, road, position: each.position }
    Site { place, audience: each.audience, rate: each.rate }
  })
}

test "in one district, a set is found if there is one, and it's the best if money is no object" (
  small: SmallSites,
  boards: FewBoards,
  spacing: SmallSpacing,
) {
  sites = sites_from(small)
  for budget in [0, 4, 8, 12, 16, 27] {
    best = best_audience(sites, north(boards), spacing, budget)
    chosen = choose(sites, north(boards), spacing, budget) catch _ {
      expect best is none
      continue
    }

    picked = chosen.map(at => sites[at])
    expect Set.of(chosen).size == chosen.size and is_allowed(picked, north(boards), spacing, budget)
    if budget == 27 { expect best == picked.sum(site => site.audience) }
  }
}

test "across districts, a set has the boards, the spacing and the price that were asked for" (
  small: SmallSites,
  boards: FewBoards,
  spacing: SmallSpacing,
) {
  sites = sites_from(small)
  wants = north(boards) + [Want { district: "south", boards: 1 }]
  for budget in [6, 12, 18, 36] {
    chosen = choose(sites, wants, spacing, budget) catch _ {
      // Only spacing at a border can hide a set from the search.
      expect spacing > 0 or best_audience(sites, wants, spacing, budget) is none
      continue
    }

    expect Set.of(chosen).size == chosen.size
    expect is_allowed(chosen.map(at => sites[at]), wants, spacing, budget)
  }
}
