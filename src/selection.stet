// Chooses the boards for a campaign, from the sites that are free.
//
// For a given trade-off between audience and price, a district's best spaced set is found exactly,
// by dynamic programming along its roads. A search then finds the trade-off that just fits the
// budget. Districts choose one after another, so where a road crosses a border, the first to choose
// can be in the other's way.
import ./shortage { Shortage }
import ./site { Code, Meters, Place, Site }

pub const max_boards = 500

pub type BoardCount = Int where 1 <= it <= max_boards
pub data Want { district: Code, boards: BoardCount }

// Returns positions in `sites`. Each district may be wanted only once.
pub fn choose(sites: [Site], wants: [Want], spacing: Meters, daily_budget: Int) -> List<Int> {
  boards = lay_out(sites, spacing)
  var lanes = wants.map(want => lane_for(boards, want))
  var best = cheapest_set(boards, edit lanes, daily_budget)

  // The weight is how many people a cent is worth. The search is over its exponent, and begins
  // where the price only breaks ties.
  var too_dear = -36.0, fits = 36.0, exponent = too_dear
  for _ in 0..15 {
    weight = F64(2).pow(exponent)
    found = best_set(boards, lanes, board => F64(board.audience) - weight * F64(board.rate))
    if found is :ok(chosen) and price_of(boards, chosen) <= daily_budget {
      if audience_of(boards, chosen) >= audience_of(boards, best) { best = copy chosen }
      if exponent == too_dear { break }
      fits = exponent
    } else {
      too_dear = exponent
    }

    exponent = (too_dear + fits) / 2.0
  }

  spend_the_rest(boards, lanes, edit best, daily_budget)
  best.map(at => boards[at].site)
}

// The same, but for the lowest price.
pub fn choose_cheapest(
  sites: [Site],
  wants: [Want],
  spacing: Meters,
  daily_budget: Int,
) -> List<Int> {
  boards = lay_out(sites, spacing)
  var lanes = wants.map(want => lane_for(boards, want))
  cheapest_set(boards, edit lanes, daily_budget).map(at => boards[at].site)
}

// Boards are kept in order along each road, so those that are too near one are a range around it.
data Board { site: Int, district: Text, audience: Int, rate: Int, near_from: Int, near_until: Int }

fn lay_out(sites: [Site], spacing: Meters) -> List<Board> {
  var order = List.filled_by(sites.size, i => i)
  order.sort_by(i => (sites[i].place.road[..], sites[i].place.position))
  var boards = List<Board>(), near_from = 0, near_until = 0
  for at, index in order {
    Site { place, audience, rate, .. } = sites[index]
    while near_from < at and not place.is_near(sites[order[near_from]].place, spacing) {
      near_from += 1
    }

    near_until = max(near_until, at + 1)
    while near_until < order.size and place.is_near(sites[order[near_until]].place, spacing) {
      near_until += 1
    }

    boards.push(Board {
      site: index,
      district: place.district,
      audience,
      rate,
      near_from,
      near_until,
    })
  }

  boards
}

// One district's boards, in order.
data Lane { want: Want, members: List<Int> }

fn lane_for(boards: [Board], want: Want) -> Lane {
  var members = List<Int>()
  for at, board in boards {
    if board.district == want.district { members.push(at) }
  }

  Lane { want, members }
}

fn price_of(boards: [Board], chosen: [Int]) -> Int { chosen.sum(at => boards[at].rate) }
fn audience_of(boards: [Board], chosen: [Int]) -> Int { chosen.sum(at => boards[at].audience) }

// Returns a set that's within the budget, and leaves the lanes in the order that gave it.
fn cheapest_set(boards: [Board], edit lanes: List<Lane>, daily_budget: Int) -> List<Int> {
  var is_too_dear = false, short_district = ""
  for _ in 0..max(lanes.size, 1) {
    match best_set(boards, lanes, board => -F64(board.rate)) {
      :ok(chosen) => {
        if price_of(boards, chosen) <= daily_budget { return chosen }
        if is_too_dear { break }  // It has already been tried from the other end.
        is_too_dear = true
        lanes.reverse()
      }
      :short(at) => {
        short_district = lanes[at].want.district
        if at == 0 { break }  // Nothing was in its way.
        lanes.insert(0, lanes.remove(at))
      }
    }
  }

  fail if is_too_dear { Shortage.too_dear } else { Shortage.too_few_sites(short_district) }
}

type Found = ok(List<Int>) | short(lane: Int)

fn best_set(boards: [Board], lanes: [Lane], score: fn(Board) -> F64) -> Found {
  var chosen = List<Int>(), crowding = List.filled(boards.size, 0)
  for at, lane in lanes {
    free = lane.members.filter(member => crowding[member] == 0)
    short_list = contenders(boards, free, lane.want.boards, score)
    picked = best_in_lane(boards, short_list, lane.want.boards, score) else return :short(at)
    for member in picked { add_crowding(edit crowding, boards[member], 1) }
    chosen.extend(picked)
  }

  :ok(chosen)
}

// `crowding` counts, for each board, the chosen ones that are too near it, including itself.
fn add_crowding(edit crowding: List<Int>, board: Board, change: Int) {
  for at in board.near_from..board.near_until { crowding[at] += change }
}

// Leaves out the members that a best set has no need of. A board is too near at most two of any
// spaced set. So once the top scorers include 2 * count - 1 spaced boards, one of those is always
// free to stand in for a lower scorer.
fn contenders(boards: [Board], members: [Int], count: Int, score: fn(Board) -> F64) -> List<Int> {
  var ranked = members.map(member => (-score(boards[member]), member))
  ranked.sort_by(each => each.0)
  var kept = List<Int>(), spaced = 0, crowding = List.filled(boards.size, 0)
  for (_, member) in ranked {
    if spaced == 2 * count - 1 { break }
    kept.push(member)
    if crowding[member] == 0 {
      add_crowding(edit crowding, boards[member], 1)
      spaced += 1
    }
  }

  kept.sorted()
}

// Returns the `count` spaced members with the highest total score, or none if there aren't so many.
fn best_in_lane(
  boards: [Board],
  members: [Int],
  count: Int,
  score: fn(Board) -> F64,
) -> List<Int>? {
  size = members.size
  scores = members.map(member => score(boards[member]))
  clear_before = members.map(member => members.partition_point(m => m < boards[member].near_from))

  // After round k, totals[i] is the best score of k + 1 boards from among the first i members.
  var totals = List.filled(size + 1, 0.0), is_taken = List.filled(count * size, false)
  for k in 0..count {
    var next = List.filled(size + 1, -F64.infinity())
    for i in 0..size {
      with_this = totals[clear_before[i]] + scores[i]
      is_better = with_this > next[i]
      is_taken[k * size + i] = is_better
      next[i + 1] = if is_better { with_this } else { next[i] }
    }

    totals = next
  }

  if totals[size] == -F64.infinity() { return none }
  var picked = List<Int>(), end = size
  for k in reverse 0..count {
    while not is_taken[k * size + end - 1] { end -= 1 }
    picked.push(members[end - 1])
    end = clear_before[end - 1]
  }

  picked
}

// No weight may use the whole budget, so this swaps each board for the best that the rest allows.
fn spend_the_rest(boards: [Board], lanes: [Lane], edit chosen: List<Int>, daily_budget: Int) {
  var crowding = List.filled(boards.size, 0), left = daily_budget - price_of(boards, chosen)
  for at in chosen { add_crowding(edit crowding, boards[at], 1) }
  for edit at in chosen {
    lane = lanes.first_where(lane => lane.want.district == boards[at].district)
      else panic("each chosen board came from a lane")
    add_crowding(edit crowding, boards[at], -1)
    left += boards[at].rate
    for other in lane.members {
      is_possible = crowding[other] == 0 and boards[other].rate <= left
      if is_possible and boards[other].audience > boards[at].audience { at = other }
    }

    add_crowding(edit crowding, boards[at], 1)
    left -= boards[at].rate
  }
}
