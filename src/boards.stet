// The days on which a board is taken, or is in sight of a rival.
import ./brand { Brand }
import ./days { Day, fortnight, Span }
import ./posting { Posting }
import ./state { PostingKey, State }

// Nobody knows when an overdue poster will be covered, so we plan on its taking another fortnight.
fn expected_hold(posting: Posting, today: Day) -> Span {
  is_overdue = posting.is_up() and posting.cover.day < today
  if is_overdue {
    Span { from: posting.paste.day, until: today + fortnight }
  } else {
    posting.hold()
  }
}

// The days that the board itself is lost or has another poster. `except` is one that's being
// extended.
pub fn taken_days(state: State, site: Str, today: Day, except: PostingKey? = none) -> List<Span> {
  var busy = state.lost_days(site)

  // This runs for every site in a search, so it reads the rows in place, and doesn't call
  // `open_on`.
  for row in state.postings.all_with_key(it => it.open, site) {
    if except is some(key) and row.key() == key { continue }
    busy.push(expected_hold(row.value(), today))
  }

  busy
}

// Crews keep no order within a day, so one rival can't be pasted on the day that the other is
// covered.
fn days_in_view(posting: Posting, today: Day) -> Span {
  hold = expected_hold(posting, today)
  Span { from: hold.from - 1, until: hold.until + 1 }
}

// Reads each board only once. A board is in sight of many others, and a loss may look at every site
// for each of its campaigns. It answers from its own copy of the State, so what it remembers is
// always true of that.
pub type Boards {
  state: Frozen<State>,
  today: Day,
  taken: Map<Text, List<Span>> = Map(),
  in_view: Map<Text, List<(Brand, Span)>> = Map(),
}

pub fn Boards.new(state: State, today: Day) -> Boards {
  Boards { state: Frozen.of(copy state), today }
}

// Moves on to `later`, which is its State after some more edits to the postings alone.
pub fn Boards.catch_up(edit self, later: State) {
  var changed = Set<Text>()
  _ = later.postings.all_changes(@state.postings, (_, was, new) => {
    if was is some(posting) { changed.add(posting.site) }
    if new is some(posting) { changed.add(posting.site) }
    true
  })

  for site in changed {
    _ = @taken.swap_remove(site)
    _ = @in_view.swap_remove(site)
  }

  @state = Frozen.of(copy later)
}

pub fn Boards.days_taken(edit self, site: Str) -> List<Span> {
  @taken.get_or_insert_by(site, () => taken_days(@state, site, @today))
}

// The days that one of the brand's rivals is in sight of the board.
pub fn Boards.rival_days(edit self, site: Str, brand: Brand) -> List<Span> {
  var busy = List<Span>()
  for neighbor in @state.in_sight_of(site) {
    posters = @in_view.get_or_insert_by(neighbor, () => {
      @state.open_on(neighbor)
        .map(((_, each)) => (@state.brand(each.brand), days_in_view(each, @today)))
    })

    for (other, days) in posters {
      if other.competes_with(brand) { busy.push(days) }
    }
  }

  busy
}
