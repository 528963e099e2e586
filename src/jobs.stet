// The crews' work. A crew asks before it pastes a poster, and reports after it has covered one, so
// a poster is never on a board without the service's knowing.
import error
import ./days { Day }
import ./posting { Posting, Visit }
import ./state { PostingKey, State }

// Covering comes first, since a poster may have to wait for it.
pub type Task = cover | paste

pub fn Task.visit(self, posting: Posting) -> Visit {
  match self {
    :cover => posting.cover
    :paste => posting.paste
  }
}

pub data Job { task: Task, key: PostingKey, posting: Posting }

// The jobs that a crew still has to do on a day. Today's include those that are overdue.
pub fn due(state: State, crew: Str, day: Day, today: Day) -> List<Job> {
  first = if day == today { 0 } else { day }
  rows = state.postings.all_by(it => it.jobs).from((crew, first)).through((crew, day))
  var found = List<Job>()
  for key, stored in rows.to_map() {
    posting = stored.as_of(today)
    for task in Task.all {
      visit = task.visit(posting)
      is_due = visit.crew == crew and first <= visit.day <= day and posting.visits().has(visit)
      if is_due { found.push(Job { task, key, posting }) }
    }
  }

  found.sorted_by(job => Int(job.task))
}

// A booking only keeps rivals apart if every crew is on time. This keeps them apart if one isn't.
pub fn paste(edit state: State, key: PostingKey, today: Day) {
  // No other poster is up on its board, and no rival's is up within sight of it.
  claim if succeeds {
    (old state).postings.row(key) is some(posting) and every other_key: PostingKey {
      if (old state).postings.row(other_key) is some(other) and other.stage is :up(_) {
        other.site != posting.site
          and not (state.sightlines.has((posting.site, other.site))
            and state.may_be_rivals(other.brand, posting.brand))
      }
    }
  }

  // Its days are counted from today, and nothing else goes up.
  claim if succeeds { state.postings.row(key)?.stage == :up(today) }
  claim state.postings.differs_only_at((old state).postings, key)

  posting = error.found(state.postings.get(key)).as_of(today)
  match posting.stage {
    :booked => {}
    :up(_) => fail error.conflict("That poster is already up.", code: "already_up")
    :covered(_, _) | :dropped =>
      fail error.conflict("That poster is no longer wanted.", code: "not_due")
  }

  if today < posting.sold.from {
    fail error.conflict("That poster's first day hasn't come.", code: "too_early")
  }

  if state.open_on(posting.site).any(((_, other)) => other.is_up()) {
    fail blocked_by(posting.site)
  }

  for site in state.in_sight_of(posting.site) {
    has_rival = state.open_on(site).any(((_, other)) => {
      other.is_up() and state.are_rivals(other.brand, posting.brand)
    })

    if has_rival { fail blocked_by(site) }
  }

  state.postings.put(key, Posting { ..posting, stage: :up(today) })
}

pub fn cover(edit state: State, key: PostingKey, today: Day) {
  posting = error.found(state.postings.get(key))
  :up(since) = posting.stage else fail error.conflict("That poster isn't up.", code: "not_due")
  if today < posting.sold.until {
    fail error.conflict("That poster still has days to run.", code: "too_early")
  }

  state.postings.put(key, Posting { ..posting, stage: :covered(since, today) })
}

fn blocked_by(site: Str) -> error.Error {
  error.with_sentence(
    error.conflict(code: "awaiting_cover"),
    `The poster on {site} has to be covered first.`,
    [("site", site)],
  )
}
