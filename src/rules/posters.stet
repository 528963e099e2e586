// Rules about what has happened to a poster, and which has a board.
part of rules

// The proofs about rivals and charges rest on this.
pub fn Change.keeps_records(self) -> Bool {
  @after.postings.all_changes(@before.postings, (_, was, new) => {
    posting = new else return false
    earlier = was else return posting.stage is :booked | :dropped
    is_same_poster(earlier, posting) and keeps_reports(earlier, posting)
  })
}

// Whether an edit leaves alone what was sold: the brand, the board, and the board's figures.
pub fn is_same_poster(was: Posting, new: Posting) -> Bool {
  new.brand == was.brand
    and new.site == was.site
    and new.place == was.place
    and new.audience == was.audience
    and new.rate == was.rate
    and new.is_replacement == was.is_replacement
}

// Whether an edit keeps what a crew has reported. A poster that's up can only be covered, and only
// once it has no days left to run.
fn keeps_reports(was: Posting, new: Posting) -> Bool {
  match (was.stage, new.stage) {
    (:booked, :up(_) | :dropped) => true
    (:up(since), :covered(from, on)) => from == since and was.sold.until <= on
    else => new.stage == was.stage
  }
}

pub fn Change.backdates_nothing(self) -> Bool {
  @after.postings.all_changes(@before.postings, (_, was, new) => {
    is_reported_on(was, new else return true, @today)
  })
}

// Whether a paste or a cover, if there has been one, is dated that day.
fn is_reported_on(was: Posting?, new: Posting, day: Day) -> Bool {
  was?.stage == new.stage or match new.stage {
    :up(since) => since == day
    :covered(_, on) => on == day
    :booked | :dropped => true
  }
}

pub fn Change.has_one_poster_at_a_time(self) -> Bool {
  @after.postings.all_changes(@before.postings, (key, _, new) => {
    new is some(posting) and has_board_to_itself(@after, key, posting)
  })
}

fn has_board_to_itself(state: State, key: PostingKey, posting: Posting) -> Bool {
  not posting.is_open() or state.open_on(posting.site).all(((other_key, other)) => {
    other_key == key or not other.hold().overlaps(posting.hold())
  })
}
