// A request that's being booked, and how the sets of boards that could fill it are compared.
import ./campaign { Terms }
import ./diary { Start }
import ./opening { Opening }
import ./rota { Roster, Rota }
import ./state { State }

// `id` is its campaign's, and `openings` is by district.
pub data Request { id: Text, terms: Terms, openings: Map<Text, List<Opening>>, roster: Roster }

pub spec fn Request.is_live(self, state: State) -> Bool {
  @terms.start > 0
    and state.campaigns.row(@id) is some(campaign)
    and campaign.terms == @terms
    and not campaign.is_canceled
}

pub spec fn Request.wants(self, district: Str) -> Bool {
  @terms.wants.any(want => want.district == district)
}

pub spec fn Request.is_sold_fairly(self, before: State, after: State) -> Bool {
  after.sells_fairly(before, @terms.start - 1, booking: @id)
}

pub fn Request.openings_in(self, district: Str) -> read List<Opening> {
  @openings.get(district) else panic("each of its districts has an entry")
}

pub fn Request.rota(self, state: State, district: Str) -> Rota {
  opening.rota_for(state, @roster, @terms, district)
}

pub fn Request.book_board(self, edit state: State, edit rota: Rota, board: Opening, start: Start) {
  proved require @is_live(state) and @wants(board.site.place.district)
  proved require opening.is_whole_run(@terms, start.run.sold)
  claim @is_sold_fairly(old state, state)

  state.add_posting(@id, start.posting(@terms.brand, board.id, board.site))
  for day in [start.paste.day, start.run.cover.day] { rota.refresh(state, day) }
}

// ## Comparing sets

pub type Goal = most_people | lowest_price

// The budget is for all of the campaign's boards, including any that it has already.
pub data Aim { goal: Goal, budget: Int }

pub data Worth { daily_audience: Int, price: Int }

// The worth of the boards that it has in `state`.
pub fn Request.worth(self, state: State) -> Worth {
  booked = state.postings_of(@id)
  Worth {
    daily_audience: booked.sum(posting => posting.audience),
    price: booked.sum(posting => posting.rate) * @terms.run_days(),
  }
}

pub fn Request.worth_of_set(self, set: [Opening]) -> Worth {
  Worth {
    daily_audience: set.sum(each => each.site.audience),
    price: set.sum(each => each.site.rate) * @terms.run_days(),
  }
}

// The lower, the better.
pub fn Goal.rank(self, worth: Worth) -> (Int, Int) {
  match self {
    :most_people => (-worth.daily_audience, worth.price)
    :lowest_price => (worth.price, -worth.daily_audience)
  }
}
