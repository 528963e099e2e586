// Why a request can't be filled, and how its planner is told.
import error

pub type Shortage = too_few_sites(district: Text) | no_crew(district: Text) | too_dear

// This is for a search that could spend as much as any budget may be. A price isn't any one
// district's fault, so the caller says which to name for that.
pub fn Shortage.refusal(self, first_district: Str) -> error.Error {
  match self {
    :too_few_sites(district) => too_few_sites(district)
    :no_crew(district) => no_crew(district)
    :too_dear => beyond_any_budget(first_district)
  }
}

fn no_crew(district: Str) -> error.Error {
  error.with_sentence(
    error.conflict(code: "no_crew"),
    `The crews in {district} can't paste and cover that many posters on those dates.`,
    [("district", district)],
  )
}

fn too_few_sites(district: Str) -> error.Error {
  error.with_sentence(
    error.conflict(code: "too_few_sites"),
    `Too few sites in {district} are free, clear of rivals and far enough apart on those dates.`,
    [("district", district)],
  )
}

// No budget may be as large as the price, so it's no use naming it.
fn beyond_any_budget(district: Str) -> error.Error {
  error.with_sentence(
    error.conflict(code: "too_few_sites"),
    `Too few sites in {district} are free on those dates, at a price that any budget could cover.`,
    [("district", district)],
  )
}

pub fn over_budget(price: Int) -> error.Error {
  error.with_sentence(
    error.conflict(code: "over_budget"),
    `The cheapest set of boards that was found costs {price_cents} cents.`,
    [("price_cents", "{price}")],
  )
}
