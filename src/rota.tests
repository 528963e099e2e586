import ./crew { Crew }
import ./samples { agency, sample_posting, span }

test "a full crew passes its jobs to one that serves more districts" {
  var state = agency(1, jobs_per_day: 1)
  van = state.crews.get("van") else panic("the sample has one")
  state.crews.put("rover", Crew { ..van, districts: ["north", "south"] })
  state.postings.put(("a", 1), sample_posting("fizz", 10, 24))
  rota = Rota(state, "north", [span(9, 11)], each(Roster {}, Roster(state)))
  expect rota.visit_on(9)?.crew == "van" and rota.visit_on(10)?.crew == "rover"
}
