// Changes to what the agency knows about its sites.
import error
import ./state { Sightline, State }

pub fn add_sightline(edit state: State, a: Str, b: Str) {
  if not state.sites.has(a) or not state.sites.has(b) { fail error.not_found() }
  if a == b {
    fail error.bad_request("A sightline joins two different sites.")
  }

  state.sightlines.put((a, b), Sightline {})
  state.sightlines.put((b, a), Sightline {})
}

pub fn remove_sightline(edit state: State, a: Str, b: Str) {
  if not state.sightlines.has((a, b)) { fail error.not_found() }
  state.sightlines.remove((a, b))
  state.sightlines.remove((b, a))
}
