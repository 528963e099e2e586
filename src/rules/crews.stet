// The rule about what crews are booked for.
part of rules

// This can be broken by booking a visit, or by changing or removing a crew.
pub fn Change.fits_crews(self) -> Bool {
  visits_fit = @after.postings.all_changes(@before.postings, (_, was, new) => {
    posting = new else return true
    booked_before = was?.visits() else []
    posting.visits().all(visit => booked_before.has(visit) or crew_can_make(@after, posting, visit))
  })

  visits_fit
    and @after.crews.all_changes(@before.crews, (id, _, _) => can_do_its_jobs(@after, id, @today))
}

pub fn crew_can_make(state: State, posting: Posting, visit: Visit) -> Bool {
  state.crews.get(visit.crew) is some(crew)
    and crew.districts.has(posting.place.district)
    and state.jobs_booked(visit) <= crew.capacity(visit.day)
}

// Today's and overdue jobs stay with a crew even if it's cut back, but they do need it to exist.
fn can_do_its_jobs(state: State, crew: Str, today: Day) -> Bool {
  booked = state.postings.all_by(it => it.jobs).under(crew)
  if not state.crews.has(crew) { return booked.count() == 0 }
  booked.from((crew, today + 1)).values().all(posting => {
    posting.visits().all(visit => {
      visit.crew != crew or visit.day <= today or crew_can_make(state, posting, visit)
    })
  })
}
