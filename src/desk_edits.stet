// Brings appointments into line with a step that has been edited.
part of desk

// Call this when the desk was loaded with a step that has just been edited. Its upcoming
// appointments take the new terms.
pub fn Desk.apply_new_terms(edit self, step: StepId) {
  claim if succeeds {
    every id: RecruitId {
      @has_terms_of(step, id)
        and (@spares_unless(old self, id, (old self).is_booked_for(step, id))
          or @only_loses_renewals(old self, id))
    }
  }

  ids = @recruits.keys()
  for at, id in ids {
    invariant @soundly_follows(old self)
    invariant every done in ids[..at] { @has_terms_of(step, done) }
    invariant every other: RecruitId {
      @spares_unless(
        old self,
        other,
        ids[..at].has(other) and (old self).is_booked_for(step, other),
      ) or (ids[..at].has(other) and @only_loses_renewals(old self, other))
    }

    visits = @recruits[id].schedule.visits
    if not visits.any(visit => visit.step == step and visit.is_upcoming(@today)) {
      // They may have kept a renewal for an appointment that they're waiting for.
      if @recruits[id].schedule.departure is none { @cancel_unneeded_renewals(id) }
      continue
    }

    edited = visits.map(visit => {
      is_edited = visit.step == step and visit.is_upcoming(@today)
      if is_edited { Visit.booked(step, @catalog[step], visit.on) } else { visit }
    })

    // Naming the desk as it is here keeps this proof quick.
    spec before = self
    prove @could_have(id, edited)
    kept = clear_of(@recruits[id].days_off, edited, @today)
    prove @could_have(id, kept)
    @salvage_or_displace(id, kept)
    prove @soundly_follows(before)
    prove promises.keeps_past(before.recruits[id], @recruits[id], @today)
  }

  @has_new_chances = true
}

// Sets aside the steps that were needed again, if they no longer are. A recruit who was booked to
// renew one loses that appointment, and the departure that may have waited for it.
fn Desk.cancel_unneeded_renewals(edit self, id: RecruitId) {
  claim @differs_only_in(old self, id)
  claim (old self).could_have(id, visits_of(@recruits, id))
  claim every visit in visits_of(@recruits, id) { visits_of(old @recruits, id).has(visit) }
  claim promises.keeps_past((old @recruits)[id], @recruits[id], @today)
  claim if (old @recruits)[id].schedule.departure is none { @only_loses_renewals(old self, id) }

  was = @recruits[id].schedule
  if was.dropped.needed_again.is_empty() { return }
  dropped = dropped_steps.with_visits(@catalog, was, was.visits)
  if not was.dropped.needed_again.any(step => dropped.set_aside.has(step)) { return }
  visits = was.visits.filter(
    visit => not (visit.is_upcoming(@today) and dropped.set_aside.has(visit.step))
  )
  departure = if visits.size == was.visits.size { was.departure } else { none }
  schedule = Schedule.of(was.requires, visits, departure, dropped)
    else panic("nothing that's left rests on a step that's set aside")
  @set_schedule(id, schedule)
}
