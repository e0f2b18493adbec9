// Gives a recruit new days off.
part of desk

// Replaces the recruit's days off. A plan that still works stays, even if it could now be sooner.
pub fn Desk.set_days_off(edit self, id: RecruitId, days_off: DaysOff) {
  claim @spares_others(old self, except: id)
  claim promises.keeps_past((old @recruits)[id], @recruits[id], @today)

  @check_not_departed(id)
  was = @recruits[id]
  @cancel_on_days_off(id, days_off)
  @recruits[id].days_off = days_off
  prove @differs_only_in(old self, id) and promises.is_clear(@recruits[id], @today)
  prove @soundly_follows(old self)
  if was.schedule.departure is none or @recruits[id].schedule != was.schedule {
    @rebook_keeping(id, was.upcoming(@today))
  }
}

// Cancels what would take up one of these days, and whatever then no longer works.
fn Desk.cancel_on_days_off(edit self, id: RecruitId, days_off: DaysOff) {
  claim @differs_only_in(old self, id)
  claim promises.keeps_past((old @recruits)[id], @recruits[id], @today)
  claim if succeeds {
    promises.is_clear(Recruit { ..@recruits[id], days_off }, @today)
  }

  visits = clear_of(days_off, @recruits[id].schedule.visits, @today)
  if visits != @recruits[id].schedule.visits {
    @correct_visits(id, visits, @recruits[id].schedule.dropped, from: days.first_bookable(@today))
  }

  prove @soundly_follows(old self)
  if @recruits[id].schedule.departure is some(day) and not days.are_free(days_off, day, day) {
    spec corrected = self
    @set_schedule(id, @recruits[id].schedule.without_departure())
    prove @keeps_clear(corrected, id)
  }
}

// Returns these visits, without any that's upcoming and takes up a day off.
fn clear_of(days_off: DaysOff, visits: [Visit], today: Day) -> List<Visit> {
  claim every visit: Visit {
    result.has(visit)
      == (visits.has(visit)
        and (visit.on <= today or visit.is_confirmed or promises.avoids(visit, days_off)))
  }

  claim every place: Place {
    places_used(result, place, today) <= places_used(visits, place, today)
  }

  visits.filter(visit => {
    not visit.is_upcoming(today) or days.are_free(days_off, visit.on, visit.ends_on())
  })
}
