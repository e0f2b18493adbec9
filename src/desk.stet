// Shares the places out among recruits. A Desk is a working copy of all that's still ahead, which a
// change loads, edits and saves. Each kind of change has a part, and this file has what they share.
part desk_booking, desk_claims, desk_closures, desk_days_off, desk_edits
part desk_hiring, desk_lists, desk_queue, desk_reports

import error
import ./calendar { Calendar, free_days_have_room }
import ./days { Day, DaysOff }
import ./dropped_steps { Dropped }
import ./promises { are_appointments, places_booked, places_used, visits_of }
import ./recruits { Recruit, RecruitId }
import ./schedule { Schedule, is_part_of }
import ./search { Effort, Plan }
import ./steps { Catalog, StepId }
import ./trades { Trade }
import ./visits { Document, Place, Visit }

// `recruits` is in order of hiring, and `calendar` counts all of their upcoming visits.
pub type Desk {
  pub readonly today: Day,
  pub readonly catalog: Catalog,
  pub readonly recruits: Map<RecruitId, Recruit>,
  calendar: Calendar,
  effort: Effort = Effort {},
  has_new_chances: Bool = false,  // for those who are waiting, as when a place is freed
  displaced: Turns = Map(),       // those whose departure a closure or an edit has just taken
}
  claim @calendar.today == @today

  // The helpers that are left out take one step of a change, which may overbook a day for a moment.
  // `cancel_overbooked` claims the same, but only if it succeeds, and so does `set_requires`, of
  // all but one recruit's list.
  claim every method except [
    book,
    cancel_overbooked,
    correct_and_rebook,
    correct_visits,
    release_overbooked,
    relist,
    salvage_or_displace,
    set_requires,
    set_schedule,
  ] { @soundly_follows(old self) }

// `calendar` has each day's places, with nothing booked.
pub fn Desk.new(
  today: Day,
  take catalog: Catalog,
  take calendar: Calendar,
  take recruits: Map<RecruitId, Recruit>,
) -> Desk {
  require calendar.today == today
  claim result.today == today and identical(result.catalog, old catalog)
  claim identical(result.recruits, old recruits)
  claim every place: Place { result.places(place) == (old calendar).free_places(place) }

  for at in 0..recruits.size {
    // A place is either still free, or used by one of the recruits so far.
    invariant every place: Place {
      calendar.free_places(place)
          + recruits.values()[..at].sum(each => places_used(each.schedule.visits, place, today))
        == (old calendar).free_places(place)
    }

    calendar.book(recruits.value_at(at).schedule.visits)
  }

  Desk { today, catalog, recruits, calendar }
}

// Replaces a recruit's visits and dropped steps, and cancels whatever no longer works, from the day
// `from` on.
fn Desk.correct_visits(
  edit self,
  id: RecruitId,
  take visits: List<Visit>,
  dropped: Dropped,
  from: Day,
) {
  claim @differs_only_in(old self, id)
  claim if (old self).could_attend(id, old visits) { @keeps_clear(old self, id) }
  claim @keeps_list(old self, id)
  claim if (old @recruits)[id].schedule.works_with(old visits)
      and dropped == (old @recruits)[id].schedule.dropped {
    @keeps_passed_departure(old self, id)
  }

  claim if fails {
    identical(self, old self)
  } else {
    is_part_of(visits_of(@recruits, id), old visits, from) and @keeps_passport_away(old self, id)
  }

  schedule = @recruits[id].schedule.salvage(visits, dropped, from)
    else fail error.conflict("the passport would be in two places", code: "passport_elsewhere")
  if @recruits[id].schedule.stay_lost_in(schedule, @today) is some(stay) {
    fail passport_may_be_away(stay)
  }

  @set_schedule(id, schedule)
}

// The message is logged, which is safe since a step's id is one plain word.
fn passport_may_be_away(stay: Visit) -> error.Error {
  visit = error.any_text("for {stay.step} of {days.date_of(stay.on)}")
  error.conflict(
    "the passport may be away {visit}, so confirm that visit or mark it as missed first",
    code: "passport_may_be_away",
  )
}

fn Desk.check_not_departed(self, id: RecruitId) {
  if @recruits[id].departed_on(@today) is not none {
    fail error.conflict("the recruit has left", code: "already_departed")
  }
}

// Gives the recruit what still works of the visits that a closure or an edit leaves them. If that
// costs them their departure they're displaced, and `work_through_queue` rebooks them.
fn Desk.salvage_or_displace(edit self, id: RecruitId, take visits: List<Visit>) {
  claim @differs_only_in(old self, id)
  claim if (old self).could_attend(id, old visits) { @keeps_clear(old self, id) }
  claim @keeps_list(old self, id)
  claim if succeeds { @has_salvaged(old self, id, old visits) } else { identical(self, old self) }

  before = @recruits[id]

  // New terms may need a dropped step, which has to count before the departure is judged.
  needed_again = dropped_steps.with_visits(@catalog, before.schedule, visits).needed_again
  dropped = before.schedule.dropped.also_needing(needed_again)
  @correct_visits(id, visits, dropped, from: days.first_bookable(@today))
  @cancel_unneeded_renewals(id)
  now = @recruits[id].schedule
  if now.departure == before.schedule.departure { return }
  reserved = visits.filter(visit => visit.is_upcoming(@today) and not now.visits.has(visit))
  @displaced[id] = Turn { booked: before.upcoming(@today), reserved }
}

fn Desk.set_schedule(edit self, id: RecruitId, take schedule: Schedule) {
  claim @differs_only_in(old self, id) and @recruits[id].schedule == old schedule
  claim @recruits[id].days_off == (old @recruits)[id].days_off

  edit recruit = @recruits[id]
  if recruit.upcoming(@today).any(visit => not schedule.visits.has(visit)) {
    @has_new_chances = true
  }

  @calendar.release(recruit.schedule.visits)
  @calendar.book(schedule.visits)
  recruit.set_schedule(schedule)
}
