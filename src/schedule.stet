// One recruit's visits and departure date. Only this module can make a Schedule, so its claims hold
// for every recruit, whatever the planner or a route proposes.
part schedule_upgrade

import server/store
import ./days { Day }
import ./dropped_steps { Dropped }
import ./promises { places_used }
import ./steps { StepId }
import ./visits { Place, Visit }

pub type Schedule {
  pub readonly requires: List<StepId>,
  pub readonly visits: List<Visit>,
  pub readonly departure: Day?,
  pub readonly dropped: Dropped = Dropped {},
}
  // A booked appointment has all of its documents, valid on its day.
  // allow(slow-guard): a recruit has few visits.
  claim every visit in @visits {
    visit.is_confirmed or every need in visit.needs { has_valid(@visits, need, visit.on) }
  }

  // Nothing that needs the passport falls on a day when another step has it.
  // allow(slow-guard): a recruit has few visits.
  claim every i in 0..@visits.size {
    every j in 0..@visits.size { i == j or not clashes(@visits[i], @visits[j]) }
  }

  // Nothing else is booked on a day of a course.
  // allow(slow-guard): a recruit has few visits.
  claim every i in 0..@visits.size {
    every j in 0..@visits.size { i == j or not is_booked_during(@visits[i], @visits[j]) }
  }

  // On departure day every result is back, and both the required documents and those that they
  // needed are valid. A step that none of those is may be set aside, and then its visit only has to
  // be over, with the passport back.
  // allow(slow-guard): a recruit has few visits.
  claim if @departure is some(day) { is_ready_on(@requires, @dropped.set_aside, @visits, day) }

pub Schedule is store.Row

// The claims' terms are written apart from the code's, so that a slip in either fails the proof.
spec fn has_valid(visits: [Visit], step: StepId, day: Int) -> Bool {
  any visit in visits {
    visit.step == step and visit.ready_on <= day and day <= (visit.valid_until else day)
  }
}

spec fn is_away(visit: Visit, day: Int) -> Bool {
  visit.passport is :kept and visit.on <= day and day < visit.ready_on
}

spec fn clashes(holder: Visit, other: Visit) -> Bool {
  is_away(holder, other.on) and (other.passport is :shown or is_away(other, other.on))
}

spec fn is_attending(visit: Visit, day: Int) -> Bool {
  visit.attend_days is some(count) and visit.on <= day and day < visit.on + count
}

// A confirmed visit is no longer a booking, and may be a document that was got elsewhere.
spec fn is_booked_during(course: Visit, other: Visit) -> Bool {
  not other.is_confirmed and is_attending(course, other.on)
}

spec fn is_ready_on(requires: [StepId], set_aside: [StepId], visits: [Visit], day: Int) -> Bool {
  all_count(requires, set_aside, visits, day) and every visit in visits {
    if set_aside.has(visit.step) {
      visit.on <= day and not is_attending(visit, day) and not is_away(visit, day)
    } else {
      visit.ready_on <= day and all_count(visit.needs, set_aside, visits, day)
    }
  }
}

spec fn all_count(documents: [StepId], set_aside: [StepId], visits: [Visit], day: Int) -> Bool {
  every step in documents { not set_aside.has(step) and has_valid(visits, step, day) }
}

// The same four rules, of what may not be a Schedule yet.
spec fn is_workable(
  requires: [StepId],
  set_aside: [StepId],
  visits: [Visit],
  departure: Day?,
) -> Bool {
  (every at in 0..visits.size { is_attendable(visits, at) })
    and (departure is not some(day) or is_ready_on(requires, set_aside, visits, day))
}

pub spec fn Schedule.works_with(self, visits: [Visit]) -> Bool {
  is_workable(@requires, @dropped.set_aside, visits, @departure)
}

spec fn is_attendable(visits: [Visit], at: Int) -> Bool {
  visit = visits.get(at) else return false
  (visit.is_confirmed or every need in visit.needs { has_valid(visits, need, visit.on) })
    and every other in 0..visits.size { other == at or not is_in_way(visits[other], visit) }
}

spec fn is_in_way(other: Visit, visit: Visit) -> Bool {
  clashes(other, visit)
    or is_booked_during(other, visit)
    or (other.on == visit.on and is_booked_during(visit, other))
}

// The harm that the claims are there to prevent: the passport is never at two embassies, and
// nobody is due to fly without it or before an appointment.
pub proof fn passport_is_in_one_place(schedule: Schedule, day: Int, i: Size, j: Size) {
  require i < schedule.visits.size and j < schedule.visits.size

  claim if is_away(schedule.visits[i], day) and is_away(schedule.visits[j], day) { i == j }
  claim if schedule.departure is some(departure) {
    not is_away(schedule.visits[i], departure) and schedule.visits[i].on <= departure
  }
}

// Nor is anyone due in two places on a day of a course, or due to fly before it's over.
pub proof fn course_has_its_days(schedule: Schedule, day: Int, i: Size, j: Size) {
  require i < schedule.visits.size and j < schedule.visits.size

  spec (course, other) = (schedule.visits[i], schedule.visits[j])
  claim if is_attending(course, day) and (other.on == day or is_attending(other, day)) {
    i == j or course.is_confirmed or other.is_confirmed
  }

  claim if schedule.departure is some(departure) { not is_attending(course, departure) }
}

proof fn works_in_any_order(schedule: Schedule, visits: [Visit], reordered: [Visit]) {
  require is_permutation(reordered, visits)
  claim if schedule.works_with(visits) { schedule.works_with(reordered) }
}

// Returns none unless these visits can all be attended, and lead to that departure.
pub fn Schedule.of(
  requires: [StepId],
  visits: [Visit],
  departure: Day?,
  dropped: Dropped = Dropped {},
) -> Schedule? {
  claim (result is not none) == is_workable(requires, dropped.set_aside, visits, departure)
  claim if result is some(made) {
    made.requires == requires
      and made.visits == visits
      and made.departure == departure
      and made.dropped == dropped
  }

  if not every at in 0..visits.size { can_attend(visits, at) } { return none }
  if departure is some(day) and not can_depart(requires, dropped.set_aside, visits, day) {
    return none
  }

  Schedule { requires, visits, departure, dropped }
}

pub fn Schedule.without_departure(self) -> Schedule {
  claim result.requires == @requires and result.visits == @visits and result.departure is none

  Schedule { ..self, departure: none }
}

// The same visits under another list. The departure stays if it still works.
pub fn Schedule.requiring(self, requires: [StepId], dropped: Dropped) -> Schedule {
  claim result.requires == requires and result.visits == @visits
  claim result.departure is none or result.departure == @departure

  still_works = @departure is some(day) and can_depart(requires, dropped.set_aside, @visits, day)
  Schedule { ..self, requires, dropped, departure: if still_works { @departure } else { none } }
}

// Returns what's left of a schedule after its visits were edited. Appointments that can no longer
// be attended are removed, and so is the departure if it no longer works. Returns none if the facts
// themselves put the passport in two places. Visits before the day `from` are all kept.
pub fn Schedule.salvage(
  self,
  take visits: List<Visit>,
  dropped: Dropped,
  from: Day = days.first_day,
) -> Schedule? {
  claim if result is some(left) {
    left.requires == @requires
      and left.dropped == dropped
      and is_part_of(left.visits, old visits, from)
  }

  claim if @works_with(old visits) and dropped == @dropped {
    result is some(left) and left.departure == @departure
  }

  // The earliest goes first, since removing it may free the passport for the rest. A course goes
  // before the others of its day, since it may need one of them, and none of them can need it.
  visits.sort_by(visit => (visit.on, visit.attend_days is none))
  proof works_in_any_order(self, old visits, visits)
  var at: Size = 0
  while at < visits.size {
    invariant is_part_of(visits, old visits, from)
    invariant if @works_with(old visits) { @works_with(visits) }

    if visits[at].on < from or visits[at].is_confirmed or can_attend(visits, at) {
      at += 1
    } else {
      lost = visits.remove(at)
      at = visits.partition_point(visit => visit.on < lost.on)  // Earlier days aren't affected.
    }
  }

  still_works = @departure is some(day) and can_depart(@requires, dropped.set_aside, visits, day)
  Schedule.of(@requires, visits, if still_works { @departure } else { none }, dropped)
}

// Returns the unconfirmed visit that has the passport today, if `left` has lost it only for lack of
// a document. The embassy may have taken the passport anyway.
pub fn Schedule.stay_lost_in(self, left: Schedule, today: Day) -> read Visit? {
  @visits.first_where(stay => {
    not stay.is_confirmed
      and stay.holds_passport_on(today)
      and not left.visits.any(visit => visit.holds_passport_on(stay.on))
      and not are_valid(left.visits, stay.needs, stay.on)
  })
}

// `part` is some of these visits, with all that are confirmed or come before the day `from`.
pub spec fn is_part_of(part: [Visit], visits: [Visit], from: Day) -> Bool {
  (every visit in part { visits.has(visit) })
    and (every visit in visits {
      part.has(visit) or (visit.on >= from and not visit.is_confirmed)
    })
    and every place: Place {
      every today: Day {
        places_used(part, place, today) <= places_used(visits, place, today)
      }
    }
}

fn can_attend(visits: [Visit], at: Size) -> Bool {
  require at < visits.size
  claim result == is_attendable(visits, at)

  visit = visits[at]
  if not visit.is_confirmed and not are_valid(visits, visit.needs, visit.on) { return false }
  for other_at, other in visits {
    if other_at == at { continue }
    if visit.needs_passport() and other.holds_passport_on(visit.on) { return false }
    if not visit.is_confirmed and other.fills(visit.on) { return false }
    if not other.is_confirmed and other.on == visit.on and visit.fills(other.on) { return false }
  }

  true
}

fn can_depart(requires: [StepId], set_aside: [StepId], visits: [Visit], day: Day) -> Bool {
  claim result == is_ready_on(requires, set_aside, visits, day)

  can_rely_on(requires, set_aside, visits, day) and visits.all(visit => {
    if set_aside.has(visit.step) { return visit.frees_on() <= day }
    visit.ready_on <= day and can_rely_on(visit.needs, set_aside, visits, day)
  })
}

fn can_rely_on(documents: [StepId], set_aside: [StepId], visits: [Visit], day: Day) -> Bool {
  claim result == all_count(documents, set_aside, visits, day)

  not documents.any(step => set_aside.has(step)) and are_valid(visits, documents, day)
}

fn are_valid(visits: [Visit], documents: [StepId], day: Day) -> Bool {
  claim result == every step in documents { has_valid(visits, step, day) }

  documents.all(step => visits.any(visit => visit.step == step and visit.is_valid_on(day)))
}
