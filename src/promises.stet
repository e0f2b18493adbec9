// What a change may do to a recruit. The rules on saved data and the claims are both put in these
// terms. The booking code calls none of them, and they call none of it, so a slip can't be in both.
import ./changes { Change }
import ./days { Day, DayRange }
import ./recruits { Recruit, RecruitId }
import ./steps { Catalog, Step, StepId }
import ./visits { Place, Visit }

pub fn keeps_departure(was: Recruit, now: Recruit) -> Bool {
  was.schedule.departure is none or now.schedule.departure == was.schedule.departure
}

// A departure that has passed is the same, unless one of the visits was corrected or removed.
pub fn keeps_passed_departure(was: Recruit, now: Recruit, today: Day) -> Bool {
  departure = was.schedule.departure else return true
  departure >= today
    or now.schedule.departure == departure
    or was.schedule.visits.any(visit => not now.schedule.visits.has(visit))
}

pub fn keeps_requirements(was: Recruit?, now: Recruit?) -> Bool {
  was is none or now is none or was?.schedule.requires == now?.schedule.requires
}

// No appointment to come is for a step that the old list called for, and the new one doesn't.
pub fn leaves_nothing_dropped(was: Recruit, now: Recruit, catalog: Catalog, today: Day) -> Bool {
  dropped = steps_called_for(was, catalog).difference(steps_called_for(now, catalog))
  now.schedule.visits.all(visit => {
    visit.on <= today or visit.is_confirmed or not dropped.has(visit.step)
  })
}

fn steps_called_for(recruit: Recruit, catalog: Catalog) -> Set<StepId> {
  var found = Set<StepId>(), left = recruit.schedule.requires
  while left.pop() is some(step) {
    if not found.add(step) { continue }
    if catalog.get(step) is some(terms) { left += terms.needs }
    left += recruit.schedule.visits
      .filter(visit => visit.step == step)
      .flat_map(visit => visit.needs)
  }

  found
}

// The visits of today and before are the same.
pub fn keeps_past(was: Recruit, now: Recruit, today: Day) -> Bool {
  (was.schedule.visits.all(visit => visit.on > today or now.schedule.visits.has(visit)))
    and now.schedule.visits.all(visit => visit.on > today or was.schedule.visits.has(visit))
}

// The appointments are the same, unless the recruit was waiting and now has a departure or only
// gives up renewals, or has one and `may_move`.
pub fn keeps_appointments(was: Recruit, now: Recruit, may_move: Bool) -> Bool {
  now.schedule.visits == was.schedule.visits
    or (now.schedule.departure is not none and (may_move or was.schedule.departure is none))
    or gives_up_renewals(was, now)
}

// The recruit was waiting, and has at most lost visits for steps that a list dropped.
pub fn gives_up_renewals(was: Recruit, now: Recruit) -> Bool {
  was.schedule.departure is none
    and now.schedule.visits.all(visit => was.schedule.visits.has(visit))
    and was.schedule.visits.all(visit => {
      now.schedule.visits.has(visit)
        or was.schedule.dropped.needed_again.has(visit.step)
        or was.schedule.dropped.set_aside.has(visit.step)
    })
}

// If an unconfirmed visit had the passport today, then it's still taken to have been away on that
// visit's day, or else the visit lacks no document, and so wasn't canceled for that.
pub fn keeps_passport_away(was: Recruit, now: Recruit, today: Day) -> Bool {
  claim result == accounts_for_passport(was, now, today)

  visits = now.schedule.visits
  was.schedule.visits.all(stay => {
    stay.is_confirmed
      or not has_passport(stay, today)
      or visits.any(visit => has_passport(visit, stay.on))
      or stay.needs.all(need => visits.any(visit => gives_document(visit, need, stay.on)))
  })
}

// The same for claims. It's opaque so that the proofs about whole routes stay short.
pub spec fn accounts_for_passport(was: Recruit, now: Recruit, today: Day) -> Bool {
  opaque
  visits = now.schedule.visits
  every stay in was.schedule.visits {
    stay.is_confirmed
      or not has_passport(stay, today)
      or (any visit in visits { has_passport(visit, stay.on) })
      or every need in stay.needs {
        any visit in visits { gives_document(visit, need, stay.on) }
      }
  }
}

fn has_passport(visit: Visit, day: Day) -> Bool {
  visit.passport is :kept and visit.on <= day and day < visit.ready_on
}

fn gives_document(visit: Visit, step: StepId, day: Day) -> Bool {
  visit.step == step and visit.ready_on <= day and day <= (visit.valid_until else day)
}

// No appointment to come takes up a day off, and nor does the departure. That can only be untrue
// beforehand if the clock was set back, which mustn't lock the record.
pub fn keeps_days_off_clear(was: Recruit?, now: Recruit?, today: Day) -> Bool {
  (was is some(earlier) and not has_clear_days_off(earlier, today))
    or now is not some(later)
    or has_clear_days_off(later, today)
}

fn has_clear_days_off(recruit: Recruit, today: Day) -> Bool {
  claim result == is_clear(recruit, today)

  (recruit.schedule.departure is not some(day) or not is_off(day, recruit.days_off))
    and recruit.schedule.visits.all(visit => {
      visit.on <= today or visit.is_confirmed or avoids(visit, recruit.days_off)
    })
}

// The same two for claims. The second is opaque so that the proofs about whole routes stay short.
pub spec fn stays_clear(was: Recruit?, now: Recruit?, today: Day) -> Bool {
  (was is some(earlier) and not is_clear(earlier, today))
    or now is not some(later)
    or is_clear(later, today)
}

pub spec fn is_clear(recruit: Recruit, today: Day) -> Bool {
  opaque
  (recruit.schedule.departure is not some(day) or not is_off(day, recruit.days_off))
    and every visit in recruit.schedule.visits {
      visit.on <= today or visit.is_confirmed or avoids(visit, recruit.days_off)
    }
}

pub spec fn all_avoid(visits: [Visit], days_off: [DayRange]) -> Bool {
  every visit in visits { avoids(visit, days_off) }
}

pub fn is_off(day: Day, days_off: [DayRange]) -> Bool {
  days_off.any(off => off.from <= day and day <= off.through)
}

pub fn avoids(visit: Visit, days_off: [DayRange]) -> Bool {
  days_off.all(off => visit.on > off.through or visit.on + (visit.attend_days else 1) <= off.from)
}

// There's something to tell the recruit.
pub fn has_news(was: Recruit, now: Recruit) -> Bool {
  was.schedule.departure != now.schedule.departure
    or Set.of(appointments(was)) != Set.of(appointments(now))
}

// The change says just how the recruit's departure and appointments differ.
pub fn tells_news(change: Change, was: Recruit, now: Recruit) -> Bool {
  (had, has) = (appointments(was), appointments(now))
  has_news(was, now)
    and change.name == now.name
    and change.departure_was == was.schedule.departure
    and change.departure == now.schedule.departure
    and change.canceled == had.filter(place => not has.has(place))
    and change.booked == has.filter(place => not had.has(place))
}

fn appointments(recruit: Recruit) -> List<Place> {
  recruit.schedule.visits.filter_map(visit => if visit.is_confirmed {
    none
  } else {
    (visit.step, visit.on)
  })
}

// The visit has the needs, the passport use, the length, the result day and the expiry that this
// step gives.
pub fn has_terms(visit: Visit, step: Step?) -> Bool {
  terms = step else return false
  lasts_as_long = match (visit.valid_until, terms.valid_days) {
    (some(last), some(count)) => last - visit.ready_on + 1 == count
    (none, none) => true
    else => false
  }

  lasts_as_long
    and visit.ready_on - visit.on == terms.result_days
    and visit.needs == terms.needs
    and visit.passport == terms.passport
    and visit.attend_days == terms.attend_days
}

// The visit is still to come, isn't confirmed, and has its step's terms.
pub fn is_appointment(visit: Visit, step: Step?, today: Day) -> Bool {
  visit.on > today and not visit.is_confirmed and has_terms(visit, step)
}

// A new visit is either that, or a confirmed fact about today or before.
pub fn may_be_added(visit: Visit, step: Step?, today: Day) -> Bool {
  is_appointment(visit, step, today) or (visit.is_confirmed and visit.on <= today)
}

// How many of these visits take up that place, if it's still to come.
pub spec fn places_used(visits: [Visit], place: Place, today: Day) -> Int {
  visits.count(visit => {
    visit.step == place.0 and visit.on == place.1 and visit.on > today and not visit.is_confirmed
  })
}

pub proof fn each_place_is_used_once(visits: [Visit], today: Day) {
  require visits.all_distinct(visit => visit.step)
  claim every place: Place { places_used(visits, place, today) <= 1 }
}

pub spec fn are_appointments(visits: [Visit], catalog: Catalog, today: Day) -> Bool {
  every visit in visits { is_appointment(visit, catalog.get(visit.step), today) }
}

pub spec fn visits_of(recruits: Map<RecruitId, Recruit>, id: RecruitId) -> [Visit] {
  if recruits.get(id) is some(recruit) { recruit.schedule.visits } else { [] }
}

pub spec fn places_booked(recruits: Map<RecruitId, Recruit>, place: Place, today: Day) -> Int {
  recruits.values().sum(recruit => places_used(recruit.schedule.visits, place, today))
}

// The schedule is the same, unless the recruit was waiting and now has a departure.
pub spec fn is_same_or_booked(was: Recruit, now: Recruit, today: Day) -> Bool {
  now.schedule == was.schedule
    or (was.schedule.departure is none
      and now.schedule.departure is not none
      and keeps_past(was, now, today))
}

pub proof fn past_is_kept_throughout(first: Recruit, second: Recruit, third: Recruit, today: Day) {
  about keeps_past(first, second, today), is_same_or_booked(second, third, today)
  claim if keeps_past(first, second, today) and is_same_or_booked(second, third, today) {
    keeps_past(first, third, today)
  }
}

pub proof fn passport_stays_away(first: Recruit, second: Recruit, third: Recruit, today: Day) {
  about accounts_for_passport(first, second, today), is_same_or_booked(second, third, today)
  claim if accounts_for_passport(first, second, today) and is_same_or_booked(second, third, today) {
    accounts_for_passport(first, third, today)
  }
}

pub proof fn past_accounts_for_passport(was: Recruit, now: Recruit, today: Day) {
  about accounts_for_passport(was, now, today)
  claim if keeps_past(was, now, today) { accounts_for_passport(was, now, today) }
}
