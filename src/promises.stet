// What a change may do to a recruit. The rules on saved data and the claims are both put in these
// terms. The booking code calls none of them, and they call none of it, so a slip can't be in both.
import ./days { Day }
import ./recruits { Recruit }

pub fn keeps_departure(was: Recruit, now: Recruit) -> Bool {
  was.schedule.departure is none or now.schedule.departure == was.schedule.departure
}

// The visits of today and before are the same.
pub fn keeps_past(was: Recruit, now: Recruit, today: Day) -> Bool {
  (was.schedule.visits.all(visit => visit.on > today or now.schedule.visits.has(visit)))
    and now.schedule.visits.all(visit => visit.on > today or was.schedule.visits.has(visit))
}

// The appointments are the same, unless the recruit was waiting and now has a departure, or has one
// and `may_move`.
pub fn keeps_appointments(was: Recruit, now: Recruit, may_move: Bool) -> Bool {
  now.schedule.visits == was.schedule.visits
    or (now.schedule.departure is not none and (may_move or was.schedule.departure is none))
}
