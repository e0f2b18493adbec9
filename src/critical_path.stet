// Explains a departure date by the chain of visits that leads up to it.
import ./days { Day }
import ./recruits { Recruit }
import ./steps { StepId }
import ./visits { Visit }

// The days spent waiting for a step's appointment, and then for its result.
pub data Link { step: StepId, waiting_days: Int, result_days: Int }

// Returns the chain in order, without what's done. It's empty if the departure waits for no result.
// `has_place` says whether a step has a free place from one day up to, but not on, another.
pub fn of(recruit: Recruit, today: Day, has_place: fn(StepId, Day, Day) -> Bool) -> List<Link> {
  visits = recruit.schedule.visits
  start = max(days.first_bookable(today), recruit.available_from)
  var chain = List<Link>()
  var visit = visits.first_where(last => last.ready_on == recruit.schedule.departure) else return []
  if visit.ready_on <= today { return [] }
  while visit.is_upcoming(today) {
    // What it comes after is only to blame if that rules out an earlier place.
    awaited = last_awaited(visits, visit) else break
    if not has_place(visit.step, start, awaited.ready_on) { break }
    chain.push(link(visit, awaited.ready_on))
    visit = awaited
  }

  chain.push(link(visit, if visit.is_upcoming(today) { start } else { visit.on }))
  chain.reversed()
}

fn link(visit: Visit, could_start: Day) -> Link {
  Link {
    step: visit.step,
    waiting_days: visit.on - could_start,
    result_days: visit.ready_on - visit.on,
  }
}

// Returns the last to be ready of the visits that give this one a document or the passport.
fn last_awaited(visits: [Visit], visit: Visit) -> Visit? {
  var awaited = visits.filter(other => {
    visit.needs_passport() and other.holds_passport_on(other.on) and other.ready_on <= visit.on
  })

  for need in visit.needs {
    first_valid = visits.first_where(other => other.step == need and other.is_valid_on(visit.on))
    awaited.push(first_valid else panic("a booked visit has what it needs"))
  }

  awaited.max_by(other => other.ready_on)
}

// The link that takes the most days is the one that holds the departure up.
pub fn longest(chain: [Link]) -> Link? {
  chain.min_by(each => -(each.waiting_days + each.result_days))
}
