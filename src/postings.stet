// Which steps a recruit's list calls for, and what a new list leaves behind.
import ./days { Day }
import ./needs
import ./recruits { Recruit }
import ./steps { Catalog, StepId }
import ./visits { Visit }

// The steps that count even if nothing needs them. An edit can leave a visit that the list no
// longer calls for, and what that needed still has to last.
fn in_force(recruit: Recruit, visits: [Visit]) -> List<StepId> {
  unlisted = recruit.unlisted()
  var wanted = recruit.schedule.requires
  for visit in visits {
    if not visit.needs.is_empty() and not unlisted.has(visit.step) { wanted.push(visit.step) }
  }

  wanted
}

// Returns the steps that a list dropped, and that no edit would make needed with these visits.
pub fn still_dropped(catalog: Catalog, recruit: Recruit, visits: [Visit]) -> List<StepId> {
  claim every step in result {
    recruit.schedule.dropped.has(step) or recruit.needed_again.has(step)
  }

  unlisted = recruit.unlisted()
  if unlisted.is_empty() { return [] }
  needed = needs.to_finish(catalog, in_force(recruit, visits), visits)
  unlisted.filter(step => not needed.has(step))
}

// True if a list dropped the step, and the recruit isn't booked on any terms that need it.
pub fn is_dropped(recruit: Recruit, step: StepId) -> Bool {
  visits = recruit.schedule.visits
  recruit.unlisted().has(step) and not needs.so_far(in_force(recruit, visits), visits).has(step)
}

// The steps that are unlisted under a new list are either in `all`, or `needed_again`. `newly` is
// those that the old list called for and the new one doesn't, even if a step is done again.
pub data Dropped { newly: Set<StepId>, all: List<StepId>, needed_again: List<StepId> }

pub fn dropped_by(catalog: Catalog, recruit: Recruit, requires: [StepId]) -> Dropped {
  visits = recruit.schedule.visits
  was = in_force(recruit, visits) + recruit.needed_again
  newly = needs.to_redo(catalog, was, visits).difference(needs.to_redo(catalog, requires, visits))

  // An edit neither keeps a step for one that's done, nor lists one again, since it may be undone.
  needed = needs.to_finish(catalog, requires, visits)
  unneeded = needs.to_finish(catalog, was, visits).difference(needed)
  added = requires.filter(step => not recruit.schedule.requires.has(step))
  stay_unlisted = Set.of(recruit.unlisted()).difference(needs.to_finish(catalog, added, visits))
  unlisted =
    catalog.keys().filter(step => newly.has(step) or unneeded.has(step) or stay_unlisted.has(step))
  Dropped {
    newly,
    all: unlisted.filter(step => not needed.has(step)),
    needed_again: unlisted.filter(step => needed.has(step)),
  }
}

// True if the visit is still to come, or only waits for its result. One that has the passport, or
// is a course that's under way, is more than a wait.
pub fn can_be_given_up(visit: Visit, today: Day) -> Bool {
  visit.is_upcoming(today) or visit.frees_on() <= today < visit.ready_on
}
