// Which steps a recruit's list calls for, and what a new list leaves behind.
import ./days { Day }
import ./schedule { Schedule }
import ./steps { Catalog, StepId }
import ./visits { Visit }

// Returns `wanted` and all that they need, or needed at one of these visits.
fn called_for(catalog: Catalog, wanted: [StepId], visits: [Visit]) -> Set<StepId> {
  var found = Set.of(wanted), at = 0
  while at < found.size {
    step = copy found.key_at(at)
    found.extend(catalog[step].needs)
    for visit in visits {
      if visit.step == step { found.extend(visit.needs) }
    }

    at += 1
  }

  found
}

// The steps that count for this schedule. An edit can leave a visit that the list no longer calls
// for, and what that needed still has to last.
fn in_force(catalog: Catalog, schedule: Schedule, visits: [Visit]) -> Set<StepId> {
  var wanted = schedule.requires
  for visit in visits {
    if not visit.needs.is_empty() and not schedule.dropped.has(visit.step) {
      wanted.push(visit.step)
    }
  }

  called_for(catalog, wanted, visits)
}

// Returns the dropped steps that an edit has made needed again, if the recruit had these visits.
pub fn needed_again(catalog: Catalog, schedule: Schedule, visits: [Visit]) -> List<StepId> {
  if schedule.dropped.is_empty() { return [] }
  needed = in_force(catalog, schedule, visits)
  schedule.dropped.filter(step => needed.has(step))
}

// `newly` is the steps that a new list drops, and `all` adds those that stay dropped from before.
pub data Dropped { newly: Set<StepId>, all: List<StepId> }

pub fn dropped_by(catalog: Catalog, schedule: Schedule, requires: [StepId]) -> Dropped {
  kept = called_for(catalog, requires, schedule.visits)
  newly = in_force(catalog, schedule, schedule.visits).difference(kept)
  all = catalog.keys()
    .filter(step => newly.has(step) or (schedule.dropped.has(step) and not kept.has(step)))
  Dropped { newly, all }
}

// True if the visit is still to come, or only waits for its result. One that has the passport, or
// is a course that's under way, is more than a wait.
pub fn can_be_given_up(visit: Visit, today: Day) -> Bool {
  visit.is_upcoming(today) or visit.frees_on() <= today < visit.ready_on
}
