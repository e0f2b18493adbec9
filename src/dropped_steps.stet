// A step is *dropped* when a recruit's old list called for it and their new one doesn't. It stays
// so until a new list adds a step that calls for it, and meanwhile it's in one of two states:
// - It's *set aside* while nothing needs it. Its result isn't awaited, and its document needn't
//   last.
// - It's *needed again* while an edit has made another of the recruit's steps need it. It then
//   counts like any other step, but is set aside once more if the edit is undone.
import ./days { Day }
import ./needs
import ./schedule { Schedule }
import ./steps { Catalog, Step, StepId }
import ./visits { Visit }

// No step is in both. They're Lists since the proofs need equal rows to be identical, and equal
// Sets may differ in order.
pub data Dropped { set_aside: List<StepId> = [], needed_again: List<StepId> = [] }

pub fn Dropped.has(self, step: StepId) -> Bool { @set_aside.has(step) or @needed_again.has(step) }

fn Dropped.all(self) -> List<StepId> { @set_aside + @needed_again }

fn Dropped.of(steps: [StepId], needed: Set<StepId>) -> Dropped {
  claim every step in result.set_aside { steps.has(step) }

  Dropped {
    set_aside: steps.filter(step => not needed.has(step)),
    needed_again: steps.filter(step => needed.has(step)),
  }
}

// Returns the same dropped steps, each in the state that it would have if these were the schedule's
// visits.
pub fn with_visits(catalog: Catalog, schedule: Schedule, visits: [Visit]) -> Dropped {
  claim every step in result.set_aside { schedule.dropped.has(step) }

  all = schedule.dropped.all()
  if all.is_empty() { return Dropped {} }
  Dropped.of(all, needs.to_finish(catalog, wanted(schedule, visits), visits))
}

// Returns the same dropped steps, with these too among those that are needed again.
pub fn Dropped.also_needing(self, steps: [StepId]) -> Dropped {
  Dropped.of(@all(), Set.of(@needed_again + steps))
}

// True if the step isn't dropped, or one of the visits that count was booked on terms that need it.
// A step can be needed again without that, while the recruit waits for a place on the new terms.
pub fn has_use_for(schedule: Schedule, step: StepId) -> Bool {
  not schedule.dropped.has(step)
    or needs.so_far(wanted(schedule, schedule.visits), schedule.visits).has(step)
}

// The steps that count even if nothing needs them. An edit can leave a visit that the list no
// longer calls for, and what that needed still has to last.
fn wanted(schedule: Schedule, visits: [Visit]) -> List<StepId> {
  var found = schedule.requires
  for visit in visits {
    if visit.needs.is_empty() or schedule.dropped.has(visit.step) { continue }
    found.push(visit.step)
  }

  found
}

// Returns all that's dropped under a new list. With that come the steps that it leaves behind,
// which are those that the old list called for and the new one doesn't, even if a step is redone.
pub fn under_new_list(
  catalog: Catalog,
  schedule: Schedule,
  requires: [StepId],
) -> (Dropped, Set<StepId>) {
  visits = schedule.visits
  was = wanted(schedule, visits) + schedule.dropped.needed_again
  left_behind =
    needs.to_redo(catalog, was, visits).difference(needs.to_redo(catalog, requires, visits))

  // An edit may be undone, so the needs that it adds count for less. They don't keep a step that
  // only a finished one would need, and a dropped step stays so unless an added one needs it.
  needed = needs.to_finish(catalog, requires, visits)
  unneeded = needs.to_finish(catalog, was, visits).difference(needed)
  added = requires.filter(step => not schedule.requires.has(step))
  staying = Set.of(schedule.dropped.all()).difference(needs.to_finish(catalog, added, visits))
  all = catalog.keys().filter(step => {
    left_behind.has(step) or unneeded.has(step) or staying.has(step)
  })

  (Dropped.of(all, needed), left_behind)
}

// True if a visit comes off the record when its step is left behind, since it's still to come or
// only waits for its result. One that has the passport, or is a course that's under way, stays.
pub fn comes_off_record(visit: Visit, today: Day) -> Bool {
  visit.is_upcoming(today) or visit.frees_on() <= today < visit.ready_on
}

// Returns the visits as they bear on a departure. One whose step is set aside needs nothing to
// last, and is done as soon as it frees the recruit.
pub fn as_counted(take visits: List<Visit>, set_aside: [StepId]) -> List<Visit> {
  for edit visit in visits {
    if set_aside.has(visit.step) {
      visit = Visit { ..visit, needs: [], ready_on: visit.frees_on() }
    }
  }

  visits
}

// Of these past visits, whose steps are set aside, returns those that are needed again if `step` is
// booked.
pub fn needed_again_by(step: Step, visits: [Visit]) -> List<Visit> {
  needed = needs.so_far(step.needs, visits)
  visits.filter(visit => needed.has(visit.step))
}
