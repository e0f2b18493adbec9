// What some steps need, directly or through other steps. That has three answers, since a visit
// keeps the needs that it was booked with when its step is edited. Each answer has the `wanted`
// steps themselves, and all of the answer before it.
import ./steps { Catalog, StepId }
import ./visits { Visit }

// What these visits needed, as they were booked.
pub fn so_far(wanted: [StepId], visits: [Visit]) -> Set<StepId> { follow(wanted, visits, _ => []) }

// As well as that, what the steps that have no visit yet are going to need.
pub fn to_finish(catalog: Catalog, wanted: [StepId], visits: [Visit]) -> Set<StepId> {
  follow(wanted, visits, step => {
    if visits.any(visit => visit.step == step) { [] } else { catalog[step].needs }
  })
}

// As well as that, what any of the steps would need if it were done again.
pub fn to_redo(catalog: Catalog, wanted: [StepId], visits: [Visit]) -> Set<StepId> {
  follow(wanted, visits, step => catalog[step].needs)
}

fn follow(wanted: [StepId], visits: [Visit], needs_of: fn(StepId) -> List<StepId>) -> Set<StepId> {
  var found = Set.of(wanted), at = 0
  while at < found.size {
    step = copy found.key_at(at)
    found.extend(needs_of(step))
    for visit in visits {
      if visit.step == step { found.extend(visit.needs) }
    }

    at += 1
  }

  found
}
