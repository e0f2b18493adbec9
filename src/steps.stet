// The steps that coordinators define. Each is an appointment whose result is a document, and the
// two go by the same id.
import error
import json { Json }
import ./days { Day }

pub const max_steps = 200
pub const max_needs = 10

pub type StepId = Text
  where 1 <= it.size <= 40 and it.bytes.all(c => c is 'a'..='z' | '0'..='9' | '-' | '_'),
    "must be 1 to 40 lower-case letters, digits, hyphens or underscores"

// A passport that's `shown` is only needed at the appointment. One that's `kept` comes back with
// the result.
pub type PassportUse = not_needed | shown | kept
pub PassportUse is Json

pub type Needs = List<StepId> where it.size <= max_needs
pub type ResultDays = Int where 0 <= it <= 365
pub type AttendDays = Int where 1 <= it <= 365
pub type ValidDays = Int where 1 <= it <= 36_600

// `valid_days` counts the day that the result is ready, and is none if it never expires. A step
// with `attend_days` is a course, which takes that many whole days. Any other is a short
// appointment.
pub data Step {
  needs: Needs = [],
  result_days: ResultDays,
  valid_days: ValidDays? = none,
  passport: PassportUse = :not_needed,
  attend_days: AttendDays? = none,
}
  where passport is not :kept or result_days >= 1, "a passport is kept for at least one day",
    (attend_days else 0) <= result_days, "attend_days can't be more than result_days"

pub Step is Json

// How many days in a row the recruit has to be free.
pub fn Step.length(self) -> AttendDays { @attend_days else 1 }

pub fn Step.last_valid_day(self, ready_on: Day) -> Day? {
  if @valid_days is some(count) { ready_on + count - 1 } else { none }
}

// In a saved catalog, every need is a step, and no step needs itself, even through others.
pub type Catalog = Map<StepId, Step>

// Returns `wanted` and all that they need, once each, with every step after its needs.
pub fn in_working_order(catalog: Catalog, wanted: [StepId]) -> List<StepId> {
  claim result.all_distinct(id => id)

  var seen = Set<StepId>(), order = List<StepId>()
  for id in wanted {
    invariant order.all_distinct(each => each) and every each in order { seen.has(each) }

    add_after_needs(catalog, id, edit seen, edit order)
  }

  order
}

fn add_after_needs(catalog: Catalog, id: StepId, edit seen: Set<StepId>, edit order: List<StepId>) {
  claim adds_only_unseen(old seen, old order, seen, order)

  if seen.has(id) { return }
  seen.add(id)

  // allow(may-not-terminate): each step is seen once, and there are at most `max_steps`.
  for need in catalog[id].needs {
    // This step is seen already, so none of its needs can add it to the order.
    invariant seen.has(id) and ((old order).has(id) or not order.has(id))

    add_after_needs(catalog, need, edit seen, edit order)
  }

  order.push(id)
}

spec fn adds_only_unseen(
  seen_before: Set<StepId>,
  before: [StepId],
  seen: Set<StepId>,
  order: [StepId],
) -> Bool {
  (every id: StepId {
    if seen_before.has(id) { seen.has(id) }
  })
    and (every id in order { before.has(id) or (seen.has(id) and not seen_before.has(id)) })
    and if before.all_distinct(id => id) and every id in before { seen_before.has(id) } {
      order.all_distinct(id => id)
    }
}

// Fails with 400, naming the request's `field`, unless all of these steps are defined.
pub fn check_known(catalog: Catalog, ids: [StepId], field: Str) {
  if not ids.all(id => catalog.has(id)) {
    fail error.with_field(error.bad_request("names an undefined step", code: "unknown_step"), field)
  }
}

// Fails unless the catalog can take this as a new step, or as a new definition of an old one.
pub fn check_definition(catalog: Catalog, id: StepId, step: Step) {
  check_known(catalog, step.needs, "needs")
  if in_working_order(catalog, step.needs).has(id) {
    fail error.conflict("the step would need its own result", code: "circular_needs")
  }

  if not catalog.has(id) and catalog.size >= max_steps {
    fail error.conflict("there can be at most {max_steps} steps", code: "too_many_steps")
  }
}
