// Plans one recruit's appointments, given what they've done so far and the days that are open to
// them. It only proposes: a plan counts once a Schedule has been made of it.
import ./days { Day, DaysOff }
import ./dropped_steps
import ./needs
import ./promises
import ./search { Effort, Plan, Task }
import ./steps { Catalog, StepId }
import ./visits { Visit }

// The most steps that one recruit can need, counting those that other steps need.
pub const max_steps_each = 40

const search_budget = 1_000_000
const preference_budget = 50_000

// Why a recruit has no plan.
pub type Obstacle = no_place(StepId) | would_expire(StepId) | too_many_steps | search_limit

pub type Planner { tasks: List<Task>, earliest_departure: Day, days_off: DaysOff }
  claim @tasks.all_distinct(task => task.id)
  claim @tasks.size <= max_steps_each

pub spec fn Planner.offers(self, visit: Visit) -> Bool { search.offers(@tasks, visit) }

// Every visit is on offer, and no step is booked twice.
pub spec fn Planner.can_book(self, visits: [Visit]) -> Bool {
  (every visit in visits { @offers(visit) }) and visits.all_distinct(visit => visit.step)
}

pub spec fn Planner.has_days_off(self, days_off: DaysOff) -> Bool { @days_off == days_off }

pub spec fn Planner.can_leave_on(self, day: Day) -> Bool { not promises.is_off(day, @days_off) }

pub spec fn Planner.offers_no_more_than(self, other: Planner) -> Bool {
  every visit: Visit {
    if @offers(visit) { other.offers(visit) }
  }
}

// `history` is the visits that can't be moved. Those whose steps are `set_aside` only count if
// something that's booked needs them. `open_days` lists the days after today on which a step could
// see this recruit, in order. Returns none if they need too many steps.
pub fn Planner.of(
  catalog: Catalog,
  requires: [StepId],
  history: [Visit],
  available_from: Day,
  days_off: DaysOff,
  today: Day,
  set_aside: [StepId],
  open_days: fn(StepId) -> List<Day>,
) -> Planner? {
  claim if result is some(planner) { planner.has_days_off(days_off) }
  claim every visit: Visit {
    if result is some(planner) and planner.offers(visit) {
      promises.is_appointment(visit, catalog.get(visit.step), today)
        and open_days(visit.step).has(visit.on)
        and promises.avoids(visit, days_off)
    }
  }

  counted = dropped_steps.as_counted(history, set_aside)
  wanted = requires + counted.flat_map(visit => visit.needs)
  uncounted = history.filter(visit => set_aside.has(visit.step))
  order = steps.in_working_order(catalog, needs.to_redo(catalog, wanted, uncounted).keys())
  if order.size > max_steps_each { return none }

  // A visit that has begun ends after today if it's a course, or if the clock was set back.
  last_visit = history.map(visit => visit.ends_on()).max() else today
  start = max(available_from, days.first_bookable(max(today, last_visit)))
  passport_back = last_ready(history, start, visit => visit.passport is :kept)
  var tasks = List<Task>()
  for at, id in order {
    invariant tasks.size == at and every i in 0..at { tasks[i].id == order[i] }

    // This is why all that's on offer is a real appointment, on days when the recruit is free.
    invariant every task in tasks {
      catalog.get(task.id) == task.step and every day in task.days {
        day > today
          and open_days(task.id).has(day)
          and days.are_free(days_off, day, day + task.step.length() - 1)
      }
    }

    step = catalog[id]

    // Nobody applies again for a result that they're still waiting for.
    var first = last_ready(history, start, visit => visit.step == id)
    if step.passport is not :not_needed { first = max(first, passport_back) }
    needed_again = dropped_steps.needed_again_by(step, uncounted)
    tasks.push(Task {
      id,
      step,
      needs: positions_in(order, step.needs),
      also_wants: positions_in(order, needed_again.flat_map(visit => visit.needs)),
      awaits: last_ready(needed_again, today, _ => true),
      is_wanted: wanted.has(id),
      documents: history.filter(visit => visit.step == id),
      days: open_days(id).filter(day => {
        day >= first and days.are_free(days_off, day, day + step.length() - 1)
      }),
    })
  }

  earliest_departure = last_ready(counted, max(today, available_from), _ => true)
  Planner { tasks, earliest_departure, days_off }
}

fn positions_in(order: [StepId], needs: [StepId]) -> List<Size> {
  needs.map(need => order.find(need) else panic("the order has every need"))
}

// Returns the day when the last of the chosen visits is ready, or `start` if that's later.
fn last_ready(history: [Visit], start: Day, is_chosen: fn(Visit) -> Bool) -> Day {
  claim result >= start

  var last = start
  for visit in history {
    if is_chosen(visit) { last = max(last, visit.ready_on) }
  }

  last
}

// Returns the plan with the earliest departure, or fails with the reason that there's none.
pub fn Planner.earliest(self, edit effort: Effort) -> Plan {
  claim if succeeds { @can_book(result.visits) }

  match @search(@earliest_departure, days.last_day, edit effort) {
    :found(plan) => plan
    :gave_up => fail Obstacle.search_limit
    :no_place(_) | :too_late => fail @diagnose(edit effort)
  }
}

// Returns the plan with the earliest departure in that range, if it finds one.
pub fn Planner.between(self, from: Day, latest: Day, edit effort: Effort) -> Plan? {
  claim if result is some(plan) { @can_book(plan.visits) }

  :found(plan) = @search(max(from, @earliest_departure), latest, edit effort) else return none
  plan
}

fn Planner.search(self, from: Day, latest: Day, edit effort: Effort) -> search.Outcome {
  effort.spent += @tasks.sum(task => task.days.size + @tasks.size)  // for making this Planner
  search.earliest_plan(@tasks, @days_off, from, latest, search_budget, edit effort)
}

// Tells a shortage of places from a document that can't last, by planning as if none expired.
fn Planner.diagnose(self, edit effort: Effort) -> Obstacle {
  var lasting = copy self
  for edit task in lasting.tasks { task.step.valid_days = none }

  var plan = match lasting.search(@earliest_departure, days.last_day, edit effort) {
    :found(found) => found
    :no_place(id) => return :no_place(id)
    :gave_up => return :search_limit
    :too_late => panic("a search with no deadline can't miss it")
  }

  // A document that expires in this plan might last if it were booked later. So give them their
  // expiry back one at a time, and blame the one that leaves no plan.
  limit = effort.spent + search_budget
  loop {
    at = @first_to_expire(plan) else panic("the search missed a plan in which nothing expires")
    lasting.tasks[at].step.valid_days = @tasks[at].step.valid_days
    if effort.spent > limit { return :would_expire(@tasks[at].id) }
    :found(next) = lasting.search(@earliest_departure, days.last_day, edit effort)
      else return :would_expire(@tasks[at].id)
    plan = next
  }
}

// Returns the first task whose document wouldn't last until the plan's departure.
fn Planner.first_to_expire(self, plan: Plan) -> Size? {
  for visit in plan.visits {
    at = @position(visit.step) else panic("a visit has a task")
    if not Visit.booked(visit.step, @tasks[at].step, visit.on).is_valid_on(plan.departure) {
      return at
    }
  }

  none
}

fn Planner.position(self, id: StepId) -> Size? { @tasks.find_where(task => task.id == id) }

// Changes `plan` to book this step only on one of `preferred`, unless that would change its
// departure. Later preferences have to respect the ones that were met.
pub fn Planner.prefer(
  edit self,
  edit plan: Plan,
  id: StepId,
  preferred: [Day],
  edit effort: Effort,
) {
  claim @offers_no_more_than(old self)
  claim plan.visits == (old plan).visits or (old self).can_book(plan.visits)

  at = @position(id) else return
  effort.spent += preferred.size
  open = @tasks[at].days
  narrowed = preferred.filter(day => open.get(open.partition_point(each => each < day)) == day)
  all_days = replace(edit @tasks[at].days, narrowed)
  if plan.visits.all(visit => visit.step != id or preferred.has(visit.on)) { return }

  outcome = search.earliest_plan(
    @tasks,
    @days_off,
    plan.departure,
    plan.departure,
    preference_budget,
    edit effort,
  )
  if outcome is :found(better) { plan = better } else { @tasks[at].days = all_days }
}

// Changes `plan` to keep as many of these appointments as it can, the soonest first.
pub fn Planner.keep(edit self, edit plan: Plan, booked: [Visit], edit effort: Effort) {
  claim plan.visits == (old plan).visits or (old self).can_book(plan.visits)
  claim (old self).can_leave_on(plan.departure)

  for visit in booked {
    invariant @offers_no_more_than(old self)
    invariant plan.visits == (old plan).visits or (old self).can_book(plan.visits)

    @prefer(edit plan, visit.step, [visit.on], edit effort)
  }

  // If the first search ran out of budget, these may have come upon a quicker plan than it did.
  var last = last_ready(plan.visits, @earliest_departure, _ => true)
  for task in @tasks {
    if task.awaits > last and plan.visits.any(visit => visit.step == task.id) { last = task.awaits }
  }

  plan.departure = days.first_free(@days_off, last)
}
