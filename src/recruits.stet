// A relief worker who is being readied to fly.
import server/store
import ./days { Day, DaysOff }
import ./dropped_steps
import ./planner { Obstacle, Planner }
import ./promises { places_used }
import ./schedule { RecruitV1, Schedule }
import ./search { Plan }
import ./steps { Catalog, StepId }
import ./visits { Place, Visit }

pub type RecruitId = Text

// `obstacle` says why the schedule had no departure when it was last planned, and `retry_on` when
// it's next worth trying.
pub data Recruit {
  name: Text,
  available_from: Day,
  schedule: Schedule,
  obstacle: Obstacle? = none,
  retry_on: Day? = none,
  days_off: DaysOff = [],
} where schedule.departure is none or retry_on is none

pub Recruit is store.Row {
  version = 2
  fn upgrade(take old: RecruitV1) -> Recruit { old.upgraded() }
}

pub fn Recruit.is_queued(self, today: Day) -> Bool { @retry_on is some(day) and day <= today }

// Returns the day that they left, which is none until that day is over.
pub fn Recruit.departed_on(self, today: Day) -> Day? {
  if @schedule.departure is some(day) and day < today { day } else { none }
}

// The first day, from today on, when they're free and every result that they await is back.
pub fn Recruit.first_day_to_leave(self, today: Day) -> Day {
  last_result = @counted_visits().map(visit => visit.ready_on).max() else today
  days.first_free(@days_off, max(last_result, max(today, @available_from)))
}

pub fn Recruit.counted_visits(self) -> List<Visit> {
  dropped_steps.as_counted(@schedule.visits, @schedule.dropped.set_aside)
}

pub fn Recruit.upcoming(self, today: Day) -> List<Visit> {
  @schedule.visits.filter(visit => visit.is_upcoming(today))
}

pub fn Recruit.history(self, today: Day) -> List<Visit> {
  @schedule.visits.filter(visit => not visit.is_upcoming(today))
}

pub spec fn Recruit.names(self, step: StepId) -> Bool {
  @schedule.requires.has(step)
    or any visit in @schedule.visits { visit.step == step or visit.needs.has(step) }
}

pub fn Recruit.steps_named(self) -> Set<StepId> {
  claim every step: StepId { result.has(step) == @names(step) }

  var named = Set.of(@schedule.requires)
  for visit in @schedule.visits {
    named.add(visit.step)
    named.extend(visit.needs)
  }

  named
}

pub fn Recruit.set_schedule(edit self, take schedule: Schedule) {
  @retry_on = none
  @schedule = schedule
  @obstacle = none
}

// Returns none if they need too many steps.
pub fn Recruit.planner(
  self,
  catalog: Catalog,
  today: Day,
  open_days: fn(StepId) -> List<Day>,
) -> Planner? {
  history = @history(today)
  Planner.of(
    catalog,
    @schedule.requires,
    history,
    @available_from,
    @days_off,
    today,
    dropped_steps.with_visits(catalog, @schedule, history).set_aside,
    open_days,
  )
}

// Records why no plan was found, unless the one that they have still works.
pub fn Recruit.note_obstacle(edit self, take obstacle: Obstacle, today: Day) {
  if @schedule.departure is not none { return }

  // Once an appointment has taken place its document can be renewed, which may allow a plan.
  @retry_on = @upcoming(today).map(visit => visit.on).min()
  @obstacle = obstacle
}

// A schedule that works is only changed to leave earlier, or to give up appointments it can spare.
pub fn Recruit.gains_by(self, plan: Plan) -> Bool {
  departure = @schedule.departure else return true
  plan.departure < departure
    or (plan.departure == departure and plan.visits.all(visit => @schedule.visits.has(visit)))
}

pub fn Recruit.schedule_for(self, plan: Plan, catalog: Catalog, today: Day) -> Schedule {
  claim result.departure == plan.departure and result.requires == @schedule.requires
  claim every visit: Visit {
    result.visits.has(visit)
      == (plan.visits.has(visit) or (@schedule.visits.has(visit) and not visit.is_upcoming(today)))
  }

  claim every place: Place {
    places_used(result.visits, place, today) == places_used(plan.visits, place, today)
  }

  visits = (@history(today) + plan.visits).sorted_by(visit => visit.on)
  dropped = dropped_steps.with_visits(catalog, @schedule, visits)
  Schedule.of(@schedule.requires, visits, plan.departure, dropped)
    else panic("the planner proposed a schedule that breaks a rule")
}

// A recruit as they were before a change, if they'd been hired, and after it.
pub data Update { id: RecruitId, before: Recruit?, after: Recruit }
