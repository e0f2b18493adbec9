// Shares the places out among recruits. A Desk is a working copy of all that's still ahead, which a
// change loads, edits and saves.
import error
import ./calendar { Calendar }
import ./days { Day }
import ./planner { Planner }
import ./recruits { Recruit, RecruitId }
import ./schedule { Schedule }
import ./search { Effort, Plan }
import ./steps { Catalog, StepId }

// The most recruits who can be yet to depart.
pub const max_recruits = 1_000

// `recruits` is in order of hiring, and `calendar` counts all of their upcoming visits.
pub type Desk {
  pub readonly today: Day,
  pub readonly catalog: Catalog,
  pub readonly recruits: Map<RecruitId, Recruit>,
  calendar: Calendar,
  effort: Effort = Effort {},
}

// `calendar` has each day's places, with nothing booked.
pub fn Desk.new(
  today: Day,
  take catalog: Catalog,
  take calendar: Calendar,
  take recruits: Map<RecruitId, Recruit>,
) -> Desk {
  for _, recruit in recruits { calendar.book(recruit.schedule.visits) }

  Desk { today, catalog, recruits, calendar }
}

pub fn Desk.hire(edit self, id: RecruitId, name: Str, available_from: Day, requires: [StepId]) {
  if @recruits.size >= max_recruits {
    fail error.conflict("{max_recruits} recruits are yet to depart", code: "too_many_recruits")
  }

  schedule = Schedule.of(requires, [], none) else panic("an empty schedule breaks no rule")
  @recruits[id] = Recruit { name, available_from, schedule }
  @book(id)
}

// Books the recruit's earliest plan, or notes why there's none.
fn Desk.book(edit self, id: RecruitId) {
  recruit = @recruits[id]
  planner = Planner(
    @catalog,
    recruit.schedule.requires,
    recruit.history(@today),
    recruit.available_from,
    @today,
    step => @calendar.free_days(step),
  )
  plan = planner.earliest(edit @effort) catch obstacle {
    @recruits[id].obstacle = obstacle
    return
  }

  @set_schedule(id, schedule_for(recruit, plan, @today))
}

fn schedule_for(recruit: Recruit, plan: Plan, today: Day) -> Schedule {
  visits = (recruit.history(today) + plan.visits).sorted_by(visit => visit.on)
  Schedule.of(recruit.schedule.requires, visits, plan.departure)
    else panic("the planner proposed a schedule that breaks a rule")
}

fn Desk.set_schedule(edit self, id: RecruitId, take schedule: Schedule) {
  edit recruit = @recruits[id]
  @calendar.release(recruit.schedule.visits)
  @calendar.book(schedule.visits)
  recruit.schedule = schedule
  recruit.obstacle = none
}
