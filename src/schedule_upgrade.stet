// A recruit's row as it was saved before a schedule had all of its dropped steps. The store
// upgrades such rows as it reads them.
part of schedule

import ./days { DaysOff }
import ./planner { Obstacle }
import ./recruits { Recruit }

pub data RecruitV1 {
  name: Text,
  available_from: Day,
  schedule: ScheduleV1,
  obstacle: Obstacle? = none,
  retry_on: Day? = none,
  days_off: DaysOff = [],
  needed_again: List<StepId> = [],
} where schedule.departure is none or retry_on is none

pub RecruitV1 is store.Row

// `dropped` has only the steps that are set aside.
pub type ScheduleV1 {
  requires: List<StepId>,
  visits: List<Visit>,
  departure: Day?,
  dropped: List<StepId> = [],
}
  // allow(slow-guard): a recruit has few visits.
  claim is_workable(@requires, @dropped, @visits, @departure)

pub ScheduleV1 is store.Row

pub fn RecruitV1.upgraded(self) -> Recruit {
  Recruit {
    name: @name,
    available_from: @available_from,
    schedule: Schedule {
      requires: @schedule.requires,
      visits: @schedule.visits,
      departure: @schedule.departure,
      dropped: Dropped { set_aside: @schedule.dropped, needed_again: @needed_again },
    },
    obstacle: @obstacle,
    retry_on: @retry_on,
    days_off: @days_off,
  }
}
