// A relief worker who is being readied to fly.
import ./days { Day }
import ./planner { Obstacle }
import ./schedule { Schedule }
import ./visits { Visit }

pub type RecruitId = Text

// `obstacle` says why the schedule has no departure.
pub data Recruit { name: Text, available_from: Day, schedule: Schedule, obstacle: Obstacle? = none }

pub fn Recruit.upcoming(self, today: Day) -> List<Visit> {
  @schedule.visits.filter(visit => visit.is_upcoming(today))
}

pub fn Recruit.history(self, today: Day) -> List<Visit> {
  @schedule.visits.filter(visit => not visit.is_upcoming(today))
}
