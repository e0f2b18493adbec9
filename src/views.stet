// How recruits, their changes and notices look in a reply.
import format
import json { Json }
import time
import ./changes { Change, Notice, NoticeId }
import ./critical_path { Link }
import ./days { Day, date_of }
import ./planner { Obstacle }
import ./recruits { Recruit, RecruitId, Update }
import ./state { State }
import ./steps { PassportUse, StepId }
import ./visits { Place, Visit }

type VisitStatus = booked | awaiting_result | done

data VisitView {
  step: StepId,
  on: time.Date,
  ends_on: time.Date,
  ready_on: time.Date,
  valid_until: time.Date?,
  passport: PassportUse,
  status: VisitStatus,
  confirmed: Bool,
}

VisitView is Json { writes_null = true }

type Status = waiting | scheduled | departed
data HoldUpView { step: StepId?, reason: Text }
HoldUpView is Json { writes_null = true }

data DayRangeView { from: time.Date, through: time.Date }

pub data RecruitView {
  id: RecruitId,
  name: Text,
  requires: List<StepId>,
  available_from: time.Date,
  days_off: List<DayRangeView>,
  status: Status,
  departure: time.Date?,
  held_up_by: HoldUpView?,
  critical_path: List<Link>,
  visits: List<VisitView>,
}

pub RecruitView is Json { writes_null = true }

pub fn recruit_view(state: State, id: RecruitId, recruit: Recruit, today: Day) -> RecruitView {
  chain = critical_path.of(recruit, today, state)
  schedule = recruit.schedule
  RecruitView {
    id,
    name: recruit.name,
    requires: schedule.requires,
    available_from: date_of(recruit.available_from),
    days_off: recruit.days_off.map(off => {
      DayRangeView { from: date_of(off.from), through: date_of(off.through) }
    }),
    status: match schedule.departure {
      none => :waiting
      some(_) => if recruit.departed_on(today) is none { :scheduled } else { :departed }
    },
    departure: schedule.departure.map(date_of),
    held_up_by: hold_up_view(recruit, chain, today),
    critical_path: chain,
    visits: schedule.visits.map(visit => visit_view(visit, today)),
  }
}

fn hold_up_view(recruit: Recruit, chain: [Link], today: Day) -> HoldUpView? {
  if recruit.is_queued(today) { return HoldUpView { step: none, reason: "queued" } }
  departure = recruit.schedule.departure else return recruit.obstacle.map(obstacle_view)
  only_waits_for_days_off = chain.is_empty() and departure == recruit.first_day_to_leave(today)
  if today < departure and (departure == recruit.available_from or only_waits_for_days_off) {
    return HoldUpView { step: none, reason: "not_available" }
  }

  link = try critical_path.longest(chain)
  HoldUpView {
    step: link.step,
    reason: if link.waiting_days > link.result_days { "appointment" } else { "result" },
  }
}

fn obstacle_view(obstacle: Obstacle) -> HoldUpView {
  match obstacle {
    :no_place(step) => HoldUpView { step, reason: "no_place" }
    :would_expire(step) => HoldUpView { step, reason: "would_expire" }
    :too_many_steps => HoldUpView { step: none, reason: "too_many_steps" }
    :search_limit => HoldUpView { step: none, reason: "search_limit" }
  }
}

fn visit_view(visit: Visit, today: Day) -> VisitView {
  VisitView {
    step: visit.step,
    on: date_of(visit.on),
    ends_on: date_of(visit.ends_on()),
    ready_on: date_of(visit.ready_on),
    valid_until: visit.valid_until.map(date_of),
    passport: visit.passport,
    status: if visit.is_upcoming(today) {
      :booked
    } else if visit.ready_on > today {
      :awaiting_result
    } else {
      :done
    },
    confirmed: visit.is_confirmed,
  }
}

data AppointmentView { step: StepId, on: time.Date }

// What a coordinator has to tell one recruit.
pub data ChangeView {
  id: RecruitId,
  name: Text,
  departure_was: time.Date?,
  departure: time.Date?,
  canceled: List<AppointmentView>,
  booked: List<AppointmentView>,
}

pub ChangeView is Json { writes_null = true }

pub data ChangesReply is Json { changes: List<ChangeView> }

pub data NoticeView is Json {
  notice: NoticeId,
  made_on: time.Date,
  change: format.Flat<ChangeView>,
}

pub fn notice_view(id: NoticeId, notice: Notice) -> NoticeView {
  NoticeView {
    notice: id,
    made_on: date_of(notice.made_on),
    change: format.Flat(change_view(notice.change)),
  }
}

// Leaves out the recruits whose appointments and departure are the same as before.
pub fn change_views(updates: [Update]) -> List<ChangeView> {
  updates.filter_map(Change.of).map(change_view)
}

fn change_view(change: Change) -> ChangeView {
  ChangeView {
    id: change.id,
    name: change.name,
    departure_was: change.departure_was.map(date_of),
    departure: change.departure.map(date_of),
    canceled: change.canceled.map(appointment_view),
    booked: change.booked.map(appointment_view),
  }
}

fn appointment_view(place: Place) -> AppointmentView {
  AppointmentView { step: place.0, on: date_of(place.1) }
}
