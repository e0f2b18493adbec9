// The order in which the queue books recruits, and what it does when time is short.
import ./state { State }
import ./steps { Step }

test "recruits that a change has no time for stay queued, and are planned later in order" {
  var desk =
    Desk(0, Map.of_pairs([(StepId("training"), Step { result_days: 0 })]), Calendar(0), Map())
  for id in ["ann", "bo", "cy"] { desk.hire(id, id, 0, ["training"], []) }

  for day in 1..=2 { desk.calendar.open("training", day, 1) }

  desk.cancel_overbooked()
  desk.work_through_queue(budget: desk.effort.spent + 1)
  expect desk.recruits.map((_, recruit) => recruit.is_queued(0)) == [false, true, true]

  desk.work_through_queue_for("cy")
  expect desk.recruits.all((_, recruit) => not recruit.is_queued(0))
  expect desk.recruits.map((_, recruit) => recruit.schedule.departure) == [some(1), some(2), none]
}

test "however little time there is, a broken plan is redone before the queue is tried" {
  var state = State()
  state.steps.put("check", Step { result_days: 0 })
  state.steps.put("photo", Step { result_days: 1 })
  state.steps.put("visa", Step { needs: ["photo"], result_days: 1 })
  for place in [(StepId("photo"), 3), ("visa", 2), ("visa", 4), ("visa", 30)] {
    state.slots.put(place, 1)
  }

  state.slots.put(("photo", 1), 2)
  var desk = state.desk(0)
  desk.hire("ann", "Ann", 0, ["check"], [])
  for id in ["bo", "cy"] { desk.hire(id, id, 0, ["visa"], []) }

  _ = state.save(desk)
  state.slots.remove(("photo", 1))
  var departures = List<Day?>()
  for budget in 1..1_000 {
    desk = state.desk(0)
    desk.cancel_overbooked()
    desk.work_through_queue(budget)
    departures.push(desk.recruits["bo"].schedule.departure)
    for id in ["ann", "cy"] {
      expect desk.recruits[id].is_queued(0) or desk.recruits[id].obstacle is not none
    }
  }

  departures.dedup()
  expect departures == [some(31), some(5)]
}

// Ann and Cy wait for the medical of day 1, which Bo keeps. Day 10 has just opened, and would do
// only for him.
fn state_where_bo_frees_a_place() -> State {
  var state = State()
  medical = Step { result_days: 2, valid_days: 5 }
  state.steps.put("medical", medical)
  state.steps.put("visa", Step { result_days: 1 })
  for place in [(StepId("medical"), 1), ("medical", 10), ("visa", 12)] { state.slots.put(place, 1) }

  for id in [RecruitId("ann"), "bo", "cy"] {
    schedule = if id == "bo" {
      Schedule.of(["medical", "visa"], [Visit.booked("medical", medical, 1)], none)
    } else {
      Schedule.of(["medical"], [], none)
    }

    state.recruits.put(id, Recruit {
      name: id,
      available_from: 0,
      schedule: schedule else panic("it works"),
      retry_on: if id == "ann" { none } else { 0 },
      days_off: if id == "bo" { [] } else { [days.DayRange { from: 10, through: 10 }] },
    })
  }

  state
}

test "the job gives a freed place to the earliest hire, whoever's turn it is" {
  (id, has_time) = (each("bo", "cy"), each(true, false))
  var state = state_where_bo_frees_a_place()
  for _ in 0..4 {
    var desk = state.desk(0)
    if not has_time { desk.effort.spent = queue_budget - 1 }
    desk.work_through_queue_for(id)

    // The job saves nothing unless its recruit's time changes.
    was = state.recruits.get(id)?.retry_on
    expect was is none or desk.recruits[id].retry_on != was
    _ = state.save(desk)
  }

  expect state.recruits.all().values().map(recruit => recruit.schedule.departure)
    == [some(3), some(13), none]
}
