import random
import ./model { World, random_world }
import ./schedule { Schedule }

// Books the world's recruit at a desk of their own, and shows them.
fn World.view(self) -> RecruitView {
  var state = State()
  for id, step in @catalog {
    state.steps.put(id, step)
    for day in @open[id] { state.slots.put((id, day), 1) }
  }

  schedule = Schedule.of(@requires, @history, none) else panic("what's past breaks no rule")
  state.recruits.put("ann", Recruit { name: "Ann", available_from: @available_from, schedule })
  var desk = state.desk(0)
  desk.rebook("ann")
  _ = state.save(desk)
  recruit_view(state, "ann", desk.recruits["ann"], 0)
}

// Returns every way to attend the same appointments, each no later than it's booked, if nothing
// that's booked expired. The passport goes round in the same order, and a renewal is still awaited.
fn World.replays(self, booked: [VisitView]) -> List<List<Visit>> {
  days_booked = Map.of(booked, visit => (visit.step, visit.on.day_number()))
  var world = @with_lasting(@catalog.keys())
  for id, open in @open {
    world.open[id] = open.filter(day => day <= (days_booked.get(id) else 0))
  }

  world.choices().filter(visits => {
    visits.size == booked.size and world.can_attend(visits) and visits.all(visit => {
      day = days_booked[visit.step]
      visits.all(other => {
        share_passport = other.passport is :kept and model.uses_passport(visit)
        awaits = visit.needs.has(other.step) and not model.has_all(@history, [other.step], day)
        (not share_passport or (other.on <= visit.on) == (days_booked[other.step] <= day))
          and (not awaits or other.ready_on <= visit.on)
      })
    })
  })
}

// Follows the path back from the departure. Each step on it has to be as early as it could be, and
// only the first may have no earlier place, or else the path starts too soon or too late.
fn World.expect_no_slack(self, path: [Link], departure: Day, replays: [List<Visit>]) {
  var day = departure
  for at, link in reverse path {
    day -= link.result_days
    if day > 0 {
      tries = replays.flat_map(visits => visits.filter(visit => visit.step == link.step))
      expect tries.map(visit => visit.on).min() == day
      expect @open[link.step].any(open => @available_from <= open < day) == (at > 0)
    }

    day -= link.waiting_days
  }

  expect day == 0 or day == max(1, @available_from)
}

test "the critical path has no slack, and the step that's blamed takes most of it" {
  set_time_limit(2m)
  var rng = random.new(3), compared = 0
  for _ in 0..5_000 {
    world = random_world(edit rng)
    view = world.view()
    expect view.departure?.day_number() == world.earliest()
    departure = view.departure?.day_number() else continue
    if departure == world.available_from {
      expect view.held_up_by?.step is none
      continue
    }

    hold_up = view.held_up_by else panic("a later departure is held up by something")
    most = view.critical_path.map(link => link.waiting_days + link.result_days).max()
    expect view.critical_path.any(link => {
      hold_up.step == link.step
        and most == link.waiting_days + link.result_days
        and (hold_up.reason == "appointment") == (link.waiting_days > link.result_days)
    })

    // Where an expiry is what delays the departure, the path does have slack.
    replays = world.replays(view.visits.filter(visit => visit.status is :booked))
    if replays.all(visits => world.last_result(visits) == departure) {
      world.expect_no_slack(view.critical_path, departure, replays)
      compared += 1
    }
  }

  expect compared > 3_500
}
