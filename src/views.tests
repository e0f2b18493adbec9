import random
import ./draws { Kind, random_world }
import ./fixtures
import ./model { World, subsets }

// Books the world's recruit at a desk of their own, and shows them once these places have opened.
fn World.view(self, opened: [Place] = []) -> RecruitView {
  var state = fixtures.state_of(self), desk = state.desk(0)
  desk.rebook("ann")
  _ = state.save(desk)
  for place in opened { state.slots.put(place, 1) }

  recruit_view(state, "ann", desk.recruits["ann"], 0)
}

// Returns every way to attend the same appointments, each no later than it's booked, if nothing
// that's booked expired. The passport goes round in the same order, and a renewal is still awaited.
fn World.replays(self, booked: [VisitView]) -> List<List<Visit>> {
  days_booked = Map.of(booked, visit => (visit.step, visit.on.day_number()))
  var world = @with_lasting(@catalog.keys())
  for id, open in @open {
    world.open[id] = open.filter(day => day <= (days_booked.get(id) else 0))
  }

  world.choices().filter(visits => {
    visits.size == booked.size and world.can_attend(visits) and visits.all(visit => {
      day = days_booked[visit.step]
      visits.all(other => {
        share_passport = other.passport is :kept and model.uses_passport(visit)
        awaits = visit.needs.has(other.step) and not model.has_all(@history, [other.step], day)
        (not share_passport or (other.on <= visit.on) == (days_booked[other.step] <= day))
          and (not awaits or other.ready_on <= visit.on)
      })
    })
  })
}

// True if every appointment is on the same side of each course as it's booked.
fn keeps_course_order(replay: [Visit], booked: [VisitView]) -> Bool {
  days_booked = Map.of(booked, visit => (visit.step, visit.on.day_number()))
  replay.all(course => {
    course.attend_days is none or replay.all(other => {
      (other.on < course.on) == (days_booked[other.step] < days_booked[course.step])
    })
  })
}

// The open days on which the recruit is free for the whole step.
fn World.usable_days(self, step: StepId) -> List<Day> {
  @open[step].filter(open => {
    taken = List.filled_by(@catalog[step].attend_days else 1, i => Day(open + i))
    open >= @available_from and not taken.any(day => model.is_off(@days_off, day))
  })
}

fn days_tried(replays: [List<Visit>], step: StepId) -> List<Day> {
  replays.flat_map(visits => visits.filter(visit => visit.step == step)).map(visit => visit.on)
}

// Follows the path back from the departure. Each step on it has to be on a day that it could have,
// and have no earlier one short of changing places with a course. Only the first may have no
// earlier place, or else the path starts too soon or too late.
fn World.expect_no_slack(
  self,
  path: [Link],
  departure: Day,
  booked: [VisitView],
  replays: [List<Visit>],
) {
  in_order = replays.filter(replay => keeps_course_order(replay, booked))
  var day = departure
  for at, link in reverse path {
    day -= link.result_days
    if day > 0 {
      expect days_tried(replays, link.step).has(day)
      expect days_tried(in_order, link.step).all(other => other >= day)
      expect @usable_days(link.step).any(open => open < day) == (at > 0)
    }

    day -= link.waiting_days
  }

  expect day == 0 or day == max(1, @available_from)
}

// The earliest departure with the same appointments in the same order, if these never expired.
fn World.earliest_if_lasting(self, ids: [StepId], replays: [List<Visit>]) -> Day? {
  replays
    .filter_map(visits => {
      day = @last_result(visits)
      all_last = visits.all(visit => {
        ids.has(visit.step) or day < visit.ready_on + (@catalog[visit.step].valid_days else 99)
      })

      if all_last { day } else { none }
    })
    .min()
}

// A step on the path may only wait past an open day if its own expiry delays the departure. Several
// may do so, so it has to make the difference once some of the others last.
fn World.has_only_costly_waits(self, path: [Link], departure: Day, replays: [List<Visit>]) -> Bool {
  var day = departure
  for at, link in reverse path {
    on = day - link.result_days
    day = on - link.waiting_days

    // A passport is handed in no sooner than the day after it's shown.
    follows_showing = at > 0
      and path[at - 1].result_days == 0
      and @catalog[path[at - 1].step].passport is :shown
      and @catalog[link.step].passport is :kept
    first = if follows_showing { day + 1 } else { day }
    if not @open[link.step].any(open => first <= open < on) { continue }
    is_costly = subsets(@catalog.keys()).any(others => {
      @earliest_if_lasting(others, replays) != @earliest_if_lasting(others + [link.step], replays)
    })

    if not is_costly { return false }
  }

  true
}

test "the critical path has no slack, and the step that's blamed takes most of it" {
  set_time_limit(2m)
  kind = each(Kind.all)
  var rng = random.new(3), compared = 0
  for _ in 0..5_000 {
    world = random_world(edit rng, kind)
    view = world.view()
    expect view.departure?.day_number() == world.earliest()
    departure = view.departure?.day_number() else continue
    if departure == world.available_from {
      expect view.held_up_by?.step is none
      continue
    }

    hold_up = view.held_up_by else panic("a later departure is held up by something")
    booked = view.visits.filter(visit => visit.status is :booked)
    replays = world.replays(booked)
    if hold_up.reason == "not_available" {
      expect hold_up.step is none and view.critical_path.is_empty()
      expect model.is_off(world.days_off, departure - 1)
      expect replays.any(
        visits => (world.history + visits).all(visit => visit.ready_on < departure)
      )
      continue
    }

    expect view.visits.any(visit => visit.ready_on.day_number() == departure)
    most = view.critical_path.map(link => link.waiting_days + link.result_days).max()
    expect view.critical_path.any(link => {
      hold_up.step == link.step
        and most == link.waiting_days + link.result_days
        and (hold_up.reason == "appointment") == (link.waiting_days > link.result_days)
    })

    // Where an expiry is what delays the departure, the path does have slack. So it does where one
    // is all that puts a result after days off.
    is_always_due = replays.all(visits => {
      world.last_result(visits) == departure
        and (world.history + visits).any(visit => visit.ready_on == departure)
    })

    if is_always_due {
      world.expect_no_slack(view.critical_path, departure, booked, replays)
      compared += 1
    }
  }

  expect compared > if kind is :with_courses_and_days_off { 2_500 } else { 3_500 }
}

test "where an expiry delays the departure, the path follows the document that does it" {
  set_time_limit(2m)
  var rng = random.new(5), compared = 0, misleading = 0
  for _ in 0..20_000 {
    var world = random_world(edit rng)
    world.history.clear()
    view = world.view()
    departure = view.departure?.day_number() else continue
    replays = world.replays(view.visits)
    if replays.all(visits => world.last_result(visits) == departure) { continue }
    if not world.has_only_costly_waits(view.critical_path, departure, replays) { misleading += 1 }
    compared += 1
  }

  // Where two expiries would each force the same date, the path may follow the one that comes of
  // the other's delay.
  expect compared > 800 and misleading <= 6
}

test "a result that's due on departure day ends the path, whatever places open" {
  set_time_limit(2m)
  var rng = random.new(6), after_days_off = 0
  for _ in 0..20_000 {
    world = random_world(edit rng, :with_courses_and_days_off)
    opened = List.filled_by(rng.below(12), _ => {
      (copy world.catalog.key_at(rng.below(4)), Day(1 + rng.below(14)))
    })

    view = world.view(opened)
    departure = view.departure?.day_number() else continue
    if departure == world.available_from { continue }
    due = view.visits.filter(visit => visit.ready_on == view.departure)
    if view.critical_path.last() is some(last) {
      expect due.any(visit => visit.step == last.step) and view.held_up_by?.step is not none
      if model.is_off(world.days_off, departure - 1) { after_days_off += 1 }
    } else {
      // An appointment on the day itself may only be there so that a document lasts.
      expect due.all(visit => visit.on == view.departure)
      expect due.is_empty()
        or view.visits.any(visit => visit.status is :booked and visit.valid_until is not none)
    }
  }

  expect after_days_off > 500
}
