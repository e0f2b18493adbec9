// A slow model of planning, which tries every choice of days. It's written from NOTES.md, and calls
// none of the program's functions, so that a slip in those can't be in both.
import ./days { Day, DaysOff }
import ./steps { Catalog, PassportUse, Step, StepId }
import ./visits { Visit }

// One recruit's situation. Today is day 0.
pub data World {
  catalog: Catalog = Map(),
  open: Map<StepId, List<Day>> = Map(),
  requires: List<StepId> = [],
  history: List<Visit> = [],
  available_from: Day = 0,
  days_off: DaysOff = [],
  dropped: List<StepId> = [],  // whether they're set aside or needed again
}

pub fn is_off(days_off: DaysOff, day: Day) -> Bool {
  days_off.any(off => off.from <= day <= off.through)
}

pub fn World.add(edit self, id: StepId, step: Step, open: List<Day>) {
  @catalog[id] = step
  @open[id] = open
}

// Returns every choice of one open day or none for each step, whether or not it works.
pub fn World.choices(self) -> List<List<Visit>> {
  var choices: List<List<Visit>> = [[]]
  for id, step in @catalog {
    usable = @open[id].filter(day => {
      day >= @available_from and @history.all(visit => visit.step != id or visit.ready_on <= day)
    })

    choices += choices.flat_map(chosen => usable.map(day => chosen + [appointment(id, step, day)]))
  }

  choices
}

pub fn appointment(id: StepId, step: Step, on: Day) -> Visit {
  Visit {
    step: id,
    on,
    ready_on: on + step.result_days,
    valid_until: step.valid_days.map(count => Day(on + step.result_days + count - 1)),
    needs: step.needs,
    passport: step.passport,
    is_confirmed: false,
    attend_days: step.attend_days,
  }
}

// The days on which the recruit has to be there.
pub fn days_taken(visit: Visit) -> List<Day> {
  List.filled_by(visit.attend_days else 1, i => Day(visit.on + i))
}

// True if no appointment shares a day with a course.
pub fn leaves_courses_alone(visits: [Visit]) -> Bool {
  for at, course in visits {
    if course.attend_days is none { continue }
    course_days = days_taken(course)
    for other_at, other in visits {
      if other_at == at or other.is_confirmed { continue }
      if days_taken(other).any(day => course_days.has(day)) { return false }
    }
  }

  true
}

// True if the recruit could attend these appointments, and then leave on that day.
pub fn World.allows(self, booked: [Visit], departure: Day) -> Bool {
  visits = @history + booked
  set_aside = @set_aside(booked)
  departure >= @available_from
    and not is_off(@days_off, departure)
    and not booked.any(visit => set_aside.has(visit.step))
    and has_all(visits, @requires, departure)
    and visits.all(visit => {
      waits_until(visit, set_aside) <= departure
        and (set_aside.has(visit.step) or has_all(visits, visit.needs, departure))
    })
    and @can_attend(booked)
}

// A dropped step is only needed again while a visit that counts needs it.
pub fn World.set_aside(self, booked: [Visit]) -> List<StepId> {
  var left = @dropped
  for _ in @dropped {
    needed = (@history + booked).filter(visit => not left.has(visit.step)).flat_map(it => it.needs)
    left.retain(step => not needed.has(step))
  }

  left
}

// The result of a step that's set aside isn't awaited, unless the passport comes back with it.
fn waits_until(visit: Visit, set_aside: [StepId]) -> Day {
  if not set_aside.has(visit.step) or visit.passport is :kept { return visit.ready_on }
  if visit.attend_days is some(count) { visit.on + count } else { visit.on }
}

pub fn World.can_attend(self, booked: [Visit]) -> Bool {
  visits = @history + booked
  for at, visit in visits {
    if not visit.is_confirmed and not has_all(visits, visit.needs, visit.on) { return false }
    if not uses_passport(visit) { continue }
    for other_at, other in visits {
      is_away = other.passport is :kept and other.on <= visit.on < other.ready_on
      if is_away and other_at != at { return false }
    }
  }

  leaves_courses_alone(visits)
    and not booked.any(visit => days_taken(visit).any(day => is_off(@days_off, day)))
}

pub fn uses_passport(visit: Visit) -> Bool {
  visit.passport is :shown or (visit.passport is :kept and visit.on < visit.ready_on)
}

pub fn has_all(visits: [Visit], documents: [StepId], day: Day) -> Bool {
  documents.all(document => {
    visits.any(visit => {
      visit.step == document and visit.ready_on <= day <= (visit.valid_until else day)
    })
  })
}

// The first day on which the recruit is free, and has every result that they need.
pub fn World.last_result(self, booked: [Visit]) -> Day {
  var day = max(0, @available_from)
  set_aside = @set_aside(booked)
  for visit in @history { day = max(day, waits_until(visit, set_aside)) }

  for visit in booked { day = max(day, visit.ready_on) }

  while is_off(@days_off, day) { day += 1 }

  day
}

// Once every result is back, waiting longer can only make documents expire.
pub fn World.departure_with(self, booked: [Visit]) -> Day? {
  day = @last_result(booked)
  if @allows(booked, day) { day } else { none }
}

pub fn World.earliest(self) -> Day? {
  @choices().filter_map(booked => @departure_with(booked)).min()
}

// The same world, but what's booked for these steps never expires.
pub fn World.with_lasting(self, ids: [StepId]) -> World {
  var world = copy self
  for id in ids { world.catalog[id].valid_days = none }

  world
}

// The same world, but the recruit has these documents for good.
pub fn World.with_documents(self, ids: [StepId]) -> World {
  var world = copy self
  for id in ids {
    world.history.push(
      past_visit(id, Step { result_days: 0 }, on: -9, ready_on: -9, valid_until: 99)
    )
    world.open[id] = []
  }

  world
}

// The same world, once the recruit has been given this list.
pub fn World.with_list(self, requires: List<StepId>) -> World {
  var world = World { ..self, requires }
  if Set.of(requires) == Set.of(@requires) { return world }
  left_over = @catalog.keys().filter(id => {
    not @dropped.has(id) and @history.any(visit => visit.step == id and not visit.needs.is_empty())
  })

  (was, now) = (@called_for(@requires + left_over), @called_for(requires))
  world.dropped =
    @catalog.keys().filter(id => (was.has(id) or @dropped.has(id)) and not now.has(id))
  world.history.retain(visit => {
    is_attending = visit.attend_days is not none and days_taken(visit).has(0)
    only_waits = visit.ready_on > 0 and visit.passport is not :kept and not is_attending
    not (only_waits and was.has(visit.step) and not now.has(visit.step))
  })

  world
}

// A step only needs earlier ones, and no step has been edited.
fn World.called_for(self, take ids: List<StepId>) -> List<StepId> {
  for id in @catalog.keys().reversed() {
    if ids.has(id) { ids += @catalog[id].needs }
  }

  ids
}

pub fn subsets(ids: [StepId]) -> List<List<StepId>> {
  var found: List<List<StepId>> = [[]]
  for id in ids { found += found.map(subset => subset + [id]) }

  found
}

pub fn past_visit(id: StepId, step: Step, on: Day, ready_on: Day, valid_until: Day) -> Visit {
  passport: PassportUse = if on == 0 { step.passport } else { :not_needed }
  Visit { step: id, on, ready_on, valid_until, needs: step.needs, passport, is_confirmed: true }
}
