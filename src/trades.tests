// Compares trades with trying every plan for everyone, at small desks with one place a day.
import random
import ./desk { Desk }
import ./days { DaysOff }
import ./draws { Kind, Odds, random_days_off }
import ./fixtures
import ./model { World }
import ./state { State }

const step_ids: List<StepId> = ["a", "b", "c"]

// The last step is slow, so that those who need it have time to spare for the others.
const odds = Odds {
  step_ids,
  needs_chance: (1, 4),
  result_days: (0, 2),
  lasting_chance: (1, 2),
  valid_days: (5, 16),
  open_chance: (3, 5),
  last_open_day: 10,
  last_step_result_days: (0, 8),
}

// In half of these desks the taker has appointments already, and a few more places have opened
// since.
fn random_desk(edit rng: random.Rng, requires: [StepId], days_off: DaysOff, kind: Kind) -> State {
  var state = fixtures.random_offer(edit rng, odds, kind), desk = state.desk(0)
  for id in ["ann", "bo", "cy"] {
    desk.hire(
      id,
      id,
      0,
      step_ids.filter(_ => rng.below(4) > 0),
      [],
      random_days_off(edit rng, kind),
    )
  }

  is_hired = rng.below(2) == 0
  if is_hired { desk.hire("taker", "", 0, requires, [], days_off) }
  _ = state.save(desk)
  if is_hired {
    for id in step_ids { state.slots.put((id, 1 + rng.below(10)), 1) }
  }

  state
}

// A recruit's situation if they could have any place but those of these visits.
fn State.world_without(self, requires: [StepId], days_off: DaysOff, taken: [Visit]) -> World {
  places = fixtures.open_places(self).filter(place => {
    not taken.any(visit => visit.step == place.0 and visit.on == place.1)
  })

  fixtures.world_of(self, requires, days_off, places)
}

fn collide(some_visits: [Visit], others: [Visit]) -> Bool {
  some_visits.any(visit => others.any(other => other.step == visit.step and other.on == visit.on))
}

// True if these recruits can all be booked around what's taken, and leave on the same days.
fn State.can_move(self, movers: [Recruit], taken: [Visit]) -> Bool {
  mover = movers.first() else return true
  departure = mover.schedule.departure else return false
  world = @world_without(mover.schedule.requires, mover.days_off, taken)
  world.choices().any(visits => {
    world.allows(visits, departure) and @can_move(movers[1..], taken + visits)
  })
}

const no_departure: Day = 99

// The taker's earliest departure if up to `most` others give up their appointments.
fn State.earliest_by_trading(self, requires: [StepId], days_off: DaysOff, most: Int) -> Day {
  everyone = @recruits.all().before("taker").values()
  world = @world_without(requires, days_off, [])
  var best = no_departure
  for visits in world.choices() {
    departure = world.departure_with(visits) else continue
    if best <= departure { continue }
    movers = everyone.filter(recruit => collide(recruit.schedule.visits, visits))
    if movers.size > most { continue }
    others = everyone.filter(recruit => not collide(recruit.schedule.visits, visits))
    if @can_move(movers, visits + others.flat_map(recruit => recruit.schedule.visits)) {
      best = departure
    }
  }

  best
}

// Expects that everyone's new plan works by the model, and that only those in the taker's way
// moved.
fn State.expect_fair(self, desk: Desk) {
  var taken = List<Visit>()
  for id, recruit in desk.recruits {
    (visits, departure) = (recruit.schedule.visits, recruit.schedule.departure)
    world = @world_without(recruit.schedule.requires, recruit.days_off, taken)
    expect visits.all(visit => world.open[visit.step].has(visit.on))
    expect departure is not some(day) or world.allows(visits, day)
    taken += visits
    if id == "taker" { continue }
    was = @recruits.get(id)?.schedule else panic("nobody else is new")
    expect departure == was.departure
    expect (visits != was.visits) == collide(was.visits, desk.recruits["taker"].schedule.visits)
  }
}

test "appointments are taken when that saves time and costs nobody any, and not otherwise" {
  set_time_limit(2m)
  kind = each(Kind.plain, Kind.with_courses_and_days_off)
  var rng = random.new(4), traded = 0, missed = 0
  for _ in 0..3_000 {
    requires = step_ids.filter(step => step == "a" or rng.below(3) == 0)
    days_off = random_days_off(edit rng, kind)
    state = random_desk(edit rng, requires, days_off, kind)
    var desk = state.desk(0)
    if desk.recruits.has("taker") {
      desk.rebook("taker")
    } else {
      desk.hire("taker", "", 0, requires, [], days_off)
    }

    state.expect_fair(desk)

    departure = desk.recruits["taker"].schedule.departure else no_departure
    without_trading = state.earliest_by_trading(requires, days_off, most: 0)
    has_traded = desk.recruits.any((id, now) => id != "taker" and state.recruits.get(id) != now)
    expect if has_traded { departure < without_trading } else { departure == without_trading }
    if has_traded { traded += 1 }

    // The search gives a place up for good once one plan that uses it fails. So it can miss a
    // trade, but only for a recruit who needs several steps.
    if departure > state.earliest_by_trading(requires, days_off, most: 1) {
      expect requires.size > 1
      missed += 1
    }
  }

  expect traded > if kind is :plain { 500 } else { 400 }
  expect missed <= 2
}
