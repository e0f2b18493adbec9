import random
import ./schedule { Schedule }
import ./steps { PassportUse, Step }

// One recruit's situation. Today is day 0.
data World {
  catalog: Catalog = Map(),
  open: Map<StepId, List<Day>> = Map(),
  requires: List<StepId> = [],
  history: List<Visit> = [],
  available_from: Day = 0,
}

fn World.add(edit self, id: StepId, step: Step, open: List<Day>) {
  @catalog[id] = step
  @open[id] = open
}

fn World.planner(self) -> Planner {
  Planner(@catalog, @requires, @history, @available_from, 0, id => @open[id])
}

fn World.plan(self) -> Plan {
  var effort = Effort {}
  @planner().earliest(edit effort)
}

fn visa_world(medical_lasts: steps.ValidDays) -> World {
  var world = World { requires: ["visa"] }
  world.add("medical", Step { result_days: 1, valid_days: medical_lasts }, [1, 2, 3, 4, 5])
  world.add("visa", Step { needs: ["medical"], result_days: 10, passport: :kept }, [6, 7])
  world
}

test "the obstacle is a document that can't last, or a step with no place" {
  expect visa_world(11).plan().departure == 16
  expect visa_world(10).plan() fails :would_expire("medical")

  var closed = visa_world(10)
  closed.open["visa"] = [1]
  expect closed.plan() fails :no_place("visa")
}

test "a recruit can need 40 steps, and no more" {
  var world = World {}
  for i in 0..41 { world.add("step-{i}", Step { result_days: 1 }, [1]) }

  world.requires = world.catalog.keys()
  expect world.plan() fails :too_many_steps
  _ = world.requires.pop()
  expect world.plan().visits.size == 40
}

test "a document that turns out to need renewing doesn't delay its user more than it must" {
  var world = World { requires: ["check", "visa"] }
  world.add("check", Step { result_days: 3 }, [2])
  world.add("photo", Step { result_days: 0 }, [4])
  world.add("visa", Step { needs: ["photo"], result_days: 2 }, [4, 5])
  world.history = [held("photo", world.catalog["photo"], on: -9, ready_on: -9, valid_until: 2)]
  expect world.plan().departure == 6
}

test "a preference is met only if the departure stays" {
  var planner = visa_world(30).planner(), effort = Effort {}
  var plan = planner.earliest(edit effort)
  planner.prefer(edit plan, "visa", [7], edit effort)
  planner.prefer(edit plan, "medical", [4], edit effort)
  expect plan.visits.map(visit => visit.on) == [4, 6] and plan.departure == 16
}

test "keeping appointments brings the departure forward if they turn out to allow it" {
  var planner = visa_world(30).planner(), effort = Effort {}
  best = planner.earliest(edit effort)
  var slower = planner.between(17, 17, edit effort) else panic("there's time to spare")
  planner.keep(edit slower, best.visits, edit effort)
  expect slower == best
}

fn random_world(edit rng: random.Rng) -> World {
  var world = World { available_from: rng.below(4) }, passport_away = false
  for id in [StepId("a"), "b", "c", "d"] {
    passport = PassportUse.all[rng.below(3)]
    step = Step {
      needs: world.catalog.keys().filter(_ => rng.below(3) == 0),
      result_days: rng.below(4) + if passport is :kept { 1 } else { 0 },
      valid_days: if rng.below(3) == 0 { none } else { 1 + rng.below(12) },
      passport,
    }

    world.add(id, step, List.filled_by(14, i => Day(i + 1)).filter(_ => rng.below(5) < 2))
    if rng.below(3) > 0 { world.requires.push(id) }

    // A document in hand, and one that's still to come.
    if rng.below(4) == 0 {
      world.history.push(held(id, step, on: -9, ready_on: -8, valid_until: rng.below(12)))
    }

    if rng.below(5) == 0 and not (passport_away and passport is not :not_needed) {
      world.history.push(held(id, step, on: 0, ready_on: rng.below(6), valid_until: rng.below(16)))
      passport_away = passport_away or passport is not :not_needed
    }
  }

  world
}

fn held(id: StepId, step: Step, on: Day, ready_on: Day, valid_until: Day) -> Visit {
  passport: PassportUse = if on == 0 { step.passport } else { :not_needed }
  Visit { step: id, on, ready_on, valid_until, needs: step.needs, passport, is_confirmed: true }
}

// The model tries every choice of days, including none, for the steps from `next` on.
fn World.earliest_by_trying_all(self, next: Size, edit visits: List<Visit>) -> Day? {
  if next == @catalog.size {
    if Schedule.of(@requires, visits, none) is none { return none }
    for day in @available_from..20 {
      if Schedule.of(@requires, visits, day) is not none { return day }
    }

    return none
  }

  id = @catalog.key_at(next)
  var best = @earliest_by_trying_all(next + 1, edit visits)
  for day in @open[id] {
    is_awaited = @history.any(visit => visit.step == id and visit.ready_on > day)
    if day < @available_from or is_awaited { continue }
    visits.push(Visit.booked(id, @catalog[id], day))
    if @earliest_by_trying_all(next + 1, edit visits) is some(found) {
      best = min(found, best else found)
    }

    _ = visits.pop()
  }

  best
}

test "the planner finds a plan whenever there is one, and none departs earlier" {
  set_time_limit(2m)
  var rng = random.new(1), planned = 0
  for _ in 0..3_000 {
    world = random_world(edit rng)
    var visits = copy world.history
    earliest = world.earliest_by_trying_all(0, edit visits)
    plan = world.plan() catch obstacle {
      expect earliest is none and obstacle is :no_place(_) | :would_expire(_)
      continue
    }

    expect earliest == plan.departure
    expect Schedule.of(world.requires, world.history + plan.visits, plan.departure) is not none
    for at, visit in plan.visits {
      expect world.open[visit.step].has(visit.on) and visit.on >= world.available_from

      // No scarce place is wasted.
      others = world.history + plan.visits[..at] + plan.visits[at + 1..]
      expect Schedule.of(world.requires, others, plan.departure) is none
    }

    planned += 1
  }

  expect 1_000 < planned < 2_900  // Both outcomes are well covered.
}
