import random
import ./model { World, held, random_world }
import ./schedule { Schedule }
import ./steps { Step }

fn World.planner(self) -> Planner {
  Planner(@catalog, @requires, @history, @available_from, 0, id => @open[id])
}

fn World.plan(self) -> Plan {
  var effort = Effort {}
  @planner().earliest(edit effort)
}

fn visa_world(medical_lasts: steps.ValidDays) -> World {
  var world = World { requires: ["visa"] }
  world.add("medical", Step { result_days: 1, valid_days: medical_lasts }, [1, 2, 3, 4, 5])
  world.add("visa", Step { needs: ["medical"], result_days: 10, passport: :kept }, [6, 7])
  world
}

test "the obstacle is a document that can't last, or a step with no place" {
  expect visa_world(11).plan().departure == 16
  expect visa_world(10).plan() fails :would_expire("medical")

  var closed = visa_world(10)
  closed.open["visa"] = [1]
  expect closed.plan() fails :no_place("visa")
}

test "a recruit can need 40 steps, and no more" {
  var world = World {}
  for i in 0..41 { world.add("step-{i}", Step { result_days: 1 }, [1]) }

  world.requires = world.catalog.keys()
  expect world.plan() fails :too_many_steps
  _ = world.requires.pop()
  expect world.plan().visits.size == 40
}

test "a document that turns out to need renewing doesn't delay its user more than it must" {
  var world = World { requires: ["check", "visa"] }
  world.add("check", Step { result_days: 3 }, [2])
  world.add("photo", Step { result_days: 0 }, [4])
  world.add("visa", Step { needs: ["photo"], result_days: 2 }, [4, 5])
  world.history = [held("photo", world.catalog["photo"], on: -9, ready_on: -9, valid_until: 2)]
  expect world.plan().departure == 6
}

test "a preference is met only if the departure stays" {
  var planner = visa_world(30).planner(), effort = Effort {}
  var plan = planner.earliest(edit effort)
  planner.prefer(edit plan, "visa", [7], edit effort)
  planner.prefer(edit plan, "medical", [4], edit effort)
  expect plan.visits.map(visit => visit.on) == [4, 6] and plan.departure == 16
}

test "keeping appointments brings the departure forward if they turn out to allow it" {
  var planner = visa_world(30).planner(), effort = Effort {}
  best = planner.earliest(edit effort)
  var slower = planner.between(17, 17, edit effort) else panic("there's time to spare")
  planner.keep(edit slower, best.visits, edit effort)
  expect slower == best
}

test "the planner finds a plan whenever there is one, and none departs earlier" {
  set_time_limit(2m)
  var rng = random.new(1), planned = 0
  for _ in 0..3_000 {
    world = random_world(edit rng)
    earliest = world.earliest()
    plan = world.plan() catch obstacle {
      expect earliest is none and obstacle is :no_place(_) | :would_expire(_)
      continue
    }

    expect earliest == plan.departure
    expect world.allows(plan.visits, plan.departure)
    expect Schedule.of(world.requires, world.history + plan.visits, plan.departure) is not none
    for at, visit in plan.visits {
      expect world.open[visit.step].has(visit.on) and visit.on >= world.available_from

      // No scarce place is wasted.
      expect not world.allows(plan.visits[..at] + plan.visits[at + 1..], plan.departure)
    }

    planned += 1
  }

  expect 1_000 < planned < 2_900  // Both outcomes are well covered.
}
