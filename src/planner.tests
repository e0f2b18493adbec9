import random
import ./draws { Kind, random_world }
import ./model { World, past_visit, subsets }
import ./schedule { Schedule }
import ./steps { Step }

fn World.planner(self) -> Planner {
  Planner.of(@catalog, @requires, @history, @available_from, @days_off, 0, [], id => @open[id])
    else fail Obstacle.too_many_steps
}

fn World.plan(self) -> Plan {
  var effort = Effort {}
  @planner().earliest(edit effort)
}

fn visa_world(medical_lasts: steps.ValidDays) -> World {
  var world = World { requires: ["visa"] }
  world.add("medical", Step { result_days: 1, valid_days: medical_lasts }, [1, 2, 3, 4, 5])
  world.add("visa", Step { needs: ["medical"], result_days: 10, passport: :kept }, [6, 7])
  world
}

test "the obstacle is a document that can't last, or a step with no place" {
  expect visa_world(11).plan().departure == 16
  expect visa_world(10).plan() fails :would_expire("medical")

  var closed = visa_world(10)
  closed.open["visa"] = [1]
  expect closed.plan() fails :no_place("visa")
}

test "a document that would last if it were booked later isn't blamed for another's expiry" {
  var world = visa_world(10)
  world.add("photo", Step { result_days: 0, valid_days: 5 }, [1, 15])
  world.requires.insert(0, "photo")
  expect world.plan() fails :would_expire("medical")
}

test "a recruit can need 40 steps, and no more" {
  var world = World {}
  for i in 0..41 { world.add("step-{i}", Step { result_days: 1 }, [1]) }

  world.requires = world.catalog.keys()
  expect world.plan() fails :too_many_steps
  _ = world.requires.pop()
  expect world.plan().visits.size == 40
}

test "a document that turns out to need renewing doesn't delay its user more than it must" {
  var world = World { requires: ["check", "visa"] }
  world.add("check", Step { result_days: 3 }, [2])
  world.add("photo", Step { result_days: 0 }, [4])
  world.add("visa", Step { needs: ["photo"], result_days: 2 }, [4, 5])
  world.history = [
    past_visit("photo", world.catalog["photo"], on: -9, ready_on: -9, valid_until: 2),
  ]
  expect world.plan().departure == 6
}

test "a preference is met only if the departure stays" {
  var planner = visa_world(30).planner(), effort = Effort {}
  var plan = planner.earliest(edit effort)
  planner.prefer(edit plan, "visa", [7], edit effort)
  planner.prefer(edit plan, "medical", [4], edit effort)
  expect plan.visits.map(visit => visit.on) == [4, 6] and plan.departure == 16
}

test "keeping appointments brings the departure forward if they turn out to allow it" {
  var planner = visa_world(30).planner(), effort = Effort {}
  best = planner.earliest(edit effort)
  var slower = planner.between(17, 17, edit effort) else panic("there's time to spare")
  planner.keep(edit slower, best.visits, edit effort)
  expect slower == best
}

test "the planner finds a plan whenever there is one, and none departs earlier" {
  set_time_limit(2m)
  kind = each(Kind.all)
  var rng = random.new(1), planned = 0
  for _ in 0..3_000 {
    world = random_world(edit rng, kind)
    earliest = world.earliest()
    plan = world.plan() catch obstacle {
      expect earliest is none and obstacle is :no_place(_) | :would_expire(_)
      continue
    }

    expect earliest == plan.departure
    expect world.allows(plan.visits, plan.departure)
    expect Schedule.of(world.requires, world.history + plan.visits, plan.departure) is not none
    for at, visit in plan.visits {
      expect world.open[visit.step].has(visit.on) and visit.on >= world.available_from

      // No scarce place is wasted.
      expect not world.allows(plan.visits[..at] + plan.visits[at + 1..], plan.departure)
    }

    planned += 1
  }

  expect 1_000 < planned < 2_900  // Both outcomes are well covered.
}

// Several documents may be too short-lived, so the one that's blamed has to make the difference
// once some of the others last.
fn World.is_stopped_by_expiry_of(self, id: StepId) -> Bool {
  subsets(@catalog.keys()).any(others => {
    @with_lasting(others).earliest() is none and @with_lasting(others + [id]).earliest() is not none
  })
}

// In the same way, more places for the step that's blamed have to make the difference once the
// recruit has some of the other documents.
fn World.is_stopped_by_places_of(self, id: StepId) -> Bool {
  var wanted = @requires + @history.flat_map(visit => visit.needs)
  for each in @catalog.keys().reversed() {
    if wanted.has(each) { wanted += @catalog[each].needs }
  }

  wanted.has(id) and subsets(@catalog.keys()).any(others => {
    var world = @with_lasting(@catalog.keys()).with_documents(others)
    world.requires.push(id)
    if world.earliest() is not none { return false }
    world.open[id] = List.filled_by(20, i => Day(i + 1))
    world.earliest() is not none
  })
}

test "the obstacle that's named is one that really stops the plan" {
  set_time_limit(2m)
  kind = each(Kind.all)
  var rng = random.new(2), expiring = 0, short_of_places = 0, not_enough = 0
  for _ in 0..3_000 {
    world = random_world(edit rng, kind)
    _ = world.plan() catch obstacle {
      if obstacle is :would_expire(id) {
        expect world.is_stopped_by_expiry_of(id)
        expiring += 1
      } else if obstacle is :no_place(id) {
        expect world.with_lasting(world.catalog.keys()).earliest() is none
        if not world.is_stopped_by_places_of(id) { not_enough += 1 }
        short_of_places += 1
      }

      continue
    }
  }

  expect expiring > 200 and short_of_places > 100

  // Where one step's late place forces a renewal that leaves several steps short, the one that's
  // blamed has no day that works, but more places for it wouldn't be enough. Three of these worlds
  // are like that.
  expect not_enough <= if kind is :with_courses_and_days_off { 3 } else { 0 }
}
