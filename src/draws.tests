// Draws the steps, places and recruits of the random tests. Each test has its own `Odds`, and a
// fixed seed. Some thresholds are exact for that seed, so the order of the draws matters.
import random
import ./days { Day, DayRange, DaysOff }
import ./model { World, past_visit }
import ./steps { PassportUse, Step, StepId }

// In a plain world, the recruit is free every day.
pub type Kind = plain | with_courses | with_courses_and_days_off

// Each pair of days is the least and the most, and each chance is as in "2 times in 5".
pub data Odds {
  step_ids: List<StepId>,
  needs_chance: (Size, Size),  // that a step needs a given earlier one
  result_days: (Size, Size),   // with one more if it keeps the passport
  lasting_chance: (Size, Size),
  valid_days: (Size, Size),
  open_chance: (Size, Size),
  last_open_day: Size,
  last_step_result_days: (Size, Size)? = none,  // if it's to be slower than the others
}

pub fn happens(edit rng: random.Rng, chance: (Size, Size)) -> Bool {
  rng.below(chance.1) < chance.0
}

fn between(edit rng: random.Rng, range: (Size, Size)) -> Int {
  range.0 + rng.below(range.1 - range.0 + 1)
}

// Draws the terms of the step at that position.
pub fn random_step(edit rng: random.Rng, odds: Odds, at: Size, kind: Kind) -> Step {
  is_last = at == odds.step_ids.size - 1
  result_days = if is_last and odds.last_step_result_days is some(slower) {
    slower
  } else {
    odds.result_days
  }

  passport = PassportUse.all[rng.below(3)]
  step = Step {
    needs: odds.step_ids[..at].filter(_ => happens(edit rng, odds.needs_chance)),
    result_days: between(edit rng, result_days) + if passport is :kept { 1 } else { 0 },
    valid_days: if happens(edit rng, odds.lasting_chance) {
      none
    } else {
      between(edit rng, odds.valid_days)
    },
    passport,
  }

  if kind is :plain { step } else { maybe_a_course(edit rng, step) }
}

fn maybe_a_course(edit rng: random.Rng, step: Step) -> Step {
  if step.result_days == 0 or rng.below(2) == 0 { return step }
  Step { ..step, attend_days: 1 + rng.below(step.result_days) }
}

pub fn random_open_days(edit rng: random.Rng, odds: Odds) -> List<Day> {
  List
    .filled_by(odds.last_open_day, i => Day(i + 1))
    .filter(_ => happens(edit rng, odds.open_chance))
}

// They may overlap, or have begun. There are none unless the kind of world has them.
pub fn random_days_off(edit rng: random.Rng, kind: Kind, today: Day = 0) -> DaysOff {
  if kind is not :with_courses_and_days_off { return [] }
  List.filled_by(rng.below(4), _ => {
    from = Day(today + rng.below(18) - 2)
    DayRange { from, through: from + rng.below(3) }
  })
}

const world_odds = Odds {
  step_ids: ["a", "b", "c", "d"],
  needs_chance: (1, 3),
  result_days: (0, 3),
  lasting_chance: (1, 3),
  valid_days: (1, 12),
  open_chance: (2, 5),
  last_open_day: 14,
}

pub fn random_world(edit rng: random.Rng, kind: Kind = :plain) -> World {
  var world = World { available_from: rng.below(4) }, passport_away = false
  for at, id in world_odds.step_ids {
    step = random_step(edit rng, world_odds, at, :plain)
    world.add(id, step, random_open_days(edit rng, world_odds))
    if rng.below(3) > 0 { world.requires.push(id) }

    // A document in hand, and one that's still to come.
    if rng.below(4) == 0 {
      world.history.push(past_visit(id, step, on: -9, ready_on: -8, valid_until: rng.below(12)))
    }

    uses_passport = step.passport is not :not_needed
    if rng.below(5) == 0 and not (passport_away and uses_passport) {
      world.history.push(
        past_visit(id, step, on: 0, ready_on: rng.below(6), valid_until: rng.below(16))
      )
      passport_away = passport_away or uses_passport
    }
  }

  if kind is not :plain { add_courses(edit rng, edit world) }
  world.days_off = random_days_off(edit rng, kind)
  world
}

// Makes some of the steps courses, one of which may have begun today.
fn add_courses(edit rng: random.Rng, edit world: World) {
  for id in world.catalog.keys() {
    world.catalog[id] = maybe_a_course(edit rng, world.catalog[id])
  }

  if edit world.history.first_where(visit => visit.on == 0 and visit.ready_on > 0) is some(visit) {
    if rng.below(2) == 0 { visit.attend_days = 1 + rng.below(visit.ready_on) }
  }
}
