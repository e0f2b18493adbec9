// Compares new lists, and edits that make dropped steps needed again, with the model.
import random
import ./draws { Kind }
import ./fixtures
import ./steps { Step }

test "each new list gets the earliest departure, and moves no appointment that could stay" {
  set_time_limit(2m)
  kind = each(Kind.all)
  var rng = random.new(4), taken_off = 0, not_awaited = 0
  for _ in 0..1_000 {
    var world = draws.random_world(edit rng, kind), desk = fixtures.state_of(world).desk(0)
    desk.rebook("ann")
    for _ in 0..3 {
      was = desk.recruits["ann"]
      world = world.with_list(world.catalog.keys().filter(_ => rng.below(2) == 0))
      desk.set_requires("ann", world.requires)
      now = desk.recruits["ann"]
      (history, booked) = (now.history(0), now.upcoming(0))
      expect history.size == world.history.size and history.all(visit => world.history.has(visit))
      expect not booked.any(visit => world.dropped.has(visit.step))
      expect now.schedule.departure == world.earliest()
      taken_off += was.history(0).size - history.size
      departure = now.schedule.departure else {
        expect booked == was.upcoming(0).filter(visit => not world.dropped.has(visit.step))
        continue
      }

      expect world.allows(booked, departure)
      if history.any(visit => visit.ready_on > departure) { not_awaited += 1 }
      kept = was.upcoming(0).filter(visit => booked.has(visit))
      for moved in was.upcoming(0) {
        if not booked.any(visit => visit.step == moved.step and visit != moved) { continue }
        expect not world.choices().any(other => {
          (kept + [moved]).all(visit => other.has(visit))
            and other.all(visit => booked.any(each => each.step == visit.step))
            and world.allows(other, departure)
        })
      }
    }
  }

  expect taken_off > 100 and (kind is :plain or not_awaited > 0)
}

test "after any edits, a dropped step counts just as far as the recruit's visits need it" {
  set_time_limit(3m)
  kind = each(Kind.plain, Kind.with_courses_and_days_off)
  var rng = random.new(6), renewed = 0, given_up = 0
  for _ in 0..1_000 {
    var world = draws.random_world(edit rng, kind)
    (ids, first_terms) = (world.catalog.keys(), world.catalog)
    world.requires = ids
    var desk = fixtures.state_of(world).desk(0)
    world = world.with_list(ids.filter(_ => rng.below(2) == 0))
    desk.set_requires("ann", world.requires)
    if rng.below(2) == 0 {
      // A result that comes late isn't awaited, unless an edit brings its step back.
      late = Document { step: ids[rng.below(4)], ready_on: 1 + rng.below(9), valid_until: 20 }
      desk.add_documents("ann", [late]) catch _ { continue }
      world.history = desk.recruits["ann"].history(0)
    }

    for _ in 0..4 {
      step = copy (rng.choice(world.requires) else break)
      needs = if rng.below(2) == 0 { first_terms[step].needs } else { [ids[rng.below(4)]] }
      terms = Step { ..world.catalog[step], needs }
      steps.check_definition(world.catalog, step, terms) catch _ { continue }
      world.catalog[step] = terms
      desk.catalog[step] = terms
      had_renewal = desk.recruits["ann"].upcoming(0).any(visit => world.dropped.has(visit.step))
      desk.apply_new_terms(step)
      desk.work_through_queue()
      now = desk.recruits["ann"]
      earliest = world.earliest()
      expect (now.schedule.departure is none) == (earliest is none)
      departure = now.schedule.departure else continue
      expect world.allows(now.upcoming(0), departure)
      has_renewal = now.upcoming(0).any(visit => world.dropped.has(visit.step))
      if has_renewal { renewed += 1 } else if had_renewal { given_up += 1 }
      desk.rebook("ann")
      expect desk.recruits["ann"].schedule.departure == earliest
    }
  }

  expect renewed > 100 and given_up > 30
}
