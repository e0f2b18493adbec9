// Judges who gets which place against the model, at small desks with at most one place a day.
import random
import ./model { Kind, World }
import ./recruits { Recruit }
import ./state { State }
import ./steps { PassportUse, Step, StepId }
import ./visits { Place, Visit }

const step_ids: List<StepId> = ["a", "b", "c"]
const last_day = 12

fn random_step(edit rng: random.Rng, at: Size, kind: Kind) -> Step {
  passport = PassportUse.all[rng.below(3)]
  step = Step {
    needs: step_ids[..at].filter(_ => rng.below(2) == 0),
    result_days: rng.below(3) + if passport is :kept { 1 } else { 0 },
    valid_days: if rng.below(3) == 0 { none } else { 3 + rng.below(6) },
    passport,
  }

  if kind is :plain { step } else { model.maybe_a_course(step, edit rng) }
}

fn random_desk(edit rng: random.Rng, kind: Kind) -> State {
  var state = State()
  for at, id in step_ids {
    state.steps.put(id, random_step(edit rng, at, kind))
    for day in 1..=last_day {
      if rng.below(3) == 0 { state.slots.put((id, day), 1) }
    }
  }

  var desk = state.desk(0)
  for n in 0..7 {
    requires = [step_ids[rng.below(3)]].list() + step_ids.filter(_ => rng.below(3) == 0)
    days_off = model.random_days_off(edit rng, today: 0)
    desk.hire("recruit-{n}", "", 0, requires, [], days_off)
  }

  _ = state.save(desk)
  state
}

// Edits a step, or opens and closes some of its days, as a request does.
fn State.change_offer(edit self, edit rng: random.Rng, kind: Kind) {
  at = rng.below(3)
  is_edit = rng.below(4) == 0
  if is_edit {
    @steps.put(step_ids[at], random_step(edit rng, at, kind))
  } else {
    for _ in 0..3 {
      @slots.put((step_ids[at], 1 + rng.below(last_day)), rng.below(5) / 3)
    }
  }

  var desk = @desk(0)
  if is_edit { desk.apply_new_terms(step_ids[at]) } else { desk.cancel_overbooked() }
  _ = @finish(edit desk)
}

fn places_of(recruit: Recruit) -> List<Place> {
  recruit.schedule.visits.map(visit => (visit.step, visit.on))
}

fn State.open_places(self) -> List<Place> { @slots.all().keys().filter(it => @slots.get(it) == 1) }

fn State.taken_places(self) -> List<Place> { @recruits.all().values().flat_map(places_of) }

// The recruit's situation if they could have just these places.
fn State.world(self, recruit: Recruit, places: [Place]) -> World {
  var world = World { requires: recruit.schedule.requires, days_off: recruit.days_off }
  for (id, step) in @steps.all().to_list() {
    world.add(id, step, places.filter(place => place.0 == id).map(place => place.1))
  }

  world
}

test "no waiting recruit could have departed with a freed place that went to a later one" {
  set_time_limit(3m)
  var rng = random.new(1), handed_on = 0
  for _ in 0..3_000 {
    var state = random_desk(edit rng, :plain)
    for _ in 0..10 {
      before = copy state
      state.change_offer(edit rng, :plain)
      (were, are) = (before.recruits.all().values(), state.recruits.all().values())
      (were_taken, are_taken) = (before.taken_places(), state.taken_places())
      spare = state.open_places().filter(it => not were_taken.has(it) and not are_taken.has(it))
      for at, taker in are {
        if were[at].schedule.departure is not none { continue }
        for freed in places_of(taker) {
          if not were_taken.has(freed) or places_of(were[at]).has(freed) { continue }
          for earlier in are[..at] {
            if earlier.schedule.departure is not none { continue }
            expect state.world(earlier, spare + places_of(earlier) + [freed]).earliest() is none
            handed_on += 1
          }
        }
      }
    }
  }

  expect handed_on > 500
}

// The places of those appointments that the recruit could still attend, on today's terms.
fn State.attendable(self, recruit: Recruit) -> List<Place> {
  var world = @world(recruit, []), kept = List<Visit>()
  for (step, on) in places_of(recruit).sorted_by(place => (place.1, place.0[..])) {
    visit = model.appointment(step, world.catalog[step], on)
    if @slots.get((step, on)) == 1 and world.can_attend(kept + [visit]) { kept.push(visit) }
  }

  kept.map(visit => (visit.step, visit.on))
}

test "whoever is rebooked leaves as early as the places allow that no earlier hire took" {
  set_time_limit(3m)
  kind = each(Kind.plain, Kind.with_courses)
  var rng = random.new(2), rebooked = 0
  for _ in 0..1_500 {
    var state = random_desk(edit rng, kind)
    for _ in 0..10 {
      were = state.recruits.all().values()
      state.change_offer(edit rng, kind)
      taken = state.taken_places()
      var on_offer = state.open_places().filter(place => not taken.has(place))
      for at, now in reverse state.recruits.all().values() {
        (was, departure) = (were[at], now.schedule.departure)
        gained = places_of(now).filter(place => not places_of(was).has(place))
        if departure == was.schedule.departure and gained.is_empty() { continue }
        expect state.world(now, on_offer + places_of(now)).earliest() == departure
        if departure is not none { rebooked += 1 }

        // What a recruit gets in exchange for an appointment that they could attend stays theirs.
        if state.attendable(was).all(place => places_of(now).has(place)) { on_offer += gained }
      }
    }
  }

  expect rebooked > 3_000
}
