// Judges who gets which place against the model, at small desks with at most one place a day.
import random
import ./draws { Kind, Odds }
import ./fixtures { ChangeOdds, open_places }
import ./model { World }
import ./recruits { Recruit }
import ./state { State }
import ./steps { StepId }
import ./visits { Place, Visit }

const step_ids: List<StepId> = ["a", "b", "c"]

const odds = Odds {
  step_ids,
  needs_chance: (1, 2),
  result_days: (0, 2),
  lasting_chance: (1, 3),
  valid_days: (3, 8),
  open_chance: (1, 3),
  last_open_day: 12,
}

const change_odds = ChangeOdds {
  edit_chance: (1, 4),
  day_count: 3,
  days_ahead: 12,
  places: [0, 0, 0, 1, 1],
}

// Recruits may have days off in any kind of desk.
fn random_desk(edit rng: random.Rng, kind: Kind) -> State {
  var state = fixtures.random_offer(edit rng, odds, kind), desk = state.desk(0)
  for n in 0..7 {
    requires = [step_ids[rng.below(3)]].list() + step_ids.filter(_ => rng.below(3) == 0)
    days_off = draws.random_days_off(edit rng, :with_courses_and_days_off)
    desk.hire("recruit-{n}", "", 0, requires, [], days_off)
  }

  _ = state.save(desk)
  state
}

fn State.make_a_change(edit self, edit rng: random.Rng, kind: Kind) {
  var desk = fixtures.change_offer(edit self, edit rng, odds, change_odds, kind)
  _ = @finish(edit desk)
}

fn places_of(recruit: Recruit) -> List<Place> {
  recruit.schedule.visits.map(visit => (visit.step, visit.on))
}

fn State.taken_places(self) -> List<Place> { @recruits.all().values().flat_map(places_of) }

// The recruit's situation if they could have just these places.
fn State.world_with(self, recruit: Recruit, places: [Place]) -> World {
  fixtures.world_of(self, recruit.schedule.requires, recruit.days_off, places)
}

test "no waiting recruit could have departed with a freed place that went to a later one" {
  set_time_limit(3m)
  var rng = random.new(1), handed_on = 0
  for _ in 0..3_000 {
    var state = random_desk(edit rng, :plain)
    for _ in 0..10 {
      before = copy state
      state.make_a_change(edit rng, :plain)
      (were, are) = (before.recruits.all().values(), state.recruits.all().values())
      (were_taken, are_taken) = (before.taken_places(), state.taken_places())
      spare = open_places(state).filter(it => not were_taken.has(it) and not are_taken.has(it))
      for at, taker in are {
        if were[at].schedule.departure is not none { continue }
        for freed in places_of(taker) {
          if not were_taken.has(freed) or places_of(were[at]).has(freed) { continue }
          for earlier in are[..at] {
            if earlier.schedule.departure is not none { continue }
            expect state.world_with(earlier, spare + places_of(earlier) + [freed]).earliest()
              is none
            handed_on += 1
          }
        }
      }
    }
  }

  expect handed_on > 500
}

// The places of those appointments that the recruit could still attend, on today's terms.
fn State.attendable(self, recruit: Recruit) -> List<Place> {
  var world = @world_with(recruit, []), kept = List<Visit>()
  for (step, on) in places_of(recruit).sorted_by(place => (place.1, place.0[..])) {
    visit = model.appointment(step, world.catalog[step], on)
    if @slots.get((step, on)) == 1 and world.can_attend(kept + [visit]) { kept.push(visit) }
  }

  kept.map(visit => (visit.step, visit.on))
}

test "whoever is rebooked leaves as early as the places allow that no earlier hire took" {
  set_time_limit(3m)
  kind = each(Kind.plain, Kind.with_courses)
  var rng = random.new(2), rebooked = 0
  for _ in 0..1_500 {
    var state = random_desk(edit rng, kind)
    for _ in 0..10 {
      were = state.recruits.all().values()
      state.make_a_change(edit rng, kind)
      taken = state.taken_places()
      var on_offer = open_places(state).filter(place => not taken.has(place))
      for at, now in reverse state.recruits.all().values() {
        (was, departure) = (were[at], now.schedule.departure)
        gained = places_of(now).filter(place => not places_of(was).has(place))
        if departure == was.schedule.departure and gained.is_empty() { continue }
        expect state.world_with(now, on_offer + places_of(now)).earliest() == departure
        if departure is not none { rebooked += 1 }

        // What a recruit gets in exchange for an appointment that they could attend stays theirs.
        if state.attendable(was).all(place => places_of(now).has(place)) { on_offer += gained }
      }
    }
  }

  expect rebooked > 3_000
}
