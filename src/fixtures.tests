// Sets the program's State up for the random tests, and translates between that and the model's
// World. It's apart from the model, which calls none of the program's functions.
import random
import ./days { Day, DaysOff }
import ./desk { Desk }
import ./draws { Kind, Odds }
import ./model { World }
import ./recruits { Recruit }
import ./schedule { Schedule }
import ./state { Places, State }
import ./steps { StepId }
import ./visits { Place }

// Steps with one place on each of their open days, and no recruits.
pub fn random_offer(edit rng: random.Rng, odds: Odds, kind: Kind = :plain) -> State {
  var state = State()
  for at, id in odds.step_ids {
    state.steps.put(id, draws.random_step(edit rng, odds, at, kind))
    for day in draws.random_open_days(edit rng, odds) { state.slots.put((id, day), 1) }
  }

  state
}

// A change that isn't an edit sets `day_count` of the next `days_ahead` days to one of `places`.
pub data ChangeOdds {
  edit_chance: (Size, Size),
  day_count: Size,
  days_ahead: Size,
  places: List<Places>,
}

// Edits a step or its places, as a request does. Returns the desk once that has taken effect.
pub fn change_offer(
  edit state: State,
  edit rng: random.Rng,
  odds: Odds,
  change: ChangeOdds,
  kind: Kind,
  today: Day = 0,
) -> Desk {
  at = rng.below(odds.step_ids.size)
  id = odds.step_ids[at]
  is_edit = draws.happens(edit rng, change.edit_chance)
  was = state.steps.get(id)
  if is_edit {
    state.steps.put(id, draws.random_step(edit rng, odds, at, kind))
  } else {
    for _ in 0..change.day_count {
      day = today + 1 + rng.below(change.days_ahead)
      state.slots.put((id, day), change.places[rng.below(change.places.size)])
    }
  }

  var desk = state.desk(today)
  if not is_edit { desk.cancel_overbooked() }
  if state.steps.get(id) != was { desk.apply_new_terms(id) }
  desk
}

pub fn open_places(state: State) -> List<Place> {
  state.slots.all().to_list().filter_map(((place, count)) => if count > 0 { place } else { none })
}

// The situation of a recruit with no past, if they could have just these places.
pub fn world_of(state: State, requires: [StepId], days_off: DaysOff, places: [Place]) -> World {
  var world = World { requires, days_off }
  for (id, step) in state.steps.all().to_list() {
    world.add(id, step, places.filter_map(place => if place.0 == id { place.1 } else { none }))
  }

  world
}

// The world's recruit is "ann", who has the desk to herself and is yet to be booked.
pub fn state_of(world: World) -> State {
  var state = State()
  for id, step in world.catalog {
    state.steps.put(id, step)
    for day in world.open[id] { state.slots.put((id, day), 1) }
  }

  state.recruits.put("ann", Recruit {
    name: "Ann",
    available_from: world.available_from,
    schedule: Schedule.of(world.requires, world.history, none)
      else panic("what's past breaks no rule"),
    days_off: world.days_off,
  })

  state
}
