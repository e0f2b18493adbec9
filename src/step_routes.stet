// The routes by which coordinators define steps.
import error
import json { Json }
import time
import server/http { Request, Response, SignedIn }
import server/verbs { Verbs }
import ./days { Day, date_of }
import ./recruit_routes { finish }
import ./state { database, Places, State }
import ./steps { Catalog, Step, StepId }
import ./views { ChangesReply }

pub fn add_routes(edit router: http.Router<Text>) {
  router.read("GET /steps", list_steps)

  // allow(mass-assignment): a coordinator sets every field of a step.
  router.write("PUT /steps/:step", define_step)
  router.write("DELETE /steps/:step", remove_step)
  router.read("GET /steps/:step/slots", list_slots)
  router.write("PUT /steps/:step/slots", set_slots)
}

data StepsReply is Json { steps: Catalog }

fn list_steps(_: SignedIn<Text>, request: Request) -> StepsReply {
  database.read(request, state => StepsReply { steps: state.catalog() })
}

fn define_step(caller: SignedIn<Text>, request: Request, step: StepId, new: Step) -> Response {
  database.write(request, caller, (state, tx) => {
    steps.check_definition(state.catalog(), step, new)
    is_edited = state.steps.get(step) != new
    state.steps.put(step, new)
    var desk = state.desk(days.day_of(tx.now))
    if is_edited { desk.apply_new_terms(step) }
    http.json_of(200, ChangesReply { changes: finish(edit state, edit desk) })
  })
}

fn remove_step(caller: SignedIn<Text>, request: Request, step: StepId) -> Response {
  database.write(request, caller, (state, _) => {
    _ = error.found(state.steps.get(step))
    if state.is_in_use(step) {
      fail error.conflict("another step or a recruit's record has this step", code: "step_in_use")
    }

    state.steps.remove(step)
    _ = state.slots.remove_range(:under(step))
    http.empty(204)
  })
}

data SlotView is Json { on: time.Date, places: Int, booked: Int }
data SlotsReply is Json { slots: List<SlotView> }

fn list_slots(_: SignedIn<Text>, request: Request, step: StepId) -> SlotsReply {
  first = days.first_bookable(days.day_of(Clock.now()))
  database.read(request, state => {
    _ = error.found(state.steps.get(step))
    slots = state.slots.all().under(step).from((step, first)).to_list()
    SlotsReply {
      slots: slots.map(((place, places)) => {
        SlotView { on: date_of(place.1), places, booked: state.booked(place) }
      }),
    }
  })
}

data NewSlot { on: time.Date, places: Places }
data NewSlots is Json { slots: List<NewSlot> }

fn set_slots(caller: SignedIn<Text>, request: Request, step: StepId, new: NewSlots) -> Response {
  database.write(request, caller, (state, tx) => {
    _ = error.found(state.steps.get(step))
    today = days.day_of(tx.now)
    save_slots(edit state, step, new.slots, today)
    var desk = state.desk(today)
    desk.cancel_overbooked()
    http.json_of(200, ChangesReply { changes: finish(edit state, edit desk) })
  })
}

// Days that aren't listed keep their places.
fn save_slots(edit state: State, step: StepId, slots: [NewSlot], today: Day) {
  var seen = Set<Day>()
  for slot in slots {
    day = slot.on.day_number()
    if not (days.first_bookable(today) <= day <= today + days.horizon_days) {
      fail error.bad_request(
        "a slot has to be from tomorrow to {days.horizon_days} days ahead",
        code: "day_out_of_range",
      )
    }

    if seen.has(day) {
      fail error.bad_request("a day is listed twice", code: "repeated_day")
    }

    seen.add(day)
    if slot.places == 0 {
      state.slots.remove((step, day))
    } else {
      state.slots.put((step, day), slot.places)
    }
  }
}
