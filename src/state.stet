// The stored data, and the rules that every change to it has to pass.
import error
import server/saved_state { Tx }
import server/store
import ./calendar { Calendar }
import ./days { Day }
import ./desk { Desk }
import ./recruits { Recruit, RecruitId, Update }
import ./visits { Place }
import ./steps { Catalog, Step, StepId }

pub type Places = Int where 0 <= it <= 10_000

pub type State {
  pub steps: store.Table<StepId, Step> = store.Table(),

  // How many recruits a step can see on a day. A day with no places has no row.
  pub slots: store.Table<Place, Places> = store.Table(),

  pub recruits: store.Table<RecruitId, Recruit, store.InMemory, RecruitIndexes> = store.Table(),
}

pub State is store.Tables

// A recruit who has no departure yet comes last in `departure`.
pub data RecruitIndexes {
  place: store.Index<Place>,
  step: store.Index<StepId>,
  departure: store.Index<Day>,
  queue: store.Due,
}

pub RecruitIndexes is store.Indexes<RecruitId, Recruit> {
  fn add_keys(edit self, _id: RecruitId, recruit: Recruit) {
    @departure.add(recruit.schedule.departure else days.last_day)
    @queue.add(recruit.retry_on.map(day => days.date_of(day).start_of_day()))
    for step in recruit.steps_named() { @step.add(step) }

    for visit in recruit.schedule.visits {
      if not visit.is_confirmed { @place.add(visit.place()) }
    }
  }
}

pub const database = saved_state.Database<State>.new()

pub fn State.catalog(self) -> Catalog { @steps.all().to_map() }

pub fn State.is_in_use(self, step: StepId) -> Bool {
  @recruits.count_by(it => it.step, step) > 0
    or @steps.all().values().any(other => other.needs.has(step))
}

pub fn State.booked(self, place: Place) -> Int { @recruits.count_by(it => it.place, place) }

pub fn State.free_places(self, place: Place) -> Int { (@slots.get(place) else 0) - @booked(place) }

pub fn State.has_free_place(self, step: StepId, from: Day, before: Day) -> Bool {
  for row in @slots.all().under(step).from((step, from)).before((step, before)) {
    if row.value() > @booked(row.key()) { return true }
  }

  false
}

// Loads the recruits who are yet to depart. One that's `named` is loaded even if they have, or else
// this fails with 404.
pub fn State.desk(self, today: Day, named: RecruitId? = none) -> Desk {
  catalog = @catalog()
  var calendar = Calendar(today)
  for step, _ in catalog {
    for row in @slots.all().under(step).from((step, days.first_bookable(today))) {
      calendar.open(step, row.key().1, row.value())
    }
  }

  var ids = @recruits.all_by(it => it.departure).from(today).keys()
  if named is some(id) {
    if not @recruits.has(id) { fail error.not_found() }
    ids.push_unique(id)
  }

  Desk(today, catalog, calendar, Map.of_pairs(@recruits.get_all(ids.sorted())))
}

pub fn State.save(edit self, desk: Desk) -> List<Update> {
  var updates = List<Update>()
  for id, recruit in desk.recruits {
    if @recruits.read(id, saved => saved == recruit) == true { continue }
    updates.push(Update { id, before: @recruits.get(id), after: recruit })
    @recruits.put(id, recruit)
  }

  updates
}

pub State is saved_state.Stored {
  fn rules(before: State, after: State, edit tx: Tx) {
    needs_exist = after.steps.all_new_values(
      before.steps,
      step => step.needs,
      needs => needs.all(need => after.steps.has(need)),
    )
    tx.guard_rule("a step only needs steps that are defined", needs_exist)

    keeps_steps = after.steps.all_changes(before.steps, (id, _, step) => {
      step is not none or not after.is_in_use(id)
    })

    tx.guard_rule("a step that's in use isn't removed", keeps_steps)

    bookings_fit = after.recruits.all_new_values(
      before.recruits,
      recruit => recruit.schedule.visits,
      visits => visits.all(visit => visit.is_confirmed or after.free_places(visit.place()) >= 0),
    )
    slots_fit =
      after.slots.all_changes(before.slots, (place, _, _) => after.free_places(place) >= 0)
    tx.guard_rule("no day is overbooked", bookings_fit and slots_fit)

    // A request is about one recruit, so any other that it moves was moved to make room.
    var new_departures = 0
    _ = after.recruits.all_changes(before.recruits, (_, was, now) => {
      if sets_departure(was, now) { new_departures += 1 }
      true
    })

    is_same_offer = after.steps.all_changes(before.steps, (_, _, _) => false)
      and after.slots.all_changes(before.slots, (_, _, _) => false)
    tx.guard_rule(
      "making room for one recruit doesn't change another's departure",
      new_departures <= 1 or not is_same_offer,
    )
  }
}

// True if a recruit was hired, or had a departure that's now different.
fn sets_departure(was: Recruit?, now: Recruit?) -> Bool {
  after = now else return false
  before = was else return true
  before.schedule.departure is not none and before.schedule.departure != after.schedule.departure
}
