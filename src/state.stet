// The stored data, and how a change loads a Desk from it and saves that again.
part state_claims, state_rules

import error
import server/saved_state { Tx }
import server/store
import ./calendar { Calendar }
import ./changes { Change, Notice, NoticeId }
import ./critical_path
import ./days { Day }
import ./desk { Desk }
import ./promises { places_booked, places_used }
import ./recruits { Recruit, RecruitId, Update }
import ./visits { Place }
import ./steps { Catalog, Step, StepId }

pub type Places = Int where 0 <= it <= 10_000

pub type State {
  pub steps: store.Table<StepId, Step> = store.Table(),

  // How many recruits a step can see on a day. A day with no places has no row.
  pub slots: store.Table<Place, Places> = store.Table(),

  pub recruits: store.Table<RecruitId, Recruit, store.InMemory, RecruitIndexes> = store.Table(),

  // Later ids sort after earlier ones, so the oldest comes first.
  pub notices: store.Table<NoticeId, Notice, store.InMemory, NoticeIndexes> = store.Table(),

  // The rules can't see a request, so a change that's about one recruit says so here.
  subject: Subject = Subject {},
}

// `count` goes up each time, so that a later change isn't taken to be about the same recruit.
data Subject { id: RecruitId = "", count: Int = 0, has_new_list: Bool = false }

pub State is store.Tables

// A recruit who has no departure yet comes last in `departure`.
pub data RecruitIndexes {
  place: store.Index<Place>,
  step: store.Index<StepId>,
  departure: store.Index<Day>,
  queue: store.Due,
}

pub RecruitIndexes is store.Indexes<RecruitId, Recruit> {
  fn add_keys(edit self, _id: RecruitId, recruit: Recruit) {
    claim every day: Day {
      @departure.has(day)
        == ((old self).departure.has(day) or day == (recruit.schedule.departure else days.last_day))
    }

    claim every step: StepId {
      @step.has(step) == ((old self).step.has(step) or recruit.names(step))
    }

    @departure.add(recruit.schedule.departure else days.last_day)
    @queue.add(recruit.retry_on.map(day => days.date_of(day).start_of_day()))
    for step in recruit.steps_named() { @step.add(step) }

    for visit in recruit.schedule.visits {
      if not visit.is_confirmed { @place.add(visit.place()) }
    }
  }
}

pub data NoticeIndexes { recruit: store.Index<RecruitId> }

pub NoticeIndexes is store.Indexes<NoticeId, Notice> {
  fn add_keys(edit self, _id: NoticeId, notice: Notice) { @recruit.add(notice.change.id) }
}

pub fn State.new() -> State { State {} }

pub const database = saved_state.Database<State>.new()

pub fn State.catalog(self) -> Catalog { @steps.all().to_map() }

pub fn State.is_in_use(self, step: StepId) -> Bool {
  claim result or @is_on_no_record(step)

  @recruits.count_by(it => it.step, step) > 0
    or @steps.all().values().any(other => other.needs.has(step))
}

pub fn State.booked(self, place: Place) -> Int { @recruits.count_by(it => it.place, place) }

fn State.places(self, place: Place) -> Int { @slots.get(place) else 0 }

pub fn State.free_places(self, place: Place) -> Int { @places(place) - @booked(place) }

pub State is critical_path.FreePlaces {
  fn first_free_place(self, step: StepId, from: Day, before: Day) -> Day? {
    for row in @slots.all().under(step).from((step, from)).before((step, before)) {
      if row.value() > @booked(row.key()) { return row.key().1 }
    }

    none
  }
}

// Loads the recruits who are yet to depart, for a change that isn't about any one of them.
pub fn State.desk(self, today: Day) -> Desk { @load(today, none) }

// Loads the desk for a change that's about this recruit, who may have departed, or fails with 404.
pub fn State.desk_for(edit self, id: RecruitId, today: Day) -> Desk {
  if not @recruits.has(id) { fail error.not_found() }
  @name_subject(id)
  @load(today, id)
}

// The same, for the one kind of change that may replace what they require.
pub fn State.desk_for_new_list(edit self, id: RecruitId, today: Day) -> Desk {
  desk = @desk_for(id, today)
  @subject.has_new_list = true
  desk
}

// Loads the desk for the change that hires a recruit with this new id.
pub fn State.desk_for_hiring(edit self, id: RecruitId, today: Day) -> Desk {
  @name_subject(id)
  @load(today, id)
}

fn State.name_subject(edit self, id: RecruitId) {
  @subject = Subject { id, count: @subject.count + 1, has_new_list: false }
}

fn State.load(self, today: Day, named: RecruitId?) -> Desk {
  claim result.today == today and @is_loaded_as(result)
  claim if named is some(id) { result.recruits.get(id) == @recruits.row(id) }

  catalog = @catalog()
  recruits = @recruits_to_load(today, named)
  proof counts_agree(self, recruits, today)
  Desk(today, catalog, @calendar(catalog, today), recruits)
}

// In order of hiring.
fn State.recruits_to_load(self, today: Day, named: RecruitId?) -> Map<RecruitId, Recruit> {
  claim @has_all(result) and @has_no_others_than(result, today)
  claim if named is some(id) { result.get(id) == @recruits.row(id) }

  var ids = @recruits.all_by(it => it.departure).from(today).keys()
  prove every id: RecruitId {
    if @recruits.row(id) is some(recruit)
        and (recruit.schedule.departure else days.last_day) >= today {
      ids.has(id)
    }
  }

  if named is some(id) { ids.push_unique(id) }
  sorted = ids.sorted()
  recruits = Map.of_pairs(@recruits.get_all(sorted))
  prove every id: RecruitId {
    recruits.get(id) == if sorted.has(id) { @recruits.row(id) } else { none }
  }

  recruits
}

// The places for these steps from tomorrow on, with nothing booked.
fn State.calendar(self, catalog: Catalog, today: Day) -> Calendar {
  claim result.today == today
  claim every place: Place {
    result.free_places(place)
      == if catalog.has(place.0) and place.1 > today { @places(place) } else { 0 }
  }

  var calendar = Calendar(today)
  for step, _ in catalog {
    invariant every place: Place {
      is_open = catalog.has(place.0) and not _rest.has(place.0) and place.1 > today
      calendar.free_places(place) == if is_open { @places(place) } else { 0 }
    }

    @open_days(step, edit calendar)
  }

  calendar
}

fn State.open_days(self, step: StepId, edit calendar: Calendar) {
  claim calendar.today == old calendar.today
  claim every place: Place {
    calendar.free_places(place) - (old calendar).free_places(place)
      == if place.0 == step and place.1 > calendar.today { @places(place) } else { 0 }
  }

  for row in @slots.all().under(step).from((step, days.first_bookable(calendar.today))) {
    invariant calendar.today == old calendar.today
    invariant every place: Place {
      is_open = place.0 == step and place.1 > calendar.today and not _rest.rows_left().has(place)
      calendar.free_places(place) - (old calendar).free_places(place)
        == if is_open { @places(place) } else { 0 }
    }

    invariant every place: Place {
      _rest.rows_left().get(place) is none
        or (place.0 == step
          and place.1 > calendar.today
          and _rest.rows_left().get(place) == @slots.row(place))
    }

    calendar.open(step, row.key().1, row.value())
  }
}

// Gives those who are waiting their turn, and saves the desk.
pub fn State.finish(edit self, edit desk: Desk) -> List<Update> {
  claim identical(self, State { ..old self, recruits: @recruits })
  claim if succeeds { @has_saved(old self, old desk) }
  claim if succeeds and (old self).has_catalog_of(old desk) {
    every id: RecruitId {
      if (old desk.recruits).get(id) is some(was)
          and has_true_visits(old @steps, (old @recruits).row(id), was, desk.today) {
        @recruits.row(id) is some(now)
          and has_true_visits(@steps, (old @recruits).row(id), now, desk.today)
      }
    }
  }

  claim if succeeds
      and (old self).has_catalog_of(old desk)
      and (old self).has_no_others_than(old desk.recruits, desk.today) {
    every step: StepId {
      if every id: RecruitId { (old desk).has_terms_of(step, id) } {
        @has_terms_of(step, desk.today)
      }
    }
  }

  claim desk.today == old desk.today

  desk.work_through_queue()
  @save(desk)
}

pub fn State.save(edit self, desk: Desk) -> List<Update> {
  claim identical(self, State { ..old self, recruits: @recruits })
  claim every id: RecruitId {
    @recruits.row(id) == (desk.recruits.get(id) else (old @recruits).row(id))
  }

  claim if (old self).has_no_others_than(desk.recruits, desk.today) {
    @counts_as(desk.recruits, desk.today)
  }

  var updates = List<Update>()
  for id, recruit in desk.recruits {
    if @recruits.read(id, saved => saved == recruit) == true { continue }
    updates.push(Update { id, before: @recruits.get(id), after: recruit })
    @recruits.put(id, recruit)
  }

  proof counts_agree(self, desk.recruits, desk.today)
  updates
}

pub fn State.leave_notices(edit self, updates: [Update], edit tx: Tx) {
  for change in updates.filter_map(Change.of) {
    @notices.insert(tx.new_id(), Notice { change, made_on: days.day_of(tx.now) })
  }
}

pub fn State.remove_recruit(edit self, id: RecruitId) {
  @recruits.remove(id)
  for notice in @notices.all_with_key(it => it.recruit, id).keys() { @notices.remove(notice) }
}
