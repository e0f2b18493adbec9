// The terms of the claims about saved data, and the lemmas that tie it to a Desk.
part of state

// How many appointments are booked for that place, if it's still to come, among all recruits.
spec fn State.appointments(self, place: Place, today: Day) -> Int {
  @recruits.entries().sum(entry => places_used(entry.1.schedule.visits, place, today))
}

// No day to come has more appointments than places, and only defined steps have places.
spec fn State.is_valid(self, today: Day) -> Bool {
  every place: Place {
    @appointments(place, today) <= @places(place)
      and (@slots.row(place) is none or @steps.row(place.0) is not none)
  }
}

pub proof fn new_state_is_valid(today: Day) { claim State {}.is_valid(today) }

pub proof fn stays_valid_as_days_pass(state: State, today: Day, later: Day) {
  require today <= later
  claim if state.is_valid(today) { state.is_valid(later) }
}

// Every appointment that's to come for this step has its terms.
spec fn State.has_terms_of(self, step: StepId, today: Day) -> Bool {
  every id: RecruitId {
    @recruits.row(id) is not some(recruit) or every visit in recruit.schedule.visits {
      visit.step != step
        or visit.on <= today
        or visit.is_confirmed
        or promises.has_terms(visit, @steps.row(step))
    }
  }
}

// The desk has the saved steps and places, and everyone who could have an appointment to come.
spec fn State.is_loaded_as(self, desk: Desk) -> Bool {
  @has_catalog_of(desk)
    and (every place: Place {
      is_open = @steps.row(place.0) is not none and place.1 > desk.today
      desk.places(place) == if is_open { @places(place) } else { 0 }
    })
    and @has_all(desk.recruits)
    and @has_no_others_than(desk.recruits, desk.today)
    and @counts_as(desk.recruits, desk.today)
}

spec fn State.has_catalog_of(self, desk: Desk) -> Bool {
  every step: StepId { desk.catalog.get(step) == @steps.row(step) }
}

// It takes just the table of steps, so that it's known to hold still after an edit to any other.
spec fn has_true_visits(
  steps: store.Table<StepId, Step>,
  was: Recruit?,
  now: Recruit,
  today: Day,
) -> Bool {
  opaque
  every visit in now.schedule.visits {
    (was is some(earlier) and earlier.schedule.visits.has(visit))
      or promises.may_be_added(visit, steps.row(visit.step), today)
  }
}

spec fn State.has_all(self, recruits: Map<RecruitId, Recruit>) -> Bool {
  every id: RecruitId {
    not recruits.has(id) or @recruits.row(id) == recruits.get(id)
  }
}

// Any other recruit has departed.
spec fn State.has_no_others_than(self, recruits: Map<RecruitId, Recruit>, today: Day) -> Bool {
  every id: RecruitId {
    recruits.has(id)
      or @recruits.row(id) is not some(recruit)
      or (recruit.schedule.departure is some(day) and day < today)
  }
}

spec fn State.counts_as(self, recruits: Map<RecruitId, Recruit>, today: Day) -> Bool {
  every place: Place {
    @appointments(place, today) == places_booked(recruits, place, today)
  }
}

// Those who have departed have nothing to come, so leaving them out changes no count.
proof fn counts_agree(state: State, recruits: Map<RecruitId, Recruit>, today: Day) {
  claim if state.has_all(recruits) and state.has_no_others_than(recruits, today) {
    state.counts_as(recruits, today)
  }

  if state.has_all(recruits) and state.has_no_others_than(recruits, today) {
    loaded = recruits.entry_list().map(entry => (entry.key, entry.value))
    prove every place: Place {
      state.appointments(place, today) == places_booked(recruits, place, today)
    } by {
      same_total(state.recruits.entries(), loaded, place, today)
    }
  }
}

proof fn same_total(
  all: [(RecruitId, Recruit)],
  part: [(RecruitId, Recruit)],
  place: Place,
  today: Day,
) {
  require all.all_distinct(row => row.0), part.all_distinct(row => row.0)
  require every row in part { all.has(row) }
  require every row in all {
    part.has(row) or places_used(row.1.schedule.visits, place, today) == 0
  }

  claim all.sum(row => places_used(row.1.schedule.visits, place, today))
    == part.sum(row => places_used(row.1.schedule.visits, place, today))

  last = all.last() else return
  if part.find(last) is some(at) {
    same_total(all[..all.size - 1], part.without(at), place, today)
  } else {
    same_total(all[..all.size - 1], part, place, today)
  }
}

spec fn State.is_on_no_record(self, step: StepId) -> Bool {
  every id: RecruitId {
    @recruits.row(id) is not some(recruit) or not recruit.names(step)
  }
}

proof fn unused_step_has_no_appointments(state: State, step: StepId, place: Place, today: Day) {
  about state.is_on_no_record(step), state.appointments(place, today)
  claim if state.is_on_no_record(step) and place.0 == step { state.appointments(place, today) == 0 }
}

// The rows are those of `desk`, except that some who were waiting may have been booked.
spec fn State.has_saved(self, earlier: State, desk: Desk) -> Bool {
  today = desk.today
  (every id: RecruitId {
    if desk.recruits.get(id) is some(was) {
      @recruits.row(id) is some(now)
        and promises.is_same_or_booked(was, now, today)
        and promises.keeps_requirements(was, now)
        and promises.stays_clear(was, now, today)
    } else {
      @recruits.row(id) == earlier.recruits.row(id)
    }
  })
    and if earlier.has_no_others_than(desk.recruits, today) {
      every place: Place {
        @appointments(place, today)
          <= max(desk.places(place), places_booked(desk.recruits, place, today))
      }
    }
}

proof fn sound_work_adds_true_visits(state: State, loaded: Desk, desk: Desk) {
  about state.is_loaded_as(loaded), desk.books_soundly(loaded)
  claim if state.is_loaded_as(loaded) and desk.books_soundly(loaded) {
    state.has_catalog_of(desk) and every id: RecruitId {
      desk.recruits.get(id) is not some(now)
        or has_true_visits(state.steps, state.recruits.row(id), now, desk.today)
    }
  }
}

// If no day was overbooked before its places were set, then one that is now has lost some.
proof fn overbooked_day_lost_places(
  before: State,
  state: State,
  desk: Desk,
  today: Day,
  id: RecruitId,
) {
  about before.is_valid(today), state.is_loaded_as(desk), desk.is_overbooked(id)
  claim if before.is_valid(today)
      and state.is_loaded_as(desk)
      and desk.today == today
      and identical(state.recruits, before.recruits)
      and identical(state.steps, before.steps)
      and desk.is_overbooked(id) {
    before.recruits.row(id) is some(was) and any visit in was.schedule.visits {
      visit.on > today
        and state.places((visit.step, visit.on)) < before.places((visit.step, visit.on))
    }
  }
}
