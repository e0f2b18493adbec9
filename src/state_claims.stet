// The terms of the claims about saved data, and the lemmas that tie it to a Desk.
part of state

// How many appointments are booked for that place, if it's still to come, among all recruits.
spec fn State.appointments(self, place: Place, today: Day) -> Int {
  @recruits.entries().sum(entry => places_used(entry.1.schedule.visits, place, today))
}

// The desk has the saved steps and places, and everyone who could have an appointment to come.
spec fn State.is_loaded_as(self, desk: Desk) -> Bool {
  (every step: StepId { desk.catalog.get(step) == @steps.row(step) })
    and (every place: Place {
      is_open = @steps.row(place.0) is not none and place.1 > desk.today
      desk.places(place) == if is_open { @places(place) } else { 0 }
    })
    and @has_all(desk.recruits)
    and @has_no_others_than(desk.recruits, desk.today)
    and @counts_as(desk.recruits, desk.today)
}

spec fn State.has_all(self, recruits: Map<RecruitId, Recruit>) -> Bool {
  every id: RecruitId {
    not recruits.has(id) or @recruits.row(id) == recruits.get(id)
  }
}

// Any other recruit has departed.
spec fn State.has_no_others_than(self, recruits: Map<RecruitId, Recruit>, today: Day) -> Bool {
  every id: RecruitId {
    recruits.has(id)
      or @recruits.row(id) is not some(recruit)
      or (recruit.schedule.departure is some(day) and day < today)
  }
}

spec fn State.counts_as(self, recruits: Map<RecruitId, Recruit>, today: Day) -> Bool {
  every place: Place {
    @appointments(place, today) == places_booked(recruits, place, today)
  }
}

// Those who have departed have nothing to come, so leaving them out changes no count.
proof fn counts_agree(state: State, recruits: Map<RecruitId, Recruit>, today: Day) {
  claim if state.has_all(recruits) and state.has_no_others_than(recruits, today) {
    state.counts_as(recruits, today)
  }

  if state.has_all(recruits) and state.has_no_others_than(recruits, today) {
    loaded = recruits.entry_list().map(entry => (entry.key, entry.value))
    prove every place: Place {
      state.appointments(place, today) == places_booked(recruits, place, today)
    } by {
      same_total(state.recruits.entries(), loaded, place, today)
    }
  }
}

proof fn same_total(
  all: [(RecruitId, Recruit)],
  part: [(RecruitId, Recruit)],
  place: Place,
  today: Day,
) {
  require all.all_distinct(row => row.0), part.all_distinct(row => row.0)
  require every row in part { all.has(row) }
  require every row in all {
    part.has(row) or places_used(row.1.schedule.visits, place, today) == 0
  }

  claim all.sum(row => places_used(row.1.schedule.visits, place, today))
    == part.sum(row => places_used(row.1.schedule.visits, place, today))

  last = all.last() else return
  if part.find(last) is some(at) {
    same_total(all[..all.size - 1], part.without(at), place, today)
  } else {
    same_total(all[..all.size - 1], part, place, today)
  }
}
