// The terms of the Desk's claims. Most compare a desk with how it was `earlier` in the same change.
part of desk

// All of a day's places, free or not.
pub spec fn Desk.places(self, place: Place) -> Int {
  @calendar.free_places(place) + places_booked(@recruits, place, @today)
}

// What every change keeps true: it overbooks no day, and books nothing that isn't on offer.
pub spec fn Desk.books_soundly(self, earlier: Desk) -> Bool {
  @has_same_offer(earlier)
    and @has_true_records(earlier)
    and @calendar.is_no_worse_than(earlier.calendar)
}

// As well as that, nobody's list has changed.
pub spec fn Desk.soundly_follows(self, earlier: Desk) -> Bool {
  @books_soundly(earlier) and every id: RecruitId { @keeps_list(earlier, id) }
}

// Or only this recruit's has.
pub spec fn Desk.soundly_relists(self, earlier: Desk, relisted: RecruitId) -> Bool {
  @books_soundly(earlier) and every id: RecruitId { id == relisted or @keeps_list(earlier, id) }
}

// Like `soundly_follows`, but a day may be overbooked for the moment.
pub spec fn Desk.is_consistent_with(self, earlier: Desk) -> Bool {
  @has_same_offer(earlier)
    and @has_true_records(earlier)
    and every id: RecruitId { @keeps_list(earlier, id) }
}

spec fn Desk.has_true_records(self, earlier: Desk) -> Bool {
  every id: RecruitId {
    earlier.may_have(id, visits_of(@recruits, id)) and @keeps_clear(earlier, id)
  }
}

spec fn Desk.keeps_list(self, earlier: Desk, id: RecruitId) -> Bool {
  promises.keeps_requirements(earlier.recruits.get(id), @recruits.get(id))
}

// The visits to come are on none of the recruit's days off, or those weren't clear anyway.
spec fn Desk.could_attend(self, id: RecruitId, visits: [Visit]) -> Bool {
  @recruits.get(id) is some(recruit)
    and (not promises.is_clear(recruit, @today) or every visit in visits {
      visit.on <= @today or visit.is_confirmed or promises.avoids(visit, recruit.days_off)
    })
}

spec fn Desk.keeps_clear(self, earlier: Desk, id: RecruitId) -> Bool {
  promises.stays_clear(earlier.recruits.get(id), @recruits.get(id), @today)
}

spec fn Desk.has_same_offer(self, earlier: Desk) -> Bool {
  @today == earlier.today
    and identical(@catalog, earlier.catalog)
    and every place: Place { @places(place) == earlier.places(place) }
}

// Each of these visits is one that the recruit has, or one that may be added.
spec fn Desk.may_have(self, id: RecruitId, visits: [Visit]) -> Bool {
  every visit in visits {
    visits_of(@recruits, id).has(visit)
      or promises.may_be_added(visit, @catalog.get(visit.step), @today)
  }
}

// As well as that, they take no place that the recruit doesn't have.
spec fn Desk.could_have(self, id: RecruitId, visits: [Visit]) -> Bool {
  @may_have(id, visits) and every place: Place {
    places_used(visits, place, @today) <= places_used(visits_of(@recruits, id), place, @today)
  }
}

// Everyone else keeps their departure and their past, and one who's waiting keeps their
// appointments.
pub spec fn Desk.spares_others(self, earlier: Desk, except: RecruitId) -> Bool {
  every id: RecruitId {
    id == except or match (earlier.recruits.get(id), @recruits.get(id)) {
      (some(was), some(now)) => promises.keeps_departure(was, now)
        and promises.keeps_past(was, now, @today)
        and (was.schedule.departure is not none or now.schedule == was.schedule)
      (was, now) => was is none and now is none
    }
  }
}

// The only schedules that change are of those who were waiting, and now have a departure.
pub spec fn Desk.spares_everyone(self, earlier: Desk) -> Bool {
  every id: RecruitId {
    match (earlier.recruits.get(id), @recruits.get(id)) {
      (some(was), some(now)) => promises.is_same_or_booked(was, now, @today)
      (was, now) => was is none and now is none
    }
  }
}

// The same, but those who have a turn may be booked again. A new plan has a place once at most.
spec fn Desk.only_books(self, earlier: Desk, turns: Turns) -> Bool {
  every id: RecruitId {
    match (earlier.recruits.get(id), @recruits.get(id)) {
      (some(was), some(now)) => now.schedule == was.schedule
        or ((was.schedule.departure is none or turns.has(id))
          and now.schedule.departure is not none
          and promises.keeps_past(was, now, @today)
          and every place: Place { places_used(now.schedule.visits, place, @today) <= 1 })
      (was, now) => was is none and now is none
    }
  }
}

// Each recruit is as they were or as they are in that `round`, and a new turn is only for one who
// was waiting.
spec fn Desk.has_plans_from(
  self,
  round: Desk,
  earlier: Desk,
  turns: Turns,
  had_turns: Turns,
) -> Bool {
  every id: RecruitId {
    (@recruits.get(id) == earlier.recruits.get(id) or @recruits.get(id) == round.recruits.get(id))
      and (turns.has(id) == had_turns.has(id)
        or earlier.recruits.get(id)?.schedule.departure is none)
  }
}

spec fn Desk.are_waiting(self, turns: Turns) -> Bool {
  every id: RecruitId {
    not turns.has(id) or @recruits.get(id)?.schedule.departure is none
  }
}

// The recruit is as they were, or if they're upset, at least their past is.
pub spec fn Desk.spares_unless(self, earlier: Desk, id: RecruitId, is_upset: Bool) -> Bool {
  match (earlier.recruits.get(id), @recruits.get(id)) {
    (some(was), some(now)) => now == was or (is_upset and promises.keeps_past(was, now, @today))
    (was, now) => was is none and now is none
  }
}

// The recruit is still waiting, and has lost nothing but appointments for dropped steps.
pub spec fn Desk.only_loses_renewals(self, earlier: Desk, id: RecruitId) -> Bool {
  earlier.recruits.get(id) is some(was)
    and @recruits.get(id) is some(now)
    and now.schedule.departure is none
    and promises.gives_up_renewals(was, now)
    and promises.keeps_past(was, now, @today)
}

pub spec fn Desk.keeps_passport_away(self, earlier: Desk, id: RecruitId) -> Bool {
  earlier.recruits.get(id) is some(was)
    and @recruits.get(id) is some(now)
    and promises.accounts_for_passport(was, now, @today)
}

spec fn Desk.keeps_passed_departure(self, earlier: Desk, id: RecruitId) -> Bool {
  if earlier.recruits.get(id)?.schedule.departure is some(day) and day < @today {
    @recruits.get(id)?.schedule.departure == day
  }
}

// Only this recruit has changed, and the calendar has followed them.
spec fn Desk.differs_only_in(self, earlier: Desk, id: RecruitId) -> Bool {
  @has_same_offer(earlier)
    and @recruits.has(id)
    and earlier.recruits.has(id)
    and (every other: RecruitId {
      other == id or @recruits.get(other) == earlier.recruits.get(other)
    })
    and every place: Place { @free_for(id, place) == earlier.free_for(id, place) }
}

// The places that are free, or that this recruit has.
spec fn Desk.free_for(self, id: RecruitId, place: Place) -> Int {
  @calendar.free_places(place) + places_used(visits_of(@recruits, id), place, @today)
}

// The recruit has the past of these visits, and otherwise only some of them or new appointments in
// free places.
spec fn Desk.has_salvaged(self, earlier: Desk, id: RecruitId, visits: [Visit]) -> Bool {
  now = visits_of(@recruits, id)
  (every visit in visits { visit.on > @today or now.has(visit) })
    and (every visit in now {
      visits.has(visit) or promises.is_appointment(visit, @catalog.get(visit.step), @today)
    })
    and every place: Place {
      @calendar.free_places(place)
        >= min(0, earlier.free_for(id, place) - places_used(visits, place, @today))
    }
}

pub spec fn Desk.is_booked_for(self, step: StepId, id: RecruitId) -> Bool {
  any visit in visits_of(@recruits, id) { visit.step == step and visit.on > @today }
}

// The recruit's upcoming appointments for this step have its terms.
pub spec fn Desk.has_terms_of(self, step: StepId, id: RecruitId) -> Bool {
  every visit in visits_of(@recruits, id) {
    visit.step != step
      or visit.on <= @today
      or visit.is_confirmed
      or promises.has_terms(visit, @catalog.get(step))
  }
}

pub spec fn Desk.is_overbooked(self, id: RecruitId) -> Bool {
  any visit in visits_of(@recruits, id) {
    visit.on > @today and @calendar.free_places((visit.step, visit.on)) < 0
  }
}

spec fn total_use(lists: [List<Visit>], place: Place, today: Day) -> Int {
  lists.sum(visits => places_used(visits, place, today))
}

// The calendar has been given back the `lost` visits, which are those of each recruit in turn, and
// were all on overbooked days.
spec fn Desk.has_released(self, earlier: Desk, lost: [List<Visit>]) -> Bool {
  @today == earlier.today
    and identical(@catalog, earlier.catalog)
    and identical(@recruits, earlier.recruits)
    and lost.size == @recruits.size
    and (every place: Place {
      @calendar.free_places(place)
        == earlier.calendar.free_places(place) + total_use(lost, place, @today)
    })
    and every at, visits in lost {
      are_among(visits, @recruits.values()[at].schedule.visits, @today)
        and every visit in visits { earlier.calendar.free_places((visit.step, visit.on)) < 0 }
    }
}

// The `lost` visits are still to come, and take no places but those that they did in `had`.
spec fn are_among(lost: [Visit], had: [Visit], today: Day) -> Bool {
  (every visit in lost { had.has(visit) and visit.on > today }) and every place: Place {
    places_used(lost, place, today)
      <= places_used(had.filter(visit => lost.has(visit)), place, today)
  }
}
