// The places that are still free, from tomorrow on.
import ./days { Day }
import ./promises { places_used }
import ./steps { StepId }
import ./visits { Place, Visit }

// A count is below zero while a day is overbooked, which a change has to mend before it's saved.
pub type Calendar { pub readonly today: Day, free: Map<StepId, Map<Day, Int>> = Map() }

// No day is overbooked that wasn't in `earlier`, and none is overbooked by more.
pub spec fn Calendar.is_no_worse_than(self, earlier: Calendar) -> Bool {
  every place: Place { @free_places(place) >= min(0, earlier.free_places(place)) }
}

pub spec fn Calendar.has_room_for(self, visits: [Visit]) -> Bool {
  every place: Place {
    places_used(visits, place, @today) <= max(0, @free_places(place))
  }
}

pub fn Calendar.new(today: Day) -> Calendar { Calendar { today } }

// Each step's days have to be opened in order.
pub fn Calendar.open(edit self, step: StepId, day: Day, places: Int) { @add(step, day, places) }

pub fn Calendar.book(edit self, visits: [Visit]) {
  claim every place: Place {
    @free_places(place) == (old self).free_places(place) - places_used(visits, place, @today)
  }

  for visit in visits {
    if visit.is_upcoming(@today) { @add(visit.step, visit.on, -1) }
  }
}

pub fn Calendar.release(edit self, visits: [Visit]) {
  claim every place: Place {
    @free_places(place) == (old self).free_places(place) + places_used(visits, place, @today)
  }

  for visit in visits {
    if visit.is_upcoming(@today) { @add(visit.step, visit.on, 1) }
  }
}

fn Calendar.add(edit self, step: StepId, day: Day, places: Int) {
  claim every place: Place {
    @free_places(place)
      == (old self).free_places(place) + if place == (step, day) { places } else { 0 }
  }

  @free.get_or_insert(step, Map()).get_or_insert(day, 0) += places
}

pub fn Calendar.free_places(self, place: Place) -> Int { @free.get(place.0)?.get(place.1) else 0 }

// In order of day.
pub fn Calendar.free_days(self, step: StepId) -> List<Day> {
  claim every day in result { @free_places((step, day)) > 0 }

  counts = @free.get(step) else return []
  counts.filter_map((day, count) => if count > 0 { day } else { none })
}

// The same, if what's booked in `reserved` were booked here too.
pub fn Calendar.free_days_besides(self, step: StepId, reserved: Calendar) -> List<Day> {
  claim every day in result { @free_places((step, day)) > 0 }

  open = @free_days(step)
  taken = reserved.free.get(step) else return open
  open.filter(day => taken.get(day) is not some(count) or @free_places((step, day)) + count > 0)
}

// One visit to each step fits, if each is on a day that has a free place.
pub proof fn free_days_have_room(calendar: Calendar, visits: [Visit]) {
  require visits.all_distinct(visit => visit.step)
  require every visit in visits { calendar.free_places((visit.step, visit.on)) > 0 }
  claim calendar.has_room_for(visits)
}

// Visits can replace those that a recruit had, if each new one has a free place to itself.
pub proof fn swap_fits(calendar: Calendar, had: [Visit], visits: [Visit]) {
  require every place: Place { places_used(visits, place, calendar.today) <= 1 }
  require every visit in visits {
    had.has(visit) or calendar.free_places((visit.step, visit.on)) > 0
  }

  claim every place: Place {
    places_used(visits, place, calendar.today) - places_used(had, place, calendar.today)
      <= max(0, calendar.free_places(place))
  }
}
