// The places that are still free, from tomorrow on.
import ./days { Day }
import ./steps { StepId }
import ./visits { Place, Visit }

// A count is below zero while a day is overbooked, which a change has to mend before it's saved.
pub type Calendar { pub readonly today: Day, free: Map<StepId, Map<Day, Int>> = Map() }

pub fn Calendar.new(today: Day) -> Calendar { Calendar { today } }

// Each step's days have to be opened in order.
pub fn Calendar.open(edit self, step: StepId, day: Day, places: Int) { @add(step, day, places) }

pub fn Calendar.book(edit self, visits: [Visit]) {
  for visit in visits {
    if visit.is_upcoming(@today) { @add(visit.step, visit.on, -1) }
  }
}

pub fn Calendar.release(edit self, visits: [Visit]) {
  for visit in visits {
    if visit.is_upcoming(@today) { @add(visit.step, visit.on, 1) }
  }
}

fn Calendar.add(edit self, step: StepId, day: Day, places: Int) {
  @free.get_or_insert(step, Map()).get_or_insert(day, 0) += places
}

pub fn Calendar.free_places(self, place: Place) -> Int { @free.get(place.0)?.get(place.1) else 0 }

// In order of day.
pub fn Calendar.free_days(self, step: StepId) -> List<Day> {
  counts = @free.get(step) else return []
  counts.filter_map((day, count) => if count > 0 { day } else { none })
}
