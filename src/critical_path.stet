// Explains a departure date by the chain of visits that leads up to it.
import ./days { Day, DaysOff }
import ./recruits { Recruit }
import ./steps { StepId }
import ./visits { Visit }

// The days spent waiting for a step's appointment, and then for its result.
pub data Link { step: StepId, waiting_days: Int, result_days: Int }

pub trait FreePlaces {
  // Finds a step's first free place from one day up to, but not on, another.
  first_free_place(self, step: StepId, from: Day, before: Day) -> Day?
}

// What one recruit's visits are judged against. `start` is the first day that they could be booked.
type Timeline<P: FreePlaces> {
  places: read P,
  days_off: read DaysOff,
  today: Day,
  start: Day,
  departure: Day,
}

// Returns the chain in order, without what's done. It's empty if the departure waits for no result.
pub fn of<P: FreePlaces>(recruit: Recruit, today: Day, places: P) -> List<Link> {
  departure = recruit.schedule.departure else return []
  start = max(days.first_bookable(today), recruit.available_from)
  timeline = Timeline { places, days_off: recruit.days_off, today, start, departure }
  booked = recruit.counted_visits()
  tightened = timeline.without_slack(booked)
  if tightened.first_where(visit => visit.ready_on == departure) is some(last) {
    return timeline.chain_to(last, tightened)
  }

  // Without the slack no result is due on departure day, as when days off come just before it.
  last_booked = timeline.due_as_booked(booked) else return []
  timeline.chain_to(booked[last_booked], booked)
}

// The link that takes the most days is the one that holds the departure up.
pub fn longest(chain: [Link]) -> Link? {
  chain.min_by(each => -(each.waiting_days + each.result_days))
}

// Follows what each visit waits for, back from the `last`, whose result is due on departure day.
fn Timeline.chain_to(self, last: Visit, visits: [Visit]) -> List<Link> {
  if last.ready_on <= @today { return [] }
  var chain = List<Link>(), visit = last, done_on = @departure
  while visit.is_upcoming(@today) {
    // What it comes after is only to blame if that rules out an earlier place.
    wait = @wait_to_blame(visits, visit) else break
    if @first_usable_place(visit, @start, wait.until) is none { break }
    chain.push(link(visit, wait.done_on, done_on))
    visit = wait.after
    done_on = wait.done_on
  }

  chain.push(link(visit, if visit.is_upcoming(@today) { @start } else { visit.on }, done_on))
  chain.reversed()
}

fn link(visit: Visit, could_start: Day, done_on: Day) -> Link {
  Link { step: visit.step, waiting_days: visit.on - could_start, result_days: done_on - visit.on }
}

// Even if days off would keep the recruit until then anyway, a result that's due on departure day
// would cost the flight if it were late. Returns its position, unless it's an appointment on that
// day which is only there so that a document lasts.
fn Timeline.due_as_booked(self, booked: [Visit]) -> Size? {
  if not booked.any(visit => visit.ready_on == @departure) { return none }
  for at, lasting in @brought_forward(booked, lasts_until: @departure) {
    if booked[at].ready_on == @departure and lasting.on < @departure { return at }
  }

  none
}

// A visit may be late only so that its document lasts, and then its early day is what explains the
// departure. So this has the documents last only as long as it takes to end on the same day.
fn Timeline.without_slack(self, booked: [Visit]) -> List<Visit> {
  earliest = @brought_forward(booked, lasts_until: @today)
  if @ends_on_departure(earliest) { return earliest }

  // If even this ends sooner, places have opened since the plan was made.
  var visits = @brought_forward(booked, lasts_until: @departure)
  if not @ends_on_departure(visits) { return booked }

  var too_short = @today, long_enough = @departure
  while long_enough - too_short > 1 {
    middle = Day((too_short + long_enough) / 2)
    tried = @brought_forward(booked, lasts_until: middle)
    if @ends_on_departure(tried) {
      visits = tried
      long_enough = middle
    } else {
      too_short = middle
    }
  }

  visits
}

fn Timeline.ends_on_departure(self, visits: [Visit]) -> Bool {
  visits.map(visit => visit.ready_on).max() is some(last)
    and days.first_free(@days_off, last) == @departure
}

// Moves each upcoming visit to the first place after its prerequisites, from which its document
// would last until that day. It doesn't wait for a course to end, since there may be a place for it
// before that course.
fn Timeline.brought_forward(self, take visits: List<Visit>, lasts_until: Day) -> List<Visit> {
  for at in 0..visits.size {
    visit = visits[at]
    if not visit.is_upcoming(@today) { continue }
    var from = max(@start, last_prerequisite(visits, visit)?.until else @start)
    if visit.valid_until is some(last) { from = max(from, visit.on - (last - lasts_until)) }
    on = @first_place_clear_of_courses(visits, visit, from) else continue
    visits[at] = Visit { ..copy visit, on, ready_on: on + (visit.ready_on - visit.on) }
  }

  visits
}

// One visit keeps another from being any earlier than `until`. Its own days count up to `done_on`.
data Wait { after: Visit, done_on: Day, until: Day }

// Returns the last of the things that this visit has to come after: a document, the passport,
// or the result of an earlier try.
fn last_prerequisite(visits: [Visit], visit: Visit) -> Wait? {
  var waits = List<Wait>()
  for other in visits {
    has_passport = visit.needs_passport() and other.holds_passport_on(other.on)
    is_earlier_try = other.step == visit.step and other.on < visit.on
    if (has_passport or is_earlier_try) and other.ready_on <= visit.on {
      waits.push(Wait { after: other, done_on: other.ready_on, until: other.ready_on })
    } else if visit.passport is :kept and other.passport is :shown and other.on < visit.on {
      // The passport can be handed in the day after it's shown, without waiting for that result.
      waits.push(Wait { after: other, done_on: other.on, until: other.on + 1 })
    }
  }

  for need in visit.needs {
    document = visits.first_where(other => other.step == need and other.is_valid_on(visit.on))
      else panic("a booked visit has what it needs")
    waits.push(Wait { after: document, done_on: document.ready_on, until: document.ready_on })
  }

  waits.max_by(wait => wait.until)
}

// Returns whichever ends last of the visit's prerequisites and the clashes that cost it a place. A
// clash is with a course, or if this is a course, with any other appointment.
fn Timeline.wait_to_blame(self, visits: [Visit], visit: Visit) -> Wait? {
  var last = last_prerequisite(visits, visit)
  for other in reverse visits {
    first = first_day_of_clash(visit, other) else continue
    (done_on, until) = (other.on + (other.attend_days else 0), other.ends_on() + 1)
    if last is some(known) and done_on < known.until { continue }
    if @first_usable_place(visit, max(@start, first), until) is not none {
      last = Wait { after: other, done_on, until }
    }
  }

  last
}

// If either is a course, an earlier visit rules out every start from this day through its own end.
fn first_day_of_clash(visit: Visit, other: Visit) -> Int? {
  has_course = visit.attend_days is not none or other.attend_days is not none
  if has_course and other.on < visit.on { other.on - (visit.ends_on() - visit.on) } else { none }
}

// Returns the first free place in that range at which the visit would take up no day off.
fn Timeline.first_usable_place(self, visit: Visit, from: Day, before: Day) -> Day? {
  length = visit.attend_days else 1
  var day = days.first_free(@days_off, from, length)
  while day < before {
    on = try @places.first_free_place(visit.step, day, before)
    day = days.first_free(@days_off, on, length)
    if day == on { return on }
  }

  none
}

// Returns the first usable place, from that day on and earlier than the visit's own, that clashes
// with none of these visits.
fn Timeline.first_place_clear_of_courses(self, visits: [Visit], visit: Visit, from: Day) -> Day? {
  var on = try @first_usable_place(visit, from, visit.on)
  while visits.first_where(
    other => first_day_of_clash(visit, other) is some(first) and first <= on <= other.ends_on()
  ) is some(in_way) {
    on = try @first_usable_place(visit, in_way.ends_on() + 1, visit.on)
  }

  on
}
