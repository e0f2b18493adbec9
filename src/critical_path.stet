// Explains a departure date by the chain of visits that leads up to it.
import ./days { Day, DaysOff }
import ./recruits { Recruit }
import ./steps { StepId }
import ./visits { Visit }

// The days spent waiting for a step's appointment, and then for its result.
pub data Link { step: StepId, waiting_days: Int, result_days: Int }

// Returns the chain in order, without what's done. It's empty if the departure waits for no result.
// `first_place` finds a step's first free place from one day up to, but not on, another.
pub fn of(recruit: Recruit, today: Day, first_place: fn(StepId, Day, Day) -> Day?) -> List<Link> {
  chain_of(recruit, today, (visit, from, before) => {
    length = visit.attend_days else 1
    var day = days.first_free(recruit.days_off, from, length)
    while day < before {
      on = try first_place(visit.step, day, before)
      day = days.first_free(recruit.days_off, on, length)
      if day == on { return on }
    }

    none
  })
}

// From here on, `first_place` only finds a place at which the visit would take up no day off.
fn chain_of(recruit: Recruit, today: Day, first_place: fn(Visit, Day, Day) -> Day?) -> List<Link> {
  departure = recruit.schedule.departure else return []
  start = max(days.first_bookable(today), recruit.available_from)
  booked = recruit.counted_visits()
  var visits = without_slack(booked, recruit.days_off, departure, today, start, first_place)
  last = visits.find_where(visit => visit.ready_on == departure) else {
    visits = booked
    due_after_days_off(booked, departure, today, start, first_place) else return []
  }

  var chain = List<Link>(), visit = visits[last]
  if visit.ready_on <= today { return [] }
  var done_on = departure
  while visit.is_upcoming(today) {
    // What it comes after is only to blame if that rules out an earlier place.
    wait = last_wait_with_courses(visits, visit, start, first_place) else break
    if first_place(visit, start, wait.until) is none { break }
    chain.push(link(visit, wait.done_on, done_on))
    visit = wait.after
    done_on = wait.done_on
  }

  chain.push(link(visit, if visit.is_upcoming(today) { start } else { visit.on }, done_on))
  chain.reversed()
}

// Even if days off would keep the recruit until then anyway, a result that's due on departure day
// would cost the flight if it were late. Returns its position, unless it's an appointment on that
// day which is only there so that a document lasts.
fn due_after_days_off(
  booked: [Visit],
  departure: Day,
  today: Day,
  start: Day,
  first_place: fn(Visit, Day, Day) -> Day?,
) -> Size? {
  if not booked.any(visit => visit.ready_on == departure) { return none }
  for at, lasting in brought_forward(booked, departure, today, start, first_place) {
    if booked[at].ready_on == departure and lasting.on < departure { return at }
  }

  none
}

// A visit may be late only so that its document lasts, and then its early day is what explains the
// departure. So this has the documents last only as long as it takes to end on the same day.
fn without_slack(
  booked: [Visit],
  days_off: DaysOff,
  departure: Day,
  today: Day,
  start: Day,
  first_place: fn(Visit, Day, Day) -> Day?,
) -> List<Visit> {
  earliest = brought_forward(booked, today, today, start, first_place)
  if lead_to(earliest, days_off, departure) { return earliest }

  // If even this ends sooner, places have opened since the plan was made.
  var visits = brought_forward(booked, departure, today, start, first_place)
  if not lead_to(visits, days_off, departure) { return booked }

  var too_short = today, long_enough = departure
  while long_enough - too_short > 1 {
    middle = Day((too_short + long_enough) / 2)
    tried = brought_forward(booked, middle, today, start, first_place)
    if lead_to(tried, days_off, departure) {
      visits = tried
      long_enough = middle
    } else {
      too_short = middle
    }
  }

  visits
}

fn lead_to(visits: [Visit], days_off: DaysOff, departure: Day) -> Bool {
  visits.map(visit => visit.ready_on).max() is some(last)
    and days.first_free(days_off, last) == departure
}

// Moves each upcoming visit to the first place after what it waits for, from which its document
// would last until that day.
fn brought_forward(
  take visits: List<Visit>,
  lasts_until: Day,
  today: Day,
  start: Day,
  first_place: fn(Visit, Day, Day) -> Day?,
) -> List<Visit> {
  for at in 0..visits.size {
    visit = visits[at]
    if not visit.is_upcoming(today) { continue }
    var from = max(start, last_wait(visits, visit)?.until else start)
    if visit.valid_until is some(last) { from = max(from, visit.on - (last - lasts_until)) }
    on = first_clear_place(visits, visit, from, first_place) else continue
    visits[at] = Visit { ..copy visit, on, ready_on: on + (visit.ready_on - visit.on) }
  }

  visits
}

// Returns the first earlier place from that day on which neither falls in a course nor, if this
// visit is one, runs into another appointment.
fn first_clear_place(
  visits: [Visit],
  visit: Visit,
  from: Day,
  first_place: fn(Visit, Day, Day) -> Day?,
) -> Day? {
  var on = try first_place(visit, from, visit.on)
  while visits.first_where(
    other => first_day_ruled_out(visit, other) is some(first) and first <= on <= other.ends_on()
  ) is some(in_way) {
    on = try first_place(visit, in_way.ends_on() + 1, visit.on)
  }

  on
}

// If either is a course, an earlier visit rules out every start from this day through its own end.
fn first_day_ruled_out(visit: Visit, other: Visit) -> Int? {
  has_course = visit.attend_days is not none or other.attend_days is not none
  if has_course and other.on < visit.on { other.on - (visit.ends_on() - visit.on) } else { none }
}

fn link(visit: Visit, could_start: Day, done_on: Day) -> Link {
  Link { step: visit.step, waiting_days: visit.on - could_start, result_days: done_on - visit.on }
}

// One visit keeps another from being any earlier than `until`. Its own days count up to `done_on`.
data Wait { after: Visit, done_on: Day, until: Day }

// Returns the last thing that this visit waits for: a document, the passport, or the result of an
// earlier try.
fn last_wait(visits: [Visit], visit: Visit) -> Wait? {
  var waits = List<Wait>()
  for other in visits {
    has_passport = visit.needs_passport() and other.holds_passport_on(other.on)
    is_earlier_try = other.step == visit.step and other.on < visit.on
    if (has_passport or is_earlier_try) and other.ready_on <= visit.on {
      waits.push(Wait { after: other, done_on: other.ready_on, until: other.ready_on })
    } else if visit.passport is :kept and other.passport is :shown and other.on < visit.on {
      // The passport can be handed in the day after it's shown, without waiting for that result.
      waits.push(Wait { after: other, done_on: other.on, until: other.on + 1 })
    }
  }

  for need in visit.needs {
    document = visits.first_where(other => other.step == need and other.is_valid_on(visit.on))
      else panic("a booked visit has what it needs")
    waits.push(Wait { after: document, done_on: document.ready_on, until: document.ready_on })
  }

  waits.max_by(wait => wait.until)
}

// The same, but it may also wait for a course to end, or if it's a course, for another appointment
// to be over. Those only count if they're in the way of a place.
fn last_wait_with_courses(
  visits: [Visit],
  visit: Visit,
  start: Day,
  first_place: fn(Visit, Day, Day) -> Day?,
) -> Wait? {
  var last = last_wait(visits, visit)
  for other in reverse visits {
    first = first_day_ruled_out(visit, other) else continue
    end = Wait {
      after: other,
      done_on: other.on + (other.attend_days else 0),
      until: other.ends_on() + 1,
    }

    if last is some(known) and end.done_on < known.until { continue }
    if first_place(visit, max(start, first), end.until) is not none { last = end }
  }

  last
}

// The link that takes the most days is the one that holds the departure up.
pub fn longest(chain: [Link]) -> Link? {
  chain.min_by(each => -(each.waiting_days + each.result_days))
}
