// A visit is one appointment, and the document that comes of it.
import ./days { Day }
import ./steps { AttendDays, PassportUse, Step, StepId }

// The document can be used from `ready_on` through `valid_until`, which is none if it never
// expires. A kept passport is away from `on`, and can be used again on `ready_on`.
//
// A visit has its own copy of the step's terms, so that editing a step doesn't rewrite the past.
// It's confirmed once a coordinator has reported on it, and is then a fact that no rebooking
// undoes.
pub data Visit {
  step: StepId,
  on: Day,
  ready_on: Day,
  valid_until: Day?,
  needs: List<StepId>,
  passport: PassportUse,
  is_confirmed: Bool,
  days_late: Size = 0,              // since the day that it may have been issued
  attend_days: AttendDays? = none,  // if it's a course
} where on + (attend_days else 0) <= ready_on

// One of a step's places on a day.
pub type Place = (StepId, Day)

pub fn Visit.booked(id: StepId, step: Step, on: Day) -> Visit {
  claim result.step == id and result.on == on and not result.is_confirmed
  claim result.needs == step.needs and result.passport == step.passport
  claim result.ready_on - on == step.result_days and result.attend_days == step.attend_days
  claim match (result.valid_until, step.valid_days) {
    (some(last), some(count)) => last - result.ready_on + 1 == count
    (none, none) => true
    else => false
  }

  ready_on = on + step.result_days
  Visit {
    step: id,
    on,
    ready_on,
    valid_until: step.last_valid_day(ready_on),
    needs: step.needs,
    passport: step.passport,
    is_confirmed: false,
    attend_days: step.attend_days,
  }
}

// A document that wasn't booked here. With no `valid_until`, it lasts as long as its step says.
pub data Document { step: StepId, ready_on: Day, valid_until: Day? }

// If the document is still to come from a step that keeps the passport, the passport is there now.
pub fn Visit.from_outside(document: Document, step: Step, today: Day) -> Visit {
  claim result.is_confirmed and result.on <= today and result.ready_on == document.ready_on
  claim result.holds_passport_on(today) == (step.passport is :kept and today < document.ready_on)
  claim result.attend_days is none

  Visit {
    step: document.step,
    on: min(document.ready_on, today),
    ready_on: document.ready_on,
    valid_until: document.valid_until else step.last_valid_day(document.ready_on),
    needs: [],
    passport: if step.passport is :kept { :kept } else { :not_needed },
    is_confirmed: true,
  }
}

pub fn Visit.place(self) -> Place { (@step, @on) }

pub fn Visit.ends_on(self) -> Day { @on + (@attend_days else 1) - 1 }

// True if this is a course that the recruit attends on that day.
pub fn Visit.fills(self, day: Day) -> Bool { @attend_days is not none and @on <= day <= @ends_on() }

// An upcoming visit can still be moved. Any other is taken to have happened.
pub fn Visit.is_upcoming(self, today: Day) -> Bool {
  not @is_confirmed and @on >= days.first_bookable(today)
}

pub fn Visit.is_valid_on(self, day: Int) -> Bool {
  @ready_on <= day and (@valid_until is not some(last) or day <= last)
}

pub fn Visit.holds_passport_on(self, day: Int) -> Bool {
  @passport is :kept and @on <= day < @ready_on
}

// The first day on which the recruit could leave, if they didn't need the result.
pub fn Visit.frees_on(self) -> Day {
  if @passport is :kept { @ready_on } else { @on + (@attend_days else 0) }
}

// A visa that was already in hand when it was recorded never takes the passport.
pub fn Visit.needs_passport(self) -> Bool { @passport is :shown or @holds_passport_on(@on) }

// The day that the document's expiry is counted from.
fn Visit.issued_on(self) -> Int { @ready_on - @days_late }

// Confirms the visit, with the day that its result really comes. Unless `valid_until` says
// otherwise, a late one may have been issued on time and so expires no later, and one that comes
// before its day of issue expires that many days sooner. A course is over by the day of its result.
pub fn Visit.reported(self, ready_on: Day, valid_until: Day?) -> Visit {
  require @on <= ready_on
  claim result.ready_on == ready_on and result.is_confirmed
  claim result.on == @on and result.passport == @passport and result.needs == @needs
  claim if valid_until is some(last) {
    result.valid_until == last and result.issued_on() == ready_on
  }

  claim (result.attend_days else 0) == min(@attend_days else 0, ready_on - @on)

  // It never gains a day at either end, so a refusal, which has none, stays a refusal.
  claim if valid_until is none and @valid_until is some(was) {
    result.valid_until is some(now)
      and now <= was
      and (now - result.issued_on() == was - @issued_on() or now == days.first_day)
  }

  attend_days = AttendDays.of(min(@attend_days else 0, ready_on - @on))
  if valid_until is not none {
    return Visit { ..self, ready_on, valid_until, days_late: 0, is_confirmed: true, attend_days }
  }

  days_early = max(0, @issued_on() - ready_on)
  Visit {
    ..self,
    ready_on,
    valid_until: @valid_until.map(last => Day(max(days.first_day, last - days_early))),
    days_late: max(0, ready_on - @issued_on()),
    is_confirmed: true,
    attend_days,
  }
}
