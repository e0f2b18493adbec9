// The rules that every change to the saved data has to pass.
part of state

pub State is saved_state.Stored {
  fn rules(before: State, after: State, edit tx: Tx) {
    needs_exist = after.steps.all_new_values(
      before.steps,
      step => step.needs,
      needs => needs.all(need => after.steps.has(need)),
    )
    tx.guard_rule("a step only needs steps that are defined", needs_exist)

    keeps_steps = after.steps.all_changes(before.steps, (id, _, step) => {
      step is not none or not after.is_in_use(id)
    })

    tx.guard_rule("a step that's in use isn't removed", keeps_steps)

    bookings_fit = after.recruits.all_new_values(
      before.recruits,
      recruit => recruit.schedule.visits,
      visits => visits.all(visit => visit.is_confirmed or after.free_places(visit.place()) >= 0),
    )
    slots_fit =
      after.slots.all_changes(before.slots, (place, _, _) => after.free_places(place) >= 0)
    tx.guard_rule("no day is overbooked", bookings_fit and slots_fit)

    today = days.day_of(tx.now)

    // Only new visits are tested, so that a clock that's set back can't lock a record.
    adds_true_visits = after.recruits.all_changes(before.recruits, (_, was, now) => {
      now is not some(recruit) or after.adds_true_visits(was, recruit, today)
    })

    kept_true_visits = tx.keeps_rule(
      "a new visit is past and confirmed, or to come and booked on its step's terms",
      adds_true_visits,
    )
    proved require kept_true_visits

    edits_reach_visits = after.steps.all_changes(before.steps, (id, was, now) => {
      was is none or now is none or after.all_coming_have_terms(id, today)
    })

    kept_edits =
      tx.keeps_rule("editing a step changes its upcoming appointments", edits_reach_visits)
    proved require kept_edits

    keeps_requirements = after.recruits.all_changes(before.recruits, (_, was, now) => {
      promises.keeps_requirements(was, now)
    })

    kept_requirements =
      tx.keeps_rule("rebooking never changes what a recruit requires", keeps_requirements)
    proved require kept_requirements

    subject: RecruitId? = if after.subject != before.subject { after.subject.id } else { none }
    only_subject_joins = after.recruits.all_changes(before.recruits, (id, was, now) => {
      subject == id or (was is none) == (now is none)
    })

    kept_joins =
      tx.keeps_rule("only the recruit that a request names is hired or removed", only_subject_joins)
    proved require kept_joins

    keeps_past =
      all_others(before, after, subject, (was, now) => { promises.keeps_past(was, now, today) })

    kept_past = tx.keeps_rule("nobody else's visits of today or before are changed", keeps_past)
    proved require kept_past

    keeps_departures = all_others(before, after, subject, (was, now) => {
      promises.keeps_departure(was, now) or loses_offer(before, after, was, today)
    })

    tx.guard_rule("nobody else's departure is changed", keeps_departures)

    keeps_appointments = all_others(before, after, subject, (was, now) => {
      promises.keeps_appointments(was, now, may_move: subject is not none)
        or loses_offer(before, after, was, today)
    })

    tx.guard_rule(
      "appointments are taken only for a named recruit, and never from one who's waiting",
      keeps_appointments,
    )

    // These rest on no day being overbooked before the change, which holds of a new server and is
    // kept by every change. Only tests skip the proof (package.stet).
    if not tx.skips_proof {
      proved require if before.is_valid(today) { after.is_valid(today) }
      proved require if before.is_valid(today) { keeps_departures }
      proved require if before.is_valid(today) { keeps_appointments }
    }
  }
}

fn State.adds_true_visits(self, was: Recruit?, now: Recruit, today: Day) -> Bool {
  claim result == @has_true_visits(was, now, today)

  now.schedule.visits.all(visit => {
    (was is some(earlier) and earlier.schedule.visits.has(visit))
      or promises.may_be_added(visit, @steps.get(visit.step), today)
  })
}

fn State.all_coming_have_terms(self, id: StepId, today: Day) -> Bool {
  claim if @has_terms_of(id, today) { result }

  step = @steps.get(id)
  for recruit_id in @recruits.all_by(it => it.departure).from(today).keys() {
    recruit = @recruits.get(recruit_id) else panic("an index only has rows that exist")
    if recruit.schedule.visits.any(visit => {
      is_coming = visit.step == id and visit.on > today and not visit.is_confirmed
      is_coming and not promises.has_terms(visit, step)
    }) {
      return false
    }
  }

  true
}

// True if `rule` holds for each recruit who was edited, apart from the subject.
inline fn all_others(
  before: State,
  after: State,
  subject: RecruitId?,
  rule: fn(Recruit, Recruit) -> Bool,
) -> Bool {
  after.recruits.all_changes(before.recruits, (id, old_row, new_row) => {
    subject == id or old_row is not some(was) or new_row is not some(now) or rule(was, now)
  })
}

// True if this change edited the step of one of the recruit's coming appointments, or left its day
// with fewer places. Nothing else excuses upsetting their plan.
fn loses_offer(before: State, after: State, recruit: Recruit, today: Day) -> Bool {
  recruit.schedule.visits.any(visit => {
    visit.on > today
      and (after.steps.get(visit.step) != before.steps.get(visit.step)
        or after.places((visit.step, visit.on)) < before.places((visit.step, visit.on)))
  })
}
