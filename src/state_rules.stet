// The rules that every change to the saved data has to pass.
part of state

pub State is saved_state.Stored {
  fn rules(before: State, after: State, edit tx: Tx) {
    needs_exist = after.steps.all_new_values(
      before.steps,
      step => step.needs,
      needs => needs.all(need => after.steps.has(need)),
    )
    tx.guard_rule("a step only needs steps that are defined", needs_exist)

    keeps_steps = after.steps.all_changes(before.steps, (id, _, step) => {
      step is not none or not after.is_in_use(id)
    })

    tx.guard_rule("a step that's in use isn't removed", keeps_steps)

    bookings_fit = after.recruits.all_new_values(
      before.recruits,
      recruit => recruit.schedule.visits,
      visits => visits.all(visit => visit.is_confirmed or after.free_places(visit.place()) >= 0),
    )
    slots_fit =
      after.slots.all_changes(before.slots, (place, _, _) => after.free_places(place) >= 0)
    tx.guard_rule("no day is overbooked", bookings_fit and slots_fit)

    today = days.day_of(tx.now)
    edits_reach_visits = after.steps.all_changes(before.steps, (id, was, now) => {
      was is none or now is none or after.all_coming_have_terms(id, today)
    })

    kept_edits =
      tx.keeps_rule("editing a step changes its upcoming appointments", edits_reach_visits)
    proved require kept_edits

    // Each pass copies every recruit that was edited. So one pass tests all of these rules, and the
    // others are only made to name the one that's broken.
    keeps_all = after.recruits.all_changes(before.recruits, (id, was, now) => {
      RecruitRule.all.all(rule => rule.allows(before, after, today, id, was, now))
    })

    adds_true_visits = keeps_all or is_kept(:true_visits, before, after, today)
    kept_true_visits = tx.keeps_rule(
      "a new visit is past and confirmed, or to come and booked on its step's terms",
      adds_true_visits,
    )
    proved require kept_true_visits

    keeps_requirements = keeps_all or is_kept(:requirements, before, after, today)
    kept_requirements =
      tx.keeps_rule("only a new list changes what its recruit requires", keeps_requirements)
    proved require kept_requirements

    cancels_dropped = keeps_all or is_kept(:dropped_steps, before, after, today)
    tx.guard_rule("a new list leaves no upcoming appointment for a dropped step", cancels_dropped)

    only_subject_joins = keeps_all or is_kept(:joining, before, after, today)
    kept_joins =
      tx.keeps_rule("only the recruit that a request names is hired or removed", only_subject_joins)
    proved require kept_joins

    keeps_past = keeps_all or is_kept(:past, before, after, today)
    kept_past = tx.keeps_rule("nobody else's visits of today or before are changed", keeps_past)
    proved require kept_past

    keeps_passports = keeps_all or is_kept(:passport, before, after, today)
    kept_passports =
      tx.keeps_rule("a missing document alone never frees a passport", keeps_passports)
    proved require kept_passports

    days_off_are_clear = keeps_all or is_kept(:clear_days_off, before, after, today)
    kept_clear =
      tx.keeps_rule("no appointment to come or departure takes up a day off", days_off_are_clear)
    proved require kept_clear

    keeps_days_off = keeps_all or is_kept(:days_off, before, after, today)
    tx.guard_rule("nobody else's days off are changed", keeps_days_off)

    keeps_departed = keeps_all or is_kept(:departed, before, after, today)
    tx.guard_rule(
      "a departure that has passed only changes if a visit is corrected",
      keeps_departed,
    )

    keeps_departures = keeps_all or is_kept(:departure, before, after, today)
    tx.guard_rule("nobody else's departure is changed", keeps_departures)

    keeps_appointments = keeps_all or is_kept(:appointments, before, after, today)
    tx.guard_rule(
      "appointments are taken only for a named recruit, and never from one who's waiting",
      keeps_appointments,
    )

    is_job = tx.user_id == ""  // A coordinator's name is never empty.
    notices_are_true = after.notices.all_changes(before.notices, (_, was, now) => {
      match (was, now) {
        (none, some(notice)) => is_job and is_true_notice(before, after, notice, today)
        (_, none) => not is_job
        (some(_), some(_)) => false
      }
    })

    tx.guard_rule("a notice says what the job changed, and stays as it was made", notices_are_true)

    job_leaves_notices = not is_job
      or after.recruits.all_changes(before.recruits, (id, was, now) => {
        has_news = was is some(earlier) and now is some(later) and promises.has_news(earlier, later)
        not has_news or after.notice_count(id) == before.notice_count(id) + 1
      })

    tx.guard_rule("each change that the job makes is in exactly one notice", job_leaves_notices)

    notices_go_too = keeps_all or is_kept(:notices, before, after, today)
    tx.guard_rule("no notice outlasts its recruit", notices_go_too)

    // These rest on no day being overbooked before the change, which holds of a new server and is
    // kept by every change. Only tests skip the proof (package.stet).
    if not tx.skips_proof {
      proved require if before.is_valid(today) { after.is_valid(today) }
      proved require if before.is_valid(today) { keeps_departures }
      proved require if before.is_valid(today) { keeps_appointments }
    }
  }
}

// The rules about how one recruit's row may change.
type RecruitRule =
  | true_visits
  | requirements
  | dropped_steps
  | joining
  | past
  | passport
  | clear_days_off
  | days_off
  | departed
  | departure
  | appointments
  | notices

inline fn is_kept(rule: RecruitRule, before: State, after: State, today: Day) -> Bool {
  after.recruits.all_changes(before.recruits, (id, was, now) => {
    rule.allows(before, after, today, id, was, now)
  })
}

inline fn RecruitRule.allows(
  self,
  before: State,
  after: State,
  today: Day,
  id: RecruitId,
  old_row: Recruit?,
  new_row: Recruit?,
) -> Bool {
  has_subject = after.subject != before.subject
  is_subject = has_subject and after.subject.id == id
  match (self, old_row, new_row) {
    // Only new visits are tested, so that a clock that's set back can't lock a record.
    (:true_visits, _, some(now)) => after.adds_true_visits(old_row, now, today)
    (:requirements, _, _) =>
      (is_subject and after.subject.has_new_list) or promises.keeps_requirements(old_row, new_row)
    (:dropped_steps, some(was), some(now)) => was.schedule.requires == now.schedule.requires
      or promises.leaves_nothing_dropped(was, now, after.catalog(), today)
    (:joining, _, _) => is_subject or (old_row is none) == (new_row is none)
    (:past, some(was), some(now)) => is_subject or promises.keeps_past(was, now, today)
    (:passport, some(was), some(now)) => promises.keeps_passport_away(was, now, today)
    (:clear_days_off, _, _) => promises.keeps_days_off_clear(old_row, new_row, today)
    (:days_off, some(was), some(now)) => is_subject or was.days_off == now.days_off
    (:departed, some(was), some(now)) => promises.keeps_passed_departure(was, now, today)
    (:departure, some(was), some(now)) =>
      is_subject or promises.keeps_departure(was, now) or loses_offer(before, after, was, today)
    (:appointments, some(was), some(now)) => is_subject
      or promises.keeps_appointments(was, now, may_move: has_subject)
      or loses_offer(before, after, was, today)
    (:notices, _, _) => new_row is not none or after.notice_count(id) == 0
    (_, none, _) | (_, _, none) => true
  }
}

fn State.notice_count(self, id: RecruitId) -> Int { @notices.count_by(it => it.recruit, id) }

fn is_true_notice(before: State, after: State, notice: Notice, today: Day) -> Bool {
  was = before.recruits.get(notice.change.id) else return false
  now = after.recruits.get(notice.change.id) else return false
  notice.made_on == today and promises.tells_news(notice.change, was, now)
}

fn State.adds_true_visits(self, was: Recruit?, now: Recruit, today: Day) -> Bool {
  claim result == @has_true_visits(was, now, today)

  now.schedule.visits.all(visit => {
    (was is some(earlier) and earlier.schedule.visits.has(visit))
      or promises.may_be_added(visit, @steps.get(visit.step), today)
  })
}

fn State.all_coming_have_terms(self, id: StepId, today: Day) -> Bool {
  claim result == @has_terms_of(id, today)

  ids = @recruits.all_by(it => it.departure).from(today).keys()
  step = @steps.get(id)

  // Those who aren't listed have departed, so they have nothing to come.
  prove every other: RecruitId {
    if @recruits.row(other) is some(recruit)
        and (recruit.schedule.departure else days.last_day) >= today {
      ids.has(other)
    }
  }

  ids.all(recruit_id => {
    recruit = @recruits.get(recruit_id) else panic("an index only has rows that exist")
    recruit.schedule.visits.all(visit => {
      is_coming = visit.step == id and visit.on > today and not visit.is_confirmed
      not is_coming or promises.has_terms(visit, step)
    })
  })
}

// True if this change edited the step of one of the recruit's coming appointments, or left its day
// with fewer places. Nothing else excuses upsetting their plan.
fn loses_offer(before: State, after: State, recruit: Recruit, today: Day) -> Bool {
  recruit.schedule.visits.any(visit => {
    visit.on > today
      and (after.steps.get(visit.step) != before.steps.get(visit.step)
        or after.places((visit.step, visit.on)) < before.places((visit.step, visit.on)))
  })
}
