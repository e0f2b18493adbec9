// The rules that every change to the saved data has to pass.
part of state

// Every rule is checked on every change, which is refused if it breaks one. The rules are all named
// in this one function, since that's where `stet prove` and `stet review` look for them.
pub State is saved_state.Stored {
  fn rules(before: State, after: State, edit tx: Tx) {
    today = days.day_of(tx.now)
    diff = Diff(before, after, today)

    // Proved: no route or job breaks these.
    edits =
      tx.keeps_rule("editing a step changes its upcoming appointments", diff.edits_reach_visits())
    proved require edits

    true_visits = tx.keeps_rule(
      "a new visit is past and confirmed, or to come and booked on its step's terms",
      diff.keeps(:true_visits),
    )
    proved require true_visits

    requirements =
      tx.keeps_rule("only a new list changes what its recruit requires", diff.keeps(:requirements))
    proved require requirements

    joining = tx.keeps_rule(
      "only the recruit that a request names is hired or removed",
      diff.keeps(:joining),
    )
    proved require joining

    past = tx.keeps_rule("nobody else's visits of today or before are changed", diff.keeps(:past))
    proved require past

    passport =
      tx.keeps_rule("a missing document alone never frees a passport", diff.keeps(:passport))
    proved require passport

    clear_days_off = tx.keeps_rule(
      "no appointment to come or departure takes up a day off",
      diff.keeps(:clear_days_off),
    )
    proved require clear_days_off

    // Proved if the state was valid, with no day overbooked. A new server's is, and every change
    // keeps it so. Only tests skip the proof (package.stet).
    (departure, appointments) = (diff.keeps(:departure), diff.keeps(:appointments))
    tx.guard_rule("no day is overbooked", diff.bookings_fit())
    tx.guard_rule("nobody else's departure is changed", departure)
    tx.guard_rule(
      "appointments are taken only for a named recruit, and never from one who's waiting",
      appointments,
    )

    if not tx.skips_proof {
      proved require if before.is_valid(today) { after.is_valid(today) }
      proved require if before.is_valid(today) { departure }
      proved require if before.is_valid(today) { appointments }
    }

    // Only checked: nothing is proved of these.
    is_job = tx.user_id == ""  // A coordinator's name is never empty.
    tx.guard_rule("a step only needs steps that are defined", diff.needs_exist())
    tx.guard_rule("a step that's in use isn't removed", diff.keeps_steps_in_use())
    tx.guard_rule(
      "a new list leaves no upcoming appointment for a dropped step",
      diff.keeps(:dropped_steps),
    )
    tx.guard_rule("nobody else's days off are changed", diff.keeps(:days_off))
    tx.guard_rule(
      "a departure that has passed only changes if a visit is corrected",
      diff.keeps(:departed),
    )
    tx.guard_rule(
      "a notice says what the job changed, and stays as it was made",
      diff.notices_are_true(is_job),
    )
    tx.guard_rule(
      "each change that the job makes is in exactly one notice",
      not is_job or diff.leaves_notices(),
    )
    tx.guard_rule("no notice outlasts its recruit", diff.keeps(:notices))
  }
}

// The saved data before and after one change.
type Diff { before: read State, after: read State, today: Day, keeps_every_recruit_rule: Bool }

// Each pass over the edited recruits copies them. So this one tests all of their rules, and `keeps`
// only makes another if one is broken, to find out which.
inline fn Diff.new(before: State, after: State, today: Day) -> Diff {
  keeps_every_recruit_rule = after.recruits.all_changes(before.recruits, (id, was, now) => {
    RecruitRule.all.all(rule => rule.allows(before, after, today, id, was, now))
  })

  Diff { before, after, today, keeps_every_recruit_rule }
}

inline fn Diff.keeps(self, rule: RecruitRule) -> Bool {
  @keeps_every_recruit_rule or @after.recruits.all_changes(@before.recruits, (id, was, now) => {
    rule.allows(@before, @after, @today, id, was, now)
  })
}

// The rules about how one recruit's row may change.
type RecruitRule =
  | true_visits
  | requirements
  | dropped_steps
  | joining
  | past
  | passport
  | clear_days_off
  | days_off
  | departed
  | departure
  | appointments
  | notices

inline fn RecruitRule.allows(
  self,
  before: State,
  after: State,
  today: Day,
  id: RecruitId,
  old_row: Recruit?,
  new_row: Recruit?,
) -> Bool {
  has_subject = after.subject != before.subject
  is_subject = has_subject and after.subject.id == id
  match (self, old_row, new_row) {
    // Only new visits are tested, so that a clock that's set back can't lock a record.
    (:true_visits, _, some(now)) => after.adds_true_visits(old_row, now, today)
    (:requirements, _, _) =>
      (is_subject and after.subject.has_new_list) or promises.keeps_requirements(old_row, new_row)
    (:dropped_steps, some(was), some(now)) => was.schedule.requires == now.schedule.requires
      or promises.leaves_nothing_dropped(was, now, after.catalog(), today)
    (:joining, _, _) => is_subject or (old_row is none) == (new_row is none)
    (:past, some(was), some(now)) => is_subject or promises.keeps_past(was, now, today)
    (:passport, some(was), some(now)) => promises.keeps_passport_away(was, now, today)
    (:clear_days_off, _, _) => promises.keeps_days_off_clear(old_row, new_row, today)
    (:days_off, some(was), some(now)) => is_subject or was.days_off == now.days_off
    (:departed, some(was), some(now)) => promises.keeps_passed_departure(was, now, today)
    (:departure, some(was), some(now)) =>
      is_subject or promises.keeps_departure(was, now) or loses_offer(before, after, was, today)
    (:appointments, some(was), some(now)) => is_subject
      or promises.keeps_appointments(was, now, may_move: has_subject)
      or loses_offer(before, after, was, today)
    (:notices, _, _) => new_row is not none or after.notice_count(id) == 0
    (_, none, _) | (_, _, none) => true
  }
}

fn State.adds_true_visits(self, was: Recruit?, now: Recruit, today: Day) -> Bool {
  claim result == has_true_visits(@steps, was, now, today)

  now.schedule.visits.all(visit => {
    (was is some(earlier) and earlier.schedule.visits.has(visit))
      or promises.may_be_added(visit, @steps.get(visit.step), today)
  })
}

// True if this change edited the step of one of the recruit's coming appointments, or left its day
// with fewer places. Nothing else excuses upsetting their plan.
fn loses_offer(before: State, after: State, recruit: Recruit, today: Day) -> Bool {
  recruit.schedule.visits.any(visit => {
    visit.on > today
      and (after.steps.get(visit.step) != before.steps.get(visit.step)
        or after.places((visit.step, visit.on)) < before.places((visit.step, visit.on)))
  })
}

fn Diff.needs_exist(self) -> Bool {
  @after.steps.all_new_values(
    @before.steps,
    step => step.needs,
    needs => needs.all(need => @after.steps.has(need)),
  )
}

fn Diff.keeps_steps_in_use(self) -> Bool {
  @after.steps.all_changes(@before.steps, (id, _, step) => {
    step is not none or not @after.is_in_use(id)
  })
}

inline fn Diff.edits_reach_visits(self) -> Bool {
  @after.steps.all_changes(@before.steps, (id, was, now) => {
    was is none or now is none or @after.all_coming_have_terms(id, @today)
  })
}

fn State.all_coming_have_terms(self, id: StepId, today: Day) -> Bool {
  claim result == @has_terms_of(id, today)

  ids = @recruits.all_by(it => it.departure).from(today).keys()
  step = @steps.get(id)

  // Those who aren't listed have departed, so they have nothing to come.
  prove every other: RecruitId {
    if @recruits.row(other) is some(recruit)
        and (recruit.schedule.departure else days.last_day) >= today {
      ids.has(other)
    }
  }

  ids.all(recruit_id => {
    recruit = @recruits.get(recruit_id) else panic("an index only has rows that exist")
    recruit.schedule.visits.all(visit => {
      is_coming = visit.step == id and visit.on > today and not visit.is_confirmed
      not is_coming or promises.has_terms(visit, step)
    })
  })
}

fn Diff.bookings_fit(self) -> Bool {
  new_visits_fit = @after.recruits.all_new_values(
    @before.recruits,
    recruit => recruit.schedule.visits,
    visits => visits.all(visit => visit.is_confirmed or @after.free_places(visit.place()) >= 0),
  )

  new_visits_fit
    and @after.slots.all_changes(@before.slots, (place, _, _) => @after.free_places(place) >= 0)
}

fn Diff.notices_are_true(self, is_job: Bool) -> Bool {
  @after.notices.all_changes(@before.notices, (_, was, now) => {
    match (was, now) {
      (none, some(notice)) => is_job and @tells_true_news(notice)
      (_, none) => not is_job
      (some(_), some(_)) => false
    }
  })
}

fn Diff.tells_true_news(self, notice: Notice) -> Bool {
  was = @before.recruits.get(notice.change.id) else return false
  now = @after.recruits.get(notice.change.id) else return false
  notice.made_on == @today and promises.tells_news(notice.change, was, now)
}

fn Diff.leaves_notices(self) -> Bool {
  @after.recruits.all_changes(@before.recruits, (id, was, now) => {
    has_news = was is some(earlier) and now is some(later) and promises.has_news(earlier, later)
    not has_news or @after.notice_count(id) == @before.notice_count(id) + 1
  })
}

fn State.notice_count(self, id: RecruitId) -> Int { @notices.count_by(it => it.recruit, id) }
