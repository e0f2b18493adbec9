// These tests break each rule in `State.rules` on purpose, since no route does.
import ./dropped_steps { Dropped }
import ./schedule { Schedule }
import ./visits { Visit }

const training = Step { result_days: 0 }

fn recruit_with(visits: [Visit], departure: Day?) -> Recruit {
  schedule = Schedule.of(["training"], visits, departure) else panic("it works")
  Recruit { name: "", available_from: 0, schedule }
}

fn trainee(on: Day, departure: Day?) -> Recruit {
  recruit_with([Visit.booked("training", training, on)], departure)
}

fn confirmed(on: Day) -> Visit {
  Visit { ..Visit.booked("training", training, on), is_confirmed: true }
}

// Today is day 0, and there's one place on each of days 0 to 6. Ann has day 1 and Bo day 2, and
// both leave on day 3. Di had today's and leaves then too. Ed has day 6, and is waiting.
fn busy_desk() -> State {
  var state = State {}
  state.steps.put("training", training)
  for day in 0..=6 { state.slots.put(("training", day), 1) }

  state.recruits.put("ann", trainee(1, 3))
  state.recruits.put("bo", trainee(2, 3))
  state.recruits.put("di", trainee(0, 3))
  state.recruits.put("ed", trainee(6, none))
  _ = state.desk_for("bo", 0) catch _ { panic("Bo was hired") }  // An earlier request was about Bo.
  state
}

// Returns the name of the rule that the change breaks, or "".
fn broken_by(subject: RecruitId?, make_edit: fn(edit State)) -> Text {
  broken_at(busy_desk(), subject, make_edit)
}

fn broken_at(before: State, subject: RecruitId?, make_edit: fn(edit State)) -> Text {
  broken_as("desk", before, state => {
    if subject is some(id) { state.name_subject(id) }
    make_edit(edit state)
  })
}

fn broken_as(who: Str, before: State, make_edit: fn(edit State)) -> Text {
  var after = copy before, tx = saved_state.fake_tx(who, Moment.epoch())
  make_edit(edit after)
  saved_state.run_rules(before, after, edit tx)
  tx.broken_rule?.text() else ""
}

test "a step only needs steps that are defined" {
  need = each(StepId("training"), "photo")
  expect broken_by(none, state => state.steps.put("visa", Step { needs: [need], result_days: 0 }))
    == if need == "training" { "" } else { "a step only needs steps that are defined" }
}

test "a step that's in use isn't removed" {
  expect broken_by(none, state => state.steps.remove("training"))
    == "a step that's in use isn't removed"

  var before = State {}
  before.steps.put("training", training)
  var after = copy before, tx = saved_state.fake_tx("desk", Moment.epoch())
  after.steps.remove("training")
  saved_state.run_rules(before, after, edit tx)
  expect tx.broken_rule is none
}

test "no day is overbooked" {
  rule = "no day is overbooked"
  expect broken_by("cy", state => state.recruits.put("cy", trainee(3, 3))) == ""
  expect broken_by("cy", state => state.recruits.put("cy", trainee(2, 3))) == rule
  expect broken_by("cy", state => state.recruits.put("cy", trainee(7, 7))) == rule
  expect broken_by(none, state => state.slots.remove(("training", 3))) == ""
  expect broken_by(none, state => state.slots.remove(("training", 2))) == rule
}

test "only the recruit that a request names is hired or removed" {
  rule = "only the recruit that a request names is hired or removed"
  expect broken_by("ann", state => state.recruits.remove("ann")) == ""
  expect broken_by("ann", state => state.recruits.remove("bo")) == rule
  expect broken_by("ann", state => state.recruits.put("cy", trainee(3, 3))) == rule
}

const departure_rule = "nobody else's departure is changed"

test "making room for one recruit doesn't change another's departure" {
  bo_leaves = each<Day?>(3, 4, none)
  expected = if bo_leaves == 3 { "" } else { departure_rule }
  expect expected == broken_by("cy", state => {
    state.recruits.put("cy", trainee(2, 2))
    state.recruits.put("bo", trainee(3, bo_leaves))
  })

  // It makes no difference whether Ann's own date changes.
  ann_leaves = each(2, 3)
  expect expected == broken_by("ann", state => {
    state.recruits.put("ann", trainee(2, ann_leaves))
    state.recruits.put("bo", trainee(1, bo_leaves))
  })

  expect expected == broken_by("ann", state => {
    state.recruits.remove("ann")
    state.recruits.put("bo", trainee(1, bo_leaves))
  })
}

test "a departure only changes in a request about its recruit, and not in the one after" {
  subject = each<RecruitId?>("bo", "ann", none)
  expect broken_by(subject, state => state.recruits.put("bo", trainee(2, 2)))
    == if subject == "bo" { "" } else { departure_rule }
}

test "a closure or an edit only excuses upsetting those whose appointments it touches" {
  closed = each(2, 5)
  expect broken_by(none, state => {
    state.slots.remove(("training", closed))
    state.recruits.put("bo", trainee(4, 4))
  }) == if closed == 2 { "" } else { departure_rule }

  expect departure_rule == broken_by(none, state => {
    state.slots.put(("training", 2), 2)
    state.steps.put("photo", training)
    state.recruits.put("bo", trainee(4, 4))
  })
}

test "appointments are taken only for a named recruit, and never from one who's waiting" {
  rule = "appointments are taken only for a named recruit, and never from one who's waiting"
  expect broken_by("ann", state => state.recruits.put("bo", trainee(3, 3))) == ""
  expect broken_by(none, state => state.recruits.put("bo", trainee(3, 3))) == rule
  expect broken_by("ann", state => state.recruits.put("ed", trainee(5, none))) == rule
  expect broken_by("ann", state => state.recruits.put("ed", recruit_with([], none))) == rule
  expect broken_by(none, state => state.recruits.put("ed", trainee(5, 5))) == ""
}

test "one who's waiting only gives up an appointment if a list dropped its step" {
  step = each(StepId("training"), "photo")
  var before = busy_desk()
  ed = trainee(6, none)
  schedule = ed.schedule.requiring(ed.schedule.requires, Dropped { needed_again: [step] })
  before.recruits.put("ed", Recruit { ..ed, schedule })
  for visits in [List<Visit>(), [Visit.booked("training", training, 5)]] {
    broken = broken_at(before, none, state => state.recruits.put("ed", recruit_with(visits, none)))
    expect (broken == "") == (step == "training" and visits.is_empty())
  }
}

test "nobody else's visits of today or before are changed" {
  rule = "nobody else's visits of today or before are changed"
  expect broken_by("di", state => state.recruits.put("di", trainee(3, 3))) == ""
  expect broken_by("ann", state => state.recruits.put("di", trainee(3, 3))) == rule
  expect rule == broken_by("di", state => {
    state.recruits.put("di", trainee(3, 3))
    state.recruits.put("ann", recruit_with([confirmed(0)], 3))
  })
}

// Returns the rule that's broken if Cy had the first of these records, and is given the second.
fn broken_by_correcting(was: Recruit, now: Recruit) -> Text {
  var before = busy_desk()
  before.recruits.put("cy", was)
  broken_at(before, "cy", state => state.recruits.put("cy", now))
}

test "a missing document alone never frees a passport" {
  back_on = each(0, 1)
  visa = Visit.booked(
    "visa",
    Step { needs: ["training"], result_days: back_on + 2, passport: :kept },
    -2,
  )
  was = recruit_with([confirmed(-3), visa], none)
  late = Visit { ..confirmed(-3), ready_on: -1 }
  expect broken_by_correcting(was, recruit_with([late], none))
    == if back_on == 0 { "" } else { "a missing document alone never frees a passport" }

  // The visit was missed, or it took place, or the passport was elsewhere.
  for visits in [
    [confirmed(-3)].list(),
    [late, Visit { ..visa, is_confirmed: true }],
    [Visit { ..late, passport: :kept }],
  ] {
    expect broken_by_correcting(was, recruit_with(visits, none)) == ""
  }
}

test "a departure that has passed only changes if a visit is corrected" {
  rule = "a departure that has passed only changes if a visit is corrected"
  (leaves, leaves_now) = (each(-1, 0), each<Day?>(-2, 3, none))
  was = recruit_with([confirmed(-3)], leaves)
  expect broken_by_correcting(was, recruit_with([confirmed(-3), confirmed(-2)], leaves_now))
    == if leaves < 0 { rule } else { "" }
  expect broken_by_correcting(was, recruit_with([confirmed(-3), confirmed(-2)], leaves)) == ""
  late = Visit { ..confirmed(-3), ready_on: -2 }
  expect broken_by_correcting(was, recruit_with([late], leaves_now)) == ""
}

const new_visit_rule =
  "a new visit is past and confirmed, or to come and booked on its step's terms"

fn broken_by_hiring_with(visits: [Visit]) -> Text {
  broken_by("cy", state => state.recruits.put("cy", recruit_with(visits, none)))
}

test "a new appointment has each of its step's terms" {
  right = Visit.booked("training", training, 3)
  wrong = each(
    Visit { ..right, needs: ["training"] },
    Visit { ..right, passport: :shown },
    Visit { ..right, ready_on: 4 },
    Visit { ..right, valid_until: 9 },
  )

  expect broken_by_hiring_with([confirmed(0), right]) == ""
  expect broken_by_hiring_with([confirmed(0), wrong]) == new_visit_rule
}

test "a new course is as long as its step says" {
  var before = busy_desk()
  before.steps.put("course", Step { result_days: 2, attend_days: 2 })
  before.slots.put(("course", 1), 1)
  attend_days = each<steps.AttendDays?>(none, 1, 2)
  visit = Visit.booked("course", Step { result_days: 2, attend_days }, 1)
  expect broken_at(before, "cy", state => state.recruits.put("cy", recruit_with([visit], none)))
    == if attend_days == 2 { "" } else { new_visit_rule }
}

test "an appointment that's still to come isn't confirmed, and none is booked for today" {
  expect broken_by_hiring_with([confirmed(0)]) == ""
  expect broken_by_hiring_with([confirmed(1)]) == new_visit_rule
  expect broken_by("ann", state => state.recruits.put("ann", recruit_with([confirmed(1)], 3)))
    == new_visit_rule
  expect new_visit_rule == broken_by("di", state => {
    state.slots.put(("training", -1), 1)
    state.recruits.put("di", trainee(-1, 3))
  })
}

test "editing a step changes every upcoming appointment, and no past one" {
  slower = Step { result_days: 1, valid_days: 9 }
  forgotten = each("", "bo", "ed")
  broken = broken_by(none, state => {
    state.steps.put("training", slower)
    for (id, on) in [("ann", 1), ("bo", 2), ("ed", 6)] {
      if id == forgotten { continue }
      state.recruits.put(id, recruit_with([Visit.booked("training", slower, on)], none))
    }
  })

  expect broken
    == if forgotten == "" { "" } else { "editing a step changes its upcoming appointments" }
}

fn with_day_off(recruit: Recruit, day: Day) -> Recruit {
  Recruit { ..recruit, days_off: [days.DayRange { from: day, through: day }] }
}

test "no appointment to come or departure takes up a day off" {
  rule = "no appointment to come or departure takes up a day off"
  off = each(-1..8)
  course = Step { result_days: 3, attend_days: 2 }
  var before = busy_desk()
  before.steps.put("course", course)
  before.slots.put(("course", 3), 1)
  cy = recruit_with([Visit.booked("training", training, 0), Visit.booked("course", course, 3)], 6)
  before.recruits.put("cy", cy)
  before.slots.put(("training", 0), 2)
  expect broken_at(before, "cy", state => state.recruits.put("cy", with_day_off(cy, off)))
    == if off is 3 | 4 | 6 { rule } else { "" }
  expect broken_by("cy", state => state.recruits.put("cy", with_day_off(trainee(3, 5), off)))
    == if off is 3 | 5 { rule } else { "" }
}

test "nobody else's days off are changed" {
  subject = each<RecruitId?>("bo", "ann", none)
  expect broken_by(subject, state => state.recruits.put("bo", with_day_off(trainee(2, 3), 5)))
    == if subject == "bo" { "" } else { "nobody else's days off are changed" }
}

test "only a new list changes what its recruit requires" {
  rule = "only a new list changes what its recruit requires"
  excused = Recruit { ..trainee(1, 3), schedule: Schedule.of([], [], 3) else panic("it works") }
  expect broken_by("ann", state => state.recruits.put("ann", excused)) == rule

  named = each("ann", "bo")
  expect broken_by(none, state => {
    _ = state.desk_for_new_list(named, 0)
    state.recruits.put("ann", excused)
  }) == if named == "ann" { "" } else { rule }

  // Nor does the change after one.
  var before = busy_desk()
  _ = before.desk_for_new_list("ann", 0)
  expect broken_at(
    before,
    each<RecruitId?>("ann", none),
    state => state.recruits.put("ann", excused),
  ) == rule
}

test "a new list leaves no upcoming appointment for a dropped step" {
  rule = "a new list leaves no upcoming appointment for a dropped step"
  (was, now) = (each(StepId("training"), "visa"), each(StepId("training"), "visa", "photo"))
  on = each(0, 3)
  var before = busy_desk()
  before.steps.put("photo", training)
  before.steps.put("visa", Step { needs: ["training"], result_days: 0 })
  before.recruits.put("cy", with_list(trainee(on, none), was))
  expect broken_at(before, none, state => {
    _ = state.desk_for_new_list("cy", 0)
    state.slots.put(("training", 0), 2)
    state.recruits.put("cy", with_list(trainee(on, none), now))
  }) == if now == "photo" and on == 3 { rule } else { "" }
}

fn with_list(recruit: Recruit, step: StepId) -> Recruit {
  Recruit { ..recruit, schedule: recruit.schedule.requiring([step], Dropped {}) }
}

// What the job does when it moves Ed from day 6 to day 5, and so gives him a departure.
const eds_change = Change {
  id: "ed",
  name: "",
  departure_was: none,
  departure: 5,
  canceled: [("training", 6)],
  booked: [("training", 5)],
}

const eds_notice = Notice { change: eds_change, made_on: 0 }
const true_notice_rule = "a notice says what the job changed, and stays as it was made"

// Returns the rule that's broken if `who` books Ed and leaves these notices. The job has no name.
fn broken_by_booking_ed(who: Str, notices: [Notice]) -> Text {
  broken_as(who, busy_desk(), state => {
    state.recruits.put("ed", trainee(5, 5))
    for at, notice in notices { state.notices.put("{at}", notice) }
  })
}

test "each change that the job makes is in exactly one notice, and no other change is" {
  count = each(0..3)
  notices = List.filled(count, eds_notice)
  expect broken_by_booking_ed("", notices)
    == if count == 1 { "" } else { "each change that the job makes is in exactly one notice" }
  expect broken_by_booking_ed("desk", notices) == if count == 0 { "" } else { true_notice_rule }
}

test "a notice says just what the job changed" {
  change = each(
    Change { ..eds_change, id: "bo" },
    Change { ..eds_change, name: "Bo" },
    Change { ..eds_change, departure_was: 6 },
    Change { ..eds_change, departure: 6 },
    Change { ..eds_change, canceled: [] },
    Change { ..eds_change, booked: [] },
  )

  expect broken_by_booking_ed("", [Notice { change, made_on: 0 }]) == true_notice_rule
  expect broken_by_booking_ed("", [Notice { ..eds_notice, made_on: 1 }]) == true_notice_rule
  no_change = Change { ..eds_change, departure: none, canceled: [], booked: [] }
  expect true_notice_rule == broken_as("", busy_desk(), state => state.notices.put("0", Notice {
    change: no_change,
    made_on: 0,
  }))
}

test "a notice stays as it was made until a coordinator removes it, or its recruit" {
  var before = busy_desk()
  before.notices.put("0", eds_notice)
  expect broken_as("desk", before, state => state.notices.remove("0")) == ""
  expect broken_as("", before, state => state.notices.remove("0")) == true_notice_rule
  expect true_notice_rule == broken_as(each("", "desk"), before, state => {
    state.notices.put("0", Notice { ..eds_notice, made_on: 1 })
  })

  expect broken_at(before, "ed", state => state.remove_recruit("ed")) == ""
  expect broken_at(before, "ed", state => state.recruits.remove("ed"))
    == "no notice outlasts its recruit"
}
