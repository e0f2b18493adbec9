// Tries random reports on random records, to see that just the right ones are refused.
import random
import ./fixtures { random_offer }
import ./state { State }
import ./steps { Step }

type Soon = Int where 0 <= it <= 12
type Lifetime = Int where 1 <= it <= 12
type News = comes_on(Soon) | dated(Soon, Soon) | step_lasts(Lifetime?)

test "no report or edit gives a document more days than it had, unless it's a new expiry" (
  lifetime: Lifetime,
  due_on: Soon,
  all_news: List<News>,
) {
  var state = State()
  state.steps.put("visa", Step { result_days: 0, valid_days: lifetime })
  var desk = state.desk(0)
  desk.hire(
    "ann",
    "Ann",
    0,
    ["visa"],
    [Document { step: "visa", ready_on: due_on, valid_until: none }],
  )

  // It can't have been issued after any day that was named for it. A refusal has no days.
  var issued_by: Int = due_on, days_given: Int = lifetime
  for news in all_news {
    match news {
      :comes_on(day) => {
        desk.report("ann", ("visa", 0), day, none)
        issued_by = min(issued_by, day)
      }
      :dated(day, last) => {
        desk.report("ann", ("visa", 0), day, last)
        issued_by = day
        days_given = last - day + 1
      }
      :step_lasts(valid_days) => {
        _ = state.save(desk)
        state.steps.put("visa", Step { result_days: 0, valid_days })
        desk = state.desk(0)
        desk.apply_new_terms("visa")
      }
    }

    schedule = desk.recruits["ann"].schedule
    expect schedule.visits[0].valid_until == issued_by + days_given - 1
    if days_given <= 0 { expect schedule.departure is none }
  }
}

// Ann has the desk to herself, and is hired on day 0.
fn State.hire_ann(edit self, requires: [StepId]) {
  var desk = @desk(0)
  desk.hire("ann", "Ann", 0, requires, [])
  _ = @save(desk)
}

// Lives through these visits of today and before, and returns the one that would have the passport
// today if it hadn't lacked a document.
fn stay_without_document(visits: [Visit], today: Day) -> Visit? {
  var made = visits.filter(visit => visit.is_confirmed)
  for day in 0..=today {
    // A document can be used on the day that it's ready, and a step only needs earlier ones.
    for visit in visits.filter(each => each.on == day).sorted_by(each => each.step[..]) {
      is_away = made.any(other => other.passport is :kept and other.on <= day < other.ready_on)
      if visit.is_confirmed or (is_away and visit.passport is not :not_needed) { continue }
      if visit.needs.all(need => has_in_hand(made, need, day)) {
        made.push(visit)
      } else if visit.passport is :kept and visit.ready_on > today {
        return visit
      }
    }
  }

  none
}

test "a report is refused just when a missing document is all that would free the passport" {
  set_time_limit(2m)
  var rng = random.new(1), refused = 0
  for _ in 0..10_000 {
    var state = random_offer(edit rng, busy_odds)
    state.hire_ann(step_ids)
    today = 1 + rng.below(15)
    var desk = state.desk_for("ann", today)
    var visits = desk.recruits["ann"].history(today)
    if visits.is_empty() { continue }
    visit = visits.remove(rng.below(visits.size))
    ready_on = visit.on + rng.below(12)
    is_missed = rng.below(3) == 0
    if not is_missed { visits.push(visit.reported(ready_on, none)) }

    var message: Text? = none
    {
      if is_missed {
        desk.report_missed("ann", visit.place())
      } else {
        desk.report("ann", visit.place(), ready_on, none)
      }
    } catch e {
      expect e.code == "passport_may_be_away"
      message = e.text()
    }

    stay = stay_without_document(visits, today)
    expect (message is none) == (stay is none)
    if stay is some(named) {
      expect message?.contains("{named.step} of {days.date_of(named.on)}") == true
      refused += 1
    }
  }

  expect refused > 100
}

test "only a report with an expiry gives a visa sooner from a dropped step that has the passport" {
  set_time_limit(2m)
  var rng = random.new(3), refused = 0, dated = 0
  for _ in 0..4_000 {
    var state = random_offer(edit rng, busy_odds)
    state.hire_ann(step_ids)
    today = 1 + rng.below(10)
    var desk = state.desk_for("ann", today)
    if desk.recruits["ann"].departed_on(today) is not none { continue }
    desk.set_requires("ann", step_ids.filter(_ => rng.below(3) == 0))
    for _ in 0..4 {
      was = desk.recruits["ann"]
      visit = copy (rng.choice(was.history(today)) else break)
      ready_on = visit.on + rng.below(8)
      valid_until: Day? = if rng.below(3) == 0 { rng.below(20) } else { none }
      is_at_dropped_embassy = was.schedule.dropped.set_aside.has(visit.step)
        and visit.passport is :kept
        and today < visit.ready_on
      desk.report("ann", visit.place(), ready_on, valid_until) catch e {
        expect desk.recruits["ann"] == was
        if e.code != "expiry_needed" { continue }
        expect is_at_dropped_embassy and valid_until is none and ready_on < visit.ready_on
        refused += 1
        continue
      }

      if not is_at_dropped_embassy { continue }
      gains_a_day = any day in 0..40 {
        has_in_hand(desk.recruits["ann"].schedule.visits, visit.step, day)
          and not has_in_hand(was.schedule.visits, visit.step, day)
      }

      expect valid_until is not none or not gains_a_day
      if gains_a_day { dated += 1 }
    }
  }

  expect refused > 100 and dated > 50
}

test "a recruit who has departed is given just the documents that were ready by then, and stays gone" {
  set_time_limit(2m)
  var rng = random.new(2), recorded = 0, refused = 0
  for _ in 0..3_000 {
    var state = random_offer(edit rng, busy_odds)
    state.hire_ann(step_ids.filter(_ => rng.below(2) == 0))
    was = state.recruits.get("ann")?.schedule else panic("she was hired")
    departure = was.departure else continue
    var desk = state.desk_for("ann", departure + 1 + rng.below(10))
    document = Document {
      step: step_ids[rng.below(step_ids.size)],
      ready_on: departure + rng.below(24) - 12,
      valid_until: if rng.below(2) == 0 { none } else { rng.below(40) },
    }

    if document.ready_on > departure {
      expect desk.add_documents("ann", [document]) fails error.Error {
        code: "already_departed",
        ..,
      }

      expect desk.recruits["ann"].schedule == was
      refused += 1
    } else if was.visits.all(visit => visit.place() != (document.step, document.ready_on)) {
      desk.add_documents("ann", [document])
      now = desk.recruits["ann"].schedule
      expect now.departure == departure
      expect now.visits.filter(visit => not visit.is_confirmed) == was.visits
      recorded += 1
    }
  }

  expect recorded > 500 and refused > 500
}
