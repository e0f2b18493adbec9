import random
import server/saved_state
import ./critical_path
import ./draws { Kind, Odds }
import ./fixtures { ChangeOdds, change_offer, random_offer }
import ./model
import ./recruit_routes
import ./state { State }
import ./views
import ./steps { Step }

test "recruits that a change has no time for stay queued, and are planned later in order" {
  var desk =
    Desk(0, Map.of_pairs([(StepId("training"), Step { result_days: 0 })]), Calendar(0), Map())
  for id in ["ann", "bo", "cy"] { desk.hire(id, id, 0, ["training"], []) }

  for day in 1..=2 { desk.calendar.open("training", day, 1) }

  desk.cancel_overbooked()
  desk.work_through_queue(budget: desk.effort.spent + 1)
  expect desk.recruits.map((_, recruit) => recruit.is_queued(0)) == [false, true, true]

  desk.work_through_queue_for("cy")
  expect desk.recruits.all((_, recruit) => not recruit.is_queued(0))
  expect desk.recruits.map((_, recruit) => recruit.schedule.departure) == [some(1), some(2), none]
}

test "however little time there is, a broken plan is redone before the queue is tried" {
  var state = State()
  state.steps.put("check", Step { result_days: 0 })
  state.steps.put("photo", Step { result_days: 1 })
  state.steps.put("visa", Step { needs: ["photo"], result_days: 1 })
  for place in [(StepId("photo"), 3), ("visa", 2), ("visa", 4), ("visa", 30)] {
    state.slots.put(place, 1)
  }

  state.slots.put(("photo", 1), 2)
  var desk = state.desk(0)
  desk.hire("ann", "Ann", 0, ["check"], [])
  for id in ["bo", "cy"] { desk.hire(id, id, 0, ["visa"], []) }

  _ = state.save(desk)
  state.slots.remove(("photo", 1))
  var departures = List<Day?>()
  for budget in 1..1_000 {
    desk = state.desk(0)
    desk.cancel_overbooked()
    desk.work_through_queue(budget)
    departures.push(desk.recruits["bo"].schedule.departure)
    for id in ["ann", "cy"] {
      expect desk.recruits[id].is_queued(0) or desk.recruits[id].obstacle is not none
    }
  }

  departures.dedup()
  expect departures == [some(31), some(5)]
}

// Ann and Cy wait for the medical of day 1, which Bo keeps. Day 10 has just opened, and would do
// only for him.
fn state_where_bo_frees_a_place() -> State {
  var state = State()
  medical = Step { result_days: 2, valid_days: 5 }
  state.steps.put("medical", medical)
  state.steps.put("visa", Step { result_days: 1 })
  for place in [(StepId("medical"), 1), ("medical", 10), ("visa", 12)] { state.slots.put(place, 1) }

  for id in [RecruitId("ann"), "bo", "cy"] {
    schedule = if id == "bo" {
      Schedule.of(["medical", "visa"], [Visit.booked("medical", medical, 1)], none)
    } else {
      Schedule.of(["medical"], [], none)
    }

    state.recruits.put(id, Recruit {
      name: id,
      available_from: 0,
      schedule: schedule else panic("it works"),
      retry_on: if id == "ann" { none } else { 0 },
      days_off: if id == "bo" { [] } else { [days.DayRange { from: 10, through: 10 }] },
    })
  }

  state
}

test "the job gives a freed place to the earliest hire, whoever's turn it is" {
  (id, has_time) = (each("bo", "cy"), each(true, false))
  var state = state_where_bo_frees_a_place()
  for _ in 0..4 {
    var desk = state.desk(0)
    if not has_time { desk.effort.spent = queue_budget - 1 }
    desk.work_through_queue_for(id)

    // The job saves nothing unless its recruit's time changes.
    was = state.recruits.get(id)?.retry_on
    expect was is none or desk.recruits[id].retry_on != was
    _ = state.save(desk)
  }

  expect state.recruits.all().values().map(recruit => recruit.schedule.departure)
    == [some(3), some(13), none]
}

test "a clock that's set back confirms nothing early, and an edit reaches both visits of a step" {
  var state = State()
  state.steps.put("photo", Step { result_days: 0, valid_days: 2 })
  state.steps.put("check", Step { result_days: 0 })
  for place in [(StepId("photo"), 2), ("photo", 3), ("check", 2)] { state.slots.put(place, 1) }

  var desk = state.desk(0)
  desk.hire("ann", "Ann", 0, ["photo", "check"], [])
  _ = state.save(desk)
  desk = state.desk(2)
  desk.report("ann", ("check", 2), 4, none)
  _ = state.save(desk)

  state.steps.put("photo", Step { result_days: 0, valid_days: 9 })
  desk = state.desk(1)
  expect desk.report("ann", ("check", 2), 3, none) fails error.Error { status: 409, .. }
  desk.apply_new_terms("photo")
  expect desk.recruits["ann"].upcoming(1).map(visit => visit.valid_until) == [some(10), some(11)]
}

test "a clock that's set back doesn't hand in a passport that's known to be shown later" {
  var state = State()
  state.steps.put("check", Step { result_days: 0, passport: :shown })
  state.steps.put("visa", Step { result_days: 2, passport: :kept })
  for place in [(StepId("check"), 4), ("visa", 5)] { state.slots.put(place, 1) }

  var desk = state.desk(0)
  desk.hire("ann", "Ann", 0, ["check", "visa"], [])
  _ = state.save(desk)
  desk = state.desk(4)
  desk.report("ann", ("check", 4), 4, none)
  _ = state.save(desk)

  state.slots.put(("visa", 4), 1)
  desk = state.desk(3)
  desk.rebook("ann")
  expect desk.recruits["ann"].upcoming(3).map(visit => visit.on) == [5]
}

type Soon = Int where 0 <= it <= 12
type Lifetime = Int where 1 <= it <= 12
type News = comes_on(Soon) | dated(Soon, Soon) | step_lasts(Lifetime?)

test "no report or edit gives a document more days than it had, unless it's a new expiry" (
  lifetime: Lifetime,
  due_on: Soon,
  all_news: List<News>,
) {
  var state = State()
  state.steps.put("visa", Step { result_days: 0, valid_days: lifetime })
  var desk = state.desk(0)
  desk.hire(
    "ann",
    "Ann",
    0,
    ["visa"],
    [Document { step: "visa", ready_on: due_on, valid_until: none }],
  )

  // It can't have been issued after any day that was named for it. A refusal has no days.
  var issued_by: Int = due_on, days_given: Int = lifetime
  for news in all_news {
    match news {
      :comes_on(day) => {
        desk.report("ann", ("visa", 0), day, none)
        issued_by = min(issued_by, day)
      }
      :dated(day, last) => {
        desk.report("ann", ("visa", 0), day, last)
        issued_by = day
        days_given = last - day + 1
      }
      :step_lasts(valid_days) => {
        _ = state.save(desk)
        state.steps.put("visa", Step { result_days: 0, valid_days })
        desk = state.desk(0)
        desk.apply_new_terms("visa")
      }
    }

    schedule = desk.recruits["ann"].schedule
    expect schedule.visits[0].valid_until == issued_by + days_given - 1
    if days_given <= 0 { expect schedule.departure is none }
  }
}

test "each new list gets the earliest departure, and moves no appointment that could stay" {
  set_time_limit(2m)
  kind = each(Kind.all)
  var rng = random.new(4), taken_off = 0, not_awaited = 0
  for _ in 0..1_000 {
    var world = draws.random_world(edit rng, kind), desk = fixtures.state_of(world).desk(0)
    desk.rebook("ann")
    for _ in 0..3 {
      was = desk.recruits["ann"]
      world = world.with_list(world.catalog.keys().filter(_ => rng.below(2) == 0))
      desk.set_requires("ann", world.requires)
      now = desk.recruits["ann"]
      (history, booked) = (now.history(0), now.upcoming(0))
      expect history.size == world.history.size and history.all(visit => world.history.has(visit))
      expect not booked.any(visit => world.dropped.has(visit.step))
      expect now.schedule.departure == world.earliest()
      taken_off += was.history(0).size - history.size
      departure = now.schedule.departure else {
        expect booked == was.upcoming(0).filter(visit => not world.dropped.has(visit.step))
        continue
      }

      expect world.allows(booked, departure)
      if history.any(visit => visit.ready_on > departure) { not_awaited += 1 }
      kept = was.upcoming(0).filter(visit => booked.has(visit))
      for moved in was.upcoming(0) {
        if not booked.any(visit => visit.step == moved.step and visit != moved) { continue }
        expect not world.choices().any(other => {
          (kept + [moved]).all(visit => other.has(visit))
            and other.all(visit => booked.any(each => each.step == visit.step))
            and world.allows(other, departure)
        })
      }
    }
  }

  expect taken_off > 100 and (kind is :plain or not_awaited > 0)
}

test "after any edits, a dropped step counts just as far as the recruit's visits need it" {
  set_time_limit(3m)
  kind = each(Kind.plain, Kind.with_courses_and_days_off)
  var rng = random.new(6), renewed = 0, given_up = 0
  for _ in 0..1_000 {
    var world = draws.random_world(edit rng, kind)
    (ids, first_terms) = (world.catalog.keys(), world.catalog)
    world.requires = ids
    var desk = fixtures.state_of(world).desk(0)
    world = world.with_list(ids.filter(_ => rng.below(2) == 0))
    desk.set_requires("ann", world.requires)
    if rng.below(2) == 0 {
      // A result that comes late isn't awaited, unless an edit brings its step back.
      late = Document { step: ids[rng.below(4)], ready_on: 1 + rng.below(9), valid_until: 20 }
      desk.add_documents("ann", [late]) catch _ { continue }
      world.history = desk.recruits["ann"].history(0)
    }

    for _ in 0..4 {
      step = copy (rng.choice(world.requires) else break)
      needs = if rng.below(2) == 0 { first_terms[step].needs } else { [ids[rng.below(4)]] }
      terms = Step { ..world.catalog[step], needs }
      steps.check_definition(world.catalog, step, terms) catch _ { continue }
      world.catalog[step] = terms
      desk.catalog[step] = terms
      had_renewal = desk.recruits["ann"].upcoming(0).any(visit => world.dropped.has(visit.step))
      desk.apply_new_terms(step)
      desk.work_through_queue()
      now = desk.recruits["ann"]
      earliest = world.earliest()
      expect (now.schedule.departure is none) == (earliest is none)
      departure = now.schedule.departure else continue
      expect world.allows(now.upcoming(0), departure)
      has_renewal = now.upcoming(0).any(visit => world.dropped.has(visit.step))
      if has_renewal { renewed += 1 } else if had_renewal { given_up += 1 }
      desk.rebook("ann")
      expect desk.recruits["ann"].schedule.departure == earliest
    }
  }

  expect renewed > 100 and given_up > 30
}

// The rest of this file plays out random months at a busy desk, and checks the rules after each
// request with code of its own.
const step_ids: List<StepId> = ["a", "b", "c", "d", "e"]

const odds = Odds {
  step_ids,
  needs_chance: (1, 4),
  result_days: (0, 5),
  lasting_chance: (1, 3),
  valid_days: (3, 27),
  open_chance: (1, 2),
  last_open_day: 39,
}

const change_odds = ChangeOdds {
  edit_chance: (1, 3),
  day_count: 4,
  days_ahead: 20,
  places: [0, 1, 2],
}

// A plan stays as it is if the new days off leave it alone, and the past always does.
fn Desk.give_days_off(edit self, id: RecruitId, days_off: DaysOff) {
  was = @recruits[id]
  @set_days_off(id, days_off)
  now = @recruits[id]
  expect now.days_off == days_off and now.history(@today) == was.history(@today)
  departure = was.schedule.departure else return
  taken = was.upcoming(@today).flat_map(model.days_taken) + [departure]
  expect (now.schedule == was.schedule) == not taken.any(day => model.is_off(days_off, day))
}

// A new list keeps every past visit but those that only wait for a dropped step's result.
fn Desk.give_list(edit self, id: RecruitId, edit rng: random.Rng) {
  was = @recruits[id]
  requires = step_ids.filter(_ => rng.below(3) == 0)
  @set_requires(id, requires)
  now = @recruits[id]
  expect now.schedule.requires == requires
  for visit in was.history(@today) {
    if now.schedule.visits.has(visit) { continue }
    expect now.schedule.dropped.set_aside.has(visit.step) and visit.ready_on > @today
    expect visit.passport is not :kept and not visit.fills(@today)
  }
}

fn Desk.act_on(edit self, id: RecruitId, edit rng: random.Rng, kind: Kind) {
  (step, day) = (step_ids[rng.below(step_ids.size)], @today + rng.below(12) - 4)
  days_off = draws.random_days_off(edit rng, kind, @today)
  recruit = @recruits.get(id) else {
    requires = step_ids.filter(each => each == step or rng.below(3) == 0)
    return @hire(id, id, day, requires, [], days_off)
  }

  if kind is :with_courses_and_days_off and rng.below(4) == 0 {
    return @give_days_off(id, days_off)
  }

  // Most reports are of the latest visit.
  history = recruit.history(@today)
  visit = if rng.below(3) == 0 { rng.choice(history) } else { history.last() }
  place = visit?.place() else (step, day)
  match rng.below(8) {
    0 => @withdraw(id)
    1 => @rebook(id)
    2 => @report_missed(id, place)
    3 => @add_documents(id, [Document { step, ready_on: day, valid_until: none }])
    else => @report(id, place, day, none)
  }
}

// Makes a request about this recruit. Returns the desk that's to be saved.
fn make_request(
  edit state: State,
  id: RecruitId,
  edit rng: random.Rng,
  today: Day,
  kind: Kind,
  has_new_lists: Bool,
) -> Desk {
  if has_new_lists and state.recruits.has(id) and rng.below(3) == 0 {
    var reposted = state.desk_for_new_list(id, today)
    reposted.give_list(id, edit rng) catch e {
      expect e.code == "already_departed"
      fail e
    }

    return reposted
  }

  var desk = if state.recruits.has(id) {
    state.desk_for(id, today)
  } else {
    state.desk_for_hiring(id, today)
  }

  desk.act_on(id, edit rng, kind)
  if not desk.recruits.has(id) { state.remove_recruit(id) }
  desk
}

type AlwaysOpen {}

AlwaysOpen is critical_path.FreePlaces {
  fn first_free_place(self, _step: StepId, from: Day, before: Day) -> Day? {
    if from < before { from } else { none }
  }
}

// Follows one recruit through the days, as they'd live them.
fn expect_workable(recruit: Recruit, today: Day) {
  visits = recruit.schedule.visits
  var passport_back = -99, documents = recruit.schedule.requires
  for visit in visits.sorted_by(each => (each.on, each.ready_on)) {
    is_kept = visit.passport is :kept and visit.ready_on > visit.on
    if is_kept or visit.passport is :shown { expect visit.on >= passport_back }
    if is_kept { passport_back = visit.ready_on }
    if recruit.schedule.dropped.set_aside.has(visit.step) {
      expect visit.on <= today
    } else {
      documents += visit.needs
    }

    if visit.on > today {
      expect not model.days_taken(visit).any(day => model.is_off(recruit.days_off, day))
    }

    if visit.is_confirmed { continue }
    expect visit.on >= recruit.available_from
    expect visit.on <= today
      or not visits.any(other => other.step == visit.step and other.on < visit.on < other.ready_on)
    expect visit.needs.all(need => has_in_hand(visits, need, visit.on))
  }

  expect model.leaves_courses_alone(visits)
  departure = recruit.schedule.departure else return
  expect not model.is_off(recruit.days_off, departure)
  expect departure >= passport_back and departure >= recruit.available_from
  expect documents.all(document => has_in_hand(visits, document, departure))

  // Nobody who's due to depart renews a dropped document that none of their visits needs.
  expect recruit.upcoming(today).all(visit => {
    not recruit.schedule.dropped.has(visit.step) or documents.has(visit.step)
  })

  // The explanation accounts for every day until the departure.
  chain = critical_path.of(recruit, today, AlwaysOpen {})
  if chain.first() is some(first)
      and recruit.history(today).all(visit => visit.step != first.step) {
    expect max(today + 1, recruit.available_from)
        + chain.sum(link => link.waiting_days + link.result_days)
      == departure
  }
}

fn has_in_hand(visits: [Visit], step: StepId, day: Day) -> Bool {
  visits.any(visit => visit.step == step and visit.ready_on <= day <= (visit.valid_until else 999))
}

fn expect_rules_hold(state: State, today: Day) {
  var booked = Map<Place, Int>()
  for (id, recruit) in state.recruits.all().to_list() {
    expect_workable(recruit, today)
    for visit in recruit.schedule.visits {
      if visit.on > today { booked.increment((visit.step, visit.on)) }
    }

    // Nobody is left waiting who could be booked.
    if recruit.schedule.departure is none {
      var desk = state.desk(today)
      desk.rebook_in_free_places(id, [], reserved: Calendar(today))
      expect recruit.obstacle is not none and desk.recruits[id].schedule.departure is none
    }
  }

  expect booked.all((place, count) => count <= (state.slots.get(place) else 0))
}

// Gives the background job its turn for everyone who's queued.
fn run_job(edit state: State, today: Day, turn: Int) {
  for at, id in state.recruits.all().keys() {
    if state.recruits.get(id)?.is_queued(today) != true { continue }
    saved = copy state

    // Unlike real ones, two fakes make the same ids if they have the same time.
    var tx = saved_state.fake_tx("", days.date_of(today).start_of_day() + 1m * turn + 1s * at)
    recruit_routes.plan_queued(edit state, edit tx, id)
    saved_state.run_rules(saved, state, edit tx)
    expect tx.broken_rule is none
  }
}

// Returns how many times a recruit was moved to make room for another, and how many notices are
// left.
fn play_a_month(seed: u64, kind: Kind, has_new_lists: Bool) -> (Int, Int) {
  var rng = random.new(seed), state = random_offer(edit rng, odds, kind), today: Day = 0, moved = 0
  for turn in 0..120 {
    if rng.below(4) == 0 { today += 1 }

    // Otherwise a request always gets there first.
    if seed % 2 == 0 { run_job(edit state, today, turn) }
    id = "recruit-{rng.below(16).zero_pad(2)}"
    is_offer = rng.below(6) == 0
    saved = copy state
    var desk = if is_offer {
      change_offer(edit state, edit rng, odds, change_odds, kind, today)
    } else {
      // A refused request saves nothing.
      make_request(edit state, id, edit rng, today, kind, has_new_lists) catch _ { continue }
    }

    desk.work_through_queue()
    for update in state.save(desk) {
      before = update.before else continue
      if update.id == id and not is_offer { continue }
      expect update.after.history(today) == before.history(today)
      if is_offer or before.schedule.departure is none { continue }
      expect update.after.schedule.departure == before.schedule.departure
      moved += 1
    }

    var tx = saved_state.fake_tx("desk", days.date_of(today).start_of_day())
    saved_state.run_rules(saved, state, edit tx)
    expect tx.broken_rule is none
    expect_rules_hold(state, today)
  }

  (moved, state.notices.size())
}

// The kind of desk, and whether recruits are given new lists.
const busy_desks: List<(Kind, Bool)> = [
  (:plain, false),
  (:with_courses_and_days_off, false),
  (:with_courses_and_days_off, true),
]

test "the rules hold through random months at a busy desk" {
  set_time_limit(4m)
  (kind, has_new_lists) = each(busy_desks)
  months = List.filled_by(300, seed => play_a_month(u64(seed), kind, has_new_lists))
  expect months.sum(((moved, _)) => moved) > 200  // Appointments really are taken.

  // The job really books people.
  expect months.sum(((_, notices)) => notices) > if kind is :plain { 10 } else { 5 }
}

test "no request panics or breaks a rule when the clock keeps going back" {
  set_time_limit(2m)
  (kind, has_new_lists) = each(busy_desks)
  for seed in 0..500 {
    var rng = random.new(u64(seed)), state = random_offer(edit rng, odds, kind), today: Day = 0
    for turn in 0..120 {
      if rng.below(2) == 0 { today = rng.below(15) }
      if seed % 2 == 0 { run_job(edit state, today, turn) }
      saved = copy state
      var desk = if rng.below(6) == 0 {
        // An edit is refused if it would keep a passport through a visit that's confirmed.
        change_offer(edit state, edit rng, odds, change_odds, kind, today) catch e {
          expect e.code == "passport_elsewhere"
          state = saved
          continue
        }
      } else {
        id = "recruit-{rng.below(3)}"
        make_request(edit state, id, edit rng, today, kind, has_new_lists) catch _ { continue }
      }

      _ = state.finish(edit desk)
      var tx = saved_state.fake_tx("desk", days.date_of(today).start_of_day())
      saved_state.run_rules(saved, state, edit tx)
      expect tx.broken_rule is none
      for id, recruit in desk.recruits { _ = views.recruit_view(state, id, recruit, today) }
    }
  }
}

// Lives through these visits of today and before, and returns the one that would have the passport
// today if it hadn't lacked a document.
fn stay_without_document(visits: [Visit], today: Day) -> Visit? {
  var made = visits.filter(visit => visit.is_confirmed)
  for day in 0..=today {
    // A document can be used on the day that it's ready, and a step only needs earlier ones.
    for visit in visits.filter(each => each.on == day).sorted_by(each => each.step[..]) {
      is_away = made.any(other => other.passport is :kept and other.on <= day < other.ready_on)
      if visit.is_confirmed or (is_away and visit.passport is not :not_needed) { continue }
      if visit.needs.all(need => has_in_hand(made, need, day)) {
        made.push(visit)
      } else if visit.passport is :kept and visit.ready_on > today {
        return visit
      }
    }
  }

  none
}

test "a report is refused just when a missing document is all that would free the passport" {
  set_time_limit(2m)
  var rng = random.new(1), refused = 0
  for _ in 0..10_000 {
    var state = random_offer(edit rng, odds), desk = state.desk(0)
    desk.hire("ann", "Ann", 0, step_ids, [])
    _ = state.save(desk)
    today = 1 + rng.below(15)
    desk = state.desk_for("ann", today)
    var visits = desk.recruits["ann"].history(today)
    if visits.is_empty() { continue }
    visit = visits.remove(rng.below(visits.size))
    ready_on = visit.on + rng.below(12)
    is_missed = rng.below(3) == 0
    if not is_missed { visits.push(visit.reported(ready_on, none)) }

    var message: Text? = none
    {
      if is_missed {
        desk.report_missed("ann", visit.place())
      } else {
        desk.report("ann", visit.place(), ready_on, none)
      }
    } catch e {
      expect e.code == "passport_may_be_away"
      message = e.text()
    }

    stay = stay_without_document(visits, today)
    expect (message is none) == (stay is none)
    if stay is some(named) {
      expect message?.contains("{named.step} of {days.date_of(named.on)}") == true
      refused += 1
    }
  }

  expect refused > 100
}

test "only a report with an expiry gives a visa sooner from a dropped step that has the passport" {
  set_time_limit(2m)
  var rng = random.new(3), refused = 0, dated = 0
  for _ in 0..4_000 {
    var state = random_offer(edit rng, odds), desk = state.desk(0)
    desk.hire("ann", "Ann", 0, step_ids, [])
    _ = state.save(desk)
    today = 1 + rng.below(10)
    desk = state.desk_for("ann", today)
    if desk.recruits["ann"].departed_on(today) is not none { continue }
    desk.set_requires("ann", step_ids.filter(_ => rng.below(3) == 0))
    for _ in 0..4 {
      was = desk.recruits["ann"]
      visit = copy (rng.choice(was.history(today)) else break)
      ready_on = visit.on + rng.below(8)
      valid_until: Day? = if rng.below(3) == 0 { rng.below(20) } else { none }
      is_at_dropped_embassy = was.schedule.dropped.set_aside.has(visit.step)
        and visit.passport is :kept
        and today < visit.ready_on
      desk.report("ann", visit.place(), ready_on, valid_until) catch e {
        expect desk.recruits["ann"] == was
        if e.code != "expiry_needed" { continue }
        expect is_at_dropped_embassy and valid_until is none and ready_on < visit.ready_on
        refused += 1
        continue
      }

      if not is_at_dropped_embassy { continue }
      gains_a_day = any day in 0..40 {
        has_in_hand(desk.recruits["ann"].schedule.visits, visit.step, day)
          and not has_in_hand(was.schedule.visits, visit.step, day)
      }

      expect valid_until is not none or not gains_a_day
      if gains_a_day { dated += 1 }
    }
  }

  expect refused > 100 and dated > 50
}

test "a recruit who has departed is given just the documents that were ready by then, and stays gone" {
  set_time_limit(2m)
  var rng = random.new(2), recorded = 0, refused = 0
  for _ in 0..3_000 {
    var state = random_offer(edit rng, odds), desk = state.desk(0)
    desk.hire("ann", "Ann", 0, step_ids.filter(_ => rng.below(2) == 0), [])
    _ = state.save(desk)
    was = desk.recruits["ann"].schedule
    departure = was.departure else continue
    desk = state.desk_for("ann", departure + 1 + rng.below(10))
    document = Document {
      step: step_ids[rng.below(step_ids.size)],
      ready_on: departure + rng.below(24) - 12,
      valid_until: if rng.below(2) == 0 { none } else { rng.below(40) },
    }

    if document.ready_on > departure {
      expect desk.add_documents("ann", [document]) fails error.Error {
        code: "already_departed",
        ..,
      }

      expect desk.recruits["ann"].schedule == was
      refused += 1
    } else if was.visits.all(visit => visit.place() != (document.step, document.ready_on)) {
      desk.add_documents("ann", [document])
      now = desk.recruits["ann"].schedule
      expect now.departure == departure
      expect now.visits.filter(visit => not visit.is_confirmed) == was.visits
      recorded += 1
    }
  }

  expect recorded > 500 and refused > 500
}
