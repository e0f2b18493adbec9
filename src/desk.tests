// Plays out random months at a busy desk, and checks the rules after each request with code of its
// own. The last three tests set the clock back. The tests of the desk's parts share these helpers.
import random
import server/saved_state
import ./critical_path
import ./draws { Kind, Odds }
import ./fixtures { ChangeOdds, change_offer, random_offer }
import ./model
import ./recruit_routes
import ./state { State }
import ./views
import ./steps { Step }

const step_ids: List<StepId> = ["a", "b", "c", "d", "e"]

const busy_odds = Odds {
  step_ids,
  needs_chance: (1, 4),
  result_days: (0, 5),
  lasting_chance: (1, 3),
  valid_days: (3, 27),
  open_chance: (1, 2),
  last_open_day: 39,
}

const change_odds = ChangeOdds {
  edit_chance: (1, 3),
  day_count: 4,
  days_ahead: 20,
  places: [0, 1, 2],
}

// A plan stays as it is if the new days off leave it alone, and the past always does.
fn Desk.give_days_off(edit self, id: RecruitId, days_off: DaysOff) {
  was = @recruits[id]
  @set_days_off(id, days_off)
  now = @recruits[id]
  expect now.days_off == days_off and now.history(@today) == was.history(@today)
  departure = was.schedule.departure else return
  taken = was.upcoming(@today).flat_map(model.days_taken) + [departure]
  expect (now.schedule == was.schedule) == not taken.any(day => model.is_off(days_off, day))
}

// A new list keeps every past visit but those that only wait for a dropped step's result.
fn Desk.give_list(edit self, id: RecruitId, edit rng: random.Rng) {
  was = @recruits[id]
  requires = step_ids.filter(_ => rng.below(3) == 0)
  @set_requires(id, requires)
  now = @recruits[id]
  expect now.schedule.requires == requires
  for visit in was.history(@today) {
    if now.schedule.visits.has(visit) { continue }
    expect now.schedule.dropped.set_aside.has(visit.step) and visit.ready_on > @today
    expect visit.passport is not :kept and not visit.fills(@today)
  }
}

fn Desk.act_on(edit self, id: RecruitId, edit rng: random.Rng, kind: Kind) {
  (step, day) = (step_ids[rng.below(step_ids.size)], @today + rng.below(12) - 4)
  days_off = draws.random_days_off(edit rng, kind, @today)
  recruit = @recruits.get(id) else {
    requires = step_ids.filter(each => each == step or rng.below(3) == 0)
    return @hire(id, id, day, requires, [], days_off)
  }

  if kind is :with_courses_and_days_off and rng.below(4) == 0 {
    return @give_days_off(id, days_off)
  }

  // Most reports are of the latest visit.
  history = recruit.history(@today)
  visit = if rng.below(3) == 0 { rng.choice(history) } else { history.last() }
  place = visit?.place() else (step, day)
  match rng.below(8) {
    0 => @withdraw(id)
    1 => @rebook(id)
    2 => @report_missed(id, place)
    3 => @add_documents(id, [Document { step, ready_on: day, valid_until: none }])
    else => @report(id, place, day, none)
  }
}

// Makes a request about this recruit. Returns the desk that's to be saved.
fn make_request(
  edit state: State,
  id: RecruitId,
  edit rng: random.Rng,
  today: Day,
  kind: Kind,
  has_new_lists: Bool,
) -> Desk {
  if has_new_lists and state.recruits.has(id) and rng.below(3) == 0 {
    var reposted = state.desk_for_new_list(id, today)
    reposted.give_list(id, edit rng) catch e {
      expect e.code == "already_departed"
      fail e
    }

    return reposted
  }

  var desk = if state.recruits.has(id) {
    state.desk_for(id, today)
  } else {
    state.desk_for_hiring(id, today)
  }

  desk.act_on(id, edit rng, kind)
  if not desk.recruits.has(id) { state.remove_recruit(id) }
  desk
}

type AlwaysOpen {}

AlwaysOpen is critical_path.FreePlaces {
  fn first_free_place(self, _step: StepId, from: Day, before: Day) -> Day? {
    if from < before { from } else { none }
  }
}

// Follows one recruit through the days, as they'd live them.
fn expect_workable(recruit: Recruit, today: Day) {
  visits = recruit.schedule.visits
  var passport_back = -99, documents = recruit.schedule.requires
  for visit in visits.sorted_by(each => (each.on, each.ready_on)) {
    is_kept = visit.passport is :kept and visit.ready_on > visit.on
    if is_kept or visit.passport is :shown { expect visit.on >= passport_back }
    if is_kept { passport_back = visit.ready_on }
    if recruit.schedule.dropped.set_aside.has(visit.step) {
      expect visit.on <= today
    } else {
      documents += visit.needs
    }

    if visit.on > today {
      expect not model.days_taken(visit).any(day => model.is_off(recruit.days_off, day))
    }

    if visit.is_confirmed { continue }
    expect visit.on >= recruit.available_from
    expect visit.on <= today
      or not visits.any(other => other.step == visit.step and other.on < visit.on < other.ready_on)
    expect visit.needs.all(need => has_in_hand(visits, need, visit.on))
  }

  expect model.leaves_courses_alone(visits)
  departure = recruit.schedule.departure else return
  expect not model.is_off(recruit.days_off, departure)
  expect departure >= passport_back and departure >= recruit.available_from
  expect documents.all(document => has_in_hand(visits, document, departure))

  // Nobody who's due to depart renews a dropped document that none of their visits needs.
  expect recruit.upcoming(today).all(visit => {
    not recruit.schedule.dropped.has(visit.step) or documents.has(visit.step)
  })

  // The explanation accounts for every day until the departure.
  chain = critical_path.of(recruit, today, AlwaysOpen {})
  if chain.first() is some(first)
      and recruit.history(today).all(visit => visit.step != first.step) {
    expect max(today + 1, recruit.available_from)
        + chain.sum(link => link.waiting_days + link.result_days)
      == departure
  }
}

fn has_in_hand(visits: [Visit], step: StepId, day: Day) -> Bool {
  visits.any(visit => visit.step == step and visit.ready_on <= day <= (visit.valid_until else 999))
}

fn expect_rules_hold(state: State, today: Day) {
  var booked = Map<Place, Int>()
  for (id, recruit) in state.recruits.all().to_list() {
    expect_workable(recruit, today)
    for visit in recruit.schedule.visits {
      if visit.on > today { booked.increment((visit.step, visit.on)) }
    }

    // Nobody is left waiting who could be booked.
    if recruit.schedule.departure is none {
      var desk = state.desk(today)
      desk.rebook_in_free_places(id, [], reserved: Calendar(today))
      expect recruit.obstacle is not none and desk.recruits[id].schedule.departure is none
    }
  }

  expect booked.all((place, count) => count <= (state.slots.get(place) else 0))
}

fn expect_change_is_allowed(before: State, after: State, today: Day) {
  var tx = saved_state.fake_tx("desk", days.date_of(today).start_of_day())
  saved_state.run_rules(before, after, edit tx)
  expect tx.broken_rule is none
}

// Gives the background job its turn for everyone who's queued.
fn run_job(edit state: State, today: Day, turn: Int) {
  for at, id in state.recruits.all().keys() {
    if state.recruits.get(id)?.is_queued(today) != true { continue }
    saved = copy state

    // Unlike real ones, two fakes make the same ids if they have the same time.
    var tx = saved_state.fake_tx("", days.date_of(today).start_of_day() + 1m * turn + 1s * at)
    recruit_routes.plan_queued(edit state, edit tx, id)
    saved_state.run_rules(saved, state, edit tx)
    expect tx.broken_rule is none
  }
}

// Returns how many times a recruit was moved to make room for another, and how many notices are
// left.
fn play_a_month(seed: u64, kind: Kind, has_new_lists: Bool) -> (Int, Int) {
  var rng = random.new(seed)
  var state = random_offer(edit rng, busy_odds, kind)
  var today: Day = 0
  var moved = 0
  for turn in 0..120 {
    if rng.below(4) == 0 { today += 1 }

    // Otherwise a request always gets there first.
    if seed % 2 == 0 { run_job(edit state, today, turn) }
    id = "recruit-{rng.below(16).zero_pad(2)}"
    is_offer = rng.below(6) == 0
    saved = copy state
    var desk = if is_offer {
      change_offer(edit state, edit rng, busy_odds, change_odds, kind, today)
    } else {
      // A refused request saves nothing.
      make_request(edit state, id, edit rng, today, kind, has_new_lists) catch _ { continue }
    }

    desk.work_through_queue()
    for update in state.save(desk) {
      before = update.before else continue
      if update.id == id and not is_offer { continue }
      expect update.after.history(today) == before.history(today)
      if is_offer or before.schedule.departure is none { continue }
      expect update.after.schedule.departure == before.schedule.departure
      moved += 1
    }

    expect_change_is_allowed(saved, state, today)
    expect_rules_hold(state, today)
  }

  (moved, state.notices.size())
}

// The kind of desk, and whether recruits are given new lists.
const busy_desks: List<(Kind, Bool)> = [
  (:plain, false),
  (:with_courses_and_days_off, false),
  (:with_courses_and_days_off, true),
]

test "the rules hold through random months at a busy desk" {
  set_time_limit(4m)
  (kind, has_new_lists) = each(busy_desks)
  months = List.filled_by(300, seed => play_a_month(u64(seed), kind, has_new_lists))
  expect months.sum(((moved, _)) => moved) > 200  // Appointments really are taken.

  // The job really books people.
  expect months.sum(((_, notices)) => notices) > if kind is :plain { 10 } else { 5 }
}

test "no request panics or breaks a rule when the clock keeps going back" {
  set_time_limit(2m)
  (kind, has_new_lists) = each(busy_desks)
  for seed in 0..500 {
    var rng = random.new(u64(seed)), state = random_offer(edit rng, busy_odds, kind), today: Day = 0
    for turn in 0..120 {
      if rng.below(2) == 0 { today = rng.below(15) }
      if seed % 2 == 0 { run_job(edit state, today, turn) }
      saved = copy state
      var desk = if rng.below(6) == 0 {
        // An edit is refused if it would keep a passport through a visit that's confirmed.
        change_offer(edit state, edit rng, busy_odds, change_odds, kind, today) catch e {
          expect e.code == "passport_elsewhere"
          state = saved
          continue
        }
      } else {
        id = "recruit-{rng.below(3)}"
        make_request(edit state, id, edit rng, today, kind, has_new_lists) catch _ { continue }
      }

      _ = state.finish(edit desk)
      expect_change_is_allowed(saved, state, today)
      for id, recruit in desk.recruits { _ = views.recruit_view(state, id, recruit, today) }
    }
  }
}

test "a clock that's set back confirms nothing early, and an edit reaches both visits of a step" {
  var state = State()
  state.steps.put("photo", Step { result_days: 0, valid_days: 2 })
  state.steps.put("check", Step { result_days: 0 })
  for place in [(StepId("photo"), 2), ("photo", 3), ("check", 2)] { state.slots.put(place, 1) }

  var desk = state.desk(0)
  desk.hire("ann", "Ann", 0, ["photo", "check"], [])
  _ = state.save(desk)
  desk = state.desk(2)
  desk.report("ann", ("check", 2), 4, none)
  _ = state.save(desk)

  state.steps.put("photo", Step { result_days: 0, valid_days: 9 })
  desk = state.desk(1)
  expect desk.report("ann", ("check", 2), 3, none) fails error.Error { status: 409, .. }
  desk.apply_new_terms("photo")
  expect desk.recruits["ann"].upcoming(1).map(visit => visit.valid_until) == [some(10), some(11)]
}

test "a clock that's set back doesn't hand in a passport that's known to be shown later" {
  var state = State()
  state.steps.put("check", Step { result_days: 0, passport: :shown })
  state.steps.put("visa", Step { result_days: 2, passport: :kept })
  for place in [(StepId("check"), 4), ("visa", 5)] { state.slots.put(place, 1) }

  var desk = state.desk(0)
  desk.hire("ann", "Ann", 0, ["check", "visa"], [])
  _ = state.save(desk)
  desk = state.desk(4)
  desk.report("ann", ("check", 4), 4, none)
  _ = state.save(desk)

  state.slots.put(("visa", 4), 1)
  desk = state.desk(3)
  desk.rebook("ann")
  expect desk.recruits["ann"].upcoming(3).map(visit => visit.on) == [5]
}
