// Finds the days that give one recruit the earliest departure.
//
// Needs, expiry, days off and scarce places can only ever push a day later. So the search starts
// everything as early as possible, and pushes until nothing moves. That leaves one kind of choice:
// when two steps want the passport at once, or one falls in a course, it tries each of them first.
part search_courses

import ./days { Day, DayRange }
import ./promises
import ./steps { Step, StepId }
import ./visits { Visit }

// A document that the recruit may have to get. It's booked only if it's wanted, or needed by one
// that's booked, and none of those that they have will last until they depart.
pub data Task {
  id: StepId,
  step: Step,
  needs: List<Size>,  // positions in the list of tasks, all before this one's
  is_wanted: Bool,
  documents: List<Visit>,  // the past visits for this step
  days: List<Day>,         // in order, clear of days off, and none before those documents are ready

  // Booking it may make dropped steps needed again. Then what their past visits needed is wanted
  // too, wherever it is in the list, and the departure awaits the last of their results.
  also_wants: List<Size> = [],
  awaits: Day = days.first_day,
}

pub data Plan { visits: List<Visit>, departure: Day }

pub type Outcome = found(Plan) | no_place(StepId) | too_late | gave_up

// The visit is an appointment for one of these tasks, on one of its days and on its terms.
pub spec fn offers(tasks: [Task], visit: Visit) -> Bool {
  not visit.is_confirmed and any task in tasks {
    task.id == visit.step and task.days.has(visit.on) and promises.has_terms(visit, task.step)
  }
}

pub spec fn can_book(tasks: [Task], visits: [Visit]) -> Bool {
  (every visit in visits { offers(tasks, visit) })
    and if tasks.all_distinct(task => task.id) { visits.all_distinct(visit => visit.step) }
}

// A count of the search's work. It limits a search in place of a clock, so that results repeat.
pub data Effort { spent: Int = 0 }

// No plan that keeps to `order` has any day earlier than these.
type Draft {
  days: List<Day>,
  departure: Day,
  is_booked: List<Bool> = [],
  order: List<(Size, Size, Int)> = [],  // one task, a later one, and the fewest days between them
}

type Fit = fits | no_place(Size) | too_late | gave_up

// Returns the plan with the earliest departure from `earliest` through `latest`. After about
// `budget` of effort it settles for the best so far. No document that they have may be ready after
// `earliest`, unless it's only wanted for tasks that await it.
pub fn earliest_plan(
  tasks: [Task],
  days_off: [DayRange],
  earliest: Day,
  latest: Day,
  budget: Int,
  edit effort: Effort,
) -> Outcome {
  claim if result is :found(plan) { can_book(tasks, plan.visits) }
  claim if result is :found(plan) { not promises.is_off(plan.departure, days_off) }

  limit = effort.spent + budget
  has_courses = tasks.any(task => task.step.attend_days is not none)
  var outcome = Outcome.too_late, deadline: Int = latest
  var drafts: List<Draft> = [
    Draft { days: List.filled(tasks.size, days.first_day), departure: earliest },
  ]
  if has_courses and drafts[0].guess(tasks, days_off, latest, limit, edit effort) is some(guess) {
    drafts.push(guess)
  }

  while drafts.pop() is some(next) {
    invariant if outcome is :found(plan) { can_book(tasks, plan.visits) }
    invariant if outcome is :found(plan) { not promises.is_off(plan.departure, days_off) }

    var draft = next, tails = List<Int>()
    if has_courses { tails = draft.tails(tasks, edit effort) else continue }
    match draft.push_until_settled(tasks, days_off, deadline, limit, edit effort) {
      :gave_up => return if outcome is :found(_) { outcome } else { :gave_up }
      :too_late => {}
      :no_place(at) => if outcome is :too_late { outcome = :no_place(tasks[at].id) }
      :fits => {
        if has_courses and draft.overruns_courses(tasks, tails, deadline) { continue }
        clash = if has_courses {
          draft.costliest_clash(tasks, tails, edit effort)
        } else {
          draft.first_clash(tasks, edit effort)
        }

        if clash is some((first, second)) {
          drafts.push(draft.with_order(tasks, second, first))
          drafts.push(draft.with_order(tasks, first, second))
        } else {
          outcome = :found(draft.plan(tasks))
          deadline = draft.departure - 1
        }
      }
    }
  }

  outcome
}

fn Draft.push_until_settled(
  edit self,
  tasks: [Task],
  days_off: [DayRange],
  deadline: Int,
  limit: Int,
  edit effort: Effort,
) -> Fit {
  claim if result is :fits { @is_on_open_days(tasks, tasks.size) }
  claim if result is :fits { not promises.is_off(@departure, days_off) }

  loop {
    if @departure > deadline { return :too_late }
    if effort.spent > limit { return :gave_up }
    effort.spent += tasks.size + @order.size
    (days_before, departure_before) = (@days, @departure)
    @is_booked = tasks_to_book(tasks, @departure)
    for (first, second, gap) in @order { @days[second] = max(@days[second], @days[first] + gap) }

    for at, task in tasks {
      // Each pass puts every booked task back on an open day, whatever the order pushed it to.
      invariant @is_on_open_days(tasks, at)

      if not @is_booked[at] { continue }
      @days[at] = @first_workable_day(tasks, at, edit effort) else return :no_place(at)
      @departure = max(max(@departure, task.awaits), @days[at] + task.step.result_days)
    }

    @departure = days.first_free(days_off, @departure)
    if @days == days_before and @departure == departure_before { break }
  }

  if @departure > deadline or @overruns_passport(tasks, deadline) { :too_late } else { :fits }
}

// Each booked task among the first `count` is on one of its days.
spec fn Draft.is_on_open_days(self, tasks: [Task], count: Int) -> Bool {
  every at in 0..min(count, tasks.size) {
    if @is_booked.get(at) == true { @days.get(at) is some(day) and tasks[at].days.has(day) }
  }
}

fn tasks_to_book(tasks: [Task], departure: Day) -> List<Bool> {
  var is_wanted = tasks.map(task => task.is_wanted), is_booked = List.filled(tasks.size, false)
  loop {
    var wants_more = false
    for at, task in reverse tasks {
      if is_booked[at] or not is_wanted[at] { continue }
      if task.documents.any(visit => visit.is_valid_on(max(departure, visit.ready_on))) { continue }
      is_booked[at] = true
      for need in task.needs { is_wanted[need] = true }

      for need in task.also_wants { is_wanted[need] = true }

      wants_more = wants_more or not task.also_wants.is_empty()
    }

    if not wants_more { return is_booked }
  }
}

fn Draft.first_workable_day(self, tasks: [Task], at: Size, edit effort: Effort) -> Day? {
  claim if result is some(day) { tasks[at].days.has(day) }

  task = tasks[at]
  var from: Int = @days[at]
  if task.step.valid_days is some(valid_days) {
    from = max(from, @departure - task.step.result_days - valid_days + 1)
  }

  loop {
    day = try task.days.get(task.days.partition_point(open => open < from))
    from = day
    effort.spent += 1
    for need in task.needs {
      from = max(from, @first_usable_day(tasks[need], need, day))
      effort.spent += 1 + tasks[need].documents.size
    }

    if from == day { return day }
  }
}

// Returns the first day, from `day` on, when the recruit could have this document. A new one's
// expiry is no concern here, since it has to last until departure.
fn Draft.first_usable_day(self, task: Task, at: Size, day: Day) -> Int {
  var first: Day? = if @is_booked[at] { @days[at] + task.step.result_days } else { none }
  for visit in task.documents {
    if visit.is_valid_on(max(day, visit.ready_on)) {
      first = min(visit.ready_on, first else visit.ready_on)
    }
  }

  // If there's none, what they have runs out before the departure, and the next pass books another.
  max(first else day, day)
}

// How many days after this task's appointment the next one's has to be, for the passport's sake or
// a course's. It's 0 if they can share a day.
fn Task.days_before(self, next: Task) -> Int {
  match (@step.passport, next.step.passport) {
    (:kept, :kept | :shown) => @step.result_days  // No course outlasts its result.
    (:shown, :kept) => @step.attend_days else 1
    else => @step.attend_days else if next.step.attend_days is none { 0 } else { 1 }
  }
}

fn Draft.keeps_passport(self, tasks: [Task], at: Size) -> Bool {
  @is_booked[at] and tasks[at].step.passport is :kept
}

// True if the embassies couldn't finish by the deadline in any order, even with no gaps.
fn Draft.overruns_passport(self, tasks: [Task], deadline: Int) -> Bool {
  var holds = List<(Day, Int)>(), days_left = 0
  for at, task in tasks {
    if @keeps_passport(tasks, at) { holds.push((@days[at], task.step.result_days)) }
  }

  for (from, length) in reverse holds.sorted() {
    days_left += length
    if from + days_left > deadline { return true }
  }

  false
}

// Returns the earliest two tasks that want the passport at once, in the likelier order.
fn Draft.first_clash(self, tasks: [Task], edit effort: Effort) -> (Size, Size)? {
  var users = List<Size>()
  for at, task in tasks {
    if @is_booked[at] and task.step.passport is not :not_needed { users.push(at) }
  }

  // In this order, if any two clash then two neighbors do.
  users.sort_by(at => (@days[at], @keeps_passport(tasks, at)))
  effort.spent += users.size
  for i in 1..users.size {
    (first, second) = (users[i - 1], users[i])
    if not @is_in_order(tasks, first, second) { return (first, second) }
  }

  none
}

fn Draft.is_in_order(self, tasks: [Task], first: Size, second: Size) -> Bool {
  @days[first] + tasks[first].days_before(tasks[second]) <= @days[second]
}

fn Draft.with_order(self, tasks: [Task], first: Size, second: Size) -> Draft {
  Draft { ..self, order: @order + [(first, second, tasks[first].days_before(tasks[second]))] }
}

fn Draft.plan(self, tasks: [Task]) -> Plan {
  claim if @is_on_open_days(tasks, tasks.size) { can_book(tasks, result.visits) }

  var visits = List<Visit>()
  for at, task in tasks {
    invariant every visit in visits {
      any earlier in 0..at { tasks[earlier].id == visit.step }
    }

    if @is_booked[at] { visits.push(Visit.booked(task.id, task.step, @days[at])) }
  }

  Plan { visits, departure: @departure }
}
