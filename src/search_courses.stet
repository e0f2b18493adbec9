// A course can clash with every other step, which leaves far too many orders to try them as they
// come. So with courses the search looks ahead, by each task's tail: the fewest days that there can
// be from its appointment to the departure.
part of search

const guesses_per_task = 4

// Returns none if no days could keep to the draft's order, since it goes in a circle, or puts more
// after a document than that can outlast. Pushing would only find that out at the last place.
fn Draft.tails(self, tasks: [Task], edit effort: Effort) -> List<Int>? {
  is_booked = tasks_to_book(tasks, @departure)
  var tails = tasks.map(task => Int(task.step.result_days))
  for _ in 0..=tasks.size {
    effort.spent += tasks.size + @order.size
    before = copy tails
    for (first, second, gap) in @order { tails[first] = max(tails[first], gap + tails[second]) }

    for at, task in reverse tasks {
      if not is_booked[at] { continue }
      if task.step.valid_days is some(count) and tails[at] >= task.step.result_days + count {
        return none
      }

      for need in task.needs {
        if not tasks[need].documents.is_empty() { continue }  // It may not wait for the new one.
        tails[need] = max(tails[need], tasks[need].step.result_days + tails[at])
      }
    }

    if tails == before { return tails }
  }

  none
}

// True if some of the courses, and what comes after them, couldn't finish by the deadline in any
// order.
fn Draft.overruns_courses(self, tasks: [Task], tails: [Int], deadline: Int) -> Bool {
  var courses = List<(Day, Int, Int)>()
  for at, task in tasks {
    if @is_booked[at] and task.step.attend_days is some(length) {
      courses.push((@days[at], length, tails[at] - length))
    }
  }

  courses.sort()
  for (_, _, least_after) in courses {
    var days_left: Int = least_after
    for (from, length, days_after) in reverse courses {
      if days_after < least_after { continue }
      days_left += length
      if from + days_left > deadline { return true }
    }
  }

  false
}

// Settles clashes as they come, with no going back. That soon gives a fair plan for the search to
// beat, where many courses would use up its budget before it had any.
fn Draft.guess(
  self,
  tasks: [Task],
  days_off: [DayRange],
  deadline: Int,
  limit: Int,
  edit effort: Effort,
) -> Draft? {
  tails = try @tails(tasks, edit effort)
  var draft = copy self

  // Documents that expire can go on putting each other off, so this has to give up.
  for _ in 0..guesses_per_task * tasks.size {
    :fits = draft.push_until_settled(tasks, days_off, deadline, limit, edit effort) else break
    if not draft.clear_first_clash(tasks, tails, edit effort) { return draft }
  }

  none
}

// The earliest task that clashes keeps its day, or of several the one with the longest tail, and
// those in its way are put off. Returns false if none clashes.
fn Draft.clear_first_clash(edit self, tasks: [Task], tails: [Int], edit effort: Effort) -> Bool {
  by_day = @booked().sorted_by(at => (@days[at], -tails[at]))
  for i, early in by_day {
    effort.spent += by_day.size - i
    in_way = by_day[i + 1..].filter(late => not @is_in_order(tasks, early, late))
    for late in in_way {
      @days[late] = @days[early] + tasks[early].days_before(tasks[late])
    }

    if not in_way.is_empty() { return true }
  }

  false
}

fn Draft.booked(self) -> List<Size> {
  List.filled_by(@is_booked.size, at => Size(at)).filter(at => @is_booked[at])
}

// Returns the two tasks whose clash puts the departure off most, in the order that costs less.
// Settling that one first keeps the search from trying every order of those that don't matter.
fn Draft.costliest_clash(self, tasks: [Task], tails: [Int], edit effort: Effort) -> (Size, Size)? {
  by_day = @booked().sorted_by(at => (@days[at], tasks[at].step.attend_days is not none))
  var clash: (Size, Size)? = none, highest_cost = 0
  for i, early in by_day {
    for late in by_day[i + 1..] {
      if @days[late] > @days[early] + tasks[early].step.result_days { break }
      effort.spent += 1
      if @is_in_order(tasks, early, late) { continue }
      as_is = @departure_with(tasks, tails, early, late)
      swapped = @departure_with(tasks, tails, late, early)
      if clash is none or as_is + swapped > highest_cost {
        clash = if as_is <= swapped { (early, late) } else { (late, early) }
        highest_cost = as_is + swapped
      }
    }
  }

  clash
}

// Returns a day that the departure can't be before, if `second` has to wait for `first`.
fn Draft.departure_with(self, tasks: [Task], tails: [Int], first: Size, second: Size) -> Int {
  from = @days[first] + tasks[first].days_before(tasks[second])
  open = tasks[second].days
  day = open.get(open.partition_point(each => each < from)) else return days.last_day
  day + tails[second]
}
