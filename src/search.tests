fn task(id: StepId, step: Step, days: List<Day>, needs: List<Size> = []) -> Task {
  Task { id, step, needs, is_wanted: true, documents: [], days }
}

fn run(tasks: [Task], budget: Int = 100_000) -> Outcome {
  var effort = Effort {}
  earliest_plan(tasks, [], 0, days.last_day, budget, edit effort)
}

// Returns each booked task's day, and then the departure.
fn days_found(tasks: [Task]) -> List<Day> {
  :found(plan) = run(tasks) else return []
  plan.visits.map(visit => visit.on) + [plan.departure]
}

test "a step waits for what it needs" {
  expect days_found([
    task("photo", Step { result_days: 2 }, [1, 2]),
    task("visa", Step { result_days: 5 }, [1, 2, 4, 5], needs: [0]),
  ]) == [1, 4, 9]
}

test "a certificate that expires soon is booked late" {
  expect days_found([
    task("swab", Step { result_days: 1, valid_days: 3 }, [1, 7, 8, 9]),
    task("visa", Step { result_days: 10 }, [1]),
  ]) == [8, 1, 11]
}

test "the passport waits for the embassy with the scarcer places" {
  expect days_found([
    task("daily", Step { result_days: 5, passport: :kept }, [1, 2, 3, 4, 5, 6, 7]),
    task("monthly", Step { result_days: 3, passport: :kept }, [2, 30]),
  ]) == [5, 2, 10]
}

test "a step with no place is named" {
  expect run([
    task("photo", Step { result_days: 2 }, [3]),
    task("visa", Step { result_days: 5 }, [4], needs: [0]),
  ]) == :no_place("visa")
}

test "a search that runs out of budget says so, or gives its best plan" {
  every_third_day = List.filled_by(60, i => Day(1 + 3 * i))
  embassies = List.filled_by(
    20,
    i => task("visa-{i}", Step { result_days: 4, passport: :kept }, every_third_day),
  )
  expect run(embassies, 10) == :gave_up
  expect run(embassies) is :found(plan) and plan.departure == 1 + 19 * 6 + 4
}

fn daily() -> List<Day> { List.filled_by(730, i => Day(i + 1)) }

fn course(id: StepId, attend_days: steps.AttendDays, result_days: steps.ResultDays) -> Task {
  task(id, Step { result_days, attend_days }, daily())
}

test "of many courses, those with the slowest results go first" {
  courses = List.filled_by(12, i => course("course-{i}", 2, 2 + 2 * i))
  expect days_found(courses) == List.filled_by(12, i => Day(23 - 2 * i)) + [25]
}

test "many short appointments fit around a few courses" {
  shorts = List.filled_by(37, i => task("short-{i}", Step { result_days: i % 5 }, daily()))
  courses = List.filled_by(3, i => course("course-{i}", 4, 4))
  expect days_found(shorts + courses).last() == 1 + 1 + 3 * 4
}

test "a recruit with 40 steps gets a plan, however many of them are courses" {
  count = each(1, 20, 40)
  tasks = List.filled_by(40, i => {
    if i < count {
      course("step-{i}", 2, 2)
    } else {
      task("step-{i}", Step { result_days: 0 }, daily())
    }
  })

  expect days_found(tasks).last() == 1 + 2 * count
}

test "an order that no days could keep to is given up at once" {
  tasks = [
    task("swab", Step { result_days: 0, valid_days: 3 }, daily()),
    Task { ..course("course", 4, 4), needs: [0] },
  ]
  expect run(tasks, 100) == :too_late
}
