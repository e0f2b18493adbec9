import ./steps { Step }

test "recruits that a change has no time for stay queued, and are planned later in order" {
  var desk =
    Desk(0, Map.of_pairs([(StepId("training"), Step { result_days: 0 })]), Calendar(0), Map())
  for id in ["ann", "bo", "cy"] { desk.hire(id, id, 0, ["training"], []) }

  for day in 1..=2 { desk.calendar.open("training", day, 1) }

  desk.adapt_to_places()
  desk.work_through_queue(budget: desk.effort.spent + 1)
  expect desk.recruits.map((_, recruit) => recruit.is_queued) == [false, true, true]

  desk.work_through_queue_for("cy")
  expect desk.recruits.all((_, recruit) => not recruit.is_queued)
  expect desk.recruits.map((_, recruit) => recruit.schedule.departure) == [some(1), some(2), none]
}
