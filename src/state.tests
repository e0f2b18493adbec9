// These tests break each rule in `State.rules` on purpose, since no route does.
import ./schedule { Schedule }
import ./visits { Visit }

const training = Step { result_days: 0 }

fn trainee(on: Day, departure: Day?) -> Recruit {
  schedule = Schedule.of(["training"], [Visit.booked("training", training, on)], departure)
  Recruit { name: "", available_from: 0, schedule: schedule else panic("it works") }
}

// Starts with one place on each of days 1 to 4. Ann has day 1 and Bo day 2, and both leave on
// day 3.
fn is_allowed(make_edit: fn(edit State)) -> Bool {
  var before = State {}
  before.steps.put("training", training)
  for day in 1..=4 { before.slots.put(("training", day), 1) }

  before.recruits.put("ann", trainee(1, 3))
  before.recruits.put("bo", trainee(2, 3))
  var after = copy before, tx = saved_state.fake_tx("desk", Moment.epoch())
  make_edit(edit after)
  saved_state.run_rules(before, after, edit tx)
  tx.broken_rule is none
}

test "a step only needs steps that are defined" {
  expect is_allowed(state => state.steps.put("visa", Step { needs: ["training"], result_days: 0 }))
  expect not is_allowed(state => state.steps.put("visa", Step { needs: ["photo"], result_days: 0 }))
}

test "a step that's in use isn't removed" {
  expect not is_allowed(state => state.steps.remove("training"))
  expect is_allowed(state => {
    state.recruits.clear()
    state.steps.remove("training")
  })
}

test "no day is overbooked" {
  expect is_allowed(state => state.recruits.put("cy", trainee(3, 3)))
  expect not is_allowed(state => state.recruits.put("cy", trainee(2, 3)))
  expect not is_allowed(state => state.recruits.put("cy", trainee(5, 5)))
  expect is_allowed(state => state.slots.remove(("training", 3)))
  expect not is_allowed(state => state.slots.remove(("training", 2)))
}

test "making room for one recruit doesn't change another's departure" {
  bo_leaves = each(3, 4)
  expect (bo_leaves == 3) == is_allowed(state => {
    state.recruits.put("cy", trainee(2, 2))
    state.recruits.put("bo", trainee(3, bo_leaves))
  })

  expect (bo_leaves == 3) == is_allowed(state => {
    state.recruits.put("ann", trainee(2, 2))
    state.recruits.put("bo", trainee(1, bo_leaves))
  })
}
