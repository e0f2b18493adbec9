// Taking one recruit's appointment for another.
import server/scenarios { day, move_clock }
import ../main { with_server }
import ./client { define, hire, march, open, path_of, plan_of, report, send_hire, set_places }
import ./setups { hire_with_slack }

with scenarios

test "an appointment is taken if its holder can still leave on the same day" {
  with_server(() => {
    ann = hire_with_slack(11)
    bo = send_hire("Bo", ["training"])
    expect plan_of(path_of(bo)) == "training 2 => 3"
    expect plan_of(ann) == "check 2, training 11 => 12"
    expect bo.text_at("changes.0.name") == "Ann"
      and bo.text_at("changes.0.booked.0.on") == march(11)
  })
}

test "an appointment isn't taken if its holder would leave even a day later" {
  with_server(() => {
    ann = hire_with_slack(12)
    expect plan_of(hire("Bo", ["training"])) == "training 12 => 13"
    expect plan_of(ann) == "training 2, check 2 => 12"
  })
}

test "an appointment isn't taken if that saves no time" {
  with_server(() => {
    ann = hire_with_slack(5)
    define("course", `{"result_days":6}`)
    open("course", [2])
    expect plan_of(hire("Bo", ["training", "course"])) == "course 2, training 5 => 8"
    expect plan_of(ann) == "training 2, check 2 => 12"
  })
}

test "a recruit whose document is late can swap places with one who has time" {
  with_server(() => {
    define("photo", `{"result_days":1}`)
    define("visa", `{"needs":["photo"],"result_days":2,"passport":"kept"}`)
    define("check", `{"result_days":20}`)
    for step in ["photo", "check"] { _ = set_places(step, [2], 2) }
    open("visa", [4, 8])
    (ann, bo) = (hire("Ann", ["visa"]), hire("Bo", ["visa", "check"]))
    move_clock(day)
    _ = report(ann, "photo", 2, ready_on: 6)
    expect plan_of(ann) == "photo 2, visa 8 => 10"
    expect plan_of(bo) == "photo 2, check 2, visa 4 => 22"
  })
}
