// Days on which a recruit can neither attend nor depart.
import json
import server/scenarios { day, kill, move_clock, start }
import ../main { with_server }
import ./client {
  define, desk, give_days_off, hire, hold_up, is_refused, let_a_day_pass, march, open, plan_of,
  ranges, rebook, send_hire, set_places,
}
import ./setups {
  four_day_course, hire_for_course, hire_for_medical, hire_with_slack, hire_with_slow_course,
}

with scenarios

test "a course isn't booked over a day off, which survives a restart" {
  with_server(() => {
    define("course", four_day_course)
    open("course", [2])
    ann = hire("Ann", ["course"], days_off: [(4, 4)])
    expect plan_of(ann) == " => no_place course"
    kill()
    start([])
    expect desk().get(ann).json_at("days_off") == `[{"from":"2027-03-04","through":"2027-03-04"}]`
    expect set_places("course", [5], 1).text_at("changes.0.departure") == march(9)
    expect plan_of(ann) == "course 5-8 => 9"
    expect desk().get(hire("Bo", ["course"])).json_at("days_off") == "[]"
  })
}

test "nobody is moved onto a day off to make room" {
  with_server(() => {
    ann = hire_with_slow_course(2, days_off: [(5, 5)])
    expect plan_of(hire("Bo", ["photo"])) == "photo 5 => 5"
    expect plan_of(ann) == "photo 2, course 3-4 => 13"
  })
}

test "an edit, a closure and the background job all keep to days off" {
  with_server(() => {
    define("course", `{"result_days":4,"attend_days":2,"valid_days":30}`)
    open("course", [2, 5, 6, 8, 12])
    ann = hire("Ann", ["course"], days_off: [(5, 5), (11, 11), (16, 17)])
    expect plan_of(ann) == "course 2-3 => 6"
    define("course", four_day_course)
    expect plan_of(ann) == "course 6-9 => 10"
    _ = set_places("course", [6], 0)
    expect plan_of(ann) == "course 12-15 => 18"

    define("cert", `{"result_days":0,"valid_days":10}`)
    define("visa", `{"needs":["cert"],"result_days":5}`)
    open("cert", [2, 13, 14])
    open("visa", [3])
    bo = hire("Bo", ["visa"], days_off: [(13, 13), (18, 18)])
    define("visa", `{"needs":["cert"],"result_days":15}`)
    let_a_day_pass()
    expect plan_of(bo) == "cert 2, visa 3, cert 14 => 19"
  })
}

test "days off move a plan that they break, and freeing them moves nothing" {
  with_server(() => {
    define("visa", `{"result_days":5,"passport":"kept"}`)
    define("pcr", `{"result_days":1,"valid_days":3}`)
    open("visa", [2])
    open("pcr", [4, 7, 8, 9, 10, 11])
    ann = hire("Ann", ["visa", "pcr"])
    expect plan_of(ann) == "visa 2, pcr 4 => 7"
    away = give_days_off(ann, [(6, 9)])
    expect away.json_at("changes.0.booked") == `[{"step":"pcr","on":"2027-03-10"}]`
    expect plan_of(ann) == "visa 2, pcr 10 => 11" and hold_up(ann) == "pcr appointment"

    freed = give_days_off(ann, [])
    expect freed.status() == 200 and freed.json_at("changes") == "[]"
    expect freed.json_at("days_off") == "[]" and plan_of(ann) == "visa 2, pcr 10 => 11"
    _ = rebook(ann)
    expect plan_of(ann) == "visa 2, pcr 4 => 7"
  })
}

test "days off move a departure of today, but no past visit, and come too late after that" {
  with_server(() => {
    ann = hire_for_medical()
    move_clock(day * 3)
    expect give_days_off(ann, [(5, 2)]).status() == 400
    expect give_days_off(ann, [(2, 5)]).status() == 200
    expect plan_of(ann) == "medical 2 => 6"
    expect desk().get(ann).json_at("held_up_by") == `{"step":null,"reason":"not_available"}`
    move_clock(day * 3)
    expect is_refused(give_days_off(ann, []), 409, "already_departed")
    expect give_days_off("/recruits/nobody", []).status() == 404
  })
}

test "days off are kept as given, up to 50 ranges and 730 days ahead" {
  with_server(() => {
    ann = hire_for_medical()
    given = List.filled_by(50, i => (20 - i % 9, 21))
    expect give_days_off(ann, given).json_at("days_off") == json.encode(ranges(given))
    expect give_days_off(ann, given + [(9, 9)]).status() == 400
    expect send_hire("Bo", ["medical"], days_off: given + [(9, 9)]).status() == 400
    expect send_hire("Bo", ["medical"], days_off: [(9, 8)]).status() == 400
    expect desk().put("{ann}/days-off", "\{}").status() == 400

    longest = `{"days_off":[{"from":"0000-01-01","through":"2029-02-28"}]}`
    too_long = longest.replace("02-28", "03-01")
    expect is_refused(desk().put("{ann}/days-off", too_long), 400, "day_out_of_range")
    expect desk().put("{ann}/days-off", longest).status() == 200
    expect plan_of(ann) == " => no_place medical"

    // Someone who's waiting is tried again.
    expect give_days_off(ann, []).text_at("changes.0.departure") == march(4)
  })
}

test "a course that's under way stays when its days are given off" {
  with_server(() => {
    ann = hire_for_course(four_day_course)
    move_clock(day)
    expect give_days_off(ann, [(2, 5)]).json_at("changes") == "[]"
    open("photo", [7])
    _ = give_days_off(ann, [(2, 6)])
    expect plan_of(ann) == "course 2-5 => no_place medical"
  })
}

test "days off can take another's appointment, or hand one to someone who's waiting" {
  with_server(() => {
    ann = hire_with_slack(11)
    _ = give_days_off(ann, [(4, 4)])
    open("training", [4])
    bo = hire("Bo", ["training"], days_off: [(2, 2)])
    expect plan_of(bo) == "training 4 => 5"
    cy = hire("Cy", ["training"], days_off: [(2, 2), (11, 11)])
    expect plan_of(cy) == " => no_place training"

    expect give_days_off(bo, [(4, 4)]).int_at("changes.size") == 3
    expect plan_of(bo) == "training 2 => 3" and plan_of(cy) == "training 4 => 5"
    expect plan_of(ann) == "check 2, training 11 => 12"
  })
}
