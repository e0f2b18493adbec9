// The critical path, and the step that's blamed for a departure's date.
import json
import server/scenarios { day, move_clock }
import ../main { with_server }
import ./client {
  define, desk, every_day, give_days_off, hire, hold_up, open, path_of, plan_of, report, send_hire,
  set_places,
}
import ./setups { four_day_course, hire_for_course, hire_for_medical, set_up_visas }

with scenarios

test "the hold-up is the longest step on the way to departure, and not just the last" {
  with_server(() => {
    set_up_visas()
    define("briefing", `{"result_days":1,"needs":["transit","entry"]}`)
    open("briefing", every_day())
    ann = hire("Ann", ["briefing"])
    expect plan_of(ann) == "photo 2, transit 3, entry 6, briefing 11 => 12"
    expect hold_up(ann) == "entry result"
    expect desk().get(ann).int_at("critical_path.size") == 4

    move_clock(day * 4)
    _ = report(ann, "transit", 3, ready_on: 9)
    expect hold_up(ann) == "transit result"
    move_clock(day * 10)
    expect desk().get(ann).json_at("held_up_by") == "null"
  })
}

test "a slow result isn't blamed if the next step has no earlier place anyway" {
  with_server(() => {
    define("check", `{"result_days":20}`)
    define("training", `{"result_days":1,"needs":["check"]}`)
    open("check", [2])
    open("training", [25])
    ann = hire("Ann", ["training"])
    expect hold_up(ann) == "training appointment"
    expect desk().get(ann).json_at("critical_path")
      == `[{"step":"training","waiting_days":23,"result_days":1}]`
    open("training", [10])
    expect hold_up(ann) == "check result"
  })
}

test "a step that's put off only so that its document lasts isn't blamed" {
  with_server(() => {
    define("check", `{"result_days":4}`)
    define("medical", `{"result_days":0,"valid_days":3}`)
    define("visa", `{"needs":["check","medical"],"result_days":2}`)
    for step in ["check", "medical"] { open(step, every_day()) }
    open("visa", [3, 20])
    ann = hire("Ann", ["visa"])
    expect plan_of(ann) == "check 2, medical 20, visa 20 => 22"
    expect hold_up(ann) == "visa appointment"
  })
}

test "nor is it blamed when another document's expiry is what delays the departure" {
  with_server(() => {
    define("check", `{"result_days":8}`)
    define("medical", `{"result_days":0,"valid_days":8}`)
    define("swab", `{"result_days":0,"valid_days":3}`)
    define("visa", `{"needs":["medical","swab"],"result_days":2}`)
    for step in ["check", "swab"] { open(step, every_day()) }
    open("visa", [3, 8, 25])
    open("medical", [2, 20])
    ann = hire("Ann", ["check", "visa"])
    expect plan_of(ann) == "check 2, medical 20, swab 25, visa 25 => 27"
    expect hold_up(ann) == "medical appointment"
  })
}

test "no step is blamed if the recruit isn't free any sooner" {
  with_server(() => {
    define("photo", `{"result_days":0}`)
    open("photo", [9])
    ann = desk()
      .post("/recruits", `{"name":"Ann","requires":["photo"],"available_from":"2027-03-09"}`)
    expect ann.json_at("held_up_by") == `{"step":null,"reason":"not_available"}`
  })
}

test "an appointment that waits for a course comes after the days attended" {
  result_days = each(4, 5)
  with_server(() => {
    course = json.object().put("result_days", result_days).put("attend_days", 4).finish()
    expect desk().get(hire_for_course(course)).json_at("critical_path")
      == `[{"step":"course","waiting_days":0,"result_days":4},`
        + `{"step":"medical","waiting_days":0,"result_days":2}]`
  })
}

test "a course isn't blamed unless it's in the way of a place" {
  with_server(() => {
    define("course", four_day_course)
    define("check", `{"result_days":3}`)
    define("visa", `{"needs":["check"],"result_days":1}`)
    for (step, on) in [("check", 2), ("course", 6), ("visa", 3), ("visa", 10)] { open(step, [on]) }

    ann = hire("Ann", ["course", "visa"])
    expect desk().get(ann).text_at("critical_path.0.step") == "check"
    open("visa", [9])
    expect desk().get(ann).text_at("critical_path.0.step") == "course"
  })
}

test "days off are blamed only if no result comes as late as the departure" {
  with_server(() => {
    ann = hire_for_medical()
    expect give_days_off(ann, [(3, 3)]).text_at("held_up_by.step") == "medical"
    expect give_days_off(ann, [(6, 7), (4, 5)]).text_at("held_up_by.reason") == "not_available"
    expect plan_of(ann) == "medical 2 => 8"

    // The plan stays, but it now waits for nothing.
    expect give_days_off(ann, [(7, 7)]).json_at("held_up_by") == "null"
  })
}

test "a step that's put off only to outlast days off isn't blamed" {
  with_server(() => {
    define("check", `{"result_days":4}`)
    define("swab", `{"result_days":0,"valid_days":2}`)
    for step in ["check", "swab"] { open(step, every_day()) }

    ann = send_hire("Ann", ["check", "swab"], days_off: [(6, 9)])
    expect plan_of(path_of(ann)) == "check 2, swab 10 => 10"
    expect ann.text_at("held_up_by.reason") == "not_available"
  })
}

test "a result that's due on departure day is still blamed once an earlier place opens" {
  // The second wouldn't last from the earlier place.
  medical = each(`{"result_days":5}`, `{"result_days":5,"valid_days":2}`)
  with_server(() => {
    define("medical", medical)
    open("medical", [9])
    ann = hire("Ann", ["medical"], days_off: [(11, 13)])
    expect plan_of(ann) == "medical 9 => 14" and hold_up(ann) == "medical appointment"
    record = desk().get(ann)
    expect record.json_at("critical_path")
      == `[{"step":"medical","waiting_days":7,"result_days":5}]`
    expect set_places("medical", [7], 1).json_at("changes") == "[]"
    expect desk().get(ann).body == record.body
  })
}
