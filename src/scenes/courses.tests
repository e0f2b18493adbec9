// Steps that take several whole days to attend.
import json
import server/scenarios { day, move_clock }
import ../main { with_server }
import ./client {
  add_document, define, desk, document, hire, march, open, plan_of, rebook, report, report_missed,
  set_places,
}
import ./setups { four_day_course, hire_for_course, hire_with_slow_course }

with scenarios

test "nothing else is booked during a course, which uses one place" {
  with_server(() => {
    ann = hire_for_course(four_day_course)
    expect plan_of(ann) == "course 2-5, photo 6, medical 6 => 8"
    expect desk().get("/steps/course/slots").int_at("slots.0.booked") == 1
  })
}

test "making a step a course moves the appointments that fall in it" {
  with_server(() => {
    ann = hire_for_course(`{"result_days":4}`)
    expect plan_of(ann) == "course 2, photo 3, medical 4 => 6"
    edited = desk().put("/steps/course", four_day_course)
    expect edited.json_at("changes.0.canceled")
      == `[{"step":"photo","on":"2027-03-03"},{"step":"medical","on":"2027-03-04"}]`
    expect edited.json_at("changes.0.booked")
      == `[{"step":"photo","on":"2027-03-06"},{"step":"medical","on":"2027-03-06"}]`
    expect edited.text_at("changes.0.departure") == march(8)
  })
}

test "a course that's over early frees its days, and a later report doesn't take them back" {
  with_server(() => {
    ann = hire_for_course(four_day_course)
    move_clock(day)
    expect rebook(ann).int_at("changes.size") == 0
    _ = report(ann, "course", 2, ready_on: 4)
    expect plan_of(ann) == "course 2-3, medical 4, photo 6 => 6"
    _ = report(ann, "course", 2, ready_on: 10)
    expect plan_of(ann) == "course 2-3, medical 4, photo 6 => 10"
  })
}

test "a course that's missed frees its days" {
  with_server(() => {
    ann = hire_for_course(four_day_course)
    move_clock(day)
    open("course", [5])
    _ = report_missed(ann, "course", 2)
    expect plan_of(ann) == "photo 3, medical 4, course 5-8 => 9"
  })
}

test "a document got elsewhere takes up no days, and can be recorded during a course" {
  with_server(() => {
    ann = hire_for_course(four_day_course)
    move_clock(day)
    expect add_document(ann, document("photo", 2)).status() == 201
    expect plan_of(ann) == "course 2-5, photo 2, medical 6 => 8"
    bo = hire("Bo", ["course", "photo"], [document("course", 9)])
    expect plan_of(bo) == "course 2, photo 3 => 9"
  })
}

test "a course needs the passport only on its first day, and only if it's shown" {
  passport = each("not_needed", "shown")
  with_server(() => {
    course = json.object().put("result_days", 4).put("attend_days", 4).put("passport", passport)
    define("course", course.finish())
    define("visa", `{"result_days":10,"passport":"kept"}`)
    open("course", [2, 4])
    open("visa", [3, 7])
    expect plan_of(hire("Ann", ["course", "visa"]))
      == if passport == "shown" { "course 2-5, visa 7 => 17" } else { "visa 3, course 4-7 => 13" }
  })
}

test "a recruit whose course leaves another step no day waits, and keeps the course" {
  with_server(() => {
    ann = hire_for_course(`{"result_days":4}`)
    for (step, on) in [("course", 9), ("photo", 6)] { _ = set_places(step, [on], 0) }

    define("course", four_day_course)
    expect plan_of(ann) == "course 2-5 => no_place photo"
  })
}

test "nobody is moved into their course to make room" {
  attend_days = each(2, 3)
  with_server(() => {
    ann = hire_with_slow_course(attend_days)
    bo = hire("Bo", ["photo"])
    if attend_days == 2 {
      expect plan_of(ann) == "course 3-4, photo 5 => 13" and plan_of(bo) == "photo 2 => 2"
    } else {
      expect plan_of(ann) == "photo 2, course 3-5 => 13" and plan_of(bo) == "photo 5 => 5"
    }
  })
}

test "a course's length is edited until it begins, and after that only a result shortens it" {
  with_server(() => {
    define("course", `{"result_days":4,"attend_days":2}`)
    open("course", [2, 3])
    (ann, bo) = (hire("Ann", ["course"]), hire("Bo", ["course"]))
    move_clock(day)
    define("course", four_day_course)
    expect desk().get("/steps").int_at("steps.course.attend_days") == 4
    expect plan_of(ann) == "course 2-3 => 6" and plan_of(bo) == "course 3-6 => 7"

    move_clock(day)
    for (ready_on, ends_on) in [(9, 6), (6, 5), (9, 5), (3, 3), (9, 3)] {
      expect report(bo, "course", 3, ready_on).text_at("visits.0.ends_on") == march(ends_on)
    }
  })
}

test "an edit that only changes a booked course's length isn't listed in changes" {
  with_server(() => {
    define("course", `{"result_days":10,"attend_days":2}`)
    open("course", [2])
    ann = hire("Ann", ["course"])
    expect plan_of(ann) == "course 2-3 => 12"
    edited = desk().put("/steps/course", `{"result_days":10,"attend_days":8}`)
    expect edited.json_at("changes") == "[]" and plan_of(ann) == "course 2-9 => 12"
  })
}
