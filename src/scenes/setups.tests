// Starting points that the scenes of several subjects share.
import json
import server/scenarios { day, move_clock }
import ../steps { Step, ValidDays }
import ../main { with_server }
import ./client {
  define, desk, every_day, give_list, hire, let_a_day_pass, notices, open, plan_of, set_places,
}

// Two embassies that both keep the passport. Each step has one place a day.
pub fn set_up_visas() {
  define("photo", `{"result_days":1,"valid_days":12}`)
  define("transit", `{"needs":["photo"],"result_days":3,"passport":"kept"}`)
  define("entry", `{"needs":["photo"],"result_days":5,"passport":"kept"}`)
  for step in ["photo", "transit", "entry"] { open(step, every_day()) }
}

// Ann has her medical on the 2nd, and leaves on the 4th. The only other place is on April 1.
pub fn hire_for_medical() -> Text {
  define("photo", `{"result_days":0}`)
  define("medical", `{"result_days":2,"valid_days":10}`)
  open("medical", [2, 32])
  ann = hire("Ann", ["medical"])
  expect plan_of(ann) == "medical 2 => 4"
  ann
}

// Ann has the training on the 2nd, but can't leave until her check is back on the 12th.
pub fn hire_with_slack(other_training_day: Int) -> Text {
  define("training", `{"result_days":1}`)
  define("check", `{"result_days":10}`)
  open("training", [2, other_training_day])
  open("check", [2])
  hire("Ann", ["training", "check"])
}

pub const four_day_course = `{"result_days":4,"attend_days":4}`

// Ann requires a course with these terms, which starts on the 2nd, and two short steps.
pub fn hire_for_course(course: Str) -> Text {
  define("course", course)
  define("photo", `{"result_days":0}`)
  define("medical", `{"result_days":2}`)
  open("course", [2, 9])
  open("photo", [3, 6])
  open("medical", [4, 6])
  hire("Ann", ["course", "photo", "medical"])
}

// Ann has her photo on the 2nd, and could only move it to the 5th. Returns her path.
pub fn hire_with_slow_course(attend_days: Int, days_off: List<(Int, Int)> = []) -> Text {
  define("photo", `{"result_days":0}`)
  define("course", json.object().put("result_days", 10).put("attend_days", attend_days).finish())
  open("photo", [2, 5])
  open("course", [3])
  hire("Ann", ["photo", "course"], days_off: days_off)
}

// Amina is due to hand her passport to Chad on the 4th. Sudan has places too, but she doesn't
// require it.
pub fn hire_for_one_of_two_embassies() -> Text {
  define("photo", `{"result_days":1}`)
  define("chad", `{"needs":["photo"],"result_days":10,"passport":"kept"}`)
  define("sudan", `{"needs":["photo"],"result_days":5,"passport":"kept"}`)
  open("photo", [2, 9])
  open("chad", [4])
  open("sudan", [5, 15])
  amina = hire("Amina", ["chad"])
  expect plan_of(amina) == "photo 2, chad 4 => 14"
  amina
}

// On the 4th Ann has her permit, and a certificate that lasts through the 6th. Her list then
// becomes a medical. The permit never expires, unless it has `valid_days`.
pub fn hire_and_drop_permit(
  valid_days: ValidDays? = none,
  cert_open_on: List<Int> = [2, 10],
) -> Text {
  define("cert", `{"result_days":0,"valid_days":5}`)
  define("permit", json.encode(Step { needs: ["cert"], result_days: 1, valid_days }))
  define("medical", `{"result_days":2}`)
  open("cert", cert_open_on)
  open("permit", [3])
  open("medical", [11])
  ann = hire("Ann", ["permit"])
  expect plan_of(ann) == "cert 2, permit 3 => 4"
  move_clock(day * 3)
  expect give_list(ann, ["medical"]).json_at("changes.0.booked")
    == `[{"step":"medical","on":"2027-03-11"}]`
  expect plan_of(ann) == "cert 2, permit 3, medical 11 => 13"
  ann
}

// It's the 3rd, and Chad has Ann's passport from the 2nd until the 12th.
pub fn hire_and_hand_in_passport() -> Text {
  define("chad", `{"result_days":10,"passport":"kept"}`)
  define("medical", `{"result_days":1}`)
  open("chad", [2, 6])
  open("medical", [5])
  ann = hire("Ann", ["chad"])
  move_clock(day * 2)
  ann
}

// Hires them, and then makes the visa outlast their certificates. They wait until they've had
// those, on the 2nd, when the background job can book another. Returns their paths.
pub fn hire_and_stall(names: [Str]) -> List<Text> {
  define("cert", `{"result_days":0,"valid_days":10}`)
  define("visa", `{"needs":["cert"],"result_days":5,"passport":"kept"}`)
  _ = set_places("cert", [2, 13], names.size)
  _ = set_places("visa", [3], names.size)
  paths = names.map(name => hire(name, ["visa"]))
  for path in paths { expect plan_of(path) == "cert 2, visa 3 => 8" }

  edited = desk().put("/steps/visa", `{"needs":["cert"],"result_days":15,"passport":"kept"}`)
  expect edited.int_at("changes.size") == names.size
  for path in paths {
    expect plan_of(path) == "cert 2, visa 3 => would_expire cert"
  }

  expect notices().body == `{"notices":[],"next":null}`
  paths
}

// Only the job can make a notice, so this starts on the 2nd with some to spare.
pub fn with_notices(scene: fn()) {
  with_server(() => {
    _ = hire_and_stall(["Ann", "Bo", "Cy"])
    let_a_day_pass()
    scene()
  })
}
