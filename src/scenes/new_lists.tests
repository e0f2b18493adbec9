// Replacing the list of steps that a recruit requires.
import json
import server/scenarios { anonymous, day, kill, move_clock, start }
import ../main { with_server }
import ./client {
  define, desk, give_list, hire, is_refused, list_body, march, open, plan_of, set_places,
}
import ./setups { hire_for_medical, hire_for_one_of_two_embassies, hire_with_slack }

with scenarios

test "a new list cancels a dropped step, and keeps an appointment that's still needed" {
  with_server(() => {
    amina = hire_for_one_of_two_embassies()
    changed = give_list(amina, ["sudan"])
    expect changed.status() == 200 and changed.json_at("requires") == `["sudan"]`
    expect plan_of(amina) == "photo 2, sudan 5 => 10"
    expect changed.json_at("changes.0.canceled") == `[{"step":"chad","on":"2027-03-04"}]`
    expect changed.json_at("changes.0.booked") == `[{"step":"sudan","on":"2027-03-05"}]`
    expect desk().get("/steps/chad/slots").int_at("slots.0.booked") == 0
  })
}

test "a longer list keeps the appointments, and one of the same steps moves nothing" {
  with_server(() => {
    amina = hire_for_one_of_two_embassies()
    _ = give_list(amina, ["chad", "sudan"])
    expect plan_of(amina) == "photo 2, chad 4, sudan 15 => 20"
    open("sudan", [14])
    for requires in [["sudan", "chad"].list(), ["chad", "sudan", "chad"]] {
      same = give_list(amina, requires.map(step => Text(step)))
      expect same.status() == 200 and same.json_at("changes") == "[]"
      expect same.json_at("requires") == json.encode(requires)
      expect plan_of(amina) == "photo 2, chad 4, sudan 15 => 20"
    }
  })
}

test "a new list stands if it leaves the recruit waiting" {
  with_server(() => {
    define("medical", `{"result_days":2}`)
    define("photo", `{"result_days":0}`)
    open("medical", [2])
    ann = hire("Ann", ["medical"])
    expect plan_of(ann) == "medical 2 => 4"
    for requires in [list_body(["photo", "medical"]), list_body(["medical", "photo"])] {
      expect desk().put("{ann}/requires", requires).status() == 200
      expect plan_of(ann) == "medical 2 => no_place photo"
    }

    kill()
    start([])
    expect desk().get(ann).json_at("requires") == `["medical","photo"]`
    opened = set_places("photo", [3], 1)
    expect opened.json_at("changes.0.booked") == `[{"step":"photo","on":"2027-03-03"}]`
    expect opened.text_at("changes.0.departure") == march(4)
  })
}

test "a new list is checked as on hiring, and comes too late after the departure" {
  with_server(() => {
    ann = hire_for_medical()
    var record = desk().get(ann).body
    expect give_list(ann, []).status() == 400
    expect give_list(ann, List.filled(41, "photo")).status() == 400
    expect is_refused(give_list(ann, ["photo", "x-ray"]), 400, "unknown_step")
    expect give_list("/recruits/nobody", ["photo"]).status() == 404
    expect anonymous().put("{ann}/requires", list_body(["photo"])).status() == 401
    expect desk().get(ann).body == record

    move_clock(day * 4)
    record = desk().get(ann).body
    for step in ["medical", "photo"] {
      expect is_refused(give_list(ann, [step]), 409, "already_departed")
    }

    expect desk().get(ann).body == record
  })
}

test "a new list can take another's appointment" {
  with_server(() => {
    ann = hire_with_slack(11)
    bo = hire("Bo", ["check"])
    expect give_list(bo, ["training"]).int_at("changes.size") == 2
    expect plan_of(bo) == "training 2 => 3" and plan_of(ann) == "check 2, training 11 => 12"
  })
}
