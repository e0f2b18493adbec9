// What becomes of the steps that a new list drops.
import server/scenarios { day, kill, move_clock, start }
import ../main { with_server }
import ./client {
  add_document, define, desk, document, give_days_off, give_list, hire, hold_up, is_refused, march,
  open, plan_of, report,
}
import ./setups {
  hire_and_drop_permit, hire_and_hand_in_passport, hire_for_course, hire_for_one_of_two_embassies,
  set_up_visas,
}

with scenarios

test "a dropped step's place goes to someone who's waiting" {
  with_server(() => {
    define("medical", `{"result_days":2}`)
    define("photo", `{"result_days":0}`)
    open("medical", [2])
    open("photo", [3])
    (amina, ben) = (hire("Amina", ["medical", "photo"]), hire("Ben", ["medical"]))
    expect plan_of(amina) == "medical 2, photo 3 => 4" and plan_of(ben) == " => no_place medical"
    changed = give_list(amina, ["photo"])
    expect plan_of(amina) == "photo 3 => 3" and plan_of(ben) == "medical 2 => 4"
    expect [0, 1].map(i => changed.text_at("changes.{i}.name")) == ["Amina", "Ben"]
  })
}

test "a visit that only waits for a dropped step's result is taken off the record" {
  is_confirmed = each(false, true)
  with_server(() => {
    define("police", `{"result_days":20}`)
    define("medical", `{"result_days":2}`)
    open("police", [2])
    open("medical", [5])
    ann = hire("Ann", ["police", "medical"])
    expect plan_of(ann) == "police 2, medical 5 => 22"
    move_clock(day * 3)
    if is_confirmed {
      expect report(ann, "police", 2, ready_on: 26).status() == 200
    }

    changed = give_list(ann, ["medical"])
    expect plan_of(ann) == "medical 5 => 7"
    expect changed.int_at("changes.0.canceled.size") == if is_confirmed { 0 } else { 1 }
  })
}

test "a dropped step's document may expire, and counts again if the step comes back" {
  with_server(() => {
    ann = hire_and_drop_permit()
    back = give_list(ann, ["permit"])
    expect back.json_at("changes.0.canceled") == `[{"step":"medical","on":"2027-03-11"}]`
    expect back.json_at("changes.0.booked") == "[]"
    expect plan_of(ann) == "cert 2, permit 3 => 4"
  })
}

test "a passport that's at a dropped step's embassy is still away" {
  today = each(4, 6)
  with_server(() => {
    amina = hire_for_one_of_two_embassies()
    open("sudan", [8])
    move_clock(day * (today - 1))
    _ = give_list(amina, ["sudan"])
    expect plan_of(amina) == "photo 2, chad 4, sudan 15 => 20"
    _ = give_list(amina, ["photo"])
    expect plan_of(amina) == "photo 2, chad 4 => 14" and hold_up(amina) == "chad result"
    _ = report(amina, "chad", 4, ready_on: 7, valid_until: 6)
    expect plan_of(amina) == "photo 2, chad 4 => 7"
  })
}

test "a passport that's fetched from a dropped step's embassy isn't taken for a visa" {
  with_server(() => {
    ann = hire_and_hand_in_passport()
    _ = give_list(ann, ["medical"])
    expect plan_of(ann) == "chad 2, medical 5 => 12"
    record = desk().get(ann).body
    refused = report(ann, "chad", 2, ready_on: 3)
    expect is_refused(refused, 409, "expiry_needed")
    expect refused.text_at("message")
      == "give the visa's expiry as valid_until, or a day before ready_on if none was issued"
    expect desk().get(ann).body == record

    expect report(ann, "chad", 2, ready_on: 3, valid_until: 2).text_at("departure") == march(6)
    back = give_list(ann, ["chad"])
    expect back.json_at("changes.0.canceled") == `[{"step":"medical","on":"2027-03-05"}]`
    expect plan_of(ann) == "chad 2, chad 6 => 16"
  })
}

test "a dropped step's visa can come late, or early with its expiry" {
  with_server(() => {
    ann = hire_and_hand_in_passport()
    _ = give_list(ann, ["medical"])
    expect report(ann, "chad", 2, ready_on: 14).text_at("departure") == march(14)
    expect report(ann, "chad", 2, ready_on: 3, valid_until: 91).text_at("departure") == march(6)
    expect give_list(ann, ["chad"]).json_at("changes.0.booked") == "[]"
    expect plan_of(ann) == "chad 2 => 3"
  })
}

test "a dropped step's visa needs no expiry once the passport was due back" {
  with_server(() => {
    define("chad", `{"result_days":10,"passport":"kept"}`)
    define("medical", `{"result_days":1}`)
    open("chad", [2])
    open("medical", [15])
    ann = hire("Ann", ["chad"])
    move_clock(day * 2)
    expect give_list(ann, ["medical"]).text_at("departure") == march(16)
    move_clock(day * 8)
    expect is_refused(report(ann, "chad", 2, ready_on: 10), 409, "expiry_needed")
    move_clock(day)
    taken = report(ann, "chad", 2, ready_on: 10)
    expect taken.status() == 200 and taken.json_at("changes") == "[]"
    expect plan_of(ann) == "chad 2, medical 15 => 16"
  })
}

test "a required visa can come early with no expiry" {
  with_server(() => {
    ann = hire_and_hand_in_passport()
    expect report(ann, "chad", 2, ready_on: 3).text_at("departure") == march(3)
  })
}

test "a dropped course that's under way keeps its days, but its result isn't awaited" {
  with_server(() => {
    ann = hire_for_course(`{"result_days":20,"attend_days":4}`)
    move_clock(day)
    _ = give_list(ann, ["photo", "medical"])
    expect plan_of(ann) == "course 2-5, photo 6, medical 6 => 8"
    _ = add_document(ann, document("photo", 1))
    expect give_list(ann, ["photo"]).json_at("critical_path")
      == `[{"step":"course","waiting_days":0,"result_days":4}]`
    expect give_days_off(ann, [(6, 6)]).text_at("held_up_by.reason") == "not_available"
    expect plan_of(ann) == "photo 1, course 2-5 => 7"
    _ = give_list(ann, ["course"])
    expect plan_of(ann) == "photo 1, course 2-5 => 22"
  })
}

test "a step stays dropped through a restart, another list and a late result" {
  with_server(() => {
    ann = hire_and_drop_permit()
    kill()
    start([])
    define("photo", `{"result_days":0}`)
    open("photo", [12])
    _ = give_list(ann, ["medical", "photo"])
    expect report(ann, "permit", 3, ready_on: 25).json_at("changes") == "[]"
    expect plan_of(ann) == "cert 2, permit 3, medical 11, photo 12 => 13"
    _ = give_list(ann, ["medical", "permit"])
    expect plan_of(ann) == "cert 2, permit 3, medical 11 => would_expire cert"
  })
}

test "a result that no list called for isn't dropped" {
  with_server(() => {
    set_up_visas()
    define("check", `{"result_days":20}`)
    ann = hire("Ann", ["photo"], [document("check", 20)])
    expect give_list(ann, ["transit"]).text_at("departure") == march(20)
  })
}

test "a dropped step can be removed, and defined and required again" {
  with_server(() => {
    define("chad", `{"result_days":10,"passport":"kept"}`)
    define("medical", `{"result_days":1}`)
    open("chad", [3])
    open("medical", [2])
    ann = hire("Ann", ["chad"])
    expect give_list(ann, ["medical"]).text_at("departure") == march(3)
    expect desk().delete("/steps/chad").status() == 204
    kill()
    start([])
    define("chad", `{"result_days":4,"passport":"kept"}`)
    open("chad", [4])
    expect plan_of(ann) == "medical 2 => 3"
    expect give_list(ann, ["medical", "chad"]).json_at("changes.0.canceled") == "[]"
    expect plan_of(ann) == "medical 2, chad 4 => 8"
  })
}
