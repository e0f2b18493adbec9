// Recruits who have no plan, and who gets a place that comes free.
import server/scenarios { becomes_true, day, move_clock }
import ../main { with_server }
import ./client { define, desk, hire, open, plan_of, rebook, report, set_places }

with scenarios

test "places that are opened or freed go to those who are waiting, in order of hiring" {
  with_server(() => {
    define("training", `{"result_days":0}`)
    [ann, bo, cy] = ["Ann", "Bo", "Cy"].map(name => hire(name, ["training"])) else panic("three")
    expect set_places("training", [5], 1).text_at("changes.0.name") == "Ann"
    expect plan_of(ann) == "training 5 => 5" and plan_of(bo) == " => no_place training"

    expect desk().delete(ann).text_at("changes.0.name") == "Bo"
    expect desk().get(ann).status() == 404 and desk().delete(ann).status() == 404
    expect plan_of(bo) == "training 5 => 5" and plan_of(cy) == " => no_place training"
  })
}

test "a place that one waiting recruit frees goes to the earliest hire who can use it" {
  with_server(() => {
    define("medical", `{"result_days":2,"valid_days":5}`)
    define("photo", `{"result_days":0}`)
    define("visa", `{"result_days":1}`)
    open("medical", [2])
    open("visa", [4])
    amina = hire("Amina", ["medical", "photo"], days_off: [(11, 11)])
    ben = hire("Ben", ["medical", "visa"])
    open("photo", [3])
    _ = set_places("visa", [4], 0)
    open("visa", [13])
    expect plan_of(ben) == "medical 2 => would_expire medical"
    chen = hire("Chen", ["medical"])
    open("medical", [11])
    expect plan_of(ben) == "medical 11, visa 13 => 14"
    expect plan_of(amina) == "medical 2, photo 3 => 4" and plan_of(chen) == " => no_place medical"
  })
}

test "a recruit who can't be rebooked keeps the appointments that still work" {
  with_server(() => {
    define("photo", `{"result_days":1}`)
    define("visa", `{"needs":["photo"],"result_days":2}`)
    define("training", `{"result_days":0}`)
    _ = set_places("photo", [2, 3], 1)
    open("visa", [4])
    open("training", [9])
    (ann, bo) = (hire("Ann", ["visa", "training"]), hire("Bo", ["visa"]))
    move_clock(day)
    _ = report(ann, "photo", 2, ready_on: 6)
    expect plan_of(ann) == "photo 2, training 9 => no_place visa"
    expect plan_of(bo) == "photo 3, visa 4 => 6"

    open("visa", [7])
    expect plan_of(ann) == "photo 2, visa 7, training 9 => 9"
  })
}

test "a waiting recruit is tried again once an appointment has taken place" {
  with_server(() => {
    define("medical", `{"result_days":0,"valid_days":5}`)
    define("visa", `{"needs":["medical"],"result_days":2}`)
    open("medical", [3, 10])
    open("visa", [4])
    ann = hire("Ann", ["visa"])
    define("visa", `{"needs":["medical"],"result_days":8}`)
    expect plan_of(ann) == "medical 3, visa 4 => would_expire medical"

    // Nobody asks, so this is the background job's doing.
    move_clock(day * 2)
    expect becomes_true(1m, () => plan_of(ann) == "medical 3, visa 4, medical 10 => 12")
  })
}

test "two who are waiting keep their appointments, even if they block each other" {
  with_server(() => {
    for step in ["medical", "visa"] { define(step, `{"result_days":1}`) }

    open("medical", [2, 3])
    open("visa", [4, 5])
    (amina, ben) = (hire("Amina", ["medical", "visa"]), hire("Ben", ["medical", "visa"]))
    _ = set_places("medical", [2], 0)
    _ = set_places("visa", [5], 0)
    for recruit in [amina, ben] { expect rebook(recruit).json_at("changes") == "[]" }

    expect plan_of(amina) == "visa 4 => no_place medical"
    expect plan_of(ben) == "medical 3 => no_place visa"
    removed = desk().delete(ben)
    expect removed.int_at("changes.size") == 1 and removed.text_at("changes.0.name") == "Amina"
    expect plan_of(amina) == "medical 3, visa 4 => 5"
  })
}
