// Rebooking those whose plans break when a day loses places or a step is edited.
import server/scenarios { day, move_clock }
import ../main { with_server }
import ./client { define, desk, hire, open, plan_of, set_places }
import ./setups { set_up_visas }

with scenarios

// Everyone has a photo on the 2nd, and only the 4th has another.
fn set_up_photo_and_visa(photos_on_4th: Int, visa_days: [Int]) {
  define("photo", `{"result_days":1}`)
  define("visa", `{"needs":["photo"],"result_days":1}`)
  _ = set_places("photo", [2], 9)
  _ = set_places("photo", [4], photos_on_4th)
  open("visa", visa_days)
}

test "when a day loses places, the latest hired are rebooked" {
  with_server(() => {
    define("training", `{"result_days":0}`)
    _ = set_places("training", [2, 6], 2)
    (ann, bo) = (hire("Ann", ["training"]), hire("Bo", ["training"]))
    open("training", [2])
    expect plan_of(ann) == "training 2 => 2" and plan_of(bo) == "training 6 => 6"
    expect set_places("training", [2, 6], 0).int_at("changes.size") == 2
    expect plan_of(ann) == " => no_place training"
  })
}

test "when a day loses places, one who's waiting gives theirs up before a later hire does" {
  with_server(() => {
    for step in ["medical", "visa"] { define(step, `{"result_days":1}`) }

    _ = set_places("medical", [2], 2)
    open("medical", [6])
    open("visa", [4])
    (amina, ben) = (hire("Amina", ["medical", "visa"]), hire("Ben", ["medical"]))
    _ = set_places("visa", [4], 0)
    expect plan_of(amina) == "medical 2 => no_place visa" and plan_of(ben) == "medical 2 => 3"
    cut = set_places("medical", [2], 1)
    expect cut.int_at("changes.size") == 1 and cut.text_at("changes.0.name") == "Amina"
    expect plan_of(amina) == " => no_place visa" and plan_of(ben) == "medical 2 => 3"
  })
}

test "a closure doesn't hand one recruit's later appointment to another" {
  with_server(() => {
    define("photo", `{"result_days":1}`)
    define("visa", `{"needs":["photo"],"result_days":2}`)
    _ = set_places("photo", [2, 3], 2)
    open("visa", [20])
    ann = hire("Ann", ["visa"])
    open("visa", [10])
    bo = hire("Bo", ["visa"])
    _ = set_places("photo", [2], 0)
    expect plan_of(bo) == "photo 3, visa 10 => 12"
    expect plan_of(ann) == "photo 3, visa 20 => 22"
  })
}

test "whoever a closure rebooks can have a place that it frees" {
  with_server(() => {
    set_up_photo_and_visa(1, [3, 5, 30])
    (amina, ben) = (hire("Amina", ["visa"]), hire("Ben", ["visa"]))
    closed = set_places("photo", [2], 0)
    expect plan_of(amina) == "photo 4, visa 5 => 6" and plan_of(ben) == " => no_place photo"
    expect closed.int_at("changes.size") == 2
    expect [0, 1].map(i => closed.text_at("changes.{i}.name")) == ["Amina", "Ben"]
  })
}

test "whoever an edit rebooks can have a place that it frees" {
  with_server(() => {
    define("photo", `{"result_days":1}`)
    define("visa", `{"result_days":1}`)
    open("photo", [4])
    open("visa", [3, 5, 30])
    (amina, ben) = (hire("Amina", ["visa"]), hire("Ben", ["visa"]))
    define("visa", `{"needs":["photo"],"result_days":1}`)
    expect plan_of(amina) == "photo 4, visa 5 => 6" and plan_of(ben) == " => no_place photo"
  })
}

test "the earliest hire gets the only photo, if a closure frees the visa that they need" {
  with_server(() => {
    set_up_photo_and_visa(1, [3, 9])
    (amina, ben) = (hire("Amina", ["visa"]), hire("Ben", ["visa"]))
    open("visa", [5])
    chen = hire("Chen", ["visa"])
    _ = set_places("photo", [2], 0)
    expect plan_of(amina) == "photo 4, visa 5 => 6"
    expect plan_of(ben) == " => no_place photo" and plan_of(chen) == " => no_place photo"
  })
}

test "a recruit who's waiting and one who's rebooked get a place in order of hiring" {
  is_first_waiting = each(false, true)
  with_server(() => {
    define("photo", `{"result_days":0}`)
    open("photo", [2])
    days_off: List<(Int, Int)> = if is_first_waiting { [(2, 2)] } else { [] }
    first = hire("Amina", ["photo"], days_off: days_off)
    second = hire("Ben", ["photo"])
    moved = `{"slots":[{"on":"2027-03-02","places":0},{"on":"2027-03-06","places":1}]}`
    _ = desk().put("/steps/photo/slots", moved)
    expect plan_of(first) == "photo 6 => 6" and plan_of(second) == " => no_place photo"
  })
}

test "editing a step changes its upcoming appointments, and not its past ones" {
  with_server(() => {
    set_up_visas()
    (ann, bo) = (hire("Ann", ["transit", "entry"]), hire("Bo", ["transit", "entry"]))
    move_clock(day * 2)
    define("transit", `{"needs":["photo"],"result_days":4,"passport":"kept"}`)
    expect plan_of(ann) == "photo 2, transit 3, entry 6 => 11"
    expect plan_of(bo) == "photo 3, transit 4, entry 8 => 13"
  })
}
