// Reports of a result that's late, early, refused or revoked, and of a visit that was missed.
import server/scenarios { day, move_clock }
import ../main { with_server }
import ./client {
  define, desk, document, hire, is_refused, march, open, plan_of, report, report_missed, set_places,
}
import ./setups { hire_for_medical, set_up_visas }

with scenarios

test "a late passport moves the next embassy, and a photo that would expire is retaken" {
  with_server(() => {
    set_up_visas()
    ann = hire("Ann", ["transit", "entry"])
    expect is_refused(report(ann, "transit", 3, ready_on: 8), 409, "still_to_come")

    move_clock(day * 4)
    expect report(ann, "transit", 4, ready_on: 8).status() == 404
    expect is_refused(report(ann, "transit", 3, ready_on: 2), 400, "ready_too_soon")
    late = report(ann, "transit", 3, ready_on: 8)
    expect plan_of(ann) == "photo 2, transit 3, entry 8 => 13"
    expect late.text_at("changes.0.departure_was") == march(11)
    expect late.json_at("changes.0.canceled") == `[{"step":"entry","on":"2027-03-06"}]`
    expect late.json_at("changes.0.booked") == `[{"step":"entry","on":"2027-03-08"}]`
    expect desk().get("/steps/entry/slots").int_at("slots.0.booked") == 0

    _ = report(ann, "transit", 3, ready_on: 10)
    expect plan_of(ann) == "photo 2, transit 3, photo 6, entry 10 => 15"
    _ = report(ann, "transit", 3, ready_on: 5)
    expect plan_of(ann) == "photo 2, transit 3, entry 6 => 11"
  })
}

test "a late result keeps its expiry unless it's given one, and an early one expires sooner" {
  with_server(() => {
    define("medical", `{"result_days":4,"valid_days":10}`)
    open("medical", [2])
    ann = hire("Ann", ["medical"])
    move_clock(day)
    expect report(ann, "medical", 2, ready_on: 9).text_at("visits.0.valid_until") == march(15)
    expect report(ann, "medical", 2, ready_on: 3).text_at("visits.0.valid_until") == march(12)
    expect report(ann, "medical", 2, ready_on: 20, valid_until: 25).text_at("departure")
      == march(20)
  })
}

test "a refused visa is applied for again once the passport is back" {
  with_server(() => {
    set_up_visas()
    ann = hire("Ann", ["transit"])
    move_clock(day * 3)
    _ = report(ann, "transit", 3, ready_on: 7, valid_until: 3)
    expect plan_of(ann) == "photo 2, transit 3, transit 7 => 10"
  })
}

test "a refusal stands when the passport comes back early" {
  with_server(() => {
    set_up_visas()
    ann = hire("Ann", ["transit"])
    move_clock(day * 3)
    _ = report(ann, "transit", 3, ready_on: 8, valid_until: 7)
    _ = report(ann, "transit", 3, ready_on: 6)
    expect plan_of(ann) == "photo 2, transit 3, transit 6 => 9"
  })
}

test "an early result lasts as long as its step said when it was applied for" {
  with_server(() => {
    define("medical", `{"result_days":8,"valid_days":5}`)
    open("medical", [2])
    ann = hire("Ann", ["medical"])
    move_clock(day)
    define("medical", `{"result_days":8,"valid_days":90}`)
    expect report(ann, "medical", 2, ready_on: 3).text_at("visits.0.valid_until") == march(7)
  })
}

test "a revoked visa is applied for again, and a stay at another embassy stands" {
  with_server(() => {
    define("chad", `{"result_days":2,"passport":"kept"}`)
    define("sudan", `{"result_days":10,"passport":"kept"}`)
    open("chad", [13])
    open("sudan", [2])
    ann = hire("Ann", ["chad", "sudan"], [document("chad", -9)])
    expect plan_of(ann) == "chad 2027-02-19, sudan 2 => 12"
    move_clock(day * 3)
    expect report(ann, "chad", -9, ready_on: -9, valid_until: 3).status() == 200
    expect plan_of(ann) == "chad 2027-02-19, sudan 2, chad 13 => 15"
  })
}

test "confirming a result that's on time can bring the departure forward" {
  with_server(() => {
    define("photo", `{"result_days":1}`)
    define("visa", `{"needs":["photo"],"result_days":2}`)
    open("photo", [2])
    open("visa", [21])
    ann = hire("Ann", ["visa"])
    expect set_places("visa", [3], 1).json_at("changes") == "[]"
    expect plan_of(ann) == "photo 2, visa 21 => 23"
    move_clock(day)
    expect report(ann, "photo", 2, ready_on: 3).status() == 200
    expect plan_of(ann) == "photo 2, visa 3 => 5"
  })
}

test "a missed appointment is booked again, along with what needed it" {
  with_server(() => {
    set_up_visas()
    define("briefing", `{"result_days":0}`)
    open("briefing", [5])
    ann = hire("Ann", ["entry", "briefing"])
    open("briefing", [3])
    move_clock(day)
    expect report_missed(ann, "photo", 2).status() == 200
    expect plan_of(ann) == "photo 3, entry 4, briefing 5 => 9"
  })
}

test "an appointment stays put if what it needs can be done again in time" {
  with_server(() => {
    set_up_visas()
    define("training", `{"needs":["photo"],"result_days":0}`)
    open("training", [7])
    ann = hire("Ann", ["entry", "training"])
    open("training", [5])
    move_clock(day)
    _ = report_missed(ann, "photo", 2)
    expect plan_of(ann) == "photo 3, entry 4, training 7 => 9"
  })
}

test "a departure that has passed stands, unless a result wasn't back in time" {
  with_server(() => {
    set_up_visas()
    ann = hire("Ann", ["entry"])
    move_clock(day * 9)
    expect report(ann, "entry", 3, ready_on: 7).text_at("departure") == march(8)
    expect report(ann, "entry", 3, ready_on: 12).text_at("departure") == march(12)
  })
}

test "a late or missed visit still shows that a recruit couldn't have left" {
  with_server(() => {
    ann = hire_for_medical()
    move_clock(day * 4)
    late = report(ann, "medical", 2, ready_on: 7)
    expect late.text_at("status") == "scheduled" and late.text_at("departure") == march(7)

    move_clock(day * 4)
    expect desk().get(ann).text_at("status") == "departed"
    expect report_missed(ann, "medical", 2).text_at("departure") == "2027-04-03"
  })
}
