// Documents that a recruit got elsewhere.
import server/scenarios { day, move_clock }
import ../main { with_server }
import ./client {
  add_document, define, desk, document, every_day, hire, is_refused, march, open, plan_of, report,
  send_hire,
}
import ./setups { hire_for_medical, set_up_visas }

with scenarios

test "a document that a recruit brings is used, and renewed if it won't last" {
  with_server(() => {
    set_up_visas()
    lasting = hire("Ann", ["entry"], [document("photo", 1)])
    expect plan_of(lasting) == "photo 1, entry 2 => 7"
    expiring = hire("Bo", ["transit"], [document("photo", -7)])
    expect plan_of(expiring) == "photo 2027-02-21, photo 2, transit 2 => 5"
    ready = hire("Cy", ["entry"], [document("entry", -423)])
    expect plan_of(ready) == "entry 2026-01-01 => 1"
  })
}

test "a renewal is put off while the result before it is still awaited" {
  with_server(() => {
    define("photo", `{"result_days":1,"valid_days":3}`)
    define("check", `{"result_days":8}`)
    for step in ["photo", "check"] { open(step, every_day()) }
    ann = hire("Ann", ["photo", "check"], [document("photo", 1)])
    expect plan_of(ann) == "photo 1, check 2, photo 7 => 10"
    _ = report(ann, "photo", 1, ready_on: 8)
    expect plan_of(ann) == "photo 1, check 2, photo 8 => 10"
  })
}

test "a recruit may come with their passport at one embassy, but not two" {
  with_server(() => {
    set_up_visas()
    away = document("transit", 6)
    expect plan_of(hire("Ann", ["entry"], [away])) == "transit 1, photo 2, entry 6 => 11"
    twice = send_hire("Bo", ["entry"], [away, document("entry", 9)])
    expect is_refused(twice, 409, "passport_elsewhere")
    expect is_refused(send_hire("Bo", ["entry"], [away, away]), 409, "already_recorded")
    expect is_refused(send_hire("Bo", ["entry"], [document("x-ray", 1)]), 400, "unknown_step")
  })
}

test "a document that turns up frees its appointment, unless it can't be true" {
  with_server(() => {
    set_up_visas()
    define("briefing", `{"result_days":0}`)
    open("briefing", [7])
    ann = hire("Ann", ["entry", "briefing"])
    move_clock(day * 3)
    expect add_document(ann, document("briefing", 1)).status() == 201
    expect plan_of(ann) == "briefing 1, photo 2, entry 3 => 8"
    elsewhere = add_document(ann, document("transit", 9))
    expect is_refused(elsewhere, 409, "passport_elsewhere")
  })
}

test "a recruit who has departed can only be given a document that was ready by then" {
  with_server(() => {
    ann = hire_for_medical()
    move_clock(day * 30)
    record = desk().get(ann).body
    for ready_on in [29, 5, 40] {
      late = add_document(ann, document("photo", ready_on))
      expect is_refused(late, 409, "already_departed")
    }

    expect desk().get(ann).body == record
    expect add_document(ann, document("photo", 4)).status() == 201
    expect plan_of(ann) == "medical 2, photo 4 => 4"
    expect desk().get(ann).text_at("status") == "departed"
    expect desk().get("/steps/medical/slots").json_at("slots")
      == `[{"on":"2027-04-01","places":1,"booked":0}]`
  })
}

test "a document that's recorded on departure day still puts the departure off" {
  with_server(() => {
    ann = hire_for_medical()
    move_clock(day * 3)
    added = add_document(ann, document("photo", 6))
    expect added.status() == 201
    expect added.text_at("status") == "scheduled" and added.text_at("departure") == march(6)
  })
}

test "a record with 80 visits takes no more documents" {
  with_server(() => {
    define("photo", `{"result_days":0}`)
    photos = List.filled_by(80, i => document("photo", i - 79))
    ann = hire("Ann", ["photo"], photos)
    record = desk().get(ann)
    expect record.text_at("departure") == march(1) and record.int_at("visits.size") == 80
    another = add_document(ann, document("photo", 1))
    expect is_refused(another, 409, "too_many_visits")
    expect desk().get(ann).body == record.body
  })
}
