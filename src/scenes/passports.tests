// Reports that bear on where a passport is.
import server/scenarios { day, move_clock }
import ../main { with_server }
import ./client { define, desk, hire, is_refused, open, plan_of, report, report_missed }
import ./setups { set_up_visas }

with scenarios

// Ann is due to hand her passport to Chad on the 3rd, for ten days, and then to Sudan.
fn hire_for_both_embassies() -> Text {
  define("photo", `{"result_days":1}`)
  define("chad", `{"needs":["photo"],"result_days":10,"passport":"kept"}`)
  define("sudan", `{"result_days":5,"passport":"kept"}`)
  open("photo", [2, 5])
  open("chad", [3, 12])
  open("sudan", [7, 13])
  ann = hire("Ann", ["chad", "sudan"])
  expect plan_of(ann) == "photo 2, chad 3, sudan 13 => 18"
  ann
}

test "a report that comes after the fact cancels what couldn't have happened" {
  with_server(() => {
    set_up_visas()
    (ann, bo) = (hire("Ann", ["transit", "entry"]), hire("Bo", ["transit", "entry"]))
    move_clock(day * 6)
    _ = report(ann, "transit", 3, ready_on: 7)
    expect plan_of(ann) == "photo 2, transit 3, entry 8 => 13"

    // Once the second embassy is known to have had the passport, the first can't have had it too.
    expect report(bo, "entry", 7, ready_on: 12).int_at("changes.size") == 0
    expect is_refused(report(bo, "transit", 4, ready_on: 9), 409, "passport_elsewhere")
  })
}

test "a late or missed document is refused if it would free a passport that may be away" {
  today = each(3, 4, 12)
  with_server(() => {
    ann = hire_for_both_embassies()
    move_clock(day * (today - 1))
    record = desk().get(ann).body
    for reply in [report(ann, "photo", 2, ready_on: 5), report_missed(ann, "photo", 2)] {
      expect is_refused(reply, 409, "passport_may_be_away")
      expect reply.text_at("message")
        == "the passport may be away for chad of 2027-03-03, so confirm that visit or mark it as missed first"
    }

    expect desk().get(ann).body == record
  })
}

test "the late document is taken once the embassy visit is confirmed" {
  with_server(() => {
    ann = hire_for_both_embassies()
    move_clock(day * 3)
    expect report(ann, "chad", 3, ready_on: 13).status() == 200
    expect report(ann, "photo", 2, ready_on: 5).status() == 200
    expect plan_of(ann) == "photo 2, chad 3, sudan 13 => 18"
  })
}

test "the late document is taken once the embassy visit is marked as missed" {
  with_server(() => {
    ann = hire_for_both_embassies()
    move_clock(day * 3)
    expect report_missed(ann, "chad", 3).status() == 200
    expect plan_of(ann) == "photo 2, sudan 7, chad 12 => 22"
    late = report(ann, "photo", 2, ready_on: 5)
    expect late.status() == 200 and late.int_at("changes.size") == 0
  })
}

test "an embassy visit is still canceled if the passport was at another on its day" {
  with_server(() => {
    ann = hire_for_both_embassies()
    move_clock(day * 13)
    late = report(ann, "chad", 3, ready_on: 16)
    expect late.json_at("changes.0.canceled") == `[{"step":"sudan","on":"2027-03-13"}]`
    expect plan_of(ann) == "photo 2, chad 3 => no_place sudan"
  })
}

test "an embassy visit is still canceled if the passport is due back by today" {
  with_server(() => {
    ann = hire_for_both_embassies()
    move_clock(day * 12)
    late = report(ann, "photo", 2, ready_on: 5)
    expect late.json_at("changes.0.canceled") == `[{"step":"chad","on":"2027-03-03"}]`
    expect plan_of(ann) == "photo 2, sudan 13 => no_place chad"
  })
}

test "a late passport is refused too, if it costs the next embassy visit only a document" {
  with_server(() => {
    define("transit", `{"result_days":2,"passport":"kept"}`)
    define("check", `{"result_days":0,"passport":"shown"}`)
    define("entry", `{"needs":["check"],"result_days":9,"passport":"kept"}`)
    for (step, on) in [("transit", 2), ("check", 4), ("entry", 6)] { open(step, [on]) }

    ann = hire("Ann", ["transit", "entry"])
    move_clock(day * 7)
    expect is_refused(report(ann, "transit", 2, ready_on: 6), 409, "passport_may_be_away")

    // A day later, and the second embassy can't have had it.
    expect report(ann, "transit", 2, ready_on: 7).status() == 200
    expect plan_of(ann) == "transit 2 => no_place check"
  })
}
