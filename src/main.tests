// These tests run the real server on a simulated network, disk and clock. Each starts on Monday
// 2027-03-01.
import json { Json }
import tasks
import time
import server/access_test { Customer }
import server/request_search
import ./steps { Step, ValidDays }
import server/scenarios {
  Reply, TestClient, anonymous, as_user, becomes_true, day, kill, move_clock, power_loss, start,
  wait,
}

fn token_of(name: Str) -> Text { "{name}-0123456789abcdef" }

fn with_server(scene: fn()) {
  var pairs = ["desk:{token_of("desk")}"].list()
  for name in access_test.names { pairs.push("{name}:{token_of(name)}") }

  scenarios.run(main, settings: ["COORDINATOR_TOKENS={pairs.join(",")}"], scene)
}

fn coordinator(name: Str) -> TestClient {
  as_user(name).with_header("authorization", "Bearer {token_of(name)}")
}

fn desk() -> TestClient { coordinator("desk") }

fn define(step: Str, body: Str) { expect desk().put("/steps/{step}", body).status() == 200 }

// Tests give a day by its number in March 2027, which runs on past both ends. So 0 is February 28,
// and 32 is April 1.
fn march(n: Int) -> Text {
  date = time.Date { year: 2027, month: 3, day: 1 }.plus_days(n - 1) else panic("it's a date")
  date.text()
}

// Gives each of these days in March that many places.
fn slots_body(days: [Int], places: Int) -> Text {
  slots = days.map(n => json.object().put("on", march(n)).put("places", places).finish())
  `{"slots":[` + slots.join(",") + "]}"
}

fn set_places(step: Str, days: [Int], places: Int) -> Reply {
  desk().put("/steps/{step}/slots", slots_body(days, places))
}

fn open(step: Str, days: [Int]) { expect set_places(step, days, 1).status() == 200 }

fn is_refused(reply: Reply, status: Int, code: Str) -> Bool {
  reply.status() == status and reply.text_at("error") == code
}

test "a step is saved, and survives a crash" with scenarios {
  with_server(() => {
    define("photo", `{"result_days":1,"valid_days":180}`)
    define("visa", `{"needs":["photo"],"result_days":5,"passport":"kept"}`)
    kill()
    start([])
    expect desk().get("/steps").json_at("steps.visa")
      == `{"needs":["photo"],"result_days":5,"passport":"kept"}`
  })
}

test "a step that makes no sense is refused" with scenarios {
  with_server(() => {
    define("photo", `{"result_days":0}`)
    for body in [
      `{}`,
      `{"result_days":-1}`,
      `{"result_days":1,"valid_days":0}`,
      `{"result_days":0,"passport":"kept"}`,
      `{"result_days":1,"pasport":"kept"}`,
      `{"result_days":4,"attend_days":0}`,
      `{"result_days":4,"attend_days":5}`,
    ] {
      expect desk().put("/steps/visa", body).status() == 400
    }

    needs_photo = `{"needs":["photo"],"result_days":1}`
    expect is_refused(desk().put("/steps/photo", needs_photo), 409, "circular_needs")
    needs_x_ray = `{"needs":["x-ray"],"result_days":1}`
    expect is_refused(desk().put("/steps/visa", needs_x_ray), 400, "unknown_step")
  })
}

test "places are set for the days that are listed, from tomorrow on" with scenarios {
  with_server(() => {
    expect set_places("photo", [2], 1).status() == 404
    define("photo", `{"result_days":0}`)
    open("photo", [4, 2, 3])
    _ = set_places("photo", [3], 0)
    expect is_refused(set_places("photo", [5, 1], 1), 400, "day_out_of_range")
    expect is_refused(set_places("photo", [5, 5], 1), 400, "repeated_day")
    too_far = `{"slots":[{"on":"2029-03-01","places":1}]}`
    expect is_refused(desk().put("/steps/photo/slots", too_far), 400, "day_out_of_range")

    listed = desk().get("/steps/photo/slots")
    expect listed.int_at("slots.size") == 2
    expect listed.text_at("slots.0.on") == march(2) and listed.text_at("slots.1.on") == march(4)

    move_clock(day)
    expect desk().get("/steps/photo/slots").int_at("slots.size") == 1
  })
}

test "a stranger can't read or write" with scenarios {
  with_server(() => {
    for stranger in [anonymous(), coordinator("impostor")] {
      expect stranger.get("/steps").status() == 401
      expect stranger.get("/notices").status() == 401
      expect stranger.delete("/notices/any").status() == 401
      expect stranger.put("/recruits/any/days-off", `{"days_off":[]}`).status() == 401
      expect stranger.put("/recruits/any/requires", list_body(["photo"])).status() == 401
      expect stranger.put("/steps/photo", `{"result_days":0}`).status() == 401
    }
  })
}

data Document is Json { step: Text, ready_on: Text, valid_until: Text? = none }

fn document(step: Str, ready_on: Int, valid_until: Int? = none) -> Document {
  Document { step, ready_on: march(ready_on), valid_until: valid_until.map(march) }
}

data Range is Json { from: Text, through: Text }

fn ranges(days_off: [(Int, Int)]) -> List<Range> {
  days_off.map(((from, through)) => Range { from: march(from), through: march(through) })
}

data NewRecruit is Json {
  name: Text,
  requires: List<Text>,
  documents: List<Document>? = none,
  days_off: List<Range>? = none,
}

// What isn't given is left out.
fn hire_body(
  name: Str,
  requires: List<Text>,
  documents: List<Document>? = none,
  days_off: List<(Int, Int)>? = none,
) -> Text {
  json.encode(NewRecruit { name, requires, documents, days_off: days_off.map(off => ranges(off)) })
}

fn send_hire(
  name: Str,
  requires: List<Text>,
  documents: List<Document>? = none,
  days_off: List<(Int, Int)>? = none,
) -> Reply {
  desk().post("/recruits", hire_body(name, requires, documents, days_off))
}

// The same, for a hire that has to succeed. Returns the new recruit's path.
fn hire(
  name: Str,
  requires: List<Text>,
  documents: List<Document>? = none,
  days_off: List<(Int, Int)>? = none,
) -> Text {
  reply = send_hire(name, requires, documents, days_off)
  expect reply.status() == 201
  path_of(reply)
}

fn add_document(recruit: Str, added: Document) -> Reply {
  desk().post("{recruit}/documents", json.encode(added))
}

data Report is Json { ready_on: Text, valid_until: Text? }

fn report(recruit: Str, step: Str, on: Int, ready_on: Int, valid_until: Int? = none) -> Reply {
  body = Report { ready_on: march(ready_on), valid_until: valid_until.map(march) }
  desk().put("{recruit}/visits/{step}/{march(on)}", json.encode(body))
}

fn rebook(recruit: Str) -> Reply { desk().post("{recruit}/rebook", "") }

// Sums up a recruit by days in March, as in "photo 2, course 3-6 => 8".
fn plan_of(path: Str) -> Text {
  recruit = desk().get(path)
  visits = List.filled_by(recruit.int_at("visits.size"), i => {
    on = day_in_march(recruit.text_at("visits.{i}.on"))
    ends_on = day_in_march(recruit.text_at("visits.{i}.ends_on"))
    "{recruit.text_at("visits.{i}.step")} {on}" + if ends_on == on { "" } else { "-{ends_on}" }
  })

  ending = if recruit.text_at("status") == "waiting" {
    "{recruit.text_at("held_up_by.reason")} {recruit.text_at("held_up_by.step")}"
  } else {
    day_in_march(recruit.text_at("departure"))
  }

  "{visits.join(", ")} => {ending}"
}

fn day_in_march(date: Str) -> Text { date.trim_prefix("2027-03-").trim_prefix("0") }

fn every_day() -> List<Int> { List.filled_by(30, i => i + 2) }

// Two embassies that both keep the passport. Each step has one place a day.
fn set_up_visas() {
  define("photo", `{"result_days":1,"valid_days":12}`)
  define("transit", `{"needs":["photo"],"result_days":3,"passport":"kept"}`)
  define("entry", `{"needs":["photo"],"result_days":5,"passport":"kept"}`)
  for step in ["photo", "transit", "entry"] { open(step, every_day()) }
}

test "a recruit is booked in a workable order, one embassy at a time" with scenarios {
  with_server(() => {
    set_up_visas()
    ann = hire("Ann", ["transit", "entry"])
    expect plan_of(ann) == "photo 2, transit 3, entry 6 => 11"
    expect desk().get(ann).text_at("visits.0.valid_until") == march(14)
    expect desk().get("/steps/entry/slots").int_at("slots.4.booked") == 1

    move_clock(day * 5)
    expect desk().get(ann).text_at("visits.1.status") == "done"
    expect desk().get(ann).text_at("visits.2.status") == "awaiting_result"
    move_clock(day * 5)
    expect desk().get(ann).text_at("status") == "scheduled"
    move_clock(day)
    expect desk().get(ann).text_at("status") == "departed"
  })
}

test "nothing is booked before a recruit is available, or if there's no plan" with scenarios {
  with_server(() => {
    set_up_visas()
    body = `{"name":"Ann","requires":["transit"],"available_from":"2027-03-30"}`
    expect desk().post("/recruits", body).text_at("departure") == "2027-04-03"
    bo = desk().post("/recruits", body).text_at("id")
    expect plan_of("/recruits/{bo}") == " => no_place transit"

    first_page = desk().get("/recruits?limit=1")
    expect desk().get("/recruits?from={first_page.text_at("next")}").text_at("recruits.0.id") == bo
    expect is_refused(send_hire("Cy", ["x-ray"]), 400, "unknown_step")
    expect is_refused(
      desk().post("/recruits", body.replace("2027", "9999")),
      400,
      "day_out_of_range",
    )
  })
}

test "a late passport moves the next embassy, and a photo that would expire is retaken"
    with scenarios {
  with_server(() => {
    set_up_visas()
    ann = hire("Ann", ["transit", "entry"])
    expect is_refused(report(ann, "transit", 3, ready_on: 8), 409, "still_to_come")

    move_clock(day * 4)
    expect report(ann, "transit", 4, ready_on: 8).status() == 404
    expect is_refused(report(ann, "transit", 3, ready_on: 2), 400, "ready_too_soon")
    late = report(ann, "transit", 3, ready_on: 8)
    expect plan_of(ann) == "photo 2, transit 3, entry 8 => 13"
    expect late.text_at("changes.0.departure_was") == march(11)
    expect late.json_at("changes.0.canceled") == `[{"step":"entry","on":"2027-03-06"}]`
    expect late.json_at("changes.0.booked") == `[{"step":"entry","on":"2027-03-08"}]`
    expect desk().get("/steps/entry/slots").int_at("slots.0.booked") == 0

    _ = report(ann, "transit", 3, ready_on: 10)
    expect plan_of(ann) == "photo 2, transit 3, photo 6, entry 10 => 15"
    _ = report(ann, "transit", 3, ready_on: 5)
    expect plan_of(ann) == "photo 2, transit 3, entry 6 => 11"
  })
}

test "a late result keeps its expiry unless it's given one, and an early one expires sooner"
    with scenarios {
  with_server(() => {
    define("medical", `{"result_days":4,"valid_days":10}`)
    open("medical", [2])
    ann = hire("Ann", ["medical"])
    move_clock(day)
    expect report(ann, "medical", 2, ready_on: 9).text_at("visits.0.valid_until") == march(15)
    expect report(ann, "medical", 2, ready_on: 3).text_at("visits.0.valid_until") == march(12)
    expect report(ann, "medical", 2, ready_on: 20, valid_until: 25).text_at("departure")
      == march(20)
  })
}

test "a refused visa is applied for again once the passport is back" with scenarios {
  with_server(() => {
    set_up_visas()
    ann = hire("Ann", ["transit"])
    move_clock(day * 3)
    _ = report(ann, "transit", 3, ready_on: 7, valid_until: 3)
    expect plan_of(ann) == "photo 2, transit 3, transit 7 => 10"
  })
}

test "a refusal stands when the passport comes back early" with scenarios {
  with_server(() => {
    set_up_visas()
    ann = hire("Ann", ["transit"])
    move_clock(day * 3)
    _ = report(ann, "transit", 3, ready_on: 8, valid_until: 7)
    _ = report(ann, "transit", 3, ready_on: 6)
    expect plan_of(ann) == "photo 2, transit 3, transit 6 => 9"
  })
}

test "an early result lasts as long as its step said when it was applied for" with scenarios {
  with_server(() => {
    define("medical", `{"result_days":8,"valid_days":5}`)
    open("medical", [2])
    ann = hire("Ann", ["medical"])
    move_clock(day)
    define("medical", `{"result_days":8,"valid_days":90}`)
    expect report(ann, "medical", 2, ready_on: 3).text_at("visits.0.valid_until") == march(7)
  })
}

test "a report that comes after the fact cancels what couldn't have happened" with scenarios {
  with_server(() => {
    set_up_visas()
    (ann, bo) = (hire("Ann", ["transit", "entry"]), hire("Bo", ["transit", "entry"]))
    move_clock(day * 6)
    _ = report(ann, "transit", 3, ready_on: 7)
    expect plan_of(ann) == "photo 2, transit 3, entry 8 => 13"

    // Once the second embassy is known to have had the passport, the first can't have had it too.
    expect report(bo, "entry", 7, ready_on: 12).int_at("changes.size") == 0
    expect is_refused(report(bo, "transit", 4, ready_on: 9), 409, "passport_elsewhere")
  })
}

// Ann is due to hand her passport to Chad on the 3rd, for ten days, and then to Sudan.
fn hire_for_both_embassies() -> Text {
  define("photo", `{"result_days":1}`)
  define("chad", `{"needs":["photo"],"result_days":10,"passport":"kept"}`)
  define("sudan", `{"result_days":5,"passport":"kept"}`)
  open("photo", [2, 5])
  open("chad", [3, 12])
  open("sudan", [7, 13])
  ann = hire("Ann", ["chad", "sudan"])
  expect plan_of(ann) == "photo 2, chad 3, sudan 13 => 18"
  ann
}

fn report_missed(recruit: Str, step: Str, on: Int) -> Reply {
  desk().delete("{recruit}/visits/{step}/{march(on)}")
}

test "a late or missed document is refused if it would free a passport that may be away"
    with scenarios {
  today = each(3, 4, 12)
  with_server(() => {
    ann = hire_for_both_embassies()
    move_clock(day * (today - 1))
    record = desk().get(ann).body
    for reply in [report(ann, "photo", 2, ready_on: 5), report_missed(ann, "photo", 2)] {
      expect is_refused(reply, 409, "passport_may_be_away")
      expect reply.text_at("message")
        == "the passport may be away for chad of 2027-03-03, so confirm that visit or mark it as missed first"
    }

    expect desk().get(ann).body == record
  })
}

test "the late document is taken once the embassy visit is confirmed" with scenarios {
  with_server(() => {
    ann = hire_for_both_embassies()
    move_clock(day * 3)
    expect report(ann, "chad", 3, ready_on: 13).status() == 200
    expect report(ann, "photo", 2, ready_on: 5).status() == 200
    expect plan_of(ann) == "photo 2, chad 3, sudan 13 => 18"
  })
}

test "the late document is taken once the embassy visit is marked as missed" with scenarios {
  with_server(() => {
    ann = hire_for_both_embassies()
    move_clock(day * 3)
    expect report_missed(ann, "chad", 3).status() == 200
    expect plan_of(ann) == "photo 2, sudan 7, chad 12 => 22"
    late = report(ann, "photo", 2, ready_on: 5)
    expect late.status() == 200 and late.int_at("changes.size") == 0
  })
}

test "an embassy visit is still canceled if the passport was at another on its day" with scenarios {
  with_server(() => {
    ann = hire_for_both_embassies()
    move_clock(day * 13)
    late = report(ann, "chad", 3, ready_on: 16)
    expect late.json_at("changes.0.canceled") == `[{"step":"sudan","on":"2027-03-13"}]`
    expect plan_of(ann) == "photo 2, chad 3 => no_place sudan"
  })
}

test "an embassy visit is still canceled if the passport is due back by today" with scenarios {
  with_server(() => {
    ann = hire_for_both_embassies()
    move_clock(day * 12)
    late = report(ann, "photo", 2, ready_on: 5)
    expect late.json_at("changes.0.canceled") == `[{"step":"chad","on":"2027-03-03"}]`
    expect plan_of(ann) == "photo 2, sudan 13 => no_place chad"
  })
}

test "a late passport is refused too, if it costs the next embassy visit only a document"
    with scenarios {
  with_server(() => {
    define("transit", `{"result_days":2,"passport":"kept"}`)
    define("check", `{"result_days":0,"passport":"shown"}`)
    define("entry", `{"needs":["check"],"result_days":9,"passport":"kept"}`)
    for (step, on) in [("transit", 2), ("check", 4), ("entry", 6)] { open(step, [on]) }

    ann = hire("Ann", ["transit", "entry"])
    move_clock(day * 7)
    expect is_refused(report(ann, "transit", 2, ready_on: 6), 409, "passport_may_be_away")

    // A day later, and the second embassy can't have had it.
    expect report(ann, "transit", 2, ready_on: 7).status() == 200
    expect plan_of(ann) == "transit 2 => no_place check"
  })
}

test "a departure that has passed stands, unless a result wasn't back in time" with scenarios {
  with_server(() => {
    set_up_visas()
    ann = hire("Ann", ["entry"])
    move_clock(day * 9)
    expect report(ann, "entry", 3, ready_on: 7).text_at("departure") == march(8)
    expect report(ann, "entry", 3, ready_on: 12).text_at("departure") == march(12)
  })
}

test "a missed appointment is booked again, along with what needed it" with scenarios {
  with_server(() => {
    set_up_visas()
    define("briefing", `{"result_days":0}`)
    open("briefing", [5])
    ann = hire("Ann", ["entry", "briefing"])
    open("briefing", [3])
    move_clock(day)
    expect report_missed(ann, "photo", 2).status() == 200
    expect plan_of(ann) == "photo 3, entry 4, briefing 5 => 9"
  })
}

test "a recruit moves to new places only when asked, and only to leave sooner" with scenarios {
  with_server(() => {
    define("training", `{"result_days":0}`)
    open("training", [9])
    ann = hire("Ann", ["training"])
    expect rebook(ann).int_at("changes.size") == 0
    open("training", [4])
    expect plan_of(ann) == "training 9 => 9"
    expect rebook(ann).text_at("departure") == march(4)
    expect desk().post("/recruits/nobody/rebook", "").status() == 404
  })
}

fn path_of(hired: Reply) -> Text { "/recruits/{hired.text_at("id")}" }

test "a document that a recruit brings is used, and renewed if it won't last" with scenarios {
  with_server(() => {
    set_up_visas()
    lasting = hire("Ann", ["entry"], [document("photo", 1)])
    expect plan_of(lasting) == "photo 1, entry 2 => 7"
    expiring = hire("Bo", ["transit"], [document("photo", -7)])
    expect plan_of(expiring) == "photo 2027-02-21, photo 2, transit 2 => 5"
    ready = hire("Cy", ["entry"], [document("entry", -423)])
    expect plan_of(ready) == "entry 2026-01-01 => 1"
  })
}

test "a renewal is put off while the result before it is still awaited" with scenarios {
  with_server(() => {
    define("photo", `{"result_days":1,"valid_days":3}`)
    define("check", `{"result_days":8}`)
    for step in ["photo", "check"] { open(step, every_day()) }
    ann = hire("Ann", ["photo", "check"], [document("photo", 1)])
    expect plan_of(ann) == "photo 1, check 2, photo 7 => 10"
    _ = report(ann, "photo", 1, ready_on: 8)
    expect plan_of(ann) == "photo 1, check 2, photo 8 => 10"
  })
}

test "a recruit may come with their passport at one embassy, but not two" with scenarios {
  with_server(() => {
    set_up_visas()
    away = document("transit", 6)
    expect plan_of(hire("Ann", ["entry"], [away])) == "transit 1, photo 2, entry 6 => 11"
    twice = send_hire("Bo", ["entry"], [away, document("entry", 9)])
    expect is_refused(twice, 409, "passport_elsewhere")
    expect is_refused(send_hire("Bo", ["entry"], [away, away]), 409, "already_recorded")
    expect is_refused(send_hire("Bo", ["entry"], [document("x-ray", 1)]), 400, "unknown_step")
  })
}

test "a document that turns up frees its appointment, unless it can't be true" with scenarios {
  with_server(() => {
    set_up_visas()
    define("briefing", `{"result_days":0}`)
    open("briefing", [7])
    ann = hire("Ann", ["entry", "briefing"])
    move_clock(day * 3)
    expect add_document(ann, document("briefing", 1)).status() == 201
    expect plan_of(ann) == "briefing 1, photo 2, entry 3 => 8"
    elsewhere = add_document(ann, document("transit", 9))
    expect is_refused(elsewhere, 409, "passport_elsewhere")
  })
}

// Ann has her medical on the 2nd, and leaves on the 4th. The only other place is on April 1.
fn hire_for_medical() -> Text {
  define("photo", `{"result_days":0}`)
  define("medical", `{"result_days":2,"valid_days":10}`)
  open("medical", [2, 32])
  ann = hire("Ann", ["medical"])
  expect plan_of(ann) == "medical 2 => 4"
  ann
}

test "a recruit who has departed can only be given a document that was ready by then"
    with scenarios {
  with_server(() => {
    ann = hire_for_medical()
    move_clock(day * 30)
    record = desk().get(ann).body
    for ready_on in [29, 5, 40] {
      late = add_document(ann, document("photo", ready_on))
      expect is_refused(late, 409, "already_departed")
    }

    expect desk().get(ann).body == record
    expect add_document(ann, document("photo", 4)).status() == 201
    expect plan_of(ann) == "medical 2, photo 4 => 4"
    expect desk().get(ann).text_at("status") == "departed"
    expect desk().get("/steps/medical/slots").json_at("slots")
      == `[{"on":"2027-04-01","places":1,"booked":0}]`
  })
}

test "a late or missed visit still shows that a recruit couldn't have left" with scenarios {
  with_server(() => {
    ann = hire_for_medical()
    move_clock(day * 4)
    late = report(ann, "medical", 2, ready_on: 7)
    expect late.text_at("status") == "scheduled" and late.text_at("departure") == march(7)

    move_clock(day * 4)
    expect desk().get(ann).text_at("status") == "departed"
    expect report_missed(ann, "medical", 2).text_at("departure") == "2027-04-03"
  })
}

test "a document that's recorded on departure day still puts the departure off" with scenarios {
  with_server(() => {
    ann = hire_for_medical()
    move_clock(day * 3)
    added = add_document(ann, document("photo", 6))
    expect added.status() == 201
    expect added.text_at("status") == "scheduled" and added.text_at("departure") == march(6)
  })
}

// Ann has the training on the 2nd, but can't leave until her check is back on the 12th.
fn hire_with_slack(other_training_day: Int) -> Text {
  define("training", `{"result_days":1}`)
  define("check", `{"result_days":10}`)
  open("training", [2, other_training_day])
  open("check", [2])
  hire("Ann", ["training", "check"])
}

test "an appointment is taken if its holder can still leave on the same day" with scenarios {
  with_server(() => {
    ann = hire_with_slack(11)
    bo = send_hire("Bo", ["training"])
    expect plan_of(path_of(bo)) == "training 2 => 3"
    expect plan_of(ann) == "check 2, training 11 => 12"
    expect bo.text_at("changes.0.name") == "Ann"
      and bo.text_at("changes.0.booked.0.on") == march(11)
  })
}

test "an appointment isn't taken if its holder would leave even a day later" with scenarios {
  with_server(() => {
    ann = hire_with_slack(12)
    expect plan_of(hire("Bo", ["training"])) == "training 12 => 13"
    expect plan_of(ann) == "training 2, check 2 => 12"
  })
}

test "an appointment isn't taken if that saves no time" with scenarios {
  with_server(() => {
    ann = hire_with_slack(5)
    define("course", `{"result_days":6}`)
    open("course", [2])
    expect plan_of(hire("Bo", ["training", "course"])) == "course 2, training 5 => 8"
    expect plan_of(ann) == "training 2, check 2 => 12"
  })
}

test "a recruit who needs too many steps waits, whatever appointments others hold" with scenarios {
  with_server(() => {
    _ = hire_with_slack(11)
    for i in 0..=40 {
      needs: List<Text> = if i == 0 { [] } else { ["step-{i - 1}"] }
      define("step-{i}", json.object().put("needs", needs).put("result_days", 0).finish())
      open("step-{i}", [2])
    }

    bo = send_hire("Bo", ["step-40"])
    expect bo.text_at("held_up_by.reason") == "too_many_steps"
  })
}

test "a recruit whose document is late can swap places with one who has time" with scenarios {
  with_server(() => {
    define("photo", `{"result_days":1}`)
    define("visa", `{"needs":["photo"],"result_days":2,"passport":"kept"}`)
    define("check", `{"result_days":20}`)
    for step in ["photo", "check"] { _ = set_places(step, [2], 2) }
    open("visa", [4, 8])
    (ann, bo) = (hire("Ann", ["visa"]), hire("Bo", ["visa", "check"]))
    move_clock(day)
    _ = report(ann, "photo", 2, ready_on: 6)
    expect plan_of(ann) == "photo 2, visa 8 => 10"
    expect plan_of(bo) == "photo 2, check 2, visa 4 => 22"
  })
}

test "places that are opened or freed go to those who are waiting, in order of hiring"
    with scenarios {
  with_server(() => {
    define("training", `{"result_days":0}`)
    [ann, bo, cy] = ["Ann", "Bo", "Cy"].map(name => hire(name, ["training"])) else panic("three")
    expect set_places("training", [5], 1).text_at("changes.0.name") == "Ann"
    expect plan_of(ann) == "training 5 => 5" and plan_of(bo) == " => no_place training"

    expect desk().delete(ann).text_at("changes.0.name") == "Bo"
    expect desk().get(ann).status() == 404 and desk().delete(ann).status() == 404
    expect plan_of(bo) == "training 5 => 5" and plan_of(cy) == " => no_place training"
  })
}

test "a place that one waiting recruit frees goes to the earliest hire who can use it"
    with scenarios {
  with_server(() => {
    define("medical", `{"result_days":2,"valid_days":5}`)
    define("photo", `{"result_days":0}`)
    define("visa", `{"result_days":1}`)
    open("medical", [2])
    open("visa", [4])
    amina = hire("Amina", ["medical", "photo"], days_off: [(11, 11)])
    ben = hire("Ben", ["medical", "visa"])
    open("photo", [3])
    _ = set_places("visa", [4], 0)
    open("visa", [13])
    expect plan_of(ben) == "medical 2 => would_expire medical"
    chen = hire("Chen", ["medical"])
    open("medical", [11])
    expect plan_of(ben) == "medical 11, visa 13 => 14"
    expect plan_of(amina) == "medical 2, photo 3 => 4" and plan_of(chen) == " => no_place medical"
  })
}

test "a recruit who can't be rebooked keeps the appointments that still work" with scenarios {
  with_server(() => {
    define("photo", `{"result_days":1}`)
    define("visa", `{"needs":["photo"],"result_days":2}`)
    define("training", `{"result_days":0}`)
    _ = set_places("photo", [2, 3], 1)
    open("visa", [4])
    open("training", [9])
    (ann, bo) = (hire("Ann", ["visa", "training"]), hire("Bo", ["visa"]))
    move_clock(day)
    _ = report(ann, "photo", 2, ready_on: 6)
    expect plan_of(ann) == "photo 2, training 9 => no_place visa"
    expect plan_of(bo) == "photo 3, visa 4 => 6"

    open("visa", [7])
    expect plan_of(ann) == "photo 2, visa 7, training 9 => 9"
  })
}

test "a waiting recruit is tried again once an appointment has taken place" with scenarios {
  with_server(() => {
    define("medical", `{"result_days":0,"valid_days":5}`)
    define("visa", `{"needs":["medical"],"result_days":2}`)
    open("medical", [3, 10])
    open("visa", [4])
    ann = hire("Ann", ["visa"])
    define("visa", `{"needs":["medical"],"result_days":8}`)
    expect plan_of(ann) == "medical 3, visa 4 => would_expire medical"

    // Nobody asks, so this is the background job's doing.
    move_clock(day * 2)
    expect becomes_true(1m, () => plan_of(ann) == "medical 3, visa 4, medical 10 => 12")
  })
}

test "when a day loses places, the latest hired are rebooked" with scenarios {
  with_server(() => {
    define("training", `{"result_days":0}`)
    _ = set_places("training", [2, 6], 2)
    (ann, bo) = (hire("Ann", ["training"]), hire("Bo", ["training"]))
    open("training", [2])
    expect plan_of(ann) == "training 2 => 2" and plan_of(bo) == "training 6 => 6"
    expect set_places("training", [2, 6], 0).int_at("changes.size") == 2
    expect plan_of(ann) == " => no_place training"
  })
}

test "a closure doesn't hand one recruit's later appointment to another" with scenarios {
  with_server(() => {
    define("photo", `{"result_days":1}`)
    define("visa", `{"needs":["photo"],"result_days":2}`)
    _ = set_places("photo", [2, 3], 2)
    open("visa", [20])
    ann = hire("Ann", ["visa"])
    open("visa", [10])
    bo = hire("Bo", ["visa"])
    _ = set_places("photo", [2], 0)
    expect plan_of(bo) == "photo 3, visa 10 => 12"
    expect plan_of(ann) == "photo 3, visa 20 => 22"
  })
}

// Everyone has a photo on the 2nd, and only the 4th has another.
fn set_up_photo_and_visa(photos_on_4th: Int, visa_days: [Int]) {
  define("photo", `{"result_days":1}`)
  define("visa", `{"needs":["photo"],"result_days":1}`)
  _ = set_places("photo", [2], 9)
  _ = set_places("photo", [4], photos_on_4th)
  open("visa", visa_days)
}

test "whoever a closure rebooks can have a place that it frees" with scenarios {
  with_server(() => {
    set_up_photo_and_visa(1, [3, 5, 30])
    (amina, ben) = (hire("Amina", ["visa"]), hire("Ben", ["visa"]))
    closed = set_places("photo", [2], 0)
    expect plan_of(amina) == "photo 4, visa 5 => 6" and plan_of(ben) == " => no_place photo"
    expect closed.int_at("changes.size") == 2
    expect [0, 1].map(i => closed.text_at("changes.{i}.name")) == ["Amina", "Ben"]
  })
}

test "whoever an edit rebooks can have a place that it frees" with scenarios {
  with_server(() => {
    define("photo", `{"result_days":1}`)
    define("visa", `{"result_days":1}`)
    open("photo", [4])
    open("visa", [3, 5, 30])
    (amina, ben) = (hire("Amina", ["visa"]), hire("Ben", ["visa"]))
    define("visa", `{"needs":["photo"],"result_days":1}`)
    expect plan_of(amina) == "photo 4, visa 5 => 6" and plan_of(ben) == " => no_place photo"
  })
}

test "the earliest hire gets the only photo, if a closure frees the visa that they need"
    with scenarios {
  with_server(() => {
    set_up_photo_and_visa(1, [3, 9])
    (amina, ben) = (hire("Amina", ["visa"]), hire("Ben", ["visa"]))
    open("visa", [5])
    chen = hire("Chen", ["visa"])
    _ = set_places("photo", [2], 0)
    expect plan_of(amina) == "photo 4, visa 5 => 6"
    expect plan_of(ben) == " => no_place photo" and plan_of(chen) == " => no_place photo"
  })
}

test "a recruit who's waiting and one who's rebooked get a place in order of hiring"
    with scenarios {
  is_first_waiting = each(false, true)
  with_server(() => {
    define("photo", `{"result_days":0}`)
    open("photo", [2])
    days_off: List<(Int, Int)> = if is_first_waiting { [(2, 2)] } else { [] }
    first = hire("Amina", ["photo"], days_off: days_off)
    second = hire("Ben", ["photo"])
    moved = `{"slots":[{"on":"2027-03-02","places":0},{"on":"2027-03-06","places":1}]}`
    _ = desk().put("/steps/photo/slots", moved)
    expect plan_of(first) == "photo 6 => 6" and plan_of(second) == " => no_place photo"
  })
}

test "an appointment stays put if what it needs can be done again in time" with scenarios {
  with_server(() => {
    set_up_visas()
    define("training", `{"needs":["photo"],"result_days":0}`)
    open("training", [7])
    ann = hire("Ann", ["entry", "training"])
    open("training", [5])
    move_clock(day)
    _ = report_missed(ann, "photo", 2)
    expect plan_of(ann) == "photo 3, entry 4, training 7 => 9"
  })
}

test "editing a step changes its upcoming appointments, and not its past ones" with scenarios {
  with_server(() => {
    set_up_visas()
    (ann, bo) = (hire("Ann", ["transit", "entry"]), hire("Bo", ["transit", "entry"]))
    move_clock(day * 2)
    define("transit", `{"needs":["photo"],"result_days":4,"passport":"kept"}`)
    expect plan_of(ann) == "photo 2, transit 3, entry 6 => 11"
    expect plan_of(bo) == "photo 3, transit 4, entry 8 => 13"
  })
}

test "a step can be removed once nothing refers to it" with scenarios {
  with_server(() => {
    set_up_visas()
    ann = hire("Ann", ["entry"])
    expect is_refused(desk().delete("/steps/entry"), 409, "step_in_use")
    _ = desk().delete(ann)
    expect is_refused(desk().delete("/steps/photo"), 409, "step_in_use")
    expect desk().delete("/steps/entry").status() == 204
    expect desk().delete("/steps/entry").status() == 404
    define("entry", `{"result_days":1}`)
    expect desk().get("/steps/entry/slots").int_at("slots.size") == 0
  })
}

fn hold_up(recruit: Str) -> Text {
  reply = desk().get(recruit)
  "{reply.text_at("held_up_by.step")} {reply.text_at("held_up_by.reason")}"
}

test "the hold-up is the longest step on the way to departure, and not just the last"
    with scenarios {
  with_server(() => {
    set_up_visas()
    define("briefing", `{"result_days":1,"needs":["transit","entry"]}`)
    open("briefing", every_day())
    ann = hire("Ann", ["briefing"])
    expect plan_of(ann) == "photo 2, transit 3, entry 6, briefing 11 => 12"
    expect hold_up(ann) == "entry result"
    expect desk().get(ann).int_at("critical_path.size") == 4

    move_clock(day * 4)
    _ = report(ann, "transit", 3, ready_on: 9)
    expect hold_up(ann) == "transit result"
    move_clock(day * 10)
    expect desk().get(ann).json_at("held_up_by") == "null"
  })
}

test "a slow result isn't blamed if the next step has no earlier place anyway" with scenarios {
  with_server(() => {
    define("check", `{"result_days":20}`)
    define("training", `{"result_days":1,"needs":["check"]}`)
    open("check", [2])
    open("training", [25])
    ann = hire("Ann", ["training"])
    expect hold_up(ann) == "training appointment"
    expect desk().get(ann).json_at("critical_path")
      == `[{"step":"training","waiting_days":23,"result_days":1}]`
    open("training", [10])
    expect hold_up(ann) == "check result"
  })
}

test "a step that's put off only so that its document lasts isn't blamed" with scenarios {
  with_server(() => {
    define("check", `{"result_days":4}`)
    define("medical", `{"result_days":0,"valid_days":3}`)
    define("visa", `{"needs":["check","medical"],"result_days":2}`)
    for step in ["check", "medical"] { open(step, every_day()) }
    open("visa", [3, 20])
    ann = hire("Ann", ["visa"])
    expect plan_of(ann) == "check 2, medical 20, visa 20 => 22"
    expect hold_up(ann) == "visa appointment"
  })
}

test "nor is it blamed when another document's expiry is what delays the departure" with scenarios {
  with_server(() => {
    define("check", `{"result_days":8}`)
    define("medical", `{"result_days":0,"valid_days":8}`)
    define("swab", `{"result_days":0,"valid_days":3}`)
    define("visa", `{"needs":["medical","swab"],"result_days":2}`)
    for step in ["check", "swab"] { open(step, every_day()) }
    open("visa", [3, 8, 25])
    open("medical", [2, 20])
    ann = hire("Ann", ["check", "visa"])
    expect plan_of(ann) == "check 2, medical 20, swab 25, visa 25 => 27"
    expect hold_up(ann) == "medical appointment"
  })
}

test "no step is blamed if the recruit isn't free any sooner" with scenarios {
  with_server(() => {
    define("photo", `{"result_days":0}`)
    open("photo", [9])
    ann = desk()
      .post("/recruits", `{"name":"Ann","requires":["photo"],"available_from":"2027-03-09"}`)
    expect ann.json_at("held_up_by") == `{"step":null,"reason":"not_available"}`
  })
}

const four_day_course = `{"result_days":4,"attend_days":4}`

// Ann requires a course with these terms, which starts on the 2nd, and two short steps.
fn hire_for_course(course: Str) -> Text {
  define("course", course)
  define("photo", `{"result_days":0}`)
  define("medical", `{"result_days":2}`)
  open("course", [2, 9])
  open("photo", [3, 6])
  open("medical", [4, 6])
  hire("Ann", ["course", "photo", "medical"])
}

test "nothing else is booked during a course, which uses one place" with scenarios {
  with_server(() => {
    ann = hire_for_course(four_day_course)
    expect plan_of(ann) == "course 2-5, photo 6, medical 6 => 8"
    expect desk().get("/steps/course/slots").int_at("slots.0.booked") == 1
  })
}

test "an appointment that waits for a course comes after the days attended" with scenarios {
  result_days = each(4, 5)
  with_server(() => {
    course = json.object().put("result_days", result_days).put("attend_days", 4).finish()
    expect desk().get(hire_for_course(course)).json_at("critical_path")
      == `[{"step":"course","waiting_days":0,"result_days":4},`
        + `{"step":"medical","waiting_days":0,"result_days":2}]`
  })
}

test "a course isn't blamed unless it's in the way of a place" with scenarios {
  with_server(() => {
    define("course", four_day_course)
    define("check", `{"result_days":3}`)
    define("visa", `{"needs":["check"],"result_days":1}`)
    for (step, on) in [("check", 2), ("course", 6), ("visa", 3), ("visa", 10)] { open(step, [on]) }

    ann = hire("Ann", ["course", "visa"])
    expect desk().get(ann).text_at("critical_path.0.step") == "check"
    open("visa", [9])
    expect desk().get(ann).text_at("critical_path.0.step") == "course"
  })
}

test "making a step a course moves the appointments that fall in it" with scenarios {
  with_server(() => {
    ann = hire_for_course(`{"result_days":4}`)
    expect plan_of(ann) == "course 2, photo 3, medical 4 => 6"
    edited = desk().put("/steps/course", four_day_course)
    expect edited.json_at("changes.0.canceled")
      == `[{"step":"photo","on":"2027-03-03"},{"step":"medical","on":"2027-03-04"}]`
    expect edited.json_at("changes.0.booked")
      == `[{"step":"photo","on":"2027-03-06"},{"step":"medical","on":"2027-03-06"}]`
    expect edited.text_at("changes.0.departure") == march(8)
  })
}

test "a course that's over early frees its days, and a later report doesn't take them back"
    with scenarios {
  with_server(() => {
    ann = hire_for_course(four_day_course)
    move_clock(day)
    expect rebook(ann).int_at("changes.size") == 0
    _ = report(ann, "course", 2, ready_on: 4)
    expect plan_of(ann) == "course 2-3, medical 4, photo 6 => 6"
    _ = report(ann, "course", 2, ready_on: 10)
    expect plan_of(ann) == "course 2-3, medical 4, photo 6 => 10"
  })
}

test "a course that's missed frees its days" with scenarios {
  with_server(() => {
    ann = hire_for_course(four_day_course)
    move_clock(day)
    open("course", [5])
    _ = report_missed(ann, "course", 2)
    expect plan_of(ann) == "photo 3, medical 4, course 5-8 => 9"
  })
}

test "a document got elsewhere takes up no days, and can be recorded during a course"
    with scenarios {
  with_server(() => {
    ann = hire_for_course(four_day_course)
    move_clock(day)
    expect add_document(ann, document("photo", 2)).status() == 201
    expect plan_of(ann) == "course 2-5, photo 2, medical 6 => 8"
    bo = hire("Bo", ["course", "photo"], [document("course", 9)])
    expect plan_of(bo) == "course 2, photo 3 => 9"
  })
}

test "a course needs the passport only on its first day, and only if it's shown" with scenarios {
  passport = each("not_needed", "shown")
  with_server(() => {
    course = json.object().put("result_days", 4).put("attend_days", 4).put("passport", passport)
    define("course", course.finish())
    define("visa", `{"result_days":10,"passport":"kept"}`)
    open("course", [2, 4])
    open("visa", [3, 7])
    expect plan_of(hire("Ann", ["course", "visa"]))
      == if passport == "shown" { "course 2-5, visa 7 => 17" } else { "visa 3, course 4-7 => 13" }
  })
}

test "a recruit whose course leaves another step no day waits, and keeps the course"
    with scenarios {
  with_server(() => {
    ann = hire_for_course(`{"result_days":4}`)
    for (step, on) in [("course", 9), ("photo", 6)] { _ = set_places(step, [on], 0) }

    define("course", four_day_course)
    expect plan_of(ann) == "course 2-5 => no_place photo"
  })
}

// Ann has her photo on the 2nd, and could only move it to the 5th. Returns her path.
fn hire_with_slow_course(attend_days: Int, days_off: List<(Int, Int)> = []) -> Text {
  define("photo", `{"result_days":0}`)
  define("course", json.object().put("result_days", 10).put("attend_days", attend_days).finish())
  open("photo", [2, 5])
  open("course", [3])
  hire("Ann", ["photo", "course"], days_off: days_off)
}

test "nobody is moved into their course to make room" with scenarios {
  attend_days = each(2, 3)
  with_server(() => {
    ann = hire_with_slow_course(attend_days)
    bo = hire("Bo", ["photo"])
    if attend_days == 2 {
      expect plan_of(ann) == "course 3-4, photo 5 => 13" and plan_of(bo) == "photo 2 => 2"
    } else {
      expect plan_of(ann) == "photo 2, course 3-5 => 13" and plan_of(bo) == "photo 5 => 5"
    }
  })
}

test "a course's length is edited until it begins, and after that only a result shortens it"
    with scenarios {
  with_server(() => {
    define("course", `{"result_days":4,"attend_days":2}`)
    open("course", [2, 3])
    (ann, bo) = (hire("Ann", ["course"]), hire("Bo", ["course"]))
    move_clock(day)
    define("course", four_day_course)
    expect desk().get("/steps").int_at("steps.course.attend_days") == 4
    expect plan_of(ann) == "course 2-3 => 6" and plan_of(bo) == "course 3-6 => 7"

    move_clock(day)
    for (ready_on, ends_on) in [(9, 6), (6, 5), (9, 5), (3, 3), (9, 3)] {
      expect report(bo, "course", 3, ready_on).text_at("visits.0.ends_on") == march(ends_on)
    }
  })
}

test "a course isn't booked over a day off, which survives a restart" with scenarios {
  with_server(() => {
    define("course", four_day_course)
    open("course", [2])
    ann = hire("Ann", ["course"], days_off: [(4, 4)])
    expect plan_of(ann) == " => no_place course"
    kill()
    start([])
    expect desk().get(ann).json_at("days_off") == `[{"from":"2027-03-04","through":"2027-03-04"}]`
    expect set_places("course", [5], 1).text_at("changes.0.departure") == march(9)
    expect plan_of(ann) == "course 5-8 => 9"
    expect desk().get(hire("Bo", ["course"])).json_at("days_off") == "[]"
  })
}

test "nobody is moved onto a day off to make room" with scenarios {
  with_server(() => {
    ann = hire_with_slow_course(2, days_off: [(5, 5)])
    expect plan_of(hire("Bo", ["photo"])) == "photo 5 => 5"
    expect plan_of(ann) == "photo 2, course 3-4 => 13"
  })
}

test "an edit, a closure and the background job all keep to days off" with scenarios {
  with_server(() => {
    define("course", `{"result_days":4,"attend_days":2,"valid_days":30}`)
    open("course", [2, 5, 6, 8, 12])
    ann = hire("Ann", ["course"], days_off: [(5, 5), (11, 11), (16, 17)])
    expect plan_of(ann) == "course 2-3 => 6"
    define("course", four_day_course)
    expect plan_of(ann) == "course 6-9 => 10"
    _ = set_places("course", [6], 0)
    expect plan_of(ann) == "course 12-15 => 18"

    define("cert", `{"result_days":0,"valid_days":10}`)
    define("visa", `{"needs":["cert"],"result_days":5}`)
    open("cert", [2, 13, 14])
    open("visa", [3])
    bo = hire("Bo", ["visa"], days_off: [(13, 13), (18, 18)])
    define("visa", `{"needs":["cert"],"result_days":15}`)
    let_a_day_pass()
    expect plan_of(bo) == "cert 2, visa 3, cert 14 => 19"
  })
}

fn days_off_body(days_off: [(Int, Int)]) -> Text {
  json.object().put("days_off", ranges(days_off)).finish()
}

fn give_days_off(recruit: Str, days_off: [(Int, Int)]) -> Reply {
  desk().put("{recruit}/days-off", days_off_body(days_off))
}

test "days off move a plan that they break, and freeing them moves nothing" with scenarios {
  with_server(() => {
    define("visa", `{"result_days":5,"passport":"kept"}`)
    define("pcr", `{"result_days":1,"valid_days":3}`)
    open("visa", [2])
    open("pcr", [4, 7, 8, 9, 10, 11])
    ann = hire("Ann", ["visa", "pcr"])
    expect plan_of(ann) == "visa 2, pcr 4 => 7"
    away = give_days_off(ann, [(6, 9)])
    expect away.json_at("changes.0.booked") == `[{"step":"pcr","on":"2027-03-10"}]`
    expect plan_of(ann) == "visa 2, pcr 10 => 11" and hold_up(ann) == "pcr appointment"

    freed = give_days_off(ann, [])
    expect freed.status() == 200 and freed.json_at("changes") == "[]"
    expect freed.json_at("days_off") == "[]" and plan_of(ann) == "visa 2, pcr 10 => 11"
    _ = rebook(ann)
    expect plan_of(ann) == "visa 2, pcr 4 => 7"
  })
}

test "days off move a departure of today, but no past visit, and come too late after that"
    with scenarios {
  with_server(() => {
    ann = hire_for_medical()
    move_clock(day * 3)
    expect give_days_off(ann, [(5, 2)]).status() == 400
    expect give_days_off(ann, [(2, 5)]).status() == 200
    expect plan_of(ann) == "medical 2 => 6"
    expect desk().get(ann).json_at("held_up_by") == `{"step":null,"reason":"not_available"}`
    move_clock(day * 3)
    expect is_refused(give_days_off(ann, []), 409, "already_departed")
    expect give_days_off("/recruits/nobody", []).status() == 404
  })
}

test "days off are blamed only if no result comes as late as the departure" with scenarios {
  with_server(() => {
    ann = hire_for_medical()
    expect give_days_off(ann, [(3, 3)]).text_at("held_up_by.step") == "medical"
    expect give_days_off(ann, [(6, 7), (4, 5)]).text_at("held_up_by.reason") == "not_available"
    expect plan_of(ann) == "medical 2 => 8"

    // The plan stays, but it now waits for nothing.
    expect give_days_off(ann, [(7, 7)]).json_at("held_up_by") == "null"
  })
}

test "a step that's put off only to outlast days off isn't blamed" with scenarios {
  with_server(() => {
    define("check", `{"result_days":4}`)
    define("swab", `{"result_days":0,"valid_days":2}`)
    for step in ["check", "swab"] { open(step, every_day()) }

    ann = send_hire("Ann", ["check", "swab"], days_off: [(6, 9)])
    expect plan_of(path_of(ann)) == "check 2, swab 10 => 10"
    expect ann.text_at("held_up_by.reason") == "not_available"
  })
}

test "a result that's due on departure day is still blamed once an earlier place opens"
    with scenarios {
  // The second wouldn't last from the earlier place.
  medical = each(`{"result_days":5}`, `{"result_days":5,"valid_days":2}`)
  with_server(() => {
    define("medical", medical)
    open("medical", [9])
    ann = hire("Ann", ["medical"], days_off: [(11, 13)])
    expect plan_of(ann) == "medical 9 => 14" and hold_up(ann) == "medical appointment"
    record = desk().get(ann)
    expect record.json_at("critical_path")
      == `[{"step":"medical","waiting_days":7,"result_days":5}]`
    expect set_places("medical", [7], 1).json_at("changes") == "[]"
    expect desk().get(ann).body == record.body
  })
}

test "days off are kept as given, up to 50 ranges and 730 days ahead" with scenarios {
  with_server(() => {
    ann = hire_for_medical()
    given = List.filled_by(50, i => (20 - i % 9, 21))
    expect give_days_off(ann, given).json_at("days_off") == json.encode(ranges(given))
    expect give_days_off(ann, given + [(9, 9)]).status() == 400
    expect send_hire("Bo", ["medical"], days_off: given + [(9, 9)]).status() == 400
    expect send_hire("Bo", ["medical"], days_off: [(9, 8)]).status() == 400
    expect desk().put("{ann}/days-off", "\{}").status() == 400

    longest = `{"days_off":[{"from":"0000-01-01","through":"2029-02-28"}]}`
    too_long = longest.replace("02-28", "03-01")
    expect is_refused(desk().put("{ann}/days-off", too_long), 400, "day_out_of_range")
    expect desk().put("{ann}/days-off", longest).status() == 200
    expect plan_of(ann) == " => no_place medical"

    // Someone who's waiting is tried again.
    expect give_days_off(ann, []).text_at("changes.0.departure") == march(4)
  })
}

test "a course that's under way stays when its days are given off" with scenarios {
  with_server(() => {
    ann = hire_for_course(four_day_course)
    move_clock(day)
    expect give_days_off(ann, [(2, 5)]).json_at("changes") == "[]"
    open("photo", [7])
    _ = give_days_off(ann, [(2, 6)])
    expect plan_of(ann) == "course 2-5 => no_place medical"
  })
}

test "days off can take another's appointment, or hand one to someone who's waiting"
    with scenarios {
  with_server(() => {
    ann = hire_with_slack(11)
    _ = give_days_off(ann, [(4, 4)])
    open("training", [4])
    bo = hire("Bo", ["training"], days_off: [(2, 2)])
    expect plan_of(bo) == "training 4 => 5"
    cy = hire("Cy", ["training"], days_off: [(2, 2), (11, 11)])
    expect plan_of(cy) == " => no_place training"

    expect give_days_off(bo, [(4, 4)]).int_at("changes.size") == 3
    expect plan_of(bo) == "training 2 => 3" and plan_of(cy) == "training 4 => 5"
    expect plan_of(ann) == "check 2, training 11 => 12"
  })
}

test "days off that race a hire never leave their recruit booked on one" with scenarios {
  with_server(() => {
    ann = hire_with_slack(11)
    _ = simulate(only: [], () => tasks.map_index(2, i => {
      if i == 0 {
        give_days_off(ann, [(11, 11)])
      } else {
        send_hire("Bo", ["training"], days_off: [])
      }
    }))

    bo = "/recruits/{desk().get("/recruits").text_at("recruits.1.id")}"
    expect [
      ("training 2, check 2 => 12", "training 11 => 12"),
      ("check 2 => no_place training", "training 2 => 3"),
    ].any(((anns, bos)) => plan_of(ann) == anns and plan_of(bo) == bos)
  })
}

fn list_body(requires: List<Text>) -> Text { json.object().put("requires", requires).finish() }

fn give_list(recruit: Str, requires: List<Text>) -> Reply {
  desk().put("{recruit}/requires", list_body(requires))
}

// Amina is due to hand her passport to Chad on the 4th. Sudan has places too, but she doesn't
// require it.
fn hire_for_one_of_two_embassies() -> Text {
  define("photo", `{"result_days":1}`)
  define("chad", `{"needs":["photo"],"result_days":10,"passport":"kept"}`)
  define("sudan", `{"needs":["photo"],"result_days":5,"passport":"kept"}`)
  open("photo", [2, 9])
  open("chad", [4])
  open("sudan", [5, 15])
  amina = hire("Amina", ["chad"])
  expect plan_of(amina) == "photo 2, chad 4 => 14"
  amina
}

test "a new list cancels a dropped step, and keeps an appointment that's still needed"
    with scenarios {
  with_server(() => {
    amina = hire_for_one_of_two_embassies()
    changed = give_list(amina, ["sudan"])
    expect changed.status() == 200 and changed.json_at("requires") == `["sudan"]`
    expect plan_of(amina) == "photo 2, sudan 5 => 10"
    expect changed.json_at("changes.0.canceled") == `[{"step":"chad","on":"2027-03-04"}]`
    expect changed.json_at("changes.0.booked") == `[{"step":"sudan","on":"2027-03-05"}]`
    expect desk().get("/steps/chad/slots").int_at("slots.0.booked") == 0
  })
}

test "a longer list keeps the appointments, and one of the same steps moves nothing"
    with scenarios {
  with_server(() => {
    amina = hire_for_one_of_two_embassies()
    _ = give_list(amina, ["chad", "sudan"])
    expect plan_of(amina) == "photo 2, chad 4, sudan 15 => 20"
    open("sudan", [14])
    for requires in [["sudan", "chad"].list(), ["chad", "sudan", "chad"]] {
      same = give_list(amina, requires.map(step => Text(step)))
      expect same.status() == 200 and same.json_at("changes") == "[]"
      expect same.json_at("requires") == json.encode(requires)
      expect plan_of(amina) == "photo 2, chad 4, sudan 15 => 20"
    }
  })
}

test "a dropped step's place goes to someone who's waiting" with scenarios {
  with_server(() => {
    define("medical", `{"result_days":2}`)
    define("photo", `{"result_days":0}`)
    open("medical", [2])
    open("photo", [3])
    (amina, ben) = (hire("Amina", ["medical", "photo"]), hire("Ben", ["medical"]))
    expect plan_of(amina) == "medical 2, photo 3 => 4" and plan_of(ben) == " => no_place medical"
    changed = give_list(amina, ["photo"])
    expect plan_of(amina) == "photo 3 => 3" and plan_of(ben) == "medical 2 => 4"
    expect [0, 1].map(i => changed.text_at("changes.{i}.name")) == ["Amina", "Ben"]
  })
}

test "a visit that only waits for a dropped step's result is taken off the record" with scenarios {
  is_confirmed = each(false, true)
  with_server(() => {
    define("police", `{"result_days":20}`)
    define("medical", `{"result_days":2}`)
    open("police", [2])
    open("medical", [5])
    ann = hire("Ann", ["police", "medical"])
    expect plan_of(ann) == "police 2, medical 5 => 22"
    move_clock(day * 3)
    if is_confirmed {
      expect report(ann, "police", 2, ready_on: 26).status() == 200
    }

    changed = give_list(ann, ["medical"])
    expect plan_of(ann) == "medical 5 => 7"
    expect changed.int_at("changes.0.canceled.size") == if is_confirmed { 0 } else { 1 }
  })
}

// On the 4th Ann has her permit, and a certificate that lasts through the 6th. Her list then
// becomes a medical. The permit never expires, unless it has `valid_days`.
fn hire_and_drop_permit(valid_days: ValidDays? = none, cert_open_on: List<Int> = [2, 10]) -> Text {
  define("cert", `{"result_days":0,"valid_days":5}`)
  define("permit", json.encode(Step { needs: ["cert"], result_days: 1, valid_days }))
  define("medical", `{"result_days":2}`)
  open("cert", cert_open_on)
  open("permit", [3])
  open("medical", [11])
  ann = hire("Ann", ["permit"])
  expect plan_of(ann) == "cert 2, permit 3 => 4"
  move_clock(day * 3)
  expect give_list(ann, ["medical"]).json_at("changes.0.booked")
    == `[{"step":"medical","on":"2027-03-11"}]`
  expect plan_of(ann) == "cert 2, permit 3, medical 11 => 13"
  ann
}

test "a dropped step's document may expire, and counts again if the step comes back"
    with scenarios {
  with_server(() => {
    ann = hire_and_drop_permit()
    back = give_list(ann, ["permit"])
    expect back.json_at("changes.0.canceled") == `[{"step":"medical","on":"2027-03-11"}]`
    expect back.json_at("changes.0.booked") == "[]"
    expect plan_of(ann) == "cert 2, permit 3 => 4"
  })
}

test "a new list stands if it leaves the recruit waiting" with scenarios {
  with_server(() => {
    define("medical", `{"result_days":2}`)
    define("photo", `{"result_days":0}`)
    open("medical", [2])
    ann = hire("Ann", ["medical"])
    expect plan_of(ann) == "medical 2 => 4"
    for requires in [list_body(["photo", "medical"]), list_body(["medical", "photo"])] {
      expect desk().put("{ann}/requires", requires).status() == 200
      expect plan_of(ann) == "medical 2 => no_place photo"
    }

    kill()
    start([])
    expect desk().get(ann).json_at("requires") == `["medical","photo"]`
    opened = set_places("photo", [3], 1)
    expect opened.json_at("changes.0.booked") == `[{"step":"photo","on":"2027-03-03"}]`
    expect opened.text_at("changes.0.departure") == march(4)
  })
}

test "a new list is checked as on hiring, and comes too late after the departure" with scenarios {
  with_server(() => {
    ann = hire_for_medical()
    var record = desk().get(ann).body
    expect give_list(ann, []).status() == 400
    expect give_list(ann, List.filled(41, "photo")).status() == 400
    expect is_refused(give_list(ann, ["photo", "x-ray"]), 400, "unknown_step")
    expect give_list("/recruits/nobody", ["photo"]).status() == 404
    expect anonymous().put("{ann}/requires", list_body(["photo"])).status() == 401
    expect desk().get(ann).body == record

    move_clock(day * 4)
    record = desk().get(ann).body
    for step in ["medical", "photo"] {
      expect is_refused(give_list(ann, [step]), 409, "already_departed")
    }

    expect desk().get(ann).body == record
  })
}

test "a passport that's at a dropped step's embassy is still away" with scenarios {
  today = each(4, 6)
  with_server(() => {
    amina = hire_for_one_of_two_embassies()
    open("sudan", [8])
    move_clock(day * (today - 1))
    _ = give_list(amina, ["sudan"])
    expect plan_of(amina) == "photo 2, chad 4, sudan 15 => 20"
    _ = give_list(amina, ["photo"])
    expect plan_of(amina) == "photo 2, chad 4 => 14" and hold_up(amina) == "chad result"
    _ = report(amina, "chad", 4, ready_on: 7, valid_until: 6)
    expect plan_of(amina) == "photo 2, chad 4 => 7"
  })
}

// It's the 3rd, and Chad has Ann's passport from the 2nd until the 12th.
fn hire_and_hand_in_passport() -> Text {
  define("chad", `{"result_days":10,"passport":"kept"}`)
  define("medical", `{"result_days":1}`)
  open("chad", [2, 6])
  open("medical", [5])
  ann = hire("Ann", ["chad"])
  move_clock(day * 2)
  ann
}

test "a passport that's fetched from a dropped step's embassy isn't taken for a visa"
    with scenarios {
  with_server(() => {
    ann = hire_and_hand_in_passport()
    _ = give_list(ann, ["medical"])
    expect plan_of(ann) == "chad 2, medical 5 => 12"
    record = desk().get(ann).body
    refused = report(ann, "chad", 2, ready_on: 3)
    expect is_refused(refused, 409, "expiry_needed")
    expect refused.text_at("message")
      == "give the visa's expiry as valid_until, or a day before ready_on if none was issued"
    expect desk().get(ann).body == record

    expect report(ann, "chad", 2, ready_on: 3, valid_until: 2).text_at("departure") == march(6)
    back = give_list(ann, ["chad"])
    expect back.json_at("changes.0.canceled") == `[{"step":"medical","on":"2027-03-05"}]`
    expect plan_of(ann) == "chad 2, chad 6 => 16"
  })
}

test "a dropped step's visa can come late, or early with its expiry" with scenarios {
  with_server(() => {
    ann = hire_and_hand_in_passport()
    _ = give_list(ann, ["medical"])
    expect report(ann, "chad", 2, ready_on: 14).text_at("departure") == march(14)
    expect report(ann, "chad", 2, ready_on: 3, valid_until: 91).text_at("departure") == march(6)
    expect give_list(ann, ["chad"]).json_at("changes.0.booked") == "[]"
    expect plan_of(ann) == "chad 2 => 3"
  })
}

test "a required visa can come early with no expiry" with scenarios {
  with_server(() => {
    ann = hire_and_hand_in_passport()
    expect report(ann, "chad", 2, ready_on: 3).text_at("departure") == march(3)
  })
}

test "a dropped course that's under way keeps its days, but its result isn't awaited"
    with scenarios {
  with_server(() => {
    ann = hire_for_course(`{"result_days":20,"attend_days":4}`)
    move_clock(day)
    _ = give_list(ann, ["photo", "medical"])
    expect plan_of(ann) == "course 2-5, photo 6, medical 6 => 8"
    _ = add_document(ann, document("photo", 1))
    expect give_list(ann, ["photo"]).json_at("critical_path")
      == `[{"step":"course","waiting_days":0,"result_days":4}]`
    expect give_days_off(ann, [(6, 6)]).text_at("held_up_by.reason") == "not_available"
    expect plan_of(ann) == "photo 1, course 2-5 => 7"
    _ = give_list(ann, ["course"])
    expect plan_of(ann) == "photo 1, course 2-5 => 22"
  })
}

test "a step stays dropped through a restart, another list and a late result" with scenarios {
  with_server(() => {
    ann = hire_and_drop_permit()
    kill()
    start([])
    define("photo", `{"result_days":0}`)
    open("photo", [12])
    _ = give_list(ann, ["medical", "photo"])
    expect report(ann, "permit", 3, ready_on: 25).json_at("changes") == "[]"
    expect plan_of(ann) == "cert 2, permit 3, medical 11, photo 12 => 13"
    _ = give_list(ann, ["medical", "permit"])
    expect plan_of(ann) == "cert 2, permit 3, medical 11 => would_expire cert"
  })
}

test "a dropped step counts again if an edit makes it needed" with scenarios {
  with_server(() => {
    ann = hire_and_drop_permit()
    define("medical", `{"needs":["permit"],"result_days":2}`)
    expect plan_of(ann) == "cert 2, permit 3, cert 10, medical 11 => 13"
  })
}

const medical_with_permit = `{"needs":["permit"],"result_days":2}`

test "an edit to a step that's done brings no dropped document back" with scenarios {
  (is_edited_first, gets_another_list) = each((false, false), (false, true), (true, false))
  with_server(() => {
    define("cert", `{"result_days":0,"valid_days":5}`)
    define("permit", `{"needs":["cert"],"result_days":1}`)
    define("medical", `{"result_days":1}`)
    define("visa", `{"result_days":6,"passport":"kept"}`)
    for (step, on) in [("cert", 2), ("permit", 3), ("medical", 2), ("visa", 5)] { open(step, [on]) }

    ann = hire("Ann", ["permit", "medical"])
    move_clock(day * 3)
    edited = `{"needs":["permit"],"result_days":1}`
    if is_edited_first { define("medical", edited) }
    _ = give_list(ann, ["medical", "visa"])
    define("medical", edited)
    if gets_another_list {
      define("photo", `{"result_days":0}`)
      _ = add_document(ann, document("photo", 1))
      _ = give_list(ann, ["medical", "visa", "photo"])
    }

    expect plan_of(ann).ends_with("cert 2, medical 2, permit 3, visa 5 => 11")
    move_clock(day * 2)
    expect report(ann, "visa", 5, ready_on: 12).json_at("changes.0.booked") == "[]"
    expect plan_of(ann).ends_with("cert 2, medical 2, permit 3, visa 5 => 12")
  })
}

test "a step that's done again after an edit needs the dropped documents" with scenarios {
  with_server(() => {
    ann = hire_and_drop_permit()
    dated = document("medical", 1, valid_until: 8)
    expect add_document(ann, dated).text_at("departure") == march(4)
    define("medical", medical_with_permit)
    _ = give_days_off(ann, [(4, 7)])
    expect plan_of(ann) == "medical 1, cert 2, permit 3 => 8"
    _ = give_days_off(ann, [(4, 8)])
    expect plan_of(ann) == "medical 1, cert 2, permit 3, cert 10, medical 11 => 13"
  })
}

test "an edit that's undone leaves no dropped document to renew" with scenarios {
  with_server(() => {
    ann = hire_and_drop_permit(valid_days: 5, cert_open_on: [2])
    define("medical", medical_with_permit)
    expect plan_of(ann) == "cert 2, permit 3 => no_place cert"
    define("medical", `{"result_days":2}`)
    expect plan_of(ann) == "cert 2, permit 3, medical 11 => 13"
  })
}

// An edit then makes the medical need the permit, so she's booked to renew both documents.
fn hire_and_book_renewals() -> Text {
  ann = hire_and_drop_permit(valid_days: 5, cert_open_on: [2])
  open("cert", [9])
  open("permit", [10])
  define("medical", medical_with_permit)
  expect plan_of(ann) == "cert 2, permit 3, cert 9, permit 10, medical 11 => 13"
  ann
}

test "nor does it if the renewals were booked, or have taken place" with scenarios {
  has_renewed = each(false, true)
  with_server(() => {
    ann = hire_and_book_renewals()
    kill()
    start([])
    move_clock(day * if has_renewed { 6 } else { 0 })
    define("medical", `{"result_days":2}`)
    done = if has_renewed { "cert 2, permit 3, cert 9, permit 10" } else { "cert 2, permit 3" }
    expect plan_of(ann) == "{done}, medical 11 => 13"
    move_clock(day * if has_renewed { 1 } else { 7 })
    _ = report(ann, "medical", 11, ready_on: 20)
    expect plan_of(ann) == "{done}, medical 11 => 20"
  })
}

test "a departure that only waited for a renewal comes back when the edit is undone"
    with scenarios {
  with_server(() => {
    ann = hire_and_drop_permit()
    _ = set_places("cert", [10], 0)
    open("cert", [30])
    define("medical", medical_with_permit)
    expect plan_of(ann) == "cert 2, permit 3, medical 11, cert 30 => 30"
    define("medical", `{"result_days":2}`)
    expect plan_of(ann) == "cert 2, permit 3, medical 11 => 13"
  })
}

test "a recruit who waits for the edited step keeps the renewals until the edit is undone"
    with scenarios {
  with_server(() => {
    ann = hire_and_book_renewals()
    _ = set_places("medical", [11], 0)
    define("photo", `{"result_days":0}`)
    expect plan_of(ann) == "cert 2, permit 3, cert 9, permit 10 => no_place medical"
    undone = desk().put("/steps/medical", `{"result_days":2}`)
    expect undone.int_at("changes.0.canceled.size") == 2
    expect plan_of(ann) == "cert 2, permit 3 => no_place medical"
  })
}

test "an edit that's undone doesn't let a fetched passport pass for a visa" with scenarios {
  with_server(() => {
    ann = hire_and_hand_in_passport()
    open("medical", [12])
    _ = give_list(ann, ["medical"])
    define("medical", `{"needs":["chad"],"result_days":1}`)
    expect plan_of(ann) == "chad 2, medical 12 => 13"
    define("medical", `{"result_days":1}`)
    expect is_refused(report(ann, "chad", 2, ready_on: 3), 409, "expiry_needed")
  })
}

test "a plan that still works doesn't come forward when an edit brings a step back" with scenarios {
  with_server(() => {
    amina = hire_for_one_of_two_embassies()
    define("medical", `{"result_days":0}`)
    open("medical", [9])
    move_clock(day * 2)
    _ = give_list(amina, ["medical"])
    open("medical", [5])
    define("medical", `{"needs":["photo"],"result_days":0}`)
    expect plan_of(amina) == "photo 2, medical 9 => 9"
  })
}

test "a result that no list called for isn't dropped" with scenarios {
  with_server(() => {
    set_up_visas()
    define("check", `{"result_days":20}`)
    ann = hire("Ann", ["photo"], [document("check", 20)])
    expect give_list(ann, ["transit"]).text_at("departure") == march(20)
  })
}

test "a new list can take another's appointment" with scenarios {
  with_server(() => {
    ann = hire_with_slack(11)
    bo = hire("Bo", ["check"])
    expect give_list(bo, ["training"]).int_at("changes.size") == 2
    expect plan_of(bo) == "training 2 => 3" and plan_of(ann) == "check 2, training 11 => 12"
  })
}

test "when two swap their lists at once, each gets the other's place" with scenarios {
  with_server(() => {
    steps: List<Text> = ["photo", "medical"]
    for step in steps {
      define(step, `{"result_days":0}`)
      open(step, [2])
    }

    paths = steps.map(step => hire("Ann", [step]))
    _ = simulate(only: [], () => tasks.map_index(2, i => give_list(paths[i], [steps[1 - i]])))
    expect paths.map(path => plan_of(path)) == ["medical 2 => 2", "photo 2 => 2"]
  })
}

test "when three are hired at once for two places, one waits" with scenarios {
  with_server(() => {
    define("training", `{"result_days":0}`)
    open("training", [2, 3])
    paths = simulate(only: [], () => tasks.map_index(3, i => hire("Recruit {i}", ["training"])))
    expect paths.map(path => plan_of(path)).sorted()
      == [" => no_place training", "training 2 => 2", "training 3 => 3"]
  })
}

fn hire_with_key(i: Int) -> Reply {
  desk().with_header("idempotency-key", "key-{i}").post("/recruits", hire_body("Ann", ["training"]))
}

test "whatever fails, a confirmed booking is kept and a retry doesn't book twice" with scenarios {
  with_server(() => {
    define("training", `{"result_days":0}`)
    open("training", [2, 3, 4])
    for reply in simulate(() => tasks.map_index(2, i => hire_with_key(i))) {
      if reply.end is :status(201) {
        expect desk().get("/recruits/{reply.text_at("id")}").json_at("visits")
          == reply.json_at("visits")
      }
    }

    retries = tasks.map_index(2, i => hire_with_key(i))
    expect retries.map(reply => reply.text_at("departure")).sorted() == [march(2), march(3)]
    expect desk().get("/recruits").int_at("recruits.size") == 2
  })
}

test "when two want the same appointment at once, one gets it and its holder loses no time"
    with scenarios {
  with_server(() => {
    ann = hire_with_slack(11)
    paths = simulate(only: [], () => tasks.map_index(2, i => hire("Recruit {i}", ["training"])))
    expect paths.map(path => plan_of(path)).sorted() == [" => no_place training", "training 2 => 3"]
    expect plan_of(ann) == "check 2, training 11 => 12"
  })
}

// Sends a write, cuts the power, and sends it again with the same key.
fn expect_done_once(key: Str, send: fn(TestClient) -> Reply) {
  client = desk().with_header("idempotency-key", key)
  first = send(client)
  expect 200 <= first.status() <= 204
  saved = ["/recruits", "/steps"].map(path => desk().get(path).body)
  power_loss()
  start([])
  expect ["/recruits", "/steps"].map(path => desk().get(path).body) == saved
  again = send(client)
  expect again.status() == first.status() and again.body == first.body
  expect ["/recruits", "/steps"].map(path => desk().get(path).body) == saved
}

test "every kind of write survives a power failure, and its retry gets the first reply"
    with scenarios {
  with_server(() => {
    set_up_visas()
    ann = hire("Ann", ["transit", "entry"])
    expect_done_once("hire", client => client.post("/recruits", hire_body("Bo", ["transit"])))
    expect_done_once("close", client => client.put("/steps/entry/slots", slots_body([6], 0)))
    open("entry", [6])
    expect_done_once("rebook", client => client.post("{ann}/rebook", ""))
    expect_done_once("away", client => client.put("{ann}/days-off", days_off_body([(6, 6)])))
    expect_done_once("repost", client => client.put("{ann}/requires", list_body(["entry"])))
    slower = `{"needs":["photo"],"result_days":6,"passport":"kept"}`
    expect_done_once("edit", client => client.put("/steps/entry", slower))

    move_clock(day)
    photo = "{ann}/visits/photo/{march(2)}"
    expect_done_once("late", client => client.put(photo, `{"ready_on":"2027-03-05"}`))
    expect_done_once("missed", client => client.delete(photo))
    expect_done_once(
      "bring",
      client => client.post("{ann}/documents", json.encode(document("photo", 1))),
    )
    expect_done_once("withdraw", client => client.delete(ann))
    expect_done_once("remove", client => client.delete("/steps/entry"))
  })
}

fn notices() -> Reply { desk().get("/notices") }

// Hires them, and then makes the visa outlast their certificates. They wait until they've had
// those, on the 2nd, when the background job can book another. Returns their paths.
fn hire_and_stall(names: [Str]) -> List<Text> {
  define("cert", `{"result_days":0,"valid_days":10}`)
  define("visa", `{"needs":["cert"],"result_days":5,"passport":"kept"}`)
  _ = set_places("cert", [2, 13], names.size)
  _ = set_places("visa", [3], names.size)
  paths = names.map(name => hire(name, ["visa"]))
  for path in paths { expect plan_of(path) == "cert 2, visa 3 => 8" }

  edited = desk().put("/steps/visa", `{"needs":["cert"],"result_days":15,"passport":"kept"}`)
  expect edited.int_at("changes.size") == names.size
  for path in paths {
    expect plan_of(path) == "cert 2, visa 3 => would_expire cert"
  }

  expect notices().body == `{"notices":[],"next":null}`
  paths
}

fn let_a_day_pass() {
  move_clock(day)
  wait(5s)  // for the background job
}

test "the background job leaves a notice, which stays until the recruit has been told"
    with scenarios {
  with_server(() => {
    ann = hire_and_stall(["Ann"])[0]
    let_a_day_pass()
    listed = notices()
    id = listed.text_at("notices.0.notice")
    expect listed.int_at("notices.size") == 1 and listed.json_at("next") == "null"
    expect "/recruits/{listed.text_at("notices.0.id")}" == ann
    expect listed.text_at("notices.0.name") == "Ann"
    expect listed.text_at("notices.0.made_on") == march(2)
    expect listed.json_at("notices.0.departure_was") == "null"
    expect listed.text_at("notices.0.departure") == march(18)
    expect listed.json_at("notices.0.canceled") == "[]"
    expect listed.json_at("notices.0.booked") == `[{"step":"cert","on":"2027-03-13"}]`

    power_loss()
    start([])
    expect notices().body == listed.body
    expect desk().delete("/notices/{id}").status() == 204
    expect notices().int_at("notices.size") == 0
    expect desk().delete("/notices/{id}").status() == 404
    expect desk().delete("/notices/unknown").status() == 404
    expect plan_of(ann) == "cert 2, visa 3, cert 13 => 18"
  })
}

test "a notice outlasts later changes and the departure, but not its recruit" with scenarios {
  with_server(() => {
    [ann, bo] = hire_and_stall(["Ann", "Bo"]) else panic("two")
    let_a_day_pass()
    (all, for_bo) = (notices().body, notices().json_at("notices.1"))
    _ = set_places("cert", [14], 2)
    expect set_places("cert", [13], 0).int_at("changes.size") == 2
    move_clock(day * 30)
    wait(5s)
    expect desk().get(ann).text_at("status") == "departed" and notices().body == all

    _ = desk().delete(ann)
    expect notices().json_at("notices") == "[{for_bo}]"
    _ = desk().delete(bo)
    expect notices().int_at("notices.size") == 0
  })
}

test "a try that changes nothing leaves no notice, and nor does a change that a reply lists"
    with scenarios {
  with_server(() => {
    ann = hire_and_stall(["Ann"])[0]
    _ = set_places("cert", [13], 0)
    let_a_day_pass()
    expect plan_of(ann) == "cert 2, visa 3 => no_place cert"
    expect set_places("cert", [13], 1).text_at("changes.0.departure") == march(18)
    let_a_day_pass()
    expect notices().int_at("notices.size") == 0
  })
}

test "a notice lists the appointments that the job moved" with scenarios {
  with_server(() => {
    _ = hire_and_stall(["Ann"])

    // The visa that she's booked for would run out before the next certificate.
    define("visa", `{"needs":["cert"],"result_days":15,"valid_days":2,"passport":"kept"}`)
    open("cert", [20])
    open("visa", [6])
    _ = set_places("cert", [13], 0)
    let_a_day_pass()
    expect notices().json_at("notices.0.canceled") == `[{"step":"visa","on":"2027-03-03"}]`
    expect notices().json_at("notices.0.booked")
      == `[{"step":"visa","on":"2027-03-06"},{"step":"cert","on":"2027-03-20"}]`
  })
}

test "notices come oldest first, in pages that a deletion doesn't upset" with scenarios {
  with_server(() => {
    define("medical", `{"result_days":0,"valid_days":5}`)
    define("permit", `{"needs":["medical"],"result_days":2}`)
    open("medical", [3, 10])
    open("permit", [4])
    _ = hire("Ann", ["permit"])
    define("permit", `{"needs":["medical"],"result_days":8}`)
    _ = hire_and_stall(["Bo", "Cy"])
    for _ in 0..2 { let_a_day_pass() }

    first = desk().get("/notices?limit=2")
    expect [0, 1].map(i => first.text_at("notices.{i}.name")) == ["Bo", "Cy"]
    _ = desk().delete("/notices/{first.text_at("notices.1.notice")}")
    second = desk().get("/notices?limit=2&from={first.text_at("next")}")
    expect second.int_at("notices.size") == 1 and second.json_at("next") == "null"
    expect second.text_at("notices.0.name") == "Ann"
    expect second.text_at("notices.0.made_on") == march(3)
    expect desk().get("/notices?limit=201").status() == 400
  })
}

test "whatever fails, each change that the job makes is in exactly one notice" with scenarios {
  with_server(() => {
    paths = hire_and_stall(["Ann", "Bo"])
    simulate(let_a_day_pass)
    wait(2m)  // A job that failed is tried again within a minute.
    listed = notices()
    expect listed.int_at("notices.size") == 2
    for i, path in paths {
      expect plan_of(path) == "cert 2, visa 3, cert 13 => 18"
      expect "/recruits/{listed.text_at("notices.{i}.id")}" == path
    }
  })
}

test "when a request races the job, the change is in its reply or in a notice, and not both"
    with scenarios {
  delay = each(0s, 1s, 2s, 3s)
  with_server(() => {
    ann = hire_and_stall(["Ann"])[0]
    replies = simulate(only: [], () => {
      move_clock(day)
      wait(delay)
      tasks.map_index(2, _ => rebook(ann))
    })

    wait(5s)
    expect replies.sum(reply => reply.int_at("changes.size")) + notices().int_at("notices.size")
      == 1
  })
}

test "when two delete a notice at once, only one of them does" with scenarios {
  with_notices(() => {
    path = "/notices/{notices().text_at("notices.0.notice")}"
    statuses = simulate(only: [], () => tasks.map_index(2, _ => desk().delete(path).status()))
    expect statuses.sorted() == [204, 404]
    other = "/notices/{notices().text_at("notices.0.notice")}"
    expect_done_once("told", client => client.delete(other))
    expect notices().int_at("notices.size") == 1
  })
}

// Only the job can make a notice, so this starts on the 2nd with some to spare.
fn with_notices(scene: fn()) {
  with_server(() => {
    _ = hire_and_stall(["Ann", "Bo", "Cy"])
    let_a_day_pass()
    scene()
  })
}

// The next two tests find each route by themselves, starting from the requests that are made here.
fn set_up_coordinator(name: Str) -> Customer {
  client = coordinator(name)
  _ = client.put("/steps/photo", `{"result_days":1,"valid_days":10}`)
  _ = client.put("/steps/visa", `{"needs":["photo"],"result_days":3,"passport":"kept"}`)
  for step in ["photo", "visa"] {
    _ = client.put("/steps/{step}/slots", slots_body([3, 4, 6, 9, 10, 13], 1))
  }

  recruit = path_of(client.post("/recruits", hire_body(name, ["visa"])))
  _ = client.post("{recruit}/documents", json.encode(document("photo", 2)))
  _ = client.put("{recruit}/visits/photo/{march(2)}", `{"ready_on":"2027-03-05"}`)
  _ = client.put("{recruit}/days-off", days_off_body([(4, 6), (12, 12)]))
  _ = client.put("{recruit}/requires", list_body(["photo"]))
  _ = client.delete("/notices/{client.get("/notices").text_at("notices.0.notice")}")
  Customer { people: [client] }
}

test "every route is for coordinators only, who share everything" with scenarios {
  set_time_limit(5m)
  access_test.run(with_notices, set_up_coordinator, [:shared("/*")])
}

test "no sequence of requests breaks a rule" (seed: request_search.Seed) with scenarios {
  set_time_limit(5m)
  request_search.run(with_notices, seed, set_up_coordinator)
}

test "a revoked visa is applied for again, and a stay at another embassy stands" with scenarios {
  with_server(() => {
    define("chad", `{"result_days":2,"passport":"kept"}`)
    define("sudan", `{"result_days":10,"passport":"kept"}`)
    open("chad", [13])
    open("sudan", [2])
    ann = hire("Ann", ["chad", "sudan"], [document("chad", -9)])
    expect plan_of(ann) == "chad 2027-02-19, sudan 2 => 12"
    move_clock(day * 3)
    expect report(ann, "chad", -9, ready_on: -9, valid_until: 3).status() == 200
    expect plan_of(ann) == "chad 2027-02-19, sudan 2, chad 13 => 15"
  })
}

test "a dropped step's visa needs no expiry once the passport was due back" with scenarios {
  with_server(() => {
    define("chad", `{"result_days":10,"passport":"kept"}`)
    define("medical", `{"result_days":1}`)
    open("chad", [2])
    open("medical", [15])
    ann = hire("Ann", ["chad"])
    move_clock(day * 2)
    expect give_list(ann, ["medical"]).text_at("departure") == march(16)
    move_clock(day * 8)
    expect is_refused(report(ann, "chad", 2, ready_on: 10), 409, "expiry_needed")
    move_clock(day)
    taken = report(ann, "chad", 2, ready_on: 10)
    expect taken.status() == 200 and taken.json_at("changes") == "[]"
    expect plan_of(ann) == "chad 2, medical 15 => 16"
  })
}

test "when a day loses places, one who's waiting gives theirs up before a later hire does"
    with scenarios {
  with_server(() => {
    for step in ["medical", "visa"] { define(step, `{"result_days":1}`) }

    _ = set_places("medical", [2], 2)
    open("medical", [6])
    open("visa", [4])
    (amina, ben) = (hire("Amina", ["medical", "visa"]), hire("Ben", ["medical"]))
    _ = set_places("visa", [4], 0)
    expect plan_of(amina) == "medical 2 => no_place visa" and plan_of(ben) == "medical 2 => 3"
    cut = set_places("medical", [2], 1)
    expect cut.int_at("changes.size") == 1 and cut.text_at("changes.0.name") == "Amina"
    expect plan_of(amina) == " => no_place visa" and plan_of(ben) == "medical 2 => 3"
  })
}

test "two who are waiting keep their appointments, even if they block each other" with scenarios {
  with_server(() => {
    for step in ["medical", "visa"] { define(step, `{"result_days":1}`) }

    open("medical", [2, 3])
    open("visa", [4, 5])
    (amina, ben) = (hire("Amina", ["medical", "visa"]), hire("Ben", ["medical", "visa"]))
    _ = set_places("medical", [2], 0)
    _ = set_places("visa", [5], 0)
    for recruit in [amina, ben] { expect rebook(recruit).json_at("changes") == "[]" }

    expect plan_of(amina) == "visa 4 => no_place medical"
    expect plan_of(ben) == "medical 3 => no_place visa"
    removed = desk().delete(ben)
    expect removed.int_at("changes.size") == 1 and removed.text_at("changes.0.name") == "Amina"
    expect plan_of(amina) == "medical 3, visa 4 => 5"
  })
}

test "confirming a result that's on time can bring the departure forward" with scenarios {
  with_server(() => {
    define("photo", `{"result_days":1}`)
    define("visa", `{"needs":["photo"],"result_days":2}`)
    open("photo", [2])
    open("visa", [21])
    ann = hire("Ann", ["visa"])
    expect set_places("visa", [3], 1).json_at("changes") == "[]"
    expect plan_of(ann) == "photo 2, visa 21 => 23"
    move_clock(day)
    expect report(ann, "photo", 2, ready_on: 3).status() == 200
    expect plan_of(ann) == "photo 2, visa 3 => 5"
  })
}

test "a dropped step can be removed, and defined and required again" with scenarios {
  with_server(() => {
    define("chad", `{"result_days":10,"passport":"kept"}`)
    define("medical", `{"result_days":1}`)
    open("chad", [3])
    open("medical", [2])
    ann = hire("Ann", ["chad"])
    expect give_list(ann, ["medical"]).text_at("departure") == march(3)
    expect desk().delete("/steps/chad").status() == 204
    kill()
    start([])
    define("chad", `{"result_days":4,"passport":"kept"}`)
    open("chad", [4])
    expect plan_of(ann) == "medical 2 => 3"
    expect give_list(ann, ["medical", "chad"]).json_at("changes.0.canceled") == "[]"
    expect plan_of(ann) == "medical 2, chad 4 => 8"
  })
}

test "an edit that only changes a booked course's length isn't listed in changes" with scenarios {
  with_server(() => {
    define("course", `{"result_days":10,"attend_days":2}`)
    open("course", [2])
    ann = hire("Ann", ["course"])
    expect plan_of(ann) == "course 2-3 => 12"
    edited = desk().put("/steps/course", `{"result_days":10,"attend_days":8}`)
    expect edited.json_at("changes") == "[]" and plan_of(ann) == "course 2-9 => 12"
  })
}

test "a record with 80 visits takes no more documents" with scenarios {
  with_server(() => {
    define("photo", `{"result_days":0}`)
    photos = List.filled_by(80, i => document("photo", i - 79))
    ann = hire("Ann", ["photo"], photos)
    record = desk().get(ann)
    expect record.text_at("departure") == march(1) and record.int_at("visits.size") == 80
    another = add_document(ann, document("photo", 1))
    expect is_refused(another, 409, "too_many_visits")
    expect desk().get(ann).body == record.body
  })
}
