// How the scenes talk to the server, as a coordinator would.
import json { Json }
import time
import server/scenarios { Reply, TestClient, as_user, day, move_clock, power_loss, start, wait }

pub fn token_of(name: Str) -> Text { "{name}-0123456789abcdef" }

pub fn coordinator(name: Str) -> TestClient {
  as_user(name).with_header("authorization", "Bearer {token_of(name)}")
}

pub fn desk() -> TestClient { coordinator("desk") }

// Tests give a day by its number in March 2027, which runs on past both ends. So 0 is February 28,
// and 32 is April 1.
pub fn march(n: Int) -> Text {
  date = time.Date { year: 2027, month: 3, day: 1 }.plus_days(n - 1) else panic("it's a date")
  date.text()
}

pub fn is_refused(reply: Reply, status: Int, code: Str) -> Bool {
  reply.status() == status and reply.text_at("error") == code
}

pub fn define(step: Str, body: Str) { expect desk().put("/steps/{step}", body).status() == 200 }

// Gives each of these days in March that many places.
pub fn slots_body(days: [Int], places: Int) -> Text {
  slots = days.map(n => json.object().put("on", march(n)).put("places", places).finish())
  `{"slots":[` + slots.join(",") + "]}"
}

pub fn set_places(step: Str, days: [Int], places: Int) -> Reply {
  desk().put("/steps/{step}/slots", slots_body(days, places))
}

pub fn open(step: Str, days: [Int]) { expect set_places(step, days, 1).status() == 200 }

pub fn every_day() -> List<Int> { List.filled_by(30, i => i + 2) }

pub data Document is Json { step: Text, ready_on: Text, valid_until: Text? = none }

pub fn document(step: Str, ready_on: Int, valid_until: Int? = none) -> Document {
  Document { step, ready_on: march(ready_on), valid_until: valid_until.map(march) }
}

pub data Range is Json { from: Text, through: Text }

pub fn ranges(days_off: [(Int, Int)]) -> List<Range> {
  days_off.map(((from, through)) => Range { from: march(from), through: march(through) })
}

data NewRecruit is Json {
  name: Text,
  requires: List<Text>,
  documents: List<Document>? = none,
  days_off: List<Range>? = none,
}

// What isn't given is left out.
pub fn hire_body(
  name: Str,
  requires: List<Text>,
  documents: List<Document>? = none,
  days_off: List<(Int, Int)>? = none,
) -> Text {
  json.encode(NewRecruit { name, requires, documents, days_off: days_off.map(off => ranges(off)) })
}

pub fn send_hire(
  name: Str,
  requires: List<Text>,
  documents: List<Document>? = none,
  days_off: List<(Int, Int)>? = none,
) -> Reply {
  desk().post("/recruits", hire_body(name, requires, documents, days_off))
}

// The same, for a hire that has to succeed. Returns the new recruit's path.
pub fn hire(
  name: Str,
  requires: List<Text>,
  documents: List<Document>? = none,
  days_off: List<(Int, Int)>? = none,
) -> Text {
  reply = send_hire(name, requires, documents, days_off)
  expect reply.status() == 201
  path_of(reply)
}

pub fn path_of(hired: Reply) -> Text { "/recruits/{hired.text_at("id")}" }

pub fn add_document(recruit: Str, added: Document) -> Reply {
  desk().post("{recruit}/documents", json.encode(added))
}

data Report is Json { ready_on: Text, valid_until: Text? }

pub fn report(recruit: Str, step: Str, on: Int, ready_on: Int, valid_until: Int? = none) -> Reply {
  body = Report { ready_on: march(ready_on), valid_until: valid_until.map(march) }
  desk().put("{recruit}/visits/{step}/{march(on)}", json.encode(body))
}

pub fn report_missed(recruit: Str, step: Str, on: Int) -> Reply {
  desk().delete("{recruit}/visits/{step}/{march(on)}")
}

pub fn rebook(recruit: Str) -> Reply { desk().post("{recruit}/rebook", "") }

pub fn days_off_body(days_off: [(Int, Int)]) -> Text {
  json.object().put("days_off", ranges(days_off)).finish()
}

pub fn give_days_off(recruit: Str, days_off: [(Int, Int)]) -> Reply {
  desk().put("{recruit}/days-off", days_off_body(days_off))
}

pub fn list_body(requires: List<Text>) -> Text { json.object().put("requires", requires).finish() }

pub fn give_list(recruit: Str, requires: List<Text>) -> Reply {
  desk().put("{recruit}/requires", list_body(requires))
}

// Sums up a recruit by days in March, as in "photo 2, course 3-6 => 8".
pub fn plan_of(path: Str) -> Text {
  recruit = desk().get(path)
  visits = List.filled_by(recruit.int_at("visits.size"), i => {
    on = day_in_march(recruit.text_at("visits.{i}.on"))
    ends_on = day_in_march(recruit.text_at("visits.{i}.ends_on"))
    "{recruit.text_at("visits.{i}.step")} {on}" + if ends_on == on { "" } else { "-{ends_on}" }
  })

  ending = if recruit.text_at("status") == "waiting" {
    "{recruit.text_at("held_up_by.reason")} {recruit.text_at("held_up_by.step")}"
  } else {
    day_in_march(recruit.text_at("departure"))
  }

  "{visits.join(", ")} => {ending}"
}

fn day_in_march(date: Str) -> Text { date.trim_prefix("2027-03-").trim_prefix("0") }

pub fn hold_up(recruit: Str) -> Text {
  reply = desk().get(recruit)
  "{reply.text_at("held_up_by.step")} {reply.text_at("held_up_by.reason")}"
}

pub fn notices() -> Reply { desk().get("/notices") }

pub fn let_a_day_pass() {
  move_clock(day)
  wait(5s)  // for the background job
}

// Sends a write, cuts the power, and sends it again with the same key.
pub fn expect_done_once(key: Str, send: fn(TestClient) -> Reply) {
  client = desk().with_header("idempotency-key", key)
  first = send(client)
  expect 200 <= first.status() <= 204
  saved = ["/recruits", "/steps"].map(path => desk().get(path).body)
  power_loss()
  start([])
  expect ["/recruits", "/steps"].map(path => desk().get(path).body) == saved
  again = send(client)
  expect again.status() == first.status() and again.body == first.body
  expect ["/recruits", "/steps"].map(path => desk().get(path).body) == saved
}
