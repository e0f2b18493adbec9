// The notices that the background job leaves.
import tasks
import server/scenarios { day, move_clock, power_loss, start, wait }
import ../main { with_server }
import ./client {
  define, desk, expect_done_once, hire, let_a_day_pass, march, notices, open, plan_of, rebook,
  set_places,
}
import ./setups { hire_and_stall, with_notices }

with scenarios

test "the background job leaves a notice, which stays until the recruit has been told" {
  with_server(() => {
    ann = hire_and_stall(["Ann"])[0]
    let_a_day_pass()
    listed = notices()
    id = listed.text_at("notices.0.notice")
    expect listed.int_at("notices.size") == 1 and listed.json_at("next") == "null"
    expect "/recruits/{listed.text_at("notices.0.id")}" == ann
    expect listed.text_at("notices.0.name") == "Ann"
    expect listed.text_at("notices.0.made_on") == march(2)
    expect listed.json_at("notices.0.departure_was") == "null"
    expect listed.text_at("notices.0.departure") == march(18)
    expect listed.json_at("notices.0.canceled") == "[]"
    expect listed.json_at("notices.0.booked") == `[{"step":"cert","on":"2027-03-13"}]`

    power_loss()
    start([])
    expect notices().body == listed.body
    expect desk().delete("/notices/{id}").status() == 204
    expect notices().int_at("notices.size") == 0
    expect desk().delete("/notices/{id}").status() == 404
    expect desk().delete("/notices/unknown").status() == 404
    expect plan_of(ann) == "cert 2, visa 3, cert 13 => 18"
  })
}

test "a notice outlasts later changes and the departure, but not its recruit" {
  with_server(() => {
    [ann, bo] = hire_and_stall(["Ann", "Bo"]) else panic("two")
    let_a_day_pass()
    (all, for_bo) = (notices().body, notices().json_at("notices.1"))
    _ = set_places("cert", [14], 2)
    expect set_places("cert", [13], 0).int_at("changes.size") == 2
    move_clock(day * 30)
    wait(5s)
    expect desk().get(ann).text_at("status") == "departed" and notices().body == all

    _ = desk().delete(ann)
    expect notices().json_at("notices") == "[{for_bo}]"
    _ = desk().delete(bo)
    expect notices().int_at("notices.size") == 0
  })
}

test "a try that changes nothing leaves no notice, and nor does a change that a reply lists" {
  with_server(() => {
    ann = hire_and_stall(["Ann"])[0]
    _ = set_places("cert", [13], 0)
    let_a_day_pass()
    expect plan_of(ann) == "cert 2, visa 3 => no_place cert"
    expect set_places("cert", [13], 1).text_at("changes.0.departure") == march(18)
    let_a_day_pass()
    expect notices().int_at("notices.size") == 0
  })
}

test "a notice lists the appointments that the job moved" {
  with_server(() => {
    _ = hire_and_stall(["Ann"])

    // The visa that she's booked for would run out before the next certificate.
    define("visa", `{"needs":["cert"],"result_days":15,"valid_days":2,"passport":"kept"}`)
    open("cert", [20])
    open("visa", [6])
    _ = set_places("cert", [13], 0)
    let_a_day_pass()
    expect notices().json_at("notices.0.canceled") == `[{"step":"visa","on":"2027-03-03"}]`
    expect notices().json_at("notices.0.booked")
      == `[{"step":"visa","on":"2027-03-06"},{"step":"cert","on":"2027-03-20"}]`
  })
}

test "notices come oldest first, in pages that a deletion doesn't upset" {
  with_server(() => {
    define("medical", `{"result_days":0,"valid_days":5}`)
    define("permit", `{"needs":["medical"],"result_days":2}`)
    open("medical", [3, 10])
    open("permit", [4])
    _ = hire("Ann", ["permit"])
    define("permit", `{"needs":["medical"],"result_days":8}`)
    _ = hire_and_stall(["Bo", "Cy"])
    for _ in 0..2 { let_a_day_pass() }

    first = desk().get("/notices?limit=2")
    expect [0, 1].map(i => first.text_at("notices.{i}.name")) == ["Bo", "Cy"]
    _ = desk().delete("/notices/{first.text_at("notices.1.notice")}")
    second = desk().get("/notices?limit=2&from={first.text_at("next")}")
    expect second.int_at("notices.size") == 1 and second.json_at("next") == "null"
    expect second.text_at("notices.0.name") == "Ann"
    expect second.text_at("notices.0.made_on") == march(3)
    expect desk().get("/notices?limit=201").status() == 400
  })
}

test "whatever fails, each change that the job makes is in exactly one notice" {
  with_server(() => {
    paths = hire_and_stall(["Ann", "Bo"])
    simulate(let_a_day_pass)
    wait(2m)  // A job that failed is tried again within a minute.
    listed = notices()
    expect listed.int_at("notices.size") == 2
    for i, path in paths {
      expect plan_of(path) == "cert 2, visa 3, cert 13 => 18"
      expect "/recruits/{listed.text_at("notices.{i}.id")}" == path
    }
  })
}

test "when a request races the job, the change is in its reply or in a notice, and not both" {
  delay = each(0s, 1s, 2s, 3s)
  with_server(() => {
    ann = hire_and_stall(["Ann"])[0]
    replies = simulate(only: [], () => {
      move_clock(day)
      wait(delay)
      tasks.map_index(2, _ => rebook(ann))
    })

    wait(5s)
    expect replies.sum(reply => reply.int_at("changes.size")) + notices().int_at("notices.size")
      == 1
  })
}

test "when two delete a notice at once, only one of them does" {
  with_notices(() => {
    path = "/notices/{notices().text_at("notices.0.notice")}"
    statuses = simulate(only: [], () => tasks.map_index(2, _ => desk().delete(path).status()))
    expect statuses.sorted() == [204, 404]
    other = "/notices/{notices().text_at("notices.0.notice")}"
    expect_done_once("told", client => client.delete(other))
    expect notices().int_at("notices.size") == 1
  })
}
