// Requests at the same time, and retries after a failure.
import json
import tasks
import server/scenarios { Reply, day, move_clock }
import ../main { with_server }
import ./client {
  days_off_body, define, desk, document, expect_done_once, give_days_off, give_list, hire,
  hire_body, list_body, march, open, plan_of, send_hire, slots_body,
}
import ./setups { hire_with_slack, set_up_visas }

with scenarios

fn hire_with_key(i: Int) -> Reply {
  desk().with_header("idempotency-key", "key-{i}").post("/recruits", hire_body("Ann", ["training"]))
}

test "when three are hired at once for two places, one waits" {
  with_server(() => {
    define("training", `{"result_days":0}`)
    open("training", [2, 3])
    paths = simulate(only: [], () => tasks.map_index(3, i => hire("Recruit {i}", ["training"])))
    expect paths.map(path => plan_of(path)).sorted()
      == [" => no_place training", "training 2 => 2", "training 3 => 3"]
  })
}

test "when two want the same appointment at once, one gets it and its holder loses no time" {
  with_server(() => {
    ann = hire_with_slack(11)
    paths = simulate(only: [], () => tasks.map_index(2, i => hire("Recruit {i}", ["training"])))
    expect paths.map(path => plan_of(path)).sorted() == [" => no_place training", "training 2 => 3"]
    expect plan_of(ann) == "check 2, training 11 => 12"
  })
}

test "days off that race a hire never leave their recruit booked on one" {
  with_server(() => {
    ann = hire_with_slack(11)
    _ = simulate(only: [], () => tasks.map_index(2, i => {
      if i == 0 {
        give_days_off(ann, [(11, 11)])
      } else {
        send_hire("Bo", ["training"], days_off: [])
      }
    }))

    bo = "/recruits/{desk().get("/recruits").text_at("recruits.1.id")}"
    expect [
      ("training 2, check 2 => 12", "training 11 => 12"),
      ("check 2 => no_place training", "training 2 => 3"),
    ].any(((anns, bos)) => plan_of(ann) == anns and plan_of(bo) == bos)
  })
}

test "when two swap their lists at once, each gets the other's place" {
  with_server(() => {
    steps: List<Text> = ["photo", "medical"]
    for step in steps {
      define(step, `{"result_days":0}`)
      open(step, [2])
    }

    paths = steps.map(step => hire("Ann", [step]))
    _ = simulate(only: [], () => tasks.map_index(2, i => give_list(paths[i], [steps[1 - i]])))
    expect paths.map(path => plan_of(path)) == ["medical 2 => 2", "photo 2 => 2"]
  })
}

test "whatever fails, a confirmed booking is kept and a retry doesn't book twice" {
  with_server(() => {
    define("training", `{"result_days":0}`)
    open("training", [2, 3, 4])
    for reply in simulate(() => tasks.map_index(2, i => hire_with_key(i))) {
      if reply.end is :status(201) {
        expect desk().get("/recruits/{reply.text_at("id")}").json_at("visits")
          == reply.json_at("visits")
      }
    }

    retries = tasks.map_index(2, i => hire_with_key(i))
    expect retries.map(reply => reply.text_at("departure")).sorted() == [march(2), march(3)]
    expect desk().get("/recruits").int_at("recruits.size") == 2
  })
}

test "every kind of write survives a power failure, and its retry gets the first reply" {
  with_server(() => {
    set_up_visas()
    ann = hire("Ann", ["transit", "entry"])
    expect_done_once("hire", client => client.post("/recruits", hire_body("Bo", ["transit"])))
    expect_done_once("close", client => client.put("/steps/entry/slots", slots_body([6], 0)))
    open("entry", [6])
    expect_done_once("rebook", client => client.post("{ann}/rebook", ""))
    expect_done_once("away", client => client.put("{ann}/days-off", days_off_body([(6, 6)])))
    expect_done_once("repost", client => client.put("{ann}/requires", list_body(["entry"])))
    slower = `{"needs":["photo"],"result_days":6,"passport":"kept"}`
    expect_done_once("edit", client => client.put("/steps/entry", slower))

    move_clock(day)
    photo = "{ann}/visits/photo/{march(2)}"
    expect_done_once("late", client => client.put(photo, `{"ready_on":"2027-03-05"}`))
    expect_done_once("missed", client => client.delete(photo))
    expect_done_once(
      "bring",
      client => client.post("{ann}/documents", json.encode(document("photo", 1))),
    )
    expect_done_once("withdraw", client => client.delete(ann))
    expect_done_once("remove", client => client.delete("/steps/entry"))
  })
}
