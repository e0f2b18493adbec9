// Hiring a recruit, and asking to rebook one.
import json
import server/scenarios { day, move_clock }
import ../main { with_server }
import ./client { define, desk, hire, is_refused, march, open, plan_of, rebook, send_hire }
import ./setups { hire_with_slack, set_up_visas }

with scenarios

test "a recruit is booked in a workable order, one embassy at a time" {
  with_server(() => {
    set_up_visas()
    ann = hire("Ann", ["transit", "entry"])
    expect plan_of(ann) == "photo 2, transit 3, entry 6 => 11"
    expect desk().get(ann).text_at("visits.0.valid_until") == march(14)
    expect desk().get("/steps/entry/slots").int_at("slots.4.booked") == 1

    move_clock(day * 5)
    expect desk().get(ann).text_at("visits.1.status") == "done"
    expect desk().get(ann).text_at("visits.2.status") == "awaiting_result"
    move_clock(day * 5)
    expect desk().get(ann).text_at("status") == "scheduled"
    move_clock(day)
    expect desk().get(ann).text_at("status") == "departed"
  })
}

test "nothing is booked before a recruit is available, or if there's no plan" {
  with_server(() => {
    set_up_visas()
    body = `{"name":"Ann","requires":["transit"],"available_from":"2027-03-30"}`
    expect desk().post("/recruits", body).text_at("departure") == "2027-04-03"
    bo = desk().post("/recruits", body).text_at("id")
    expect plan_of("/recruits/{bo}") == " => no_place transit"

    first_page = desk().get("/recruits?limit=1")
    expect desk().get("/recruits?from={first_page.text_at("next")}").text_at("recruits.0.id") == bo
    expect is_refused(send_hire("Cy", ["x-ray"]), 400, "unknown_step")
    expect is_refused(
      desk().post("/recruits", body.replace("2027", "9999")),
      400,
      "day_out_of_range",
    )
  })
}

test "a recruit who needs too many steps waits, whatever appointments others hold" {
  with_server(() => {
    _ = hire_with_slack(11)
    for i in 0..=40 {
      needs: List<Text> = if i == 0 { [] } else { ["step-{i - 1}"] }
      define("step-{i}", json.object().put("needs", needs).put("result_days", 0).finish())
      open("step-{i}", [2])
    }

    bo = send_hire("Bo", ["step-40"])
    expect bo.text_at("held_up_by.reason") == "too_many_steps"
  })
}

test "a recruit moves to new places only when asked, and only to leave sooner" {
  with_server(() => {
    define("training", `{"result_days":0}`)
    open("training", [9])
    ann = hire("Ann", ["training"])
    expect rebook(ann).int_at("changes.size") == 0
    open("training", [4])
    expect plan_of(ann) == "training 9 => 9"
    expect rebook(ann).text_at("departure") == march(4)
    expect desk().post("/recruits/nobody/rebook", "").status() == 404
  })
}
