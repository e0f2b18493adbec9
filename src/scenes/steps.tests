// Defining and removing steps, and setting their places.
import server/scenarios { day, kill, move_clock, start }
import ../main { with_server }
import ./client { define, desk, hire, is_refused, march, open, set_places }
import ./setups { set_up_visas }

with scenarios

test "a step is saved, and survives a crash" {
  with_server(() => {
    define("photo", `{"result_days":1,"valid_days":180}`)
    define("visa", `{"needs":["photo"],"result_days":5,"passport":"kept"}`)
    kill()
    start([])
    expect desk().get("/steps").json_at("steps.visa")
      == `{"needs":["photo"],"result_days":5,"passport":"kept"}`
  })
}

test "a step that makes no sense is refused" {
  with_server(() => {
    define("photo", `{"result_days":0}`)
    for body in [
      `{}`,
      `{"result_days":-1}`,
      `{"result_days":1,"valid_days":0}`,
      `{"result_days":0,"passport":"kept"}`,
      `{"result_days":1,"pasport":"kept"}`,
      `{"result_days":4,"attend_days":0}`,
      `{"result_days":4,"attend_days":5}`,
    ] {
      expect desk().put("/steps/visa", body).status() == 400
    }

    needs_photo = `{"needs":["photo"],"result_days":1}`
    expect is_refused(desk().put("/steps/photo", needs_photo), 409, "circular_needs")
    needs_x_ray = `{"needs":["x-ray"],"result_days":1}`
    expect is_refused(desk().put("/steps/visa", needs_x_ray), 400, "unknown_step")
  })
}

test "places are set for the days that are listed, from tomorrow on" {
  with_server(() => {
    expect set_places("photo", [2], 1).status() == 404
    define("photo", `{"result_days":0}`)
    open("photo", [4, 2, 3])
    _ = set_places("photo", [3], 0)
    expect is_refused(set_places("photo", [5, 1], 1), 400, "day_out_of_range")
    expect is_refused(set_places("photo", [5, 5], 1), 400, "repeated_day")
    too_far = `{"slots":[{"on":"2029-03-01","places":1}]}`
    expect is_refused(desk().put("/steps/photo/slots", too_far), 400, "day_out_of_range")

    listed = desk().get("/steps/photo/slots")
    expect listed.int_at("slots.size") == 2
    expect listed.text_at("slots.0.on") == march(2) and listed.text_at("slots.1.on") == march(4)

    move_clock(day)
    expect desk().get("/steps/photo/slots").int_at("slots.size") == 1
  })
}

test "a step can be removed once nothing refers to it" {
  with_server(() => {
    set_up_visas()
    ann = hire("Ann", ["entry"])
    expect is_refused(desk().delete("/steps/entry"), 409, "step_in_use")
    _ = desk().delete(ann)
    expect is_refused(desk().delete("/steps/photo"), 409, "step_in_use")
    expect desk().delete("/steps/entry").status() == 204
    expect desk().delete("/steps/entry").status() == 404
    define("entry", `{"result_days":1}`)
    expect desk().get("/steps/entry/slots").int_at("slots.size") == 0
  })
}
