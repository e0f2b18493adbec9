// Edits that make a dropped step needed again, and undoing them.
import server/scenarios { day, kill, move_clock, start }
import ../main { with_server }
import ./client {
  add_document, define, desk, document, give_days_off, give_list, hire, is_refused, march, open,
  plan_of, report, set_places,
}
import ./setups { hire_and_drop_permit, hire_and_hand_in_passport, hire_for_one_of_two_embassies }

with scenarios

const medical_with_permit = `{"needs":["permit"],"result_days":2}`

// An edit then makes the medical need the permit, so she's booked to renew both documents.
fn hire_and_book_renewals() -> Text {
  ann = hire_and_drop_permit(valid_days: 5, cert_open_on: [2])
  open("cert", [9])
  open("permit", [10])
  define("medical", medical_with_permit)
  expect plan_of(ann) == "cert 2, permit 3, cert 9, permit 10, medical 11 => 13"
  ann
}

test "a dropped step counts again if an edit makes it needed" {
  with_server(() => {
    ann = hire_and_drop_permit()
    define("medical", `{"needs":["permit"],"result_days":2}`)
    expect plan_of(ann) == "cert 2, permit 3, cert 10, medical 11 => 13"
  })
}

test "an edit to a step that's done brings no dropped document back" {
  (is_edited_first, gets_another_list) = each((false, false), (false, true), (true, false))
  with_server(() => {
    define("cert", `{"result_days":0,"valid_days":5}`)
    define("permit", `{"needs":["cert"],"result_days":1}`)
    define("medical", `{"result_days":1}`)
    define("visa", `{"result_days":6,"passport":"kept"}`)
    for (step, on) in [("cert", 2), ("permit", 3), ("medical", 2), ("visa", 5)] { open(step, [on]) }

    ann = hire("Ann", ["permit", "medical"])
    move_clock(day * 3)
    edited = `{"needs":["permit"],"result_days":1}`
    if is_edited_first { define("medical", edited) }
    _ = give_list(ann, ["medical", "visa"])
    define("medical", edited)
    if gets_another_list {
      define("photo", `{"result_days":0}`)
      _ = add_document(ann, document("photo", 1))
      _ = give_list(ann, ["medical", "visa", "photo"])
    }

    expect plan_of(ann).ends_with("cert 2, medical 2, permit 3, visa 5 => 11")
    move_clock(day * 2)
    expect report(ann, "visa", 5, ready_on: 12).json_at("changes.0.booked") == "[]"
    expect plan_of(ann).ends_with("cert 2, medical 2, permit 3, visa 5 => 12")
  })
}

test "a step that's done again after an edit needs the dropped documents" {
  with_server(() => {
    ann = hire_and_drop_permit()
    dated = document("medical", 1, valid_until: 8)
    expect add_document(ann, dated).text_at("departure") == march(4)
    define("medical", medical_with_permit)
    _ = give_days_off(ann, [(4, 7)])
    expect plan_of(ann) == "medical 1, cert 2, permit 3 => 8"
    _ = give_days_off(ann, [(4, 8)])
    expect plan_of(ann) == "medical 1, cert 2, permit 3, cert 10, medical 11 => 13"
  })
}

test "an edit that's undone leaves no dropped document to renew" {
  with_server(() => {
    ann = hire_and_drop_permit(valid_days: 5, cert_open_on: [2])
    define("medical", medical_with_permit)
    expect plan_of(ann) == "cert 2, permit 3 => no_place cert"
    define("medical", `{"result_days":2}`)
    expect plan_of(ann) == "cert 2, permit 3, medical 11 => 13"
  })
}

test "nor does it if the renewals were booked, or have taken place" {
  has_renewed = each(false, true)
  with_server(() => {
    ann = hire_and_book_renewals()
    kill()
    start([])
    move_clock(day * if has_renewed { 6 } else { 0 })
    define("medical", `{"result_days":2}`)
    done = if has_renewed { "cert 2, permit 3, cert 9, permit 10" } else { "cert 2, permit 3" }
    expect plan_of(ann) == "{done}, medical 11 => 13"
    move_clock(day * if has_renewed { 1 } else { 7 })
    _ = report(ann, "medical", 11, ready_on: 20)
    expect plan_of(ann) == "{done}, medical 11 => 20"
  })
}

test "a departure that only waited for a renewal comes back when the edit is undone" {
  with_server(() => {
    ann = hire_and_drop_permit()
    _ = set_places("cert", [10], 0)
    open("cert", [30])
    define("medical", medical_with_permit)
    expect plan_of(ann) == "cert 2, permit 3, medical 11, cert 30 => 30"
    define("medical", `{"result_days":2}`)
    expect plan_of(ann) == "cert 2, permit 3, medical 11 => 13"
  })
}

test "a recruit who waits for the edited step keeps the renewals until the edit is undone" {
  with_server(() => {
    ann = hire_and_book_renewals()
    _ = set_places("medical", [11], 0)
    define("photo", `{"result_days":0}`)
    expect plan_of(ann) == "cert 2, permit 3, cert 9, permit 10 => no_place medical"
    undone = desk().put("/steps/medical", `{"result_days":2}`)
    expect undone.int_at("changes.0.canceled.size") == 2
    expect plan_of(ann) == "cert 2, permit 3 => no_place medical"
  })
}

test "an edit that's undone doesn't let a fetched passport pass for a visa" {
  with_server(() => {
    ann = hire_and_hand_in_passport()
    open("medical", [12])
    _ = give_list(ann, ["medical"])
    define("medical", `{"needs":["chad"],"result_days":1}`)
    expect plan_of(ann) == "chad 2, medical 12 => 13"
    define("medical", `{"result_days":1}`)
    expect is_refused(report(ann, "chad", 2, ready_on: 3), 409, "expiry_needed")
  })
}

test "a plan that still works doesn't come forward when an edit brings a step back" {
  with_server(() => {
    amina = hire_for_one_of_two_embassies()
    define("medical", `{"result_days":0}`)
    open("medical", [9])
    move_clock(day * 2)
    _ = give_list(amina, ["medical"])
    open("medical", [5])
    define("medical", `{"needs":["photo"],"result_days":0}`)
    expect plan_of(amina) == "photo 2, medical 9 => 9"
  })
}
