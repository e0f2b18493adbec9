fn needing(needs: Needs) -> Step { Step { needs, result_days: 1 } }

fn diamond() -> Catalog {
  var catalog = Catalog()
  catalog["visa"] = needing(["medical", "check"])
  catalog["medical"] = needing(["photo"])
  catalog["check"] = needing(["photo"])
  catalog["photo"] = needing([])
  catalog["training"] = needing([])
  catalog
}

test "each step comes once, after all that it needs" {
  expect in_working_order(diamond(), ["visa", "photo"]) == ["photo", "medical", "check", "visa"]
  expect in_working_order(diamond(), []).is_empty()
}

test "a step can't need itself, even through others" {
  check_definition(diamond(), "photo", needing(["training"]))
  for need in ["photo", "check", "visa"] {
    expect check_definition(diamond(), "photo", needing([need])) fails error.Error {
      status: 409,
      ..,
    }
  }
}

test "a full catalog takes no new step, but its steps can be edited" {
  var catalog = Catalog()
  for i in 0..200 { catalog["step-{i}"] = needing([]) }

  check_definition(catalog, "step-0", needing(["step-1"]))
  expect check_definition(catalog, "new", needing([])) fails error.Error { status: 409, .. }
}
