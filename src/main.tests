// A scene runs the real server on a simulated network, disk and clock, from Monday 2027-03-01. This
// file has those about every route at once, and scenes/ has a file for each subject.
import json
import server/access_test { Customer }
import server/request_search
import server/scenarios { anonymous }
import ./scenes/client {
  coordinator, days_off_body, document, hire_body, list_body, march, path_of, slots_body, token_of,
}
import ./scenes/setups { with_notices }

with scenarios

pub fn with_server(scene: fn()) {
  var pairs = ["desk:{token_of("desk")}"].list()
  for name in access_test.names { pairs.push("{name}:{token_of(name)}") }

  scenarios.run(main, settings: ["COORDINATOR_TOKENS={pairs.join(",")}"], scene)
}

test "a stranger can't read or write" {
  with_server(() => {
    for stranger in [anonymous(), coordinator("impostor")] {
      expect stranger.get("/steps").status() == 401
      expect stranger.get("/notices").status() == 401
      expect stranger.delete("/notices/any").status() == 401
      expect stranger.put("/recruits/any/days-off", `{"days_off":[]}`).status() == 401
      expect stranger.put("/recruits/any/requires", list_body(["photo"])).status() == 401
      expect stranger.put("/steps/photo", `{"result_days":0}`).status() == 401
    }
  })
}

// The next two tests find each route by themselves, starting from the requests that are made here.
fn set_up_coordinator(name: Str) -> Customer {
  client = coordinator(name)
  _ = client.put("/steps/photo", `{"result_days":1,"valid_days":10}`)
  _ = client.put("/steps/visa", `{"needs":["photo"],"result_days":3,"passport":"kept"}`)
  for step in ["photo", "visa"] {
    _ = client.put("/steps/{step}/slots", slots_body([3, 4, 6, 9, 10, 13], 1))
  }

  recruit = path_of(client.post("/recruits", hire_body(name, ["visa"])))
  _ = client.post("{recruit}/documents", json.encode(document("photo", 2)))
  _ = client.put("{recruit}/visits/photo/{march(2)}", `{"ready_on":"2027-03-05"}`)
  _ = client.put("{recruit}/days-off", days_off_body([(4, 6), (12, 12)]))
  _ = client.put("{recruit}/requires", list_body(["photo"]))
  _ = client.delete("/notices/{client.get("/notices").text_at("notices.0.notice")}")
  Customer { people: [client] }
}

test "every route is for coordinators only, who share everything" {
  set_time_limit(5m)
  access_test.run(with_notices, set_up_coordinator, [:shared("/*")])
}

test "no sequence of requests breaks a rule" (seed: request_search.Seed) {
  set_time_limit(5m)
  request_search.run(with_notices, seed, set_up_coordinator)
}
