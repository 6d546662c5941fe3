// A scene runs the real server on a simulated network, disk and clock. Those here are about the
// server as a whole, and src/scenes/ has a file for each other subject.
import json
import server/access_test { Customer }
import server/request_search
import server/scenarios
import server/two_worlds
import ./scenes/steps { by_school, draw, log_in, market, register, school, sign_up }

pub fn with_server(scenario: fn()) { scenarios.run(main, scenario) }

fn set_up_customer(name: Str) -> Customer {
  (manager, spare) = (sign_up(name), log_in(name))
  expect manager.put("/fleet", `{"top_speed":20,"default_speed":5,"reach":8}`).status() == 200
  drawn = school.replace("school", "{name} school")
  expect manager.put(draw(manager, drawn), drawn).status() == 200
  registered = register(manager, "{name} scooter")
  expect registered.check_in(by_school, 34).status() == 200
  Customer {
    people: [manager, registered.client],
    leavers: [(spare, spare.new_request("POST", "/logout", ""))],
  }
}

test "each route keeps fleets apart" with scenarios {
  set_time_limit(5m)
  access_test.run(with_server, set_up_customer)
}

test "no sequence of requests breaks a rule" (seed: request_search.Seed) with scenarios {
  request_search.run(with_server, seed, set_up_customer)
}

// A pack has no names in it, so the access test can't recognize one that leaks.
test "a preview shows none of another fleet's zones" with scenarios {
  with_server(() => {
    _ = draw(sign_up("ann"), market)
    expect sign_up("bo").get("/preview?x=102&y=100&memory=34").int_at("rectangles.size") == 0
  })
}

test "a fleet can't tell that another has zones, scooters or settings" with scenarios {
  set_time_limit(5m)
  two_worlds.run(with_server, worlds => {
    (ann, bo) = (sign_up("ann"), sign_up("bo"))
    (hers, his) = (register(ann, "SN-1"), register(bo, "SN-1"))
    _ = draw(bo, school)
    outsiders = [bo, his.client]
    hidden = worlds.secretly(owner: ann, outsiders, () => ann.post("/zones", market))
    _ = worlds.secretly(owner: ann, outsiders, () => ann.post("/scooters", `{"name":"SN-2"}`))
    _ = worlds.secretly(owner: ann, outsiders, () => hers.check_in(by_school, 34))
    _ = worlds.secretly(
      owner: ann,
      outsiders,
      () => ann.put("/fleet", `{"top_speed":20,"default_speed":5,"reach":8}`),
    )

    _ = (register(bo, "SN-2"), his.update(by_school, 34))
    for client in outsiders { _ = client.put("/zones/{hidden.text_at("id")}", school) }
    _ = bo.put(draw(bo, school), market)
    worlds.also_get([
      "/preview?x=102&y=100&memory=34", "/zones?limit=1", "/scooters?limit=1&outdated=true",
    ])
  })
}

test "a page of either list may have 1 to 200 items" with scenarios {
  with_server(() => {
    ann = sign_up("ann")
    for path in ["/scooters", "/zones"] {
      for (limit, status) in [(0, 400), (200, 200), (201, 400)] {
        expect ann.get("{path}?limit={limit}").status() == status
      }
    }
  })
}

test "a scooter's or a zone's name may have 1 to 200 bytes" with scenarios {
  with_server(() => {
    (ann, longest) = (sign_up("ann"), "é".repeat(100))
    for (name, status) in [(longest, 201), ("{longest}x", 400), ("", 400)] {
      expect ann.post("/scooters", json.object().put("name", name).finish()).status() == status
      expect ann.post("/zones", market.replace("market", name)).status() == status
    }
  })
}
