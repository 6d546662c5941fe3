// These tests run the real server on a simulated network, disk and clock.
import server/access_test { Customer }
import server/request_search
import server/scenarios { TestClient, anonymous, as_user, day, kill, start, wait }

fn with_server(scenario: fn()) { scenarios.run(main, scenario) }

fn sign_up(name: Str) -> TestClient {
  as_user(name).with_login(anonymous().post("/join", "name={name}&password={name}+password", :form))
}

fn log_in(name: Str) -> TestClient {
  as_user(name)
    .with_login(anonymous().post("/login", "name={name}&password={name}+password", :form))
}

fn set_up_customer(name: Str) -> Customer {
  (manager, spare) = (sign_up(name), log_in(name))
  expect manager.put("/fleet", `{"top_speed":20,"default_speed":5,"reach":8}`).status() == 200
  Customer { people: [manager], leavers: [(spare, spare.new_request("POST", "/logout", ""))] }
}

test "each route keeps fleets apart" with scenarios {
  set_time_limit(5m)
  access_test.run(with_server, set_up_customer)
}

test "no sequence of requests breaks a rule" (seed: request_search.Seed) with scenarios {
  request_search.run(with_server, seed, set_up_customer)
}

test "an old session needs the password to delete the account" with scenarios {
  with_server(() => {
    ann = sign_up("ann")
    wait(day)
    expect ann.delete("/me").status() == 403
    expect ann.call("DELETE", "/me", `{"password":"ann password"}`).status() == 204
  })
}

test "a fleet's settings are its own, and survive a crash" with scenarios {
  with_server(() => {
    (ann, bo) = (sign_up("ann"), sign_up("bo"))
    chosen = `{"top_speed":20,"default_speed":5,"reach":8}`
    expect ann.put("/fleet", chosen).status() == 200

    kill()
    start([])
    expect ann.get("/fleet").body == chosen
    expect bo.get("/fleet").body == `{"top_speed":25,"default_speed":6,"reach":32}`
  })
}

test "a default speed over the top speed, or a reach out of range, is refused" with scenarios {
  with_server(() => {
    ann = sign_up("ann")
    expect ann.put("/fleet", `{"top_speed":20,"default_speed":21,"reach":8}`).status() == 400
    expect ann.put("/fleet", `{"top_speed":20,"default_speed":5,"reach":0}`).status() == 400
    expect ann.put("/fleet", `{"top_speed":20,"default_speed":5,"reach":65}`).status() == 400
  })
}
