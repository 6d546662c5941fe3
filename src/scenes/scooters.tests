// Registering and retiring scooters, and what their keys may do.
import tasks
import server/scenarios
import ../main { with_server }
import ./steps { Registered, by_school, draw, market, register, sign_up }

with scenarios

test "a manager registers, lists and retires scooters" {
  with_server(() => {
    ann = sign_up("ann")
    (first, second) = (register(ann, "SN-1"), register(ann, "SN-2"))
    expect ann.get("/scooters").int_at("scooters.size") == 2
    expect ann.delete(first.path).status() == 204
    expect ann.get(first.path).status() == 404 and ann.get(second.path).text_at("name") == "SN-2"
  })
}

test "a scooter's key can't do a manager's work" {
  with_server(() => {
    ann = sign_up("ann")
    zone_path = draw(ann, market)
    Registered { path, client } = register(ann, "SN-1")
    for reply in [
      client.get("/zones"),
      client.delete(zone_path),
      client.put("/fleet", `{"top_speed":99,"default_speed":99,"reach":8}`),
      client.post("/scooters", `{"name":"SN-2"}`),
      client.delete(path),
    ] {
      expect reply.status() == 401
    }
  })
}

test "only a scooter that's still in a fleet can check in" {
  with_server(() => {
    ann = sign_up("ann")
    (first, second) = (register(ann, "SN-1"), register(ann, "SN-2"))
    expect Registered { ..first, client: ann }.check_in(by_school, 34).status() == 401
    expect ann.delete(first.path).status() == 204
    expect first.check_in(by_school, 34).status() == 401
      and second.check_in(by_school, 34).status() == 200
    expect ann.delete("/me").status() == 204
    expect second.check_in(by_school, 34).status() == 401
  })
}

test "a scooter that's retired as it checks in doesn't come back" {
  with_server(() => {
    ann = sign_up("ann")
    registered = register(ann, "SN-1")
    replies = simulate(only: [], () => {
      tasks.map_index(2, i => if i == 0 {
        registered.check_in(by_school, 34)
      } else {
        ann.delete(registered.path)
      })
    })

    expect replies[0].status() is 200 | 401
    expect replies[1].status() == 204 and ann.get("/scooters").int_at("scooters.size") == 0
  })
}
