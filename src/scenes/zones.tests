// Drawing zones.
import tasks
import server/scenarios { Reply, TestClient }
import ../main { with_server }
import ./steps { draw, market, school, sign_up }

with scenarios

fn draw_once(manager: TestClient, i: Int) -> Reply {
  manager.with_header("idempotency-key", "key-{i}").post("/zones", school)
}

test "a manager draws, lists, redraws and deletes zones" {
  with_server(() => {
    ann = sign_up("ann")
    (first, second) = (draw(ann, school), draw(ann, market))
    expect ann.get(first).body == school

    page = ann.get("/zones?limit=1")
    expect page.int_at("zones.size") == 1 and page.int_at("zones.0.strokes") == 2
    expect ann.get("/zones?from={page.text_at("next")}").text_at("zones.0.name") == "market"

    expect ann.put(first, market).status() == 200
    expect ann.get(first).body == market
    expect ann.delete(second).status() == 204
    expect ann.get(second).status() == 404 and ann.put(second, market).status() == 404
    expect ann.get("/zones").int_at("zones.size") == 1
  })
}

test "a zone that's empty, off the grid, inside out or without a speed is refused" {
  with_server(() => {
    ann = sign_up("ann")
    for drawn in [
      `{"name":"empty","speed":5}`,
      school.replace("101", "65536"),
      school.replace("101", "-1"),
      school.replace(`"speed":10,`, ""),
      school.replace("09:00", "07:30"),
      market.replace("105", "103"),
    ] {
      expect ann.post("/zones", drawn).status() == 400
    }
  })
}

test "whatever fails, an acknowledged zone is kept and a retry doesn't save it twice" {
  with_server(() => {
    ann = sign_up("ann")
    replies = simulate(() => tasks.map_index(3, i => draw_once(ann, i)))
    saved = ann.get("/zones")
    for reply in replies {
      if reply.end is :status(201) { expect saved.contains(reply.text_at("id")) }
    }

    expect tasks.map_index(3, i => draw_once(ann, i)).all(reply => reply.status() == 201)
    expect ann.get("/zones").int_at("zones.size") == 3
  })
}

test "a zone that's deleted while it's being redrawn doesn't come back" {
  with_server(() => {
    ann = sign_up("ann")
    path = draw(ann, school)
    replies = simulate(only: [], () => {
      tasks.map_index(2, i => if i == 0 { ann.put(path, market) } else { ann.delete(path) })
    })

    expect replies[1].status() == 204 and ann.get(path).status() == 404
  })
}
