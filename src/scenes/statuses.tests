// Which scooters are shown as current.
import json
import tasks
import server/scenarios { kill, start }
import ../grid { Cell }
import ../main { with_server }
import ../samples { on_street }
import ./steps {
  answer_without_pack, by_school, choice_in, choose, close_two_cells, draw, draw_cell, market,
  register, school, sign_up,
}

with scenarios

test "a scooter is current only from when it reports its pack until that's out of date" {
  with_server(() => {
    ann = sign_up("ann")
    zone_path = draw(ann, school)
    registered = register(ann, "SN-1")
    expect ann.get(registered.path).text_at("status") == "never_seen"
    id = registered.check_in(by_school, 100).text_at("pack_id")
    expect ann.get(registered.path).text_at("status") == "sent"
    _ = registered.check_in(by_school, 100, id)
    expect ann.get(registered.path).text_at("status") == "current"

    _ = draw(ann, market.replace("10", "90"))
    _ = ann.put(zone_path, school.replace("school", "college"))
    expect ann.get(registered.path).text_at("status") == "current"

    _ = match each(0..4) {
      0 => ann.post("/zones", market)
      1 => ann.put(zone_path, school.replace("09:00", "09:01"))
      2 => ann.delete(zone_path)
      else => ann.put("/fleet", `{"top_speed":25,"default_speed":5,"reach":32}`)
    }

    expect ann.get(registered.path).text_at("status") == "outdated"
  })
}

test "a zone at the top speed outdates no scooter until the top speed is raised" {
  with_server(() => {
    (ann, position) = (sign_up("ann"), Cell { x: 100, y: 100 })
    registered = register(ann, "SN-1")
    _ = registered.update(position, 34)
    _ = draw_cell(ann, 100, 100, speed: 25)
    expect ann.get(registered.path).text_at("status") == "current"

    _ = ann.put("/fleet", `{"top_speed":26,"default_speed":6,"reach":32}`)
    expect ann.get(registered.path).text_at("status") == "outdated"
    due = ann.get("{registered.path}/pack")
    expect due.int_at("rectangles.size") == 1 and due.int_at("rectangles.0.speed") == 25
    expect due.json_at("rectangles.0.area") == json.encode(position.rect())
  })
}

test "a scooter that was sent an edit isn't current when that edit is undone" {
  with_server(() => {
    ann = sign_up("ann")
    zone_path = draw(ann, market)
    registered = register(ann, "SN-1")
    id = registered.update(by_school, 100)
    _ = ann.put(zone_path, school)
    _ = registered.check_in(by_school, 100, id)
    _ = ann.put(zone_path, market)
    expect ann.get(registered.path).text_at("status") == "outdated"
  })
}

test "the outdated list has every scooter that isn't current" {
  with_server(() => {
    ann = sign_up("ann")
    _ = register(ann, "stale").update(by_school, 34)
    _ = draw(ann, market)
    _ = register(ann, "fresh").update(by_school, 34)
    _ = register(ann, "unconfirmed").check_in(by_school, 34)
    _ = register(ann, "boxed")

    page = ann.get("/scooters?outdated=true&limit=2")
    expect page.text_at("scooters.0.name") == "stale"
    expect page.text_at("scooters.1.name") == "unconfirmed"
    rest = ann.get("/scooters?outdated=true&from={page.text_at("next")}")
    expect rest.int_at("scooters.size") == 1 and rest.text_at("scooters.0.name") == "boxed"

    current = ann.get("/scooters?outdated=false")
    expect current.int_at("scooters.size") == 1 and current.text_at("scooters.0.name") == "fresh"
  })
}

test "with min_reach, an edit in any candidate's coverage outdates a scooter, and no other does" {
  with_server(() => {
    ann = sign_up("ann")

    // The coverages are x 32 to 127 by y 64 to 159, and x 62 to 154 by y 62 to 154.
    position = Cell { x: 95, y: 100 }
    _ = choose(ann, `"reach":32,"min_reach":31`)
    registered = register(ann, "SN-1")
    id = registered.check_in(position).text_at("pack_id")
    _ = registered.check_in(position, carried: id)

    _ = (draw_cell(ann, 155, 100, speed: 0), draw_cell(ann, 128, 155, speed: 0))
    _ = choose(ann, `"reach":32,"min_reach":31`)
    kill()
    start([])
    expect ann.get(registered.path).text_at("status") == "current"

    _ = match each(0..3) {
      0 => draw_cell(ann, 154, 100, speed: 0)
      1 => choose(ann, `"reach":32,"min_reach":30`).body
      else => choose(ann, `"reach":32,"min_reach":31,"max_extra_percent":100`).body
    }

    expect ann.get(registered.path).text_at("status") == "outdated"
    expect registered.check_in(position, carried: id).body == answer_without_pack(id, 32, "good")
    expect ann.get(registered.path).text_at("status") == "current"
  })
}

test "a scooter that checks in as a zone is drawn either gets it or is shown as outdated" {
  with_server(() => {
    ann = sign_up("ann")
    registered = register(ann, "SN-1")
    replies = simulate(only: [], () => {
      tasks.map_index(2, i => if i == 0 {
        registered.check_in(by_school, 34)
      } else {
        ann.post("/zones", market)
      })
    })

    has_zone = replies[0].int_at("pack.rectangles.size") == 1
    expect ann.get(registered.path).text_at("status") == if has_zone { "sent" } else { "outdated" }
  })
}

test "a scooter that checks in as its choice changes either gets the new one or is shown as outdated" {
  with_server(() => {
    ann = sign_up("ann")
    _ = choose(ann, `"reach":32,"min_reach":4`)
    second_zone = close_two_cells(ann)[1]
    registered = register(ann, "SN-1")
    id = registered.check_in(on_street).text_at("pack_id")
    replies = simulate(only: [], () => {
      tasks.map_index(2, i => if i == 0 {
        registered.check_in(on_street, carried: id)
      } else {
        ann.delete(second_zone)
      })
    })

    outcome = (choice_in(replies[0]), ann.get(registered.path).text_at("status"))
    expect outcome == ("8 good", "outdated") or outcome == ("32 good", "sent")
  })
}
