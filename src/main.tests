// These tests run the real server on a simulated network, disk and clock.
import json
import tasks
import server/access_test { Customer }
import server/request_search
import server/scenarios { Reply, kill, start, wait }
import server/two_worlds
import ./grid { Cell }
import ./samples { off_street, on_street }
import ./scenes/steps {
  answer_without_pack, by_school, bytes_at, choice_in, choose, close_two_cells, draw, draw_cell,
  listed_paths, log_in, market, register, report, school, sign_up, with_member,
}

pub fn with_server(scenario: fn()) { scenarios.run(main, scenario) }

fn set_up_customer(name: Str) -> Customer {
  (manager, spare) = (sign_up(name), log_in(name))
  expect manager.put("/fleet", `{"top_speed":20,"default_speed":5,"reach":8}`).status() == 200
  drawn = school.replace("school", "{name} school")
  expect manager.put(draw(manager, drawn), drawn).status() == 200
  registered = register(manager, "{name} scooter")
  expect registered.check_in(by_school, 34).status() == 200
  Customer {
    people: [manager, registered.client],
    leavers: [(spare, spare.new_request("POST", "/logout", ""))],
  }
}

test "each route keeps fleets apart" with scenarios {
  set_time_limit(5m)
  access_test.run(with_server, set_up_customer)
}

test "no sequence of requests breaks a rule" (seed: request_search.Seed) with scenarios {
  request_search.run(with_server, seed, set_up_customer)
}

test "a preview says whether a pack is over the fleet's limit" with scenarios {
  with_server(() => {
    ann = sign_up("ann")
    _ = choose(ann, `"reach":10,"max_extra_percent":1`)
    _ = draw_cell(ann, 100, 100, speed: 10)
    second = draw_cell(ann, 110, 100, speed: 10)
    shown = ann.get("/preview?x=105&y=105&memory=34")
    expect shown.text_at("fit") == "good" and shown.int_at("extra.cells") == 9

    _ = ann.put(second, json.encode(samples.one_cell(111, 100, speed: 10)))
    expect ann.get("/preview?x=105&y=105&memory=34").text_at("fit") == "over_limit"
  })
}

test "a scooter that steps off a closed street keeps its pack, and gets a new fit" with scenarios {
  with_server(() => {
    ann = sign_up("ann")
    _ = close_two_cells(ann)
    registered = register(ann, "SN-1")
    first = registered.check_in(on_street)
    id = first.text_at("pack_id")
    expect choice_in(first) == "32 stranded" and first.int_at("pack.extra.cells") == 19

    kill()
    start([])
    expect choice_in(ann.get(registered.path), "last_check_in.") == "32 stranded"
    expect registered.check_in(off_street, carried: id).body == answer_without_pack(id, 32, "good")

    shown = ann.get(registered.path)
    expect shown.text_at("status") == "current" and choice_in(shown, "last_check_in.") == "32 good"
    expect not shown.contains("basis")
  })
}

test "a new limit leaves a scooter current, and changes the fit of its next check-in"
    with scenarios {
  with_server(() => {
    ann = sign_up("ann")
    _ = close_two_cells(ann)
    registered = register(ann, "SN-1")
    id = registered.check_in(off_street).text_at("pack_id")
    expect registered.check_in(off_street, carried: id).text_at("fit") == "good"

    _ = choose(ann, `"reach":32,"max_extra_percent":0`)
    expect ann.get(registered.path).text_at("status") == "current"
    expect choice_in(ann.get("{registered.path}/pack")) == "32 over_limit"
    expect registered.check_in(off_street, carried: id).body
      == answer_without_pack(id, 32, "over_limit")
  })
}

test "scooters are listed by the fit of their last check-in" with scenarios {
  with_server(() => {
    ann = sign_up("ann")
    _ = (close_two_cells(ann), register(ann, "boxed"))
    (first, second) = (register(ann, "SN-1"), register(ann, "SN-2"))
    id = first.check_in(on_street).text_at("pack_id")
    _ = second.check_in(Cell { x: 111, y: 100 }, carried: id)
    expect listed_paths(ann, "fit=stranded") == [first.path, second.path]
    expect listed_paths(ann, "fit=stranded&outdated=true") == [first.path]
    expect listed_paths(ann, "fit=stranded&outdated=false") == [second.path]
    expect listed_paths(ann, "fit=good").is_empty()

    _ = first.check_in(off_street, carried: id)
    _ = choose(ann, `"reach":32,"max_extra_percent":0`)
    expect listed_paths(ann, "fit=stranded") == [second.path]
    expect listed_paths(ann, "fit=good") == [first.path]

    _ = first.check_in(off_street, carried: id)
    expect listed_paths(ann, "fit=over_limit") == [first.path]
    expect ann.get("/scooters?fit=bad").status() == 400
  })
}

test "a scooter gets a smaller pack rather than be stranded, until the zones change"
    with scenarios {
  with_server(() => {
    ann = sign_up("ann")
    _ = choose(ann, `"reach":32,"min_reach":4`)
    second_zone = close_two_cells(ann)[1]
    registered = register(ann, "SN-1")
    for (y, memory, expected) in [(100, 47, "32 good"), (101, 34, "32 good"), (100, 34, "8 good")] {
      reply = registered.check_in(Cell { x: 110, y }, memory)
      expect choice_in(reply) == expected
      expect ann.get("/preview?x=110&y={y}&memory={memory}").body == reply.json_at("pack")
    }

    id = registered.check_in(on_street).text_at("pack.id")
    expect registered.check_in(on_street, carried: id).body == answer_without_pack(id, 8, "good")
    _ = draw_cell(ann, 300, 300, speed: 0)
    expect ann.get(registered.path).text_at("status") == "current"

    // That zone is outside the coverage of the pack that it carries.
    expect ann.delete(second_zone).status() == 204
    expect ann.get(registered.path).text_at("status") == "outdated"
    expect choice_in(ann.get("{registered.path}/pack")) == "32 good"
  })
}

// How many bytes of 255 follow a pack's rectangles. There has to be nothing else there.
fn padding_of(shown: Reply, prefix: Str = "") -> Int {
  (stored, count) = (bytes_at(shown, "{prefix}bytes"), shown.int_at("{prefix}rectangles.size"))
  expect stored.size == shown.int_at("{prefix}size") and stored.be16(19) == u16(count)
  expect stored[21 + 13 * count..].all(byte => byte == 255)
  stored.size - (21 + 13 * count)
}

test "a preview is padded to whole pages, and merged if they wouldn't fit" with scenarios {
  with_server(() => {
    ann = sign_up("ann")
    _ = close_two_cells(ann)
    for (memory, page_size, size, padding, extra_cells) in [
      (256, 64, 64, 17, 0),
      (256, 16, 48, 1, 0),
      (256, 256, 256, 209, 0),
      (256, 1, 47, 0, 0),
      (94, 47, 47, 0, 0),
      (4_096, 4_096, 4_096, 4_049, 0),
      (47, 8, 40, 6, 19),
    ] {
      shown = ann.get("/preview?x=110&y=101&memory={memory}&page_size={page_size}")
      expect shown.int_at("size") == size and padding_of(shown) == padding
      expect shown.int_at("extra.cells") == extra_cells and choice_in(shown) == "32 good"
    }

    empty = ann.get("/preview?x=1000&y=1000&memory=256&page_size=8")
    expect empty.int_at("size") == 24 and padding_of(empty) == 3

    plain = ann.get("/preview?x=110&y=101&memory=256")
    expect plain.int_at("size") == 47 and plain.text_at("id") == "8a5793918a7e553e"
  })
}

test "a preview is refused for a bad page size, or if its whole pages hold no rectangle"
    with scenarios {
  with_server(() => {
    ann = sign_up("ann")
    for page_size in ["0", "4097", "2.5", "-1", "null", ""] {
      expect ann.get("/preview?x=110&y=101&memory=9000&page_size={page_size}").status() == 400
    }

    for page_size in [32, 64] {
      refusal = ann.get("/preview?x=110&y=101&memory=63&page_size={page_size}")
      expect refusal.status() == 400 and refusal.contains("whole pages")
    }
  })
}

test "a scooter's pack and status go by the page size of its last check-in" with scenarios {
  with_server(() => {
    ann = sign_up("ann")
    _ = (choose(ann, each(`"reach":32`, `"reach":32,"min_reach":4`)), close_two_cells(ann))
    registered = register(ann, "SN-1")
    first = registered.check_in(off_street, 256, page_size: 64)
    id = first.text_at("pack_id")
    expect first.int_at("pack.size") == 64 and padding_of(first, "pack.") == 17
    expect registered.check_in(off_street, 256, id, page_size: 64).body
      == answer_without_pack(id, 32, "good")

    kill()
    start([])
    shown = ann.get(registered.path)
    expect shown.text_at("status") == "current"
    expect shown.int_at("last_check_in.report.page_size") == 64
    expect ann.get("{registered.path}/pack").body == first.json_at("pack")
    expect ann.get("/preview?x=110&y=101&memory=256&page_size=64").body == first.json_at("pack")
    expect registered.check_in(off_street, 256, id, page_size: 64).body
      == answer_without_pack(id, 32, "good")

    larger = registered.check_in(off_street, 256, id, page_size: 128)
    expect larger.text_at("pack_id") != id and larger.int_at("pack.size") == 128
    expect ann.get(registered.path).text_at("status") == "sent"

    for plain in [
      registered.send(with_member(report(off_street, 256, id), "page_size", "null")),
      registered.check_in(off_street, 256, id),
    ] {
      expect plain.text_at("pack_id") == "8a5793918a7e553e" and plain.int_at("pack.size") == 47
    }

    expect not ann.get(registered.path).contains("page_size")
  })
}

test "a new page size gets a new pack, even with room for just as many rectangles" with scenarios {
  with_server(() => {
    ann = sign_up("ann")
    _ = (choose(ann, `"reach":32,"min_reach":4`), close_two_cells(ann))
    registered = register(ann, "SN-1")
    id = registered.check_in(on_street, 40).text_at("pack_id")

    paged = registered.check_in(on_street, 40, id, page_size: 8)
    expect choice_in(paged) == "8 good" and paged.text_at("pack_id") != id
    expect paged.json_at("pack.rectangles.0.area") == json.encode(Cell { x: 100, y: 100 }.rect())
    expect paged.int_at("pack.size") == 40 and padding_of(paged, "pack.") == 6
  })
}

test "a bad page size changes nothing, and whole pages with no room leave the last check-in"
    with scenarios {
  with_server(() => {
    ann = sign_up("ann")
    registered = register(ann, "SN-1")
    _ = registered.update(by_school, 256)
    before = ann.get(registered.path)
    for page_size in ["0", "4097", "2.5", "-1", `"64"`] {
      malformed = with_member(report(off_street, 9_000), "page_size", page_size)
      expect registered.send(malformed).status() == 400
    }

    expect ann.get(registered.path).body == before.body
    for page_size in [32, 64] {
      refusal = registered.check_in(off_street, 63, none, page_size)
      expect refusal.status() == 400 and refusal.contains("whole pages")
    }

    expect ann.get(registered.path).json_at("last_check_in") == before.json_at("last_check_in")
  })
}

test "a scooter that's refused for lack of room is outdated until a check-in is answered"
    with scenarios {
  with_server(() => {
    ann = sign_up("ann")
    _ = (choose(ann, each(`"reach":32`, `"reach":32,"min_reach":4`)), close_two_cells(ann))
    registered = register(ann, "SN-1")
    id = registered.check_in(off_street, 256).text_at("pack_id")
    _ = registered.check_in(off_street, 256, id)
    before = ann.get(registered.path)
    expect before.text_at("status") == "current" and not before.contains("refused_at")

    wait(1h)
    refusal = registered.check_in(Cell { x: 1_000, y: 1_000 }, 40, page_size: 32)
    expect refusal.status() == 400 and refusal.contains("whole pages")
    shown = ann.get(registered.path)
    expect shown.text_at("status") == "outdated" and shown.is_time_near("refused_at", 0s)
    expect shown.json_at("last_check_in") == before.json_at("last_check_in")

    kill()
    start([])
    expect ann.get(registered.path).body == shown.body
    expect ann.get("/scooters?outdated=true").json_at("scooters.0") == shown.body

    expect registered.check_in(off_street, 256, id).body == answer_without_pack(id, 32, "good")
    after = ann.get(registered.path)
    expect after.text_at("status") == "current" and not after.contains("refused_at")
  })
}

test "a new scooter that's refused for lack of room is still never seen" with scenarios {
  with_server(() => {
    ann = sign_up("ann")
    registered = register(ann, "SN-1")
    (memory, page_size) = each((33, "null"), (0, "null"), (33, "1"), (4_095, "4096"))
    cramped = with_member(report(off_street, memory), "page_size", page_size)
    expect registered.send(cramped).status() == 400
    shown = ann.get(registered.path)
    expect shown.text_at("status") == "never_seen" and shown.is_time_near("refused_at", 0s)
  })
}

test "a check-in with any fault but a lack of room changes nothing" with scenarios {
  with_server(() => {
    ann = sign_up("ann")
    registered = register(ann, "SN-1")
    _ = registered.update(by_school, 256)
    if each(false, true) { _ = registered.check_in(by_school, 33) }
    before = ann.get(registered.path).body
    wait(1h)
    for reply in [
      registered.check_in(by_school, -1),
      registered.check_in(off_street, -1, page_size: 32),
      registered.check_in(off_street, 256, page_size: 0),
      registered.check_in(off_street, 33, page_size: 0),
      registered.send(report(Cell { x: 65_535, y: 0 }, 33).replace("65535", "65536")),
      registered.check_in(by_school, 33, carried: "x".repeat(65)),
      registered.send(with_member(report(off_street, 33, page_size: 32), "pagesize", "32")),
      registered.send(`{"memory":33}`),
    ] {
      expect reply.status() == 400
    }

    expect ann.get(registered.path).body == before
  })
}

test "a refusal that races a retirement doesn't bring the scooter back" with scenarios {
  with_server(() => {
    ann = sign_up("ann")
    registered = register(ann, "SN-1")
    replies = simulate(only: [], () => {
      tasks.map_index(2, i => if i == 0 {
        registered.check_in(by_school, 33)
      } else {
        ann.delete(registered.path)
      })
    })

    expect replies[0].status() is 400 | 401
    expect replies[1].status() == 204 and ann.get("/scooters").int_at("scooters.size") == 0
  })
}

test "a refusal is saved, and is removed, even if the clock has been set back" with scenarios {
  with_server(() => {
    ann = sign_up("ann")
    registered = register(ann, "SN-1")
    id = registered.update(by_school, 256)
    for (memory, status) in [(33, "outdated"), (256, "current")] {
      scenarios.move_clock(-30s)
      _ = registered.check_in(by_school, memory, id)
      expect ann.get(registered.path).text_at("status") == status
    }
  })
}

// A pack has no names in it, so the access test can't recognize one that leaks.
test "a preview shows none of another fleet's zones" with scenarios {
  with_server(() => {
    _ = draw(sign_up("ann"), market)
    expect sign_up("bo").get("/preview?x=102&y=100&memory=34").int_at("rectangles.size") == 0
  })
}

test "a fleet can't tell that another has zones, scooters or settings" with scenarios {
  set_time_limit(5m)
  two_worlds.run(with_server, worlds => {
    (ann, bo) = (sign_up("ann"), sign_up("bo"))
    (hers, his) = (register(ann, "SN-1"), register(bo, "SN-1"))
    _ = draw(bo, school)
    outsiders = [bo, his.client]
    hidden = worlds.secretly(owner: ann, outsiders, () => ann.post("/zones", market))
    _ = worlds.secretly(owner: ann, outsiders, () => ann.post("/scooters", `{"name":"SN-2"}`))
    _ = worlds.secretly(owner: ann, outsiders, () => hers.check_in(by_school, 34))
    _ = worlds.secretly(
      owner: ann,
      outsiders,
      () => ann.put("/fleet", `{"top_speed":20,"default_speed":5,"reach":8}`),
    )

    _ = (register(bo, "SN-2"), his.update(by_school, 34))
    for client in outsiders { _ = client.put("/zones/{hidden.text_at("id")}", school) }
    _ = bo.put(draw(bo, school), market)
    worlds.also_get([
      "/preview?x=102&y=100&memory=34", "/zones?limit=1", "/scooters?limit=1&outdated=true",
    ])
  })
}
