// What a refused check-in changes.
import tasks
import server/scenarios { kill, start, wait }
import ../grid { Cell }
import ../main { with_server }
import ../samples { off_street, on_street }
import ./steps {
  answer_without_pack, by_school, choose, close_two_cells, listed_paths, register, report, sign_up,
  with_member,
}

with scenarios

test "a scooter that's refused for lack of room is outdated until a check-in is answered" {
  with_server(() => {
    ann = sign_up("ann")
    _ = (choose(ann, each(`"reach":32`, `"reach":32,"min_reach":4`)), close_two_cells(ann))
    registered = register(ann, "SN-1")
    id = registered.check_in(off_street, 256).text_at("pack_id")
    _ = registered.check_in(off_street, 256, id)
    before = ann.get(registered.path)
    expect before.text_at("status") == "current" and not before.contains("refused_at")

    wait(1h)
    refusal = registered.check_in(Cell { x: 1_000, y: 1_000 }, 40, page_size: 32)
    expect refusal.status() == 400 and refusal.contains("whole pages")
    shown = ann.get(registered.path)
    expect shown.text_at("status") == "outdated" and shown.is_time_near("refused_at", 0s)
    expect shown.json_at("last_check_in") == before.json_at("last_check_in")

    kill()
    start([])
    expect ann.get(registered.path).body == shown.body
    expect ann.get("/scooters?outdated=true").json_at("scooters.0") == shown.body

    expect registered.check_in(off_street, 256, id).body == answer_without_pack(id, 32, "good")
    after = ann.get(registered.path)
    expect after.text_at("status") == "current" and not after.contains("refused_at")
  })
}

test "a new scooter that's refused for lack of room is still never seen" {
  with_server(() => {
    ann = sign_up("ann")
    registered = register(ann, "SN-1")
    (memory, page_size) = each((33, "null"), (0, "null"), (33, "1"), (4_095, "4096"))
    cramped = with_member(report(off_street, memory), "page_size", page_size)
    expect registered.send(cramped).status() == 400
    shown = ann.get(registered.path)
    expect shown.text_at("status") == "never_seen" and shown.is_time_near("refused_at", 0s)
  })
}

test "after a refusal, a scooter's pack and its fit still go by its last check-in" {
  with_server(() => {
    ann = sign_up("ann")
    _ = close_two_cells(ann)
    (seen, unseen) = (register(ann, "SN-1"), register(ann, "SN-2"))
    sent = seen.check_in(on_street)
    expect sent.text_at("fit") == "stranded"
    for registered in [seen, unseen] {
      expect registered.check_in(Cell { x: 1_000, y: 1_000 }, 33).status() == 400
    }

    expect ann.get("{seen.path}/pack").body == sent.json_at("pack")
    expect ann.get("{unseen.path}/pack").status() == 409
    expect listed_paths(ann, "fit=stranded") == [seen.path]
    expect listed_paths(ann, "fit=&outdated=") == [seen.path, unseen.path]
  })
}

test "a bad page size changes nothing, and whole pages with no room leave the last check-in" {
  with_server(() => {
    ann = sign_up("ann")
    registered = register(ann, "SN-1")
    _ = registered.update(by_school, 256)
    before = ann.get(registered.path)
    for page_size in ["0", "4097", "2.5", "-1", `"64"`] {
      malformed = with_member(report(off_street, 9_000), "page_size", page_size)
      expect registered.send(malformed).status() == 400
    }

    expect ann.get(registered.path).body == before.body
    for page_size in [32, 64] {
      refusal = registered.check_in(off_street, 63, none, page_size)
      expect refusal.status() == 400 and refusal.contains("whole pages")
    }

    expect ann.get(registered.path).json_at("last_check_in") == before.json_at("last_check_in")
  })
}

test "a check-in with any fault but a lack of room changes nothing" {
  with_server(() => {
    ann = sign_up("ann")
    registered = register(ann, "SN-1")
    _ = registered.update(by_school, 256)
    if each(false, true) { _ = registered.check_in(by_school, 33) }
    before = ann.get(registered.path).body
    wait(1h)
    for reply in [
      registered.check_in(by_school, -1),
      registered.check_in(off_street, -1, page_size: 32),
      registered.check_in(off_street, 256, page_size: 0),
      registered.check_in(off_street, 33, page_size: 0),
      registered.send(report(Cell { x: 65_535, y: 0 }, 33).replace("65535", "65536")),
      registered.check_in(by_school, 33, carried: "x".repeat(65)),
      registered.send(with_member(report(off_street, 33, page_size: 32), "pagesize", "32")),
      registered.send(`{"memory":33}`),
    ] {
      expect reply.status() == 400
    }

    expect ann.get(registered.path).body == before
  })
}

test "a refusal that races a retirement doesn't bring the scooter back" {
  with_server(() => {
    ann = sign_up("ann")
    registered = register(ann, "SN-1")
    replies = simulate(only: [], () => {
      tasks.map_index(2, i => if i == 0 {
        registered.check_in(by_school, 33)
      } else {
        ann.delete(registered.path)
      })
    })

    expect replies[0].status() is 400 | 401
    expect replies[1].status() == 204 and ann.get("/scooters").int_at("scooters.size") == 0
  })
}

test "a refusal is saved, and is removed, even if the clock has been set back" {
  with_server(() => {
    ann = sign_up("ann")
    registered = register(ann, "SN-1")
    id = registered.update(by_school, 256)
    for (memory, status) in [(33, "outdated"), (256, "current")] {
      scenarios.move_clock(-30s)
      _ = registered.check_in(by_school, memory, id)
      expect ann.get(registered.path).text_at("status") == status
    }
  })
}
