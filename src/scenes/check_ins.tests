// What a check-in is sent, and what is saved of it.
import tasks
import server/scenarios { kill, start }
import ../main { with_server }
import ./steps {
  Registered, answer_without_pack, by_school, draw, market, register, school, sign_up,
}

with scenarios

fn Registered.with_idempotency_key(self, key: Str) -> Registered {
  Registered { ..self, client: @client.with_header("idempotency-key", key) }
}

test "a scooter with room gets the zones as they are, and one without gets them merged" {
  with_server(() => {
    ann = sign_up("ann")
    _ = (draw(ann, school), draw(ann, market))
    registered = register(ann, "SN-1")

    roomy = registered.check_in(by_school, 47)
    expect roomy.int_at("pack.size") == 47 and roomy.int_at("pack.default_speed") == 6
    expect roomy.json_at("pack.coverage") == `{"min_x":64,"min_y":64,"max_x":159,"max_y":159}`
    expect roomy.json_at("pack.rectangles")
      == `[{"area":{"min_x":104,"min_y":100,"max_x":105,"max_y":101},"speed":0,`
        + `"extra":{"cells":0,"closed_cells":0}},`
        + `{"area":{"min_x":100,"min_y":100,"max_x":101,"max_y":100},"speed":10,`
        + `"hours":{"from":"07:30","until":"09:00"},"extra":{"cells":0,"closed_cells":0}}]`

    cramped = registered.check_in(by_school, 46, roomy.text_at("pack_id"))
    expect cramped.int_at("pack.size") == 34
    expect cramped.json_at("pack.rectangles")
      == `[{"area":{"min_x":100,"min_y":100,"max_x":105,"max_y":101},"speed":0,`
        + `"extra":{"cells":8,"closed_cells":8}}]`

    expect registered.check_in(by_school, 33).status() == 400
  })
}

test "a pack is sent again only once something nearby has changed, even after a crash" {
  with_server(() => {
    ann = sign_up("ann")
    zone_path = draw(ann, school)
    registered = register(ann, "SN-1")
    id = registered.check_in(by_school, 100, "factory pack").text_at("pack.id")

    _ = draw(ann, market.replace("10", "90"))
    _ = draw(sign_up("bo"), market)
    kill()
    start([])
    expect registered.check_in(by_school, 100, id).body == answer_without_pack(id, 32, "good")

    expect ann.delete(zone_path).status() == 204
    expect registered.check_in(by_school, 100, id).int_at("pack.rectangles.size") == 0
  })
}

test "a check-in that's retried under its idempotency key gets the zones as they are now" {
  with_server(() => {
    ann = sign_up("ann")
    retrying = register(ann, "SN-1").with_idempotency_key("first-check-in")
    expect retrying.check_in(by_school, 34).int_at("pack.rectangles.size") == 0

    _ = draw(ann, market)
    expect retrying.check_in(by_school, 34).int_at("pack.rectangles.size") == 1
    expect ann.get(retrying.path).text_at("status") == "sent"
  })
}

test "a manager sees the extra ground of the pack that a scooter was sent" {
  with_server(() => {
    ann = sign_up("ann")
    _ = draw(ann, school)
    zone_path = draw(ann, market)
    registered = register(ann, "SN-1")
    expect ann.get("{registered.path}/pack").status() == 409

    sent = registered.check_in(by_school, 34).json_at("pack")
    expect ann.get("{registered.path}/pack").body == sent
    expect ann.get("/preview?x=102&y=100&memory=34").body == sent
    expect ann.get("{registered.path}/pack").int_at("reach") == 32

    // The list goes on showing what was sent, while the pack that's due follows the zones.
    _ = registered.update(by_school, 34)
    expect ann.delete(zone_path).status() == 204
    expect ann.get("/scooters").int_at("scooters.0.last_check_in.extra.cells") == 8
    expect ann.get("{registered.path}/pack").int_at("extra.cells") == 0
  })
}

test "a scooter that already has the pack that's due isn't sent it, but it's still measured" {
  with_server(() => {
    ann = sign_up("ann")
    _ = (draw(ann, school), draw(ann, market))
    id = register(ann, "SN-1").update(by_school, 34)
    second = register(ann, "SN-2")
    expect second.check_in(by_school, 34, id).body == answer_without_pack(id, 32, "stranded")
    expect ann.get(second.path).int_at("last_check_in.extra.closed_cells") == 8
  })
}

test "a scooter that checks in twice at once is saved with all of one check-in" {
  with_server(() => {
    ann = sign_up("ann")
    _ = (draw(ann, school), draw(ann, market))
    registered = register(ann, "SN-1")
    memories = [34, 47]
    replies =
      simulate(only: [], () => tasks.map_index(2, i => registered.check_in(by_school, memories[i])))

    saved = ann.get(registered.path)
    reply = replies[if saved.int_at("last_check_in.report.memory") == 34 { 0 } else { 1 }]
    expect saved.text_at("last_check_in.offered") == reply.text_at("pack_id")
    expect saved.json_at("last_check_in.extra") == reply.json_at("pack.extra")
    expect replies.all(each => each.status() == 200) and saved.text_at("status") == "sent"
  })
}

test "a check-in is saved even if the clock has been set back since the one before" {
  with_server(() => {
    ann = sign_up("ann")
    registered = register(ann, "SN-1")
    _ = registered.check_in(by_school, 34)
    scenarios.move_clock(each(-30s, -1h))
    _ = registered.check_in(by_school, 47)
    expect ann.get(registered.path).int_at("last_check_in.report.memory") == 47
  })
}

test "an unknown pack whose id has 64 bytes is replaced like any other" {
  with_server(() => {
    reply = register(sign_up("ann"), "SN-1").check_in(by_school, carried: "x".repeat(64))
    expect reply.text_at("pack.id") == reply.text_at("pack_id")
  })
}
