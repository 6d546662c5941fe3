// A pack's fit, and the choice that goes by it.
import json
import server/scenarios { kill, start }
import ../grid { Cell }
import ../main { with_server }
import ../samples { off_street, on_street }
import ./steps {
  answer_without_pack, choice_in, choose, close_two_cells, draw_cell, listed_paths, register,
  sign_up,
}

with scenarios

test "a preview says whether a pack is over the fleet's limit" {
  with_server(() => {
    ann = sign_up("ann")
    _ = choose(ann, `"reach":10,"max_extra_percent":1`)
    _ = draw_cell(ann, 100, 100, speed: 10)
    second = draw_cell(ann, 110, 100, speed: 10)
    shown = ann.get("/preview?x=105&y=105&memory=34")
    expect shown.text_at("fit") == "good" and shown.int_at("extra.cells") == 9

    _ = ann.put(second, json.encode(samples.one_cell(111, 100, speed: 10)))
    expect ann.get("/preview?x=105&y=105&memory=34").text_at("fit") == "over_limit"
  })
}

test "a scooter that steps off a closed street keeps its pack, and gets a new fit" {
  with_server(() => {
    ann = sign_up("ann")
    _ = close_two_cells(ann)
    registered = register(ann, "SN-1")
    first = registered.check_in(on_street)
    id = first.text_at("pack_id")
    expect choice_in(first) == "32 stranded" and first.int_at("pack.extra.cells") == 19

    kill()
    start([])
    expect choice_in(ann.get(registered.path), "last_check_in.") == "32 stranded"
    expect registered.check_in(off_street, carried: id).body == answer_without_pack(id, 32, "good")

    shown = ann.get(registered.path)
    expect shown.text_at("status") == "current" and choice_in(shown, "last_check_in.") == "32 good"
    expect not shown.contains("basis")
  })
}

test "a new limit leaves a scooter current, and changes the fit of its next check-in" {
  with_server(() => {
    ann = sign_up("ann")
    _ = close_two_cells(ann)
    registered = register(ann, "SN-1")
    id = registered.check_in(off_street).text_at("pack_id")
    expect registered.check_in(off_street, carried: id).text_at("fit") == "good"

    _ = choose(ann, `"reach":32,"max_extra_percent":0`)
    expect ann.get(registered.path).text_at("status") == "current"
    expect choice_in(ann.get("{registered.path}/pack")) == "32 over_limit"
    expect registered.check_in(off_street, carried: id).body
      == answer_without_pack(id, 32, "over_limit")
  })
}

test "scooters are listed by the fit of their last check-in" {
  with_server(() => {
    ann = sign_up("ann")
    _ = (close_two_cells(ann), register(ann, "boxed"))
    (first, second) = (register(ann, "SN-1"), register(ann, "SN-2"))
    id = first.check_in(on_street).text_at("pack_id")
    _ = second.check_in(Cell { x: 111, y: 100 }, carried: id)
    expect listed_paths(ann, "fit=stranded") == [first.path, second.path]
    expect listed_paths(ann, "fit=stranded&outdated=true") == [first.path]
    expect listed_paths(ann, "fit=stranded&outdated=false") == [second.path]
    expect listed_paths(ann, "fit=good").is_empty()

    _ = first.check_in(off_street, carried: id)
    _ = choose(ann, `"reach":32,"max_extra_percent":0`)
    expect listed_paths(ann, "fit=stranded") == [second.path]
    expect listed_paths(ann, "fit=good") == [first.path]

    _ = first.check_in(off_street, carried: id)
    expect listed_paths(ann, "fit=over_limit") == [first.path]
    expect ann.get("/scooters?fit=bad").status() == 400
  })
}

test "a scooter gets a smaller pack rather than be stranded, until the zones change" {
  with_server(() => {
    ann = sign_up("ann")
    _ = choose(ann, `"reach":32,"min_reach":4`)
    second_zone = close_two_cells(ann)[1]
    registered = register(ann, "SN-1")
    for (y, memory, expected) in [(100, 47, "32 good"), (101, 34, "32 good"), (100, 34, "8 good")] {
      reply = registered.check_in(Cell { x: 110, y }, memory)
      expect choice_in(reply) == expected
      expect ann.get("/preview?x=110&y={y}&memory={memory}").body == reply.json_at("pack")
    }

    id = registered.check_in(on_street).text_at("pack.id")
    expect registered.check_in(on_street, carried: id).body == answer_without_pack(id, 8, "good")
    _ = draw_cell(ann, 300, 300, speed: 0)
    expect ann.get(registered.path).text_at("status") == "current"

    // That zone is outside the coverage of the pack that it carries.
    expect ann.delete(second_zone).status() == 204
    expect ann.get(registered.path).text_at("status") == "outdated"
    expect choice_in(ann.get("{registered.path}/pack")) == "32 good"
  })
}
