// Packs that are padded to whole pages.
import json
import server/scenarios { Reply, kill, start }
import ../grid { Cell }
import ../main { with_server }
import ../samples { off_street, on_street }
import ./steps {
  answer_without_pack, bytes_at, choice_in, choose, close_two_cells, register, report, sign_up,
  with_member,
}

with scenarios

// How many bytes of 255 follow a pack's rectangles. There has to be nothing else there.
fn padding_of(shown: Reply, prefix: Str = "") -> Int {
  (stored, count) = (bytes_at(shown, "{prefix}bytes"), shown.int_at("{prefix}rectangles.size"))
  expect stored.size == shown.int_at("{prefix}size") and stored.be16(19) == u16(count)
  expect stored[21 + 13 * count..].all(byte => byte == 255)
  stored.size - (21 + 13 * count)
}

test "a preview is padded to whole pages, and merged if they wouldn't fit" {
  with_server(() => {
    ann = sign_up("ann")
    _ = close_two_cells(ann)
    for (memory, page_size, size, padding, extra_cells) in [
      (256, 64, 64, 17, 0),
      (256, 16, 48, 1, 0),
      (256, 256, 256, 209, 0),
      (256, 1, 47, 0, 0),
      (94, 47, 47, 0, 0),
      (4_096, 4_096, 4_096, 4_049, 0),
      (47, 8, 40, 6, 19),
    ] {
      shown = ann.get("/preview?x=110&y=101&memory={memory}&page_size={page_size}")
      expect shown.int_at("size") == size and padding_of(shown) == padding
      expect shown.int_at("extra.cells") == extra_cells and choice_in(shown) == "32 good"
    }

    empty = ann.get("/preview?x=1000&y=1000&memory=256&page_size=8")
    expect empty.int_at("size") == 24 and padding_of(empty) == 3

    plain = ann.get("/preview?x=110&y=101&memory=256")
    expect plain.int_at("size") == 47 and plain.text_at("id") == "8a5793918a7e553e"
  })
}

test "a preview is refused for a bad page size, or if its whole pages hold no rectangle" {
  with_server(() => {
    ann = sign_up("ann")
    for page_size in ["0", "4097", "2.5", "-1", "null", ""] {
      expect ann.get("/preview?x=110&y=101&memory=9000&page_size={page_size}").status() == 400
    }

    for page_size in [32, 64] {
      refusal = ann.get("/preview?x=110&y=101&memory=63&page_size={page_size}")
      expect refusal.status() == 400 and refusal.contains("whole pages")
    }
  })
}

test "a scooter's pack and status go by the page size of its last check-in" {
  with_server(() => {
    ann = sign_up("ann")
    _ = (choose(ann, each(`"reach":32`, `"reach":32,"min_reach":4`)), close_two_cells(ann))
    registered = register(ann, "SN-1")
    first = registered.check_in(off_street, 256, page_size: 64)
    id = first.text_at("pack_id")
    expect first.int_at("pack.size") == 64 and padding_of(first, "pack.") == 17
    expect registered.check_in(off_street, 256, id, page_size: 64).body
      == answer_without_pack(id, 32, "good")

    kill()
    start([])
    shown = ann.get(registered.path)
    expect shown.text_at("status") == "current"
    expect shown.int_at("last_check_in.report.page_size") == 64
    expect ann.get("{registered.path}/pack").body == first.json_at("pack")
    expect ann.get("/preview?x=110&y=101&memory=256&page_size=64").body == first.json_at("pack")
    expect registered.check_in(off_street, 256, id, page_size: 64).body
      == answer_without_pack(id, 32, "good")

    larger = registered.check_in(off_street, 256, id, page_size: 128)
    expect larger.text_at("pack_id") != id and larger.int_at("pack.size") == 128
    expect ann.get(registered.path).text_at("status") == "sent"

    for plain in [
      registered.send(with_member(report(off_street, 256, id), "page_size", "null")),
      registered.check_in(off_street, 256, id),
    ] {
      expect plain.text_at("pack_id") == "8a5793918a7e553e" and plain.int_at("pack.size") == 47
    }

    expect not ann.get(registered.path).contains("page_size")
  })
}

test "a new page size gets a new pack, even with room for just as many rectangles" {
  with_server(() => {
    ann = sign_up("ann")
    _ = (choose(ann, `"reach":32,"min_reach":4`), close_two_cells(ann))
    registered = register(ann, "SN-1")
    id = registered.check_in(on_street, 40).text_at("pack_id")

    paged = registered.check_in(on_street, 40, id, page_size: 8)
    expect choice_in(paged) == "8 good" and paged.text_at("pack_id") != id
    expect paged.json_at("pack.rectangles.0.area") == json.encode(Cell { x: 100, y: 100 }.rect())
    expect paged.int_at("pack.size") == 40 and padding_of(paged, "pack.") == 6
  })
}
