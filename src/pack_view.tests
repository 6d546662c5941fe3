import ./grid { Cell }
import ./pack { Flash }
import ./samples { Sketch, Spot }

fn put_area(edit out: List<u8>, area: json.Node) {
  for edge in ["min_x", "min_y", "max_x", "max_y"] { out.put_be16(u16(area.at(edge).int())) }
}

fn minute_of(clock_time: json.Node) -> Int {
  text = clock_time.text()
  (text[..2].to_int() else panic("no hour")) * 60 + (text[3..].to_int() else panic("no minute"))
}

// The claims stop at the PackView, and this goes on to the text that a manager gets.
test "a pack's bytes can be rebuilt from the rest of its JSON" (
  sketches: List<Sketch>,
  at: (Spot, Spot),
  spare: u8,
) {
  (city, position) = (samples.city_of(sketches), Cell { x: at.0, y: at.1 })
  packed = packing.pack_for(city, position, Flash { memory: 34 + Int(spare) }, city.fleet.reach)
  shown = json.parse(json.encode(of(packed, position)))

  var rebuilt: List<u8> = [1]
  rebuilt.append(codec.from_hex(shown.at("id").text()) else panic("the id isn't hex"))
  put_area(edit rebuilt, shown.at("coverage"))
  for speed in ["top_speed", "default_speed"] { rebuilt.push(u8(shown.at(speed).int())) }
  rebuilt.put_be16(u16(shown.at("rectangles").items().count()))
  for listed in shown.at("rectangles").items() {
    put_area(edit rebuilt, listed.at("area"))
    rebuilt.push(u8(listed.at("speed").int()))
    active = listed.at("hours")
    if active.at("from").opt_text() is none {
      rebuilt.put_be16(0)
      rebuilt.put_be16(1_440)
    } else {
      (from, until) = (minute_of(active.at("from")), minute_of(active.at("until")))
      rebuilt.put_be16(u16(from))
      rebuilt.put_be16(u16((until - from).floor_mod(1_440)))
    }
  }

  expect shown.at("bytes").text() == codec.base64(rebuilt)
  expect shown.at("size").int() == rebuilt.size
}
