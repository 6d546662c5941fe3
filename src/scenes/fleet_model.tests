// Takes generated steps on the server and in a plain model of a fleet, and compares the two.
import codec
import json
import server/scenarios { Reply, TestClient, kill, start }
import ../city { City }
import ../fleet { Fleet }
import ../grid { Cell }
import ../main { with_server }
import ../model
import ../pack { Flash }
import ../packing
import ../plan
import ../samples { Pace, Sketch, Spot }
import ./steps { Registered, bytes_at, choice_in, draw, listed_paths, market, register, sign_up }

type Room = Int where 1 <= it <= 4  // in rectangles

// A sample's `min_reach` is one more than the first, and its limit is three times the second.
type Limits = (Pace?, Pace?)

fn with_limits(chosen: Fleet, limits: Limits) -> Fleet {
  Fleet {
    ..chosen,
    min_reach: limits.0.map(pace => min(1 + pace, chosen.reach)),
    max_extra_percent: limits.1.map(pace => 3 * pace),
  }
}

type SmallPage = Int where 1 <= it <= 40
type SmallMemory = Int where 0 <= it <= 40

// A Bool says whether it's the second of the fleet's two scooters.
type Step =
  | draw(Sketch)
  | redraw_first(Sketch)
  | delete_last
  | settings(Pace, Pace, Limits)
  | travel(Bool, Spot, Spot, Room)
  | set_page_size(Bool, SmallPage?)
  | shrink_memory(Bool, SmallMemory)
  | check_in(Bool)
  | install_and_check_in(Bool)
  | crash

type Steps = List<Step> where it.size <= 12

// A scooter as it really is. `offered` is the pack that it was last told to carry, and `reported`
// the one that it had then. `fit` and `city` are from that check-in too.
data ModelScooter {
  registered: Registered,
  position: Cell = Cell { x: 4, y: 4 },
  memory: Int = 34,
  page_size: Int? = none,
  installed: List<u8>? = none,
  reported: List<u8>? = none,
  offered: List<u8>? = none,
  fit: Text? = none,
  city: City? = none,
  was_refused: Bool = false,  // at its latest check-in
}

fn ModelScooter.due(self, city: City) -> model.Chosen {
  page_size = @page_size else 1
  (paged, unpaged) = (Flash { memory: @memory, page_size }, Flash { memory: @usable_memory() })
  model.choose(city, @position, plain => {
    // Only its id is taken from the program's padded pack.
    id = plan.of(plain, @position, paged, plain.fleet.reach).pack_id()
    stored = packing.pack_for(plain, @position, unpaged, plain.fleet.reach).bytes
    model.padded(concat([stored[..1], id.be_bytes(), stored[9..]]), page_size)
  })
}

fn ModelScooter.usable_memory(self) -> Int { model.whole_pages(@memory, @page_size else 1) }

fn ModelScooter.send_report(self) -> Reply {
  carried = @installed.map(stored => codec.hex(stored[1..9]))
  @registered.check_in(@position, @memory, carried, @page_size)
}

// It checks in as `changed`, and is refused if that has no room for a rectangle.
fn ModelScooter.become(edit self, take changed: ModelScooter, manager: TestClient, city: City) {
  if changed.usable_memory() < 34 {
    expect changed.send_report().status() == 400
    @was_refused = true
  } else {
    self = changed
    @check_in(manager, city)
  }
}

// Whether or not it's sent a pack, the one that it's to carry has to be right for the fleet's
// zones.
fn ModelScooter.check_in(edit self, manager: TestClient, city: City) {
  reply = @send_report()
  stored = if reply.contains(`"bytes"`) {
    bytes_at(reply, "pack.bytes")
  } else {
    copy @installed else panic("it has no pack, and was sent none")
  }

  expect stored.size <= @memory and model.is_covered(stored, @position.x, @position.y)
  expect model.is_safe(city, stored) and stored[17] == city.fleet.top_speed
  (saved, due) = (manager.get(@registered.path), @due(city))
  expect saved.json_at("last_check_in.extra") == json.encode(model.extra_ground(city, stored))
  expect stored == due.stored and choice_in(reply) == "{due.reach} {due.fit}"
  expect choice_in(saved, "last_check_in.") == choice_in(reply)
  (@reported, @offered, @fit, @city) = (copy @installed, stored, copy due.fit, copy city)
  @was_refused = false
}

// Worked out from whole packs, where the server compares ids.
fn ModelScooter.status(self, manager: TestClient, city: City) -> Text {
  (some(offered), some(earlier)) = (@offered, @city) else return "never_seen"
  due = @due(city)
  pages = if @page_size is some(size) { "&page_size={size}" } else { "" }
  preview = manager.get("/preview?x={@position.x}&y={@position.y}&memory={@memory}{pages}")
  expect bytes_at(preview, "bytes") == due.stored and choice_in(preview) == "{due.reach} {due.fit}"
  expect manager.get("{@registered.path}/pack").body == preview.body

  is_unchanged = earlier.fleet == city.fleet
    and model.strokes_near(earlier, @position) == model.strokes_near(city, @position)
  if @was_refused { return "outdated" }
  if offered != due.stored or (city.fleet.min_reach is not none and not is_unchanged) {
    return "outdated"
  }

  if @reported == due.stored { "current" } else { "sent" }
}

test "the server agrees with a plain model of a fleet" (
  sketch: Sketch,
  limits: Limits,
  steps: Steps,
) with scenarios {
  with_server(() => {
    // Bo's closed area would show in any pack of Ann's that it leaked into.
    _ = draw(sign_up("bo"), market.replace("104", "0").replace("100", "0"))

    ann = sign_up("ann")
    var city = samples.city_of([sketch])
    city.fleet = with_limits(city.fleet, limits)
    var zone_paths: List<Text> = [draw(ann, json.encode(city.zones[0]))]
    var scooters = ["SN-1", "SN-2"].map(name => ModelScooter { registered: register(ann, name) })
    expect ann.put("/fleet", json.encode(city.fleet)).status() == 200

    // The first scooter starts out current, so that few steps are needed to outdate it.
    for step in [Step.check_in(false), :install_and_check_in(false)] + steps {
      match step {
        :draw(drawn) => {
          city.zones.push(samples.zone_of(drawn))
          zone_paths.push(draw(ann, json.encode(samples.zone_of(drawn))))
        }
        :redraw_first(drawn) => if zone_paths.first() is some(path) {
          city.zones[0] = samples.zone_of(drawn)
          expect ann.put(path, json.encode(city.zones[0])).status() == 200
        }
        :delete_last => if zone_paths.pop() is some(path) {
          _ = city.zones.pop()
          expect ann.delete(path).status() == 204
        }
        :settings(a, b, new_limits) => {
          chosen = Fleet { top_speed: max(a, b), default_speed: min(a, b), reach: 1 + b }
          city.fleet = with_limits(chosen, new_limits)
          expect ann.put("/fleet", json.encode(city.fleet)).status() == 200
        }
        :travel(is_second, x, y, room) => {
          edit moved = scooters[Int(is_second)]
          moved.become(
            ModelScooter { ..moved, position: Cell { x, y }, memory: 21 + 13 * room },
            ann,
            city,
          )
        }
        :set_page_size(is_second, size) => {
          edit paged = scooters[Int(is_second)]

          // With 34 bytes, nearly every size would be refused.
          paged.become(
            ModelScooter { ..paged, memory: max(paged.memory, 50), page_size: size },
            ann,
            city,
          )
        }
        :shrink_memory(is_second, memory) => {
          edit shrunk = scooters[Int(is_second)]
          shrunk.become(ModelScooter { ..shrunk, memory }, ann, city)
        }
        :check_in(is_second) => scooters[Int(is_second)].check_in(ann, city)
        :install_and_check_in(is_second) => {
          edit updated = scooters[Int(is_second)]
          updated.installed = copy updated.offered
          updated.check_in(ann, city)
        }
        :crash => {
          kill()
          start([])
        }
      }

      var not_current = List<Text>()
      for modeled in scooters {
        status = modeled.status(ann, city)
        shown = ann.get(modeled.registered.path)
        expect shown.text_at("status") == status
        expect shown.contains("refused_at") == modeled.was_refused
        if status != "current" { not_current.push(modeled.registered.path) }
      }

      expect listed_paths(ann, "outdated=true") == not_current
      for fit in ["good", "over_limit", "stranded"] {
        matching = scooters.filter(modeled => modeled.fit == fit)
        expect listed_paths(ann, "fit={fit}")
          == matching.map(modeled => copy modeled.registered.path)
      }
    }
  })
}
