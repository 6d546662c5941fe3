import ./city { City }
import ./fleet { Speed }
import ./grid { Cell, Coordinate }
import ./hours { Hours }
import ./model
import ./pack { Flash }
import ./samples { Sketch, Spot }
import ./zone { Zone }

fn spot(x: Coordinate, speed: Speed, active: Hours) -> Zone {
  Zone { name: "spot", speed, hours: active.window(), cells: [Cell { x, y: 0 }] }
}

fn total_when_merged(zones: [Zone]) -> Extra {
  city = City { fleet: fleet.initial, zones: copy zones }
  measure(packing.pack_for(city, Cell { x: 0, y: 0 }, Flash { memory: 34 }, city.fleet.reach)).total
}

test "the gap between zones is extra, and so is a zone that's made slower" {
  always = hours.all_day
  expect total_when_merged([spot(0, 10, always), spot(4, 10, always)])
    == Extra { cells: 3, closed_cells: 0 }
  expect total_when_merged([spot(0, 10, always), spot(4, 0, always)])
    == Extra { cells: 4, closed_cells: 4 }
}

test "one extra minute counts, and hours that zones fill between them don't" {
  evening = spot(0, 0, Hours { start: 1_320, length: 119 })
  expect total_when_merged([evening, spot(0, 0, Hours { start: 1_439, length: 60 })]).cells == 0
  expect total_when_merged([evening, spot(0, 0, Hours { start: 0, length: 60 })]).cells == 1
}

test "the extra ground agrees with a plain count" (
  sketches: List<Sketch>,
  at: (Spot, Spot),
  spare: u8,
) {
  city = samples.city_of(sketches)
  packed = packing.pack_for(
    city,
    Cell { x: at.0, y: at.1 },
    Flash { memory: 34 + spare % 52 },
    city.fleet.reach,
  )
  measured = measure(packed)
  expect measured.total == model.extra_ground(city, packed.bytes)

  expect measured.by_rule.size == packed.pack.rules.size
  for position, one in packed.pack.rules {
    alone = pack.Pack { ..packed.pack, rules: [one] }
    expect measured.by_rule[position] == model.extra_ground(city, alone.encode())
  }
}
