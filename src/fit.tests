import ./city { City }
import ./fleet { Fleet, Percent }
import ./model
import ./pack { Flash }
import ./pack_view
import ./samples { Sketch, Spot }
import ./zone { Zone }

fn fit_at(x: Int, y: Int, chosen: Fleet, zones: [Zone]) -> Fit {
  position = Cell { x, y }
  city = City { fleet: chosen, zones: copy zones }
  pack_view.of(packing.pack_for(city, position, Flash { memory: 34 }, chosen.reach), position).fit
}

test "a scooter is stranded just where a merge closes an open cell" {
  zones = samples.two_closed_cells().zones
  expect fit_at(110, 100, fleet.initial, zones) == :stranded
  expect fit_at(110, 101, fleet.initial, zones) == :good
  expect fit_at(100, 100, fleet.initial, zones) == :good

  // It comes before the limit, and with a top speed of 0 no cell is open.
  expect fit_at(110, 100, Fleet { ..fleet.initial, max_extra_percent: 0 }, zones) == :stranded
  expect fit_at(110, 100, Fleet { top_speed: 0, default_speed: 0, reach: 32 }, zones) == :good
}

test "one open minute is enough to strand a scooter, unless another zone closes it" {
  var zones = samples.two_closed_cells().zones
  zones[0].hours = hours.Hours { start: 600, length: 1_439 }.window()
  expect fit_at(100, 100, fleet.initial, zones) == :stranded

  zones.push(Zone { ..zones[0], hours: hours.Hours { start: 599, length: 1 }.window() })
  expect fit_at(100, 100, fleet.initial, zones) == :good
}

test "a share that's exactly the limit is good, and one more cell is over it" {
  strict = Fleet { ..fleet.initial, reach: 10, max_extra_percent: 1 }
  (x, expected) = each((110, Fit.good), (111, Fit.over_limit))
  zones = [samples.one_cell(100, 100, speed: 10), samples.one_cell(x, 100, speed: 10)]
  expect fit_at(105, 105, strict, zones) == expected
}

test "at the grid's corner, a share is of the cells that are left" {
  strict = Fleet { ..fleet.initial, reach: 10, max_extra_percent: 1 }
  (x, expected) = each((5, Fit.good), (6, Fit.over_limit))  // 4 or 5 cells of 400
  zones = [samples.one_cell(0, 0, speed: 10), samples.one_cell(x, 0, speed: 10)]
  expect fit_at(5, 5, strict, zones) == expected
}

test "a fit agrees with the plain model" (
  sketches: List<Sketch>,
  at: (Spot, Spot),
  limit: Percent?,
) {
  var city = samples.city_of(sketches)
  city.fleet.max_extra_percent = limit
  position = Cell { x: at.0, y: at.1 }
  shown =
    pack_view.of(packing.pack_for(city, position, Flash { memory: 34 }, city.fleet.reach), position)
  expect shown.fit.name == model.fit_of(city, shown.bytes, position)
}
