import ./grid { Cell }
import ./model
import ./samples
import ./tiles

test "the strokes that are kept are those that the plain model keeps" (seed: u32) {
  (city, position) = (samples.crowded_city(seed), Cell { x: 4, y: 4 })
  coverage = tiles.coverage_at(position, city.fleet.reach)
  expected = model.with_hidden_erased(city, position).rules_in(coverage)
  kept = erase(city.rules_in(coverage), coverage)
  expect kept.size == expected.size and Set.of(kept) == Set.of(expected)
}
