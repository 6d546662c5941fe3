// Proves that a basis has all that a choice depends on.
part of basis

// If two digests are the same then so are the packs that are due, with their reach and their fit,
// whatever the zones, settings, positions and memory, unless the hash collides.
pub proof fn same_digest_same_choice(
  a: City,
  position_a: Cell,
  flash_a: Flash,
  b: City,
  position_b: Cell,
  flash_b: Flash,
) {
  spec basis_a = of(a, position_a, flash_a)
  spec basis_b = of(b, position_b, flash_b)

  require basis_a.digest() == basis_b.digest() and not basis_a.collides_with(basis_b)

  claim choice.due(a, position_a, flash_a) == choice.due(b, position_b, flash_b)

  same_source_same_basis(basis_a, basis_b)
  (due_a, due_b) = (choice.due(a, position_a, flash_a), choice.due(b, position_b, flash_b))
  same_candidate(a, flash_a, b, flash_b, position_a, due_a.reach)
  same_candidate(a, flash_a, b, flash_b, position_a, due_b.reach)

  // If the reaches differed, each choice would have been tried against the other, and have won.
  prove if due_a.reach > due_b.reach or due_b.fit != :good {
    due_a.reach == due_b.reach or choice.comes_before(due_b, due_a)
  }

  prove if due_b.reach > due_a.reach or due_a.fit != :good {
    due_a.reach == due_b.reach or choice.comes_before(due_a, due_b)
  }
}

proof fn same_source_same_basis(a: Basis, b: Basis) {
  require a.source() == b.source()
  claim a == b
}

proof fn same_candidate(
  a: City,
  flash_a: Flash,
  b: City,
  flash_b: Flash,
  position: Cell,
  reach: Reach,
) {
  require of(a, position, flash_a) == of(b, position, flash_b) and a.fleet.reaches().has(reach)
  claim choice.candidate(a, position, flash_a, reach)
    == choice.candidate(b, position, flash_b, reach)

  coverage = tiles.coverage_at(position, reach)
  keeps_candidate(a, position, flash_a, reach)
  keeps_candidate(b, position, flash_b, reach)
  prove plan.of(a, position, flash_a, reach) == plan.of(b, position, flash_b, reach)
}

// A candidate's strokes can be cut from the basis, as well as from the zones.
proof fn keeps_candidate(city: City, position: Cell, flash: Flash, reach: Reach) {
  spec coverage = tiles.coverage_at(position, reach)

  require city.fleet.reaches().has(reach)

  claim rule.cut(of(city, position, flash).drawn, coverage) == rule.cut(city.strokes(), coverage)

  first = tiles.coverage_at(position, city.fleet.reach)
  last = tiles.coverage_at(position, city.fleet.smallest_reach())

  // A candidate that's neither of those has at most half of the first one's reach.
  prove first.includes(coverage) or last == coverage
  cut_twice(city.strokes(), first.around(last), coverage)
  cut_trimmed(rule.cut(city.strokes(), first.around(last)), first, last, coverage)
}

proof fn cut_twice(rules: [Rule], outer: Rect, inner: Rect) {
  require outer.includes(inner)
  claim rule.cut(rule.cut(rules, outer), inner) == rule.cut(rules, inner)
}

proof fn cut_trimmed(rules: [Rule], first: Rect, last: Rect, inner: Rect) {
  require first.includes(inner) or last.includes(inner)
  claim rule.cut(rules.filter_map(stroke => trimmed(stroke, first, last)), inner)
    == rule.cut(rules, inner)
}
