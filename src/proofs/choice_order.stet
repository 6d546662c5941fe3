// Proves that `comes_before` is an order, so that keeping the best so far finds the best of all.
part of choice

proof fn is_an_order(a: PackView, b: PackView) {
  require comes_before(a, b)
  claim not comes_before(b, a)
  claim every c: PackView {
    if comes_before(b, c) { comes_before(a, c) }
  } by {
    shares_compare(
      a.extra.cells,
      a.coverage.cell_count(),
      b.extra.cells,
      b.coverage.cell_count(),
      c.extra.cells,
      c.coverage.cell_count(),
    )
  }
}

proof fn shares_compare(a: Int, of_a: Int, b: Int, of_b: Int, c: Int, of_c: Int) {
  require of_a > 0 and of_b > 0 and of_c > 0
  claim if a * of_b <= b * of_a and b * of_c <= c * of_b {
    a * of_c <= c * of_a
      and (a * of_c < c * of_a or (a * of_b == b * of_a and b * of_c == c * of_b))
  }
}
