// Proves that cutting a zone's shapes and then making rules is the same as doing it the other way
// round.
part of zone

proof fn cut_strokes(
  cells: [Cell],
  rectangles: [Rect],
  speed: Speed,
  active: hours.Hours,
  coverage: Rect,
) {
  claim rule.cut(
    (cells.map(cell => cell.rect()) + rectangles).map(area => Rule { area, speed, hours: active }),
    coverage,
  )
    == (
      cells.filter_map(cell => cell.rect().overlap(coverage))
        + rectangles.filter_map(area => area.overlap(coverage))
    ).map(area => Rule { area, speed, hours: active })

  cut_areas(cells.map(cell => cell.rect()) + rectangles, speed, active, coverage)
  cut_cells(cells, coverage)
}

proof fn cut_cells(cells: [Cell], coverage: Rect) {
  claim cells.map(cell => cell.rect()).filter_map(area => area.overlap(coverage))
    == cells.filter_map(cell => cell.rect().overlap(coverage))
}

proof fn cut_areas(areas: [Rect], speed: Speed, active: hours.Hours, coverage: Rect) {
  claim rule.cut(areas.map(area => Rule { area, speed, hours: active }), coverage)
    == areas
      .filter_map(area => area.overlap(coverage))
      .map(area => Rule { area, speed, hours: active })
}
