// Which ground a scooter's pack covers.
import ./fleet { Reach }
import ./grid { Cell, Coordinate, Rect }

// The grid is cut into tiles of `reach` cells a side, and a pack covers the scooter's tile and the
// eight around it. So a scooter keeps its pack while it stays in one tile.
pub fn coverage_at(position: Cell, reach: Reach) -> Rect {
  claim every cell: Cell {
    if (cell.x - position.x).abs() <= reach and (cell.y - position.y).abs() <= reach {
      result.has(cell)
    }
  }

  (min_x, max_x) = three_tiles(position.x, reach)
  (min_y, max_y) = three_tiles(position.y, reach)
  Rect { min_x, min_y, max_x, max_y }
}

// Along one axis, up to the grid's edges.
fn three_tiles(at: Coordinate, reach: Reach) -> (Coordinate, Coordinate) {
  tile_start = at - at % reach
  (max(tile_start - reach, 0), min(tile_start + 2 * reach - 1, grid.last_coordinate))
}
