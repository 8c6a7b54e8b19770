// Sends the water of each cell to its steepest downhill neighbor.

import ./grid { Cell, Direction, Grid, directions }
import ./terrain { Land }

// A cell's flow is one of the eight directions, or else one of these.

// An outlet: the cell is on an edge, and none of its neighbors is lower.
export const off_edge: u8 = 8

// An outlet: the cell is a marked sink.
export const into_sink: u8 = 9

// The cell has no data.
export const no_flow: u8 = 10

// An inland cell with no lower neighbor. Crossing the flats replaces this with a direction.
pub const on_flat: u8 = 11

// The length of a step across a side, over that of a step across a corner.
const corner_factor = 0.5.sqrt()

pub fn follow_slopes(land: Land, filled: [F32], edit flows: [u8]) {
  require filled.size == land.grid.size, flows.size == land.grid.size

  descend_as_if_inland(land.grid, filled, edit flows)
  for cell, kind in land.kinds {
    match kind {
      :inland => {}
      :missing => flows[cell] = no_flow
      :sink => flows[cell] = into_sink
      :edge => flows[cell] = descend_from_edge(land, filled, cell)
    }
  }
}

// Treating every cell alike lets this loop run in vectors. The caller corrects those not inland.
simd fn descend_as_if_inland(grid: Grid, filled: [F32], edit flows: [u8]) {
  require filled.size == grid.size, flows.size == grid.size

  for cell in grid.width + 1..grid.size - grid.width - 1 {
    flows[cell] = steepest(filled[cell], on_flat, direction => filled[grid.step(cell, direction)])
  }
}

fn descend_from_edge(land: Land, filled: [F32], cell: Cell) -> u8 {
  steepest(filled[cell], off_edge, direction => filled[land.neighbor(cell, direction) else cell])
}

// Returns the direction of the steepest drop from `level`, or `otherwise` if there's no drop. Of
// equally steep ways, it takes the first clockwise from east.
inline fn steepest(level: F32, otherwise: u8, level_toward: fn(Direction) -> F32) -> u8 {
  var best = otherwise, best_slope = 0.0
  for direction in directions {
    // In 64 bits, no drop between two elevations overflows or rounds to zero.
    drop = F64(level) - F64(level_toward(direction))
    slope = if direction % 2 == 0 { drop } else { drop * corner_factor }
    best = if slope > best_slope { direction } else { best }
    best_slope = if slope > best_slope { slope } else { best_slope }
  }

  best
}
