// Sends the water of each cell to its steepest downhill neighbor.

import ./grid { Cell, Direction, directions }
import ./terrain { Land }

// A cell's flow is one of the eight directions, or else one of these.

// An outlet: the cell is on an edge, and none of its neighbors is lower.
export const off_edge: u8 = 8

// An outlet: the cell is a marked sink.
export const into_sink: u8 = 9

// The cell has no data.
export const no_flow: u8 = 10

// An inland cell with no lower neighbor. Crossing the flats replaces this with a direction.
pub const on_flat: u8 = 11

const sqrt_2 = 2.0.sqrt()

pub fn follow_slopes(land: Land, filled: [F32], edit flows: [u8]) {
  require filled.size == land.grid.size, flows.size == land.grid.size

  for cell, kind in land.kinds {
    flows[cell] = match kind {
      :missing => no_flow
      :sink => into_sink
      :edge => steepest_descent(land, filled, cell) else off_edge
      :inland => steepest_descent(land, filled, cell) else on_flat
    }
  }
}

// Of equally steep ways, this takes the first clockwise from east.
fn steepest_descent(land: Land, filled: [F32], cell: Cell) -> Direction? {
  var best: Direction? = none, best_slope = 0.0
  for direction in directions {
    neighbor = land.neighbor(cell, direction) else continue

    // In 64 bits, no drop between two elevations overflows or rounds to zero.
    drop = F64(filled[cell]) - F64(filled[neighbor])
    slope = if direction % 2 == 0 { drop } else { drop / sqrt_2 }
    if slope > best_slope { (best, best_slope) = (direction, slope) }
  }

  best
}
