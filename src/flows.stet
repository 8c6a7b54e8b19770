// The codes in the flows grid, and where each of them sends a cell's water.

import ./culverts { Culverts }
import ./grid { Cell, Grid }

// A cell's flow is one of the eight directions, or else one of these.

// An outlet: the cell is on an edge, and has no way down.
export const off_edge: u8 = 8

// An outlet: the cell is a marked sink.
export const into_sink: u8 = 9

// The cell has no data.
export const no_flow: u8 = 10

// The cell is an inlet, and its water goes to its culvert's exit.
export const into_culvert: u8 = 11

// An inland cell or a rim with no way down. Crossing the flats replaces this with a way across.
pub const on_flat: u8 = 12

// Returns the cell to which a flow sends its water, or none at an outlet or a gap.
pub inline fn downstream(grid: Grid, culverts: Culverts, cell: Cell, flow: u8) -> Int? {
  if flow < 8 { return grid.step(cell, flow) }
  if flow == into_culvert { culverts.exit_of(cell) } else { none }
}

// A number for each cell, which shows that the flows have no loop by falling at every step.
pub spec data Ranks { of: List<Int> }

// Says that water only ever goes on to a valid cell of lower rank.
pub spec fn is_loop_free(grid: Grid, culverts: Culverts, flows: [u8], ranks: Ranks) -> Bool {
  flows.size == grid.size and ranks.of.size == grid.size and every cell, flow in flows {
    0 <= ranks.of[cell] < 1 << 64
      and if downstream(grid, culverts, cell, flow) is some(next) {
        0 <= next < grid.size and flows[next] != no_flow and ranks.of[next] < ranks.of[cell]
      } else {
        flow != into_culvert
      }
  }
}
