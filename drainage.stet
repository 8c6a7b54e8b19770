// Fills the false pits in an elevation grid, and works out where its water goes.

import ./src/fill { fill_hollows }
import ./src/flats { cross_flats }
import ./src/rivers { count_upstream, find_outlets }
import ./src/slopes { follow_slopes }
import ./src/terrain { Land, Problem, Terrain }

// Drains a terrain into four grids, each of width * height cells. They needn't be initialized, and
// mustn't overlap each other or the terrain. If the terrain is refused, they aren't touched.
//
// - `filled` gets the elevations, with each hollow raised to its spill level.
// - `flows` gets the direction in which each cell's water leaves, or else off_edge or into_sink at
//   an outlet.
// - `counts` gets the number of cells that drain through each cell, itself included.
// - `outlets` gets the outlet that each cell reaches, as row * width + column.
//
// A cell with no data keeps its elevation, and gets no_flow, 0 and no_outlet.
export fn drain(
  terrain: Terrain,
  edit filled: [F32],
  edit flows: [u8],
  edit counts: [u32],
  edit outlets: [u32],
) fails Problem {
  land = Land.new(terrain)
  if [filled.size, flows.size, counts.size, outlets.size].any(size => size != land.grid.size) {
    fail :wrong_grid_size
  }

  depths = fill_hollows(land, edit filled)
  follow_slopes(land, filled, edit flows)
  ranks =
    cross_flats(land, filled, depths, edit flows, to_outfall: edit counts, to_bank: edit outlets)
  count_upstream(land.grid, flows, ranks, edit counts)
  find_outlets(land.grid, flows, ranks, edit outlets)
}
