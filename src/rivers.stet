// Follows the directions downstream, to count the land above each cell and to find its outlet.

import ./grid { Grid, max_cells }
import ./slopes { no_flow }

// What the outlet grid holds for a cell that has no data.
export const no_outlet: u32 = max_cells

// In place of a number of tributaries, this marks a cell that has passed its count on.
const passed_on: u8 = 255

// Counts the cells that drain through each cell, itself included.
pub fn count_upstream(grid: Grid, flows: [u8], edit counts: [u32]) {
  require flows.size == grid.size, counts.size == grid.size

  // How many of each cell's tributaries have yet to pass their counts on.
  var awaited = List.filled(grid.size, u8(0))
  for cell, flow in flows {
    counts[cell] = if flow == no_flow { 0 } else { 1 }
    if flow < 8 { awaited[grid.step(cell, flow)] += 1 }
  }

  // Each walk goes down from a source, and stops at a cell that still waits for another tributary.
  for source in 0..grid.size {
    var cell = source
    while awaited[cell] == 0 and flows[cell] < 8 {
      next = grid.step(cell, flows[cell])
      counts[next] += counts[cell]
      awaited[cell] = passed_on
      awaited[next] -= 1
      cell = next
    }
  }
}

// Gives each cell the number of the outlet that it reaches.
pub fn find_outlets(grid: Grid, flows: [u8], edit outlets: [u32]) {
  require flows.size == grid.size, outlets.size == grid.size

  for cell, flow in flows {
    outlets[cell] = if flow < 8 or flow == no_flow { no_outlet } else { u32(cell) }
  }

  // One walk finds the first cell downstream whose outlet is known, and a second copies that to the
  // cells on the way. So no cell is passed more than twice.
  for source, flow in flows {
    if flow >= 8 { continue }

    var known = source
    while outlets[known] == no_outlet { known = grid.step(known, flows[known]) }

    var cell = source
    while outlets[cell] == no_outlet {
      outlets[cell] = outlets[known]
      cell = grid.step(cell, flows[cell])
    }
  }
}
