// Follows the directions downstream, to count the land above each cell and to find its outlet.

part proofs/rivers

import ./grid { Cell, Grid, max_cells }
import ./slopes { Ranks, is_loop_free, no_flow }

// What the outlet grid holds for a cell that has no data.
export const no_outlet: u32 = max_cells

// In place of a number of tributaries, this marks a cell that has passed its count on.
const passed_on: u8 = 255

pub spec fn is_outlet(flow: u8) -> Bool { flow >= 8 and flow != no_flow }

// Adds up the counts of the cells that send their water straight to this one.
pub spec fn tributary_total(grid: Grid, flows: [u8], counts: [u32], cell: Int) -> Int {
  range_list(0, grid.size).sum(source => {
    if flows[source] < 8 and source + grid.offset(flows[source]) == cell {
      counts[source]
    } else {
      0
    }
  })
}

// The part of `is_loop_free` that a run can test, for callers that aren't proved, such as tests.
fn stays_on_grid(grid: Grid, flows: [u8]) -> Bool {
  every cell, flow in flows {
    flow >= 8 or (flows.get(grid.step(cell, flow)) is some(next) and next != no_flow)
  }
}

// Counts the cells that drain through each cell, itself included.
pub fn count_upstream(grid: Grid, flows: [u8], ranks: ProofOnly<Ranks>, edit counts: [u32]) {
  require flows.size == grid.size, counts.size == grid.size
  require stays_on_grid(grid, flows)
  proved require is_loop_free(grid, flows, ranks)

  claim every cell, flow in flows {
    counts[cell] == if flow == no_flow { 0 } else { 1 + tributary_total(grid, flows, counts, cell) }
  }

  claim range_list(0, grid.size).sum(cell => if is_outlet(flows[cell]) { counts[cell] } else { 0 })
    == range_list(0, grid.size).count(cell => flows[cell] != no_flow)

  // How many of each cell's tributaries have yet to pass their counts on.
  var awaited = List.filled(grid.size, u8(0))
  for cell, flow in flows {
    invariant every other in 0..cell { counts[other] == Int(flows[other] != no_flow) }
    invariant awaited.size == grid.size and every other in 0..grid.size {
      awaited[other] == inflow(grid, flows, other, source => Int(source < cell))
    }

    counts[cell] = if flow == no_flow { 0 } else { 1 }
    if flow < 8 { awaited[grid.step(cell, flow)] += 1 }
  }

  // Each walk goes down from a source, and stops at a cell that still waits for another tributary.
  proof each_valid_cell_holds_one(grid, flows, awaited, counts, grid.size)
  for source in 0..grid.size {
    invariant is_tallied(grid, flows, awaited, counts)
    invariant every other in 0..source { not is_ready(flows, awaited, other) }

    var cell = source
    while awaited[cell] == 0 and flows[cell] < 8 {
      invariant 0 <= cell < grid.size and is_tallied(grid, flows, awaited, counts)
      invariant every other in 0..=source { other == cell or not is_ready(flows, awaited, other) }
      decreases ranks.of[cell]

      cell = pass_on(grid, flows, cell, edit awaited, edit counts)
    }
  }

  prove every cell, flow in flows { (flow < 8) == (awaited[cell] == passed_on) } by {
    every_count_is_passed_on(grid, flows, ranks, awaited, counts, cell)
  }

  proof outlets_hold_the_rest(grid, flows, awaited, counts, grid.size)
  prove every cell in 0..grid.size {
    tributary_total(grid, flows, counts, cell)
      == inflow(grid, flows, cell, source => counts[source])
  } by {
    tributaries_are_neighbors(grid, flows, counts, cell, grid.size)
  }
}

// Adds a cell's count to that of the next cell downstream, and returns that cell.
inline fn pass_on(
  grid: Grid,
  flows: [u8],
  cell: Cell,
  edit awaited: [u8],
  edit counts: [u32],
) -> Cell {
  proved require is_tallied(grid, flows, awaited, counts)
    and cell < grid.size
    and is_ready(flows, awaited, cell)
  proved require 0 <= cell + grid.offset(flows[cell]) < grid.size

  claim result == cell + grid.offset(flows[cell]) and is_tallied(grid, flows, awaited, counts)
  claim awaited[cell] == passed_on
  claim every other in 0..grid.size {
    other == cell or other == result or awaited[other] == (old awaited)[other]
  }

  next = grid.step(cell, flows[cell])
  proof passing_keeps_the_tally(grid, flows, awaited, counts, cell, next)
  counts[next] += counts[cell]
  awaited[cell] = passed_on
  awaited[next] -= 1
  next
}

// Gives each cell the number of the outlet that it reaches.
pub fn find_outlets(grid: Grid, flows: [u8], ranks: ProofOnly<Ranks>, edit outlets: [u32]) {
  require flows.size == grid.size, outlets.size == grid.size
  require stays_on_grid(grid, flows)
  proved require is_loop_free(grid, flows, ranks)

  claim every cell, flow in flows {
    outlets[cell]
      == if flow < 8 {
        outlets[cell + grid.offset(flow)]
      } else if flow == no_flow {
        no_outlet
      } else {
        cell
      }
  }

  for cell, flow in flows {
    outlets[cell] = if flow < 8 or flow == no_flow { no_outlet } else { u32(cell) }
  }

  // One walk finds the first cell downstream whose outlet is known, and a second copies that to the
  // cells on the way. So no cell is passed more than twice.
  for source, flow in flows {
    // The cells before this one are finished, and no outlet that's been written is wrong.
    invariant has_true_outlets(grid, flows, ranks, outlets, source)

    if flow >= 8 { continue }

    var known = source
    while outlets[known] == no_outlet {
      invariant 0 <= known < grid.size and flows[known] != no_flow
      invariant mouth(grid, flows, ranks, known) == mouth(grid, flows, ranks, source)
      decreases ranks.of[known]

      known = grid.step(known, flows[known])
    }

    outlet = outlets[known]
    var cell = source
    while outlets[cell] == no_outlet {
      invariant 0 <= cell < grid.size
        and flows[cell] != no_flow
        and mouth(grid, flows, ranks, cell) == outlet
      invariant has_true_outlets(grid, flows, ranks, outlets, source)
      invariant cell == source or outlets[source] == outlet
      decreases ranks.of[cell]

      outlets[cell] = outlet
      cell = grid.step(cell, flows[cell])
    }
  }
}
