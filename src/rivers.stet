// Follows the directions downstream, to count the land above each cell and to find its outlet.

part proofs/rivers

import ./culverts { Culverts }
import ./flows { Ranks, downstream, into_culvert, is_loop_free, no_flow }
import ./grid { Cell, Grid, max_cells }

// What the outlet grid holds for a cell that has no data.
export const no_outlet: u32 = max_cells

// In place of a number of tributaries, this marks a cell that has passed its count on.
const passed_on: u32 = max_cells

pub spec fn is_outlet(flow: u8) -> Bool { not leads_on(flow) and flow != no_flow }

fn leads_on(flow: u8) -> Bool { flow < 8 or flow == into_culvert }

// Adds up the counts of the cells that send their water straight to this one.
pub spec fn tributary_total(
  grid: Grid,
  culverts: Culverts,
  flows: [u8],
  counts: [u32],
  cell: Int,
) -> Int {
  inflow(grid, culverts, flows, cell, source => counts.get(source) else 0)
}

// Adds up an amount over the cells that send their water straight to this one.
pub spec fn inflow(
  grid: Grid,
  culverts: Culverts,
  flows: [u8],
  cell: Int,
  amount: fn(Int) -> Int,
) -> Int {
  range_list(0, grid.size).sum(source => share(grid, culverts, flows, cell, source, amount))
}

pub spec fn share(
  grid: Grid,
  culverts: Culverts,
  flows: [u8],
  cell: Int,
  source: Int,
  amount: fn(Int) -> Int,
) -> Int {
  if not 0 <= source < min(grid.size, flows.size) { return 0 }
  next = downstream(grid, culverts, source, flows[source]) else return 0
  if next == cell { amount(source) } else { 0 }
}

// The part of `is_loop_free` that a run can test, for callers that aren't proved, such as tests.
fn stays_on_grid(grid: Grid, culverts: Culverts, flows: [u8]) -> Bool {
  every cell, flow in flows {
    if downstream(grid, culverts, cell, flow) is some(next) {
      flows.get(next) is some(onward) and onward != no_flow
    } else {
      flow != into_culvert
    }
  }
}

// Counts the cells that drain through each cell, itself included. `awaited` is scratch space, for
// how many of each cell's tributaries have yet to pass their counts on. An exit may have any
// number.
pub fn count_upstream(
  grid: Grid,
  culverts: Culverts,
  flows: [u8],
  ranks: ProofOnly<Ranks>,
  edit counts: [u32],
  edit awaited: [u32],
) {
  require flows.size == grid.size, counts.size == grid.size, awaited.size == grid.size
  require stays_on_grid(grid, culverts, flows)
  proved require is_loop_free(grid, culverts, flows, ranks)

  claim every cell, flow in flows {
    counts[cell]
      == if flow == no_flow { 0 } else { 1 + tributary_total(grid, culverts, flows, counts, cell) }
  }

  claim range_list(0, grid.size).sum(cell => if is_outlet(flows[cell]) { counts[cell] } else { 0 })
    == range_list(0, grid.size).count(cell => flows[cell] != no_flow)

  awaited.fill(0)
  prove every cell in 0..grid.size {
    inflow(grid, culverts, flows, cell, source => Int(source < 0)) == 0
  } by {
    inflow_is_made_of_shares(grid, culverts, flows, cell, source => Int(source < 0))
  }

  for cell, flow in flows {
    invariant every other in 0..cell { counts[other] == Int(flows[other] != no_flow) }
    invariant every other in 0..grid.size {
      awaited[other] == inflow(grid, culverts, flows, other, source => Int(source < cell))
    }

    // No cell is its own tributary, so no number gets as high as `passed_on`.
    invariant every other in 0..grid.size { awaited[other] <= cell - Int(other < cell) }

    proof each_source_adds_one(grid, culverts, flows, cell)
    counts[cell] = if flow == no_flow { 0 } else { 1 }
    if downstream(grid, culverts, cell, flow) is some(next) { awaited[next] += 1 }
  }

  // Each walk goes down from a source, and stops at a cell that still waits for another tributary.
  prove every cell in 0..grid.size {
    is_cell_tallied(grid, culverts, flows, awaited, counts, cell)
  } by {
    nothing_is_passed_yet(grid, culverts, flows, awaited, counts, cell)
  }

  proof each_valid_cell_holds_one(grid, flows, awaited, counts, grid.size)
  for source in 0..grid.size {
    invariant is_tallied(grid, culverts, flows, awaited, counts)
    invariant every other in 0..source { not is_ready(flows, awaited, other) }

    var cell = source
    while awaited[cell] == 0 and downstream(grid, culverts, cell, flows[cell]) is some(next) {
      invariant 0 <= cell < grid.size and is_tallied(grid, culverts, flows, awaited, counts)
      invariant every other in 0..=source { other == cell or not is_ready(flows, awaited, other) }
      decreases ranks.of[cell]

      proof passing_keeps_the_tally(grid, culverts, flows, awaited, counts, cell, next)
      counts[next] += counts[cell]
      awaited[cell] = passed_on
      awaited[next] -= 1
      cell = next
    }
  }

  prove every cell, flow in flows { leads_on(flow) == (awaited[cell] == passed_on) } by {
    every_count_is_passed_on(grid, culverts, flows, ranks, awaited, counts, cell)
  }

  proof outlets_hold_the_rest(grid, flows, awaited, counts, grid.size)
  prove every cell in 0..grid.size {
    tributary_total(grid, culverts, flows, counts, cell)
      == received(grid, culverts, flows, awaited, counts, cell)
  } by {
    inflows_agree(
      grid,
      culverts,
      flows,
      cell,
      source => counts.get(source) else 0,
      source => passed(awaited, counts, source),
    )
  }
}

// Gives each cell the number of the outlet that it reaches.
pub fn find_outlets(
  grid: Grid,
  culverts: Culverts,
  flows: [u8],
  ranks: ProofOnly<Ranks>,
  edit outlets: [u32],
) {
  require flows.size == grid.size, outlets.size == grid.size
  require stays_on_grid(grid, culverts, flows)
  proved require is_loop_free(grid, culverts, flows, ranks)

  claim every cell, flow in flows {
    outlets[cell]
      == if downstream(grid, culverts, cell, flow) is some(next) {
        outlets[next]
      } else if flow == no_flow {
        no_outlet
      } else {
        cell
      }
  }

  for cell, flow in flows {
    outlets[cell] = if leads_on(flow) or flow == no_flow { no_outlet } else { u32(cell) }
  }

  // One walk finds the first cell downstream whose outlet is known, and a second copies that to the
  // cells on the way. So no cell is passed more than twice.
  for source, flow in flows {
    // The cells before this one are finished, and no outlet that's been written is wrong.
    invariant has_true_outlets(grid, culverts, flows, ranks, outlets, source)

    if not leads_on(flow) { continue }

    var known = source
    while outlets[known] == no_outlet
        and downstream(grid, culverts, known, flows[known]) is some(next) {
      invariant 0 <= known < grid.size and flows[known] != no_flow
      invariant mouth(grid, culverts, flows, ranks, known)
        == mouth(grid, culverts, flows, ranks, source)
      decreases ranks.of[known]

      known = next
    }

    outlet = outlets[known]
    var cell = source
    while outlets[cell] == no_outlet
        and downstream(grid, culverts, cell, flows[cell]) is some(next) {
      invariant 0 <= cell < grid.size
        and flows[cell] != no_flow
        and mouth(grid, culverts, flows, ranks, cell) == outlet
      invariant has_true_outlets(grid, culverts, flows, ranks, outlets, source)
      invariant cell == source or outlets[source] == outlet
      decreases ranks.of[cell]

      outlets[cell] = outlet
      cell = next
    }
  }
}
