// Steers the water of each level area to the nearest place where it can run off.
//
// There are usually several ways that take as few steps. Water takes the one that keeps farthest
// from higher ground, as in Garbrecht and Martz (1997), so that streams join in the middle of a
// flat and don't cross it side by side.

part proofs/flats

import ./distances { is_measured, level_step_leads_back, measure_distances, unreached }
import ./fill { has_no_hollows, is_least_raised }
import ./flows { Ranks, downstream, into_culvert, is_loop_free, on_flat }
import ./grid { Cell, Direction, Grid, VisitOrder, directions }
import ./slopes { is_sloped }
import ./terrain { Land }

// Of two ways that take as many steps, one across a side is shorter.
const sides_first: [Direction; 8] = [0, 2, 4, 6, 1, 3, 5, 7]

// What the search from the banks starts with. A gap gets 0, so that the search skips it.
pub spec fn bank_mark(land: Land, filled: [F32], cell: Int) -> Int {
  if land.kinds[cell] is :missing or any direction: Direction {
    land.neighbor(cell, direction) is some(next) and filled[next] > filled[cell]
  } {
    0
  } else {
    unreached
  }
}

// Says that a flow takes a culvert that leads nearer an outfall, or else the best direction.
pub spec fn is_best_way(
  land: Land,
  filled: [F32],
  to_outfall: [u32],
  to_bank: [u32],
  cell: Cell,
  flow: Int,
) -> Bool {
  if has_closer_exit(land, filled, to_outfall, cell) { return flow == into_culvert }
  is_best_direction(land, filled, to_outfall, to_bank, cell, flow)
}

// Says that a direction leads nearer an outfall, and wins the tie with every other that does.
pub spec fn is_best_direction(
  land: Land,
  filled: [F32],
  to_outfall: [u32],
  to_bank: [u32],
  cell: Cell,
  flow: Int,
) -> Bool {
  0 <= flow < 8
    and is_closer(land, filled, to_outfall, cell + land.grid.offset(flow), cell)
    and every rival in 0..8 {
      if is_closer(land, filled, to_outfall, cell + land.grid.offset(rival), cell) {
        wins_tie(land.grid, to_bank, cell, flow, rival)
      }
    }
}

// Says that a flow leads to a valid neighbor, or to the cell's exit, at the same level.
pub spec fn is_level_flow(land: Land, filled: [F32], cell: Cell, flow: u8) -> Bool {
  downstream(land.grid, land.culverts, cell, flow) is some(next)
    and (flow == into_culvert or land.neighbor(cell, flow) == next)
    and filled[next] == filled[cell]
}

// Replaces each `on_flat` with a direction or a culvert. `to_outfall` and `to_bank` are scratch
// space. The result is for proofs, and shows that there's no loop.
pub fn cross_flats(
  land: Land,
  filled: [F32],
  order: ProofOnly<VisitOrder>,
  edit flows: [u8],
  edit to_outfall: [u32],
  edit to_bank: [u32],
) -> ignorable ProofOnly<Ranks> {
  require filled.size == land.grid.size, flows.size == land.grid.size
  require to_outfall.size == land.grid.size, to_bank.size == land.grid.size
  proved require is_least_raised(land, filled) and has_no_hollows(land, filled, order)
  proved require every cell, flow in flows { is_sloped(land, filled, cell, flow) }

  claim never panics
  claim terminates
  claim is_loop_free(land.grid, land.culverts, flows, result)
  claim every cell, flow in flows {
    if (old flows)[cell] == on_flat {
      is_level_flow(land, filled, cell, flow)
    } else {
      flow == (old flows)[cell]
    }
  }

  claim is_measured(land, filled, :with_culverts, to_outfall)
    and is_measured(land, filled, :overland, to_bank)
  claim every cell, flow in old flows {
    (to_outfall[cell] == 0) == (flow != on_flat)
      and (to_bank[cell] == 0) == (bank_mark(land, filled, cell) == 0)
  }

  claim every cell, flow in flows {
    if (old flows)[cell] == on_flat { is_best_way(land, filled, to_outfall, to_bank, cell, flow) }
  }

  grid = land.grid
  prove has_level_flats(land, filled, flows)
  mark_outfalls(flows, edit to_outfall)
  measure_distances(land, filled, :with_culverts, edit to_outfall)
  prove every cell, flow in flows {
    if flow == on_flat {
      has_closer_exit(land, filled, to_outfall, cell)
        or has_way_across(land, filled, to_outfall, cell)
    }
  } by {
    flat_is_reached(land, filled, order, flows, to_outfall, cell)
  }

  mark_feet_of_banks(land, filled, edit to_bank)
  measure_distances(land, filled, :overland, edit to_bank)

  for cell in 0..grid.size {
    // The flat cells before this one have their ways, and no other flow has changed.
    invariant every other, flow in flows {
      if other < cell and (old flows)[other] == on_flat {
        is_best_way(land, filled, to_outfall, to_bank, other, flow)
      } else {
        flow == (old flows)[other]
      }
    }

    if flows[cell] == on_flat {
      flows[cell] = if has_closer_exit(land, filled, to_outfall, cell) {
        into_culvert
      } else {
        way_across(land, filled, to_outfall, to_bank, cell)
      }
    }
  }

  proof_only(
    Ranks { of: range_list(0, grid.size).map(cell => rank(filled[cell], to_outfall[cell])) }
  )
}

// A flat's outfalls are the cells of its own level that already have somewhere to send their water.
fn mark_outfalls(flows: [u8], edit distances: [u32]) {
  require distances.size == flows.size

  claim every cell, flow in flows {
    distances[cell] == if flow == on_flat { unreached } else { 0 }
  }

  for cell, flow in flows {
    distances[cell] = if flow == on_flat { unreached } else { 0 }
  }
}

// The foot of a bank is any cell that has a higher valid neighbor, whether or not it's on a flat.
fn mark_feet_of_banks(land: Land, filled: [F32], edit distances: [u32]) {
  require filled.size == land.grid.size, distances.size == land.grid.size

  claim every cell in 0..land.grid.size { distances[cell] == bank_mark(land, filled, cell) }

  mark_feet_as_if_off_border(land, filled, edit distances)
  for cell, kind in land.kinds {
    invariant every other in 0..land.grid.size {
      if other < cell or (land.kinds[other] is not :missing and not land.grid.is_on_border(other)) {
        distances[other] == bank_mark(land, filled, other)
      }
    }

    if kind is :missing {
      distances[cell] = 0
    } else if kind is not :inland and land.grid.is_on_border(cell) {
      is_foot = directions.any(direction => {
        land.neighbor(cell, direction) is some(next) and filled[next] > filled[cell]
      })

      distances[cell] = if is_foot { 0 } else { unreached }
    }
  }
}

// Treating every cell alike lets this loop run in vectors. The caller corrects those on the border.
simd fn mark_feet_as_if_off_border(land: Land, filled: [F32], edit distances: [u32]) {
  require filled.size == land.grid.size, distances.size == land.grid.size

  claim every cell in land.grid.width + 1..land.grid.size - land.grid.width - 1 {
    distances[cell] == if is_below_step(land, filled, cell, 8) { 0 } else { unreached }
  }

  grid = land.grid
  for cell in grid.width + 1..grid.size - grid.width - 1 {
    var highest = filled[cell]
    for done, direction in directions {
      invariant if is_below_step(land, filled, cell, done) {
        highest > filled[cell]
      } else {
        identical(highest, filled[cell])
      }

      next = grid.step(cell, direction)
      is_higher = (land.kinds[next] is not :missing) & (filled[next] > highest)
      highest = if is_higher { filled[next] } else { highest }
    }

    distances[cell] = if highest > filled[cell] { 0 } else { unreached }
  }
}

inline fn has_closer_exit(land: Land, filled: [F32], to_outfall: [u32], cell: Cell) -> Bool {
  require filled.size == land.grid.size, to_outfall.size == land.grid.size, cell < land.grid.size

  land.culverts.exit_of(cell) is some(exit) and is_closer(land, filled, to_outfall, exit, cell)
}

fn way_across(
  land: Land,
  filled: [F32],
  to_outfall: [u32],
  to_bank: [u32],
  cell: Cell,
) -> Direction {
  require filled.size == land.grid.size, to_outfall.size == land.grid.size
  require to_bank.size == land.grid.size
  proved require has_way_across(land, filled, to_outfall, cell)

  claim is_best_direction(land, filled, to_outfall, to_bank, cell, result)

  grid = land.grid
  var best: Direction? = none, best_clearance = -1
  for done, direction in sides_first {
    invariant if best is some(way) {
      turn(way) < done
        and is_closer(land, filled, to_outfall, cell + grid.offset(way), cell)
        and best_clearance == to_bank[cell + grid.offset(way)]
    } else {
      best_clearance == -1
    }

    invariant every rival in 0..8 {
      if turn(rival) < done
          and is_closer(land, filled, to_outfall, cell + grid.offset(rival), cell) {
        best is some(way) and wins_tie(grid, to_bank, cell, way, rival)
      }
    }

    neighbor = grid.step(cell, direction)
    if is_closer(land, filled, to_outfall, neighbor, cell) and to_bank[neighbor] > best_clearance {
      (best, best_clearance) = (direction, to_bank[neighbor])
    }
  }

  best else panic("filling leaves every flat an outfall")
}

fn is_closer(land: Land, filled: [F32], to_outfall: [u32], neighbor: Int, cell: Cell) -> Bool {
  to_outfall[neighbor] < to_outfall[cell]
    and filled[neighbor] == filled[cell]
    and land.kinds[neighbor] is not :missing
}
