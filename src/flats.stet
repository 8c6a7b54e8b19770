// Steers the water of each level area to the nearest place where it can run off.
//
// There are usually several ways that take as few steps. Water takes the one that keeps farthest
// from higher ground, as in Garbrecht and Martz (1997), so that streams join in the middle of a
// flat and don't cross it side by side.

part proofs/flats

import ./fill { Depths, has_no_hollows, is_least_raised }
import ./grid { Cell, Direction, Grid, directions, opposite }
import ./slopes { Ranks, is_loop_free, is_sloped, on_flat }
import ./terrain { Land }

// Of two ways that take as many steps, one across a side is shorter.
const sides_first: [Direction; 8] = [0, 2, 4, 6, 1, 3, 5, 7]

// Replaces each `on_flat` with a direction. `to_outfall` and `to_bank` are scratch space. The
// result is for proofs, and shows that there's no loop.
pub fn cross_flats(
  land: Land,
  filled: [F32],
  depths: ProofOnly<Depths>,
  edit flows: [u8],
  edit to_outfall: [u32],
  edit to_bank: [u32],
) -> ignorable ProofOnly<Ranks> {
  require filled.size == land.grid.size, flows.size == land.grid.size
  require to_outfall.size == land.grid.size, to_bank.size == land.grid.size
  proved require is_least_raised(land, filled) and has_no_hollows(land, filled, depths)
  proved require every cell, flow in flows { is_sloped(land, filled, cell, flow) }

  claim never panics
  claim terminates
  claim is_loop_free(land.grid, flows, result)
  claim every cell, flow in flows {
    if (old flows)[cell] == on_flat {
      flow < 8 and land.neighbor(cell, flow) is some(next) and filled[next] == filled[cell]
    } else {
      flow == (old flows)[cell]
    }
  }

  grid = land.grid
  prove has_level_flats(land, filled, flows) by { flats_are_level(land, filled, flows) }
  measure_distances(grid, flows, edit to_outfall, cell => {
    is_beside_outfall(grid, filled, flows, cell)
  })

  prove every cell, flow in flows {
    if flow == on_flat { has_way_across(grid, filled, to_outfall, cell) }
  } by {
    flat_is_reached(land, filled, depths, flows, to_outfall, cell)
  }

  measure_distances(grid, flows, edit to_bank, cell => is_beside_bank(grid, filled, cell))

  for cell in 0..grid.size {
    invariant every other, flow in flows {
      if other < cell and (old flows)[other] == on_flat {
        flow < 8 and is_closer(filled, to_outfall, other + grid.offset(flow), other)
      } else {
        flow == (old flows)[other]
      }
    }

    if flows[cell] == on_flat {
      flows[cell] = way_across(grid, filled, to_outfall, to_bank, cell)
    }
  }

  proof_only(
    Ranks { of: range_list(0, grid.size).map(cell => rank(filled[cell], to_outfall[cell])) }
  )
}

// A flat's outfalls are the cells of its own level that already have somewhere to send their water.
fn is_beside_outfall(grid: Grid, filled: [F32], flows: [u8], cell: Cell) -> Bool {
  require filled.size == grid.size, flows.size == grid.size
  require grid.width < cell < grid.size - grid.width - 1

  claim never panics

  directions.any(direction => {
    neighbor = grid.step(cell, direction)
    flows[neighbor] != on_flat and filled[neighbor] == filled[cell]
  })
}

fn is_beside_bank(grid: Grid, filled: [F32], cell: Cell) -> Bool {
  directions.any(direction => filled[grid.step(cell, direction)] > filled[cell])
}

// Gives 1 to each flat cell that `is_start` picks, 2 to the flat cells beside those, and so on. Any
// other cell gets 0. Flat cells that touch are at the same level, since neither is lower.
fn measure_distances(grid: Grid, flows: [u8], edit distances: [u32], is_start: fn(Cell) -> Bool) {
  require flows.size == grid.size, distances.size == grid.size
  proved require every cell, flow in flows {
    if flow == on_flat { grid.width < cell < grid.size - grid.width - 1 }
  }

  claim every cell in 0..grid.size {
    is_measured(grid, flows, distances, cell, flows[cell] == on_flat and is_start(cell))
  }

  claim every cell in 0..grid.size { not is_frontier(grid, flows, distances, cell) }

  var queue = Deque<u32>()
  for cell, flow in flows {
    invariant every other in 0..cell {
      distances[other] == Int(flows[other] == on_flat and is_start(other))
    }

    invariant every queued in queue.items() { queued < cell and distances[queued] > 0 }
    invariant every other in 0..cell {
      distances[other] == 0 or any queued in queue.items() { queued == other }
    }

    distances[cell] = 0
    if flow == on_flat and is_start(cell) {
      distances[cell] = 1
      queue.push_back(u32(cell))
    }
  }

  prove every distance in distances { distance + distances.count_of(0) <= grid.size }
  search_outward(grid, flows, queue, edit distances)
}

// Searches the flats breadth first from the queued cells, which are those whose distance is 1.
fn search_outward(grid: Grid, flows: [u8], take queue: Deque<u32>, edit distances: [u32]) {
  require flows.size == grid.size, distances.size == grid.size
  proved require every cell, flow in flows {
    if flow == on_flat {
      grid.width < cell < grid.size - grid.width - 1 and distances[cell] <= 1
    } else {
      distances[cell] == 0
    }
  }

  proved require is_searching(grid, flows, distances, queue.items(), -1)

  claim never panics
  claim every cell in 0..grid.size {
    is_measured(grid, flows, distances, cell, (old distances)[cell] == 1)
  }

  claim every cell in 0..grid.size { not is_frontier(grid, flows, distances, cell) }

  while queue.pop_front() is some(cell) {
    invariant every other in 0..grid.size {
      is_measured(grid, flows, distances, other, (old distances)[other] == 1)
    }

    invariant is_searching(grid, flows, distances, queue.items(), -1)
    decreases distances.count_of(0) + queue.size

    prove flows[cell] == on_flat
    spec work = distances.count_of(0) + queue.size
    for done, direction in directions {
      invariant every other in 0..grid.size {
        is_measured(grid, flows, distances, other, (old distances)[other] == 1)
      }

      invariant is_searching(grid, flows, distances, queue.items(), cell) and distances[cell] > 0
      invariant every way in 0..done { not is_unreached(flows, distances, cell + grid.offset(way)) }
      invariant distances.count_of(0) + queue.size == work

      neighbor = grid.step(cell, direction)
      if flows[neighbor] == on_flat and distances[neighbor] == 0 {
        prove neighbor + grid.offset(opposite(direction)) == cell
        distances[neighbor] = distances[cell] + 1
        queue.push_back(u32(neighbor))
      }
    }
  }
}

fn way_across(
  grid: Grid,
  filled: [F32],
  to_outfall: [u32],
  to_bank: [u32],
  cell: Cell,
) -> Direction {
  require filled.size == grid.size, to_outfall.size == grid.size, to_bank.size == grid.size
  proved require has_way_across(grid, filled, to_outfall, cell)

  claim is_closer(filled, to_outfall, cell + grid.offset(result), cell)

  var best: Direction? = none, best_clearance = -1
  for done, direction in sides_first {
    invariant if best is some(way) {
      is_closer(filled, to_outfall, cell + grid.offset(way), cell)
    } else {
      best_clearance == -1 and every tried in 0..done {
        not is_closer(filled, to_outfall, cell + grid.offset(sides_first[tried]), cell)
      }
    }

    neighbor = grid.step(cell, direction)
    if is_closer(filled, to_outfall, neighbor, cell) and to_bank[neighbor] > best_clearance {
      (best, best_clearance) = (direction, to_bank[neighbor])
    }
  }

  prove every way in 0..8 { sides_first[way / 2 + 4 * (way % 2)] == way }
  best else panic("filling leaves every flat an outfall")
}

fn is_closer(filled: [F32], to_outfall: [u32], neighbor: Int, cell: Cell) -> Bool {
  to_outfall[neighbor] < to_outfall[cell] and filled[neighbor] == filled[cell]
}
