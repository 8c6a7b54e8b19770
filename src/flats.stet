// Steers the water of each level area to the nearest place where it can run off.
//
// There are usually several ways that take as few steps. Water takes the one that keeps farthest
// from higher ground, as in Garbrecht and Martz (1997), so that streams join in the middle of a
// flat and don't cross it side by side.

import ./grid { Cell, Direction, Grid, directions }
import ./slopes { on_flat }

// Of two ways that take as many steps, one across a side is shorter.
const sides_first: [Direction; 8] = [0, 2, 4, 6, 1, 3, 5, 7]

// Replaces each `on_flat` with a direction. `to_outfall` and `to_bank` are scratch space.
pub fn cross_flats(
  grid: Grid,
  filled: [F32],
  edit flows: [u8],
  edit to_outfall: [u32],
  edit to_bank: [u32],
) {
  require filled.size == grid.size, flows.size == grid.size
  require to_outfall.size == grid.size, to_bank.size == grid.size

  measure_distances(grid, flows, edit to_outfall, cell => {
    is_beside_outfall(grid, filled, flows, cell)
  })

  measure_distances(grid, flows, edit to_bank, cell => is_beside_bank(grid, filled, cell))

  for cell in 0..grid.size {
    if flows[cell] == on_flat {
      flows[cell] = way_across(grid, filled, to_outfall, to_bank, cell)
    }
  }
}

// A flat's outfalls are the cells of its own level that already have somewhere to send their water.
fn is_beside_outfall(grid: Grid, filled: [F32], flows: [u8], cell: Cell) -> Bool {
  directions.any(direction => {
    neighbor = grid.step(cell, direction)
    flows[neighbor] != on_flat and filled[neighbor] == filled[cell]
  })
}

fn is_beside_bank(grid: Grid, filled: [F32], cell: Cell) -> Bool {
  directions.any(direction => filled[grid.step(cell, direction)] > filled[cell])
}

// Gives 1 to each flat cell that `is_start` picks, 2 to the flat cells beside those, and so on. Any
// other cell gets 0. Flat cells that touch are at the same level, since neither is lower.
fn measure_distances(grid: Grid, flows: [u8], edit distances: [u32], is_start: fn(Cell) -> Bool) {
  var queue = Deque<u32>()
  for cell, flow in flows {
    distances[cell] = 0
    if flow == on_flat and is_start(cell) {
      distances[cell] = 1
      queue.push_back(u32(cell))
    }
  }

  while queue.pop_front() is some(cell) {
    for direction in directions {
      neighbor = grid.step(cell, direction)
      if flows[neighbor] == on_flat and distances[neighbor] == 0 {
        distances[neighbor] = distances[cell] + 1
        queue.push_back(u32(neighbor))
      }
    }
  }
}

fn way_across(
  grid: Grid,
  filled: [F32],
  to_outfall: [u32],
  to_bank: [u32],
  cell: Cell,
) -> Direction {
  var best: Direction? = none, best_clearance = -1
  for direction in sides_first {
    neighbor = grid.step(cell, direction)
    is_closer = to_outfall[neighbor] < to_outfall[cell] and filled[neighbor] == filled[cell]
    if is_closer and to_bank[neighbor] > best_clearance {
      (best, best_clearance) = (direction, to_bank[neighbor])
    }
  }

  best else panic("filling leaves every flat an outfall")
}
