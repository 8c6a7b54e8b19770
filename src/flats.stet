// Steers the water of each level area to the nearest place where it can run off.
//
// There are usually several ways that take as few steps. Water takes the one that keeps farthest
// from higher ground, as in Garbrecht and Martz (1997), so that streams join in the middle of a
// flat and don't cross it side by side.

part proofs/flats

import ./fill { Depths, has_no_hollows, is_least_raised }
import ./grid { Cell, Direction, Grid, directions, max_cells, opposite }
import ./slopes { Ranks, is_loop_free, is_sloped, on_flat }
import ./terrain { Land }

// Of two ways that take as many steps, one across a side is shorter.
const sides_first: [Direction; 8] = [0, 2, 4, 6, 1, 3, 5, 7]

// The distance of a cell that a search hasn't got to. It's more than any true distance.
const unreached: u32 = max_cells

// Replaces each `on_flat` with a direction. `to_outfall` and `to_bank` are scratch space. The
// result is for proofs, and shows that there's no loop.
pub fn cross_flats(
  land: Land,
  filled: [F32],
  depths: ProofOnly<Depths>,
  edit flows: [u8],
  edit to_outfall: [u32],
  edit to_bank: [u32],
) -> ignorable ProofOnly<Ranks> {
  require filled.size == land.grid.size, flows.size == land.grid.size
  require to_outfall.size == land.grid.size, to_bank.size == land.grid.size
  proved require is_least_raised(land, filled) and has_no_hollows(land, filled, depths)
  proved require every cell, flow in flows { is_sloped(land, filled, cell, flow) }

  claim never panics
  claim terminates
  claim is_loop_free(land.grid, flows, result)
  claim every cell, flow in flows {
    if (old flows)[cell] == on_flat {
      flow < 8 and land.neighbor(cell, flow) is some(next) and filled[next] == filled[cell]
    } else {
      flow == (old flows)[cell]
    }
  }

  grid = land.grid
  mark_outfalls(flows, edit to_outfall)
  measure_distances(land, filled, edit to_outfall)
  mark_feet_of_banks(land, filled, edit to_bank)
  measure_distances(land, filled, edit to_bank)

  for cell in 0..grid.size {
    invariant every other, flow in flows {
      if other < cell and (old flows)[other] == on_flat {
        flow < 8 and is_closer(filled, to_outfall, other + grid.offset(flow), other)
      } else {
        flow == (old flows)[other]
      }
    }

    if flows[cell] == on_flat {
      flows[cell] = way_across(grid, filled, to_outfall, to_bank, cell)
    }
  }

  proof_only(
    Ranks { of: range_list(0, grid.size).map(cell => rank(filled[cell], to_outfall[cell])) }
  )
}

// A flat's outfalls are the cells of its own level that already have somewhere to send their water.
fn mark_outfalls(flows: [u8], edit distances: [u32]) {
  require distances.size == flows.size

  for cell, flow in flows {
    distances[cell] = if flow == on_flat { unreached } else { 0 }
  }
}

// The foot of a bank is any cell that has a higher valid neighbor, whether or not it's on a flat.
fn mark_feet_of_banks(land: Land, filled: [F32], edit distances: [u32]) {
  require filled.size == land.grid.size, distances.size == land.grid.size

  mark_feet_as_if_off_border(land, filled, edit distances)
  for cell, kind in land.kinds {
    if kind is :missing {
      distances[cell] = 0
    } else if kind is not :inland and land.grid.is_on_border(cell) {
      is_foot = directions.any(direction => {
        land.neighbor(cell, direction) is some(next) and filled[next] > filled[cell]
      })

      distances[cell] = if is_foot { 0 } else { unreached }
    }
  }
}

// Treating every cell alike lets this loop run in vectors. The caller corrects those on the border.
simd fn mark_feet_as_if_off_border(land: Land, filled: [F32], edit distances: [u32]) {
  require filled.size == land.grid.size, distances.size == land.grid.size

  grid = land.grid
  for cell in grid.width + 1..grid.size - grid.width - 1 {
    var highest = filled[cell]
    for direction in directions {
      next = grid.step(cell, direction)
      is_higher = (land.kinds[next] is not :missing) & (filled[next] > highest)
      highest = if is_higher { filled[next] } else { highest }
    }

    distances[cell] = if highest > filled[cell] { 0 } else { unreached }
  }
}

// Gives each `unreached` cell the fewest steps, over its own level, to a cell that's marked with 0.
// If there's no such way, it stays unreached.
fn measure_distances(land: Land, filled: [F32], edit distances: [u32]) {
  require filled.size == land.grid.size, distances.size == land.grid.size

  // Nearly every cell of a hillside is marked, so the queue starts one step away from the marks.
  var queue = Deque<u32>()
  for cell in 0..land.grid.size {
    if distances[cell] == unreached and is_beside_mark(land, filled, distances, cell) {
      distances[cell] = 1
      queue.push_back(u32(cell))
    }
  }

  search_outward(land, filled, queue, edit distances)
}

fn is_beside_mark(land: Land, filled: [F32], distances: [u32], cell: Cell) -> Bool {
  directions.any(direction => {
    distances.get(land.grid.step(cell, direction)) == 0
      and is_level_toward(land, filled, cell, direction)
  })
}

// Searches each level breadth first from the queued cells, which are those whose distance is 1.
fn search_outward(land: Land, filled: [F32], take queue: Deque<u32>, edit distances: [u32]) {
  require filled.size == land.grid.size, distances.size == land.grid.size

  while queue.pop_front() is some(cell) {
    for direction in directions {
      neighbor = land.grid.step(cell, direction)
      if distances.get(neighbor) == unreached and is_level_toward(land, filled, cell, direction) {
        distances[neighbor] = distances[cell] + 1
        queue.push_back(u32(neighbor))
      }
    }
  }
}

// Says whether a direction leads to a valid neighbor at the cell's own level. Finding the neighbor
// takes a division, which an inland cell can do without.
inline fn is_level_toward(land: Land, filled: [F32], cell: Cell, direction: Direction) -> Bool {
  filled.get(land.grid.step(cell, direction)) == filled[cell]
    and (land.kinds[cell] is :inland or land.neighbor(cell, direction) is not none)
}

fn way_across(
  grid: Grid,
  filled: [F32],
  to_outfall: [u32],
  to_bank: [u32],
  cell: Cell,
) -> Direction {
  require filled.size == grid.size, to_outfall.size == grid.size, to_bank.size == grid.size
  proved require has_way_across(grid, filled, to_outfall, cell)

  claim is_closer(filled, to_outfall, cell + grid.offset(result), cell)

  var best: Direction? = none, best_clearance = -1
  for done, direction in sides_first {
    invariant if best is some(way) {
      is_closer(filled, to_outfall, cell + grid.offset(way), cell)
    } else {
      best_clearance == -1 and every tried in 0..done {
        not is_closer(filled, to_outfall, cell + grid.offset(sides_first[tried]), cell)
      }
    }

    neighbor = grid.step(cell, direction)
    if is_closer(filled, to_outfall, neighbor, cell) and to_bank[neighbor] > best_clearance {
      (best, best_clearance) = (direction, to_bank[neighbor])
    }
  }

  prove every way in 0..8 { sides_first[way / 2 + 4 * (way % 2)] == way }
  best else panic("filling leaves every flat an outfall")
}

fn is_closer(filled: [F32], to_outfall: [u32], neighbor: Int, cell: Cell) -> Bool {
  to_outfall[neighbor] < to_outfall[cell] and filled[neighbor] == filled[cell]
}
