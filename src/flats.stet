// Steers the water of each level area to the nearest place where it can run off.
//
// There are usually several ways that take as few steps. Water takes the one that keeps farthest
// from higher ground, as in Garbrecht and Martz (1997), so that streams join in the middle of a
// flat and don't cross it side by side.

part proofs/flats

import ./fill { has_no_hollows, is_least_raised }
import ./flows { Ranks, downstream, into_culvert, is_loop_free, on_flat }
import ./grid { Cell, Direction, Grid, VisitOrder, directions, max_cells, opposite }
import ./slopes { is_sloped }
import ./terrain { Land }

// Of two ways that take as many steps, one across a side is shorter.
const sides_first: [Direction; 8] = [0, 2, 4, 6, 1, 3, 5, 7]

// The distance of a cell that a search hasn't got to. It's more than any true distance.
pub const unreached: u32 = max_cells

// The steps that a distance counts. A level culvert is one step, from its inlet to its exit.
pub type Ways = overland | with_culverts

// Says that each distance is the fewest level steps to a 0, or is `unreached` if there's no way.
pub spec fn is_measured(land: Land, filled: [F32], ways: Ways, distances: [u32]) -> Bool {
  distances.size == land.grid.size and every cell in 0..land.grid.size {
    is_explained(land, filled, ways, distances, cell)
      and is_spread(land, filled, ways, distances, cell)
  }
}

// What the search from the banks starts with. A gap gets 0, so that the search skips it.
pub spec fn bank_mark(land: Land, filled: [F32], cell: Int) -> Int {
  if land.kinds[cell] is :missing or any direction: Direction {
    land.neighbor(cell, direction) is some(next) and filled[next] > filled[cell]
  } {
    0
  } else {
    unreached
  }
}

// Says that a flow takes a culvert that leads nearer an outfall, or else the best direction.
pub spec fn is_best_way(
  land: Land,
  filled: [F32],
  to_outfall: [u32],
  to_bank: [u32],
  cell: Cell,
  flow: Int,
) -> Bool {
  if has_closer_exit(land, filled, to_outfall, cell) { return flow == into_culvert }
  is_best_direction(land, filled, to_outfall, to_bank, cell, flow)
}

// Says that a direction leads nearer an outfall, and wins the tie with every other that does.
pub spec fn is_best_direction(
  land: Land,
  filled: [F32],
  to_outfall: [u32],
  to_bank: [u32],
  cell: Cell,
  flow: Int,
) -> Bool {
  0 <= flow < 8
    and is_closer(land, filled, to_outfall, cell + land.grid.offset(flow), cell)
    and every rival in 0..8 {
      if is_closer(land, filled, to_outfall, cell + land.grid.offset(rival), cell) {
        wins_tie(land.grid, to_bank, cell, flow, rival)
      }
    }
}

// Says that a flow leads to a valid neighbor, or to the cell's exit, at the same level.
pub spec fn is_level_flow(land: Land, filled: [F32], cell: Cell, flow: u8) -> Bool {
  downstream(land.grid, land.culverts, cell, flow) is some(next)
    and (flow == into_culvert or land.neighbor(cell, flow) == next)
    and filled[next] == filled[cell]
}

// Replaces each `on_flat` with a direction or a culvert. `to_outfall` and `to_bank` are scratch
// space. The result is for proofs, and shows that there's no loop.
pub fn cross_flats(
  land: Land,
  filled: [F32],
  order: ProofOnly<VisitOrder>,
  edit flows: [u8],
  edit to_outfall: [u32],
  edit to_bank: [u32],
) -> ignorable ProofOnly<Ranks> {
  require filled.size == land.grid.size, flows.size == land.grid.size
  require to_outfall.size == land.grid.size, to_bank.size == land.grid.size
  proved require is_least_raised(land, filled) and has_no_hollows(land, filled, order)
  proved require every cell, flow in flows { is_sloped(land, filled, cell, flow) }

  claim never panics
  claim terminates
  claim is_loop_free(land.grid, land.culverts, flows, result)
  claim every cell, flow in flows {
    if (old flows)[cell] == on_flat {
      is_level_flow(land, filled, cell, flow)
    } else {
      flow == (old flows)[cell]
    }
  }

  claim is_measured(land, filled, :with_culverts, to_outfall)
    and is_measured(land, filled, :overland, to_bank)
  claim every cell, flow in old flows {
    (to_outfall[cell] == 0) == (flow != on_flat)
      and (to_bank[cell] == 0) == (bank_mark(land, filled, cell) == 0)
  }

  claim every cell, flow in flows {
    if (old flows)[cell] == on_flat { is_best_way(land, filled, to_outfall, to_bank, cell, flow) }
  }

  grid = land.grid
  prove has_level_flats(land, filled, flows)
  mark_outfalls(flows, edit to_outfall)
  measure_distances(land, filled, :with_culverts, edit to_outfall)
  prove every cell, flow in flows {
    if flow == on_flat {
      has_closer_exit(land, filled, to_outfall, cell)
        or has_way_across(land, filled, to_outfall, cell)
    }
  } by {
    flat_is_reached(land, filled, order, flows, to_outfall, cell)
  }

  mark_feet_of_banks(land, filled, edit to_bank)
  measure_distances(land, filled, :overland, edit to_bank)

  for cell in 0..grid.size {
    // The flat cells before this one have their ways, and no other flow has changed.
    invariant every other, flow in flows {
      if other < cell and (old flows)[other] == on_flat {
        is_best_way(land, filled, to_outfall, to_bank, other, flow)
      } else {
        flow == (old flows)[other]
      }
    }

    if flows[cell] == on_flat {
      flows[cell] = if has_closer_exit(land, filled, to_outfall, cell) {
        into_culvert
      } else {
        way_across(land, filled, to_outfall, to_bank, cell)
      }
    }
  }

  proof_only(
    Ranks { of: range_list(0, grid.size).map(cell => rank(filled[cell], to_outfall[cell])) }
  )
}

// A flat's outfalls are the cells of its own level that already have somewhere to send their water.
fn mark_outfalls(flows: [u8], edit distances: [u32]) {
  require distances.size == flows.size

  claim every cell, flow in flows {
    distances[cell] == if flow == on_flat { unreached } else { 0 }
  }

  for cell, flow in flows {
    distances[cell] = if flow == on_flat { unreached } else { 0 }
  }
}

// The foot of a bank is any cell that has a higher valid neighbor, whether or not it's on a flat.
fn mark_feet_of_banks(land: Land, filled: [F32], edit distances: [u32]) {
  require filled.size == land.grid.size, distances.size == land.grid.size

  claim every cell in 0..land.grid.size { distances[cell] == bank_mark(land, filled, cell) }

  mark_feet_as_if_off_border(land, filled, edit distances)
  for cell, kind in land.kinds {
    invariant every other in 0..land.grid.size {
      if other < cell or (land.kinds[other] is not :missing and not land.grid.is_on_border(other)) {
        distances[other] == bank_mark(land, filled, other)
      }
    }

    if kind is :missing {
      distances[cell] = 0
    } else if kind is not :inland and land.grid.is_on_border(cell) {
      is_foot = directions.any(direction => {
        land.neighbor(cell, direction) is some(next) and filled[next] > filled[cell]
      })

      distances[cell] = if is_foot { 0 } else { unreached }
    }
  }
}

// Treating every cell alike lets this loop run in vectors. The caller corrects those on the border.
simd fn mark_feet_as_if_off_border(land: Land, filled: [F32], edit distances: [u32]) {
  require filled.size == land.grid.size, distances.size == land.grid.size

  claim every cell in land.grid.width + 1..land.grid.size - land.grid.width - 1 {
    distances[cell] == if is_below_step(land, filled, cell, 8) { 0 } else { unreached }
  }

  grid = land.grid
  for cell in grid.width + 1..grid.size - grid.width - 1 {
    var highest = filled[cell]
    for done, direction in directions {
      invariant if is_below_step(land, filled, cell, done) {
        highest > filled[cell]
      } else {
        identical(highest, filled[cell])
      }

      next = grid.step(cell, direction)
      is_higher = (land.kinds[next] is not :missing) & (filled[next] > highest)
      highest = if is_higher { filled[next] } else { highest }
    }

    distances[cell] = if highest > filled[cell] { 0 } else { unreached }
  }
}

// Gives each `unreached` cell the fewest steps, over its own level, to a cell that's marked with 0.
// If there's no such way, it stays unreached.
fn measure_distances(land: Land, filled: [F32], ways: Ways, edit distances: [u32]) {
  require filled.size == land.grid.size, distances.size == land.grid.size
  proved require every cell, distance in distances {
    distance == 0 or (distance == unreached and land.kinds[cell] is not :missing)
  }

  claim is_measured(land, filled, ways, distances)
  claim every cell, distance in distances { (distance == 0) == ((old distances)[cell] == 0) }

  // Nearly every cell of a hillside is marked, so the queue starts one step away from the marks.
  var queue = Deque<u32>()
  for cell in 0..land.grid.size {
    invariant every other, distance in distances {
      distance
        == if other < cell
            and (old distances)[other] == unreached
            and is_beside(land, filled, ways, old distances, other, 0) {
              1
            } else {
              (old distances)[other]
            }
    }

    invariant has_room(distances)
    invariant every queued in queue.items() { queued < cell and distances[queued] == 1 }
    invariant every other in 0..cell {
      if distances[other] == 1 {
        any queued in queue.items() { queued == other }
      }
    }

    if distances[cell] == unreached and is_beside_mark(land, filled, ways, distances, cell) {
      distances[cell] = 1
      queue.push_back(u32(cell))
    }
  }

  proof level_steps_lead_back(land, filled)
  prove every cell in 0..land.grid.size { is_explained(land, filled, ways, distances, cell) }
  prove every cell in 0..land.grid.size {
    if distances[cell] == 0 { is_spread(land, filled, ways, distances, cell) }
  }

  search_outward(land, filled, ways, queue, edit distances)
}

fn is_beside_mark(land: Land, filled: [F32], ways: Ways, distances: [u32], cell: Cell) -> Bool {
  require filled.size == land.grid.size, distances.size == land.grid.size, cell < land.grid.size

  claim if land.kinds[cell] is not :missing {
    result == is_beside(land, filled, ways, distances, cell, 0)
  }

  if level_exit(land, filled, ways, cell) is some(exit) and distances[exit] == 0 { return true }
  directions.any(direction => {
    distances.get(land.grid.step(cell, direction)) == 0
      and is_level_toward(land, filled, cell, direction)
  })
}

// Searches each level breadth first from the queued cells, which are those whose distance is 1.
fn search_outward(
  land: Land,
  filled: [F32],
  ways: Ways,
  take queue: Deque<u32>,
  edit distances: [u32],
) {
  require filled.size == land.grid.size, distances.size == land.grid.size
  proved require is_searching(land, filled, ways, distances, queue.items(), -1)

  claim never panics
  claim is_measured(land, filled, ways, distances)
  claim every cell, distance in distances { (distance == 0) == ((old distances)[cell] == 0) }

  // The loop over directions is too long to be unrolled, so its steps are worked out just once.
  offsets = directions.map(direction => land.grid.step(0, direction))
  while queue.pop_front() is some(cell) {
    // The queue is in order of distance, so the first way that's found to a cell is a shortest one.
    invariant is_searching(land, filled, ways, distances, queue.items(), -1)
    decreases distances.count_of(unreached) + queue.size

    spec work = distances.count_of(unreached) + queue.size
    for done, direction in directions {
      invariant is_searching(land, filled, ways, distances, queue.items(), cell)
      invariant is_next(land, distances, queue.items(), cell)
      invariant every way in 0..done {
        if is_level_step(land, filled, cell, way) {
          distances[cell + land.grid.offset(way)] != unreached
        }
      }

      invariant distances.count_of(unreached) + queue.size == work

      neighbor = cell + offsets[done]
      if distances.get(neighbor) == unreached and is_level_toward(land, filled, cell, direction) {
        proof level_step_leads_back(land, filled, cell, direction)
        proof reaching_keeps_the_search(
          land,
          filled,
          ways,
          distances,
          queue.items(),
          cell,
          neighbor,
        )
        distances[neighbor] = distances[cell] + 1
        queue.push_back(u32(neighbor))
      }
    }

    if ways is :with_culverts { reach_inlets(land, filled, cell, edit queue, edit distances) }
  }
}

// The search runs against the water, so it goes through a level culvert from the exit to the inlet.
fn reach_inlets(
  land: Land,
  filled: [F32],
  cell: Cell,
  edit queue: Deque<u32>,
  edit distances: [u32],
) {
  require filled.size == land.grid.size, distances.size == land.grid.size
  proved require is_searching(land, filled, :with_culverts, distances, queue.items(), cell)
  proved require is_next(land, distances, queue.items(), cell)
    and is_spread_overland(land, filled, distances, cell)

  claim is_searching(land, filled, :with_culverts, distances, queue.items(), -1)
  claim every other, distance in distances { (distance == 0) == ((old distances)[other] == 0) }
  claim distances.count_of(unreached) + queue.size
    == (old distances).count_of(unreached) + (old queue).size

  spec work = distances.count_of(unreached) + queue.size
  culverts = land.culverts.ending_at(cell)
  for done, culvert in culverts {
    invariant is_searching(land, filled, :with_culverts, distances, queue.items(), cell)
    invariant is_next(land, distances, queue.items(), cell)
    invariant is_spread_overland(land, filled, distances, cell)
    invariant every earlier in 0..done {
      if filled[culverts[earlier].inlet] == filled[cell] {
        distances[culverts[earlier].inlet] != unreached
      }
    }

    invariant distances.count_of(unreached) + queue.size == work

    inlet = culvert.inlet
    if distances[inlet] == unreached and filled[inlet] == filled[cell] {
      proof reaching_keeps_the_search(
        land,
        filled,
        :with_culverts,
        distances,
        queue.items(),
        cell,
        inlet,
      )
      distances[inlet] = distances[cell] + 1
      queue.push_back(inlet)
    }
  }
}

// Returns the exit of a cell's culvert, if that's at the cell's own level and `ways` counts it.
inline fn level_exit(land: Land, filled: [F32], ways: Ways, cell: Cell) -> Cell? {
  require filled.size == land.grid.size, cell < land.grid.size

  if ways is :overland { return none }
  exit = try land.culverts.exit_of(cell)
  if filled[exit] == filled[cell] { exit } else { none }
}

// Says whether a direction leads to a valid neighbor at the cell's own level. Finding the neighbor
// takes a division, which an inland cell can do without.
inline fn is_level_toward(land: Land, filled: [F32], cell: Cell, direction: Direction) -> Bool {
  require filled.size == land.grid.size, cell < land.grid.size

  claim if land.kinds[cell] is not :missing {
    result == is_level_step(land, filled, cell, direction)
  }

  filled.get(land.grid.step(cell, direction)) == filled[cell]
    and (land.kinds[cell] is :inland or land.neighbor(cell, direction) is not none)
}

inline fn has_closer_exit(land: Land, filled: [F32], to_outfall: [u32], cell: Cell) -> Bool {
  require filled.size == land.grid.size, to_outfall.size == land.grid.size, cell < land.grid.size

  land.culverts.exit_of(cell) is some(exit) and is_closer(land, filled, to_outfall, exit, cell)
}

fn way_across(
  land: Land,
  filled: [F32],
  to_outfall: [u32],
  to_bank: [u32],
  cell: Cell,
) -> Direction {
  require filled.size == land.grid.size, to_outfall.size == land.grid.size
  require to_bank.size == land.grid.size
  proved require has_way_across(land, filled, to_outfall, cell)

  claim is_best_direction(land, filled, to_outfall, to_bank, cell, result)

  grid = land.grid
  var best: Direction? = none, best_clearance = -1
  for done, direction in sides_first {
    invariant if best is some(way) {
      turn(way) < done
        and is_closer(land, filled, to_outfall, cell + grid.offset(way), cell)
        and best_clearance == to_bank[cell + grid.offset(way)]
    } else {
      best_clearance == -1
    }

    invariant every rival in 0..8 {
      if turn(rival) < done
          and is_closer(land, filled, to_outfall, cell + grid.offset(rival), cell) {
        best is some(way) and wins_tie(grid, to_bank, cell, way, rival)
      }
    }

    neighbor = grid.step(cell, direction)
    if is_closer(land, filled, to_outfall, neighbor, cell) and to_bank[neighbor] > best_clearance {
      (best, best_clearance) = (direction, to_bank[neighbor])
    }
  }

  best else panic("filling leaves every flat an outfall")
}

fn is_closer(land: Land, filled: [F32], to_outfall: [u32], neighbor: Int, cell: Cell) -> Bool {
  to_outfall[neighbor] < to_outfall[cell]
    and filled[neighbor] == filled[cell]
    and land.kinds[neighbor] is not :missing
}
