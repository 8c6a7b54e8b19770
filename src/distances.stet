// Measures the fewest steps from each cell, over ground of its own level, to a marked cell.

part proofs/distances

import ./grid { Cell, Direction, directions, max_cells, opposite }
import ./terrain { Land }

// The distance of a cell that a search hasn't got to. It's more than any true distance.
pub const unreached: u32 = max_cells

// The steps that a distance counts. A level culvert is one step, from its inlet to its exit.
pub type Ways = overland | with_culverts

// Says that each distance is the fewest level steps to a 0, or is `unreached` if there's no way.
pub spec fn is_measured(land: Land, filled: [F32], ways: Ways, distances: [u32]) -> Bool {
  distances.size == land.grid.size and every cell in 0..land.grid.size {
    is_explained(land, filled, ways, distances, cell)
      and is_spread(land, filled, ways, distances, cell)
  }
}

// Gives each `unreached` cell the fewest steps, over its own level, to a cell that's marked with 0.
// If there's no such way, it stays unreached.
pub fn measure_distances(land: Land, filled: [F32], ways: Ways, edit distances: [u32]) {
  require filled.size == land.grid.size, distances.size == land.grid.size
  proved require every cell, distance in distances {
    distance == 0 or (distance == unreached and land.kinds[cell] is not :missing)
  }

  claim is_measured(land, filled, ways, distances)
  claim every cell, distance in distances { (distance == 0) == ((old distances)[cell] == 0) }

  // Nearly every cell of a hillside is marked, so the queue starts one step away from the marks.
  var queue = Deque<u32>()
  for cell in 0..land.grid.size {
    invariant every other, distance in distances {
      distance
        == if other < cell
            and (old distances)[other] == unreached
            and is_beside(land, filled, ways, old distances, other, 0) {
              1
            } else {
              (old distances)[other]
            }
    }

    invariant has_room(distances)
    invariant every queued in queue.items() { queued < cell and distances[queued] == 1 }
    invariant every other in 0..cell {
      if distances[other] == 1 {
        any queued in queue.items() { queued == other }
      }
    }

    if distances[cell] == unreached and is_beside_mark(land, filled, ways, distances, cell) {
      distances[cell] = 1
      queue.push_back(u32(cell))
    }
  }

  proof level_steps_lead_back(land, filled)
  prove every cell in 0..land.grid.size { is_explained(land, filled, ways, distances, cell) }
  prove every cell in 0..land.grid.size {
    if distances[cell] == 0 { is_spread(land, filled, ways, distances, cell) }
  }

  search_outward(land, filled, ways, queue, edit distances)
}

fn is_beside_mark(land: Land, filled: [F32], ways: Ways, distances: [u32], cell: Cell) -> Bool {
  require filled.size == land.grid.size, distances.size == land.grid.size, cell < land.grid.size

  claim if land.kinds[cell] is not :missing {
    result == is_beside(land, filled, ways, distances, cell, 0)
  }

  if level_exit(land, filled, ways, cell) is some(exit) and distances[exit] == 0 { return true }
  directions.any(direction => {
    distances.get(land.grid.step(cell, direction)) == 0
      and is_level_toward(land, filled, cell, direction)
  })
}

// Searches each level breadth first from the queued cells, which are those whose distance is 1.
fn search_outward(
  land: Land,
  filled: [F32],
  ways: Ways,
  take queue: Deque<u32>,
  edit distances: [u32],
) {
  require filled.size == land.grid.size, distances.size == land.grid.size
  proved require is_searching(land, filled, ways, distances, queue.items(), apart_from: none)

  claim never panics
  claim is_measured(land, filled, ways, distances)
  claim every cell, distance in distances { (distance == 0) == ((old distances)[cell] == 0) }

  // The loop over directions is too long to be unrolled, so its steps are worked out just once.
  offsets = directions.map(direction => land.grid.step(0, direction))
  while queue.pop_front() is some(cell) {
    // The queue is in order of distance, so the first way that's found to a cell is a shortest one.
    invariant is_searching(land, filled, ways, distances, queue.items(), apart_from: none)
    decreases distances.count_of(unreached) + queue.size

    spec work = distances.count_of(unreached) + queue.size
    for done, direction in directions {
      invariant is_searching(land, filled, ways, distances, queue.items(), apart_from: cell)
      invariant is_next(land, distances, queue.items(), cell)
      invariant every way in 0..done {
        if is_level_step(land, filled, cell, way) {
          distances[cell + land.grid.offset(way)] != unreached
        }
      }

      invariant distances.count_of(unreached) + queue.size == work

      neighbor = cell + offsets[done]
      if distances.get(neighbor) == unreached and is_level_toward(land, filled, cell, direction) {
        proof level_step_leads_back(land, filled, cell, direction)
        proof reaching_keeps_the_search(
          land,
          filled,
          ways,
          distances,
          queue.items(),
          cell,
          neighbor,
        )
        distances[neighbor] = distances[cell] + 1
        queue.push_back(u32(neighbor))
      }
    }

    if ways is :with_culverts { reach_inlets(land, filled, cell, edit queue, edit distances) }
  }
}

// The search runs against the water, so it goes through a level culvert from the exit to the inlet.
fn reach_inlets(
  land: Land,
  filled: [F32],
  cell: Cell,
  edit queue: Deque<u32>,
  edit distances: [u32],
) {
  require filled.size == land.grid.size, distances.size == land.grid.size
  proved require is_searching(
    land,
    filled,
    :with_culverts,
    distances,
    queue.items(),
    apart_from: cell,
  )
  proved require is_next(land, distances, queue.items(), cell)
    and is_spread_overland(land, filled, distances, cell)

  claim is_searching(land, filled, :with_culverts, distances, queue.items(), apart_from: none)
  claim every other, distance in distances { (distance == 0) == ((old distances)[other] == 0) }
  claim distances.count_of(unreached) + queue.size
    == (old distances).count_of(unreached) + (old queue).size

  spec work = distances.count_of(unreached) + queue.size
  culverts = land.culverts.ending_at(cell)
  for done, culvert in culverts {
    invariant is_searching(land, filled, :with_culverts, distances, queue.items(), apart_from: cell)
    invariant is_next(land, distances, queue.items(), cell)
    invariant is_spread_overland(land, filled, distances, cell)
    invariant every earlier in 0..done {
      if filled[culverts[earlier].inlet] == filled[cell] {
        distances[culverts[earlier].inlet] != unreached
      }
    }

    invariant distances.count_of(unreached) + queue.size == work

    inlet = culvert.inlet
    if distances[inlet] == unreached and filled[inlet] == filled[cell] {
      proof reaching_keeps_the_search(
        land,
        filled,
        :with_culverts,
        distances,
        queue.items(),
        cell,
        inlet,
      )
      distances[inlet] = distances[cell] + 1
      queue.push_back(inlet)
    }
  }
}

// Returns the exit of a cell's culvert, if that's at the cell's own level and `ways` counts it.
inline fn level_exit(land: Land, filled: [F32], ways: Ways, cell: Cell) -> Cell? {
  require filled.size == land.grid.size, cell < land.grid.size

  if ways is :overland { return none }
  exit = try land.culverts.exit_of(cell)
  if filled[exit] == filled[cell] { exit } else { none }
}

// Says whether a direction leads to a valid neighbor at the cell's own level. Finding the neighbor
// takes a division, which an inland cell can do without.
inline fn is_level_toward(land: Land, filled: [F32], cell: Cell, direction: Direction) -> Bool {
  require filled.size == land.grid.size, cell < land.grid.size

  claim if land.kinds[cell] is not :missing {
    result == is_level_step(land, filled, cell, direction)
  }

  filled.get(land.grid.step(cell, direction)) == filled[cell]
    and (land.kinds[cell] is :inland or land.neighbor(cell, direction) is not none)
}
