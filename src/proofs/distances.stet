part of distances

// Says that a direction leads from one valid cell to another at the same level.
spec fn is_level_step(land: Land, filled: [F32], cell: Int, direction: Int) -> Bool {
  filled.size == land.grid.size
    and 0 <= cell < land.grid.size
    and 0 <= direction < 8
    and land.kinds[cell] is not :missing
    and land.neighbor(cell, u8(direction)) is not none
    and filled[cell + land.grid.offset(direction)] == filled[cell]
}

pub proof fn level_step_leads_back(land: Land, filled: [F32], cell: Int, direction: Int) {
  require is_level_step(land, filled, cell, direction)

  claim is_level_step(land, filled, cell + land.grid.offset(direction), opposite(direction))
  claim land.grid.offset(opposite(direction)) == -land.grid.offset(direction)

  prove land.grid.has_neighbor(cell + land.grid.offset(direction), u8(opposite(direction)))
}

proof fn level_steps_lead_back(land: Land, filled: [F32]) {
  claim every cell in 0..land.grid.size {
    every direction in 0..8 {
      if is_level_step(land, filled, cell, direction) {
        is_level_step(land, filled, cell + land.grid.offset(direction), opposite(direction))
          and land.grid.offset(opposite(direction)) == -land.grid.offset(direction)
      }
    }
  }
}

// Says that a cell has a level neighbor or exit at this distance.
spec fn is_beside(
  land: Land,
  filled: [F32],
  ways: Ways,
  distances: [u32],
  cell: Int,
  distance: Int,
) -> Bool {
  (level_exit(land, filled, ways, cell) is some(exit) and distances[exit] == distance)
    or any direction in 0..8 {
      is_level_step(land, filled, cell, direction)
        and distances[cell + land.grid.offset(direction)] == distance
    }
}

// Says that a distance isn't too short, since there's a way that takes so many steps.
spec fn is_explained(land: Land, filled: [F32], ways: Ways, distances: [u32], cell: Int) -> Bool {
  distances[cell] == 0
    or distances[cell] == unreached
    or is_beside(land, filled, ways, distances, cell, distances[cell] - 1)
}

// Says that no level neighbor's or inlet's distance is too long for the way through this cell.
spec fn is_spread(land: Land, filled: [F32], ways: Ways, distances: [u32], cell: Int) -> Bool {
  is_spread_overland(land, filled, distances, cell)
    and (distances[cell] == unreached or every inlet in 0..land.grid.size {
      if level_exit(land, filled, ways, inlet) == cell {
        distances[inlet] != unreached and distances[inlet] <= distances[cell] + 1
      }
    })
}

spec fn is_spread_overland(land: Land, filled: [F32], distances: [u32], cell: Int) -> Bool {
  distances[cell] == unreached or every direction in 0..8 {
    if is_level_step(land, filled, cell, direction) {
      next = cell + land.grid.offset(direction)
      distances[next] != unreached and distances[next] <= distances[cell] + 1
    }
  }
}

// Says that no distance can grow as large as `unreached`.
spec fn has_room(distances: [u32]) -> Bool {
  every distance in distances {
    distance == unreached or distance + distances.count_of(unreached) < distances.size
  }
}

// Says that a cell can be searched from next: none that's queued is nearer, and none that's been
// reached is over a step farther.
spec fn is_next(land: Land, distances: [u32], queue: [u32], cell: Int) -> Bool {
  0 <= cell < land.grid.size
    and land.kinds[cell] is not :missing
    and distances[cell] != unreached
    and every queued in queue { distances[queued] >= distances[cell] }
    and every distance in distances { distance == unreached or distance <= distances[cell] + 1 }
}

// Says that the cells that have yet to spread are queued in order, apart from any that's spreading
// now.
spec fn is_searching(
  land: Land,
  filled: [F32],
  ways: Ways,
  distances: [u32],
  queue: [u32],
  apart_from: Int?,
) -> Bool {
  distances.size == land.grid.size
    and has_room(distances)
    and every queued in queue {
      queued < land.grid.size
        and land.kinds[queued] is not :missing
        and distances[queued] != unreached
    }
    and every later in 0..queue.size {
      every earlier in 0..later { distances[queue[earlier]] <= distances[queue[later]] }
    }
    and (queue.size == 0 or every distance in distances {
      distance == unreached or distance <= distances[queue[0]] + 1
    })
    and every cell in 0..land.grid.size { is_explained(land, filled, ways, distances, cell) }
    and every cell in 0..land.grid.size {
      cell == apart_from
        or is_spread(land, filled, ways, distances, cell)
        or any queued in queue { queued == cell }
    }
}

proof fn reaching_keeps_the_search(
  land: Land,
  filled: [F32],
  ways: Ways,
  distances: [u32],
  queue: [u32],
  cell: Int,
  next: Int,
) {
  require is_searching(land, filled, ways, distances, queue, apart_from: cell),
    is_next(land, distances, queue, cell)
  require 0 <= next < land.grid.size, distances[next] == unreached
  require level_exit(land, filled, ways, next) == cell or any direction in 0..8 {
    is_level_step(land, filled, next, direction) and next + land.grid.offset(direction) == cell
  }

  spec after = distances.with_item_at(next, u32(distances[cell] + 1))

  claim distances[cell] + 1 < unreached
  claim is_searching(land, filled, ways, after, queue + [u32(next)], apart_from: cell)
  claim is_next(land, after, queue + [u32(next)], cell)
}
