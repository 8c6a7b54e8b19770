part of flats

// A step down lowers the first term, and a step across a flat the second. The two zeros are level.
spec fn rank(level: F32, to_outfall: u32) -> Int {
  (if level == 0.0 { F32(0) } else { level }).ordered_bits() * (1 << 32) + to_outfall
}

// Says that each flat cell is inland or a rim, and has no lower valid neighbor or exit.
spec fn has_level_flats(land: Land, filled: [F32], flows: [u8]) -> Bool {
  filled.size == land.grid.size and flows.size == land.grid.size and every cell, flow in flows {
    if flow == on_flat {
      land.kinds[cell] is :inland | :rim
        and not slopes.has_lower_exit(land, filled, cell)
        and land.grid.width < cell < land.grid.size - land.grid.width - 1
        and every direction in 0..8 {
          next = cell + land.grid.offset(direction)
          land.kinds[next] is :missing or filled[next] >= filled[cell]
        }
    }
  }
}

// Says that a direction leads from one valid cell to another at the same level.
spec fn is_level_step(land: Land, filled: [F32], cell: Int, direction: Int) -> Bool {
  filled.size == land.grid.size
    and 0 <= cell < land.grid.size
    and 0 <= direction < 8
    and land.kinds[cell] is not :missing
    and land.neighbor(cell, u8(direction)) is not none
    and filled[cell + land.grid.offset(direction)] == filled[cell]
}

pub proof fn level_step_leads_back(land: Land, filled: [F32], cell: Int, direction: Int) {
  require is_level_step(land, filled, cell, direction)

  claim is_level_step(land, filled, cell + land.grid.offset(direction), opposite(direction))
  claim land.grid.offset(opposite(direction)) == -land.grid.offset(direction)

  prove land.grid.has_neighbor(cell + land.grid.offset(direction), u8(opposite(direction)))
}

proof fn level_steps_lead_back(land: Land, filled: [F32]) {
  claim every cell in 0..land.grid.size {
    every direction in 0..8 {
      if is_level_step(land, filled, cell, direction) {
        is_level_step(land, filled, cell + land.grid.offset(direction), opposite(direction))
          and land.grid.offset(opposite(direction)) == -land.grid.offset(direction)
      }
    }
  }
}

// Says that a step in one of the first so many directions lands on a valid cell that's higher.
spec fn is_below_step(land: Land, filled: [F32], cell: Int, count: Int) -> Bool {
  any direction in 0..count {
    next = cell + land.grid.offset(direction)
    land.kinds[next] is not :missing and filled[next] > filled[cell]
  }
}

// Says that a cell has a level neighbor or exit at this distance.
spec fn is_beside(
  land: Land,
  filled: [F32],
  ways: Ways,
  distances: [u32],
  cell: Int,
  distance: Int,
) -> Bool {
  (level_exit(land, filled, ways, cell) is some(exit) and distances[exit] == distance)
    or any direction in 0..8 {
      is_level_step(land, filled, cell, direction)
        and distances[cell + land.grid.offset(direction)] == distance
    }
}

// Says that a distance isn't too short, since there's a way that takes so many steps.
spec fn is_explained(land: Land, filled: [F32], ways: Ways, distances: [u32], cell: Int) -> Bool {
  distances[cell] == 0
    or distances[cell] == unreached
    or is_beside(land, filled, ways, distances, cell, distances[cell] - 1)
}

// Says that no level neighbor's or inlet's distance is too long for the way through this cell.
spec fn is_spread(land: Land, filled: [F32], ways: Ways, distances: [u32], cell: Int) -> Bool {
  is_spread_overland(land, filled, distances, cell)
    and (distances[cell] == unreached or every inlet in 0..land.grid.size {
      if level_exit(land, filled, ways, inlet) == cell {
        distances[inlet] != unreached and distances[inlet] <= distances[cell] + 1
      }
    })
}

spec fn is_spread_overland(land: Land, filled: [F32], distances: [u32], cell: Int) -> Bool {
  distances[cell] == unreached or every direction in 0..8 {
    if is_level_step(land, filled, cell, direction) {
      next = cell + land.grid.offset(direction)
      distances[next] != unreached and distances[next] <= distances[cell] + 1
    }
  }
}

// Says that no distance can grow as large as `unreached`.
spec fn has_room(distances: [u32]) -> Bool {
  every distance in distances {
    distance == unreached or distance + distances.count_of(unreached) < distances.size
  }
}

// Says that a cell can be searched from next: none that's queued is nearer, and none that's been
// reached is over a step farther.
spec fn is_next(land: Land, distances: [u32], queue: [u32], cell: Int) -> Bool {
  0 <= cell < land.grid.size
    and land.kinds[cell] is not :missing
    and distances[cell] != unreached
    and every queued in queue { distances[queued] >= distances[cell] }
    and every distance in distances { distance == unreached or distance <= distances[cell] + 1 }
}

// Says that the cells that have yet to spread are queued in order, apart from `current` (or -1).
spec fn is_searching(
  land: Land,
  filled: [F32],
  ways: Ways,
  distances: [u32],
  queue: [u32],
  current: Int,
) -> Bool {
  distances.size == land.grid.size
    and has_room(distances)
    and every queued in queue {
      queued < land.grid.size
        and land.kinds[queued] is not :missing
        and distances[queued] != unreached
    }
    and every later in 0..queue.size {
      every earlier in 0..later { distances[queue[earlier]] <= distances[queue[later]] }
    }
    and (queue.size == 0 or every distance in distances {
      distance == unreached or distance <= distances[queue[0]] + 1
    })
    and every cell in 0..land.grid.size { is_explained(land, filled, ways, distances, cell) }
    and every cell in 0..land.grid.size {
      cell == current
        or is_spread(land, filled, ways, distances, cell)
        or any queued in queue { queued == cell }
    }
}

proof fn reaching_keeps_the_search(
  land: Land,
  filled: [F32],
  ways: Ways,
  distances: [u32],
  queue: [u32],
  cell: Int,
  next: Int,
) {
  require is_searching(land, filled, ways, distances, queue, cell),
    is_next(land, distances, queue, cell)
  require 0 <= next < land.grid.size, distances[next] == unreached
  require level_exit(land, filled, ways, next) == cell or any direction in 0..8 {
    is_level_step(land, filled, next, direction) and next + land.grid.offset(direction) == cell
  }

  spec after = distances.with_item_at(next, u32(distances[cell] + 1))

  claim distances[cell] + 1 < unreached
  claim is_searching(land, filled, ways, after, queue + [u32(next)], cell)
  claim is_next(land, after, queue + [u32(next)], cell)
}

// A direction's place in `sides_first`.
spec fn turn(direction: Int) -> Int { direction / 2 + 4 * (direction % 2) }

spec fn wins_tie(grid: Grid, to_bank: [u32], cell: Int, direction: Int, rival: Int) -> Bool {
  lead = to_bank[cell + grid.offset(direction)] - to_bank[cell + grid.offset(rival)]
  lead > 0 or (lead == 0 and turn(direction) <= turn(rival))
}

spec fn has_way_across(land: Land, filled: [F32], to_outfall: [u32], cell: Cell) -> Bool {
  land.grid.width < cell < land.grid.size - land.grid.width - 1
    and filled.size == land.grid.size
    and to_outfall.size == land.grid.size
    and any direction in 0..8 {
      is_closer(land, filled, to_outfall, cell + land.grid.offset(direction), cell)
    }
}

// The way by which the flood came to a flat cell is level, and leads to an outfall or to a flat
// cell that the flood got to earlier. So the search from the outfalls gets to every flat cell.
proof fn flat_is_reached(
  land: Land,
  filled: [F32],
  order: VisitOrder,
  flows: [u8],
  to_outfall: [u32],
  cell: Int,
) {
  require has_no_hollows(land, filled, order) and has_level_flats(land, filled, flows)
  require is_measured(land, filled, :with_culverts, to_outfall)
  require every other, flow in flows { (to_outfall[other] == 0) == (flow != on_flat) }
  require 0 <= cell < land.grid.size and flows[cell] == on_flat
  decreases order.of[cell]

  claim to_outfall[cell] != unreached
  claim has_closer_exit(land, filled, to_outfall, cell)
    or has_way_across(land, filled, to_outfall, cell)

  if land.culverts.exit_of(cell) is some(exit) and fill.is_way_down(filled, order, cell, exit) {
    if flows[exit] == on_flat {
      flat_is_reached(land, filled, order, flows, to_outfall, exit)
    }
  }

  prove every direction in 0..8 {
    next = cell + land.grid.offset(direction)
    if land.kinds[next] is not :missing and fill.is_way_down(filled, order, cell, next) {
      to_outfall[cell] != unreached
    }
  } by {
    next = cell + land.grid.offset(direction)
    if land.kinds[next] is not :missing and fill.is_way_down(filled, order, cell, next) {
      level_step_leads_back(land, filled, cell, direction)
      if flows[next] == on_flat {
        flat_is_reached(land, filled, order, flows, to_outfall, next)
      }
    }
  }
}
