part of flats

// A step down lowers the first term, and a step across a flat the second. The two zeros are level.
spec fn rank(level: F32, to_outfall: u32) -> Int {
  (if level == 0.0 { F32(0) } else { level }).ordered_bits() * (1 << 32) + to_outfall
}

// Says that each flat cell is inland, and has no lower neighbor.
spec fn has_level_flats(land: Land, filled: [F32], flows: [u8]) -> Bool {
  filled.size == land.grid.size and flows.size == land.grid.size and every cell, flow in flows {
    if flow == on_flat {
      land.kinds[cell] is :inland
        and land.grid.width < cell < land.grid.size - land.grid.width - 1
        and every direction in 0..8 { filled[cell + land.grid.offset(direction)] >= filled[cell] }
    }
  }
}

proof fn flats_are_level(land: Land, filled: [F32], flows: [u8]) {
  require flows.size == land.grid.size and is_least_raised(land, filled)
  require every cell, flow in flows { is_sloped(land, filled, cell, flow) }

  claim has_level_flats(land, filled, flows)
}

// Says that a cell's distance is 0, or is explained by a start or by a flat neighbor that's nearer.
spec fn is_measured(grid: Grid, flows: [u8], distances: [u32], cell: Int, is_start: Bool) -> Bool {
  if is_start { return distances[cell] == 1 }
  distances[cell] == 0
    or (flows[cell] == on_flat and any direction in 0..8 {
      distances.get(cell + grid.offset(direction)) is some(distance)
        and 0 < distance < distances[cell]
    })
}

spec fn is_unreached(flows: [u8], distances: [u32], cell: Int) -> Bool {
  flows.get(cell) == on_flat and distances.get(cell) == 0
}

spec fn is_frontier(grid: Grid, flows: [u8], distances: [u32], cell: Int) -> Bool {
  distances[cell] > 0 and any direction in 0..8 {
    is_unreached(flows, distances, cell + grid.offset(direction))
  }
}

// Says that the frontier is queued, apart from `current` (or -1), and that no distance can
// overflow.
spec fn is_searching(
  grid: Grid,
  flows: [u8],
  distances: [u32],
  queue: [u32],
  current: Int,
) -> Bool {
  distances.size == grid.size
    and every queued in queue { queued < grid.size and distances[queued] > 0 }
    and every distance in distances { distance + distances.count_of(0) <= grid.size }
    and every cell in 0..grid.size {
      if cell != current and is_frontier(grid, flows, distances, cell) {
        any queued in queue { queued == cell }
      }
    }
}

spec fn has_way_across(grid: Grid, filled: [F32], to_outfall: [u32], cell: Cell) -> Bool {
  grid.width < cell < grid.size - grid.width - 1
    and filled.size == grid.size
    and to_outfall.size == grid.size
    and any direction in 0..8 {
      is_closer(filled, to_outfall, cell + grid.offset(direction), cell)
    }
}

// The way by which the flood came to a flat cell is level, and leads to an outfall or to a flat
// cell that the flood got to earlier. So the search from the outfalls gets to every flat cell.
proof fn flat_is_reached(
  land: Land,
  filled: [F32],
  depths: Depths,
  flows: [u8],
  to_outfall: [u32],
  cell: Int,
) {
  require has_no_hollows(land, filled, depths) and has_level_flats(land, filled, flows)
  require to_outfall.size == land.grid.size
  require every other in 0..land.grid.size {
    is_measured(
      land.grid,
      flows,
      to_outfall,
      other,
      flows[other] == on_flat and is_beside_outfall(land.grid, filled, flows, other),
    )
  }

  require every other in 0..land.grid.size { not is_frontier(land.grid, flows, to_outfall, other) }
  require 0 <= cell < land.grid.size and flows[cell] == on_flat
  decreases depths.of[cell]

  claim to_outfall[cell] > 0 and has_way_across(land.grid, filled, to_outfall, cell)

  prove every direction in 0..8 {
    cell + land.grid.offset(direction) + land.grid.offset(opposite(direction)) == cell
  }

  prove every direction in 0..8 {
    next = cell + land.grid.offset(direction)
    if filled[next] <= filled[cell] and depths.of[next] < depths.of[cell] { to_outfall[cell] > 0 }
  } by {
    next = cell + land.grid.offset(direction)
    if flows[next] == on_flat and depths.of[next] < depths.of[cell] {
      flat_is_reached(land, filled, depths, flows, to_outfall, next)
      prove not is_frontier(land.grid, flows, to_outfall, next)
    }
  }
}
