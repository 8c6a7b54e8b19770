part of flats

// A step down lowers the first term, and a step across a flat the second. The two zeros are level.
spec fn rank(level: F32, to_outfall: u32) -> Int {
  (if level == 0.0 { F32(0) } else { level }).ordered_bits() * (1 << 32) + to_outfall
}

// Says that each flat cell is inland or a rim, and has no lower valid neighbor or exit.
spec fn has_level_flats(land: Land, filled: [F32], flows: [u8]) -> Bool {
  filled.size == land.grid.size and flows.size == land.grid.size and every cell, flow in flows {
    if flow == on_flat {
      land.kinds[cell] is :inland | :rim
        and not slopes.has_lower_exit(land, filled, cell)
        and land.grid.width < cell < land.grid.size - land.grid.width - 1
        and every direction in 0..8 {
          next = cell + land.grid.offset(direction)
          land.kinds[next] is :missing or filled[next] >= filled[cell]
        }
    }
  }
}

// Says that a step in one of the first so many directions lands on a valid cell that's higher.
spec fn is_below_step(land: Land, filled: [F32], cell: Int, count: Int) -> Bool {
  any direction in 0..count {
    next = cell + land.grid.offset(direction)
    land.kinds[next] is not :missing and filled[next] > filled[cell]
  }
}

// A direction's place in `sides_first`.
spec fn turn(direction: Int) -> Int { direction / 2 + 4 * (direction % 2) }

spec fn wins_tie(grid: Grid, to_bank: [u32], cell: Int, direction: Int, rival: Int) -> Bool {
  lead = to_bank[cell + grid.offset(direction)] - to_bank[cell + grid.offset(rival)]
  lead > 0 or (lead == 0 and turn(direction) <= turn(rival))
}

spec fn has_way_across(land: Land, filled: [F32], to_outfall: [u32], cell: Cell) -> Bool {
  land.grid.width < cell < land.grid.size - land.grid.width - 1
    and filled.size == land.grid.size
    and to_outfall.size == land.grid.size
    and any direction in 0..8 {
      is_closer(land, filled, to_outfall, cell + land.grid.offset(direction), cell)
    }
}

// The way by which the flood came to a flat cell is level, and leads to an outfall or to a flat
// cell that the flood got to earlier. So the search from the outfalls gets to every flat cell.
proof fn flat_is_reached(
  land: Land,
  filled: [F32],
  order: VisitOrder,
  flows: [u8],
  to_outfall: [u32],
  cell: Int,
) {
  require has_no_hollows(land, filled, order) and has_level_flats(land, filled, flows)
  require is_measured(land, filled, :with_culverts, to_outfall)
  require every other, flow in flows { (to_outfall[other] == 0) == (flow != on_flat) }
  require 0 <= cell < land.grid.size and flows[cell] == on_flat
  decreases order.of[cell]

  claim to_outfall[cell] != unreached
  claim has_closer_exit(land, filled, to_outfall, cell)
    or has_way_across(land, filled, to_outfall, cell)

  if land.culverts.exit_of(cell) is some(exit) and fill.is_way_down(filled, order, cell, exit) {
    if flows[exit] == on_flat {
      flat_is_reached(land, filled, order, flows, to_outfall, exit)
    }
  }

  prove every direction in 0..8 {
    next = cell + land.grid.offset(direction)
    if land.kinds[next] is not :missing and fill.is_way_down(filled, order, cell, next) {
      to_outfall[cell] != unreached
    }
  } by {
    next = cell + land.grid.offset(direction)
    if land.kinds[next] is not :missing and fill.is_way_down(filled, order, cell, next) {
      level_step_leads_back(land, filled, cell, direction)
      if flows[next] == on_flat {
        flat_is_reached(land, filled, order, flows, to_outfall, next)
      }
    }
  }
}
