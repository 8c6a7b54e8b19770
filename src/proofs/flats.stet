part of flats

// A step down lowers the first term, and a step across a flat the second. The two zeros are level.
spec fn rank(level: F32, to_outfall: u32) -> Int {
  (if level == 0.0 { F32(0) } else { level }).ordered_bits() * (1 << 32) + to_outfall
}

// Says that each flat cell is inland, and has no lower neighbor.
spec fn has_level_flats(land: Land, filled: [F32], flows: [u8]) -> Bool {
  filled.size == land.grid.size and flows.size == land.grid.size and every cell, flow in flows {
    if flow == on_flat {
      land.kinds[cell] is :inland
        and land.grid.width < cell < land.grid.size - land.grid.width - 1
        and every direction in 0..8 { filled[cell + land.grid.offset(direction)] >= filled[cell] }
    }
  }
}

proof fn flats_are_level(land: Land, filled: [F32], flows: [u8]) {
  require flows.size == land.grid.size and is_least_raised(land, filled)
  require every cell, flow in flows { is_sloped(land, filled, cell, flow) }

  claim has_level_flats(land, filled, flows)
}

spec fn has_way_across(grid: Grid, filled: [F32], to_outfall: [u32], cell: Cell) -> Bool {
  grid.width < cell < grid.size - grid.width - 1
    and filled.size == grid.size
    and to_outfall.size == grid.size
    and any direction in 0..8 {
      is_closer(filled, to_outfall, cell + grid.offset(direction), cell)
    }
}
