part of terrain

// Says that the edges are marked as they should be, for the gaps that have been marked so far.
spec fn has_true_edges(grid: Grid, kinds: [Kind]) -> Bool {
  every cell, kind in kinds {
    kind is :missing
      or kind == if is_surrounded(grid, kinds, cell) { Kind.inland } else { Kind.edge }
  }
}

proof fn edges_are_as_defined(terrain: Terrain, grid: Grid, kinds: [Kind], cell: Cell) {
  require grid.width == terrain.width, grid.size == terrain.width * terrain.height
  require kinds.size == grid.size, cell < grid.size
  require every other, kind in kinds { (kind is :missing) == not rules.is_valid(terrain, other) }

  claim is_surrounded(grid, kinds, cell) == not rules.is_edge(terrain, cell)

  // The rules find a neighbor by its row and column, and the grid by an offset. The two agree.
  prove every direction in 0..8 {
    (rules.neighbor(terrain, cell, direction) is not none)
      == (grid.has_neighbor(cell, u8(direction))
        and kinds[cell + grid.offset(direction)] is not :missing)
  }
}
