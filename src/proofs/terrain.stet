part of terrain

// Says that the edges are marked as they should be, for the gaps that have been marked so far.
spec fn has_true_edges(grid: Grid, kinds: [Kind]) -> Bool {
  every cell, kind in kinds {
    kind is :missing
      or kind == if is_surrounded(grid, kinds, cell) { Kind.inland } else { Kind.edge }
  }
}

proof fn edges_are_as_defined(terrain: Terrain, grid: Grid, kinds: [Kind], cell: Cell) {
  require grid.width == terrain.width, grid.size == terrain.width * terrain.height
  require kinds.size == grid.size, cell < grid.size
  require every other, kind in kinds { (kind is :missing) == not rules.is_valid(terrain, other) }

  claim is_surrounded(grid, kinds, cell) == not rules.lacks_neighbor(terrain, cell)

  // The rules find a neighbor by its row and column, and the grid by an offset. The two agree.
  prove every direction in 0..8 {
    (rules.neighbor(terrain, cell, direction) is not none)
      == (grid.has_neighbor(cell, u8(direction))
        and kinds[cell + grid.offset(direction)] is not :missing)
  }
}

proof fn the_west_is_a_way_out(grid: Grid, culverts: Culverts, kinds: [Kind]) {
  require kinds.size == grid.size, joins_valid_cells(culverts, kinds)
  require every cell, kind in kinds {
    kind is not :rim and if kind is :inland { is_surrounded(grid, kinds, cell) }
  }

  claim has_ways_out(grid, culverts, kinds, VisitOrder { of: range_list(0, grid.size) })

  prove every cell, kind in kinds {
    if kind is :inland { kinds[cell + grid.offset(4)] is not :missing }
  }
}

// Says that no valid cell before `end` is infinite.
spec fn are_finite_up_to(terrain: Terrain, end: Int) -> Bool {
  end <= terrain.elevations.size and every cell in 0..end {
    terrain.elevations[cell].is_finite() or not rules.is_valid(terrain, cell)
  }
}

spec fn names_sink(problem: Problem) -> Bool {
  problem is :sink_outside_grid(_) | :sink_without_data(_)
}

// Says that a problem is true of a sink, and that no sink has one that comes before it.
spec fn is_first_sink_fault(terrain: Terrain, problem: Problem) -> Bool {
  names_sink(problem) and rules.has_fault(terrain, problem) and every other: Problem {
    if names_sink(other) and rules.has_fault(terrain, other) {
      rules.precedence(terrain, problem) <= rules.precedence(terrain, other)
    }
  }
}

spec fn are_good_up_to(terrain: Terrain, count: Int) -> Bool {
  every index in 0..count { rules.is_good_culvert(terrain, index) }
}

// Returns the place of the culvert that a problem names, if it names one.
spec fn culvert_named(problem: Problem) -> Int? {
  match problem {
    :culvert_outside_grid(index) | :culvert_without_data(index) => index
    :culvert_to_itself(index) | :culvert_with_second_exit(index) => index
    else => none
  }
}

// Says that a problem is true of a culvert, and that no culvert has one that comes before it.
spec fn is_first_culvert_fault(terrain: Terrain, problem: Problem) -> Bool {
  culvert_named(problem) is not none
    and rules.has_fault(terrain, problem)
    and every other: Problem {
      if culvert_named(other) is not none and rules.has_fault(terrain, other) {
        rules.precedence(terrain, problem) <= rules.precedence(terrain, other)
      }
    }
}
