part of gaps

spec fn is_start(grid: Grid, kinds: [Kind], cell: Cell) -> Bool {
  kinds[cell] is :sink or grid.is_on_border(cell)
}

// Says that a cell off the border is open if `next` is.
spec fn leads_to(grid: Grid, culverts: Culverts, kinds: [Kind], cell: Cell, next: Int) -> Bool {
  0 <= next < kinds.size
    and (culverts.exit_of(cell) == next
      or ((kinds[next] is :missing or kinds[cell] is not :missing)
        and any direction in 0..8 { cell + grid.offset(direction) == next }))
}

spec fn Search.is_earlier(self, next: Int, cell: Int) -> Bool {
  @is_open.get(next) == true and @order.of[next] < @order.of[cell]
}

// Says that an open cell leads to one that was opened before it.
spec fn Search.has_reason(self, grid: Grid, culverts: Culverts, kinds: [Kind], cell: Cell) -> Bool {
  (culverts.exit_of(cell) is some(exit) and @is_earlier(exit, cell)) or any direction in 0..8 {
    next = cell + grid.offset(direction)
    @is_earlier(next, cell) and (kinds[next] is :missing or kinds[cell] is not :missing)
  }
}

// What's true of the search between any two of its steps. A cell's place in the order is its number
// until the search opens it, so on an island that's cut off, the cell to the west is earlier.
spec fn Search.is_sound(self, grid: Grid, culverts: Culverts, kinds: [Kind]) -> Bool {
  kinds.size == grid.size
    and @is_open.size == grid.size
    and @order.of.size == grid.size
    and every place in @order.of { place >= 0 }
    and every queued in @front.items() { @is_open.get(queued) == true }
    and every cell, is_open in @is_open {
      is_open or (not is_start(grid, kinds, cell) and @order.of[cell] == cell)
    }
    and every cell, is_open in @is_open {
      if is_open and not is_start(grid, kinds, cell) { @has_reason(grid, culverts, kinds, cell) }
    }
}

spec fn Search.is_spread(self, grid: Grid, culverts: Culverts, kinds: [Kind], cell: Cell) -> Bool {
  every direction in 0..8 { not @can_open(kinds, cell, cell + grid.offset(direction)) }
    and every inlet in 0..grid.size {
      if culverts.exit_of(inlet) == cell { @is_open[inlet] }
    }
}

// Says that each open cell before `end` has spread or is queued, apart from any that's spreading
// now.
spec fn Search.is_fenced(
  self,
  grid: Grid,
  culverts: Culverts,
  kinds: [Kind],
  end: Int,
  apart_from: Int?,
) -> Bool {
  kinds.size == grid.size and @is_open.size == grid.size and every cell, is_open in @is_open {
    if is_open and cell < end and cell != apart_from {
      @is_spread(grid, culverts, kinds, cell) or any queued in @front.items() { queued == cell }
    }
  }
}

spec fn Search.work_left(self) -> Int { @is_open.count(is_open => not is_open) + @front.size }

spec fn Search.is_finished(self, grid: Grid, culverts: Culverts, kinds: [Kind]) -> Bool {
  @is_sound(grid, culverts, kinds) and every cell, is_open in @is_open {
    if is_open { @is_spread(grid, culverts, kinds, cell) }
  }
}

spec fn Search.is_on_coast(self, grid: Grid, kinds: [Kind], cell: Cell) -> Bool {
  grid.is_on_border(cell) or any direction in 0..8 {
    next = cell + grid.offset(direction)
    kinds[next] is :missing and @is_open[next]
  }
}

spec fn Search.is_rim(self, grid: Grid, kinds: [Kind], cell: Cell) -> Bool {
  kinds[cell] is :edge and @is_open[cell] and not @is_on_coast(grid, kinds, cell)
}

// The rules find a neighbor by its row and column, and the grid by an offset. The two agree.
proof fn steps_are_as_defined(terrain: Terrain, grid: Grid, cell: Cell) {
  require grid.width == terrain.width, grid.size == terrain.width * terrain.height, cell < grid.size

  claim rules.is_on_border(terrain, cell) == grid.is_on_border(cell)
  claim grid.is_on_border(cell) or every direction in 0..8 {
    rules.adjacent(terrain.width, terrain.height, cell, direction) == cell + grid.offset(direction)
      and 0 <= cell + grid.offset(direction) < grid.size
  }
}

proof fn openness_spreads(
  grid: Grid,
  culverts: Culverts,
  kinds: [Kind],
  search: Search,
  cell: Cell,
  direction: Int,
) {
  require search.is_finished(grid, culverts, kinds), cell < grid.size, 0 <= direction < 8

  spec next = cell + grid.offset(direction)

  claim if search.is_open.get(next) == true
      and (kinds[next] is :missing or kinds[cell] is not :missing) {
    search.is_open[cell]
  }
}

// A gap that joins the border is open, and an open one joins it in no more steps than its place in
// the order.
proof fn gap_is_searched(
  terrain: Terrain,
  grid: Grid,
  culverts: Culverts,
  kinds: [Kind],
  search: Search,
  cell: Cell,
  steps: Int,
) {
  require is_laid_out(terrain, grid, culverts, kinds), search.is_finished(grid, culverts, kinds)
  require cell < grid.size, kinds[cell] is :missing
  decreases steps

  claim if rules.joins_border(terrain, cell, steps) { search.is_open[cell] }
  claim if search.is_open[cell] and search.order.of[cell] <= steps {
    rules.joins_border(terrain, cell, steps)
  }

  steps_are_as_defined(terrain, grid, cell)
  if steps > 0 and not grid.is_on_border(cell) {
    prove every direction in 0..8 {
      next = cell + grid.offset(direction)
      (if rules.joins_border(terrain, next, steps - 1) { search.is_open[cell] })
        and if kinds[next] is :missing and search.is_open[next] and search.order.of[next] < steps {
          rules.joins_border(terrain, next, steps - 1)
        }
    } by {
      next = cell + grid.offset(direction)
      if kinds[next] is :missing {
        gap_is_searched(terrain, grid, culverts, kinds, search, next, steps - 1)
        openness_spreads(grid, culverts, kinds, search, cell, direction)
      }
    }
  }
}

proof fn open_gap_is_outer(
  terrain: Terrain,
  grid: Grid,
  culverts: Culverts,
  kinds: [Kind],
  search: Search,
  cell: Cell,
) {
  require is_laid_out(terrain, grid, culverts, kinds), search.is_finished(grid, culverts, kinds)
  require cell < grid.size

  claim rules.is_outer_gap(terrain, cell) == (kinds[cell] is :missing and search.is_open[cell])

  if kinds[cell] is :missing {
    prove every steps: rules.Steps {
      if rules.joins_border(terrain, cell, steps.count) { search.is_open[cell] }
    } by {
      gap_is_searched(terrain, grid, culverts, kinds, search, cell, steps.count)
    }

    place = rules.Steps { count: search.order.of[cell] }
    gap_is_searched(terrain, grid, culverts, kinds, search, cell, place.count)
  }
}

proof fn coast_is_outer_edge(
  terrain: Terrain,
  grid: Grid,
  culverts: Culverts,
  kinds: [Kind],
  search: Search,
  cell: Cell,
) {
  require is_laid_out(terrain, grid, culverts, kinds), search.is_finished(grid, culverts, kinds)
  require cell < grid.size

  claim rules.is_outer_edge(terrain, cell) == search.is_on_coast(grid, kinds, cell)

  steps_are_as_defined(terrain, grid, cell)
  if not grid.is_on_border(cell) {
    prove every direction in 0..8 {
      next = cell + grid.offset(direction)
      rules.is_outer_gap(terrain, next) == (kinds[next] is :missing and search.is_open[next])
    } by {
      open_gap_is_outer(terrain, grid, culverts, kinds, search, cell + grid.offset(direction))
    }
  }
}

// Land that leads out is open, and open land leads out in no more steps than its place in the
// order.
proof fn land_is_searched(
  terrain: Terrain,
  grid: Grid,
  culverts: Culverts,
  kinds: [Kind],
  search: Search,
  cell: Cell,
  steps: Int,
) {
  require is_laid_out(terrain, grid, culverts, kinds), search.is_finished(grid, culverts, kinds)
  require cell < grid.size, kinds[cell] is not :missing
  decreases steps

  claim if rules.leads_out(terrain, cell, steps) { search.is_open[cell] }
  claim if search.is_open[cell] and search.order.of[cell] <= steps {
    rules.leads_out(terrain, cell, steps)
  }

  steps_are_as_defined(terrain, grid, cell)
  coast_is_outer_edge(terrain, grid, culverts, kinds, search, cell)
  if grid.is_on_border(cell) { return }

  prove every direction in 0..8 {
    if search.is_open[cell + grid.offset(direction)] { search.is_open[cell] }
  } by {
    openness_spreads(grid, culverts, kinds, search, cell, direction)
  }

  if steps > 0 {
    if culverts.exit_of(cell) is some(exit) {
      land_is_searched(terrain, grid, culverts, kinds, search, exit, steps - 1)
    }

    prove every direction in 0..8 {
      next = cell + grid.offset(direction)
      (if rules.leads_out(terrain, next, steps - 1) { search.is_open[cell] })
        and if kinds[next] is not :missing
            and search.is_open[next]
            and search.order.of[next] < steps {
              rules.leads_out(terrain, next, steps - 1)
            }
    } by {
      next = cell + grid.offset(direction)
      if kinds[next] is not :missing {
        land_is_searched(terrain, grid, culverts, kinds, search, next, steps - 1)
      }
    }
  }
}

proof fn rims_are_as_defined(
  terrain: Terrain,
  grid: Grid,
  culverts: Culverts,
  kinds: [Kind],
  search: Search,
  cell: Cell,
) {
  require is_laid_out(terrain, grid, culverts, kinds), search.is_finished(grid, culverts, kinds)
  require cell < grid.size

  claim search.is_rim(grid, kinds, cell)
    == (kinds[cell] is :edge
      and not rules.is_outer_edge(terrain, cell)
      and not rules.is_cut_off(terrain, cell))

  if kinds[cell] is :edge {
    coast_is_outer_edge(terrain, grid, culverts, kinds, search, cell)
    prove every steps: rules.Steps {
      if rules.leads_out(terrain, cell, steps.count) { search.is_open[cell] }
    } by {
      land_is_searched(terrain, grid, culverts, kinds, search, cell, steps.count)
    }

    place = rules.Steps { count: search.order.of[cell] }
    land_is_searched(terrain, grid, culverts, kinds, search, cell, place.count)
  }
}

proof fn rims_have_ways_out(
  terrain: Terrain,
  grid: Grid,
  culverts: Culverts,
  kinds: [Kind],
  search: Search,
  marked: [Kind],
) {
  require is_laid_out(terrain, grid, culverts, kinds), search.is_finished(grid, culverts, kinds)
  require marked.size == kinds.size
  require every cell, kind in kinds {
    marked[cell] == if search.is_rim(grid, kinds, cell) { Kind.rim } else { kind }
  }

  claim has_ways_out(grid, culverts, marked, search.order)

  prove every cell, kind in marked {
    if kind is :inland | :rim { has_way_out(grid, culverts, marked, search.order, cell) }
  } by {
    openness_spreads(grid, culverts, kinds, search, cell, 4)
  }
}
