// Checks the terrain that a job passes in, and finds the cells where water can leave it.

part proofs/terrain

import ./culverts { Culvert, Culverts, firsts_at_inlets }
import ./gaps { mark_rims }
import ./grid { Cell, Direction, Grid, VisitOrder, directions, max_cells, opposite }
import ./rules

// An elevation grid, with square cells.
pub data Terrain {
  width: Int,
  height: Int,
  // The width * height elevations, row by row from the northwest corner. NaN means no data.
  elevations: [F32],
  // Another elevation that means no data, such as -9999.
  no_data: F32? = none,
  // The cells that really swallow water, each as row * width + column, in any order.
  sinks: [u32] = [],
  // The pipes that carry water under the ground, in any order. An inlet may have only one exit.
  culverts: [Culvert] = [],
  // Sends water round the gaps that don't reach the border, so that they make no edges. An
  // island in such a gap keeps its edges if no ground, culvert or sink can take its water.
  around_gaps: Bool = false,
}

// Why a terrain was refused. A case that holds a number names the cell at fault, or for a culvert,
// its place in the list, from 0.
//
// Of several faults, the first in this order is given, with the lowest numbered infinite cell. But
// the sinks, and then the culverts, are checked one by one as they're listed, and the output grids
// are checked last of all.
pub type Problem =
  | negative_size
  // The grid, or one of its sides, has more than max_cells.
  | too_many_cells
  // One of the grids doesn't have width * height cells.
  | wrong_grid_size
  | infinite_elevation(u32)
  | sink_outside_grid(u32)
  | sink_without_data(u32)
  | culvert_outside_grid(Size)
  | culvert_without_data(Size)
  | culvert_to_itself(Size)
  // An earlier culvert has the same inlet and another exit.
  | culvert_with_second_exit(Size)

// Says what's wrong, in words.
export fn Problem.message(self) -> Str {
  match self {
    :negative_size => "the width or the height is negative"
    :too_many_cells => "the grid, or one of its sides, has more than 4,294,967,295 cells"
    :wrong_grid_size => "a grid doesn't have width * height cells"
    :infinite_elevation(_) => "an elevation is infinite"
    :sink_outside_grid(_) => "a sink is outside the grid"
    :sink_without_data(_) => "a sink is on a cell that has no data"
    :culvert_outside_grid(_) => "a culvert has an end outside the grid"
    :culvert_without_data(_) => "a culvert has an end on a cell that has no data"
    :culvert_to_itself(_) => "a culvert has both ends in one cell"
    :culvert_with_second_exit(_) => "a culvert gives its inlet a second exit"
  }
}

// An inland cell has eight valid neighbors. A rim lies beside gaps that water is sent round, and
// drains as an inland cell does. Any other that's on the border or beside a gap is an edge. A
// marked sink counts as none of these, wherever it is.
pub type Kind = missing | sink | edge | rim | inland

// A terrain that has been checked, with the kind of each cell.
pub type Land {
  pub readonly grid: Grid,
  pub readonly elevations: [F32],
  pub readonly kinds: List<Kind>,
  pub readonly culverts: Culverts,
  // These are for `has_ways_out`, which shows that filling gets to every cell.
  pub readonly order: ProofOnly<VisitOrder>,
}
  claim @elevations.size == @grid.size, @kinds.size == @grid.size
  claim every cell, kind in @kinds { kind is :missing or @elevations[cell].is_finite() }
  claim every cell, kind in @kinds {
    if kind is :inland { is_surrounded(@grid, @kinds, cell) }
  }

  claim every cell, kind in @kinds {
    if kind is :rim { not @grid.is_on_border(cell) }
  }

  claim joins_valid_cells(@culverts, @kinds)

pub spec fn joins_valid_cells(culverts: Culverts, kinds: [Kind]) -> Bool {
  every cell: Cell {
    if culverts.exit_of(cell) is some(exit) {
      max(cell, exit) < kinds.size and kinds[cell] is not :missing and kinds[exit] is not :missing
    }
  }
}

// Says that each inland cell or rim has a valid neighbor or an exit that's earlier in the order. So
// some route leads from it to an edge or a sink.
pub spec fn has_ways_out(grid: Grid, culverts: Culverts, kinds: [Kind], order: VisitOrder) -> Bool {
  kinds.size == grid.size and order.of.size == grid.size and every cell, kind in kinds {
    order.of[cell] >= 0
      and if kind is :inland | :rim { has_way_out(grid, culverts, kinds, order, cell) }
  }
}

pub spec fn has_way_out(
  grid: Grid,
  culverts: Culverts,
  kinds: [Kind],
  order: VisitOrder,
  cell: Cell,
) -> Bool {
  (culverts.exit_of(cell) is some(exit) and order.of[exit] < order.of[cell])
    or any direction in 0..8 {
      next = cell + grid.offset(direction)
      0 <= next < kinds.size and kinds[next] is not :missing and order.of[next] < order.of[cell]
    }
}

// Says that a cell is off the border, and that none of its neighbors is missing.
pub spec fn is_surrounded(grid: Grid, kinds: [Kind], cell: Int) -> Bool {
  0 <= cell < grid.size and not grid.is_on_border(cell) and every direction in 0..8 {
    kinds.get(cell + grid.offset(direction)) is some(kind) and kind is not :missing
  }
}

// Says that this is the given terrain, with each cell of the kind that the rules define.
pub spec fn Land.describes(self, terrain: Terrain) -> Bool {
  @grid.width == terrain.width
    and @grid.size == terrain.width * terrain.height
    and identical(@elevations, terrain.elevations)
    and every cell in 0..@grid.size { @culverts.exit_of(cell) == rules.exit_of(terrain, cell) }
    and every cell, kind in @kinds {
      kind
        == if not rules.is_valid(terrain, cell) {
          Kind.missing
        } else if rules.is_sink(terrain, cell) {
          Kind.sink
        } else if rules.is_edge(terrain, cell) {
          Kind.edge
        } else if rules.lacks_neighbor(terrain, cell) {
          Kind.rim
        } else {
          Kind.inland
        }
    }
}

pub fn Land.new(terrain: Terrain) -> Land fails Problem {
  claim succeeds == rules.is_acceptable(terrain)
  claim if succeeds { result.describes(terrain) }
  claim if succeeds {
    has_ways_out(result.grid, result.culverts, result.kinds, result.order)
  }

  claim if fails problem { rules.has_fault(terrain, problem) }
  claim if fails problem { rules.has_no_fault_before(terrain, problem) }

  grid = terrain.grid()
  var kinds = List.filled(grid.size, Kind.inland)
  mark_border(grid, edit kinds)
  mark_gaps(terrain, grid, edit kinds)
  mark_sinks(terrain, edit kinds)
  culverts = check_culverts(terrain, kinds)
  order = if terrain.around_gaps {
    mark_rims(terrain, grid, culverts, edit kinds)
  } else {
    proof the_west_is_a_way_out(grid, culverts, kinds)
    proof_only(VisitOrder { of: range_list(0, grid.size) })
  }

  Land { grid, elevations: terrain.elevations, kinds, culverts, order }
}

// Returns the valid cell that a direction leads to, if there is one.
pub fn Land.neighbor(self, cell: Cell, direction: Direction) -> Cell? {
  require cell < @grid.size

  claim never panics

  if not @grid.has_neighbor(cell, direction) { return none }
  neighbor = @grid.step(cell, direction)
  if @kinds[neighbor] is :missing { none } else { neighbor }
}

fn Terrain.grid(self) -> Grid fails Problem {
  if @width < 0 or @height < 0 { fail :negative_size }
  if max(@width, @height) > max_cells or i128(@width) * @height > max_cells { fail :too_many_cells }
  if @elevations.size != @width * @height { fail :wrong_grid_size }
  Grid { width: @width, size: @elevations.size }
}

fn Terrain.is_missing(self, cell: Cell) -> Bool {
  @elevations[cell].is_nan() or @no_data == @elevations[cell]
}

fn mark_border(grid: Grid, edit kinds: [Kind]) {
  require kinds.size == grid.size
  proved require every kind in kinds { kind is :inland }

  claim every cell, kind in kinds {
    kind == if grid.is_on_border(cell) { Kind.edge } else { Kind.inland }
  }

  for cell in 0..grid.size {
    if grid.is_on_border(cell) { kinds[cell] = :edge }
  }
}

// Marks the cells that have no data, and the edges beside them. Any other has to be finite.
fn mark_gaps(terrain: Terrain, grid: Grid, edit kinds: [Kind]) fails Problem {
  proved require grid.width == terrain.width and grid.size == terrain.width * terrain.height
  proved require kinds.size == grid.size and terrain.elevations.size == grid.size
  proved require every cell, kind in kinds {
    kind == if grid.is_on_border(cell) { Kind.edge } else { Kind.inland }
  }

  claim succeeds == are_finite_up_to(terrain, grid.size)
  claim if succeeds { has_true_edges(grid, kinds) }
  claim if succeeds {
    every cell, kind in kinds { (kind is :missing) == not rules.is_valid(terrain, cell) }
  }

  claim if succeeds {
    every cell, kind in kinds {
      if kind is not :missing { (kind is :edge) == rules.lacks_neighbor(terrain, cell) }
    }
  }

  claim if fails problem {
    problem is :infinite_elevation(cell)
      and rules.has_fault(terrain, problem)
      and are_finite_up_to(terrain, cell)
  }

  for cell, elevation in terrain.elevations {
    // Each gap marks the edges beside it, so they're right for the gaps that have been seen.
    invariant has_true_edges(grid, kinds) and are_finite_up_to(terrain, cell)
    invariant every other, kind in kinds {
      (kind is :missing) == (other < cell and not rules.is_valid(terrain, other))
    }

    if terrain.is_missing(cell) {
      mark_gap(grid, cell, edit kinds)
    } else if not elevation.is_finite() {
      fail :infinite_elevation(u32(cell))
    }
  }

  prove every cell, kind in kinds {
    if kind is not :missing { (kind is :edge) == rules.lacks_neighbor(terrain, cell) }
  } by {
    edges_are_as_defined(terrain, grid, kinds, cell)
  }
}

// A step across the border lands on the opposite one, so it never meets an inland cell.
fn mark_gap(grid: Grid, cell: Cell, edit kinds: [Kind]) {
  require kinds.size == grid.size, cell < grid.size
  proved require has_true_edges(grid, kinds)

  claim has_true_edges(grid, kinds)
  claim every other, kind in kinds {
    (kind is :missing) == (other == cell or (old kinds)[other] is :missing)
  }

  kinds[cell] = :missing
  for done, direction in directions {
    invariant kinds[cell] is :missing
    invariant every way in 0..done { kinds.get(cell + grid.offset(way)) != :inland }
    invariant every other, kind in kinds {
      other == cell
        or kind == (old kinds)[other]
        or ((old kinds)[other] is :inland
          and kind is :edge
          and any way in 0..8 { other + grid.offset(way) == cell })
    }

    neighbor = grid.step(cell, direction)
    if kinds.get(neighbor) == :inland { kinds[neighbor] = :edge }
  }

  prove every way in 0..8 { kinds.get(cell - grid.offset(way)) != :inland } by {
    prove grid.offset(opposite(way)) == -grid.offset(way)
  }
}

fn mark_sinks(terrain: Terrain, edit kinds: [Kind]) fails Problem {
  proved require kinds.size == terrain.elevations.size
  proved require kinds.size == terrain.width * terrain.height
  proved require every cell, kind in kinds {
    (kind is :missing) == not rules.is_valid(terrain, cell)
  }

  claim succeeds == every sink in terrain.sinks { rules.is_valid(terrain, sink) }
  claim if succeeds {
    every cell, kind in old kinds {
      kinds[cell] == if rules.is_sink(terrain, cell) { Kind.sink } else { kind }
    }
  }

  claim if fails problem { is_first_sink_fault(terrain, problem) }

  for index, sink in terrain.sinks {
    invariant every earlier in 0..index {
      rules.is_valid(terrain, terrain.sinks[earlier]) and kinds[terrain.sinks[earlier]] is :sink
    }

    invariant every cell, kind in old kinds {
      kinds[cell] == kind
        or (kinds[cell] is :sink and kind is not :missing and rules.is_sink(terrain, cell))
    }

    if sink >= kinds.size { fail :sink_outside_grid(sink) }
    if kinds[sink] is :missing { fail :sink_without_data(sink) }
    kinds[sink] = :sink
  }
}

fn check_culverts(terrain: Terrain, kinds: [Kind]) -> Culverts fails Problem {
  proved require kinds.size == terrain.elevations.size and kinds.size <= max_cells
  proved require kinds.size == terrain.width * terrain.height
  proved require every cell, kind in kinds {
    (kind is :missing) == not rules.is_valid(terrain, cell)
  }

  claim succeeds == are_good_up_to(terrain, terrain.culverts.size)
  claim if succeeds {
    joins_valid_cells(result, kinds)
      and every cell in 0..kinds.size { result.exit_of(cell) == rules.exit_of(terrain, cell) }
  }

  claim if fails problem { is_first_culvert_fault(terrain, problem) }

  firsts = firsts_at_inlets(terrain.culverts)
  for index, culvert in terrain.culverts {
    // The earlier culverts agree on each inlet's exit, so the first of them speaks for them all.
    invariant are_good_up_to(terrain, index)

    Culvert { inlet, exit } = culvert
    if max(inlet, exit) >= kinds.size { fail :culvert_outside_grid(index) }
    if kinds[inlet] is :missing or kinds[exit] is :missing { fail :culvert_without_data(index) }
    if inlet == exit { fail :culvert_to_itself(index) }
    if terrain.culverts[firsts[index]].exit != exit { fail :culvert_with_second_exit(index) }
  }

  Culverts(terrain.culverts)
}
