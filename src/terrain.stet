// Checks the terrain that a job passes in, and finds the cells where water can leave it.

import ./grid { Cell, Direction, Grid, directions, max_cells }

// An elevation grid, with square cells.
pub data Terrain {
  width: Int,
  height: Int,
  // The width * height elevations, row by row from the northwest corner. NaN means no data.
  elevations: [F32],
  // Another elevation that means no data, such as -9999.
  no_data: F32? = none,
  // The cells that really swallow water, each as row * width + column, in any order.
  sinks: [u32] = [],
}

// Why a terrain was refused. A case that holds a number names the cell at fault.
pub type Problem =
  | negative_size
  // The grid, or one of its sides, has more than max_cells.
  | too_many_cells
  // One of the grids doesn't have width * height cells.
  | wrong_grid_size
  | infinite_elevation(u32)
  | sink_outside_grid(u32)
  | sink_without_data(u32)

// Says what's wrong, in words.
export fn Problem.message(self) -> Str {
  match self {
    :negative_size => "the width or the height is negative"
    :too_many_cells => "the grid has more than 4,294,967,295 cells"
    :wrong_grid_size => "a grid doesn't have width * height cells"
    :infinite_elevation(_) => "an elevation is infinite"
    :sink_outside_grid(_) => "a sink is outside the grid"
    :sink_without_data(_) => "a sink is on a cell that has no data"
  }
}

// An edge cell is on the grid's border or beside a missing cell. An inland one has eight valid
// neighbors. A marked sink counts as neither, wherever it is.
pub type Kind = missing | sink | edge | inland

// A terrain that has been checked, with the kind of each cell.
pub type Land {
  pub readonly grid: Grid,
  pub readonly elevations: [F32],
  pub readonly kinds: List<Kind>,
}

pub fn Land.new(terrain: Terrain) -> Land fails Problem {
  grid = terrain.grid()
  var kinds = List.filled(grid.size, Kind.inland)
  mark_border(grid, edit kinds)
  for cell, elevation in terrain.elevations {
    if terrain.is_missing(cell) {
      mark_gap(grid, cell, edit kinds)
    } else if not elevation.is_finite() {
      fail :infinite_elevation(u32(cell))
    }
  }

  for sink in terrain.sinks {
    if sink >= grid.size { fail :sink_outside_grid(sink) }
    if kinds[sink] is :missing { fail :sink_without_data(sink) }
    kinds[sink] = :sink
  }

  Land { grid, elevations: terrain.elevations, kinds }
}

// Returns the valid cell that a direction leads to, if there is one.
pub fn Land.neighbor(self, cell: Cell, direction: Direction) -> Cell? {
  if not @grid.has_neighbor(cell, direction) { return none }
  neighbor = @grid.step(cell, direction)
  if @kinds[neighbor] is :missing { none } else { neighbor }
}

fn Terrain.grid(self) -> Grid fails Problem {
  if @width < 0 or @height < 0 { fail :negative_size }
  if max(@width, @height) > max_cells or i128(@width) * @height > max_cells { fail :too_many_cells }
  if @elevations.size != @width * @height { fail :wrong_grid_size }
  Grid { width: @width, size: @elevations.size }
}

fn Terrain.is_missing(self, cell: Cell) -> Bool {
  @elevations[cell].is_nan() or @no_data == @elevations[cell]
}

fn mark_border(grid: Grid, edit kinds: [Kind]) {
  for cell in 0..grid.size {
    if grid.is_on_border(cell) { kinds[cell] = :edge }
  }
}

// A step across the border lands on the opposite one, so it never meets an inland cell.
fn mark_gap(grid: Grid, cell: Cell, edit kinds: [Kind]) {
  kinds[cell] = :missing
  for direction in directions {
    neighbor = grid.step(cell, direction)
    if kinds.get(neighbor) == :inland { kinds[neighbor] = :edge }
  }
}
