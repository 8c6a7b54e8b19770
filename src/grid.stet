// The shape of a grid, and the eight directions that lead from a cell to its neighbors.

// Cells and counts have 32 bits, and the largest such number is kept to mean "no outlet".
export const max_cells = 4_294_967_295

// Cells are numbered row by row from the northwest corner, as in row * width + column.
pub type Cell = Int where 0 <= it < max_cells

// Directions go clockwise from east, so the even ones cross a side and the odd ones a corner.
pub type Direction = u8 where it < 8

export const east: u8 = 0
export const southeast: u8 = 1
export const south: u8 = 2
export const southwest: u8 = 3
export const west: u8 = 4
export const northwest: u8 = 5
export const north: u8 = 6
export const northeast: u8 = 7

pub const directions: [Direction; 8] = [0, 1, 2, 3, 4, 5, 6, 7]

const eastward = [1, 1, 0, -1, -1, -1, 0, 1]
const southward = [0, 1, 1, 1, 0, -1, -1, -1]

pub type Length = Int where 0 <= it <= max_cells

pub data Grid { width: Length, size: Length }
  where if width == 0 { size == 0 } else { size % width == 0 }

// Returns the number of the next cell in a direction. That's a neighbor only if `has_neighbor` says
// so. Otherwise it's out of range, or on the opposite border.
pub fn Grid.step(self, cell: Cell, direction: Direction) -> Int {
  claim result == cell + @offset(direction)

  cell + eastward[direction] + southward[direction] * @width
}

// What a step adds to a cell's number, in a form that proofs can use without multiplying.
pub spec fn Grid.offset(self, direction: Int) -> Int {
  match direction {
    0 => 1
    1 => @width + 1
    2 => @width
    3 => @width - 1
    4 => -1
    5 => -@width - 1
    6 => -@width
    else => -@width + 1
  }
}

pub spec fn opposite(direction: Int) -> Int {
  if direction < 4 { direction + 4 } else { direction - 4 }
}

pub fn Grid.is_on_border(self, cell: Cell) -> Bool {
  require cell < @size

  column = u32(cell) % u32(@width)
  column == 0 or column == @width - 1 or cell < @width or cell >= @size - @width
}

// Returns false if a step in this direction would cross the grid's border.
pub fn Grid.has_neighbor(self, cell: Cell, direction: Direction) -> Bool {
  require cell < @size

  column = cell % @width
  if direction is 7 | 0 | 1 and column == @width - 1 { return false }
  if direction is 3 | 4 | 5 and column == 0 { return false }
  0 <= @step(cell, direction) < @size
}

// For proofs, each cell's place in the order in which a flood or a search gets to them. A cell
// comes later than the one that it was reached from, and cells may share a place.
pub spec data VisitOrder { of: List<Int> }
