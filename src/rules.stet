// The words in which `drain` states its promises. They're written in rows and columns, from the
// spec, and call none of the code that they judge.

import ./terrain { Terrain }

pub spec fn is_valid(terrain: Terrain, cell: Int) -> Bool {
  0 <= cell < terrain.elevations.size
    and not terrain.elevations[cell].is_nan()
    and not (terrain.no_data is some(no_data) and terrain.elevations[cell] == no_data)
}

// Returns the cell that a direction leads to, unless that's off the grid or it's no direction.
pub spec fn adjacent(width: Int, height: Int, cell: Int, direction: Int) -> Int? {
  if width <= 0 or not 0 <= direction < 8 { return none }
  column = cell % width
    + if direction is 7 | 0 | 1 { 1 } else if direction is 3 | 4 | 5 { -1 } else { 0 }
  row = cell / width
    + if direction is 1 | 2 | 3 { 1 } else if direction is 5 | 6 | 7 { -1 } else { 0 }
  if 0 <= column < width and 0 <= row < height { row * width + column } else { none }
}

// Returns the valid cell that a direction leads to, if there is one.
pub spec fn neighbor(terrain: Terrain, cell: Int, direction: Int) -> Int? {
  next = adjacent(terrain.width, terrain.height, cell, direction) else return none
  if is_valid(terrain, next) { next } else { none }
}

pub spec fn is_edge(terrain: Terrain, cell: Int) -> Bool {
  any direction in 0..8 { neighbor(terrain, cell, direction) is none }
}

pub spec fn is_sink(terrain: Terrain, cell: Int) -> Bool {
  any sink in terrain.sinks { sink == cell }
}

pub spec fn is_acceptable(terrain: Terrain) -> Bool {
  0 <= terrain.width < 1 << 32
    and 0 <= terrain.height < 1 << 32
    and terrain.elevations.size == terrain.width * terrain.height
    and terrain.elevations.size < 1 << 32
    and every cell, elevation in terrain.elevations {
      elevation.is_finite() or not is_valid(terrain, cell)
    }
    and every sink in terrain.sinks { is_valid(terrain, sink) }
}
