// Sends the water of each cell to its steepest downhill neighbor, or down its culvert.

part proofs/slopes

import ./flows { into_culvert, into_sink, no_flow, off_edge, on_flat }
import ./grid { Cell, Direction, Grid, east, southeast }
import ./rules { loses_tie, prefers, slope }
import ./terrain { Land }

// The length of a step across a side, over that of a step across a corner.
const corner_factor = 0.5.sqrt()

// Says that a flow suits the cell's kind, and goes downhill unless there's no way down.
pub spec fn is_sloped(land: Land, filled: [F32], cell: Cell, flow: u8) -> Bool {
  if land.kinds[cell] is :missing { return flow == no_flow }
  if land.kinds[cell] is :sink { return flow == into_sink }
  if has_lower_exit(land, filled, cell) { return flow == into_culvert }
  if flow < 8 {
    return land.neighbor(cell, flow) is some(next) and filled[next] < filled[cell]
  }

  flow == (if land.kinds[cell] is :edge { off_edge } else { on_flat })
    and every direction: Direction {
      not (land.neighbor(cell, direction) is some(next) and filled[next] < filled[cell])
    }
}

// Says what `rules.is_steepest` does, unless the cell is a gap or a sink, or has a lower exit.
pub spec fn is_best_descent(land: Land, filled: [F32], cell: Cell, flow: u8) -> Bool {
  land.kinds[cell] is :missing | :sink
    or has_lower_exit(land, filled, cell)
    or every direction: Direction {
      if land.neighbor(cell, direction) is some(rival) and filled[rival] < filled[cell] {
        flow < 8
          and land.neighbor(cell, flow) is some(next)
          and prefers(filled[cell], flow, filled[next], direction, filled[rival])
          and if loses_tie(filled[cell], flow, filled[next], direction, filled[rival]) {
            any other: Direction {
              other % 2 == direction % 2
                and land.neighbor(cell, other) is some(lower)
                and filled[lower] < filled[rival]
            }
          }
      }
    }
}

pub fn follow_slopes(land: Land, filled: [F32], edit flows: [u8]) {
  require filled.size == land.grid.size, flows.size == land.grid.size

  claim every cell, flow in flows { is_sloped(land, filled, cell, flow) }
  claim every cell, flow in flows { is_best_descent(land, filled, cell, flow) }

  descend_as_if_inland(land.grid, filled, edit flows)
  for cell, kind in land.kinds {
    // The cells before this one have been corrected.
    invariant every other in 0..cell { is_sloped(land, filled, other, flows[other]) }
    invariant every other in 0..cell { is_best_descent(land, filled, other, flows[other]) }

    match kind {
      :inland | :rim | :edge if has_lower_exit(land, filled, cell) => flows[cell] = into_culvert
      :inland => {}
      :missing => flows[cell] = no_flow
      :sink => flows[cell] = into_sink
      :rim | :edge => flows[cell] = descend_by_valid_neighbors(land, filled, cell)
    }
  }
}

pub inline fn has_lower_exit(land: Land, filled: [F32], cell: Cell) -> Bool {
  require filled.size == land.grid.size, cell < filled.size

  land.culverts.exit_of(cell) is some(exit) and filled[exit] < filled[cell]
}

// Treating every cell alike lets this loop run in vectors. The caller corrects those not inland.
simd fn descend_as_if_inland(grid: Grid, filled: [F32], edit flows: [u8]) {
  require filled.size == grid.size, flows.size == grid.size

  claim every cell in grid.width + 1..grid.size - grid.width - 1 {
    is_descent(grid, filled, cell, flows[cell])
  }

  for cell in grid.width + 1..grid.size - grid.width - 1 {
    flows[cell] = steepest(filled[cell], on_flat, direction => filled[grid.step(cell, direction)])
  }
}

spec fn is_descent(grid: Grid, filled: [F32], cell: Int, flow: u8) -> Bool {
  if flow < 8 {
    next = filled[cell + grid.offset(flow)]
    return next < filled[cell] and every direction in 0..8 {
      rival = filled[cell + grid.offset(direction)]
      if rival < filled[cell] {
        prefers(filled[cell], flow, next, direction, rival)
          and if loses_tie(filled[cell], flow, next, direction, rival) {
            any other in 0..8 {
              other % 2 == direction % 2 and filled[cell + grid.offset(other)] < rival
            }
          }
      }
    }
  }

  flow == on_flat
    and every direction in 0..8 { not filled[cell + grid.offset(direction)] < filled[cell] }
}

fn descend_by_valid_neighbors(land: Land, filled: [F32], cell: Cell) -> u8 {
  require filled.size == land.grid.size, cell < filled.size

  claim if land.kinds[cell] is :rim | :edge and not has_lower_exit(land, filled, cell) {
    is_sloped(land, filled, cell, result)
  }

  claim is_best_descent(land, filled, cell, result)

  otherwise = if land.kinds[cell] is :edge { off_edge } else { on_flat }
  steepest(filled[cell], otherwise, direction => filled[land.neighbor(cell, direction) else cell])
}

// Returns the direction of the steepest drop from `level`, or `otherwise` if there's no drop. Of
// equally steep ways, it takes the first clockwise from east.
inline fn steepest(level: F32, otherwise: u8, level_toward: fn(Direction) -> F32) -> u8 {
  require otherwise >= 8

  claim if result < 8 {
    level_toward(result) < level
  } else {
    result == otherwise and every direction: Direction { not level_toward(direction) < level }
  }

  claim every rival: Direction {
    if level_toward(rival) < level {
      result < 8 and prefers(level, result, level_toward(result), rival, level_toward(rival))
    }
  }

  claim every rival: Direction {
    if result < 8
        and level_toward(rival) < level
        and loses_tie(level, result, level_toward(result), rival, level_toward(rival)) {
      any other: Direction {
        other % 2 == rival % 2 and level_toward(other) < level_toward(rival)
      }
    }
  }

  // Drops to different levels can round to one number. So neighbors that are equally far away are
  // compared by their levels, and only the best side and the best corner by their slopes.
  (side, side_level) = lowest(level, otherwise, east, level_toward)
  (corner, corner_level) = lowest(level, otherwise, southeast, level_toward)

  prove every rival: Direction {
    if level_toward(rival) < level {
      slope(level, rival, if rival % 2 == 0 { side_level } else { corner_level })
        >= slope(level, rival, level_toward(rival))
    }
  } by {
    lower_is_no_less_steep(
      level,
      rival,
      if rival % 2 == 0 { side_level } else { corner_level },
      level_toward(rival),
    )
  }

  // In 64 bits, no drop between two elevations overflows.
  side_slope = F64(level) - F64(side_level)
  corner_slope = (F64(level) - F64(corner_level)) * corner_factor
  is_side = (side < 8) & (side_slope > corner_slope)
  is_corner = (corner < 8) & (corner_slope > side_slope)
  if is_side { side } else if is_corner { corner } else { min(side, corner) }
}

// Looks in every second direction from `first`, and returns the first that leads lowest, with the
// level there. If none leads below `level`, it returns `otherwise` and `level`.
inline fn lowest(
  level: F32,
  otherwise: u8,
  first: Direction,
  level_toward: fn(Direction) -> F32,
) -> (u8, F32) {
  require otherwise >= 8, first < 2

  claim if result.0 < 8 {
    result.0 % 2 == first and identical(result.1, level_toward(result.0)) and result.1 < level
  } else {
    result.0 == otherwise and identical(result.1, level)
  }

  claim every rival: Direction {
    if rival % 2 == first and level_toward(rival) < level {
      result.0 < 8 and prefers(level, result.0, result.1, rival, level_toward(rival))
    }
  }

  var best = otherwise, best_level = level
  for turns in 0..4 {
    invariant if best < 8 {
      best % 2 == first
        and best < 2 * turns
        and identical(best_level, level_toward(best))
        and best_level < level
    } else {
      best == otherwise and identical(best_level, level)
    }

    invariant every rival: Direction {
      if rival < 2 * turns and rival % 2 == first and level_toward(rival) < level {
        best < 8 and prefers(level, best, best_level, rival, level_toward(rival))
      }
    }

    direction = first + u8(2 * turns)
    next = level_toward(direction)
    best = if next < best_level { direction } else { best }
    best_level = if next < best_level { next } else { best_level }
  }

  (best, best_level)
}
