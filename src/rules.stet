// The words in which `drain` states its promises. They're written in rows and columns, from the
// spec, and call none of the code that they judge.

import ./flows { into_culvert, into_sink, off_edge }
import ./terrain { Problem, Terrain }

pub spec fn is_valid(terrain: Terrain, cell: Int) -> Bool {
  0 <= cell < terrain.elevations.size
    and not terrain.elevations[cell].is_nan()
    and not (terrain.no_data is some(no_data) and terrain.elevations[cell] == no_data)
}

// Returns the cell that a direction leads to, unless that's off the grid or it's no direction.
pub spec fn adjacent(width: Int, height: Int, cell: Int, direction: Int) -> Int? {
  if width <= 0 or not 0 <= direction < 8 { return none }
  column = cell % width
    + if direction is 7 | 0 | 1 { 1 } else if direction is 3 | 4 | 5 { -1 } else { 0 }
  row = cell / width
    + if direction is 1 | 2 | 3 { 1 } else if direction is 5 | 6 | 7 { -1 } else { 0 }
  if 0 <= column < width and 0 <= row < height { row * width + column } else { none }
}

// Returns the valid cell that a direction leads to, if there is one.
pub spec fn neighbor(terrain: Terrain, cell: Int, direction: Int) -> Int? {
  next = adjacent(terrain.width, terrain.height, cell, direction) else return none
  if is_valid(terrain, next) { next } else { none }
}

// Says that a cell is on the border, or beside any gap.
pub spec fn lacks_neighbor(terrain: Terrain, cell: Int) -> Bool {
  any direction in 0..8 { neighbor(terrain, cell, direction) is none }
}

pub spec fn is_on_border(terrain: Terrain, cell: Int) -> Bool {
  any direction in 0..8 {
    adjacent(terrain.width, terrain.height, cell, direction) is none
  }
}

// Says that a cell has no data, and that at most so many steps over such cells lead to the border.
pub spec fn joins_border(terrain: Terrain, cell: Int, steps: Int) -> Bool {
  decreases steps

  if steps < 0 or is_valid(terrain, cell) { return false }
  is_on_border(terrain, cell)
    or (steps > 0 and any direction in 0..8 {
      adjacent(terrain.width, terrain.height, cell, direction) is some(next)
        and joins_border(terrain, next, steps - 1)
    })
}

// Says that a cell is in a gap that isn't inland.
pub spec fn is_outer_gap(terrain: Terrain, cell: Int) -> Bool {
  any steps: Steps { joins_border(terrain, cell, steps.count) }
}

// Says that a cell is on the border, or beside a gap that reaches it.
pub spec fn is_outer_edge(terrain: Terrain, cell: Int) -> Bool {
  is_on_border(terrain, cell) or any direction in 0..8 {
    adjacent(terrain.width, terrain.height, cell, direction) is some(next)
      and is_outer_gap(terrain, next)
  }
}

// Says that at most so many steps, by ground and culverts at any height, lead from a valid cell to
// an outer edge or a sink.
pub spec fn leads_out(terrain: Terrain, cell: Int, steps: Int) -> Bool {
  decreases steps

  if steps < 0 or not is_valid(terrain, cell) { return false }
  is_outer_edge(terrain, cell)
    or is_sink(terrain, cell)
    or (steps > 0 and any direction in 0..8 {
      neighbor(terrain, cell, direction) is some(next) and leads_out(terrain, next, steps - 1)
    })
    or (steps > 0 and exit_of(terrain, cell) is some(exit) and leads_out(terrain, exit, steps - 1))
}

pub spec fn is_cut_off(terrain: Terrain, cell: Int) -> Bool {
  not any steps: Steps { leads_out(terrain, cell, steps.count) }
}

// With `around_gaps`, an inland gap only makes edges of land that would otherwise have no outlet.
pub spec fn is_edge(terrain: Terrain, cell: Int) -> Bool {
  lacks_neighbor(terrain, cell)
    and (not terrain.around_gaps or is_outer_edge(terrain, cell) or is_cut_off(terrain, cell))
}

pub spec fn is_sink(terrain: Terrain, cell: Int) -> Bool {
  any sink in terrain.sinks { sink == cell }
}

// Returns the valid cell that's listed as an inlet's exit, if there is one.
pub spec fn exit_of(terrain: Terrain, cell: Int) -> Int? {
  index = terrain.culverts.find_where(culvert => culvert.inlet == cell) else return none
  exit = terrain.culverts[index].exit
  if is_valid(terrain, exit) { exit } else { none }
}

// Returns the valid cell that a direction leads to, or the exit that `into_culvert` does.
pub spec fn destination(terrain: Terrain, cell: Int, way: Int) -> Int? {
  if way == into_culvert { exit_of(terrain, cell) } else { neighbor(terrain, cell, way) }
}

pub spec fn has_lower_exit(terrain: Terrain, filled: [F32], cell: Int) -> Bool {
  exit_of(terrain, cell) is some(exit) and filled[exit] < filled[cell]
}

// Says that an earlier culvert than the one at `index` has the same inlet and another exit.
pub spec fn is_second_exit(terrain: Terrain, index: Int) -> Bool {
  terrain.culverts.get(index) is some(culvert) and any earlier in 0..index {
    terrain.culverts[earlier].inlet == culvert.inlet
      and terrain.culverts[earlier].exit != culvert.exit
  }
}

pub spec fn is_good_culvert(terrain: Terrain, index: Int) -> Bool {
  terrain.culverts.get(index) is some(culvert)
    and is_valid(terrain, culvert.inlet)
    and is_valid(terrain, culvert.exit)
    and culvert.inlet != culvert.exit
    and not is_second_exit(terrain, index)
}

pub spec fn is_acceptable(terrain: Terrain) -> Bool {
  0 <= terrain.width < 1 << 32
    and 0 <= terrain.height < 1 << 32
    and terrain.elevations.size == terrain.width * terrain.height
    and terrain.elevations.size < 1 << 32
    and every cell, elevation in terrain.elevations {
      elevation.is_finite() or not is_valid(terrain, cell)
    }
    and every sink in terrain.sinks { is_valid(terrain, sink) }
    and every index in 0..terrain.culverts.size { is_good_culvert(terrain, index) }
}

// Says that a reason for refusing a terrain is true of it, and that any cell or culvert that it
// names is at fault.
pub spec fn has_fault(terrain: Terrain, problem: Problem) -> Bool {
  size = terrain.width * terrain.height
  match problem {
    :negative_size => terrain.width < 0 or terrain.height < 0
    :too_many_cells => terrain.width >= 1 << 32 or terrain.height >= 1 << 32 or size >= 1 << 32
    :wrong_grid_size => terrain.elevations.size != size
    :infinite_elevation(cell) =>
      is_valid(terrain, cell) and not terrain.elevations[cell].is_finite()
    :sink_outside_grid(cell) => is_sink(terrain, cell) and cell >= size
    :sink_without_data(cell) =>
      is_sink(terrain, cell) and cell < size and not is_valid(terrain, cell)
    :culvert_outside_grid(index) => terrain.culverts.get(index) is some(culvert)
      and (culvert.inlet >= size or culvert.exit >= size)
    :culvert_without_data(index) => terrain.culverts.get(index) is some(culvert)
      and ((culvert.inlet < size and not is_valid(terrain, culvert.inlet))
        or (culvert.exit < size and not is_valid(terrain, culvert.exit)))
    :culvert_to_itself(index) =>
      terrain.culverts.get(index) is some(culvert) and culvert.inlet == culvert.exit
    :culvert_with_second_exit(index) => is_second_exit(terrain, index)
  }
}

// A fault's place in the order of reporting. The sizes come first, then the cells by their numbers,
// then the sinks as they're listed, and then the culverts as they're listed, with four reasons
// each.
pub spec fn precedence(terrain: Terrain, problem: Problem) -> Int {
  after_sinks = 4 + terrain.elevations.size + terrain.sinks.size
  match problem {
    :negative_size => 0
    :too_many_cells => 1
    :wrong_grid_size => 2
    :infinite_elevation(cell) => 3 + cell
    :sink_outside_grid(cell) | :sink_without_data(cell) => {
      3 + terrain.elevations.size + (terrain.sinks.find(cell) else terrain.sinks.size)
    }
    :culvert_outside_grid(index) => after_sinks + 4 * index
    :culvert_without_data(index) => after_sinks + 4 * index + 1
    :culvert_to_itself(index) => after_sinks + 4 * index + 2
    :culvert_with_second_exit(index) => after_sinks + 4 * index + 3
  }
}

pub spec fn has_no_fault_before(terrain: Terrain, problem: Problem) -> Bool {
  every other: Problem {
    if has_fault(terrain, other) { precedence(terrain, problem) <= precedence(terrain, other) }
  }
}

// Says that a route leads from a cell to an edge or a sink, over ground that's nowhere above
// `level`. It may pass through culverts, where only the two ends count.
pub spec fn is_escape(terrain: Terrain, cell: Int, route: [u8], level: F32) -> Bool {
  decreases route.size

  if not (is_valid(terrain, cell) and terrain.elevations[cell] <= level) { return false }
  way = route.first() else return is_edge(terrain, cell) or is_sink(terrain, cell)
  destination(terrain, cell, way) is some(next) and is_escape(terrain, next, route[1..], level)
}

// Says that water couldn't escape from a cell at any level below `surface`.
pub spec fn is_held_up_to(terrain: Terrain, cell: Int, surface: F32) -> Bool {
  every route: List<u8> {
    every level: F32 {
      if is_escape(terrain, cell, route, level) { surface <= level }
    }
  }
}

// A sink keeps its water. Any other cell sends it to a lower exit if it has one, or else to a lower
// neighbor. Failing that, it leaves the grid at an edge, and goes to a level cell inland.
pub spec fn is_right_flow(terrain: Terrain, filled: [F32], cell: Int, flow: u8) -> Bool {
  if is_sink(terrain, cell) { return flow == into_sink }
  if has_lower_exit(terrain, filled, cell) { return flow == into_culvert }
  if any direction in 0..8 {
    neighbor(terrain, cell, direction) is some(next) and filled[next] < filled[cell]
  } {
    return neighbor(terrain, cell, flow) is some(next) and filled[next] < filled[cell]
  }

  if is_edge(terrain, cell) { return flow == off_edge }
  destination(terrain, cell, flow) is some(next) and filled[next] == filled[cell]
}

// The drop from one level to another, over the length of a step in that direction, in 64-bit
// floats.
pub spec fn slope(from: F32, direction: Int, to: F32) -> F64 {
  drop = F64(from) - F64(to)
  if direction % 2 == 0 { drop } else { drop * 0.7071067811865476 }
}

// Says that water at `level` prefers one way down to a rival. If the two steps are equally long, it
// takes the one that ends lower, or else the first clockwise from east, and nothing is rounded. A
// side and a corner are never truly as steep as each other, since √2 isn't a fraction.
pub spec fn prefers(level: F32, way: Int, way_level: F32, rival: Int, rival_level: F32) -> Bool {
  if way % 2 == rival % 2 {
    way_level < rival_level or (way_level == rival_level and way <= rival)
  } else {
    slope(level, way, way_level) >= slope(level, rival, rival_level)
  }
}

// Says that a side and a corner have slopes that round to one number, and that the rival is the
// first of them clockwise from east.
pub spec fn loses_tie(level: F32, way: Int, way_level: F32, rival: Int, rival_level: F32) -> Bool {
  way % 2 != rival % 2
    and rival < way
    and slope(level, way, way_level) == slope(level, rival, rival_level)
}

// Says that a flow is preferred to every way down from its cell. It may lose a tie only to a rival
// that's out of the running, because a step of the same length ends lower.
pub spec fn is_steepest(terrain: Terrain, filled: [F32], cell: Int, flow: u8) -> Bool {
  every direction in 0..8 {
    if neighbor(terrain, cell, direction) is some(rival) and filled[rival] < filled[cell] {
      neighbor(terrain, cell, flow) is some(next)
        and prefers(filled[cell], flow, filled[next], direction, filled[rival])
        and if loses_tie(filled[cell], flow, filled[next], direction, filled[rival]) {
          any other in 0..8 {
            other % 2 == direction % 2
              and neighbor(terrain, cell, other) is some(lower)
              and filled[lower] < filled[rival]
          }
        }
    }
  }
}

pub spec fn is_outlet(flow: u8) -> Bool { flow == off_edge or flow == into_sink }

// Says that following the directions from a cell ends at `outlet` after so many steps.
pub spec fn ends_at(terrain: Terrain, flows: [u8], cell: Int, steps: Int, outlet: Int) -> Bool {
  decreases steps

  flow = flows.get(cell) else return false
  if steps <= 0 { return cell == outlet and is_outlet(flow) }
  destination(terrain, cell, flow) is some(next)
    and ends_at(terrain, flows, next, steps - 1, outlet)
}

pub spec data Steps { count: Int }

pub spec fn reaches(terrain: Terrain, flows: [u8], cell: Int, outlet: Int) -> Bool {
  any steps: Steps { ends_at(terrain, flows, cell, steps.count, outlet) }
}

// Returns the valid cell that a direction leads to, if there is one and it's at the same level.
pub spec fn level_neighbor(terrain: Terrain, filled: [F32], cell: Int, direction: Int) -> Int? {
  next = neighbor(terrain, cell, direction) else return none
  if filled[next] == filled[cell] { next } else { none }
}

// Returns the exit of a cell's culvert, if there is one and it's at the same level.
pub spec fn level_exit(terrain: Terrain, filled: [F32], cell: Int) -> Int? {
  exit = exit_of(terrain, cell) else return none
  if filled[exit] == filled[cell] { exit } else { none }
}

// The two kinds of cell from which distances are measured. An outfall has a way down or is an
// outlet, and a bank's foot has a higher neighbor.
pub type Landmark = outfall | foot_of_bank

pub spec fn is_at(terrain: Terrain, filled: [F32], landmark: Landmark, cell: Int) -> Bool {
  match landmark {
    :outfall => is_sink(terrain, cell)
      or is_edge(terrain, cell)
      or has_lower_exit(terrain, filled, cell)
      or any direction in 0..8 {
        neighbor(terrain, cell, direction) is some(next) and filled[next] < filled[cell]
      }
    :foot_of_bank => any direction in 0..8 {
      neighbor(terrain, cell, direction) is some(next) and filled[next] > filled[cell]
    }
  }
}

// Says that at most so many steps lead from a cell to a landmark, over cells of its own level. A
// culvert is a step on the way to an outfall, but not on the way to a bank.
pub spec fn is_within(
  terrain: Terrain,
  filled: [F32],
  landmark: Landmark,
  cell: Int,
  steps: Int,
) -> Bool {
  require filled.size == terrain.elevations.size, is_valid(terrain, cell)
  decreases steps

  if steps < 0 { return false }
  is_at(terrain, filled, landmark, cell)
    or (steps > 0 and any direction in 0..8 {
      level_neighbor(terrain, filled, cell, direction) is some(next)
        and is_within(terrain, filled, landmark, next, steps - 1)
    })
    or (steps > 0
      and landmark is :outfall
      and level_exit(terrain, filled, cell) is some(exit)
      and is_within(terrain, filled, landmark, exit, steps - 1))
}

// Says that a cell takes fewer steps to a landmark than another. If neither reaches one, they tie.
pub spec fn is_nearer(
  terrain: Terrain,
  filled: [F32],
  landmark: Landmark,
  cell: Int,
  other: Int,
) -> Bool {
  any steps: Steps {
    is_within(terrain, filled, landmark, cell, steps.count)
      and not is_within(terrain, filled, landmark, other, steps.count)
  }
}

// Says that a flow takes the cell's culvert, if that's level and its exit is nearer an outfall.
// Otherwise it leads to a level neighbor that's nearer an outfall. Of those, it's the farthest from
// higher ground, and then a side comes before a corner, and then the first clockwise from east.
pub spec fn is_best_crossing(terrain: Terrain, filled: [F32], cell: Int, flow: u8) -> Bool {
  if level_exit(terrain, filled, cell) is some(exit)
      and is_nearer(terrain, filled, :outfall, exit, cell) {
    return flow == into_culvert
  }

  next = level_neighbor(terrain, filled, cell, flow) else return false
  is_nearer(terrain, filled, :outfall, next, cell) and every direction in 0..8 {
    if level_neighbor(terrain, filled, cell, direction) is some(rival)
        and is_nearer(terrain, filled, :outfall, rival, cell)
        and not is_nearer(terrain, filled, :foot_of_bank, rival, next) {
      not is_nearer(terrain, filled, :foot_of_bank, next, rival)
        and if flow % 2 == direction % 2 { flow <= direction } else { flow % 2 == 0 }
    }
  }
}

// Adds up the counts of the cells that send their water straight to this one.
pub spec fn tributary_total(terrain: Terrain, flows: [u8], counts: [u32], cell: Int) -> Int {
  range_list(0, flows.size).sum(source => if destination(terrain, source, flows[source]) == cell {
    counts[source]
  } else {
    0
  })
}
