// Terrains for tests, and a slow, plain model of the spec that shares no code with the library.

import math
import random
import ./culverts { Culvert }
import ./terrain { Terrain }

pub type Side = Int where 0 <= it <= 14
pub type Percent = Int where 0 <= it <= 12

// Few heights make many ties and wide flats. On a plain, the few bumps and pits are far apart. The
// extreme heights try the ends of a float's range.
pub type Relief = two_heights | four_heights | plain | rough | extreme

// Three times `culverts` is the percentage of cells that are inlets.
pub data Sample {
  width: Side,
  height: Side,
  relief: Relief,
  gaps: Percent,
  sinks: Percent,
  culverts: Percent = 0,
  seed: u32,
}

// A terrain that owns its lists.
pub data Survey {
  width: Int,
  height: Int,
  elevations: List<F32>,
  no_data: F32 = -9999.0,
  sinks: List<u32> = [],
  culverts: List<Culvert> = [],
  around_gaps: Bool = false,
}

const extremes = [
  -F32.max_value(),
  F32(-1),
  F32(-0.0),
  F32(0),
  F32.from_bits(1),
  F32(1),
  F32(1).nextafter(2.0),
  F32.max_value(),
]

pub fn Sample.survey(self) -> Survey { @survey_of_size(@width, @height) }

pub fn Sample.survey_of_size(self, width: Size, height: Size) -> Survey {
  no_data = F32(if @seed % 2 == 0 { -9999 } else { 9999 })
  var rng = random.new(@seed), survey = Survey { width, height, elevations: [], no_data }
  for cell in 0..width * height {
    if rng.below(100) < @gaps {
      survey.elevations.push(if rng.below(2) == 0 { F32.nan() } else { no_data })
      continue
    }

    if rng.below(100) < @sinks { survey.sinks.push(u32(cell)) }
    survey.elevations.push(match @relief {
      :two_heights => F32(rng.below(2))
      :four_heights => F32(rng.below(4))
      :plain => F32(if rng.below(16) == 0 { rng.below(3) } else { 1 })
      :rough => F32(rng.below(2000) - 1000) / 8.0
      :extreme => extremes[rng.below(extremes.size)]
    })
  }

  // Half of the culverts lead to an end of an earlier one, which makes chains and shared exits.
  valid = survey.valid_cells()
  var ends = List<Int>()
  for inlet in valid {
    if rng.below(100) >= 3 * @culverts { continue }
    exit = rng.choice(if ends.size > 0 and rng.below(2) == 0 { ends } else { valid })
      else panic("there's a valid cell")
    if exit == inlet { continue }
    survey.culverts.push(Culvert { inlet: u32(inlet), exit: u32(exit) })
    ends.extend([inlet, exit])
  }

  survey
}

// Cuts the outlines of three boxes out of a survey, since scattered gaps seldom enclose an island.
pub fn Sample.survey_with_moats(self) -> Survey { @survey().with_moats(3, @seed) }

pub fn Survey.with_moats(self, count: Size, seed: u32) -> Survey {
  var rng = random.new(seed), survey = copy self
  if min(@width, @height) < 5 { return survey }
  for _ in 0..count {
    (west, north) = (1 + rng.below(@width - 4), 1 + rng.below(@height - 4))
    east = west + 2 + rng.below(@width - 3 - west)
    south = north + 2 + rng.below(@height - 3 - north)
    for row in north..=south {
      for column in west..=east {
        if row == north or row == south or column == west or column == east {
          survey.elevations[row * @width + column] = if row % 3 == 0 { F32.nan() } else { @no_data }
        }
      }
    }
  }

  sinks = @sinks.filter(sink => survey.is_valid(sink))
  culverts = @culverts.filter(pipe => survey.is_valid(pipe.inlet) and survey.is_valid(pipe.exit))
  Survey { ..survey, sinks, culverts }
}

// Reads a picture in which a digit is an elevation, `.` is a gap and `o` is a sink at 0.
pub fn drawn(rows: [Str], no_data: F32 = -9999.0) -> Survey {
  var survey = Survey { width: rows[0].size, height: rows.size, elevations: [], no_data }
  for cell, letter in rows.join("").bytes {
    if letter == 'o' { survey.sinks.push(u32(cell)) }
    survey.elevations.push(match letter {
      '.' => no_data
      'o' => 0.0
      else => F32(letter - '0')
    })
  }

  survey
}

// Lists these culverts, each as its inlet and its exit.
pub fn Survey.with_culverts(self, ends: [(Int, Int)]) -> Survey {
  culverts = ends.map(((inlet, exit)) => Culvert { inlet: u32(inlet), exit: u32(exit) })
  Survey { ..self, culverts }
}

pub fn Survey.going_round_gaps(self) -> Survey { Survey { ..self, around_gaps: true } }

pub fn Survey.terrain(self) -> Terrain {
  Terrain {
    width: @width,
    height: @height,
    elevations: @elevations,
    no_data: @no_data,
    sinks: @sinks,
    culverts: @culverts,
    around_gaps: @around_gaps,
  }
}

pub fn Survey.is_valid(self, cell: Int) -> Bool {
  not @elevations[cell].is_nan() and @elevations[cell] != @no_data
}

pub fn Survey.valid_cells(self) -> List<Int> {
  List.filled_by(@elevations.size, cell => cell).filter(cell => @is_valid(cell))
}

// How far each direction goes to the east and to the south.
const compass = [(1, 0), (1, 1), (0, 1), (-1, 1), (-1, 0), (-1, -1), (0, -1), (1, -1)]

// Returns the cell that a direction leads to, unless that's off the grid.
fn Survey.adjacent(self, cell: Int, direction: Int) -> Int? {
  (eastward, southward) = try compass.get(direction)
  (column, row) = (cell % @width + eastward, cell / @width + southward)
  if 0 <= column < @width and 0 <= row < @height { row * @width + column } else { none }
}

// Returns the valid cell that a direction leads to, if there is one.
pub fn Survey.neighbor(self, cell: Int, direction: Int) -> Int? {
  next = try @adjacent(cell, direction)
  if @is_valid(next) { next } else { none }
}

pub fn Survey.culvert_exit(self, cell: Int) -> Int? {
  Int(try @culverts.first_where(culvert => culvert.inlet == cell)?.exit)
}

// The flow code of an inlet that takes its culvert.
const culvert_way = 11

// Returns the cell that a direction or a culvert leads to, if there is one.
pub fn Survey.destination(self, cell: Int, way: Int) -> Int? {
  if way == culvert_way { @culvert_exit(cell) } else { @neighbor(cell, way) }
}

pub fn Survey.neighbors(self, cell: Int) -> List<Int> {
  List.filled_by(8, direction => @neighbor(cell, direction)).filter_map(neighbor => neighbor)
}

// Returns a cell's neighbors, and its culvert's exit.
fn Survey.destinations(self, cell: Int) -> List<Int> {
  List.filled_by(culvert_way + 1, way => @destination(cell, way)).filter_map(next => next)
}

// Gathers the candidates that `belongs` picks, given those gathered so far, until there are no
// more.
fn gathered(candidates: [Int], belongs: fn(Int, Set<Int>) -> Bool) -> Set<Int> {
  var found = Set<Int>(), is_growing = true
  while is_growing {
    is_growing = false
    for cell in candidates {
      if not found.has(cell) and belongs(cell, found) { is_growing = found.add(cell) }
    }
  }

  found
}

fn Survey.is_on_border_or_beside(self, cell: Int, others: Set<Int>) -> Bool {
  List
    .filled_by(8, direction => @adjacent(cell, direction))
    .any(place => others.has(place else return true))
}

// Returns the cells of the gaps that reach the border.
pub fn Survey.outer_gaps(self) -> Set<Int> {
  missing = List.filled_by(@elevations.size, cell => cell).filter(cell => not @is_valid(cell))
  gathered(missing, (cell, found) => @is_on_border_or_beside(cell, found))
}

// Returns the cells from which ground and culverts lead to the border, an outer gap or a sink.
pub fn Survey.land_with_way_out(self) -> Set<Int> {
  outer_gaps = @outer_gaps()
  gathered(@valid_cells(), (cell, found) => {
    @sinks.has(u32(cell))
      or @is_on_border_or_beside(cell, outer_gaps)
      or @destinations(cell).any(next => found.has(next))
  })
}

// Returns the sinks and the edges. An inland gap that water goes round makes no edge, except on
// land that has no way out.
pub fn Survey.sinks_and_edges(self) -> Set<Int> {
  without_switch = @valid_cells().filter(cell => @sinks.has(u32(cell)) or @neighbors(cell).size < 8)
  if not @around_gaps { return Set.of(without_switch) }

  (outer_gaps, drained) = (@outer_gaps(), @land_with_way_out())
  Set.of(without_switch.filter(cell => {
    @sinks.has(u32(cell)) or @is_on_border_or_beside(cell, outer_gaps) or not drained.has(cell)
  }))
}

// Drowns all of the land, and then lets the water run off until no more will.
pub fn Survey.spill_levels(self) -> List<F32> {
  var levels = copy @elevations, is_draining = true
  sinks_and_edges = @sinks_and_edges()
  inland = @valid_cells().filter(cell => not sinks_and_edges.has(cell))
  for cell in inland { levels[cell] = F32.infinity() }

  while is_draining {
    is_draining = false
    for cell in inland {
      for next in @destinations(cell) {
        level = max(@elevations[cell], levels[next])
        if level < levels[cell] { (levels[cell], is_draining) = (level, true) }
      }
    }
  }

  levels
}

// A step down to a neighbor. Its length, squared, is 1 across a side and 2 across a corner.
data Descent { direction: Int, from: F64, to: F64, length_squared: F64 }

// Compares the squares of two slopes. They're multiplied out, so that nothing is rounded.
fn Descent.is_steeper_than(self, other: Descent) -> Bool {
  var difference = math.ExactSum.new()
  for (descent, weight) in [(self, other.length_squared), (other, -@length_squared)] {
    difference.add_product(weight * descent.from, descent.from)
    difference.add_product(weight * descent.from, -2.0 * descent.to)
    difference.add_product(weight * descent.to, descent.to)
  }

  difference.value() > 0.0
}

// Returns the culvert if its exit is lower, or else the first direction that's as steep as any, or
// none if no neighbor is lower.
pub fn Survey.way_down(self, levels: [F32], cell: Int) -> Int? {
  if @culvert_exit(cell) is some(exit) and levels[exit] < levels[cell] { return culvert_way }

  descents = List.filled_by(8, direction => direction).filter_map(direction => {
    (from, to) = (F64(levels[cell]), F64(levels[try @neighbor(cell, direction)]))
    if to >= from { return none }
    (eastward, southward) = compass[direction]
    Descent { direction, from, to, length_squared: F64(eastward.pow(2) + southward.pow(2)) }
  })

  descents.first_where(
    descent => not descents.any(rival => rival.is_steeper_than(descent))
  )?.direction
}

// Returns the fewest steps from each valid cell, over its own level, to one that `is_goal` picks. A
// culvert is one step. A cell that can't reach any gets the number of cells.
pub fn Survey.steps_to(self, levels: [F32], is_goal: fn(Int) -> Bool) -> List<Int> {
  valid = @valid_cells()
  var steps = List.filled(levels.size, levels.size), is_shrinking = true
  for cell in valid {
    if is_goal(cell) { steps[cell] = 0 }
  }

  while is_shrinking {
    is_shrinking = false
    for cell in valid {
      for next in @destinations(cell) {
        if levels[next] == levels[cell] and steps[next] + 1 < steps[cell] {
          (steps[cell], is_shrinking) = (steps[next] + 1, true)
        }
      }
    }
  }

  steps
}

// Returns each cell that's on a flat, with the way that the rule for flats names.
pub fn Survey.crossings(self, levels: [F32]) -> List<(Int, Int)> {
  sinks_and_edges = @sinks_and_edges()
  to_outfall = @steps_to(levels, cell => {
    sinks_and_edges.has(cell) or @way_down(levels, cell) is not none
  })

  to_bank = @with_culverts([]).steps_to(levels, cell => {
    @neighbors(cell).any(neighbor => levels[neighbor] > levels[cell])
  })

  @valid_cells().filter(cell => to_outfall[cell] > 0).map(cell => {
    choices = List.filled_by(8, direction => direction).filter_map(direction => {
      next = try @neighbor(cell, direction)
      if levels[next] != levels[cell] { return none }
      (to_outfall[next], -to_bank[next], direction % 2, direction)
    })

    if @culvert_exit(cell) is some(exit)
        and levels[exit] == levels[cell]
        and not choices.any(choice => choice.0 < to_outfall[exit]) {
      return (cell, culvert_way)
    }

    (_, _, _, direction) = choices.min() else panic("a flat has a level neighbor")
    (cell, direction)
  })
}

// Draws flows as arrows, with north at the top. `x` is an outlet at an edge, `o` is a sink, `.` is
// a gap, `c` is an inlet that takes its culvert, and `?` is on a flat that hasn't been crossed yet.
pub fn arrows(flows: [u8]) -> Text {
  symbols = "→↘↓↙←↖↑↗xo.c?".char_list()
  flows.map(flow => "{symbols[flow]}").join("")
}

pub fn Survey.draw(self, flows: [u8]) -> List<Text> { flows.chunks(@width).map(row => arrows(row)) }
