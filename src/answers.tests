// Helpers for drainage.tests, which call `drain`, check its answers against the model, and show
// parts of them as text. `arrows` in model.tests explains how flows are drawn.

import /drainage { drain }
import ./flows { into_sink, no_flow, off_edge }
import ./model { Survey, arrows }
import ./rivers { no_outlet }
import ./terrain { Problem, Terrain }

pub data Grids { filled: List<F32>, flows: List<u8>, counts: List<u32>, outlets: List<u32> }

// The grids start full of junk, as they may in C.
pub fn Grids.new(size: Size) -> Grids {
  Grids {
    filled: List.filled(size, F32(77)),
    flows: List.filled(size, u8(77)),
    counts: List.filled(size, u32(77)),
    outlets: List.filled(size, u32(77)),
  }
}

pub fn Grids.drain(edit self, terrain: Terrain) {
  drain(terrain, edit @filled, edit @flows, edit @counts, edit @outlets)
}

pub fn drained(survey: Survey) -> Grids {
  var grids = Grids(survey.elevations.size)
  grids.drain(survey.terrain())
  grids
}

// Returns the reason for a refusal, if there is one, and checks that it left the grids alone.
pub fn refusal(terrain: Terrain, grid_size: Size) -> Problem? {
  var grids = Grids(grid_size)
  grids.drain(terrain) catch problem {
    expect grids == Grids(grid_size)
    return problem
  }

  none
}

// Lets a drop of rain fall on each valid cell, and follows it to its outlet.
pub fn expect_every_rule(survey: Survey) {
  Grids { filled, flows, counts, outlets } = drained(survey)
  (valid, spill_levels) = (survey.valid_cells(), survey.spill_levels())
  sinks_and_edges = survey.sinks_and_edges()

  var drops = List.filled(flows.size, u32(0))
  for source in valid {
    expect filled[source] >= survey.elevations[source] and filled[source] == spill_levels[source]
    if not survey.sinks.has(u32(source))
        and survey.way_down(spill_levels, source) is some(direction) {
      expect flows[source] == direction
    }

    var cell = source, steps = 0
    while survey.destination(cell, flows[cell]) is some(next) {
      expect filled[next] <= filled[cell] and steps < valid.size
      drops[cell] += 1
      (cell, steps) = (next, steps + 1)
    }

    drops[cell] += 1
    expect sinks_and_edges.has(cell) and outlets[source] == cell
    expect flows[cell] == if survey.sinks.has(u32(cell)) { into_sink } else { off_edge }
  }

  for (cell, direction) in survey.crossings(spill_levels) { expect flows[cell] == direction }

  expect counts == drops
  expect valid.filter(cell => outlets[cell] == cell).sum(cell => Int(counts[cell])) == valid.size
  expect survey.sinks.all(sink => outlets[sink] == sink)

  for cell, elevation in survey.elevations {
    if survey.is_valid(cell) { continue }
    expect filled[cell].bits() == elevation.bits()
    expect flows[cell] == no_flow and outlets[cell] == no_outlet
  }
}

pub fn expect_same_bits(first: Grids, second: Grids) {
  expect first.filled.map(level => level.bits()) == second.filled.map(level => level.bits())
  expect (first.flows, first.counts, first.outlets) == (second.flows, second.counts, second.outlets)
}

// Draws the directions of the cells that aren't on the border.
pub fn inner_arrows(survey: Survey) -> List<Text> {
  rows = drained(survey).flows.chunks(survey.width).map(row => arrows(row[1..row.size - 1]))
  copy rows[1..survey.height - 1]
}

pub fn row_flows(survey: Survey, row: Size) -> Text { survey.draw(drained(survey).flows)[row] }

pub fn row_counts(survey: Survey, row: Size) -> List<u32> {
  copy drained(survey).counts[row * survey.width..][..survey.width]
}

pub fn column_counts(survey: Survey, column: Size) -> List<u32> {
  drained(survey).counts.chunks(survey.width).map(row => row[column])
}

// Checks every rule, and returns the middle row's levels, flows and counts.
pub fn middle_row(survey: Survey) -> Text {
  expect_every_rule(survey)
  Grids { filled, flows, counts, .. } = drained(survey)
  cells = List.filled_by(survey.width, column => survey.width + column)
  levels = cells.map(cell => if survey.is_valid(cell) { "{filled[cell]}" } else { "." }).join("")
  totals = cells.map(cell => "{counts[cell]}").join(" ")
  "{levels} {survey.draw(flows)[1]} {totals}"
}

// Checks every rule, and returns each cell that's raised, as "row,column to level".
pub fn raised_cells(survey: Survey) -> List<Text> {
  expect_every_rule(survey)
  filled = drained(survey).filled
  survey.valid_cells()
    .filter(cell => filled[cell] != survey.elevations[cell])
    .map(cell => "{cell / survey.width},{cell % survey.width} to {filled[cell]}")
}
