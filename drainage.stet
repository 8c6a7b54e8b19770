// Fills the false pits in an elevation grid, and works out where its water goes.

part src/proofs/drainage

import ./src/distances { is_measured, level_step_leads_back, unreached }
import ./src/fill { fill_hollows, is_least_raised }
import ./src/flats { cross_flats, is_best_way }
import ./src/flows { Ranks, downstream, into_culvert, is_loop_free, no_flow, on_flat }
import ./src/rivers { count_upstream, find_outlets, no_outlet }
import ./src/rules {
  Landmark, Steps, is_nearer, is_within, ends_at, has_fault, has_lower_exit, has_no_fault_before,
  is_acceptable, is_at, is_best_crossing, is_escape, is_held_up_to, is_outlet, is_right_flow,
  is_sink, is_steepest, is_valid, reaches, tributary_total,
}
import ./src/slopes { follow_slopes }
import ./src/terrain { Land, Problem, Terrain }

// Drains a terrain into four grids, each of width * height cells. They needn't be initialized, and
// mustn't overlap each other or the terrain. If the terrain is refused, they aren't touched.
//
// - `filled` gets the elevations, with each hollow raised to its spill level.
// - `flows` gets the direction in which each cell's water leaves, or into_culvert at an inlet that
//   takes its culvert, or else off_edge or into_sink at an outlet.
// - `counts` gets the number of cells that drain through each cell, itself included.
// - `outlets` gets the outlet that each cell reaches, as row * width + column.
//
// A cell with no data keeps its elevation, and gets no_flow, 0 and no_outlet.
export fn drain(
  terrain: Terrain,
  edit filled: [F32],
  edit flows: [u8],
  edit counts: [u32],
  edit outlets: [u32],
) fails Problem {
  spec size = terrain.elevations.size
  spec cells = range_list(0, size)

  claim never panics
  claim terminates
  claim succeeds
    == (is_acceptable(terrain)
      and filled.size == size
      and flows.size == size
      and counts.size == size
      and outlets.size == size)
  claim if fails {
    identical(filled, old filled)
      and flows == old flows
      and counts == old counts
      and outlets == old outlets
  }

  // A refusal names the terrain's first fault. If it has none, one of the four grids is to blame.
  claim if fails problem {
    if is_acceptable(terrain) {
      problem is :wrong_grid_size
    } else {
      has_fault(terrain, problem) and has_no_fault_before(terrain, problem)
    }
  }

  // No cell is lowered.
  claim if succeeds {
    every cell in 0..size {
      if is_valid(terrain, cell) { filled[cell] >= terrain.elevations[cell] }
    }
  }

  // No cell is raised above the highest ground on any way out of it, by ground and culverts.
  claim if succeeds {
    every cell in 0..size { is_held_up_to(terrain, cell, filled[cell]) }
  }

  // Water never runs uphill, and only stops at an edge or a sink.
  claim if succeeds {
    every cell in 0..size {
      if is_valid(terrain, cell) { is_right_flow(terrain, filled, cell, flows[cell]) }
    }
  }

  // Water only enters a culvert at an inlet that the job listed. It doesn't run uphill there, and
  // shares the fate of the water at that culvert's exit.
  claim if succeeds {
    every cell in 0..size {
      if flows[cell] == into_culvert {
        any culvert in terrain.culverts {
          culvert.inlet == cell
            and filled[culvert.exit] <= filled[cell]
            and outlets[culvert.exit] == outlets[cell]
        }
      }
    }
  }

  // Water that goes down over the ground takes the steepest way, and a tie goes to the first
  // clockwise from east.
  claim if succeeds {
    every cell in 0..size {
      if is_valid(terrain, cell)
          and not is_sink(terrain, cell)
          and not has_lower_exit(terrain, filled, cell) {
        is_steepest(terrain, filled, cell, flows[cell])
      }
    }
  }

  // Water crosses a flat in the fewest steps, and at each takes the cell that the rule for ties
  // names.
  claim if succeeds {
    every cell in 0..size {
      if is_valid(terrain, cell) and not is_at(terrain, filled, :outfall, cell) {
        is_best_crossing(terrain, filled, cell, flows[cell])
      }
    }
  }

  // Following the directions always ends, at the outlet that's named.
  claim if succeeds {
    every cell in 0..size {
      if is_valid(terrain, cell) { reaches(terrain, flows, cell, outlets[cell]) }
    }
  }

  // A cell counts itself and all that its tributaries count, and the outlets count every valid
  // cell.
  claim if succeeds {
    every cell in 0..size {
      if is_valid(terrain, cell) {
        counts[cell] == 1 + tributary_total(terrain, flows, counts, cell)
      }
    }
  }

  claim if succeeds {
    cells.sum(cell => if is_outlet(flows[cell]) { counts[cell] } else { 0 })
      == cells.count(cell => is_valid(terrain, cell))
  }

  // No water enters a gap, with `around_gaps` or without.
  claim if succeeds {
    every cell, flow in flows {
      if rules.adjacent(terrain.width, terrain.height, cell, flow) is some(next) {
        is_valid(terrain, next)
      }
    }
  }

  // A cell with no data is left out.
  claim if succeeds {
    every cell in 0..size {
      if not is_valid(terrain, cell) {
        identical(filled[cell], terrain.elevations[cell])
          and flows[cell] == no_flow
          and counts[cell] == 0
          and outlets[cell] == no_outlet
      }
    }
  }

  land = Land.new(terrain)
  if [filled.size, flows.size, counts.size, outlets.size].any(size => size != land.grid.size) {
    fail :wrong_grid_size
  }

  order = fill_hollows(land, edit filled)
  follow_slopes(land, filled, edit flows)
  spec sloped = flows

  // The next two stages need scratch grids, which would take 8 bytes a cell to allocate. So they
  // borrow `counts` and `outlets`, which haven't got their answers yet. That's also why the outlets
  // are found last, once the counting has no more use for their grid.
  ranks =
    cross_flats(land, filled, order, edit flows, to_outfall: edit counts, to_bank: edit outlets)
  proof flats_are_crossed_by_the_rule(terrain, land, filled, sloped, flows, counts, outlets)
  count_upstream(land.grid, land.culverts, flows, ranks, edit counts, awaited: edit outlets)
  find_outlets(land.grid, land.culverts, flows, ranks, edit outlets)

  prove every cell in 0..size { is_held_up_to(terrain, cell, filled[cell]) } by {
    cell_is_not_overfilled(terrain, land, filled, cell)
  }

  prove every cell in 0..size {
    if is_valid(terrain, cell) { is_right_flow(terrain, filled, cell, flows[cell]) }
  } by {
    flow_is_right(terrain, land, filled, cell, sloped[cell], flows[cell])
  }

  prove every cell in 0..size {
    if is_valid(terrain, cell)
        and not is_sink(terrain, cell)
        and not has_lower_exit(terrain, filled, cell) {
      is_steepest(terrain, filled, cell, flows[cell])
    }
  } by {
    flow_is_right(terrain, land, filled, cell, sloped[cell], flows[cell])
  }

  prove every cell in 0..size {
    if is_valid(terrain, cell) { reaches(terrain, flows, cell, outlets[cell]) }
  } by {
    prove ends_at(
      terrain,
      flows,
      cell,
      Steps { count: steps_to_outlet(terrain, land, flows, ranks, outlets, cell) }.count,
      outlets[cell],
    )
  }

  proof counts_are_as_defined(terrain, land, flows, counts)
}
