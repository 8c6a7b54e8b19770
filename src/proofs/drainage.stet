// Restates what the stages claim in the words of rules.stet.

part of drainage

proof fn neighbors_are_as_defined(terrain: Terrain, land: Land, cell: Int) {
  require land.describes(terrain), 0 <= cell < land.grid.size

  claim every direction in 0..8 {
    rules.neighbor(terrain, cell, direction) == land.neighbor(cell, u8(direction))
  }

  claim every direction in 0..8 {
    if rules.neighbor(terrain, cell, direction) is some(next) {
      next == cell + land.grid.offset(direction)
    }
  }
}

proof fn cell_is_not_overfilled(terrain: Terrain, land: Land, filled: [F32], cell: Int) {
  require land.describes(terrain), is_least_raised(land, filled), 0 <= cell < land.grid.size

  claim is_held_up_to(terrain, cell, filled[cell])

  prove every route: List<u8> {
    every level: F32 {
      if is_escape(terrain, cell, route, level) { filled[cell] <= level }
    }
  } by {
    escape_is_not_below(terrain, land, filled, cell, route, level)
  }
}

// A raised cell is no higher than the next on the route, and the route's last cell isn't raised.
proof fn escape_is_not_below(
  terrain: Terrain,
  land: Land,
  filled: [F32],
  cell: Int,
  route: [u8],
  level: F32,
) {
  require land.describes(terrain),
    is_least_raised(land, filled),
    is_escape(terrain, cell, route, level)
  decreases route.size

  claim filled[cell] <= level

  neighbors_are_as_defined(terrain, land, cell)
  if route.size > 0 and rules.destination(terrain, cell, route[0]) is some(next) {
    escape_is_not_below(terrain, land, filled, next, route[1..], level)
  }
}

proof fn flow_is_right(
  terrain: Terrain,
  land: Land,
  filled: [F32],
  cell: Int,
  sloped: u8,
  flow: u8,
) {
  require land.describes(terrain), filled.size == land.grid.size, is_valid(terrain, cell)
  require slopes.is_sloped(land, filled, cell, sloped)
  require slopes.is_best_descent(land, filled, cell, sloped)
  require if sloped == on_flat {
    flats.is_level_flow(land, filled, cell, flow)
  } else {
    flow == sloped
  }

  claim is_right_flow(terrain, filled, cell, flow)
  claim is_sink(terrain, cell)
    or has_lower_exit(terrain, filled, cell)
    or is_steepest(terrain, filled, cell, flow)

  neighbors_are_as_defined(terrain, land, cell)
}

// Says that a search began at just the cells of a landmark, and measured each distance from them.
spec fn is_distance_to(
  terrain: Terrain,
  land: Land,
  filled: [F32],
  landmark: Landmark,
  distances: [u32],
) -> Bool {
  land.describes(terrain)
    and filled.size == land.grid.size
    and is_measured(
      land,
      filled,
      if landmark is :outfall { :with_culverts } else { :overland },
      distances,
    )
    and every cell in 0..land.grid.size {
      if is_valid(terrain, cell) {
        (distances[cell] == 0) == is_at(terrain, filled, landmark, cell)
      }
    }
}

proof fn distance_is_fewest_steps(
  terrain: Terrain,
  land: Land,
  filled: [F32],
  landmark: Landmark,
  distances: [u32],
  cell: Int,
  steps: Int,
) {
  require is_distance_to(terrain, land, filled, landmark, distances), is_valid(terrain, cell)
  decreases steps

  claim is_within(terrain, filled, landmark, cell, steps)
    == (distances[cell] != unreached and distances[cell] <= steps)

  neighbors_are_as_defined(terrain, land, cell)
  if steps > 0 {
    if landmark is :outfall and rules.level_exit(terrain, filled, cell) is some(exit) {
      distance_is_fewest_steps(terrain, land, filled, landmark, distances, exit, steps - 1)
      prove if distances[exit] != unreached {
        distances[cell] != unreached and distances[cell] <= distances[exit] + 1
      }
    }

    prove every direction in 0..8 {
      if rules.level_neighbor(terrain, filled, cell, direction) is some(next) {
        is_within(terrain, filled, landmark, next, steps - 1)
            == (distances[next] != unreached and distances[next] < steps)
          and if distances[next] != unreached {
            distances[cell] != unreached and distances[cell] <= distances[next] + 1
          }
      }
    } by {
      if rules.level_neighbor(terrain, filled, cell, direction) is some(next) {
        distance_is_fewest_steps(terrain, land, filled, landmark, distances, next, steps - 1)
        level_step_leads_back(land, filled, cell, direction)
      }
    }
  }
}

proof fn nearer_is_less(
  terrain: Terrain,
  land: Land,
  filled: [F32],
  landmark: Landmark,
  distances: [u32],
  cell: Int,
  other: Int,
) {
  require is_distance_to(terrain, land, filled, landmark, distances)
  require is_valid(terrain, cell), is_valid(terrain, other)

  claim is_nearer(terrain, filled, landmark, cell, other) == (distances[cell] < distances[other])

  prove every steps: Steps {
    is_within(terrain, filled, landmark, cell, steps.count)
        == (distances[cell] != unreached and distances[cell] <= steps.count)
      and is_within(terrain, filled, landmark, other, steps.count)
        == (distances[other] != unreached and distances[other] <= steps.count)
  } by {
    distance_is_fewest_steps(terrain, land, filled, landmark, distances, cell, steps.count)
    distance_is_fewest_steps(terrain, land, filled, landmark, distances, other, steps.count)
  }

  fewest = Steps { count: distances[cell] }
  prove if distances[cell] < distances[other] {
    is_within(terrain, filled, landmark, cell, fewest.count)
      and not is_within(terrain, filled, landmark, other, fewest.count)
  }
}

proof fn best_way_is_best_crossing(
  terrain: Terrain,
  land: Land,
  filled: [F32],
  to_outfall: [u32],
  to_bank: [u32],
  cell: Int,
  flow: u8,
) {
  require is_distance_to(terrain, land, filled, :outfall, to_outfall)
  require is_distance_to(terrain, land, filled, :foot_of_bank, to_bank)
  require is_valid(terrain, cell), not rules.is_edge(terrain, cell)
  require is_best_way(land, filled, to_outfall, to_bank, cell, flow)

  claim is_best_crossing(terrain, filled, cell, flow)

  neighbors_are_as_defined(terrain, land, cell)
  if rules.level_exit(terrain, filled, cell) is some(exit) {
    nearer_is_less(terrain, land, filled, :outfall, to_outfall, exit, cell)
    if to_outfall[exit] < to_outfall[cell] { return }
  }

  next = cell + land.grid.offset(flow)
  prove every direction in 0..8 {
    if rules.level_neighbor(terrain, filled, cell, direction) is some(rival) {
      is_nearer(terrain, filled, :outfall, rival, cell) == (to_outfall[rival] < to_outfall[cell])
        and is_nearer(terrain, filled, :foot_of_bank, rival, next)
          == (to_bank[rival] < to_bank[next])
        and is_nearer(terrain, filled, :foot_of_bank, next, rival)
          == (to_bank[next] < to_bank[rival])
    }
  } by {
    if rules.level_neighbor(terrain, filled, cell, direction) is some(rival) {
      nearer_is_less(terrain, land, filled, :outfall, to_outfall, rival, cell)
      nearer_is_less(terrain, land, filled, :foot_of_bank, to_bank, rival, next)
      nearer_is_less(terrain, land, filled, :foot_of_bank, to_bank, next, rival)
    }
  }
}

proof fn flats_are_crossed_by_the_rule(
  terrain: Terrain,
  land: Land,
  filled: [F32],
  sloped: [u8],
  flows: [u8],
  to_outfall: [u32],
  to_bank: [u32],
) {
  require land.describes(terrain), filled.size == land.grid.size
  require sloped.size == land.grid.size, flows.size == land.grid.size
  require is_measured(land, filled, :with_culverts, to_outfall),
    is_measured(land, filled, :overland, to_bank)
  require every cell, flow in sloped {
    slopes.is_sloped(land, filled, cell, flow)
      and (to_outfall[cell] == 0) == (flow != on_flat)
      and (to_bank[cell] == 0) == (flats.bank_mark(land, filled, cell) == 0)
      and if flow == on_flat {
        is_best_way(land, filled, to_outfall, to_bank, cell, flows[cell])
      }
  }

  claim every cell in 0..land.grid.size {
    if is_valid(terrain, cell) and not is_at(terrain, filled, :outfall, cell) {
      is_best_crossing(terrain, filled, cell, flows[cell])
    }
  }

  prove every cell in 0..land.grid.size {
    if is_valid(terrain, cell) {
      (to_outfall[cell] == 0) == is_at(terrain, filled, :outfall, cell)
        and (to_bank[cell] == 0) == is_at(terrain, filled, :foot_of_bank, cell)
    }
  } by {
    neighbors_are_as_defined(terrain, land, cell)
  }

  prove every cell in 0..land.grid.size {
    if is_valid(terrain, cell) and not is_at(terrain, filled, :outfall, cell) {
      is_best_crossing(terrain, filled, cell, flows[cell])
    }
  } by {
    best_way_is_best_crossing(terrain, land, filled, to_outfall, to_bank, cell, flows[cell])
  }
}

// Says that the stages and the rules read each flow in the same way.
spec fn is_linked(terrain: Terrain, land: Land, flows: [u8]) -> Bool {
  flows.size == land.grid.size and every cell, flow in flows {
    flow <= into_culvert
      and (flow == no_flow) == (not is_valid(terrain, cell))
      and rules.destination(terrain, cell, flow) == downstream(land.grid, land.culverts, cell, flow)
  }
}

spec fn steps_to_outlet(
  terrain: Terrain,
  land: Land,
  flows: [u8],
  ranks: Ranks,
  outlets: [u32],
  cell: Int,
) -> Int {
  require is_linked(terrain, land, flows),
    is_loop_free(land.grid, land.culverts, flows, ranks),
    outlets.size == flows.size
  require every other, flow in flows {
    flow == no_flow
      or outlets[other]
        == if downstream(land.grid, land.culverts, other, flow) is some(next) {
          outlets[next]
        } else {
          other
        }
  }

  require 0 <= cell < flows.size, flows[cell] != no_flow
  decreases ranks.of[cell]

  claim result >= 0 and ends_at(terrain, flows, cell, result, outlets[cell])

  next = downstream(land.grid, land.culverts, cell, flows[cell]) else return 0
  1 + steps_to_outlet(terrain, land, flows, ranks, outlets, next)
}

proof fn counts_are_as_defined(terrain: Terrain, land: Land, flows: [u8], counts: [u32]) {
  require is_linked(terrain, land, flows), counts.size == flows.size

  spec cells = range_list(0, flows.size)

  claim every cell in 0..flows.size {
    tributary_total(terrain, flows, counts, cell)
      == rivers.tributary_total(land.grid, land.culverts, flows, counts, cell)
  }

  claim cells.sum(cell => if is_outlet(flows[cell]) { counts[cell] } else { 0 })
    == cells.sum(cell => if rivers.is_outlet(flows[cell]) { counts[cell] } else { 0 })
  claim cells.count(cell => is_valid(terrain, cell)) == cells.count(cell => flows[cell] != no_flow)
}
