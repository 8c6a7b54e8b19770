// Restates what the stages claim in the words of rules.stet.

part of drainage

proof fn neighbors_are_as_defined(terrain: Terrain, land: Land, cell: Int) {
  require land.describes(terrain), 0 <= cell < land.grid.size

  claim every direction in 0..8 {
    rules.neighbor(terrain, cell, direction) == land.neighbor(cell, u8(direction))
  }

  claim every direction in 0..8 {
    if rules.neighbor(terrain, cell, direction) is some(next) {
      next == cell + land.grid.offset(direction)
    }
  }
}

proof fn cell_is_not_overfilled(terrain: Terrain, land: Land, filled: [F32], cell: Int) {
  require land.describes(terrain), is_least_raised(land, filled), 0 <= cell < land.grid.size

  claim is_held_up_to(terrain, cell, filled[cell])

  prove every route: List<u8> {
    every level: F32 {
      if is_escape(terrain, cell, route, level) { filled[cell] <= level }
    }
  } by {
    escape_is_not_below(terrain, land, filled, cell, route, level)
  }
}

// A raised cell is no higher than the next on the route, and the route's last cell isn't raised.
proof fn escape_is_not_below(
  terrain: Terrain,
  land: Land,
  filled: [F32],
  cell: Int,
  route: [u8],
  level: F32,
) {
  require land.describes(terrain),
    is_least_raised(land, filled),
    is_escape(terrain, cell, route, level)
  decreases route.size

  claim filled[cell] <= level

  neighbors_are_as_defined(terrain, land, cell)
  if route.size > 0 and rules.neighbor(terrain, cell, route[0]) is some(next) {
    escape_is_not_below(terrain, land, filled, next, route[1..], level)
  }
}

proof fn flow_is_right(
  terrain: Terrain,
  land: Land,
  filled: [F32],
  cell: Int,
  sloped: u8,
  flow: u8,
) {
  require land.describes(terrain), filled.size == land.grid.size, is_valid(terrain, cell)
  require slopes.is_sloped(land, filled, cell, sloped)
  require if sloped == slopes.on_flat {
    flow < 8 and land.neighbor(cell, flow) is some(next) and filled[next] == filled[cell]
  } else {
    flow == sloped
  }

  claim is_right_flow(terrain, filled, cell, flow)

  neighbors_are_as_defined(terrain, land, cell)
}

// Says that the stages and the rules read each flow in the same way.
spec fn is_linked(terrain: Terrain, land: Land, flows: [u8]) -> Bool {
  flows.size == land.grid.size and every cell, flow in flows {
    flow <= no_flow
      and (flow == no_flow) == (not is_valid(terrain, cell))
      and rules.neighbor(terrain, cell, flow)
        == if flow < 8 { some(cell + land.grid.offset(flow)) } else { none }
  }
}

spec fn steps_to_outlet(
  terrain: Terrain,
  land: Land,
  flows: [u8],
  ranks: Ranks,
  outlets: [u32],
  cell: Int,
) -> Int {
  require is_linked(terrain, land, flows),
    is_loop_free(land.grid, flows, ranks),
    outlets.size == flows.size
  require every other, flow in flows {
    flow == no_flow
      or outlets[other] == if flow < 8 { outlets[other + land.grid.offset(flow)] } else { other }
  }

  require 0 <= cell < flows.size, flows[cell] != no_flow
  decreases ranks.of[cell]

  claim result >= 0 and ends_at(terrain, flows, cell, result, outlets[cell])

  if flows[cell] >= 8 { return 0 }
  1 + steps_to_outlet(terrain, land, flows, ranks, outlets, cell + land.grid.offset(flows[cell]))
}

proof fn counts_are_as_defined(terrain: Terrain, land: Land, flows: [u8], counts: [u32]) {
  require is_linked(terrain, land, flows), counts.size == flows.size

  spec cells = range_list(0, flows.size)

  claim every cell in 0..flows.size {
    tributary_total(terrain, flows, counts, cell)
      == rivers.tributary_total(land.grid, flows, counts, cell)
  }

  claim cells.sum(cell => if is_outlet(flows[cell]) { counts[cell] } else { 0 })
    == cells.sum(cell => if rivers.is_outlet(flows[cell]) { counts[cell] } else { 0 })
  claim cells.count(cell => is_valid(terrain, cell)) == cells.count(cell => flows[cell] != no_flow)
}
